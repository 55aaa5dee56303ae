// A place's average boldness over the whole run, beside its control's.
import ../meadow/climate { Conditions }
import ../meadow/history { reading_time }
import ../rules/place { Place }
import ../session/study
import ./parts { temper }

// The plot is this wide, and as high as boldness goes.
const width = 280.0

// A long run has more readings than the plot has room for.
const most_points = 280

pub view Graph(place: Place, boldness: Int?) {
  live span = span_of(study.latest.history.elapsed())
  live control = study.latest.control_average(place)

  <p class="averages">
    <span class={if boldness is some(average) { temper(average) } else { "muted" }}>
      "Average {figure(boldness)}"
    </span>
    <span class="control">"Control {figure(@control)}"</span>
  </p>
  <svg
    class="graph"
    viewBox="-38 -6 328 136"
    role="img"
    aria-label="{place.title}'s average boldness since the founders, and its control's"
  >
    for half in 0..=2 {
      (x, y) = (width * F64(half) / 2.0, 100 - half * 50)
      <line class="grid" x2={width} y1={y} y2={y}/>
      <text x="-5" y={y + 4} text-anchor="end">"{half * 50}"</text>
      <text x={x} y="114" text-anchor="middle">"{(@span * half / 2) / 1m}"</text>
    }
    <text x="-50" y="-28" transform="rotate(-90)" text-anchor="middle">"Boldness"</text>
    <text x={width / 2.0} y="127" text-anchor="middle">"Minutes since the founders"</text>
    for index, mark in study.latest.marks key index {
      x = x_of(mark.time, @span)
      <line class="mark" x1={x} x2={x} y2="100"><title>{caption(mark.conditions)}</title></line>
    }
    if study.latest.first_felt is some(time) { <BalloonMark x={x_of(time, @span)}/> }
    <path class="control" d={outline(study.latest.control_history.readings(place), @span)}/>
    <path
      class="world {temper(boldness else 50)}"
      d={outline(study.latest.history.readings(place), @span)}
    />
  </svg>
}

// It's a balloon on a dotted string, so that its shape tells it from a condition's plain line.
view BalloonMark(x: F64) {
  <g class="balloon-mark">
    <title>"The balloon was first felt"</title>
    <line x1={x} x2={x} y2="100"/>
    <ellipse cx={x} rx="4.5" ry="5.5"/>
  </g>
}

fn figure(average: Int?) -> Text {
  if average is some(boldness) { "{boldness}" } else { "–" }
}

fn caption(conditions: Conditions) -> Text {
  if conditions == climate.ordinary { "Ordinary again" } else { conditions.oddities().join(", ") }
}

// The time axis doubles whenever the run outgrows it.
fn span_of(elapsed: Duration) -> Duration {
  var span = 2m
  while span < elapsed { span = span * 2 }
  span
}

fn x_of(time: Duration, span: Duration) -> F64 {
  width * time.float_seconds() / span.float_seconds()
}

// An SVG path that breaks wherever the place was empty. Both ends of each stretch are always drawn,
// and one that's a single reading shows as a dot.
fn outline(readings: [Int?], span: Duration) -> Text {
  stride = readings.size / most_points + 1
  var pieces = List<Text>()
  for index, reading in readings {
    boldness = reading else continue
    starts = index == 0 or readings[index - 1] is none
    ends = index == readings.size - 1 or readings[index + 1] is none
    if not (starts or ends or index % stride == 0) { continue }
    point = "{x_of(reading_time * index, span).to_fixed(1)},{100 - boldness}"
    pieces.push(if starts { "M{point}h0" } else { "L{point}" })
  }

  pieces.join(" ")
}
