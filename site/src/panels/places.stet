// The table of who lives where, and the names under the islands.
import shading { vec2 }
import extra/data_table { column }
import ../meadow/census { Survey }
import ../meadow/history { reading_time }
import ../meadow/land
import ../rules/place { Place }
import ../session/study
import ../session/viewpoint
import ./parts { Tally, temper }

const columns = [
  column("place", "Place", sortable: false),
  column("spiders", "Spiders", sortable: false, numeric: true),
  column("generation", "Gen.", sortable: false, numeric: true),
  column("boldness", "Boldness", sortable: false),
]

pub view CensusPanel() {
  live rows = data_table.table(study.latest.census.surveys, one => one.place.name, columns)

  <section class="panel census">
    <data_table.Table table={@rows} label="Spiders by place" cards={false}>
      view cell(survey, field) {
        match field {
          "place" => "{survey.place.title}"
          "spiders" => "{survey.spiders}"
          "generation" => if survey.generation is some(number) { "{number}" } else { "–" }
          else => <Boldness survey={survey}/>
        }
      }
    </data_table.Table>
    <dl>
      <Tally label="Spiders adrift" count={study.latest.census.aloft}/>
      <Tally label="Silk in bodies" count={study.latest.census.silk_in_bodies}/>
      <Tally label="Silk in the air" count={study.latest.census.silk_in_air}/>
      <Tally label="Silk fallen" count={study.latest.census.silk_fallen}/>
    </dl>
  </section>
}

view Boldness(survey: Survey) {
  if survey.boldness is some(boldness) {
    <span class={temper(boldness)}>
      <Trend place={survey.place}/>"{boldness} {temper(boldness)}"
    </span>
  } else {
    "–"
  }
}

// These are the readings from the last quarter of an hour.
fn recent(readings: [Int?]) -> List<Int> {
  readings[max(readings.size - 15m / reading_time, 0)..].filter_map(reading => reading)
}

// A small graph of a place's boldness, from 10 at its bottom to 70 at its top.
view Trend(place: Place) {
  live values = recent(study.latest.history.readings(place))
  live points = List.filled_by(@values.size, k => "{k},{70 - @values[k]}").join(" ")

  <svg
    class="trend"
    viewBox="0 0 {max(@values.size - 1, 1)} 60"
    preserveAspectRatio="none"
    aria-hidden="true"
  >
    <polyline points={@points}/>
  </svg>
}

pub view IslandNames() {
  for hill in land.islands key hill.place.name {
    point = viewpoint.camera.to_window(vec2((hill.west + hill.east) / 2, 0)).to_f64() * 100.0
    <span class="island-name" style.left="{point.x}%" style.top="{point.y}%">
      {hill.place.title}
    </span>
  }
}
