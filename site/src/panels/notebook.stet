// The notebook, which has a page for each place. The world goes on behind it, and can be reached.
import icons { Icon }
import ../meadow/census { Survey, band_count }
import ../session/hand
import ../session/study
import ./controls
import ./experiment { ConditionControls, CountAfresh, StartAgain }
import ./graph { Graph }
import ./parts { IconButton, Tally, temper }

pub view Notebook() {
  <section
    class="panel notebook"
    aria-label="Notebook"
    tabindex="-1"
    autofocus
    on.keydown={press_key(event)}
  >
    <header>
      <h2>"Notebook"</h2>
      <div role="status">
        if study.latest.first_felt is some(time) {
          <p class="felt">"Balloon first felt at {clock_time(time)}"</p>
        }
      </div>
      <IconButton label="Close the notebook" on.click={controls.toggle_notebook()}>
        <Icon name={icons.x}/>
      </IconButton>
    </header>
    <div class="experiment"><ConditionControls/><CountAfresh/><StartAgain/></div>
    <p class="legend">
      "The dashed line is the control: an unseen twin from the same founders, with ordinary conditions "
      "and no balloon. Chance alone can part the two, so try several worlds. A plain upright line "
      "marks a change of conditions."
    </p>
    <div class="pages">
      for survey in study.latest.census.surveys key survey.place.name {
        <PlacePage survey={survey}/>
      }
    </div>
  </section>
}

// Here the up and down arrows scroll, unless they have the balloon to move.
fn press_key(event: KeyEvent) {
  match event.key {
    "Escape" => controls.toggle_notebook()
    "ArrowUp" | "ArrowDown" if not hand.keys_hold_balloon => event.stop_propagation()
    else => {}
  }
}

view PlacePage(survey: Survey) {
  <article class={survey.place.name} aria-label={survey.place.title}>
    <h3>{survey.place.title}</h3>
    <Graph place={survey.place} boldness={survey.boldness}/>
    <h4>
      "{survey.spiders.with_noun("spider", "spiders")} by boldness, {survey.born_elsewhere} born elsewhere"
    </h4>
    <Bands counts={survey.bands}/>
    <h4>{flights_heading(study.latest.counted_since)}</h4>
    <dl>
      <Tally label="Launched" count={survey.flights.launched}/>
      <Tally label="Landed here" count={survey.flights.same_place}/>
      <Tally label="Landed elsewhere" count={survey.flights.elsewhere}/>
      <Tally label="Lost on the lake" count={survey.flights.lost}/>
      <Tally label="Still adrift" count={survey.adrift}/>
    </dl>
  </article>
}

fn flights_heading(since: Duration?) -> Text {
  time = since else return "Flights from here"
  "Flights from here since {clock_time(time)}"
}

fn clock_time(time: Duration) -> Text { "{time / 1m}:{(time / 1s % 60).zero_pad(2)}" }

// The fullest band is as tall as there's room for.
view Bands(counts: List<Int>) {
  fullest = max(counts.max() else 0, 1)

  <ol class="bands">
    for band, count in counts key band {
      lowest = band * 10
      <li class={temper(lowest + 5)}>
        <small>"{lowest}–"<br/>"{if band == band_count - 1 { 100 } else { lowest + 9 }}"</small>
        <span style.height="{F64(count) / F64(fullest) * 2.2}rem"></span>
        <b>"{count}"</b>
      </li>
    }
  </ol>
}
