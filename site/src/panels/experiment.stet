// What the viewer can try: other conditions, a new count of flights, and other worlds.
import ../meadow/climate { Conditions, Wind }
import ../meadow/world { WorldNumber, last_number }
import ../session
import ../session/study

pub view ConditionControls() {
  <div class="row" role="group" aria-label="Conditions">
    <div class="row winds" role="group" aria-label="Wind">
      "Wind"
      <div class="segmented">
        for wind in Wind.all {
          <button
            class="small"
            aria-pressed={study.conditions.wind == wind}
            on.click={study.set_conditions(Conditions { ..study.conditions, wind })}
          >
            {wind.title}
          </button>
        }
      </div>
    </div>
    <div class="row">
      <Switch
        label="Seasons"
        is_on={study.conditions.has_seasons}
        on.flip={study.set_conditions(Conditions { ..study.conditions, has_seasons: value })}
      />
      <Switch
        label="Fish"
        is_on={study.conditions.has_fish}
        on.flip={study.set_conditions(Conditions { ..study.conditions, has_fish: value })}
      />
    </div>
  </div>
}

view Switch(label: Str, is_on: Bool, on.flip: Bool) {
  <label>
    <input type="checkbox" role="switch" checked={is_on} on.change={on.flip(checked)}/>{label}
  </label>
}

pub view CountAfresh() {
  <div class="recount">
    <button class="small" on.click={study.count_afresh()}>"Count afresh"</button>
    "Flights still adrift carry over."
  </div>
}

pub view StartAgain() {
  var entry = "{study.number}"
  var is_refused = false

  fn start(number: WorldNumber) {
    session.start_again(number)
    (@entry, @is_refused) = ("{number}", false)
  }

  <form
    on.submit={
      if parse_number(@entry) is some(number) { start(number) } else { @is_refused = true }
    }
  >
    <label>
      "World number"
      <input inputmode="numeric" autocomplete="off" aria-invalid={@is_refused} value={edit @entry}/>
    </label>
    <button class="small">"Start again"</button>
    <button type="button" class="small" on.click={start(Random.below(last_number) + 1)}>
      "Random"
    </button>
    if @is_refused {
      <p class="danger" role="alert">"Give a whole number from 1 to {last_number}."</p>
    }
  </form>
}

fn parse_number(entry: Str) -> WorldNumber? { WorldNumber.of(try entry.trim().parse_digits(10)) }

// This is under the title, so that an experiment isn't forgotten once the notebook is closed.
pub view Setup() {
  <p class="setup">
    <span>"World {study.number}"</span>
    for name in study.conditions.oddities() { <strong>{name}</strong> }
  </p>
}
