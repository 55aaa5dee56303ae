// What the viewer can try: other conditions, and other worlds.
import ../meadow/climate { Conditions, Wind }
import ../session

pub view ConditionControls() {
  <div class="row" role="group" aria-label="Conditions">
    <div class="row winds" role="group" aria-label="Wind">
      "Wind"
      <div class="segmented">
        for wind in Wind.all {
          <button
            class="small"
            aria-pressed={session.conditions.wind == wind}
            on.click={session.set_conditions(Conditions { ..session.conditions, wind })}
          >
            {wind.title}
          </button>
        }
      </div>
    </div>
    <Switch
      label="Seasons"
      is_on={session.conditions.has_seasons}
      on.flip={session.set_conditions(Conditions { ..session.conditions, has_seasons: value })}
    />
    <Switch
      label="Fish"
      is_on={session.conditions.has_fish}
      on.flip={session.set_conditions(Conditions { ..session.conditions, has_fish: value })}
    />
  </div>
}

view Switch(label: Str, is_on: Bool, on.flip: Bool) {
  <label>
    <input type="checkbox" role="switch" checked={is_on} on.change={on.flip(checked)}/>{label}
  </label>
}

// This is under the title, so that an experiment isn't forgotten once the notebook is closed.
pub view Setup() {
  <p class="setup">
    for name in session.conditions.oddities() { <strong>{name}</strong> }
  </p>
}
