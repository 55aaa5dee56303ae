// The buttons and keys for time, the camera, the balloon and the notebook.
import icons { Icon }
import shading { vec2 }
import widgets/dialog
import widgets/shortcuts { Command }
import widgets/tooltips
import ../camera { closest_zoom }
import ../session/hand
import ../session/pace
import ../session/study
import ../session/viewpoint
import ./guide { Guide }
import ./parts { IconButton }

const speeds = [1, 3, 10]

type Action =
  | pause
  | speed(Int)
  | balloon
  | follow
  | notebook
  | zoom_in
  | zoom_out
  | west
  | east
  | up
  | down

const commands: List<Command<Action>> = [
  Command { id: Action.pause, label: "Pause or play", keys: "p" },
  Command { id: Action.speed(1), label: "Real time", keys: "1" },
  Command { id: Action.speed(3), label: "Faster", keys: "2" },
  Command { id: Action.speed(10), label: "Fastest", keys: "3" },
  Command { id: Action.balloon, label: "Hold the balloon, or let it go", keys: "b" },
  Command { id: Action.follow, label: "Follow a spider", keys: "f" },
  Command { id: Action.notebook, label: "Open or close the notebook", keys: "n" },
  Command { id: Action.zoom_in, label: "Zoom in", keys: "i" },
  Command { id: Action.zoom_out, label: "Zoom out", keys: "o" },
  Command { id: Action.west, label: "Move west", keys: "left" },
  Command { id: Action.east, label: "Move east", keys: "right" },
  Command { id: Action.up, label: "Move up", keys: "up" },
  Command { id: Action.down, label: "Move down", keys: "down" },
]

var listener = shortcuts.Listener()

pub fn press_key(event: KeyEvent) {
  if @listener.press(event, commands) is some(chosen) { perform(chosen) }
}

fn perform(chosen: Action) {
  match chosen {
    :pause => pace.toggle_pause()
    :speed(times) => pace.set_speed(times)
    :balloon => hand.toggle_balloon()
    :follow => hand.follow_one()
    :notebook => toggle_notebook()
    :zoom_in => viewpoint.zoom_by(2)
    :zoom_out => viewpoint.zoom_by(0.5)
    :west => hand.steer(vec2(-1, 0))
    :east => hand.steer(vec2(1, 0))
    :up => hand.steer(vec2(0, -1))
    :down => hand.steer(vec2(0, 1))
  }
}

// The notebook takes the focus as it opens, and hands it to its button as it closes.
pub fn toggle_notebook() {
  study.toggle_notebook()
  if not study.shows_notebook { Window.focus("notebook-button") }
}

pub view Controls() {
  var shows_guide = false

  <div class="panel controls" role="group" aria-label="Controls">
    <IconButton label={if pace.is_paused { "Play" } else { "Pause" }} on.click={perform(:pause)}>
      if pace.is_paused { <Icon name={icons.play}/> } else { <Icon name={icons.pause}/> }
    </IconButton>
    for times in speeds {
      <button
        class="ghost small"
        aria-pressed={pace.speed == times}
        on.click={perform(:speed(times))}
      >
        "{times}×"
      </button>
    }
    <IconButton
      label="Zoom in"
      disabled={viewpoint.camera.zoom == closest_zoom}
      on.click={perform(:zoom_in)}
    >
      <Icon name={icons.zoom_in}/>
    </IconButton>
    <IconButton
      label="Zoom out"
      disabled={viewpoint.camera.zoom == 1}
      on.click={perform(:zoom_out)}
    >
      <Icon name={icons.zoom_out}/>
    </IconButton>
    <button class="ghost small" on.click={perform(:follow)}>"Follow one"</button>
    <button
      id="notebook-button"
      class="ghost small"
      aria-label="Notebook"
      aria-expanded={study.shows_notebook}
      on.click={perform(:notebook)}
    >
      <Icon name={icons.notebook_pen}/><span class="wide-only">"Notebook"</span>
    </button>
    <IconButton label="Field guide" on.click={@shows_guide = true}>
      <Icon name={icons.info}/>
    </IconButton>
    <tooltips.Tooltips/>
  </div>
  if @shows_guide {
    <dialog.Dialog aria-label="A field guide" on.close={@shows_guide = false}>
      <Guide/>
      <details>
        <summary>"Keys"</summary>
        <shortcuts.Sheet commands={commands}/>
      </details>
      <button on.click={@shows_guide = false}>"Back to the meadow"</button>
    </dialog.Dialog>
  }
}
