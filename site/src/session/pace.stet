// How fast the world's time passes.
import ./hints

pub var speed = 1
pub var is_paused = Window.matches_media("(prefers-reduced-motion: reduce)")

pub fn toggle_pause() { @is_paused = not @is_paused }

pub fn set_speed(times: Int) {
  (@speed, @is_paused) = (times, false)
  hints.note_speed(times)
}
