// The hint under the title, which suggests the first thing that the viewer hasn't yet tried.

// A tap, or a pointer that's only passing, leaves the balloon with less charge than this.
const rubbed_charge: F32 = 0.6

var has_rubbed = false
var has_hurried = false
var has_opened_notebook = false

pub live next = hint_after(@has_rubbed, @has_hurried, @has_opened_notebook)

table hint_after(rubbed: Bool, hurried: Bool, opened: Bool) -> Literal? {
  false | _     | _     => "Press and hold over a hillside to rub the balloon."
  true  | false | _     => "Now hurry time with 10×, and watch the islands change color."
  true  | true  | false => "Why do the islands turn timid? Open the notebook, and experiment."
  true  | true  | true  => none
}

pub fn note_charge(charge: F32) {
  if charge >= rubbed_charge { @has_rubbed = true }
}

pub fn note_speed(times: Int) {
  if times > 1 { @has_hurried = true }
}

pub fn note_notebook() { @has_opened_notebook = true }
