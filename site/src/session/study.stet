// The world that the viewer is studying, its latest records, and the notebook that shows them.
import shading { Vec2 }
import ../meadow/balloon { Grip }
import ../meadow/climate { Conditions }
import ../meadow/terrarium { Terrarium }
import ../meadow/world { WorldNumber }
import ./hints
import ./records { Records }

// Figures that changed at every frame would be unreadable.
const seconds_between_records = 0.5

pub var terrarium = Terrarium()
pub live seen = @terrarium.seen()
pub live number = @terrarium.control.number
pub live conditions = @terrarium.conditions()

pub var latest = Records(@terrarium)
var records_age: F32 = 0

pub var shows_notebook = false

pub fn move_balloon(hand: Vec2?, grip: Grip, seconds: F32) {
  @terrarium.move_balloon(hand, grip, seconds)
  hints.note_charge(@terrarium.balloon.charge)
}

pub fn advance(time: Duration) { @terrarium.advance(time) }

// News of the balloon doesn't wait for the next records.
pub fn keep_records(seconds: F32) {
  @records_age += seconds
  if @records_age >= seconds_between_records or @latest.first_felt != @terrarium.first_felt {
    take_records()
  }
}

fn take_records() { (@latest, @records_age) = (Records(@terrarium), 0) }

pub fn toggle_notebook() {
  @shows_notebook = not @shows_notebook
  hints.note_notebook()
}

pub fn set_conditions(wanted: Conditions) {
  @terrarium.set_conditions(wanted)
  take_records()
}

pub fn count_afresh() {
  @terrarium.count_afresh()
  take_records()
}

pub fn replace_world(chosen: WorldNumber) {
  @terrarium = Terrarium(chosen, @conditions)
  take_records()
}
