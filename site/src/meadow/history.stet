// Each place's average boldness over a whole run, for the graphs.
import ../rules/colony { Colony }
import ../rules/place { Place }
import ./census
import ./world { step_time }

const steps_per_reading = 50
pub const reading_time = step_time * steps_per_reading

// Each place has a list of readings, which starts with the founders. One is none if it was empty.
pub type History { pub readonly steps: Int = 0, boldness: List<List<Int?>> }

pub fn History.new(founders: Colony) -> History {
  var history = History { boldness: List.filled(Place.all.size, List<Int?>()) }
  history.take_reading(founders)
  history
}

// The world has taken one more step, and this is its colony now.
pub fn History.note_step(edit self, colony: Colony) {
  @steps += 1
  if @steps % steps_per_reading == 0 { @take_reading(colony) }
}

fn History.take_reading(edit self, colony: Colony) {
  for place in Place.all {
    @boldness[Int(place)].push(census.average_boldness(place, colony))
  }
}

pub fn History.readings(self, place: Place) -> [Int?] { @boldness[Int(place)] }

pub fn History.elapsed(self) -> Duration { step_time * @steps }
