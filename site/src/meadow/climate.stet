// The conditions that the viewer sets, and how the wind and the seasons ease from one to the next.
import shading { mix, smoothstep }

const easing_seconds: F32 = 3

pub table Wind | title: Str | strength: F32 {
  calm         | "Calm"     | 0
  ordinary     | "Ordinary" | 1
  strong       | "Strong"   | 2
}

pub data Conditions { wind: Wind = :ordinary, has_seasons: Bool = true, has_fish: Bool = true }

pub const ordinary = Conditions {}

// Names each condition that isn't ordinary.
pub fn Conditions.oddities(self) -> List<Text> {
  claim result.is_empty() == (self == ordinary)

  var names = List<Text>()
  if @wind == :calm { names.push("Calm") }
  if @wind == :strong { names.push("Strong wind") }
  if not @has_seasons { names.push("Seasons off") }
  if not @has_fish { names.push("Fish off") }
  names
}

fn Conditions.seasons(self) -> F32 {
  if @has_seasons { 1 } else { 0 }
}

// A number that set out from one value toward another at the time `since`.
data Easing { from: F32, to: F32, since: F64 = 0.0 }

fn Easing.at(self, time: F64) -> F32 {
  elapsed = F32(time - @since)
  if elapsed >= easing_seconds {
    @to
  } else {
    mix(@from, @to, smoothstep(0, easing_seconds, elapsed))
  }
}

// It sets out from wherever it has got to, so a change of mind makes no jump either.
fn Easing.aim(edit self, to: F32, time: F64) {
  if to != @to { self = Easing { from: @at(time), to, since: time } }
}

pub type Climate { pub readonly conditions: Conditions, wind: Easing, seasons: Easing }

// These conditions apply in full from the start.
pub fn Climate.new(conditions: Conditions) -> Climate {
  Climate {
    conditions,
    wind: Easing { from: conditions.wind.strength, to: conditions.wind.strength },
    seasons: Easing { from: conditions.seasons(), to: conditions.seasons() },
  }
}

pub fn Climate.change(edit self, conditions: Conditions, time: F64) {
  @conditions = conditions
  @wind.aim(conditions.wind.strength, time)
  @seasons.aim(conditions.seasons(), time)
}

pub fn Climate.wind_strength_at(self, time: F64) -> F32 { @wind.at(time) }

pub fn Climate.seasons_at(self, time: F64) -> F32 { @seasons.at(time) }
