// The four places where spiders live.
import ./spider { Patch }

pub table Place | title: Str {
  meadow        | "Meadow"
  holm          | "Long Holm"
  tussock       | "Tussock"
  pebble        | "Pebble"
}

// It's none for open water. The meadow lies on both sides of the lake.
pub table place_of(patch: Patch) -> Place? {
  0..=17 or 42..=47 => :meadow
  22..=26           => :holm
  30..=32           => :tussock
  36..=37           => :pebble
  else              => none
}
