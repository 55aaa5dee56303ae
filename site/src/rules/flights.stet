// The count of flights from one place.
import ./place { Place }

// Those that have launched, and aren't under one of the other three, are still adrift.
pub data Flights { launched: Int = 0, same_place: Int = 0, elsewhere: Int = 0, lost: Int = 0 }

// What's left of this count without the flights that had ended by an `earlier` one. Those that were
// adrift then stay in it, so that each still has a launch to go with its outcome.
pub fn Flights.since(self, earlier: Flights) -> Flights {
  Flights {
    launched: @launched - (earlier.same_place + earlier.elsewhere + earlier.lost),
    same_place: @same_place - earlier.same_place,
    elsewhere: @elsewhere - earlier.elsewhere,
    lost: @lost - earlier.lost,
  }
}

// No place has fewer flights under any outcome than it had before.
pub spec fn keeps_outcomes(before: [Flights], after: [Flights]) -> Bool {
  after.size == before.size and every index, was in before {
    after[index].same_place >= was.same_place
      and after[index].elsewhere >= was.elsewhere
      and after[index].lost >= was.lost
  }
}

// The count for `from` has grown by `added`, and no other place's has changed.
pub spec fn adds_flights(before: [Flights], after: [Flights], from: Place, added: Flights) -> Bool {
  after.size == before.size and every index, was in before {
    if index == Int(from) {
      after[index].launched == was.launched + added.launched
        and after[index].same_place == was.same_place + added.same_place
        and after[index].elsewhere == was.elsewhere + added.elsewhere
        and after[index].lost == was.lost + added.lost
    } else {
      after[index] == was
    }
  }
}
