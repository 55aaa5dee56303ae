// The count of flights from one place, since the founders.
import ./place { Place }

// Those that have launched, and aren't under one of the other three, are still adrift.
pub data Flights { launched: Int = 0, same_place: Int = 0, elsewhere: Int = 0, lost: Int = 0 }

// The count for `from` has grown by `added`, and no other place's has changed.
pub spec fn adds_flights(before: [Flights], after: [Flights], from: Place, added: Flights) -> Bool {
  after.size == before.size and every index, was in before {
    if index == Int(from) {
      after[index].launched == was.launched + added.launched
        and after[index].same_place == was.same_place + added.same_place
        and after[index].elsewhere == was.elsewhere + added.elsewhere
        and after[index].lost == was.lost + added.lost
    } else {
      after[index] == was
    }
  }
}
