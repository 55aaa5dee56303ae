// The figures that the panels show, which were all taken at one moment.
import ../meadow/census { Census }
import ../meadow/history { History }
import ../meadow/terrarium { Mark, Terrarium }
import ../rules/place { Place }

pub data Records {
  census: Census,
  counted_since: Duration?,
  history: History,
  marks: List<Mark>,
  first_felt: Duration?,
  control_averages: List<Int?>,
  control_history: History,
}

pub fn Records.new(of: Terrarium) -> Records {
  Records {
    census: of.census(),
    counted_since: of.recount?.time,
    history: of.history,
    marks: of.marks,
    first_felt: of.first_felt,
    control_averages: Place.all.map(
      place => census.average_boldness(place, of.control.world.colony)
    ),
    control_history: of.control.history,
  }
}

pub fn Records.control_average(self, place: Place) -> Int? { @control_averages[Int(place)] }
