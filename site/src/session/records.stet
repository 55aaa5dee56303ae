// The figures that the panels show, which were all taken at one moment.
import ../meadow/census { Census }
import ../meadow/history { History }
import ../meadow/terrarium { Mark, Terrarium }

pub data Records {
  census: Census,
  counted_since: Duration?,
  history: History,
  marks: List<Mark>,
  first_felt: Duration?,
  control_census: Census,
  control_history: History,
}

pub fn Records.new(of: Terrarium) -> Records {
  Records {
    census: of.census(),
    counted_since: of.recount?.time,
    history: of.history,
    marks: of.marks,
    first_felt: of.first_felt,
    control_census: Census(of.control.world.colony),
    control_history: of.control.history,
  }
}
