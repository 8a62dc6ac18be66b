// A reference that the search has come to, and which samples it's made of.

import ../ratio { Ratio }
import ../reference { Reference }
import ../view { View }

pub data Stop {
  // Where the reference's points are among the samples.
  positions: List<Size>,
  reference: Reference,
  level: Ratio,
  // Whether the leveled polynomial is below the function at the last point.
  ends_low: Bool,
}

pub fn Stop.new(samples: View, take positions: List<Size>) -> Stop {
  reference = Reference(positions.map(position => samples.all[position].point))
  last_error = reference.last_error()
  Stop { positions, reference, level: last_error.abs(), ends_low: last_error.is_negative() }
}
