// The Remez exchange: moves a reference to where the error is worst, until it's nowhere worse.
//
// Each new reference has errors that alternate in sign, are all at least the old level, and aren't
// all equal to it. So its own level is higher, no reference comes twice, and the search ends
// without a threshold for stopping or a cap on its rounds.

import ../ratio { Ratio }
import ../view { View }
import ./choice { Errors }
import ./sketch { is_worth_a_sketch, sketch }
import ./starts { first_stop }
import ./stop { Stop }

// Returns a reference whose level is above the tolerance, or else one whose leveled polynomial is
// the best of this degree over all the samples. `lower` is where the search for the degree below
// stopped, if there was one. It changes only how soon this one ends, and at which such reference.
pub fn search(samples: View, degree: Size, tolerance: Ratio, lower: Stop? = none) -> Stop {
  require degree + 2 <= samples.all.size
  require if lower is some(stop) { stop.positions.size == degree + 1 }

  claim every position in result.positions { position < samples.all.size }

  var stop = first_stop(samples, degree, tolerance, lower)
  while not stop.level.exceeds(tolerance) {
    positions = next_positions(samples, stop, lower)
    if positions == stop.positions { break }

    next = Stop(samples, positions)
    if not next.level.exceeds(stop.level) { panic("an exchange raises the level") }
    stop = next
  }

  stop
}

// Returns the next reference, which is the current one if no error is above its level.
//
// Any error that's above the level will do for an exchange. So all of a large grid is looked at
// only when a sketch of it has none, which is seldom until the best polynomial has been found.
fn next_positions(samples: View, stop: Stop, lower: Stop?) -> List<Size> {
  errors = Errors(samples, stop)
  if is_worth_a_sketch(samples.all.size) {
    var known_peaks = copy stop.positions
    if lower is some(below) { known_peaks.extend(below.positions) }
    positions = errors.worst_positions(sketch(samples.all.size, known_peaks))
    if positions != stop.positions { return positions }
  }

  errors.worst_positions(List.filled_by(samples.all.size, i => Size(i)))
}
