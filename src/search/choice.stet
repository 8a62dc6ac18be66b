// Chooses the peaks of an error that become the next reference.

import ../polynomial { Polynomial }
import ../ratio { Ratio }
import ../samples { Sample }
import ../view { View }
import ./rough_error { Excess, RoughError }
import ./stop { Stop }

// The errors of a stop's leveled polynomial, ready to be compared with its level.
internal type Errors { samples: View, stop: read Stop, polynomial: Polynomial, rough: RoughError }

// A sample that may join the next reference. The points of the current one are right on the level,
// so their excess has a logarithm of minus infinity, and no other's does.
data Candidate { position: Size, excess: Excess }

internal fn Errors.new(samples: View, stop: Stop) -> Errors {
  polynomial = stop.reference.leveled()
  rough = RoughError(polynomial, stop.level, samples)
  Errors { samples, stop, polynomial, rough }
}

// Chooses the next reference from these rising positions, which include the current one's.
internal fn Errors.worst_positions(self, among: [Size]) -> List<Size> {
  count = @stop.positions.size
  var peaks = List<Candidate>(), passed = 0
  for position in among {
    if @stop.positions.get(passed) == position {
      // The sign comes from the point's place, so that the signs alternate even at a level of 0.
      passed += 1
      is_high = ((count - passed) % 2 == 0) != @stop.ends_low
      excess = Excess { is_high, log: -F64.infinity() }
      offer(edit peaks, Candidate { position, excess }, count)
      continue
    }

    excess = @excess_at(@samples.all[position]) else continue
    offer(edit peaks, Candidate { position, excess }, count)
  }

  if peaks.size > count {
    _ = peaks.remove(if peaks[0].excess.log < peaks[count].excess.log { 0 } else { count })
  }

  peaks.map(peak => peak.position)
}

// Returns none if the size of the error isn't above the level.
fn Errors.excess_at(self, sample: Sample) -> Excess? {
  match @rough.standing(sample) {
    :below => none
    :above(roughly) => roughly
    :too_close_to_tell => exact_excess(@polynomial.error_at(sample.point), @stop.level)
  }
}

fn exact_excess(error: Ratio, level: Ratio) -> Excess? {
  if not error.abs().exceeds(level) { return none }
  Excess { is_high: not error.is_negative(), log: error.abs().minus(level).log2() }
}

// Adds a candidate to the peaks, which go on alternating in sign and holding the largest excess.
// They're thinned as they come, to at most count + 1, since a noisy function has very many.
fn offer(edit peaks: List<Candidate>, candidate: Candidate, count: Size) {
  if peaks.last() is some(last) and last.excess.is_high == candidate.excess.is_high {
    if candidate.excess.log > last.excess.log { peaks[peaks.size - 1] = candidate }
    return
  }

  peaks.push(candidate)
  if peaks.size < count + 2 { return }

  // Dropping an inner peak brings two of one sign together, so the smaller of those goes too.
  at = peaks.find_min_by(peak => peak.excess.log) else panic("a peak was just added")
  _ = peaks.remove(at)
  if 0 < at < peaks.size {
    _ = peaks.remove(if peaks[at - 1].excess.log < peaks[at].excess.log { at - 1 } else { at })
  }
}
