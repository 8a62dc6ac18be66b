// The Remez exchange: moves a reference to where the error is worst, until it's nowhere worse.
//
// Each new reference has errors that alternate in sign, are all at least the old level, and aren't
// all equal to it. So its own level is higher, no reference comes twice, and the search ends
// without a threshold for stopping or a cap on its rounds.

import math { pi }
import ./polynomial { Polynomial }
import ./ratio { Ratio }
import ./reference { Reference }
import ./rough_error { Excess, RoughError }
import ./samples { Sample }
import ./view { View }

// A reference that the search has come to.
pub data Stop {
  // Where the reference's points are among the samples.
  positions: List<Size>,
  reference: Reference,
  level: Ratio,
  // Whether the leveled polynomial is below the function at the last point.
  ends_low: Bool,
}

// The errors of a stop's leveled polynomial, ready to be compared with its level.
type Errors { samples: View, stop: read Stop, polynomial: Polynomial, rough: RoughError }

// A sample that may join the next reference. The points of the current one are right on the level,
// so their excess has a logarithm of minus infinity, and no other's does.
data Candidate { position: Size, excess: Excess }

// How many evenly spread samples a sketch has. That's dozens for each peak of an ordinary error.
const sketch_size = 2048

// Returns a reference whose level is above the tolerance, or else one whose leveled polynomial is
// the best of this degree over all the samples. `lower` is where the search for the degree below
// stopped, if there was one. It changes only how soon this one ends, and at which such reference.
pub fn search(samples: View, degree: Size, tolerance: Ratio, lower: Stop? = none) -> Stop {
  require degree + 2 <= samples.all.size
  require if lower is some(stop) { stop.positions.size == degree + 1 }

  claim every position in result.positions { position < samples.all.size }

  var stop = first_stop(samples, degree, tolerance, lower)
  while not stop.level.exceeds(tolerance) {
    positions = next_positions(samples, stop, lower)
    if positions == stop.positions { break }

    next = Stop(samples, positions)
    if not next.level.exceeds(stop.level) { panic("an exchange raises the level") }
    stop = next
  }

  stop
}

// A fresh start suits a smooth function on an even grid. For others, the lower degree's reference
// has already found what's hard about them, which could take dozens of exchanges to find again.
fn first_stop(samples: View, degree: Size, tolerance: Ratio, lower: Stop?) -> Stop {
  fresh = Stop(samples, starting_positions(samples.all.size, degree + 2))
  below = lower else return fresh
  if fresh.level.exceeds(tolerance) { return fresh }

  grown = Stop(samples, with_one_more(below.positions, samples.all.size))
  if grown.level.exceeds(fresh.level) { grown } else { fresh }
}

// Adds the position that's in the middle of the longest run of unused ones.
fn with_one_more(positions: [Size], sample_count: Size) -> List<Size> {
  require positions.size < sample_count

  runs = List.filled_by(positions.size + 1, i => {
    (if i == 0 { 0 } else { positions[i - 1] + 1 }, positions.get(i) else sample_count)
  })

  at = runs.find_max_by(((from, to)) => to - from) else panic("there's a run at each end")
  var more = copy positions
  more.insert(at, Size((runs[at].0 + runs[at].1) / 2))
  more
}

pub fn Stop.new(samples: View, take positions: List<Size>) -> Stop {
  reference = Reference(positions.map(position => samples.all[position].point))
  last_error = reference.last_error()
  Stop { positions, reference, level: last_error.abs(), ends_low: last_error.is_negative() }
}

// Spreads positions like the peaks of a Chebyshev polynomial, which on an even grid is close to
// where a smooth function's will end up. Only the unused samples are shared out that way, so that
// no two positions are the same.
fn starting_positions(sample_count: Size, count: Size) -> List<Size> {
  require 2 <= count <= sample_count

  List.filled_by(count, i => {
    share = (1.0 - (pi * F64(i) / F64(count - 1)).cos()) / 2.0
    skipped = (share * F64(sample_count - count)).round().to_int() else panic("a share is 0 to 1")
    Size(i + skipped)
  })
}

// Returns the next reference, which is the current one if no error is above its level.
//
// Any error that's above the level will do for an exchange. So all of a large grid is looked at
// only when a sketch of it has none, which is seldom until the best polynomial has been found.
fn next_positions(samples: View, stop: Stop, lower: Stop?) -> List<Size> {
  errors = Errors(samples, stop)
  if samples.all.size > 4 * sketch_size {
    var known_peaks = copy stop.positions
    if lower is some(below) { known_peaks.extend(below.positions) }
    positions = errors.worst_positions(sketch(samples.all.size, known_peaks))
    if positions != stop.positions { return positions }
  }

  errors.worst_positions(List.filled_by(samples.all.size, i => Size(i)))
}

// Returns rising positions that are spread over all the samples, and that crowd ever closer around
// each of the given ones, which they include. So a peak is closed in on within a few exchanges.
fn sketch(sample_count: Size, around: [Size]) -> List<Size> {
  require sample_count >= sketch_size

  var all = List.filled_by(sketch_size, i => Size(i * (sample_count - 1) / (sketch_size - 1)))
  for position in around {
    var offset = 0
    while offset <= sample_count / sketch_size {
      if position - offset >= 0 { all.push(position - offset) }
      if position + offset < sample_count { all.push(position + offset) }
      offset += 1 + offset / 4
    }
  }

  all.sort()
  all.dedup()
  all
}

fn Errors.new(samples: View, stop: Stop) -> Errors {
  polynomial = stop.reference.leveled()
  rough = RoughError(polynomial, stop.level, samples)
  Errors { samples, stop, polynomial, rough }
}

// Chooses the next reference from these rising positions, which include the current one's.
fn Errors.worst_positions(self, among: [Size]) -> List<Size> {
  count = @stop.positions.size
  var peaks = List<Candidate>(), passed = 0
  for position in among {
    if @stop.positions.get(passed) == position {
      // The sign comes from the point's place, so that the signs alternate even at a level of 0.
      passed += 1
      is_high = ((count - passed) % 2 == 0) != @stop.ends_low
      excess = Excess { is_high, log: -F64.infinity() }
      offer(edit peaks, Candidate { position, excess }, count)
      continue
    }

    excess = @excess_at(@samples.all[position]) else continue
    offer(edit peaks, Candidate { position, excess }, count)
  }

  if peaks.size > count {
    _ = peaks.remove(if peaks[0].excess.log < peaks[count].excess.log { 0 } else { count })
  }

  peaks.map(peak => peak.position)
}

// Returns none if the size of the error isn't above the level.
fn Errors.excess_at(self, sample: Sample) -> Excess? {
  match @rough.standing(sample) {
    :below => none
    :above(roughly) => roughly
    :too_close_to_tell => exact_excess(@polynomial.error_at(sample.point), @stop.level)
  }
}

fn exact_excess(error: Ratio, level: Ratio) -> Excess? {
  if not error.abs().exceeds(level) { return none }
  Excess { is_high: not error.is_negative(), log: error.abs().minus(level).log2() }
}

// Adds a candidate to the peaks, which go on alternating in sign and holding the largest excess.
// They're thinned as they come, to at most count + 1, since a noisy function has very many.
fn offer(edit peaks: List<Candidate>, candidate: Candidate, count: Size) {
  if peaks.last() is some(last) and last.excess.is_high == candidate.excess.is_high {
    if candidate.excess.log > last.excess.log { peaks[peaks.size - 1] = candidate }
    return
  }

  peaks.push(candidate)
  if peaks.size < count + 2 { return }

  // Dropping an inner peak brings two of one sign together, so the smaller of those goes too.
  at = peaks.find_min_by(peak => peak.excess.log) else panic("a peak was just added")
  _ = peaks.remove(at)
  if 0 < at < peaks.size {
    _ = peaks.remove(if peaks[at - 1].excess.log < peaks[at].excess.log { at - 1 } else { at })
  }
}
