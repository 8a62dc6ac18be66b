// The Remez exchange: moves a reference to where the error is worst, until it's nowhere worse.
//
// Each new reference has errors that alternate in sign, are all at least the old level, and aren't
// all equal to it. So its own level is higher, no reference comes twice, and the search ends
// without a threshold for stopping or a cap on its rounds.

import math { pi }
import ./polynomial { Polynomial }
import ./ratio { Ratio }
import ./reference { Reference }
import ./rough_error { Excess, RoughError }
import ./view { View }

// Where the search stopped. The positions are those of the reference's points among the samples.
pub data Stop { positions: List<Size>, reference: Reference }

fn Stop.level(self) -> Ratio { @reference.last_error().abs() }

// A sample that may join the next reference. The points of the current one are right on the level,
// so their excess has a logarithm of minus infinity, and no other's does.
data Candidate { position: Size, excess: Excess }

// How many evenly spread samples a sketch has. That's dozens for each peak of an ordinary error.
const sketch_size = 2048

// Returns a reference whose level is above the tolerance, or else one whose leveled polynomial is
// the best of this degree over all the samples. `lower` is where the search for the degree below
// stopped, if there was one. It changes only how soon this one ends, and at which such reference.
pub fn search(samples: View, degree: Size, tolerance: Ratio, lower: [Size] = []) -> Stop {
  require degree + 2 <= samples.all.size, lower.is_empty() or lower.size == degree + 1

  claim every position in result.positions { position < samples.all.size }

  var stop = first_stop(samples, degree, tolerance, lower)
  loop {
    level = stop.level()
    if level.exceeds(tolerance) { return stop }

    positions = next_positions(samples, stop, lower)
    if positions == stop.positions { return stop }

    stop = stop_at(samples, positions)
    if not stop.level().exceeds(level) { panic("an exchange raises the level") }
  }
}

// A fresh start suits a smooth function on an even grid. For others, the lower degree's reference
// has already found what's hard about them, which could take dozens of exchanges to find again.
fn first_stop(samples: View, degree: Size, tolerance: Ratio, lower: [Size]) -> Stop {
  fresh = stop_at(samples, starting_positions(samples.all.size, degree + 2))
  if lower.is_empty() or fresh.level().exceeds(tolerance) { return fresh }

  grown = stop_at(samples, with_one_more(lower, samples.all.size))
  if grown.level().exceeds(fresh.level()) { grown } else { fresh }
}

// Adds the position that's in the middle of the longest run of unused ones.
fn with_one_more(positions: [Size], sample_count: Size) -> List<Size> {
  require positions.size < sample_count

  runs = List.filled_by(positions.size + 1, i => {
    (if i == 0 { 0 } else { positions[i - 1] + 1 }, positions.get(i) else sample_count)
  })

  at = runs.find_max_by(((from, to)) => to - from) else panic("there's a run at each end")
  var more = copy positions
  more.insert(at, Size((runs[at].0 + runs[at].1) / 2))
  more
}

fn stop_at(samples: View, take positions: List<Size>) -> Stop {
  reference = Reference(positions.map(position => samples.all[position].point))
  Stop { positions, reference }
}

// Spreads positions like the peaks of a Chebyshev polynomial, which on an even grid is close to
// where a smooth function's will end up. Only the unused samples are shared out that way, so that
// no two positions are the same.
fn starting_positions(sample_count: Size, count: Size) -> List<Size> {
  require 2 <= count <= sample_count

  List.filled_by(count, i => {
    share = (1.0 - (pi * F64(i) / F64(count - 1)).cos()) / 2.0
    skipped = (share * F64(sample_count - count)).round().to_int() else panic("a share is 0 to 1")
    Size(i + skipped)
  })
}

// Returns the next reference, which is the current one if no error is above its level.
//
// Any error that's above the level will do for an exchange. So all of a large grid is looked at
// only when a sketch of it has none, which is seldom until the best polynomial has been found.
fn next_positions(samples: View, stop: Stop, lower: [Size]) -> List<Size> {
  polynomial = stop.reference.leveled()
  rough = RoughError(polynomial, stop.level(), samples)
  if samples.all.size > 4 * sketch_size {
    few = sketch(samples.all.size, stop.positions + lower)
    positions = worst_positions(samples, few, stop, polynomial, rough)
    if positions != stop.positions { return positions }
  }

  worst_positions(samples, List.filled_by(samples.all.size, i => Size(i)), stop, polynomial, rough)
}

// Returns rising positions that are spread over all the samples, and that crowd ever closer around
// each of the given ones, which they include. So a peak is closed in on within a few exchanges.
fn sketch(sample_count: Size, around: [Size]) -> List<Size> {
  require sample_count >= sketch_size

  var all = List.filled_by(sketch_size, i => Size(i * (sample_count - 1) / (sketch_size - 1)))
  for position in around {
    var offset = 0
    while offset <= sample_count / sketch_size {
      if position - offset >= 0 { all.push(position - offset) }
      if position + offset < sample_count { all.push(position + offset) }
      offset += 1 + offset / 4
    }
  }

  all.sort()
  all.dedup()
  all
}

// Chooses from the rising positions in `among`, which include the current reference's.
fn worst_positions(
  samples: View,
  among: [Size],
  stop: Stop,
  polynomial: Polynomial,
  rough: RoughError,
) -> List<Size> {
  count = stop.positions.size
  last_error = stop.reference.last_error()
  level = last_error.abs()

  var peaks = List<Candidate>(), passed = 0
  for position in among {
    if stop.positions.get(passed) == position {
      // The sign comes from the point's place, so that the signs alternate even at a level of 0.
      passed += 1
      is_high = ((count - passed) % 2 == 0) != last_error.numerator.negative
      excess = Excess { is_high, log: -F64.infinity() }
      offer(edit peaks, Candidate { position, excess }, count)
      continue
    }

    sample = samples.all[position]
    excess = match rough.standing(sample) {
      :below => continue
      :above(roughly) => roughly
      :too_close_to_tell => exact_excess(polynomial.error_at(sample.point), level) else continue
    }

    offer(edit peaks, Candidate { position, excess }, count)
  }

  if peaks.size > count {
    _ = peaks.remove(if peaks[0].excess.log < peaks[count].excess.log { 0 } else { count })
  }

  peaks.map(peak => peak.position)
}

// Returns none if the size of the error isn't above the level.
fn exact_excess(error: Ratio, level: Ratio) -> Excess? {
  if not error.abs().exceeds(level) { return none }
  Excess { is_high: not error.is_negative(), log: error.abs().minus(level).log2() }
}

// Adds a candidate to the peaks, which go on alternating in sign and holding the largest excess.
// They're thinned as they come, to at most count + 1, since a noisy function has very many.
fn offer(edit peaks: List<Candidate>, candidate: Candidate, count: Size) {
  if peaks.last() is some(last) and last.excess.is_high == candidate.excess.is_high {
    if candidate.excess.log > last.excess.log { peaks[peaks.size - 1] = candidate }
    return
  }

  peaks.push(candidate)
  if peaks.size < count + 2 { return }

  // Dropping an inner peak brings two of one sign together, so the smaller of those goes too.
  at = peaks.find_min_by(peak => peak.excess.log) else panic("a peak was just added")
  _ = peaks.remove(at)
  if 0 < at < peaks.size {
    _ = peaks.remove(if peaks[at - 1].excess.log < peaks[at].excess.log { at - 1 } else { at })
  }
}
