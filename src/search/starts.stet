// Chooses the reference that a search starts from.

import math { pi }
import ../ratio { Ratio }
import ../view { View }
import ./stop { Stop }

// A fresh start suits a smooth function on an even grid. For others, the lower degree's reference
// has already found what's hard about them, which could take dozens of exchanges to find again.
internal fn first_stop(samples: View, degree: Size, tolerance: Ratio, lower: Stop?) -> Stop {
  fresh = Stop(samples, starting_positions(samples.all.size, degree + 2))
  below = lower else return fresh
  if fresh.level.exceeds(tolerance) { return fresh }

  grown = Stop(samples, with_one_more(below.positions, samples.all.size))
  if grown.level.exceeds(fresh.level) { grown } else { fresh }
}

// Spreads positions like the peaks of a Chebyshev polynomial, which on an even grid is close to
// where a smooth function's will end up. Only the unused samples are shared out that way, so that
// no two positions are the same.
internal fn starting_positions(sample_count: Size, count: Size) -> List<Size> {
  require 2 <= count <= sample_count

  List.filled_by(count, i => {
    share = (1.0 - (pi * F64(i) / F64(count - 1)).cos()) / 2.0
    skipped = (share * F64(sample_count - count)).round().to_int() else panic("a share is 0 to 1")
    Size(i + skipped)
  })
}

// Adds the position that's in the middle of the longest run of unused ones.
fn with_one_more(positions: [Size], sample_count: Size) -> List<Size> {
  require positions.size < sample_count

  runs = List.filled_by(positions.size + 1, i => {
    (if i == 0 { 0 } else { positions[i - 1] + 1 }, positions.get(i) else sample_count)
  })

  at = runs.find_max_by(((from, to)) => to - from) else panic("there's a run at each end")
  var more = copy positions
  more.insert(at, Size((runs[at].0 + runs[at].1) / 2))
  more
}
