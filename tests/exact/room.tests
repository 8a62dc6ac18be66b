// A model of whether a step has room in a range of distances, which may be too long to try one at a
// time. It follows the least and the most that each total may be, and knows no polynomials.

import minimax { Format }

pub type Room = enough | overflows | too_close_to_tell

// The steps of a piece from its highest down to some coefficient, which comes first.
pub data Steps { coefficients: List<Int>, shifts: List<Int> }

// This is enough to try each word of 16 bits by itself.
const most_ranges = 1 << 17

// Looks only at the last step that a device takes, and takes it that the earlier ones have room.
pub fn Steps.room(self, first: Int, last: Int, format: Format) -> Room {
  var ranges = Deque<(Int, Int)>()
  ranges.push_back((first, last))
  for _ in 0..most_ranges {
    (low, high) = ranges.pop_front() else return :enough
    if @surely_fit(low, high, format) { continue }
    if not @surely_fit(low, low, format) or not @surely_fit(high, high, format) {
      return :overflows
    }

    middle = Int((i128(low) + high).floor_div(2))
    ranges.push_back((low, middle))
    ranges.push_back((middle + 1, high))
  }

  // Only in a piece of over a million words do the rules leave this open.
  expect i128(last) - first >= 1_000_000
  :too_close_to_tell
}

// For a single distance, this is exact.
fn Steps.surely_fit(self, first: Int, last: Int, format: Format) -> Bool {
  bound = i128(1) << (format.word_bits - 1)
  degree = @coefficients.size - 1
  var least = i128(@coefficients[degree]), most = least, fits = true
  for k in reverse 0..degree {
    (a, b, c, d) = (least * first, least * last, most * first, most * last)
    low = moved(min(min(a, b), min(c, d)), @shifts[k + 1])
    high = moved(max(max(a, b), max(c, d)), @shifts[k + 1])
    fits = -bound <= low + min(@coefficients[k], 0) and high + max(@coefficients[k], 0) < bound

    // A step that has room has its total in a word, whatever these bounds say.
    least = (low + @coefficients[k]).clamp(-bound, bound - 1)
    most = (high + @coefficients[k]).clamp(-bound, bound - 1)
  }

  fits and -bound <= moved(least, @shifts[0]) and moved(most, @shifts[0]) < bound
}

fn moved(n: i128, shift: Int) -> i128 {
  if shift <= 0 { n * (i128(1) << -shift) } else { (n >> shift) + ((n >> (shift - 1)) & 1) }
}

// The product is d * (2^30 - d) / 2^28, which peaks at 2^30.
fn arch(constant: Int) -> Steps {
  Steps { coefficients: [constant, 1 << 30, -1], shifts: [0, 28, 0] }
}

test "the model of room finds a crest that overflows, and says if one is too close to tell" {
  (last, format) = (1_000_000_000, Format(32, 0))
  expect arch((1 << 30) - 1000).room(0, last, format) == :enough
  expect arch(1 << 30).room(0, last, format) == :overflows
  expect arch((1 << 30) - 1).room(0, last, format) == :too_close_to_tell
}
