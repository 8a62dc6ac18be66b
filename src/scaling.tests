import ./device { run }
import ./fixed_point { WordBits }

fn reach_of(distances: [Int]) -> Reach {
  Reach { first: distances[0], last: distances[distances.size - 1], input_count: distances.size }
}

fn in_bytes(polynomial: [F64], distances: [Int]) -> Integers? {
  rounded(polynomial.map(c => Ratio.from_float(c)), reach_of(distances), Format(8, 0))
}

test "a constant is the nearest output word, even if it's beyond them all" {
  (constant, word) = each((0.499, 0), (-1.501, -2), (127.9, 127), (1e30, 127), (-1e300, -128))
  expect in_bytes([constant], [0]) == Integers { coefficients: [word], shifts: [0] }
}

test "each step keeps as many places as fit" {
  // 0.3 has 8 places. The totals run from 7 to 13, which leaves them 3.
  expect in_bytes([10.0, 0.3], [-10, 10]) == Integers { coefficients: [80, 77], shifts: [3, 5] }

  // At a distance of 20, the sum would be 128 with 3 places.
  expect in_bytes([10.0, 0.3], [-10, 20]) == Integers { coefficients: [40, 77], shifts: [2, 6] }

  // A word holds -128, but not 128.
  expect in_bytes([0.0, -1.0], [0, 1]) == Integers { coefficients: [0, -128], shifts: [7, 0] }
  expect in_bytes([0.0, 1.0], [0, 1]) == Integers { coefficients: [0, 64], shifts: [6, 0] }
}

test "a product that's larger than any output costs a place, which the last shift gives back" {
  expect in_bytes([100.0, 0.0, -2.0], [-10, 0, 10])
    == Integers { coefficients: [50, 0, -128], shifts: [-1, 3, 4] }
}

test "a tiny term gives up the places that no shift could take off" {
  expect in_bytes([100.0, 1e-9], [-1, 1]) == Integers { coefficients: [100, 0], shifts: [0, 13] }
  expect in_bytes([0.0, 1e-9], [-1, 1]) == Integers { coefficients: [0, 0], shifts: [13, 13] }
}

test "there are no shifts for a polynomial that's far beyond every output" {
  expect in_bytes([0.0, 1e9], [-1, 1]) is none
}

type Term = (i16, i8)

test "only the output can overflow, and one more place would overflow at any step" (
  terms: [Term; 4],
  offsets: [i8; 3],
  word_bits: WordBits,
) {
  format = Format(word_bits, 0)
  polynomial = terms.map(((digits, exponent)) => Ratio.from_float(F64(digits).ldexp(exponent / 8)))
  inputs = offsets.filter_map(offset => format.to_word(offset)).sorted()
  reach = reach_of(if inputs.is_empty() { [0] } else { inputs })
  distances = List.filled_by(reach.last - reach.first + 1, i => reach.first + i)
  Integers { coefficients, shifts } = rounded(polynomial, reach, format) else return
  expect -word_bits < shifts[0] and shifts[1..].all(shift => shift >= 0)
  expect shifts.all(shift => shift <= 2 * word_bits - 2)

  ceilings = most_places(polynomial, format)
  for k in 0..4 {
    places = shifts[..k + 1].sum(shift => Int(shift))
    expect coefficients[k] == word_at(polynomial[k], places, format)

    // This runs the steps down to k, and leaves the total unshifted.
    var words = copy coefficients[k..], moves = copy shifts[k..]
    moves[0] = 0
    expect distances.all(distance => run(format, 0, words, moves, distance) is not none)

    if k == 3 or moves[1] == 0 or places == ceilings[k] { continue }
    words[0] = word_at(polynomial[k], places + 1, format) else continue
    moves[1] -= 1
    expect distances.any(distance => run(format, 0, words, moves, distance) is none)
  }
}
