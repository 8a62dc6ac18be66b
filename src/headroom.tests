fn between(first: Int, last: Int) -> Reach { Reach { first, last, input_count: 0 } }

// The product is -d * (d + 2^60) / 2^62, which peaks at 2^56, far from the range's middle.
fn arch_has_room(top: Int) -> Bool {
  has_room(Format(64, 0), [top, -(1 << 60), -1], [0, 62, 0], between(-(1 << 62), 1 << 61))
}

test "a crest may reach the end of a 64-bit word, but not go one step beyond" {
  expect arch_has_room(Int.max_value() - (1 << 56))
  expect not arch_has_room(Int.max_value() - (1 << 56) + 1)
}

test "a line may run from one end of a 64-bit word to the other" {
  whole = between(Int.min_value(), Int.max_value())
  expect has_room(Format(64, 0), [0, 1 << 62], [0, 62], whole)
  expect not has_room(Format(64, 0), [1, 1 << 62], [0, 62], whole)
}

test "a product, a sum or an output that overflows only inside the range is found" {
  (format, reach) = (Format(32, 0), between(0, 1 << 30))

  // The product is d * (2^30 - d) / 2^shift, which peaks at 2^(58 - shift).
  expect has_room(format, [-5, 1 << 30, -1], [0, 28, 0], reach)
  expect not has_room(format, [-5, 1 << 30, -1], [0, 27, 0], reach)
  expect has_room(format, [(1 << 30) - 1, 1 << 30, -1], [0, 28, 0], reach)
  expect not has_room(format, [1 << 30, 1 << 30, -1], [0, 28, 0], reach)
  expect has_room(format, [-1, 1 << 30, -1], [-1, 28, 0], reach)
  expect not has_room(format, [0, 1 << 30, -1], [-1, 28, 0], reach)
}

type Near = Int where -2 <= it <= 2

// The constant is chosen to put the highest or the lowest sum next to the end of a word.
test "in 16 bits, there's room exactly if every distance runs" (
  words: [i16; 4],
  ends: (i16, i16),
  near: Near,
  is_high: Bool,
) {
  (first, last) = (Int(min(ends.0, ends.1)) / 16, Int(max(ends.0, ends.1)) / 16)
  distances = List.filled_by(last - first + 1, i => first + i)
  shifts: List<Shift> = [0, 11, 11, 12, 12]
  var coefficients: List<Int> = [0] + words.map(word => Int(word) / 2)
  sums = distances.filter_map(d => run(Format(32, 0), 0, coefficients, shifts, d)).sorted()
  coefficients[0] = near + if is_high { 32767 - sums[sums.size - 1] } else { -32768 - sums[0] }

  format = Format(16, 0)
  expect has_room(format, coefficients, shifts, between(first, last))
    == distances.all(d => run(format, 0, coefficients, shifts, d) is not none)
}

// The sum is always the lowest word. The bounds can't tell, since they allow for a rounding of the
// first product, which the second would make very large.
fn hugs_the_end(reach: Reach) -> Bool {
  has_room(Format(64, 0), [Int.min_value(), 0, 0], [0, 0, 1], reach)
}

test "where the bounds fail, a million distances or a grid of every word is still decided" {
  expect hugs_the_end(between(1, 1_000_000))
  expect hugs_the_end(Reach { first: 1, last: 2_100_000, input_count: 2_100_000 })
  expect not hugs_the_end(between(1, 1 << 62))
}
