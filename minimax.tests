import math { pi }
import ./src/ratio { Ratio }

test "an even grid has exact ends" {
  expect even_grid(-1.0, 1.0, 5) == [-1.0, -0.5, 0.0, 0.5, 1.0]
  grid = even_grid(0.1, 0.7, 50)
  expect grid[0] == 0.1 and grid[49] == 0.7
}

test "an even grid doesn't overflow, however far apart its ends are" {
  expect even_grid(-1e308, 1e308, 3) == [-1e308, 0.0, 1e308]
  expect even_grid(0.0, 1e308, 5) == [0.0, 0.25e308, 0.5e308, 0.75e308, 1e308]
}

test "an even grid runs from one end to the other" (first: F64, last: F64, inner: u8) {
  if not first.is_finite() or not last.is_finite() { return }
  grid = even_grid(first, last, Int(inner) + 2)
  expect grid.all(x => x.is_finite())
  expect if first <= last { grid.is_sorted() } else { grid.reversed().is_sorted() }
}

test "an even grid around 0 has 0 in its middle, where a sine has no relative error" {
  end = each(0.7, 0.1)
  grid = even_grid(-end, end, 7)
  expect grid[3].bits() == 0 and grid[4..] == grid[..3].reversed().map(x => -x)
  expect fit(x => x.sin(), grid, :relative(0.001)) fails :relative_to_zero(x) and x == 0.0
}

test "a falling even grid around 0 is symmetric too, and whole numbers stay whole" {
  grid = even_grid(0.7, -0.7, 6)
  expect grid[0] == 0.7 and grid[5] == -0.7 and every i in 1..6 { grid[i - 1] > grid[i] }
  expect grid == grid.reversed().map(x => -x)
  expect even_grid(-2.0, 2.0, 5) == [-2.0, -1.0, 0.0, 1.0, 2.0]
}

// An input is exact wherever a float can be, and otherwise is one of the floats on either side.
fn check_grid_around_zero(end: F64, steps: Int) {
  grid = even_grid(-end, end, steps + 1)
  expect grid == grid.reversed().map(x => -x)
  expect steps % 2 == 1 or grid[steps / 2].bits() == 0
  expect if end >= 0.0 { grid.is_sorted() } else { grid.reversed().is_sorted() }

  whole = Ratio.from_float(end)
  for i, x in grid {
    place = Ratio {
      numerator: whole.numerator.mul_int(2 * i - steps),
      denominator: whole.denominator.mul_int(steps),
    }

    expect x == place.rounded_inward() or x == place.rounded_outward()
  }
}

test "an even grid between any opposite ends is symmetric, and even" (end: F64, inner: u8) {
  if end.is_finite() { check_grid_around_zero(end, Int(inner) + 1) }
}

test "an even grid around 0 is exact where floats can be, at any scale" (digits: i32, inner: u8) {
  steps = Int(inner) + 1
  check_grid_around_zero(F64(digits * steps).ldexp(each(-1074, -1030, -20, 984)), steps)
}

test "the best line for a square is returned with its peaks, and the evidence against a constant" {
  expect fit(x => x * x, even_grid(0.0, 1.0, 9), :absolute(0.2)) == Fit {
    degree: 1,
    coefficients: [-0.125, 1.0],
    error: 0.125,
    worst_input: 0.0,
    float_error: 0.125,
    least_error: 0.125,
    peaks: [
      Peak { input: 0.0, error: -0.125 },
      Peak { input: 0.5, error: 0.125 },
      Peak { input: 1.0, error: -0.125 },
    ],
    ruled_out: [RuledOut { degree: 0, inputs: [0.0, 1.0], error: 0.5 }],
  }
}

test "a fit and a routine for a square have the same evidence" {
  grid = [0.0, 1.0, 2.0, 3.0, 4.0]
  evidence: List<RuledOut> = [
    RuledOut { degree: 0, inputs: [0.0, 4.0], error: 8.0 },
    RuledOut { degree: 1, inputs: [0.0, 2.0, 4.0], error: 2.0 },
  ]

  found = fit(x => x * x, grid, :absolute(0.0))
  expect found.degree == 2 and found.ruled_out == evidence
  expect routine(x => x * x, grid, :absolute(0.0), Format(16, 0)).pieces is [piece]
    and piece.degree == 2
    and piece.ruled_out == evidence
}

test "an error that equals the target meets it, and one float less doesn't" {
  grid = even_grid(0.0, 1.0, 9)
  expect fit(x => x * x, grid, :absolute(0.125)).degree == 1
  expect fit(x => x * x, grid, :absolute(F64(0.125).nextafter(0.0))).degree == 2
}

// These are the published minimax errors for exp on all of -1 to 1.
test "the errors for exp match the textbook's" {
  (degree, error) = each((1, 0.2788), (2, 0.04502), (3, 0.005528), (4, 0.0005467), (5, 0.00004521))
  found = fit(x => x.exp(), even_grid(-1.0, 1.0, 1001), :absolute(error * 1.01))
  expect found.degree == degree and (found.error / error - 1.0).abs() < 1e-3
}

test "the peaks alternate in sign and match in size" {
  target = each(Target.absolute(1e-7), Target.relative(1e-7))
  found = fit(x => -x.sin(), even_grid(0.01, pi / 2.0, 400), target)
  expect found.peaks.size == found.degree + 2 and found.least_error <= found.error <= 1e-7
  for i, peak in found.peaks {
    expect (peak.error.abs() / found.error - 1.0).abs() < 1e-7
    if i > 0 {
      expect peak.input > found.peaks[i - 1].input and peak.error * found.peaks[i - 1].error < 0.0
    }
  }
}

test "an even function gains nothing from an odd degree" {
  found = fit(x => x.cos(), even_grid(-1.0, 1.0, 257), :absolute(1e-4))
  expect found.degree == 4 and found.coefficients[1] == 0.0 and found.coefficients[3] == 0.0
}

test "a polynomial is recovered exactly, with a target of 0" {
  found = fit(x => 3.0 - 2.0 * x * x * x, even_grid(-4.0, 4.0, 33), :absolute(0.0))
  expect found.coefficients == [3.0, 0.0, 0.0, -2.0] and found.error == 0.0
}

test "a small grid is passed through" {
  expect fit(x => x.exp(), [0.0], :relative(0.0)).coefficients == [1.0]
  expect fit(x => x.abs(), [1.0, -1.0, 0.0, 1.0], :absolute(0.0)).coefficients == [0.0, 0.0, 1.0]
}

test "an even grid with equal ends is one input, which a constant fits" {
  grid = even_grid(5.0, 5.0, 4)
  expect grid == [5.0, 5.0, 5.0, 5.0]
  found = fit(x => x * x, grid, :absolute(0.0))
  expect found.coefficients == [25.0] and found.error == 0.0 and found.ruled_out.is_empty()
}

test "the grid's order and repeats make no difference" {
  grid = even_grid(1.0, 2.0, 40)
  expect fit(x => x.ln(), grid.reversed() + grid, :absolute(1e-4))
    == fit(x => x.ln(), grid, :absolute(1e-4))
}

test "the function is called once for each item, in order, until one is refused" {
  var calls = List<F64>()
  _ = fit(x => {
    calls.push(x)
    x
  }, [2.0, 1.0, 2.0, 3.0], :absolute(0.0))

  expect calls == [2.0, 1.0, 2.0, 3.0]

  calls.clear()
  expect fit(x => {
    calls.push(x)
    x.ln()
  }, [2.0, 0.0, 1.0], :absolute(0.0)) fails :value_not_finite(_)

  expect calls == [2.0, 0.0]
}

test "a target that isn't a size is refused" {
  tolerance = each(-1e-9, F64.nan(), F64.infinity())
  expect fit(
    x => x,
    [1.0],
    each(Target.absolute(tolerance), Target.relative(tolerance)),
  ) fails :bad_target
}

test "a target beyond max_degree is refused" {
  grid = even_grid(0.0, 1.0, 9)
  miss = Miss { degree: 1, error: 0.125 }
  expect fit(x => x * x, grid, :absolute(0.12), max_degree: 1) fails :needs_higher_degree(found)
    and found == miss
  expect fit(x => x * x, grid, :absolute(0.12), max_degree: 2).degree == 2
  expect approximate(
    x => x * x,
    grid,
    :absolute(0.12),
    Format(8, 4),
    max_degree: 1,
  ) fails :needs_higher_degree(_)
}

test "a degree that's spoiled only by F64 coefficients is refused, and not passed over" {
  // The slope would be 1/3.
  expect fit(x => x / 3.0, [0.0, 3.0, 6.0], :absolute(0.0)) fails :lost_in_rounding(Miss {
    degree: 1,
    ..,
  })

  // The slope would be 1e600.
  expect fit(x => x * 1e300 * 1e300, [0.0, 1e-300], :absolute(1.0)) fails :lost_in_rounding(Miss {
    degree: 1,
    ..,
  })

  // The cosine is 6e-17 at the last input, and coefficients near 1 can't be that exact.
  quarter_turn = even_grid(0.0, pi / 2.0, 101)
  expect fit(x => x.cos(), quarter_turn, :relative(0.001)) fails :lost_in_rounding(_)
  expect fit(x => x.cos(), quarter_turn[..100], :relative(0.001)) succeeds

  // Far from 0, the terms are huge and have to cancel. Measuring from the middle cures that.
  expect fit(x => x.sin(), even_grid(1e4, 1e4 + 2.0, 65), :absolute(1e-6)) fails :lost_in_rounding(
    _
  )
  expect fit(t => (10_001.0 + t).sin(), even_grid(-1.0, 1.0, 65), :absolute(1e-6)) succeeds
}

test "a fit's refusal prints as a sentence" {
  expect fit(x => x * x, even_grid(0.0, 1.0, 9), :absolute(0.12), max_degree: 1) fails too_low
    and "{too_low}" == "every degree up to the max_degree of 1 has an error of at least 0.125"
  expect fit(x => x / 3.0, [0.0, 3.0, 6.0], :absolute(0.0)) fails lost
    and "{lost}"
      == "degree 1 meets the target, but its error is 1.1102230246251565e-16 with F64 coefficients"
  expect fit(x => x, [], :absolute(0.0)) fails empty and "{empty}" == "the grid has no inputs"
  expect fit(x => x.ln(), [2.0, 0.0], :absolute(0.0)) fails infinite
    and "{infinite}" == "the function isn't finite at 0"
}

// The values run from 1e-291 to 1e304, so the errors differ by less than any float.
test "errors that floats can't rank don't hold the search up" {
  found = fit(x => (700.0 - x * x).exp(), even_grid(-37.0, 37.0, 2001), :relative(1.0))
  expect found.degree == 0 and found.peaks.any(peak => peak.input == 0.0)
}

test "the float error is the worst that evaluate does" {
  grid = even_grid(0.0, 0.5, 200)
  found = fit(x => x.exp(), grid, :absolute(1e-13))

  // Floats that are this close subtract exactly.
  expect grid.map(x => (found.evaluate(x) - x.exp()).abs()).max() == found.float_error
  expect found.float_error != found.error
}

test "far from 0, rounding can spoil the peaks and evaluate, even for a loose target" {
  found = fit(x => (x * pi).sin(), even_grid(2000.0, 2001.0, 1001), :absolute(0.02))
  expect found.degree == 4 and found.least_error < 0.001 and found.error <= 0.02
  expect found.peaks.all(peak => peak.error > 0.01) and found.float_error > 0.05
}

test "the float error is infinite if evaluate overflows on the grid" {
  huge = F64(1).ldexp(1023)
  found = fit(x => (x - 1.0) * huge, [0.0, 1.0, 2.0], :absolute(0.0))
  expect found.error == 0.0 and found.float_error == F64.infinity()
}

test "an integer version has its own error, and says whether that meets the target" {
  grid = even_grid(0.0, 1.0, 9)
  fine = approximate(x => x * x, grid, :absolute(0.125), Format(8, 4)).fixed
  expect fine.coefficients == [-2, 16] and fine.error == 0.125 and fine.meets_target

  // With quarters, -1/8 is rounded to 0, and the input 3/8 to 1/2.
  coarse = approximate(x => x * x, grid, :absolute(0.125), Format(8, 2)).fixed
  expect coarse.coefficients == [0, 4] and not coarse.meets_target
  expect coarse.worst_input == 0.375 and coarse.error == 0.5 - 0.375 * 0.375
}

test "the README's integer version is as it's printed there" {
  grid = even_grid(0.0, 1.0, 4097)
  fixed = approximate(x => x.exp2(), grid, :relative(0.001), Format(16, 12)).fixed
  expect fixed.coefficients == [4096, 2850, 926, 320] and fixed.error.to_fixed(6) == "0.000276"
  expect [0, 2048, 4096].map(word => fixed.evaluate(word)) == [4096, 5793, 8192]
}

test "an integer version's error is the worst that evaluate does" {
  grid = even_grid(0.0, 1.0, 300)
  format = Format { word_bits: 16, input_fraction_bits: 14, fraction_bits: 13 }
  target = each(Target.absolute(1e-3), Target.relative(1e-3))
  found = approximate(x => x.exp(), grid, target, format)
  expect found.fit == fit(x => x.exp(), grid, target)

  errors = grid.map(x => {
    input = format.encode_input(x) else panic("the grid fits")
    output = found.fixed.evaluate(input) else panic("nothing overflows on the grid")
    (format.decode_value(output) - x.exp()).abs()
      / if target is :relative(_) { x.exp() } else { 1.0 }
  })

  nearest = errors.max() else panic("the grid has inputs")
  expect nearest <= found.fixed.error <= nearest.nextafter(1.0)
  expect errors.find(nearest) == grid.find(found.fixed.worst_input)
}

// The words have 8 bits, and hold the sixteenths from -8 up to but not including 8.
fn refusal_of(function: fn(F64) -> F64, grid: [F64]) -> Text? {
  _ = approximate(function, grid, :absolute(0.0), Format(8, 4)) catch reason { return "{reason}" }
  none
}

test "any overflow on the grid is refused" {
  expect refusal_of(x => 8.0 * x, [0.0, 0.5]) == "the coefficient of x^1 doesn't fit in a word"
  expect refusal_of(_ => 1.0, [0.0, 8.0]) == "the input 8 doesn't fit in a word"

  // The output overflows, at just one input in the middle of the grid.
  expect refusal_of(x => 6.0 + 4.0 * x - 2.0 * x * x, [0.0, 0.5, 1.0, 1.5])
    == "the integer version overflows at 1"

  // Every output fits, but a product on the way doesn't.
  expect refusal_of(x => 4.0 * x - 6.0, [0.0, 1.0, 2.0]) == "the integer version overflows at 2"
}

test "an overflow that's only off the grid isn't refused, and evaluate reports it" {
  fixed = approximate(x => -4.0 * x, [0.0, 1.0, 2.0], :absolute(0.0), Format(8, 4)).fixed
  expect fixed.evaluate(32) == -128 and fixed.evaluate(33) is none
}
