import ../samples { ErrorKind, Samples }
import ./starts { starting_positions }

fn any_error() -> Ratio { Ratio.from_float(F64.max_value()) }

fn samples_of(values: [F64], kind: ErrorKind) -> Samples {
  grid = List.filled_by(values.size, i => F64(i))
  Samples.of(x => values[x.to_int() else panic("the inputs are whole")], grid, kind)
}

test "the best quadratic for a cube peaks where a Chebyshev polynomial does" {
  grid = [-1.0, -0.9, -0.8, -0.7, -0.6, -0.5, 0.0, 0.5, 1.0]
  samples = Samples.of(x => x * x * x, grid, :absolute)
  stop = search(View.of(samples), 2, any_error())
  expect stop.positions.map(position => grid[position]) == [-1.0, -0.5, 0.5, 1.0]
  expect stop.reference.last_error().nearest() == -0.25
}

test "a spike is found from a reference whose level is 0" {
  samples = samples_of([0.0, 0.0, 0.0, 0.0, 0.0, 1.0, 0.0], :absolute)
  stop = search(View.of(samples), 1, any_error())
  expect stop.positions.has(5) and stop.reference.last_error().abs().nearest() == 0.5
}

test "the search stops as soon as the level is above the tolerance, and not when it's equal" {
  samples = samples_of([0.0, 9.0, 2.0], :absolute)
  expect search(View.of(samples), 0, Ratio.from_float(0.5)).positions == [0, 2]
  expect search(View.of(samples), 0, Ratio.from_float(1.0)).positions == [0, 1]
}

type Values = List<i8> where 2 <= it.size <= 30

test "no error is above the final level" (values: Values, pick: u8, kind: ErrorKind) {
  samples = samples_of(values.map(value => F64(value) + 0.5), kind)
  degree = Int(pick) % min(values.size - 1, 6)
  reference = search(View.of(samples), degree, any_error()).reference
  expect reference.points.size == degree + 2
  expect not reference.leveled().largest_error(samples).size.exceeds(reference.last_error().abs())
}

test "the best polynomial is the same wherever the lower degree stopped" (
  values: Values,
  mask: u32,
  kind: ErrorKind,
) {
  samples = samples_of(values.map(value => F64(value) + 0.5), kind)
  chosen = List.filled_by(values.size, i => Size(i)).filter(i => ((mask >> i) & 1) == 1)
  positions = chosen.last_items(min(values.size - 1, 6))
  if positions.is_empty() { return }
  (degree, lower) = (positions.size - 1, Stop(View.of(samples), positions))
  fresh = search(View.of(samples), degree, any_error()).reference.leveled()
  grown = search(View.of(samples), degree, any_error(), lower).reference.leveled()
  for sample in samples.all {
    expect grown.error_at(sample.point).minus(fresh.error_at(sample.point)).numerator.is_zero()
  }
}

test "a spike that no sketch has is still found" {
  (spike, degree) = each((1, 0), (3001, 2), (6002, 3), (8998, 5))
  values = List.filled_by(9000, i => (F64(i) / 3000.0).sin() + if i == spike { 3.0 } else { 1.5 })
  samples = samples_of(values, each(ErrorKind.all))
  stop = search(View.of(samples), degree, any_error())
  expect not sketch(9000, []).has(spike) and stop.positions.has(spike)
  expect not stop.reference.leveled().largest_error(samples).size.exceeds(stop.level)
}

test "no error is above the final level at a high degree, where the terms cancel" {
  offset = each(0.0, 1000.0)
  grid = List.filled_by(120, i => offset + F64(i) / 119.0)
  samples = Samples.of(x => (x - offset).sqrt() + 0.01, grid, each(ErrorKind.all))
  reference = search(View.of(samples), 24, any_error()).reference
  expect not reference.leveled().largest_error(samples).size.exceeds(reference.last_error().abs())
}

// Checks that every exchange takes in an error that's about as far above the level as any. Any one
// above it would give the right answer in the end, but after a round for each input.
fn check_exchanges(samples: Samples, degree: Size) {
  var stop = Stop(View.of(samples), starting_positions(samples.all.size, degree + 2))
  loop {
    polynomial = stop.reference.leveled()
    level = stop.reference.last_error().abs()
    worst = polynomial.largest_error(samples).size.minus(level)
    quarter = Ratio { numerator: worst.numerator, denominator: worst.denominator.shl(2) }

    positions = next_positions(View.of(samples), stop, none)
    expect positions.any(position => {
      not quarter.exceeds(polynomial.error_at(samples.all[position].point).abs().minus(level))
    })

    if positions == stop.positions { return }
    stop = Stop(View.of(samples), positions)
  }
}

test "the worst error is taken in when its excess is too large or too small for a float" {
  check_exchanges(samples_of([1e300, 1e-100, 1e-200, 1e300], :relative), 0)
  check_exchanges(samples_of([1e-300, 1e100, 1e200, 1e300, 1e50], :relative), 0)
}

test "the worst error is taken in when the screen can barely tell it from the level" {
  check_exchanges(
    samples_of([4.0, -0.5, 2.0, -0.5, 0.5, -0.5, F64(-0.5).ldexp(-175)], :relative),
    2,
  )
}

// Each value is a digit and a half, times a power of two from anywhere in the range of floats.
type Exponent = Int where -1072 <= it <= 1015
type WideValues = List<(i8, Exponent)> where 3 <= it.size <= 12

test "the worst error is taken in at any scale" (values: WideValues, pick: u8, kind: ErrorKind) {
  floats = values.map(((digit, exponent)) => (F64(digit) + 0.5).ldexp(exponent))
  check_exchanges(samples_of(floats, kind), Int(pick) % min(values.size - 2, 3))
}
