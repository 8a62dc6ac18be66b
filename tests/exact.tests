// Checks every number that the package reports, to the last bit, against plain arithmetic on
// fractions. None of this is shared with the package.

import big { Integer }
import minimax {
  Fit, Format, Piece, Routine, RuledOut, Target, approximate, even_grid, fit, routine,
}

data Exact { top: Integer, bottom: Integer }

fn whole(n: Int) -> Exact {
  Exact { top: Integer.from_int(n), bottom: Integer.from_int(1) }
}

// Doubling a float loses nothing, and makes it whole in the end.
fn exact(x: F64) -> Exact {
  var doubled = x, doublings = 0
  while doubled != doubled.floor() {
    doubled *= 2.0
    doublings += 1
  }

  top = Integer.from_float(doubled) else panic("only a finite float has a value")
  Exact { top, bottom: Integer.from_int(1).shl(doublings) }
}

fn Exact.plus(self, other: Exact) -> Exact {
  top = @top.mul(other.bottom).add(other.top.mul(@bottom))
  Exact { top, bottom: @bottom.mul(other.bottom) }
}

fn Exact.times(self, other: Exact) -> Exact {
  Exact { top: @top.mul(other.top), bottom: @bottom.mul(other.bottom) }
}

fn Exact.over(self, other: Exact) -> Exact {
  @times(Exact { top: other.bottom.mul_int(other.top.sign()), bottom: other.top.abs() })
}

fn Exact.minus(self, other: Exact) -> Exact { @plus(other.times(whole(-1))) }

fn Exact.size(self) -> Exact { Exact { top: @top.abs(), bottom: @bottom } }

fn Exact.is_above(self, other: Exact) -> Bool { @minus(other).top.sign() > 0 }

fn Exact.rounds_up_to(self, x: F64) -> Bool {
  (x == F64.infinity() or not @is_above(exact(x)))
    and (x == 0.0 or @is_above(exact(x.nextafter(0.0))))
}

fn Exact.rounds_down_to(self, x: F64) -> Bool {
  not exact(x).is_above(self)
    and (x == F64.max_value() or exact(x.nextafter(F64.infinity())).is_above(self))
}

// A function's values, in rising order of input, and what's asked of an approximation to them.
data Problem { rows: List<(F64, F64)>, limit: F64, is_relative: Bool }

fn Problem.new(rows: [(F64, F64)], limit: F64, is_relative: Bool) -> Problem {
  var sorted = rows.sorted_by(row => row.0)
  sorted.dedup_by(row => row.0)
  Problem { rows: sorted, limit, is_relative }
}

fn Problem.grid(self) -> List<F64> { @rows.map(row => row.0) }

fn Problem.target(self) -> Target {
  if @is_relative { :relative(@limit) } else { :absolute(@limit) }
}

fn Problem.value(self, x: F64) -> F64 {
  (@rows.first_where(row => row.0 == x) else panic("only the grid's inputs are named")).1
}

fn Problem.scale(self, x: F64) -> Exact {
  exact(if @is_relative { @value(x).abs() } else { 1.0 })
}

fn Problem.error(self, x: F64, estimate: Exact) -> Exact {
  estimate.minus(exact(@value(x))).over(@scale(x))
}

// Returns the last of the errors that alternate and match at these inputs, by divided differences.
fn Problem.last_error(self, inputs: [F64]) -> Exact {
  var values = whole(0), scales = whole(0)
  for x in inputs {
    product = distance_product(x, inputs)
    values = values.minus(exact(@value(x)).over(product))
    scales = scales.plus(@scale(x).over(product.size()))
  }

  values.over(scales)
}

fn Problem.level(self, inputs: [F64]) -> Exact { @last_error(inputs).size() }

fn distance_product(x: F64, inputs: [F64]) -> Exact {
  var product = whole(1)
  for other in inputs {
    if other != x { product = product.times(exact(x).minus(exact(other))) }
  }

  product
}

// Returns a degree's best polynomial and its error. That's level at whichever degree + 2 inputs
// have the highest level, and is found from there by Lagrange's formula.
fn Problem.best(self, degree: Int) -> (List<Exact>, Exact) {
  grid = @grid()
  var inputs = grid, error = whole(0)
  for mask in 0..1 << grid.size {
    chosen = List.filled_by(grid.size, i => i).filter(i => ((mask >> i) & 1) == 1).map(i => grid[i])
    if chosen.size == degree + 2 and not error.size().is_above(@level(chosen)) {
      inputs = chosen
      error = @last_error(chosen)
    }
  }

  var coefficients = List.filled(degree + 1, whole(0))
  for i, x in inputs {
    sign = whole(if (inputs.size - i) % 2 == 1 { 1 } else { -1 })
    estimate = exact(@value(x)).plus(error.times(sign).times(@scale(x)))
    var term: List<Exact> = [estimate.over(distance_product(x, inputs))]
    for root in inputs.filter(other => other != x) {
      term.insert(0, whole(0))
      for k in 0..term.size - 1 { term[k] = term[k].minus(term[k + 1].times(exact(root))) }
    }

    for k in 0..=degree { coefficients[k] = coefficients[k].plus(term[k]) }
  }

  (coefficients, error.size())
}

// Returns the first input whose estimate has the largest error, and that error's size.
fn Problem.worst(self, estimate: fn(F64) -> Exact) -> (F64, Exact) {
  var worst = (@rows[0].0, whole(0))
  for x in @grid() {
    size = @error(x, estimate(x)).size()
    if size.is_above(worst.1) { worst = (x, size) }
  }

  worst
}

fn polynomial_at(coefficients: [F64], x: F64) -> Exact {
  var total = whole(0)
  for coefficient in reverse coefficients { total = total.times(exact(x)).plus(exact(coefficient)) }
  total
}

fn is_rising(inputs: [F64]) -> Bool {
  every i in 1..inputs.size { inputs[i - 1] < inputs[i] }
}

fn check_fit(problem: Problem, found: Fit) {
  (input, error) = problem.worst(x => polynomial_at(found.coefficients, x))
  expect found.coefficients.size == found.degree + 1
  expect found.worst_input == input and error.rounds_up_to(found.error)
  expect not error.is_above(exact(problem.limit))

  if problem.grid().all(x => found.evaluate(x).is_finite()) {
    expect problem.worst(x => exact(found.evaluate(x))).1.rounds_up_to(found.float_error)
  } else {
    expect found.float_error == F64.infinity()
  }

  for peak in found.peaks {
    there = problem.error(peak.input, polynomial_at(found.coefficients, peak.input))
    expect there.size().rounds_up_to(peak.error.abs())
      and F64(there.top.sign()) == peak.error.sign()
  }

  inputs = found.peaks.map(peak => peak.input)
  expect is_rising(inputs) and inputs.size == min(found.degree + 2, problem.rows.size)
  level = if inputs.size == found.degree + 2 { problem.level(inputs) } else { whole(0) }
  expect level.rounds_down_to(found.least_error)

  expect found.ruled_out.size == found.degree
  check_evidence(problem, found.ruled_out)
}

fn check_evidence(problem: Problem, ruled_out: [RuledOut]) {
  for degree, evidence in ruled_out {
    expect evidence.degree == degree and evidence.inputs.size == degree + 2
    expect is_rising(evidence.inputs)
    shown = problem.level(evidence.inputs)
    expect shown.is_above(exact(problem.limit)) and shown.rounds_down_to(evidence.error)
  }
}

// Checks a small problem's fit, or its refusal, against the best polynomial of each degree in turn.
fn checked_by_brute_force(problem: Problem) -> Fit? {
  var degree = 0
  while problem.best(degree).1.is_above(exact(problem.limit)) { degree += 1 }
  (unrounded, level) = problem.best(degree)
  floats = unrounded.map(c => c.top.divide_to_float(c.bottom) else F64.infinity())

  found = fit(
    x => problem.value(x),
    problem.grid(),
    problem.target(),
  ) catch :lost_in_rounding(miss) {
    expect miss.degree == degree
    if floats.all(c => c.is_finite()) {
      (_, error) = problem.worst(x => polynomial_at(floats, x))
      expect error.is_above(exact(problem.limit)) and error.rounds_up_to(miss.error)
    } else {
      expect miss.error == F64.infinity()
    }

    return none
  }

  expect found.coefficients == floats and level.rounds_down_to(found.least_error)
  found
}

// Returns the nearest whole number to x * 2^places, or none if a word can't hold it.
fn word_for(x: F64, places: Int, format: Format) -> Int? {
  fraction = exact(x)
  in_word(try fraction.top.shl(places).div_rounded(fraction.bottom, :half_even), format)
}

fn in_word(n: Integer, format: Format) -> Int? {
  bound = Integer.from_int(1).shl(format.word_bits - 1)
  if n.compare(bound.neg()) >= 0 and n.compare(bound) < 0 { n.to_int() } else { none }
}

// Does what the README tells a device to do, and returns none on an overflow.
fn device_output(words: [Int], x: F64, format: Format) -> Int? {
  input = try word_for(x, format.input_fraction_bits, format)
  step = Integer.from_int(1).shl(format.input_fraction_bits)
  var total = 0
  for word in reverse words {
    product = Integer.from_int(total).mul_int(input).add(step.shr(1))
    shifted = try in_word((try product.div_rem_floor(step)).quotient, format)
    total = try in_word(Integer.from_int(shifted).add_int(word), format)
  }

  total
}

fn check_approximation(problem: Problem, found: Fit, format: Format) {
  words = found.coefficients.filter_map(c => word_for(c, format.fraction_bits, format))
  overflows_at = problem.grid().first_where(x => device_output(words, x, format) is none)
  both = approximate(x => problem.value(x), problem.grid(), problem.target(), format) catch reason {
    if found.coefficients.find_where(c => word_for(c, format.fraction_bits, format) is none)
        is some(k) {
      expect reason == :coefficient_overflow(k)
      return
    }

    x = overflows_at else panic("only an overflow is refused")
    input_fits = word_for(x, format.input_fraction_bits, format) is not none
    expect reason == if input_fits { :arithmetic_overflow(x) } else { :input_overflow(x) }
    return
  }

  fixed = both.fixed
  expect both.fit == found and fixed.format == format and overflows_at is none
  expect fixed.coefficients == words and words.size == found.coefficients.size

  (input, error) = problem.worst(x => {
    output = device_output(words, x, format) else panic("nothing overflows")
    whole(output).over(exact(F64(1).ldexp(format.fraction_bits)))
  })

  expect fixed.worst_input == input and error.rounds_up_to(fixed.error)
  expect fixed.meets_target == not error.is_above(exact(problem.limit))
}

test "a smooth function's numbers are right to the last bit" {
  rows = even_grid(-0.3, 1.1, 24).map(x => (x, (3.0 * x).exp() / 7.0 - 0.5))
  problem = Problem(rows, each(0.5, 1e-2, 1e-5), each(false, true))
  found = fit(x => problem.value(x), problem.grid(), problem.target())
  check_fit(problem, found)
  for format in [Format(8, 4), Format(8, 6), Format(16, 12), Format(32, 30), Format(64, 60)] {
    check_approximation(problem, found, format)
  }
}

test "a coefficient of any power that doesn't fit is refused" {
  power = each(0..5)
  grid = even_grid(0.0, 0.5, 9)
  expect approximate(
    x => 8.0 * x.powi(power),
    grid,
    :absolute(0.0),
    Format(8, 4),
  ) fails :coefficient_overflow(k) and k == power
}

type Digit = Int where -9 <= it <= 9
type Rows = List<(Digit, Digit)> where 1 <= it.size <= 7

test "a small table's numbers are right to the last bit" (
  rows: Rows,
  step: u8,
  is_relative: Bool,
  format: Format,
) {
  table = rows.map(((x, y)) => (F64(x) / 5.0, F64(y) / 3.0 + 0.1))
  problem = Problem(table, (F64(step) + 0.5) / 128.0, is_relative)
  found = checked_by_brute_force(problem) else panic("rounding spoils no small table's fit")
  check_fit(problem, found)
  check_approximation(problem, found, format)
  check_approximation(problem, found, Format(8, 4))
}

test "the numbers for any floats are right to the last bit" (
  rows: [(F64, F64); 4],
  limit: F64,
  is_relative: Bool,
  format: Format,
) {
  table = rows.filter(((x, y)) => x.is_finite() and y.is_finite() and (y != 0.0 or not is_relative))
  if table.is_empty() or not limit.is_finite() { return }
  problem = Problem(table, limit.abs(), is_relative)
  found = checked_by_brute_force(problem) else return
  check_fit(problem, found)
  check_approximation(problem, found, format)
}

// The function is so close to a polynomial that only the last bits of its values decide the best
// one, where the search's float screen is most likely to be wrong.
test "the best polynomial is found when the errors are near a float's precision" {
  offset = each(0.0, 1.0, 1000.0)
  rows = even_grid(0.1, 0.9, 7).map(x => (offset + x, 1.0 + x / 3.0 - x * x / 7.0))
  problem = Problem(rows, each(1e-12, 1e-15, 1e-16, 0.0), each(false, true))
  if checked_by_brute_force(problem) is some(found) { check_fit(problem, found) }
}

fn two_to(exponent: Int) -> Exact {
  one = Integer.from_int(1)
  Exact { top: one.shl(max(exponent, 0)), bottom: one.shl(max(-exponent, 0)) }
}

fn shifted(n: Exact, shift: Int, format: Format) -> Int? {
  moved = n.over(two_to(shift)).plus(two_to(-1))
  in_word((try moved.top.div_rem_floor(moved.bottom)).quotient, format)
}

// Does what the README tells a device to do for a routine, and returns none where it gives nothing.
fn routine_output(found: Routine, word: Int) -> Int? {
  pieces = found.pieces
  if word > pieces[pieces.size - 1].last_word { return none }
  piece = try pieces.last_where(each_piece => each_piece.first_word <= word)
  output = try piece_output(piece, word, found.format)
  if output < found.output_limits.lowest { return found.output_limits.lowest }
  if output > found.output_limits.highest { return found.output_limits.highest }
  output
}

fn piece_output(piece: Piece, word: Int, format: Format) -> Int? {
  distance = try distance_for(piece, word, format)
  var total = piece.coefficients[piece.degree]
  for k in reverse 0..piece.degree {
    product = try shifted(whole(total).times(whole(distance)), piece.shifts[k + 1], format)
    total = try in_word(whole(product).plus(whole(piece.coefficients[k])).top, format)
  }

  shifted(whole(total), piece.shifts[0], format)
}

fn distance_for(piece: Piece, word: Int, format: Format) -> Int? {
  in_word(whole(word).minus(whole(piece.middle)).top, format)
}

fn input_word(x: F64, format: Format) -> Int {
  word_for(x, format.input_fraction_bits, format) else panic("the grid fits")
}

fn Problem.middle(self, format: Format) -> Int {
  ends = i128(input_word(@rows[0].0, format)) + input_word(@rows[@rows.size - 1].0, format)
  Int(-(-ends).floor_div(2))
}

fn Problem.halves(self, format: Format) -> (Problem, Problem) {
  below = @rows.count(row => input_word(row.0, format) < @middle(format))
  (Problem { ..self, rows: @rows[..below] }, Problem { ..self, rows: @rows[below..] })
}

fn Problem.routine(self, format: Format, max_degree: Int, max_pieces: Int = 99) -> Routine {
  routine(x => @value(x), @grid(), @target(), format, max_degree, max_pieces)
}

fn check_routine_error(problem: Problem, found: Routine, input: F64, error: F64) {
  format = found.format
  (worst_input, largest) = problem.worst(x => {
    output = routine_output(found, input_word(x, format)) else panic("nothing overflows")
    whole(output).over(two_to(format.fraction_bits))
  })

  expect input == worst_input and largest.rounds_up_to(error)
  expect not largest.is_above(exact(problem.limit))
}

// Inputs are cut only if one piece wouldn't serve them alone, or would overflow in the gap before
// the next piece. That overflow is looked for in a gap of up to 1,024 words.
fn check_cut(problem: Problem, found: Routine, max_degree: Int) {
  format = found.format
  alone = problem.routine(format, max_degree, 1) catch :needs_more_pieces(_) { return }
  piece = alone.pieces[0]
  next = found.pieces.first_where(later => later.first_word > piece.last_word)
    else panic("only a gap calls for a cut")
  expect i128(next.first_word) - piece.last_word > 1024
    or any word in piece.last_word..next.first_word {
      distance_for(piece, word, format) is not none and piece_output(piece, word, format) is none
    }
}

// Follows the cuts from the whole grid down, and returns the inputs of each piece.
fn checked_parts(problem: Problem, found: Routine, max_degree: Int) -> List<Problem> {
  format = found.format
  words = problem.grid().map(x => input_word(x, format))
  piece = found.pieces.first_where(each_piece => each_piece.first_word == words[0])
    else panic("a piece begins at each cut")
  if piece.last_word != words[words.size - 1] {
    check_cut(problem, found, max_degree)
    (lower, upper) = problem.halves(format)
    return checked_parts(lower, found, max_degree) + checked_parts(upper, found, max_degree)
  }

  expect piece.middle == problem.middle(format) and piece.degree <= max_degree
  expect piece.coefficients.size == piece.degree + 1 and piece.ruled_out.size == piece.degree
  expect piece.coefficients.all(c => in_word(Integer.from_int(c), format) is not none)
  check_evidence(problem, piece.ruled_out)
  check_routine_error(problem, found, piece.worst_input, piece.error)
  [problem]
}

fn check_routine(problem: Problem, found: Routine, max_degree: Int) -> List<Problem> {
  check_routine_error(problem, found, found.worst_input, found.error)
  parts = checked_parts(problem, found, max_degree)
  expect parts.map(part => input_word(part.rows[0].0, found.format))
    == found.pieces.map(piece => piece.first_word)

  for word in -130..130 { check_output(found, word) }

  parts
}

// A word gives nothing only if it's outside the grid's range, or too far from its piece's middle.
fn check_output(found: Routine, word: Int) {
  output = routine_output(found, word)
  expect found.evaluate(word) == output
  if output is not none or word > found.pieces[found.pieces.size - 1].last_word { return }
  piece = found.pieces.last_where(each_piece => each_piece.first_word <= word) else return
  expect distance_for(piece, word, found.format) is none
}

test "a routine's numbers are right to the last bit" {
  rows = even_grid(-2.0, 3.875, 48).map(x => (x, (x + 2.0).sqrt() + (2.0 * x).cos() + 1.5))
  problem = Problem(rows, each(0.3, 0.05), each(false, true))
  (word_bits, fraction_bits) = each((8, 4), (16, 12), (64, 60))
  format = Format { word_bits, input_fraction_bits: 4, fraction_bits }
  max_degree = each(0, 2, 40)
  _ = check_routine(problem, problem.routine(format, max_degree), max_degree)
}

// The coefficients are the nearest to those of the best polynomial in the distance from the middle.
fn check_coefficients(part: Problem, piece: Piece, format: Format) {
  rows = part.rows.map(((x, y)) => (F64(input_word(x, format) - piece.middle), y))
  (best, level) = Problem { ..part, rows }.best(piece.degree)
  expect not level.is_above(exact(part.limit))

  bound = two_to(format.word_bits - 1)
  for k, coefficient in best {
    places = format.fraction_bits + piece.shifts[..k + 1].sum(shift => Int(shift))
    wanted = coefficient.times(two_to(places))
    if piece.degree == 0 and wanted.size().is_above(bound.minus(whole(1))) { continue }
    expect not wanted.minus(whole(piece.coefficients[k])).size().is_above(two_to(-1))
  }
}

type Narrow = Int where 2 <= it <= 7
type Few = Int where 0 <= it <= 4

// The values reach a little beyond the output words.
fn narrow_problem(rows: Rows, step: u8, is_relative: Bool, format: Format) -> Problem {
  (bound, places) = (1 << (format.word_bits - 1), format.fraction_bits)
  table = rows.map(((x, y)) => {
    (F64(x.floor_mod(2 * bound) - bound) / 2.0, (F64(y * bound) / 8.0 + 0.1).ldexp(-places))
  })

  Problem(table, (F64(step) / 64.0 + 0.1).ldexp(-places), is_relative)
}

// Returns the first input at which every word from the lowest to the highest misses the target.
fn Problem.first_unserved(self, format: Format, lowest: Int, highest: Int) -> F64? {
  @grid().first_where(x => {
    List
      .filled_by(highest - lowest + 1, i => whole(lowest + i).over(two_to(format.fraction_bits)))
      .all(output => @error(x, output).size().is_above(exact(@limit)))
  })
}

test "in narrow words, a table is served unless some input has no output word" (
  rows: Rows,
  step: u8,
  is_relative: Bool,
  word_bits: Narrow,
  fraction_bits: Few,
  max_degree: Few,
) {
  format = Format { word_bits, input_fraction_bits: 1, fraction_bits }
  bound = 1 << (word_bits - 1)
  problem = narrow_problem(rows, step, is_relative, format)
  if problem.first_unserved(format, -bound, bound - 1) is some(x) {
    expect problem.routine(format, max_degree) fails reason
      and (reason == :output_too_coarse(x) or reason == :output_overflow(x))
    return
  }

  found = problem.routine(format, max_degree)
  for i, part in check_routine(problem, found, max_degree) {
    check_coefficients(part, found.pieces[i], format)
  }

  count = found.pieces.size
  expect problem.routine(format, max_degree, count).pieces == found.pieces
  expect problem.routine(format, max_degree, count - 1) fails :needs_more_pieces(_)
}

// Limits change only a routine's outputs and errors, unless some input has no word between them.
fn check_limits(problem: Problem, free: Routine, max_degree: Int, lowest: Int, highest: Int) {
  (grid, target, format) = (problem.grid(), problem.target(), free.format)
  hopeless = problem.first_unserved(format, lowest, highest)
  held = routine(
    x => problem.value(x),
    grid,
    target,
    format,
    max_degree,
    99,
    lowest,
    highest,
  ) catch :limits_miss_target(x) {
    expect hopeless == x
    return
  }

  expect hopeless is none
  expect held.output_limits.lowest == lowest and held.output_limits.highest == highest
  _ = check_routine(problem, held, max_degree)
  expect held.pieces.size == free.pieces.size
  for i, piece in free.pieces {
    expect Piece { ..held.pieces[i], error: piece.error, worst_input: piece.worst_input } == piece
  }
}

test "in narrow words, limits hold a table's outputs unless some input has no word between them" (
  rows: Rows,
  step: u8,
  is_relative: Bool,
  word_bits: Narrow,
  fraction_bits: Few,
  max_degree: Few,
  inward: (Few, Few),
) {
  format = Format { word_bits, input_fraction_bits: 1, fraction_bits }
  problem = narrow_problem(rows, step, is_relative, format)
  free = problem.routine(format, max_degree) catch :output_too_coarse(_) | :output_overflow(_) {
    return
  }

  // Limits that are just inside the outputs' range change some, and may or may not be too tight.
  outputs = problem.grid().filter_map(x => free.evaluate(input_word(x, format))).sorted()
  (least, most) = (outputs[0], outputs[outputs.size - 1])
  lowest = min(least + inward.0, most)
  check_limits(problem, free, max_degree, lowest, max(most - inward.1, lowest))
}

test "a smooth function's held numbers are right to the last bit" {
  rows = even_grid(-2.0, 3.875, 48).map(x => (x, (2.0 * x).cos() + 2.0))
  problem = Problem(rows, 0.1, each(false, true))
  max_degree = each(1, 40)
  format = Format { word_bits: 16, input_fraction_bits: 4, fraction_bits: 5 }
  (lowest, highest) = each((32, 96), (35, 93), (36, 96), (32, 86))
  check_limits(problem, problem.routine(format, max_degree), max_degree, lowest, highest)
}

// Returns each piece's lowest input and degree, if rounding never matters.
fn ideal_pieces(problem: Problem, format: Format, max_degree: Int) -> List<(Int, Size)> {
  for degree in 0..=max_degree {
    if not problem.best(degree).1.is_above(exact(problem.limit)) {
      return [(input_word(problem.rows[0].0, format), degree)]
    }
  }

  (lower, upper) = problem.halves(format)
  ideal_pieces(lower, format, max_degree) + ideal_pieces(upper, format, max_degree)
}

test "in roomy words, only a piece that has no polynomial is cut" (
  rows: Rows,
  step: u8,
  is_relative: Bool,
  max_degree: Few,
) {
  // No best error of such a table is so close to this target that rounding could cross it, and no
  // polynomial reaches 2^23 in a gap.
  table = rows.map(((x, y)) => (F64(x), F64(y) + 0.5))
  problem = Problem(table, (F64(step) + 0.3183098861837907) / 128.0, is_relative)
  format = Format { word_bits: 64, input_fraction_bits: 2, fraction_bits: 40 }
  expect problem.routine(format, max_degree).pieces.map(piece => (piece.first_word, piece.degree))
    == ideal_pieces(problem, format, max_degree)
}

test "any floats that are words get a routine that's right, or have no output word" (
  rows: [(Int, F64); 4],
  limit: F64,
  is_relative: Bool,
  format: Format,
) {
  table = rows
    .map(((n, y)) => (F64(n >> (64 - format.word_bits)).ldexp(-format.input_fraction_bits), y))
    .filter(((x, y)) => format.encode_input(x) is not none and y.is_finite() and y != 0.0)
  if table.is_empty() or not limit.is_finite() { return }
  problem = Problem(table, limit.abs(), is_relative)
  found = problem.routine(format, 40) catch reason {
    expect reason is :output_too_coarse(_) | :output_overflow(_)
    return
  }

  _ = check_routine(problem, found, 40)
}

type Roomy = Int where 8 <= it <= 64

// A polynomial through a few scattered values swings far beyond them.
test "in words of any width, a sparse table has an output all through each of its gaps" (
  rows: Rows,
  step: u8,
  word_bits: Roomy,
  max_degree: Few,
) {
  format = Format { word_bits, input_fraction_bits: word_bits - 5, fraction_bits: word_bits - 5 }
  problem = Problem(rows.map(((x, y)) => (F64(x), F64(y))), F64(step) / 128.0, false)
  found = problem.routine(format, max_degree)
  _ = check_routine(problem, found, max_degree)

  words = problem.grid().map(x => input_word(x, format))
  for i in 1..words.size {
    gap = i128(words[i]) - words[i - 1]
    for part in 1..16 { check_output(found, Int(words[i - 1] + gap * part / 16)) }

    check_output(found, words[i] - 1)
  }
}
