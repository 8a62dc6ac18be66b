// Checks routines against the exact models.

import big { Integer }
import minimax { Format, Piece, Routine, Shift, even_grid, routine }
import ./device { distance_for, in_word, input_word, piece_output, routine_output }
import ./fraction { exact, two_to, whole }
import ./problem { Problem, Rows, check_evidence }
import ./room { Steps }
import ./rounding { Rounding }

fn Problem.middle(self, format: Format) -> Int {
  ends = i128(input_word(@rows[0].0, format)) + input_word(@rows[@rows.size - 1].0, format)
  Int(-(-ends).floor_div(2))
}

fn Problem.halves(self, format: Format) -> (Problem, Problem) {
  below = @rows.count(row => input_word(row.0, format) < @middle(format))
  (Problem { ..self, rows: @rows[..below] }, Problem { ..self, rows: @rows[below..] })
}

fn Problem.routine(self, format: Format, max_degree: Int, max_pieces: Int = 99) -> Routine {
  routine(x => @value(x), @grid(), @target(), format, max_degree, max_pieces)
}

fn check_routine_error(problem: Problem, found: Routine, input: F64, error: F64) {
  format = found.format
  (worst_input, largest) = problem.worst(x => {
    output = routine_output(found, input_word(x, format)) else panic("nothing overflows")
    whole(output).over(two_to(format.fraction_bits))
  })

  expect input == worst_input and largest.rounds_up_to(error)
  expect not largest.is_above(exact(problem.tolerance))
}

// Returns the last word that these inputs' piece is used for.
fn Problem.last_used(self, found: Routine) -> Int {
  last = input_word(@rows[@rows.size - 1].0, found.format)
  next = found.pieces.first_where(later => later.first_word > last) else return last
  next.first_word - 1
}

// Returns what the rules allow for a piece that needs room up to this word.
fn Problem.allowed_steps(self, degree: Int, last_used: Int, format: Format) -> List<Steps?> {
  // The best polynomial is put in words, and then in the distance from the middle.
  (best, middle) = (@best(degree).0, @middle(format))
  var polynomial = List.filled_by(degree + 1, k => {
    best[k].times(two_to(format.fraction_bits - k * format.input_fraction_bits))
  })

  for done in 0..degree {
    for k in reverse done..degree {
      polynomial[k] = polynomial[k].plus(polynomial[k + 1].times(whole(middle)))
    }
  }

  first = input_word(@rows[0].0, format) - middle
  last = Int(min(i128(last_used) - middle, (i128(1) << (format.word_bits - 1)) - 1))
  Rounding { polynomial, first, last, format }.allowed()
}

// Inputs may be cut only if one piece wouldn't serve them alone, or can't once it has made room in
// the gap after them.
fn Problem.may_be_cut(self, last_used: Int, format: Format, max_degree: Int) -> Bool {
  alone = @routine(format, max_degree, 1) catch :needs_more_pieces(_) { return true }
  piece = alone.pieces[0]
  if piece.degree == 0 or piece.last_word == last_used { return false }

  @allowed_steps(piece.degree, last_used, format).any(allowed => {
    Steps { coefficients, shifts } = allowed else return true
    roomy = Piece { ..piece, coefficients, shifts: shifts.map(shift => Shift(shift)) }
    (_, largest) = @worst(x => {
      output = piece_output(roomy, input_word(x, format), format) else panic("there's room")
      whole(output).over(two_to(format.fraction_bits))
    })

    largest.is_above(exact(@tolerance))
  })
}

test "the model allows no cut before a long gap, unless the line would overflow in it" {
  (word_bits, last_that_fits) = each((16, 16_383), (32, 1_073_741_823), (64, (1 << 62) - 1))
  line = Problem([(0.0, 0.0), (1.0, 2.0), (2.0, 4.0)], 0.0, false)
  expect not line.may_be_cut(last_that_fits, Format(word_bits, 0), 1)
  expect line.may_be_cut(last_that_fits + 1, Format(word_bits, 0), 1)
}

// Follows the cuts from the whole grid down, and returns the inputs of each piece.
fn checked_parts(problem: Problem, found: Routine, max_degree: Int) -> List<Problem> {
  format = found.format
  words = problem.grid().map(x => input_word(x, format))
  piece = found.pieces.first_where(each_piece => each_piece.first_word == words[0])
    else panic("a piece begins at each cut")
  if piece.last_word != words[words.size - 1] {
    expect problem.may_be_cut(problem.last_used(found), format, max_degree)
    (lower, upper) = problem.halves(format)
    return checked_parts(lower, found, max_degree) + checked_parts(upper, found, max_degree)
  }

  expect piece.middle == problem.middle(format) and piece.degree <= max_degree
  expect piece.coefficients.size == piece.degree + 1 and piece.ruled_out.size == piece.degree
  expect piece.coefficients.all(c => in_word(Integer.from_int(c), format) is not none)
  check_evidence(problem, piece.ruled_out)
  check_routine_error(problem, found, piece.worst_input, piece.error)
  [problem]
}

fn check_routine(problem: Problem, found: Routine, max_degree: Int) -> List<Problem> {
  check_routine_error(problem, found, found.worst_input, found.error)
  parts = checked_parts(problem, found, max_degree)
  expect parts.map(part => input_word(part.rows[0].0, found.format))
    == found.pieces.map(piece => piece.first_word)

  for word in -130..130 { check_output(found, word) }

  parts
}

// A word gives nothing only if it's outside the grid's range, or too far from its piece's middle.
fn check_output(found: Routine, word: Int) {
  output = routine_output(found, word)
  expect found.evaluate(word) == output
  if output is not none or word > found.pieces[found.pieces.size - 1].last_word { return }
  piece = found.pieces.last_where(each_piece => each_piece.first_word <= word) else return
  expect distance_for(piece, word, found.format) is none
}

test "a routine's numbers are right to the last bit" {
  rows = even_grid(-2.0, 3.875, 48).map(x => (x, (x + 2.0).sqrt() + (2.0 * x).cos() + 1.5))
  problem = Problem(rows, each(0.3, 0.05), each(false, true))
  (word_bits, fraction_bits) = each((8, 4), (16, 12), (64, 60))
  format = Format { word_bits, input_fraction_bits: 4, fraction_bits }
  max_degree = each(0, 2, 40)
  _ = check_routine(problem, problem.routine(format, max_degree), max_degree)
}

// The coefficients are the nearest to those of the best polynomial in the distance from the middle.
fn check_coefficients(part: Problem, piece: Piece, format: Format) {
  rows = part.rows.map(((x, y)) => (F64(input_word(x, format) - piece.middle), y))
  (best, level) = Problem { ..part, rows }.best(piece.degree)
  expect not level.is_above(exact(part.tolerance))

  bound = two_to(format.word_bits - 1)
  for k, coefficient in best {
    places = format.fraction_bits + piece.shifts[..k + 1].sum(shift => Int(shift))
    wanted = coefficient.times(two_to(places))
    if piece.degree == 0 and wanted.size().is_above(bound.minus(whole(1))) { continue }
    expect not wanted.minus(whole(piece.coefficients[k])).size().is_above(two_to(-1))
  }
}

// A piece has the integers that the model of rounding gives it.
fn check_shifts(part: Problem, piece: Piece, found: Routine) {
  if piece.degree == 0 { return }
  steps = Steps { coefficients: piece.coefficients, shifts: piece.shifts.map(shift => Int(shift)) }
  expect part.allowed_steps(piece.degree, part.last_used(found), found.format).has(steps)
}

type Narrow = Int where 2 <= it <= 7
type Few = Int where 0 <= it <= 4

// The values reach a little beyond the output words.
fn narrow_problem(rows: Rows, step: u8, is_relative: Bool, format: Format) -> Problem {
  (bound, places) = (1 << (format.word_bits - 1), format.fraction_bits)
  table = rows.map(((x, y)) => {
    (F64(x.floor_mod(2 * bound) - bound) / 2.0, (F64(y * bound) / 8.0 + 0.1).ldexp(-places))
  })

  Problem(table, (F64(step) / 64.0 + 0.1).ldexp(-places), is_relative)
}

// Returns the first input at which every word from the lowest to the highest misses the target.
fn Problem.first_unserved(self, format: Format, lowest: Int, highest: Int) -> F64? {
  @grid().first_where(x => {
    List
      .filled_by(highest - lowest + 1, i => whole(lowest + i).over(two_to(format.fraction_bits)))
      .all(output => @error(x, output).size().is_above(exact(@tolerance)))
  })
}

test "in narrow words, a table is served unless some input has no output word" (
  rows: Rows,
  step: u8,
  is_relative: Bool,
  word_bits: Narrow,
  fraction_bits: Few,
  max_degree: Few,
) {
  format = Format { word_bits, input_fraction_bits: 1, fraction_bits }
  bound = 1 << (word_bits - 1)
  problem = narrow_problem(rows, step, is_relative, format)
  if problem.first_unserved(format, -bound, bound - 1) is some(x) {
    expect problem.routine(format, max_degree) fails reason
      and (reason == :output_too_coarse(x) or reason == :output_overflow(x))
    return
  }

  found = problem.routine(format, max_degree)
  for i, part in check_routine(problem, found, max_degree) {
    check_coefficients(part, found.pieces[i], format)
    check_shifts(part, found.pieces[i], found)
  }

  count = found.pieces.size
  expect problem.routine(format, max_degree, count).pieces == found.pieces
  expect problem.routine(format, max_degree, count - 1) fails :needs_more_pieces(_)
}

// Limits change only a routine's outputs and errors, unless some input has no word between them.
fn check_limits(problem: Problem, free: Routine, max_degree: Int, lowest: Int, highest: Int) {
  (grid, target, format) = (problem.grid(), problem.target(), free.format)
  hopeless = problem.first_unserved(format, lowest, highest)
  held = routine(
    x => problem.value(x),
    grid,
    target,
    format,
    max_degree,
    99,
    lowest,
    highest,
  ) catch :limits_miss_target(x) {
    expect hopeless == x
    return
  }

  expect hopeless is none
  expect held.output_limits.lowest == lowest and held.output_limits.highest == highest
  _ = check_routine(problem, held, max_degree)
  expect held.pieces.size == free.pieces.size
  for i, piece in free.pieces {
    expect Piece { ..held.pieces[i], error: piece.error, worst_input: piece.worst_input } == piece
  }
}

test "in narrow words, limits hold a table's outputs unless some input has no word between them" (
  rows: Rows,
  step: u8,
  is_relative: Bool,
  word_bits: Narrow,
  fraction_bits: Few,
  max_degree: Few,
  inward: (Few, Few),
) {
  format = Format { word_bits, input_fraction_bits: 1, fraction_bits }
  problem = narrow_problem(rows, step, is_relative, format)
  free = problem.routine(format, max_degree) catch :output_too_coarse(_) | :output_overflow(_) {
    return
  }

  // Limits that are just inside the outputs' range change some, and may or may not be too tight.
  outputs = problem.grid().filter_map(x => free.evaluate(input_word(x, format))).sorted()
  (least, most) = (outputs[0], outputs[outputs.size - 1])
  lowest = min(least + inward.0, most)
  check_limits(problem, free, max_degree, lowest, max(most - inward.1, lowest))
}

test "a smooth function's held numbers are right to the last bit" {
  rows = even_grid(-2.0, 3.875, 48).map(x => (x, (2.0 * x).cos() + 2.0))
  problem = Problem(rows, 0.1, each(false, true))
  max_degree = each(1, 40)
  format = Format { word_bits: 16, input_fraction_bits: 4, fraction_bits: 5 }
  (lowest, highest) = each((32, 96), (35, 93), (36, 96), (32, 86))
  check_limits(problem, problem.routine(format, max_degree), max_degree, lowest, highest)
}

// Returns each piece's lowest input and degree, if rounding never matters.
fn ideal_pieces(problem: Problem, format: Format, max_degree: Int) -> List<(Int, Size)> {
  for degree in 0..=max_degree {
    if not problem.best(degree).1.is_above(exact(problem.tolerance)) {
      return [(input_word(problem.rows[0].0, format), degree)]
    }
  }

  (lower, upper) = problem.halves(format)
  ideal_pieces(lower, format, max_degree) + ideal_pieces(upper, format, max_degree)
}

test "in roomy words, only a piece that has no polynomial is cut" (
  rows: Rows,
  step: u8,
  is_relative: Bool,
  max_degree: Few,
) {
  // No best error of such a table is so close to this target that rounding could cross it, and no
  // polynomial reaches 2^23 in a gap.
  table = rows.map(((x, y)) => (F64(x), F64(y) + 0.5))
  problem = Problem(table, (F64(step) + 0.3183098861837907) / 128.0, is_relative)
  format = Format { word_bits: 64, input_fraction_bits: 2, fraction_bits: 40 }
  expect problem.routine(format, max_degree).pieces.map(piece => (piece.first_word, piece.degree))
    == ideal_pieces(problem, format, max_degree)
}

test "any floats that are words get a routine that's right, or have no output word" (
  rows: [(Int, F64); 4],
  tolerance: F64,
  is_relative: Bool,
  format: Format,
) {
  table = rows
    .map(((n, y)) => (F64(n >> (64 - format.word_bits)).ldexp(-format.input_fraction_bits), y))
    .filter(((x, y)) => format.encode_input(x) is not none and y.is_finite() and y != 0.0)
  if table.is_empty() or not tolerance.is_finite() { return }
  problem = Problem(table, tolerance.abs(), is_relative)
  found = problem.routine(format, 40) catch reason {
    expect reason is :output_too_coarse(_) | :output_overflow(_)
    return
  }

  _ = check_routine(problem, found, 40)
}

test "a line before a long gap is cut only if it has to be" {
  (word_bits, last) = each((16, 16_384.0), (32, 1_073_741_824.0))
  problem = Problem([(0.0, 0.0), (1.0, 2.0), (2.0, 4.0), (last + each(0.0, 1.0), 0.0)], 0.0, false)
  _ = check_routine(problem, problem.routine(Format(word_bits, 0), 1), 1)
}

type Roomy = Int where 8 <= it <= 64

// A polynomial through a few scattered values swings far beyond them.
test "in words of any width, a sparse table has an output all through each of its gaps" (
  rows: Rows,
  step: u8,
  word_bits: Roomy,
  max_degree: Few,
) {
  format = Format { word_bits, input_fraction_bits: word_bits - 5, fraction_bits: word_bits - 5 }
  problem = Problem(rows.map(((x, y)) => (F64(x), F64(y))), F64(step) / 128.0, false)
  found = problem.routine(format, max_degree)
  for i, part in check_routine(problem, found, max_degree) {
    check_shifts(part, found.pieces[i], found)
  }

  words = problem.grid().map(x => input_word(x, format))
  for i in 1..words.size {
    gap = i128(words[i]) - words[i - 1]
    for part in 1..16 { check_output(found, Int(words[i - 1] + gap * part / 16)) }

    check_output(found, words[i] - 1)
  }
}
