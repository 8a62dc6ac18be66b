// A model of a device's words and arithmetic, written from the README.

import big { Integer }
import minimax { Format, Piece, Routine }
import ./fraction { Exact, exact, two_to, whole }

// Returns the nearest whole number to x * 2^places, or none if a word can't hold it.
pub fn word_for(x: F64, places: Int, format: Format) -> Int? {
  fraction = exact(x)
  in_word(try fraction.top.shl(places).div_rounded(fraction.bottom, :half_even), format)
}

pub fn in_word(n: Integer, format: Format) -> Int? {
  bound = Integer.from_int(1).shl(format.word_bits - 1)
  if n.compare(bound.neg()) >= 0 and n.compare(bound) < 0 { n.to_int() } else { none }
}

pub fn input_word(x: F64, format: Format) -> Int {
  word_for(x, format.input_fraction_bits, format) else panic("the grid fits")
}

// Does what the README tells a device to do, and returns none on an overflow.
pub fn device_output(words: [Int], x: F64, format: Format) -> Int? {
  input = try word_for(x, format.input_fraction_bits, format)
  step = Integer.from_int(1).shl(format.input_fraction_bits)
  var total = 0
  for word in reverse words {
    product = Integer.from_int(total).mul_int(input).add(step.shr(1))
    shifted = try in_word((try product.div_rem_floor(step)).quotient, format)
    total = try in_word(Integer.from_int(shifted).add_int(word), format)
  }

  total
}

// Does what the README tells a device to do for a routine, and returns none where it gives nothing.
pub fn routine_output(found: Routine, word: Int) -> Int? {
  pieces = found.pieces
  if word > pieces[pieces.size - 1].last_word { return none }
  piece = try pieces.last_where(each_piece => each_piece.first_word <= word)
  output = try piece_output(piece, word, found.format)
  if output < found.output_limits.lowest { return found.output_limits.lowest }
  if output > found.output_limits.highest { return found.output_limits.highest }
  output
}

pub fn piece_output(piece: Piece, word: Int, format: Format) -> Int? {
  distance = try distance_for(piece, word, format)
  var total = piece.coefficients[piece.degree]
  for k in reverse 0..piece.degree {
    product = try shifted(whole(total).times(whole(distance)), piece.shifts[k + 1], format)
    total = try in_word(whole(product).plus(whole(piece.coefficients[k])).top, format)
  }

  shifted(whole(total), piece.shifts[0], format)
}

pub fn distance_for(piece: Piece, word: Int, format: Format) -> Int? {
  in_word(whole(word).minus(whole(piece.middle)).top, format)
}

fn shifted(n: Exact, shift: Int, format: Format) -> Int? {
  moved = n.over(two_to(shift)).plus(two_to(-1))
  in_word((try moved.top.div_rem_floor(moved.bottom)).quotient, format)
}
