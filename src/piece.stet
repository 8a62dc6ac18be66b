// Tries to serve a run of the samples with one polynomial, in a device's integers.

part proofs/piece

import ./climb { Best }
import ./device { Shift }
import ./evidence { RuledOut, are_ruled_out }
import ./fixed_point { Format, middle_of }
import ./float { exact, rounds_outward_to }
import ./headroom { Reach, has_room, runs_between }
import ./input_words { are_words, word_of }
import ./output_error {
  all_are_within_tolerance, errors_of, is_largest, is_worst_between, largest_error,
  the_largest_is_the_worst, the_largest_stays_within, true_error,
}
import ./output_limits { OutputLimits }
import ./polynomial { Polynomial }
import ./ratio { Ratio }
import ./refusal { Miss }
import ./samples { Samples, Tolerance }
import ./scaling { Integers }
import ./view { Centered }
import ./worst { Worst }

// A part of a routine. Its errors are of the target's kind, and are at its own inputs of the grid.
pub data Piece {
  // The words of its lowest and highest inputs.
  first_word: Int,
  last_word: Int,
  // Its polynomial is in the input word less this.
  middle: Int,
  degree: Size,
  // The coefficient of distance^k is at position k, and has the fraction bits of an output plus the
  // sum of the shifts from 0 to k.
  coefficients: List<Int>,
  // Shift k follows coefficient k. Shift 0 makes the output, and only it can be negative.
  shifts: List<Shift>,
  // The largest error of the device's held outputs, worked out exactly and then rounded up.
  error: F64,
  // The lowest input that has that error.
  worst_input: F64,
  // The evidence against each lower degree, starting from 0.
  ruled_out: List<RuledOut>,
} where coefficients.size == shifts.size == degree + 1

// What every piece of a routine is made from. There's one word for each sample, and at each some
// output between the limits is within the tolerance.
pub data Job {
  samples: read Samples,
  words: [Int],
  format: Format,
  tolerance: Tolerance,
  max_degree: Size,
  output_limits: OutputLimits,
}

// Returns the piece for the samples from `from` up to `to`, or none if they get no polynomial, or
// its integers miss the tolerance or have no room at some word that the piece would be used for.
pub fn Job.piece(self, from: Size, to: Size) -> Piece? {
  require from < to <= @words.size
  proved require are_words(@words, @samples, @format)

  claim if result is some(piece) {
    piece.first_word == @words[from] and piece.last_word == @words[to - 1]
  }

  claim if result is some(piece) { serves(piece, @samples, @format, @tolerance, @output_limits) }
  claim if result is some(piece) { is_lowest(piece, @samples, @format, @tolerance, @max_degree) }
  claim if result is some(piece) { piece.runs_up_to(@format, @last_word_before(to)) }

  (first_word, last_word) = (@words[from], @words[to - 1])
  middle = middle_of(first_word, last_word)
  Best { polynomial, ruled_out, .. } = try @centered_best(from, to, middle)
  integers = try @rounded(polynomial, @reach(from, to, middle))
  outputs = @outputs(integers, middle, @words[from..to])
  worst = try @held_error(outputs, from)
  found = Piece {
    first_word,
    last_word,
    middle,
    degree: ruled_out.size,
    coefficients: integers.coefficients,
    shifts: integers.shifts,
    error: worst.size.rounded_outward(),
    worst_input: worst.input,
    ruled_out,
  }

  proof the_piece_serves(found, self, from, outputs, worst)
  found
}

// Returns the last word that a piece is used for, if its samples end before `to`. A word between
// two pieces belongs to the lower.
pub fn Job.last_word_before(self, to: Size) -> Int {
  require 0 < to <= @words.size

  if to == @words.size { @words[to - 1] } else { @words[to] - 1 }
}

// The polynomial is in the distance from the middle. Returns none if every degree is ruled out.
fn Job.centered_best(self, from: Size, to: Size, middle: Int) -> Best? {
  require from < to <= @words.size
  proved require are_words(@words, @samples, @format)

  claim if result is some(best) {
    best.ruled_out.size <= @max_degree
      and are_ruled_out(best.ruled_out, @samples, @tolerance)
      and are_between(best.ruled_out, @format, @words[from], @words[to - 1])
  }

  centered = Centered(@samples, from, @words[from..to].map(word => word - middle))
  climb.lowest_degree(@samples, centered.view(), from, @tolerance, @max_degree) catch Miss(_) {
    return none
  }
}

// Returns the distances at which a piece needs room. No integers could help at one that doesn't fit
// in a word.
fn Job.reach(self, from: Size, to: Size, middle: Int) -> Reach {
  require from < to <= @words.size

  farthest = min(i128(@last_word_before(to)) - middle, @format.largest_word())
  Reach { first: @words[from] - middle, last: Int(farthest), input_count: to - from }
}

// Returns none if the polynomial's integers have no room at one of the distances.
fn Job.rounded(self, polynomial: Polynomial, reach: Reach) -> Integers? {
  claim if result is some(integers) {
    runs_between(@format, integers.coefficients, integers.shifts, reach.first, reach.last)
  }

  in_words = polynomial.in_units(0, @samples.value_places).map(coefficient => {
    Ratio { ..coefficient, numerator: coefficient.numerator.shl(@format.fraction_bits) }
  })

  // Nothing that chose the integers is trusted.
  integers = try scaling.rounded(in_words, reach, @format)
  if has_room(@format, integers.coefficients, integers.shifts, reach) { integers } else { none }
}

// Runs a device on input words at which the integers have room, and doesn't hold its outputs.
fn Job.outputs(self, integers: Integers, middle: Int, inputs: [Int]) -> List<Int> {
  claim result.size == inputs.size and every i, output in result {
    output == device.unbounded(integers.coefficients, integers.shifts, inputs[i] - middle, 0)
  }

  Integers { coefficients, shifts } = integers
  inputs.map(
    word => device.run(@format, middle, coefficients, shifts, word) else panic("there's room")
  )
}

// Returns the largest error of the outputs once they're held, or none if they miss the tolerance.
// They're judged before they're held, so that the output limits never move a cut.
fn Job.held_error(self, outputs: [Int], from: Size) -> Worst? {
  require outputs.size > 0, from + outputs.size <= @samples.all.size

  claim if result is some(worst) { @is_held_error(worst, outputs, from) }

  unheld = largest_error(outputs, from, @samples, @format)
  if unheld.size.exceeds_float(@tolerance) { return none }

  held = outputs.map(output => @output_limits.hold(output))
  if held == outputs { return unheld }

  worst = largest_error(held, from, @samples, @format)
  if worst.size.exceeds_float(@tolerance) {
    panic("a held output lies between two that are within the tolerance")
  }

  worst
}

// The worst is the largest error of the held outputs, and is within the tolerance.
spec fn Job.is_held_error(self, worst: Worst, outputs: [Int], from: Int) -> Bool {
  held = outputs.map(output => @output_limits.held(output))
  is_largest(worst, errors_of(held, from, @samples, @format), from, @samples)
    and not worst.size.value().exceeds(exact(@tolerance))
}

// Whether a word is from this piece's lowest input to its highest.
pub spec fn Piece.covers(self, word: Int) -> Bool { @first_word <= word <= @last_word }

pub spec fn Piece.runs_at(self, format: Format, word: Int) -> Bool {
  device.never_overflows(format, @coefficients, @shifts, word - @middle)
}

// The piece runs from its lowest input up to this word, wherever the distance fits.
pub spec fn Piece.runs_up_to(self, format: Format, last: Int) -> Bool {
  opaque

  every word in @first_word..=last {
    if format.holds(word - @middle) { @runs_at(format, word) }
  }
}

pub spec fn Piece.output_at(self, output_limits: OutputLimits, word: Int) -> Int {
  output_limits.held(device.unbounded(@coefficients, @shifts, word - @middle, 0))
}

// The piece runs and meets the tolerance at each of its inputs, and its error is the true maximum.
pub spec fn serves(
  piece: Piece,
  samples: Samples,
  format: Format,
  tolerance: F64,
  output_limits: OutputLimits,
) -> Bool {
  opaque

  piece.error <= tolerance
    and is_worst_between(
      samples,
      format,
      piece.first_word,
      piece.last_word,
      piece.worst_input,
      piece.error,
      word => piece.output_at(output_limits, word),
    )
    and every sample in samples.all {
      word = word_of(format, sample.input)
      output = piece.output_at(output_limits, word)
      if piece.covers(word) {
        piece.runs_at(format, word)
          and true_error(output, sample, samples, format).is_within(exact(tolerance))
      }
    }
}

// Each lower degree is ruled out at some of the piece's own inputs.
pub spec fn is_lowest(
  piece: Piece,
  samples: Samples,
  format: Format,
  tolerance: F64,
  max_degree: Int,
) -> Bool {
  opaque

  piece.ruled_out.size == piece.degree <= max_degree
    and are_ruled_out(piece.ruled_out, samples, tolerance)
    and are_between(piece.ruled_out, format, piece.first_word, piece.last_word)
}

spec fn are_between(all: [RuledOut], format: Format, first_word: Int, last_word: Int) -> Bool {
  every evidence in all {
    every x in evidence.inputs { first_word <= word_of(format, x) <= last_word }
  }
}
