// Tries to serve a run of the samples with one polynomial, in a device's integers.

import ./climb { Best }
import ./device { Shift }
import ./evidence { RuledOut, are_ruled_out }
import ./fixed_point { Format, middle_of }
import ./float { exact }
import ./headroom { Reach, has_room }
import ./input_words { are_words, word_of }
import ./output_error {
  all_are_within_tolerance, is_worst_between, largest_error, the_largest_is_the_worst, true_error,
}
import ./output_limits { OutputLimits }
import ./polynomial { Polynomial }
import ./ratio { Ratio }
import ./reference { Reference }
import ./samples { Tolerance, Samples }
import ./scaling { Integers }
import ./view { Centered, View }

// A part of a routine. Its errors are of the target's kind, and are at its own inputs of the grid.
pub data Piece {
  // The words of its lowest and highest inputs.
  first_word: Int,
  last_word: Int,
  // Its polynomial is in the input word less this.
  middle: Int,
  degree: Size,
  // The coefficient of distance^k is at position k, and has the fraction bits of an output plus the
  // sum of the shifts from 0 to k.
  coefficients: List<Int>,
  // Shift k follows coefficient k. Shift 0 makes the output, and only it can be negative.
  shifts: List<Shift>,
  // The largest error of the device's held outputs, worked out exactly and then rounded up.
  error: F64,
  // The lowest input that has that error.
  worst_input: F64,
  // The evidence against each lower degree, starting from 0.
  ruled_out: List<RuledOut>,
} where coefficients.size == shifts.size == degree + 1

// What every piece of a routine is made from. There's one word for each sample, and at each some
// output between the limits is within the tolerance.
pub data Job {
  samples: read Samples,
  words: [Int],
  format: Format,
  tolerance: Tolerance,
  max_degree: Size,
  output_limits: OutputLimits,
}

// Returns the piece for the samples from `from` up to `to`, or none if they get no polynomial, or
// its integers miss the tolerance or have no room at some word that the piece would be used for.
pub fn Job.piece(self, from: Size, to: Size) -> Piece? {
  require from < to <= @words.size
  proved require are_words(@words, @samples, @format)

  claim if result is some(piece) {
    piece.first_word == @words[from] and piece.last_word == @words[to - 1]
  }

  claim if result is some(piece) { serves(piece, @samples, @format, @tolerance, @output_limits) }
  claim if result is some(piece) { is_lowest(piece, @samples, @format, @tolerance, @max_degree) }
  claim if result is some(piece) { piece.runs_up_to(@format, @last_word_before(to)) }

  inputs = @words[from..to]
  (first_word, last_word) = (@words[from], @words[to - 1])
  middle = middle_of(first_word, last_word)
  distances = inputs.map(word => word - middle)
  centered = Centered(@samples, from, distances)
  Best { polynomial, ruled_out, .. } = climb.lowest_degree(
    @samples,
    centered.view(),
    from,
    @tolerance,
    @max_degree,
  ) catch _ {
    return none
  }

  in_words = polynomial.in_units(0, @samples.value_places).map(coefficient => {
    Ratio { ..coefficient, numerator: coefficient.numerator.shl(@format.fraction_bits) }
  })

  // No integers could help at a distance that doesn't fit in a word.
  farthest = min(i128(@last_word_before(to)) - middle, @format.largest_word())
  reach = Reach { first: first_word - middle, last: Int(farthest), input_count: inputs.size }
  Integers { coefficients, shifts } = try scaling.rounded(in_words, reach, @format)

  // Nothing that chose the integers is trusted from here on.
  if not has_room(@format, coefficients, shifts, reach) { return none }

  var outputs = List<Int>()
  for at, word in inputs {
    invariant outputs.size == at and every i, output in outputs {
      output == device.unbounded(coefficients, shifts, @words[from + i] - middle, 0)
    }

    outputs.push(device.run(@format, middle, coefficients, shifts, word) else panic("there's room"))
  }

  // A piece is judged before its outputs are held, so that the output limits never move a cut.
  unheld = largest_error(outputs, from, @samples, @format)
  if unheld.size.exceeds_float(@tolerance) { return none }

  held = outputs.map(output => @output_limits.hold(output))
  worst = if held == outputs { unheld } else { largest_error(held, from, @samples, @format) }

  // Rounding up never takes an error across the tolerance, which is a float.
  error = worst.size.rounded_outward()
  if error > @tolerance {
    panic("a held output lies between two that are within the tolerance")
  }

  found = Piece {
    first_word,
    last_word,
    middle,
    degree: ruled_out.size,
    coefficients,
    shifts,
    error,
    worst_input: worst.input,
    ruled_out,
  }

  proof the_largest_is_the_worst(
    @samples,
    @format,
    @words,
    from,
    held,
    worst,
    error,
    word => found.output_at(@output_limits, word),
  )
  proof all_are_within_tolerance(
    @samples,
    @format,
    first_word,
    last_word,
    worst.input,
    error,
    @tolerance,
    word => found.output_at(@output_limits, word),
  )

  found
}

// Returns the last word that a piece is used for, if its samples end before `to`. A word between
// two pieces belongs to the lower.
pub fn Job.last_word_before(self, to: Size) -> Int {
  require 0 < to <= @words.size

  if to == @words.size { @words[to - 1] } else { @words[to] - 1 }
}

// Whether a word is from this piece's lowest input to its highest.
pub spec fn Piece.covers(self, word: Int) -> Bool { @first_word <= word <= @last_word }

pub spec fn Piece.runs_at(self, format: Format, word: Int) -> Bool {
  device.never_overflows(format, @coefficients, @shifts, word - @middle)
}

// The piece runs from its lowest input up to this word, wherever the distance fits.
pub spec fn Piece.runs_up_to(self, format: Format, last: Int) -> Bool {
  opaque

  every word in @first_word..=last {
    if format.holds(word - @middle) { @runs_at(format, word) }
  }
}

pub spec fn Piece.output_at(self, output_limits: OutputLimits, word: Int) -> Int {
  output_limits.held(device.unbounded(@coefficients, @shifts, word - @middle, 0))
}

// The piece runs and meets the tolerance at each of its inputs, and its error is the true maximum.
pub spec fn serves(
  piece: Piece,
  samples: Samples,
  format: Format,
  tolerance: F64,
  output_limits: OutputLimits,
) -> Bool {
  opaque

  piece.error <= tolerance
    and is_worst_between(
      samples,
      format,
      piece.first_word,
      piece.last_word,
      piece.worst_input,
      piece.error,
      word => piece.output_at(output_limits, word),
    )
    and every sample in samples.all {
      word = word_of(format, sample.input)
      output = piece.output_at(output_limits, word)
      if piece.covers(word) {
        piece.runs_at(format, word)
          and true_error(output, sample, samples, format).is_within(exact(tolerance))
      }
    }
}

// Each lower degree is ruled out at some of the piece's own inputs.
pub spec fn is_lowest(
  piece: Piece,
  samples: Samples,
  format: Format,
  tolerance: F64,
  max_degree: Int,
) -> Bool {
  opaque

  piece.ruled_out.size == piece.degree <= max_degree
    and are_ruled_out(piece.ruled_out, samples, tolerance)
    and are_between(piece.ruled_out, format, piece.first_word, piece.last_word)
}

spec fn are_between(all: [RuledOut], format: Format, first_word: Int, last_word: Int) -> Bool {
  every evidence in all {
    every x in evidence.inputs { first_word <= word_of(format, x) <= last_word }
  }
}
