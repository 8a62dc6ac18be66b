// Makes a sine for a 16-bit device: a quarter turn is 0 to 1, and the error may be 0.0005.

import math { pi }
import minimax { Format }

fn main() {
  // With 14 fraction bits, this is every input that the device can have.
  grid = minimax.even_grid(0.0, 1.0, 16_385)
  format = Format(16, 14)
  minimax.Approximation { fit, fixed } =
    minimax.approximate(x => (x * pi / 2.0).sin(), grid, :absolute(0.0005), format)

  for lower in fit.ruled_out {
    Console.print("degree {lower.degree}: the error is at least {lower.error.to_fixed(6)}")
  }

  Console.print("degree {fit.degree}: the error is {fit.error.to_fixed(6)}")
  Console.print("coefficients: {fit.coefficients.map(c => c.to_fixed(6)).join(", ")}")
  for peak in fit.peaks {
    Console.print("  peak at {peak.input.to_fixed(4)}: {peak.error.to_fixed(6).pad_start(9)}")
  }

  verdict = if fixed.meets_target { "meets" } else { "misses" }
  Console.print("integer coefficients: {fixed.coefficients}")
  Console.print("their error is {fixed.error.to_fixed(6)}, which {verdict} the target")

  input = format.encode_input(0.5) else panic("0.5 is on the grid")
  output = fixed.evaluate(input) else panic("nothing overflows on the grid")
  Console.print("the sine of 45 degrees is {output}, or {format.decode_value(output).to_fixed(4)}")
}
