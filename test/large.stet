// Runs the package on a grid of a million inputs, and up to its default highest degree.

import minimax { Format, approximate, even_grid, fit, routine }
import ./checks { expect_no_degree }

fn main() {
  million = even_grid(0.0, 1.0, (1 << 20) + 1)
  found = approximate(x => x.exp(), million, :absolute(1e-7), Format(32, 29))
  if found.fit.degree != 6 or not found.fit.error.is_near(4.0285e-8, 1e-12) {
    panic("exp needs degree 6, with an error of 4.0285e-8")
  }

  if not found.fixed.meets_target { panic("29 fraction bits are enough for exp") }

  // With no limits, this goes below 0 around a quarter.
  format = Format { word_bits: 32, input_fraction_bits: 20, fraction_bits: 29 }
  cube = routine(x => x * x * x, million, :absolute(0.04), format, lowest_output: 0)
  if cube.pieces.size != 1 or cube.evaluate(1 << 18) != 0 { panic("the cube is held at 0") }
  for i, x in million {
    output = cube.evaluate(i) else panic("nothing overflows on the grid")
    if output < 0 or (format.decode_value(output) - x * x * x).abs() > cube.error {
      panic("each output is within the limits and the error")
    }
  }

  // Bernstein showed that the best error for |x| tends to 0.28017 / degree.
  grid = even_grid(-1.0, 1.0, 10_001)
  corner = fit(x => x.abs(), grid, :absolute(0.008))
  if corner.degree != 36 or not (corner.error * 36.0).is_near(0.28017, 0.001) {
    panic("|x| needs degree 36, with an error near Bernstein's")
  }

  // No polynomial follows noise.
  expect_no_degree(x => (x * 1e9).sin(), grid, :absolute(0.99))
}
