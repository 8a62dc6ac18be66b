// Runs the package on a grid of a million inputs, and up to its default highest degree.

import minimax { Format, approximate, default_max_degree, even_grid, fit }

fn main() {
  million = even_grid(0.0, 1.0, (1 << 20) + 1)
  found = approximate(x => x.exp(), million, :absolute(1e-7), Format(32, 29))
  if found.fit.degree != 6 or not found.fit.error.is_near(4.0285e-8, 1e-12) {
    panic("exp needs degree 6, with an error of 4.0285e-8")
  }

  if not found.fixed.meets_target { panic("29 fraction bits are enough for exp") }

  // Bernstein showed that the best error for |x| tends to 0.28017 / degree.
  grid = even_grid(-1.0, 1.0, 10_001)
  corner = fit(x => x.abs(), grid, :absolute(0.008))
  if corner.degree != 36 or not (corner.error * 36.0).is_near(0.28017, 0.001) {
    panic("|x| needs degree 36, with an error near Bernstein's")
  }

  _ = fit(x => (x * 1e9).sin(), grid, :absolute(0.99)) catch :needs_higher_degree(miss) {
    if miss.degree != default_max_degree { panic("every degree is tried") }
    return
  }

  panic("no polynomial follows noise")
}
