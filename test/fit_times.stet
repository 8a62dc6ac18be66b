// Times fits that are awkward for the search. Each takes a few seconds, and would take minutes if
// the search's shortcuts stopped working on it.

import minimax { even_grid, fit }
import ./checks { expect_no_degree, is_prompt }

fn main() -> u8 {
  results = [
    // At a high degree on a grid that isn't centered on 0, the terms are huge and have to cancel.
    is_prompt("a square root from 0", 40s, () => {
      expect_no_degree(x => x.sqrt(), even_grid(0.0, 1.0, 100_001), :absolute(0.003))
    }),
    // One tiny input gives every input a thousand binary places.
    is_prompt("a square root from 1e-300", 40s, () => {
      expect_no_degree(x => x.sqrt(), even_grid(1e-300, 1.0, 1001), :absolute(0.001))
    }),
    is_prompt("a narrow tent", 60s, () => {
      grid = even_grid(-1.0, 1.0, 1_000_001)
      expect_no_degree(x => max(0.0, 1.0 - 1000.0 * (x - 0.3).abs()), grid, :absolute(0.01))
    }),
    is_prompt("erfc on a million inputs", 60s, () => {
      expect_no_degree(x => x.erfc(), even_grid(0.0, 10.0, 1_000_001), :relative(0.01))
    }),
    is_prompt("erfc on 100,001 inputs", 20s, () => {
      expect_no_degree(x => x.erfc(), even_grid(0.0, 10.0, 100_001), :relative(0.01))
    }),
    is_prompt("the arcsine on a grid that's spaced by powers", 60s, () => {
      grid = List.filled_by(100_001, i => (-126.0 * F64(i) / 100_000.0).exp2())
      expect_no_degree(x => x.asin(), grid, :absolute(0.001))
    }),
    is_prompt("Runge's bell on a grid that's spaced by powers", 60s, runge_on_powers),
  ]

  if results.has(false) { 1 } else { 0 }
}

// This is served, so all of the tiny inputs have to be told apart from the peak among them.
fn runge_on_powers() {
  tiny = even_grid(-126.0, 0.0, 50_000).map(exponent => exponent.exp2())
  found = fit(x => 1.0 / (1.0 + 25.0 * x * x), tiny + tiny.map(x => -x), :absolute(0.0004))
  if found.degree != 36 { panic("the bell needs degree 36") }
}
