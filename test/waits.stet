// Times the calls that users have had to wait for. A script isn't optimized, so each is given twice
// the time that was asked for.

import minimax { Format, Target, default_max_degree, even_grid, fit, routine }
import tasks

fn main() -> u8 {
  by_powers = List.filled_by(100_001, i => (-126.0 * F64(i) / 100_000.0).exp2())
  results = [
    is_prompt("a routine for a bell on a million inputs", 60s, wide_bell),
    is_prompt("a routine for a bell on every word of 16 bits", 10s, narrow_bell),
    is_prompt("a narrow tent", 60s, () => {
      tent = even_grid(-1.0, 1.0, 1_000_001)
      expect_refusal(x => max(0.0, 1.0 - 1000.0 * (x - 0.3).abs()), tent, :absolute(0.01))
    }),
    is_prompt("the arcsine on a grid that's spaced by powers", 60s, () => {
      expect_refusal(x => x.asin(), by_powers, :absolute(0.001))
    }),
    is_prompt("erfc on a million inputs", 60s, () => {
      expect_refusal(x => x.erfc(), even_grid(0.0, 10.0, 1_000_001), :relative(0.01))
    }),
    is_prompt("erfc on 100,001 inputs", 20s, () => {
      expect_refusal(x => x.erfc(), even_grid(0.0, 10.0, 100_001), :relative(0.01))
    }),
  ]

  if results.has(false) { 1 } else { 0 }
}

fn is_prompt(name: Str, limit: Duration, call: concurrent fn()) -> Bool {
  tasks.isolated(limits: tasks.Limits { cpu: :total(limit) }, call) catch report {
    Log.line("{name}: {report}")
    return false
  }

  true
}

fn wide_bell() {
  grid = even_grid(-2048.0, 2048.0, 1_048_577)
  format = Format { word_bits: 32, input_fraction_bits: 8, fraction_bits: 30 }
  found = routine(
    x => (-x * x).exp(),
    grid,
    :absolute(0.001),
    format,
    max_pieces: 32,
  ) catch reason {
    panic("{reason}")
  }

  if found.pieces.size != 16 or not found.error.is_near(0.00079995, 1e-8) {
    panic("the bell has 16 pieces, and an error of 0.00079995")
  }
}

fn narrow_bell() {
  grid = even_grid(-32_768.0, 32_767.0, 65_536)
  format = Format { word_bits: 16, input_fraction_bits: 0, fraction_bits: 14 }
  found = routine(
    x => (-((x - 1000.0) / 10.0).powi(2)).exp(),
    grid,
    :absolute(0.001),
    format,
  ) catch reason {
    panic("{reason}")
  }

  if found.pieces.map(piece => piece.degree) != [0, 0, 0, 0, 0, 7, 8, 7, 0, 0, 0, 0, 0]
      or found.error.to_fixed(6) != "0.000949" {
    panic("the bell has three curved pieces among 13, and an error of 0.000949")
  }
}

fn expect_refusal(function: fn(F64) -> F64, grid: [F64], target: Target) {
  _ = fit(function, grid, target) catch reason {
    if reason is :needs_higher_degree(miss) and miss.degree == default_max_degree { return }
    panic("{reason}")
  }

  panic("every degree is ruled out")
}
