// Times routines that are awkward for the search. Each takes a few seconds, and would take minutes
// if the search's shortcuts stopped working on it.

import minimax { Format, even_grid, routine }
import ./checks { is_prompt }

fn main() -> u8 {
  results = [
    is_prompt("a bell on a million inputs", 60s, wide_bell),
    is_prompt("a bell on every word of 16 bits", 10s, narrow_bell),
    // Most of a root's cuts follow a search up to a high degree.
    is_prompt("a square root", 40s, () => serve_every_word(x => (x + 1.0).sqrt(), 0.001, 16)),
    // Rounding decides nearly every cut, so there are thousands.
    is_prompt("a sine to half a step", 40s, () => {
      serve_every_word(x => x.sin(), 0.5 / 16384.0, 65_536)
    }),
    // Every degree needs several exchanges to be ruled out, in every piece.
    is_prompt("noise", 40s, () => {
      serve_every_word(x => (x * x * 1e9).sin(), 0.99, 16) catch :needs_more_pieces(_) { return }
      panic("noise needs more pieces")
    }),
  ]

  if results.has(false) { 1 } else { 0 }
}

fn wide_bell() {
  grid = even_grid(-2048.0, 2048.0, 1_048_577)
  format = Format { word_bits: 32, input_fraction_bits: 8, fraction_bits: 30 }
  found = routine(x => (-x * x).exp(), grid, :absolute(0.001), format, max_pieces: 32)
  if found.pieces.size != 16 or not found.error.is_near(0.00079995, 1e-8) {
    panic("the bell has 16 pieces, and an error of 0.00079995")
  }
}

fn narrow_bell() {
  grid = even_grid(-32_768.0, 32_767.0, 65_536)
  format = Format { word_bits: 16, input_fraction_bits: 0, fraction_bits: 14 }
  found = routine(x => (-((x - 1000.0) / 10.0).powi(2)).exp(), grid, :absolute(0.001), format)
  if found.pieces.map(piece => piece.degree) != [0, 0, 0, 0, 0, 7, 8, 7, 0, 0, 0, 0, 0]
      or found.error.to_fixed(6) != "0.000949" {
    panic("the bell has three curved pieces among 13, and an error of 0.000949")
  }
}

// Makes a routine on every word of 16 bits, and checks it at each.
fn serve_every_word(function: fn(F64) -> F64, tolerance: F64, max_pieces: Size) {
  format = Format { word_bits: 16, input_fraction_bits: 15, fraction_bits: 14 }
  grid = List.filled_by(65_536, i => F64(i - 32_768) / 32_768.0)
  found = routine(function, grid, :absolute(tolerance), format, max_pieces: max_pieces)
  for i, x in grid {
    output = found.evaluate(i - 32_768) else panic("nothing overflows on the grid")
    if (format.decode_value(output) - function(x)).abs() > tolerance { panic("the target is met") }
  }
}
