// Runs requests that are awkward for the search. Each takes a few seconds at most, and would take
// minutes if the search's shortcuts stopped working on it.

import minimax { Format, default_max_degree, even_grid, fit, routine }
import tasks

fn main() {
  // At a high degree on a grid that isn't centered on 0, the terms are huge and have to cancel.
  expect_prompt_refusal(even_grid(0.0, 1.0, 100_001), 0.003)

  // One tiny input gives every input a thousand binary places.
  expect_prompt_refusal(even_grid(1e-300, 1.0, 1001), 0.001)

  // These are on every word of 16 bits. Most of a root's cuts follow a search up to a high degree.
  if pieces_for(x => (x + 1.0).sqrt(), 0.001, 16) is none { panic("a square root is served") }

  // Rounding decides nearly every cut, so there are thousands.
  if pieces_for(x => x.sin(), 0.5 / 16384.0, 65_536) is none { panic("single words always serve") }

  // Every degree needs several exchanges to be ruled out, in every piece.
  if pieces_for(x => (x * x * 1e9).sin(), 0.99, 16) is not none { panic("noise needs more pieces") }
}

// Returns none if more pieces are needed. A routine is checked at each word.
fn pieces_for(function: fn(F64) -> F64, limit: F64, max_pieces: Size) -> Int? {
  format = Format { word_bits: 16, input_fraction_bits: 15, fraction_bits: 14 }
  grid = List.filled_by(65_536, i => F64(i - 32_768) / 32_768.0)
  tasks.isolated(limits: tasks.Limits { cpu: :total(40s) }, () => {
    found = routine(
      function,
      grid,
      :absolute(limit),
      format,
      max_pieces: max_pieces,
    ) catch :needs_more_pieces(_) {
      return none
    }

    for i, x in grid {
      output = found.evaluate(i - 32_768) else panic("nothing overflows on the grid")
      if (format.decode_value(output) - function(x)).abs() > limit { panic("the target is met") }
    }

    found.pieces.size
  })
}

fn expect_prompt_refusal(grid: [F64], limit: F64) {
  degree = tasks.isolated(limits: tasks.Limits { cpu: :total(40s) }, () => {
    _ = fit(x => x.sqrt(), grid, :absolute(limit)) catch :needs_higher_degree(miss) {
      return miss.degree
    }

    panic("a square root needs a higher degree")
  })

  if degree != default_max_degree { panic("every degree is tried") }
}
