// Runs requests that are awkward for the search. Each takes a few seconds at most, and would take
// minutes if the search's shortcuts stopped working on it.

import minimax { default_max_degree, even_grid, fit }
import tasks

fn main() {
  // At a high degree on a grid that isn't centered on 0, the terms are huge and have to cancel.
  expect_prompt_refusal(even_grid(0.0, 1.0, 100_001), 0.003)

  // One tiny input gives every input a thousand binary places.
  expect_prompt_refusal(even_grid(1e-300, 1.0, 1001), 0.001)
}

fn expect_prompt_refusal(grid: [F64], limit: F64) {
  degree = tasks.isolated(limits: tasks.Limits { cpu: :total(40s) }, () => {
    _ = fit(x => x.sqrt(), grid, :absolute(limit)) catch :needs_higher_degree(miss) {
      return miss.degree
    }

    panic("a square root needs a higher degree")
  })

  if degree != default_max_degree { panic("every degree is tried") }
}
