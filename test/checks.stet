// How the scripts in this folder time a call, and expect a refusal.

import minimax { Refusal, Target, default_max_degree, fit }
import tasks

// Whether a call ends within this much CPU time, with no panic or refusal. If not, it logs why.
//
// A script isn't optimized, so a call is given at least twice what a user should have to wait.
pub fn is_prompt(name: Str, allowed: Duration, call: concurrent fn() fails Refusal) -> Bool {
  tasks.isolated(limits: tasks.Limits { cpu: :total(allowed) }, call) catch failure {
    Log.line("{name}: {failure}")
    return false
  }

  true
}

// Panics unless a fit rules out every degree up to the default highest.
pub fn expect_no_degree(function: fn(F64) -> F64, grid: [F64], target: Target) {
  _ = fit(function, grid, target) catch reason {
    if reason is :needs_higher_degree(miss) and miss.degree == default_max_degree { return }
    panic("{reason}")
  }

  panic("every degree is ruled out")
}
