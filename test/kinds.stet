// Draws fits of the kinds that are hard on the search, none of which may keep its caller waiting.
// The draws are the same in every run, and a script isn't optimized, so each has a minute.

import minimax { Target, even_grid, fit }
import random { Rng }
import tasks

fn main() -> u8 {
  var rng = random.new(1), results = List<Bool>()
  for round in 0..3 {
    results.push(narrow_bump(edit rng, round))
    results.push(spaced_by_powers(edit rng, round))
    results.push(steep_fall(edit rng, round))
  }

  // This is served, so all of the tiny inputs have to be told apart from the peak among them.
  tiny = powers_down_to(-126.0, 50_000)
  mirrored = tiny + tiny.map(x => -x)
  runge = outcome("Runge's bell", x => 1.0 / (1.0 + 25.0 * x * x), mirrored, :absolute(0.0004))
  results.push(runge == "degree 36")

  if results.has(false) { 1 } else { 0 }
}

// A tent of any width, anywhere on 0, on a constant or on a line.
fn narrow_bump(edit rng: Rng, round: Int) -> Bool {
  (place, slope) = (2.0 * rng.float() - 1.0, F64(10).pow(3.0 + 2.0 * rng.float()))
  (height, tilt) = [(0.0, 0.0), (1.0, 0.0), (0.0, 1.0)][round]
  outcome(
    "a bump at {place} with a slope of {slope}",
    x => height + tilt * x + max(0.0, 1.0 - slope * (x - place).abs()),
    even_grid(-1.0, 1.0, 1_000_001),
    :absolute(0.01 + 0.2 * rng.float()),
  ) == "refused"
}

fn spaced_by_powers(edit rng: Rng, round: Int) -> Bool {
  lowest = -60.0 - 100.0 * rng.float()
  outcome(
    "a grid from 2^{lowest}",
    x => match round {
      0 => x.acos()
      1 => x.sqrt()
      else => x.ln()
    },
    powers_down_to(lowest, 100_001),
    :absolute(0.001 * rng.float()),
  ) == "refused"
}

fn steep_fall(edit rng: Rng, round: Int) -> Bool {
  end = 11.0 + 14.0 * rng.float()
  outcome(
    "a steep fall up to {end}",
    x => match round {
      0 => x.erfc()
      1 => (-x * x).exp()
      else => (-12.0 * x).exp()
    },
    even_grid(0.0, end, 1_000_001),
    :relative(0.1 * rng.float()),
  ) == "refused"
}

fn powers_down_to(lowest: F64, count: Size) -> List<F64> {
  even_grid(lowest, 0.0, count).map(exponent => exponent.exp2())
}

// Says how a fit ended, and logs that.
fn outcome(name: Str, function: concurrent fn(F64) -> F64, grid: [F64], target: Target) -> Text {
  ending = tasks.isolated(limits: tasks.Limits { cpu: :total(60s) }, () => {
    found = fit(function, grid, target) catch :needs_higher_degree(_) { return "refused" }
    "degree {found.degree}"
  }) catch failure {
    "{failure}"
  }

  Log.line("{name}: {ending}")
  ending
}
