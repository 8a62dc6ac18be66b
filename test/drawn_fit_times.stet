// Times fits that are drawn from the kinds that are hard on the search. The draws are the same in
// every run, and no degree is enough for any of them.

import minimax { Target, even_grid }
import random { Rng }
import ./checks { expect_no_degree, is_prompt }

const time_allowed = 60s

fn main() -> u8 {
  var rng = random.new(1), results = List<Bool>()
  for round in 0..3 {
    results.push(narrow_bump(edit rng, round))
    results.push(spaced_by_powers(edit rng, round))
    results.push(steep_fall(edit rng, round))
  }

  if results.has(false) { 1 } else { 0 }
}

// A tent of any width, anywhere on 0, on a constant or on a line.
fn narrow_bump(edit rng: Rng, round: Int) -> Bool {
  (place, slope) = (2.0 * rng.float() - 1.0, F64(10).pow(3.0 + 2.0 * rng.float()))
  (height, tilt) = [(0.0, 0.0), (1.0, 0.0), (0.0, 1.0)][round]
  target = Target.absolute(0.01 + 0.2 * rng.float())
  is_prompt("a bump at {place} with a slope of {slope}", time_allowed, () => {
    expect_no_degree(
      x => height + tilt * x + max(0.0, 1.0 - slope * (x - place).abs()),
      even_grid(-1.0, 1.0, 1_000_001),
      target,
    )
  })
}

fn spaced_by_powers(edit rng: Rng, round: Int) -> Bool {
  lowest = -60.0 - 100.0 * rng.float()
  target = Target.absolute(0.001 * rng.float())
  is_prompt("a grid from 2^{lowest}", time_allowed, () => {
    expect_no_degree(
      x => match round {
        0 => x.acos()
        1 => x.sqrt()
        else => x.ln()
      },
      even_grid(lowest, 0.0, 100_001).map(exponent => exponent.exp2()),
      target,
    )
  })
}

fn steep_fall(edit rng: Rng, round: Int) -> Bool {
  end = 11.0 + 14.0 * rng.float()
  target = Target.relative(0.1 * rng.float())
  is_prompt("a steep fall up to {end}", time_allowed, () => {
    expect_no_degree(
      x => match round {
        0 => x.erfc()
        1 => (-x * x).exp()
        else => (-12.0 * x).exp()
      },
      even_grid(0.0, end, 1_000_001),
      target,
    )
  })
}
