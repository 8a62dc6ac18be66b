// Finds the lowest-degree polynomial that meets a maximum error over a grid, by Remez exchange, and
// rounds it to fixed point.

pub module

import ./src/fitting
import ./src/fixed_point
import ./src/integer_version
import ./src/ratio { Ratio }
import ./src/refusal
import ./src/samples { ErrorKind, Samples }

pub type Fit = fitting.Fit
pub type Peak = fitting.Peak
pub type RuledOut = fitting.RuledOut
pub type Format = fixed_point.Format
pub type WordBits = fixed_point.WordBits
pub type FractionBits = fixed_point.FractionBits
pub type IntegerVersion = integer_version.IntegerVersion
pub type Refusal = refusal.Refusal
pub type Miss = refusal.Miss

// The largest error allowed. For a polynomial p and a function f, an absolute error is
// p(x) - f(x), and a relative error is that divided by |f(x)|.
pub type Target = absolute(F64) | relative(F64)

// Without a highest degree, a target that's out of reach would keep the search going until the
// polynomial passed through the whole grid. Beyond this one, F64 coefficients seldom have the
// digits that a polynomial needs.
pub const default_max_degree = 40

pub data Approximation { fit: Fit, fixed: IntegerVersion }

// Finds the lowest-degree polynomial that meets the target at every input of the grid, rounds it to
// the format, and measures it again. The grid may be in any order and have repeats, and the
// function is called once for each of its items.
pub fn approximate(
  function: fn(F64) -> F64,
  grid: [F64],
  target: Target,
  format: Format,
  max_degree: Size = default_max_degree,
) -> Approximation fails Refusal {
  (kind, limit) = target.checked()
  samples = Samples.of(function, grid, kind)
  found = fitting.lowest_degree(samples, limit, max_degree)
  fixed = integer_version.rounded(found.coefficients, format, samples, limit)
  Approximation { fit: found, fixed }
}

// Does what `approximate` does, for a caller who needs no integer version.
pub fn fit(
  function: fn(F64) -> F64,
  grid: [F64],
  target: Target,
  max_degree: Size = default_max_degree,
) -> Fit fails Refusal {
  (kind, limit) = target.checked()
  fitting.lowest_degree(Samples.of(function, grid, kind), limit, max_degree)
}

// Returns evenly spaced inputs, of which the first is exactly `first` and the last exactly `last`.
pub fn even_grid(first: F64, last: F64, count: Size) -> List<F64> {
  require count >= 2

  claim result.size == count and identical(result[0], first) and identical(result[count - 1], last)

  // Ends that are very far apart are divided by a power of two, so that no step overflows.
  scale = if ((last - first) * F64(count)).is_finite() { 1.0 } else { F64(1).ldexp(64) }
  span = last / scale - first / scale
  List.filled_by(count, i => {
    if i == 0 { return first }
    if i == count - 1 { return last }
    (first / scale + span * F64(i) / F64(count - 1)) * scale
  })
}

fn Target.checked(self) -> (ErrorKind, Ratio) fails Refusal {
  (kind, limit) = match self {
    :absolute(size) => (ErrorKind.absolute, size)
    :relative(size) => (ErrorKind.relative, size)
  }

  if not limit.is_finite() or limit < 0.0 { fail :bad_target }
  (kind, Ratio.from_float(limit))
}
