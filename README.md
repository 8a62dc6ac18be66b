# minimax
Makes a cheap substitute for a costly function. Give it the function, a grid of inputs and the
largest error that you allow. It finds the lowest-degree polynomial that meets that, by Remez
exchange, rounds it to fixed point, and measures it again.

Add it to your project with `stet add PATH/TO/THIS/FOLDER local/minimax`, and then:

```stet
import local/minimax { Format }

fn main() {
  grid = minimax.even_grid(0.0, 1.0, 4097)
  format = Format(16, 12)  // Words have 16 bits, of which 12 are the fraction.
  found = minimax.approximate(x => x.exp2(), grid, :relative(0.001), format)

  // Rounding adds error, so look at this before you use the integers.
  if not found.fixed.meets_target {
    Console.print("use more bits: the error is {found.fixed.error}")
    return
  }

  Console.print("degree {found.fit.degree}, with an error of {found.fit.error.to_fixed(6)}")
  Console.print("{found.fixed.coefficients}, with an error of {found.fixed.error.to_fixed(6)}")
}
```
```text
degree 3, with an error of 0.000075
[4096, 2850, 926, 320], with an error of 0.000276
```
demo/main.stet makes a sine, and prints its peaks and the evidence against each lower degree.

## The calls
| Call | What it does |
|-|-|
| `approximate(function, grid, target, format)` | Returns `fit` and its integer version, `fixed`. |
| `fit(function, grid, target)` | Returns just the fit. |
| `even_grid(first, last, count)` | Returns evenly spaced inputs. Any other list of inputs will do, in any order. |

A target is `:absolute(e)`, for p(x) - f(x), or `:relative(e)`, for that divided by |f(x)|. An error
that equals it meets it. `approximate` and `fit` also take `max_degree`, which is 40 by default.

| In a fit | What it is |
|-|-|
| `degree`, `coefficients` | The polynomial, with the constant term first. |
| `error`, `worst_input` | The largest error of those very coefficients on the grid, worked out exactly and rounded up, and where it is. |
| `peaks` | The inputs where the error peaks, and the error at each. They alternate in sign and match in size, but for the rounding of the coefficients to F64. |
| `least_error` | No polynomial of this degree does better. |
| `ruled_out` | For each lower degree, inputs at which its errors alternate, and their size, which is too large. |
| `evaluate(x)`, `float_error` | Horner's rule in F64, and its own largest error. The target doesn't apply to this, which matters only near an F64's precision. |

The integer version has `format`, `coefficients`, `error`, `worst_input`, `meets_target` and
`evaluate(word)`, which returns none on an overflow. `format.encode_input(x)` makes an input word,
and `format.decode_value(word)` reads an output.

Every error is against the F64 that your function returns, and **only at the inputs of the grid**.
To cover all that a device can be given, put all of its inputs in the grid. An ordinary fit on a
million inputs takes a second or two and about 300 MB.

## The integer arithmetic
Words are signed, and have 2 to 64 bits. `Format(16, 12)` gives everything 12 fraction bits, and
`Format { word_bits: 16, input_fraction_bits: 15, fraction_bits: 12 }` gives the input its own.
Inputs and coefficients are rounded to the nearest word, with a tie going to the even one, and the
measured error includes that. To get the measured results, a device does just this:

```c
int16_t total = 0;
for (int k = degree; k >= 0; k--) {
  int32_t product = (int32_t)total * x + ((int32_t)1 << input_fraction_bits >> 1);
  total = (int16_t)(product >> input_fraction_bits) + coefficients[k];
}
```
It's an overflow if an input, a coefficient, a shifted product or a sum doesn't fit in a word.

## Refusals
A call fails with a `Refusal`, which prints as a sentence.

| Case | Why |
|-|-|
| `bad_target` | The target is negative or isn't finite. |
| `empty_grid`, `input_not_finite`, `value_not_finite` | There's nothing to measure, or an infinity or NaN. |
| `two_values` | The function gave two values for one input, counting 0 and -0 as one. |
| `relative_to_zero` | The function is 0 at an input, and the target is relative. Leave that input out. |
| `needs_higher_degree` | Every degree up to `max_degree` was ruled out. |
| `lost_in_rounding` | The lowest degree's best polynomial misses the target once its coefficients are rounded to F64. Loosen the target, or if the grid is far from 0, fit `t => f(middle + t)`. |
| `coefficient_overflow`, `input_overflow`, `arithmetic_overflow` | The integer version overflows on the grid. Use fewer fraction bits, or a wider word. |

## What's proved and what's tested
The package turns the grid, the function's values and the coefficients into exact fractions. The
proofs are about those, and about calls that return.

**Proved**
- A fit's error is the true maximum: no input does worse, and `worst_input` does that badly.
- A fit meets its target. Its exact error is checked on every call, and a miss is refused.
- No polynomial of a lower degree meets the target, whatever fractions its coefficients are, and
  `needs_higher_degree` means that none up to `max_degree` does. The evidence against each degree is
  checked on every call, and what's proved is that this check is enough.
- The integer `evaluate` gives just what unlimited integers would, and gives none exactly when the
  input, a shifted product or a sum doesn't fit.
- An integer version is returned only if nothing overflows on the grid. Its error is the true
  maximum of that arithmetic, and `meets_target` says whether that's within the target.

**Only tested**
- Sampling the grid, turning floats into fractions and words, rounding errors back to floats, and
  passing these between the steps.
- That the exchange ends with the best polynomial of its degree. Small grids are compared with brute
  force, and exp and |x| with published errors.
- `peaks`, `least_error`, `float_error`, the numbers in `ruled_out`, and the other refusals.
