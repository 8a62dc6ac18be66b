# minimax
Makes a cheap substitute for a costly function. Give it the function, a grid of inputs and the
largest error that you allow. It finds the lowest-degree polynomial that meets that, by Remez
exchange, rounds it to fixed point, and measures it again.

Add it to your project with `stet add PATH/TO/THIS/FOLDER local/minimax`, and then:

```stet
import local/minimax { Format }

fn main() {
  grid = minimax.even_grid(0.0, 1.0, 4097)
  format = Format(16, 12)  // Words have 16 bits, of which 12 are the fraction.
  found = minimax.approximate(x => x.exp2(), grid, :relative(0.001), format)

  // Rounding adds error, so look at this before you use the integers.
  if not found.fixed.meets_target {
    Console.print("use more bits: the error is {found.fixed.error}")
    return
  }

  Console.print("degree {found.fit.degree}, with an error of {found.fit.error.to_fixed(6)}")
  Console.print("{found.fixed.coefficients}, with an error of {found.fixed.error.to_fixed(6)}")
}
```
```text
degree 3, with an error of 0.000075
[4096, 2850, 926, 320], with an error of 0.000276
```
demo/main.stet makes a sine, and prints its peaks and the evidence against each lower degree.

## The calls
| Call | What it does |
|-|-|
| `approximate(function, grid, target, format)` | Returns `fit` and its integer version, `fixed`. |
| `fit(function, grid, target)` | Returns just the fit. |
| `even_grid(first, last, count)` | Returns evenly spaced inputs. Any other list of inputs will do, in any order. |

A target is `:absolute(e)`, for p(x) - f(x), or `:relative(e)`, for that divided by |f(x)|. An error
that equals it meets it. `approximate` and `fit` also take `max_degree`, which is 40 by default.

| In a fit | What it is |
|-|-|
| `degree`, `coefficients` | The polynomial, with the constant term first. |
| `error`, `worst_input` | The largest error of those very coefficients on the grid, worked out exactly and rounded up, and where it is. |
| `peaks` | The inputs where the error peaks, and the error at each. They alternate in sign and match in size, but for the rounding of the coefficients to F64. |
| `least_error` | No polynomial of this degree does better. |
| `ruled_out` | For each lower degree, inputs at which its errors alternate, and their size, which is too large. |
| `evaluate(x)`, `float_error` | Horner's rule in F64, and its own largest error. The target doesn't apply to this, so look at it before you use `evaluate`. Where large terms cancel, as on a grid far from 0, it can be above even a loose target. |

The integer version has `format`, `coefficients`, `error`, `worst_input`, `meets_target` and
`evaluate(word)`, which returns none on an overflow. `format.encode_input(x)` makes an input word,
and `format.decode_value(word)` reads an output.

Every error is against the F64 that your function returns, and **only at the inputs of the grid**.
To cover all that a device can be given, put all of its inputs in the grid. An ordinary fit on a
million inputs takes a second or two and about 300 MB. The arithmetic is exact, so it takes longer
at a high degree, or if the inputs differ in size by hundreds of powers of ten. Either can make it
tens of seconds, and both together many minutes or more. A lower `max_degree` refuses a hopeless
target sooner.

## The integer arithmetic
Words are signed, and have 2 to 64 bits. `Format(16, 12)` gives everything 12 fraction bits, and
`Format { word_bits: 16, input_fraction_bits: 15, fraction_bits: 12 }` gives the input its own.
Inputs and coefficients are rounded to the nearest word, with a tie going to the even one, and the
measured error includes that. To get the measured results, a device does just this:

```c
int16_t total = 0;
for (int k = degree; k >= 0; k--) {
  int32_t product = (int32_t)total * x + ((int32_t)1 << input_fraction_bits >> 1);
  total = (int16_t)(product >> input_fraction_bits) + coefficients[k];
}
```
It's an overflow if an input, a coefficient, a shifted product or a sum doesn't fit in a word.

## Refusals
A call fails with a `Refusal`, which prints as a sentence.

| Case | Why |
|-|-|
| `bad_target` | The target is negative or isn't finite. |
| `empty_grid`, `input_not_finite`, `value_not_finite` | There's nothing to measure, or an infinity or NaN. |
| `two_values` | The function gave two values for one input, counting 0 and -0 as one. |
| `relative_to_zero` | The function is 0 at an input, and the target is relative. Leave that input out. |
| `needs_higher_degree` | Every degree up to `max_degree` was ruled out. |
| `lost_in_rounding` | The lowest degree's best polynomial misses the target once its coefficients are rounded to the nearest F64s. Other F64s might meet it, and aren't looked for. Loosen the target, or if the grid isn't centered on 0, fit `t => f(middle + t)`. For a relative target, leave out any input where the function is all but 0, as the cosine is at `pi / 2.0`. |
| `coefficient_overflow`, `input_overflow`, `arithmetic_overflow` | The integer version overflows on the grid. Use fewer fraction bits, or a wider word. |

## What's proved and what's tested
The claims are on `fit` and `approximate`, in minimax.stet. They're about your own grid, function
and target, and the floats that you get back, each taken at its exact value. They cover the calls
that return or are refused, for a function that has no side effects. They rely on the arithmetic of
the `big` package, which is proved separately.

**Proved**
- A fit's `error` is the true maximum, rounded up to the next float. No input of the grid does
  worse, and `worst_input` does that badly.
- Each peak is at an input of the grid, in rising order, and has the error that the returned
  coefficients have there, rounded away from 0.
- An integer version's words are the nearest to the fit's coefficients, and nothing overflows on the
  grid. Its `error` is the true maximum of the arithmetic above, rounded up, and `meets_target` says
  exactly whether that's within the target.
- The integer `evaluate` gives just what unlimited integers would, and gives none exactly when the
  input, a shifted product or a sum doesn't fit. `encode_input` and `encode_value` give the nearest
  word, and none exactly when there's none that fits.
- A bad target or grid is refused, and each such refusal is true. `approximate` returns the fit that
  `fit` does, and refuses nothing more than an overflow that's really there.

**Checked on every call,** with a proof that the check is enough. Nothing is proved about the search
itself. If it went wrong, the call would be refused, panic or never end, and not break one of these.
- A fit meets its target at every input of the grid.
- No polynomial of a lower degree meets the target, whatever fractions its coefficients are. Nor
  does one up to `max_degree` after `needs_higher_degree`, or one below the degree that
  `lost_in_rounding` names.
- Each entry of `ruled_out` names degree + 2 inputs of the grid, at which no polynomial of its
  degree meets the target.
- The errors in `ruled_out` and `needs_higher_degree`, and `least_error`, are lower bounds: every
  polynomial of that degree does at least that badly.
- The coefficients are the nearest floats to those of a polynomial whose errors at the peaks
  alternate in sign and match exactly. `least_error` is their size, rounded down.
- `lost_in_rounding` comes from such a polynomial too, whose errors at the peaks are within the
  target. It gives the true error of the nearest floats, or infinity if one of them is infinite.

**Only tested.** tests/exact.tests checks the first three to the last bit, with arithmetic of its
own.
- That the exchange ends with the best polynomial of its degree, so that no error is above the
  peaks, and `lost_in_rounding` is given only when the best one misses. Small grids are compared
  with brute force, and exp and |x| with published errors.
- That an error in `ruled_out` is the very size of the errors that alternate at its inputs.
- `float_error`, and that `worst_input` is the lowest when several inputs tie.
- That a call ends without a panic, a fit's `evaluate`, `decode_value`, the inputs between the ends
  of an `even_grid`, and the order in which the function is called.
- That the search is quick: each exchange takes in one of the worst errors, only near ties need
  exact arithmetic, and test/speed.stet limits the time of two awkward requests.
