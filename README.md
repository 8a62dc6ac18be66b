# minimax
This Stet package makes a cheap substitute for a costly function, for a small device or a fast inner
loop. You give it the function, a grid of inputs and the largest error that you allow. It finds the
lowest-degree polynomial that meets that target, by Remez exchange, and can turn it into integers.

## Which call to choose
| If you want | Call |
|-|-|
| Integer arithmetic that's sure to meet your target, in one or more pieces | `routine(function, grid, target, format)` |
| One polynomial with F64 coefficients | `fit(function, grid, target)` |
| That fit, and also its coefficients rounded to one fixed-point format | `approximate(function, grid, target, format)` |

- A **grid** is any list of inputs, in any order. `even_grid(first, last, count)` makes an evenly
  spaced one. Every error is against the F64 that your function returns, and **only at the inputs of
  the grid**, so put in all that your device can be given.
- A **target** is `:absolute(e)`, for p(x) - f(x), or `:relative(e)`, for that divided by |f(x)|. An
  error that equals it meets it.
- A **format** describes signed words of 2 to 64 bits. `Format(16, 12)` has 16 bits, of which 12 are
  the fraction, and the second example gives the input fraction bits of its own.
  `format.encode_input(x)` makes an input word, and `format.decode_value(word)` reads an output.
- Each of the three calls also takes `max_degree`, which is 40 by default.

## A fit and its integer version
In your own project, which `stet new . tool empty` can make, add the package with
`stet add PATH/TO/THIS/FOLDER local/minimax`. Then save this as src/main.stet, and run `stet run`.

```stet
import local/minimax { Format }

fn main() {
  grid = minimax.even_grid(0.0, 1.0, 4097)
  format = Format(16, 12)  // Words have 16 bits, of which 12 are the fraction.
  found = minimax.approximate(x => x.exp2(), grid, :relative(0.001), format)

  // Rounding adds error, so look at this before you use the integers.
  if not found.fixed.meets_target {
    Console.print("use more bits: the error is {found.fixed.error}")
    return
  }

  Console.print("degree {found.fit.degree}, with an error of {found.fit.error.to_fixed(6)}")
  Console.print("{found.fixed.coefficients}, with an error of {found.fixed.error.to_fixed(6)}")
}
```
```text
degree 3, with an error of 0.000075
[4096, 2850, 926, 320], with an error of 0.000276
```
demo/main.stet makes a sine, and prints its peaks and the evidence against each lower degree.

| In a fit | What it is |
|-|-|
| `degree`, `coefficients` | The polynomial, with the constant term first. |
| `error`, `worst_input` | The largest error of those very coefficients, worked out exactly and rounded up, and where it is. |
| `peaks` | The inputs where the error peaks, and the error at each. They alternate in sign and match in size, but for the rounding of the coefficients to F64. |
| `least_error` | No polynomial of this degree does better. |
| `ruled_out` | For each lower degree, inputs at which its errors alternate, and their size, which is too large. |
| `evaluate(x)`, `float_error` | Horner's rule in F64, and its own largest error. |

The integer version has `format`, `coefficients`, `error`, `worst_input`, `meets_target` and
`evaluate(word)`. Inputs and coefficients are rounded to the nearest word, with a tie going to the
even one, and its error includes that. To get the measured results, a device does just this:

```c
int16_t total = 0;
for (int k = degree; k >= 0; k--) {
  int32_t product = (int32_t)total * x + ((int32_t)1 << input_fraction_bits >> 1);
  total = (int16_t)(product >> input_fraction_bits) + coefficients[k];
}
```
It's an overflow if an input, a coefficient, a shifted product or a sum doesn't fit in a word. One
on the grid is refused, and off the grid `evaluate` returns none.

## Routines
A routine meets your target in the very integers that your device computes. Each input of its grid
has to be exactly an input word. The format's `fraction_bits` are the output's, and the package
chooses those of every number on the way.

```stet
import local/minimax { Format }

// A thermistor's temperature, from a count of a 12-bit ADC.
fn celsius(count: F64) -> F64 {
  1.0 / (1.0 / 298.15 + (count / (4096.0 - count)).ln() / 3950.0) - 273.15
}

fn main() {
  counts = minimax.even_grid(300.0, 3800.0, 3501)
  format = Format { word_bits: 16, input_fraction_bits: 0, fraction_bits: 8 }
  found = minimax.routine(celsius, counts, :absolute(0.5), format, max_degree: 3)
  for piece in found.pieces {
    words = "{piece.first_word} to {piece.last_word}, middle {piece.middle}"
    Console.print("{words}: {piece.coefficients}, shifts {piece.shifts}")
  }

  Console.print("the error is {found.error.to_fixed(3)}, at {found.worst_input}")
}
```
```text
300 to 1174, middle 737: [16210, -12131, 10903, -26893], shifts [0, 10, 10, 11]
1175 to 2049, middle 1612: [18184, -26429], shifts [1, 11]
2050 to 3800, middle 2925: [6114, -11891, -13352, -27667], shifts [2, 9, 12, 11]
the error is 0.478, at 1545
```
The whole grid begins as one piece. A piece's polynomial is in the distance from its middle, and has
the lowest degree that meets the target on its inputs. If there's none up to `max_degree`, or its
integers miss the target or have no room at some word before the next piece, the piece is cut in
two: the inputs below its middle, and the rest. There may be up to `max_pieces`, which is 16 by
default.

An output can stray a few steps beyond the values that make sense. To stop that, pass a
`lowest_output`, a `highest_output` or both. Each of these **limits** is an output word that's
itself allowed, and one that you leave out is that end of the word's range. The device holds its
output between them as its last step. They change no cut, middle, degree, coefficient or shift, but
the errors that you're told are those of the held outputs.

A routine has `format`, `pieces` in rising order, `output_limits`, `error`, `worst_input` and
`evaluate(word)`.

| In a piece | What it is |
|-|-|
| `first_word`, `last_word`, `middle` | The words of its lowest and highest inputs, and the one halfway between them, rounded up. |
| `degree`, `coefficients` | The polynomial in words, with the constant term first. |
| `shifts` | One for each coefficient, as short as leaves room at every word. `shifts[0]` makes the output, and is the only one that can be negative, which moves it left. |
| `error`, `worst_input`, `ruled_out` | The same as in a fit, for the device's outputs on the piece's own inputs. |

`evaluate` does just what the C below does. A word between two pieces belongs to the lower. It gives
nothing for a word outside the grid's range, or one whose distance from its piece's middle doesn't
fit, which takes a gap of more than a quarter of all the words. Nothing else can overflow, so you
can leave out every call of `fits` but the first. `lowest` and `highest` are its `output_limits`.

```c
#include <stdbool.h>
#include <stdint.h>

typedef int16_t Word;
typedef int32_t Wide;  // Two words.

typedef struct {
  Word first_word, last_word, middle;
  int degree;
  const Word *coefficients;
  const int8_t *shifts;
} Piece;

static bool fits(Wide n) { return n == (Word)n; }

// Rounds n / 2^shift to the nearest, with a tie going up. >> has to keep the sign.
static Wide shifted(Wide n, int shift) {
  if (shift <= 0) return n * ((Wide)1 << -shift);
  return (n >> shift) + ((n >> (shift - 1)) & 1);
}

bool evaluate(const Piece *pieces, int count, Word lowest, Word highest, Word input, Word *output) {
  const Piece *piece = &pieces[count - 1];
  if (input < pieces[0].first_word || input > piece->last_word) return false;
  while (input < piece->first_word) piece--;

  if (!fits((Wide)input - piece->middle)) return false;
  Word distance = input - piece->middle;

  Word total = piece->coefficients[piece->degree];
  for (int k = piece->degree; k > 0; k--) {
    Wide carried = shifted((Wide)total * distance, piece->shifts[k]);
    if (!fits(carried) || !fits(carried + piece->coefficients[k - 1])) return false;
    total = (Word)carried + piece->coefficients[k - 1];
  }

  Wide result = shifted(total, piece->shifts[0]);
  if (!fits(result)) return false;
  if (result < lowest) result = lowest;
  if (result > highest) result = highest;
  *output = (Word)result;
  return true;
}
```

## Refusals
A call fails with a `Refusal`, which prints as a sentence.

| Case | Why |
|-|-|
| `bad_target` | The target is negative or isn't finite. |
| `limit_overflow`, `limits_crossed` | A routine's lowest or highest output doesn't fit in a word, or the lowest is above the highest. |
| `empty_grid`, `input_not_finite`, `value_not_finite` | There's nothing to measure, or an infinity or NaN. |
| `two_values` | The function gave two values for one input, counting 0 and -0 as one. |
| `relative_to_zero` | The function is 0 at the input that's named, and the target is relative. Leave that input out. |
| `needs_higher_degree` | Every degree up to `max_degree` was ruled out for a fit. |
| `lost_in_rounding` | The lowest degree's best polynomial misses the target once its coefficients are rounded to the nearest F64s. Other F64s might meet it, and aren't looked for. Loosen the target, or if the grid isn't centered on 0, fit `t => f(middle + t)`. For a relative target, leave out any input where the function is all but 0, as the cosine is at `pi / 2.0`. |
| `coefficient_overflow`, `input_overflow`, `arithmetic_overflow` | The integer version overflows on the grid. Use fewer fraction bits, or a wider word. Of these, a routine gives only `input_overflow`. |
| `input_not_a_word` | A routine's input isn't exactly an input word. Round it to one, or give the input more fraction bits. |
| `output_too_coarse`, `output_overflow` | No output word is within the target at this input, the lowest such, so no cutting can help. Give the output more fraction bits for the first, and fewer or a wider word for the second, or loosen the target. |
| `limits_miss_target` | No output word between your limits is within the target at this input, the lowest such. Widen the limits, loosen the target, or keep the function between them. |
| `needs_more_pieces` | A routine needs more than `max_pieces`. Allow more, or loosen the target. |

## What to watch for
- **A fit's `evaluate` and an integer version can each miss the target,** and are still returned. So
  look at `float_error` or `meets_target` first. Both suffer where large terms cancel, as on a grid
  far from 0.
- **A routine can be far off between the inputs of a sparse grid.** On every 250th count, the
  thermistor above can have an `error` of 0.05 degrees and be off by 5 between them.
- **Limits don't cut a curve off, or save a cut.** If the function is further beyond a limit than
  the target allows, the call is refused. Cut the function off too, as in `x => max(f(x), 0.0)`,
  though the corner takes more pieces.
- **A degree is judged before the device rounds or holds its output.** So one that's ruled out might
  have served the device, and a degree is never raised to make up for rounding. A target of less
  than about one step of the output can take very many pieces.
- **A looser target can take more pieces,** since its lower degree may leave no room for rounding.
  And where a function nears the end of the output's range, one fraction bit fewer can take far
  fewer pieces.
- **The error in `needs_higher_degree` is only a lower bound.** The best that's possible may be far
  larger, so it isn't the target to try next.

### What's still slow
An ordinary fit or routine on a million inputs takes a few seconds and 200 to 650 MB. Three kinds of
call take much longer. These times are for a `stet build`, on one core.
- **A high degree is slow on inputs that span hundreds of powers of ten,** if it's enough. A square
  root on inputs from 2^-1000 to 1 that are evenly spaced in their exponent needs degree 39 for a
  target of 0.0036. That takes 26 s on 100,001 inputs, and 160 s on a million.
- **A `max_degree` far above the default is slow.** To rule out every degree for |x| on 2,001 inputs
  takes 7 s up to 100, and 230 s up to 200.
- **Noise is slow if you allow a routine thousands of pieces.** On all 65,536 words of 16 bits,
  1,512 pieces took 37 s. A lower `max_degree` is much quicker.

## What's proved and what's tested
The main claims are on the four calls in minimax.stet. They cover calls that return or are refused,
for a function that has no side effects, and they take each float at its exact value. They rely on
the `big` package, which is proved separately.

**These are proved.**
- The `error` of a fit, an integer version, a routine or a piece is the true maximum on its inputs,
  rounded up, and `worst_input` does that badly. Each peak has the error that it says, rounded away
  from 0, and `meets_target` is true exactly when the target is met.
- An integer version is the nearest words to the coefficients that `fit` gives, and never overflows
  on the grid. `encode_input` and `encode_value` give the nearest word, or none if it doesn't fit.
- The `evaluate` of an integer version or a routine gives just what unlimited integers would, and
  gives none just where this page says, which for a routine rests on a check below. A routine's
  output is held between your limits at every word, and with no limits it's never changed.
- A routine has at most `max_pieces`, they rise, and the device finds the right one for each input.
- A refusal of a target, a grid, limits, an input or an overflow is true. One that says that no
  output will do names the lowest such input. More pieces are asked for only if every input is a
  word that some output between your limits would serve.
- An `even_grid` has exactly your ends. If they're finite and opposite, the middle of an odd count
  is 0, and each input that isn't NaN is exactly the opposite of its mirror.

**These are checked on every call,** with a proof that the check is enough. Nothing is proved about
the search itself. If it went wrong, a call might be refused, panic or never end, but these would
still hold.
- A fit or a routine meets its target at every input of the grid.
- No number in a routine overflows at any word of its range whose distance fits.
- No polynomial of a degree that was passed over meets the target, for a fit, a piece or a refusal.
  The inputs in `ruled_out` are enough to show that. Its errors, `least_error` and the error in
  `needs_higher_degree` are true lower bounds.
- A fit's coefficients are the nearest floats to those of a polynomial whose errors at the peaks
  alternate and match exactly. `lost_in_rounding` gives the true error of such floats, or infinity
  if one of them is infinite.

**These are only tested.** tests/exact compares small cases with brute force in exact fractions.
- The search ends with the best polynomial of its degree, and an error in `ruled_out` is the very
  size of the errors that alternate there.
- A routine's middles, cuts, coefficients and shifts are as this page and NOTES.md say, and limits
  change none of them. So `needs_more_pieces` is right for cuts at the middles, though cuts in other
  places might need fewer.
- A fit's `evaluate` and `float_error` are right, and so is `decode_value`. Among tied inputs, a fit
  or an integer version names the lowest, which for a routine or a piece is proved.
- An `even_grid` between finite ends is finite and evenly spaced.
- The C on this page gives what `evaluate` does. test/device.stet compiles an integer version's for
  words of 16 bits, and a routine's for 8, 16, 32 and 64.
- Calls end without a panic, in the times that the scripts in test/ allow, and follow the other
  rules in NOTES.md, such as the order of a routine's refusals.
