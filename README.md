# minimax
Makes a cheap substitute for a costly function. Give it the function, a grid of inputs and the
largest error that you allow. It finds the lowest-degree polynomial that meets that, by Remez
exchange, rounds it to fixed point, and measures it again. If it's the integers that have to meet
your target, ask for a [routine](#routines), which centers, scales and splits the range for you.

Add it to your project with `stet add PATH/TO/THIS/FOLDER local/minimax`, and then:

```stet
import local/minimax { Format }

fn main() {
  grid = minimax.even_grid(0.0, 1.0, 4097)
  format = Format(16, 12)  // Words have 16 bits, of which 12 are the fraction.
  found = minimax.approximate(x => x.exp2(), grid, :relative(0.001), format)

  // Rounding adds error, so look at this before you use the integers.
  if not found.fixed.meets_target {
    Console.print("use more bits: the error is {found.fixed.error}")
    return
  }

  Console.print("degree {found.fit.degree}, with an error of {found.fit.error.to_fixed(6)}")
  Console.print("{found.fixed.coefficients}, with an error of {found.fixed.error.to_fixed(6)}")
}
```
```text
degree 3, with an error of 0.000075
[4096, 2850, 926, 320], with an error of 0.000276
```
demo/main.stet makes a sine, and prints its peaks and the evidence against each lower degree.

## The calls
| Call | What it does |
|-|-|
| `approximate(function, grid, target, format)` | Returns `fit` and its integer version, `fixed`. |
| `fit(function, grid, target)` | Returns just the fit. |
| `routine(function, grid, target, format)` | Returns integer arithmetic, in one or more pieces, that meets the target. |
| `even_grid(first, last, count)` | Returns evenly spaced inputs, which are exactly symmetric if the ends are opposites. Any other list of inputs will do, in any order. |

A target is `:absolute(e)`, for p(x) - f(x), or `:relative(e)`, for that divided by |f(x)|. An error
that equals it meets it. `approximate`, `fit` and `routine` also take `max_degree`, which is 40 by
default, and `routine` then takes `max_pieces`, which is 16, and the [limits](#limits-on-the-output)
`lowest_output` and `highest_output`.

| In a fit | What it is |
|-|-|
| `degree`, `coefficients` | The polynomial, with the constant term first. |
| `error`, `worst_input` | The largest error of those very coefficients on the grid, worked out exactly and rounded up, and where it is. |
| `peaks` | The inputs where the error peaks, and the error at each. They alternate in sign and match in size, but for the rounding of the coefficients to F64. |
| `least_error` | No polynomial of this degree does better. |
| `ruled_out` | For each lower degree, inputs at which its errors alternate, and their size, which is too large. |
| `evaluate(x)`, `float_error` | Horner's rule in F64, and its own largest error. The target doesn't apply to this, so look at it before you use `evaluate`. Where large terms cancel, as on a grid far from 0, it can be above even a loose target. |

The integer version has `format`, `coefficients`, `error`, `worst_input`, `meets_target` and
`evaluate(word)`, which returns none on an overflow. `format.encode_input(x)` makes an input word,
and `format.decode_value(word)` reads an output.

Every error is against the F64 that your function returns, and **only at the inputs of the grid**.
To cover all that a device can be given, put all of its inputs in the grid. An ordinary fit on a
million inputs takes a second or two and about 300 MB, and [Times](#times) says what takes longer.

## The integer version's arithmetic
Words are signed, and have 2 to 64 bits. `Format(16, 12)` gives everything 12 fraction bits, and
`Format { word_bits: 16, input_fraction_bits: 15, fraction_bits: 12 }` gives the input its own.
Inputs and coefficients are rounded to the nearest word, with a tie going to the even one, and the
measured error includes that. To get the measured results, a device does just this:

```c
int16_t total = 0;
for (int k = degree; k >= 0; k--) {
  int32_t product = (int32_t)total * x + ((int32_t)1 << input_fraction_bits >> 1);
  total = (int16_t)(product >> input_fraction_bits) + coefficients[k];
}
```
It's an overflow if an input, a coefficient, a shifted product or a sum doesn't fit in a word.

## Routines
A routine meets your target at every input of the grid, in the very integers that your device
computes. Each input has to be exactly an input word. The format's `fraction_bits` are the output's,
and the package chooses those of every number on the way.

It also gives an output at every word from its lowest input to its highest, between its pieces too.
The one exception is a word whose distance from its piece's middle doesn't fit in a word, which
takes a gap between two pieces of more than a quarter of all the words. The target and the errors
are still about your grid alone, so an output between its inputs can be far off.

```stet
import local/minimax { Format }

// A thermistor's temperature, from a count of a 12-bit ADC.
fn celsius(count: F64) -> F64 {
  1.0 / (1.0 / 298.15 + (count / (4096.0 - count)).ln() / 3950.0) - 273.15
}

fn main() {
  counts = minimax.even_grid(300.0, 3800.0, 3501)
  format = Format { word_bits: 16, input_fraction_bits: 0, fraction_bits: 8 }
  found = minimax.routine(celsius, counts, :absolute(0.5), format, max_degree: 3)
  for piece in found.pieces {
    words = "{piece.first_word} to {piece.last_word}, middle {piece.middle}"
    Console.print("{words}: {piece.coefficients}, shifts {piece.shifts}")
  }

  Console.print("the error is {found.error.to_fixed(3)}, at {found.worst_input}")
}
```
```text
300 to 1174, middle 737: [16210, -12131, 10903, -26893], shifts [0, 10, 10, 11]
1175 to 2049, middle 1612: [18184, -26429], shifts [1, 11]
2050 to 3800, middle 2925: [6114, -11891, -13352, -27667], shifts [2, 9, 12, 11]
the error is 0.478, at 1545
```
The whole grid begins as one piece. A piece's polynomial is in the distance from its middle, and has
the lowest degree that meets the target on its inputs. If there's none up to `max_degree`, or its
integers miss the target or have no room at some word before the next piece, the piece is cut in
two: the inputs below its middle, and the rest. The degree is never raised to make up for rounding,
so a target of less than about one step of the output can take very many pieces.

A routine has `format`, `pieces` in rising order, `output_limits`, `error`, `worst_input` and
`evaluate(word)`.

| In a piece | What it is |
|-|-|
| `first_word`, `last_word` | The words of its lowest and highest inputs. |
| `middle` | The word halfway between them, rounded up. |
| `degree`, `coefficients` | The polynomial in words, with the constant term first. |
| `shifts` | One for each coefficient, as short as leaves room at every word. `shifts[0]` makes the output, and is the only one that can be negative, which moves it left. |
| `error`, `worst_input` | The largest error of the device's outputs on its inputs, worked out exactly and rounded up, and the lowest input that has it. |
| `ruled_out` | The evidence against each lower degree, as in a fit, at your own inputs. |

`evaluate` takes any input word, and does just what this code does. A word between two pieces
belongs to the lower. A word outside the grid's range gives nothing, and so does one whose distance
doesn't fit. Nothing else can overflow, so you can leave out every call of `fits` but the first.
`lowest` and `highest` are the routine's `output_limits`.

```c
#include <stdbool.h>
#include <stdint.h>

typedef int16_t Word;
typedef int32_t Wide;  // Two words.

typedef struct {
  Word first_word, last_word, middle;
  int degree;
  const Word *coefficients;
  const int8_t *shifts;
} Piece;

static bool fits(Wide n) { return n == (Word)n; }

// Rounds n / 2^shift to the nearest, with a tie going up. >> has to keep the sign.
static Wide shifted(Wide n, int shift) {
  if (shift <= 0) return n * ((Wide)1 << -shift);
  return (n >> shift) + ((n >> (shift - 1)) & 1);
}

bool evaluate(const Piece *pieces, int count, Word lowest, Word highest, Word input, Word *output) {
  const Piece *piece = &pieces[count - 1];
  if (input < pieces[0].first_word || input > piece->last_word) return false;
  while (input < piece->first_word) piece--;

  if (!fits((Wide)input - piece->middle)) return false;
  Word distance = input - piece->middle;

  Word total = piece->coefficients[piece->degree];
  for (int k = piece->degree; k > 0; k--) {
    Wide carried = shifted((Wide)total * distance, piece->shifts[k]);
    if (!fits(carried) || !fits(carried + piece->coefficients[k - 1])) return false;
    total = (Word)carried + piece->coefficients[k - 1];
  }

  Wide result = shifted(total, piece->shifts[0]);
  if (!fits(result)) return false;
  if (result < lowest) result = lowest;
  if (result > highest) result = highest;
  *output = (Word)result;
  return true;
}
```
For the count 1500 in the example, the device works like this:
1. The last piece that begins at or below 1500 is the second, so the distance is 1500 - 1612 = -112.
2. The total begins as -26429. Times -112 that's 2960048, which a shift of 11 rounds to 1445.
3. Adding 18184 makes 19629, which a shift of 1 rounds to 9815.
4. No limits were given, so they're -32768 and 32767, and 9815 is the output.
5. That stands for 9815 / 256 = 38.34 degrees, where the function gives 37.88.

### Limits on the output
An output can stray a few steps beyond the values that make sense. To stop that, give `routine` a
`lowest_output`, a `highest_output` or both. Each is an output word, and is itself allowed. One that
you leave out is that end of the word's range.

```stet
import local/minimax { Format }

fn logistic(x: F64) -> F64 { 1.0 / (1.0 + (-x).exp()) }

fn main() {
  grid = minimax.even_grid(-8.0, 2047.0 / 256.0, 4096)
  format = Format { word_bits: 16, input_fraction_bits: 8, fraction_bits: 14 }

  // The word 16384 stands for a probability of 1.
  found = minimax.routine(
    logistic,
    grid,
    :absolute(0.002),
    format,
    lowest_output: 0,
    highest_output: 16384,
  )
  Console.print("held from {found.output_limits.lowest} to {found.output_limits.highest}")
  Console.print("{[-2048, 0, 2047].filter_map(word => found.evaluate(word))}")
}
```
```text
held from 0 to 16384
[0, 8175, 16384]
```
With no limits, those outputs are -12, 8175 and 16395. The device holds its output as its very last
step, at words on the grid and between its inputs.

The limits change no cut, middle, degree, coefficient or shift. The `error` and `worst_input` of the
routine, and of each piece, are those of the held outputs, which still meet your target. So if the
function is further beyond a limit than the target allows, the call is refused. If you want a curve
that's cut off at a limit, cut the function off too, as in `x => max(f(x), 0.0)`.

## Refusals
A call fails with a `Refusal`, which prints as a sentence.

| Case | Why |
|-|-|
| `bad_target` | The target is negative or isn't finite. |
| `limit_overflow`, `limits_crossed` | A routine's lowest or highest output doesn't fit in a word, or the lowest is above the highest. |
| `empty_grid`, `input_not_finite`, `value_not_finite` | There's nothing to measure, or an infinity or NaN. |
| `two_values` | The function gave two values for one input, counting 0 and -0 as one. |
| `relative_to_zero` | The function is 0 at an input, and the target is relative. Leave that input out. |
| `needs_higher_degree` | Every degree up to `max_degree` was ruled out for a fit. |
| `lost_in_rounding` | The lowest degree's best polynomial misses the target once its coefficients are rounded to the nearest F64s. Other F64s might meet it, and aren't looked for. Loosen the target, or if the grid isn't centered on 0, fit `t => f(middle + t)`. For a relative target, leave out any input where the function is all but 0, as the cosine is at `pi / 2.0`. |
| `coefficient_overflow`, `input_overflow`, `arithmetic_overflow` | The integer version overflows on the grid. Use fewer fraction bits, or a wider word. Of these, a routine gives only `input_overflow`. |
| `input_not_a_word` | A routine's input isn't exactly an input word. Round it to one, or give the input more fraction bits. |
| `output_too_coarse`, `output_overflow` | No output word is within the target at this input, the lowest such, so no cutting can help. Give the output more fraction bits for the first, and fewer or a wider word for the second, or loosen the target. |
| `limits_miss_target` | No output word between your limits is within the target at this input, the lowest such. Widen the limits, loosen the target, or keep the function between them. |
| `needs_more_pieces` | A routine needs more than `max_pieces`. Allow more, or loosen the target. |

## Times
These were measured in a `stet build`, on one core. A grid of powers is evenly spaced in its
exponent, and ends at 1. Targets are absolute unless they say otherwise.

| Call | Ends with | Time |
|-|-|-|
| A routine for a square root or a narrow bell, on all 65,536 words of 16 bits | 10 or 13 pieces | 0.5 s |
| A routine for exp(-x * x), on a million inputs from -2048 to 2048, to 0.001 | 16 pieces | 4 s |
| A tent that's 0.002 wide, on a million inputs from -1 to 1, to 0.01 | `needs_higher_degree` | 0.3 s |
| asin on 100,001 powers from 2^-126, to 0.001 | `needs_higher_degree` | 1 s |
| erfc on a million inputs from 0 to 10, to a relative 0.01 | `needs_higher_degree` | 1 s |
| The same from 0 to 9 | `lost_in_rounding`, at degree 39 | 10 s |
| atan on 500,000 powers from 2^-126 and their opposites, to a relative 1e-13 | Degree 31 | 9 s |

Three things are still slow.
- **A high degree that's enough, on inputs that span hundreds of powers of ten.** Its error is
  worked out exactly at every input. A square root on powers from 2^-1000, to 0.0036, needs degree
  39. That takes 26 s on 100,001 inputs, and 160 s on a million.
- **A `max_degree` far above the default.** To rule out every degree for |x| on 2,001 inputs takes
  7 s up to 100, and 230 s up to 200.
- **Noise, if you allow a routine thousands of pieces.** On all 65,536 words, 1,512 pieces took
  37 s. A lower `max_degree` is much quicker.

## What's proved and what's tested
The main claims are on `fit`, `approximate` and `routine`, in minimax.stet. They cover the calls that
return or are refused, for a function that has no side effects. They rely on the arithmetic of the
`big` package, which is proved separately. In all that follows:
- An error is measured only at the inputs of your grid. Between them it can be much larger.
- A polynomial is worked out exactly, with each float at its exact value. So a fit that meets the
  target can still miss it in `evaluate`, which rounds. And a degree that's ruled out might have
  served a device that rounds or holds its output.

**Proved**
- A fit's `error` is the true maximum, rounded up to the next float. No input of the grid does
  worse, and `worst_input` does that badly.
- Each peak is at an input of the grid, in rising order, and has the error that the returned
  coefficients have there, rounded away from 0.
- An integer version's words are the nearest to the fit's coefficients, and nothing overflows on the
  grid. Its `error` is the true maximum of its `evaluate`, rounded up. That may miss the target, and
  `meets_target` says exactly whether it's met.
- An integer version's `evaluate` gives just what unlimited integers would, and gives none exactly
  when the input, a shifted product or a sum doesn't fit.
- `encode_input` and `encode_value` round to the nearest word. They give none exactly when the
  number isn't finite, or is out of a word's range once it's rounded.
- An `even_grid` has exactly the ends that you gave. If they're finite and opposite, the middle of
  an odd count is 0, and each input that isn't NaN is exactly the opposite of its mirror.
- A bad target or grid is refused, and each such refusal is true.
- `approximate` returns the same fit as `fit`. It refuses only what `fit` refuses, or an overflow
  that's really there.
- A routine's `error` is the true maximum of the device's arithmetic on the grid, rounded up, and
  `worst_input` is the lowest input that has it. The same holds for each piece on its own inputs.
- A routine's pieces rise, there are at most `max_pieces`, and the device finds for each input of
  the grid the piece that it belongs to.
- A routine's `evaluate` gives just what unlimited integers would, held between its limits. It gives
  none exactly when the word is below the first piece or above the last, or its distance from its
  piece's middle doesn't fit in a word. That nothing else overflows rests on a check, below.
- A routine carries the limits that you gave, or the end of the word's range for one that you left
  out, and `evaluate` never gives an output outside them, at any input word. With no limits, holding
  changes no output.
- A routine's refusal of a target, its limits, a grid or an input is true. If it says that no output
  word meets the target at an input, or none between your limits, it names the lowest such input.
- A routine asks for more pieces only if every input is a word, and at each of them some output word
  between your limits meets the target. That cutting at the middles really needs more pieces is only
  tested. Cuts in other places might need fewer.

**Checked on every call,** with a proof that the check is enough. Nothing is proved about the search
itself. If it went wrong, the call might be refused, panic or never end, but these would still hold.
- A fit meets its target at every input of the grid.
- No polynomial of a lower degree than a fit's meets the target, whatever fractions its coefficients
  are. Nor does one up to `max_degree` after `needs_higher_degree`, or one below the degree that
  `lost_in_rounding` names.
- Each entry of `ruled_out` names degree + 2 inputs of the grid, at which no polynomial of its
  degree meets the target.
- The errors in `ruled_out` and `needs_higher_degree`, and `least_error`, are lower bounds: every
  polynomial of that degree does at least that badly.
- A fit's coefficients are the nearest floats to those of a polynomial whose errors at the peaks
  alternate in sign and match exactly. `least_error` is their size, rounded down.
- `lost_in_rounding` comes from such a polynomial too, whose errors at the peaks are within the
  target. It gives the true error of the nearest floats, or infinity if one of them is infinite.
- Every input of a routine's grid is exactly a word, from which the device gets to a held output
  that meets the target.
- No number overflows at any word of a routine's range whose distance fits, on the grid or off it,
  in words of any width.
- No polynomial of a lower degree meets the target on a piece's inputs, and each entry of its
  `ruled_out` shows that at degree + 2 of them.

**Only tested.** tests/exact/ checks the first three to the last bit, with arithmetic of its own.
- That the exchange ends with the best polynomial of its degree, so that no error is above the
  peaks, and `lost_in_rounding` is given only when the best one misses. Small grids are compared
  with brute force, and exp and |x| with published errors.
- That an error in `ruled_out` is the very size of the errors that alternate at its inputs.
- `float_error`, and that `worst_input` is the lowest when several inputs tie, in a fit or an
  integer version.
- Where a routine's middles and cuts are, that no other piece is cut, and that a single input always
  serves. Small grids are compared with brute force.
- That the check for overflow asks for no needless room on a grid that has every word of its range,
  or in a piece of up to a million words. In any other piece it may, if a number stays within its
  roundings of a word's end.
- That a piece's coefficients are the nearest to its best polynomial's, that its shifts are as short
  as leaves room, and that moving the grid changes only the positions.
- That your limits change no cut, middle, degree, coefficient or shift, and the order of a routine's
  refusals.
- That the C gives what `evaluate` does. test/device.stet compiles an integer version's for words
  of 16 bits, and a routine's for 8, 16, 32 and 64.
- That a call ends without a panic, a fit's `evaluate`, `decode_value`, that the inputs between
  the finite ends of an `even_grid` are finite and evenly spaced, and the order in which the
  function is called.
- That the search is quick: on a small grid each exchange takes in one of the worst errors, only
  near ties need exact arithmetic, and the scripts in test/ limit the time of awkward fits and
  routines, among them narrow bumps, grids of powers and steep falls.
