# Reviews
Since these reviews, the narrow bump, the second review's bugs 1 and 2, and gap 10 have been fixed.
The owner has kept the refusal in gap 3, and left the other gaps as they are. Bug 3 is still open.

## 2027-01-07, at 2e1fd82
One bug, which is about time. I found no wrong answer and no panic.

### Bug: a function that's flat but for one narrow bump takes minutes
```stet
grid = minimax.even_grid(-2048.0, 2048.0, 1_048_577)
format = Format { word_bits: 32, input_fraction_bits: 8, fraction_bits: 30 }
minimax.routine(x => (-x * x).exp(), grid, :absolute(0.001), format, max_pieces: 32)
```
**What it should do:** take seconds. With `1e-9 * (x * 1e9).sin()` added to the function, the same
call takes 7 s, and gives 16 pieces of the same degrees.

**What it did:** took 149 s.

The same happens in these calls. All were timed one at a time, in a `stet build`.

| Call | Time | With that 1e-9 added | What README.md says |
|-|-|-|-|
| `fit` of `x => max(0.0, 1.0 - 1000.0 * (x - 0.3).abs())` on `even_grid(-1.0, 1.0, 1_000_001)`, absolute 0.01, which ends in `needs_higher_degree` | 209 s | 17 s | A high degree alone makes it "tens of seconds". Noise on this grid is refused in 4 s. |
| `routine` of `x => (-((x - 1000.0) / 10.0).powi(2)).exp()` on all 65,536 words of the format 16, 0, 14, absolute 0.001, which gives 13 pieces | 20 s | 4 s | "Usually under a second, and several for noise". |

### For the owner to decide
README.md or NOTES.md names each of these gaps, but they could hurt a user. A format is written as
word bits, input fraction bits, output fraction bits, and targets are absolute.
1. **A fit's `evaluate` can miss the target, with no flag.** sin(pi * x) on 1,001 inputs from 2000
   to 2001, with a target of 0.02, has an `error` of 0.012, but `evaluate` is off by 0.056. Only
   `float_error` shows it.
2. **A routine can be far off between the inputs of a sparse grid.** The README's thermistor on
   every 250th count from 300, with a target of 0.1 and a `max_degree` of 3, has an `error` of 0.053.
   At the count 1049, just below a cut, `evaluate` is off by 5.2 degrees.
3. **Limits can't cut a curve off** (the open question in NOTES.md), and the advice to cut the
   function off is costly. max(x - 1000, 0) on all the words of 16, 0, 0, with a target of 0, takes
   14 pieces, where one line and a lowest of 0 would be exact.
4. **Limits don't save a cut.** sin(pi * x) on all the words of 16, 15, 15, with a target of 0.0001
   and limits of -32767 and 32767, needs 18 pieces, which is more than the default allows. With 14
   output fraction bits it needs 4, but `needs_more_pieces` doesn't suggest fewer bits.
5. **A degree is judged before the device rounds.** floor(x / 4 + 0.5) on all the words of 16, 0, 0,
   with a target of 0, gets `needs_more_pieces`, though one line and its rounding shift are exact.
6. **`lost_in_rounding` can be a near miss.** exp on 1,001 inputs from 0 to 1, with a target of
   4e-16, is refused with an error of 4.07e-16. No other floats and no higher degree are tried.
7. **An integer version that's useless is still returned.** The thermistor on the counts 300 to 3800,
   in 32, 0, 16 with a target of 0.1, is off by 5,054 degrees, with `meets_target` false.
8. **Noise in many pieces is slower than the README's "minute or two".** Uniform noise from 0 to 1 on
   all the words of 16, 0, 14, with a target of 0.45 and a `max_pieces` of 65,536, took 217 s on a
   busy machine.

### What I tried
- 150,000 random calls of `fit`, `approximate` and `routine`, on up to 40 inputs, through a program
  that imports the package. Each was compared with a model in Python's fractions that has its own
  exchange: the kind of refusal, coefficients, errors, evidence, cuts, shifts and held outputs on
  and off the grid. None differed. They had words of 2 to 64 bits, inputs at the ends of a word,
  shuffled and repeated grids, ties, targets of 0, subnormal and huge numbers, and output limits.
- About 100 larger calls, of up to a million inputs, for time: sigmoids, bells, steps, corners,
  staircases, noise, exact polynomials and grids spaced by powers.
- The README's three programs print what it shows, and its C for an integer version gives the
  reported error in four 16-bit formats.

## 2027-01-07, again, at 1a5b789
Three more bugs, all about time. I found no wrong answer and no panic. The code hasn't changed since
the review above, so its bug is still open.

README.md says that a fit on a million inputs takes "tens of seconds" at a high degree, and minutes
only if its inputs also differ in size by hundreds of powers of ten. None of these calls has such
inputs. Each was timed in a `stet build`, with a core to itself.

### Bug 1: a grid that's spaced by powers, over an F32's range, takes up to a quarter of an hour
This is how one would sample the F32s from 0 to 1. They span 38 powers of ten.
```stet
grid = List.filled_by(100_001, i => (-126.0 * F64(i) / 100_000.0).exp2())
minimax.fit(x => x.asin(), grid, :absolute(0.001))
```
**What it should do:** give `needs_higher_degree` in seconds. The inputs from 0.1 up get that refusal
in 1.3 s, and it then holds for the whole grid. An even grid of a million gets it in 3 s.

**What it did:** took 107 s, and 922 s with 1,000,001 inputs over the same range.

A fit that succeeds is slow too. atan, with a relative target of 1e-13, on 500,000 such inputs and
their negatives, takes 124 s. On a million even inputs from -1 to 1 it takes 4 s. Both have degree 31.

### Bug 2: a relative target on a function that falls steeply takes minutes
```stet
minimax.fit(x => x.erfc(), minimax.even_grid(0.0, 10.0, 1_000_001), :relative(0.01))
```
**What it should do:** give `needs_higher_degree` in seconds. Every 100th input of that grid gets
that refusal in 4 s, and it then holds for the whole grid.

**What it did:** took 121 s. From 0 to 9, it took 145 s to give `lost_in_rounding`.

### Bug 3: raising `max_degree` takes minutes, even on a small grid
Raising it is the natural reply to `needs_higher_degree`.
```stet
minimax.fit(x => x.abs(), minimax.even_grid(-1.0, 1.0, 2001), :absolute(0.001), max_degree: 200)
```
**What it should do:** end in tens of seconds at most, which README.md gives for a high degree on 500
times as many inputs. It names no degree at which that stops being so.

**What it did:** took 366 s to give `needs_higher_degree`. A `max_degree` of 100 takes 14 s.

### For the owner to decide
These go on from the list above, and are written the same way.

9. **A looser target can be refused where a tighter one is served.** sin(pi * x / 2) on all 16,385
   words from 0 to 1 of 16, 14, 14 is one piece with a target of 0.0001, and three with 0.00015. So
   with a `max_pieces` of 1, the looser target is refused, with the advice to "loosen the target".
   NOTES.md's rule that a degree is never raised allows this.
10. **A routine can give nothing between the inputs of an ordinary grid.** sin on
    `even_grid(0.0, 4.0, 33)` in 16, 12, 14, with a target of 0.0002, has an `error` of 0.00008. But
    `evaluate` gives none at 62 words from 6403 to 6467, around the crest, though the output could
    go up to 2. With 257 inputs and 15 output fraction bits, it's 53 words. The routine gives no
    sign that it has such words.
11. **The error in `needs_higher_degree` can be far below the best that's possible.** It's only a
    lower bound, but it reads like the target to try next. exp on 20,001 inputs from -87 to 88, with
    a relative target of 0.001, is told "at least 0.00114", where the best is above 0.9998. sqrt on
    10,001 inputs from 0 to 1, with a target of 1e-6, is told 0.0002, where it's about 0.0035.

### What I tried
- 1,500 random fits and 1,500 random routines, on grids of up to about 1,500 inputs, where the review
  above checked answers on up to 40. They had absolute and relative targets, and even, random and
  clustered grids. The 1,984 that weren't refused were checked in Python's fractions. Each fit was
  the rounded best polynomial of its degree, with true errors and evidence. Each routine met its
  target with no overflow, and only its positions changed when its grid was moved.
- Those 1,500 routines again at e63e54d, before there were limits. No answer or refusal differed.
- About 100 calls for time: relative targets, values that span hundreds of powers of ten, grids of
  F32s, outliers, a raised `max_degree`, integer tables with a target of 0, and activation functions.
- A routine on 16,777,216 inputs, as from a 24-bit ADC, which took 14 s and 6 GB.
- `stet run` and `stet release` of a program that imports the package. Both work.
