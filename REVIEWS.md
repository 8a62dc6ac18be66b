# Reviews

## 2027-01-07, at 2e1fd82
One bug, which is about time. I found no wrong answer and no panic.

### Bug: a function that's flat but for one narrow bump takes minutes
```stet
grid = minimax.even_grid(-2048.0, 2048.0, 1_048_577)
format = Format { word_bits: 32, input_fraction_bits: 8, fraction_bits: 30 }
minimax.routine(x => (-x * x).exp(), grid, :absolute(0.001), format, max_pieces: 32)
```
**What it should do:** take seconds. With `1e-9 * (x * 1e9).sin()` added to the function, the same
call takes 7 s, and gives 16 pieces of the same degrees.

**What it did:** took 149 s.

The same happens in these calls. All were timed one at a time, in a `stet build`.

| Call | Time | With that 1e-9 added | What README.md says |
|-|-|-|-|
| `fit` of `x => max(0.0, 1.0 - 1000.0 * (x - 0.3).abs())` on `even_grid(-1.0, 1.0, 1_000_001)`, absolute 0.01, which ends in `needs_higher_degree` | 209 s | 17 s | A high degree alone makes it "tens of seconds". Noise on this grid is refused in 4 s. |
| `routine` of `x => (-((x - 1000.0) / 10.0).powi(2)).exp()` on all 65,536 words of the format 16, 0, 14, absolute 0.001, which gives 13 pieces | 20 s | 4 s | "Usually under a second, and several for noise". |

### For the owner to decide
README.md or NOTES.md names each of these gaps, but they could hurt a user. A format is written as
word bits, input fraction bits, output fraction bits, and targets are absolute.
1. **A fit's `evaluate` can miss the target, with no flag.** sin(pi * x) on 1,001 inputs from 2000
   to 2001, with a target of 0.02, has an `error` of 0.012, but `evaluate` is off by 0.056. Only
   `float_error` shows it.
2. **A routine can be far off between the inputs of a sparse grid.** The README's thermistor on
   every 250th count from 300, with a target of 0.1 and a `max_degree` of 3, has an `error` of 0.053.
   At the count 1049, just below a cut, `evaluate` is off by 5.2 degrees.
3. **Limits can't cut a curve off** (the open question in NOTES.md), and the advice to cut the
   function off is costly. max(x - 1000, 0) on all the words of 16, 0, 0, with a target of 0, takes
   14 pieces, where one line and a lowest of 0 would be exact.
4. **Limits don't save a cut.** sin(pi * x) on all the words of 16, 15, 15, with a target of 0.0001
   and limits of -32767 and 32767, needs 18 pieces, which is more than the default allows. With 14
   output fraction bits it needs 4, but `needs_more_pieces` doesn't suggest fewer bits.
5. **A degree is judged before the device rounds.** floor(x / 4 + 0.5) on all the words of 16, 0, 0,
   with a target of 0, gets `needs_more_pieces`, though one line and its rounding shift are exact.
6. **`lost_in_rounding` can be a near miss.** exp on 1,001 inputs from 0 to 1, with a target of
   4e-16, is refused with an error of 4.07e-16. No other floats and no higher degree are tried.
7. **An integer version that's useless is still returned.** The thermistor on the counts 300 to 3800,
   in 32, 0, 16 with a target of 0.1, is off by 5,054 degrees, with `meets_target` false.
8. **Noise in many pieces is slower than the README's "minute or two".** Uniform noise from 0 to 1 on
   all the words of 16, 0, 14, with a target of 0.45 and a `max_pieces` of 65,536, took 217 s on a
   busy machine.

### What I tried
- 150,000 random calls of `fit`, `approximate` and `routine`, on up to 40 inputs, through a program
  that imports the package. Each was compared with a model in Python's fractions that has its own
  exchange: the kind of refusal, coefficients, errors, evidence, cuts, shifts and held outputs on
  and off the grid. None differed. They had words of 2 to 64 bits, inputs at the ends of a word,
  shuffled and repeated grids, ties, targets of 0, subnormal and huge numbers, and output limits.
- About 100 larger calls, of up to a million inputs, for time: sigmoids, bells, steps, corners,
  staircases, noise, exact polynomials and grids spaced by powers.
- The README's three programs print what it shows, and its C for an integer version gives the
  reported error in four 16-bit formats.
