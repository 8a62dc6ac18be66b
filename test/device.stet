// Compiles the README's C and compares it with `evaluate`: for an integer version in 16 bits, and
// for a routine at each size of word.

import exec
import io
import math { pi }
import minimax { Format, Routine, Target, approximate, even_grid, routine }

fn main() {
  if exec.which("cc") is none {
    io.save("{Env.get("SKIP_FILE") else panic("stet test names a file")}", "there's no C compiler")
    return
  }

  compare_integer_version(readme_code("int16_t total"))

  code = readme_code("bool evaluate(")
  for word_bits in [8, 16, 32, 64] {
    // The grid's words are spread over nearly the whole range, with gaps from 16 bits up.
    format = Format(word_bits, word_bits - 1)
    grid = List.filled_by(250, i => F64(i - 125) / 128.0)

    // This is one piece whose last shift goes left.
    arch = routine(x => 0.9 - 1.8 * x * x, grid, :absolute(0.05), format)
    if arch.pieces[0].shifts[0] >= 0 { panic("the arch's product is larger than any output") }
    compare_routine(code, arch)

    // This has pieces of several degrees, and a gap that the lower one has to reach across.
    apart = grid.filter(x => x < -0.6 or x > 0.3)
    wave = routine(x => (pi * x).sin() * x * 1.6, apart, :absolute(0.012), format, 3, 64)
    if wave.pieces.size < 2 or wave.evaluate(0) is none { panic("the gap has outputs") }
    compare_routine(code, wave)

    // The far end of this gap is too far from the lower piece's middle.
    ends = routine(x => x, [-0.875, 0.875], :absolute(0.0), format, 0)
    if ends.evaluate(1 << (word_bits - 2)) is not none { panic("the distance doesn't fit") }
    compare_routine(code, ends)

    // In the gaps of its grid, this cubic passes its limits of -2/32 and 3/32, and needs more room.
    unit = 1 << (word_bits - 6)
    (sparse, target) = ([-0.875, -0.75, 0.0, 0.75, 0.875], Target.absolute(0.02))
    held = routine(x => x * (0.66 - x * x) * 0.7, sparse, target, format, 3, 1, -2 * unit, 3 * unit)
    if [-8, 8, 16].map(n => held.evaluate(n * unit)) != [-2 * unit, 3 * unit, 3 * unit] {
      panic("the cubic is held at both limits, and at its crest")
    }

    compare_routine(code, held)
  }
}

// Returns the block of C that has these words.
fn readme_code(words: Str) -> Text {
  readme = io.read_text("README.md")
  block = readme.split_text("```c\n").first_where(part => part.cut_text("```").0.contains(words))
    else panic("the README has the code")
  block.cut_text("```").0
}

fn compare_integer_version(code: Str) {
  grid = even_grid(0.0, 1.0, 4097)
  fixed = approximate(x => x.exp2(), grid, :relative(0.001), Format(16, 12)).fixed
  program = """
    #include <stdint.h>
    #include <stdio.h>
    static const int16_t coefficients[] = \{{fixed.coefficients.map(literal).join(", ")}};
    static const int degree = {fixed.coefficients.size - 1}, input_fraction_bits = 12;
    int main(void) \{
      for (int16_t x = 0; x <= 4096; x++) \{
        {code}
        printf("%d\\n", total);
      }
    }
    """

  expected = List.filled_by(grid.size, word => {
    "{fixed.evaluate(word) else panic("nothing overflows on the grid")}\n"
  })

  if output_of(program) != expected.join("") { panic("the C for an integer version differs") }
}

fn compare_routine(code: Str, found: Routine) {
  bits = found.format.word_bits
  wide = if bits == 64 { "__int128" } else { "int{2 * bits}_t" }
  var program =
    code.replace("int16_t Word", "int{bits}_t Word").replace("int32_t Wide", "{wide} Wide")

  program.add("static const Piece pieces[] = \{\n")
  for piece in found.pieces {
    coefficients = piece.coefficients.map(literal).join(", ")
    shifts = piece.shifts.map(shift => "{shift}").join(", ")
    program.add(
      "\{{literal(piece.first_word)}, {literal(piece.last_word)}, {literal(piece.middle)}, "
    )
    program.add("{piece.degree}, (const Word[])\{{coefficients}}, (const int8_t[])\{{shifts}}},\n")
  }

  // Words of up to 16 bits are all tried. In a wider one, the low bits repeat the high ones.
  spare = max(bits - 16, 0)
  half = 1 << (bits - spare - 1)
  inputs = List.filled_by(2 * half, i => ((i - half) << spare) + if spare > 0 { i } else { 0 })
  program.add("};\nstatic const Word inputs[] = \{{inputs.map(literal).join(",\n")}};\n")
  program.add("static const Word lowest = {literal(found.output_limits.lowest)};\n")
  program.add("static const Word highest = {literal(found.output_limits.highest)};\n")
  program.add(`
    #include <stdio.h>
    int main(void) {
      for (size_t i = 0; i < sizeof inputs / sizeof *inputs; i++) {
        Word output;
        if (evaluate(pieces, sizeof pieces / sizeof *pieces, lowest, highest, inputs[i], &output)) {
          printf("%lld\n", (long long)output);
        } else {
          puts("none");
        }
      }
    }
    `)

  expected = inputs.map(word => if found.evaluate(word) is some(n) { "{n}\n" } else { "none\n" })
  if output_of(program) != expected.join("") { panic("the C differs in {bits} bits") }
}

fn output_of(program: Str) -> Text {
  io.make_folders("tmp")
  io.save("tmp/device.c", program, durable: false)
  _ = exec.output(
    "cc -fsanitize=undefined -fsanitize-undefined-trap-on-error -o tmp/device tmp/device.c"
  )
  exec.output("tmp/device")
}

// C has no literal for the least 64-bit number.
fn literal(n: Int) -> Text {
  if n == Int.min_value() { "INT64_MIN" } else { "{n}" }
}
