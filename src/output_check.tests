import ./samples { ErrorKind }

fn refusal_of(
  values: [F64],
  kind: ErrorKind,
  tolerance: Tolerance,
  lowest: Int = -128,
  highest: Int = 127,
) -> Refusal? {
  grid = List.filled_by(values.size, i => F64(i))
  samples = Samples.of(x => values[x.to_int() else panic("the inputs are whole")], grid, kind)
  check_outputs(samples, Format(8, 1), tolerance, OutputLimits { lowest, highest }) catch reason {
    return reason
  }

  none
}

test "the lowest input that no output word serves is named" {
  expect refusal_of([0.125, 63.625, -64.125], :absolute, 0.125) is none
  expect refusal_of([0.125, 0.126, 70.0], :absolute, 0.125) == :output_too_coarse(1.0)
  expect refusal_of([0.125, 70.0, 0.126], :absolute, 0.125) == :output_overflow(1.0)
  expect refusal_of([10.2, 0.2], :relative, 0.1) == :output_too_coarse(1.0)
}

test "a value beyond the words is served if the last word is near enough" {
  expect refusal_of([64.5, -65.0], :absolute, 1.0) is none
  expect refusal_of([64.5, -65.01], :absolute, 1.0) == :output_overflow(1.0)
}

test "a value beyond a limit is served only if that limit is near enough" {
  // The limits stand for 0 and 10.
  expect refusal_of([5.0, -0.25, 10.25], :absolute, 0.25, 0, 20) is none
  expect refusal_of([5.0, -0.26, 10.26], :absolute, 0.25, 0, 20) == :limits_miss_target(1.0)
  expect refusal_of([5.0, -0.25, 10.26], :absolute, 0.25, 0, 20) == :limits_miss_target(2.0)
  expect refusal_of([20.0, 20.5], :relative, 0.5, 0, 20) == :limits_miss_target(1.0)
}

test "each refusal says what to change" {
  expect "{Refusal.input_not_a_word(0.1)}"
    == "the input 0.1 isn't exactly an input word: "
      + "round it to one, or give the input more fraction bits"
  expect "{Refusal.output_too_coarse(300.0)}"
    == "no output word is within the target at 300: "
      + "give the output more fraction bits, or loosen the target"
  expect "{Refusal.output_overflow(3.5)}"
    == "the function is too large for an output word at 3.5: "
      + "give the output fewer fraction bits, use a wider word, or loosen the target"
  expect "{Refusal.limits_miss_target(2.0)}"
    == "no output between the limits is within the target at 2: "
      + "widen the limits, loosen the target, or keep the function between them"
}
