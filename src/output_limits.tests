test "a limit that's left out is that end of the word's range" {
  expect checked_limits(Format(16, 0), 0, none) == OutputLimits { lowest: 0, highest: 32767 }
  expect checked_limits(Format(16, 0), none, 9) == OutputLimits { lowest: -32768, highest: 9 }
  expect checked_limits(Format(2, 0), none, none) == OutputLimits { lowest: -2, highest: 1 }
  expect checked_limits(Format(64, 0), none, none)
    == OutputLimits { lowest: Int.min_value(), highest: Int.max_value() }
}

test "the limits may be equal, even at an end of the word's range" {
  word = each(-128, 7, 127)
  expect checked_limits(Format(8, 0), word, word) == OutputLimits { lowest: word, highest: word }
}

test "a limit that doesn't fit is named, the lowest first, before the two are compared" {
  format = Format(8, 0)
  word = each(Int.min_value(), -129, 128, Int.max_value())
  expect checked_limits(format, word, each(none, 0, 999)) fails reason
    and reason == :limit_overflow(word)
  expect checked_limits(format, each(none, 0), word) fails reason
    and reason == :limit_overflow(word)
  expect checked_limits(format, 1, 0) fails :limits_crossed
}

test "only an output that's beyond a limit is changed" {
  limits = OutputLimits { lowest: -1, highest: 2 }
  expect [-9, -2, -1, 0, 2, 3, 9].map(output => limits.hold(output)) == [-1, -1, -1, 0, 2, 2, 2]
}

test "each refusal of the limits says what to change" {
  expect "{Refusal.limit_overflow(32768)}"
    == "the output limit 32768 doesn't fit in a word: "
      + "give one that does, leave it out, or use a wider word"
  expect "{Refusal.limits_crossed}"
    == "the lowest output is above the highest: lower lowest_output, or raise highest_output"
}
