// The lowest and highest outputs that a routine may give.

import ./fixed_point { Format }
import ./refusal { Refusal }

// Both are output words, and are themselves allowed.
pub data OutputLimits { lowest: Int, highest: Int } where lowest <= highest

// A limit that's left out is that end of the word's range.
pub fn checked_limits(format: Format, lowest: Int?, highest: Int?) -> OutputLimits fails Refusal {
  claim if succeeds { result.are_as_asked(format, lowest, highest) }
  claim if fails reason { are_bad_limits(reason, format, lowest, highest) }

  widest = widest_limits(format)
  (low, high) = (lowest else widest.lowest, highest else widest.highest)
  if format.to_word(low) is none { fail :limit_overflow(low) }
  if format.to_word(high) is none { fail :limit_overflow(high) }
  if low > high { fail :limits_crossed }
  OutputLimits { lowest: low, highest: high }
}

// Returns the limits that allow every word.
pub fn widest_limits(format: Format) -> OutputLimits {
  claim result == every_word(format)

  highest = format.largest_word()
  OutputLimits { lowest: -highest - 1, highest }
}

// A device's very last step.
pub fn OutputLimits.hold(self, output: Int) -> Int {
  claim result == @held(output)

  output.clamp(@lowest, @highest)
}

// The limits that allow every word, and nothing else.
pub spec fn every_word(format: Format) -> OutputLimits {
  claim every word: Int { result.allow(word) == format.holds(word) }

  OutputLimits {
    lowest: -(1 << (format.word_bits - 1)),
    highest: (1 << (format.word_bits - 1)) - 1,
  }
}

pub spec fn OutputLimits.held(self, output: Int) -> Int {
  if output < @lowest { @lowest } else if output > @highest { @highest } else { output }
}

pub spec fn OutputLimits.allow(self, output: Int) -> Bool { @lowest <= output <= @highest }

pub spec fn OutputLimits.fit(self, format: Format) -> Bool {
  format.holds(@lowest) and format.holds(@highest)
}

// Both are words, and each is the one that was given, or else that end of the word's range.
pub spec fn OutputLimits.are_as_asked(self, format: Format, lowest: Int?, highest: Int?) -> Bool {
  @fit(format)
    and (if lowest is some(low) { @lowest == low } else { not format.holds(@lowest - 1) })
    and (if highest is some(high) { @highest == high } else { not format.holds(@highest + 1) })
}

// Whether this refusal tells the truth about the limits that were given.
pub spec fn are_bad_limits(reason: Refusal, format: Format, lowest: Int?, highest: Int?) -> Bool {
  match reason {
    :limit_overflow(named) => (lowest == named or highest == named) and not format.holds(named)
    :limits_crossed => lowest is some(low) and highest is some(high) and low > high
    else => false
  }
}
