// A model of how a piece's best polynomial becomes integers, with shifts as short as leave room.

import minimax { Format }
import ./device { in_word }
import ./fraction { Exact, two_to }
import ./room { Steps }

// The polynomial turns a distance into an output word, and needs room from `first` to `last`.
pub data Rounding { polynomial: List<Exact>, first: Int, last: Int, format: Format }

// Returns the integers that the rules allow, with none for a piece that has no room. There's more
// than one answer only where a total comes too close to a word's end to tell.
pub fn Rounding.allowed(self) -> List<Steps?> {
  require @polynomial.size > 1

  degree = @polynomial.size - 1
  places = @most_places(degree)
  @finished(Steps { coefficients: [@word(degree, places)], shifts: [0] }, places)
}

// The places are the fraction bits that the total so far has beyond an output's.
fn Rounding.finished(self, steps: Steps, places: Int) -> List<Steps?> {
  if steps.coefficients.size == @polynomial.size { return @with_last_shift(steps, places) }

  k = @polynomial.size - steps.coefficients.size - 1
  var allowed = List<Steps?>()
  for shift in max(places - @most_places(k), 0)..=@longest_shift() {
    next = Steps {
      coefficients: [@word(k, places - shift)] + steps.coefficients,
      shifts: [0, shift] + steps.shifts[1..],
    }

    room = next.room(@first, @last, @format)
    if room != :overflows { allowed.append(@finished(next, places - shift)) }
    if room == :enough { return allowed }
  }

  allowed + [none]
}

fn Rounding.with_last_shift(self, steps: Steps, places: Int) -> List<Steps?> {
  if places <= -@format.word_bits { return [none] }
  done = Steps { ..steps, shifts: [places] + steps.shifts[1..] }

  // A shift to the right takes no word out of its range.
  if places >= 0 { return [done] }
  match done.room(@first, @last, @format) {
    :enough => [done]
    :overflows => [none]
    :too_close_to_tell => [done, none]
  }
}

fn Rounding.longest_shift(self) -> Int { 2 * @format.word_bits - 2 }

// A coefficient has to fit, and one shift has to reach the step below with a place to spare.
fn Rounding.most_places(self, k: Int) -> Int {
  var places = (if k == 0 { 0 } else { @most_places(k - 1) }) + @longest_shift() - 1
  while @nearest_word(k, places) is none { places -= 1 }
  places
}

fn Rounding.word(self, k: Int, places: Int) -> Int {
  @nearest_word(k, places) else panic("it fits with its most places, and so with fewer")
}

fn Rounding.nearest_word(self, k: Int, places: Int) -> Int? {
  scaled = @polynomial[k].times(two_to(places))
  in_word(try scaled.top.div_rounded(scaled.bottom, :half_even), @format)
}
