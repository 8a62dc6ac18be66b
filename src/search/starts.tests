import ../samples { Samples }

test "the starting positions rise from the first sample to the last" (pairs: u8, spare: u16) {
  count = Int(pairs) + 2
  positions = starting_positions(count + spare, count)
  expect positions[0] == 0 and positions[count - 1] == count + spare - 1
  expect positions.is_sorted() and Set.of(positions).size == count
}

test "one more position is a new one, wherever the others are" (picks: List<u8>, spare: u8) {
  positions = Set.of(picks).keys().sorted().map(pick => Size(pick))
  count = max(Int(spare), positions.last() else 0) + 1
  if positions.size == count { return }
  more = with_one_more(positions, count)
  expect more.is_sorted() and more.all(position => position < count)
  expect Set.of(more).size == positions.size + 1 and Set.of(more).has_all(Set.of(positions))
}

test "a spike that the lower degree found rules the next out with no exchange" {
  samples =
    Samples.of(x => if x == 700.0 { 1.0 } else { 0.0 }, List.filled_by(999, i => F64(i)), :absolute)
  tolerance = Ratio.from_float(0.4)
  lower = Stop(View.of(samples), [0, 699, 700, 701])
  expect first_stop(View.of(samples), 3, tolerance, lower).level.exceeds(tolerance)
}
