type Large = Int where 8193 <= it <= 1 << 40

test "a sketch is short, and has the ends and each given position's neighbors" (
  count: Large,
  picks: [Size; 3],
) {
  around = picks[..].map(pick => Size(pick % count))
  few = sketch(count, around)
  expect few.size < 2 * sketch_size and every i in 1..few.size { few[i - 1] < few[i] }
  expect few[0] == 0 and few[few.size - 1] == count - 1
  for position in around {
    expect few.has(max(position - 1, 0))
      and few.has(position)
      and few.has(min(position + 1, count - 1))
  }
}
