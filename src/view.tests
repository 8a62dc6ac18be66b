import ./search/exchange
import ./ratio { Ratio }

test "centered samples have distances for inputs, and keep their values" {
  samples = Samples.of(x => x / 4.0, [100.0, 101.0, 102.0, 105.0], :absolute)
  centered = Centered(samples, 1, [-2, -1, 2])
  expect centered.all.map(sample => "{sample.point.x} {sample.point.y}")
    == ["-2 101", "-1 102", "2 105"]
  expect centered.input_places == 3
  expect centered.all.map(sample => sample.input) == [-0.25, -0.125, 0.25]
}

type Values = List<i8> where 3 <= it.size <= 20

test "the search finds the best polynomial even where floats can't tell the distances apart" (
  values: Values,
  pick: u8,
  kind: ErrorKind,
) {
  grid = List.filled_by(values.size, i => F64(i))
  samples = Samples.of(x => F64(values[grid.find(x) else panic("it's an input")]) + 0.5, grid, kind)
  centered = Centered(samples, 0, List.filled_by(values.size, i => (1 << 62) + i))
  expect centered.all[1].input.is_nan()

  degree = Int(pick) % min(values.size - 1, 5)
  reference = exchange.search(centered.view(), degree, Ratio.from_float(1e9)).reference
  level = reference.last_error().abs()
  expect not centered.all.any(s => reference.leveled().error_at(s.point).abs().exceeds(level))
}
