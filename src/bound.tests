import ./samples { Samples }

// The terms are for x^2 at 0, 1 and 2.
fn bound_of(weights: [Int], degree: Size) -> F64? {
  samples = Samples.of(x => x * x, [0.0, 1.0, 2.0], :absolute)
  terms = List.filled_by(3, i => {
    Term { point: samples.all[i].point, weight: Integer.from_int(weights[i]) }
  })

  lower_bound(terms, degree).map(bound => bound.nearest())
}

test "alternating weights bound the error of every line" {
  expect bound_of([1, -2, 1], 1) == 0.5
  expect bound_of([-3, 6, -3], 1) == 0.5
  expect bound_of([1, 0, -1], 0) == 2.0
}

test "weights that leave some polynomial uncanceled show nothing" {
  expect bound_of([1, -2, 1], 2) is none
  expect bound_of([1, 0, -1], 1) is none
  expect bound_of([0, 2, -1], 1) is none
  expect bound_of([0, 0, 0], 1) is none
}
