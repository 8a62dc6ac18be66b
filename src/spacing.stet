// The two ways to space a grid's inputs evenly. Either may round its ends, so `even_grid` sets
// them.

// Steps from the first input toward the last.
pub fn stepped(first: F64, last: F64, count: Size) -> List<F64> {
  require count >= 2

  scale = safe_scale(first, last, count)
  span = last / scale - first / scale
  List.filled_by(count, i => (first / scale + span * F64(i) / F64(count - 1)) * scale)
}

// Runs from -last to last, and works outward from 0, so that both halves are rounded alike.
pub fn mirrored(last: F64, count: Size) -> List<F64> {
  require count >= 2

  claim result.size == count
  claim every i in 0..count { result[i] == -result[count - 1 - i] or result[i].is_nan() }
  claim count % 2 == 0 or identical(result[count / 2], 0.0)

  scale = safe_scale(-last, last, count)
  List.filled_by(count, i => {
    // An input and its mirror come from one number. Adding it to 0 keeps either from being -0.
    half_steps = 2 * i - (count - 1)
    if half_steps == 0 { return 0.0 }
    nearer_last = share_of(last / scale, F64(half_steps.abs()), F64(count - 1)) * scale
    if half_steps > 0 { 0.0 + nearer_last } else { 0.0 - nearer_last }
  })
}

// Ends that are very far apart are divided by this power of two, so that no step overflows.
fn safe_scale(first: F64, last: F64, count: Size) -> F64 {
  if ((last - first) * F64(count)).is_finite() { 1.0 } else { F64(1).ldexp(64) }
}

// Returns whole * part / parts. What the product and the quotient lose to rounding is added back,
// so the result is exact if any float is.
fn share_of(whole: F64, part: F64, parts: F64) -> F64 {
  product = whole * part
  quotient = product / parts
  quotient + ((-quotient).mul_add(parts, product) + whole.mul_add(part, -product)) / parts
}
