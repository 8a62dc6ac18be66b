// Fractions as claims see them, with no limit on their size. Nothing here is ever run.

part proofs/fraction

// A fraction that isn't reduced, so compare two with `equals` and not with `==`.
pub spec data Fraction { top: Int, bottom: Int } where bottom > 0

pub spec fn Fraction.equals(self, other: Fraction) -> Bool {
  @top * other.bottom == other.top * @bottom
}

pub spec fn Fraction.exceeds(self, other: Fraction) -> Bool {
  @top * other.bottom > other.top * @bottom
}

pub spec fn Fraction.plus(self, other: Fraction) -> Fraction {
  Fraction { top: @top * other.bottom + other.top * @bottom, bottom: @bottom * other.bottom }
}

pub spec fn Fraction.times(self, other: Fraction) -> Fraction {
  Fraction { top: @top * other.top, bottom: @bottom * other.bottom }
}

pub spec fn Fraction.negated(self) -> Fraction { Fraction { top: -@top, bottom: @bottom } }

pub spec fn Fraction.abs(self) -> Fraction { Fraction { top: max(@top, -@top), bottom: @bottom } }

// Whether this fraction's size is at most the given one.
pub spec fn Fraction.is_within(self, size: Fraction) -> Bool { not @abs().exceeds(size) }

// Whether this fraction's size is at least the given one.
pub spec fn Fraction.reaches(self, size: Fraction) -> Bool { not size.exceeds(@abs()) }

// The whole number that's nearest to this fraction. A tie goes to the even one.
pub spec fn Fraction.nearest_whole(self) -> Int {
  opaque

  claim @has_nearest_whole(result)

  below = @top.floor_div(@bottom)
  if @has_nearest_whole(below) { below } else { below + 1 }
}

pub spec fn Fraction.has_nearest_whole(self, n: Int) -> Bool {
  miss = 2 * (n * @bottom - @top)
  -@bottom < miss < @bottom or n % 2 == 0 and -@bottom <= miss <= @bottom
}

// Whether these all have the same size, and alternate in sign unless that's 0.
pub spec fn alternate(errors: [Fraction], size: Fraction) -> Bool {
  every i in 0..errors.size {
    errors[i].abs().equals(size)
      and (i == 0 or size.top == 0 or (errors[i].top < 0) != (errors[i - 1].top < 0))
  }
}
