// Plain arithmetic on fractions. The tests in this folder use it to check every number that the
// package reports, to the last bit. None of their models is shared with the package.

import big { Integer }

pub data Exact { top: Integer, bottom: Integer }

pub fn whole(n: Int) -> Exact {
  Exact { top: Integer.from_int(n), bottom: Integer.from_int(1) }
}

// Doubling a float loses nothing, and makes it whole in the end.
pub fn exact(x: F64) -> Exact {
  var doubled = x, doublings = 0
  while doubled != doubled.floor() {
    doubled *= 2.0
    doublings += 1
  }

  top = Integer.from_float(doubled) else panic("only a finite float has a value")
  Exact { top, bottom: Integer.from_int(1).shl(doublings) }
}

pub fn two_to(exponent: Int) -> Exact {
  one = Integer.from_int(1)
  Exact { top: one.shl(max(exponent, 0)), bottom: one.shl(max(-exponent, 0)) }
}

pub fn Exact.plus(self, other: Exact) -> Exact {
  top = @top.mul(other.bottom).add(other.top.mul(@bottom))
  Exact { top, bottom: @bottom.mul(other.bottom) }
}

pub fn Exact.times(self, other: Exact) -> Exact {
  Exact { top: @top.mul(other.top), bottom: @bottom.mul(other.bottom) }
}

pub fn Exact.over(self, other: Exact) -> Exact {
  @times(Exact { top: other.bottom.mul_int(other.top.sign()), bottom: other.top.abs() })
}

pub fn Exact.minus(self, other: Exact) -> Exact { @plus(other.times(whole(-1))) }

pub fn Exact.size(self) -> Exact { Exact { top: @top.abs(), bottom: @bottom } }

pub fn Exact.is_above(self, other: Exact) -> Bool { @minus(other).top.sign() > 0 }

pub fn Exact.rounds_up_to(self, x: F64) -> Bool {
  (x == F64.infinity() or not @is_above(exact(x)))
    and (x == 0.0 or @is_above(exact(x.nextafter(0.0))))
}

pub fn Exact.rounds_down_to(self, x: F64) -> Bool {
  not exact(x).is_above(self)
    and (x == F64.max_value() or exact(x.nextafter(F64.infinity())).is_above(self))
}
