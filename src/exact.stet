// Fractions as they're defined on paper. Claims use these to say what the code has to compute.

pub spec data Exact { top: Int, bottom: Int } where top >= 0 and bottom > 0

pub spec fn Exact.whole(n: Int) -> Exact { Exact { top: max(n, 0), bottom: 1 } }

pub spec fn Exact.is_zero(self) -> Bool { @top == 0 }

pub spec fn Exact.equals(self, other: Exact) -> Bool { @top * other.bottom == other.top * @bottom }

pub spec fn Exact.at_most(self, other: Exact) -> Bool { @top * other.bottom <= other.top * @bottom }

pub spec fn Exact.plus(self, other: Exact) -> Exact {
  Exact { top: @top * other.bottom + other.top * @bottom, bottom: @bottom * other.bottom }
}

pub spec fn Exact.times(self, other: Exact) -> Exact {
  Exact { top: @top * other.top, bottom: @bottom * other.bottom }
}
