// Fractions for claims. They're never reduced, so each operation is just the school formula.

pub spec data Ratio { top: Int, bottom: Int }

pub spec fn Ratio.plus(self, other: Ratio) -> Ratio {
  Ratio { top: @top * other.bottom + other.top * @bottom, bottom: @bottom * other.bottom }
}

pub spec fn Ratio.times(self, other: Ratio) -> Ratio {
  Ratio { top: @top * other.top, bottom: @bottom * other.bottom }
}

pub spec fn Ratio.neg(self) -> Ratio { Ratio { top: -@top, bottom: @bottom } }

// Both comparisons need positive bottoms.
pub spec fn Ratio.equals(self, other: Ratio) -> Bool { @top * other.bottom == other.top * @bottom }

pub spec fn Ratio.is_below(self, other: Ratio) -> Bool { @top * other.bottom < other.top * @bottom }

pub proof fn sum_extends(a: Ratio, b: Ratio, sum: Ratio, c: Ratio) {
  require sum.equals(a.plus(b))

  claim sum.plus(c).equals(a.plus(b.plus(c)))
}

pub proof fn sums_regroup(a: Ratio, b: Ratio, c: Ratio, d: Ratio, ac: Ratio, bd: Ratio) {
  require ac.equals(a.plus(c)), bd.equals(b.plus(d))

  claim ac.plus(bd).equals(a.plus(b).plus(c.plus(d)))
}

pub proof fn factor_distributes(a: Ratio, b: Ratio, factor: Ratio, a_times: Ratio, b_times: Ratio) {
  require a_times.equals(a.times(factor)), b_times.equals(b.times(factor))

  claim a_times.plus(b_times).equals(a.plus(b).times(factor))
}

pub proof fn addend_swaps(sum: Ratio, a: Ratio, b: Ratio, same: Ratio) {
  require sum.equals(a.plus(b)), b.equals(same), b.bottom > 0

  claim sum.equals(a.plus(same))
}
