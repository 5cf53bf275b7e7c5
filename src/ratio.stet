// Exact fractions, for claims to speak of areas and volumes in. None of this is ever run.

// Nothing here reduces a fraction, so compare them with `equals`.
pub spec data Ratio { top: Int, bottom: Int }

pub spec fn whole(number: Int) -> Ratio { Ratio { top: number, bottom: 1 } }

pub spec fn Ratio.plus(self, other: Ratio) -> Ratio {
  Ratio { top: @top * other.bottom + other.top * @bottom, bottom: @bottom * other.bottom }
}

pub spec fn Ratio.minus(self, other: Ratio) -> Ratio {
  Ratio { top: @top * other.bottom - other.top * @bottom, bottom: @bottom * other.bottom }
}

pub spec fn Ratio.times(self, other: Ratio) -> Ratio {
  Ratio { top: @top * other.top, bottom: @bottom * other.bottom }
}

pub spec fn Ratio.over(self, divisor: Int) -> Ratio {
  Ratio { top: @top, bottom: @bottom * divisor }
}

// It's false if either has a bottom of zero, so no claim can hold by dividing by zero.
pub spec fn Ratio.equals(self, other: Ratio) -> Bool {
  @bottom > 0 and other.bottom > 0 and @top * other.bottom == other.top * @bottom
}

pub spec fn Ratio.rounds_up_to(self, number: Int) -> Bool {
  @bottom > 0 and (number - 1) * @bottom < @top <= number * @bottom
}

pub proof fn equal_products(a: Ratio, b: Ratio, c: Ratio, d: Ratio) {
  require a.equals(c), b.equals(d)
  claim a.times(b).equals(c.times(d))
}

pub proof fn equal_quotients(a: Ratio, b: Ratio, divisor: Int) {
  require a.equals(b), divisor > 0
  claim a.over(divisor).equals(b.over(divisor))
}

pub proof fn equals_round_alike(a: Ratio, b: Ratio, number: Int) {
  require a.equals(b), a.rounds_up_to(number)
  claim b.rounds_up_to(number)
}
