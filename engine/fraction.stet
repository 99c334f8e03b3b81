// Fractions for adding up a row. A Rational is always in lowest terms, which takes time by the
// square of its length. Only a total's sign matters, so these are reduced only while they're short.
import big { Integer }
import ../rational { Rational }

pub type Fraction { pub readonly top: Integer, pub readonly bottom: Integer }
  claim @bottom.value() > 0

// In 64-bit digits. Reducing up to here stops a column of decimals from growing with each one.
const longest_to_reduce = 32

pub spec fn Fraction.equals(self, top: Int, bottom: Int) -> Bool {
  @top.value() * bottom == top * @bottom.value()
}

pub fn Fraction.whole(number: Integer) -> Fraction {
  claim result.top == number and result.bottom.value() == 1

  Fraction { top: number, bottom: Integer.from_int(1) }
}

pub fn Fraction.product(number: Rational, factor: Integer) -> Fraction {
  claim result.top.value() == number.numerator.value() * factor.value()
  claim result.bottom == number.denominator

  Fraction { top: number.numerator.mul(factor), bottom: number.denominator }
}

pub fn Fraction.plus(self, other: Fraction) -> Fraction {
  claim result.equals(
    @top.value() * other.bottom.value() + other.top.value() * @bottom.value(),
    @bottom.value() * other.bottom.value(),
  )

  if @bottom == other.bottom {
    return Fraction { top: @top.add(other.top), bottom: @bottom }
  }

  top = @top.mul(other.bottom).add(other.top.mul(@bottom))
  bottom = @bottom.mul(other.bottom)
  if bottom.magnitude.limbs.size > longest_to_reduce { return Fraction { top, bottom } }

  reduced = Rational.ratio(top, bottom)
  Fraction { top: reduced.numerator, bottom: reduced.denominator }
}
