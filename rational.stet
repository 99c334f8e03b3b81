// Exact fractions of any size.
import big { Integer }
import ./ratio { Ratio }

// A count of decimal places.
pub type Places = Int where 0 <= it <= 18

// Always in lowest terms, so that `==` compares values.
pub type Rational { pub readonly numerator: Integer, pub readonly denominator: Integer }
  claim @denominator.value() > 0

pub Rational is Equal

pub Rational is Shown {
  fn text(self) -> Text {
    if @is_whole() { "{@numerator}" } else { "{@numerator}/{@denominator}" }
  }
}

pub fn Rational.new(numerator: Int, denominator: Int = 1) -> Rational {
  require denominator != 0

  claim result.equals_ratio(numerator, denominator)

  Rational.ratio(Integer.from_int(numerator), Integer.from_int(denominator))
}

pub fn Rational.whole(take number: Integer) -> Rational {
  claim result.numerator.value() == (old number).value() and result.denominator.value() == 1

  Rational { numerator: number, denominator: Integer.from_int(1) }
}

// The denominator mustn't be zero.
pub fn Rational.ratio(numerator: Integer, denominator: Integer) -> Rational {
  claim denominator.value() != 0
  claim result.equals_ratio(numerator.value(), denominator.value())

  if denominator.is_zero() { panic("a fraction's denominator is zero") }
  if denominator.to_int() == 1 { return Rational.whole(numerator) }

  common = numerator.magnitude.gcd(denominator.magnitude).to_integer()
  divisor = if denominator.sign() < 0 { common.neg() } else { common }
  Rational {
    numerator: divide_exactly(numerator, divisor),
    denominator: divide_exactly(denominator, divisor),
  }
}

// Reads a whole number, a decimal or a fraction, such as "-3", "2.75" or "11/4".
pub fn Rational.parse(text: Str) -> Rational? {
  if text.cut('/') is (top, some(bottom)) {
    denominator = try big.Nat.parse_decimal(bottom, text.size)
    if denominator.is_zero() { return none }
    return Rational.ratio(try Integer.parse_decimal(top, text.size), denominator.to_integer())
  }

  (whole, after_point) = text.cut('.')
  places = after_point else ""
  if not places.bytes.all(byte => byte.is_digit()) { return none }
  Rational.ratio(
    try Integer.parse_decimal(whole + places, text.size),
    Integer.from_int(10).pow(places.size),
  )
}

pub fn Rational.add(self, other: Rational) -> Rational {
  claim result.equals_ratio(
    @numerator.value() * other.denominator.value() + other.numerator.value() * @denominator.value(),
    @denominator.value() * other.denominator.value(),
  )

  if @is_whole() and other.is_whole() { return Rational.whole(@numerator.add(other.numerator)) }
  Rational.ratio(
    @numerator.mul(other.denominator).add(other.numerator.mul(@denominator)),
    @denominator.mul(other.denominator),
  )
}

pub fn Rational.neg(self) -> Rational { Rational { ..self, numerator: @numerator.neg() } }

pub fn Rational.sub(self, other: Rational) -> Rational { @add(other.neg()) }

internal fn Rational.distance(self, other: Rational) -> Rational {
  if @compare(other) < 0 { other.sub(self) } else { @sub(other) }
}

pub fn Rational.mul(self, other: Rational) -> Rational {
  claim result.as_ratio().equals(@as_ratio().times(other.as_ratio()))

  Rational.ratio(@numerator.mul(other.numerator), @denominator.mul(other.denominator))
}

pub fn Rational.mul_integer(self, factor: Integer) -> Rational {
  claim result.equals_ratio(@numerator.value() * factor.value(), @denominator.value())

  Rational.ratio(@numerator.mul(factor), @denominator)
}

// The divisor mustn't be zero.
pub fn Rational.div_integer(self, divisor: Integer) -> Rational {
  Rational.ratio(@numerator, @denominator.mul(divisor))
}

// Returns -1, 0 or 1, as this number is less than, equal to or greater than `other`.
pub fn Rational.compare(self, other: Rational) -> Int {
  claim result
    == if @as_ratio().is_below(other.as_ratio()) {
      -1
    } else if @as_ratio().equals(other.as_ratio()) {
      0
    } else {
      1
    }

  if @denominator == other.denominator { return @numerator.compare(other.numerator) }
  @numerator.mul(other.denominator).compare(other.numerator.mul(@denominator))
}

pub fn Rational.floor(self) -> Rational {
  division = @numerator.div_rem_floor(@denominator) else panic("a denominator is positive")
  Rational.whole(division.quotient)
}

pub fn Rational.is_whole(self) -> Bool { @denominator.to_int() == 1 }

// Whether it can be written exactly with that many decimal places.
internal fn Rational.fits(self, places: Places) -> Bool {
  claim result == (Int(10).pow(places) % @denominator.value() == 0)

  @denominator.to_int() is some(denominator) and Int(10).pow(places) % denominator == 0
}

// Halves go away from zero.
internal fn Rational.rounded(self, places: Places) -> Rational {
  scale = Integer.from_int(Int(10).pow(places))
  units = @numerator.mul(scale).div_rounded(@denominator, :half_up)
  Rational.ratio(units else panic("a denominator is positive"), scale)
}

// Returns none unless the number is whole and fits in an Int.
pub fn Rational.to_int(self) -> Int? {
  if @is_whole() { @numerator.to_int() } else { none }
}

internal spec fn Rational.as_ratio(self) -> Ratio {
  Ratio { top: @numerator.value(), bottom: @denominator.value() }
}

pub spec fn Rational.equals_ratio(self, numerator: Int, denominator: Int) -> Bool {
  @numerator.value() * denominator == numerator * @denominator.value()
}

// For dividing by a greatest common divisor. That isn't proved to be one, so this checks it.
pub fn divide_exactly(number: Integer, divisor: Integer) -> Integer {
  claim divisor.value() != 0 and result.value() * divisor.value() == number.value()

  division = number.div_rem_floor(divisor) else panic("a common divisor isn't zero")
  if not division.remainder.is_zero() { panic("a common divisor leaves no remainder") }
  division.quotient
}
