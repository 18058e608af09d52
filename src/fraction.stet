// Exact fractions of any size. Every value in the program is one of these.
import big { Integer }

// Always in lowest terms, so that `==` and Map keys compare values.
pub type Fraction { numerator: Integer, denominator: Integer }
  claim @denominator.value() > 0

pub spec fn Fraction.top(self) -> Int { @numerator.value() }
pub spec fn Fraction.bottom(self) -> Int { @denominator.value() }

// Whether this is exactly top / bottom.
pub spec fn Fraction.is_ratio(self, top: Int, bottom: Int) -> Bool {
  @top() * bottom == top * @bottom()
}

// A fraction for claims to work with, which needn't be in lowest terms.
pub spec data Ratio { top: Int, bottom: Int }

pub spec fn Ratio.equals(self, other: Ratio) -> Bool { @top * other.bottom == other.top * @bottom }

pub spec fn Fraction.ratio(self) -> Ratio { Ratio { top: @top(), bottom: @bottom() } }
pub spec fn Fraction.is_exactly(self, ratio: Ratio) -> Bool { @is_ratio(ratio.top, ratio.bottom) }

pub fn whole(number: Int) -> Fraction {
  claim result.top() == number and result.bottom() == 1

  from_integer(Integer.from_int(number))
}

fn from_integer(take numerator: Integer) -> Fraction {
  Fraction { numerator, denominator: Integer.from_int(1) }
}

fn divide_exactly(number: Integer, factor: Integer) -> Integer {
  claim result.value() * factor.value() == number.value()

  division = number.div_rem_floor(factor) else panic("a common factor isn't zero")
  if not division.remainder.is_zero() { panic("a common factor leaves no remainder") }
  division.quotient
}

fn reduced(take top: Integer, take bottom: Integer) -> Fraction {
  proved require bottom.value() > 0
  claim result.is_ratio((old top).value(), (old bottom).value())

  if bottom.to_int() == 1 { return Fraction { numerator: top, denominator: bottom } }
  factor = top.magnitude.gcd(bottom.magnitude).to_integer()
  Fraction { numerator: divide_exactly(top, factor), denominator: divide_exactly(bottom, factor) }
}

pub fn Fraction.plus(self, other: Fraction) -> Fraction {
  claim result.is_ratio(
    @top() * other.bottom() + other.top() * @bottom(),
    @bottom() * other.bottom(),
  )

  top = @numerator.mul(other.denominator).add(other.numerator.mul(@denominator))
  reduced(top, @denominator.mul(other.denominator))
}

pub fn Fraction.minus(self, other: Fraction) -> Fraction {
  claim result.is_ratio(
    @top() * other.bottom() - other.top() * @bottom(),
    @bottom() * other.bottom(),
  )

  top = @numerator.mul(other.denominator).sub(other.numerator.mul(@denominator))
  reduced(top, @denominator.mul(other.denominator))
}

pub fn Fraction.negated(self) -> Fraction {
  claim result.top() == -@top() and result.bottom() == @bottom()

  Fraction { numerator: @numerator.neg(), denominator: @denominator }
}

pub fn Fraction.times(self, other: Fraction) -> Fraction {
  claim result.is_ratio(@top() * other.top(), @bottom() * other.bottom())

  reduced(@numerator.mul(other.numerator), @denominator.mul(other.denominator))
}

// Returns none unless the divisor is above zero.
pub fn Fraction.over(self, divisor: Fraction) -> Fraction? {
  claim (result is not none) == (divisor.top() > 0)
  claim if result is some(quotient) {
    quotient.is_ratio(@top() * divisor.bottom(), @bottom() * divisor.top())
  }

  if divisor.is_negative() or divisor.is_zero() { return none }
  reduced(@numerator.mul(divisor.denominator), @denominator.mul(divisor.numerator))
}

pub fn Fraction.is_below(self, other: Fraction) -> Bool {
  claim result == (@top() * other.bottom() < other.top() * @bottom())

  @numerator.mul(other.denominator).compare(other.numerator.mul(@denominator)) < 0
}

pub fn Fraction.is_zero(self) -> Bool { @numerator.is_zero() }
pub fn Fraction.is_negative(self) -> Bool { @numerator.negative }
pub fn Fraction.is_whole(self) -> Bool { @denominator.to_int() == 1 }

// Rounds down to a whole number.
pub fn Fraction.floor(self) -> Fraction {
  division = @numerator.div_rem_floor(@denominator) else panic("a denominator isn't zero")
  from_integer(division.quotient)
}

pub fn least(a: Fraction, b: Fraction) -> Fraction {
  if b.is_below(a) { b } else { a }
}

pub fn greatest(a: Fraction, b: Fraction) -> Fraction {
  if a.is_below(b) { b } else { a }
}

pub fn Fraction.distance(self, other: Fraction) -> Fraction {
  claim result.top() >= 0 and result.is_zero() == @is_exactly(other.ratio())

  if @is_below(other) { other.minus(self) } else { @minus(other) }
}

// The largest fraction that goes a whole number of times into both, or 0 if both are 0.
pub fn Fraction.gcd(self, other: Fraction) -> Fraction {
  top = @numerator.mul(other.denominator).magnitude.gcd(other.numerator.mul(@denominator).magnitude)
  reduced(top.to_integer(), @denominator.mul(other.denominator))
}

pub fn parse_digits(digits: Str) -> Fraction? {
  if not digits.bytes.all(byte => byte.is_digit()) { return none }
  from_integer(try Integer.parse_decimal(digits, max_digits: digits.size))
}

fn parse_ratio(text: Str) -> Fraction? {
  (top, bottom) = text.cut('/')
  (try parse_digits(top)).over(try parse_digits(try bottom))
}

// Reads 78, 2.5, 5/2 or 2 1/2. There's no sign, since no phrase is below zero.
pub fn parse(text: Str) -> Fraction? {
  if text.cut(' ') is (units, some(part)) {
    return (try parse_digits(units)).plus(try parse_ratio(part))
  }

  if text.cut('.') is (units, some(places)) {
    part = try parse_ratio("{places}/1{"0".repeat(places.size)}")
    return (try parse_digits(units)).plus(part)
  }

  parse_digits(text) else parse_ratio(text)
}

// Writes 78, 1/2 or 2 1/2.
pub Fraction is Shown {
  fn text(self) -> Text {
    if @is_whole() { return @numerator.decimal() }
    sign = if @is_negative() { "-" } else { "" }
    division = @numerator.abs().div_rem_floor(@denominator) else panic("a denominator isn't zero")
    units = if division.quotient.is_zero() { "" } else { "{division.quotient} " }
    "{sign}{units}{division.remainder}/{@denominator}"
  }
}
