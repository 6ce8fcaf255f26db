// Exact fractions of any size, so that no answer is ever rounded or overflows.
import big { Integer }

// A fraction in its lowest terms, so `==` compares values.
pub type Fraction { pub readonly numerator: Integer, pub readonly denominator: Integer }
  where denominator.sign() > 0

pub fn gcd(a: Integer, b: Integer) -> Integer { a.magnitude.gcd(b.magnitude).to_integer() }

pub fn lcm(a: Integer, b: Integer) -> Integer { divide_exactly(a.mul(b), gcd(a, b)) }

pub fn divide_exactly(multiple: Integer, divisor: Integer) -> Integer {
  claim result.value() * divisor.value() == multiple.value() and divisor.value() != 0

  division = multiple.div_rem_truncated(divisor) else panic("a division by zero")
  if not division.remainder.is_zero() { panic("a division that should have been exact") }
  division.quotient
}

pub fn Fraction.of(numerator: Integer, denominator: Integer) -> Fraction {
  require not denominator.is_zero()
  claim result.numerator.value() * denominator.value()
    == numerator.value() * result.denominator.value()

  common = gcd(numerator, denominator).mul_int(denominator.sign())
  Fraction {
    numerator: divide_exactly(numerator, common),
    denominator: divide_exactly(denominator, common),
  }
}

pub fn Fraction.whole(number: Integer) -> Fraction {
  Fraction { numerator: number, denominator: Integer.from_int(1) }
}

pub fn Fraction.from_int(number: Int) -> Fraction { Fraction.whole(Integer.from_int(number)) }

pub fn Fraction.sign(self) -> Int { @numerator.sign() }

pub spec fn Fraction.is_less_than(self, other: Fraction) -> Bool {
  @numerator.value() * other.denominator.value() < other.numerator.value() * @denominator.value()
}

// Returns a number that is negative, 0 or positive, as this is less than, equal to or more than
// `other`.
pub fn Fraction.compare(self, other: Fraction) -> Int {
  claim (result < 0) == @is_less_than(other) and (result > 0) == other.is_less_than(self)

  @numerator.mul(other.denominator).compare(other.numerator.mul(@denominator))
}

pub fn Fraction.is_whole(self) -> Bool { @denominator.to_int() == 1 }

pub fn Fraction.neg(self) -> Fraction {
  Fraction { numerator: @numerator.neg(), denominator: @denominator }
}

pub fn Fraction.abs(self) -> Fraction {
  Fraction { numerator: @numerator.abs(), denominator: @denominator }
}

pub fn Fraction.add(self, other: Fraction) -> Fraction {
  sum = @numerator.mul(other.denominator).add(other.numerator.mul(@denominator))
  Fraction.of(sum, @denominator.mul(other.denominator))
}

pub fn Fraction.mul(self, other: Fraction) -> Fraction {
  Fraction.of(@numerator.mul(other.numerator), @denominator.mul(other.denominator))
}

pub fn Fraction.div(self, divisor: Fraction) -> Fraction {
  require divisor.sign() != 0

  Fraction.of(@numerator.mul(divisor.denominator), @denominator.mul(divisor.numerator))
}

// Returns the number rounded to a whole one.
pub fn Fraction.rounded(self, rounding: Round) -> Integer {
  @numerator.div_rounded(@denominator, rounding) else panic("a denominator is never 0")
}

// Writes "7" or "7/2".
pub fn Fraction.ratio_text(self) -> Text {
  if @is_whole() { "{@numerator}" } else { "{@numerator}/{@denominator}" }
}

// Writes "7" or "3.5", or returns none if the decimal would never end. A number that isn't whole
// gets at least `min_places` digits after its point.
pub fn Fraction.decimal_text(self, min_places: Size) -> Text? {
  if @is_whole() { return "{@numerator}" }

  // A denominator of twos and fives has fewer of each than it has bits.
  places = max(@denominator.magnitude.bit_length(), min_places)
  shifted = @abs().mul(Fraction.whole(Integer.from_int(10).pow(places)))
  if not shifted.is_whole() { return none }

  digits = shifted.numerator.decimal().pad_start(places + 1, '0')
  point = digits.size - places
  var end = digits.size
  while end > point + min_places and digits[end - 1] == '0' { end -= 1 }
  "{if @sign() < 0 { "-" } else { "" }}{digits[..point]}.{digits[point..end]}"
}
