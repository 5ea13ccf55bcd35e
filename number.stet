// Exact fractions of any size.

import big { Integer }

// A fraction is kept in lowest terms, so == compares values.
pub type Number { pub readonly numerator: Integer, pub readonly denominator: Integer }
  claim @denominator.value() > 0

Number is Equal

// Whether the number equals top / bottom.
pub spec fn Number.is_ratio(self, top: Int, bottom: Int) -> Bool {
  bottom != 0 and @top() * bottom == top * @bottom()
}

pub spec fn Number.top(self) -> Int { @numerator.value() }
pub spec fn Number.bottom(self) -> Int { @denominator.value() }

pub fn Number.new(whole: Int) -> Number {
  claim result.is_ratio(whole, 1)

  Number { numerator: Integer.from_int(whole), denominator: Integer.from_int(1) }
}

// Returns top / bottom, or none if bottom is zero.
pub fn Number.ratio(top: Integer, bottom: Integer) -> Number? {
  claim (result is none) == (bottom.value() == 0)
  claim if result is some(number) { number.is_ratio(top.value(), bottom.value()) }

  if bottom.is_zero() { none } else { in_lowest_terms(top, bottom) }
}

fn in_lowest_terms(top: Integer, bottom: Integer) -> Number {
  proved require bottom.value() != 0
  claim result.is_ratio(top.value(), bottom.value())

  common = Integer.from_sign_and_magnitude(bottom.negative, top.magnitude.gcd(bottom.magnitude))
  Number { numerator: divide_evenly(top, common), denominator: divide_evenly(bottom, common) }
}

// big's gcd isn't proved, so this checks that what it returned is a divisor.
fn divide_evenly(multiple: Integer, divisor: Integer) -> Integer {
  claim result.value() * divisor.value() == multiple.value()

  division = multiple.div_rem_truncated(divisor) else panic("a common divisor isn't zero")
  if not division.remainder.is_zero() { panic("a common divisor leaves no remainder") }
  division.quotient
}

pub fn Number.is_zero(self) -> Bool {
  claim result == (@top() == 0)

  @numerator.is_zero()
}

pub fn Number.add(self, other: Number) -> Number {
  claim result.is_ratio(
    @top() * other.bottom() + other.top() * @bottom(),
    @bottom() * other.bottom(),
  )

  top = @numerator.mul(other.denominator).add(other.numerator.mul(@denominator))
  in_lowest_terms(top, @denominator.mul(other.denominator))
}

pub fn Number.sub(self, other: Number) -> Number {
  claim result.is_ratio(
    @top() * other.bottom() - other.top() * @bottom(),
    @bottom() * other.bottom(),
  )

  top = @numerator.mul(other.denominator).sub(other.numerator.mul(@denominator))
  in_lowest_terms(top, @denominator.mul(other.denominator))
}

pub fn Number.mul(self, other: Number) -> Number {
  claim result.is_ratio(@top() * other.top(), @bottom() * other.bottom())

  in_lowest_terms(@numerator.mul(other.numerator), @denominator.mul(other.denominator))
}

// Returns none if the divisor is zero.
pub fn Number.div(self, divisor: Number) -> Number? {
  claim (result is none) == (divisor.top() == 0)
  claim if result is some(quotient) {
    quotient.is_ratio(@top() * divisor.bottom(), @bottom() * divisor.top())
  }

  Number.ratio(@numerator.mul(divisor.denominator), @denominator.mul(divisor.numerator))
}
