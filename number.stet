// Exact fractions of any size.

import big { Integer }
import decimal
import ./meaning { is_multiple, is_rounded, is_share, ratio_of, units_in }

// A fraction is kept in lowest terms, so == compares values.
pub type Number { pub readonly numerator: Integer, pub readonly denominator: Integer }
  claim @denominator.value() > 0

Number is Equal

// Whether the number equals top / bottom.
pub spec fn Number.is_ratio(self, top: Int, bottom: Int) -> Bool {
  bottom != 0 and @top() * bottom == top * @bottom()
}

pub spec fn Number.top(self) -> Int { @numerator.value() }
pub spec fn Number.bottom(self) -> Int { @denominator.value() }

pub fn Number.new(whole: Int) -> Number {
  claim result.is_ratio(whole, 1)

  Number { numerator: Integer.from_int(whole), denominator: Integer.from_int(1) }
}

// Returns top / bottom, or none if bottom is zero.
pub fn Number.ratio(top: Integer, bottom: Integer) -> Number? {
  claim (result is none) == (bottom.value() == 0)
  claim if result is some(number) { number.is_ratio(top.value(), bottom.value()) }

  if bottom.is_zero() { none } else { in_lowest_terms(top, bottom) }
}

fn in_lowest_terms(top: Integer, bottom: Integer) -> Number {
  proved require bottom.value() != 0
  claim result.is_ratio(top.value(), bottom.value())

  common = Integer.from_sign_and_magnitude(bottom.negative, top.magnitude.gcd(bottom.magnitude))
  Number { numerator: divide_evenly(top, common), denominator: divide_evenly(bottom, common) }
}

// big's gcd isn't proved, so this checks that what it returned is a divisor.
fn divide_evenly(multiple: Integer, divisor: Integer) -> Integer {
  claim result.value() * divisor.value() == multiple.value()

  division = multiple.div_rem_truncated(divisor) else panic("a common divisor isn't zero")
  if not division.remainder.is_zero() { panic("a common divisor leaves no remainder") }
  division.quotient
}

pub fn Number.is_zero(self) -> Bool {
  claim result == (@top() == 0)

  @numerator.is_zero()
}

// That fractions are in lowest terms rests on big's gcd, which isn't proved. So before two are said
// to differ, this checks that their values do.
internal fn Number.differs_from(self, other: Number) -> Bool {
  claim result == (self != other)
  claim result == not @is_ratio(other.top(), other.bottom())

  if self == other { return false }
  if @sub(other).is_zero() { panic("equal fractions are reduced alike") }
  true
}

pub fn Number.add(self, other: Number) -> Number {
  claim result.is_ratio(
    @top() * other.bottom() + other.top() * @bottom(),
    @bottom() * other.bottom(),
  )

  top = @numerator.mul(other.denominator).add(other.numerator.mul(@denominator))
  in_lowest_terms(top, @denominator.mul(other.denominator))
}

pub fn Number.sub(self, other: Number) -> Number {
  claim result.is_ratio(
    @top() * other.bottom() - other.top() * @bottom(),
    @bottom() * other.bottom(),
  )

  top = @numerator.mul(other.denominator).sub(other.numerator.mul(@denominator))
  in_lowest_terms(top, @denominator.mul(other.denominator))
}

pub fn Number.mul(self, other: Number) -> Number {
  claim result.is_ratio(@top() * other.top(), @bottom() * other.bottom())

  in_lowest_terms(@numerator.mul(other.numerator), @denominator.mul(other.denominator))
}

// Returns none if the divisor is zero.
pub fn Number.div(self, divisor: Number) -> Number? {
  claim (result is none) == (divisor.top() == 0)
  claim if result is some(quotient) {
    quotient.is_ratio(@top() * divisor.bottom(), @bottom() * divisor.top())
  }

  Number.ratio(@numerator.mul(divisor.denominator), @denominator.mul(divisor.numerator))
}

// Returns -1, 0 or 1, as this number is less than, equal to or greater than the other.
internal fn Number.compare(self, other: Number) -> Int {
  claim (result < 0) == (@top() * other.bottom() < other.top() * @bottom())
  claim (result > 0) == (@top() * other.bottom() > other.top() * @bottom())

  @numerator.mul(other.denominator).compare(other.numerator.mul(@denominator))
}

// The unit has to be positive, here and in the next four.
internal fn Number.is_multiple_of(self, unit: Number) -> Bool {
  claim if unit.top() > 0 { result == is_multiple(ratio_of(self), unit) }

  @in_units(unit) is not none
}

// Returns none if the number isn't a whole multiple of the unit.
internal fn Number.in_units(self, unit: Number) -> Integer? {
  claim if unit.top() > 0 { (result is not none) == is_multiple(ratio_of(self), unit) }
  claim if unit.top() > 0 and result is some(count) {
    count.value() == units_in(ratio_of(self), unit)
  }

  division = @numerator.mul(unit.denominator).div_rem_floor(@denominator.mul(unit.numerator))
    else panic("a unit isn't zero")
  prove if unit.top() > 0 {
    (division.remainder.value() == 0) == is_multiple(ratio_of(self), unit)
  } by {
    scaling_keeps_order(
      division.quotient.value(),
      units_in(ratio_of(self), unit),
      @bottom() * unit.top(),
    )
  }

  if division.remainder.is_zero() { division.quotient } else { none }
}

// Returns the nearest whole number of units, in the direction that `way` says.
internal fn Number.rounded_units(self, unit: Number, way: Round) -> Integer {
  claim if unit.top() > 0 {
    is_rounded(result.value(), @top() * unit.bottom(), @bottom() * unit.top(), way)
  }

  @numerator.mul(unit.denominator).div_rounded(@denominator.mul(unit.numerator), way)
    else panic("a unit isn't zero")
}

internal fn Number.of_units(count: Integer, unit: Number) -> Number {
  claim is_share(ratio_of(result), count.value(), 1, unit)
  claim if unit.top() > 0 {
    is_multiple(ratio_of(result), unit) and units_in(ratio_of(result), unit) == count.value()
  } by {
    meaning.counts_units(ratio_of(result), count.value(), unit)
  }

  in_lowest_terms(count.mul(unit.numerator), unit.denominator)
}

internal fn Number.round_to(self, unit: Number, way: Round) -> Number {
  Number.of_units(@rounded_units(unit, way), unit)
}

// Returns the nearest number with that many decimal places, in the direction that `rounding` says.
pub fn Number.round(self, places: Size, rounding: Round) -> Number {
  // This is `round_to` with a unit of 1 / scale. Calling that would multiply twice by the unit's
  // numerator of 1, and take up to a fifth longer.
  scale = power_of_ten(places)
  units =
    @numerator.mul(scale).div_rounded(@denominator, rounding) else panic("a denominator isn't zero")
  Number.ratio(units, scale) else panic("a power of ten isn't zero")
}

fn power_of_ten(exponent: Size) -> Integer { Integer.from_int(10).pow(exponent) }

// Returns none if the number isn't whole, or is too large.
pub fn Number.to_int(self) -> Int? {
  if @denominator.to_int() == 1 { @numerator.to_int() } else { none }
}

pub fn Number.from_decimal<D: Decimal>(amount: D) -> Number {
  Number.read(amount.text()) else panic("a Decimal prints as a short decimal")
}

// Returns none if D can't hold the number exactly. To lose digits on purpose, call `round` first.
pub fn Number.to_decimal<D: Decimal>(self) -> D? { D.read("{self}") }

// Reads a decimal such as "-2.50" or "1.5e3", or a fraction such as "10/3". Returns none for
// anything else, or for a number that takes more than `max_digits` digits to write out, since a few
// bytes such as "1e999999999" could otherwise fill the memory.
pub fn Number.read(text: Str, max_digits: Size = big.max_decimal_digits) -> Number? {
  (top, after_slash) = text.cut('/')
  bottom = after_slash else return read_decimal(text, max_digits)
  numerator = try Integer.parse_decimal(top, max_digits)
  Number.ratio(numerator, try Integer.parse_decimal(bottom, max_digits))
}

fn read_decimal(text: Str, max_digits: Size) -> Number? {
  written = try decimal.split(text)
  digits = written.digits()
  (zeros, places) = (max(written.scale(), 0), max(-written.scale(), 0))
  if max(digits.size + zeros, places) > max_digits { return none }

  magnitude = try big.Nat.parse_decimal(digits, max_digits)
  units = Integer.from_sign_and_magnitude(written.is_negative, magnitude)
  Number.ratio(units.mul(power_of_ten(zeros)), power_of_ten(places))
}

// A number prints exactly: as a decimal if it has one, such as 2.5, and otherwise as 10/3.
pub Number is Shown {
  fn text(self) -> Text { @decimal_text() else "{@numerator}/{@denominator}" }
}

fn Number.decimal_text(self) -> Text? {
  // A denominator that divides some power of ten divides this one, as it has fewer factors than
  // bits.
  places = @denominator.magnitude.bit_length()
  scaled = @numerator.abs().mul(power_of_ten(places)).div_rem_truncated(@denominator)
    else panic("a denominator isn't zero")
  if not scaled.remainder.is_zero() { return none }

  digits = scaled.quotient.decimal().pad_start(places + 1, '0')
  point = digits.size - places
  sign = if @numerator.negative { "-" } else { "" }
  "{sign}{digits[..point]}.{digits[point..]}".without_trailing_zeros()
}
