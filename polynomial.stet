// Polynomials in one unknown, x. Their coefficients are whole, since reducing a fraction for each
// one would take nearly all the time.

import big { Integer }
import ./cost
import ./modular
import ./paid
import ./work { Work }

// `coefficients[i]` belongs to x^i. The last is never zero, so the zero polynomial has none.
pub type Polynomial { pub readonly coefficients: List<Integer> }

pub fn Polynomial.new(take coefficients: List<Integer>) -> Polynomial {
  var trimmed = take coefficients
  while trimmed.last() is some(last) and last.is_zero() { _ = trimmed.pop() }
  Polynomial { coefficients: trimmed }
}

pub fn Polynomial.is_zero(self) -> Bool { @coefficients.is_empty() }

// The zero polynomial's degree is -1.
pub fn Polynomial.degree(self) -> Int { @coefficients.size - 1 }

pub fn Polynomial.leading(self) -> read Integer {
  require not @is_zero()

  @coefficients[@degree()]
}

pub fn Polynomial.add(self, other: Polynomial) -> Polynomial {
  Work.spend(cost.of_integers(@coefficients))
  var sums = copy @coefficients
  sums.grow_to(other.coefficients.size, Integer.from_int(0))
  for i, coefficient in other.coefficients { sums[i] = paid.add(sums[i], coefficient) }
  Polynomial(sums)
}

pub fn Polynomial.neg(self) -> Polynomial {
  Work.spend(cost.of_integers(@coefficients))
  Polynomial(@coefficients.map(coefficient => coefficient.neg()))
}

pub fn Polynomial.mul(self, other: Polynomial) -> Polynomial {
  if @is_zero() or other.is_zero() { return Polynomial([]) }

  Work.spend(cost.of_products(@coefficients, other.coefficients))
  var sums = List.filled(@degree() + other.degree() + 1, Integer.from_int(0))
  for i, left in @coefficients {
    for j, right in other.coefficients { sums[i + j] = sums[i + j].add(left.mul(right)) }
  }

  Polynomial(sums)
}

pub fn Polynomial.derivative(self) -> Polynomial {
  Work.spend(cost.of_integers(@coefficients))
  Polynomial(List.filled_by(max(@degree(), 0), i => @coefficients[i + 1].mul_int(i + 1)))
}

// Returns none unless the quotient has whole coefficients, and leaves no remainder.
pub fn Polynomial.div(self, divisor: Polynomial) -> Polynomial? {
  require not divisor.is_zero()

  Work.spend(cost.of_integers(@coefficients))
  if divisor.degree() == 0 and divisor.leading().to_int() == 1 { return self }

  var rest = copy @coefficients
  var quotient = List.filled(max(@degree() - divisor.degree() + 1, 0), Integer.from_int(0))
  for i in reverse 0..quotient.size {
    division = paid.div_rem(rest[i + divisor.degree()], divisor.leading())
    if not division.remainder.is_zero() { return none }

    quotient[i] = division.quotient
    for j, coefficient in divisor.coefficients {
      rest[i + j] = paid.sub(rest[i + j], paid.mul(coefficient, quotient[i]))
    }
  }

  if Polynomial(rest).is_zero() { Polynomial(quotient) } else { none }
}

pub fn Polynomial.without(self, factor: Polynomial) -> Polynomial {
  @div(factor) else panic("a factor divides evenly")
}

// Returns the greatest common divisor, including any whole number that divides both. Its last
// coefficient is positive.
pub fn Polynomial.gcd(self, other: Polynomial) -> Polynomial {
  require not other.is_zero()

  whole = Polynomial([content(@coefficients, content(other.coefficients))])

  // Most pairs share no factor with x in it, and those are the ones that Euclid is slowest on.
  if modular.are_surely_coprime(@coefficients, other.coefficients) { return whole }

  var larger = @primitive(), smaller = other.primitive()
  while not smaller.is_zero() {
    remainder = larger.scaled_remainder(smaller).primitive()
    larger = replace(edit smaller, remainder)
  }

  larger.mul(whole)
}

// Returns the greatest number that divides all of these and `start`.
fn content(numbers: [Integer], start: Integer = Integer.from_int(0)) -> Integer {
  var common = start
  for number in numbers {
    if common.to_int() == 1 { break }
    common = paid.gcd(common, number)
  }

  common
}

// Returns the smallest multiple that's still whole, and whose last coefficient is positive.
pub fn Polynomial.primitive(self) -> Polynomial {
  if @is_zero() { return self }

  common = content(@coefficients)
  @without(Polynomial([if @leading().negative { common.neg() } else { common }]))
}

// Returns the remainder times some number, which keeps it whole.
fn Polynomial.scaled_remainder(self, divisor: Polynomial) -> Polynomial {
  var rest = copy self
  while rest.degree() >= divisor.degree() {
    term = List.filled(rest.degree() - divisor.degree(), Integer.from_int(0)) + [rest.leading()]
    rest = rest.mul(Polynomial([divisor.leading()])).add(divisor.mul(Polynomial(term).neg()))
  }

  rest
}
