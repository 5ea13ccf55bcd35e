// Polynomials in one unknown, x, with exact coefficients.

import ./number { Number }

// `coefficients[i]` belongs to x^i. The last is never zero, so the zero polynomial has none.
pub type Polynomial { pub readonly coefficients: List<Number> }

pub fn Polynomial.new(take coefficients: List<Number>) -> Polynomial {
  var trimmed = take coefficients
  while trimmed.last() is some(last) and last.is_zero() { _ = trimmed.pop() }
  Polynomial { coefficients: trimmed }
}

pub fn Polynomial.is_zero(self) -> Bool { @coefficients.is_empty() }

// The zero polynomial's degree is -1.
pub fn Polynomial.degree(self) -> Int { @coefficients.size - 1 }

pub fn Polynomial.add(self, other: Polynomial) -> Polynomial {
  var sums = copy @coefficients
  sums.grow_to(other.coefficients.size, Number(0))
  for i, coefficient in other.coefficients { sums[i] = sums[i].add(coefficient) }
  Polynomial(sums)
}

pub fn Polynomial.sub(self, other: Polynomial) -> Polynomial { @add(other.scale(Number(-1))) }

pub fn Polynomial.scale(self, factor: Number) -> Polynomial {
  Polynomial(@coefficients.map(coefficient => coefficient.mul(factor)))
}

pub fn Polynomial.mul(self, other: Polynomial) -> Polynomial {
  if @is_zero() or other.is_zero() { return Polynomial([]) }

  var sums = List.filled(@degree() + other.degree() + 1, Number(0))
  for i, left in @coefficients {
    for j, right in other.coefficients { sums[i + j] = sums[i + j].add(left.mul(right)) }
  }

  Polynomial(sums)
}

// Returns the quotient and the remainder.
pub fn Polynomial.div_rem(self, divisor: Polynomial) -> (Polynomial, Polynomial) {
  require not divisor.is_zero()

  inverse = divisor.inverse_of_leading()
  var rest = copy @coefficients
  var quotient = List.filled(max(@degree() - divisor.degree() + 1, 0), Number(0))
  for i in reverse 0..quotient.size {
    quotient[i] = rest[i + divisor.degree()].mul(inverse)
    for j, coefficient in divisor.coefficients {
      rest[i + j] = rest[i + j].sub(coefficient.mul(quotient[i]))
    }
  }

  (Polynomial(quotient), Polynomial(rest))
}

// Returns the multiple whose last coefficient is 1. Zero stays zero.
pub fn Polynomial.monic(self) -> Polynomial {
  if @is_zero() { self } else { @scale(@inverse_of_leading()) }
}

fn Polynomial.inverse_of_leading(self) -> Number {
  Number(1).div(@coefficients[@degree()]) else panic("the last coefficient isn't zero")
}

// Returns the monic greatest common divisor.
pub fn Polynomial.gcd(self, other: Polynomial) -> Polynomial {
  var larger = @monic(), smaller = other.monic()
  while not smaller.is_zero() {
    // Scaling each remainder keeps its coefficients short.
    remainder = larger.div_rem(smaller).1.monic()
    larger = replace(edit smaller, remainder)
  }

  larger
}
