// A number that depends on one unknown, x, as a quotient of two polynomials.

import ./number { Number }
import ./polynomial { Polynomial }
import ./roots { rational_roots }

// The two have no common factor, and the bottom is monic, so == compares formulas.
pub type Formula { top: Polynomial, bottom: Polynomial }

pub fn Formula.constant(number: Number) -> Formula {
  Formula { top: Polynomial([number]), bottom: Polynomial([Number(1)]) }
}

pub fn Formula.unknown() -> Formula {
  Formula { top: Polynomial([Number(0), Number(1)]), bottom: Polynomial([Number(1)]) }
}

fn in_lowest_terms(top: Polynomial, bottom: Polynomial) -> Formula {
  leading = bottom.coefficients.last() else panic("a formula's bottom isn't zero")
  common = top.gcd(bottom).scale(leading)
  Formula { top: top.div_rem(common).0, bottom: bottom.div_rem(common).0 }
}

pub fn Formula.add(self, other: Formula) -> Formula {
  in_lowest_terms(@top.mul(other.bottom).add(other.top.mul(@bottom)), @bottom.mul(other.bottom))
}

pub fn Formula.sub(self, other: Formula) -> Formula {
  in_lowest_terms(@top.mul(other.bottom).sub(other.top.mul(@bottom)), @bottom.mul(other.bottom))
}

pub fn Formula.mul(self, other: Formula) -> Formula {
  in_lowest_terms(@top.mul(other.top), @bottom.mul(other.bottom))
}

// Returns none if the divisor is zero whatever x is.
pub fn Formula.div(self, divisor: Formula) -> Formula? {
  if divisor.top.is_zero() { return none }

  in_lowest_terms(@top.mul(divisor.bottom), @bottom.mul(divisor.top))
}

// Returns none if the value depends on x.
pub fn Formula.as_constant(self) -> Number? {
  if @top.degree() > 0 or @bottom.degree() > 0 { return none }

  @top.coefficients.first() else Number(0)
}

// Returns the values of x that make two different formulas equal.
pub fn Formula.crossings(self, other: Formula) -> List<Number> {
  require self != other

  rational_roots(@sub(other).top)
}
