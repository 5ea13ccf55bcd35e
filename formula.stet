// A number that depends on one unknown, x, as a quotient of two polynomials.

import big { Integer }
import ./cost
import ./number { Number }
import ./paid
import ./polynomial { Polynomial }
import ./roots { rational_roots }

// The two have no common factor, not even a whole number, and the bottom's last coefficient is
// positive. So == compares formulas.
pub type Formula { top: Polynomial, bottom: Polynomial }

pub fn Formula.constant(number: Number) -> Formula {
  Formula { top: Polynomial([number.numerator]), bottom: Polynomial([number.denominator]) }
}

pub fn Formula.unknown() -> Formula {
  (zero, one) = (Integer.from_int(0), Integer.from_int(1))
  Formula { top: Polynomial([zero, one]), bottom: Polynomial([one]) }
}

pub fn Formula.cost_of_copying(self) -> Int {
  cost.of_integers(@top.coefficients) + cost.of_integers(@bottom.coefficients)
}

// This and `mul` cancel factors before they multiply. Reducing afterward gives the same formula,
// but is far slower where a rate compounds.
pub fn Formula.add(self, other: Formula) -> Formula {
  shared = @bottom.gcd(other.bottom)
  (only_mine, only_theirs) = (@bottom.without(shared), other.bottom.without(shared))
  top = @top.mul(only_theirs).add(other.top.mul(only_mine))

  // Any factor that's left to cancel is one that both bottoms had.
  common = top.gcd(shared)
  Formula { top: top.without(common), bottom: only_mine.mul(other.bottom.without(common)) }
}

pub fn Formula.sub(self, other: Formula) -> Formula {
  @add(Formula { top: other.top.neg(), bottom: other.bottom })
}

pub fn Formula.mul(self, other: Formula) -> Formula {
  (mine, theirs) = (@top.gcd(other.bottom), other.top.gcd(@bottom))
  Formula {
    top: @top.without(mine).mul(other.top.without(theirs)),
    bottom: @bottom.without(theirs).mul(other.bottom.without(mine)),
  }
}

// Returns none if the divisor is zero whatever x is.
pub fn Formula.div(self, divisor: Formula) -> Formula? {
  if divisor.top.is_zero() { return none }

  if divisor.top.leading().negative {
    @mul(Formula { top: divisor.bottom.neg(), bottom: divisor.top.neg() })
  } else {
    @mul(Formula { top: divisor.bottom, bottom: divisor.top })
  }
}

// Returns none if the value depends on x.
pub fn Formula.as_constant(self) -> Number? {
  if @top.degree() > 0 or @bottom.degree() > 0 { return none }
  if @top.is_zero() { return Number(0) }

  paid.fraction(@top.leading(), @bottom.leading())
}

// Returns the values of x that make two different formulas equal.
pub fn Formula.crossings(self, other: Formula) -> List<Number> {
  require self != other

  rational_roots(@sub(other).top)
}
