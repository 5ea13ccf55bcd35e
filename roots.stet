// Finds the rational roots of a polynomial, without factoring any number.
//
// Each is also a root modulo a prime that doesn't divide the last coefficient. So those are found
// by trying every residue, lifted to a modulus that's large enough to tell fractions apart, and
// then checked. This is Hensel lifting.

import big { Integer }
import ./modular
import ./number { Number }
import ./paid
import ./polynomial { Polynomial }

// Returns the fractions at which the polynomial is zero, from the greatest to the least.
pub fn rational_roots(polynomial: Polynomial) -> List<Number> {
  require not polynomial.is_zero()

  if polynomial.degree() == 0 { return [] }

  // This has the same roots, but none twice, as only a simple root can be lifted.
  simple = polynomial.without(polynomial.gcd(polynomial.derivative())).primitive()

  // By the rational root theorem, each root is y / scale for some integer y.
  scale = simple.leading()
  if simple.degree() == 1 { return [paid.fraction(simple.coefficients[0].neg(), scale)] }

  (prime, residues) = simple_roots_modulo_a_prime(simple)
  var tops = residues.map(residue => lifted_top(simple, prime, residue))
  tops.sort_with((a, b) => a.compare(b) > 0)
  tops.map(y => paid.fraction(y, scale)).filter(number => is_root(simple, number))
}

fn is_root(polynomial: Polynomial, number: Number) -> Bool {
  polynomial.div(Polynomial([number.numerator.neg(), number.denominator])) is not none
}

// Returns a prime that keeps the degree and makes no root a double one, and the roots modulo it.
// Only finitely many primes are unfit, since the polynomial has no repeated factor.
fn simple_roots_modulo_a_prime(polynomial: Polynomial) -> (Int, List<Int>) {
  derivative = polynomial.derivative()
  var prime = 1
  loop {
    prime = modular.next_prime(prime)
    small = modular.residues(polynomial.coefficients, prime)
    if small.size < polynomial.coefficients.size { continue }

    slopes = modular.residues(derivative.coefficients, prime)
    roots = List.filled_by(prime, x => x).filter(x => modular.value_at(small, x, prime) == 0)
    if roots.all(x => modular.value_at(slopes, x, prime) != 0) { return (prime, roots) }
  }
}

// If the residue is that of a rational root, returns that root times the last coefficient.
fn lifted_top(polynomial: Polynomial, prime: Int, residue: Int) -> Integer {
  derivative = polynomial.derivative()
  slope = modular.value_at(modular.residues(derivative.coefficients, prime), residue, prime)

  // By Cauchy's bound, the answer is less than twice the largest coefficient. It may have either
  // sign, so the modulus has to be twice that again.
  var bits = 0
  for coefficient in polynomial.coefficients {
    bits = max(bits, coefficient.magnitude.bit_length())
  }

  // Each of Newton's steps squares the modulus, for the root and for the inverse of its slope.
  var modulus = Integer.from_int(prime), root = Integer.from_int(residue)
  var inverse = Integer.from_int(modular.inverse(slope, prime))
  while modulus.magnitude.bit_length() <= bits + 2 {
    modulus = paid.mul(modulus, modulus)
    root = modulo(root.sub(paid.mul(value_modulo(polynomial, root, modulus), inverse)), modulus)
    error = paid.mul(value_modulo(derivative, root, modulus), inverse).sub_int(1)
    inverse = modulo(inverse.sub(paid.mul(inverse, error)), modulus)
  }

  top = modulo(paid.mul(root, polynomial.leading()), modulus)
  if top.shl(1).compare(modulus) > 0 { top.sub(modulus) } else { top }
}

fn value_modulo(polynomial: Polynomial, x: Integer, modulus: Integer) -> Integer {
  var total = Integer.from_int(0)
  for coefficient in reverse polynomial.coefficients {
    total = modulo(paid.add(paid.mul(total, x), coefficient), modulus)
  }

  total
}

fn modulo(number: Integer, modulus: Integer) -> Integer { paid.div_rem(number, modulus).remainder }
