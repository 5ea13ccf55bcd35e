// Polynomials modulo a prime, whose coefficients stay small however many steps are taken. Each is a
// list of coefficients, with the lowest power first.

import big { Integer }
import ./cost
import ./paid
import ./work { Work }

// The product of two residues fits in an Int.
const large_prime = 2_147_483_647

// Returns true only if no polynomial with x in it divides both. On rare pairs it can't tell.
pub fn are_surely_coprime(a: [Integer], b: [Integer]) -> Bool {
  if a.size == 1 or b.size == 1 { return true }

  // A common factor is still one modulo the prime. It keeps its degree there, if b does.
  var larger = residues(a, large_prime), smaller = residues(b, large_prime)
  if smaller.size < b.size { return false }

  while not smaller.is_empty() {
    reduce_by(edit larger, smaller)
    swap(edit larger, edit smaller)
  }

  larger.size == 1
}

// The last one is never zero.
pub fn residues(coefficients: [Integer], prime: Int) -> List<Int> {
  modulus = Integer.from_int(prime)
  var small = coefficients.map(coefficient => {
    paid.div_rem(coefficient, modulus).remainder.to_int()
      else panic("a remainder is less than the modulus")
  })

  trim(edit small)
  small
}

fn trim(edit small: List<Int>) {
  while small.last() == 0 { _ = small.pop() }
}

// Leaves the remainder.
fn reduce_by(edit rest: List<Int>, divisor: [Int]) {
  scale = inverse(divisor[divisor.size - 1], large_prime)
  while rest.size >= divisor.size {
    Work.spend(cost.of_residues(1 + divisor.size))
    shift = rest.size - divisor.size
    factor = large_prime - rest[rest.size - 1] * scale % large_prime
    for i, residue in divisor {
      rest[shift + i] = (rest[shift + i] + residue * factor) % large_prime
    }

    trim(edit rest)
  }
}

// By Fermat's little theorem, it's residue^(prime - 2).
pub fn inverse(residue: Int, prime: Int) -> Int {
  require 0 < residue < prime

  var product = 1, square = residue, exponent = prime - 2
  while exponent > 0 {
    Work.spend(cost.of_residues(2))
    if exponent % 2 == 1 { product = product * square % prime }
    square = square * square % prime
    exponent /= 2
  }

  product
}

pub fn value_at(small: [Int], x: Int, prime: Int) -> Int {
  Work.spend(cost.of_residues(1 + small.size))
  var total = 0
  for residue in reverse small { total = (total * x + residue) % prime }
  total
}

pub fn next_prime(after: Int) -> Int {
  var number = after + 1
  while not is_prime(number) { number += 1 }
  number
}

fn is_prime(number: Int) -> Bool {
  for divisor in 2..=number.isqrt() {
    Work.spend(cost.of_residues(1))
    if number % divisor == 0 { return false }
  }

  number >= 2
}
