import ./helpers { polynomial_of }
import ./work { Budget, Work }

with Work = Budget { left: :unlimited }

fn of(coefficients: [Int]) -> Polynomial { polynomial_of(coefficients) }

expect of([1, 2, 0, 0]) == of([1, 2]) and of([0]).is_zero() and of([5]).degree() == 0
expect of([1, 2, 3]).add(of([4])) == of([5, 2, 3]) and of([4]).add(of([1, 2]).neg()) == of([3, -2])
expect of([1, 1]).mul(of([-1, 1])) == of([-1, 0, 1]) and of([1, 1]).mul(of([])).is_zero()
expect of([-2, 0, 2]).gcd(of([3, 6, 3])) == of([1, 1]) and of([]).gcd(of([-7])) == of([7])
expect of([-4, 0, 4]).gcd(of([-6, -6])) == of([2, 2]) and of([4, 2]).gcd(of([6, 6])) == of([2])
expect of([1, 1]).div(of([2, 2])) is none and of([3]).div(of([1, 1])) is none

test "a common factor isn't lost or invented by working modulo a prime" {
  prime = 2_147_483_647
  factor = of([1, prime])
  expect factor.mul(of([1, 1])).gcd(factor.mul(of([2, 1]))) == factor
  expect of([1, 1]).gcd(of([1 + prime, 1])) == of([1])
}

test "a product divides evenly, and one with a remainder doesn't" (a: [i8; 5], b: [i8; 3], c: i8) {
  (quotient, divisor) = (of(a.map(n => Int(n))), of(b.map(n => Int(n))))
  if divisor.is_zero() { return }

  expect quotient.mul(divisor).div(divisor) == quotient
  if divisor.degree() > 0 and c != 0 {
    expect quotient.mul(divisor).add(of([c])).div(divisor) is none
  }
}

test "the gcd divides both, and any common factor divides it" (a: [i8; 4], b: [i8; 4], c: [i8; 3]) {
  factor = of(c.map(n => Int(n)))
  (left, right) = (of(a.map(n => Int(n))).mul(factor), of(b.map(n => Int(n))).mul(factor))
  if right.is_zero() { return }

  common = left.gcd(right)
  expect left.div(common) is not none and right.div(common) is not none
  expect common.div(factor) is not none and not common.leading().negative
}
