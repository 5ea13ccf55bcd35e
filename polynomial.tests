fn of(coefficients: [Int]) -> Polynomial { Polynomial(coefficients.map(whole => Number(whole))) }

expect of([1, 2, 0, 0]) == of([1, 2]) and of([0]).is_zero() and of([5]).degree() == 0
expect of([1, 2, 3]).add(of([4])) == of([5, 2, 3]) and of([4]).sub(of([1, 2])) == of([3, -2])
expect of([1, 1]).mul(of([-1, 1])) == of([-1, 0, 1]) and of([1, 1]).mul(of([])).is_zero()
expect of([-2, 0, 2]).gcd(of([3, 6, 3])) == of([1, 1]) and of([]).gcd(of([7])) == of([1])

test "a quotient and a smaller remainder give back the dividend" (a: [i8; 5], b: [i8; 3]) {
  (dividend, divisor) = (of(a.map(n => Int(n))), of(b.map(n => Int(n))))
  if divisor.is_zero() { return }

  (quotient, remainder) = dividend.div_rem(divisor)
  expect quotient.mul(divisor).add(remainder) == dividend and remainder.degree() < divisor.degree()
}
