fn fraction(top: Int, bottom: Int) -> Number {
  Number(top).div(Number(bottom)) else panic("the tests' denominators aren't zero")
}

expect fraction(1, 10).add(fraction(2, 10)) == fraction(3, 10)
expect fraction(1, 2).sub(fraction(5, 6)) == fraction(-1, 3)
expect fraction(10, 3).mul(Number(3)) == Number(10)
expect Number(1).div(Number(0)) is none and Number(0).div(Number(0)) is none

test "numbers outgrow an Int" {
  largest = Number(Int.max_value())
  square = largest.mul(largest)
  expect "{square.numerator}" == "85070591730234615847396907784232501249"
  expect square.div(largest) == largest
}

test "fractions are equal exactly when their values are" {
  (a, b, c, d) = (each(-4..=4), each(-6, -2, 1, 2, 3), each(-4..=4), each(-3, -1, 4, 6))
  expect (fraction(a, b) == fraction(c, d)) == (a * d == c * b)
}

test "subtraction and division undo addition and multiplication" (a: Int, b: Int, c: u32) {
  (x, y) = (fraction(a, Int(c) + 1), fraction(b, 6))
  expect x.add(y).sub(y) == x
  expect x.mul(y).div(y) == if b == 0 { none } else { some(x) }
}
