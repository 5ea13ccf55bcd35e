fn fraction(top: Int, bottom: Int) -> Number {
  Number(top).div(Number(bottom)) else panic("the tests' denominators aren't zero")
}

expect fraction(1, 10).add(fraction(2, 10)) == fraction(3, 10)
expect fraction(1, 2).sub(fraction(5, 6)) == fraction(-1, 3)
expect fraction(10, 3).mul(Number(3)) == Number(10)
expect Number(1).div(Number(0)) is none and Number(0).div(Number(0)) is none

test "numbers outgrow an Int" {
  largest = Number(Int.max_value())
  square = largest.mul(largest)
  expect "{square.numerator}" == "85070591730234615847396907784232501249"
  expect square.div(largest) == largest
}

test "fractions are equal exactly when their values are" {
  (a, b, c, d) = (each(-4..=4), each(-6, -2, 1, 2, 3), each(-4..=4), each(-3, -1, 4, 6))
  expect (fraction(a, b) == fraction(c, d)) == (a * d == c * b)
}

test "subtraction and division undo addition and multiplication" (a: Int, b: Int, c: u32) {
  (x, y) = (fraction(a, Int(c) + 1), fraction(b, 6))
  expect x.add(y).sub(y) == x
  expect x.mul(y).div(y) == if b == 0 { none } else { some(x) }
}

expect Number.read("2.50") == fraction(5, 2) and Number.read("-.5") == fraction(-1, 2)
expect Number.read("1.5e3") == Number(1500) and Number.read("25E-3") == fraction(1, 40)
expect Number.read("-10/4") == fraction(-5, 2) and Number.read("-0") == Number(0)

test "what isn't a number isn't read as one" {
  expect Number.read(each("", "-", ".", " 1", "1,000", "1/0", "1/", "/2", "1/2/3", "nan")) is none
}

test "a number with too many digits is refused before it's worked out" {
  expect Number.read(each("1e999999999", "1e-999999999", "1e99999999999999999999999")) is none
  expect Number.read(each("999", "1e2", "1e-3", "999/998"), max_digits: 3) is not none
  expect Number.read(each("1000", "1e3", "1e-4", "1000/3", "3/1000"), max_digits: 3) is none
}

test "a number prints exactly" {
  text = each("0", "100", "-7", "2.5", "-0.04", "0.0009765625", "10/3", "-1/6")
  expect Number.read(text).map(number => "{number}") == text
}

test "a number reads back from what it prints" (top: Int, bottom: u16) {
  number = fraction(top, Int(bottom) + 1)
  expect Number.read("{number}") == number
}

type Usd = Decimal(2)

test "a conversion never rounds unless it's asked to" {
  price: Usd = -12.05
  expect Number.from_decimal(price) == fraction(-241, 20)
  expect fraction(-241, 20).to_decimal<Usd>() == price
  expect fraction(1, 8).to_decimal<Usd>() is none and fraction(1, 3).to_decimal<Usd>() is none
  expect fraction(1, 8).round(2, :half_even) == fraction(12, 100)
  expect fraction(-1, 3).round(2, :floor) == fraction(-34, 100)
  expect fraction(6, 2).to_int() == 3 and fraction(5, 2).to_int() is none
  expect Number(Int.max_value()).add(Number(1)).to_int() is none
}

test "rounding to some places is rounding to a unit of that size" (
  top: Int,
  bottom: u16,
  way: Round,
) {
  number = fraction(top, Int(bottom) + 1)
  for places in 0..5 {
    expect number.round(places, way) == number.round_to(fraction(1, Int(10).pow(places)), way)
  }
}

// The proofs don't cover this, and a lookup finds its rows by it.
test "a large fraction is reduced to the same terms however it's written" (
  top: [Int; 3],
  bottom: [u64; 3],
  factor: [Int; 4],
) {
  (a, b, common) = (joined(top), joined(bottom.map(n => Int(n >> 1))), joined(factor))
  if b.is_zero() or common.is_zero() { return }

  expect Number.ratio(a.mul(common), b.mul(common)) == Number.ratio(a, b)

  // Neighboring numbers share no factor, so these are the lowest terms.
  reduced = Number.ratio(b.add_int(1).mul(common), b.mul(common)) else panic("neither is zero")
  expect reduced.numerator == b.add_int(1) and reduced.denominator == b
}

fn joined(digits: [Int]) -> Integer {
  var total = Integer.from_int(0)
  for digit in digits { total = total.shl(63).add_int(digit) }
  total
}
