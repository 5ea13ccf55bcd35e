import ./helpers { exact, polynomial_of }
import ./work { Budget, Work }

with Work = Budget { left: :unlimited }

fn roots_of(coefficients: Str) -> List<Text> {
  rational_roots(Polynomial(coefficients.words().map(word => exact(word).numerator)))
    .map(root => "{root}")
}

expect roots_of("7") == [] and roots_of("1 3") == ["-1/3"]
expect roots_of("-9 0 4") == ["1.5", "-1.5"] and roots_of("0 0 0 5") == ["0"]
expect roots_of("-2 0 1") == [] and roots_of("1 0 1") == []
expect roots_of("-1e60 0 0 27") == ["100000000000000000000/3"]

// A root can be greater than any k-th root of a coefficient.
expect roots_of("-4 -3 1") == ["4", "-1"] and roots_of("-27 -15 -7 1") == ["9"]

// (x^2 - 13)(x^2 - 17)(x^2 - 221) has a root for every modulus, so only the last check rules it
// out.
expect roots_of("-48841 0 6851 0 -251 0 1") == []

type Top = Int where -12 <= it <= 12
type Bottom = Int where 1 <= it <= 6

test "a product of linear factors has just their roots" (roots: [(Top, Bottom); 5], count: Bottom) {
  // Its own roots are irrational, and lie among the others.
  var product = polynomial_of([-6, 0, 3]), expected = Set<Number>()
  for (top, bottom) in roots[..count - 1] {
    product = product.mul(polynomial_of([-top, bottom]))
    expected.add(exact("{top}/{bottom}"))
  }

  found = rational_roots(product)
  expect Set.of(found) == expected and found.size == expected.size
}

test "roots of any size are found, even if they're repeated" (
  roots: [(Int, u32); 3],
  other: [Int; 3],
  is_repeated: Bool,
) {
  var product = polynomial_of(other)
  if product.is_zero() { return }

  var expected = Set.of(rational_roots(product))
  for (top, below) in roots + if is_repeated { roots[..1] } else { roots[..0] } {
    bottom = Int(below) + 1
    product = product.mul(Polynomial([Integer.from_int(top).neg(), Integer.from_int(bottom)]))
    expected.add(exact("{top}/{bottom}"))
  }

  found = rational_roots(product)
  expect Set.of(found) == expected and found.size == expected.size
  for i in 1..found.size { expect found[i].sub(found[i - 1]).numerator.negative }
}

// The modulus grows in jumps, so it's only just large enough for some of these.
test "a root that's as large as the coefficients is found" {
  for root in -600..=600 {
    product = polynomial_of([-root, 1]).mul(polynomial_of([1, 0, 1]))
    expect rational_roots(product) == [Number(root)]
  }
}

test "roots that collide modulo each small prime are told apart" {
  var product = polynomial_of([1])
  for root in 1..=40 { product = product.mul(polynomial_of([-root, 1])) }
  expect rational_roots(product) == List.filled_by(40, i => Number(40 - i))
}
