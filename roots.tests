import ./helpers { exact, polynomial_of }

fn roots_of(coefficients: Str) -> List<Text> {
  rational_roots(Polynomial(coefficients.words().map(word => exact(word).numerator)))
    .map(root => "{root}")
}

expect roots_of("7") == [] and roots_of("1 3") == ["-1/3"]
expect roots_of("-9 0 4") == ["1.5", "-1.5"] and roots_of("0 0 0 5") == ["0"]
expect roots_of("-2 0 1") == [] and roots_of("1 0 1") == []
expect roots_of("-1e60 0 0 27") == ["100000000000000000000/3"]

// A root can be greater than any k-th root of a coefficient.
expect roots_of("-4 -3 1") == ["4", "-1"] and roots_of("-27 -15 -7 1") == ["9"]

// (x^2 - 13)(x^2 - 17)(x^2 - 221) has a root for every modulus, so only the search rules it out.
expect roots_of("-48841 0 6851 0 -251 0 1") == []

type Top = Int where -12 <= it <= 12
type Bottom = Int where 1 <= it <= 6

test "a product of linear factors has just their roots" (roots: [(Top, Bottom); 5], count: Bottom) {
  // Its own roots are irrational, and lie among the others.
  var product = polynomial_of([-6, 0, 3]), expected = Set<Number>()
  for (top, bottom) in roots[..count - 1] {
    product = product.mul(polynomial_of([-top, bottom]))
    expected.add(exact("{top}/{bottom}"))
  }

  found = rational_roots(product)
  expect Set.of(found) == expected and found.size == expected.size
}
