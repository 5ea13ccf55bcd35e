// Finds the rational roots of a polynomial, without factoring any number.

import big { Integer }
import ./modular
import ./number { Number }
import ./polynomial { Polynomial }

// Returns the fractions at which the polynomial is zero, from the greatest to the least.
pub fn rational_roots(polynomial: Polynomial) -> List<Number> {
  require not polynomial.is_zero()

  whole = polynomial.primitive()
  (degree, scale) = (whole.degree(), whole.leading())
  if degree == 0 { return [] }

  // By the rational root theorem, each root is y / scale for some integer y.
  in_y =
    List.filled_by(degree, power => whole.coefficients[power].mul(scale.pow(degree - 1 - power)))
  found = if degree == 1 {
    List.filled(1, in_y[0].neg())
  } else {
    integer_roots(in_y + [Integer.from_int(1)])
  }

  found.reversed().map(y => Number.ratio(y, scale) else panic("a denominator isn't zero"))
}

// Returns the integer roots of a monic polynomial, in rising order.
fn integer_roots(coefficients: [Integer]) -> List<Integer> {
  // A high degree makes the search slow, and such a polynomial seldom has a root. A small modulus
  // nearly always shows that.
  for modulus in 2..10 * coefficients.size {
    if not has_root_modulo(coefficients, modulus) { return [] }
  }

  bound = root_bound(coefficients)
  var derivatives: List<List<Integer>> = [copy coefficients]
  while derivatives.last() is some(last) and last.size > 2 { derivatives.push(derivative(last)) }

  // Each pass leaves its polynomial with no root between two neighboring posts, unless they're only
  // 1 apart. The next pass's polynomial therefore only rises or only falls there.
  var posts: List<Integer> = [bound.neg(), bound]
  for each_order in reverse derivatives { posts = fence_roots(each_order, posts) }
  posts.filter(post => sign_at(coefficients, post) == 0)
}

fn has_root_modulo(coefficients: [Integer], modulus: Int) -> Bool {
  residues = modular.residues(coefficients, modulus)
  for y in 0..modulus {
    var total = 0
    for residue in reverse residues { total = (total * y + residue) % modulus }
    if total == 0 { return true }
  }

  false
}

// Fujiwara's bound: no root is further from zero than twice the greatest k-th root of the
// coefficient that's k places below the last.
fn root_bound(coefficients: [Integer]) -> Integer {
  degree = coefficients.size - 1
  var bits = 0
  for power, coefficient in coefficients[..degree] {
    bits = max(bits, coefficient.magnitude.bit_length().ceil_div(degree - power))
  }

  Integer.from_int(2).shl(bits)
}

fn derivative(coefficients: [Integer]) -> List<Integer> {
  List.filled_by(coefficients.size - 1, power => coefficients[power + 1].mul_int(power + 1))
}

// Adds a post on either side of each place where the sign changes between two of them.
fn fence_roots(coefficients: [Integer], posts: [Integer]) -> List<Integer> {
  signs = posts.map(post => sign_at(coefficients, post))
  var fenced = List<Integer>()
  for i, post in posts {
    if i > 0 and signs[i - 1] * signs[i] < 0 {
      before = last_with_same_sign(coefficients, posts[i - 1], post)
      fenced.extend([before, before.add_int(1)])
    }

    fenced.push(post)
  }

  fenced.dedup()
  fenced
}

// Bisects a range in which the sign changes once, for the last integer before it does.
fn last_with_same_sign(coefficients: [Integer], start: Integer, end: Integer) -> Integer {
  sign = sign_at(coefficients, start)
  var low = start, high = end
  while low.add_int(1) != high {
    middle = low.add(high).shr(1)
    if sign_at(coefficients, middle) == sign { low = middle } else { high = middle }
  }

  low
}

fn sign_at(coefficients: [Integer], y: Integer) -> Int {
  var total = Integer.from_int(0)
  for coefficient in reverse coefficients { total = total.mul(y).add(coefficient) }
  total.sign()
}
