// Lemmas about the order of fractions, and about whole numbers of units.

part of meaning

pub spec fn is_chain(a: Ratio, b: Ratio, c: Ratio) -> Bool {
  not is_at_most(a, b) or not is_at_most(b, c) or is_at_most(a, c)
}

pub proof fn order_of_three(a: Ratio, b: Ratio, c: Ratio) {
  require a.bottom > 0, b.bottom > 0, c.bottom > 0
  claim is_chain(a, b, c) and is_chain(a, c, b) and is_chain(b, a, c)
  claim is_chain(b, c, a) and is_chain(c, a, b) and is_chain(c, b, a)
}

pub spec fn mediant(a: Ratio, b: Ratio) -> Ratio {
  Ratio { top: a.top + b.top, bottom: a.bottom + b.bottom }
}

pub proof fn mediant_is_between(a: Ratio, b: Ratio) {
  require not is_at_most(b, a)
  claim not is_at_most(mediant(a, b), a) and not is_at_most(b, mediant(a, b))
}

// Comparing x with a quotient is comparing the divisor times x with the dividend.
pub proof fn order_of_quotient(quotient: Number, dividend: Number, divisor: Number, x: Ratio) {
  spec product = times(ratio_of(divisor), x)

  require x.bottom > 0
  require quotient.is_ratio(dividend.top() * divisor.bottom(), dividend.bottom() * divisor.top())

  claim if divisor.top() > 0 {
    is_at_most(ratio_of(quotient), x) == is_at_most(ratio_of(dividend), product)
      and is_at_most(x, ratio_of(quotient)) == is_at_most(product, ratio_of(dividend))
  } else {
    is_at_most(ratio_of(quotient), x) == is_at_most(product, ratio_of(dividend))
      and is_at_most(x, ratio_of(quotient)) == is_at_most(ratio_of(dividend), product)
  }

  ahead = x.top * quotient.bottom() - quotient.top() * x.bottom
  scaled = product.top * dividend.bottom() - dividend.top() * product.bottom
  scale = dividend.bottom() * divisor.top()
  if divisor.top() > 0 {
    same_sign(ahead, scale, scaled, quotient.bottom())
  } else {
    same_sign(-ahead, -scale, scaled, quotient.bottom())
  }
}

proof fn same_sign(a: Int, m: Int, b: Int, n: Int) {
  require m > 0, n > 0, a * m == b * n
  claim (a < 0) == (b < 0) and (a > 0) == (b > 0)
}

// Whether x is count / parts units.
pub spec fn is_share(x: Ratio, count: Int, parts: Int, unit: Number) -> Bool {
  parts * x.top * unit.bottom() == count * x.bottom * unit.top()
}

pub proof fn counts_units(x: Ratio, count: Int, unit: Number) {
  require x.bottom > 0, unit.top() > 0
  claim is_share(x, count, 1, unit) == (is_multiple(x, unit) and units_in(x, unit) == count)
}

// Comparing y with a number of units is comparing that number with y's own.
pub proof fn order_in_units(x: Ratio, count: Int, parts: Int, unit: Number, y: Ratio) {
  spec top = y.top * unit.bottom()
  spec bottom = y.bottom * unit.top()

  require x.bottom > 0, y.bottom > 0, unit.top() > 0, parts > 0, is_share(x, count, parts, unit)

  claim is_at_most(x, y) == (count * bottom <= parts * top)
  claim is_at_most(y, x) == (count * bottom >= parts * top)

  ahead = y.top * x.bottom - x.top * y.bottom
  same_sign(ahead, parts * unit.bottom(), parts * top - count * bottom, x.bottom)
}

// No multiple of the unit is between a number and the multiples on either side of it.
pub proof fn order_of_multiples(near: Ratio, count: Int, unit: Number, value: Ratio, x: Ratio) {
  spec top = value.top * unit.bottom()
  spec bottom = value.bottom * unit.top()
  spec gain = count * bottom - top

  require near.bottom > 0, value.bottom > 0, x.bottom > 0, unit.top() > 0
  require is_share(near, count, 1, unit), is_multiple(x, unit)

  claim if 0 <= gain < bottom { is_at_most(near, x) == is_at_most(value, x) }
  claim if 0 < gain <= bottom { is_at_most(near, x) == not is_at_most(x, value) }
  claim if -bottom < gain <= 0 { is_at_most(x, near) == is_at_most(x, value) }
  claim if -bottom <= gain < 0 { is_at_most(x, near) == not is_at_most(value, x) }

  own = units_in(x, unit)
  order_in_units(x, own, 1, unit, value)
  order_in_units(near, count, 1, unit, x)
}

pub proof fn rounds_to_one_number(a: Int, b: Int, top: Int, bottom: Int, way: Round) {
  require bottom > 0, is_rounded(a, top, bottom, way), is_rounded(b, top, bottom, way)
  claim a == b
}

pub proof fn rounding_ignores_scale(whole: Int, top: Int, bottom: Int, way: Round, scale: Int) {
  require bottom > 0, scale > 0
  claim is_rounded(whole, top, bottom, way) == is_rounded(whole, top * scale, bottom * scale, way)
}
