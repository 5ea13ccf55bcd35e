// Lemmas about rounding, and about the factors that fit.

part of rounding

internal proof fn Rounding.ignores_reducing(self, total: Number, a: Ratio, b: Ratio) {
  require a.bottom > 0, b.bottom > 0, are_same(a, b)
  claim @gives(total, a) == @gives(total, b)

  count = units_in(ratio_of(total), @unit)
  (up, down) = (@unit.bottom(), @unit.top())
  meaning.rounding_ignores_scale(count, a.top * up, a.bottom * down, @way, b.bottom)
  meaning.rounding_ignores_scale(count, b.top * up, b.bottom * down, @way, a.bottom)
}

internal proof fn Rounding.has_one_total(self, a: Number, b: Number, exact: Ratio) {
  require @gives(a, exact)
  claim @gives(b, exact) == are_same(ratio_of(a), ratio_of(b))

  (mine, theirs) = (units_in(ratio_of(a), @unit), units_in(ratio_of(b), @unit))
  meaning.order_in_units(ratio_of(a), mine, 1, @unit, ratio_of(b))
  if @gives(b, exact) {
    meaning.rounds_to_one_number(
      mine,
      theirs,
      exact.top * @unit.bottom(),
      exact.bottom * @unit.top(),
      @way,
    )
  }
}

// Whether top / bottom is within an end's reach of the count.
spec fn is_in_reach(count: Int, top: Int, bottom: Int, way: Round, is_high: Bool) -> Bool {
  (halves, fits) = reach(way, is_high, count == 0 or (count < 0) != is_high, count % 2 != 0)
  end = (2 * count + if is_high { halves } else { -halves }) * bottom
  if end == 2 * top { fits } else { (2 * top < end) == is_high }
}

proof fn reach_is_right(count: Int, top: Int, bottom: Int, way: Round) {
  require bottom > 0
  claim is_rounded(count, top, bottom, way)
    == (is_in_reach(count, top, bottom, way, false) and is_in_reach(count, top, bottom, way, true))
}

// Whether the two differ only in how their fractions are written.
internal spec fn Gap.is_like(self, other: Gap) -> Bool {
  @rounding == other.rounding
    and @allowed == other.allowed
    and are_same(ratio_of(@total), ratio_of(other.total))
    and @rest.bottom > 0
    and other.rest.bottom > 0
    and are_same(@rest, other.rest)
}

internal proof fn Gap.fills_alike(self, other: Gap, x: Ratio) {
  require @is_like(other)
  claim @is_filled_by(x) == other.is_filled_by(x)

  if x.bottom <= 0 { return }

  (mine, theirs) = (times(@rest, x), times(other.rest, x))
  @rounding.ignores_reducing(@total, mine, theirs)
  if @rounding.gives(@total, theirs) { @rounding.has_one_total(@total, other.total, theirs) }
  if @rounding.gives(other.total, theirs) { @rounding.has_one_total(other.total, @total, theirs) }
}

proof fn Gap.is_wide(self, range: Range) {
  require @has_fits_in(range), range.is_wide()
  claim @comes_to(range)

  (low, high) = (ratio_of(range.low.value), ratio_of(range.high.value))
  prove @is_filled_by(low) == range.low.fits and @is_filled_by(high) == range.high.fits
  if @allowed?.step is not none {
    @has_both(low, high)
    return
  }

  // Neither end need fit, so this names two values between them.
  middle = meaning.mediant(low, high)
  meaning.mediant_is_between(low, high)
  @has_both(middle, meaning.mediant(middle, high))
}

internal proof fn Gap.has_both(self, x: Ratio, y: Ratio) {
  require @is_filled_by(x), @is_filled_by(y), not are_same(x, y)
  claim @has_several_fits() and not @has_no_fit()
}

proof fn Gap.is_settled_by(self, range: Range) {
  require @has_fits_in(range)
  claim if range.is_wide() or range.is_point() { @comes_to(range) } else { @has_no_fit() }

  if range.is_wide() { @is_wide(range) }
}

internal proof fn Gap.comes_to_the_same(self, other: Gap, range: Range) {
  require @is_like(other)
  claim @comes_to(range) == other.comes_to(range)

  @has_same_fits(other)
}

internal proof fn Gap.has_same_fits(self, other: Gap) {
  require @is_like(other)
  claim every x: Ratio { @is_filled_by(x) == other.is_filled_by(x) } by { @fills_alike(other, x) }
  claim @has_no_fit() == other.has_no_fit()
  claim @has_several_fits() == other.has_several_fits()
}
