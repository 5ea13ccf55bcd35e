// How a product is rounded, and which factors would give a rounded total.

part proofs/rounding

import big { Integer }
import ./allowed { Allowed }
import ./meaning { Ratio, are_same, is_exactly, is_multiple, is_rounded, ratio_of, times, units_in }
import ./number { Number }
import ./range { End, Range }

internal type Rounding { internal readonly unit: Number, internal readonly way: Round }
  claim @unit.top() > 0

// Whether the exact value, rounded once, is the total.
internal spec fn Rounding.gives(self, total: Number, exact: Ratio) -> Bool {
  opaque

  claim if result { exact.bottom > 0 }

  exact.bottom > 0
    and is_multiple(ratio_of(total), @unit)
    and is_rounded(
      units_in(ratio_of(total), @unit),
      exact.top * @unit.bottom(),
      exact.bottom * @unit.top(),
      @way,
    )
}

// A rounded product that has all but one factor. `rest` is the product of the others.
internal spec data Gap { rounding: Rounding, total: Number, rest: Ratio, allowed: Allowed? }

internal spec fn Gap.is_filled_by(self, x: Ratio) -> Bool {
  opaque
  x.bottom > 0
    and @rounding.gives(@total, times(@rest, x))
    and if @allowed is some(declared) { declared.allows(x) } else { true }
}

internal spec fn Gap.has_no_fit(self) -> Bool {
  opaque
  every x: Ratio { not @is_filled_by(x) }
}

internal spec fn Gap.has_several_fits(self) -> Bool {
  opaque
  any x: Ratio {
    any y: Ratio { @is_filled_by(x) and @is_filled_by(y) and not are_same(x, y) }
  }
}

// Whether all that fits is in the range, and all that's in it fits unless it's off the step. With a
// step, both ends fit.
internal spec fn Gap.is_spanned_by(self, range: Range) -> Bool {
  opaque
  @has_fits_in(range)
    and @is_filled_by(ratio_of(range.low.value)) == range.low.fits
    and @is_filled_by(ratio_of(range.high.value)) == range.high.fits
}

spec fn Gap.has_fits_in(self, range: Range) -> Bool {
  (if @allowed?.step is some(step) { range.ends_on(step) } else { true }) and every x: Ratio {
    @is_filled_by(x) == (x.bottom > 0 and range.has(x) and @is_on_step(x))
  }
}

spec fn Gap.is_on_step(self, x: Ratio) -> Bool {
  if @allowed is some(declared) { declared.is_on_step(x) } else { true }
}

// Whether the range says all there is to know: which values fit, and whether that's one or several.
internal spec fn Gap.comes_to(self, range: Range) -> Bool {
  @is_spanned_by(range)
    and not @has_no_fit()
    and @has_several_fits() == range.is_wide()
    and (range.is_wide() or range.is_point() and @is_filled_by(ratio_of(range.low.value)))
}

// Returns none unless the unit is positive.
internal fn Rounding.of(unit: Number, way: Round) -> Rounding? {
  if unit.numerator.sign() > 0 { Rounding { unit, way } } else { none }
}

internal fn Rounding.apply(self, exact: Number) -> Number {
  spec moved = result.top() * exact.bottom() - exact.top() * result.bottom()

  claim @gives(result, ratio_of(exact))

  // Whatever the way, nobody gains or loses a whole unit.
  claim moved.abs() * @unit.bottom() < @unit.top() * result.bottom() * exact.bottom() by {
    count = units_in(ratio_of(result), @unit)
    gain = count * (exact.bottom() * @unit.top()) - exact.top() * @unit.bottom()
    meaning.counts_units(ratio_of(result), count, @unit)
    prove moved * @unit.bottom() == gain * result.bottom()
    scaling_keeps_order(gain.abs(), exact.bottom() * @unit.top(), result.bottom())
  }

  exact.round_to(@unit, @way)
}

// Returns the numbers that round to the total, or none if it isn't a multiple of the unit.
internal fn Rounding.undo(self, total: Number) -> Range? {
  claim every x: Ratio {
    if x.bottom > 0 { @gives(total, x) == (result is some(range) and range.has(x)) }
  } by {
    reach_is_right(
      units_in(ratio_of(total), @unit),
      x.top * @unit.bottom(),
      x.bottom * @unit.top(),
      @way,
    )
  }

  count = try total.in_units(@unit)
  Range { low: @end(count, is_high: false), high: @end(count, is_high: true) }
}

fn Rounding.end(self, count: Integer, is_high: Bool) -> End {
  claim every x: Ratio {
    if x.bottom > 0 {
      (if is_high { result.lets_in_below(x) } else { result.lets_in_above(x) })
        == is_in_reach(count.value(), x.top * @unit.bottom(), x.bottom * @unit.top(), @way, is_high)
    }
  }

  is_outer = count.is_zero() or count.negative != is_high
  (halves, fits) = reach(@way, is_high, is_outer, count.magnitude.is_odd())
  half_units = count.mul_int(2).add_int(if is_high { halves } else { -halves })
  value = Number.ratio(half_units.mul(@unit.numerator), @unit.denominator.mul_int(2))
    else panic("a denominator isn't zero")
  prove every x: Ratio {
    if x.bottom > 0 {
      meaning.is_at_most(ratio_of(value), x)
          == (half_units.value() * (x.bottom * @unit.top()) <= 2 * (x.top * @unit.bottom()))
        and meaning.is_at_most(x, ratio_of(value))
          == (half_units.value() * (x.bottom * @unit.top()) >= 2 * (x.top * @unit.bottom()))
    }
  } by {
    meaning.order_in_units(ratio_of(value), half_units.value(), 2, @unit, x)
  }

  End { value, fits }
}

// How many half units from a total one end of its range is, and whether that end rounds to it. An
// outer end is on the side away from zero, so a total of zero has two.
table reach(way: Round, is_high: Bool, is_outer: Bool, is_odd: Bool) -> (Int, Bool) {
  :up        | _     | true  | _ => (0, true)
  :up        | _     | false | _ => (2, false)
  :down      | _     | true  | _ => (2, false)
  :down      | _     | false | _ => (0, true)
  :ceiling   | true  | _     | _ => (0, true)
  :ceiling   | false | _     | _ => (2, false)
  :floor     | true  | _     | _ => (2, false)
  :floor     | false | _     | _ => (0, true)
  :half_up   | _     | _     | _ => (1, not is_outer)
  :half_down | _     | _     | _ => (1, is_outer)
  :half_even | _     | _     | _ => (1, not is_odd)
}

// Returns the smallest range that has each allowed factor whose product with `rest` rounds to the
// total, or none if there's no such factor.
internal fn Rounding.factors(self, total: Number, rest: Number, allowed: read Allowed?) -> Range? {
  spec gap = Gap { rounding: self, total, rest: ratio_of(rest), allowed }

  require not rest.is_zero()
  claim if result is some(range) { gap.comes_to(range) } else { gap.has_no_fit() }

  var range = (try @undo(total)).div(rest)

  if allowed is some(declared) { declared.cut_down(edit range) }
  proof gap.is_settled_by(range)
  if range.is_empty() { none } else { range }
}
