// How a product is rounded, and which factors would give a rounded total.

import big { Integer }
import ./allowed { Allowed }
import ./meaning { Ratio, is_multiple, ratio_of, times }
import ./number { Number }
import ./range { End, Range }

internal type Rounding { internal readonly unit: Number, internal readonly way: Round }
  claim @unit.top() > 0

// Whether the exact value, rounded once, is the total.
internal spec fn Rounding.gives(self, total: Number, exact: Ratio) -> Bool {
  exact.bottom > 0
    and is_multiple(ratio_of(total), @unit)
    and meaning.is_rounded(
      meaning.units_in(total, @unit),
      exact.top * @unit.bottom(),
      exact.bottom * @unit.top(),
      @way,
    )
}

// A rounded product that has all but one factor. `rest` is the product of the others.
internal spec data Gap { rounding: Rounding, total: Number, rest: Ratio, allowed: Allowed? }

internal spec fn Gap.is_filled_by(self, x: Ratio) -> Bool {
  x.bottom > 0
    and @rounding.gives(@total, times(@rest, x))
    and if @allowed is some(declared) { declared.allows(x) } else { true }
}

internal spec fn Gap.has_no_fit(self) -> Bool {
  every x: Ratio { not @is_filled_by(x) }
}

internal spec fn Gap.has_several_fits(self) -> Bool {
  any x: Ratio {
    any y: Ratio {
      @is_filled_by(x) and @is_filled_by(y) and not meaning.are_same(x, y)
    }
  }
}

// Whether all that fits is in the range, and all that's in it fits unless it's off the step. With a
// step, both ends fit.
internal spec fn Gap.is_spanned_by(self, range: Range) -> Bool {
  step = @allowed?.step
  (every x: Ratio {
    @is_filled_by(x)
      == (x.bottom > 0
        and range.has(x)
        and if step is some(size) { is_multiple(x, size) } else { true })
  })
    and (step is none or range.low.fits and range.high.fits)
    and @is_filled_by(ratio_of(range.low.value)) == range.low.fits
    and @is_filled_by(ratio_of(range.high.value)) == range.high.fits
}

// Returns none unless the unit is positive.
internal fn Rounding.of(unit: Number, way: Round) -> Rounding? {
  if unit.numerator.sign() > 0 { Rounding { unit, way } } else { none }
}

internal fn Rounding.apply(self, exact: Number) -> Number { exact.round_to(@unit, @way) }

// Returns the numbers that round to the total, or none if it isn't a multiple of the unit.
internal fn Rounding.undo(self, total: Number) -> Range? {
  count = try total.in_units(@unit)
  Range { low: @end(count, is_high: false), high: @end(count, is_high: true) }
}

fn Rounding.end(self, count: Integer, is_high: Bool) -> End {
  is_outer = count.is_zero() or count.negative != is_high
  (halves, fits) = reach(@way, is_high, is_outer, count.magnitude.is_odd())
  top = count.mul_int(2).add_int(if is_high { halves } else { -halves }).mul(@unit.numerator)
  value = Number.ratio(top, @unit.denominator.mul_int(2)) else panic("a denominator isn't zero")
  End { value, fits }
}

// How many half units from a total one end of its range is, and whether that end rounds to it. An
// outer end is on the side away from zero, so a total of zero has two.
table reach(way: Round, is_high: Bool, is_outer: Bool, is_odd: Bool) -> (Int, Bool) {
  :up        | _     | true  | _ => (0, true)
  :up        | _     | false | _ => (2, false)
  :down      | _     | true  | _ => (2, false)
  :down      | _     | false | _ => (0, true)
  :ceiling   | true  | _     | _ => (0, true)
  :ceiling   | false | _     | _ => (2, false)
  :floor     | true  | _     | _ => (2, false)
  :floor     | false | _     | _ => (0, true)
  :half_up   | _     | _     | _ => (1, not is_outer)
  :half_down | _     | _     | _ => (1, is_outer)
  :half_even | _     | _     | _ => (1, not is_odd)
}

// Returns the smallest range that has each allowed factor whose product with `rest` rounds to the
// total, or none if there's no such factor.
internal fn Rounding.factors(self, total: Number, rest: Number, allowed: read Allowed?) -> Range? {
  require not rest.is_zero()

  var range = (try @undo(total)).div(rest)
  if allowed is some(declared) { range = declared.cut_down(range) }
  if range.is_empty() { none } else { range }
}
