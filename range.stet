// A range of numbers, each of whose ends may or may not be in it.

import ./meaning { Ratio, are_same, is_at_most, is_multiple, ratio_of, times }
import ./number { Number }

// `fits` is whether the value itself is in the range.
pub data End { value: Number, fits: Bool }
pub data Range { low: End, high: End }

internal spec fn Range.has(self, x: Ratio) -> Bool {
  @low.lets_in_above(x) and @high.lets_in_below(x)
}

internal spec fn End.lets_in_above(self, x: Ratio) -> Bool {
  if @fits { is_at_most(ratio_of(@value), x) } else { not is_at_most(x, ratio_of(@value)) }
}

internal spec fn End.lets_in_below(self, x: Ratio) -> Bool {
  if @fits { is_at_most(x, ratio_of(@value)) } else { not is_at_most(ratio_of(@value), x) }
}

internal spec fn Range.is_wide(self) -> Bool {
  not is_at_most(ratio_of(@high.value), ratio_of(@low.value))
}

internal spec fn Range.is_point(self) -> Bool {
  are_same(ratio_of(@low.value), ratio_of(@high.value)) and @low.fits and @high.fits
}

// Whether both ends fit, and are multiples of the step.
internal spec fn Range.ends_on(self, step: Number) -> Bool {
  @low.fits
    and @high.fits
    and is_multiple(ratio_of(@low.value), step)
    and is_multiple(ratio_of(@high.value), step)
}

internal fn Range.is_empty(self) -> Bool {
  claim result == not (@is_wide() or @is_point())

  order = @low.value.compare(@high.value)
  order > 0 or (order == 0 and not (@low.fits and @high.fits))
}

// Returns none if the range has more than one number. It mustn't be empty.
internal fn Range.only_value(self) -> Number? {
  claim if @is_point() { result == @low.value }
  claim if @is_wide() { result is none }

  if @low.value.compare(@high.value) == 0 { @low.value } else { none }
}

// Returns the numbers whose product with the divisor is in this range.
internal fn Range.div(self, divisor: Number) -> Range {
  require not divisor.is_zero()
  claim every x: Ratio {
    if x.bottom > 0 { result.has(x) == @has(times(ratio_of(divisor), x)) }
  }

  (low, high) = (@low.div(divisor), @high.div(divisor))
  if divisor.numerator.negative { Range { low: high, high: low } } else { Range { low, high } }
}

fn End.div(self, divisor: Number) -> End {
  claim every x: Ratio {
    if x.bottom > 0 {
      product = times(ratio_of(divisor), x)
      if divisor.top() > 0 {
        result.lets_in_above(x) == @lets_in_above(product)
          and result.lets_in_below(x) == @lets_in_below(product)
      } else {
        result.lets_in_above(x) == @lets_in_below(product)
          and result.lets_in_below(x) == @lets_in_above(product)
      }
    }
  } by {
    meaning.order_of_quotient(result.value, @value, divisor, x)
  }

  End { value: @value.div(divisor) else panic("the divisor isn't zero"), fits: @fits }
}

// Drops the part that's below the minimum.
internal fn Range.start_at(edit self, minimum: Number) {
  claim every x: Ratio {
    if x.bottom > 0 {
      @has(x) == ((old self).has(x) and is_at_most(ratio_of(minimum), x))
    }
  }

  if minimum.compare(@low.value) > 0 { @low = End { value: minimum, fits: true } }
}

internal fn Range.stop_at(edit self, maximum: Number) {
  claim every x: Ratio {
    if x.bottom > 0 {
      @has(x) == ((old self).has(x) and is_at_most(x, ratio_of(maximum)))
    }
  }

  if maximum.compare(@high.value) < 0 { @high = End { value: maximum, fits: true } }
}

// Moves each end in to the nearest multiple of the step that it lets in.
internal fn Range.on_step(self, step: Number) -> Range {
  proved require step.top() > 0
  claim result.ends_on(step)
  claim every x: Ratio {
    if x.bottom > 0 and is_multiple(x, step) { result.has(x) == @has(x) }
  }

  first = if @low.fits {
    @low.value.rounded_units(step, :ceiling)
  } else {
    @low.value.rounded_units(step, :floor).add_int(1)
  }

  last = if @high.fits {
    @high.value.rounded_units(step, :floor)
  } else {
    @high.value.rounded_units(step, :ceiling).sub_int(1)
  }

  low = End { value: Number.of_units(first, step), fits: true }
  high = End { value: Number.of_units(last, step), fits: true }
  prove every x: Ratio {
    if x.bottom > 0 and is_multiple(x, step) { low.lets_in_above(x) == @low.lets_in_above(x) }
  } by {
    meaning.order_of_multiples(ratio_of(low.value), first.value(), step, ratio_of(@low.value), x)
  }

  prove every x: Ratio {
    if x.bottom > 0 and is_multiple(x, step) { high.lets_in_below(x) == @high.lets_in_below(x) }
  } by {
    meaning.order_of_multiples(ratio_of(high.value), last.value(), step, ratio_of(@high.value), x)
  }

  Range { low, high }
}

pub Range is Shown {
  fn text(self) -> Text {
    above = if @low.fits { "at least" } else { "more than" }
    below = if @high.fits { "at most" } else { "less than" }
    "{above} {@low.value} and {below} {@high.value}"
  }
}
