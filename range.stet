// A range of numbers, each of whose ends may or may not be in it.

import ./meaning { Ratio, is_at_most, ratio_of }
import ./number { Number }

// `fits` is whether the value itself is in the range.
pub data End { value: Number, fits: Bool }
pub data Range { low: End, high: End }

internal spec fn Range.has(self, x: Ratio) -> Bool {
  @low.lets_in_above(x) and @high.lets_in_below(x)
}

internal spec fn End.lets_in_above(self, x: Ratio) -> Bool {
  if @fits { is_at_most(ratio_of(@value), x) } else { not is_at_most(x, ratio_of(@value)) }
}

internal spec fn End.lets_in_below(self, x: Ratio) -> Bool {
  if @fits { is_at_most(x, ratio_of(@value)) } else { not is_at_most(ratio_of(@value), x) }
}

internal fn Range.is_empty(self) -> Bool {
  order = @low.value.compare(@high.value)
  order > 0 or (order == 0 and not (@low.fits and @high.fits))
}

// Returns none if the range has more than one number. It mustn't be empty.
internal fn Range.only_value(self) -> Number? {
  if @low.value.compare(@high.value) == 0 { @low.value } else { none }
}

// Returns the numbers whose product with the divisor is in this range.
internal fn Range.div(self, divisor: Number) -> Range {
  require not divisor.is_zero()

  (low, high) = (@low.div(divisor), @high.div(divisor))
  if divisor.numerator.negative { Range { low: high, high: low } } else { Range { low, high } }
}

fn End.div(self, divisor: Number) -> End {
  End { value: @value.div(divisor) else panic("the divisor isn't zero"), fits: @fits }
}

// Returns the part that isn't below the minimum.
internal fn Range.at_least(self, minimum: Number) -> Range {
  if minimum.compare(@low.value) <= 0 { return self }

  Range { low: End { value: minimum, fits: true }, high: @high }
}

internal fn Range.at_most(self, maximum: Number) -> Range {
  if maximum.compare(@high.value) >= 0 { return self }

  Range { low: @low, high: End { value: maximum, fits: true } }
}

// Moves each end in to the nearest multiple of the step that it lets in.
internal fn Range.on_step(self, step: Number) -> Range {
  low = if @low.fits {
    @low.value.round_to(step, :ceiling)
  } else {
    @low.value.round_to(step, :floor).add(step)
  }

  high = if @high.fits {
    @high.value.round_to(step, :floor)
  } else {
    @high.value.round_to(step, :ceiling).sub(step)
  }

  Range { low: End { value: low, fits: true }, high: End { value: high, fits: true } }
}

pub Range is Shown {
  fn text(self) -> Text {
    above = if @low.fits { "at least" } else { "more than" }
    below = if @high.fits { "at most" } else { "less than" }
    "{above} {@low.value} and {below} {@high.value}"
  }
}
