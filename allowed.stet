// The values that a number field allows.

import ./invalid_schema { InvalidSchema }
import ./meaning { Ratio, is_at_most, is_multiple, ratio_of }
import ./number { Number }
import ./range { Range }
import ./value { Value }

// Both ends are inclusive, and a value has to be a whole multiple of the step.
pub type Allowed {
  pub readonly field: Text,
  pub readonly minimum: Number?,
  pub readonly maximum: Number?,
  pub readonly step: Number?,
}
  claim if @step is some(step) { step.top() > 0 }

// A field that isn't here allows any value.
internal type AllowedByField = Map<Text, Allowed>

// The part of a declaration that a value breaks.
pub type Breach = minimum(Number) | maximum(Number) | step(Number)

pub fn Allowed.new(
  field: Str,
  minimum: Number? = none,
  maximum: Number? = none,
  step: Number? = none,
) -> Allowed fails InvalidSchema {
  claim if succeeds {
    result.field == field
      and result.minimum == minimum
      and result.maximum == maximum
      and result.step == step
  }

  if step is some(size) and size.numerator.sign() <= 0 { fail :step_not_positive(field) }

  allowed = Allowed { field, minimum, maximum, step }
  if allowed.lowest() is some(lowest) and allowed.breach_by(lowest) is not none {
    fail :nothing_allowed(field)
  }

  allowed
}

// Returns the first multiple of the step from the minimum up.
fn Allowed.lowest(self) -> Number? {
  minimum = try @minimum
  if @step is some(step) { minimum.round_to(step, :ceiling) } else { minimum }
}

internal spec fn Allowed.allows(self, x: Ratio) -> Bool {
  @is_high_enough(x) and @is_low_enough(x) and @is_on_step(x)
}

spec fn Allowed.is_high_enough(self, x: Ratio) -> Bool {
  if @minimum is some(minimum) { is_at_most(ratio_of(minimum), x) } else { true }
}

spec fn Allowed.is_low_enough(self, x: Ratio) -> Bool {
  if @maximum is some(maximum) { is_at_most(x, ratio_of(maximum)) } else { true }
}

internal spec fn Allowed.is_on_step(self, x: Ratio) -> Bool {
  if @step is some(step) { is_multiple(x, step) } else { true }
}

// Whether this is the first of the minimum, the maximum and the step that the number breaks.
internal spec fn Allowed.is_first_breach(self, breach: Breach, x: Ratio) -> Bool {
  match breach {
    :minimum(minimum) => @minimum == minimum and not @is_high_enough(x)
    :maximum(maximum) => @maximum == maximum and @is_high_enough(x) and not @is_low_enough(x)
    :step(step) => @step == step and @is_high_enough(x) and @is_low_enough(x) and not @is_on_step(x)
  }
}

fn Allowed.breach_by(self, number: Number) -> Breach? {
  claim (result is none) == @allows(ratio_of(number))
  claim if result is some(breach) { @is_first_breach(breach, ratio_of(number)) }

  if @minimum is some(minimum) and number.compare(minimum) < 0 { return :minimum(minimum) }
  if @maximum is some(maximum) and number.compare(maximum) > 0 { return :maximum(maximum) }
  if @step is some(step) and not number.is_multiple_of(step) { return :step(step) }
  none
}

// Moves the ends of a range in, as far as they can go without losing a value that's allowed.
internal fn Allowed.cut_down(self, edit range: Range) {
  claim if @step is some(step) { range.ends_on(step) }
  claim every x: Ratio {
    if x.bottom > 0 {
      (range.has(x) and @is_on_step(x)) == ((old range).has(x) and @allows(x))
    }
  }

  if @minimum is some(minimum) { range.start_at(minimum) }
  if @maximum is some(maximum) { range.stop_at(maximum) }
  if @step is some(step) { range = range.on_step(step) }
}

pub spec fn is_allowed(allowed: AllowedByField, field: Str, value: Value) -> Bool {
  if allowed.get(field) is some(declared) and value is :number(number) {
    declared.allows(ratio_of(number))
  } else {
    true
  }
}

// Returns none if the field allows the value.
internal fn breach_of(allowed: AllowedByField, field: Str, value: Value) -> Breach? {
  claim (result is none) == is_allowed(allowed, field, value)
  claim if result is some(breach) {
    allowed.get(field) is some(declared)
      and value is :number(number)
      and declared.is_first_breach(breach, ratio_of(number))
  }

  (try allowed.get(field)).breach_by(try value.as_number())
}

pub Breach is Shown {
  fn text(self) -> Text {
    match self {
      :minimum(minimum) => "below its minimum of {minimum}"
      :maximum(maximum) => "above its maximum of {maximum}"
      :step(step) => "off its step of {step}"
    }
  }
}
