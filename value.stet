// What a field can hold.

import ./number { Number }

pub type Value = number(Number) | text(Text)
pub type Kind = number | text

// The values of a record's fields, by name.
pub type Values = Map<Text, Value>

pub fn Value.kind(self) -> Kind {
  match self {
    :number(_) => :number
    :text(_) => :text
  }
}

pub fn Value.as_number(self) -> read Number? {
  if self is :number(number) { number } else { none }
}

pub fn Value.as_text(self) -> Str? {
  if self is :text(text) { text } else { none }
}

// The field has to be known, and hold a number.
internal fn number_in(values: Values, field: Str) -> read Number {
  values.get(field)?.as_number() else panic("the other fields of an equation are known numbers")
}

internal fn Value.is_zero(self) -> Bool { self is :number(number) and number.is_zero() }

// Numbers are compared by their values, however they're written.
pub spec fn Value.is_same_as(self, other: Value) -> Bool {
  if self is :number(a) and other is :number(b) {
    a.is_ratio(b.top(), b.bottom())
  } else {
    self == other
  }
}

internal fn Value.differs_from(self, other: Value) -> Bool {
  claim result == (self != other)
  claim result == not @is_same_as(other)

  if self is :number(a) and other is :number(b) { a.differs_from(b) } else { self != other }
}

pub Value is Shown {
  fn text(self) -> Text {
    match self {
      :number(number) => "{number}"
      :text(text) => "\"{text}\""
    }
  }
}

// A type that can be given wherever a Value is wanted.
pub trait ToValue { to_value(self) -> Value }

pub Value is ToValue {
  fn to_value(self) -> Value { self }
}

pub Int is ToValue {
  fn to_value(self) -> Value { :number(Number(self)) }
}

pub Number is ToValue {
  fn to_value(self) -> Value { :number(self) }
}

pub Str is ToValue {
  fn to_value(self) -> Value { :text(self) }
}

pub Text is ToValue {
  fn to_value(self) -> Value { :text(self) }
}

pub every Decimal is ToValue {
  fn to_value(self) -> Value { :number(Number.from_decimal(self)) }
}

pub fn Value.new(value: any ToValue) -> Value { value.to_value() }
