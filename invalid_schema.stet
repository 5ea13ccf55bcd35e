// Why a relation, a field's allowed values or a whole schema can't be declared.

import ./allowed { Breach }
import ./value { Kind, Value }

pub type InvalidSchema =
  | repeated_field(Text)
  | mixed_kinds(Text)
  | empty_lookup(Text)
  | ambiguous_key(Text, Value)
  | unit_not_positive(Text)
  | unknown_field(Text)
  | holds_text(Text)
  | declared_twice(Text)
  | step_not_positive(Text)
  | nothing_allowed(Text)
  | default_for_unknown_field(Text)
  | default_declared_twice(Text)
  | default_of_wrong_kind(Text, Kind)
  | default_not_allowed(Text, Breach)
  | default_in_no_row(Text)

pub InvalidSchema is Shown {
  fn text(self) -> Text {
    match self {
      :repeated_field(field) => "a relation names {field} twice"
      :mixed_kinds(field) => "{field} is used both as a number and as text"
      :empty_lookup(field) => "the lookup of {field} has no rows"
      :ambiguous_key(field, key) => "a lookup has two different rows where {field} is {key}"
      :unit_not_positive(field) => "{field} has to be rounded to a positive unit"
      :unknown_field(field) => "{field} has allowed values, but no relation names it"
      :holds_text(field) => "{field} holds text, so it can't have a minimum, a maximum or a step"
      :declared_twice(field) => "the allowed values of {field} are declared twice"
      :step_not_positive(field) => "the step of {field} has to be positive"
      :nothing_allowed(field) => "{field} allows no value"
      :default_for_unknown_field(field) => "{field} has a default, but no relation names it"
      :default_declared_twice(field) => "the default of {field} is declared twice"
      :default_of_wrong_kind(field, :number) => "the default of {field} has to be a number"
      :default_of_wrong_kind(field, :text) => "the default of {field} has to be text"
      :default_not_allowed(field, breach) => "the default of {field} is {breach}"
      :default_in_no_row(field) => "a lookup has no row with the default of {field}"
    }
  }
}
