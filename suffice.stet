// Completes a record from whichever related fields were supplied, such as two of start, end and
// duration, and checks any extras for agreement.

pub module

import ./number
import ./record
import ./relation
import ./schema
import ./value

pub type Number = number.Number
pub type Value = value.Value
pub type Values = value.Values
pub type Kind = value.Kind
pub type Relation = relation.Relation
pub type InvalidRelation = relation.InvalidRelation
pub type Schema = schema.Schema
pub type Record = record.Record
pub type Derivation = record.Derivation

pub type Outcome = complete(Record) | incomplete(Incomplete)

// `known` has all that was supplied or could be derived.
pub data Incomplete { known: Record, undetermined: List<Text> }

pub type Refusal = unknown_field(Text) | wrong_kind(Text, Kind)

pub Refusal is Shown {
  fn text(self) -> Text {
    match self {
      :unknown_field(field) => "there's no field called {field}"
      :wrong_kind(field, :number) => "{field} has to be a number"
      :wrong_kind(field, :text) => "{field} has to be text"
    }
  }
}

// Derives the fields that weren't supplied.
pub fn complete(rules: Schema, supplied: Values) -> Outcome fails Refusal {
  claim if succeeds { record.keeps_all(result.record().values, supplied) }
  claim if succeeds and result is :complete(found) {
    every field, _ in rules.fields { found.values.has(field) }
  }

  for field, given in supplied {
    // If a misspelled field were passed over, its value would go unchecked.
    kind = rules.kind_of(field) else fail :unknown_field(field)
    if given.kind() != kind { fail :wrong_kind(field, kind) }
  }

  known = record.derive(rules, supplied)
  undetermined = rules.field_names().filter(field => not known.values.has(field))
  if undetermined.is_empty() { return :complete(known) }

  :incomplete(Incomplete { known, undetermined })
}

// Returns all that's known, whether or not it's the whole record.
pub fn Outcome.record(self) -> read Record {
  match self {
    :complete(whole) => whole
    :incomplete(incomplete) => incomplete.known
  }
}
