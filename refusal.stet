// Why a record can be refused, and the checks that find out.

part proofs/refusal

import ./allowed { AllowedByField, Breach, breach_of, is_allowed }
import ./meaning {
  lacks_any_fit, names_in, agree_at, are_allowed, ratio_of, are_reduced, breaks, forces,
  is_solution, has_all_fields, lacks_row, satisfies, yields,
}
import ./record { Record }
import ./relation { Relation }
import ./schema { Schema }
import ./value { Kind, Value, Values }

pub type Refusal =
  | unknown_field(Text)
  | wrong_kind(Text, Kind)
  | supplied_twice(Text)
  | unreadable_number(Text, Size)
  | disagreement(Disagreement)
  | no_row(NoRow)
  | not_allowed(NotAllowed)
  | no_fit(NoFit)

// `held` is the field's value, as it was supplied or first derived. `computed` is what the relation
// gives it from its other fields.
pub data Disagreement { field: Text, relation: Text, held: Answer, computed: Answer }

// A lookup has no row with the value that this field holds.
pub data NoRow { field: Text, relation: Text, held: Answer }

pub data NotAllowed { field: Text, held: Answer, breach: Breach }

// No allowed value of this factor would give a rounded product's total. `sources` has the supplied
// fields behind the total and the other factors.
pub data NoFit { field: Text, relation: Text, total: Value, sources: List<Text> }

// A value, and the supplied fields behind it.
pub data Answer { value: Value, sources: List<Text> }

// Whether each supplied field is in the schema, and has the right kind of value.
pub spec fn fits(schema: Schema, supplied: Values) -> Bool {
  every field, value in supplied { schema.kind_of(field) == value.kind() }
}

// Whether the refusal names a supplied field that doesn't fit, and says what's wrong with it.
pub spec fn Refusal.is_about_misfit(self, schema: Schema, supplied: Values) -> Bool {
  match self {
    :unknown_field(field) => supplied.has(field) and schema.kind_of(field) is none
    :wrong_kind(field, kind) =>
      schema.kind_of(field) == kind and supplied.get(field) is some(value) and value.kind() != kind
    else => false
  }
}

// Whether the refusal is about the first supplied value that isn't allowed, and is true of it.
pub spec fn Refusal.is_about_first_supplied(self, schema: Schema, supplied: Values) -> Bool {
  :not_allowed(found) = self else return false
  found.is_true_in(schema)
    and found.held.sources == [found.field]
    and any index, entry in supplied.entry_list() {
      entry.key == found.field
        and entry.value == found.held.value
        and every earlier in supplied.entry_list()[..index] {
          is_allowed(schema.allowed, earlier.key, earlier.value)
        }
    }
}

// The same, for the first derived value.
pub spec fn Refusal.is_about_first_derived(self, schema: Schema, record: Record) -> Bool {
  :not_allowed(found) = self else return false
  found.is_true_in(schema)
    and found.held.is_for(record, found.field)
    and any index, step in record.derivations {
      step.field == found.field and every earlier in record.derivations[..index] {
        is_allowed(schema.allowed, earlier.field, earlier.value)
      }
    }
}

spec fn NotAllowed.is_true_in(self, schema: Schema) -> Bool {
  schema.allowed.get(@field) is some(declared)
    and @held.value is :number(number)
    and declared.is_first_breach(@breach, ratio_of(number))
}

// Whether the refusal is about the first relation that the record breaks, and is true of it.
pub spec fn Refusal.is_about_first_broken(self, schema: Schema, record: Record) -> Bool {
  any index, relation in schema.relations {
    @is_true_of(relation, record, schema.allowed) and every earlier in schema.relations[..index] {
      not breaks(record.values, earlier, schema.allowed)
    }
  }
}

spec fn Refusal.is_true_of(
  self,
  relation: Relation,
  record: Record,
  allowed: AllowedByField,
) -> Bool {
  breaks(record.values, relation, allowed) and match self {
    :disagreement(both) => both.field == relation.target
      and has_all_fields(record.values, relation)
      and both.held.is_for(record, both.field)
      and yields(relation, record.values, both.computed.value)
      and not both.computed.value.is_same_as(both.held.value)
      and record.are_sources(both.computed.sources, relation.operands)
    :no_row(missing) => lacks_row(relation, missing.field, record.values)
      and missing.held.is_for(record, missing.field)
    :no_fit(missing) => lacks_any_fit(relation, missing.field, record.values, allowed)
      and record.values.get(relation.target) == missing.total
      and record.are_sources(
        missing.sources,
        names_in(relation).filter(name => name != missing.field),
      )
    else => false
  }
}

// Whether the answer names only supplied fields, and those alone leave the field no other value.
pub spec fn Answer.is_forced(self, field: Text, schema: Schema, supplied: Values) -> Bool {
  (every source in @sources { supplied.has(source) })
    and if are_reduced(schema.relations) {
      forces(schema, supplied, @sources, field, @value)
    } else {
      true
    }
}

spec fn Answer.is_for(self, record: Record, field: Text) -> Bool {
  record.values.get(field) == @value and record.are_sources(@sources, [field])
}

internal fn check_fields(schema: Schema, supplied: Values) fails Refusal {
  claim succeeds == fits(schema, supplied)
  claim if fails refusal { refusal.is_about_misfit(schema, supplied) }

  for field, value in supplied {
    // If a misspelled field were passed over, its value would go unchecked.
    kind = schema.kind_of(field) else fail :unknown_field(field)
    if value.kind() != kind { fail :wrong_kind(field, kind) }
  }
}

// This comes before deriving, which a value that's far out of range could make slow.
internal fn check_supplied(schema: Schema, supplied: Values) fails Refusal {
  claim succeeds == are_allowed(supplied, schema.allowed)
  claim if fails refusal { refusal.is_about_first_supplied(schema, supplied) }

  if schema.allowed.is_empty() { return }

  for field, value in supplied {
    breach = breach_of(schema.allowed, field, value) else continue
    fail :not_allowed(NotAllowed { field, held: Answer { value, sources: [field] }, breach })
  }
}

internal fn check_derived(schema: Schema, record: Record) fails Refusal {
  proved require every step in record.derivations { record.values.get(step.field) == step.value }
  claim succeeds
    == every step in record.derivations { is_allowed(schema.allowed, step.field, step.value) }
  claim if fails refusal { refusal.is_about_first_derived(schema, record) }

  if schema.allowed.is_empty() { return }

  for step in record.derivations {
    breach = breach_of(schema.allowed, step.field, step.value) else continue
    fail :not_allowed(NotAllowed {
      field: step.field,
      held: answer_for(record, step.field),
      breach,
    })
  }
}

// Fails for the first relation that the record breaks.
internal fn check_relations(schema: Schema, record: Record) fails Refusal {
  claim if succeeds {
    every relation in schema.relations {
      if has_all_fields(record.values, relation) { satisfies(record.values, relation) }
    }
  }

  claim fails
    == any relation in schema.relations { breaks(record.values, relation, schema.allowed) }
  claim if fails refusal { refusal.is_about_first_broken(schema, record) }

  for relation in schema.relations {
    violation = relation.violation(record.values, schema.allowed) else continue
    match violation {
      :differs(computed) => fail :disagreement(Disagreement {
        field: relation.target,
        relation: "{relation}",
        held: answer_for(record, relation.target),
        computed: Answer { value: computed, sources: record.sources(relation.operands) },
      })
      :no_row(field) =>
        fail :no_row(NoRow { field, relation: "{relation}", held: answer_for(record, field) })
      :no_fit(field) => fail :no_fit(NoFit {
        field,
        relation: "{relation}",
        total: record.values[relation.target],
        sources: record.sources(relation.fields().filter(name => name != field)),
      })
    }
  }
}

pub spec fn are_acceptable(values: Values, schema: Schema) -> Bool {
  are_allowed(values, schema.allowed)
    and every relation in schema.relations { not breaks(values, relation, schema.allowed) }
}

// Unlike the checks above, this spends no time on wording a refusal.
internal fn accepts(schema: Schema, values: Values) -> Bool {
  claim result == are_acceptable(values, schema)

  values.all((name, value) => breach_of(schema.allowed, name, value) is none)
    and schema.relations.all(relation => relation.violation(values, schema.allowed) is none)
}

fn answer_for(record: Record, field: Text) -> Answer {
  claim result.is_for(record, field)

  Answer { value: record.values[field], sources: record.sources([field]) }
}

pub Refusal is Shown {
  fn text(self) -> Text {
    match self {
      :unknown_field(field) => "there's no field called {field}"
      :wrong_kind(field, :number) => "{field} has to be a number"
      :wrong_kind(field, :text) => "{field} has to be text"
      :supplied_twice(field) => "{field} was supplied twice"
      :unreadable_number(field, max_digits) =>
        "{field} has to be a number of at most {max_digits} digits"
      :disagreement(both) =>
        "{both.field} is {both.held}, but {both.relation} gives {both.computed}"
      :no_row(missing) =>
        "{missing.field} is {missing.held}, but {missing.relation} has no such row"
      :not_allowed(found) => "{found.field} is {found.held}, which is {found.breach}"
      :no_fit(missing) => {
        total = Answer { value: missing.total, sources: missing.sources }
        "no {missing.field} fits {missing.relation} with a total of {total}"
      }
    }
  }
}

pub Answer is Shown {
  fn text(self) -> Text {
    if @sources.is_empty() { "{@value}" } else { "{@value} (from {@sources.join(", ")})" }
  }
}
