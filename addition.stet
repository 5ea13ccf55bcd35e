// Finds the fields that would each finish a record.
//
// That depends on values as well as on the schema: a zero can block a division, a lookup may have
// no row that fits, and a cycle of relations may allow one value or none. So candidates.stet
// proposes values, and a field is offered only once one of them has really finished the record.

import ./agenda { Agenda }
import ./candidates
import ./meaning { breaks }
import ./record
import ./refusal
import ./schema { Schema }
import ./value { Value, Values }

// Supplying the field with this example finishes the record. Other values may or may not.
pub data Addition { field: Text, example: Value }

// `known` has all that can be derived from `supplied`, and breaks no relation.
internal fn find_all(schema: Schema, supplied: Values, known: Values) -> List<Addition> {
  claim every addition in result {
    schema.fields.has(addition.field)
      and not known.has(addition.field)
      and finishes(schema, supplied, addition.field, addition.example)
  }

  hopeful = schema.field_names()
    .filter(field => not known.has(field) and could_reach_all(schema, known, field))
  if hopeful.is_empty() { return [] }

  // Every row of a lookup may be tried, so the search leaves out all that's settled.
  open = unsettled_part(schema, known)
  settled = Map.of_pairs(open.fields.filter_map((name, _) => (name, try known.get(name))))

  var additions = List<Addition>()
  for field in hopeful {
    example = candidates.first_that(
      open,
      settled,
      field,
      value => finishes(open, settled, field, value),
    ) else continue
    if not finishes(schema, supplied, field, example) { panic("what's settled stays satisfied") }
    additions.push(Addition { field, example })
  }

  additions
}

// Returns the relations that still have an unknown field.
fn unsettled_part(schema: Schema, known: Values) -> Schema {
  Schema(
    schema.relations.filter(relation => relation.fields().any(field => not known.has(field)))
  ) catch e {
    panic("part of a valid schema is valid, but {e}")
  }
}

// Rules out most fields cheaply, by supposing that no divisor is zero and no row is missing.
fn could_reach_all(schema: Schema, known: Values, added: Text) -> Bool {
  var agenda = Agenda(schema, known)
  agenda.mark_known(schema, added)
  while agenda.next(schema) is some(step) {
    relation = schema.relations[step.relation]
    is_blocked =
      relation.rule is :lookup(lookup) and lookup.is_many_to_one and step.field != relation.target
    if not is_blocked { agenda.mark_known(schema, step.field) }
  }

  agenda.is_finished()
}

fn finishes(schema: Schema, supplied: Values, field: Text, value: Value) -> Bool {
  is_enough(schema, with_value(supplied, field, value))
}

internal fn with_value(supplied: Values, field: Text, value: Value) -> Values {
  claim result.get(field) == value
  claim every other: Text { other == field or result.get(other) == supplied.get(other) }

  var extended = copy supplied
  extended[field] = value
  extended
}

// Whether `complete` would return a whole record. This doesn't spend time on wording a refusal.
internal fn is_enough(schema: Schema, supplied: Values) -> Bool {
  spec reached = record.derive(schema, supplied).values

  claim result
    == (refusal.fits(schema, supplied)
      and (every name, _ in schema.fields { reached.has(name) })
      and every relation in schema.relations { not breaks(reached, relation) })

  if not supplied.all((field, value) => schema.kind_of(field) == value.kind()) { return false }

  values = record.derive(schema, supplied).values
  schema.fields.all((name, _) => values.has(name))
    and schema.relations.all(relation => relation.violation(values) is none)
}
