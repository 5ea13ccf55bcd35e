// Falls back on defaults, once all that the supplied fields give has been derived and checked.
//
// The defaults take turns, in the order in which they were declared. One is passed over if its
// field is known by then, or if it would get the record refused. So a refusal never rests on a
// default.

import ./agenda { Agenda }
import ./allowed { breach_of }
import ./meaning { gives_no_more }
import ./record { Record }
import ./refusal
import ./relation { Relation }
import ./schema { Schema }
import ./value { Values }

// Adds the defaults that the record takes, and all that follows from them.
internal fn fill(schema: Schema, take known: Record) -> Record {
  proved require known.defaulted.is_empty()
  claim result.falls_back_from(old known, schema)
  claim if refusal.are_acceptable(old known.values, schema) {
    refusal.are_acceptable(result.values, schema)
  }

  claim every relation in schema.relations {
    if gives_no_more(relation, old known.values, schema.allowed) {
      gives_no_more(relation, result.values, schema.allowed)
    }
  }

  claim every supplied: Values {
    if (old known).is_derived_from(schema, supplied) { result.is_derived_from(schema, supplied) }
  }

  if schema.defaults.is_empty() { return known }

  taken = choose(schema, known.values, (_, _, _) => {})
  if taken.is_empty() { return known }

  filled = known.with_defaults(schema, taken)
  if not refusal.accepts(schema, filled.values) { panic("a default is only taken if it fits") }
  filled
}

// Returns the defaults to take. So that the search can pay for this, it calls `before_solving` with
// each relation that it uses, the field that it's used for, and the values so far.
internal fn choose<E>(
  schema: Schema,
  known: Values,
  before_solving: fn(Relation, Str, Values) fails E,
) -> Values fails E {
  claim if succeeds {
    result.keys() == schema.defaults.keys().filter(field => result.has(field))
      and every field, value in result {
        not known.has(field) and schema.defaults.get(field) == value
      }
  }

  var values = copy known, agenda = Agenda(schema, known), taken = Set<Text>()
  for field, value in schema.defaults {
    invariant every name, _ in known { values.has(name) and not agenda.is_unknown(name) }
    invariant every name in taken { not known.has(name) }

    if values.has(field) { continue }

    var added: List<Text> = [field]
    values[field] = value
    agenda.mark_known(schema, field)
    while agenda.next(schema) is some(step) {
      invariant every name, _ in known {
        values.has(name) and not agenda.is_unknown(name) and not added.has(name)
      }

      relation = schema.relations[step.relation]
      before_solving(relation, step.field, values)
      values[step.field] = relation.solve(step.field, values, schema.allowed) else continue
      agenda.mark_known(schema, step.field)
      added.push(step.field)
    }

    // Only what changed is checked or undone, as a schema may have a default for every line.
    fits = added.all(name => breach_of(schema.allowed, name, values[name]) is none)
      and agenda.checkable(schema, added).all(index => {
        relation = schema.relations[index]
        lacking = relation.operands.first_where(name => not values.has(name))
        before_solving(relation, lacking else relation.target, values)
        relation.violation(values, schema.allowed) is none
      })

    if fits {
      taken.add(field)
    } else {
      agenda.forget(schema, added)
      for name in added { values.swap_remove(name) }
    }
  }

  schema.defaults.filter((field, _) => taken.has(field))
}
