// Falls back on defaults, once all that the supplied fields give has been derived and checked.
//
// The defaults take turns, in the order in which they were declared. One is passed over if its
// field is known by then, or if it would get the record refused. So a refusal never rests on a
// default.

import ./agenda { Agenda }
import ./allowed { breach_of }
import ./record { Record }
import ./refusal
import ./relation { Relation }
import ./schema { Schema }
import ./value { Values }

// Adds the defaults that the record takes, and all that follows from them.
internal fn fill(schema: Schema, take known: Record) -> Record {
  if schema.defaults.is_empty() { return known }

  taken = choose(schema, known.values, (_, _, _) => {})
  if taken.is_empty() { return known }

  filled = known.with_defaults(schema, taken)
  if not refusal.accepts(schema, filled.values) { panic("a default is only taken if it fits") }
  filled
}

// Returns the defaults to take. So that the search can pay for this, it calls `before_solving` with
// each relation that it uses, the field that it's used for, and the values so far.
internal fn choose<E>(
  schema: Schema,
  known: Values,
  before_solving: fn(Relation, Str, Values) fails E,
) -> Values fails E {
  var values = copy known, agenda = Agenda(schema, known), taken = Values()
  for field, value in schema.defaults {
    if values.has(field) { continue }

    var added: List<Text> = [field]
    values[field] = value
    agenda.mark_known(schema, field)
    while agenda.next(schema) is some(step) {
      relation = schema.relations[step.relation]
      before_solving(relation, step.field, values)
      values[step.field] = relation.solve(step.field, values, schema.allowed) else continue
      agenda.mark_known(schema, step.field)
      added.push(step.field)
    }

    // Only what changed is checked or undone, as a schema may have a default for every line.
    fits = added.all(name => breach_of(schema.allowed, name, values[name]) is none)
      and agenda.checkable(schema, added).all(index => {
        relation = schema.relations[index]
        lacking = relation.operands.first_where(name => not values.has(name))
        before_solving(relation, lacking else relation.target, values)
        relation.violation(values, schema.allowed) is none
      })

    if fits {
      taken[field] = value
    } else {
      agenda.forget(schema, added)
      for name in added { values.swap_remove(name) }
    }
  }

  taken
}
