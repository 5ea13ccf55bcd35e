// Tries a value for a missing field. Unlike `record.derive`, this pays for each relation before it
// uses it, since one small value can lead to numbers of any length.

import ./agenda { Agenda }
import ./allowed { AllowedByField, breach_of }
import ./cost
import ./meaning { satisfies }
import ./relation { Relation }
import ./schema { Schema }
import ./value { Value, Values }
import ./work { OutOfWork, Work }

// Whether it has every field and satisfies every relation, and the added field changed no other.
internal spec fn is_finished(whole: Values, schema: Schema, known: Values, added: Text) -> Bool {
  (every name, _ in schema.fields { whole.has(name) })
    and (every relation in schema.relations { satisfies(whole, relation) })
    and every name, value in known { name == added or whole.get(name) == value }
}

// What a search found out about a field. `:finished` holds the whole record.
internal type Finding = finished(Values) | impossible | unsure

// Returns the whole record, or none if the value doesn't finish it.
internal fn finish(schema: Schema, known: Values, field: Text, value: Value) -> Values?
    fails OutOfWork {
  claim if succeeds and result is some(whole) { is_finished(whole, schema, known, field) }

  Work.spend(cost.of_walk(schema, known) + cost.of_value(value))
  var values = copy known
  values[field] = value
  var agenda = Agenda(schema, values)
  while agenda.next(schema) is some(step) {
    invariant agenda.follows(schema)
    invariant every name, held in known {
      not agenda.is_unknown(name) and (name == field or values.get(name) == held)
    }

    values[step.field] =
      solve(schema.relations[step.relation], step.field, values, schema.allowed) else continue
    agenda.mark_known(schema, step.field)
  }

  if not schema.fields.all((name, _) => values.has(name)) { return none }

  for name, declared in schema.allowed {
    Work.spend(cost.of_allowing(declared, values[name]))
    if breach_of(schema.allowed, name, values[name]) is not none { return none }
  }

  for relation in schema.relations {
    if not holds(relation, values, schema.allowed) { return none }
  }

  values
}

fn holds(relation: Relation, values: Values, allowed: AllowedByField) -> Bool fails OutOfWork {
  claim if succeeds and result { satisfies(values, relation) }

  solve(relation, relation.target, values, allowed) == values[relation.target]
}

internal fn solve(relation: Relation, field: Str, values: Values, allowed: AllowedByField) -> Value?
    fails OutOfWork {
  cost.pay_for_solving(relation, field, values, allowed)
  value = try relation.solve(field, values, allowed)

  // How long a lookup's answer is can't be told beforehand.
  Work.spend(cost.of_value(value))
  value
}
