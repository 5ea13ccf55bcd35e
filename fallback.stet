// Falls back on defaults, once all that the supplied fields give has been derived and checked.
//
// The defaults take turns, in the order in which they were declared. One is passed over if its
// field is known by then, or if it would get the record refused or make a product impossible. So a
// refusal never rests on a default.

import ./agenda { Agenda, Step }
import ./allowed { AllowedByField, breach_of }
import ./meaning { gives_no_more, is_impossible }
import ./record { Record }
import ./refusal
import ./relation { Relation }
import ./schema { Schema }
import ./value { Values }

// Adds the defaults that the record takes, and all that follows from them.
internal fn fill(schema: Schema, take known: Record) -> Record {
  proved require known.defaulted.is_empty()
  claim result.falls_back_from(old known, schema)
  claim if refusal.are_acceptable(old known.values, schema) {
    refusal.are_acceptable(result.values, schema)
  }

  claim every relation in schema.relations {
    if gives_no_more(relation, old known.values, schema.allowed) {
      gives_no_more(relation, result.values, schema.allowed)
    }
  }

  claim every relation in schema.relations {
    if is_impossible(relation, result.values) { is_impossible(relation, old known.values) }
  }

  claim every supplied: Values {
    if (old known).is_derived_from(schema, supplied) { result.is_derived_from(schema, supplied) }
  }

  if schema.defaults.is_empty() { return known }

  taken = choose(schema, known.values, schema.defaults, (_, _, _) => {}, (_, _, _) => {}).taken
  if taken.is_empty() { return known }

  was_impossible = schema.relations.map(relation => relation.is_impossible(known.values))
  filled = known.with_defaults(schema, taken)
  if not refusal.accepts(schema, filled.values) { panic("a default is only taken if it fits") }
  for index, relation in schema.relations {
    if relation.is_impossible(filled.values) and not was_impossible[index] {
      panic("no default makes a product impossible")
    }
  }

  filled
}

// `values` has all that's known once the defaults in `taken` are.
internal data Choice { taken: Values, values: Values }

// Gives each of these defaults its turn. So that the search can pay for this, it calls
// `before_solving` with each relation that it uses, the field that it's used for, and the values so
// far. It calls `before_checking` with the fields that each default has led to.
internal fn choose<E>(
  schema: Schema,
  known: Values,
  defaults: Values,
  before_solving: fn(Relation, Str, Values) fails E,
  before_checking: fn(Agenda, [Text], Values) fails E,
) -> Choice fails E {
  claim if succeeds {
    result.taken.keys() == defaults.keys().filter(field => result.taken.has(field))
      and every field, value in result.taken {
        not known.has(field) and defaults.get(field) == value
      }
  }

  var values = copy known
  var agenda = Agenda(schema, known)
  var taken = Set<Text>()
  var hopeless = Set<Text>()
  var has_zero = schema.relations.map(relation => relation.multiplies_by_zero(known))
  for field, value in defaults {
    invariant every name, _ in known { values.has(name) and not agenda.is_unknown(name) }
    invariant every name in taken { not known.has(name) }

    if values.has(field) or hopeless.has(field) { continue }

    var added: List<Text> = [field], steps = List<Step>()
    values[field] = value
    agenda.mark_known(schema, field)
    while agenda.next(schema) is some(step) {
      invariant every name, _ in known {
        values.has(name) and not agenda.is_unknown(name) and not added.has(name)
      }

      relation = schema.relations[step.relation]
      before_solving(relation, step.field, values)
      values[step.field] = relation.solve(step.field, values, schema.allowed) else continue
      agenda.mark_known(schema, step.field)
      added.push(step.field)
      steps.push(step)
    }

    // Only what changed is checked or undone, as a schema may have a default for every line.
    before_checking(agenda, added, values)
    fits = added.all(name => breach_of(schema.allowed, name, values[name]) is none)
      and agenda.checkable(schema, added).all(index => {
        relation = schema.relations[index]
        lacking = relation.operands.first_where(name => not values.has(name))
        before_solving(relation, lacking else relation.target, values)
        not is_broken(relation, values, schema.allowed)
      })
      and not added.any(name => makes_impossible(schema, name, values, has_zero))

    if fits {
      taken.add(field)
      for name in added {
        if values[name].is_zero() { note_zero(schema, name, edit has_zero) }
      }
    } else {
      // What doesn't fit now never will, so nor will any default that leads to it.
      hopeless.extend(equivalent_defaults(schema, defaults, field, steps, values, before_solving))
      agenda.forget(schema, added)
      for name in added { values.swap_remove(name) }
    }
  }

  Choice { taken: defaults.filter((field, _) => taken.has(field)), values }
}

// `steps` are all that followed from the default of `first`. Returns the fields to which they gave
// their own defaults, by relations that would also run the other way and give that first value.
fn equivalent_defaults<E>(
  schema: Schema,
  defaults: Values,
  first: Text,
  steps: [Step],
  values: Values,
  before_solving: fn(Relation, Str, Values) fails E,
) -> List<Text> fails E {
  last = steps.find_last_where(
    step => defaults.get(step.field) is some(value) and value == values[step.field]
  ) else return []

  var leads_back = Map.of_pairs([(first, true)])
  for step in steps[..=last] {
    relation = schema.relations[step.relation]
    inputs = relation.fields().filter(name => leads_back.has(name))
    leads_back[step.field] = if inputs is [input] and leads_back[input] {
      before_solving(relation, input, values)
      relation.solve(input, values, schema.allowed) == values[input]
    } else {
      false
    }
  }

  leads_back.keys().filter(field => leads_back[field] and defaults.get(field) == values[field])
}

// `violation` would subtract two totals that differ, which can take far longer than solving did.
fn is_broken(relation: Relation, values: Values, allowed: AllowedByField) -> Bool {
  if values.has(relation.target) and relation.operands.all(name => values.has(name)) {
    relation.solve(relation.target, values, allowed) != values[relation.target]
  } else {
    relation.violation(values, allowed) is not none
  }
}

// Whether this new value makes a product impossible that wasn't. `has_zero` says of each relation
// whether it multiplied by zero before, which saves going through a long product for each default.
fn makes_impossible(schema: Schema, field: Str, values: Values, has_zero: [Bool]) -> Bool {
  is_zero = values[field].is_zero()
  schema.fields[field].mentions.any(index => {
    relation = schema.relations[index]
    if field == relation.target { return has_zero[index] and not is_zero }

    is_zero and relation.is_product() and not has_zero[index] and relation.has_nonzero_total(values)
  })
}

fn note_zero(schema: Schema, field: Str, edit has_zero: List<Bool>) {
  for index in schema.fields[field].mentions {
    relation = schema.relations[index]
    if relation.is_product() and field != relation.target { has_zero[index] = true }
  }
}
