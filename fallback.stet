// Falls back on defaults, once all that the supplied fields give has been derived and checked.
//
// The defaults take turns, in the order in which they were declared. One is passed over if its
// field is known by then, or if it would get the record refused or make a product impossible. So a
// refusal never rests on a default.

import ./cost
import ./draft { Draft }
import ./meaning { gives_no_more, is_impossible }
import ./record { Record }
import ./refusal
import ./schema { Schema }
import ./value { Values }
import ./work { Free, OutOfWork, Work }

// Adds the defaults that the record takes, and all that follows from them.
internal fn fill(schema: Schema, take derived: Record) -> Record {
  proved require derived.defaulted.is_empty()
  claim result.falls_back_from(old derived, schema)
  claim if refusal.are_acceptable(old derived.values, schema) {
    refusal.are_acceptable(result.values, schema)
  }

  claim every relation in schema.relations {
    if gives_no_more(relation, old derived.values, schema.allowed) {
      gives_no_more(relation, result.values, schema.allowed)
    }
  }

  claim every relation in schema.relations {
    if is_impossible(relation, result.values) { is_impossible(relation, old derived.values) }
  }

  claim every supplied: Values {
    if (old derived).is_derived_from(schema, supplied) { result.is_derived_from(schema, supplied) }
  }

  if schema.defaults.is_empty() { return derived }

  taken = defaults_to_take(schema, derived.values)
  if taken.is_empty() { return derived }

  was_impossible = schema.relations.map(relation => relation.is_impossible(derived.values))
  filled = derived.with_defaults(schema, taken)
  if not refusal.accepts(schema, filled.values) { panic("a default is only taken if it fits") }
  for index, relation in schema.relations {
    if relation.is_impossible(filled.values) and not was_impossible[index] {
      panic("no default makes a product impossible")
    }
  }

  filled
}

// `values` has all that's known once the defaults in `taken` are.
internal data Choice { taken: Values, values: Values }

// Gives each of these defaults its turn.
internal fn choose(schema: Schema, known: Values, defaults: Values) -> Choice fails OutOfWork {
  claim if succeeds {
    result.taken.keys() == defaults.keys().filter(field => result.taken.has(field))
      and every field, value in result.taken {
        not known.has(field) and defaults.get(field) == value
      }
  }

  cost.pay_for_draft(schema, known, defaults)
  var draft = Draft(schema, known), taken = Set<Text>(), hopeless = Set<Text>()
  for field, value in defaults {
    invariant draft.has_all(known)
    invariant every name in taken { not known.has(name) }

    if draft.values.has(field) or hopeless.has(field) { continue }

    turn = draft.begin_turn(schema, field, value)
    if draft.fits(schema, turn) {
      draft.keep(schema, turn)
      taken.add(field)
    } else {
      // What doesn't fit now never will, so nor will any default that leads to it.
      hopeless.extend(draft.equivalent_defaults(schema, defaults, turn))
      draft.undo(schema, turn)
    }
  }

  Choice { taken: defaults.filter((field, _) => taken.has(field)), values: draft.values }
}

// Only the search has a work limit, so a record's own defaults are chosen for free.
fn defaults_to_take(schema: Schema, known: Values) -> Values {
  with Work = Free {} {
    choose(schema, known, schema.defaults).taken catch OutOfWork(_) {
      panic("free work never runs out")
    }
  }
}
