// Works out which fields a field might lead to, with no value for it and no arithmetic.
//
// Without values, it isn't certain whether a relation would give its last field. Each caller says
// which ones it knows wouldn't, and the rest are supposed to. So the answer may have a field that
// no value would lead to, but it never misses one.

import ./agenda { Agenda }
import ./cost
import ./relation { Relation }
import ./schema { Schema }
import ./value { Values }
import ./work { OutOfWork, Work }

// `fields` begins with the one that led to the others. `relations` has the index of each relation
// that gave one of those, in the same order.
internal data Reach { fields: List<Text> = [], relations: List<Size> = [] }

// Marks the field as known, and then each that a relation `could_give`. Returns those that weren't
// known before.
internal fn follow<E>(
  edit agenda: Agenda,
  schema: Schema,
  field: Text,
  could_give: fn(Relation, Text) -> Bool fails E,
) -> Reach fails E {
  if agenda.knows(field) { return Reach {} }

  var reached = Reach { fields: [field] }
  agenda.mark_known(schema, field)
  while agenda.next(schema) is some(step) {
    if not could_give(schema.relations[step.relation], step.field) { continue }

    agenda.mark_known(schema, step.field)
    reached.relations.push(step.relation)
    reached.fields.push(step.field)
  }

  reached
}

// Picks out the fields that might lead to all the unknown ones, supposing that nothing but a
// many-to-one lookup stands in the way. `hopeful` has those that it has admitted, and `lacking` has
// how many unknown fields each relation names.
//
// This doesn't use `follow`, for speed, since it's asked about every missing field. It stops as
// soon as it meets a hopeful field, and has no agenda to build or to set back. It also pays for
// each step before it takes it. Unlike override.stet, it doesn't look for a zero divisor. That's
// safe, since a field that it admits is then tried with real values.
internal type Sieve { lacking: List<Int>, internal readonly hopeful: Set<Text> }

internal fn Sieve.new(schema: Schema, known: Values) -> Sieve {
  lacking = schema.relations.map(relation => relation.count_lacking(known))
  Sieve { lacking, hopeful: Set() }
}

// Adds the field to `hopeful` if it might lead to all the others, and returns whether it did.
internal fn Sieve.admit(edit self, schema: Schema, known: Values, field: Text) -> Bool
    fails OutOfWork {
  if not @could_reach_all(schema, known, field) { return false }

  @hopeful.add(field)
  true
}

fn Sieve.could_reach_all(self, schema: Schema, known: Values, added: Text) -> Bool fails OutOfWork {
  var reached = Set.of([added]), filled = Map<Size, Int>(), waiting = Deque<Text>()
  waiting.push_back(added)
  while waiting.pop_front() is some(field) {
    if @hopeful.has(field) { return true }

    for index in schema.fields[field].mentions {
      Work.spend(cost.of_text(field))
      filled.increment(index)
      if filled[index] != @lacking[index] - 1 { continue }

      relation = schema.relations[index]
      Work.spend(cost.of_names(relation))
      last = relation.fields().first_where(name => not known.has(name) and not reached.has(name))
        else continue
      if relation.has_many_to_one_key(last) { continue }

      reached.add(last)
      waiting.push_back(last)
    }
  }

  known.size + reached.size == schema.fields.size
}
