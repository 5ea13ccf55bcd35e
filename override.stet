// Works out which fields might finish a record by overriding one of its defaults.
//
// If a default quantity of 0 hides the price, supplying a quantity finishes the record, though that
// field isn't missing. So would any field that the quantity can be derived from. This module only
// follows which fields lead to which, so it may name one that can't finish, but never misses one.

import ./agenda { Agenda }
import ./cost
import ./reach
import ./record { Record }
import ./relation { Relation }
import ./schema { Schema }
import ./value { Values }
import ./work { OutOfWork, Work }

// `firm` has the values that rest on no default, which no addition can change. `defaulted` has the
// fields whose defaults may have a bearing on the missing ones, and `known` has the fields that
// might finish the record though they have a value.
internal data Leeway { firm: Values = Values(), defaulted: List<Text> = [], known: List<Text> = [] }

// This is needed even at a limit of zero, so it isn't paid for. It walks the schema a few times.
internal fn Leeway.new(schema: Schema, record: Record, missing: [Text]) -> Leeway {
  claim every field in result.known { record.values.has(field) and not record.defaulted.is_empty() }

  if record.defaulted.is_empty() { return Leeway {} }

  firm = record.without(record.defaulted)
  linked = linked_to(schema, firm, missing)
  defaulted = record.defaulted.filter(field => linked.has(field))

  // A field that was derived from the defaults can't lead to more than they do.
  if not supposing(schema, firm, schema.defaults.keys()).is_finished() {
    return Leeway { firm, defaulted }
  }

  known = schema.field_names().filter(field => linked.has(field) and record.values.has(field))
  Leeway { firm, defaulted, known }
}

// Returns, for each defaulted field, those of `fields` that might both override it and lead to all
// the others.
internal fn Leeway.rivals(self, schema: Schema, fields: [Text]) -> Map<Text, List<Text>>
    fails OutOfWork {
  declared = schema.defaults.keys()
  hopeful = @leading_to(schema, declared, fields, agenda => agenda.is_finished())
  if hopeful.is_empty() { return Map() }

  // A finished record that doesn't take this default has to get the field in some other way.
  Map.of(@defaulted, overridden => {
    others = declared.filter(field => field != overridden)
    (overridden, @leading_to(schema, others, hopeful, agenda => agenda.knows(overridden)))
  })
}

// Returns each of `fields` that might reach the goal, with the help of those that are `assumed`.
fn Leeway.leading_to(
  self,
  schema: Schema,
  assumed: [Text],
  fields: [Text],
  is_goal: fn(Agenda) -> Bool,
) -> List<Text> fails OutOfWork {
  Work.spend(cost.of_supposing(schema, @firm))
  var agenda = supposing(schema, @firm, assumed), leading = List<Text>()
  for field in fields {
    reached = suppose(edit agenda, schema, @firm, field)
    Work.spend(cost.of_text(field) + cost.of_reaching(schema, agenda, reached))
    if is_goal(agenda) { leading.push(field) }
    agenda.forget(schema, reached)
  }

  leading
}

fn supposing(schema: Schema, firm: Values, assumed: [Text]) -> Agenda {
  var agenda = Agenda(schema, firm)

  // A relation that's ready by now is blocked by values that can't change.
  while agenda.next(schema) is not none {}

  for field in assumed { _ = suppose(edit agenda, schema, firm, field) }
  agenda
}

// Marks the field as known, and all that it might lead to. Returns those that weren't known before.
fn suppose(edit agenda: Agenda, schema: Schema, firm: Values, field: Text) -> List<Text> {
  reach.follow(
    edit agenda,
    schema,
    field,
    (relation, last) => could_give(relation, last, firm),
  ).fields
}

// Only a firm zero is sure to block a division, since one that rests on a default may be
// overridden.
fn could_give(relation: Relation, field: Str, firm: Values) -> Bool {
  field == relation.target
    or not (relation.has_many_to_one_key(field) or relation.multiplies_by_zero(firm))
}

// Returns these fields, and all that relations join them to without going through a firm one.
fn linked_to(schema: Schema, firm: Values, fields: [Text]) -> Set<Text> {
  var linked = Set.of(fields), waiting = copy fields, crossed = Set<Size>()
  while waiting.pop() is some(field) {
    for index in schema.fields[field].mentions {
      if not crossed.add(index) { continue }

      for name in schema.relations[index].fields() {
        if not firm.has(name) and linked.add(name) { waiting.push(name) }
      }
    }
  }

  linked
}
