// Searches a record that took defaults, where a field might finish it by overriding one of them.
//
// If a default quantity of 0 hides the price, supplying a quantity finishes the record, though that
// field isn't missing. So would any field that the quantity can be derived from. Such fields are
// the default's rivals. They're found just by following which fields lead to which, so some may not
// be able to finish, but none is missed.

import ./agenda { Agenda }
import ./cost
import ./fallback
import ./reach
import ./record { Record }
import ./relation { Relation }
import ./schema { Schema }
import ./search { Verdicts, new_examples_finish }
import ./value { Values }
import ./work { OutOfWork, Work }

// What an addition could change in a record.
internal data Leeway {
  // The values that rest on no default, which it can't change.
  firm: Values = Values(),

  // The fields whose defaults may have a bearing on the missing ones.
  defaulted: List<Text> = [],

  // The fields that might finish the record though they have a value.
  overridable: List<Text> = [],
}

// This is needed even at a limit of zero, so it isn't paid for. It walks the schema a few times.
internal fn Leeway.new(schema: Schema, record: Record, missing: [Text]) -> Leeway {
  claim every field in result.overridable {
    record.values.has(field) and not record.defaulted.is_empty()
  }

  if record.defaulted.is_empty() { return Leeway {} }

  firm = record.without(record.defaulted)
  linked = linked_to(schema, firm, missing)
  defaulted = record.defaulted.filter(field => linked.has(field))

  // A field that was derived from the defaults can't lead to more than they do.
  if not supposing(schema, firm, schema.defaults.keys()).is_finished() {
    return Leeway { firm, defaulted }
  }

  overridable = schema.field_names().filter(field => linked.has(field) and record.values.has(field))
  Leeway { firm, defaulted, overridable }
}

// Does what `search.settle` does, for the missing fields and the overridable ones. A field that
// can't finish the record with its defaults is only ruled out if it's no default's rival.
internal fn settle(
  schema: Schema,
  supplied: Values,
  record: Record,
  leeway: Leeway,
  missing: [Text],
  edit verdicts: Verdicts,
) fails OutOfWork {
  claim new_examples_finish(old verdicts, verdicts, schema, supplied)

  impossible = offer_from(schema, supplied, record.values, missing, edit verdicts)
  left = (missing + leeway.overridable).filter(field => not verdicts.has(field))
  rivals = leeway.rivals(schema, left)
  all_rivals = Set.of(rivals.values().flat_map(fields => fields))
  for field in left {
    needs_to_override = record.values.has(field) or impossible.has(field)
    if needs_to_override and not all_rivals.has(field) { verdicts[field] = :cannot_finish }
  }

  offer_rivals(schema, supplied, record, leeway.firm, rivals, edit verdicts)
}

// Tries each default's rivals without it, and then with any defaults that would be taken in its
// place. They stay undecided if that fails.
fn offer_rivals(
  schema: Schema,
  supplied: Values,
  record: Record,
  firm: Values,
  rivals: Map<Text, List<Text>>,
  edit verdicts: Verdicts,
) fails OutOfWork {
  claim new_examples_finish(old verdicts, verdicts, schema, supplied)

  for overridden, fields in rivals {
    if fields.is_empty() { continue }

    Work.spend(cost.of_walk(schema, record.values))
    _ = offer_from(schema, supplied, record.without([overridden]), fields, edit verdicts)
  }

  // A default that wasn't taken may fit once another is out of the way.
  if record.defaulted.size == schema.defaults.size { return }

  for overridden, fields in rivals {
    if fields.all(field => verdicts.has(field)) { continue }

    others = schema.defaults.filter((field, _) => field != overridden)
    instead = fallback.choose(schema, firm, others)
    if instead.taken.keys() != record.defaulted.filter(field => field != overridden) {
      _ = offer_from(schema, supplied, instead.values, fields, edit verdicts)
    }
  }
}

// Tries each of `fields` that's undecided and isn't in `known`, and offers those that finish the
// record. Returns those that can't from these values, which other defaults might yet change.
fn offer_from(
  schema: Schema,
  supplied: Values,
  known: Values,
  fields: [Text],
  edit verdicts: Verdicts,
) -> Set<Text> fails OutOfWork {
  claim new_examples_finish(old verdicts, verdicts, schema, supplied)

  missing = fields.filter(field => not known.has(field) and not verdicts.has(field))
  var impossible = Set<Text>()
  search.try_each(schema, supplied, known, missing, (field, attempt) => match attempt {
    :confirmed(example) => verdicts[field] = :can_finish(example)
    :impossible => _ = impossible.add(field)
    :spoiled | :unsure => {}
  })

  impossible
}

// Returns, for each defaulted field, those of `fields` that might both override it and lead to all
// the others.
internal fn Leeway.rivals(self, schema: Schema, fields: [Text]) -> Map<Text, List<Text>>
    fails OutOfWork {
  declared = schema.defaults.keys()
  hopeful = @leading_to(schema, declared, fields, agenda => agenda.is_finished())
  if hopeful.is_empty() { return Map() }

  // A finished record that doesn't take this default has to get the field in some other way.
  Map.of(@defaulted, overridden => {
    others = declared.filter(field => field != overridden)
    (overridden, @leading_to(schema, others, hopeful, agenda => agenda.knows(overridden)))
  })
}

// Returns each of `fields` that might reach the goal, with the help of those that are `assumed`.
fn Leeway.leading_to(
  self,
  schema: Schema,
  assumed: [Text],
  fields: [Text],
  is_goal: fn(Agenda) -> Bool,
) -> List<Text> fails OutOfWork {
  Work.spend(cost.of_supposing(schema, @firm))
  var agenda = supposing(schema, @firm, assumed), leading = List<Text>()
  for field in fields {
    reached = suppose(edit agenda, schema, @firm, field)
    Work.spend(cost.of_text(field) + cost.of_reaching(schema, agenda, reached))
    if is_goal(agenda) { leading.push(field) }
    agenda.forget(schema, reached)
  }

  leading
}

fn supposing(schema: Schema, firm: Values, assumed: [Text]) -> Agenda {
  var agenda = Agenda(schema, firm)

  // A relation that's ready by now is blocked by values that can't change.
  while agenda.next(schema) is not none {}

  for field in assumed { _ = suppose(edit agenda, schema, firm, field) }
  agenda
}

// Marks the field as known, and all that it might lead to. Returns those that weren't known before.
fn suppose(edit agenda: Agenda, schema: Schema, firm: Values, field: Text) -> List<Text> {
  reach.follow(
    edit agenda,
    schema,
    field,
    (relation, last) => could_give(relation, last, firm),
  ).fields
}

// Only a firm zero is sure to block a division, since one that rests on a default may be
// overridden.
fn could_give(relation: Relation, field: Str, firm: Values) -> Bool {
  field == relation.target
    or not (relation.has_many_to_one_key(field) or relation.multiplies_by_zero(firm))
}

// Returns these fields, and all that relations join them to without going through a firm one.
fn linked_to(schema: Schema, firm: Values, fields: [Text]) -> Set<Text> {
  var linked = Set.of(fields), waiting = copy fields, crossed = Set<Size>()
  while waiting.pop() is some(field) {
    for index in schema.fields[field].mentions {
      if not crossed.add(index) { continue }

      for name in schema.relations[index].fields() {
        if not firm.has(name) and linked.add(name) { waiting.push(name) }
      }
    }
  }

  linked
}
