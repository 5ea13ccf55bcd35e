// Tries to finish a record with each of some fields, while its known values stay as they are.
//
// That depends on values as well as on the schema: a zero can block a division, a lookup may have
// no row that fits, and a cycle of relations may allow one value or none. So candidates.stet
// proposes values, and a field is offered only once one of them has really finished the record.

import ./candidates
import ./cost
import ./fallback
import ./reach { Sieve }
import ./record
import ./refusal
import ./relation { Relation }
import ./schema { Schema }
import ./value { Value, Values }
import ./work { OutOfWork, Work }

internal type Verdict = can_finish(Value) | cannot_finish

// A verdict is final, and a field that has none is undecided.
internal type Verdicts = Map<Text, Verdict>

// Whether each example that wasn't there before finishes the record.
internal spec fn new_examples_finish(
  before: Verdicts,
  after: Verdicts,
  schema: Schema,
  supplied: Values,
) -> Bool {
  every field, verdict in after {
    if verdict is :can_finish(example) and before.get(field) != verdict {
      finishes(schema, supplied, field, example)
    }
  }
}

// How trying a field ended.
internal type Attempt =
  // Supplying this value finishes the record.
  | confirmed(Value)
  // No value would finish it and keep the known ones.
  | impossible
  // A value finished it from the known ones, but supplying that led to other defaults, and didn't.
  | spoiled
  | unsure

// Reaches a verdict on each missing field that it can. No default that the record took may have a
// bearing on them.
internal fn settle(
  schema: Schema,
  supplied: Values,
  known: Values,
  missing: [Text],
  edit verdicts: Verdicts,
) fails OutOfWork {
  claim new_examples_finish(old verdicts, verdicts, schema, supplied)

  try_each(schema, supplied, known, missing, (field, attempt) => match attempt {
    :confirmed(example) => verdicts[field] = :can_finish(example)
    :impossible => verdicts[field] = :cannot_finish
    :spoiled => panic("what's settled stays satisfied")
    :unsure => {}
  })
}

// Tries each of `missing`, and reports on it at once, since the work may run out at any step.
internal fn try_each(
  schema: Schema,
  supplied: Values,
  known: Values,
  missing: [Text],
  report: fn(Text, Attempt),
) fails OutOfWork {
  Work.spend(cost.of_walk(schema, known))
  var sieve = Sieve(schema, known)
  for field in missing {
    if not sieve.admit(schema, known, field) { report(field, :impossible) }
  }

  if sieve.hopeful.is_empty() { return }

  // Every row of a lookup may be tried, so the search leaves out all that's settled.
  open = unsettled_part(schema, known)
  settled = Map.of_pairs(open.fields.filter_map((name, _) => (name, try known.get(name))))

  for field in sieve.hopeful {
    attempt: Attempt = match candidates.first_to_finish(open, settled, field) {
      :finished(found) if confirm(schema, supplied, known, field, found) => :confirmed(found[field])
      :finished(_) => :spoiled
      :impossible => :impossible
      :unsure => :unsure
    }

    report(field, attempt)
  }
}

// Returns the relations that still have an unknown field, and what the unknown fields allow.
fn unsettled_part(schema: Schema, known: Values) -> Schema fails OutOfWork {
  var open = List<Relation>()
  for relation in schema.relations {
    if relation.count_lacking(known) == 0 { continue }

    Work.spend(cost.of_redeclaring(relation))
    open.push(relation)
  }

  allowed = schema.allowed.filter_map((name, declared) => if known.has(name) {
    none
  } else {
    some(declared)
  })

  for declared in allowed { Work.spend(cost.of_redeclaring_allowed(declared)) }
  Schema(open, allowed) catch e { panic("part of a valid schema is valid, but {e}") }
}

// Whether supplying the field finishes the record, as it finished the unsettled part in `found`.
fn confirm(schema: Schema, supplied: Values, known: Values, field: Text, found: Values) -> Bool
    fails OutOfWork {
  claim if succeeds and result { finishes(schema, supplied, field, found[field]) }

  example = found[field]

  // `finishes` can't be stopped, so it's paid for first. It also tries defaults, which can lead to
  // values that the search never saw, and the only way to price those is to try them here.
  cost.pay_for_check(schema, record.joined(known, found))
  if not schema.defaults.is_empty() {
    derived = record.derive(schema, with_value(supplied, field, example))
    _ = fallback.choose(schema, derived.values, schema.defaults)
  }

  finishes(schema, supplied, field, example)
}

internal fn finishes(schema: Schema, supplied: Values, field: Text, value: Value) -> Bool {
  is_enough(schema, with_value(supplied, field, value))
}

internal fn with_value(supplied: Values, field: Text, value: Value) -> Values {
  claim result.get(field) == value
  claim every other: Text { other == field or result.get(other) == supplied.get(other) }

  var extended = copy supplied
  extended[field] = value
  extended
}

// Whether `complete` would return a whole record. This doesn't spend time on wording a refusal.
internal fn is_enough(schema: Schema, supplied: Values) -> Bool {
  spec reached = record.derive(schema, supplied)

  claim result
    == (refusal.fits(schema, supplied)
      and refusal.are_acceptable(reached.values, schema)
      and every name, _ in schema.fields { fallback.fill(schema, reached).values.has(name) })

  if not supplied.all((field, value) => schema.kind_of(field) == value.kind()) { return false }

  derived = record.derive(schema, supplied)
  if not refusal.accepts(schema, derived.values) { return false }

  filled = fallback.fill(schema, derived)
  schema.fields.all((name, _) => filled.values.has(name))
}
