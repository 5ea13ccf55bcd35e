// Finds the fields that would each finish a record.
//
// That depends on values as well as on the schema: a zero can block a division, a lookup may have
// no row that fits, and a cycle of relations may allow one value or none. So candidates.stet
// proposes values, and a field is offered only once one of them has really finished the record.

import ./candidates
import ./cost
import ./fallback
import ./override { Leeway }
import ./reach { Sieve }
import ./record { Record }
import ./refusal
import ./relation { Relation }
import ./schema { Schema }
import ./value { Value, Values }
import ./work { Budget, OutOfWork, Work, WorkLimit }

// Supplying the field with this example finishes the record. Other values may or may not.
pub data Addition { field: Text, example: Value }

// `undecided` has the fields that the search couldn't settle, or hadn't when it reached its limit.
internal data Findings { additions: List<Addition>, undecided: List<Text> }

// `:not_unless_overriding` leaves a field undecided: it can't finish the record with its defaults.
type Verdict = can_finish(Value) | cannot_finish | not_unless_overriding

// A field that has a value can only be worth supplying if it would override a default.
pub spec fn may_be_added(field: Text, known: Record, missing: [Text]) -> Bool {
  missing.has(field) or (known.values.has(field) and not known.defaulted.is_empty())
}

// `known` has all that follows from `supplied` and the defaults, and breaks no relation. `missing`
// has the fields that it lacks.
internal fn find_all(
  schema: Schema,
  supplied: Values,
  known: Record,
  missing: [Text],
  limit: WorkLimit,
) -> Findings {
  proved require every field in missing { not known.values.has(field) }
  claim every addition in result.additions {
    may_be_added(addition.field, known, missing)
      and not result.undecided.has(addition.field)
      and finishes(schema, supplied, addition.field, addition.example)
  }

  claim every field in result.undecided { may_be_added(field, known, missing) }
  claim result.undecided.filter(field => missing.has(field))
    == missing.filter(field => result.undecided.has(field))
  claim if limit == :at_most(0) {
    every field in missing { result.undecided.has(field) }
  }

  leeway = Leeway(schema, known, missing)
  fields = missing + leeway.known
  var verdicts = Map<Text, Verdict>()
  if limit != :at_most(0) {
    with Work = Budget { left: limit } {
      // The verdicts that were reached before the work ran out are kept.
      {
        if leeway.defaulted.is_empty() {
          search(schema, supplied, known.values, missing, :cannot_finish, edit verdicts)
        } else {
          search(schema, supplied, known.values, missing, :not_unless_overriding, edit verdicts)
          search_overriding(schema, supplied, known, leeway, fields, edit verdicts)
        }
      } catch OutOfWork(_) {}
    }
  }

  prove every field, verdict in verdicts {
    if verdict is :can_finish(example) { finishes(schema, supplied, field, example) }
  }

  found = findings_for(fields, verdicts)
  proof keeps_order(found.undecided, missing, leeway.known)
  found
}

proof fn keeps_order(chosen: [Text], first: [Text], second: [Text]) {
  require chosen == (first + second).filter(field => chosen.has(field))
  require every field in second { not first.has(field) }
  claim chosen.filter(field => first.has(field)) == first.filter(field => chosen.has(field))

  late = second.filter(field => chosen.has(field))
  prove late.filter(field => first.has(field)) == []
}

fn findings_for(take fields: List<Text>, verdicts: Map<Text, Verdict>) -> Findings {
  claim every addition in result.additions {
    (old fields).has(addition.field)
      and not result.undecided.has(addition.field)
      and verdicts.get(addition.field) is some(:can_finish(example))
      and identical(example, addition.example)
  }

  claim result.undecided == (old fields).filter(field => result.undecided.has(field))
  claim if verdicts.is_empty() { result.undecided == old fields }

  var additions = List<Addition>()
  for field in fields {
    if verdicts.get(field) is some(:can_finish(example)) {
      additions.push(Addition { field, example })
    }
  }

  fields.retain(field => verdicts.get(field) is none | some(:not_unless_overriding))
  Findings { additions, undecided: fields }
}

// Rules out the fields that can override no default. The others are tried again without each
// default that they might override, and then with any that would be taken in its place. They stay
// undecided if that fails.
fn search_overriding(
  schema: Schema,
  supplied: Values,
  known: Record,
  leeway: Leeway,
  fields: [Text],
  edit verdicts: Map<Text, Verdict>,
) fails OutOfWork {
  claim every field, verdict in verdicts {
    if verdict is :can_finish(example) and (old verdicts).get(field) != verdict {
      finishes(schema, supplied, field, example)
    }
  }

  left = fields.filter(field => not is_offered(verdicts, field))
  rivals = leeway.rivals(schema, left)
  hopeful = Set.of(rivals.values().flat_map(some_fields => some_fields))
  for field in left {
    needs_to_override = known.values.has(field) or verdicts.has(field)
    if needs_to_override and not hopeful.has(field) { verdicts[field] = :cannot_finish }
  }

  for overridden, overriding in rivals {
    if overriding.is_empty() { continue }

    Work.spend(cost.of_walk(schema, known.values))
    search_again(schema, supplied, known.without([overridden]), overriding, edit verdicts)
  }

  // A default that wasn't taken may fit once another is out of the way.
  if known.defaulted.size == schema.defaults.size { return }

  for overridden, overriding in rivals {
    if overriding.all(field => is_offered(verdicts, field)) { continue }

    others = schema.defaults.filter((field, _) => field != overridden)
    instead = fallback.choose(schema, leeway.firm, others)
    if instead.taken.keys() != known.defaulted.filter(field => field != overridden) {
      search_again(schema, supplied, instead.values, overriding, edit verdicts)
    }
  }
}

// Tries each of `fields` that isn't offered yet, from the values that other defaults would give.
fn search_again(
  schema: Schema,
  supplied: Values,
  known: Values,
  fields: [Text],
  edit verdicts: Map<Text, Verdict>,
) fails OutOfWork {
  missing = fields.filter(field => not known.has(field) and not is_offered(verdicts, field))
  search(schema, supplied, known, missing, :not_unless_overriding, edit verdicts)
}

fn is_offered(verdicts: Map<Text, Verdict>, field: Str) -> Bool {
  verdicts.get(field) is some(:can_finish(_))
}

// Tries to finish the record with each of `missing`, keeping the `known` values. A field that can't
// gets the verdict `failure`.
fn search(
  schema: Schema,
  supplied: Values,
  known: Values,
  missing: [Text],
  failure: Verdict,
  edit verdicts: Map<Text, Verdict>,
) fails OutOfWork {
  proved require failure is not :can_finish(_)
  claim every field, verdict in verdicts {
    if verdict is :can_finish(example) and (old verdicts).get(field) != verdict {
      finishes(schema, supplied, field, example)
    }
  }

  Work.spend(cost.of_walk(schema, known))
  var sieve = Sieve(schema, known)
  for field in missing {
    if not sieve.admit(schema, known, field) { verdicts[field] = failure }
  }

  if sieve.hopeful.is_empty() { return }

  // Every row of a lookup may be tried, so the search leaves out all that's settled.
  open = unsettled_part(schema, known)
  settled = Map.of_pairs(open.fields.filter_map((name, _) => (name, try known.get(name))))

  for field in sieve.hopeful {
    match candidates.first_to_finish(open, settled, field) {
      :finished(found) => {
        // A default that `known` leaves out may be taken all the same, and spoil the example.
        if confirm(schema, supplied, known, field, found) {
          verdicts[field] = :can_finish(found[field])
        } else if failure == :cannot_finish {
          panic("what's settled stays satisfied")
        }
      }
      :impossible => verdicts[field] = failure
      :unsure => {}
    }
  }
}

// Whether supplying the field finishes the record, as it finished the unsettled part in `found`.
fn confirm(schema: Schema, supplied: Values, known: Values, field: Text, found: Values) -> Bool
    fails OutOfWork {
  claim if succeeds and result { finishes(schema, supplied, field, found[field]) }

  // `finishes` can't be stopped, so it's paid for first. It also tries defaults, which can lead to
  // values that the search never saw, and the only way to price those is to try them here.
  cost.pay_for_check(schema, record.joined(known, found))
  if not schema.defaults.is_empty() {
    derived = record.derive(schema, with_value(supplied, field, found[field]))
    _ = fallback.choose(schema, derived.values, schema.defaults)
  }

  finishes(schema, supplied, field, found[field])
}

// Returns the relations that still have an unknown field, and what the unknown fields allow.
fn unsettled_part(schema: Schema, known: Values) -> Schema fails OutOfWork {
  var open = List<Relation>()
  for relation in schema.relations {
    if relation.fields().all(field => known.has(field)) { continue }

    Work.spend(cost.of_redeclaring(relation))
    open.push(relation)
  }

  allowed = schema.allowed.filter_map((name, declared) => if known.has(name) {
    none
  } else {
    some(declared)
  })

  for declared in allowed { Work.spend(cost.of_redeclaring_allowed(declared)) }
  Schema(open, allowed) catch e { panic("part of a valid schema is valid, but {e}") }
}

fn finishes(schema: Schema, supplied: Values, field: Text, value: Value) -> Bool {
  is_enough(schema, with_value(supplied, field, value))
}

internal fn with_value(supplied: Values, field: Text, value: Value) -> Values {
  claim result.get(field) == value
  claim every other: Text { other == field or result.get(other) == supplied.get(other) }

  var extended = copy supplied
  extended[field] = value
  extended
}

// Whether `complete` would return a whole record. This doesn't spend time on wording a refusal.
internal fn is_enough(schema: Schema, supplied: Values) -> Bool {
  spec reached = record.derive(schema, supplied)

  claim result
    == (refusal.fits(schema, supplied)
      and refusal.are_acceptable(reached.values, schema)
      and every name, _ in schema.fields { fallback.fill(schema, reached).values.has(name) })

  if not supplied.all((field, value) => schema.kind_of(field) == value.kind()) { return false }

  derived = record.derive(schema, supplied)
  if not refusal.accepts(schema, derived.values) { return false }

  filled = fallback.fill(schema, derived)
  schema.fields.all((name, _) => filled.values.has(name))
}
