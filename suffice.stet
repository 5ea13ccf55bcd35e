// Completes a record from whichever related fields were supplied, such as two of start, end and
// duration, and checks any extras for agreement.

pub module

import big
import ./addition
import ./allowed
import ./fallback
import ./invalid_schema
import ./meaning {
  are_allowed, are_reduced, breaks, forces, has_all_fields, is_impossible, keeps_all, satisfies,
}
import ./number
import ./obstacle
import ./range
import ./record
import ./refusal
import ./relation
import ./schema
import ./search
import ./value
import ./work

pub type Number = number.Number
pub type Value = value.Value
pub type Values = value.Values
pub type Kind = value.Kind
pub type Relation = relation.Relation
pub type Allowed = allowed.Allowed
pub type Default = schema.Default
pub type InvalidSchema = invalid_schema.InvalidSchema
pub type Schema = schema.Schema
pub type Record = record.Record
pub type Derivation = record.Derivation
pub type Addition = addition.Addition
pub type Obstacle = obstacle.Obstacle
pub type Cause = obstacle.Cause
pub type Range = range.Range
pub type End = range.End
pub type Refusal = refusal.Refusal
pub type Answer = refusal.Answer
pub type Disagreement = refusal.Disagreement
pub type NoRow = refusal.NoRow
pub type NotAllowed = refusal.NotAllowed
pub type Breach = allowed.Breach
pub type NoFit = refusal.NoFit
pub type WorkLimit = work.WorkLimit

// This many units of work take about a second, or less.
pub const default_work_limit: Size = 1_000_000_000

pub type Outcome = complete(Record) | incomplete(Incomplete)

// `known` has all that was supplied, took its default or could be derived. Any one of `additions`
// would finish the record. The search couldn't tell for the `undecided` fields, because of its work
// limit, rounding, allowed values or defaults, and no other field can. Either list may have a known
// field that rests on a default, since supplying it would override that.
pub data Incomplete {
  known: Record,
  undetermined: List<Text>,
  obstacles: List<Obstacle>,
  additions: List<Addition>,
  undecided: List<Text>,
}

// Derives the fields that weren't supplied, and checks every value that can be reached twice. A
// field that can't be derived takes its default, if that fits.
// `work_limit` is only for the search for additions, and `:at_most(0)` skips that.
pub fn complete(
  rules: Schema,
  supplied: Values,
  work_limit: WorkLimit = :at_most(default_work_limit),
) -> Outcome fails Refusal {
  claim if succeeds { keeps_all(result.record().values, supplied) }
  claim if succeeds { are_allowed(result.record().values, rules.allowed) }
  claim if succeeds {
    (result is :complete(_)) == every field, _ in rules.fields { result.record().values.has(field) }
  }

  claim if succeeds {
    every rule in rules.relations {
      if result is :complete(_) or has_all_fields(result.record().values, rule) {
        satisfies(result.record().values, rule)
      }
    }
  }

  // This is all that can be reached with no default, whether or not it's returned.
  spec reached = record.derive(rules, supplied)

  // A record is refused only for a reason, and then for the first value that isn't allowed, or else
  // the first relation that it breaks. The refusal names just the supplied fields that each of its
  // answers was derived from.
  claim succeeds
    == (refusal.fits(rules, supplied)
      and are_allowed(supplied, rules.allowed)
      and are_allowed(reached.values, rules.allowed)
      and every rule in rules.relations { not breaks(reached.values, rule, rules.allowed) })
  claim if refusal.fits(rules, supplied) and fails why {
    if not are_allowed(supplied, rules.allowed) {
      why.is_about_first_supplied(rules, supplied)
    } else if not are_allowed(reached.values, rules.allowed) {
      why.is_about_first_derived(rules, reached)
    } else {
      why.is_about_first_broken(rules, reached)
    }
  }

  claim if not refusal.fits(rules, supplied) and fails why { why.is_about_misfit(rules, supplied) }

  // Nothing is guessed: each value was supplied, or a relation gave it from earlier ones without
  // dividing by zero, running a many-to-one lookup backward or choosing among factors that fit.
  claim if refusal.fits(rules, supplied) and are_allowed(supplied, rules.allowed) {
    reached.is_derived_from(rules, supplied) and reached.defaulted.is_empty()
  }

  // A default replaces none of that. Each value is supplied, or a listed default, or else derived.
  claim if succeeds { identical(result.record(), fallback.fill(rules, reached)) }
  claim if succeeds { result.record().falls_back_from(reached, rules) }
  claim if succeeds { result.record().is_derived_from(rules, supplied) }

  claim if succeeds {
    (every field in result.record().defaulted { not supplied.has(field) })
      and every step in result.record().derivations {
        not supplied.has(step.field) and not result.record().defaulted.has(step.field)
      }
  }

  // No default makes a product impossible.
  claim if succeeds {
    every rule in rules.relations {
      if is_impossible(rule, result.record().values) { is_impossible(rule, reached.values) }
    }
  }

  // Whatever the true record is, if it satisfies the relations with allowed values, it has each
  // value that's reached. If it has the defaults that were taken too, it has each that's returned.
  claim if succeeds and are_reduced(rules.relations) {
    every field, value in reached.values { forces(rules, supplied, supplied.keys(), field, value) }
  }

  claim if succeeds and are_reduced(rules.relations) {
    every field, value in result.record().values {
      forces(rules, result.record().values, result.record().given(supplied), field, value)
    }
  }

  // No supplied field that's needed for an answer goes unnamed, and the two answers really differ.
  claim if fails :disagreement(both) {
    both.held.is_forced(both.field, rules, supplied)
      and both.computed.is_forced(both.field, rules, supplied)
      and not both.computed.value.is_same_as(both.held.value)
  }

  claim if fails :no_row(missing) { missing.held.is_forced(missing.field, rules, supplied) }

  // All that one relation at a time can give is given, and each relation that can't says why.
  claim if succeeds and result is :incomplete(rest) {
    obstacle.are_all(rest.obstacles, rules, rest.known.values)
  }

  claim if succeeds and result is :incomplete(rest) {
    every field: Text {
      rest.undetermined.has(field) == (rules.fields.has(field) and not rest.known.values.has(field))
    }
  }

  // Each addition is an undetermined field, unless a default was taken, and a call that adds its
  // example gets a whole record.
  claim if succeeds and result is :incomplete(rest) {
    every offer in rest.additions {
      addition.may_be_added(offer.field, rest.known, rest.undetermined)
        and search.is_enough(rules, search.with_value(supplied, offer.field, offer.example))
    }
  }

  // The same goes for the undecided fields. The undetermined ones keep their order, and none is
  // offered.
  claim if succeeds and result is :incomplete(rest) {
    (every field in rest.undecided { addition.may_be_added(field, rest.known, rest.undetermined) })
      and rest.undecided.filter(field => rest.undetermined.has(field))
        == rest.undetermined.filter(field => rest.undecided.has(field))
      and every offer in rest.additions { not rest.undecided.has(offer.field) }
  }

  claim if succeeds and result is :incomplete(rest) and work_limit == :at_most(0) {
    every field in rest.undetermined { rest.undecided.has(field) }
  }

  claim if search.is_enough(rules, supplied) returns true { succeeds and result is :complete(_) }

  refusal.check_fields(rules, supplied)
  refusal.check_supplied(rules, supplied)
  derived = record.derive(rules, supplied)
  proof derived.is_all_allowed(rules, supplied)
  refusal.check_derived(rules, derived)
  proof derived.is_all_forced(rules, supplied)
  refusal.check_relations(rules, derived) catch why {
    proof refusal.answers_are_forced(why, rules, derived, supplied)
    fail why
  }

  known = fallback.fill(rules, derived)
  proof known.is_forced_by_given(rules, supplied)
  proof known.derives_no_default(rules, supplied)
  undetermined = rules.field_names().filter(field => not known.values.has(field))
  if undetermined.is_empty() { return :complete(known) }

  found = addition.find_all(rules, supplied, known, undetermined, work_limit)
  :incomplete(Incomplete {
    known,
    undetermined,
    obstacles: obstacle.find_all(rules, known.values),
    additions: found.additions,
    undecided: found.undecided,
  })
}

// The limit changes nothing but the additions and the undecided fields.
pub proof fn limit_only_affects_search(
  rules: Schema,
  supplied: Values,
  a: WorkLimit,
  b: WorkLimit,
) {
  claim if complete(rules, supplied, a) fails one and complete(rules, supplied, b) fails other {
    one == other
  }

  claim if complete(rules, supplied, a) returns one and complete(rules, supplied, b) returns other {
    are_alike_but_for_search(one, other)
  }
}

spec fn are_alike_but_for_search(one: Outcome, other: Outcome) -> Bool {
  if one is :incomplete(a) and other is :incomplete(b) {
    identical(a, Incomplete { ..b, additions: a.additions, undecided: a.undecided })
  } else {
    identical(one, other)
  }
}

// Reads (field, text) pairs, such as a form's, as values of the kinds that their fields hold.
// Numbers are read as `Number.read` does.
pub fn read_fields(
  rules: Schema,
  pairs: [(Str, Str)],
  max_digits: Size = big.max_decimal_digits,
) -> Values fails Refusal {
  // Each pair is read as it was written, and none is dropped, replaced or made up.
  claim succeeds == are_readable(rules, pairs, max_digits)
  claim if succeeds { holds_just(result, rules, pairs, max_digits) }

  var values = Values()
  for at, (field, text) in pairs {
    invariant are_readable(rules, pairs[..at], max_digits)
    invariant holds_just(values, rules, pairs[..at], max_digits)

    kind = rules.kind_of(field) else fail :unknown_field(field)
    if values.has(field) { fail :supplied_twice(field) }
    values[field] = match kind {
      :number =>
        :number(Number.read(text, max_digits) else fail :unreadable_number(field, max_digits))
      :text => :text(text)
    }
  }

  values
}

// Whether each pair has a value for a field that no earlier pair names.
spec fn are_readable(rules: Schema, pairs: [(Str, Str)], max_digits: Size) -> Bool {
  every i, pair in pairs {
    value_in(pair, rules, max_digits) is not none
      and every earlier in pairs[..i] { earlier.0 != pair.0 }
  }
}

spec fn holds_just(values: Values, rules: Schema, pairs: [(Str, Str)], max_digits: Size) -> Bool {
  (every pair in pairs {
    values.has(pair.0) and values.get(pair.0) == value_in(pair, rules, max_digits)
  })
    and every field, _ in values {
      any pair in pairs { pair.0 == field }
    }
}

spec fn value_in(pair: (Str, Str), rules: Schema, max_digits: Size) -> Value? {
  match try rules.kind_of(pair.0) {
    :number => :number(try Number.read(pair.1, max_digits))
    :text => :text(pair.1)
  }
}

// Returns all that's known, whether or not it's the whole record.
pub fn Outcome.record(self) -> read Record {
  match self {
    :complete(whole) => whole
    :incomplete(incomplete) => incomplete.known
  }
}
