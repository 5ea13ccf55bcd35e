// Compares the answers that one random case gets at different work limits. random_records.tests
// checks those at the default against the model.

import random
import suffice { Incomplete, WorkLimit }
import ./cases { Case, planted_case, random_case }
import ./model

fn incomplete_at(case: Case, limit: WorkLimit) -> Incomplete {
  :incomplete(rest) = case.complete(limit) else panic("it was incomplete at another limit")
  rest
}

// Prints all of the answer that doesn't come from the search.
fn without_search(case: Case, limit: WorkLimit) -> Text {
  outcome = case.complete(limit) catch e { return "refused: {e}" }
  record = "{outcome.record().values} {outcome.record().derivations} {outcome.record().defaulted}"
  :incomplete(rest) = outcome else return record
  "{record} {rest.undetermined} {rest.obstacles}"
}

// Raises the limit from zero until the answer is the unlimited one, in which a field may still be
// undecided. Each rise is up to about `rise_percent` of the limit so far.
fn check_rising_limits(edit rng: random.Rng, case: Case, rise_percent: Int = 300) {
  :incomplete(full) = case.complete(:unlimited) else return
  expect without_search(case, :at_most(0)) == without_search(case, :unlimited)

  var lower = incomplete_at(case, :at_most(0)), limit = 0
  expect lower.additions.is_empty()
  while lower.undecided != full.undecided {
    limit += 1 + rng.below(1000 + limit * rise_percent / 100)
    higher = incomplete_at(case, :at_most(limit))
    expect higher.undecided == lower.undecided.filter(field => higher.undecided.has(field))
    expect higher.additions == full.additions.filter(offer => not higher.undecided.has(offer.field))

    again = incomplete_at(case, :at_most(limit))
    expect again.additions == higher.additions and again.undecided == higher.undecided
    lower = higher
  }
}

test "a higher limit only settles more fields, and settles them as no limit does" (seed: u64) {
  var rng = random.new(seed)
  for _ in 0..10 {
    (case, _) = planted_case(edit rng)
    :incomplete(full) = case.complete(:unlimited) else continue
    expect full.undecided.is_empty()
    expect case.complete() is :incomplete(usual) and usual.additions == full.additions
    expect incomplete_at(case, :at_most(0)).undecided == full.undetermined
    check_rising_limits(edit rng, case, rise_percent: 50)
  }
}

test "with rounding and allowed values, a higher limit only settles more fields" (seed: u64) {
  var rng = random.new(seed)
  for _ in 0..10 {
    (case, _) = cases.planted_rounded_case(edit rng)
    check_rising_limits(edit rng, case)
  }
}

test "with defaults, a higher limit only settles more fields" (seed: u64) {
  var rng = random.new(seed)
  for _ in 0..20 {
    (case, _) = cases.case_with_defaults(edit rng)
    if model.close(case.rules, case.supplied, case.declared) is not none {
      check_rising_limits(edit rng, case)
    }
  }
}

test "the limit changes nothing but the additions and the undecided fields" (seed: u64) {
  var rng = random.new(seed)
  for _ in 0..20 {
    case = random_case(edit rng)
    expected = without_search(case, :unlimited)
    for limit in [0, rng.below(50_000)] { expect without_search(case, :at_most(limit)) == expected }
  }
}
