// Compares the package with the model, on random schemas.

import random
import suffice {
  Answer, Derivation, Disagreement, End, NoFit, NoRow, NotAllowed, Cause, Obstacle, Range, Refusal,
  WorkLimit,
}
import ./cases {
  Case, cell_of, fields_of, number_of, only, planted_case, random_case, value_of, values_of,
}
import ./model { Cell, Known, Rule, Sample, Trace }

test "the package derives and refuses just what the model does" (seed: u64) {
  var rng = random.new(seed)
  for _ in 0..50 {
    case = random_case(edit rng)
    expected = model.close(case.rules, case.supplied)
    outcome = case.complete() catch _ {
      expect expected is none
      continue
    }

    expect outcome.record().values == expected.map(known => values_of(known))
    missing = fields_of(case.rules).filter(field => not outcome.record().values.has(field))
    match outcome {
      :complete(_) => expect missing.is_empty()
      :incomplete(rest) => expect rest.undetermined == missing and not missing.is_empty()
    }
  }
}

test "the fields that a refusal names are enough to cause one" (seed: u64) {
  var rng = random.new(seed)
  for _ in 0..50 {
    case = random_case(edit rng)
    _ = case.complete() catch e {
      named = match e {
        :disagreement(both) => both.held.sources + both.computed.sources
        :no_row(missing) => missing.held.sources
        else => panic("the fields were all valid, but {e}")
      }

      expect named.all(field => case.supplied.has(field))
      expect model.close(case.rules, only(case.supplied, named)) is none
      continue
    }
  }
}

fn printed(rule: Rule) -> Text { "{cases.relation_of(rule)}" }

fn answer_for(done: Trace, field: Text) -> Answer {
  Answer { value: value_of(done.known[field]), sources: done.sources[field] }
}

fn refusal_by(rule: Rule, done: Trace) -> Refusal {
  relation = printed(rule)
  if rule.operation is :rounded(_, _, _) and model.only_missing(rule, done.known) is some(field) {
    sources = done.sources_of(rule.fields().filter(name => name != field))
    return :no_fit(NoFit { field, relation, total: value_of(done.known[rule.target]), sources })
  }

  if not rule.operands.all(field => done.known.has(field)) {
    return :no_row(NoRow { field: rule.target, relation, held: answer_for(done, rule.target) })
  }

  computed = model.evaluate(rule, done.known) else {
    key = rule.operands[0]
    return :no_row(NoRow { field: key, relation, held: answer_for(done, key) })
  }

  :disagreement(Disagreement {
    field: rule.target,
    relation,
    held: answer_for(done, rule.target),
    computed: Answer { value: value_of(computed), sources: done.sources_of(rule.operands) },
  })
}

test "a refusal has the first broken relation, both answers and just their sources" (seed: u64) {
  var rng = random.new(seed)
  for _ in 0..50 {
    case = random_case(edit rng)
    done = model.trace(case.rules, case.supplied)
    broken = case.rules.first_where(rule => model.is_broken(rule, done.known)) else continue
    _ = case.complete() catch e {
      expect e == refusal_by(broken, done)
      continue
    }

    panic("a record that breaks {printed(broken)} was accepted")
  }
}

test "each field comes from the relation that was ready first" (seed: u64) {
  var rng = random.new(seed)
  for _ in 0..50 {
    (case, _) = planted_case(edit rng)
    done = model.trace(case.rules, case.supplied)
    record = case.complete().record()
    expect record.derivations == done.steps.map(step => Derivation {
      field: step.field,
      value: value_of(done.known[step.field]),
      relation: printed(case.rules[step.rule]),
      inputs: case.rules[step.rule].fields().filter(name => name != step.field),
    })

    for field, sources in done.sources { expect record.sources([field]) == sources }
  }
}

test "each relation that's left with one unknown field is an obstacle" (seed: u64) {
  var rng = random.new(seed)
  for _ in 0..50 {
    (case, _) = planted_case(edit rng)
    known = model.close(case.rules, case.supplied) else panic("part of a true record is valid")
    :incomplete(rest) = case.complete() else continue
    expect rest.obstacles == case.rules.filter_map(rule => Obstacle {
      field: try model.only_missing(rule, known),
      relation: printed(rule),
      cause: if rule.operation is :lookup(_) { :many_to_one } else { :division_by_zero },
    })
  }
}

test "a derived value follows from its inputs, and from its sources" (seed: u64) {
  var rng = random.new(seed)
  for _ in 0..50 {
    case = random_case(edit rng)
    known = model.close(case.rules, case.supplied) else continue
    record = case.complete().record()
    var earlier = Set.of(case.supplied.keys())
    for step in record.derivations {
      expect step.inputs.all(input => earlier.has(input)) and earlier.add(step.field)

      for basis in [only(known, step.inputs), only(case.supplied, record.sources([step.field]))] {
        reached = model.close(case.rules, basis) else panic("part of a valid record is valid")
        expect values_of(reached).get(step.field) == step.value
      }
    }

    expect earlier == Set.of(known.keys())
  }
}

fn is_finished(case: Case, field: Text, value: Cell) -> Bool {
  var extended = copy case.supplied
  extended[field] = value
  model.fill(case.rules, extended, case.declared, case.defaults)?.known.size
    == fields_of(case.rules).size
}

// Returns the fields that are offered, after trying each one's example on the model.
fn fields_offered(case: Case) -> List<Text> {
  :incomplete(rest) = case.complete() else panic("the model says that a field is missing")
  expect rest.undecided.is_empty()
  for addition in rest.additions {
    expect is_finished(case, addition.field, cell_of(addition.example))
  }

  fields = rest.additions.map(addition => addition.field)
  expect fields == rest.undetermined.filter(field => fields.has(field))
  fields
}

fn small_values(field: Text) -> List<Cell> {
  if cases.text_fields.has(field) { return cases.words.map(word => Cell.text(word)) }

  var values = List<Cell>()
  for top in -6..=8 { values.push(:number(model.whole(top))) }
  for top in -5..=5 {
    for bottom in [2, 3] { values.push(:number(model.fraction(top, bottom))) }
  }

  values
}

test "each addition finishes the record, and no small value finishes it for another field" (
  seed: u64,
) {
  var rng = random.new(seed)
  for _ in 0..20 {
    case = random_case(edit rng)
    known = model.close(case.rules, case.supplied) else continue
    if known.size == fields_of(case.rules).size { continue }

    offered = fields_offered(case)
    for field in fields_of(case.rules) {
      if case.supplied.has(field) or offered.has(field) { continue }
      expect not small_values(field).any(value => is_finished(case, field, value))
    }
  }
}

// In a cycle, the true value is often the only one that works, and no list of guesses would have
// it.
test "a field is offered if its true value would finish the record" (seed: u64) {
  var rng = random.new(seed)
  for _ in 0..50 {
    (case, truth) = planted_case(edit rng)
    known = model.close(case.rules, case.supplied) else panic("part of a true record is valid")
    expect case.complete().record().values == values_of(only(truth, known.keys()))
    if known.size == fields_of(case.rules).size { continue }

    offered = fields_offered(case)
    for field in fields_of(case.rules) {
      expect offered.has(field) or not is_finished(case, field, truth[field])
    }
  }
}

// The rest have rounded products and allowed values.

fn expected_refusal(case: Case, done: Trace) -> Refusal? {
  for field in case.supplied.keys() + done.steps.map(step => step.field) {
    breach = model.breach(case.declared, field, done.known[field]) else continue
    return :not_allowed(NotAllowed {
      field,
      held: answer_for(done, field),
      breach: match breach {
        :minimum(x) => :minimum(number_of(x))
        :maximum(x) => :maximum(number_of(x))
        :step(x) => :step(number_of(x))
      },
    })
  }

  refusal_by(
    try case.rules.first_where(rule => model.is_broken(rule, done.known, case.declared)),
    done,
  )
}

fn expected_cause(case: Case, rule: Rule, field: Text, known: Known) -> Cause {
  if rule.operation is :lookup(_) { return :many_to_one }
  if rule.operation is :product(_) { return :division_by_zero }

  fitting = model.fits(rule, field, known, case.declared) else return :division_by_zero
  (first, last) = (fitting[0], fitting[fitting.size - 1])
  :rounding(Range {
    low: End { value: number_of(first.from), fits: not model.is_less(first.from, first.to) },
    high: End { value: number_of(last.to), fits: not model.is_less(last.from, last.to) },
  })
}

test "with rounding and allowed values, the refusal, values and obstacles are the model's" (
  seed: u64,
) {
  var rng = random.new(seed)
  for _ in 0..50 {
    case = cases.random_rounded_case(edit rng)
    done = model.trace(case.rules, case.supplied, case.declared)
    outcome = case.complete(:at_most(0)) catch e {
      expect expected_refusal(case, done) == e
      expect model.close(case.rules, case.supplied, case.declared) is none
      continue
    }

    expect expected_refusal(case, done) is none
    expect outcome.record().values == values_of(done.known)
    expect outcome.record().derivations.map(step => (step.field, step.relation))
      == done.steps.map(step => (step.field, printed(case.rules[step.rule])))

    :incomplete(rest) = outcome else continue
    expect rest.obstacles == case.rules.filter_map(rule => {
      field = try model.only_missing(rule, done.known)
      Obstacle {
        field,
        relation: printed(rule),
        cause: expected_cause(case, rule, field, done.known),
      }
    })
  }
}

// Checks each example, and that no field that's ruled out is finished by a small value or a hint.
fn check_search(case: Case, hints: Known, limit: WorkLimit = :unlimited) {
  :incomplete(rest) = case.complete(limit) else return
  for addition in rest.additions {
    expect is_finished(case, addition.field, cell_of(addition.example))
  }

  firm = model.close(case.rules, case.supplied, case.declared) else panic("it wasn't refused")
  listed = rest.undecided + rest.additions.map(offer => offer.field)
  expect not listed.any(field => firm.has(field))

  for field in fields_of(case.rules).filter(field => not firm.has(field)) {
    if rest.undecided.has(field) or rest.additions.any(offer => offer.field == field) { continue }
    expect not small_values(field).any(value => is_finished(case, field, value))
    expect not (hints.get(field) is some(value) and is_finished(case, field, value))
  }
}

test "part of a rounded record gives its own values, and no field that finishes it is ruled out" (
  seed: u64,
) {
  var rng = random.new(seed)
  for _ in 0..20 {
    (case, truth) = cases.planted_rounded_case(edit rng)
    known = case.complete(:at_most(0)).record().values
    expect known == values_of(only(truth, known.keys()))
    check_search(case, truth)
  }
}

test "no small value finishes a rounded record for a field that's ruled out" (seed: u64) {
  var rng = random.new(seed)
  for _ in 0..20 {
    case = cases.random_rounded_case(edit rng)
    if model.close(case.rules, case.supplied, case.declared) is not none {
      check_search(case, Map())
    }
  }
}

// The rest have defaults too.

test "the values and the defaults that are taken are the model's" (seed: u64) {
  var rng = random.new(seed)
  for _ in 0..50 {
    (case, _) = cases.case_with_defaults(edit rng)
    expected = model.fill(case.rules, case.supplied, case.declared, case.defaults) else continue
    record = case.complete(:at_most(0)).record()
    expect record.values == values_of(expected.known) and record.defaulted == expected.defaulted

    // Each field has one origin, and rests on just the supplied fields that its inputs do.
    var sources = Map.of(case.supplied.keys(), field => (field, List.filled(1, field)))
    for field in record.defaulted { expect sources.put(field, []) is none }
    for step in record.derivations {
      behind = step.inputs.flat_map(input => sources[input])
      expect sources.put(step.field, case.supplied.keys().filter(field => behind.has(field)))
        is none
    }

    expect sources == Map.of(record.values.keys(), field => (field, record.sources([field])))
  }
}

// These defaults agree with each other, so one that's passed over often gives the others' values.
test "defaults from one record that a further relation rules out are taken as in the model" (
  seed: u64,
) {
  var rng = random.new(seed)
  for _ in 0..50 {
    (plain, truth) = if rng.below(2) == 0 {
      planted_case(edit rng)
    } else {
      cases.planted_rounded_case(edit rng)
    }

    var fields = fields_of(plain.rules)
    rng.shuffle(edit fields)
    limited = fields.last_where(field => truth[field] is :number(_)) else continue

    var case = Case { ..plain, defaults: only(truth, fields) }
    case.rules.push(Rule { target: "capped", operands: [limited], operation: :sum(model.whole(1)) })
    case.declared["capped"] = model.Limits { maximum: model.ratio_in(truth, limited) }

    expected = model.fill(case.rules, case.supplied, case.declared, case.defaults) else continue
    record = case.complete(:at_most(0)).record()
    expect record.values == values_of(expected.known) and record.defaulted == expected.defaulted
  }
}

test "defaults change no refusal, and no derivation that's made without them" (seed: u64) {
  var rng = random.new(seed)
  for _ in 0..50 {
    (case, _) = cases.case_with_defaults(edit rng)
    plain = Case { ..case, defaults: Map() }.complete(:at_most(0)) catch expected {
      _ = case.complete(:at_most(0)) catch e {
        expect e == expected
        continue
      }

      panic("it was accepted, though {expected}")
    }

    steps = plain.record().derivations
    expect case.complete(:at_most(0)).record().derivations.first_items(steps.size) == steps
  }
}

test "a field that finishes the record, known or not, is offered or undecided at any limit" (
  seed: u64,
) {
  var rng = random.new(seed)
  for _ in 0..30 {
    (case, truth) = cases.case_with_defaults(edit rng)
    if model.close(case.rules, case.supplied, case.declared) is none { continue }

    check_search(case, truth)
    check_search(case, truth, :at_most(rng.below(2) * rng.below(100_000)))
  }
}
