// Compares the package with the model, on small schemas that are full of cycles, zeros and ties.

import random
import suffice { Number, Relation, Schema, Value, Values }
import ./model { Known, Rule }

data Case { rules: List<Rule>, supplied: Known }

fn small(edit rng: random.Rng) -> Int { rng.below(5) - 1 }

fn random_rule(edit rng: random.Rng) -> Rule {
  var names: List<Text> = ["a", "b", "c", "d", "e"]
  rng.shuffle(edit names)
  (target, operands) = (names[0], copy names[1..2 + rng.below(3)])
  match rng.below(8) {
    0..=2 => Rule { target, operands, operation: :sum(small(edit rng)) }
    3..=4 => Rule { target, operands, operation: :product(small(edit rng)) }
    5 => Rule { target, operands: operands + [operands[0]], operation: :product(1) }
    else => {
      var rows = List<(Int, Int)>()
      for key in 0..=rng.below(4) { rows.push((key, small(edit rng))) }
      Rule { target, operands: [operands[0]], operation: :lookup(rows) }
    }
  }
}

fn random_case(edit rng: random.Rng) -> Case {
  var rules = List<Rule>(), supplied = Known()
  for _ in 0..=rng.below(4) { rules.push(random_rule(edit rng)) }
  for field in fields_of(rules) {
    if rng.below(5) < 2 { supplied[field] = model.whole(small(edit rng)) }
  }

  Case { rules, supplied }
}

fn fields_of(rules: [Rule]) -> List<Text> {
  Set.of(rules.flat_map(rule => [rule.target] + rule.operands)).keys()
}

fn schema_of(rules: [Rule]) -> Schema {
  Schema(rules.map(rule => {
    operands = rule.operands.map(name => name[..])
    match rule.operation {
      :sum(constant) => Relation.sum(rule.target, operands, plus: Number(constant))
      :product(constant) => Relation.product(rule.target, operands, times: Number(constant))
      :lookup(rows) => Relation.lookup(operands[0], rule.target, rows)
    }
  }))
}

fn values_of(known: Known) -> Values {
  Map.of_pairs(known.map((field, ratio) => {
    (field, Value(Number.ratio(ratio.top, ratio.bottom) else panic("the model divided by zero")))
  }))
}

fn only(known: Known, fields: [Text]) -> Known { Map.of(fields, field => (field, known[field])) }

test "the package derives and refuses just what the model does" (seed: u64) {
  var rng = random.new(seed)
  for _ in 0..50 {
    case = random_case(edit rng)
    expected = model.close(case.rules, case.supplied)
    outcome = suffice.complete(schema_of(case.rules), values_of(case.supplied)) catch _ {
      expect expected is none
      continue
    }

    expect outcome.record().values == expected.map(known => values_of(known))
    missing = fields_of(case.rules).filter(field => not outcome.record().values.has(field))
    match outcome {
      :complete(_) => expect missing.is_empty()
      :incomplete(rest) => expect rest.undetermined == missing and not missing.is_empty()
    }
  }
}

test "the fields that a refusal names are enough to cause one" (seed: u64) {
  var rng = random.new(seed)
  for _ in 0..50 {
    case = random_case(edit rng)
    _ = suffice.complete(schema_of(case.rules), values_of(case.supplied)) catch e {
      named = match e {
        :disagreement(both) => both.held.sources + both.computed.sources
        :no_row(missing) => missing.held.sources
        else => panic("the fields were all valid, but {e}")
      }

      expect named.all(field => case.supplied.has(field))
      expect model.close(case.rules, only(case.supplied, named)) is none
      continue
    }
  }
}

test "a derived value follows from its inputs, and from its sources" (seed: u64) {
  var rng = random.new(seed)
  for _ in 0..50 {
    case = random_case(edit rng)
    known = model.close(case.rules, case.supplied) else continue
    record = suffice.complete(schema_of(case.rules), values_of(case.supplied)).record()
    var earlier = Set.of(case.supplied.keys())
    for step in record.derivations {
      expect step.inputs.all(input => earlier.has(input)) and earlier.add(step.field)

      for basis in [only(known, step.inputs), only(case.supplied, record.sources([step.field]))] {
        reached = model.close(case.rules, basis) else panic("part of a valid record is valid")
        expect values_of(reached).get(step.field) == step.value
      }
    }

    expect earlier == Set.of(known.keys())
  }
}

fn is_finished(case: Case, field: Text, value: model.Ratio) -> Bool {
  var extended = copy case.supplied
  extended[field] = value
  model.close(case.rules, extended)?.size == fields_of(case.rules).size
}

test "each addition finishes the record, and no small value finishes it for another field" (
  seed: u64,
) {
  var rng = random.new(seed), small_values = List<model.Ratio>()
  for top in -6..=8 { small_values.push(model.whole(top)) }
  for top in -5..=5 {
    for bottom in [2, 3] { small_values.push(model.fraction(top, bottom)) }
  }

  for _ in 0..20 {
    case = random_case(edit rng)
    if model.close(case.rules, case.supplied) is none { continue }
    :incomplete(rest) =
      suffice.complete(schema_of(case.rules), values_of(case.supplied)) else continue
    for field in fields_of(case.rules).filter(field => not case.supplied.has(field)) {
      if rest.additions.first_where(addition => addition.field == field) is some(addition) {
        example = addition.example.as_number() else panic("every field holds numbers")
        expect is_finished(case, field, model.Ratio {
          top: example.numerator,
          bottom: example.denominator,
        })
      } else {
        expect not small_values.any(value => is_finished(case, field, value))
      }
    }
  }
}
