// Draws small schemas that are full of cycles, zeros and ties, and hands them to the package.

import random
import suffice { Allowed, Default, Number, Outcome, Relation, Schema, Value, Values, WorkLimit }
import ./model { Cell, Declared, Known, Limits, Ratio, Rule }

pub data Case {
  rules: List<Rule>,
  supplied: Known,
  declared: Declared = Map(),
  defaults: Known = Map(),
}

const number_fields: List<Text> = ["a", "b", "c", "d", "e"]
pub const text_fields: List<Text> = ["s", "t"]

// Some differ only by case or by a space, and one looks like a number.
pub const words: List<Text> = ["x", "X", "x ", "1"]

// Most are small and whole, so that they often collide.
fn random_ratio(edit rng: random.Rng) -> Ratio {
  match rng.below(12) {
    0..=7 => model.whole(rng.below(5) - 1)
    8..=10 => model.fraction(rng.below(11) - 5, 2 + rng.below(2))
    else => model.fraction(rng.below(2_000_000) - 1_000_000, 1 + rng.below(1000))
  }
}

fn random_cell(edit rng: random.Rng, field: Text) -> Cell {
  if text_fields.has(field) { return :text(words[rng.below(words.size)]) }

  :number(random_ratio(edit rng))
}

fn random_rule(edit rng: random.Rng) -> Rule {
  var names = copy number_fields
  rng.shuffle(edit names)
  count = if rng.below(16) == 0 { 0 } else { 1 + rng.below(3) }
  (target, operands) = (names[0], copy names[1..=count])
  match rng.below(8) {
    0..=2 => Rule { target, operands, operation: :sum(random_ratio(edit rng)) }
    3..=4 => Rule { target, operands, operation: :product(random_ratio(edit rng)) }
    5 => Rule { target, operands: operands + [names[1]], operation: :product(model.whole(1)) }
    else => random_lookup(edit rng)
  }
}

fn random_lookup(edit rng: random.Rng) -> Rule {
  var names = number_fields + text_fields, rows = List<(Cell, Cell)>()
  rng.shuffle(edit names)
  for _ in 0..=rng.below(5) {
    key = random_cell(edit rng, names[1])
    if rows.any(row => model.is_same(row.0, key)) { continue }
    rows.push((key, random_cell(edit rng, names[0])))
  }

  Rule { target: names[0], operands: [names[1]], operation: :lookup(rows) }
}

// The supplied values often disagree.
pub fn random_case(edit rng: random.Rng) -> Case {
  var rules = List<Rule>()
  for _ in 0..=rng.below(4) { rules.push(random_rule(edit rng)) }
  Case { rules, supplied: random_part(edit rng, rules, random_record(edit rng)) }
}

// Returns a case whose relations are all true of one whole record, and that record.
pub fn planted_case(edit rng: random.Rng) -> (Case, Known) {
  truth = random_record(edit rng)
  var rules = List<Rule>()
  for _ in 0..=rng.below(5) {
    if fitted(random_rule(edit rng), truth) is some(rule) { rules.push(rule) }
  }

  (Case { rules, supplied: random_part(edit rng, rules, truth) }, truth)
}

fn random_record(edit rng: random.Rng) -> Known {
  Map.of(number_fields + text_fields, field => (field, random_cell(edit rng, field)))
}

// Takes some of the fields that the rules name, in any order.
fn random_part(edit rng: random.Rng, rules: [Rule], record: Known) -> Known {
  var fields = fields_of(rules).filter(_ => rng.below(5) < 2)
  rng.shuffle(edit fields)
  only(record, fields)
}

// Changes a constant or a row, so that the rule is true of the record. Returns none if it can't be.
fn fitted(rule: Rule, truth: Known) -> Rule? {
  match rule.operation {
    :sum(_) => {
      rest = model.sum_of(model.whole(0), rule.operands, truth)
      Rule { ..rule, operation: :sum(model.minus(model.ratio_in(truth, rule.target), rest)) }
    }
    :product(_) => {
      total = model.ratio_in(truth, rule.target)
      rest = model.product_of(model.whole(1), rule.operands, truth)
      if rest.top.is_zero() and total.top.is_zero() { return rule }
      Rule { ..rule, operation: :product(try model.over(total, rest)) }
    }
    :rounded(_, _, _) => panic("a product is only rounded once it's fitted")
    :lookup(rows) => {
      key = truth[rule.operands[0]]
      others = rows.filter(row => not model.is_same(row.0, key))
      Rule { ..rule, operation: :lookup(others + [(key, truth[rule.target])]) }
    }
  }
}

// Like `planted_case`, but most products are rounded, and many fields allow only some values. The
// numbers are all small, since the model tries each multiple of a step.
pub fn planted_rounded_case(edit rng: random.Rng) -> (Case, Known) {
  var truth = random_record(edit rng), rules = List<Rule>()
  for field in number_fields { truth[field] = :number(small_ratio(edit rng)) }
  for _ in 0..=rng.below(4) {
    rule = fitted(random_rule(edit rng), truth) else continue
    rules.push(if rng.below(4) == 0 { rule } else { rounded(edit rng, rule, truth) })
  }

  var declared = Declared()
  for field in fields_of(rules) {
    if truth[field] is :number(x) and rng.below(4) > 0 {
      declared[field] = limits_around(edit rng, x)
    }
  }

  (Case { rules, supplied: random_part(edit rng, rules, truth), declared }, truth)
}

// One of these often has a supplied value that's wrong.
pub fn random_rounded_case(edit rng: random.Rng) -> Case {
  var case = planted_rounded_case(edit rng).0
  for field in case.supplied.keys() {
    if number_fields.has(field) and rng.below(2) == 0 {
      case.supplied[field] = :number(small_ratio(edit rng))
    }
  }

  case
}

// Returns a case of any kind with some defaults, and a record that may satisfy its relations. A
// default is often that record's own value, and often zero.
pub fn case_with_defaults(edit rng: random.Rng) -> (Case, Known) {
  (plain, truth) = match rng.below(6) {
    0 => (random_case(edit rng), random_record(edit rng))
    1 => (random_rounded_case(edit rng), planted_rounded_case(edit rng).1)
    2..=3 => planted_case(edit rng)
    else => planted_rounded_case(edit rng)
  }

  var fields = fields_of(plain.rules).filter(_ => rng.below(2) == 0), defaults = Known()
  rng.shuffle(edit fields)
  for field in fields {
    cell = if rng.below(3) == 0 {
      truth[field]
    } else if text_fields.has(field) {
      random_cell(edit rng, field)
    } else {
      Cell.number(if rng.below(2) == 0 { model.whole(0) } else { small_ratio(edit rng) })
    }

    alone = Map.of_pairs([(field, cell)])
    has_rows =
      not plain.rules.any(rule => rule.operation is :lookup(_) and model.is_broken(rule, alone))
    if has_rows and model.breach(plain.declared, field, cell) is none { defaults[field] = cell }
  }

  (Case { ..plain, defaults }, truth)
}

fn small_ratio(edit rng: random.Rng) -> Ratio {
  model.fraction(rng.below(11) - 4, if rng.below(2) == 0 { 1 } else { 1 + rng.below(3) })
}

// Returns a positive number of which x is a multiple.
fn unit_of(edit rng: random.Rng, x: Ratio) -> Ratio {
  Ratio { top: model.whole(1).top, bottom: x.bottom.mul_int(1 + rng.below(3) / 2) }
}

// Rounds a product that's true of the record, and moves its constant a little if it stays true.
fn rounded(edit rng: random.Rng, rule: Rule, truth: Known) -> Rule {
  :product(fitting) = rule.operation else return rule
  is_free = model.product_of(model.whole(1), rule.operands, truth).top.is_zero()
  constant = if is_free or fitting.top.is_zero() and rng.below(4) > 0 {
    small_ratio(edit rng)
  } else {
    fitting
  }

  (unit, way) = (unit_of(edit rng, model.ratio_in(truth, rule.target)), Round.all[rng.below(7)])
  moved = model.times(constant, model.fraction(6 + rng.below(5), 8))
  [moved, constant, fitting]
      .map(each_one => Rule { ..rule, operation: :rounded(each_one, unit, way) })
      .first_where(each_one => not model.is_broken(each_one, truth))
    else panic("the last is exact")
}

fn limits_around(edit rng: random.Rng, x: Ratio) -> Limits {
  var limits = Limits {}
  if rng.below(2) == 0 {
    limits.minimum = model.minus(x, model.fraction(rng.below(5), 2))
  }

  if rng.below(2) == 0 {
    limits.maximum = model.plus(x, model.fraction(rng.below(5), 2))
  }

  if rng.below(2) == 0 { limits.step = unit_of(edit rng, x) }
  limits
}

// Returns the fields in the order in which they're first named.
pub fn fields_of(rules: [Rule]) -> List<Text> {
  Set.of(rules.flat_map(rule => rule.fields())).keys()
}

pub fn only(known: Known, fields: [Text]) -> Known {
  Map.of(fields, field => (field, known[field]))
}

pub fn Case.complete(self, limit: WorkLimit = :at_most(suffice.default_work_limit)) -> Outcome {
  rules = Schema(
    @rules.map(rule => relation_of(rule)),
    @declared.map((field, limits) => allowed_of(field, limits)),
    @defaults.map((field, cell) => Default(field, value_of(cell))),
  ) catch e {
    panic("it's valid, but {e}")
  }

  suffice.complete(rules, values_of(@supplied), limit)
}

fn allowed_of(field: Text, limits: Limits) -> Allowed {
  Allowed(
    field,
    minimum: limits.minimum.map(x => number_of(x)),
    maximum: limits.maximum.map(x => number_of(x)),
    step: limits.step.map(x => number_of(x)),
  )
}

pub fn relation_of(rule: Rule) -> Relation {
  operands = rule.operands.map(name => name[..])
  match rule.operation {
    :sum(constant) => Relation.sum(rule.target, operands, plus: number_of(constant))
    :product(constant) => Relation.product(rule.target, operands, times: number_of(constant))
    :rounded(constant, unit, way) => Relation.rounded_product(
      rule.target,
      operands,
      number_of(unit),
      way,
      times: number_of(constant),
    )
    :lookup(rows) =>
      Relation.lookup(operands[0], rule.target, rows.map(row => (value_of(row.0), value_of(row.1))))
  }
}

pub fn values_of(known: Known) -> Values {
  Map.of_pairs(known.map((field, cell) => (field, value_of(cell))))
}

pub fn value_of(cell: Cell) -> Value {
  match cell {
    :number(ratio) => :number(number_of(ratio))
    :text(text) => :text(text)
  }
}

pub fn number_of(ratio: Ratio) -> Number {
  Number.ratio(ratio.top, ratio.bottom) else panic("the model divided by zero")
}

pub fn cell_of(value: Value) -> Cell {
  match value {
    :number(number) => :number(Ratio { top: number.numerator, bottom: number.denominator })
    :text(text) => :text(text)
  }
}
