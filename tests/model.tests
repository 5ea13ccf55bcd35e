// A slow, plain version of the spec. It has its own arithmetic, and calls nothing of the package's.

import big { Integer }

// It's never reduced, so compare with `is_same`.
pub data Ratio { top: Integer, bottom: Integer }

pub fn fraction(top: Int, bottom: Int) -> Ratio {
  Ratio { top: Integer.from_int(top), bottom: Integer.from_int(bottom) }
}

pub fn whole(n: Int) -> Ratio { fraction(n, 1) }

fn is_same(a: Ratio, b: Ratio) -> Bool { a.top.mul(b.bottom) == b.top.mul(a.bottom) }

fn plus(a: Ratio, b: Ratio) -> Ratio {
  Ratio { top: a.top.mul(b.bottom).add(b.top.mul(a.bottom)), bottom: a.bottom.mul(b.bottom) }
}

fn times(a: Ratio, b: Ratio) -> Ratio {
  Ratio { top: a.top.mul(b.top), bottom: a.bottom.mul(b.bottom) }
}

pub type Operation = sum(Int) | product(Int) | lookup(List<(Int, Int)>)
pub data Rule { target: Text, operands: List<Text>, operation: Operation }
pub type Known = Map<Text, Ratio>

// Returns all the values that can be reached, or none if they break a rule.
pub fn close(rules: [Rule], supplied: Known) -> Known? {
  var known = copy supplied

  // Each rule gives at most one field, so this many passes are enough.
  for _ in rules {
    for rule in reverse rules {
      [field] = ([rule.target] + rule.operands).filter(name => not known.has(name)) else continue
      if solve(rule, field, known) is some(value) { known[field] = value }
    }
  }

  if rules.any(rule => is_broken(rule, known)) { none } else { known }
}

fn solve(rule: Rule, field: Text, known: Known) -> Ratio? {
  if field == rule.target { return evaluate(rule, known) }

  target = known[rule.target]
  var trial = copy known
  match rule.operation {
    :sum(_) => {
      trial[field] = whole(0)
      plus(target, times(whole(-1), try evaluate(rule, trial)))
    }
    :product(_) => {
      trial[field] = whole(1)
      divisor = try evaluate(rule, trial)
      if divisor.top.is_zero() { return none }
      times(target, Ratio { top: divisor.bottom, bottom: divisor.top })
    }
    :lookup(rows) => {
      if rows.any(a => rows.any(b => a.0 != b.0 and a.1 == b.1)) { return none }
      whole((try rows.first_where(row => is_same(whole(row.1), target))).0)
    }
  }
}

fn evaluate(rule: Rule, known: Known) -> Ratio? {
  match rule.operation {
    :sum(constant) => {
      var total = whole(constant)
      for field in rule.operands { total = plus(total, known[field]) }
      total
    }
    :product(constant) => {
      var total = whole(constant)
      for field in rule.operands { total = times(total, known[field]) }
      total
    }
    :lookup(rows) =>
      whole((try rows.first_where(row => is_same(whole(row.0), known[rule.operands[0]]))).1)
  }
}

fn is_broken(rule: Rule, known: Known) -> Bool {
  if rule.operation is :lookup(rows) {
    return not rows.any(
      row => allows(known, rule.operands[0], row.0) and allows(known, rule.target, row.1)
    )
  }

  if not ([rule.target] + rule.operands).all(field => known.has(field)) { return false }
  not (evaluate(rule, known) is some(value) and is_same(value, known[rule.target]))
}

fn allows(known: Known, field: Text, value: Int) -> Bool {
  is_same(known.get(field) else return true, whole(value))
}
