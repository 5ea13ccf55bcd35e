// A slow, plain version of the spec. It has its own arithmetic, and calls nothing of the package's.

import big { Integer }

// It's never reduced, so compare with `is_same`.
pub data Ratio { top: Integer, bottom: Integer }
pub type Cell = number(Ratio) | text(Text)

pub fn fraction(top: Int, bottom: Int) -> Ratio {
  Ratio { top: Integer.from_int(top), bottom: Integer.from_int(bottom) }
}

pub fn whole(n: Int) -> Ratio { fraction(n, 1) }

pub fn is_same(a: Cell, b: Cell) -> Bool {
  if a is :number(x) and b is :number(y) { return x.top.mul(y.bottom) == y.top.mul(x.bottom) }

  a == b
}

fn plus(a: Ratio, b: Ratio) -> Ratio {
  Ratio { top: a.top.mul(b.bottom).add(b.top.mul(a.bottom)), bottom: a.bottom.mul(b.bottom) }
}

pub fn minus(a: Ratio, b: Ratio) -> Ratio { plus(a, times(whole(-1), b)) }

fn times(a: Ratio, b: Ratio) -> Ratio {
  Ratio { top: a.top.mul(b.top), bottom: a.bottom.mul(b.bottom) }
}

pub fn over(a: Ratio, b: Ratio) -> Ratio? {
  if b.top.is_zero() { none } else { times(a, Ratio { top: b.bottom, bottom: b.top }) }
}

pub type Operation = sum(Ratio) | product(Ratio) | lookup(List<(Cell, Cell)>)
pub data Rule { target: Text, operands: List<Text>, operation: Operation }
pub type Known = Map<Text, Cell>

pub fn Rule.fields(self) -> List<Text> { [@target] + @operands }

// Returns all the values that can be reached, or none if they break a rule.
pub fn close(rules: [Rule], supplied: Known) -> Known? {
  var known = copy supplied

  // Each rule gives at most one field, so this many passes are enough.
  for _ in rules {
    for rule in reverse rules {
      field = only_missing(rule, known) else continue
      if solve(rule, field, known) is some(value) { known[field] = value }
    }
  }

  if rules.any(rule => is_broken(rule, known)) { none } else { known }
}

// `rule` is an index in the rules.
pub data Step { field: Text, rule: Size }

// `sources` has the supplied fields behind each known one, in the order they were supplied.
pub data Trace { known: Known, steps: List<Step>, sources: Map<Text, List<Text>> }

// Derives in the order that NOTES.md gives: each rule takes its turn as it becomes ready. Unlike
// `close`, it has an answer for a record that breaks a rule, where the order matters.
pub fn trace(rules: [Rule], supplied: Known) -> Trace {
  sources = Map.of(supplied.keys(), field => (field, List.filled(1, field)))
  var done = Trace { known: supplied, steps: [], sources }, turns = List<Size>()
  for turn in 0..rules.size {
    for index, rule in rules {
      if only_missing(rule, done.known) is not none { turns.push_unique(index) }
    }

    index = turns.get(turn) else break
    field = only_missing(rules[index], done.known) else continue
    done.known[field] = solve(rules[index], field, done.known) else continue
    done.sources[field] = done.sources_of(rules[index].fields().filter(name => name != field))
    done.steps.push(Step { field, rule: index })
  }

  done
}

pub fn Trace.sources_of(self, fields: [Text]) -> List<Text> {
  @known.keys().filter(source => fields.any(field => @sources[field].has(source)))
}

// Returns the rule's one unknown field, unless it names that field twice.
pub fn only_missing(rule: Rule, known: Known) -> Text? {
  [field] = rule.fields().filter(name => not known.has(name)) else return none
  field
}

fn solve(rule: Rule, field: Text, known: Known) -> Cell? {
  if field == rule.target { return evaluate(rule, known) }

  others = rule.operands.filter(name => name != field)
  match rule.operation {
    :sum(constant) => :number(minus(ratio_in(known, rule.target), sum_of(constant, others, known)))
    :product(constant) =>
      :number(try over(ratio_in(known, rule.target), product_of(constant, others, known)))
    :lookup(rows) => {
      if rows.any(a => rows.any(b => not is_same(a.0, b.0) and is_same(a.1, b.1))) { return none }
      (try rows.first_where(row => is_same(row.1, known[rule.target]))).0
    }
  }
}

pub fn evaluate(rule: Rule, known: Known) -> Cell? {
  match rule.operation {
    :sum(constant) => :number(sum_of(constant, rule.operands, known))
    :product(constant) => :number(product_of(constant, rule.operands, known))
    :lookup(rows) => (try rows.first_where(row => is_same(row.0, known[rule.operands[0]]))).1
  }
}

pub fn sum_of(constant: Ratio, fields: [Text], known: Known) -> Ratio {
  var total = constant
  for field in fields { total = plus(total, ratio_in(known, field)) }
  total
}

pub fn product_of(constant: Ratio, fields: [Text], known: Known) -> Ratio {
  var total = constant
  for field in fields { total = times(total, ratio_in(known, field)) }
  total
}

pub fn ratio_in(known: Known, field: Text) -> Ratio {
  :number(ratio) = known[field] else panic("{field} holds text")
  ratio
}

pub fn is_broken(rule: Rule, known: Known) -> Bool {
  if rule.operation is :lookup(rows) {
    return not rows.any(
      row => allows(known, rule.operands[0], row.0) and allows(known, rule.target, row.1)
    )
  }

  if not rule.fields().all(field => known.has(field)) { return false }
  not (evaluate(rule, known) is some(value) and is_same(value, known[rule.target]))
}

fn allows(known: Known, field: Text, value: Cell) -> Bool {
  is_same(known.get(field) else return true, value)
}
