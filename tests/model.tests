// A slow, plain version of the spec. It has its own arithmetic, and calls nothing of the package's.

import big { Integer }

// It's never reduced, so compare with `is_same`.
pub data Ratio { top: Integer, bottom: Integer }
pub type Cell = number(Ratio) | text(Text)

pub fn fraction(top: Int, bottom: Int) -> Ratio {
  Ratio { top: Integer.from_int(top), bottom: Integer.from_int(bottom) }
}

pub fn whole(n: Int) -> Ratio { fraction(n, 1) }

pub fn is_same(a: Cell, b: Cell) -> Bool {
  if a is :number(x) and b is :number(y) { return x.top.mul(y.bottom) == y.top.mul(x.bottom) }

  a == b
}

pub fn plus(a: Ratio, b: Ratio) -> Ratio {
  Ratio { top: a.top.mul(b.bottom).add(b.top.mul(a.bottom)), bottom: a.bottom.mul(b.bottom) }
}

pub fn minus(a: Ratio, b: Ratio) -> Ratio { plus(a, times(whole(-1), b)) }

pub fn times(a: Ratio, b: Ratio) -> Ratio {
  Ratio { top: a.top.mul(b.top), bottom: a.bottom.mul(b.bottom) }
}

pub fn over(a: Ratio, b: Ratio) -> Ratio? {
  if b.top.is_zero() { none } else { times(a, Ratio { top: b.bottom, bottom: b.top }) }
}

pub fn is_less(a: Ratio, b: Ratio) -> Bool {
  gap = minus(a, b)
  gap.top.sign() * gap.bottom.sign() < 0
}

// Returns the greatest multiple of the unit that isn't above x.
pub fn floor_to(x: Ratio, unit: Ratio) -> Ratio {
  units = over(x, unit) else panic("a unit isn't zero")
  division = units.top.div_rem_floor(units.bottom) else panic("a bottom isn't zero")
  times(Ratio { top: division.quotient, bottom: Integer.from_int(1) }, unit)
}

fn is_multiple(x: Ratio, unit: Ratio) -> Bool { not is_less(floor_to(x, unit), x) }

fn round(x: Ratio, unit: Ratio, way: Round) -> Ratio {
  if is_multiple(x, unit) { return x }

  below = floor_to(x, unit)
  above = plus(below, unit)
  (inner, outer) = if is_less(x, whole(0)) { (above, below) } else { (below, above) }
  even = if is_multiple(below, times(whole(2), unit)) { below } else { above }
  middle = plus(below, times(fraction(1, 2), unit))
  nearest = if is_less(x, middle) {
    some(below)
  } else if is_less(middle, x) {
    some(above)
  } else {
    none
  }

  match way {
    :up => outer
    :down => inner
    :ceiling => above
    :floor => below
    :half_up => nearest else outer
    :half_down => nearest else inner
    :half_even => nearest else even
  }
}

pub data Limits { minimum: Ratio? = none, maximum: Ratio? = none, step: Ratio? = none }
pub type Declared = Map<Text, Limits>
pub type Breach = minimum(Ratio) | maximum(Ratio) | step(Ratio)

pub fn breach(declared: Declared, field: Text, cell: Cell) -> Breach? {
  limits = try declared.get(field)
  :number(x) = cell else return none
  if limits.minimum is some(least) and is_less(x, least) { return :minimum(least) }
  if limits.maximum is some(most) and is_less(most, x) { return :maximum(most) }
  if limits.step is some(step) and not is_multiple(x, step) { return :step(step) }
  none
}

// `rounded` holds the constant, the unit and the way.
pub type Operation =
  | sum(Ratio)
  | product(Ratio)
  | rounded(Ratio, Ratio, Round)
  | lookup(List<(Cell, Cell)>)

pub data Rule { target: Text, operands: List<Text>, operation: Operation }
pub type Known = Map<Text, Cell>

pub fn Rule.fields(self) -> List<Text> { [@target] + @operands }

// Returns all the values that can be reached, or none if they break a rule or aren't allowed.
pub fn close(rules: [Rule], supplied: Known, declared: Declared = Map()) -> Known? {
  var known = copy supplied

  // Each rule gives at most one field, so this many passes are enough.
  for _ in rules {
    for rule in reverse rules {
      field = only_missing(rule, known) else continue
      if solve(rule, field, known, declared) is some(value) { known[field] = value }
    }
  }

  if known.any((field, cell) => breach(declared, field, cell) is not none) { return none }
  if rules.any(rule => is_broken(rule, known, declared)) { none } else { known }
}

pub data Filled { known: Known, defaulted: List<Text> }

// Like `close`, and then takes each default in turn, unless its field is known, it doesn't fit, or
// it makes a product impossible.
pub fn fill(rules: [Rule], supplied: Known, declared: Declared, defaults: Known) -> Filled? {
  var filled = Filled { known: try close(rules, supplied, declared), defaulted: [] }
  for field, cell in defaults {
    if filled.known.has(field) { continue }

    var tried = copy filled.known
    tried[field] = cell
    after = close(rules, tried, declared) else continue
    if rules.any(rule => is_impossible(rule, after) and not is_impossible(rule, filled.known)) {
      continue
    }

    filled.known = after
    filled.defaulted.push(field)
  }

  filled
}

// Whether what's known of a product already multiplies to 0, though its total is something else.
fn is_impossible(rule: Rule, known: Known) -> Bool {
  :product(constant) | :rounded(constant, _, _) = rule.operation else return false
  so_far = product_of(constant, rule.operands.filter(name => known.has(name)), known)
  so_far.top.is_zero() and known.has(rule.target) and not ratio_in(known, rule.target).top.is_zero()
}

// `rule` is an index in the rules.
pub data Step { field: Text, rule: Size }

// `sources` has the supplied fields behind each known one, in the order they were supplied.
pub data Trace { known: Known, steps: List<Step>, sources: Map<Text, List<Text>> }

// Derives in the order that NOTES.md gives: each rule takes its turn as it becomes ready. Unlike
// `close`, it has an answer for a record that breaks a rule, where the order matters.
pub fn trace(rules: [Rule], supplied: Known, declared: Declared = Map()) -> Trace {
  sources = Map.of(supplied.keys(), field => (field, List.filled(1, field)))
  var done = Trace { known: supplied, steps: [], sources }, turns = List<Size>()
  for turn in 0..rules.size {
    for index, rule in rules {
      if only_missing(rule, done.known) is not none { turns.push_unique(index) }
    }

    index = turns.get(turn) else break
    field = only_missing(rules[index], done.known) else continue
    done.known[field] = solve(rules[index], field, done.known, declared) else continue
    done.sources[field] = done.sources_of(rules[index].fields().filter(name => name != field))
    done.steps.push(Step { field, rule: index })
  }

  done
}

pub fn Trace.sources_of(self, fields: [Text]) -> List<Text> {
  @known.keys().filter(source => fields.any(field => @sources[field].has(source)))
}

// Returns the rule's one unknown field, unless it names that field twice.
pub fn only_missing(rule: Rule, known: Known) -> Text? {
  [field] = rule.fields().filter(name => not known.has(name)) else return none
  field
}

fn solve(rule: Rule, field: Text, known: Known, declared: Declared) -> Cell? {
  if field == rule.target { return evaluate(rule, known) }

  others = rule.operands.filter(name => name != field)
  match rule.operation {
    :sum(constant) => :number(minus(ratio_in(known, rule.target), sum_of(constant, others, known)))
    :product(constant) =>
      :number(try over(ratio_in(known, rule.target), product_of(constant, others, known)))
    :rounded(_, _, _) => {
      [only] = try fits(rule, field, known, declared) else return none
      :number(only.value)
    }
    :lookup(rows) => {
      if rows.any(a => rows.any(b => not is_same(a.0, b.0) and is_same(a.1, b.1))) { return none }
      (try rows.first_where(row => is_same(row.1, known[rule.target]))).0
    }
  }
}

// A value of a factor that fits. It stands for all those that are strictly between `from` and `to`,
// unless they're the same.
pub data Sample { value: Ratio, from: Ratio, to: Ratio }

// Returns the samples that fit, in order, or none if the other factors multiply to zero.
pub fn fits(rule: Rule, field: Text, known: Known, declared: Declared) -> List<Sample>? {
  :rounded(constant, unit, _) = rule.operation else panic("it isn't rounded")
  rest = product_of(constant, rule.operands.filter(name => name != field), known)
  total = ratio_in(known, rule.target)

  // Rounding moves a product by less than a unit, and only jumps at a multiple of half a unit.
  var marks = List<Ratio>()
  for halves in -2..=2 {
    marks.push(try over(plus(total, times(fraction(halves, 2), unit)), rest))
  }

  samples(marks, declared.get(field) else Limits {}).filter(sample => {
    var tried = copy known
    tried[field] = :number(sample.value)
    breach(declared, field, tried[field]) is none and not is_broken(rule, tried, declared)
  })
}

// With a step, returns each multiple from the first mark or limit to the last, but skips the middle
// of a long run that has none of those in it. Otherwise returns each mark and limit, and a value
// between each two.
fn samples(marks: [Ratio], limits: Limits) -> List<Sample> {
  var points = copy marks, found = List<Sample>()
  if limits.minimum is some(least) { points.push(least) }
  if limits.maximum is some(most) { points.push(most) }
  points.sort_with((a, b) => is_less(a, b))
  if limits.step is some(step) {
    var x = floor_to(points[0], step)
    while not is_less(points[points.size - 1], x) {
      found.push(Sample { value: x, from: x, to: x })
      next = points.first_where(point => not is_less(point, x)) else panic("the last isn't less")
      is_far = is_less(plus(x, times(whole(1000), step)), next)
      x = floor_to(if is_far { minus(next, step) } else { plus(x, step) }, step)
    }

    return found
  }

  for i, x in points {
    if i > 0 {
      if not is_less(points[i - 1], x) { continue }
      middle = times(fraction(1, 2), plus(points[i - 1], x))
      found.push(Sample { value: middle, from: points[i - 1], to: x })
    }

    found.push(Sample { value: x, from: x, to: x })
  }

  found
}

pub fn evaluate(rule: Rule, known: Known) -> Cell? {
  match rule.operation {
    :sum(constant) => :number(sum_of(constant, rule.operands, known))
    :product(constant) => :number(product_of(constant, rule.operands, known))
    :rounded(constant, unit, way) =>
      :number(round(product_of(constant, rule.operands, known), unit, way))
    :lookup(rows) => (try rows.first_where(row => is_same(row.0, known[rule.operands[0]]))).1
  }
}

pub fn sum_of(constant: Ratio, fields: [Text], known: Known) -> Ratio {
  var total = constant
  for field in fields { total = plus(total, ratio_in(known, field)) }
  total
}

pub fn product_of(constant: Ratio, fields: [Text], known: Known) -> Ratio {
  var total = constant
  for field in fields { total = times(total, ratio_in(known, field)) }
  total
}

pub fn ratio_in(known: Known, field: Text) -> Ratio {
  :number(ratio) = known[field] else panic("{field} holds text")
  ratio
}

pub fn is_broken(rule: Rule, known: Known, declared: Declared = Map()) -> Bool {
  if rule.operation is :lookup(rows) {
    return not rows.any(
      row => allows(known, rule.operands[0], row.0) and allows(known, rule.target, row.1)
    )
  }

  if rule.operation is :rounded(_, _, _) and only_missing(rule, known) is some(field) {
    return field != rule.target and fits(rule, field, known, declared) is some([])
  }

  if not rule.fields().all(field => known.has(field)) { return false }
  not (evaluate(rule, known) is some(value) and is_same(value, known[rule.target]))
}

fn allows(known: Known, field: Text, value: Cell) -> Bool {
  is_same(known.get(field) else return true, value)
}
