// A relation among fields, and how it gives one of them from the others.

import ./allowed { AllowedByField, is_allowed }
import ./invalid_schema { InvalidSchema }
import ./lookup { Lookup }
import ./meaning {
  gap_at, lacks_any_fit, ratio_of, may_take, would_divide_by_zero, breaks, exact_product, exact_sum,
  has_all_fields, is_exactly, is_blocked, lacks_any_row, lacks_row, satisfies, solves, yields,
}
import ./number { Number }
import ./range { Range }
import ./rounding { Gap, Rounding }
import ./value { Kind, ToValue, Value, Values, number_in }

// The rule gives the target from the operands.
pub type Relation {
  pub readonly target: Text,
  pub readonly operands: List<Text>,
  internal readonly rule: Rule,
}
  claim not @operands.has(@target)
  claim if @rule is :lookup(_) { @operands.size == 1 }

// A sum holds its constant term, and a product its constant factor. A lookup's only operand is its
// key.
internal type Rule = sum(Number) | product(Number) | rounded(Number, Rounding) | lookup(Lookup)

// Declares that total = parts[0] + parts[1] + … + plus.
pub fn Relation.sum(total: Str, parts: [Str], plus: Number = Number(0)) -> Relation
    fails InvalidSchema {
  claim succeeds == (not parts.has(total) and every i, part in parts { not parts[..i].has(part) })
  claim if succeeds {
    result.names(total, parts) and result.rule is :sum(constant) and constant == plus
  }

  // A field that's named twice could never be solved for, though the sum determines it.
  if parts.has(total) { fail :repeated_field(total) }
  var seen = Set<Str>()
  for part in parts {
    if not seen.add(part) { fail :repeated_field(part) }
  }

  Relation { target: total, operands: parts.map(part => Text(part)), rule: :sum(plus) }
}

// Declares that total = factors[0] * factors[1] * … * times. A factor may be repeated, as in
// area = side * side, but it's then never derived from this relation, since no roots are taken.
pub fn Relation.product(total: Str, factors: [Str], times: Number = Number(1)) -> Relation
    fails InvalidSchema {
  claim succeeds == not factors.has(total)
  claim if succeeds {
    result.names(total, factors) and result.rule is :product(constant) and constant == times
  }

  if factors.has(total) { fail :repeated_field(total) }

  Relation { target: total, operands: factors.map(factor => Text(factor)), rule: :product(times) }
}

// Declares that the total is that same product, rounded once to a multiple of the unit. It gives a
// factor only if just one of that field's allowed values would fit.
pub fn Relation.rounded_product(
  total: Str,
  factors: [Str],
  unit: Number,
  way: Round,
  times: Number = Number(1),
) -> Relation fails InvalidSchema {
  claim succeeds == (not factors.has(total) and unit.top() > 0)
  claim if succeeds {
    result.names(total, factors)
      and result.rule is :rounded(constant, rounding)
      and constant == times
      and rounding.unit == unit
      and rounding.way == way
  }

  exact = Relation.product(total, factors, times)
  rounding = Rounding.of(unit, way) else fail :unit_not_positive(total)
  Relation { ..exact, rule: :rounded(times, rounding) }
}

// Declares that the two fields hold one of these (key, value) rows. It also runs backward, unless
// some two keys share a value.
pub fn Relation.lookup<K: ToValue, V: ToValue>(
  key_field: Str,
  value_field: Str,
  rows: [(K, V)],
) -> Relation fails InvalidSchema {
  spec cells = rows.map(row => (Value(row.0), Value(row.1)))

  claim succeeds == (key_field != value_field and is_table(cells))
  claim if succeeds {
    result.names(value_field, [key_field])
      and result.rule is :lookup(table)
      and table.has_just(cells)
  }

  if key_field == value_field { fail :repeated_field(key_field) }
  (first_key, first_value) = rows.first() else fail :empty_lookup(value_field)
  (key_kind, value_kind) = (Value(first_key).kind(), Value(first_value).kind())

  var lookup = Lookup(key_kind, value_kind)
  for at, row in rows {
    invariant lookup.key_kind == key_kind and lookup.value_kind == value_kind
    invariant lookup.has_just(cells[..at])

    (key, value) = (Value(row.0), Value(row.1))
    if key.kind() != key_kind { fail :mixed_kinds(key_field) }
    if value.kind() != value_kind { fail :mixed_kinds(value_field) }
    if not lookup.add(key, value) { fail :ambiguous_key(key_field, key) }
  }

  Relation { target: value_field, operands: [key_field], rule: :lookup(lookup) }
}

spec fn Relation.names(self, target: Str, operands: [Str]) -> Bool {
  @target == target
    and @operands.size == operands.size
    and every i, operand in operands { @operands[i] == operand }
}

// Whether there's a row, each column has one kind of value, and no key has two values.
spec fn is_table(rows: [(Value, Value)]) -> Bool {
  rows.size > 0 and every a in rows {
    every b in rows {
      a.0.kind() == b.0.kind() and a.1.kind() == b.1.kind() and (a.0 != b.0 or a.1 == b.1)
    }
  }
}

// Returns the target, and then the operands.
pub fn Relation.fields(self) -> List<Text> {
  claim result == meaning.names_in(self)

  var names = List<Text>()
  names.reserve(1 + @operands.size)
  names.push(@target)
  names.extend(@operands)
  names
}

// Counts the fields that have no value. A repeated factor counts each time.
internal fn Relation.count_lacking(self, values: Values) -> Int {
  @operands.count(name => not values.has(name)) + if values.has(@target) { 0 } else { 1 }
}

// Returns the kind of value that the relation needs in one of its fields.
internal fn Relation.kind_of(self, field: Str) -> Kind {
  match @rule {
    :sum(_) | :product(_) | :rounded(_, _) => :number
    :lookup(lookup) => if field == @target { lookup.value_kind } else { lookup.key_kind }
  }
}

// Whether it's a lookup, and no row has this value for one of its fields.
internal fn Relation.lacks_row_with(self, field: Str, value: Value) -> Bool {
  :lookup(lookup) = @rule else return false
  if field == @target { not lookup.has_value(value) } else { lookup.forward(value) is none }
}

// Whether it's a many-to-one lookup, and this field of it is the key, which it never gives.
internal fn Relation.has_many_to_one_key(self, field: Str) -> Bool {
  @rule is :lookup(lookup) and lookup.is_many_to_one and field != @target
}

internal fn Relation.is_product(self) -> Bool { @rule is :product(_) | :rounded(_, _) }

// Whether it's a product, and its constant or a known factor is 0.
internal fn Relation.multiplies_by_zero(self, values: Values) -> Bool {
  :product(constant) | :rounded(constant, _) = @rule else return false
  constant.is_zero() or @operands.any(name => values.get(name) is some(factor) and factor.is_zero())
}

internal fn Relation.has_nonzero_total(self, values: Values) -> Bool {
  values.get(@target) is some(total) and not total.is_zero()
}

internal fn Relation.is_impossible(self, values: Values) -> Bool {
  claim result == meaning.is_impossible(self, values)

  @has_nonzero_total(values) and @multiplies_by_zero(values)
}

// Returns the value that the relation gives to one of its fields, or none if it doesn't determine
// it.
internal fn Relation.solve(self, field: Str, values: Values, allowed: AllowedByField) -> Value? {
  require field == @target or @operands.has(field) and @is_known(@target, values)
  require @operands.all(operand => operand == field or @is_known(operand, values))

  claim if result is some(value) {
    solves(self, field, value, values) and may_take(self, field, value, allowed)
  }

  claim if result is none {
    is_blocked(self, field, values, allowed) or lacks_any_row(self, values)
  }

  // Nothing is guessed.
  claim if is_blocked(self, field, values, allowed) { result is none }
  claim if field != @target and @rule is :lookup(lookup) and lookup.shares_a_value() {
    result is none
  }

  claim if field != @target and @rule is :product(constant) {
    (result is none)
      == (exact_product(constant, @operands.filter(operand => operand != field), values).top == 0)
  }

  others = @operands.filter(operand => operand != field)
  match @rule {
    :sum(constant) => {
      rest = sum_of(constant, others, values)
      if field == @target { return :number(rest) }

      total = number_in(values, @target)
      part = total.sub(rest)
      proof meaning.difference_undoes_sum(total, rest, exact_sum(constant, others, values), part)
      :number(part)
    }
    :product(constant) => {
      rest = product_of(constant, others, values)
      if field == @target { return :number(rest) }

      total = number_in(values, @target)
      factor = try total.div(rest)
      prove exact_product(constant, others, values).top != 0
      prove not would_divide_by_zero(self, field, values)
      proof meaning.quotient_undoes_product(
        total,
        rest,
        exact_product(constant, others, values),
        factor,
      )
      :number(factor)
    }
    :rounded(constant, rounding) => if field == @target {
      prove others == @operands
      :number(rounded_product_of(constant, rounding, others, values))
    } else {
      :number(try @only_fit(field, values, allowed))
    }
    :lookup(lookup) => if field == @target {
      lookup.forward(values[@operands[0]])
    } else {
      lookup.backward(values[@target])
    }
  }
}

// Which allowed values of a rounded product's factor would give its total.
internal type Fit = division_by_zero | nothing | within(Range)

// The relation has to be a rounded product, and its other fields have to be known.
internal fn Relation.fit(self, factor: Str, values: Values, allowed: AllowedByField) -> Fit {
  spec gap = gap_at(self, factor, values, allowed)

  require factor != @target
  claim match result {
    :division_by_zero => would_divide_by_zero(self, factor, values) and gap is none
    :nothing => gap is some(found) and found.has_no_fit()
    :within(range) => gap is some(found)
      and found.comes_to(range)
      and not would_divide_by_zero(self, factor, values)
  }

  :rounded(constant, rounding) = @rule else panic("only a rounded product has a range of factors")
  others = @operands.filter(operand => operand != factor)
  rest = product_of(constant, others, values)
  if rest.is_zero() { return :division_by_zero }

  total = number_in(values, @target)
  spec reduced = Gap { rounding, total, rest: ratio_of(rest), allowed: allowed.get(factor) }
  spec exact = Gap { ..reduced, rest: exact_product(constant, others, values) }
  prove gap == exact
  proof exact.has_same_fits(reduced)
  range = rounding.factors(total, rest, allowed.get(factor)) else return :nothing
  proof exact.comes_to_the_same(reduced, range)
  :within(range)
}

fn Relation.only_fit(self, factor: Str, values: Values, allowed: AllowedByField) -> Number? {
  require factor != @target, @rule is :rounded(_, _)
  claim (result is none) == is_blocked(self, factor, values, allowed)
  claim if result is some(number) {
    solves(self, factor, :number(number), values) and is_allowed(allowed, factor, :number(number))
  }

  :within(range) = @fit(factor, values, allowed) else return none
  range.only_value()
}

fn Relation.is_known(self, field: Str, values: Values) -> Bool {
  values.get(field)?.kind() == @kind_of(field)
}

fn sum_of(constant: Number, fields: [Text], values: Values) -> Number {
  claim is_exactly(result, exact_sum(constant, fields, values))

  var total = constant
  for at, field in fields {
    invariant is_exactly(total, exact_sum(constant, fields[..at], values))

    term = number_in(values, field)
    spec before = total
    total = total.add(term)
    proof meaning.sum_ignores_reducing(
      before,
      exact_sum(constant, fields[..at], values),
      term,
      total,
    )
  }

  total
}

fn product_of(constant: Number, fields: [Text], values: Values) -> Number {
  claim is_exactly(result, exact_product(constant, fields, values))

  var total = constant
  for at, field in fields {
    invariant is_exactly(total, exact_product(constant, fields[..at], values))

    factor = number_in(values, field)
    spec before = total
    total = total.mul(factor)
    proof meaning.product_ignores_reducing(
      before,
      exact_product(constant, fields[..at], values),
      factor,
      total,
    )
  }

  total
}

fn rounded_product_of(
  constant: Number,
  rounding: Rounding,
  fields: [Text],
  values: Values,
) -> Number {
  claim rounding.gives(result, exact_product(constant, fields, values))

  exact = product_of(constant, fields, values)
  total = rounding.apply(exact)
  proof rounding.ignores_reducing(total, ratio_of(exact), exact_product(constant, fields, values))
  total
}

// `differs` holds the value that the operands give the target. `no_row` holds a field whose value
// the lookup doesn't have, and `no_fit` a factor for which no value would do.
internal type Violation = differs(Value) | no_row(Text) | no_fit(Text)

// Says how the values break the relation. Returns none if they don't, or if it's too soon to tell.
internal fn Relation.violation(self, values: Values, allowed: AllowedByField) -> Violation? {
  claim if result is none and has_all_fields(values, self) { satisfies(values, self) }
  claim (result is not none) == breaks(values, self, allowed)
  claim if result is some(:no_row(field)) { lacks_row(self, field, values) }
  claim if result is some(:no_fit(field)) {
    field != @target and lacks_any_fit(self, field, values, allowed)
  }

  claim if result is some(:differs(computed)) {
    has_all_fields(values, self)
      and yields(self, values, computed)
      and not computed.is_same_as(values[@target])
  }

  if @operands.all(field => values.has(field)) {
    computed = @solve(@target, values, allowed) else return :no_row(@operands[0])
    proof meaning.yields_just_one(self, values, computed)
    return if computed.differs_from(try values.get(@target)) { :differs(computed) } else { none }
  }

  // A lookup needs no key to rule out a value that it never gives.
  if @rule is :lookup(lookup) and not lookup.has_value(try values.get(@target)) {
    return :no_row(@target)
  }

  if @rule is :rounded(_, _) {
    unknown = @fields().filter(field => not values.has(field))
    prove unknown.size == meaning.unknown_count(self, values)
    [factor] = unknown else return none
    if @fit(factor, values, allowed) is :nothing { return :no_fit(factor) }
  }

  none
}

pub Relation is Shown {
  fn text(self) -> Text {
    match @rule {
      :sum(constant) => "{@target} = {@terms(constant, neutral: Number(0)).join(" + ")}"
      :product(constant) => "{@target} = {@terms(constant, neutral: Number(1)).join(" * ")}"
      :rounded(constant, rounding) => {
        exact = @terms(constant, neutral: Number(1)).join(" * ")
        "{@target} = round({exact}, {rounding.unit}, {rounding.way})"
      }
      :lookup(_) => "{@target} = lookup({@operands[0]})"
    }
  }
}

fn Relation.terms(self, constant: Number, neutral: Number) -> List<Text> {
  var terms = copy @operands
  if constant != neutral or terms.is_empty() { terms.push("{constant}") }
  terms
}
