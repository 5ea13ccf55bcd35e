// Lemmas about what relations mean.

part of meaning

// The code reduces its running total at each step, and meaning.stet's `exact_sum` and
// `exact_product` don't. The next two lemmas say that it comes to the same thing.

pub proof fn sum_ignores_reducing(total: Number, exact: Ratio, term: Number, next: Number) {
  require is_exactly(total, exact), is_exactly(next, plus(ratio_of(total), ratio_of(term)))
  claim is_exactly(next, plus(exact, ratio_of(term)))
}

pub proof fn product_ignores_reducing(total: Number, exact: Ratio, factor: Number, next: Number) {
  require is_exactly(total, exact), is_exactly(next, times(ratio_of(total), ratio_of(factor)))
  claim is_exactly(next, times(exact, ratio_of(factor)))
}

pub proof fn stuck_at_its_last_field(
  relation: Relation,
  field: Text,
  values: Values,
  allowed: AllowedByField,
) {
  require lacks_only(relation, field, values)
  require is_blocked(relation, field, values, allowed) or lacks_any_row(relation, values)
  claim is_stuck(relation, values, allowed)
}

pub proof fn stays_stuck(
  relation: Relation,
  before: Values,
  after: Values,
  allowed: AllowedByField,
) {
  require is_stuck(relation, before, allowed), keeps_all(after, before)
  claim is_stuck(relation, after, allowed)

  prove every field in names_in(relation) {
    if is_blocked(relation, field, before, allowed) { is_blocked(relation, field, after, allowed) }
  } by {
    stays_blocked(relation, field, before, after, allowed)
  }
}

proof fn stays_blocked(
  relation: Relation,
  field: Text,
  before: Values,
  after: Values,
  allowed: AllowedByField,
) {
  require is_blocked(relation, field, before, allowed), keeps_all(after, before)
  claim is_blocked(relation, field, after, allowed)

  if gap_at(relation, field, before, allowed) is not none
      and relation.rule is :rounded(constant, _) {
    reads_only_its_fields(
      constant,
      relation.operands.filter(operand => operand != field),
      before,
      after,
    )
  }
}

// Whether a relation is blocked at a field depends only on its other fields.
proof fn is_blocked_alike(
  relation: Relation,
  field: Text,
  a: Values,
  b: Values,
  allowed: AllowedByField,
) {
  require every name in names_in(relation) { name == field or a.get(name) == b.get(name) }
  claim is_blocked(relation, field, a, allowed) == is_blocked(relation, field, b, allowed)

  if relation.rule is :rounded(constant, _) {
    reads_only_its_fields(constant, relation.operands.filter(operand => operand != field), a, b)
  }
}

pub proof fn fitting_solves(
  relation: Relation,
  field: Str,
  factor: Number,
  values: Values,
  allowed: AllowedByField,
) {
  require gap_at(relation, field, values, allowed) is not none
  claim if gap_at(relation, field, values, allowed) is some(gap) {
    gap.is_filled_by(ratio_of(factor))
      == (solves(relation, field, :number(factor), values)
        and is_allowed(allowed, field, :number(factor)))
  }
}

// These show that a value that a relation gives makes it hold, whatever is derived later.

pub proof fn difference_undoes_sum(total: Number, rest: Number, exact: Ratio, part: Number) {
  require is_exactly(rest, exact)
  require part.is_ratio(
    total.top() * rest.bottom() - rest.top() * total.bottom(),
    total.bottom() * rest.bottom(),
  )
  claim is_exactly(total, plus(exact, ratio_of(part)))
}

pub proof fn quotient_undoes_product(total: Number, rest: Number, exact: Ratio, factor: Number) {
  require is_exactly(rest, exact)
  require factor.is_ratio(total.top() * rest.bottom(), total.bottom() * rest.top())
  claim is_exactly(total, times(exact, ratio_of(factor)))
}

proof fn reads_only_its_fields(constant: Number, fields: [Text], a: Values, b: Values) {
  require every field in fields { a.get(field) == b.get(field) }
  claim exact_sum(constant, fields, a) == exact_sum(constant, fields, b)
  claim exact_product(constant, fields, a) == exact_product(constant, fields, b)

  if fields.size > 0 {
    reads_only_its_fields(constant, fields[..fields.size - 1], a, b)
  }
}

proof fn order_is_ignored(a: Ratio, b: Ratio, c: Ratio) {
  claim plus(plus(a, b), c) == plus(plus(a, c), b)
  claim times(times(a, b), c) == times(times(a, c), b)
}

proof fn any_field_can_go_last(constant: Number, fields: [Text], field: Text, values: Values) {
  require fields.count_of(field) == 1

  spec others = fields.filter(other => other != field)
  claim exact_sum(constant, fields, values)
    == plus(exact_sum(constant, others, values), ratio_in(values, field))
  claim exact_product(constant, fields, values)
    == times(exact_product(constant, others, values), ratio_in(values, field))

  (earlier, last) = (fields[..fields.size - 1], fields[fields.size - 1])
  rest = earlier.filter(other => other != field)
  if last == field {
    prove others == earlier
  } else {
    any_field_can_go_last(constant, earlier, field, values)
    order_is_ignored(
      exact_sum(constant, rest, values),
      ratio_in(values, field),
      ratio_in(values, last),
    )
    order_is_ignored(
      exact_product(constant, rest, values),
      ratio_in(values, field),
      ratio_in(values, last),
    )
  }
}

pub proof fn solving_determines(
  relation: Relation,
  field: Text,
  before: Values,
  after: Values,
  allowed: AllowedByField,
) {
  require lacks_only(relation, field, before), not is_blocked(relation, field, before, allowed)
  require keeps_all(after, before),
    after.get(field) is some(value)
      and solves(relation, field, value, before)
      and may_take(relation, field, value, allowed)
  claim determines(relation, field, after, allowed)

  prove every name in names_in(relation) { name == field or before.has(name) }
  prove has_all_fields(after, relation)

  is_blocked_alike(relation, field, before, after, allowed)

  if relation.rule is :sum(constant) | :product(constant) | :rounded(constant, _) {
    if field == relation.target {
      reads_only_its_fields(constant, relation.operands, before, after)
    } else {
      reads_only_its_fields(
        constant,
        relation.operands.filter(operand => operand != field),
        before,
        after,
      )
      any_field_can_go_last(constant, relation.operands, field, after)
    }
  }
}

pub proof fn stays_determined(
  relation: Relation,
  field: Text,
  before: Values,
  after: Values,
  allowed: AllowedByField,
) {
  require determines(relation, field, before, allowed), keeps_all(after, before)
  claim determines(relation, field, after, allowed)

  is_blocked_alike(relation, field, before, after, allowed)

  if relation.rule is :sum(constant) | :product(constant) | :rounded(constant, _) {
    reads_only_its_fields(constant, relation.operands, before, after)
  }
}

// The rest shows that a relation that isn't blocked has only one solution.

proof fn same_terms_give_the_same(a: Ratio, b: Ratio, c: Ratio, d: Ratio) {
  require are_same(a, b), are_same(c, d)
  claim are_same(plus(a, c), plus(b, d))
  claim are_same(times(a, c), times(b, d))
}

proof fn same_fields_give_the_same(constant: Number, fields: [Text], a: Values, b: Values) {
  require every field in fields { agree_at(a, b, field) }
  claim are_same(exact_sum(constant, fields, a), exact_sum(constant, fields, b))
  claim are_same(exact_product(constant, fields, a), exact_product(constant, fields, b))

  last = fields.last() else return
  earlier = fields[..fields.size - 1]
  same_fields_give_the_same(constant, earlier, a, b)
  (x, y) = (ratio_in(a, last), ratio_in(b, last))
  same_terms_give_the_same(
    exact_product(constant, earlier, a),
    exact_product(constant, earlier, b),
    x,
    y,
  )
}

proof fn same_through(a: Ratio, b: Ratio, c: Ratio, d: Ratio) {
  require b.bottom != 0, c.bottom != 0, are_same(a, b), are_same(b, c), are_same(d, c)
  claim are_same(a, d)
}

proof fn sum_cancels(a: Ratio, b: Ratio, x: Ratio, y: Ratio) {
  require a.bottom != 0, b.bottom != 0, are_same(a, b), are_same(plus(a, x), plus(b, y))
  claim are_same(x, y)

  prove a.bottom * b.bottom * (x.top * y.bottom - y.top * x.bottom) == 0
}

proof fn product_cancels(a: Ratio, b: Ratio, x: Ratio, y: Ratio) {
  require a.top != 0, b.bottom != 0, are_same(a, b), are_same(times(a, x), times(b, y))
  claim are_same(x, y)

  prove a.top * b.bottom * (x.top * y.bottom - y.top * x.bottom) == 0
}

pub proof fn has_one_solution(
  relation: Relation,
  field: Text,
  a: Values,
  x: Value,
  b: Values,
  y: Value,
  allowed: AllowedByField,
) {
  require is_reduced(relation),
    names_in(relation).has(field),
    not is_blocked(relation, field, a, allowed)
  require solves(relation, field, x, a), solves(relation, field, y, b)
  require may_take(relation, field, x, allowed), may_take(relation, field, y, allowed)
  require every name in names_in(relation) { name == field or agree_at(a, b, name) }
  claim x.is_same_as(y)

  if relation.rule is :lookup(_) { return }

  if field == relation.target {
    has_one_total(relation, a, x, b, y)
  } else if relation.rule is :sum(_) {
    has_one_part(relation, field, a, x, b, y)
  } else if relation.rule is :rounded(_, _) {
    has_one_fit(relation, field, a, x, b, y, allowed)
  } else {
    has_one_factor(relation, field, a, x, b, y)
  }
}

proof fn has_one_total(relation: Relation, a: Values, x: Value, b: Values, y: Value) {
  require relation.rule is not :lookup(_), yields(relation, a, x), yields(relation, b, y)
  require every name in relation.operands { agree_at(a, b, name) }
  claim x.is_same_as(y)

  fields = relation.operands
  if relation.rule is :sum(constant) {
    same_fields_give_the_same(constant, fields, a, b)
  } else if relation.rule is :product(constant) {
    same_fields_give_the_same(constant, fields, a, b)
  } else if relation.rule is :rounded(constant, rounding) and x is :number(m) and y is :number(n) {
    same_fields_give_the_same(constant, fields, a, b)
    rounding.ignores_reducing(
      n,
      exact_product(constant, fields, a),
      exact_product(constant, fields, b),
    )
    rounding.has_one_total(m, n, exact_product(constant, fields, a))
  }
}

pub proof fn yields_just_one(relation: Relation, values: Values, computed: Value) {
  require yields(relation, values, computed)
  claim if relation.rule is :rounded(_, _) and values.get(relation.target) is some(held) {
    yields(relation, values, held) == computed.is_same_as(held)
  }

  :rounded(constant, rounding) = relation.rule else return
  if computed is :number(m) and values.get(relation.target) is some(:number(n)) {
    rounding.has_one_total(m, n, exact_product(constant, relation.operands, values))
  }
}

proof fn has_one_fit(
  relation: Relation,
  field: Text,
  a: Values,
  x: Value,
  b: Values,
  y: Value,
  allowed: AllowedByField,
) {
  require relation.rule is :rounded(_, _), field != relation.target, agree_at(a, b, relation.target)
  require solves(relation, field, x, a), solves(relation, field, y, b)
  require is_allowed(allowed, field, x),
    is_allowed(allowed, field, y),
    not is_blocked(relation, field, a, allowed)
  require every name in relation.operands { name == field or agree_at(a, b, name) }
  claim x.is_same_as(y)

  :rounded(constant, _) = relation.rule else return
  :number(m) = x else return
  :number(n) = y else return
  others = relation.operands.filter(operand => operand != field)
  (rest_a, rest_b) = (exact_product(constant, others, a), exact_product(constant, others, b))
  same_fields_give_the_same(constant, others, a, b)
  prove times(rest_a, ratio_of(m)).bottom > 0 and times(rest_b, ratio_of(n)).bottom > 0
  prove rest_a.bottom > 0 and rest_b.bottom > 0
  prove rest_a.top != 0
  in_a = gap_at(relation, field, a, allowed) else return
  in_b = gap_at(relation, field, b, allowed) else return
  fitting_solves(relation, field, m, a, allowed)
  in_a.fills_alike(in_b, ratio_of(n))
}

proof fn has_one_part(relation: Relation, field: Text, a: Values, x: Value, b: Values, y: Value) {
  require relation.rule is :sum(_), field != relation.target, agree_at(a, b, relation.target)
  require solves(relation, field, x, a), solves(relation, field, y, b)
  require every name in relation.operands { name == field or agree_at(a, b, name) }
  claim x.is_same_as(y)

  :sum(constant) = relation.rule else return
  :number(m) = x else return
  :number(n) = y else return
  others = relation.operands.filter(operand => operand != field)
  (in_a, in_b) = (exact_sum(constant, others, a), exact_sum(constant, others, b))
  same_fields_give_the_same(constant, others, a, b)
  same_through(
    plus(in_a, ratio_of(m)),
    ratio_in(a, relation.target),
    ratio_in(b, relation.target),
    plus(in_b, ratio_of(n)),
  )
  sum_cancels(in_a, in_b, ratio_of(m), ratio_of(n))
}

proof fn has_one_factor(relation: Relation, field: Text, a: Values, x: Value, b: Values, y: Value) {
  require relation.rule is :product(_), field != relation.target, agree_at(a, b, relation.target)
  require solves(relation, field, x, a),
    solves(relation, field, y, b),
    not would_divide_by_zero(relation, field, a)
  require every name in relation.operands { name == field or agree_at(a, b, name) }
  claim x.is_same_as(y)

  :product(constant) = relation.rule else return
  :number(m) = x else return
  :number(n) = y else return
  others = relation.operands.filter(operand => operand != field)
  (in_a, in_b) = (exact_product(constant, others, a), exact_product(constant, others, b))
  same_fields_give_the_same(constant, others, a, b)
  same_through(
    times(in_a, ratio_of(m)),
    ratio_in(a, relation.target),
    ratio_in(b, relation.target),
    times(in_b, ratio_of(n)),
  )
  product_cancels(in_a, in_b, ratio_of(m), ratio_of(n))
}

pub proof fn satisfying_solves(relation: Relation, field: Text, values: Values) {
  require has_all_fields(values, relation),
    satisfies(values, relation),
    names_in(relation).count_of(field) == 1
  claim values.get(field) is some(value) and solves(relation, field, value, values)

  if field != relation.target
      and relation.rule is :sum(constant) | :product(constant) | :rounded(constant, _) {
    any_field_can_go_last(constant, relation.operands, field, values)
  }
}
