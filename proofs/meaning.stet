// Lemmas about what relations mean.

part of meaning

// The code reduces its running total at each step, and the definitions above don't. These lemmas
// say that it comes to the same thing.

pub proof fn sum_ignores_reducing(total: Number, exact: Ratio, term: Number, next: Number) {
  require is_exactly(total, exact), is_exactly(next, plus(ratio_of(total), ratio_of(term)))
  claim is_exactly(next, plus(exact, ratio_of(term)))

  sameness_is_transitive(
    ratio_of(next),
    plus(ratio_of(total), ratio_of(term)),
    plus(exact, ratio_of(term)),
  )
}

pub proof fn product_ignores_reducing(total: Number, exact: Ratio, factor: Number, next: Number) {
  require is_exactly(total, exact), is_exactly(next, times(ratio_of(total), ratio_of(factor)))
  claim is_exactly(next, times(exact, ratio_of(factor)))

  sameness_is_transitive(
    ratio_of(next),
    times(ratio_of(total), ratio_of(factor)),
    times(exact, ratio_of(factor)),
  )
}

pub proof fn yields_one_value(relation: Relation, values: Values, a: Value, b: Value) {
  require yields(relation, values, a), yields(relation, values, b)
  claim a.is_same_as(b)

  if a is :number(x) and b is :number(y) {
    match relation.rule {
      :sum(constant) => sameness_is_transitive(
        ratio_of(x),
        exact_sum(constant, relation.operands, values),
        ratio_of(y),
      )
      :product(constant) => sameness_is_transitive(
        ratio_of(x),
        exact_product(constant, relation.operands, values),
        ratio_of(y),
      )
      :lookup(_) => {}
    }
  }
}

proof fn sameness_is_transitive(a: Ratio, b: Ratio, c: Ratio) {
  require b.bottom != 0, a.top * b.bottom == b.top * a.bottom, b.top * c.bottom == c.top * b.bottom
  claim a.top * c.bottom == c.top * a.bottom
}

pub proof fn stuck_at_its_last_field(relation: Relation, field: Text, values: Values) {
  require lacks_only(relation, field, values)
  require is_blocked(relation, field, values) or lacks_any_row(relation, values)
  claim is_stuck(relation, values)
}

pub proof fn stays_stuck(relation: Relation, before: Values, after: Values) {
  require is_stuck(relation, before), keeps_all(after, before)
  claim is_stuck(relation, after)
}

pub proof fn difference_undoes_sum(total: Number, rest: Number, exact: Ratio, part: Number) {
  require is_exactly(rest, exact)
  require part.is_ratio(
    total.top() * rest.bottom() - rest.top() * total.bottom(),
    total.bottom() * rest.bottom(),
  )
  claim is_exactly(total, plus(exact, ratio_of(part)))

  sum_ignores_reducing(rest, exact, part, total)
}

pub proof fn quotient_undoes_product(total: Number, rest: Number, exact: Ratio, factor: Number) {
  require is_exactly(rest, exact)
  require factor.is_ratio(total.top() * rest.bottom(), total.bottom() * rest.top())
  claim is_exactly(total, times(exact, ratio_of(factor)))

  product_ignores_reducing(rest, exact, factor, total)
}

proof fn reads_only_its_fields(constant: Number, fields: [Text], a: Values, b: Values) {
  require every field in fields { a.get(field) == b.get(field) }
  claim exact_sum(constant, fields, a) == exact_sum(constant, fields, b)
  claim exact_product(constant, fields, a) == exact_product(constant, fields, b)

  if fields.size > 0 {
    reads_only_its_fields(constant, fields[..fields.size - 1], a, b)
  }
}

proof fn order_is_ignored(a: Ratio, b: Ratio, c: Ratio) {
  claim plus(plus(a, b), c) == plus(plus(a, c), b)
  claim times(times(a, b), c) == times(times(a, c), b)
}

proof fn any_field_can_go_last(constant: Number, fields: [Text], field: Text, values: Values) {
  require fields.count_of(field) == 1

  spec others = fields.filter(other => other != field)
  claim exact_sum(constant, fields, values)
    == plus(exact_sum(constant, others, values), ratio_in(values, field))
  claim exact_product(constant, fields, values)
    == times(exact_product(constant, others, values), ratio_in(values, field))

  (earlier, last) = (fields[..fields.size - 1], fields[fields.size - 1])
  rest = earlier.filter(other => other != field)
  if last == field {
    prove others == earlier
  } else {
    prove others == rest + [last]
    prove others[..others.size - 1] == rest
    any_field_can_go_last(constant, earlier, field, values)
    order_is_ignored(
      exact_sum(constant, rest, values),
      ratio_in(values, field),
      ratio_in(values, last),
    )
    order_is_ignored(
      exact_product(constant, rest, values),
      ratio_in(values, field),
      ratio_in(values, last),
    )
  }
}

pub proof fn solving_determines(relation: Relation, field: Text, before: Values, after: Values) {
  require lacks_only(relation, field, before), not is_blocked(relation, field, before)
  require keeps_all(after, before),
    after.get(field) is some(value) and solves(relation, field, value, before)
  claim determines(relation, field, after)

  prove every name in names_in(relation) { name == field or before.has(name) }
  prove names_in(relation).count_of(field) == 1
  prove has_all_fields(after, relation)
  prove not is_blocked(relation, field, after)

  if relation.rule is :sum(constant) | :product(constant) {
    if field == relation.target {
      reads_only_its_fields(constant, relation.operands, before, after)
    } else {
      reads_only_its_fields(
        constant,
        relation.operands.filter(operand => operand != field),
        before,
        after,
      )
      any_field_can_go_last(constant, relation.operands, field, after)
    }
  }
}

pub proof fn stays_determined(relation: Relation, field: Text, before: Values, after: Values) {
  require determines(relation, field, before), keeps_all(after, before)
  claim determines(relation, field, after)

  prove every name in relation.operands { before.get(name) == after.get(name) }

  if relation.rule is :sum(constant) | :product(constant) {
    reads_only_its_fields(constant, relation.operands, before, after)
  }
}
