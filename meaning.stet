// What a relation means. Claims are written in these terms, and none of this is ever run.

part proofs/meaning, proofs/order

import ./allowed { AllowedByField, is_allowed }
import ./number { Number }
import ./relation { Relation }
import ./rounding { Gap }
import ./schema { Schema }
import ./value { Value, Values }

// A fraction that's never reduced.
pub spec data Ratio { top: Int, bottom: Int }

pub spec fn is_exactly(number: Number, ratio: Ratio) -> Bool {
  number.is_ratio(ratio.top, ratio.bottom)
}

pub spec fn are_same(a: Ratio, b: Ratio) -> Bool { a.top * b.bottom == b.top * a.bottom }

// Both bottoms have to be positive.
pub spec fn is_at_most(a: Ratio, b: Ratio) -> Bool { a.top * b.bottom <= b.top * a.bottom }

pub spec fn is_multiple(x: Ratio, unit: Number) -> Bool {
  divisor = x.bottom * unit.top()
  divisor > 0 and x.top * unit.bottom() % divisor == 0
}

pub spec fn units_in(x: Ratio, unit: Number) -> Int {
  divisor = x.bottom * unit.top()
  if divisor > 0 { x.top * unit.bottom() / divisor } else { 0 }
}

// Whether top / bottom rounds to this whole number. The bottom has to be positive.
pub spec fn is_rounded(whole: Int, top: Int, bottom: Int, way: Round) -> Bool {
  gain = whole * bottom - top
  outward = if top < 0 { -gain } else { gain }
  match way {
    :up => 0 <= outward < bottom
    :down => -bottom < outward <= 0
    :ceiling => 0 <= gain < bottom
    :floor => -bottom < gain <= 0
    :half_up => -bottom < 2 * outward <= bottom
    :half_down => -bottom <= 2 * outward < bottom
    :half_even => -bottom < 2 * gain < bottom or (-bottom <= 2 * gain <= bottom and whole % 2 == 0)
  }
}

pub spec fn are_allowed(values: Values, allowed: AllowedByField) -> Bool {
  every field, value in values { is_allowed(allowed, field, value) }
}

pub spec fn keeps_all(values: Values, supplied: Values) -> Bool {
  every field, value in supplied { values.get(field) == value }
}

// A repeated factor is listed each time.
pub spec fn names_in(relation: Relation) -> [Text] { [relation.target] + relation.operands }

// Whether the relation has every field but this one, and names this one just once.
pub spec fn lacks_only(relation: Relation, field: Text, values: Values) -> Bool {
  names_in(relation).has(field) and not values.has(field) and unknown_count(relation, values) == 1
}

pub spec fn unknown_count(relation: Relation, values: Values) -> Int {
  names_in(relation).count(name => not values.has(name))
}

pub spec fn has_all_fields(values: Values, relation: Relation) -> Bool {
  values.has(relation.target) and every field in relation.operands { values.has(field) }
}

pub spec fn satisfies(values: Values, relation: Relation) -> Bool {
  values.get(relation.target) is some(target) and yields(relation, values, target)
}

// Whether the relation's operands come to this value for its target.
pub spec fn yields(relation: Relation, values: Values, target: Value) -> Bool {
  match relation.rule {
    :sum(constant) =>
      target is :number(total) and is_exactly(total, exact_sum(constant, relation.operands, values))
    :product(constant) => target is :number(total)
      and is_exactly(total, exact_product(constant, relation.operands, values))
    :rounded(constant, rounding) => target is :number(total)
      and rounding.gives(total, exact_product(constant, relation.operands, values))
    :lookup(lookup) => values.get(relation.operands[0]) is some(key) and lookup.has_row(key, target)
  }
}

// A sum or an exact product can only be broken once all its fields are known.
pub spec fn breaks(values: Values, relation: Relation, allowed: AllowedByField) -> Bool {
  (has_all_fields(values, relation) and not satisfies(values, relation))
    or lacks_any_row(relation, values)
    or any field in relation.operands { lacks_any_fit(relation, field, values, allowed) }
}

// Whether it's a product whose total is known and isn't 0, while its constant or a known factor
// is 0.
pub spec fn is_impossible(relation: Relation, values: Values) -> Bool {
  :product(constant) | :rounded(constant, _) = relation.rule else return false
  values.has(relation.target)
    and not is_zero_in(values, relation.target)
    and (constant.top() == 0 or any factor in relation.operands { is_zero_in(values, factor) })
}

// Whether a rounded product lacks just this factor, and no allowed value of it would give the
// total.
pub spec fn lacks_any_fit(
  relation: Relation,
  field: Text,
  values: Values,
  allowed: AllowedByField,
) -> Bool {
  lacks_only(relation, field, values)
    and gap_at(relation, field, values, allowed) is some(gap)
    and gap.has_no_fit()
}

// Returns none unless the relation is a rounded product whose total and other factors are known,
// and those factors don't multiply to zero.
internal spec fn gap_at(
  relation: Relation,
  field: Str,
  values: Values,
  allowed: AllowedByField,
) -> Gap? {
  :rounded(constant, rounding) = relation.rule else return none
  :number(total) = try values.get(relation.target) else return none
  rest = exact_product(constant, relation.operands.filter(operand => operand != field), values)
  if field == relation.target or rest.top == 0 or rest.bottom == 0 { return none }

  Gap { rounding, total, rest, allowed: allowed.get(field) }
}

pub spec fn lacks_any_row(relation: Relation, values: Values) -> Bool {
  relation.rule is :lookup(_)
    and (lacks_row(relation, relation.target, values)
      or lacks_row(relation, relation.operands[0], values))
}

// Whether the relation is a lookup, and has no row with the value that this field of it holds.
pub spec fn lacks_row(relation: Relation, field: Str, values: Values) -> Bool {
  :lookup(lookup) = relation.rule else return false
  value = values.get(field) else return false
  if field == relation.target {
    not lookup.has_row_with_value(value)
  } else {
    field == relation.operands[0] and not lookup.has_row_with_key(value)
  }
}

// These are the ways in which the spec lets a relation leave its last field undetermined.
pub spec fn is_blocked(
  relation: Relation,
  field: Str,
  values: Values,
  allowed: AllowedByField,
) -> Bool {
  would_divide_by_zero(relation, field, values)
    or would_reverse_many_to_one(relation, field)
    or (gap_at(relation, field, values, allowed) is some(gap)
      and (gap.has_no_fit() or gap.has_several_fits()))
}

pub spec fn would_divide_by_zero(relation: Relation, field: Str, values: Values) -> Bool {
  :product(constant) | :rounded(constant, _) = relation.rule else return false
  field != relation.target
    and (constant.top() == 0
      or any other in relation.operands { other != field and is_zero_in(values, other) })
}

pub spec fn would_reverse_many_to_one(relation: Relation, field: Str) -> Bool {
  field != relation.target and relation.rule is :lookup(lookup) and lookup.shares_a_value()
}

// Whether the relation holds, and may be used to give this field from its others.
pub spec fn determines(
  relation: Relation,
  field: Text,
  values: Values,
  allowed: AllowedByField,
) -> Bool {
  has_all_fields(values, relation)
    and satisfies(values, relation)
    and names_in(relation).count_of(field) == 1
    and not is_blocked(relation, field, values, allowed)
    and values.get(field) is some(value)
    and may_take(relation, field, value, allowed)
}

// A rounded product only gives a factor that's allowed. Any other relation gives what it gives.
pub spec fn may_take(
  relation: Relation,
  field: Str,
  value: Value,
  allowed: AllowedByField,
) -> Bool {
  relation.rule is not :rounded(_, _)
    or field == relation.target
    or is_allowed(allowed, field, value)
}

// Whether giving the field this value would make the relation hold.
pub spec fn solves(relation: Relation, field: Str, value: Value, values: Values) -> Bool {
  if field == relation.target { return yields(relation, values, value) }

  target = values.get(relation.target) else return false
  others = relation.operands.filter(operand => operand != field)
  match relation.rule {
    :sum(constant) => target is :number(total)
      and value is :number(part)
      and is_exactly(total, plus(exact_sum(constant, others, values), ratio_of(part)))
    :product(constant) => target is :number(total)
      and value is :number(factor)
      and is_exactly(total, times(exact_product(constant, others, values), ratio_of(factor)))
    :rounded(constant, rounding) => target is :number(total)
      and value is :number(factor)
      and rounding.gives(total, times(exact_product(constant, others, values), ratio_of(factor)))
    :lookup(lookup) => lookup.has_row(value, target)
  }
}

pub spec fn gives_no_more(relation: Relation, values: Values, allowed: AllowedByField) -> Bool {
  unknown_count(relation, values) != 1 or is_stuck(relation, values, allowed)
}

// Whether the relation can't give any field that's unknown.
pub spec fn is_stuck(relation: Relation, values: Values, allowed: AllowedByField) -> Bool {
  lacks_any_row(relation, values) or every field in names_in(relation) {
    values.has(field) or is_blocked(relation, field, values, allowed)
  }
}

spec fn is_zero_in(values: Values, field: Text) -> Bool {
  values.get(field) is some(:number(number)) and number.top() == 0
}

// Whether the supplied values of `sources` leave the field no value but this one, in any record
// that satisfies the relations with allowed values. It says nothing of how the package derives.
pub spec fn forces(
  schema: Schema,
  supplied: Values,
  sources: [Text],
  field: Text,
  value: Value,
) -> Bool {
  every truth: Values {
    if is_solution(truth, schema)
        and every source in sources { agree_at(supplied, truth, source) } {
      truth.get(field) is some(actual) and value.is_same_as(actual)
    }
  }
}

pub spec fn is_solution(values: Values, schema: Schema) -> Bool {
  are_allowed(values, schema.allowed) and every relation in schema.relations {
    has_all_fields(values, relation) and satisfies(values, relation)
  }
}

pub spec fn agree_at(a: Values, b: Values, field: Text) -> Bool {
  a.get(field) is some(x) and b.get(field) is some(y) and x.is_same_as(y)
}

// This is true of any real schema, since every fraction is in lowest terms. But that rests on big's
// gcd, which isn't proved.
pub spec fn are_reduced(relations: [Relation]) -> Bool {
  every relation in relations { is_reduced(relation) }
}

pub spec fn is_reduced(relation: Relation) -> Bool {
  if relation.rule is :lookup(lookup) { lookup.is_reduced() } else { true }
}

pub spec fn exact_sum(constant: Number, fields: [Text], values: Values) -> Ratio {
  last = fields.last() else return ratio_of(constant)
  plus(exact_sum(constant, fields[..fields.size - 1], values), ratio_in(values, last))
}

pub spec fn exact_product(constant: Number, fields: [Text], values: Values) -> Ratio {
  claim result.bottom >= 0
  claim result.bottom == 0 or every field in fields { values.get(field) is some(:number(_)) }
  claim (result.top == 0)
    == (constant.top() == 0 or any field in fields { ratio_in(values, field).top == 0 })

  last = fields.last() else return ratio_of(constant)
  times(exact_product(constant, fields[..fields.size - 1], values), ratio_in(values, last))
}

spec fn plus(a: Ratio, b: Ratio) -> Ratio {
  Ratio { top: a.top * b.bottom + b.top * a.bottom, bottom: a.bottom * b.bottom }
}

pub spec fn times(a: Ratio, b: Ratio) -> Ratio {
  Ratio { top: a.top * b.top, bottom: a.bottom * b.bottom }
}

// A field that doesn't hold a number gives 0/0, and no number is exactly a sum or product of that.
spec fn ratio_in(values: Values, field: Text) -> Ratio {
  if values.get(field) is some(:number(number)) {
    ratio_of(number)
  } else {
    Ratio { top: 0, bottom: 0 }
  }
}

pub spec fn ratio_of(number: Number) -> Ratio {
  Ratio { top: number.top(), bottom: number.bottom() }
}
