// Lemmas about derivations.

part of record

proof fn one_more_step(
  schema: Schema,
  given: [Text],
  earlier: [Derivation],
  step: Derivation,
  index: Int,
  before: Values,
  after: Values,
) {
  spec relation = schema.relations[index]

  require 0 <= index < schema.relations.size, accounts_for(before, earlier, schema, given)
  require lacks_only(relation, step.field, before),
    not meaning.is_blocked(relation, step.field, before, schema.allowed)
  require meaning.solves(relation, step.field, step.value, before),
    meaning.may_take(relation, step.field, step.value, schema.allowed)
  require step.inputs == names_in(relation).filter(name => name != step.field)
  require after.get(step.field) == step.value
  require every other: Text { other == step.field or after.get(other) == before.get(other) }

  claim accounts_for(after, earlier + [step], schema, given)

  meaning.solving_determines(relation, step.field, before, after, schema.allowed)
  prove every derivation in earlier { derivation.is_justified(schema, after) } by {
    stays_justified(derivation, schema, before, after)
  }

  prove every input in step.inputs { before.has(input) }
}

proof fn stays_justified(derivation: Derivation, schema: Schema, before: Values, after: Values) {
  require derivation.is_justified(schema, before), keeps_all(after, before)
  claim derivation.is_justified(schema, after)

  if schema.relations.first_where(
    relation => derivation.follows_by(relation, before, schema.allowed)
  ) is some(relation) {
    meaning.stays_determined(relation, derivation.field, before, after, schema.allowed)
  }
}

// Deriving, adding some values and deriving again accounts for a record just as one go would.
proof fn derives_in_two_stages(
  schema: Schema,
  supplied: Values,
  first: Record,
  start: Values,
  second: Record,
  given: [Text],
) {
  require first.is_derived_from(schema, supplied), second.is_derived_from(schema, start)
  require keeps_all(start, first.values), first.defaulted.is_empty(), second.defaulted.is_empty()
  require every field: Text {
    given.has(field) == (supplied.has(field) or (start.has(field) and not first.values.has(field)))
  }

  claim accounts_for(second.values, first.derivations + second.derivations, schema, given)

  prove every step in first.derivations { step.is_justified(schema, second.values) } by {
    stays_justified(step, schema, first.values, second.values)
  }

  stay_in_order(first.derivations, first.given(supplied), given)
  follow_in_order(first.derivations, second.derivations, second.given(start), given)
}

pub proof fn Record.derives_no_default(self, schema: Schema, supplied: Values) {
  require @is_derived_from(schema, supplied)
  claim every step in @derivations {
    not supplied.has(step.field) and not @defaulted.has(step.field)
  }

  derives_nothing_given(@derivations, @given(supplied))
}

proof fn derives_nothing_given(derivations: [Derivation], given: [Text]) {
  require are_in_order(derivations, given)
  claim every step in derivations { not given.has(step.field) }

  if derivations.size > 0 {
    derives_nothing_given(derivations[..derivations.size - 1], given)
  }
}

proof fn stay_in_order(derivations: [Derivation], supplied: [Text], given: [Text]) {
  require are_in_order(derivations, supplied), every field in supplied { given.has(field) }
  require every step in derivations { supplied.has(step.field) or not given.has(step.field) }
  claim are_in_order(derivations, given)

  if derivations.size > 0 {
    stay_in_order(derivations[..derivations.size - 1], supplied, given)
  }
}

proof fn follow_in_order(first: [Derivation], second: [Derivation], start: [Text], given: [Text]) {
  require are_in_order(first, given), are_in_order(second, start)
  require every field: Text { start.has(field) == is_reached(field, first, given) }
  claim are_in_order(first + second, given)

  last = second.last() else return
  earlier = second[..second.size - 1]
  follow_in_order(first, earlier, start, given)
  prove first + second == (first + earlier) + [last]
  prove every field: Text {
    is_reached(field, first + earlier, given) == is_reached(field, earlier, start)
  }
}

spec fn any_rests_on(derivations: [Derivation], fields: Set<Text>, source: Text) -> Bool {
  any field in fields { rests_on(derivations, field, source) }
}

proof fn one_step_back(
  derivations: [Derivation],
  before: Set<Text>,
  after: Set<Text>,
  source: Text,
) {
  spec last = derivations[derivations.size - 1]
  spec earlier = derivations[..derivations.size - 1]

  require derivations.size > 0
  require every name: Text {
    after.has(name)
      == ((before.has(name) and name != last.field)
        or (before.has(last.field) and last.inputs.has(name)))
  }

  claim any_rests_on(earlier, after, source) == any_rests_on(derivations, before, source)
}

proof fn sources_are_given(derivations: [Derivation], given: [Text], field: Text, source: Text) {
  require are_in_order(derivations, given), is_reached(field, derivations, given)
  require rests_on(derivations, field, source)
  claim given.has(source)

  last = derivations.last() else return
  earlier = derivations[..derivations.size - 1]
  if last.field != field {
    sources_are_given(earlier, given, field, source)
  } else if last.inputs.first_where(input => rests_on(earlier, input, source)) is some(input) {
    sources_are_given(earlier, given, input, source)
  }
}

proof fn sources_fix_the_value(
  schema: Schema,
  values: Values,
  derivations: [Derivation],
  truth: Values,
  field: Text,
) {
  require are_reduced(schema.relations), is_solution(truth, schema)
  require every derivation in derivations { derivation.is_justified(schema, values) }
  require every source: Text {
    if rests_on(derivations, field, source) { agree_at(values, truth, source) }
  }

  claim agree_at(values, truth, field)

  last = derivations.last() else {
    prove rests_on(derivations, field, field)
    return
  }

  earlier = derivations[..derivations.size - 1]
  if last.field != field {
    sources_fix_the_value(schema, values, earlier, truth, field)
    return
  }

  prove every input in last.inputs { agree_at(values, truth, input) } by {
    sources_fix_the_value(schema, values, earlier, truth, input)
  }

  inputs_fix_the_value(schema, values, last, truth)
}

proof fn inputs_fix_the_value(schema: Schema, values: Values, step: Derivation, truth: Values) {
  require are_reduced(schema.relations),
    is_solution(truth, schema),
    step.is_justified(schema, values)
  require every input in step.inputs { agree_at(values, truth, input) }
  claim agree_at(values, truth, step.field)

  relation = schema.relations.first_where(
    each_one => step.follows_by(each_one, values, schema.allowed)
  ) else return
  meaning.satisfying_solves(relation, step.field, values)
  meaning.satisfying_solves(relation, step.field, truth)
  prove every name in names_in(relation) { name == step.field or step.inputs.has(name) }
  meaning.has_one_solution(
    relation,
    step.field,
    values,
    step.value,
    truth,
    truth[step.field],
    schema.allowed,
  )
}

pub proof fn Record.names_only_supplied(
  self,
  schema: Schema,
  supplied: Values,
  listed: [Text],
  fields: [Text],
) {
  require @is_derived_from(schema, supplied), @are_sources(listed, fields)
  require every field in fields { @values.has(field) }
  claim every source in listed { supplied.has(source) }

  prove every source in listed { supplied.has(source) } by {
    if fields.first_where(field => rests_on(@derivations, field, source)) is some(field) {
      sources_are_given(@derivations, @given(supplied), field, source)
    }
  }
}

pub proof fn Record.agrees_with_any_solution(
  self,
  schema: Schema,
  supplied: Values,
  listed: [Text],
  field: Text,
  truth: Values,
) {
  require @is_derived_from(schema, supplied),
    @defaulted.is_empty(),
    are_reduced(schema.relations),
    is_solution(truth, schema)
  require @values.has(field), @has_sources_in(listed, field, supplied)
  require every source in listed { agree_at(supplied, truth, source) }
  claim agree_at(@values, truth, field)

  prove every source: Text {
    if rests_on(@derivations, field, source) { agree_at(@values, truth, source) }
  } by {
    sources_are_given(@derivations, @given(supplied), field, source)
  }

  sources_fix_the_value(schema, @values, @derivations, truth, field)
}

pub spec fn Record.has_sources_in(self, listed: [Text], field: Text, supplied: Values) -> Bool {
  every source, _ in supplied {
    listed.has(source) or not rests_on(@derivations, field, source)
  }
}

pub proof fn Record.is_forced(self, schema: Schema, supplied: Values, listed: [Text], field: Text) {
  require @is_derived_from(schema, supplied), @defaulted.is_empty(), are_reduced(schema.relations)
  require @values.has(field), @has_sources_in(listed, field, supplied)
  claim forces(schema, supplied, listed, field, @values[field])

  prove every truth: Values {
    if is_solution(truth, schema) and every source in listed { agree_at(supplied, truth, source) } {
      agree_at(@values, truth, field)
    }
  } by {
    @agrees_with_any_solution(schema, supplied, listed, field, truth)
  }
}

pub proof fn Record.is_all_forced(self, schema: Schema, supplied: Values) {
  require @is_derived_from(schema, supplied), @defaulted.is_empty()
  claim if are_reduced(schema.relations) {
    every field, value in @values { forces(schema, supplied, supplied.keys(), field, value) }
  }

  if not are_reduced(schema.relations) { return }

  prove every field, value in @values {
    forces(schema, supplied, supplied.keys(), field, value)
  } by {
    @is_forced(schema, supplied, supplied.keys(), field)
  }
}

pub proof fn Record.is_forced_by_given(self, schema: Schema, supplied: Values) {
  require @is_derived_from(schema, supplied)
  claim if are_reduced(schema.relations) {
    every field, value in @values { forces(schema, @values, @given(supplied), field, value) }
  }

  if not are_reduced(schema.relations) { return }

  prove every field, value in @values {
    forces(schema, @values, @given(supplied), field, value)
  } by {
    @given_fix_the_value(schema, supplied, field)
  }
}

proof fn Record.given_fix_the_value(self, schema: Schema, supplied: Values, field: Text) {
  require @is_derived_from(schema, supplied), are_reduced(schema.relations), @values.has(field)
  claim forces(schema, @values, @given(supplied), field, @values[field])

  prove every source: Text {
    if rests_on(@derivations, field, source) { @given(supplied).has(source) }
  } by {
    sources_are_given(@derivations, @given(supplied), field, source)
  }

  prove every truth: Values {
    if is_solution(truth, schema)
        and every source in @given(supplied) { agree_at(@values, truth, source) } {
      agree_at(@values, truth, field)
    }
  } by {
    sources_fix_the_value(schema, @values, @derivations, truth, field)
  }
}

pub proof fn Record.is_all_allowed(self, schema: Schema, supplied: Values) {
  require @is_derived_from(schema, supplied), @defaulted.is_empty()
  claim every step in @derivations { @values.get(step.field) == step.value }
  claim are_allowed(@values, schema.allowed)
    == (are_allowed(supplied, schema.allowed)
      and every step in @derivations { is_allowed(schema.allowed, step.field, step.value) })
}
