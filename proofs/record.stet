// Lemmas about derivations.

part of record

proof fn one_more_step(
  schema: Schema,
  given: [Text],
  earlier: [Derivation],
  step: Derivation,
  index: Int,
  before: Values,
  after: Values,
) {
  spec relation = schema.relations[index]

  require 0 <= index < schema.relations.size, accounts_for(before, earlier, schema, given)
  require lacks_only(relation, step.field, before),
    not meaning.is_blocked(relation, step.field, before, schema.allowed)
  require meaning.solves(relation, step.field, step.value, before),
    meaning.may_take(relation, step.field, step.value, schema.allowed)
  require step.inputs == names_in(relation).filter(name => name != step.field)
  require after.get(step.field) == step.value
  require every other: Text { other == step.field or after.get(other) == before.get(other) }

  claim accounts_for(after, earlier + [step], schema, given)

  meaning.solving_determines(relation, step.field, before, after, schema.allowed)
  prove every derivation in earlier { derivation.is_justified(schema, after) } by {
    stays_justified(derivation, schema, before, after)
  }

  prove every input in step.inputs { before.has(input) }
}

proof fn stays_justified(derivation: Derivation, schema: Schema, before: Values, after: Values) {
  require derivation.is_justified(schema, before), keeps_all(after, before)
  claim derivation.is_justified(schema, after)

  if schema.relations.first_where(
    relation => derivation.follows_by(relation, before, schema.allowed)
  ) is some(relation) {
    meaning.stays_determined(relation, derivation.field, before, after, schema.allowed)
  }
}

// Deriving, adding some values and deriving again accounts for a record just as one go would.
proof fn derives_in_two_stages(
  schema: Schema,
  supplied: Values,
  first: Record,
  start: Values,
  second: Record,
  given: [Text],
) {
  require first.is_derived_from(schema, supplied), second.is_derived_from(schema, start)
  require keeps_all(start, first.values), first.defaulted.is_empty(), second.defaulted.is_empty()
  require every field: Text {
    given.has(field) == (supplied.has(field) or (start.has(field) and not first.values.has(field)))
  }

  claim accounts_for(second.values, first.derivations + second.derivations, schema, given)

  prove every step in first.derivations { step.is_justified(schema, second.values) } by {
    stays_justified(step, schema, first.values, second.values)
  }

  stay_in_order(first.derivations, first.given(supplied), given)
  follow_in_order(first.derivations, second.derivations, second.given(start), given)
}

pub proof fn Record.derives_no_default(self, schema: Schema, supplied: Values) {
  require @is_derived_from(schema, supplied)
  claim every step in @derivations {
    not supplied.has(step.field) and not @defaulted.has(step.field)
  }

  derives_nothing_given(@derivations, @given(supplied))
}

proof fn derives_nothing_given(derivations: [Derivation], given: [Text]) {
  require are_in_order(derivations, given)
  claim every step in derivations { not given.has(step.field) }

  if derivations.size > 0 {
    derives_nothing_given(derivations[..derivations.size - 1], given)
  }
}

proof fn stay_in_order(derivations: [Derivation], supplied: [Text], given: [Text]) {
  require are_in_order(derivations, supplied), every field in supplied { given.has(field) }
  require every step in derivations { supplied.has(step.field) or not given.has(step.field) }
  claim are_in_order(derivations, given)

  if derivations.size > 0 {
    stay_in_order(derivations[..derivations.size - 1], supplied, given)
  }
}

proof fn follow_in_order(first: [Derivation], second: [Derivation], start: [Text], given: [Text]) {
  require are_in_order(first, given), are_in_order(second, start)
  require every field: Text { start.has(field) == is_reached(field, first, given) }
  claim are_in_order(first + second, given)

  last = second.last() else return
  earlier = second[..second.size - 1]
  follow_in_order(first, earlier, start, given)
  prove first + second == (first + earlier) + [last]
  prove every field: Text {
    is_reached(field, first + earlier, given) == is_reached(field, earlier, start)
  }
}

proof fn order_is_acyclic(derivations: [Derivation], given: [Text]) {
  require are_in_order(derivations, given)
  claim are_acyclic(derivations)
  claim every step in derivations {
    every input in step.inputs { is_reached(input, derivations, given) }
  }

  if derivations.size > 0 { order_is_acyclic(derivations[..derivations.size - 1], given) }
}

proof fn stages_are_acyclic(first: Record, start: Values, second: Record) {
  require keeps_all(start, first.values), are_in_order(second.derivations, second.given(start))
  claim are_acyclic(first.derivations + second.derivations)

  derives_nothing_given(second.derivations, second.given(start))
}

proof fn stages_are_laid_out(
  fields: [Text],
  first: [Derivation],
  defaulted: [Text],
  second: [Derivation],
) {
  require are_laid_out(fields, first, [])
  require every field in fields { not is_reached(field, second, defaulted) }
  claim are_laid_out(fields + defaulted + fields_of(second), first + second, defaulted)
}

spec fn Record.has_source(self, field: Text, source: Text) -> Bool {
  @values.has(field)
    and @values.has(source)
    and not @defaulted.has(source)
    and rests_on(@derivations, field, source)
}

spec fn Record.any_has_source(self, positions: [Int], source: Text) -> Bool {
  any at in positions {
    0 <= at < @values.size and @has_source(@values.keys()[at], source)
  }
}

// A derived field has the sources of its inputs. Any other is its own, unless it took a default.
proof fn Record.sources_at(self, position: Int) {
  spec field = @values.keys()[position]

  require 0 <= position < @values.size

  claim every step in @derivations {
    if step.field == field {
      every source: Text {
        @has_source(field, source) == any input in step.inputs { @has_source(input, source) }
      }
    }
  }

  claim if every step in @derivations { step.field != field } {
    every source: Text {
      @has_source(field, source) == (source == field and not @defaulted.has(field))
    }
  }

  if @derivations.find_where(step => step.field == field) is some(at) {
    prove every source: Text {
      rests_on(@derivations, field, source)
        == any input in @derivations[at].inputs { rests_on(@derivations, input, source) }
    } by {
      rests_on_inputs(@derivations, at, source)
    }
  } else {
    rests_on_itself(@derivations, field)
  }
}

proof fn Record.only_values_have_sources(self) {
  claim every field: Text {
    if not @values.has(field) {
      every source: Text { rests_on(@derivations, field, source) == (source == field) }
    }
  } by {
    rests_on_itself(@derivations, field)
  }
}

proof fn rests_on_inputs(derivations: [Derivation], at: Int, source: Text) {
  require are_acyclic(derivations), 0 <= at < derivations.size
  claim rests_on(derivations, derivations[at].field, source)
    == any input in derivations[at].inputs { rests_on(derivations, input, source) }

  earlier = derivations[..derivations.size - 1]
  if at < earlier.size { rests_on_inputs(earlier, at, source) }
}

proof fn rests_on_itself(derivations: [Derivation], field: Text) {
  require every step in derivations { step.field != field }
  claim every source: Text { rests_on(derivations, field, source) == (source == field) }

  if derivations.size > 0 { rests_on_itself(derivations[..derivations.size - 1], field) }
}

proof fn sources_are_given(derivations: [Derivation], given: [Text], field: Text, source: Text) {
  require are_in_order(derivations, given), is_reached(field, derivations, given)
  require rests_on(derivations, field, source)
  claim given.has(source)

  last = derivations.last() else return
  earlier = derivations[..derivations.size - 1]
  if last.field != field {
    sources_are_given(earlier, given, field, source)
  } else if last.inputs.first_where(input => rests_on(earlier, input, source)) is some(input) {
    sources_are_given(earlier, given, input, source)
  }
}

proof fn sources_fix_the_value(
  schema: Schema,
  values: Values,
  derivations: [Derivation],
  truth: Values,
  field: Text,
) {
  require are_reduced(schema.relations), is_solution(truth, schema)
  require every derivation in derivations { derivation.is_justified(schema, values) }
  require every source: Text {
    if rests_on(derivations, field, source) { agree_at(values, truth, source) }
  }

  claim agree_at(values, truth, field)

  last = derivations.last() else {
    prove rests_on(derivations, field, field)
    return
  }

  earlier = derivations[..derivations.size - 1]
  if last.field != field {
    sources_fix_the_value(schema, values, earlier, truth, field)
    return
  }

  prove every input in last.inputs { agree_at(values, truth, input) } by {
    sources_fix_the_value(schema, values, earlier, truth, input)
  }

  inputs_fix_the_value(schema, values, last, truth)
}

proof fn inputs_fix_the_value(schema: Schema, values: Values, step: Derivation, truth: Values) {
  require are_reduced(schema.relations),
    is_solution(truth, schema),
    step.is_justified(schema, values)
  require every input in step.inputs { agree_at(values, truth, input) }
  claim agree_at(values, truth, step.field)

  relation = schema.relations.first_where(
    each_one => step.follows_by(each_one, values, schema.allowed)
  ) else return
  meaning.satisfying_solves(relation, step.field, values)
  meaning.satisfying_solves(relation, step.field, truth)
  prove every name in names_in(relation) { name == step.field or step.inputs.has(name) }
  meaning.has_one_solution(
    relation,
    step.field,
    values,
    step.value,
    truth,
    truth[step.field],
    schema.allowed,
  )
}

pub proof fn Record.names_only_supplied(
  self,
  schema: Schema,
  supplied: Values,
  listed: [Text],
  fields: [Text],
) {
  require @is_derived_from(schema, supplied), @are_sources(listed, fields)
  require every field in fields { @values.has(field) }
  claim every source in listed { supplied.has(source) }

  prove every source in listed { supplied.has(source) } by {
    if fields.first_where(field => rests_on(@derivations, field, source)) is some(field) {
      sources_are_given(@derivations, @given(supplied), field, source)
    }
  }
}

pub proof fn Record.agrees_with_any_solution(
  self,
  schema: Schema,
  supplied: Values,
  listed: [Text],
  field: Text,
  truth: Values,
) {
  require @is_derived_from(schema, supplied),
    @defaulted.is_empty(),
    are_reduced(schema.relations),
    is_solution(truth, schema)
  require @values.has(field), @has_sources_in(listed, field, supplied)
  require every source in listed { agree_at(supplied, truth, source) }
  claim agree_at(@values, truth, field)

  prove every source: Text {
    if rests_on(@derivations, field, source) { agree_at(@values, truth, source) }
  } by {
    sources_are_given(@derivations, @given(supplied), field, source)
  }

  sources_fix_the_value(schema, @values, @derivations, truth, field)
}

pub spec fn Record.has_sources_in(self, listed: [Text], field: Text, supplied: Values) -> Bool {
  every source, _ in supplied {
    listed.has(source) or not rests_on(@derivations, field, source)
  }
}

pub proof fn Record.is_forced(self, schema: Schema, supplied: Values, listed: [Text], field: Text) {
  require @is_derived_from(schema, supplied), @defaulted.is_empty(), are_reduced(schema.relations)
  require @values.has(field), @has_sources_in(listed, field, supplied)
  claim forces(schema, supplied, listed, field, @values[field])

  prove every truth: Values {
    if is_solution(truth, schema) and every source in listed { agree_at(supplied, truth, source) } {
      agree_at(@values, truth, field)
    }
  } by {
    @agrees_with_any_solution(schema, supplied, listed, field, truth)
  }
}

pub proof fn Record.is_all_forced(self, schema: Schema, supplied: Values) {
  require @is_derived_from(schema, supplied), @defaulted.is_empty()
  claim if are_reduced(schema.relations) {
    every field, value in @values { forces(schema, supplied, supplied.keys(), field, value) }
  }

  if not are_reduced(schema.relations) { return }

  prove every field, value in @values {
    forces(schema, supplied, supplied.keys(), field, value)
  } by {
    @is_forced(schema, supplied, supplied.keys(), field)
  }
}

pub proof fn Record.is_forced_by_given(self, schema: Schema, supplied: Values) {
  require @is_derived_from(schema, supplied)
  claim if are_reduced(schema.relations) {
    every field, value in @values { forces(schema, @values, @given(supplied), field, value) }
  }

  if not are_reduced(schema.relations) { return }

  prove every field, value in @values {
    forces(schema, @values, @given(supplied), field, value)
  } by {
    @given_fix_the_value(schema, supplied, field)
  }
}

proof fn Record.given_fix_the_value(self, schema: Schema, supplied: Values, field: Text) {
  require @is_derived_from(schema, supplied), are_reduced(schema.relations), @values.has(field)
  claim forces(schema, @values, @given(supplied), field, @values[field])

  prove every source: Text {
    if rests_on(@derivations, field, source) { @given(supplied).has(source) }
  } by {
    sources_are_given(@derivations, @given(supplied), field, source)
  }

  prove every truth: Values {
    if is_solution(truth, schema)
        and every source in @given(supplied) { agree_at(@values, truth, source) } {
      agree_at(@values, truth, field)
    }
  } by {
    sources_fix_the_value(schema, @values, @derivations, truth, field)
  }
}

pub proof fn Record.is_all_allowed(self, schema: Schema, supplied: Values) {
  require @is_derived_from(schema, supplied), @defaulted.is_empty()
  claim every step in @derivations { @values.get(step.field) == step.value }
  claim are_allowed(@values, schema.allowed)
    == (are_allowed(supplied, schema.allowed)
      and every step in @derivations { is_allowed(schema.allowed, step.field, step.value) })

  // Each value was supplied or derived. Without this step, the proof takes a long search.
  prove every field, value in @values {
    supplied.get(field) == value
      or any step in @derivations { step.field == field and step.value == value }
  }
}
