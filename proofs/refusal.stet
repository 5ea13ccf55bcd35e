// Shows that the fields that a refusal names are enough to give its answers.

part of refusal

pub proof fn answers_are_forced(why: Refusal, schema: Schema, record: Record, supplied: Values) {
  require record.is_derived_from(schema, supplied), why.is_about_first_broken(schema, record)
  require record.defaulted.is_empty()
  claim if why is :no_row(missing) { missing.held.is_forced(missing.field, schema, supplied) }

  claim if why is :disagreement(both) {
    both.held.is_forced(both.field, schema, supplied)
      and both.computed.is_forced(both.field, schema, supplied)
  }

  index = schema.relations.find_where(relation => why.is_true_of(relation, record, schema.allowed))
    else return
  if why is :no_row(missing) {
    held_is_forced(missing.held, missing.field, schema, record, supplied)
  } else if why is :disagreement(both) {
    // The held answer rests on the field's sources, and the computed one on its operands'.
    held_is_forced(both.held, both.field, schema, record, supplied)
    computed_is_forced(both.computed, index, schema, record, supplied)
  }
}

proof fn held_is_forced(
  held: Answer,
  field: Text,
  schema: Schema,
  record: Record,
  supplied: Values,
) {
  require record.is_derived_from(schema, supplied), held.is_for(record, field)
  require record.defaulted.is_empty()
  claim held.is_forced(field, schema, supplied)

  if are_reduced(schema.relations) { record.is_forced(schema, supplied, held.sources, field) }
}

proof fn computed_is_forced(
  computed: Answer,
  index: Int,
  schema: Schema,
  record: Record,
  supplied: Values,
) {
  spec relation = schema.relations[index]

  require 0 <= index < schema.relations.size, record.is_derived_from(schema, supplied)
  require has_all_fields(record.values, relation), yields(relation, record.values, computed.value)
  require record.are_sources(computed.sources, relation.operands), record.defaulted.is_empty()

  claim computed.is_forced(relation.target, schema, supplied)

  record.names_only_supplied(schema, supplied, computed.sources, relation.operands)
  if not are_reduced(schema.relations) { return }

  prove every truth: Values {
    if is_solution(truth, schema)
        and every source in computed.sources { agree_at(supplied, truth, source) } {
      truth.get(relation.target) is some(actual) and computed.value.is_same_as(actual)
    }
  } by {
    prove every operand in relation.operands { agree_at(record.values, truth, operand) } by {
      record.agrees_with_any_solution(schema, supplied, computed.sources, operand, truth)
    }

    meaning.has_one_solution(
      relation,
      relation.target,
      record.values,
      computed.value,
      truth,
      truth[relation.target],
      schema.allowed,
    )
  }
}
