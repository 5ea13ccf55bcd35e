// Shows that the fields that a refusal names are enough to give its answers.

part of refusal

pub proof fn answers_are_forced(why: Refusal, schema: Schema, record: Record, supplied: Values) {
  require record.is_derived_from(schema.relations, supplied),
    why.is_about_first_broken(schema, record)
  claim if why is :no_row(missing) {
    missing.held.is_forced(missing.field, schema.relations, supplied)
  }

  claim if why is :disagreement(both) {
    both.held.is_forced(both.field, schema.relations, supplied)
      and both.computed.is_forced(both.field, schema.relations, supplied)
  }

  index = schema.relations.find_where(relation => why.is_true_of(relation, record)) else return
  if why is :no_row(missing) {
    held_is_forced(missing.held, missing.field, schema.relations, record, supplied)
  } else if why is :disagreement(both) {
    // The held answer rests on the field's sources, and the computed one on its operands'.
    held_is_forced(both.held, both.field, schema.relations, record, supplied)
    computed_is_forced(both.computed, index, schema.relations, record, supplied)
  }
}

proof fn held_is_forced(
  held: Answer,
  field: Text,
  relations: [Relation],
  record: Record,
  supplied: Values,
) {
  require record.is_derived_from(relations, supplied), held.is_for(record, field)
  claim held.is_forced(field, relations, supplied)

  if are_reduced(relations) { record.is_forced(relations, supplied, held.sources, field) }
}

proof fn computed_is_forced(
  computed: Answer,
  index: Int,
  relations: [Relation],
  record: Record,
  supplied: Values,
) {
  spec relation = relations[index]

  require 0 <= index < relations.size, record.is_derived_from(relations, supplied)
  require has_all_fields(record.values, relation), yields(relation, record.values, computed.value)
  require record.are_sources(computed.sources, relation.operands)

  claim computed.is_forced(relation.target, relations, supplied)

  record.names_only_supplied(relations, supplied, computed.sources, relation.operands)
  if not are_reduced(relations) { return }

  prove every truth: Values {
    if is_solution(truth, relations)
        and every source in computed.sources { agree_at(supplied, truth, source) } {
      truth.get(relation.target) is some(actual) and computed.value.is_same_as(actual)
    }
  } by {
    prove every operand in relation.operands { agree_at(record.values, truth, operand) } by {
      record.agrees_with_any_solution(relations, supplied, computed.sources, operand, truth)
    }

    meaning.has_one_solution(
      relation,
      relation.target,
      record.values,
      computed.value,
      truth,
      truth[relation.target],
    )
  }
}
