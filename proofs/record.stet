// Lemmas about derivations.

part of record

proof fn one_more_step(
  relations: [Relation],
  supplied: Values,
  earlier: [Derivation],
  step: Derivation,
  index: Int,
  before: Values,
  after: Values,
) {
  spec relation = relations[index]

  require 0 <= index < relations.size, accounts_for(before, earlier, relations, supplied)
  require lacks_only(relation, step.field, before),
    not meaning.is_blocked(relation, step.field, before)
  require meaning.solves(relation, step.field, step.value, before)
  require step.inputs == names_in(relation).filter(name => name != step.field)
  require after.get(step.field) == step.value
  require every other: Text { other == step.field or after.get(other) == before.get(other) }

  claim accounts_for(after, earlier + [step], relations, supplied)

  prove keeps_all(after, before)

  meaning.solving_determines(relation, step.field, before, after)
  prove step.follows_by(relation, after)
  prove step.is_justified(relations, after)
  prove every derivation in earlier { derivation.is_justified(relations, after) } by {
    stays_justified(derivation, relations, before, after)
  }

  prove every input in step.inputs { before.has(input) }
  prove (earlier + [step])[..earlier.size] == earlier
  prove are_in_order(earlier + [step], supplied)
}

proof fn stays_justified(
  derivation: Derivation,
  relations: [Relation],
  before: Values,
  after: Values,
) {
  require derivation.is_justified(relations, before), keeps_all(after, before)
  claim derivation.is_justified(relations, after)

  if relations.first_where(relation => derivation.follows_by(relation, before)) is some(relation) {
    meaning.stays_determined(relation, derivation.field, before, after)
    prove derivation.follows_by(relation, after)
  }
}

spec fn any_rests_on(derivations: [Derivation], fields: Set<Text>, source: Text) -> Bool {
  any field in fields { rests_on(derivations, field, source) }
}

proof fn one_step_back(
  derivations: [Derivation],
  before: Set<Text>,
  after: Set<Text>,
  source: Text,
) {
  spec last = derivations[derivations.size - 1]
  spec earlier = derivations[..derivations.size - 1]

  require derivations.size > 0
  require every name: Text {
    after.has(name)
      == ((before.has(name) and name != last.field)
        or (before.has(last.field) and last.inputs.has(name)))
  }

  claim any_rests_on(earlier, after, source) == any_rests_on(derivations, before, source)

  prove every field in after {
    if rests_on(earlier, field, source) { any_rests_on(derivations, before, source) }
  } by {
    prove rests_on(
      derivations,
      if before.has(field) and field != last.field { field } else { last.field },
      source,
    )
  }

  prove every field in before {
    if rests_on(derivations, field, source) { any_rests_on(earlier, after, source) }
  }
}
