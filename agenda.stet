// Chooses the relation to use next: one that has a single unknown field.

import ./meaning { names_in }
import ./relation { Relation }
import ./schema { Schema }
import ./value { Values }

// A relation is ready at most once, so a whole walk takes time in proportion to the schema's size.
// One that gives nothing isn't tried again, since the values that blocked it never change.
pub type Agenda { unknown: Set<Text>, unknown_counts: List<Size>, ready: Deque<Size> }

// `relation` is an index in the schema, and `field` is the only field of it that's unknown.
pub data Step { relation: Size, field: Text }

pub spec fn Agenda.is_unknown(self, field: Text) -> Bool { @unknown.has(field) }
pub spec fn Agenda.is_waiting(self, relation: Int) -> Bool { @ready.items().has(relation) }

// How many times the relation names a field that's unknown.
pub spec fn Agenda.count_in(self, relation: Relation) -> Int {
  names_in(relation).count(name => @unknown.has(name))
}

// Whether the counts are right, and only relations with at most one unknown field are waiting.
pub spec fn Agenda.follows(self, schema: Schema) -> Bool {
  @unknown_counts.size == schema.relations.size
    and (every index, relation in schema.relations {
      @unknown_counts[index] == @count_in(relation)
    })
    and every index in @ready.items() {
      index < @unknown_counts.size and @unknown_counts[index] <= 1
    }
}

pub fn Agenda.new(schema: Schema, known: Values) -> Agenda {
  claim result.follows(schema)
  claim every name: Text {
    result.is_unknown(name) == (schema.fields.has(name) and not known.has(name))
  }

  claim every index, relation in schema.relations {
    if result.count_in(relation) == 1 { result.is_waiting(index) }
  }

  var unknown = Set<Text>(), unknown_counts = List.filled(schema.relations.size, Size(0))
  for name, field in schema.fields {
    invariant unknown_counts.size == schema.relations.size
    invariant every other: Text {
      unknown.has(other)
        == (schema.fields.has(other) and not _rest.has(other) and not known.has(other))
    }

    invariant every index, each_one in schema.relations {
      unknown_counts[index] == names_in(each_one).count(other => unknown.has(other))
    }

    if known.has(name) { continue }
    spec before = unknown_counts
    spec fewer = unknown
    prove not unknown.has(name)
    unknown.add(name)
    prove every other: Text { unknown.has(other) == (fewer.has(other) or other == name) }
    for at, relation in field.mentions {
      invariant unknown_counts.size == before.size
      invariant every index in 0..before.size {
        unknown_counts[index] == before[index] + field.mentions[..at].count_of(index)
      }

      unknown_counts[relation] += 1
    }

    prove every index, each_one in schema.relations {
      unknown_counts[index] == names_in(each_one).count(other => unknown.has(other))
    } by {
      count_with_one_more(names_in(each_one), fewer, unknown, name)
      prove field.mentions.count_of(index) == names_in(each_one).count_of(name)
      prove unknown_counts[index] == before[index] + field.mentions.count_of(index)
    }
  }

  var ready = Deque<Size>()
  for relation, count in unknown_counts {
    if count == 1 { ready.push_back(relation) }
  }

  Agenda { unknown, unknown_counts, ready }
}

// Returns the relation that has been ready for longest, so that derivations are short.
pub fn Agenda.next(edit self, schema: Schema) -> Step? {
  claim every name: Text { @is_unknown(name) == (old self).is_unknown(name) }
  claim if result is some(step) { @is_unknown(step.field) }
  claim if (old self).follows(schema) { @follows(schema) }
  claim if (old self).follows(schema) and result is some(step) {
    step.relation < schema.relations.size
      and @count_in(schema.relations[step.relation]) == 1
      and @is_unknown(step.field)
      and names_in(schema.relations[step.relation]).has(step.field)
  }

  // No relation that's ready is passed over.
  claim every index, relation in schema.relations {
    if (old self).is_waiting(index) and @count_in(relation) > 0 {
      result is some(step) and (step.relation == index or @is_waiting(index))
    }
  }

  while @ready.pop_front() is some(relation) {
    invariant every index, each_one in schema.relations {
      if (old self).is_waiting(index) and @count_in(each_one) > 0 { @is_waiting(index) }
    }

    // Another relation may have given its last field while it waited.
    Relation { target, operands, .. } = schema.relations[relation]
    if @unknown.has(target) { return Step { relation, field: target } }
    if operands.first_where(name => @unknown.has(name)) is some(field) {
      return Step { relation, field }
    }
  }

  none
}

pub fn Agenda.mark_known(edit self, schema: Schema, field: Text) {
  spec is_proper = (old self).follows(schema) and (old self).is_unknown(field)

  claim every name: Text {
    @is_unknown(name) == ((old self).is_unknown(name) and name != field)
  }

  claim if is_proper { @follows(schema) }

  // A relation that becomes ready joins those that were waiting.
  claim if is_proper {
    every index, relation in schema.relations {
      if (old self).is_waiting(index)
          or (@count_in(relation) == 1 and (old self).count_in(relation) != 1) {
        @is_waiting(index)
      }
    }
  }

  _ = @unknown.swap_remove(field)
  prove not @unknown.has(field)
  prove if is_proper {
    every name: Text {
      (old @unknown).has(name) == (@unknown.has(name) or name == field)
    }
  }

  mentions = schema.fields[field].mentions
  for at, relation in mentions {
    invariant @unknown_counts.size == old @unknown_counts.size
    invariant every index in 0..@unknown_counts.size {
      @unknown_counts[index] == (old @unknown_counts)[index] - mentions[..at].count_of(index)
    }

    invariant every index in 0..@unknown_counts.size {
      if (old self).is_waiting(index)
          or (@unknown_counts[index] == 1 and (old @unknown_counts)[index] != 1) {
        @is_waiting(index)
      }
    }

    invariant if is_proper {
      every index in @ready.items() { index < @unknown_counts.size and @unknown_counts[index] <= 1 }
    }

    @unknown_counts[relation] -= 1
    if @unknown_counts[relation] == 1 { @ready.push_back(relation) }
  }

  prove every index, relation in schema.relations {
    if is_proper { @unknown_counts[index] == @count_in(relation) }
  } by {
    count_with_one_more(names_in(relation), @unknown, old @unknown, field)
    prove mentions.count_of(index) == names_in(relation).count_of(field)
  }
}

// Undoes the latest calls of `mark_known`, which were for these fields. No relation may be waiting.
pub fn Agenda.forget(edit self, schema: Schema, fields: [Text]) {
  claim every name: Text {
    @is_unknown(name) == ((old self).is_unknown(name) or fields.has(name))
  }

  for field in fields {
    @unknown.add(field)
    for relation in schema.fields[field].mentions { @unknown_counts[relation] += 1 }
  }
}

// Returns the relations that name one of these fields, and lack at most one. No other can be broken
// by their values.
pub fn Agenda.checkable(self, schema: Schema, fields: [Text]) -> Set<Size> {
  var found = Set<Size>()
  for field in fields {
    for relation in schema.fields[field].mentions {
      if @unknown_counts[relation] <= 1 { found.add(relation) }
    }
  }

  found
}

pub fn Agenda.knows(self, field: Str) -> Bool { not @unknown.has(field) }
pub fn Agenda.is_finished(self) -> Bool { @unknown.is_empty() }

proof fn count_with_one_more(names: [Text], fewer: Set<Text>, more: Set<Text>, added: Text) {
  require not fewer.has(added),
    every name: Text { more.has(name) == (fewer.has(name) or name == added) }
  claim names.count(name => more.has(name))
    == names.count(name => fewer.has(name)) + names.count_of(added)
}
