// Chooses the relation to use next: one that has a single unknown field.

import ./schema { Schema }
import ./value { Values }

// A relation is ready at most once, so a whole walk takes time in proportion to the schema's size.
// One that gives nothing isn't tried again, since the values that blocked it never change.
pub type Agenda { unknown: Set<Text>, unknown_counts: List<Size>, ready: Deque<Size> }

// `relation` is an index in the schema, and `field` is the only field of it that's unknown.
pub data Step { relation: Size, field: Text }

pub fn Agenda.new(schema: Schema, known: Values) -> Agenda {
  var unknown = Set<Text>(), unknown_counts = List.filled(schema.relations.size, Size(0))
  for name, field in schema.fields {
    if known.has(name) { continue }
    unknown.add(name)
    for relation in field.mentions { unknown_counts[relation] += 1 }
  }

  var ready = Deque<Size>()
  for relation, count in unknown_counts {
    if count == 1 { ready.push_back(relation) }
  }

  Agenda { unknown, unknown_counts, ready }
}

// Returns the relation that has been ready for longest, so that derivations are short.
pub fn Agenda.next(edit self, schema: Schema) -> Step? {
  while @ready.pop_front() is some(relation) {
    // Another relation may have given its last field while it waited.
    if schema.relations[relation].fields().first_where(name => @unknown.has(name)) is some(field) {
      return Step { relation, field }
    }
  }

  none
}

pub fn Agenda.mark_known(edit self, schema: Schema, field: Str) {
  _ = @unknown.swap_remove(field)
  for relation in schema.fields[field].mentions {
    @unknown_counts[relation] -= 1
    if @unknown_counts[relation] == 1 { @ready.push_back(relation) }
  }
}

pub fn Agenda.is_finished(self) -> Bool { @unknown.is_empty() }
