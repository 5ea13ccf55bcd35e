// A record's values, and how those that weren't supplied were derived.

import ./agenda { Agenda }
import ./meaning { gives_no_more, keeps_all, is_stuck, lacks_only, names_in, unknown_count }
import ./number { Number }
import ./schema { Schema }
import ./value { Value, Values }

// Each derivation comes after those of its inputs. A field that has none was supplied.
pub type Record { pub readonly values: Values, pub readonly derivations: List<Derivation> }

// `relation` is how the relation prints, and `inputs` are its other fields.
pub data Derivation { field: Text, value: Value, relation: Text, inputs: List<Text> }

pub Derivation is Shown {
  fn text(self) -> Text { "{@field} is {@value}, by {@relation}" }
}

// Derives all that it can, one relation at a time.
internal fn derive(schema: Schema, supplied: Values) -> Record {
  claim keeps_all(result.values, supplied)
  claim every relation in schema.relations { gives_no_more(relation, result.values) }

  var values = copy supplied, derivations = List<Derivation>()
  var agenda = Agenda(schema, supplied)
  while agenda.next(schema) is some(step) {
    invariant keeps_all(values, supplied) and agenda.follows(schema)
    invariant every name: Text {
      agenda.is_unknown(name) == (schema.fields.has(name) and not values.has(name))
    }

    invariant every index, each_one in schema.relations {
      agenda.count_in(each_one) != 1 or agenda.is_waiting(index) or is_stuck(each_one, values)
    }

    relation = schema.relations[step.relation]
    value = relation.solve(step.field, values) else {
      proof meaning.stuck_at_its_last_field(relation, step.field, values)
      continue
    }

    spec before = values
    if values.has(step.field) { panic("the agenda only offers unknown fields") }
    values[step.field] = value
    agenda.mark_known(schema, step.field)
    prove every each_one in schema.relations {
      if is_stuck(each_one, before) { is_stuck(each_one, values) }
    } by {
      meaning.stays_stuck(each_one, before, values)
    }

    inputs = relation.fields().filter(name => name != step.field)
    derivations.push(Derivation { field: step.field, value, relation: "{relation}", inputs })
  }

  Record { values, derivations }
}

// Returns none if the field is undetermined, isn't in the schema or holds text.
pub fn Record.number(self, field: Str) -> read Number? { @values.get(field)?.as_number() }

// Returns none if the field is undetermined, isn't in the schema or holds a number.
pub fn Record.text(self, field: Str) -> Str? { @values.get(field)?.as_text() }

// Returns the supplied fields that these fields' values rest on, in the order they were supplied.
pub fn Record.sources(self, fields: [Text]) -> List<Text> {
  var needed = Set.of(fields)
  for derivation in reverse @derivations {
    if needed.swap_remove(derivation.field) { needed.extend(derivation.inputs) }
  }

  @values.keys().filter(field => needed.has(field))
}
