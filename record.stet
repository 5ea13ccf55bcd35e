// A record's values, and how those that weren't supplied were derived.

part proofs/record

import ./agenda { Agenda }
import ./allowed { AllowedByField, is_allowed }
import ./meaning {
  agree_at, are_allowed, are_reduced, determines, forces, gives_no_more, is_solution, is_stuck,
  keeps_all, lacks_only, names_in, unknown_count,
}
import ./number { Number }
import ./relation { Relation }
import ./schema { Schema }
import ./value { Value, Values }

// Each derivation comes after those of its inputs. `defaulted` has the fields that took their
// defaults, in the order in which those were declared. A field that's in neither was supplied.
pub type Record {
  pub readonly values: Values,
  pub readonly derivations: List<Derivation>,
  pub readonly defaulted: List<Text>,
}
  claim are_acyclic(@derivations)
  claim every step in @derivations {
    every input in step.inputs { @values.has(input) }
  }
  claim are_laid_out(@values.keys(), @derivations, @defaulted)

// The supplied fields come first. The derived ones follow in order, with the defaulted ones
// together somewhere among them. So `sources` needs no index, which would slow down every record.
spec fn are_laid_out(fields: [Text], derivations: [Derivation], defaulted: [Text]) -> Bool {
  start = fields.size - derivations.size - defaulted.size
  start >= 0
    and (every at, field in fields { (at >= start) == is_reached(field, derivations, defaulted) })
    and every at, step in derivations {
      fields[start + at] == step.field or fields[start + defaulted.size + at] == step.field
    }
}

spec fn fields_of(derivations: [Derivation]) -> [Text] { derivations.map(step => step.field) }

// No field is derived twice, or used before it's derived.
spec fn are_acyclic(derivations: [Derivation]) -> Bool {
  every at, step in derivations {
    not step.inputs.has(step.field) and every earlier in derivations[..at] {
      earlier.field != step.field and not earlier.inputs.has(step.field)
    }
  }
}

// `relation` is how the relation prints, and `inputs` are its other fields.
pub data Derivation { field: Text, value: Value, relation: Text, inputs: List<Text> }

pub Derivation is Shown {
  fn text(self) -> Text { "{@field} is {@value}, by {@relation}" }
}

// Whether each value was supplied, or is listed as a default, or else was derived by one of the
// relations.
pub spec fn Record.is_derived_from(self, schema: Schema, supplied: Values) -> Bool {
  keeps_all(@values, supplied) and accounts_for(@values, @derivations, schema, @given(supplied))
}

// Whether it keeps all of the earlier record, and lists in order the defaults that it took for
// others.
pub spec fn Record.falls_back_from(self, earlier: Record, schema: Schema) -> Bool {
  keeps_all(@values, earlier.values)
    and @defaulted == schema.defaults.keys().filter(field => @defaulted.has(field))
    and (every field in @defaulted {
      not earlier.values.has(field) and @values.get(field) == schema.defaults.get(field)
    })
    and (not @defaulted.is_empty() or identical(self, earlier))
}

// The fields that were supplied, or took their defaults.
pub spec fn Record.given(self, supplied: Values) -> [Text] { supplied.keys() + @defaulted }

spec fn accounts_for(
  values: Values,
  derivations: [Derivation],
  schema: Schema,
  given: [Text],
) -> Bool {
  (every field: Text { values.has(field) == is_reached(field, derivations, given) })
    and are_in_order(derivations, given)
    and every derivation in derivations { derivation.is_justified(schema, values) }
}

spec fn is_reached(field: Text, derivations: [Derivation], given: [Text]) -> Bool {
  given.has(field) or any derivation in derivations { derivation.field == field }
}

// Each derivation gives a new field, from fields that were reached before it.
spec fn are_in_order(derivations: [Derivation], given: [Text]) -> Bool {
  last = derivations.last() else return true
  earlier = derivations[..derivations.size - 1]
  are_in_order(earlier, given)
    and not is_reached(last.field, earlier, given)
    and every input in last.inputs { is_reached(input, earlier, given) }
}

spec fn Derivation.is_justified(self, schema: Schema, values: Values) -> Bool {
  values.get(@field) == @value
    and any relation in schema.relations { @follows_by(relation, values, schema.allowed) }
}

spec fn Derivation.follows_by(
  self,
  relation: Relation,
  values: Values,
  allowed: AllowedByField,
) -> Bool {
  determines(relation, @field, values, allowed)
    and @inputs == names_in(relation).filter(name => name != @field)
}

// Derives all that it can, one relation at a time.
internal fn derive(schema: Schema, supplied: Values) -> Record {
  claim result.is_derived_from(schema, supplied) and result.defaulted.is_empty()
  claim result.values.keys() == supplied.keys() + fields_of(result.derivations)
  claim every relation in schema.relations {
    gives_no_more(relation, result.values, schema.allowed)
  }

  var values = copy supplied, derivations = List<Derivation>()
  var agenda = Agenda(schema, supplied)
  while agenda.next(schema) is some(step) {
    invariant agenda.follows(schema)

    // This keeps the order of the values that `sources` relies on.
    invariant values.keys() == supplied.keys() + fields_of(derivations)
    invariant every name: Text {
      agenda.is_unknown(name) == (schema.fields.has(name) and not values.has(name))
    }

    invariant every index, each_one in schema.relations {
      agenda.count_in(each_one) != 1
        or agenda.is_waiting(index)
        or is_stuck(each_one, values, schema.allowed)
    }

    relation = schema.relations[step.relation]
    value = relation.solve(step.field, values, schema.allowed) else {
      proof meaning.stuck_at_its_last_field(relation, step.field, values, schema.allowed)
      continue
    }

    spec before = values
    spec index = step.relation
    if values.has(step.field) { panic("the agenda only offers unknown fields") }
    values[step.field] = value
    agenda.mark_known(schema, step.field)
    prove every each_one in schema.relations {
      if is_stuck(each_one, before, schema.allowed) { is_stuck(each_one, values, schema.allowed) }
    } by {
      meaning.stays_stuck(each_one, before, values, schema.allowed)
    }

    inputs = relation.fields().filter(name => name != step.field)
    derivation = Derivation { field: step.field, value, relation: "{relation}", inputs }
    proof one_more_step(schema, supplied.keys(), derivations, derivation, index, before, values)
    derivations.push(derivation)
  }

  proof order_is_acyclic(derivations, supplied.keys())
  proof derives_nothing_given(derivations, supplied.keys())
  Record { values, derivations, defaulted: [] }
}

// Gives these fields their defaults, and goes on deriving.
internal fn Record.with_defaults(take self, schema: Schema, taken: Values) -> Record {
  proved require @defaulted.is_empty(), every field, _ in taken { not @values.has(field) }
  claim result.defaulted == taken.keys()
  claim keeps_all(result.values, old @values) and keeps_all(result.values, taken)
  claim every relation in schema.relations {
    gives_no_more(relation, result.values, schema.allowed)
  }

  claim every supplied: Values {
    if (old self).is_derived_from(schema, supplied) { result.is_derived_from(schema, supplied) }
  }

  start = joined(@values, taken)
  later = derive(schema, start)
  spec (first, second) = (self, later)
  proof stages_are_acyclic(first, start, second)
  proof derives_nothing_given(second.derivations, second.given(start))
  proof stages_are_laid_out(
    first.values.keys(),
    first.derivations,
    taken.keys(),
    second.derivations,
  )
  both = Record {
    values: take later.values,
    derivations: take @derivations + take later.derivations,
    defaulted: taken.keys(),
  }

  prove every supplied: Values {
    if first.is_derived_from(schema, supplied) { both.is_derived_from(schema, supplied) }
  } by {
    derives_in_two_stages(schema, supplied, first, start, second, both.given(supplied))
  }

  both
}

// Where both have a field, the second's value is kept.
internal fn joined(first: Values, second: Values) -> Values {
  claim every field: Text {
    result.get(field) == if second.has(field) { second.get(field) } else { first.get(field) }
  }

  claim if every field, _ in second { not first.has(field) } {
    result.keys() == first.keys() + second.keys()
  }

  var both = copy first
  for field, value in second { both[field] = value }
  both
}

// Returns the values that don't rest on any of these fields.
internal fn Record.without(self, fields: [Text]) -> Values {
  var dropped = Set.of(fields)
  for step in @derivations {
    if step.inputs.any(input => dropped.has(input)) { dropped.add(step.field) }
  }

  @values.filter((field, _) => not dropped.has(field))
}

// Returns none if the field is undetermined, isn't in the schema or holds text.
pub fn Record.number(self, field: Str) -> read Number? { @values.get(field)?.as_number() }

// Returns none if the field is undetermined, isn't in the schema or holds a number.
pub fn Record.text(self, field: Str) -> Str? { @values.get(field)?.as_text() }

// Whether these are just the supplied fields that the others' derivations lead back to.
pub spec fn Record.are_sources(self, listed: [Text], fields: [Text]) -> Bool {
  every source: Text {
    listed.has(source)
      == (@values.has(source)
        and not @defaulted.has(source)
        and any field in fields { rests_on(@derivations, field, source) })
  }
}

// A field that has no derivation rests on itself, and any other on what its inputs rest on.
spec fn rests_on(derivations: [Derivation], field: Text, source: Text) -> Bool {
  last = derivations.last() else return field == source
  earlier = derivations[..derivations.size - 1]
  if last.field == field {
    any input in last.inputs { rests_on(earlier, input, source) }
  } else {
    rests_on(earlier, field, source)
  }
}

// Returns the supplied fields that these fields' values rest on, in the order they were supplied.
pub fn Record.sources(self, fields: [Text]) -> List<Text> {
  claim @are_sources(result, fields)

  // This holds positions in `values`. The latest is taken first, so that any copies of it are next.
  var waiting = Heap<Int>(), found = List<Text>()
  @add_positions(edit waiting, fields)
  while waiting.pop(is_later) is some(position) {
    invariant every at in waiting.items() { 0 <= at < @values.size }
    invariant every source: Text {
      (found.has(source) or @any_has_source(waiting.items(), source))
        == any field in fields { @has_source(field, source) }
    }

    if waiting.peek() == position { continue }

    proof @sources_at(position)
    if position < @supplied_count() {
      found.push(@values.key_at(position))
    } else if @derivation_at(position) is some(step) {
      spec before = waiting.items()
      @add_positions(edit waiting, step.inputs)
      prove every source: Text {
        @any_has_source(waiting.items(), source)
          == (@any_has_source(before, source) or @has_source(step.field, source))
      }
    }
  }

  proof @only_values_have_sources()
  found.reverse()
  found
}

fn is_later(a: Int, b: Int) -> Bool { a > b }

fn Record.add_positions(self, edit waiting: Heap<Int>, fields: [Text]) {
  claim every at in waiting.items() { (old waiting).items().has(at) or 0 <= at < @values.size }
  claim every source: Text {
    @any_has_source(waiting.items(), source)
      == (@any_has_source((old waiting).items(), source)
        or any field in fields { @has_source(field, source) })
  }

  for field in fields {
    waiting.push(@values.position(field) else continue, is_later)
  }
}

fn Record.supplied_count(self) -> Int { @values.size - @derivations.size - @defaulted.size }

// Returns none if the value at this position wasn't derived.
fn Record.derivation_at(self, position: Int) -> read Derivation? {
  spec name = @values.keys()[position]

  require 0 <= position < @values.size
  claim if result is some(step) {
    @derivations.has(step) and step.field == name
  } else {
    every step in @derivations { step.field != name }
  }

  // In `values`, the defaulted fields lie between those that were derived before any default was
  // taken and those that were derived after. So none of them comes before this field, or all do.
  // The record doesn't keep where they start, so this tries both.
  for defaults_before in [0, @defaulted.size] {
    step = @derivations.get(position - @supplied_count() - defaults_before) else continue
    if step.field == @values.key_at(position) { return step }
  }

  none
}
