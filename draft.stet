// A record's values while the defaults take their turns. This has the rule for whether a default
// fits. A turn only checks or undoes what it changed, as a schema may have a default for every
// line.

import ./agenda { Agenda, Step }
import ./allowed { breach_of }
import ./cost
import ./relation { Relation }
import ./schema { Schema }
import ./value { Value, Values }
import ./work { OutOfWork }

internal type Draft {
  internal readonly values: Values,
  agenda: Agenda,

  // Whether each relation multiplied by zero before this turn. Keeping that saves going through a
  // long product for each default.
  had_zero_factor: List<Bool>,
}

// `added` has a default's field, and then the field that each of `steps` derived.
internal data Turn { added: List<Text>, steps: List<Step> = [] }

// Whether it has each of these fields, so that no turn can add one.
internal spec fn Draft.has_all(self, known: Values) -> Bool {
  every name, _ in known { @values.has(name) and not @agenda.is_unknown(name) }
}

// `known` has all that can be derived from it, and wouldn't be refused.
internal fn Draft.new(schema: Schema, known: Values) -> Draft {
  claim result.has_all(known)

  had_zero_factor = schema.relations.map(relation => relation.multiplies_by_zero(known))
  Draft { values: known, agenda: Agenda(schema, known), had_zero_factor }
}

// Gives an unknown field its default, and derives all that follows. The turn has to be kept or
// undone before the next.
internal fn Draft.begin_turn(edit self, schema: Schema, field: Text, default: Value) -> Turn
    fails OutOfWork {
  proved require not @values.has(field)
  claim every known: Values {
    if succeeds and (old self).has_all(known) {
      @has_all(known) and every name in result.added { not known.has(name) }
    }
  }

  var turn = Turn { added: [field] }
  @values[field] = default
  @agenda.mark_known(schema, field)
  while @agenda.next(schema) is some(step) {
    invariant every name, _ in old @values {
      (old @agenda).is_unknown(name)
        or (@values.has(name) and not @agenda.is_unknown(name) and not turn.added.has(name))
    }

    @values[step.field] = @solve(schema, schema.relations[step.relation], step.field) else continue
    @agenda.mark_known(schema, step.field)
    turn.added.push(step.field)
    turn.steps.push(step)
  }

  turn
}

// A default fits if every value that it leads to is allowed, breaks no relation, and makes no
// product impossible.
internal fn Draft.fits(self, schema: Schema, turn: Turn) -> Bool fails OutOfWork {
  cost.pay_for_turn(schema, @agenda, turn.added, @values)
  turn.added.all(field => breach_of(schema.allowed, field, @values[field]) is none)
    and not @agenda.checkable(schema, turn.added).any(index => @breaks(schema, index))
    and not turn.added.any(field => @makes_impossible(schema, field))
}

fn Draft.breaks(self, schema: Schema, index: Size) -> Bool fails OutOfWork {
  relation = schema.relations[index]
  lacking = relation.operands.first_where(name => not @values.has(name))

  // `violation` would subtract two totals that differ, which can take far longer than solving does.
  if lacking is none and @values.get(relation.target) is some(total) {
    return @solve(schema, relation, relation.target) != total
  }

  cost.pay_for_step_of_turn(relation, lacking else relation.target, @values, schema.allowed)
  relation.violation(@values, schema.allowed) is not none
}

// Whether this field's new value makes a product impossible that wasn't before the turn.
fn Draft.makes_impossible(self, schema: Schema, field: Str) -> Bool {
  is_zero = @values[field].is_zero()
  schema.fields[field].mentions.any(index => {
    relation = schema.relations[index]
    if @had_zero_factor[index] {
      not is_zero and field == relation.target
    } else {
      is_zero and is_factor(field, relation) and relation.has_nonzero_total(@values)
    }
  })
}

// The relation has to name the field.
fn is_factor(field: Str, relation: Relation) -> Bool {
  relation.is_product() and field != relation.target
}

internal fn Draft.keep(edit self, schema: Schema, turn: Turn) {
  for field in turn.added {
    if not @values[field].is_zero() { continue }

    for index in schema.fields[field].mentions {
      if is_factor(field, schema.relations[index]) { @had_zero_factor[index] = true }
    }
  }
}

internal fn Draft.undo(edit self, schema: Schema, turn: Turn) {
  @agenda.forget(schema, turn.added)
  for field in turn.added { @values.swap_remove(field) }
}

// Returns the fields to which the turn gave their own defaults, by relations that would also run
// the other way and give the value that it began with. Their turns would end as this one does.
internal fn Draft.equivalent_defaults(
  self,
  schema: Schema,
  defaults: Values,
  turn: Turn,
) -> List<Text> fails OutOfWork {
  // A step takes arithmetic to run backward, and those after the last that gave a default have no
  // bearing on the answer.
  last = turn.steps.find_last_where(step => @holds_default(step.field, defaults)) else return []

  // `reached` has the turn's fields so far, and `leading_back` those that would give its first.
  var reached = Set<Str>(), leading_back = Set<Str>()
  reached.add(turn.added[0])
  leading_back.add(turn.added[0])
  for step in turn.steps[..=last] {
    relation = schema.relations[step.relation]
    inputs = relation.fields().filter(name => reached.has(name))
    reached.add(step.field)
    [input] = inputs else continue
    if leading_back.has(input) and @solve(schema, relation, input) == @values[input] {
      leading_back.add(step.field)
    }
  }

  turn.added.filter(field => leading_back.has(field) and @holds_default(field, defaults))
}

fn Draft.holds_default(self, field: Str, defaults: Values) -> Bool {
  defaults.get(field) is some(default) and default == @values[field]
}

fn Draft.solve(self, schema: Schema, relation: Relation, field: Str) -> Value? fails OutOfWork {
  cost.pay_for_step_of_turn(relation, field, @values, schema.allowed)
  relation.solve(field, @values, schema.allowed)
}
