// Builds up large forms, and completes them within a time.

import suffice { Allowed, Default, Outcome, Relation, Schema, Value, Values, WorkLimit }
import ./harness { run_within }

// A schema's declarations, and the values that it's given.
pub data Form {
  relations: List<Relation> = [],
  allowed: List<Allowed> = [],
  defaults: List<Default> = [],
  supplied: Values = Values(),
}

pub fn Form.schema(self) -> Schema { Schema(@relations, @allowed, @defaults) }

// Declaring the schema isn't timed.
pub fn Form.complete_within(
  self,
  cpu_limit: Duration,
  name: Str,
  work_limit: WorkLimit = :at_most(suffice.default_work_limit),
) -> Outcome {
  rules = @schema()
  run_within(cpu_limit, name, () => suffice.complete(rules, @supplied, work_limit))
}

pub fn numbered(name: Str, count: Size) -> List<Text> { List.filled_by(count, i => "{name}{i}") }

// Supplies that many fields, and returns their names.
pub fn Form.supply_ones(edit self, count: Size) -> List<Text> {
  parts = numbered("p", count)
  for part in parts { @supplied[part] = Value(1) }
  parts
}

// Leads from d to each leaf of a tree, and from there to n1, by lookups that each have these rows.
pub fn Form.add_tree(edit self, leaves: Size, rows: [(Int, Int)]) {
  for i in 2..2 * leaves { @relations.push(Relation.lookup("n{i}", "n{i / 2}", rows)) }
  for i in leaves..2 * leaves { @relations.push(Relation.lookup("d", "n{i}", rows)) }
}
