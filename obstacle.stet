// Explains why a field is undetermined, though a relation has all its other fields.

import ./meaning {
  gives_no_more, lacks_any_row, lacks_only, names_in, unknown_count, would_divide_by_zero,
  would_reverse_many_to_one,
}
import ./relation { Relation }
import ./schema { Schema }
import ./value { Values }

pub data Obstacle { field: Text, relation: Text, cause: Cause }
pub type Cause = division_by_zero | many_to_one

// Whether there's one obstacle for each relation that lacks only one field, in order.
pub spec fn are_all(obstacles: [Obstacle], relations: [Relation], known: Values) -> Bool {
  blocked = relations.filter(relation => unknown_count(relation, known) == 1)
  obstacles.size == blocked.size
    and every i, found in obstacles { found.is_true_of(blocked[i], known) }
}

spec fn Obstacle.is_true_of(self, relation: Relation, known: Values) -> Bool {
  lacks_only(relation, @field, known) and match @cause {
    :division_by_zero => would_divide_by_zero(relation, @field, known)
    :many_to_one => would_reverse_many_to_one(relation, @field)
  }
}

internal fn find_all(schema: Schema, known: Values) -> List<Obstacle> {
  proved require every relation in schema.relations {
    gives_no_more(relation, known) and not lacks_any_row(relation, known)
  }

  claim are_all(result, schema.relations, known)

  var obstacles = List<Obstacle>()
  for relation in schema.relations {
    unknown = relation.fields().filter(field => not known.has(field))
    prove unknown.size == unknown_count(relation, known)
    [field] = unknown else continue
    obstacles.push(Obstacle { field, relation: "{relation}", cause: cause_in(relation) })
    prove obstacles[obstacles.size - 1].is_true_of(relation, known)
  }

  obstacles
}

fn cause_in(relation: Relation) -> Cause {
  match relation.rule {
    :sum(_) => panic("a sum always gives its last field")
    :product(_) => :division_by_zero
    :lookup(_) => :many_to_one
  }
}

pub Obstacle is Shown {
  fn text(self) -> Text {
    match @cause {
      :division_by_zero => "{@relation} can't give {@field}, as that would divide by zero"
      :many_to_one => "{@relation} can't give {@field}, as it's many-to-one"
    }
  }
}
