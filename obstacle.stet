// Explains why a field is undetermined, though a relation has all its other fields.

import ./agenda { Agenda }
import ./relation { Relation }
import ./schema { Schema }
import ./value { Values }

pub data Obstacle { field: Text, relation: Text, cause: Cause }
pub type Cause = division_by_zero | many_to_one

// `known` has to have all that can be derived, so that any relation that's still ready is blocked.
internal fn find_all(schema: Schema, known: Values) -> List<Obstacle> {
  var agenda = Agenda(schema, known), obstacles = List<Obstacle>()
  while agenda.next(schema) is some(step) {
    relation = schema.relations[step.relation]
    obstacles.push(Obstacle {
      field: step.field,
      relation: "{relation}",
      cause: cause_in(relation),
    })
  }

  obstacles
}

fn cause_in(relation: Relation) -> Cause {
  match relation.rule {
    :sum(_) => panic("a sum always gives its last field")
    :product(_) => :division_by_zero
    :lookup(_) => :many_to_one
  }
}

pub Obstacle is Shown {
  fn text(self) -> Text {
    match @cause {
      :division_by_zero => "{@relation} can't give {@field}, as that would divide by zero"
      :many_to_one => "{@relation} can't give {@field}, as it's many-to-one"
    }
  }
}
