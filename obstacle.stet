// Explains why a field is undetermined, though a relation has all its other fields.

import ./allowed { AllowedByField }
import ./meaning {
  breaks, gap_at, gives_no_more, lacks_only, names_in, unknown_count, would_divide_by_zero,
  would_reverse_many_to_one,
}
import ./range { Range }
import ./relation { Relation }
import ./schema { Schema }
import ./value { Values }

pub data Obstacle { field: Text, relation: Text, cause: Cause }

// `rounding` holds the range of the values that would fit. With a step, its ends are the lowest and
// the highest of them.
pub type Cause = division_by_zero | many_to_one | rounding(Range)

// Whether there's one obstacle for each relation that lacks only one field, in order.
pub spec fn are_all(obstacles: [Obstacle], schema: Schema, known: Values) -> Bool {
  blocked = schema.relations.filter(relation => unknown_count(relation, known) == 1)
  obstacles.size == blocked.size
    and every i, found in obstacles { found.is_true_of(blocked[i], known, schema.allowed) }
}

spec fn Obstacle.is_true_of(
  self,
  relation: Relation,
  known: Values,
  allowed: AllowedByField,
) -> Bool {
  lacks_only(relation, @field, known) and match @cause {
    :division_by_zero => would_divide_by_zero(relation, @field, known)
    :many_to_one => would_reverse_many_to_one(relation, @field)
    :rounding(range) => gap_at(relation, @field, known, allowed) is some(gap)
      and gap.has_several_fits()
      and gap.is_spanned_by(range)
  }
}

internal fn find_all(schema: Schema, known: Values) -> List<Obstacle> {
  proved require every relation in schema.relations {
    gives_no_more(relation, known, schema.allowed) and not breaks(known, relation, schema.allowed)
  }

  claim are_all(result, schema, known)

  var obstacles = List<Obstacle>()
  for relation in schema.relations {
    unknown = relation.fields().filter(field => not known.has(field))
    prove unknown.size == unknown_count(relation, known)
    [field] = unknown else continue
    cause = cause_in(relation, field, known, schema.allowed)
    obstacles.push(Obstacle { field, relation: "{relation}", cause })
    prove obstacles[obstacles.size - 1].is_true_of(relation, known, schema.allowed)
  }

  obstacles
}

fn cause_in(relation: Relation, field: Str, known: Values, allowed: AllowedByField) -> Cause {
  match relation.rule {
    :sum(_) => panic("a sum always gives its last field")
    :product(_) => :division_by_zero
    :rounded(_, _) => match relation.fit(field, known, allowed) {
      :division_by_zero => :division_by_zero
      :nothing => panic("a record is refused if no value fits")
      :within(range) => :rounding(range)
    }
    :lookup(_) => :many_to_one
  }
}

pub Cause is Shown {
  fn text(self) -> Text {
    match self {
      :division_by_zero => "division_by_zero"
      :many_to_one => "many_to_one"
      :rounding(_) => "rounding"
    }
  }
}

pub Obstacle is Shown {
  fn text(self) -> Text {
    match @cause {
      :division_by_zero => "{@relation} can't give {@field}, as that would divide by zero"
      :many_to_one => "{@relation} can't give {@field}, as it's many-to-one"
      :rounding(range) => "{@relation} can't give {@field}, as several values fit: {range}"
    }
  }
}
