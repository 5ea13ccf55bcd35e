// The relations among a record's fields.

import ./relation { InvalidSchema, Relation }
import ./value { Kind }

// The fields are those that the relations name, in the order in which they're first named.
pub type Schema {
  pub readonly relations: List<Relation>,
  internal readonly fields: Map<Text, Field>,
}
  claim every relation in @relations { names_all(@fields, relation) }

// `mentions` has the index of a relation for each time that it names this field.
internal data Field { kind: Kind, mentions: List<Size> = [] }

pub fn Schema.new(take relations: List<Relation>) -> Schema fails InvalidSchema {
  var fields = Map<Text, Field>()
  for index, relation in relations {
    for name in relation.fields() {
      kind = relation.kind_of(name)
      edit field = fields.get_or_insert(name, Field { kind })
      if field.kind != kind { fail :mixed_kinds(name) }
      field.mentions.push(index)
    }
  }

  Schema { relations, fields }
}

pub fn Schema.field_names(self) -> List<Text> { @fields.keys() }

// Returns none if no relation names the field.
pub fn Schema.kind_of(self, field: Str) -> Kind? { @fields.get(field)?.kind }

spec fn names_all(fields: Map<Text, Field>, relation: Relation) -> Bool {
  fields.has(relation.target) and every name in relation.operands { fields.has(name) }
}
