// The relations among a record's fields.

import ./meaning { names_in }
import ./relation { InvalidSchema, Relation }
import ./value { Kind }

// The fields are those that the relations name, in the order in which they're first named.
pub type Schema {
  pub readonly relations: List<Relation>,
  internal readonly fields: Map<Text, Field>,
}
  claim every relation in @relations { names_all(@fields, relation) }
  claim every name, field in @fields { lists_mentions(field.mentions, name, @relations) }

// `mentions` has the index of a relation for each time that it names this field.
internal data Field { kind: Kind, mentions: List<Size> = [] }

pub fn Schema.new(take relations: List<Relation>) -> Schema fails InvalidSchema {
  var fields = Map<Text, Field>()
  for index, relation in relations {
    invariant every earlier in relations[..index] { names_all(fields, earlier) }
    invariant every name, field in fields {
      lists_mentions(field.mentions, name, relations[..index])
    }

    names = relation.fields()
    for at, name in names {
      invariant every earlier in relations[..index] { names_all(fields, earlier) }
      invariant every done in names[..at] { fields.has(done) }
      invariant every each_name, each_field in fields {
        each_field.mentions.count_of(index) == names[..at].count_of(each_name)
          and (every mention in each_field.mentions { mention <= index })
          and every i in 0..index {
            each_field.mentions.count_of(i) == names_in(relations[i]).count_of(each_name)
          }
      }

      kind = relation.kind_of(name)
      edit field = fields.get_or_insert(name, Field { kind })
      if field.kind != kind { fail :mixed_kinds(name) }
      field.mentions.push(index)
    }
  }

  Schema { relations, fields }
}

pub fn Schema.field_names(self) -> List<Text> { @fields.keys() }

// Returns none if no relation names the field.
pub fn Schema.kind_of(self, field: Str) -> Kind? { @fields.get(field)?.kind }

spec fn names_all(fields: Map<Text, Field>, relation: Relation) -> Bool {
  fields.has(relation.target) and every name in relation.operands { fields.has(name) }
}

spec fn lists_mentions(mentions: [Size], name: Text, relations: [Relation]) -> Bool {
  (every index in mentions { index < relations.size }) and every index, relation in relations {
    mentions.count_of(index) == names_in(relation).count_of(name)
  }
}
