// The relations among a record's fields.

import ./allowed { Allowed, AllowedByField, breach_of, is_allowed }
import ./invalid_schema { InvalidSchema }
import ./meaning { names_in, ratio_of }
import ./relation { Relation }
import ./value { Kind, ToValue, Value, Values }

// The fields are those that the relations name, in the order in which they're first named.
pub type Schema {
  pub readonly relations: List<Relation>,
  internal readonly fields: Map<Text, Field>,
  internal readonly allowed: AllowedByField,
  internal readonly defaults: Values,
}
  claim every relation in @relations { names_all(@fields, relation) }
  claim every name, field in @fields { lists_mentions(field.mentions, name, @relations) }

// `mentions` has the index of a relation for each time that it names this field.
internal data Field { kind: Kind, mentions: List<Size> = [] }

// The value that a field falls back on.
pub data Default { field: Text, value: Value }

pub fn Default.new(field: Str, value: any ToValue) -> Default {
  Default { field, value: Value(value) }
}

// Where two defaults can't both be taken, the earlier one is.
pub fn Schema.new(
  take relations: List<Relation>,
  allowed: [Allowed] = [],
  defaults: [Default] = [],
) -> Schema fails InvalidSchema {
  claim succeeds
    == (agree_on_kinds(old relations)
      and are_for_numbers(allowed, old relations)
      and default_fields_are_distinct(defaults)
      and every each_one in defaults { each_one.suits(old relations, allowed) })
  claim if succeeds { has_just_defaults(result.defaults, defaults) }
  claim if succeeds { has_just_allowed(result.allowed, allowed) }
  claim if succeeds { identical(result.relations, old relations) }
  claim if succeeds { has_just_fields_of(result.fields, result.relations) }

  var fields = Map<Text, Field>()
  for index, relation in relations {
    invariant has_just_fields_of(fields, relations[..index])
    invariant every earlier in relations[..index] { names_all(fields, earlier) }
    invariant every name, field in fields {
      lists_mentions(field.mentions, name, relations[..index])
    }

    names = relation.fields()
    for at, name in names {
      invariant every earlier in relations[..index] { names_all(fields, earlier) }
      invariant every done in names[..at] { fields.get(done)?.kind == relation.kind_of(done) }
      invariant has_kinds_of(fields, relations[..index])
      invariant every each_name, _ in fields {
        names[..at].has(each_name) or is_named_in(relations[..index], each_name)
      }

      invariant every each_name, each_field in fields {
        each_field.mentions.count_of(index) == names[..at].count_of(each_name)
          and (every mention in each_field.mentions { mention <= index })
          and every i in 0..index {
            each_field.mentions.count_of(i) == names_in(relations[i]).count_of(each_name)
          }
      }

      kind = relation.kind_of(name)
      edit field = fields.get_or_insert(name, Field { kind })
      if field.kind != kind { fail :mixed_kinds(name) }
      field.mentions.push(index)
    }
  }

  allowed_by_field = check_allowed(allowed, fields)

  // This case is only for speed. With nothing to check, the call would still add about 1% to
  // declaring a small schema.
  defaults_by_field = if defaults.is_empty() {
    Values()
  } else {
    check_defaults(defaults, relations, fields, allowed_by_field)
  }

  Schema { relations, fields, allowed: allowed_by_field, defaults: defaults_by_field }
}

// Returns each declaration of allowed values by its field.
fn check_allowed(allowed: [Allowed], fields: Map<Text, Field>) -> AllowedByField
    fails InvalidSchema {
  claim succeeds
    == (allowed_fields_are_distinct(allowed)
      and every each_one in allowed { fields.get(each_one.field)?.kind == :number })
  claim if succeeds { has_just_allowed(result, allowed) }

  var declared = AllowedByField()
  for each_one in allowed {
    field = fields.get(each_one.field) else fail :unknown_field(each_one.field)
    if field.kind == :text { fail :holds_text(each_one.field) }
    if declared.has(each_one.field) { fail :declared_twice(each_one.field) }
    declared[each_one.field] = each_one
  }

  declared
}

// Returns each default's value by its field, in the order in which they were declared.
fn check_defaults(
  defaults: [Default],
  relations: [Relation],
  fields: Map<Text, Field>,
  allowed: AllowedByField,
) -> Values fails InvalidSchema {
  proved require every name, field in fields { lists_mentions(field.mentions, name, relations) }
  claim succeeds
    == (default_fields_are_distinct(defaults) and every each_one in defaults {
      fields.get(each_one.field)?.kind == each_one.value.kind()
        and is_allowed(allowed, each_one.field, each_one.value)
        and every relation in relations { each_one.has_row_in(relation) }
    })

  claim if succeeds { has_just_defaults(result, defaults) }

  var declared = Values()
  for Default { field, value } in defaults {
    kind = fields.get(field)?.kind else fail :default_for_unknown_field(field)
    if declared.has(field) { fail :default_declared_twice(field) }
    if value.kind() != kind { fail :default_of_wrong_kind(field, kind) }
    if breach_of(allowed, field, value) is some(breach) { fail :default_not_allowed(field, breach) }

    if fields[field].mentions.any(index => relations[index].lacks_row_with(field, value)) {
      fail :default_in_no_row(field)
    }

    declared[field] = value
  }

  declared
}

pub fn Schema.field_names(self) -> List<Text> { @fields.keys() }

// Returns none if no relation names the field.
pub fn Schema.kind_of(self, field: Str) -> Kind? { @fields.get(field)?.kind }

// Whether no field is a number in one relation and text in another.
spec fn agree_on_kinds(relations: [Relation]) -> Bool {
  every a in relations {
    every b in relations {
      every name in names_in(a) {
        not names_in(b).has(name) or a.kind_of(name) == b.kind_of(name)
      }
    }
  }
}

// Whether each declaration is for a different field, in which some relation needs a number.
spec fn are_for_numbers(allowed: [Allowed], relations: [Relation]) -> Bool {
  allowed_fields_are_distinct(allowed) and every each_one in allowed {
    any relation in relations {
      names_in(relation).has(each_one.field) and relation.kind_of(each_one.field) == :number
    }
  }
}

spec fn allowed_fields_are_distinct(allowed: [Allowed]) -> Bool {
  every i, each_one in allowed {
    every earlier in allowed[..i] { earlier.field != each_one.field }
  }
}

spec fn has_just_allowed(declared: AllowedByField, allowed: [Allowed]) -> Bool {
  (every each_one in allowed { declared.get(each_one.field) == each_one })
    and every field, _ in declared {
      any each_one in allowed { each_one.field == field }
    }
}

spec fn default_fields_are_distinct(defaults: [Default]) -> Bool {
  every i, each_one in defaults {
    every earlier in defaults[..i] { earlier.field != each_one.field }
  }
}

// Whether some relation names the field, and each relation and declaration lets it hold the value.
spec fn Default.suits(self, relations: [Relation], allowed: [Allowed]) -> Bool {
  (any relation in relations {
    names_in(relation).has(@field) and relation.kind_of(@field) == @value.kind()
  })
    and (every relation in relations { @has_row_in(relation) })
    and every limits in allowed {
      if limits.field == @field and @value is :number(number) { limits.allows(ratio_of(number)) }
    }
}

// This is true of any relation but a lookup that names the field.
spec fn Default.has_row_in(self, relation: Relation) -> Bool {
  :lookup(lookup) = relation.rule else return true
  (@field != relation.target or lookup.has_row_with_value(@value))
    and (@field != relation.operands[0] or lookup.has_row_with_key(@value))
}

spec fn has_just_defaults(values: Values, defaults: [Default]) -> Bool {
  values.keys() == defaults.map(each_one => each_one.field)
    and every each_one in defaults { values.get(each_one.field) == each_one.value }
}

// Whether these are the fields that the relations name, each of the kind that they need.
spec fn has_just_fields_of(fields: Map<Text, Field>, relations: [Relation]) -> Bool {
  has_kinds_of(fields, relations) and every name, _ in fields { is_named_in(relations, name) }
}

spec fn has_kinds_of(fields: Map<Text, Field>, relations: [Relation]) -> Bool {
  every relation in relations {
    every name in names_in(relation) { fields.get(name)?.kind == relation.kind_of(name) }
  }
}

spec fn is_named_in(relations: [Relation], name: Text) -> Bool {
  any relation in relations { names_in(relation).has(name) }
}

spec fn names_all(fields: Map<Text, Field>, relation: Relation) -> Bool {
  fields.has(relation.target) and every name in relation.operands { fields.has(name) }
}

spec fn lists_mentions(mentions: [Size], name: Text, relations: [Relation]) -> Bool {
  (every index in mentions { index < relations.size }) and every index, relation in relations {
    mentions.count_of(index) == names_in(relation).count_of(name)
  }
}
