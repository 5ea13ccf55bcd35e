// The table of a lookup relation.

import ./value { Kind, Value }

pub type Lookup {
  pub readonly key_kind: Kind,
  pub readonly value_kind: Kind,
  value_by_key: Map<Value, Value>,
  key_by_value: Map<Value, Value>,

  // Whether some two keys share a value.
  pub readonly is_many_to_one: Bool,
}
  claim every value, key in @key_by_value { @value_by_key.get(key) == value }
  claim every key, value in @value_by_key {
    @key_by_value.get(value) is some(first) and (first == key or @is_many_to_one)
  }
  claim if @is_many_to_one {
    any key, value in @value_by_key { @key_by_value.get(value) != key }
  }

pub fn Lookup.new(key_kind: Kind, value_kind: Kind) -> Lookup {
  Lookup { key_kind, value_kind, value_by_key: Map(), key_by_value: Map(), is_many_to_one: false }
}

// Returns false, and changes nothing, if the key already has a different value.
pub fn Lookup.add(edit self, key: Value, value: Value) -> Bool {
  claim result == @has_row(key, value)
  claim every other: Value {
    (result and other == key) or @value_by_key.get(other) == (old @value_by_key).get(other)
  }

  if @value_by_key.get(key) is some(earlier) { return earlier == value }

  @value_by_key[key] = value
  if @key_by_value.has(value) { @is_many_to_one = true } else { @key_by_value[value] = key }
  true
}

pub spec fn Lookup.has_row(self, key: Value, value: Value) -> Bool {
  @value_by_key.get(key) == value
}

// Whether it has these rows and no others, and their values are of its kinds.
pub spec fn Lookup.has_just(self, rows: [(Value, Value)]) -> Bool {
  (every row in rows {
    @has_row(row.0, row.1) and row.0.kind() == @key_kind and row.1.kind() == @value_kind
  }) and every key, value in @value_by_key { rows.has((key, value)) }
}

pub spec fn Lookup.has_row_with_key(self, key: Value) -> Bool { @value_by_key.has(key) }

pub spec fn Lookup.has_row_with_value(self, value: Value) -> Bool {
  any _, listed in @value_by_key { listed == value }
}

pub spec fn Lookup.shares_a_value(self) -> Bool {
  any a, value in @value_by_key {
    any b, other in @value_by_key { a != b and value == other }
  }
}

// Whether no column has one number written in two ways, such as 1/2 and 2/4.
pub spec fn Lookup.is_reduced(self) -> Bool {
  every key, value in @value_by_key {
    every other_key, other_value in @value_by_key {
      (key == other_key or not key.is_same_as(other_key))
        and (value == other_value or not value.is_same_as(other_value))
    }
  }
}

pub fn Lookup.forward(self, key: Value) -> Value? { @value_by_key.get(key) }

pub fn Lookup.backward(self, value: Value) -> Value? {
  claim if result is some(key) { @has_row(key, value) and not @shares_a_value() }
  claim (result is none) == (@shares_a_value() or not @has_row_with_value(value))

  if @is_many_to_one { none } else { @key_by_value.get(value) }
}

pub fn Lookup.has_value(self, value: Value) -> Bool {
  claim result == @has_row_with_value(value)

  @key_by_value.has(value)
}

pub fn Lookup.keys(self) -> List<Value> { @value_by_key.keys() }

// Returns each value once.
pub fn Lookup.values(self) -> List<Value> { @key_by_value.keys() }

pub fn Lookup.rows_where<E>(self, is_kept: fn(Value, Value) -> Bool fails E) -> List<(Value, Value)>
    fails E {
  var rows = List<(Value, Value)>()
  for key, value in @value_by_key {
    if is_kept(key, value) { rows.push((key, value)) }
  }

  rows
}

pub fn Lookup.sum_over_rows(self, amount_of: fn(Value, Value) -> Int) -> Int {
  var total = 0
  for key, value in @value_by_key { total += amount_of(key, value) }
  total
}
