// The table of a lookup relation.

import ./value { Kind, Value }

pub type Lookup {
  pub readonly key_kind: Kind,
  pub readonly value_kind: Kind,
  value_by_key: Map<Value, Value>,
  key_by_value: Map<Value, Value>,
}

pub fn Lookup.new(key_kind: Kind, value_kind: Kind) -> Lookup {
  Lookup { key_kind, value_kind, value_by_key: Map(), key_by_value: Map() }
}

// Returns false, and changes nothing, if the key already has a different value.
pub fn Lookup.add(edit self, key: Value, value: Value) -> Bool {
  if @value_by_key.get(key) is some(earlier) { return earlier == value }

  @value_by_key[key] = value
  @key_by_value[value] = key
  true
}

pub spec fn Lookup.has_row(self, key: Value, value: Value) -> Bool {
  @value_by_key.get(key) == value
}

pub fn Lookup.is_many_to_one(self) -> Bool { @key_by_value.size < @value_by_key.size }

pub fn Lookup.forward(self, key: Value) -> Value? { @value_by_key.get(key) }

pub fn Lookup.backward(self, value: Value) -> Value? {
  if @is_many_to_one() { none } else { @key_by_value.get(value) }
}

pub fn Lookup.has_value(self, value: Value) -> Bool { @key_by_value.has(value) }

pub fn Lookup.keys(self) -> List<Value> { @value_by_key.keys() }

// Returns each value once.
pub fn Lookup.values(self) -> List<Value> { @key_by_value.keys() }
