// A relation among fields, and how it gives one of them from the others.

import ./number { Number }
import ./value { Value, Values }

// The rule gives the target from the operands.
pub type Relation {
  pub readonly target: Text,
  pub readonly operands: List<Text>,
  internal readonly rule: Rule,
}

// A sum holds its constant term, and a product its constant factor.
internal type Rule = sum(Number) | product(Number)

pub type InvalidRelation = repeated_field(Text)

pub InvalidRelation is Shown {
  fn text(self) -> Text {
    match self {
      :repeated_field(field) => "a relation names {field} twice"
    }
  }
}

// Declares that total = parts[0] + parts[1] + … + plus.
pub fn Relation.sum(total: Str, parts: [Str], plus: Number = Number(0)) -> Relation
    fails InvalidRelation {
  // A field that's named twice could never be solved for, though the sum determines it.
  var seen = Set.of([total])
  for part in parts {
    if not seen.add(part) { fail :repeated_field(part) }
  }

  Relation { target: total, operands: parts.map(part => Text(part)), rule: :sum(plus) }
}

// Declares that total = factors[0] * factors[1] * … * times. A factor may be repeated, as in
// area = side * side, but it's then never derived from this relation, since no roots are taken.
pub fn Relation.product(total: Str, factors: [Str], times: Number = Number(1)) -> Relation
    fails InvalidRelation {
  if factors.has(total) { fail :repeated_field(total) }

  Relation { target: total, operands: factors.map(factor => Text(factor)), rule: :product(times) }
}

// Returns the target, and then the operands.
pub fn Relation.fields(self) -> List<Text> { [@target] + @operands }

// Returns the value that the relation gives to one of its fields, or none if it doesn't determine
// it. All the other fields have to be known.
internal fn Relation.solve(self, field: Str, values: Values) -> Value? {
  others = @operands.filter(operand => operand != field)
  match @rule {
    :sum(constant) => {
      rest = sum_of(constant, others, values)
      :number(if field == @target { rest } else { number_in(values, @target).sub(rest) })
    }
    :product(constant) => {
      rest = product_of(constant, others, values)
      :number(if field == @target { rest } else { try number_in(values, @target).div(rest) })
    }
  }
}

fn sum_of(constant: Number, fields: [Text], values: Values) -> Number {
  var total = constant
  for field in fields { total = total.add(number_in(values, field)) }
  total
}

fn product_of(constant: Number, fields: [Text], values: Values) -> Number {
  var total = constant
  for field in fields { total = total.mul(number_in(values, field)) }
  total
}

// `differs` holds the value that the operands give the target.
internal type Violation = differs(Value)

// Says how the values break the relation. Returns none if they don't, or if it's too soon to tell.
internal fn Relation.violation(self, values: Values) -> Violation? {
  held = try values.get(@target)
  if not @operands.all(field => values.has(field)) { return none }

  computed = try @solve(@target, values)
  if computed == held { none } else { :differs(computed) }
}

fn number_in(values: Values, field: Str) -> read Number {
  values.get(field)?.as_number() else panic("the other fields of an equation are known numbers")
}

pub Relation is Shown {
  fn text(self) -> Text {
    match @rule {
      :sum(constant) => @equation(" + ", constant, neutral: Number(0))
      :product(constant) => @equation(" * ", constant, neutral: Number(1))
    }
  }
}

fn Relation.equation(self, operator: Str, constant: Number, neutral: Number) -> Text {
  var terms = copy @operands
  if constant != neutral or terms.is_empty() { terms.push("{constant}") }
  "{@target} = {terms.join(operator)}"
}
