// Proposes values for a missing field. If any value would finish the record, one of these does.
//
// The field is called x, and the others are derived as formulas in x. Unless x makes a divisor
// zero, a real completion takes those same steps. So a value that finishes the record either makes
// a divisor zero, or meets the first demand that a relation makes of x.

import ./agenda { Agenda }
import ./formula { Formula }
import ./number { Number }
import ./relation { Relation }
import ./schema { Schema }
import ./value { Value, Values }

type Demand =
  // The two have to be equal.
  | equation(Formula, Formula)
  // This field's formula has to be in a lookup's column.
  | row(Text)
  | nothing

// `formulas` has the fields that depend on x, and `fixed` has the other known ones.
type Derived { fixed: Values, formulas: Map<Text, Formula> = Map(), divisors: List<Formula> = [] }

// Returns the first candidate that `finishes` accepts. Each relation of `schema` lacks some field.
pub fn first_that(
  schema: Schema,
  known: Values,
  field: Text,
  finishes: pure fn(Value) -> Bool,
) -> Value? {
  claim if result is some(value) { finishes(value) }

  if column_of(schema, field) is some(column) {
    return column.first_where(value => finishes(value))
  }

  // Formulas can be huge, as each square doubles their degree, so a free x is first just guessed.
  if is_free(schema, known) and first_number(first_guesses(), finishes) is some(guess) {
    return guess
  }

  var derived = Derived { fixed: known }
  demand = derived.derive_from(schema, field)
  zeros = derived.divisors.flat_map(divisor => divisor.crossings(Formula.constant(Number(0))))
  found = match demand {
    :equation(left, right) => first_number(left.crossings(right), finishes)
    :row(listed) => first_in_column(schema, listed, derived.formulas[listed], finishes)
    :nothing => first_number([first_count_outside(zeros)], finishes)
  }

  found else first_number(zeros, finishes)
}

// Whether no demand can be made of x: there's no lookup, and each relation is needed to give one of
// the other unknown fields. Then only a divisor's zero can keep a value from finishing the record.
fn is_free(schema: Schema, known: Values) -> Bool {
  schema.relations.size == schema.fields.count((name, _) => not known.has(name)) - 1
    and not schema.relations.any(relation => relation.rule is :lookup(_))
}

// There are several, since a divisor such as growth - 1 may rule out the first.
fn first_guesses() -> List<Number> { [Number(1), Number(2), Number(3), Number(4)] }

fn first_number(numbers: [Number], finishes: pure fn(Value) -> Bool) -> Value? {
  claim if result is some(value) { finishes(value) }

  numbers.map(number => Value(number)).first_where(value => finishes(value))
}

fn first_in_column(
  schema: Schema,
  field: Str,
  formula: Formula,
  finishes: pure fn(Value) -> Bool,
) -> Value? {
  claim if result is some(value) { finishes(value) }

  for value in column_of(schema, field) else panic("a row is only demanded of a lookup's field") {
    number = value.as_number() else panic("a field that has a formula holds numbers")
    if first_number(formula.crossings(Formula.constant(number)), finishes) is some(found) {
      return found
    }
  }

  none
}

fn first_count_outside(excluded: [Number]) -> Number {
  var count = 1
  while excluded.has(Number(count)) { count += 1 }
  Number(count)
}

// Returns the values that a lookup allows the field, or none if it isn't in one.
fn column_of(schema: Schema, field: Str) -> List<Value>? {
  for index in schema.fields[field].mentions {
    relation = schema.relations[index]
    if relation.rule is :lookup(lookup) {
      return if field == relation.target { lookup.values() } else { lookup.keys() }
    }
  }

  none
}

fn is_in_lookup(schema: Schema, field: Str) -> Bool {
  schema.fields[field].mentions.any(index => schema.relations[index].rule is :lookup(_))
}

// Derives what it can with `unknown` as x, and returns the first demand that it meets.
fn Derived.derive_from(edit self, schema: Schema, unknown: Text) -> Demand {
  var agenda = Agenda(schema, @fixed)
  @formulas[unknown] = Formula.unknown()
  agenda.mark_known(schema, unknown)
  while agenda.next(schema) is some(step) {
    relation = schema.relations[step.relation]
    if relation.rule is :lookup(_) {
      // Its other field is fixed, or it would have been a demand.
      @fixed[step.field] = relation.solve(step.field, @fixed) else continue
    } else {
      formula = @solve(relation, step.field) else continue
      if formula.as_constant() is some(number) {
        @fixed[step.field] = :number(number)
      } else {
        @formulas[step.field] = formula
        if is_in_lookup(schema, step.field) { return :row(step.field) }
      }
    }

    agenda.mark_known(schema, step.field)
  }

  @first_equation(schema)
}

fn Derived.first_equation(edit self, schema: Schema) -> Demand {
  for relation in schema.relations {
    if relation.rule is :lookup(_) { continue }
    if not relation.fields().all(field => @fixed.has(field) or @formulas.has(field)) { continue }

    held = @formula_of(relation.target)
    computed = @solve(relation, relation.target) else panic("going forward takes no division")
    if held != computed { return :equation(held, computed) }
  }

  :nothing
}

// Does for formulas what `Relation.solve` does for numbers, and notes each divisor.
fn Derived.solve(edit self, relation: Relation, field: Str) -> Formula? {
  others =
    relation.operands.filter(operand => operand != field).map(operand => @formula_of(operand))
  match relation.rule {
    :sum(constant) => {
      var rest = Formula.constant(constant)
      for other in others { rest = rest.add(other) }
      if field == relation.target { rest } else { @formula_of(relation.target).sub(rest) }
    }
    :product(constant) => {
      var rest = Formula.constant(constant)
      for other in others { rest = rest.mul(other) }
      if field == relation.target { return rest }

      quotient = try @formula_of(relation.target).div(rest)
      @divisors.push(rest)
      quotient
    }
    :lookup(_) => panic("a lookup has no formula")
  }
}

fn Derived.formula_of(self, field: Str) -> Formula {
  if @formulas.get(field) is some(formula) { return formula }

  Formula.constant(@fixed[field].as_number() else panic("an equation's fields hold numbers"))
}
