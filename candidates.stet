// Proposes values for a missing field.
//
// The field is called x, and the others are derived as formulas in x. Unless x makes a divisor
// zero, a real completion takes those same steps. So a value that finishes the record either makes
// a divisor zero, or meets the first demand that a relation makes of x. If there's no demand, one
// value is as good as another, unless it meets rounding or allowed values, which formulas leave
// out. Then bisection.stet takes over.

import ./agenda { Agenda }
import ./bisection
import ./cost
import ./formula { Formula }
import ./number { Number }
import ./relation { Relation }
import ./schema { Schema }
import ./trial { Finding }
import ./value { Value, Values, number_in }
import ./work { OutOfWork, Work }

type Demand =
  // The two have to be equal.
  | equation(Formula, Formula)
  // This field's formula has to be in a lookup's column.
  | row(Text)
  | nothing

// `formulas` has the fields that depend on x, and `fixed` has the other known ones.
type Derived { fixed: Values, formulas: Map<Text, Formula> = Map(), divisors: List<Formula> = [] }

// Finds the whole record that the first candidate to finish it gives. Each relation of `schema`
// lacks some field.
internal fn first_to_finish(schema: Schema, known: Values, field: Text) -> Finding fails OutOfWork {
  claim if succeeds and result is :finished(whole) {
    trial.is_finished(whole, schema, known, field)
  }

  if column_of(schema, field) is some(column) {
    for value in column {
      if trial.finish(schema, known, field, value) is some(whole) { return :finished(whole) }
    }

    return :impossible
  }

  // Formulas can be huge, as each square doubles their degree, so a free x is first just guessed.
  Work.spend(cost.of_walk(schema, known))
  if is_free(schema, known) {
    if first_number(schema, known, field, first_guesses()) is some(whole) {
      return :finished(whole)
    }

    if is_uneven(schema) { return bisection.search(schema, known, field) }
  }

  var derived = Derived { fixed: known }
  demand = derived.derive_from(schema, field)
  zeros = derived.divisors.flat_map(divisor => divisor.crossings(Formula.constant(Number(0))))
  found = match demand {
    :equation(left, right) => first_number(schema, known, field, left.crossings(right))
    :row(listed) => first_in_column(schema, known, field, listed, derived.formulas[listed])
    :nothing => first_number(schema, known, field, [first_count_outside(zeros)])
  }

  if (found else first_number(schema, known, field, zeros)) is some(whole) {
    return :finished(whole)
  }

  if demand is :nothing and is_uneven(schema) {
    bisection.search(schema, known, field)
  } else {
    :impossible
  }
}

// Whether anything that the formulas leave out could treat one value differently from another.
fn is_uneven(schema: Schema) -> Bool {
  not schema.allowed.is_empty() or schema.relations.any(relation => relation.rule is :rounded(_, _))
}

// Whether no demand can be made of x: there's no lookup, and each relation is needed to give one of
// the other unknown fields. Then most values finish the record, if they're allowed.
fn is_free(schema: Schema, known: Values) -> Bool {
  schema.relations.size == schema.fields.count((name, _) => not known.has(name)) - 1
    and not schema.relations.any(relation => relation.rule is :lookup(_))
}

// There are several, since a divisor such as growth - 1 may rule out the first.
fn first_guesses() -> List<Number> { [Number(1), Number(2), Number(3), Number(4)] }

fn first_number(schema: Schema, known: Values, field: Text, numbers: [Number]) -> Values? {
  claim if succeeds and result is some(whole) { trial.is_finished(whole, schema, known, field) }

  for number in numbers {
    if trial.finish(schema, known, field, Value(number)) is some(whole) { return whole }
  }

  none
}

fn first_in_column(
  schema: Schema,
  known: Values,
  field: Text,
  listed: Str,
  formula: Formula,
) -> Values? {
  claim if succeeds and result is some(whole) { trial.is_finished(whole, schema, known, field) }

  for value in column_of(schema, listed) else panic("a row is only demanded of a lookup's field") {
    number = value.as_number() else panic("a field that has a formula holds numbers")
    crossings = formula.crossings(Formula.constant(number))
    if first_number(schema, known, field, crossings) is some(whole) { return whole }
  }

  none
}

fn first_count_outside(numbers: [Number]) -> Number {
  excluded = Set.of(numbers)
  var count = 1
  while excluded.has(Number(count)) { count += 1 }
  Number(count)
}

// Returns the values that a lookup allows the field, or none if it isn't in one.
fn column_of(schema: Schema, field: Str) -> List<Value>? {
  for index in schema.fields[field].mentions {
    relation = schema.relations[index]
    if relation.rule is :lookup(lookup) {
      Work.spend(cost.of_relation(relation))
      return if field == relation.target { lookup.values() } else { lookup.keys() }
    }
  }

  none
}

fn is_in_lookup(schema: Schema, field: Str) -> Bool {
  schema.fields[field].mentions.any(index => schema.relations[index].rule is :lookup(_))
}

// Derives what it can with `unknown` as x, and returns the first demand that it meets.
fn Derived.derive_from(edit self, schema: Schema, unknown: Text) -> Demand {
  var agenda = Agenda(schema, @fixed)
  @formulas[unknown] = Formula.unknown()
  agenda.mark_known(schema, unknown)
  while agenda.next(schema) is some(step) {
    relation = schema.relations[step.relation]
    if relation.rule is :lookup(_) {
      // Its other field is fixed, or it would have been a demand.
      @fixed[step.field] = trial.solve(relation, step.field, @fixed, schema.allowed) else continue
    } else if relation.rule is :rounded(_, _) {
      continue
    } else {
      formula = @solve(relation, step.field) else continue
      if formula.as_constant() is some(number) {
        @fixed[step.field] = :number(number)
      } else {
        @formulas[step.field] = formula
        if is_in_lookup(schema, step.field) { return :row(step.field) }
      }
    }

    agenda.mark_known(schema, step.field)
  }

  @first_equation(schema)
}

fn Derived.first_equation(edit self, schema: Schema) -> Demand {
  for relation in schema.relations {
    if relation.rule is :lookup(_) | :rounded(_, _) { continue }
    if not relation.fields().all(field => @fixed.has(field) or @formulas.has(field)) { continue }

    held = @formula_of(relation.target)
    computed = @solve(relation, relation.target) else panic("going forward takes no division")
    if held != computed { return :equation(held, computed) }
  }

  :nothing
}

// Does for formulas what `Relation.solve` does for numbers, and notes each divisor.
fn Derived.solve(edit self, relation: Relation, field: Str) -> Formula? {
  others =
    relation.operands.filter(operand => operand != field).map(operand => @formula_of(operand))
  match relation.rule {
    :sum(constant) => {
      var rest = Formula.constant(constant)
      for other in others { rest = rest.add(other) }
      if field == relation.target { rest } else { @formula_of(relation.target).sub(rest) }
    }
    :product(constant) => {
      var rest = Formula.constant(constant)
      for other in others { rest = rest.mul(other) }
      if field == relation.target { return rest }

      quotient = try @formula_of(relation.target).div(rest)
      @divisors.push(rest)
      quotient
    }
    :rounded(_, _) | :lookup(_) => panic("only sums and exact products have formulas")
  }
}

fn Derived.formula_of(self, field: Str) -> Formula {
  if @formulas.get(field) is some(formula) {
    Work.spend(formula.cost_of_copying())
    return formula
  }

  Work.spend(cost.of_value(@fixed[field]))
  Formula.constant(number_in(@fixed, field))
}
