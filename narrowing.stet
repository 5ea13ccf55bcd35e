// Narrows down the values that each number field could have in a finished record.
//
// Each relation in turn limits each of its fields by the spans of the others. That never loses a
// value that's in a finished record, so it's safe to stop at any point.

import ./cost
import ./lookup { Lookup }
import ./number { Number }
import ./relation { Relation }
import ./schema { Schema }
import ./span { Bound, Span }
import ./value { Value, Values }
import ./work { OutOfWork, Work }

// A cycle of relations can go on narrowing forever, with ever longer fractions. So there's a limit
// on the sweeps, and on how many bits an end may have beyond what the record's own numbers call
// for.
const most_sweeps = 12
const spare_bits = 256

// No record that has the known values, and is within the spans, satisfies the schema.
internal data NoSolution {}

// `is_stale` says of each relation whether one of its spans has changed since it was last used.
internal type Spans { by_field: Map<Text, Span>, is_stale: List<Bool>, most_bits: Int }

internal fn Spans.new(schema: Schema, known: Values) -> Spans fails OutOfWork {
  var by_field = Map<Text, Span>(), longest = 0
  for name, field in schema.fields {
    if field.kind == :text { continue }

    span = if known.get(name) is some(:number(number)) {
      Span.point(number)
    } else if schema.allowed.get(name) is some(allowed) {
      Span.allowed_by(allowed)
    } else {
      Span {}
    }

    Work.spend(cost.of_text(name) + span.cost_of_copying())
    longest = max(longest, max(span.low.length(), span.high.length()))
    by_field[name] = span
  }

  is_stale = List.filled(schema.relations.size, true)
  Spans { by_field, is_stale, most_bits: 4 * longest + spare_bits }
}

internal fn Spans.of(self, field: Str) -> read Span {
  require @by_field.has(field)

  @by_field[field]
}

// Returns the spans that follow if the field is within this one, or none if it can't be. `order`
// has the index of each relation, and it's swept forward and backward by turns.
internal fn Spans.supposing(
  self,
  schema: Schema,
  known: Values,
  order: [Size],
  field: Str,
  span: Span,
) -> Spans? fails OutOfWork {
  require @by_field.has(field)

  for name, each_one in @by_field { Work.spend(cost.of_text(name) + each_one.cost_of_copying()) }
  var spans = copy self
  {
    spans.set(schema, field, spans.within(schema, field, span))
    for sweep in 0..most_sweeps {
      for i in 0..order.size {
        index = order[if sweep % 2 == 0 { i } else { order.size - 1 - i }]
        if replace(edit spans.is_stale[index], false) {
          spans.apply(schema, known, schema.relations[index])
        }
      }
    }
  } catch NoSolution(_) {
    return none
  }

  spans
}

fn Spans.apply(edit self, schema: Schema, known: Values, relation: Relation) {
  Work.spend(2 * cost.of_names(relation))
  match relation.rule {
    :sum(constant) => {
      (whole, rests) = @combine(relation, constant, (a, b) => a.add(b))
      total = @limit(schema, relation.target, whole)
      for i, part in relation.operands {
        if not known.has(part) { _ = @limit(schema, part, total.sub(rests[i])) }
      }
    }
    :product(constant) | :rounded(constant, _) => {
      (whole, rests) = @combine(relation, constant, (a, b) => a.mul(b))
      exact = @limit_total(schema, relation, whole)
      for i, factor in relation.operands {
        if not known.has(factor) { _ = @limit(schema, factor, exact.div(rests[i])) }
      }
    }
    :lookup(lookup) => @apply_rows(schema, known, relation, lookup)
  }
}

// Returns the span of the constant and all the operands, and for each operand, that of the rest.
fn Spans.combine(
  self,
  relation: Relation,
  constant: Number,
  join: fn(Span, Span) -> Span fails OutOfWork,
) -> (Span, List<Span>) {
  var whole = Span.point(constant), rests = List<Span>()
  for operand in relation.operands {
    rests.push(whole)
    whole = join(whole, @of(operand))
  }

  // So far, each has only the operands before its own.
  var later = copy @of(relation.operands.last() else return (whole, rests))
  for i in reverse 0..rests.size - 1 {
    rests[i] = join(rests[i], later)
    if i > 0 { later = join(later, @of(relation.operands[i])) }
  }

  (whole, rests)
}

// Limits a product's total, and returns the span that this leaves for the exact product.
fn Spans.limit_total(edit self, schema: Schema, relation: Relation, exact: Span) -> Span {
  :rounded(_, rounding) = relation.rule else return @limit(schema, relation.target, exact)
  held = @of(relation.target).on_step(rounding.unit) else fail NoSolution {}
  both = held.overlap(exact.rounded(rounding)) else fail NoSolution {}
  total = @limit(schema, relation.target, both).on_step(rounding.unit) else fail NoSolution {}
  total.unrounded(rounding)
}

// Limits both of a lookup's fields to the rows that are still possible.
fn Spans.apply_rows(edit self, schema: Schema, known: Values, relation: Relation, lookup: Lookup) {
  Work.spend(cost.of_relation(relation))
  key_field = relation.operands[0]
  rows = lookup.rows_where((key, value) => {
    @could_hold(known, key_field, key) and @could_hold(known, relation.target, value)
  })

  if rows.is_empty() { fail NoSolution {} }
  if hull_of(rows.map(row => row.0)) is some(keys) { _ = @limit(schema, key_field, keys) }
  if hull_of(rows.map(row => row.1)) is some(values) { _ = @limit(schema, relation.target, values) }
}

fn Spans.could_hold(self, known: Values, field: Str, value: Value) -> Bool {
  Work.spend(cost.of_text(field))
  if value is :number(number) {
    @of(field).has(number)
  } else {
    value == (known.get(field) else return true)
  }
}

// Returns none if the column holds text.
fn hull_of(column: [Value]) -> Span? {
  var hull = Span.point(try column[0].as_number())
  for value in column { hull = hull.hull(Span.point(try value.as_number())) }
  hull
}

// Keeps a field within the span, and returns what's left of it.
fn Spans.limit(edit self, schema: Schema, field: Str, span: Span) -> Span {
  left = @within(schema, field, span)
  @set(schema, field, Span {
    low: if left.low.length() > @most_bits { @of(field).low } else { left.low },
    high: if left.high.length() > @most_bits { @of(field).high } else { left.high },
  })

  left
}

fn Spans.within(self, schema: Schema, field: Str, span: Span) -> Span {
  both = @of(field).overlap(span) else fail NoSolution {}
  if both == @of(field) { return both }

  both.on_step(schema.allowed.get(field)?.step else return both) else fail NoSolution {}
}

fn Spans.set(edit self, schema: Schema, field: Str, span: Span) {
  if span == @of(field) { return }

  mentions = schema.fields[field].mentions
  Work.spend(2 * cost.of_text(field) + span.cost_of_copying() + mentions.size)
  @by_field[field] = span
  for index in mentions { @is_stale[index] = true }
}
