// Searches for a missing number where formulas can't tell, because of rounding or allowed values.
//
// It narrows the field's span, tries a few values in what's left, and then does the same for each
// half. A span is dropped only if none of its values could finish the record, so once all have been
// dropped, none can. That may never happen, so the search gives up after a fixed number of spans.

import ./agenda { Agenda }
import ./allowed { Allowed }
import ./cost
import ./narrowing { Spans }
import ./number { Number }
import ./paid
import ./reach
import ./relation { Relation }
import ./rounding { Rounding }
import ./schema { Schema }
import ./span { Span }
import ./trial { Finding }
import ./value { Value, Values }
import ./work { OutOfWork, Work }

// README.md gives this number.
const most_spans = 256

// The search takes the newest span, which soon comes down to a single value. But a span can be
// split forever, so after this many it goes back to the oldest.
const longest_dive = 32

// Each relation of `schema` lacks some field, and this field is a number.
internal fn search(schema: Schema, known: Values, field: Text) -> Finding fails OutOfWork {
  claim if succeeds and result is :finished(whole) {
    trial.is_finished(whole, schema, known, field)
  }

  order = sweep_order(schema, known, field)
  widest =
    Spans(schema, known).supposing(schema, known, order, field, Span {}) else return :impossible
  step = schema.allowed.get(field)?.step

  var waiting = Deque<Span>()
  waiting.push_back(widest.of(field))
  for count in 0..most_spans {
    next =
      (if count % longest_dive == 0 { waiting.pop_front() } else { waiting.pop_back() }) else break
    spans = widest.supposing(schema, known, order, field, next) else continue
    if not could_derive_all(schema, known, field, spans) { continue }

    span = spans.of(field)
    middle = span.middle()
    for number in Set.of([middle] + span.ends()) {
      if trial.finish(schema, known, field, Value(number)) is some(whole) {
        return :finished(whole)
      }
    }

    for half in halves(span, middle, step) { waiting.push_back(half) }
  }

  if waiting.is_empty() { :impossible } else { :unsure }
}

// Returns what's left to search once the ends have been tried. The last half is searched first.
fn halves(span: Span, middle: Number, step: Number?) -> List<Span> {
  if span.low == span.high { return [] }

  inside = if step is some(size) { span.without_ends(size) else return [] } else { span }
  both =
    [Span { high: :at(middle) }, Span { low: :at(middle) }].filter_map(side => inside.overlap(side))
  if span.high is :infinity and span.low is :at(_) { both.reversed() } else { both }
}

// Lists the relations in the order in which they'd be used if the field were supplied, so that one
// sweep takes its span to all the others.
fn sweep_order(schema: Schema, known: Values, field: Text) -> List<Size> {
  Work.spend(cost.of_walk(schema, known))
  var agenda = Agenda(schema, known)

  // Nothing stands in the way here, since a relation can narrow a field that it couldn't give.
  var order = Set.of(reach.follow(edit agenda, schema, field, (_, _) => true).relations)
  for index in 0..schema.relations.size { order.add(index) }
  order.keys()
}

// Returns false only if supplying the field would leave some other undetermined, in any record
// that's within the spans.
fn could_derive_all(schema: Schema, known: Values, field: Text, spans: Spans) -> Bool {
  Work.spend(cost.of_walk(schema, known))
  var agenda = Agenda(schema, known)
  _ = reach.follow(edit agenda, schema, field, (relation, last) => {
    could_give(schema, relation, last, spans)
  })

  agenda.is_finished()
}

// The spans can show that a divisor is always zero, or that rounding always hides a factor.
fn could_give(schema: Schema, relation: Relation, field: Text, spans: Spans) -> Bool {
  if field == relation.target { return true }

  match relation.rule {
    :sum(_) => true
    :lookup(_) => not relation.has_many_to_one_key(field)
    :product(constant) => not divisor_of(relation, constant, field, spans).is_zero()
    :rounded(constant, rounding) => {
      divisor = divisor_of(relation, constant, field, spans)
      total = spans.of(relation.target)
      not divisor.is_zero()
        and could_fit_alone(schema.allowed.get(field), spans.of(field), divisor, total, rounding)
    }
  }
}

fn divisor_of(relation: Relation, constant: Number, field: Text, spans: Spans) -> Span {
  var divisor = Span.point(constant)
  for other in relation.operands {
    if other != field { divisor = divisor.mul(spans.of(other)) }
  }

  divisor
}

// The products that round to one total are at least a unit wide, unless it's a zero that was
// rounded up. So otherwise a factor only fits alone if it's the lowest or the highest that's
// allowed, or if a step moves the product by at least half a unit.
fn could_fit_alone(
  allowed: read Allowed?,
  factor: Span,
  divisor: Span,
  total: Span,
  rounding: Rounding,
) -> Bool {
  if rounding.way == :up and total.has_zero() { return true }

  declared = allowed else return false
  for end in Span.allowed_by(declared).ends() {
    if factor.has(end) and divisor.mul(Span.point(end)).rounded(rounding).meets(total) {
      return true
    }
  }

  step = declared.step else return false
  two_steps = divisor.mul(Span.point(paid.sum(step, step)))
  two_steps.hull(two_steps.neg()).meets(Span { low: :at(rounding.unit) })
}
