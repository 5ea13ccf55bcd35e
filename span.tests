import ./helpers { exact }
import ./work { Budget }

with Work = Budget { left: :unlimited }

// Reads a span such as "-1..2.5" or "0..".
fn span_of(text: Str) -> Span {
  (low, after) = text.cut_text("..")
  high = after else panic("{text} isn't a span")
  Span {
    low: if low.is_empty() { :minus_infinity } else { :at(exact(low)) },
    high: if high.is_empty() { :infinity } else { :at(exact(high)) },
  }
}

expect span_of("1..2").sub(span_of("0..")) == span_of("..2")
expect span_of("-1..2").mul(span_of("-3..1")) == span_of("-6..3")
expect span_of("0..").mul(span_of("..0")) == span_of("..0")
expect span_of("..").mul(span_of("0..0")) == span_of("0..0")
expect span_of("1..2").div(span_of("0..4")) == span_of("1/4..")
expect span_of("1..2").div(span_of("..-2")) == span_of("-1..0")
expect span_of("0..2").div(span_of("0..4")) == span_of("..")
expect span_of("0.1..").on_step(exact("0.25")) == span_of("0.25..")
expect span_of("0.2..0.8").on_step(Number(1)) is none
expect span_of("..1").overlap(span_of("1..")) == span_of("1..1")
expect span_of("..1").overlap(span_of("2..")) is none

const spans: List<Text> = [
  "..", "..-1", "..0", "..2", "-2..", "0..", "1/2..", "-2..-1/2", "-2..0", "-1..2", "0..0", "0..2",
  "1..1", "1..3",
]

fn members(span: Span) -> List<Number> {
  ["-9", "-2", "-1", "-1/2", "0", "1/4", "1/2", "1", "2", "3", "9"]
    .map(text => exact(text))
    .filter(x => span.has(x))
}

test "no result of arithmetic is outside its span" {
  (a, b) = (span_of(spans[each(0..spans.size)]), span_of(spans[each(0..spans.size)]))
  for x in members(a) {
    for y in members(b) {
      expect a.add(b).has(x.add(y)) and a.sub(b).has(x.sub(y)) and a.mul(b).has(x.mul(y))
    }
  }

  for factor in members(Span {}) {
    if members(b).any(y => a.has(factor.mul(y))) { expect a.div(b).has(factor) }
  }
}

test "rounding a span and undoing that loses no number" {
  span = span_of(spans[each(0..spans.size)])
  rounding = Rounding.of(exact("2/3"), each(Round.all)) else panic("the unit is positive")
  for x in members(span) {
    expect span.rounded(rounding).has(rounding.apply(x))
    expect span.rounded(rounding).unrounded(rounding).has(x)
  }
}

test "a span is split at a simple number that's inside it" {
  expect span_of("3.33..3.336").middle() == exact("10/3")
  expect span_of("-3.336..-3.33").middle() == exact("-10/3")
  expect span_of("7/9..7/9").middle() == exact("7/9")

  span = span_of(spans[each(0..spans.size)])
  expect span.has(span.middle()) and span.ends().has(span.middle()) == (span.low == span.high)
}
