// Interval arithmetic for the search. The span of a result has every value that the result could
// take, and may have more.

import big { Integer }
import ./allowed { Allowed }
import ./cost
import ./number { Number }
import ./paid
import ./rounding { Rounding }
import ./work { Work }

internal type Bound = minus_infinity | at(Number) | infinity

// All the numbers from `low` to `high`, inclusive. It's never empty.
internal data Span { low: Bound = :minus_infinity, high: Bound = :infinity }

internal fn Span.point(number: Number) -> Span { Span { low: :at(number), high: :at(number) } }

// Its ends are the lowest and the highest values that are allowed.
internal fn Span.allowed_by(allowed: Allowed) -> Span {
  span = Span {
    low: if allowed.minimum is some(minimum) { :at(minimum) } else { :minus_infinity },
    high: if allowed.maximum is some(maximum) { :at(maximum) } else { :infinity },
  }

  span.on_step(allowed.step else return span) else panic("a declaration allows some value")
}

// Returns none if the ends are the wrong way around.
internal fn Span.between(low: Bound, high: Bound) -> Span? {
  if high.is_below(low) { none } else { Span { low, high } }
}

internal fn Span.cost_of_copying(self) -> Int { 100 + (@low.length() + @high.length()) / 8 }

internal fn Span.has(self, number: Number) -> Bool {
  not Bound.at(number).is_below(@low) and not @high.is_below(:at(number))
}

internal fn Span.overlap(self, other: Span) -> Span? {
  Span.between(higher(@low, other.low), lower(@high, other.high))
}

internal fn Span.meets(self, other: Span) -> Bool { @overlap(other) is not none }

internal fn Span.hull(self, other: Span) -> Span {
  Span { low: lower(@low, other.low), high: higher(@high, other.high) }
}

internal fn Span.add(self, other: Span) -> Span {
  Span { low: @low.add(other.low), high: @high.add(other.high) }
}

internal fn Span.sub(self, other: Span) -> Span { @add(other.neg()) }
internal fn Span.neg(self) -> Span { Span { low: @high.neg(), high: @low.neg() } }

internal fn Span.mul(self, other: Span) -> Span {
  if other.low == other.high {
    @scaled(other.low)
  } else {
    @scaled(other.low).hull(@scaled(other.high))
  }
}

fn Span.scaled(self, factor: Bound) -> Span {
  (a, b) = (@low.mul(factor), @high.mul(factor))
  if factor.sign() < 0 { Span { low: b, high: a } } else { Span { low: a, high: b } }
}

// Has each number whose product with one in the divisor could be in this span.
internal fn Span.div(self, divisor: Span) -> Span {
  if divisor.has_zero() and @has_zero() { return Span {} }

  (low, high) = (divisor.low.sign(), divisor.high.sign())
  if low >= 0 and high > 0 { return @mul(divisor.inverse()) }
  if low < 0 and high <= 0 { return @mul(divisor.neg().inverse().neg()) }
  Span {}
}

// The span mustn't have a negative number.
fn Span.inverse(self) -> Span { Span { low: @high.inverse(), high: @low.inverse() } }

internal fn Span.has_zero(self) -> Bool { @low.sign() <= 0 <= @high.sign() }

internal fn Span.is_zero(self) -> Bool { @low.sign() == 0 and @high.sign() == 0 }

// Leaves out any that's infinite.
internal fn Span.ends(self) -> List<Number> {
  [@low, @high].filter_map(bound => if bound is :at(number) { some(number) } else { none })
}

// Moves each end in by one step.
internal fn Span.without_ends(self, step: Number) -> Span? {
  Span.between(@low.add(:at(step)), @high.add(Bound.at(step).neg()))
}

// Returns a number to split the span at, which is strictly inside it unless it's a point. It's a
// simple one, since a cycle may be solved by just one fraction, which halving would never land on.
internal fn Span.middle(self) -> Number {
  if @low.sign() < 0 and @high.sign() > 0 { return Number(0) }
  if @low.sign() >= 0 {
    @positive_middle()
  } else {
    paid.product(@neg().positive_middle(), Number(-1))
  }
}

fn Span.positive_middle(self) -> Number {
  :at(low) = @low else panic("it isn't negative")
  :at(high) =
    @high else return paid.sum(paid.round_to(paid.sum(low, low), Number(1), :floor), Number(1))
  width = paid.sum(high, paid.product(low, Number(-1)))
  quarter = paid.fraction(width.numerator, width.denominator.shl(2))
  simplest_from(paid.sum(low, quarter), paid.sum(high, paid.product(quarter, Number(-1))))
}

// Returns a fraction from `from` to `to` with the smallest denominator, by following their
// continued fractions for as long as those agree. Neither may be negative.
fn simplest_from(from: Number, to: Number) -> Number {
  (zero, one) = (Integer.from_int(0), Integer.from_int(1))
  var low = (from.numerator, from.denominator), high = (to.numerator, to.denominator)
  var earlier = (zero, one), latest = (one, zero)
  loop {
    (below, above) = (paid.div_rem(low.0, low.1), paid.div_rem(high.0, high.1))
    is_last = below.remainder.is_zero() or below.quotient != above.quotient
    term = if is_last and not below.remainder.is_zero() {
      below.quotient.add_int(1)
    } else {
      below.quotient
    }

    next =
      (paid.add(paid.mul(term, latest.0), earlier.0), paid.add(paid.mul(term, latest.1), earlier.1))
    if is_last { return paid.fraction(next.0, next.1) }

    earlier = replace(edit latest, next)
    flipped = (high.1, above.remainder)
    high = (low.1, below.remainder)
    low = flipped
  }
}

// Moves each end in to a multiple of the step. Returns none if there's no multiple between them.
internal fn Span.on_step(self, step: Number) -> Span? {
  Span.between(@low.round_to(step, :ceiling), @high.round_to(step, :floor))
}

internal fn Span.rounded(self, rounding: Rounding) -> Span {
  Span {
    low: @low.round_to(rounding.unit, rounding.way),
    high: @high.round_to(rounding.unit, rounding.way),
  }
}

// Has each number that rounds to one in this span, whose ends have to be multiples of the unit.
internal fn Span.unrounded(self, rounding: Rounding) -> Span {
  Span { low: @low.unrounded(rounding).low, high: @high.unrounded(rounding).high }
}

fn Bound.unrounded(self, rounding: Rounding) -> Span {
  :at(total) = self else return Span {}
  Work.spend(3 * cost.of_arithmetic(total, rounding.unit))
  range = rounding.undo(total) else panic("the total is a multiple of the unit")
  Span { low: :at(range.low.value), high: :at(range.high.value) }
}

fn lower(a: Bound, b: Bound) -> Bound {
  if b.is_below(a) { b } else { a }
}

fn higher(a: Bound, b: Bound) -> Bound {
  if a.is_below(b) { b } else { a }
}

fn Bound.is_below(self, other: Bound) -> Bool {
  if self is :at(a) and other is :at(b) { return paid.compare(a, b) < 0 }

  self != other and (self is :minus_infinity or other is :infinity)
}

// About how many bits it takes.
internal fn Bound.length(self) -> Int {
  if self is :at(number) { cost.length_of(number) } else { 0 }
}

fn Bound.sign(self) -> Int {
  match self {
    :minus_infinity => -1
    :at(number) => number.numerator.sign()
    :infinity => 1
  }
}

fn Bound.neg(self) -> Bound { @mul(:at(Number(-1))) }

// Low ends are only added to low ones, so opposite infinities never meet.
fn Bound.add(self, other: Bound) -> Bound {
  :at(a) = self else return self
  :at(b) = other else return other
  :at(paid.sum(a, b))
}

// No number in a span is itself infinite, so zero times an infinite bound is zero.
fn Bound.mul(self, other: Bound) -> Bound {
  if self is :at(a) and other is :at(b) { return :at(paid.product(a, b)) }

  match @sign() * other.sign() {
    0 => :at(Number(0))
    1 => :infinity
    else => :minus_infinity
  }
}

fn Bound.inverse(self) -> Bound {
  :at(number) = self else return :at(Number(0))
  if number.is_zero() {
    :infinity
  } else {
    :at(paid.fraction(number.denominator, number.numerator))
  }
}

fn Bound.round_to(self, unit: Number, way: Round) -> Bound {
  if self is :at(number) { :at(paid.round_to(number, unit, way)) } else { self }
}
