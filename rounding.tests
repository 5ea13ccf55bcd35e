import ./helpers { exact }

fn rounding(unit: Str, way: Round) -> Rounding {
  Rounding.of(exact(unit), way) else panic("{unit} isn't positive")
}

fn undone(total: Str, way: Round) -> Text {
  "{rounding("0.1", way).undo(exact(total)) else panic("{total} isn't in tenths")}"
}

expect Rounding.of(Number(each(0, -1)), :up) is none
expect rounding("0.05", each(Round.all)).undo(exact("0.01")) is none

test undone {
  "0.3", :up        => "more than 0.2 and at most 0.3"
  "0", :up          => "at least 0 and at most 0"
  "-0.3", :down     => "more than -0.4 and at most -0.3"
  "0", :down        => "more than -0.1 and less than 0.1"
  "-0.3", :ceiling  => "more than -0.4 and at most -0.3"
  "0", :floor       => "at least 0 and less than 0.1"
  "-0.3", :half_up  => "more than -0.35 and at most -0.25"
  "0.3", :half_down => "more than 0.25 and at most 0.35"
  "0.3", :half_even => "more than 0.25 and less than 0.35"
  "0.4", :half_even => "at least 0.35 and at most 0.45"
}

test "the factors of a total are just the allowed values that round to it" {
  cents = rounding("1/2", each(Round.all))
  (total, rest) = (exact("{each(-3..=3)}/2"), exact(each("1", "-1/2", "3", "-5/4")))
  allowed =
    Allowed("x", minimum: Number(-2), maximum: exact("3/2"), step: exact(each("1/4", "1/3")))

  values = List.filled_by(61, i => exact("{i - 30}/12"))
  fitting = values.filter(x => {
    x.compare(Number(-2)) >= 0
      and x.compare(exact("3/2")) <= 0
      and x.is_multiple_of(allowed.step else panic("it has one"))
      and cents.apply(x.mul(rest)) == total
  })

  expect cents.factors(total, rest, allowed) == fitting.first().map(lowest => Range {
    low: End { value: lowest, fits: true },
    high: End { value: fitting[fitting.size - 1], fits: true },
  })
}

test "a minimum or a maximum can leave one factor, or none, even with no step" {
  whole = rounding("1", :half_up)
  (up_to, from) = (Allowed("x", maximum: exact("1.5")), Allowed("x", minimum: exact("2.5")))
  expect whole.factors(Number(2), Number(1), up_to)?.only_value() == exact("1.5")
  expect whole.factors(Number(2), Number(1), from) is none
}
