// Runs long loans, each with its rate or its payment left out.

import suffice { Incomplete, Number, Relation, Schema, WorkLimit }
import ./support/harness {
  Mismatch, check, check_offered_or_undecided, expect_incomplete, promised_time, run_within,
}

// `term` is the rate or the payment, with its value. Interest is rounded to `unit`, if there's one.
data Loan { periods: Size, first: Text, term: (Text, Text), last: Text, unit: Number? = none }

fn schema_of(loan: Loan) -> Schema {
  var relations = List<Relation>()
  for i in 0..loan.periods {
    relations.push(
      if loan.unit is some(unit) {
        Relation.rounded_product("interest{i}", ["balance{i}", "rate"], unit, :half_up)
      } else {
        Relation.product("interest{i}", ["balance{i}", "rate"])
      }
    )
    relations.push(Relation.sum("owed{i}", ["balance{i}", "interest{i}"]))
    relations.push(Relation.sum("owed{i}", ["balance{i + 1}", "payment"]))
  }

  Schema(relations)
}

fn search(loan: Loan, work_limit: WorkLimit, cpu_limit: Duration) -> Incomplete {
  rules = schema_of(loan)
  last = "balance{loan.periods}"
  pairs: List<(Str, Str)> = [
    ("balance0", loan.first),
    (loan.term.0, loan.term.1),
    (last, loan.last),
  ]
  supplied = suffice.read_fields(rules, pairs)

  name = "{loan.periods} periods from {loan.first} with {loan.term}"
  outcome = run_within(cpu_limit, name, () => suffice.complete(rules, supplied, work_limit))
  expect_incomplete(outcome)
}

fn search_by_default(loan: Loan) -> Incomplete {
  search(loan, :at_most(suffice.default_work_limit), promised_time)
}

fn check_all_additions(loan: Loan, expected: Str) {
  // This is far more than any of them takes, so that a slow machine passes and a slow method
  // doesn't.
  rest = search(loan, :unlimited, 60s)
  offered = rest.additions.map(addition => "{addition.field}={addition.example}").join(" ")
  check(offered == expected, "the additions were: {offered}")
  check(rest.undecided.is_empty(), "some fields are undecided")
}

fn check_with_no_limit() {
  // The payment was rounded to a cent, so no fraction is the exact rate.
  for periods in [Size(120), 360] {
    check_all_additions(
      Loan { periods, first: "200000", term: ("payment", "1199.10"), last: "0" },
      "",
    )
  }

  check_all_additions(
    Loan { periods: 120, first: "12000", term: ("payment", "100"), last: "0" },
    "interest0=0 rate=0 owed0=12000 balance1=11900 owed118=200 balance119=100 interest119=0",
  )

  // The last example comes from a rate of -2, which also fits an even number of periods.
  check_all_additions(
    Loan { periods: 120, first: "200000", term: ("payment", "1000"), last: "200000" },
    "interest0=1000 rate=0.005 owed0=201000 balance1=200000 owed118=201000 balance119=200000 "
      + "interest119=402000",
  )
}

fn check_long_numbers(periods: Size, exponent: Int, undetermined: Size) {
  rest = search_by_default(Loan {
    periods,
    first: "1e{exponent}",
    term: ("payment", "1e-{exponent}"),
    last: "0",
  })

  check(rest.undetermined.size == undetermined, "{rest.undetermined.size} fields are undetermined")
  check(rest.additions.is_empty(), "a field was offered")
}

fn check_interest_only() {
  rest = search_by_default(Loan {
    periods: 360,
    first: "200000",
    term: ("payment", "1000"),
    last: "200000",
  })

  check_offered_or_undecided(rest, "rate")
}

fn check_missing_payment() {
  rest =
    search_by_default(Loan { periods: 360, first: "200000", term: ("rate", "0.005"), last: "0" })
  payment = rest.additions.first_where(addition => addition.field == "payment")?.example.as_number()
    else fail Mismatch { message: "the payment wasn't offered" }
  rounded = payment.round(2, :half_even)
  check(Number.read("1199.10") == rounded, "the payment was about {rounded}")
}

fn check_rounded_interest() {
  rate: (Text, Text) = ("rate", "0.005")
  payment: (Text, Text) = ("payment", "1199.10")
  loan = Loan { periods: 360, first: "200000", term: rate, last: "1.04", unit: Number.read("0.01") }
  rules = schema_of(loan)
  outcome = suffice.complete(rules, suffice.read_fields(rules, [
    ("balance0", "200000"),
    ("rate", rate.1),
    ("payment", payment.1),
  ]))
  check(
    outcome is :complete(whole) and whole.number("balance360") == Number.read("1.04"),
    "the last balance isn't 1.04",
  )

  for (term, missing) in [(rate, "payment"), (payment, "rate")] {
    check_offered_or_undecided(search_by_default(Loan { ..loan, term }), missing)
  }

  check_all_additions(loan, "balance1=199800.9 payment=1199.1 balance359=1194.17 owed359=1200.14")
  check_all_additions(Loan { ..loan, term: payment }, "rate=0.005")
}

fn main() {
  check_with_no_limit()
  check_long_numbers(periods: 30, exponent: 4999, undetermined: 89)
  check_long_numbers(periods: 360, exponent: 30, undetermined: 1079)
  check_interest_only()
  check_missing_payment()
  check_rounded_interest()
}
