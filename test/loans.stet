// Runs the loans whose times README.md gives, each with its rate left out.

import suffice { Relation, Schema }

// This is far more than any of them takes, so that a slow machine passes and a slow method doesn't.
const time_limit = 60s

data Loan { periods: Size, first: Text, payment: Text, last: Text }
data Mismatch { message: Text }

fn schema_of(loan: Loan) -> Schema {
  var relations = List<Relation>()
  for i in 0..loan.periods {
    relations.push(Relation.product("interest{i}", ["balance{i}", "rate"]))
    relations.push(Relation.sum("owed{i}", ["balance{i}", "interest{i}"]))
    relations.push(Relation.sum("owed{i}", ["balance{i + 1}", "payment"]))
  }

  Schema(relations)
}

fn check_additions(loan: Loan, expected: Str) {
  rules = schema_of(loan)
  last = "balance{loan.periods}"
  pairs: List<(Str, Str)> = [("balance0", loan.first), ("payment", loan.payment), (last, loan.last)]

  start = Clock.monotonic()
  outcome = suffice.complete(rules, suffice.read_fields(rules, pairs), :unlimited)
  taken = Clock.monotonic() - start
  Console.print("{loan} took {taken}")

  :incomplete(rest) = outcome else fail Mismatch { message: "it was completed with no rate" }
  offered = rest.additions.map(addition => "{addition.field}={addition.example}").join(" ")
  if offered != expected { fail Mismatch { message: "the additions were: {offered}" } }
  if not rest.undecided.is_empty() { fail Mismatch { message: "some fields are undecided" } }
  if taken > time_limit { fail Mismatch { message: "it took too long" } }
}

fn main() {
  // The payment was rounded to a cent, so no fraction is the exact rate.
  for periods in [Size(120), 360] {
    check_additions(Loan { periods, first: "200000", payment: "1199.10", last: "0" }, "")
  }

  check_additions(
    Loan { periods: 120, first: "12000", payment: "100", last: "0" },
    "interest0=0 rate=0 owed0=12000 balance1=11900 owed118=200 balance119=100 interest119=0",
  )

  // The last example comes from a rate of -2, which also fits an even number of periods.
  check_additions(
    Loan { periods: 120, first: "200000", payment: "1000", last: "200000" },
    "interest0=1000 rate=0.005 owed0=201000 balance1=200000 owed118=201000 balance119=200000 "
      + "interest119=402000",
  )
}
