// Supplies every part of an invoice, with and without defaults. Each field whose true value would
// finish it has to be offered.

import random
import ./outcomes { completed }
import ./samples { invoice, with_defaults }
import ./search
import ./suffice { Schema, Values, complete }

const invoice_defaults: List<Text> = [
  "rate=0.0825",
  "quantity=1",
  "rate=0.0825 quantity=1",
  "quantity=1 rate=0.0825",
]

// Supplies each of the 64 subsets of a complete invoice's fields.
fn check_every_part(rules: Schema, enough: Str) {
  whole = completed(invoice(), enough).values
  for subset in 0..64 {
    var supplied = Values()
    for i, field in whole.keys() {
      if (subset >> i) % 2 == 1 { supplied[field] = whole[field] }
    }

    check_part(rules, supplied, whole)
  }
}

fn check_part(rules: Schema, supplied: Values, whole: Values) {
  outcome = complete(rules, supplied)
  known = outcome.record()
  if known.defaulted.all(field => known.values[field] == whole[field]) {
    expect known.values.all((field, value) => whole[field] == value)
  }

  :incomplete(rest) = outcome else return
  for field in whole.keys().filter(field => not supplied.has(field)) {
    example = rest.additions.first_where(offer => offer.field == field)?.example
    tried = search.with_value(supplied, field, example else whole[field])
    expect (complete(rules, tried, :at_most(0)) is :complete(_)) == (example is not none)
  }
}

test "any part of an invoice at the edges of the usual is offered each field that would finish it" {
  enough =
    "price={each("0.01", "10000")} quantity={each(1, 1000)} rate={each("0.01", "0.0825", "0.3")}"
  check_every_part(invoice(), enough)
  for defaults in invoice_defaults { check_every_part(with_defaults(invoice(), defaults), enough) }
}

test "any part of a drawn invoice is offered each field that would finish it" (seed: u64) {
  var rng = random.new(seed)
  cents = 1 + (rng.below(1_000_000) >> (rng.below(2) * rng.below(20)))
  quantity = 1 + (rng.below(1000) >> (rng.below(2) * rng.below(10)))
  parts = [100, 10_000, 700_000_000][rng.below(3)]
  rate = "{parts / 100 + rng.below(parts / 100 * 29 + 1)}/{parts}"
  drawn = "quantity={quantity} rate={rate}"
  check_every_part(invoice(), "price={cents}/100 {drawn}")

  // A default seldom fits unless it's the true value.
  rest = [drawn, "quantity=1 rate={rate}", "quantity={quantity} rate=0.0825"][rng.below(3)]
  defaults = invoice_defaults[rng.below(invoice_defaults.size)]
  check_every_part(with_defaults(invoice(), defaults), "price={cents}/100 {rest}")
}
