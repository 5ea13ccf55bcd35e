// The additions to a record that took defaults.

import ./helpers { exact, given }
import ./outcomes { additions, examples_in, incomplete }
import ./samples { invoice, order, usual_invoice, usual_order, with_defaults }
import ./suffice { Number, complete }

test "a blank form has its defaults, and is offered what would finish it with them" {
  rest = incomplete(usual_order(), "")
  expect rest.known.values == given("quantity=1 shipping=0")
  expect rest.undetermined == ["subtotal", "price", "total"]
  expect additions(usual_order(), "") == "subtotal=1 price=1 total=1"
  expect complete(usual_order(), given(""), :at_most(0)) is :incomplete(unsearched)
    and unsearched.known == rest.known
    and unsearched.undecided == rest.undetermined
}

test "defaults leave nothing undecided on an ordinary form" {
  expect additions(usual_invoice(), "") == ""
  expect additions(usual_invoice(), "quantity=3") == "net=3 price=1"
  expect additions(usual_order(), "quantity=0 total=0") == "price=1"
}

test "a field that took its default is offered if another value would finish the record" {
  rules = with_defaults(order(), "quantity=0 shipping=0")
  expect incomplete(rules, "subtotal=0").undetermined == ["price"]
  expect additions(rules, "subtotal=0") == "price=1 quantity=1"
  expect additions(usual_invoice(), "quantity=3 tax=4.95") == "net=60 price=20 gross=64.89 rate=1"
}

test "at a limit of zero, a field that might override its default is undecided" {
  expect complete(usual_invoice(), given("quantity=3 tax=4.95"), :at_most(0)) is :incomplete(rest)
    and rest.undecided == ["net", "price", "gross", "rate"]
}

test "a field that was derived from a default is offered if it would override that default" {
  packs = Relation.product("quantity", ["packs"], times: Number(6))
  rules = with_defaults(Schema(order().relations + [packs]), "packs=0 shipping=0")
  expect additions(rules, "subtotal=0") == "price=1 quantity=1 packs=1"
}

test "a rate is offered if overriding its default would let the default quantity fit" {
  rules = with_defaults(invoice(), "rate=0.0825 quantity=1")
  rest = incomplete(rules, each("price=100 gross=120", "price=100 tax=20"))
  expect rest.known.defaulted == ["rate"] and rest.known.derivations == []

  rate = examples_in(rest)["rate"].as_number() else panic("a rate is a number")
  expect rate.compare(exact("0.19995")) >= 0 and rate.compare(exact("0.20005")) < 0
}

test "a field is offered if overriding the default quantity would let the default rate fit" {
  rest = incomplete(with_defaults(invoice(), "quantity=1 rate=0.0825"), "price=2.5 tax=2.48")
  expect rest.known.defaulted == ["quantity"] and examples_in(rest).has("rate")
  for field, value in given("quantity=12 net=30 gross=32.48") {
    expect examples_in(rest).get(field) == value
  }
}
