// Which defaults a record takes. override.tests has what they mean for additions.

import ./helpers { exact, given }
import ./outcomes {
  additions, completed, examples_in, hidden, incomplete, left_as_supplied, refusal_of,
}
import ./samples {
  delivery, flat_box, free_order, invoice, order, till, usual_delivery, usual_invoice, usual_order,
  with_defaults,
}
import ./suffice { Allowed, Default, Number, Relation, complete }

// Declaring a default

test "a default is declared once, for a field of the schema, and is of its kind" {
  twice = [Default("quantity", 1), Default("shipping", 0), Default("quantity", 1)]
  expect Schema(order().relations, defaults: twice) fails :default_declared_twice("quantity")
  expect with_defaults(order(), "quantity=1 discount=0") fails :default_for_unknown_field(
    "discount"
  )
  expect with_defaults(order(), "price=free") fails :default_of_wrong_kind("price", :number)
  expect with_defaults(delivery(), "zone=4") fails :default_of_wrong_kind("zone", :text)
}

test "a default has to be allowed" {
  expect with_defaults(invoice(), "quantity=0") fails :default_not_allowed("quantity", :minimum(_))
  expect with_defaults(invoice(), "price=0.005") fails :default_not_allowed("price", :step(_))
  expect with_defaults(invoice(), "quantity=1 price=0.01 rate=1") succeeds
}

test "a default has to be in a row of each lookup that names its field" {
  expect with_defaults(delivery(), "quantity=1 zone=west") fails :default_in_no_row("zone")
  expect with_defaults(delivery(), "shipping=0") fails :default_in_no_row("shipping")

  timed = Schema(delivery().relations + [Relation.lookup("zone", "days", [("north", 2)])])
  expect with_defaults(timed, "zone=city") fails :default_in_no_row("zone")
  expect with_defaults(timed, "zone=north shipping=4") succeeds
}

// Taking a default

test "a field that's left out takes its default, and is neither derived nor a source" {
  whole = completed(usual_order(), "price=2.5")
  expect whole.values == given("price=2.5 quantity=1 shipping=0 subtotal=2.5 total=2.5")
  expect whole.derivations.map(step => step.field) == ["subtotal", "total"]
  expect whole.sources(["total"]) == ["price"] and whole.sources(["quantity"]) == []
}

test "the fields that took their defaults are in the order of the declarations" {
  expect completed(usual_order(), "price=2.5").defaulted == ["quantity", "shipping"]
  expect completed(with_defaults(order(), "shipping=0 quantity=1"), "price=2.5").defaulted
    == ["shipping", "quantity"]
}

test "a supplied field never takes its default, even if it's zero or equals it" {
  none_sold = completed(usual_order(), "price=2.5 quantity=0")
  expect none_sold.number("total") == Number(0) and none_sold.defaulted == ["shipping"]

  shipped = completed(usual_order(), "price=2.5 quantity=1 shipping=9")
  expect shipped.number("total") == exact("11.5") and shipped.defaulted == []
  expect refusal_of(usual_order(), "price=2.5 quantity=1 shipping=9 total=12").text()
    == "total is 12 (from total), but total = subtotal + shipping gives 11.5 (from price, quantity, shipping)"
}

test "a relation runs backward from a default" {
  expect completed(usual_order(), "total=19 quantity=4").values
    == given("total=19 quantity=4 shipping=0 subtotal=19 price=4.75")
}

test "a lookup runs backward from a default" {
  rules = Schema([
    Relation.product("subtotal", ["price", "quantity"]),
    Relation.lookup("item", "price", [("bolt", exact("0.25")), ("nut", exact("0.1"))]),
  ])

  whole = completed(with_defaults(rules, "price=0.25"), "quantity=8")
  expect whole.values == given("quantity=8 price=0.25 subtotal=2 item=bolt")
  expect whole.defaulted == ["price"]
  expect whole.sources(["item"]) == [] and whole.sources(["subtotal"]) == ["quantity"]
}

test "a default can be text" {
  whole = completed(usual_delivery(), "price=2.5 quantity=4")
  expect whole.values == given("price=2.5 quantity=4 subtotal=10 zone=city shipping=4 total=14")
  expect whole.defaulted == ["zone"]
  expect completed(usual_delivery(), "price=2.5 quantity=4 zone=north").number("total")
    == Number(19)
}

test "an invoice falls back on the usual rate" {
  whole = completed(usual_invoice(), "price=19.99 quantity=3")
  expect whole.values == given("price=19.99 quantity=3 rate=0.0825 net=59.97 tax=4.95 gross=64.92")
  expect whole.defaulted == ["rate"]
  expect completed(usual_invoice(), "price=19.99 quantity=3 rate=0").number("gross")
    == exact("59.97")
}

test "a default that fits is taken where a relation can't give its field" {
  expect completed(usual_order(), "price=0 subtotal=0").defaulted == ["quantity", "shipping"]
  expect completed(usual_delivery(), "price=1 quantity=1 shipping=4").defaulted == ["zone"]
  expect completed(usual_invoice(), "price=19.99 quantity=3 tax=4.95").defaulted == ["rate"]
}

test "a rounded total takes a default that's a multiple of its unit" {
  rules = with_defaults(till(:half_up), "cash=1.05")
  expect incomplete(rules, "").known.defaulted == ["cash"]
  expect hidden(rules, "") == "due is at least 1.025 and less than 1.075"
}

test "sources are right for fields that are derived before a default is taken, and after" {
  whole = completed(usual_order(), "subtotal=12 price=3")
  expect whole.values == given("subtotal=12 price=3 quantity=4 shipping=0 total=12")
  expect whole.sources(["quantity"]) == ["subtotal", "price"]
  expect whole.sources(["total"]) == ["subtotal"]
}

test "a record that took a default takes none when it's supplied again, and is its own source" {
  values = completed(usual_order(), "subtotal=12 price=3").values
  :complete(again) = complete(usual_order(), values) else panic("every field was supplied")
  expect again.values == values and again.derivations == [] and again.defaulted == []
  for field, _ in values { expect again.sources([field]) == [field] }
}

// Passing over a default whose field can be derived, or that doesn't fit

test "a field that the supplied ones give is derived, whatever its default" {
  quantity = each(1, 4)
  whole = completed(usual_order(), "price=3 subtotal={3 * quantity}")
  expect whole.number("quantity") == Number(quantity) and whole.defaulted == ["shipping"]
  expect whole.sources(["quantity"]) == ["price", "subtotal"]
}

test "a field that an earlier default gives is derived, whatever its own default" {
  supplied = "price=2.5 total=19"
  whole = completed(usual_order(), supplied)
  expect whole.defaulted == ["quantity"] and whole.number("shipping") == exact("16.5")

  other = completed(with_defaults(order(), "shipping=0 quantity=1"), supplied)
  expect other.defaulted == ["shipping"] and other.number("quantity") == exact("7.6")
}

test "a default that would get the record refused is passed over" {
  expect incomplete(usual_order(), "price=0 subtotal=5").undetermined == ["quantity"]
  expect additions(usual_delivery(), "price=1 shipping=9") == "zone=north"
  expect additions(usual_invoice(), "price=20 quantity=3 tax=3") == "rate=0.05"
}

test "a default that's passed over leaves nothing behind, and a later one may give its field" {
  rules = with_defaults(
    Schema(order().relations, [Allowed("shipping", minimum: Number(0))]),
    "quantity=1 shipping=0",
  )
  whole = completed(rules, "price=2.5 total=2")
  expect whole.values == given("price=2.5 total=2 shipping=0 subtotal=2 quantity=0.8")
  expect whole.defaulted == ["shipping"]
}

test "a rounded total may have a default that's off its unit, but never takes it" {
  rules = with_defaults(till(:half_up), "cash=1.02")
  expect left_as_supplied(rules, "").undetermined == ["cash", "due"]
  expect additions(rules, "") == "due=1"
}

test "a repeated factor takes its default only if that fits" {
  square = Schema([Relation.product("area", ["side", "side"])])
  whole = completed(with_defaults(square, "side=-3"), "area=9")
  expect whole.number("side") == Number(-3) and whole.defaulted == ["side"]

  too_short = with_defaults(square, "side=2")
  expect incomplete(too_short, "area=9").known.defaulted == []
  expect additions(too_short, "area=9") == "side=3"
}

test "a default isn't passed over with an earlier one that it doesn't lead back to" {
  relation = each(
    Relation.lookup("a", "b", [(2, 4), (1, 4)]),
    Relation.product("b", ["a", "a"]),
    Relation.sum("b", ["a", "capped"]),
    Relation.rounded_product("b", ["a"], Number(4), :up),
  )

  rules = Schema([Relation.sum("capped", ["a"]), relation], [Allowed("capped", maximum: Number(1))])
  expect incomplete(with_defaults(rules, "a=2 b=4"), "").known.defaulted == ["b"]
}

// Passing over a default that would make a product impossible

test "a default can't make a product impossible, however many factors are missing" {
  _ = left_as_supplied(flat_box(), "volume=24")
}

test "a factor that's derived from a default can't make a product impossible" {
  relations = [Relation.sum("end", ["start", "hours"]), Relation.product("cost", ["hours", "rate"])]
  rest = left_as_supplied(with_defaults(Schema(relations), "end=9"), "start=9 cost=10")
  expect rest.additions.map(offer => offer.field) == ["end", "hours", "rate"]
}

test "a total that's derived from a default can't make a product impossible" {
  rest = left_as_supplied(with_defaults(order(), "shipping=0"), "price=0 total=10")
  expect examples_in(rest).has("quantity")
}

test "a product's default total is passed over if its constant or an earlier default is 0" {
  waived = Schema([Relation.product("fee", ["hours", "rate"], times: Number(0))])
  _ = left_as_supplied(with_defaults(waived, "fee=5"), "")
  expect incomplete(with_defaults(order(), "price=0 subtotal=5"), "").known.defaulted == ["price"]
}

test "a default rate of 0 is passed over unless the tax is 0" {
  rules = with_defaults(invoice(), "rate=0")
  rest = incomplete(rules, "quantity=3 tax=4.95")
  expect rest.known.defaulted == [] and rest.obstacles == []
  expect rest.undetermined == ["net", "price", "rate", "gross"] and examples_in(rest).has("rate")
  expect incomplete(rules, "quantity=3 tax=0").known.defaulted == ["rate"]
}

test "later defaults get their turns after one that would make a product impossible" {
  whole = completed(free_order(), "subtotal=10")
  expect whole.values == given("subtotal=10 quantity=1 shipping=0 price=10 total=10")
  expect whole.defaulted == ["quantity", "shipping"]
  expect completed(free_order(), "subtotal=0").defaulted == ["price", "quantity", "shipping"]
}

test "a product that the supplied values make impossible isn't refused, and stops no default" {
  rest = incomplete(free_order(), "price=0 subtotal=5")
  expect rest.known.values == given("price=0 subtotal=5 shipping=0 total=5")
  expect rest.known.defaulted == ["shipping"]
  expect rest.obstacles.map(found => "{found.field}: {found.cause}")
    == ["quantity: division_by_zero"]
  expect incomplete(flat_box(), "volume=24 length=0").known.defaulted == ["height"]
}
