// Records that have a rounded product. rounding.tests has the arithmetic behind them.

import ./helpers { exact, given }
import ./outcomes { completed, hidden, incomplete, refusal_of }
import ./samples { floored_product, invoice, markup, packing, till }
import ./suffice { Allowed, NoFit, Number, Obstacle, Relation, Schema, Value, complete }

// From the factors to the total

test "an invoice's tax is rounded, and a supplied one has to match it exactly" {
  supplied = "price=19.99 quantity=3 rate=0.0825"
  expect completed(invoice(), "{supplied} {each("", "gross=64.92")}").values
    == given("{supplied} net=59.97 tax=4.95 gross=64.92")
  expect completed(invoice(), supplied).derivations[1].text()
    == "tax is 4.95, by tax = round(net * rate, 0.01, half_up)"
  expect refusal_of(invoice(), "{supplied} tax=4.94").text()
    == "tax is 4.94 (from tax), but tax = round(net * rate, 0.01, half_up) gives 4.95 (from price, quantity, rate)"
}

test "a tie is rounded in the way that was declared" {
  expect completed(till(:half_up), "due=-1.025").number("cash") == exact("-1.05")
  expect completed(till(:half_even), "due=-1.025").number("cash") == Number(-1)
  expect hidden(till(:half_up), "cash=0") == "due is more than -0.025 and less than 0.025"
  expect hidden(till(:half_even), "cash=0") == "due is at least -0.025 and at most 0.025"
}

test "a rounded square runs forward only" {
  square = Schema([Relation.rounded_product("area", ["side", "side"], Number(1), :floor)])
  expect completed(square, "side=1.5").number("area") == Number(2)
  expect incomplete(square, "area=0.5").obstacles.is_empty()
}

// From the total to a factor

test "a rounded product's factor is derived if it's the only allowed value that fits" {
  in_cents = markup([Allowed("net", step: exact("0.01"))])
  expect completed(in_cents, "gross=11.99").number("net") == exact("9.99")
  expect completed(in_cents, "gross=-11.99").number("net") == exact("-9.99")
  expect complete(in_cents, given("gross=12.03")) fails :no_fit(_)
  expect hidden(markup([]), "gross=11.99") == "net is at least 9.9875 and less than 2399/240"
}

test "a minimum or a maximum can leave just one factor" {
  expect completed(packing(none), "items=25").number("boxes") == Number(3)
  expect hidden(packing(none), "boxes=3") == "items is at least 25 and at most 36"
  expect completed(packing(none), "boxes=0").number("items") == Number(0)
  expect completed(packing(Number(25)), "boxes=3").number("items") == Number(25)
}

test "a rounded product's factor stays undetermined if several values fit" {
  rest = incomplete(invoice(), "price=19.99 quantity=3 tax=4.95")
  expect rest.known.values == given("price=19.99 quantity=3 tax=4.95 net=59.97 gross=64.92")
  expect rest.undetermined == ["rate"]
  expect rest.obstacles.map(found => "{found}") == [
    "tax = round(net * rate, 0.01, half_up) can't give rate, as several values fit: at least 989/11994 and less than 991/11994",
  ]
}

test "with a step, an obstacle has the lowest and highest values that fit, however far apart" {
  expect hidden(invoice(), "quantity=3 rate=0.0825 tax=4.95")
    == "net is at least 59.94 and at most 60.06"
  expect hidden(invoice(), "quantity=3 rate=1e-30 tax=4.95")
    == "net is at least {exact("4.945e30")} and at most {exact("4.955e30").sub(exact("0.01"))}"
}

test "a negative factor turns the range of the other around" {
  supplied = "total=3 b=-2"
  expect hidden(floored_product([]), supplied) == "a is more than -2 and at most -1.5"

  in_halves = floored_product([Allowed("a", step: exact("0.5"))])
  expect completed(in_halves, supplied).number("a") == exact("-1.5")
  expect refusal_of(floored_product([Allowed("a", step: Number(1))]), supplied).text()
    == "no a fits total = round(a * b, 1, floor) with a total of 3 (from total, b)"
}

test "another relation can give a factor that rounding hides, and then it's checked" {
  supplied = "quantity=3 rate=0.0825 tax=4.95"
  expect completed(invoice(), "{supplied} gross=64.92").number("price") == exact("19.99")
  expect complete(invoice(), given("{supplied} gross=94.95")) fails :disagreement(_)
  expect complete(invoice(), given("rate=0.0825 net=60 price=20 tax=4.951")) fails :not_allowed(_)
}

test "a rounded product doesn't divide by zero, whatever its total" {
  expect incomplete(invoice(), "quantity=3 rate=0 tax={each(0, 5)}").obstacles == [
    Obstacle {
      field: "net",
      relation: "tax = round(net * rate, 0.01, half_up)",
      cause: :division_by_zero,
    },
  ]
}

test "a rounded product is broken if no allowed factor fits" {
  refusal = refusal_of(invoice(), "price=10 quantity=1 tax=10.01")
  expect refusal == :no_fit(NoFit {
    field: "rate",
    relation: "tax = round(net * rate, 0.01, half_up)",
    total: Value(exact("10.01")),
    sources: ["price", "quantity", "tax"],
  })

  expect refusal.text()
    == "no rate fits tax = round(net * rate, 0.01, half_up) with a total of 10.01 (from price, quantity, tax)"
}

test "no factor fits a rounded total that isn't a multiple of its unit" {
  expect complete(markup([]), given("gross=11.995")) fails :no_fit(_)
}
