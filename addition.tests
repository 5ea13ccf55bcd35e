// The fields that an incomplete record is offered. override.tests has records that took defaults.

import ./helpers { exact, given }
import ./outcomes { additions, incomplete }
import ./samples { delivery, hire, invoice, markup, order, packing, shop }
import ./suffice { Allowed, Number, Relation, complete }

// With exact relations

test "an addition has to finish the whole record" {
  expect additions(order(), "quantity=3 shipping=4") == "subtotal=1 price=1 total=1"
  expect additions(order(), "subtotal=6 shipping=4") == "price=1 quantity=1"
  expect additions(order(), "quantity=3") == ""
}

test "an addition isn't offered if it would run into a division by zero" {
  expect additions(order(), "quantity=0 shipping=4") == "price=1"
  expect additions(order(), "quantity=0 subtotal=5 shipping=4") == ""
}

test "an addition isn't offered if it would run a many-to-one lookup backward" {
  expect additions(shop(), "item=bolt quantity=8") == "zone=city"
}

test "an addition has to fit a lookup's rows" {
  expect additions(shop(), "zone=city total=6") == "price=0.25 quantity=8 item=bolt"
  expect additions(shop(), "zone=city total=4") == "price=0.25 quantity=1 item=bolt"
  only_free = Schema(order().relations + [Relation.lookup("item", "price", [("flyer", 0)])])
  expect additions(only_free, "subtotal=0 shipping=4") == "quantity=1"
}

test "an addition isn't offered if a divisor would cancel to zero" {
  rules = Schema([
    Relation.sum("end", ["start", "gap"]),
    Relation.sum("end", ["start", "hours"]),
    Relation.product("pay", ["rate", "hours"]),
  ])

  expect additions(rules, "gap=0 pay=0") == ""
  expect additions(rules, "gap=2 pay=0") == "end=1 start=1"
}

test "an addition in a cycle is offered only if some value agrees" {
  field = Schema([
    Relation.sum("half_fence", ["width", "length"]),
    Relation.product("area", ["width", "length"]),
  ])

  expect additions(field, "half_fence=7 area=12") == "width=4 length=4"
  expect additions(field, "half_fence=7 area=11") == ""
}

test "an addition is offered even if the only value that works makes a divisor zero" {
  rules = Schema([
    Relation.product("zero", ["a", "b"]),
    Relation.product("b_squared", ["b", "b"]),
    Relation.sum("a", ["b_squared"], plus: Number(1)),
  ])

  expect additions(rules, "zero=0") == "a=1 b=0 b_squared=0"
}

test "an addition is found through a constant that isn't whole" {
  gross = Relation.sum("gross", ["net", "tax"])
  share = Relation.product("tax", ["net"], times: exact("0.2"))
  expect additions(Schema([share, gross]), "gross=120") == "tax=20 net=100"

  markup = Relation.sum("net", ["tax"], plus: exact("80.5"))
  expect additions(Schema([markup, gross]), "gross=120") == "net=100.25 tax=19.75"
}

test "an addition is found past a lookup whose key doesn't depend on it" {
  rules = Schema([
    Relation.sum("end", ["start", "gap"]),
    Relation.sum("end", ["start", "hours"]),
    Relation.lookup("hours", "rate", [(2, 5)]),
    Relation.product("pay", ["start", "rate", "rate"]),
  ])

  expect additions(rules, "gap=2 pay=75") == "end=5 start=3 hours=2 rate=5"
}

test "an example avoids every divisor's zero" {
  rules = Schema([
    Relation.sum("x", ["u"], plus: Number(1)),
    Relation.sum("x", ["v"], plus: Number(2)),
    Relation.product("zero", ["u", "p"]),
    Relation.product("zero", ["v", "q"]),
  ])

  expect additions(rules, "zero=0") == "x=3 u=2 v=1 p=1 q=1"
}

test "an example is found even if every small value makes a divisor zero" {
  gaps = List.filled_by(9, i => Relation.sum("x", ["gap{i}"], plus: Number(i + 1)))
  shares = List.filled_by(9, i => Relation.product("one", ["gap{i}", "share{i}"]))
  expect additions(Schema(gaps + shares), "one=1").starts_with("x=10 ")
}

// Unless x is 0, the division makes y equal to x, and the sums make it x + 5.
test "an addition is offered even if only a divisor's zero gets it past a lookup" {
  rules = Schema([
    Relation.product("square", ["x", "x"]),
    Relation.product("square", ["x", "y"]),
    Relation.sum("a", ["x"], plus: Number(1)),
    Relation.sum("b", ["a"], plus: Number(1)),
    Relation.sum("y", ["b"], plus: Number(3)),
    Relation.lookup("y", "name", [(5, "five")]),
  ])

  expect additions(rules, "") == "x=0 y=5 a=1 b=2 name=five"
}

// With rounding or allowed values

test "an addition's only value has to be allowed" {
  sides = [Relation.sum("half", ["width", "length"]), Relation.product("area", ["width", "length"])]
  expect additions(Schema(sides, [Allowed("width", maximum: Number(3))]), "half=7 area=12")
    == "width=3 length=4"

  rest = incomplete(Schema(sides, [Allowed("width", maximum: Number(2))]), "half=7 area=12")
  expect rest.additions.is_empty() and rest.undecided.is_empty()
}

test "an addition is found through a cycle that has a rounded product" {
  expect additions(invoice(), "quantity=3 rate=0.0825 gross=64.92")
    == "net=59.97 price=19.99 tax=4.95"
  expect additions(invoice(), "quantity=3 rate=0.0825 gross=64.93") == ""
}

test "an addition is found within a range that rounding leaves, however far out it is" {
  expect additions(invoice(), "price=19.99 quantity=3 tax=4.95") == "rate=9/109"
  expect additions(invoice(), "quantity=3 rate=1e-30 tax=4.95").words().count() == 3
}

test "a field is ruled out if rounding would always hide another" {
  expect additions(invoice(), "price=19.99 quantity=3") == "rate=1"
  expect additions(invoice(), "quantity=3 rate=0.0825") == "net=3 price=1"
  expect additions(invoice(), "quantity=3 tax=4.95") == "rate=1"
  expect additions(markup([]), "") == "net=1"
}

test "an example keeps every field within what it allows" {
  expect additions(hire(), "start=17") == "end=20 hours=1"
  expect additions(hire(), "start=23.5") == "end=24 hours=0.5"
  expect additions(hire(), "start=23.75") == ""
}

test "an addition is found past a lookup of a rounded total" {
  fees = Relation.lookup("boxes", "fee", [(40, 9), (70, 9), (90, 12)])
  rules = Schema(packing(none).relations + [fees], [Allowed("items", step: Number(1))])
  expect additions(rules, "fee=9") == "items=840"
}

test "an addition is found where only one fraction closes a cycle" {
  rules = Schema([
    Relation.product("discount", ["list"], times: exact("0.1")),
    Relation.sum("list", ["net", "discount"]),
    Relation.rounded_product("tax", ["net"], exact("0.01"), :half_up, times: exact("0.0825")),
    Relation.sum("gross", ["net", "tax"]),
  ])

  expect additions(rules, "gross=64.92") == "discount=1999/300 list=1999/30"
}

// Undecided fields, and the work limit

test "an ordinary search leaves nothing undecided" {
  rest = incomplete(delivery(), "quantity=4 total=19")
  expect rest.additions.map(offer => offer.field) == ["zone"] and rest.undecided.is_empty()
}

test "at a limit of zero, every undetermined field is undecided" {
  expect complete(delivery(), given("quantity=4 total=19"), :at_most(0)) is :incomplete(rest)
    and rest.additions.is_empty()
    and rest.undetermined == ["subtotal", "price", "shipping", "zone"]
    and rest.undecided == rest.undetermined
}

test "at a limit of zero, a record is still completed or refused" {
  supplied = "quantity=4 total=19 zone=north"
  expect complete(delivery(), given(supplied), :at_most(0)) is :complete(whole)
    and whole.number("price") == exact("2.5")

  _ = complete(delivery(), given("{supplied} price=3"), :at_most(0)) catch e {
    expect "{e}"
      == "total is 19 (from total), but total = subtotal + shipping gives 21 (from quantity, zone, price)"
    return
  }

  panic("a price of 3 was accepted")
}

test "a field is left undecided if the search can't tell, even with no limit" {
  whole = ["a", "b"].map(field => Allowed(field, minimum: Number(2), step: Number(1)))
  factors = Schema([Relation.product("area", ["a", "b"])], whole)
  expect additions(factors, "area=91") == "a=7 b=7"
  expect additions(factors, "area=97") == ""

  // This is 1,000,000,007 times 998,244,353.
  expect complete(factors, given("area=998244359987710471"), :unlimited) is :incomplete(rest)
    and rest.undecided == ["a", "b"]
}
