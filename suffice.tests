// Records of exact sums, products and lookups. Each further feature has its own file:
// allowed.tests, rounded_products.tests, fallback.tests for defaults, and addition.tests for the
// search.

import ./helpers { given }
import ./outcomes { causes, completed, incomplete, refusal_of }
import ./samples { delivery, invoice, order, shift, shop }

// Deriving

test "any sufficient set of fields gives the same record" {
  times = each("start=9 end=17.5", "start=9 hours=8.5", "end=17.5 hours=8.5", "end=17.5 rest=1")
  whole = completed(shift(), "{times} worked=7.5")
  expect whole.values == given("start=9 end=17.5 hours=8.5 worked=7.5 rest=1")
}

test "each derivation comes after those of its inputs" {
  whole = completed(shift(), "start=9 worked=7 rest=1")
  expect whole.derivations.map(step => "{step}")
    == ["hours is 8, by hours = worked + rest", "end is 17, by end = start + hours"]
  expect whole.derivations.map(step => step.inputs) == [["worked", "rest"], ["start", "hours"]]
  expect whole.number("end") == Number(17) and whole.text("end") is none
}

test "a field's sources are only the supplied fields that it rests on" {
  whole = completed(shift(), "rest=1 start=9 worked=7")
  expect whole.sources(["end"]) == ["rest", "start", "worked"]
  expect whole.sources(["hours"]) == ["rest", "worked"] and whole.sources(["start"]) == ["start"]
}

test "an incomplete record has what could be derived" {
  rest = incomplete(shift(), "start=9 end=17")
  expect rest.known.values == given("start=9 end=17 hours=8")
  expect rest.undetermined == ["worked", "rest"]
}

test "relations aren't solved together" {
  pair = Schema([Relation.sum("both", ["a", "b"]), Relation.sum("a", ["b", "gap"])])
  expect incomplete(pair, "both=10 gap=2").undetermined == ["a", "b"]
}

test "nothing has to be supplied if nothing is needed" {
  expect completed(Schema([]), "").values.is_empty()
  expect completed(Schema([Relation.sum("fee", [], plus: Number(5))]), "").values == given("fee=5")
}

test "a quotient isn't rounded, and a rounded one doesn't agree" {
  whole = completed(order(), "total=14 shipping=4 quantity=3")
  expect whole.values == given("total=14 shipping=4 quantity=3 subtotal=10 price=10/3")
  expect refusal_of(order(), "total=14 shipping=4 quantity=3 price=3.33").text()
    == "total is 14 (from total), but total = subtotal + shipping gives 13.99 (from shipping, quantity, price)"
}

test "a square runs forward only" {
  square = Schema([Relation.product("area", ["side", "side"])])
  expect completed(square, "side=-3").number("area") == Number(9)
  expect incomplete(square, "area=9").undetermined == ["side"]
  expect complete(square, given("area=9 side=2")) fails :disagreement(_)
}

test "a lookup runs forward, and backward if it's one-to-one" {
  whole = given("item=bolt price=0.25 quantity=8 subtotal=2 zone=north shipping=9 total=11")
  expect completed(shop(), "item=bolt quantity=8 zone=north").values == whole
  expect completed(shop(), "total=11 quantity=8 zone=north").values == whole
  expect completed(shop(), "price=1/10 quantity=1 zone=city").text("item") == "nut"
}

// Obstacles

test "a division by zero leaves the field undetermined" {
  rest = incomplete(order(), "quantity=0 shipping=4 total={each(4, 9)}")
  expect rest.undetermined == ["price"]
  expect rest.obstacles.map(found => "{found}")
    == ["subtotal = price * quantity can't give price, as that would divide by zero"]
}

test "another relation can give a field that a zero hides" {
  rules = Schema(order().relations + [Relation.sum("list", ["price", "discount"])])
  expect completed(rules, "quantity=0 total=4 shipping=4 list=7 discount=2").number("price")
    == Number(5)
  expect complete(rules, given("quantity=0 subtotal=1 list=7 discount=2")) fails :disagreement(_)
}

test "a zero gives no field while its relation lacks another" {
  expect incomplete(order(), "quantity=0 shipping=4").undetermined == ["subtotal", "price", "total"]
  square = Schema([Relation.product("area", ["side", "side"])])
  expect incomplete(square, "area=0").undetermined == ["side"]
}

test "a many-to-one lookup never runs backward" {
  rest = incomplete(shop(), "item=bolt quantity=8 shipping={each(9, 4)}")
  expect rest.undetermined == ["zone"]
  expect rest.obstacles.map(found => "{found}")
    == ["shipping = lookup(zone) can't give zone, as it's many-to-one"]
}

test "every obstacle is listed, in the order of the relations" {
  rules = Schema([Relation.product("a", ["p", "q"]), Relation.product("b", ["r", "q"])])
  expect incomplete(rules, "b=0 a=0 q=0").obstacles == [
    Obstacle { field: "p", relation: "a = p * q", cause: :division_by_zero },
    Obstacle { field: "r", relation: "b = r * q", cause: :division_by_zero },
  ]
}

test "an obstacle's cause prints as its name" {
  expect causes(Schema([order().relations[0]]), "subtotal=0 quantity=0") == ["division_by_zero"]
  expect causes(Schema([delivery().relations[2]]), "shipping=9") == ["many_to_one"]
  expect causes(invoice(), "quantity=3 rate=0.0825 tax=4.95") == ["rounding"]
}

// Disagreements, and rows that a lookup doesn't have

test "extra fields that agree are accepted" {
  whole = completed(shift(), "start=9 end=17 hours=8 worked=7.9 rest=0.1")
  expect whole.derivations.is_empty()
}

test "a supplied value that disagrees is refused, even in an incomplete record" {
  expect refusal_of(shift(), "start=9 end=17 hours=7") == :disagreement(Disagreement {
    field: "end",
    relation: "end = start + hours",
    held: Answer { value: Value(17), sources: ["end"] },
    computed: Answer { value: Value(16), sources: ["start", "hours"] },
  })
}

test "a disagreement over a derived field names the supplied fields behind it" {
  expect refusal_of(shift(), "start=9 end=17 worked=7 rest=2").text()
    == "hours is 8 (from start, end), but hours = worked + rest gives 9 (from worked, rest)"
}

test "of two broken relations, the refusal is about the one that was declared first" {
  supplied = "worked=5 rest=1 hours=7 start=9 end=17"
  expect refusal_of(shift(), supplied).text()
    == "end is 17 (from end), but end = start + hours gives 16 (from hours, start)"
  expect refusal_of(Schema(shift().relations.reversed()), supplied).text()
    == "hours is 7 (from hours), but hours = worked + rest gives 6 (from worked, rest)"
}

test "the smallest difference is a disagreement" {
  supplied = given("start=9 hours=8 end=17.000000000000000000000000000001")
  expect complete(shift(), supplied) fails :disagreement(_)
}

test "relations that contradict each other need no supplied field to disagree" {
  rules = Schema([Relation.sum("fee", [], plus: Number(5)), Relation.sum("fee", [])])
  expect refusal_of(rules, "").text() == "fee is 5, but fee = 0 gives 0"
}

test "a lookup checks a value that's reached another way" {
  expect refusal_of(shop(), "zone=city total=11 subtotal=2 shipping=9").text()
    == "shipping is 9 (from shipping), but shipping = lookup(zone) gives 4 (from zone)"
}

test "a key or a value that a lookup doesn't have is refused" {
  expect refusal_of(shop(), "zone=North {each("", "shipping=9")}").text()
    == `zone is "North" (from zone), but shipping = lookup(zone) has no such row`
  expect refusal_of(shop(), "total=7 subtotal=2").text()
    == "shipping is 5 (from total, subtotal), but shipping = lookup(zone) has no such row"
}

// Fields and their kinds

test "a field holds either numbers or text" {
  names = Relation.lookup("id", "price", [(1, "one")])
  expect Schema(order().relations + [names]) fails :mixed_kinds("price")
  expect Schema([names] + order().relations) fails :mixed_kinds("price")
  expect complete(shop(), given("zone=1")) fails :wrong_kind("zone", :text)
}

test "a field has to be in the schema, and of the right kind" {
  expect complete(shift(), given("strat=9")) fails :unknown_field("strat")
  expect complete(shift(), given("start=nine")) fails :wrong_kind("start", :number)
  expect complete(shift(), given("end=17 strat=9")) fails :unknown_field("strat")
  expect complete(shift(), given("end=17 start=nine")) fails :wrong_kind("start", :number)
}

test "a field's name has to match exactly" {
  name = each("Start", "start ", " start")
  expect complete(shift(), Map.of_pairs([(name, Value(9))])) fails :unknown_field(_)
  expect read_fields(shift(), [(name, "9")]) fails :unknown_field(_)
}

test "a refusal of a field says which, and why" {
  expect Refusal.unknown_field("a").text() == "there's no field called a"
  expect Refusal.wrong_kind("a", :number).text() == "a has to be a number"
  expect Refusal.wrong_kind("a", :text).text() == "a has to be text"
  expect Refusal.supplied_twice("a").text() == "a was supplied twice"
  expect Refusal.unreadable_number("a", 3).text() == "a has to be a number of at most 3 digits"
}

// Reading fields from text

test "text is read as the kind that its field holds" {
  expect read_fields(shop(), [("item", "007"), ("quantity", "007")])
    == Map.of_pairs([("item", Value("007")), ("quantity", Value(7))])
}

test "text is read as it was written, and fields stay in their order" {
  values = read_fields(shop(), [("zone", " North "), ("total", "1"), ("item", "")])
  expect values.keys() == ["zone", "total", "item"]
  expect values.values() == [Value(" North "), Value(1), Value("")]
}

test "reading never drops or replaces a value" {
  expect read_fields(shop(), [("total", "1"), ("total", "2")]) fails :supplied_twice("total")
  expect read_fields(shop(), [("zone", "city"), ("zone", "north")]) fails :supplied_twice("zone")
  expect read_fields(shop(), [("totl", "1")]) fails :unknown_field("totl")
  expect read_fields(shop(), [("total", each("", "ten"))]) fails :unreadable_number("total", 5000)
  expect read_fields(shop(), [("total", "1,000")]) fails :unreadable_number("total", 5000)
  expect read_fields(shop(), [("total", "1e3")], max_digits: 3) fails :unreadable_number("total", 3)
}
