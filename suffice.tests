import ./helpers { exact, given }
import ./outcomes { causes, completed, hidden, incomplete, refusal_of }
import ./samples {
  delivery, floored_product, hire, invoice, markup, order, packing, shift, shop, till,
}

test "any sufficient set of fields gives the same record" {
  times = each("start=9 end=17.5", "start=9 hours=8.5", "end=17.5 hours=8.5", "end=17.5 rest=1")
  whole = completed(shift(), "{times} worked=7.5")
  expect whole.values == given("start=9 end=17.5 hours=8.5 worked=7.5 rest=1")
}

test "each derivation comes after those of its inputs" {
  whole = completed(shift(), "start=9 worked=7 rest=1")
  expect whole.derivations.map(step => "{step}")
    == ["hours is 8, by hours = worked + rest", "end is 17, by end = start + hours"]
  expect whole.derivations.map(step => step.inputs) == [["worked", "rest"], ["start", "hours"]]
  expect whole.number("end") == Number(17) and whole.text("end") is none
}

test "an incomplete record has what could be derived" {
  rest = incomplete(shift(), "start=9 end=17")
  expect rest.known.values == given("start=9 end=17 hours=8")
  expect rest.undetermined == ["worked", "rest"]
}

test "relations aren't solved together" {
  pair = Schema([Relation.sum("both", ["a", "b"]), Relation.sum("a", ["b", "gap"])])
  expect incomplete(pair, "both=10 gap=2").undetermined == ["a", "b"]
}

test "nothing has to be supplied if nothing is needed" {
  expect completed(Schema([]), "").values.is_empty()
  expect completed(Schema([Relation.sum("fee", [], plus: Number(5))]), "").values == given("fee=5")
}

test "a field has to be in the schema, and of the right kind" {
  expect complete(shift(), given("strat=9")) fails :unknown_field("strat")
  expect complete(shift(), given("start=nine")) fails :wrong_kind("start", :number)
  expect complete(shift(), given("end=17 strat=9")) fails :unknown_field("strat")
  expect complete(shift(), given("end=17 start=nine")) fails :wrong_kind("start", :number)
}

test "a field's name has to match exactly" {
  name = each("Start", "start ", " start")
  expect complete(shift(), Map.of_pairs([(name, Value(9))])) fails :unknown_field(_)
  expect read_fields(shift(), [(name, "9")]) fails :unknown_field(_)
}

test "a refusal of a field says which, and why" {
  expect Refusal.unknown_field("a").text() == "there's no field called a"
  expect Refusal.wrong_kind("a", :number).text() == "a has to be a number"
  expect Refusal.wrong_kind("a", :text).text() == "a has to be text"
  expect Refusal.supplied_twice("a").text() == "a was supplied twice"
  expect Refusal.unreadable_number("a", 3).text() == "a has to be a number of at most 3 digits"
}

test "extra fields that agree are accepted" {
  whole = completed(shift(), "start=9 end=17 hours=8 worked=7.9 rest=0.1")
  expect whole.derivations.is_empty()
}

test "a supplied value that disagrees is refused, even in an incomplete record" {
  expect refusal_of(shift(), "start=9 end=17 hours=7") == :disagreement(Disagreement {
    field: "end",
    relation: "end = start + hours",
    held: Answer { value: Value(17), sources: ["end"] },
    computed: Answer { value: Value(16), sources: ["start", "hours"] },
  })
}

test "a disagreement over a derived field names the supplied fields behind it" {
  expect refusal_of(shift(), "start=9 end=17 worked=7 rest=2").text()
    == "hours is 8 (from start, end), but hours = worked + rest gives 9 (from worked, rest)"
}

test "of two broken relations, the refusal is about the one that was declared first" {
  supplied = "worked=5 rest=1 hours=7 start=9 end=17"
  expect refusal_of(shift(), supplied).text()
    == "end is 17 (from end), but end = start + hours gives 16 (from hours, start)"
  expect refusal_of(Schema(shift().relations.reversed()), supplied).text()
    == "hours is 7 (from hours), but hours = worked + rest gives 6 (from worked, rest)"
}

test "the smallest difference is a disagreement" {
  supplied = given("start=9 hours=8 end=17.000000000000000000000000000001")
  expect complete(shift(), supplied) fails :disagreement(_)
}

test "relations that contradict each other need no supplied field to disagree" {
  rules = Schema([Relation.sum("fee", [], plus: Number(5)), Relation.sum("fee", [])])
  expect refusal_of(rules, "").text() == "fee is 5, but fee = 0 gives 0"
}

test "a field's sources are only the supplied fields that it rests on" {
  whole = completed(shift(), "rest=1 start=9 worked=7")
  expect whole.sources(["end"]) == ["rest", "start", "worked"]
  expect whole.sources(["hours"]) == ["rest", "worked"] and whole.sources(["start"]) == ["start"]
}

test "a quotient isn't rounded, and a rounded one doesn't agree" {
  whole = completed(order(), "total=14 shipping=4 quantity=3")
  expect whole.values == given("total=14 shipping=4 quantity=3 subtotal=10 price=10/3")
  expect refusal_of(order(), "total=14 shipping=4 quantity=3 price=3.33").text()
    == "total is 14 (from total), but total = subtotal + shipping gives 13.99 (from shipping, quantity, price)"
}

test "a division by zero leaves the field undetermined" {
  rest = incomplete(order(), "quantity=0 shipping=4 total={each(4, 9)}")
  expect rest.undetermined == ["price"]
  expect rest.obstacles.map(found => "{found}")
    == ["subtotal = price * quantity can't give price, as that would divide by zero"]
}

test "every obstacle is listed, in the order of the relations" {
  rules = Schema([Relation.product("a", ["p", "q"]), Relation.product("b", ["r", "q"])])
  expect incomplete(rules, "b=0 a=0 q=0").obstacles == [
    Obstacle { field: "p", relation: "a = p * q", cause: :division_by_zero },
    Obstacle { field: "r", relation: "b = r * q", cause: :division_by_zero },
  ]
}

test "another relation can give a field that a zero hides" {
  rules = Schema(order().relations + [Relation.sum("list", ["price", "discount"])])
  expect completed(rules, "quantity=0 total=4 shipping=4 list=7 discount=2").number("price")
    == Number(5)
  expect complete(rules, given("quantity=0 subtotal=1 list=7 discount=2")) fails :disagreement(_)
}

test "a square runs forward only" {
  square = Schema([Relation.product("area", ["side", "side"])])
  expect completed(square, "side=-3").number("area") == Number(9)
  expect incomplete(square, "area=9").undetermined == ["side"]
  expect complete(square, given("area=9 side=2")) fails :disagreement(_)
}

test "a zero gives no field while its relation lacks another" {
  expect incomplete(order(), "quantity=0 shipping=4").undetermined == ["subtotal", "price", "total"]
  square = Schema([Relation.product("area", ["side", "side"])])
  expect incomplete(square, "area=0").undetermined == ["side"]
}

test "a lookup runs forward, and backward if it's one-to-one" {
  whole = given("item=bolt price=0.25 quantity=8 subtotal=2 zone=north shipping=9 total=11")
  expect completed(shop(), "item=bolt quantity=8 zone=north").values == whole
  expect completed(shop(), "total=11 quantity=8 zone=north").values == whole
  expect completed(shop(), "price=1/10 quantity=1 zone=city").text("item") == "nut"
}

test "a many-to-one lookup never runs backward" {
  rest = incomplete(shop(), "item=bolt quantity=8 shipping={each(9, 4)}")
  expect rest.undetermined == ["zone"]
  expect rest.obstacles.map(found => "{found}")
    == ["shipping = lookup(zone) can't give zone, as it's many-to-one"]
}

test "a lookup checks a value that's reached another way" {
  expect refusal_of(shop(), "zone=city total=11 subtotal=2 shipping=9").text()
    == "shipping is 9 (from shipping), but shipping = lookup(zone) gives 4 (from zone)"
}

test "a key or a value that a lookup doesn't have is refused" {
  expect refusal_of(shop(), "zone=North {each("", "shipping=9")}").text()
    == `zone is "North" (from zone), but shipping = lookup(zone) has no such row`
  expect refusal_of(shop(), "total=7 subtotal=2").text()
    == "shipping is 5 (from total, subtotal), but shipping = lookup(zone) has no such row"
}

test "a field holds either numbers or text" {
  names = Relation.lookup("id", "price", [(1, "one")])
  expect Schema(order().relations + [names]) fails :mixed_kinds("price")
  expect Schema([names] + order().relations) fails :mixed_kinds("price")
  expect complete(shop(), given("zone=1")) fails :wrong_kind("zone", :text)
}

test "text is read as the kind that its field holds" {
  expect read_fields(shop(), [("item", "007"), ("quantity", "007")])
    == Map.of_pairs([("item", Value("007")), ("quantity", Value(7))])
}

test "text is read as it was written, and fields stay in their order" {
  values = read_fields(shop(), [("zone", " North "), ("total", "1"), ("item", "")])
  expect values.keys() == ["zone", "total", "item"]
  expect values.values() == [Value(" North "), Value(1), Value("")]
}

test "reading never drops or replaces a value" {
  expect read_fields(shop(), [("total", "1"), ("total", "2")]) fails :supplied_twice("total")
  expect read_fields(shop(), [("zone", "city"), ("zone", "north")]) fails :supplied_twice("zone")
  expect read_fields(shop(), [("totl", "1")]) fails :unknown_field("totl")
  expect read_fields(shop(), [("total", each("", "ten"))]) fails :unreadable_number("total", 5000)
  expect read_fields(shop(), [("total", "1,000")]) fails :unreadable_number("total", 5000)
  expect read_fields(shop(), [("total", "1e3")], max_digits: 3) fails :unreadable_number("total", 3)
}

test "a derived value that isn't allowed is refused, with the supplied fields behind it" {
  expect refusal_of(hire(), "start=17 end=9") == :not_allowed(NotAllowed {
    field: "hours",
    held: Answer { value: Value(-8), sources: ["start", "end"] },
    breach: :minimum(exact("0.5")),
  })
}

test "a minimum and a maximum are themselves allowed" {
  expect completed(hire(), "start=23.5 hours=0.5").number("end") == Number(24)
  expect completed(hire(), "start=0 end=24").number("hours") == Number(24)
}

test "a refusal names the minimum, else the maximum, else the step, even in an incomplete record" {
  expect refusal_of(hire(), "start=-0.1").text()
    == "start is -0.1 (from start), which is below its minimum of 0"
  expect refusal_of(hire(), "start=24.1").text()
    == "start is 24.1 (from start), which is above its maximum of 24"
  expect refusal_of(hire(), "start=9.1").text()
    == "start is 9.1 (from start), which is off its step of 0.25"
}

test "a value that isn't allowed comes after a wrong field, and before a broken relation" {
  expect complete(hire(), given("start=25 strat=9")) fails :unknown_field("strat")
  expect complete(hire(), given("start=25 end=nine")) fails :wrong_kind("end", :number)
  expect complete(hire(), given("start=9 end=17 hours=0")) fails :not_allowed(_)
}

test "of several values that aren't allowed, the first supplied is refused, or the first derived" {
  expect refusal_of(hire(), "hours=0 start=25").text().starts_with("hours is 0 ")
  expect refusal_of(hire(), "start=25 hours=0").text().starts_with("start is 25 ")
  expect refusal_of(hire(), "start=1 hours=-2").text().starts_with("hours is -2 ")

  short = ["end", "hours"].map(field => Allowed(field, maximum: Number(5)))
  expect refusal_of(Schema(shift().relations, short), "start=9 worked=7 rest=1").text()
    == "hours is 8 (from worked, rest), which is above its maximum of 5"
}

test "allowed values are declared once, for a number field of the schema" {
  relations = shop().relations
  expect Schema(relations, [Allowed("prize")]) fails :unknown_field("prize")
  expect Schema(relations, [Allowed("zone")]) fails :holds_text("zone")
  expect Schema(relations, [Allowed("price"), Allowed("price")]) fails :declared_twice("price")
}

test "an Allowed needs a positive step, and has to allow some value" {
  (low, high) = (exact("0.2"), exact("0.8"))
  expect Allowed("a", step: Number(each(0, -1))) fails :step_not_positive("a")
  expect Allowed("a", minimum: low, maximum: high, step: Number(1)) fails :nothing_allowed("a")
  expect Allowed("a", minimum: high, maximum: low) fails :nothing_allowed("a")
  expect Allowed("a", minimum: low, maximum: low) succeeds
  expect Allowed("a", minimum: low, maximum: high, step: high) succeeds
}

test "an Allowed is invalid just when no multiple of its step is between its ends" {
  (low, high, step) = (each(-7..=7), each(-7..=7), each(1, 3, 5))
  is_valid = {
    _ = Allowed("a", exact("{low}/4"), exact("{high}/4"), exact("{step}/4"))
    true
  } catch _ {
    false
  }

  expect is_valid == List.filled_by(15, i => i - 7).any(x => low <= x <= high and x % step == 0)
}

test "allowed values derive nothing by themselves" {
  fixed = Schema(shift().relations, [Allowed("rest", minimum: Number(1), maximum: Number(1))])
  expect incomplete(fixed, "start=9 end=17").undetermined == ["worked", "rest"]
}

test "an invoice's tax is rounded, and a supplied one has to match it exactly" {
  supplied = "price=19.99 quantity=3 rate=0.0825"
  expect completed(invoice(), "{supplied} {each("", "gross=64.92")}").values
    == given("{supplied} net=59.97 tax=4.95 gross=64.92")
  expect completed(invoice(), supplied).derivations[1].text()
    == "tax is 4.95, by tax = round(net * rate, 0.01, half_up)"
  expect refusal_of(invoice(), "{supplied} tax=4.94").text()
    == "tax is 4.94 (from tax), but tax = round(net * rate, 0.01, half_up) gives 4.95 (from price, quantity, rate)"
}

test "an invoice is refused for a value that isn't allowed" {
  expect refusal_of(invoice(), "price=3 net=10").text()
    == "quantity is 10/3 (from price, net), which is off its step of 1"
  expect refusal_of(invoice(), "price=3 net=10 rate=2").text()
    == "rate is 2 (from rate), which is above its maximum of 1"
  expect refusal_of(invoice(), "net=10 gross=8").text()
    == "tax is -2 (from net, gross), which is below its minimum of 0"
}

test "a rounded product is broken if no allowed factor fits" {
  refusal = refusal_of(invoice(), "price=10 quantity=1 tax=10.01")
  expect refusal == :no_fit(NoFit {
    field: "rate",
    relation: "tax = round(net * rate, 0.01, half_up)",
    total: Value(exact("10.01")),
    sources: ["price", "quantity", "tax"],
  })

  expect refusal.text()
    == "no rate fits tax = round(net * rate, 0.01, half_up) with a total of 10.01 (from price, quantity, tax)"
}

test "a rounded product's factor stays undetermined if several values fit" {
  rest = incomplete(invoice(), "price=19.99 quantity=3 tax=4.95")
  expect rest.known.values == given("price=19.99 quantity=3 tax=4.95 net=59.97 gross=64.92")
  expect rest.undetermined == ["rate"]
  expect rest.obstacles.map(found => "{found}") == [
    "tax = round(net * rate, 0.01, half_up) can't give rate, as several values fit: at least 989/11994 and less than 991/11994",
  ]
}

test "with a step, an obstacle has the lowest and highest values that fit, however far apart" {
  expect hidden(invoice(), "quantity=3 rate=0.0825 tax=4.95")
    == "net is at least 59.94 and at most 60.06"
  expect hidden(invoice(), "quantity=3 rate=1e-30 tax=4.95")
    == "net is at least {exact("4.945e30")} and at most {exact("4.955e30").sub(exact("0.01"))}"
}

test "a rounded product doesn't divide by zero, whatever its total" {
  expect incomplete(invoice(), "quantity=3 rate=0 tax={each(0, 5)}").obstacles == [
    Obstacle {
      field: "net",
      relation: "tax = round(net * rate, 0.01, half_up)",
      cause: :division_by_zero,
    },
  ]
}

test "an obstacle's cause prints as its name" {
  expect causes(Schema([order().relations[0]]), "subtotal=0 quantity=0") == ["division_by_zero"]
  expect causes(Schema([delivery().relations[2]]), "shipping=9") == ["many_to_one"]
  expect causes(invoice(), "quantity=3 rate=0.0825 tax=4.95") == ["rounding"]
}

test "another relation can give a factor that rounding hides, and then it's checked" {
  supplied = "quantity=3 rate=0.0825 tax=4.95"
  expect completed(invoice(), "{supplied} gross=64.92").number("price") == exact("19.99")
  expect complete(invoice(), given("{supplied} gross=94.95")) fails :disagreement(_)
  expect complete(invoice(), given("rate=0.0825 net=60 price=20 tax=4.951")) fails :not_allowed(_)
}

test "a rounded product's factor is derived if it's the only allowed value that fits" {
  in_cents = markup([Allowed("net", step: exact("0.01"))])
  expect completed(in_cents, "gross=11.99").number("net") == exact("9.99")
  expect completed(in_cents, "gross=-11.99").number("net") == exact("-9.99")
  expect complete(in_cents, given("gross=12.03")) fails :no_fit(_)
  expect hidden(markup([]), "gross=11.99") == "net is at least 9.9875 and less than 2399/240"
}

expect complete(markup([]), given("gross=11.995")) fails :no_fit(_)

test "a tie is rounded in the way that was declared" {
  expect completed(till(:half_up), "due=-1.025").number("cash") == exact("-1.05")
  expect completed(till(:half_even), "due=-1.025").number("cash") == Number(-1)
  expect hidden(till(:half_up), "cash=0") == "due is more than -0.025 and less than 0.025"
  expect hidden(till(:half_even), "cash=0") == "due is at least -0.025 and at most 0.025"
}

test "a minimum or a maximum can leave just one factor" {
  expect completed(packing(none), "items=25").number("boxes") == Number(3)
  expect hidden(packing(none), "boxes=3") == "items is at least 25 and at most 36"
  expect completed(packing(none), "boxes=0").number("items") == Number(0)
  expect completed(packing(Number(25)), "boxes=3").number("items") == Number(25)
}

test "a rounded square runs forward only" {
  square = Schema([Relation.rounded_product("area", ["side", "side"], Number(1), :floor)])
  expect completed(square, "side=1.5").number("area") == Number(2)
  expect incomplete(square, "area=0.5").obstacles.is_empty()
}

test "a step counts from zero, and not from the minimum" {
  hours = Allowed("hours", minimum: exact("0.3"), step: exact("0.25"))
  rules = Schema([Relation.sum("end", ["start", "hours"])], [hours])
  expect completed(rules, "start=9 end=9.5").number("hours") == exact("0.5")
  expect refusal_of(rules, "start=9 end=9.55").text()
    == "hours is 0.55 (from start, end), which is off its step of 0.25"
}

test "a negative factor turns the range of the other around" {
  supplied = "total=3 b=-2"
  expect hidden(floored_product([]), supplied) == "a is more than -2 and at most -1.5"

  in_halves = floored_product([Allowed("a", step: exact("0.5"))])
  expect completed(in_halves, supplied).number("a") == exact("-1.5")
  expect refusal_of(floored_product([Allowed("a", step: Number(1))]), supplied).text()
    == "no a fits total = round(a * b, 1, floor) with a total of 3 (from total, b)"
}
