// Far larger schemas than a form has. A step that's needlessly slow runs these out of time or
// work.

import random
import suffice { Allowed, Default, Incomplete, Number, Relation, Schema, Value }
import /outcomes { additions, incomplete }
import ./cases { Case, planted_case }
import ./model { Cell, Rule }

test "a long chain is followed against the order of its relations" {
  chain = Schema(List.filled_by(20_000, i => Relation.sum("f{i}", ["f{i + 1}"], plus: Number(1))))
  record = suffice.complete(chain, Map.of_pairs([("f20000", Value(0))])).record()
  expect record.number("f0") == Number(20_000) and record.sources(["f0"]) == ["f20000"]
}

test "a source is listed once, however many ways lead to it" {
  ladder = Schema(List.filled_by(200, i => Relation.sum("f{i + 2}", ["f{i + 1}", "f{i}"])))
  supplied = suffice.read_fields(ladder, [("f1", "1"), ("f0", "0")])
  record = suffice.complete(ladder, supplied).record()
  expect record.sources(["f0", "f201", "f0", "unknown", "f201"]) == ["f1", "f0"]
}

test "an addition is found in the last row of a long table" {
  stock = Schema([
    Relation.lookup("id", "width", List.filled_by(10_000, i => (i, i + 1))),
    Relation.product("area", ["width", "width"]),
  ])

  expect additions(stock, "area=1e8") == "width=10000 id=9999"
}

test "a rate that compounds is an addition only if it's exact" {
  savings = Schema(List.filled_by(60, i => Relation.product("month{i + 1}", ["month{i}", "rate"])))
  expect additions(savings, "month0=1000 month60=4321.94") == ""
  expect additions(savings, "month0=1 month60=1152921504606846976")
    == "month1=2 rate=2 month59=576460752303423488"
}

test "an item is found in a long catalog, however many other lines the invoice has" {
  lines = List.filled_by(2000, i => Relation.sum("total{i + 1}", ["total{i}"], plus: Number(7)))
  invoice = Schema(
    lines + [
      Relation.lookup("item", "price", List.filled_by(10_000, i => ("part{i}", i / 2))),
      Relation.sum("total0", ["price", "shipping"]),
    ]
  )

  expect additions(invoice, "shipping=1 total2000=19000") == "item=part9998"
}

// Puts rows that are unlikely to fit ahead of a lookup's own.
fn with_long_table(rule: Rule) -> Rule {
  :lookup(rows) = rule.operation else return rule
  extra = List.filled_by(3000, i => (unusual(rows[0].0, i), unusual(rows[0].1, i)))
  Rule { ..rule, operation: :lookup(extra + rows) }
}

fn unusual(like: Cell, i: Int) -> Cell {
  if like is :text(_) { :text("row{i}") } else { :number(model.whole(5_000_000 + i)) }
}

test "relations that are settled neither change the search for additions nor slow it" {
  settled = List.filled_by(2000, i => Rule {
    target: "fee{i}",
    operands: [],
    operation: :sum(model.whole(i)),
  })

  var rng = random.new(1), tried = 0
  while tried < 15 {
    (drawn, _) = planted_case(edit rng)
    if not drawn.rules.any(rule => rule.operation is :lookup(_)) { continue }
    case = Case { ..drawn, rules: drawn.rules.map(rule => with_long_table(rule)) }
    :incomplete(alone) = case.complete() else continue
    expect alone.undecided.is_empty()
    if alone.additions.is_empty() { continue }

    padded = Case { ..case, rules: settled + case.rules }
    expect padded.complete() is :incomplete(rest) and rest.additions == alone.additions
    tried += 1
  }
}

test "a blank form is answered at once, though its rate is squared again and again" {
  squares = List.filled_by(16, i => Relation.product("g{i + 1}", ["g{i}", "g{i}"]))
  growth = Schema([Relation.sum("g0", ["rate"], plus: Number(1))] + squares)
  expect additions(growth, "") == "g0=1 rate=1"
}

test "a blank form of many squares is answered at once, though its rate allows no first guess" {
  squares = List.filled_by(12, i => Relation.product("g{i + 1}", ["g{i}", "g{i}"]))
  rate = Allowed("rate", minimum: Number(5), maximum: Number(9))
  growth = Schema([Relation.sum("g0", ["rate"], plus: Number(1))] + squares, [rate])
  expect additions(growth, "") == "g0=7 rate=6"
}

// Returns f0 and the fields that follow from it, one by one. Nothing limits f0, except that it may
// have to avoid a few small values, at which a divisor is zero.
fn open_chain(edit rng: random.Rng) -> Schema {
  var relations = List<Relation>()
  for i in 0..rng.below(4) {
    relations.push(Relation.sum("f0", ["gap{i}"], plus: Number(1 + rng.below(3))))
    relations.push(Relation.product("one", ["gap{i}", "share{i}"]))
  }

  var degree = 1, i = 0
  while degree < 10_000 {
    (last, next, constant) = ("f{i}", "f{i + 1}", Number(1 + rng.below(3)))
    match rng.below(4) {
      0 => relations.push(Relation.sum(next, [last], plus: constant))
      1 => relations.push(Relation.product(next, [last], times: constant))
      else => {
        power = 2 + rng.below(2)
        relations.push(Relation.product(next, List.filled(power, last)))
        degree *= power
      }
    }

    i += 1
  }

  relations.push(Relation.sum("one", [], plus: Number(1)))
  rng.shuffle(edit relations)
  Schema(relations)
}

test "a field that nothing limits is offered at once, however high its powers go" (seed: u64) {
  var rng = random.new(seed)
  expect additions(open_chain(edit rng), "").words().any(offer => offer.starts_with("f0="))
}

fn is_offered_or_undecided(rest: Incomplete, field: Text) -> Bool {
  rest.additions.any(offer => offer.field == field) != rest.undecided.has(field)
}

test "twenty-four squares with the last given are answered" {
  squares = Schema(List.filled_by(24, i => Relation.product("x{i + 1}", ["x{i}", "x{i}"])))
  rest = incomplete(squares, "x24=1")
  expect is_offered_or_undecided(rest, "x0") and rest.additions.all(offer => offer.field == "x0")
}

test "a product whose whole price wouldn't fit in an Int is left undecided" {
  power = Schema([Relation.product("total", List.filled(100_000, "rate"[..]) + ["base"])])
  rate = "{"7".repeat(5000)}/1{"0".repeat(4999)}"
  expect incomplete(power, "rate={rate}").undecided == ["total", "base"]
}

test "a sum of very many amounts in cents is well within the default limit" {
  lines = List.filled_by(20_000, i => ("line{i}", "{i}.{i % 100}"))
  pairs = lines.map(line => (line.0[..], line.1[..]))
  invoice = Schema([Relation.sum("total", pairs.map(pair => pair.0) + ["tip"])])
  supplied = suffice.read_fields(invoice, pairs).map((field, amount) => "{field}={amount}")
  expect additions(invoice, supplied.join(" ")) == "total=1 tip=1"
}

fn blank_chain(length: Size) -> Incomplete {
  sums = List.filled_by(length, i => Relation.sum("x{i + 1}", ["x{i}"], plus: Number(1)))
  incomplete(Schema(sums), "")
}

test "every field of a short blank chain is offered" {
  rest = blank_chain(100)
  expect rest.additions.size == 101 and rest.undecided.is_empty()
}

test "some fields of a long blank chain are offered, and the rest are undecided" {
  rest = blank_chain(5000)
  expect rest.undetermined.size == 5001 and not rest.additions.is_empty()
  expect rest.additions.map(offer => offer.field) + rest.undecided == rest.undetermined
}

// This fails if a price in cost.stet changes, since a user's answers would change with it.
test "the default limit stops after 382 fields of a blank chain of 1,000 sums" {
  rest = blank_chain(1000)
  expect rest.additions.map(offer => offer.field) == rest.undetermined[..382]
  expect rest.undecided == rest.undetermined[382..] and rest.undecided.size == 619
}

test "the default limit is enough to reach the last of 100,000 rows" {
  stock = Schema([
    Relation.lookup("item", "price", List.filled_by(100_000, i => ("s{i}", i + 1))),
    Relation.product("area", ["price", "price"]),
  ])

  expect additions(stock, "area=10000000000") == "price=100000 item=s99999"
}

test "very many defaults are each taken or passed over" {
  lines = List.filled_by(20_000, i => Relation.product("net{i}", ["quantity{i}"], times: Number(5)))
  limits = List.filled_by(20_000, i => Allowed("net{i}", maximum: Number(5)))
  defaults = List.filled_by(20_000, i => Default("quantity{i}", 1 + i % 2))
  total = Relation.sum("total", lines.map(line => line.target[..]))
  rest = incomplete(Schema(lines + [total], limits, defaults), "")
  expect rest.known.defaulted == List.filled_by(10_000, i => "quantity{2 * i}")
}

// Once it has a base, the default rate of 2 would be squared sixty times before it's passed over.
test "the search pays for the defaults that an example would have tried" {
  squares = List.filled_by(60, i => Relation.product("g{i + 1}", ["g{i}", "g{i}"]))
  rules = Schema(
    squares + [
      Relation.product("g0", ["base", "rate"]),
      Relation.sum("capped", ["rate"]),
      Relation.sum("rate", ["base", "margin"]),
    ],
    [Allowed("capped", maximum: Number(1))],
    [Default("rate", 2), Default("margin", 0)],
  )

  expect incomplete(rules, "").undecided.has("base")
}
