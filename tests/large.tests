// Far larger schemas than a form has. A step that's needlessly slow runs these out of time.

import suffice { Number, Relation, Schema, Value }

fn additions(rules: Schema, pairs: [(Str, Str)]) -> List<Text> {
  :incomplete(rest) =
    suffice.complete(rules, suffice.read_fields(rules, pairs)) else panic("the record is complete")
  rest.additions.map(addition => "{addition.field}={addition.example}")
}

test "a long chain is followed against the order of its relations" {
  chain = Schema(List.filled_by(20_000, i => Relation.sum("f{i}", ["f{i + 1}"], plus: Number(1))))
  record = suffice.complete(chain, Map.of_pairs([("f20000", Value(0))])).record()
  expect record.number("f0") == Number(20_000) and record.sources(["f0"]) == ["f20000"]
}

test "an addition is found in the last row of a long table" {
  stock = Schema([
    Relation.lookup("id", "width", List.filled_by(10_000, i => (i, i + 1))),
    Relation.product("area", ["width", "width"]),
  ])

  expect additions(stock, [("area", "1e8")]) == ["width=10000", "id=9999"]
}

test "a rate that compounds is an addition only if it's exact" {
  savings = Schema(List.filled_by(60, i => Relation.product("month{i + 1}", ["month{i}", "rate"])))
  expect additions(savings, [("month0", "1000"), ("month60", "4321.94")]) == []
  expect additions(savings, [("month0", "1"), ("month60", "1152921504606846976")])
    == ["month1=2", "rate=2", "month59=576460752303423488"]
}

test "an item is found in a long catalog, however many other lines the invoice has" {
  lines = List.filled_by(2000, i => Relation.sum("total{i + 1}", ["total{i}"], plus: Number(7)))
  invoice = Schema(
    lines + [
      Relation.lookup("item", "price", List.filled_by(10_000, i => ("part{i}", i / 2))),
      Relation.sum("total0", ["price", "shipping"]),
    ]
  )

  expect additions(invoice, [("shipping", "1"), ("total2000", "19000")]) == [`item="part9998"`]
}
