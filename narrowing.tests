import ./allowed { Allowed }
import ./helpers { exact, given }
import ./work { Budget }

with Work = Budget { left: :unlimited }

// Returns a field's span once all the relations have been used, or none if there's no solution.
fn narrowed(schema: Schema, supplied: Str, field: Str) -> Span? {
  (known, order) = (given(supplied), List.filled_by(schema.relations.size, i => Size(i)))
  Spans(schema, known).supposing(schema, known, order, field, Span {})?.of(field)
}

fn between(low: Str, high: Str) -> Span { Span { low: :at(exact(low)), high: :at(exact(high)) } }

test "each part of a sum is limited by the others" {
  parts = ["a", "b", "c"].map(part => Allowed(part, minimum: Number(1), maximum: Number(4)))
  total = Schema([Relation.sum("total", ["a", "b", "c"], plus: Number(1))], parts)
  expect narrowed(total, "", "total") == between("4", "13")
  expect narrowed(total, "total=11", each("a", "b", "c")) == between("2", "4")
  expect narrowed(total, "total=14", "a") is none
}

test "a step on one field narrows another through a product" {
  steps = [
    Allowed("count", step: Number(1)),
    Allowed("net", minimum: Number(8), maximum: Number(30)),
  ]
  order = Schema([Relation.product("net", ["price", "count"])], steps)
  expect narrowed(order, "price=7", "net") == between("14", "28")
  expect narrowed(order, "price=31", "net") is none
}

test "a cycle through a rounded product closes in on its one solution" {
  invoice = Schema(
    [
      Relation.rounded_product("tax", ["net", "rate"], exact("0.01"), :half_up),
      Relation.sum("gross", ["net", "tax"]),
    ],
    [Allowed("net", minimum: Number(0))],
  )

  expect narrowed(invoice, "rate=0.0825 gross=64.92", "net") == between("59.97", "59.97")
  expect narrowed(invoice, "tax=0.001", "net") is none
}

test "a lookup keeps to the rows that are still possible" {
  fees = Relation.lookup("boxes", "fee", [(1, 5), (4, 9), (2, 9), (7, 20)])
  expect narrowed(Schema([fees]), "fee=9", "boxes") == between("2", "4")

  zones = Relation.lookup("zone", "fee", [("city", 5), ("north", 9)])
  expect narrowed(Schema([zones, fees]), "", "boxes") == between("1", "4")
  expect narrowed(Schema([zones, fees]), "zone=city", "boxes") == between("1", "1")
}
