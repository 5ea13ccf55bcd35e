// The schemas that the tests of worked examples use. tests/cases.tests draws random ones.

import ./helpers { exact, given }
import ./suffice { Allowed, Default, Number, Relation, Schema }

pub fn shift() -> Schema {
  Schema([Relation.sum("end", ["start", "hours"]), Relation.sum("hours", ["worked", "rest"])])
}

pub fn order() -> Schema {
  Schema([
    Relation.product("subtotal", ["price", "quantity"]),
    Relation.sum("total", ["subtotal", "shipping"]),
  ])
}

pub fn delivery() -> Schema {
  fees = Relation.lookup("zone", "shipping", [("city", 4), ("north", 9), ("south", 9)])
  Schema(order().relations + [fees])
}

// Each item has a price of its own, but two zones share a shipping fee.
pub fn shop() -> Schema {
  Schema(
    order().relations + [
      Relation.lookup("item", "price", [
        ("bolt", exact("0.25")),
        ("nut", exact("0.1")),
        ("flyer", Number(0)),
      ]),
      Relation.lookup("zone", "shipping", [("city", 4), ("north", 9), ("south", 9)]),
    ]
  )
}

pub fn hire() -> Schema {
  Schema([Relation.sum("end", ["start", "hours"])], allowed: [
    Allowed("start", minimum: Number(0), maximum: Number(24), step: exact("0.25")),
    Allowed("end", minimum: Number(0), maximum: Number(24)),
    Allowed("hours", minimum: exact("0.5")),
  ])
}

pub fn invoice() -> Schema {
  cent = exact("0.01")
  money =
    ["price", "net", "tax", "gross"].map(field => Allowed(field, minimum: Number(0), step: cent))
  Schema(
    [
      Relation.product("net", ["price", "quantity"]),
      Relation.rounded_product("tax", ["net", "rate"], cent, :half_up),
      Relation.sum("gross", ["net", "tax"]),
    ],
    money + [
      Allowed("quantity", minimum: Number(1), step: Number(1)),
      Allowed("rate", minimum: Number(0), maximum: Number(1)),
    ],
  )
}

pub fn markup(steps: [Allowed]) -> Schema {
  gross = Relation.rounded_product("gross", ["net"], exact("0.01"), :half_up, times: exact("1.2"))
  Schema([gross], steps)
}

pub fn till(way: Round) -> Schema {
  Schema([Relation.rounded_product("cash", ["due"], exact("0.05"), way)])
}

pub fn packing(most: Number?) -> Schema {
  Schema(
    [Relation.rounded_product("boxes", ["items"], Number(1), :ceiling, times: exact("1/12"))],
    [Allowed("items", minimum: Number(0), maximum: most, step: Number(1))],
  )
}

pub fn floored_product(allowed: [Allowed]) -> Schema {
  Schema([Relation.rounded_product("total", ["a", "b"], Number(1), :floor)], allowed)
}

// Declares defaults that are written as `given` reads them.
pub fn with_defaults(rules: Schema, defaults: Str) -> Schema {
  Schema(
    rules.relations,
    rules.allowed.values(),
    given(defaults).map((field, value) => Default(field, value)),
  )
}

pub fn usual_order() -> Schema { with_defaults(order(), "quantity=1 shipping=0") }
pub fn usual_delivery() -> Schema { with_defaults(delivery(), "quantity=1 zone=city") }
pub fn usual_invoice() -> Schema { with_defaults(invoice(), "rate=0.0825") }
pub fn free_order() -> Schema { with_defaults(order(), "price=0 quantity=1 shipping=0") }

pub fn flat_box() -> Schema {
  with_defaults(Schema([Relation.product("volume", ["length", "width", "height"])]), "height=0")
}
