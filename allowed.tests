// A field's minimum, maximum and step.

import ./helpers { exact, given }
import ./outcomes { completed, incomplete, refusal_of }
import ./samples { hire, invoice, shift, shop }
import ./suffice { Answer, NotAllowed, Relation, Schema, complete }

// Declaring them

test "allowed values are declared once, for a number field of the schema" {
  relations = shop().relations
  expect Schema(relations, [Allowed("prize")]) fails :unknown_field("prize")
  expect Schema(relations, [Allowed("zone")]) fails :holds_text("zone")
  expect Schema(relations, [Allowed("price"), Allowed("price")]) fails :declared_twice("price")
}

test "an Allowed needs a positive step, and has to allow some value" {
  (low, high) = (exact("0.2"), exact("0.8"))
  expect Allowed("a", step: Number(each(0, -1))) fails :step_not_positive("a")
  expect Allowed("a", minimum: low, maximum: high, step: Number(1)) fails :nothing_allowed("a")
  expect Allowed("a", minimum: high, maximum: low) fails :nothing_allowed("a")
  expect Allowed("a", minimum: low, maximum: low) succeeds
  expect Allowed("a", minimum: low, maximum: high, step: high) succeeds
}

test "an Allowed is invalid just when no multiple of its step is between its ends" {
  (low, high, step) = (each(-7..=7), each(-7..=7), each(1, 3, 5))
  is_valid = {
    _ = Allowed("a", exact("{low}/4"), exact("{high}/4"), exact("{step}/4"))
    true
  } catch _ {
    false
  }

  expect is_valid == List.filled_by(15, i => i - 7).any(x => low <= x <= high and x % step == 0)
}

// Checking a record against them

test "a derived value that isn't allowed is refused, with the supplied fields behind it" {
  expect refusal_of(hire(), "start=17 end=9") == :not_allowed(NotAllowed {
    field: "hours",
    held: Answer { value: Value(-8), sources: ["start", "end"] },
    breach: :minimum(exact("0.5")),
  })
}

test "a minimum and a maximum are themselves allowed" {
  expect completed(hire(), "start=23.5 hours=0.5").number("end") == Number(24)
  expect completed(hire(), "start=0 end=24").number("hours") == Number(24)
}

test "a step counts from zero, and not from the minimum" {
  hours = Allowed("hours", minimum: exact("0.3"), step: exact("0.25"))
  rules = Schema([Relation.sum("end", ["start", "hours"])], [hours])
  expect completed(rules, "start=9 end=9.5").number("hours") == exact("0.5")
  expect refusal_of(rules, "start=9 end=9.55").text()
    == "hours is 0.55 (from start, end), which is off its step of 0.25"
}

test "a refusal names the minimum, else the maximum, else the step, even in an incomplete record" {
  expect refusal_of(hire(), "start=-0.1").text()
    == "start is -0.1 (from start), which is below its minimum of 0"
  expect refusal_of(hire(), "start=24.1").text()
    == "start is 24.1 (from start), which is above its maximum of 24"
  expect refusal_of(hire(), "start=9.1").text()
    == "start is 9.1 (from start), which is off its step of 0.25"
}

test "a value that isn't allowed comes after a wrong field, and before a broken relation" {
  expect complete(hire(), given("start=25 strat=9")) fails :unknown_field("strat")
  expect complete(hire(), given("start=25 end=nine")) fails :wrong_kind("end", :number)
  expect complete(hire(), given("start=9 end=17 hours=0")) fails :not_allowed(_)
}

test "of several values that aren't allowed, the first supplied is refused, or the first derived" {
  expect refusal_of(hire(), "hours=0 start=25").text().starts_with("hours is 0 ")
  expect refusal_of(hire(), "start=25 hours=0").text().starts_with("start is 25 ")
  expect refusal_of(hire(), "start=1 hours=-2").text().starts_with("hours is -2 ")

  short = ["end", "hours"].map(field => Allowed(field, maximum: Number(5)))
  expect refusal_of(Schema(shift().relations, short), "start=9 worked=7 rest=1").text()
    == "hours is 8 (from worked, rest), which is above its maximum of 5"
}

test "an invoice is refused for a value that isn't allowed" {
  expect refusal_of(invoice(), "price=3 net=10").text()
    == "quantity is 10/3 (from price, net), which is off its step of 1"
  expect refusal_of(invoice(), "price=3 net=10 rate=2").text()
    == "rate is 2 (from rate), which is above its maximum of 1"
  expect refusal_of(invoice(), "net=10 gross=8").text()
    == "tax is -2 (from net, gross), which is below its minimum of 0"
}

test "allowed values derive nothing by themselves" {
  fixed = Schema(shift().relations, [Allowed("rest", minimum: Number(1), maximum: Number(1))])
  expect incomplete(fixed, "start=9 end=17").undetermined == ["worked", "rest"]
}
