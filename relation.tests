import ./helpers { exact, given }

test "a sum gives any one of its fields from the others" {
  bill = Relation.sum("total", ["food", "tip"], plus: exact("0.5"))
  expect bill.solve("total", given("food=20 tip=3"), Map()) == Value(exact("23.5"))
  expect bill.solve("food", given("total=23.5 tip=3"), Map()) == Value(20)
  expect bill.solve("tip", given("total=18.5 food=20"), Map()) == Value(-2)
}

test "a sum can't name a field twice" {
  expect Relation.sum("a", ["b", "b"]) fails :repeated_field("b")
  expect Relation.sum("a", ["b", "a"]) fails :repeated_field("a")
  expect Relation.sum("a", ["b", "c", "d", "c"]) fails :repeated_field("c")
}

test "a sum prints as an equation" {
  expect "{Relation.sum("end", ["start", "hours"])}" == "end = start + hours"
  expect "{Relation.sum("last", ["first", "days"], plus: Number(-1))}" == "last = first + days + -1"
  expect "{Relation.sum("extras", [])}" == "extras = 0"
}

test "a product gives any one of its fields from the others" {
  tax = Relation.product("tax", ["net", "percent"], times: exact("0.01"))
  expect tax.solve("tax", given("net=50 percent=19"), Map()) == Value(exact("9.5"))
  expect tax.solve("net", given("tax=1 percent=3"), Map()) == Value(exact("100/3"))
  expect tax.solve("percent", given("tax=0 net=50"), Map()) == Value(0)
  expect tax.solve("percent", given("tax=0 net=0"), Map()) is none
  expect "{tax}" == "tax = net * percent * 0.01"
}

expect Relation.product("a", ["b", "a"]) fails :repeated_field("a")

test "a rounded product needs a positive unit, and prints it with the way" {
  expect Relation.rounded_product("a", ["b"], Number(each(0, -1)), :up) fails :unit_not_positive(
    "a"
  )
  expect Relation.rounded_product("a", ["b", "a"], Number(1), :up) fails :repeated_field("a")
  gross = Relation.rounded_product("gross", ["net"], exact("0.05"), :half_even, times: exact("1.2"))
  expect "{gross}" == "gross = round(net * 1.2, 0.05, half_even)"
}

test "a lookup needs rows, with one value for each key and one kind in each column" {
  expect Relation.lookup("a", "b", List<(Int, Int)>()) fails :empty_lookup("b")
  expect Relation.lookup("a", "a", [(1, 1)]) fails :repeated_field("a")
  expect Relation.lookup("a", "b", [("x", 1), ("x", 2)]) fails :ambiguous_key("a", :text("x"))
  expect Relation.lookup("a", "b", [("x", 1), ("y", 2), ("y", 1)]) fails :ambiguous_key(
    "a",
    :text("y"),
  )
  expect Relation.lookup("a", "b", [(Value(1), 1), (Value("x"), 2)]) fails :mixed_kinds("a")
  expect Relation.lookup("a", "b", [(1, Value(1)), (2, Value("x"))]) fails :mixed_kinds("b")
}

test "a row that's repeated doesn't make a lookup many-to-one" {
  sizes = Relation.lookup("size", "liters", [("small", 1), ("small", 1), ("large", 2)])
  expect sizes.solve("size", given("liters=1"), Map()) == Value("small")
}
