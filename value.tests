type Usd = Decimal(2)

test "a number is the same value however it's given" {
  price: Usd = 3.00
  expect Value(price) == Value(3) and Value(Number(3)) == Value(3)
}

test "text is never a number" {
  expect Value("3") != Value(3)
  expect Value("3").as_text() == "3" and Value("3").as_number() is none
  expect Value(3).as_number() == Number(3) and Value(3).as_text() is none
  expect Value(Text(" A")) == Value(" A")
  expect "{Value("3")} and {Value(3)}" == `"3" and 3`
}
