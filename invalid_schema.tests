import ./number { Number }

test "a mistake in a schema says which field it's about" {
  expect InvalidSchema.repeated_field("a").text() == "a relation names a twice"
  expect InvalidSchema.mixed_kinds("a").text() == "a is used both as a number and as text"
  expect InvalidSchema.empty_lookup("a").text() == "the lookup of a has no rows"
  expect InvalidSchema.ambiguous_key("a", Value(1)).text()
    == "a lookup has two different rows where a is 1"
  expect InvalidSchema.unit_not_positive("a").text() == "a has to be rounded to a positive unit"
  expect InvalidSchema.unknown_field("a").text() == "a has allowed values, but no relation names it"
  expect InvalidSchema.holds_text("a").text()
    == "a holds text, so it can't have a minimum, a maximum or a step"
  expect InvalidSchema.declared_twice("a").text() == "the allowed values of a are declared twice"
  expect InvalidSchema.step_not_positive("a").text() == "the step of a has to be positive"
  expect InvalidSchema.nothing_allowed("a").text() == "a allows no value"
}

test "an invalid default says which, and why" {
  expect InvalidSchema.default_for_unknown_field("a").text()
    == "a has a default, but no relation names it"
  expect InvalidSchema.default_declared_twice("a").text() == "the default of a is declared twice"
  expect InvalidSchema.default_of_wrong_kind("a", :number).text()
    == "the default of a has to be a number"
  expect InvalidSchema.default_of_wrong_kind("a", :text).text() == "the default of a has to be text"
  expect InvalidSchema.default_not_allowed("a", :step(Number(1))).text()
    == "the default of a is off its step of 1"
  expect InvalidSchema.default_in_no_row("a").text() == "a lookup has no row with the default of a"
}
