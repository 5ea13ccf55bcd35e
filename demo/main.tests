test "a hire is worked out from its total" {
  expect report(["start=9", "end=11.5", "station=park", "total=25.5"]) == [
    "hours is 2.5, by end = start + hours",
    "fee is 3, by fee = lookup(station)",
    "rent is 22.5, by total = rent + fee",
    "rate is 9, by rent = rate * hours",
    `bike is "cargo", by rate = lookup(bike)`,
    "Complete.",
  ]
}

test "an incomplete hire says what to add" {
  expect report(["bike=city", "start=9", "station=shop"]).last()
    == "Add one of: end, hours, rent, total"
  expect report([]).last() == "No single field would finish it."
}

test "a search that was cut short doesn't say that no field would do" {
  lines = describe(suffice.complete(bike_hire(), Map(), work_limit: :at_most(0)))
  fields = "end, start, hours, rent, rate, total, fee, bike, station"
  expect lines
    == ["Undetermined: {fields}", "Couldn't tell whether these would finish it: {fields}"]
}

expect report(["start=9", "end=11", "hours=3"]) fails suffice.Refusal.disagreement(_)
