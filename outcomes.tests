// Each of these completes a record that's written as `given` reads it, and fails the test unless
// the outcome is of the kind that it expects.

import ./helpers { given }
import ./suffice { Incomplete, Number, Record, Refusal, Schema, complete }

pub fn completed(rules: Schema, supplied: Str) -> Record {
  :complete(whole) = complete(rules, given(supplied)) else panic("{supplied} isn't enough")
  whole
}

pub fn incomplete(rules: Schema, supplied: Str) -> Incomplete {
  :incomplete(rest) = complete(rules, given(supplied)) else panic("{supplied} is enough")
  rest
}

pub fn refusal_of(rules: Schema, supplied: Str) -> Refusal {
  _ = complete(rules, given(supplied)) catch e { return e }
  panic("{supplied} was accepted")
}

// Expects the record to have just its supplied values, and no obstacle.
pub fn left_as_supplied(rules: Schema, supplied: Str) -> Incomplete {
  rest = incomplete(rules, supplied)
  expect rest.known.values == given(supplied) and rest.obstacles == []
  rest
}

pub fn causes(rules: Schema, supplied: Str) -> List<Text> {
  incomplete(rules, supplied).obstacles.map(found => "{found.cause}")
}

// Returns the field of the only obstacle, and the range of its values that fit.
pub fn hidden(rules: Schema, supplied: Str) -> Text {
  [found] = incomplete(rules, supplied).obstacles else panic("there isn't just one obstacle")
  :rounding(fitting) = found.cause else panic("it isn't rounding: {found}")
  "{found.field} is {fitting}"
}

// Returns the additions in the form that `given` reads, after trying each.
pub fn additions(rules: Schema, supplied: Str) -> Text {
  offered = incomplete(rules, supplied).additions.map(each_one => {
    "{each_one.field}={each_one.example.as_text() else "{each_one.example}"}"
  })

  for extra in offered { _ = completed(rules, "{supplied} {extra}") }
  offered.join(" ")
}

// Like `additions`, and nothing may be undecided.
pub fn all_additions(rules: Schema, supplied: Str) -> Text {
  expect incomplete(rules, supplied).undecided == []
  additions(rules, supplied)
}

pub fn offered(rest: Incomplete) -> List<Text> { rest.additions.map(offer => offer.field) }

pub fn example_for(rest: Incomplete, field: Str) -> Number {
  rest.additions.first_where(offer => offer.field == field)?.example.as_number()
    else panic("{field} isn't offered")
}
