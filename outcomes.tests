// Helpers that complete a record, which is written as `given` reads it. Each fails the test if the
// outcome isn't of the kind that it expects.

import ./helpers { given }
import ./suffice { Incomplete, Record, Refusal, Schema, Values, complete }

pub fn completed(rules: Schema, supplied: Str) -> Record {
  :complete(whole) = complete(rules, given(supplied)) else panic("{supplied} isn't enough")
  whole
}

pub fn incomplete(rules: Schema, supplied: Str) -> Incomplete {
  :incomplete(rest) = complete(rules, given(supplied)) else panic("{supplied} is enough")
  rest
}

pub fn refusal_of(rules: Schema, supplied: Str) -> Refusal {
  _ = complete(rules, given(supplied)) catch e { return e }
  panic("{supplied} was accepted")
}

// Expects the record to have just its supplied values, and no obstacle.
pub fn left_as_supplied(rules: Schema, supplied: Str) -> Incomplete {
  rest = incomplete(rules, supplied)
  expect rest.known.values == given(supplied) and rest.obstacles == []
  rest
}

pub fn causes(rules: Schema, supplied: Str) -> List<Text> {
  incomplete(rules, supplied).obstacles.map(found => "{found.cause}")
}

// Returns the field of the only obstacle, and the range of its values that fit.
pub fn hidden(rules: Schema, supplied: Str) -> Text {
  [found] = incomplete(rules, supplied).obstacles else panic("there isn't just one obstacle")
  :rounding(fitting) = found.cause else panic("it isn't rounding: {found}")
  "{found.field} is {fitting}"
}

// Returns each field that's offered, with its example.
pub fn examples_in(rest: Incomplete) -> Values {
  Map.of(rest.additions, offer => (offer.field, offer.example))
}

// Returns the additions as `given` reads them. Each has to finish the record, and no field may be
// undecided.
pub fn additions(rules: Schema, supplied: Str) -> Text {
  rest = incomplete(rules, supplied)
  expect rest.undecided == []
  offers = rest.additions.map(offer => {
    "{offer.field}={offer.example.as_text() else "{offer.example}"}"
  })

  for offer in offers { _ = completed(rules, "{supplied} {offer}") }
  offers.join(" ")
}
