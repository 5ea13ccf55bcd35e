# Notes

## Rules that must always hold
1. A value that I supplied comes back as I gave it.
2. Nothing is rounded unless I declared it, and nothing overflows.
3. A record that's called complete has every field, and satisfies every relation.
4. Nothing is guessed. A field stays undetermined if it would take a division by zero, or a
   many-to-one lookup run backward. A rounded product gives me a factor only when no other allowed
   value would fit. Otherwise, if a relation lacks just one field and names it once, I get that
   field.
5. A disagreement names the supplied fields behind both answers.
6. Each addition that I'm offered can finish my record, and any field that could finish it is either
   offered or listed as undecided, whatever the work limit.
7. The work limit changes nothing in my answer but the additions and the undecided fields.
8. The same call always gives me the same answer.
9. No record that I get back, whole or partial, holds a value that its field doesn't allow.
10. A default never replaces a value that I supplied.
11. Each value in my record is just one of these, and I can tell which: supplied, derived, or the
    default that I declared.
12. A schema with no defaults is declared as it was before there were any, gives the same answers,
    and is no slower.
13. No default makes a product impossible. A product, rounded or not, is impossible if its total is
    known and isn't 0, while its constant or a known factor is 0, however many factors are missing.

## Other rules
- A lookup is many-to-one as a whole. If any two keys share a value, it never runs backward, even
  from a value that only one key has.
- `5 = price * 0` leaves the price undetermined, and isn't a disagreement. No addition is offered,
  since no price would finish it.
- A field is an addition if some value for it would give a complete record with no refusal.
- An example is any value that works, sensible or not. A loan's may come from a rate of -2.
- A relation gives a field only when all its others are known. So a quantity of 0 gives no total
  while the price is unknown, and an area of 0 gives no side.
- A field that could be derived in several ways comes from the relation that was ready first. Of
  those that became ready together, that's the one that was declared first. For this, the defaults
  that are taken all become known together, after all that the supplied fields give.
- If several relations are broken, the refusal is about the one that was declared first. A
  disagreement is about that relation's own total, or its lookup's value.
- A record that breaks a relation is refused even if it's also incomplete.
- A product may repeat a factor, as in `area = side * side`, but never gives that factor. No other
  field may be named twice in a relation.
- A sum or a product of no fields fixes its total at its constant.
- A lookup has one key field and at least one row. A row may be repeated, but a key can't have two
  values.
- Names and text are compared exactly, with no trimming or folding of case.
- Undetermined fields and additions are listed in the order in which the relations first name them.
  Sources are listed in the order in which they were supplied, and obstacles in the order of their
  relations.
- The search first rules out the fields that can't lead to all the others, and then takes the rest in
  order. It stops at the first step that the limit doesn't cover, so a costly field leaves the later
  ones undecided, even if they'd be cheap.
- Each example is checked by deriving the whole record again, and that counts toward the limit. So a
  record that's slow to derive gets few additions, or none.
- A step counts from zero, and not from the minimum. A declaration with no minimum, maximum or step
  allows every number.
- A value that isn't allowed is refused after unknown fields and wrong kinds, and before broken
  relations. Of several, the refusal is about the first that was supplied, or else the first derived.
  It names the minimum if that's broken, else the maximum, else the step.
- Allowed values help to derive only a rounded product's factor, and only that factor's own are used. So
  a field whose minimum is its maximum still has to be supplied, or given by a relation or a default.
- A rounded product that lacks one factor, whose others multiply to zero, is a division by zero
  whatever its total is. Otherwise, if no allowed value fits, it's broken, unless another relation
  gives the factor. No value fits a total that isn't a multiple of the unit.
- The range in a rounding obstacle stops at the factor's minimum and maximum.
- Where rounding, allowed values or defaults keep the search from telling, a field is left undecided
  even with the work limit lifted, and the search goes on to the next one.
- A derived value beats a default. An order with a price of 2.5 and a subtotal of 10 has a quantity
  of 4, whatever its default.
- A default that doesn't fit is passed over. With a shipping of 9, a default zone whose shipping is 4
  isn't taken, and the zone stays undetermined.
- If not all the defaults can be taken, the one that was declared earlier wins.
- A default that fits is taken even if a division by zero, a many-to-one lookup or rounding keeps a
  relation from giving its field. So a price of 0 and a subtotal of 0 take the default quantity.
- A default isn't passed over for a product that the supplied values already make impossible. So a
  volume of 24 and a length of 0 take a default height of 0, while the width is missing.
- Fields that took a default, or were derived from one, come after the undetermined ones among the
  additions and the undecided fields, in the order in which the relations first name them.
