# Notes

## Rules that must always hold
1. A value that I supplied comes back as I gave it. Nothing replaces it, not even a default.
2. Each value in my record is just one of these, and I can tell which: supplied, derived, or the
   default that I declared.
3. Nothing is rounded unless I declared it, and nothing overflows.
4. No record that I get back, whole or partial, holds a value that its field doesn't allow. One that's
   called complete has every field, and satisfies every relation.
5. Nothing is guessed. A field isn't derived if it would take a division by zero, or a many-to-one
   lookup run backward. A rounded product gives me a factor only when no other allowed value would
   fit. Otherwise, if a relation lacks just one field and names it once, I get that field.
6. A disagreement names the supplied fields behind both answers.
7. No default makes a product impossible. A product, rounded or not, is impossible if its total is
   known and isn't 0, while its constant or a known factor is 0, however many factors are missing.
8. Each addition that I'm offered can finish my record, and any field that could finish it is either
   offered or listed as undecided. That holds at every work limit, and the limit changes nothing in
   my answer but those two lists.
9. The same call always gives me the same answer.

## Other rules
These are the ones that neither SPEC.md nor README.md gives.

### Declaring
- Names and text are compared exactly, with no trimming or folding of case.
- A product may repeat a factor, as in `area = side * side`, but never gives that factor. No other
  field may be named twice in a relation.
- A sum or a product of no fields fixes its total at its constant.
- A lookup may repeat a row.
- An `Allowed` with no minimum, maximum or step allows every number.

### Deriving
- A relation gives a field only when all its others are known. So a quantity of 0 gives no total
  while the price is unknown, and an area of 0 gives no side.
- A field that could be derived in several ways comes from the relation that was ready first. Of
  those that became ready together, that's the one that was declared first. For this, the defaults
  that are taken all become known together, after all that the supplied fields give.
- A rounded product that lacks one factor, whose others multiply to zero, is a division by zero
  whatever its total is. Otherwise no value fits a total that isn't a multiple of the unit.
- A default that fits is taken even if a division by zero, a many-to-one lookup or rounding keeps a
  relation from giving its field. So a price of 0 and a subtotal of 0 take the default quantity.

### Answers
- If several values aren't allowed, the refusal is about the first that was supplied, or else the
  first that was derived.
- A disagreement is about the broken relation's own total, or its lookup's value.
- The range in a rounding obstacle stops at the factor's minimum and maximum.
- Sources are listed in the order in which they were supplied, and obstacles in the order of their
  relations.
- Undetermined fields, additions and undecided fields are listed in the order in which the relations
  first name them. Fields that took a default, or were derived from one, come after the undetermined
  ones, in that same order.

### The search
- An example is any value that works, sensible or not. A loan's may come from a rate of -2.
- The search first rules out the fields that can't lead to all the others, and then takes the rest in
  order. It stops at the first step that the limit doesn't cover, so a costly field leaves the later
  ones undecided, even if they'd be cheap.
- Each example is checked by deriving the whole record again, and that counts toward the limit. So a
  record that's slow to derive gets few additions, or none.
