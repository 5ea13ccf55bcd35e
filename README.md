# suffice
This Stet package completes a record from whichever related fields were supplied. One caller may give
you a start and an end, and another a start and a duration, and you get the same record from both. If
a caller gives all three, it checks that they agree.

You declare the sums, products and lookups among the fields. The package derives what it can in exact
fractions, one relation at a time. It returns the whole record and how each value was derived, or else
says which single fields would finish it.

## Completing a record
Add the package to your program with `stet add PATH/TO/THIS/FOLDER local/suffice`. Then declare a
`Schema`, read the supplied fields, and call `complete`.

```stet
import local/suffice { Relation, Schema }

fn main() {
  order = Schema([
    Relation.product("subtotal", ["price", "quantity"]),
    Relation.sum("total", ["subtotal", "shipping"]),
    Relation.lookup("zone", "shipping", [("city", 4), ("north", 9), ("south", 9)]),
  ])

  supplied = suffice.read_fields(order, [("quantity", "4"), ("total", "19"), ("zone", "north")])
  match suffice.complete(order, supplied) {
    :complete(record) => for step in record.derivations { Console.print("{step}") }
    :incomplete(rest) => for addition in rest.additions { Console.print("add {addition.field}") }
  }
}
```
```
shipping is 9, by shipping = lookup(zone)
subtotal is 10, by total = subtotal + shipping
price is 2.5, by subtotal = price * quantity
```
Leave out the zone, and it prints `add zone`, since no other field tells north from south. Add a
price of 3, and `complete` fails with:
```
total is 19 (from total), but total = subtotal + shipping gives 21 (from quantity, zone, price)
```
demo/main.stet is a larger example. Build it with `stet build demo/main.stet -o tmp/hire`, and try
`tmp/hire start=9 end=11.5 station=park total=25.5`.

## What's proved, and what's only tested
These things are **proved** of every call of `complete` that returns or refuses:
- A supplied value comes back unchanged, and a record is called complete exactly when it has every
  field.
- Nothing is guessed. Each other value is a default that you declared, or follows exactly from a
  relation. Nothing is rounded unless you declared it.
- A record is refused exactly when a supplied field is unknown or of the wrong kind, a value isn't
  allowed, or a relation is broken. A disagreement names the supplied fields behind both answers.

The package **checks on every call** that a complete record satisfies every relation, and that each
field that it offers really can finish the record.

It's **only tested** that the package misses no field that could finish a record, that it takes the
right defaults, that it reads, prints and reduces numbers correctly, and that no call panics or runs
forever. [The full list](#the-proofs-and-tests-in-full) is at the end.

## What can be slow
An ordinary form takes microseconds to complete, or a few milliseconds if the package has to search
for the fields that would finish it. That search has a work limit, and by default it ends within 3
seconds in an optimized build.

**Deriving has no limit.** It can take minutes if a long chain of products makes the numbers very
long, or if thousands of defaults don't fit. For outside input, give `read_fields` a low `max_digits`,
such as 20. If your schema has hundreds of relations or a chain of products, read [Speed](#speed).

## Relations
A schema's fields are those that its relations name. Each holds either numbers or text.

| Relation | Means |
|-|-|
| `Relation.sum("end", ["start", "hours"])` | end = start + hours. It takes any number of parts, and a constant as `plus: Number(-1)`. For a difference, name the larger field first. |
| `Relation.product("minutes", ["hours"], times: Number(60))` | minutes = hours * 60. It takes any number of factors, and `times` is optional. |
| `Relation.rounded_product("tax", ["net", "rate"], cent, :half_up)` | tax = net * rate, rounded once to a multiple of a positive unit. The ways are `:up`, `:down`, `:ceiling`, `:floor`, `:half_up`, `:half_down` and `:half_even`. It takes `times` too. |
| `Relation.lookup("zone", "shipping", rows)` | The two fields hold one of the (key, value) rows. It also runs backward, unless some two keys share a value. Then it's *many-to-one*, and never runs backward, even from a value that only one key has. |

These, `Allowed(…)` and `Schema(…)` fail with an `InvalidSchema` if the declaration makes no sense.

## Values
`read_fields` reads text such as `2.50`, `1e3` or `10/3`. Leave out a field that's blank. If your
values aren't text, pass `complete` a Map of `Value(x)`, where x is an Int, a Decimal, a `Number` or
a string. Give a date or a time as a count, such as of days or seconds.

```stet
import local/suffice { Relation, Schema, Value, Values }

fn main() {
  span = Schema([Relation.sum("end", ["start", "seconds"])])
  start = Moment.from_seconds(1_800_000_000)
  supplied: Values = Map.of_pairs([("start", Value(start.seconds())), ("seconds", Value(5400))])
  if suffice.complete(span, supplied).record().number("end")?.to_int() is some(end) {
    Console.print("{Moment.from_seconds(end)}")
  }
}
```
```
2027-01-15T09:30:00.000Z
```
A `Number` is an exact fraction of any size, so 10 for 3 items is a price of 10/3, and 3.33
disagrees with it. Its `to_int()` and `to_decimal<Usd>()` return none rather than lose anything. To
round, call `round(2, :half_even)` first.

## What `complete` gives
If it can fill in every field, `complete` returns `:complete(record)`. You can read the record's
`values`, or get one by `number(field)` or `text(field)`. Its `derivations` say, in order, how each
derived value was reached, and `defaulted` lists the fields that took their defaults, in the order in
which those were declared. `sources(fields)` lists the supplied fields that some values rest on.

Otherwise it returns `:incomplete(rest)`, which has these parts:
- `known` is the record so far, and `undetermined` lists the fields that it lacks.
- `obstacles` says why a relation that lacks just one field can't give it. Each has a `cause`, which
  prints as `division_by_zero`, `many_to_one` or `rounding`.
- `additions` lists the fields that would each finish the record. A field is an addition if some value
  for it would give a complete record with no refusal, and its `example` is one such value.
- `undecided` lists the fields for which the search couldn't tell. On an ordinary form it's usually
  empty, and then no field but the additions could finish the record.

**An incomplete record may be one that can never be finished.** A price of 0 with a subtotal of 5
isn't refused while the quantity is missing. It's offered no addition, since no quantity would do.

If what was supplied is wrong, `complete` fails with a `Refusal`, even if fields are missing too. A
refusal prints as a sentence that says why.

| `Refusal` | When |
|-|-|
| `:disagreement` | A field is reached twice with different values. It has both, each with its `sources`. |
| `:no_row` | A lookup doesn't have a field's value. It has the value and its `sources`. |
| `:no_fit` | No allowed value of a factor would give a rounded product's total. It has the factor, the `total`, and the `sources` of the total and the other factors. |
| `:not_allowed` | A field doesn't allow its value. It has the value, its `sources`, and the `breach`, which is the minimum, else the maximum, else the step. |
| `:unknown_field`, `:wrong_kind` | A supplied field isn't in the schema, or has text for a number or the reverse. |
| `:supplied_twice`, `:unreadable_number` | `read_fields` was given a field twice, or can't read a number. It takes up to 5,000 digits unless you set `max_digits`. |

## Rounding and allowed values
You can say that a product is rounded, and which values a field allows. This invoice rounds its tax to
cents, and needs a whole quantity.

```stet
import local/suffice { Allowed, Number, Relation, Schema }

fn main() {
  (zero, one) = (Number(0), Number(1))
  cent = Number.read("0.01") else panic("0.01 is a number")
  invoice = Schema(
    [
      Relation.product("net", ["price", "quantity"]),
      Relation.rounded_product("tax", ["net", "rate"], cent, :half_up),
      Relation.sum("gross", ["net", "tax"]),
    ],
    allowed: [
      Allowed("price", minimum: zero, step: cent),
      Allowed("quantity", minimum: one, step: one),
      Allowed("net", minimum: zero, step: cent),
      Allowed("rate", minimum: zero, maximum: one),
      Allowed("tax", minimum: zero, step: cent),
      Allowed("gross", minimum: zero, step: cent),
    ],
  )

  forms: List<List<(Str, Str)>> = [
    [("price", "19.99"), ("quantity", "3"), ("rate", "0.0825")],
    [("quantity", "3"), ("rate", "0.0825"), ("gross", "64.92")],
    [("quantity", "3"), ("rate", "0.0825"), ("tax", "4.95")],
    [("price", "3"), ("net", "10")],
  ]

  for form in forms {
    outcome = suffice.complete(invoice, suffice.read_fields(invoice, form)) catch refusal {
      Console.print("refused: {refusal}")
      continue
    }

    for step in outcome.record().derivations { Console.print("{step}") }
    if outcome is :incomplete(rest) {
      for obstacle in rest.obstacles { Console.print("{obstacle}") }
      offers = rest.additions.map(addition => "{addition.field}={addition.example}")
      Console.print("add one, such as {offers.join(" or ")}")
    }
  }
}
```
```
net is 59.97, by net = price * quantity
tax is 4.95, by tax = round(net * rate, 0.01, half_up)
gross is 64.92, by gross = net + tax
add one, such as net=59.97 or price=19.99 or tax=4.95
tax = round(net * rate, 0.01, half_up) can't give net, as several values fit: at least 59.94 and at most 60.06
add one, such as net=60 or price=20 or gross=64.89
refused: quantity is 10/3 (from price, net), which is off its step of 1
```
`Allowed` gives a number field any of a `minimum`, a `maximum` and a `step`. Both ends are inclusive,
and a value has to be a whole multiple of the step, which counts from zero and not from the minimum. A
supplied or derived value that isn't allowed is refused, even in an incomplete record, and is never
adjusted.

A rounded product holds only if its total is exactly the rounded value. If it lacks just one factor,
and the others don't multiply to zero, it goes by how many of that factor's allowed values would give
the total:

| Values that fit | What happens |
|-|-|
| One | The factor is derived. |
| Several | The factor stays undetermined. The obstacle's cause is `:rounding(range)`, whose `low` and `high` each have a `value`, and say whether it `fits`. With a step, they're the lowest and highest that fit. |
| None | The record is refused as `:no_fit`. |

If another relation gives the factor, that value is checked instead. Only the factor's own allowed
values count here, and allowed values help to derive nothing else. So a field whose minimum is its
maximum still has to be supplied, or given by a relation or a default.

## Defaults
A field can have a default, which it takes if it's neither supplied nor derived.

```stet
import local/suffice { Default, Relation, Schema }

fn main() {
  order = Schema(
    [
      Relation.product("subtotal", ["price", "quantity"]),
      Relation.sum("total", ["subtotal", "shipping"]),
    ],
    defaults: [Default("quantity", 1), Default("shipping", 0)],
  )

  forms: List<List<(Str, Str)>> = [[("price", "2.5")], [("price", "2.5"), ("subtotal", "10")]]
  for form in forms {
    outcome = suffice.complete(order, suffice.read_fields(order, form))
    Console.print("by default: {outcome.record().defaulted.join(", ")}")
    for step in outcome.record().derivations { Console.print("{step}") }
  }
}
```
```
by default: quantity, shipping
subtotal is 2.5, by subtotal = price * quantity
total is 2.5, by total = subtotal + shipping
by default: shipping
quantity is 4, by subtotal = price * quantity
total is 10, by total = subtotal + shipping
```
`Default` takes anything that `Value(x)` does. A field may have one, which has to be of its kind, be
allowed, and be in a row of each lookup that names the field.

A default is a last resort. All that the supplied fields give is derived and checked first. Then each
default is taken in the order in which they were declared, unless its field can be derived by then,
or it would get the record refused or make a product impossible. So defaults never cause a refusal,
and **an earlier default wins over a later one:** a price of 2.5 and a total of 19 take the quantity
of 1, and give a shipping of 16.5.

A product, rounded or not, is *impossible* if its total is known and isn't 0, while its constant or a
known factor is 0, however many factors are missing. A default is passed over if it, or anything
that's derived with it, would do that to a product that wasn't impossible before. So a subtotal of 10
doesn't take a default price of 0, and later defaults get their turns.

A field that took its default, or was derived from one, can still be an addition or be undecided. If
a default quantity of 0 hides the price, then supplying a quantity would finish the record.

That's all that an ordinary form needs. The rest of this page has the fine points of the search, the
timings for large forms, and the full list of what's proved.

## The work limit
Finding additions can take far longer than deriving, so that search has a limit for the whole call.

| `complete(rules, supplied, work_limit: …)` | What happens |
|-|-|
| Left out | The search gets `default_work_limit`, which is 1,000,000,000 units of work. It ends within 3 seconds in an optimized build, and usually within one. `stet run` and `--dev` take about four times as long. |
| `:at_most(units)` | It gets that many units. One takes roughly a nanosecond, or less. |
| `:at_most(0)` | It's skipped. Use this if you only want to derive fields, or to know whether they agree. |
| `:unlimited` | It goes on to its end. Nothing is then undecided, unless rounding, allowed values or defaults keep it from telling. |

Reaching the limit is no refusal. You get the additions that were found, and `undecided` lists the
fields that weren't settled, in the order of `undetermined`, and then any that rest on a default. No
other field can finish the record. So **an empty `additions` only means that no field would do if
`undecided` is empty too.**

The limit counts work and not time, so the same call gives the same answer on any machine. A higher
limit never loses an addition, and never makes a settled field undecided. It has no bearing on
values, derivations, refusals, undetermined fields or obstacles.

### Undecided with no limit
This can happen if a rounded product still lacks a field, or an undetermined field has allowed
values. Unless a lookup or a cycle of exact relations leaves just a list of values to try, the search
then narrows down the range that the field could be in, tries a few values there, and splits it in
two. If 256 ranges have neither finished the record nor ruled the field out, it leaves the field
undecided and goes on to the next. That's enough for forms like the invoice, but may not be where:
- the values that work are few and far apart, as for the whole factors of a large number;
- just one fraction works, and it's too long to reach by halving a range;
- values come ever closer to working, though none does;
- a value works only if it leaves a rounded product exactly one factor. Given the invoice's price and
  tax alone, a rate above 0.5 might, and the rate is now and then undecided.

Otherwise it only happens if the record took a default. A field that might finish the record by
overriding some defaults is tried without each of them in turn, and then with any other defaults that
would be taken in its place. It's left undecided if that fails.

## Speed
Take a loan whose periods are each `interest = balance * rate`, `owed = balance + interest` and
`owed = next_balance + payment`.

**Deriving is exact and has no limit, so it can be slow.** It takes a few microseconds for each
relation while the numbers are short, but each product can make them longer. Just 60 periods take
24 s with a rate of `1e-4999`, which `read_fields` accepts by default. For outside input, set a low
`max_digits`: with a rate of `1e-20`, 60 periods take 0.01 s, and 360 take 1 s.

That isn't enough for a very long chain. Ten years of daily interest at a rate of `499/3650000` take
over a minute, unless the interest is rounded. For such a schema, limit the call's CPU time too. A call
that's stopped returns nothing, so leave room for the search:

```stet
import local/suffice { Relation, Schema }
import tasks

fn main() {
  var relations = List<Relation>()
  for day in 0..30 * 365 {
    relations.push(Relation.product("interest{day}", ["balance{day}", "rate"]))
    relations.push(Relation.sum("owed{day}", ["balance{day}", "interest{day}"]))
    relations.push(Relation.sum("owed{day}", ["balance{day + 1}", "payment"]))
  }

  loan = Schema(relations)
  pairs: List<(Str, Str)> = [("balance0", "200000"), ("payment", "40"), ("rate", "499/3650000")]
  supplied = suffice.read_fields(loan, pairs, max_digits: 20)
  limits = tasks.Limits { cpu: :total(5s) }
  outcome = tasks.isolated(limits: limits, () => suffice.complete(loan, supplied))
    catch tasks.StopReport(_) {
      Console.print("that takes too long")
      return
    }

  Console.print("{outcome.record().values.size} fields are known")
}
```
```
that takes too long
```

Taking defaults is part of deriving, and takes a few microseconds for each. All that follows from a
default is derived before it's passed over, but that's done just once for defaults that lead to each
other, one field at a time. Take lines that each have `tax = net * rate`, `gross = net + tax` and a
default tax of 0, with a total of the grosses that rules that out. 10,000 of them take 0.03 s.

**Other defaults that are passed over can take minutes,** if there are thousands, and each leads to
much of the record or to a very wide relation. The time grows at least with the square of the size,
and the work limit doesn't stop it:

| Defaults that are all passed over | 2,000 | 10,000 |
|-|-|-|
| Each gives different values, as a default tax of 1 does on those lines if their nets differ | 5 s | 200 s |
| Each leads only one way, as a default zone on each line does if a many-to-one lookup gives the rate | 6 s | 270 s |
| Each is on a different field of one long chain of sums, and fails at its end with a different value | 1 s | 35 s |

`sources` goes through just the derivations that are behind the fields that you name. So listing each
field's sources in turn takes 0.05 s for an invoice of 30,000 lines. In a long chain, each field has
all the earlier ones behind it, and the same takes 1 s for 10,000 sums.

The search is slow where there are many missing fields or many rows to try, and where a missing field
is multiplied by itself many times. These loans start at 200000:

| Form | With the default limit | With `:unlimited` |
|-|-|-|
| A blank chain of 100 sums | All 101 offered | 0.02 s |
| A blank chain of 1,000 sums | 382 offered, 619 undecided | 1.3 s |
| 100,000 rows and one other relation | Nothing undecided | 0.2 s |
| 1,000 rows that all fail across a chain of 100 | 88 undecided | 6 s |
| 360 periods at 0.005, down to 0, with no payment | 3 offered, 3 undecided | 1.2 s |
| 120 payments of 1199.10, down to 0, with no rate | Nothing undecided | 0.2 s |
| 360 payments of 1199.10, down to 0, with no rate | 7 undecided | 4 s |
| 120 payments of 1000, interest only, with no rate | 4 offered, 3 undecided | 0.7 s |
| 360 payments of 1000, interest only, with no rate | 7 undecided | 16 s |
| 360 periods at 0.005 with interest rounded to cents, down to 1.04, with no payment | 6 undecided | 2.5 s |
| 360 payments of 1199.10 with interest rounded to cents, down to 1.04, with no rate | 6 undecided | 1.2 s |

## The proofs and tests in full
The proofs cover calls that return or refuse. That no call panics or runs forever is only tested.
The main claims are at the top of `complete` in suffice.stet, and in the lemma below it. meaning.stet,
rounding.stet and allowed.stet say what the declarations mean.

### Proved
The record:
- Every supplied value comes back unchanged.
- Each value is just one of these: supplied, derived, or listed in `defaulted`.
- A record is called complete exactly when it has every field. Otherwise `undetermined` has just the
  fields that it lacks.
- Nothing is guessed. Each derived value comes from earlier ones by a relation that holds, with no
  division by zero and no many-to-one lookup run backward. A rounded product gives a factor only if no
  other allowed value would fit.
- Given the supplied values and the defaults that were taken, no other value for a derived field
  could satisfy the relations and the allowed values.
- A value's `sources` are just the supplied fields that it was derived from, and never a default.
- Adding, subtracting, multiplying and dividing are exact. Only a rounded product is rounded, once and
  in the declared way, which moves it by less than a unit.
- A relation that lacks just one field, named once, either gives it or is listed as an obstacle, with
  that field and its true cause.
- A rounding obstacle means that several values fit. They're just those in its range that are on any
  step. Each end says truly whether it fits, and with a step both do.

Defaults:
- A field in `defaulted` holds its declared default, and the list is in the order of the declarations.
- A default never replaces a supplied value, or one that can be derived from the supplied values, one
  relation at a time.

Refusals, in which defaults have no part:
- A record is refused exactly when one of these is so, and the refusal is about the first that is:
  1. A supplied field is unknown or of the wrong kind. The refusal names such a field.
  2. A supplied or derived value isn't allowed. It names the first such value, and what that breaks.
  3. Those values break a relation. It's about the first such relation.
- A relation that lacks a field is broken in just two cases. One is a lookup that has no row with the
  value that's known. The other is a rounded product that lacks one factor, where the others don't
  multiply to zero and no allowed value fits.
- A refusal's `sources` are just the supplied fields behind the values that it's about.
- A disagreement's two answers differ. The fields named for each are enough, with the relations and
  the allowed values, to leave no other answer. The same goes for the value in a `:no_row`.

The search:
- The work limit changes nothing but the additions and the undecided fields.
- No field is both offered and undecided. At a limit of zero, every undetermined field is undecided.
- Only undetermined fields are offered or undecided, unless a default was taken. Those that are
  undecided keep their order.

Declarations and input:
- A relation has just the fields, and the constant, rounding or rows, that it was declared with.
  It's refused exactly when it repeats a field that it mustn't, its unit isn't positive, or its rows
  are missing, mix kinds or give a key two values.
- An `Allowed` has just what it was declared with, and any step is positive.
- A schema has just its relations, its allowed values, its defaults and the relations' fields, each
  of the kind that they need. It's refused exactly when:
  - two relations need different kinds in one field;
  - allowed values are declared twice for a field, or for one that's unknown or holds text; or
  - a default is for an unknown field, is declared twice, is of the wrong kind, isn't allowed, or is in
    no row of a lookup that names its field.
- `read_fields` returns just the pairs that it was given, with text unchanged and numbers as
  `Number.read` reads them. It refuses exactly when a field is unknown, repeated or unreadable.

### Checked on every call
The package tests these itself before it answers, by checks that are proved:
- No record, whole or partial, has a value that its field doesn't allow.
- A complete record satisfies every relation, and an incomplete one satisfies those whose fields it
  has.
- No default makes a product impossible.
- Supplying an addition's example gives a complete record.
- Reducing a fraction loses nothing, and two answers that are said to differ do so in value.

### Only tested
These are tested by examples and against a plain model on random schemas, which have fractions, text
fields, cycles, rounding, allowed values and defaults:
- **Which defaults are taken:** each one that fits and makes no product impossible, unless its field
  can be derived by its turn.
- **That the search misses nothing:** a field that could finish the record is either offered or
  undecided.
- That a known field is only offered or undecided if it rests on a default.
- That a higher limit keeps each addition and each settled field, and that only rounding, allowed
  values or defaults leave a field undecided with the limit lifted.
- That a repeated call gives the same answer.
- Which relation gives a field when several could, and the order of sources, undetermined fields and
  additions.
- The `relation` text in a derivation, an obstacle or a refusal.

These are only tested too:
- That any part of an invoice like the one above is offered each field whose true value would finish
  it, at the default limit. That goes for one with no defaults, and for one with a default rate of
  0.0825, a default quantity of 1, or both in either order. The test draws prices up to 10000,
  quantities up to 1000 and rates from 0.01 to 0.3.
- That a fraction is always in lowest terms, since `big`'s gcd isn't proved. A lookup relies on that to
  find a number's row. So, where there's a lookup, do the proofs that no other value or answer is
  possible.
- Reading, printing and converting numbers, `Number.round`, `Value(x)` (which also makes a lookup's
  rows), `Default(…)`, and a record's `number` and `text`.
- When an `Allowed` is refused, what an `InvalidSchema` or a refusal from `read_fields` says, and how a
  cause prints.
- The default limit's 3 seconds. timed/costly_searches.stet tries nine kinds of costly form, with and
  without rounding, allowed values and defaults. timed/costly_defaults.stet tries ten in which
  defaults lead to one costly step again and again.
- That passing over defaults that lead to each other, and listing the sources of many lines, stay
  quick. timed/large_forms.stet tries those.
- That each program on this page prints what's shown below it. test/readme.sh runs them.
