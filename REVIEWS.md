# Reviews

## 2027-01-08, of 727bfc4 (a second look)
The code is the same as in the review below, so its bug is still open. I found one more, which is
minor and about time too. I found no wrong answer and no panic.

### Bug: listing each value's sources takes minutes on a very large record
Declare `net{i} = price{i} * quantity{i}` for each line, and a total that's the sum of the nets.
Supply each price as 20 and each quantity as 3. Then call `record.sources([field])` for each field,
as a program that shows where each value came from would.

| Lines | `complete` | `sources` of each field | The same lists, by one pass of my own over `derivations` |
|-|-|-|-|
| 1,000 | 0.002 s | 0.1 s | 0.001 s |
| 10,000 | 0.02 s | **13 s** | 0.006 s |
| 30,000 | 0.08 s | **128 s** | 0.04 s |

Those are after `stet build`. The lists are right, but should take about a second at most, since all
but the total's have just one or two names. README.md doesn't say that `sources` can be slow. A form
of ordinary size isn't affected.

### For the owner to decide
README.md names both of these, so I don't count them as bugs.
1. **With two defaults, an ordinary form can be offered nothing, though one field would finish it.**
   Give README.md's invoice a default rate of 0.0825, and then a default quantity of 1. Supply a price
   of 100 and a gross of 120. Even with `:unlimited`, nothing is offered, and net, quantity, tax and
   rate are undecided. Yet adding a rate of 0.2 completes it, as one item.
2. **A loan with daily interest takes minutes to derive, though its input is short.** Take README.md's
   loan from 200000, with a payment of 40 and a rate of `499/3650000` (4.99% a year). Five years (1,825
   periods) take 10 s, and ten take 74 s. I stopped thirty after 400 s. A low `max_digits` is no help
   here. Much of that is the price of exact answers, as Python's fractions take 18 s for ten years.
   With interest rounded to cents, ten years take 0.015 s.

### What I tried
All of it was from a separate program.
- 507,000 random forms built from known answers, with up to 16 relations and 6 defaults, and numbers
  that include 25-digit fractions, 2^63 and multiples of the prime that the search uses. None was
  refused, and every example finished its record. No field that was ruled out was finished by its true
  value, or by its value in another example's record. A higher limit never lost anything. Shuffling
  the relations and the supplied fields changed no value, and never ruled out a field that had been
  offered.
- That a schema with no defaults "answers as today, and is no slower", against fa534e5. The 253,000 of
  those forms that had none got the same answers, at the default limit and at a random one. Of six
  timed calls, five were no slower, and one took 3.1 microseconds against 3.0.
- 369,000 parts of invoices with up to 20 lines, a rounded discount, a tax zone and shipping, with and
  without defaults. A field whose true value would finish one was always offered if there were no
  defaults, and otherwise offered or undecided. The slowest took 0.34 s.
- 29 costly forms with no defaults, against the 3 seconds. A chain of 500,000 sums took 2.9 s, and the
  rest 1.7 s or less.
- Eight rows of README.md's table of speeds. The counts were exact, and the times within a factor of 2.
- README.md's CPU limit, which stopped each long derivation at 5 s, and 200 calls in concurrent tasks
  with different work limits, which answered as they do one at a time.
- Lookups with Decimal keys and with text that looks like numbers, exponents at the ends of Int, and
  odd arguments to the demo.

## 2027-01-08, of d9ed367 (after defaults)
I found one bug, which is about time. I found no wrong answer and no panic.

### Bug: with a default, the search can take 30 s at the default limit
README.md says that with the limit left out, the search "ends within 3 seconds in an optimized
build". Both forms below are large, but they derive in a third of a second or less, so that's the
search's time. Each has `z = d * rate` and `Default("d", 0)`. Supply z = 0, and 1 for each of p0 to
p99999, and leave out d.

| Other relations | `:at_most(0)` | Default limit | Default limit, with d = 0 supplied |
|-|-|-|-|
| A tree: `lookup("n{i}", "n{i / 2}", rows)` for i from 2 to 32767, and `lookup("d", "n{i}", rows)` for i from 16384 to 32767, where the rows are `[(0, 0), (1, 0)]`. Then total = p0 + … + p99999 + n1. | 0.3 s | **30 s** | 0.3 s |
| A chain: b1 = d + 1, b2 = b1 + 1 and so on to b1000. Then total = p0 * … * p99999 * b1000 * q, with a total of 7 supplied too. | 0.1 s | **3.5 to 4.4 s** | 0.2 s |

I timed `complete` alone, after `stet build`, at least twice. It rightly offers the rate, but should
answer within 3 s, with more fields undecided if need be. A tree of half that size with 20,000 parts
takes 2.6 s.

### For the owner to decide
README.md or NOTES.md names each of these, so I don't count them as bugs. "The order" and "the
invoice" are README.md's.
1. **Defaults that are passed over can take minutes, and no limit stops that.** Give each line
   `tax{i} = net{i} * rate`, `gross{i} = net{i} + tax{i}` and a default tax of 0, and let the total be
   the sum of the grosses. Supply each net, and a total that's more than their sum. At `:at_most(0)`,
   2,000 lines take 4.7 s and 10,000 take 154 s, against 0.015 s with no defaults. README.md's only
   figure for this is 1 s for 2,000.
2. **A default can turn an ordinary form into a surprising record that's called complete.** The order
   with price 2.5 and total 10 gets a quantity of 1 and a shipping of 7.5, and not four items shipped
   free. With a total of 2, the shipping is -0.5. Only `defaulted` hints at it, since the shipping's
   sources are just price and total.
3. **An incomplete record can hold a default that the supplied values rule out.** With a default
   price of 0 and a subtotal of 10, the price is 0. That also shuts out a later default quantity of 1,
   which would have completed the order.
4. **A form that can never be right isn't always refused.** The order with price 0, subtotal 5 and
   shipping 1 is just incomplete, with nothing offered and nothing undecided.
5. **A few bytes of input can stall deriving.** A loan of 60 periods with a rate of `1e-4999`, which
   `read_fields` accepts by default, took 14 s to refuse.

### What I tried
- 795,000 random calls against a model of my own, with up to nine relations, cycles, zeros, lookups,
  rounding, allowed values and defaults. Values, defaults taken and whether a record was refused all
  agreed. Every example finished its record, and none of my trial values finished it for a field
  that was ruled out.
- 102,500 parts of invoices that were built from known answers, with and without defaults.
- Invoices of up to 10,000 lines and loans of up to 360 periods, with defaults, and four more seeds of
  timed/costly_searches.stet. At the default limit, each took under a second.
- From a separate program: README.md's four whole examples, each kind of invalid default, printing a
  cause, empty and accented names, an empty schema, a record fed back in, odd number text, and
  conversions at the ends of Int and Decimal.
