# Reviews

## 2027-01-08, of d9ed367 (after defaults)
I found one bug, which is about time. I found no wrong answer and no panic.

### Bug: with a default, the search can take 30 s at the default limit
README.md says that with the limit left out, the search "ends within 3 seconds in an optimized
build". Both forms below are large, but they derive in a third of a second or less, so that's the
search's time. Each has `z = d * rate` and `Default("d", 0)`. Supply z = 0, and 1 for each of p0 to
p99999, and leave out d.

| Other relations | `:at_most(0)` | Default limit | Default limit, with d = 0 supplied |
|-|-|-|-|
| A tree: `lookup("n{i}", "n{i / 2}", rows)` for i from 2 to 32767, and `lookup("d", "n{i}", rows)` for i from 16384 to 32767, where the rows are `[(0, 0), (1, 0)]`. Then total = p0 + … + p99999 + n1. | 0.3 s | **30 s** | 0.3 s |
| A chain: b1 = d + 1, b2 = b1 + 1 and so on to b1000. Then total = p0 * … * p99999 * b1000 * q, with a total of 7 supplied too. | 0.1 s | **3.5 to 4.4 s** | 0.2 s |

I timed `complete` alone, after `stet build`, at least twice. It rightly offers the rate, but should
answer within 3 s, with more fields undecided if need be. A tree of half that size with 20,000 parts
takes 2.6 s.

### For the owner to decide
README.md or NOTES.md names each of these, so I don't count them as bugs. "The order" and "the
invoice" are README.md's.
1. **Defaults that are passed over can take minutes, and no limit stops that.** Give each line
   `tax{i} = net{i} * rate`, `gross{i} = net{i} + tax{i}` and a default tax of 0, and let the total be
   the sum of the grosses. Supply each net, and a total that's more than their sum. At `:at_most(0)`,
   2,000 lines take 4.7 s and 10,000 take 154 s, against 0.015 s with no defaults. README.md's only
   figure for this is 1 s for 2,000.
2. **A default can turn an ordinary form into a surprising record that's called complete.** The order
   with price 2.5 and total 10 gets a quantity of 1 and a shipping of 7.5, and not four items shipped
   free. With a total of 2, the shipping is -0.5. Only `defaulted` hints at it, since the shipping's
   sources are just price and total.
3. **An incomplete record can hold a default that the supplied values rule out.** With a default
   price of 0 and a subtotal of 10, the price is 0. That also shuts out a later default quantity of 1,
   which would have completed the order.
4. **A form that can never be right isn't always refused.** The order with price 0, subtotal 5 and
   shipping 1 is just incomplete, with nothing offered and nothing undecided.
5. **A few bytes of input can stall deriving.** A loan of 60 periods with a rate of `1e-4999`, which
   `read_fields` accepts by default, took 14 s to refuse.

### What I tried
- 795,000 random calls against a model of my own, with up to nine relations, cycles, zeros, lookups,
  rounding, allowed values and defaults. Values, defaults taken and whether a record was refused all
  agreed. Every example finished its record, and none of my trial values finished it for a field
  that was ruled out.
- 102,500 parts of invoices that were built from known answers, with and without defaults.
- Invoices of up to 10,000 lines and loans of up to 360 periods, with defaults, and four more seeds of
  timed/costly_searches.stet. At the default limit, each took under a second.
- From a separate program: README.md's four whole examples, each kind of invalid default, printing a
  cause, empty and accented names, an empty schema, a record fed back in, odd number text, and
  conversions at the ends of Int and Decimal.
