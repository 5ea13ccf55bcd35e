// Runs forms that have very many fields, each within its own time. An argument sets the seed.

import random
import suffice { Allowed, Default, Number, Outcome, Record, Relation, Schema, Value, Values }
import ./support/form { Form, numbered }
import ./support/harness {
  check, check_offered_or_undecided, expect_incomplete, promised_time, run_within, seeded_rng,
}

// A default d of 0 hides the rate, so each field that rests on d might override it.
fn check_hidden_rate(name: Str, take form: Form) {
  form.relations.insert(0, Relation.product("z", ["d", "rate"]))
  form.defaults.push(Default("d", 0))
  form.supplied["z"] = Value(0)

  rest = expect_incomplete(form.complete_within(promised_time, name))
  check(rest.known.defaulted == ["d"], "d has to take its default")
  check(rest.undetermined == ["rate"], "only the rate may be undetermined")
  check_offered_or_undecided(rest, "rate")
}

fn check_tree() {
  var form = Form {}
  form.add_tree(leaves: 16_384, rows: [(0, 0), (1, 0)])
  parts = form.supply_ones(100_000)
  form.relations.push(Relation.sum("total", parts.map(part => part[..]) + ["n1"]))
  check_hidden_rate("the tree", form)
}

fn check_chain() {
  var form = Form { relations: [Relation.sum("b1", ["d"], plus: Number(1))] }
  for i in 2..=1000 {
    form.relations.push(Relation.sum("b{i}", ["b{i - 1}"], plus: Number(1)))
  }

  parts = form.supply_ones(100_000)
  form.relations.push(Relation.product("total", parts.map(part => part[..]) + ["b1000", "q"]))
  form.supplied["total"] = Value(7)
  check_hidden_rate("the chain", form)
}

// Any line's default tax of 0 gives a rate of 0, and so every other line's tax.
fn taxed_lines(count: Size, total: Int, cpu_limit: Duration) -> Outcome {
  var relations = List<Relation>(), supplied = Values()
  for i in 0..count {
    relations.push(Relation.product("tax{i}", ["net{i}", "rate"]))
    relations.push(Relation.sum("gross{i}", ["net{i}", "tax{i}"]))
    supplied["net{i}"] = Value(10)
  }

  grosses = numbered("gross", count)
  relations.push(Relation.sum("total", grosses.map(gross => gross[..])))
  supplied["total"] = Value(total)
  defaults = numbered("tax", count).map(tax => Default(tax, 0))
  form = Form { relations, defaults, supplied }
  form.complete_within(cpu_limit, "a total of {total} for {count} lines", :at_most(0))
}

fn check_taxed_lines(count: Size, cpu_limit: Duration) {
  rest = expect_incomplete(taxed_lines(count, 11 * count, cpu_limit))
  check(rest.known.defaulted.is_empty(), "a field took its default")
  check(rest.undetermined.size == 2 * count + 1, "{rest.undetermined.size} fields are undetermined")

  check(
    taxed_lines(count, 10 * count, cpu_limit) is :complete(whole)
      and whole.number("rate") == Number(0)
      and whole.defaulted == ["tax0"],
    "only the first tax has to take its default, and give a rate of 0",
  )
}

// What goes wrong once the rate is 0.
type Misfit = disagreement | not_allowed | no_row | impossible

// Returns a relation that gives either field from the other, and what `to` is if `from` is `value`.
fn two_way(edit rng: random.Rng, from: Str, to: Str, value: Int) -> (Relation, Int) {
  n = 1 + rng.below(9)
  match rng.below(4) {
    0 => (Relation.sum(to, [from], plus: Number(n)), value + n)
    1 => (Relation.sum(from, [to], plus: Number(n)), value - n)
    2 => (Relation.product(to, [from], times: Number(n)), value * n)
    else => (Relation.lookup(from, to, [(value, n), (value + 1, 0)]), n)
  }
}

// Draws lines whose defaults each come to a rate of 0, by their own relations. Between them are
// defaults that fit.
fn check_equivalent_defaults(edit rng: random.Rng, misfit: Misfit, count: Size) {
  var relations = List<Relation>(), defaults = List<Default>()
  for i in 0..count {
    var field: Text = "rate", value = 0
    for depth in 0..=rng.below(3) {
      (relation, next) = two_way(edit rng, field, "line{i}.{depth}", value)
      relations.push(relation)
      field = "line{i}.{depth}"
      value = next
    }

    relations.push(Relation.sum("charged{i}", ["fee{i}"]))
    defaults.extend([Default(field, value), Default("fee{i}", i)])
  }

  relations.push(match misfit {
    :disagreement => Relation.product("seven", ["rate", "rate"])
    :not_allowed => Relation.sum("seven", ["rate", "other"])
    :no_row => Relation.lookup("rate", "seven", [(1, 7), (2, 7)])
    :impossible => Relation.product("seven", ["rate", "other"])
  })

  rng.shuffle(edit relations)
  allowed: List<Allowed> = if misfit == :not_allowed {
    [Allowed("other", maximum: Number(6))]
  } else {
    []
  }

  form = Form { relations, allowed, defaults, supplied: Map.of_pairs([("seven", Value(7))]) }
  outcome = form.complete_within(1s, "{misfit} for {count} defaults", :at_most(0))
  check(outcome.record().defaulted == numbered("fee", count), "just the fees take their defaults")
}

fn sources_of_each_field(name: Str, record: Record) -> Map<Text, List<Text>> {
  run_within(1s, "the sources of {name}", () => {
    Map.of(record.values.keys(), field => (field, record.sources([field])))
  })
}

fn check_plain_lines(count: Size) {
  var relations = List<Relation>(), supplied = Values(), expected = Map<Text, List<Text>>()
  for i in 0..count {
    relations.push(Relation.product("net{i}", ["price{i}", "quantity{i}"]))
    supplied["price{i}"] = Value(20)
    supplied["quantity{i}"] = Value(3)
    expected["net{i}"] = ["price{i}", "quantity{i}"]
  }

  nets = numbered("net", count)
  relations.push(Relation.sum("total", nets.map(net => net[..])))
  expected["total"] = supplied.keys()
  for field, _ in supplied { expected[field] = [field] }

  record = suffice.complete(Schema(relations), supplied).record()
  check(record.number("total") == Number(60 * count), "the total is wrong")
  check(sources_of_each_field("the plain lines", record) == expected, "some sources are wrong")
}

// Draws lines whose fields are supplied in any order, defaulted, derived or left undetermined. A
// call that goes through all the fields of any of those kinds makes this slow.
fn check_mixed_lines(edit rng: random.Rng, count: Size) {
  var relations = List<Relation>(), defaults = List<Default>(), given = List<Text>()
  for i in 0..count {
    relations.push(Relation.sum("end{i}", ["start{i}", "hours{i}"]))
    for field in relations[i].fields() {
      match rng.below(3) {
        0 => given.push(field)
        1 => defaults.push(Default(field, 0))
        else => {}
      }
    }
  }

  rng.shuffle(edit given)
  supplied = Map.of(given, field => (field, Value(0)))
  record = suffice.complete(Schema(relations, defaults: defaults), supplied, :at_most(0)).record()

  var expected = Map.of(given, field => (field, List.filled(1, field)))
  for field in record.defaulted { expected[field] = [] }
  for step in record.derivations {
    positions = step.inputs.filter_map(input => supplied.position(input))
    expected[step.field] = positions.sorted().map(position => given[position])
  }

  check(sources_of_each_field("the mixed lines", record) == expected, "some sources are wrong")
}

fn main() {
  check_tree()
  check_chain()
  check_taxed_lines(2000, 1s)
  check_taxed_lines(10_000, 10s)
  check_plain_lines(30_000)

  var rng = seeded_rng()
  for misfit in Misfit.all { check_equivalent_defaults(edit rng, misfit, 5000) }
  check_mixed_lines(edit rng, 30_000)
}
