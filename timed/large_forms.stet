// Runs forms that have very many fields, each within its own time.

import random
import suffice {
  Allowed, Default, Incomplete, Number, Outcome, Record, Relation, Schema, Value, Values, WorkLimit,
}
import tasks

data Mismatch { message: Text }

fn check(holds: Bool, message: Str) {
  if not holds { fail Mismatch { message } }
}

// It's CPU time that's limited, so that a busy machine doesn't fail.
fn complete_within(
  cpu_limit: Duration,
  name: Str,
  rules: Schema,
  supplied: Values,
  work_limit: WorkLimit = :at_most(suffice.default_work_limit),
) -> Outcome {
  start = Clock.monotonic()
  outcome = tasks.isolated(
    limits: tasks.Limits { cpu: :total(cpu_limit) },
    () => suffice.complete(rules, supplied, work_limit),
  ) catch tasks.StopReport(_) {
    fail Mismatch { message: "{name} wasn't answered within {cpu_limit}" }
  }

  Console.print("{name} took {Clock.monotonic() - start}")
  outcome
}

fn incomplete(take outcome: Outcome) -> Incomplete {
  :incomplete(rest) = outcome else fail Mismatch { message: "it was completed" }
  rest
}

fn numbered(name: Str, count: Size) -> List<Text> { List.filled_by(count, i => "{name}{i}") }

// A default d of 0 hides the rate, so each field that rests on d might override it.
fn check_hidden_rate(name: Str, relations: List<Relation>, parts: [Text], take supplied: Values) {
  rules = Schema([Relation.product("z", ["d", "rate"])] + relations, defaults: [Default("d", 0)])
  supplied["z"] = Value(0)
  for part in parts { supplied[part] = Value(1) }

  rest = incomplete(complete_within(3s, name, rules, supplied))
  check(rest.known.defaulted == ["d"], "d has to take its default")
  check(rest.undetermined == ["rate"], "only the rate may be undetermined")
  check(
    rest.additions.any(addition => addition.field == "rate") != rest.undecided.has("rate"),
    "the rate has to be either offered or undecided",
  )
}

fn check_tree() {
  rows = [(0, 0), (1, 0)]
  var relations = List<Relation>()
  for i in 2..=32767 { relations.push(Relation.lookup("n{i}", "n{i / 2}", rows)) }
  for i in 16384..=32767 { relations.push(Relation.lookup("d", "n{i}", rows)) }

  parts = numbered("p", 100_000)
  relations.push(Relation.sum("total", parts.map(part => part[..]) + ["n1"]))
  check_hidden_rate("the tree", relations, parts, Values())
}

fn check_chain() {
  var relations: List<Relation> = [Relation.sum("b1", ["d"], plus: Number(1))]
  for i in 2..=1000 {
    relations.push(Relation.sum("b{i}", ["b{i - 1}"], plus: Number(1)))
  }

  parts = numbered("p", 100_000)
  relations.push(Relation.product("total", parts.map(part => part[..]) + ["b1000", "q"]))
  check_hidden_rate("the chain", relations, parts, Map.of_pairs([("total", Value(7))]))
}

// Any line's default tax of 0 gives a rate of 0, and so every other line's tax.
fn taxed_lines(count: Size, total: Int, cpu_limit: Duration) -> Outcome {
  var relations = List<Relation>(), supplied = Values()
  for i in 0..count {
    relations.push(Relation.product("tax{i}", ["net{i}", "rate"]))
    relations.push(Relation.sum("gross{i}", ["net{i}", "tax{i}"]))
    supplied["net{i}"] = Value(10)
  }

  grosses = numbered("gross", count)
  relations.push(Relation.sum("total", grosses.map(gross => gross[..])))
  supplied["total"] = Value(total)
  rules = Schema(relations, defaults: numbered("tax", count).map(tax => Default(tax, 0)))
  complete_within(cpu_limit, "a total of {total} for {count} lines", rules, supplied, :at_most(0))
}

fn check_taxed_lines(count: Size, cpu_limit: Duration) {
  rest = incomplete(taxed_lines(count, 11 * count, cpu_limit))
  check(rest.known.defaulted.is_empty(), "a field took its default")
  check(rest.undetermined.size == 2 * count + 1, "{rest.undetermined.size} fields are undetermined")

  check(
    taxed_lines(count, 10 * count, cpu_limit) is :complete(whole)
      and whole.number("rate") == Number(0)
      and whole.defaulted == ["tax0"],
    "only the first tax has to take its default, and give a rate of 0",
  )
}

// What goes wrong once the rate is 0.
type Misfit = disagreement | not_allowed | no_row | impossible

// Returns a relation that gives either field from the other, and what `to` is if `from` is `value`.
fn two_way(edit rng: random.Rng, from: Str, to: Str, value: Int) -> (Relation, Int) {
  n = 1 + rng.below(9)
  match rng.below(4) {
    0 => (Relation.sum(to, [from], plus: Number(n)), value + n)
    1 => (Relation.sum(from, [to], plus: Number(n)), value - n)
    2 => (Relation.product(to, [from], times: Number(n)), value * n)
    else => (Relation.lookup(from, to, [(value, n), (value + 1, 0)]), n)
  }
}

// Draws lines whose defaults each come to a rate of 0, by their own relations. Between them are
// defaults that fit.
fn check_equivalent_defaults(edit rng: random.Rng, misfit: Misfit, count: Size) {
  var relations = List<Relation>(), defaults = List<Default>()
  for i in 0..count {
    var field: Text = "rate", value = 0
    for depth in 0..=rng.below(3) {
      (relation, next) = two_way(edit rng, field, "line{i}.{depth}", value)
      relations.push(relation)
      field = "line{i}.{depth}"
      value = next
    }

    relations.push(Relation.sum("charged{i}", ["fee{i}"]))
    defaults.extend([Default(field, value), Default("fee{i}", i)])
  }

  relations.push(match misfit {
    :disagreement => Relation.product("seven", ["rate", "rate"])
    :not_allowed => Relation.sum("seven", ["rate", "other"])
    :no_row => Relation.lookup("rate", "seven", [(1, 7), (2, 7)])
    :impossible => Relation.product("seven", ["rate", "other"])
  })

  rng.shuffle(edit relations)
  allowed: List<Allowed> = if misfit == :not_allowed {
    [Allowed("other", maximum: Number(6))]
  } else {
    []
  }

  rules = Schema(relations, allowed, defaults)
  supplied: Values = Map.of_pairs([("seven", Value(7))])
  outcome = complete_within(1s, "{misfit} for {count} defaults", rules, supplied, :at_most(0))
  check(outcome.record().defaulted == numbered("fee", count), "just the fees take their defaults")
}

fn sources_of_each_field(name: Str, record: Record) -> Map<Text, List<Text>> {
  start = Clock.monotonic()
  sources = tasks.isolated(
    limits: tasks.Limits { cpu: :total(1s) },
    () => Map.of(record.values.keys(), field => (field, record.sources([field]))),
  ) catch tasks.StopReport(_) {
    fail Mismatch { message: "the sources of {name} weren't listed within 1s" }
  }

  Console.print("the sources of {name} took {Clock.monotonic() - start}")
  sources
}

fn check_plain_lines(count: Size) {
  var relations = List<Relation>(), supplied = Values(), expected = Map<Text, List<Text>>()
  for i in 0..count {
    relations.push(Relation.product("net{i}", ["price{i}", "quantity{i}"]))
    supplied["price{i}"] = Value(20)
    supplied["quantity{i}"] = Value(3)
    expected["net{i}"] = ["price{i}", "quantity{i}"]
  }

  nets = numbered("net", count)
  relations.push(Relation.sum("total", nets.map(net => net[..])))
  expected["total"] = supplied.keys()
  for field, _ in supplied { expected[field] = [field] }

  record = suffice.complete(Schema(relations), supplied).record()
  check(record.number("total") == Number(60 * count), "the total is wrong")
  check(sources_of_each_field("the plain lines", record) == expected, "some sources are wrong")
}

// Draws lines whose fields are supplied in any order, defaulted, derived or left undetermined. A
// call that goes through all the fields of any of those kinds makes this slow.
fn check_mixed_lines(edit rng: random.Rng, count: Size) {
  var relations = List<Relation>(), defaults = List<Default>(), given = List<Text>()
  for i in 0..count {
    relations.push(Relation.sum("end{i}", ["start{i}", "hours{i}"]))
    for field in relations[i].fields() {
      match rng.below(3) {
        0 => given.push(field)
        1 => defaults.push(Default(field, 0))
        else => {}
      }
    }
  }

  rng.shuffle(edit given)
  supplied = Map.of(given, field => (field, Value(0)))
  record = suffice.complete(Schema(relations, defaults: defaults), supplied, :at_most(0)).record()

  var expected = Map.of(given, field => (field, List.filled(1, field)))
  for field in record.defaulted { expected[field] = [] }
  for step in record.derivations {
    positions = step.inputs.filter_map(input => supplied.position(input))
    expected[step.field] = positions.sorted().map(position => given[position])
  }

  check(sources_of_each_field("the mixed lines", record) == expected, "some sources are wrong")
}

fn main() {
  check_tree()
  check_chain()
  check_taxed_lines(2000, 1s)
  check_taxed_lines(10_000, 10s)
  check_plain_lines(30_000)

  var rng = random.new(1)
  for misfit in Misfit.all { check_equivalent_defaults(edit rng, misfit, 5000) }
  check_mixed_lines(edit rng, 30_000)
}
