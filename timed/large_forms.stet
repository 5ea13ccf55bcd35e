// Runs forms that have very many fields, each within its own time.

import suffice { Default, Incomplete, Number, Outcome, Relation, Schema, Value, Values, WorkLimit }
import tasks

data Mismatch { message: Text }

fn check(holds: Bool, message: Str) {
  if not holds { fail Mismatch { message } }
}

// It's CPU time that's limited, so that a busy machine doesn't fail.
fn complete_within(
  cpu_limit: Duration,
  name: Str,
  rules: Schema,
  supplied: Values,
  work_limit: WorkLimit = :at_most(suffice.default_work_limit),
) -> Outcome {
  start = Clock.monotonic()
  outcome = tasks.isolated(
    limits: tasks.Limits { cpu: :total(cpu_limit) },
    () => suffice.complete(rules, supplied, work_limit),
  ) catch tasks.StopReport(_) {
    fail Mismatch { message: "{name} wasn't answered within {cpu_limit}" }
  }

  Console.print("{name} took {Clock.monotonic() - start}")
  outcome
}

fn incomplete(take outcome: Outcome) -> Incomplete {
  :incomplete(rest) = outcome else fail Mismatch { message: "it was completed" }
  rest
}

fn numbered(name: Str, count: Size) -> List<Text> { List.filled_by(count, i => "{name}{i}") }

// A default d of 0 hides the rate, so each field that rests on d might override it.
fn check_hidden_rate(name: Str, relations: List<Relation>, parts: [Text], take supplied: Values) {
  rules = Schema([Relation.product("z", ["d", "rate"])] + relations, defaults: [Default("d", 0)])
  supplied["z"] = Value(0)
  for part in parts { supplied[part] = Value(1) }

  rest = incomplete(complete_within(3s, name, rules, supplied))
  check(rest.known.defaulted == ["d"], "d has to take its default")
  check(rest.undetermined == ["rate"], "only the rate may be undetermined")
  check(
    rest.additions.any(addition => addition.field == "rate") != rest.undecided.has("rate"),
    "the rate has to be either offered or undecided",
  )
}

fn check_tree() {
  rows = [(0, 0), (1, 0)]
  var relations = List<Relation>()
  for i in 2..=32767 { relations.push(Relation.lookup("n{i}", "n{i / 2}", rows)) }
  for i in 16384..=32767 { relations.push(Relation.lookup("d", "n{i}", rows)) }

  parts = numbered("p", 100_000)
  relations.push(Relation.sum("total", parts.map(part => part[..]) + ["n1"]))
  check_hidden_rate("the tree", relations, parts, Values())
}

fn check_chain() {
  var relations: List<Relation> = [Relation.sum("b1", ["d"], plus: Number(1))]
  for i in 2..=1000 {
    relations.push(Relation.sum("b{i}", ["b{i - 1}"], plus: Number(1)))
  }

  parts = numbered("p", 100_000)
  relations.push(Relation.product("total", parts.map(part => part[..]) + ["b1000", "q"]))
  check_hidden_rate("the chain", relations, parts, Map.of_pairs([("total", Value(7))]))
}

// Any line's default tax of 0 gives a rate of 0, and so every other line's tax.
fn taxed_lines(count: Size, total: Int, cpu_limit: Duration) -> Outcome {
  var relations = List<Relation>(), supplied = Values()
  for i in 0..count {
    relations.push(Relation.product("tax{i}", ["net{i}", "rate"]))
    relations.push(Relation.sum("gross{i}", ["net{i}", "tax{i}"]))
    supplied["net{i}"] = Value(10)
  }

  grosses = numbered("gross", count)
  relations.push(Relation.sum("total", grosses.map(gross => gross[..])))
  supplied["total"] = Value(total)
  rules = Schema(relations, defaults: numbered("tax", count).map(tax => Default(tax, 0)))
  complete_within(cpu_limit, "a total of {total} for {count} lines", rules, supplied, :at_most(0))
}

fn check_taxed_lines(count: Size, cpu_limit: Duration) {
  rest = incomplete(taxed_lines(count, 11 * count, cpu_limit))
  check(rest.known.defaulted.is_empty(), "a field took its default")
  check(rest.undetermined.size == 2 * count + 1, "{rest.undetermined.size} fields are undetermined")

  check(
    taxed_lines(count, 10 * count, cpu_limit) is :complete(whole)
      and whole.number("rate") == Number(0)
      and whole.defaulted == ["tax0"],
    "only the first tax has to take its default, and give a rate of 0",
  )
}

fn main() {
  check_tree()
  check_chain()
  check_taxed_lines(2000, 1s)
  check_taxed_lines(10_000, 10s)
}
