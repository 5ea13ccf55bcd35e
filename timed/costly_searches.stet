// Draws forms that are quick to derive and costly to search, each kind in its own way. With the
// default limit, every one has to be answered within 3 s. An argument sets the seed.

import random
import suffice { Number, Relation, Schema, Value }
import tasks

data Form { relations: List<Relation>, supplied: List<(Text, Number)> = [] }
data TooSlow { forms: List<Text> }

type Kind = loan | powers | chain | rows | wide | divisors | quotients | islands | long_names

// `count` is how many times a part repeats, and `digits` is how long its numbers are.
data Plan { kind: Kind, count: Size, digits: Size }

table most_parts(kind: Kind) -> Size {
  :powers                     => 60
  :loan or :divisors          => 1000
  :quotients or :long_names   => 1000
  :chain or :wide or :islands => 20_000
  :rows                       => 100_000
}

fn whole(edit rng: random.Rng, digits: Size) -> Number {
  text = List.filled_by(digits, _ => "{1 + rng.below(9)}").join("")
  Number.read(text) else panic("these are digits, and not too many")
}

fn number(edit rng: random.Rng, digits: Size) -> Number {
  top = whole(edit rng, digits)
  if rng.below(2) == 0 { return top }

  top.div(whole(edit rng, digits)) else panic("no digit is zero")
}

// Leads from x0 to x{count}, by sums or by products.
fn chain(edit rng: random.Rng, count: Size, digits: Size, x: Str = "x") -> List<Relation> {
  constant = number(edit rng, digits)
  if rng.below(2) == 0 {
    List.filled_by(count, i => Relation.sum("{x}{i + 1}", ["{x}{i}"], plus: constant))
  } else {
    List.filled_by(count, i => Relation.product("{x}{i + 1}", ["{x}{i}"], times: constant))
  }
}

fn repeated<E>(count: Size, piece: fn(Int) -> List<Relation> fails E) -> List<Relation> fails E {
  List.filled_by(count, i => i).flat_map(i => piece(i))
}

fn draw(edit rng: random.Rng, plan: Plan) -> Form {
  Plan { kind, count, digits } = plan
  (a, b) = (number(edit rng, digits), number(edit rng, digits))
  match kind {
    :loan => Form {
      relations: repeated(count, i => [
        Relation.product("interest{i}", ["balance{i}", "rate"]),
        Relation.sum("owed{i}", ["balance{i}", "interest{i}"]),
        Relation.sum("owed{i}", ["balance{i + 1}", "payment"]),
      ]),
      supplied: [
        ("balance0", a),
        (if rng.below(3) == 0 { "rate" } else { "payment" }, b),
        ("balance{count}", if rng.below(2) == 0 { a } else { Number(0) }),
      ],
    }
    :powers => Form {
      relations: chain(edit rng, 1, digits)
        + List.filled_by(count, i => Relation.product("x{i + 2}", ["x{i + 1}", "x{i + 1}"])),
      supplied: if rng.below(2) == 0 { [("x{count + 1}", a)] } else { [] },
    }
    :chain => Form { relations: chain(edit rng, count, digits) }
    :rows => Form {
      relations: chain(edit rng, 100, digits) + [
        Relation.lookup("item", "x0", List.filled_by(count, i => ("s{i}", i))),
        Relation.product("area", ["x100", "x100"]),
      ],
      supplied: [("area", Number(-1))],
    }
    :wide => {
      parts = List.filled_by(count, i => "part{i}")
      names = (parts + ["missing"])
      operands = names.map(name => name[..])
      Form {
        relations: [
          if rng.below(2) == 0 {
            Relation.sum("all", operands)
          } else {
            Relation.product("all", operands)
          },
        ],
        supplied: parts.map(
          name => (name, if rng.below(2) == 0 { a } else { number(edit rng, 6) })
        ),
      }
    }
    :divisors => Form {
      relations: repeated(count, i => [
        Relation.sum("x", ["gap{i}"], plus: Number(i)),
        Relation.product("whole", ["gap{i}", "share{i}"]),
      ]),
      supplied: [("whole", a)],
    }
    :quotients => Form {
      relations: repeated(count, i => [
        Relation.product("whole", ["x{i}", "share{i}"]),
        Relation.sum("x{i + 1}", ["x{i}", "share{i}"]),
      ]),
      supplied: [("whole", a), ("x{count}", b)],
    }
    :islands => Form { relations: List.filled_by(count, i => Relation.sum("x{i}", ["y{i}"])) }
    :long_names => Form { relations: chain(edit rng, count, 1, "x".repeat(digits)) }
  }
}

// It's CPU time that's limited, so that a busy machine doesn't fail.
fn is_answered_in_time(form: Form) -> Bool {
  rules = Schema(form.relations)
  supplied = Map.of(form.supplied, pair => (pair.0, Value(pair.1)))
  tasks.isolated(
    limits: tasks.Limits { cpu: :total(3s) },
    () => suffice.complete(rules, supplied) is :incomplete(_),
  ) catch tasks.StopReport(_) {
    false
  }
}

fn main() {
  seed = if Env.args() is [word] { word.to_u64() else panic("a seed is a number") } else { 1 }
  var rng = random.new(seed), slow = List<Text>()
  for kind in Kind.all {
    for digits in [Size(1), 2, 40, 5000] {
      plan = Plan { kind, count: 2 + (rng.below(most_parts(kind)) >> rng.below(4)), digits }
      form = draw(edit rng, plan)
      start = Clock.monotonic()
      if not is_answered_in_time(form) { slow.push("{plan}") }
      Console.print("{plan} took {Clock.monotonic() - start}")
    }
  }

  if not slow.is_empty() { fail TooSlow { forms: slow } }
}
