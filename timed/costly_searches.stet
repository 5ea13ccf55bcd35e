// Draws forms that are quick to derive and costly to search, each shape in its own way. With the
// default limit, every one has to be answered within 3 s. An argument sets the seed.

import random
import suffice { Allowed, Default, Number, Relation, Value, Values }
import ./support/form { Form, numbered }
import ./support/harness { expect_incomplete, seeded_rng }
import ./support/survey { Survey }

type Shape = loan | powers | chain | rows | wide | divisors | quotients | islands | long_names

// `limits` gives each missing field allowed values.
type Features = plain | rounding | limits | both

// `count` is how many times a part repeats, and `digits` is how long its numbers are.
data Plan { shape: Shape, count: Size, digits: Size, features: Features }

table most_parts(shape: Shape) -> Size {
  :powers                     => 60
  :loan or :divisors          => 1000
  :quotients or :long_names   => 1000
  :chain or :wide or :islands => 20_000
  :rows                       => 100_000
}

fn whole(edit rng: random.Rng, digits: Size) -> Number {
  text = List.filled_by(digits, _ => "{1 + rng.below(9)}").join("")
  Number.read(text) else panic("these are digits, and not too many")
}

fn number(edit rng: random.Rng, digits: Size) -> Number {
  top = whole(edit rng, digits)
  if rng.below(2) == 0 { return top }

  top.div(whole(edit rng, digits)) else panic("no digit is zero")
}

// Leads from x0 to x{count}, by sums or by products.
fn chain(edit rng: random.Rng, count: Size, digits: Size, x: Str = "x") -> List<Relation> {
  constant = number(edit rng, digits)
  if rng.below(2) == 0 {
    List.filled_by(count, i => Relation.sum("{x}{i + 1}", ["{x}{i}"], plus: constant))
  } else {
    List.filled_by(count, i => Relation.product("{x}{i + 1}", ["{x}{i}"], times: constant))
  }
}

fn product(unit: Number?, total: Str, factors: [Str]) -> Relation {
  Relation.rounded_product(
    total,
    factors,
    unit else return Relation.product(total, factors),
    :half_even,
  )
}

fn repeated<E>(count: Size, piece: fn(Int) -> List<Relation> fails E) -> List<Relation> fails E {
  List.filled_by(count, i => i).flat_map(i => piece(i))
}

fn values_of(numbers: [(Text, Number)]) -> Values {
  Map.of(numbers, pair => (pair.0, Value(pair.1)))
}

fn draw(edit rng: random.Rng, plan: Plan) -> Form {
  Plan { shape, count, digits, features } = plan
  (a, b) = (number(edit rng, digits), number(edit rng, digits))
  unit = if features is :rounding | :both { a.div(Number(1000)) } else { none }
  match shape {
    :loan => Form {
      relations: repeated(count, i => [
        product(unit, "interest{i}", ["balance{i}", "rate"]),
        Relation.sum("owed{i}", ["balance{i}", "interest{i}"]),
        Relation.sum("owed{i}", ["balance{i + 1}", "payment"]),
      ]),
      supplied: values_of([
        ("balance0", a),
        (if rng.below(3) == 0 { "rate" } else { "payment" }, b),
        ("balance{count}", if rng.below(2) == 0 { a } else { Number(0) }),
      ]),
    }
    :powers => Form {
      relations: chain(edit rng, 1, digits)
        + List.filled_by(count, i => product(unit, "x{i + 2}", ["x{i + 1}", "x{i + 1}"])),
      supplied: if rng.below(2) == 0 { values_of([("x{count + 1}", a)]) } else { Values() },
    }
    :chain => Form { relations: chain(edit rng, count, digits) }
    :rows => Form {
      relations: chain(edit rng, 100, digits) + [
        Relation.lookup("item", "x0", List.filled_by(count, i => ("s{i}", i))),
        Relation.product("area", ["x100", "x100"]),
      ],
      supplied: values_of([("area", Number(-1))]),
    }
    :wide => {
      parts = numbered("part", count)
      names = (parts + ["missing"])
      operands = names.map(name => name[..])
      Form {
        relations: [
          if rng.below(2) == 0 {
            Relation.sum("all", operands)
          } else {
            product(unit, "all", operands)
          },
        ],
        supplied: values_of(
          parts.map(name => (name, if rng.below(2) == 0 { a } else { number(edit rng, 6) }))
        ),
      }
    }
    :divisors => Form {
      relations: repeated(count, i => [
        Relation.sum("x", ["gap{i}"], plus: Number(i)),
        product(unit, "whole", ["gap{i}", "share{i}"]),
      ]),
      supplied: values_of([("whole", a)]),
    }
    :quotients => Form {
      relations: repeated(count, i => [
        product(unit, "whole", ["x{i}", "share{i}"]),
        Relation.sum("x{i + 1}", ["x{i}", "share{i}"]),
      ]),
      supplied: values_of([("whole", a), ("x{count}", b)]),
    }
    :islands => Form { relations: List.filled_by(count, i => Relation.sum("x{i}", ["y{i}"])) }
    :long_names => Form { relations: chain(edit rng, count, 1, "x".repeat(digits)) }
  }
}

// The minimum is one that the first guesses don't meet.
fn limits_for(edit rng: random.Rng, form: Form, digits: Size) -> List<Allowed> {
  rules = form.schema()
  rest = expect_incomplete(suffice.complete(rules, form.supplied, :at_most(0)))
  minimum = Number(5).add(number(edit rng, digits))
  step = if rng.below(2) == 0 { Number(1).div(whole(edit rng, digits)) } else { none }
  rest.undetermined
    .filter(field => rules.kind_of(field) == :number)
    .map(field => Allowed(field, minimum: minimum, step: step))
}

fn main() {
  var rng = seeded_rng(), survey = Survey {}
  for is_plain in [true, false] {
    for shape in Shape.all {
      for digits in [Size(1), 2, 40, 5000] {
        features = if is_plain { Features.plain } else { Features.all[1 + rng.below(3)] }
        plan = Plan {
          shape,
          count: 2 + (rng.below(most_parts(shape)) >> rng.below(4)),
          digits,
          features,
        }

        var form = draw(edit rng, plan)
        if features is :limits | :both { form.allowed = limits_for(edit rng, form, digits) }
        survey.time("{plan}", form)
        if form.supplied.is_empty() { continue }

        // The same values are then defaults, which an addition may override.
        form.defaults = form.supplied.map((field, value) => Default(field, value))
        form.supplied = Values()
        survey.time("{plan} by default", form)
      }
    }
  }

  survey.check_none_slow()
}
