// Draws forms in which many cheap steps each lead to one costly one, by way of defaults. If the
// search doesn't pay each time that it takes that step, it runs past 3 s. An argument sets the
// seed.

import random
import suffice { Allowed, Default, Number, Relation, Schema, Value, Values }
import tasks

data Form {
  relations: List<Relation> = [],
  allowed: List<Allowed> = [],
  defaults: List<Default> = [],
  supplied: Values = Values(),
}

data TooSlow { forms: List<Text> }

// Why the search keeps coming back: many fields might override a default, or each example passes
// over many defaults.
type Cause = overriding | passing_over

// What it comes back to.
type Load = wide_sum | wide_product | wide_check | long_total | long_step

// Leads one way from d to each leaf of a tree, and from there to n1. A 0 or a 2 is passed on.
fn Form.add_tree(edit self, leaves: Size) {
  rows = [(0, 0), (1, 0), (2, 2)]
  for i in 2..2 * leaves { @relations.push(Relation.lookup("n{i}", "n{i / 2}", rows)) }
  for i in leaves..2 * leaves { @relations.push(Relation.lookup("d", "n{i}", rows)) }
}

fn Form.add_cause(edit self, cause: Cause, leaves: Size) {
  match cause {
    :overriding => {
      @relations.push(Relation.sum("d", ["gap"], plus: Number(2)))
      @relations.push(Relation.product("z", ["gap", "rate"]))
      @supplied["z"] = Value(0)
    }
    :passing_over => {
      for i in 0..200 { @relations.push(Relation.sum("x{i + 1}", ["x{i}"])) }
      for i in leaves..2 * leaves { @defaults.push(Default("n{i}", 0)) }
    }
  }

  @defaults.push(Default("d", 2))
}

// Each load fits if n1 is 2, and not if it's 0.
fn Form.add_load(edit self, edit rng: random.Rng, load: Load, width: Size) {
  match load {
    :wide_sum => {
      parts = @supply_ones(width)
      @relations.push(Relation.sum("total", parts.map(part => part[..]) + ["n1"]))
      @allowed.push(Allowed("total", minimum: Number(width + 1)))
    }
    :wide_product => {
      parts = @supply_ones(width)
      @relations.push(Relation.product("total", parts.map(part => part[..]) + ["n1", "q"]))
      @supplied["total"] = Value(7)
    }
    :wide_check => {
      parts = @supply_ones(width)
      @relations.push(Relation.sum("twin", ["n1"]))
      @relations.push(Relation.sum("total", parts.map(part => part[..]) + ["n1", "twin"]))
      @allowed.push(Allowed("twin", minimum: Number(1)))
      @supplied["total"] = Value(width + 4)
    }
    :long_total => @supplied["total"] = Value(@look_up_long_total(edit rng))
    :long_step => {
      step = @look_up_long_total(edit rng)
      @allowed.push(Allowed("total", step: step))
    }
  }
}

fn Form.supply_ones(edit self, count: Size) -> List<Text> {
  parts = List.filled_by(count, i => "p{i}")
  for part in parts { @supplied[part] = Value(1) }
  parts
}

// Returns the total that an n1 of 2 gives.
fn Form.look_up_long_total(edit self, edit rng: random.Rng) -> Number {
  (wrong, right) = (long_fraction(edit rng), long_fraction(edit rng))
  @relations.push(Relation.lookup("n1", "total", [(0, wrong), (1, wrong), (2, right)]))
  right
}

fn long_fraction(edit rng: random.Rng) -> Number {
  parts = List.filled_by(2, _ => List.filled_by(5000, _ => "{1 + rng.below(9)}").join(""))
  Number.read(parts.join("/")) else panic("these are digits, and not too many")
}

fn draw(edit rng: random.Rng, cause: Cause, load: Load) -> Form {
  // Deriving passes over the defaults too, and has to stay quick.
  (leaves, width) = if cause == :overriding { (8000, 50_000) } else { (300, 1000) }
  count = leaves + rng.below(leaves)

  var form = Form {}
  form.add_tree(count)
  form.add_cause(cause, count)
  form.add_load(edit rng, load, width + rng.below(width))
  form
}

// It's CPU time that's limited, so that a busy machine doesn't fail.
fn is_answered_in_time(form: Form) -> Bool {
  rules = Schema(form.relations, form.allowed, form.defaults)
  tasks.isolated(
    limits: tasks.Limits { cpu: :total(3s) },
    () => suffice.complete(rules, form.supplied) is :incomplete(_),
  ) catch tasks.StopReport(_) {
    false
  }
}

fn main() {
  seed = if Env.args() is [word] { word.to_u64() else panic("a seed is a number") } else { 1 }
  var rng = random.new(seed), slow = List<Text>()
  for cause in Cause.all {
    for load in Load.all {
      (form, name) = (draw(edit rng, cause, load), "{cause} with a {load}")
      start = Clock.monotonic()
      if not is_answered_in_time(form) { slow.push(name) }
      Console.print("{name} took {Clock.monotonic() - start}")
    }
  }

  if not slow.is_empty() { fail TooSlow { forms: slow } }
}
