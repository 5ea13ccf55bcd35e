// Draws forms in which many cheap steps each lead to one costly one, by way of defaults. If the
// search doesn't pay each time that it takes that step, it runs past 3 s. An argument sets the
// seed.

import random
import suffice { Allowed, Default, Number, Relation, Value }
import ./support/form { Form }
import ./support/harness { seeded_rng }
import ./support/survey { Survey }

// Why the search keeps coming back: many fields might override a default, or each example passes
// over many defaults.
type Trigger = overriding | passing_over

// What it comes back to.
type Load = wide_sum | wide_product | wide_check | long_total | long_step

fn add_trigger(edit form: Form, trigger: Trigger, leaves: Size) {
  match trigger {
    :overriding => {
      form.relations.push(Relation.sum("d", ["gap"], plus: Number(2)))
      form.relations.push(Relation.product("z", ["gap", "rate"]))
      form.supplied["z"] = Value(0)
    }
    :passing_over => {
      for i in 0..200 { form.relations.push(Relation.sum("x{i + 1}", ["x{i}"])) }
      for i in leaves..2 * leaves { form.defaults.push(Default("n{i}", 0)) }
    }
  }

  form.defaults.push(Default("d", 2))
}

// Each load fits if n1 is 2, and not if it's 0.
fn add_load(edit form: Form, edit rng: random.Rng, load: Load, width: Size) {
  match load {
    :wide_sum => {
      parts = form.supply_ones(width)
      form.relations.push(Relation.sum("total", parts.map(part => part[..]) + ["n1"]))
      form.allowed.push(Allowed("total", minimum: Number(width + 1)))
    }
    :wide_product => {
      parts = form.supply_ones(width)
      form.relations.push(Relation.product("total", parts.map(part => part[..]) + ["n1", "q"]))
      form.supplied["total"] = Value(7)
    }
    :wide_check => {
      parts = form.supply_ones(width)
      form.relations.push(Relation.sum("twin", ["n1"]))
      form.relations.push(Relation.sum("total", parts.map(part => part[..]) + ["n1", "twin"]))
      form.allowed.push(Allowed("twin", minimum: Number(1)))
      form.supplied["total"] = Value(width + 4)
    }
    :long_total => form.supplied["total"] = Value(look_up_long_total(edit form, edit rng))
    :long_step => {
      step = look_up_long_total(edit form, edit rng)
      form.allowed.push(Allowed("total", step: step))
    }
  }
}

// Returns the total that an n1 of 2 gives.
fn look_up_long_total(edit form: Form, edit rng: random.Rng) -> Number {
  (wrong, right) = (long_fraction(edit rng), long_fraction(edit rng))
  form.relations.push(Relation.lookup("n1", "total", [(0, wrong), (1, wrong), (2, right)]))
  right
}

fn long_fraction(edit rng: random.Rng) -> Number {
  parts = List.filled_by(2, _ => List.filled_by(5000, _ => "{1 + rng.below(9)}").join(""))
  Number.read(parts.join("/")) else panic("these are digits, and not too many")
}

fn draw(edit rng: random.Rng, trigger: Trigger, load: Load) -> Form {
  // Deriving passes over the defaults too, and has to stay quick.
  (leaves, width) = if trigger == :overriding { (8000, 50_000) } else { (300, 1000) }
  count = leaves + rng.below(leaves)

  // The tree leads only one way, and passes on a 0 or a 2.
  var form = Form {}
  form.add_tree(count, rows: [(0, 0), (1, 0), (2, 2)])
  add_trigger(edit form, trigger, count)
  add_load(edit form, edit rng, load, width + rng.below(width))
  form
}

fn main() {
  var rng = seeded_rng(), survey = Survey {}
  for trigger in Trigger.all {
    for load in Load.all {
      survey.time("{trigger} with a {load}", draw(edit rng, trigger, load))
    }
  }

  survey.check_none_slow()
}
