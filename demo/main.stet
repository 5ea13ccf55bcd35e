// Completes a bike hire from arguments such as: bike=cargo start=9 end=11.5 station=park

import suffice { Outcome, Relation, Schema }

fn bike_hire() -> Schema {
  Schema([
    Relation.sum("end", ["start", "hours"]),
    Relation.product("rent", ["rate", "hours"]),
    Relation.sum("total", ["rent", "fee"]),

    // The rate tells which bike it was, but the fee doesn't tell which station.
    Relation.lookup("bike", "rate", [("city", 4), ("cargo", 9), ("tandem", 12)]),
    Relation.lookup("station", "fee", [("shop", 0), ("park", 3), ("harbor", 3)]),
  ])
}

fn describe(outcome: Outcome) -> List<Text> {
  var lines = outcome.record().derivations.map(derivation => "{derivation}")
  match outcome {
    :complete(_) => lines.push("Complete.")
    :incomplete(rest) => {
      for obstacle in rest.obstacles { lines.push("{obstacle}") }
      lines.push("Undetermined: {rest.undetermined.join(", ")}")
      offered = rest.additions.map(addition => addition.field)
      if not offered.is_empty() { lines.push("Add one of: {offered.join(", ")}") }
      if not rest.undecided.is_empty() {
        lines.push("Couldn't tell whether these would finish it: {rest.undecided.join(", ")}")
      } else if offered.is_empty() {
        lines.push("No single field would finish it.")
      }
    }
  }

  lines
}

fn report(arguments: [Text]) -> List<Text> {
  pairs = arguments.map(argument => {
    (field, text) = argument.cut('=')
    (field, text else "")
  })

  hire = bike_hire()
  describe(suffice.complete(hire, suffice.read_fields(hire, pairs)))
}

fn main() -> u8 {
  arguments = Env.args().map(argument => argument.utf8_lossy())
  lines = report(arguments) catch e {
    Console.print("Refused: {e}")
    return 1
  }

  for line in lines { Console.print(line) }
  0
}
