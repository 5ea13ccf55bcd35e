// Limits the time of the programs in timed/, and checks their answers.

import random
import suffice { Incomplete, Outcome }
import tasks

// README.md promises that a search with the default limit takes no longer than this.
pub const promised_time: Duration = 3s

pub data Mismatch { message: Text }
pub data TooSlow { name: Text, cpu_limit: Duration }

// The program's argument is the seed, which is 1 if there's none.
pub fn seeded_rng() -> random.Rng {
  seed = if Env.args() is [word] { word.to_u64() else panic("a seed is a number") } else { 1 }
  random.new(seed)
}

// Prints how long the work took. It's CPU time that's limited, so that a busy machine doesn't fail.
pub fn run_within<T: Owned + Copy, E: Copy>(
  cpu_limit: Duration,
  name: Str,
  work: fn() -> T fails E,
) -> T {
  start = Clock.monotonic()
  answer = tasks.isolated(
    limits: tasks.Limits { cpu: :total(cpu_limit) },
    () => work(),
  ) catch tasks.StopReport(_) {
    fail TooSlow { name, cpu_limit }
  }

  Console.print("{name} took {Clock.monotonic() - start}")
  answer
}

pub fn check(holds: Bool, message: Str) {
  if not holds { fail Mismatch { message } }
}

pub fn expect_incomplete(take outcome: Outcome) -> Incomplete {
  :incomplete(rest) = outcome else fail Mismatch { message: "it was completed" }
  rest
}

pub fn check_offered_or_undecided(rest: Incomplete, field: Text) {
  check(
    rest.additions.any(addition => addition.field == field) != rest.undecided.has(field),
    "the {field} has to be either offered or undecided",
  )
}
