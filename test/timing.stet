// What the timing scripts in this folder share. It has no `main`, so it isn't a script itself.

import counted { Points, Report, Result, Rules }
import random
import tasks

// How a number goes from one result to the next.
pub type Order =
  | shuffled
  | rising
  | falling
  | equal
  // So close together that rounding decides.
  | crowded
  // Over many powers of ten, which takes the most rounds to find the best ratio.
  | spread

// These make the misses' points possible differ, which is what the auction is for.
pub const uneven_orders: List<Order> = [:shuffled, :rising, :falling, :crowded, :spread]

pub data Timed { report: Report, taken: Duration }

pub fn pick<T: Copy + Owned>(edit rng: random.Rng, choices: [T]) -> T {
  choices[rng.below(choices.size)]
}

// The points of one of `count` results, which are above 0 and at most `top`.
pub fn Order.points(self, edit rng: random.Rng, at: Int, count: Int, top: Points) -> Points {
  most = top.units
  Points.units(match self {
    :shuffled => 1 + rng.below(most)
    :rising => most * (at + 1) / count
    :falling => most * (count - at) / count
    :equal => most / 2
    :crowded => most / 2 + rng.below(count)
    :spread => 1 + rng.below(most >> rng.below(33))
  })
}

pub fn time(results: [Result], rules: Rules) -> Timed {
  start = Clock.monotonic()
  report = counted.select(results, rules)
  Timed { report, taken: Clock.monotonic() - start }
}

// Prints how long the call took, and fails if it uses more of the processor's time than `limit`.
pub fn run_within(limit: Duration, name: Str, results: [Result], rules: Rules) -> Report {
  Console.print(name)
  Timed { report, taken } =
    tasks.isolated(limits: tasks.Limits { cpu: :total(limit) }, () => time(results, rules))
  Console.print("  {results.size} results, {taken.ms()} ms of the {limit.ms()} allowed")
  report
}
