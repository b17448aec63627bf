// Runs a thousand results whose substitutes name misses of different weights, and fails if a call
// takes ten seconds. The arguments are another number of results, and another seed.

import counted { Category, Goal, Points, Quota, Result, Rules }
import random
import tasks

const time_limit = 10s

// How the misses' weights, or the substitutes' scores, go from one to the next.
type Order =
  | shuffled
  | rising
  | falling
  // So close together that rounding decides.
  | crowded
  // Over many powers of ten, which takes the most rounds to find the best ratio.
  | spread

type Naming = every_miss | half_at_random | own_and_earlier | three_at_random

type Dropping =
  | nothing
  | may_drop_half
  | must_drop_half
  // Extra credit could then count alone, which takes many more searches.
  | may_drop_all_with_extra_credit

data Recipe {
  goal: Goal,
  misses: Int,
  substitutes: Int,
  categories: Int,
  weights: Order,
  scores: Order,
  naming: Naming,
  dropping: Dropping,
}

fn pick<T: Copy + Owned>(edit rng: random.Rng, choices: [T]) -> T {
  choices[rng.below(choices.size)]
}

// The points of one of `count` results, which are above 0 and at most a million.
fn Order.points(self, edit rng: random.Rng, at: Int, count: Int) -> Points {
  most = Points(1_000_000).units
  Points.units(match self {
    :shuffled => 1 + rng.below(most)
    :rising => most * (at + 1) / count
    :falling => most * (count - at) / count
    :crowded => most / 2 + rng.below(count)
    :spread => 1 + rng.below(most >> rng.below(33))
  })
}

fn Naming.misses(self, edit rng: random.Rng, at: Int, count: Int) -> List<Int> {
  all = List.filled_by(count, miss => miss)
  match self {
    :every_miss => all
    :half_at_random => all.filter(_ => rng.below(2) == 0)
    :own_and_earlier => all.filter(miss => miss <= at)
    :three_at_random => List.filled_by(3, _ => rng.below(count))
  }
}

fn Recipe.results(self, edit rng: random.Rng) -> List<Result> {
  var results = List.filled_by(@misses, at => Result {
    name: "r{at}",
    category: "c{at % @categories}",
    score: :missed,
    possible: @weights.points(edit rng, at, @misses),
  })

  for at in 0..@substitutes {
    results.push(Result {
      name: "s{at}",
      category: "c0",
      score: :scored(@scores.points(edit rng, at, @substitutes)),
      possible: 1_000_000,
      role: :substitute(@naming.misses(edit rng, at, @misses).map(miss => "r{miss}")),
    })
  }

  if @dropping is :may_drop_all_with_extra_credit {
    results.push(Result { name: "bonus", category: "c0", score: :scored(5), possible: 0 })
  }

  results
}

fn Recipe.rules(self) -> Rules {
  half = Size(@misses.ceil_div(2 * @categories))
  quota: Quota = match @dropping {
    :nothing => :all
    :may_drop_half => :may_drop(half)
    :must_drop_half => :must_drop(half)
    :may_drop_all_with_extra_credit => :may_drop(Size(@misses))
  }

  Rules {
    goal: @goal,
    categories: List.filled_by(@categories, at => Category { name: "c{at}", quota }),
  }
}

fn run(recipe: Recipe, edit rng: random.Rng) {
  Console.print("{recipe}")
  (results, rules) = (recipe.results(edit rng), recipe.rules())
  start = Clock.monotonic()
  _ = tasks.isolated(
    limits: tasks.Limits { cpu: :total(time_limit) },
    () => counted.select(results, rules),
  )
  Console.print("  {(Clock.monotonic() - start).ms()} ms")
}

fn main() {
  size = (Env.args().get(0)?.to_int()) else 1000
  var rng = random.new((Env.args().get(1)?.to_u64()) else 1)
  for naming in Naming.all {
    for dropping in Dropping.all {
      for goal in [Goal.sum, Goal.ratio] {
        misses = size * pick(edit rng, [3, 4, 4, 5]) / 8
        recipe = Recipe {
          goal,
          misses,
          substitutes: size - misses,
          categories: pick(edit rng, [1, 10, misses / 4]),
          weights: pick(edit rng, Order.all),
          scores: pick(edit rng, Order.all),
          naming,
          dropping,
        }

        run(recipe, edit rng)
      }
    }
  }
}
