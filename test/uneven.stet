// Runs a thousand results whose substitutes name misses with different points possible, and fails
// if a call takes ten seconds. The arguments are another number of results, and another seed.

import counted { Category, Goal, Points, Quota, Result, Rules }
import random
import ./timing { Order, pick, run_within, uneven_orders }

const time_limit = 10s

// The most points that a result scores, or is out of.
const top: Points = 1_000_000

type Naming = every_miss | half_at_random | own_and_earlier | three_at_random

type Dropping =
  | nothing
  | may_drop_half
  | must_drop_half
  // Extra credit could then count alone, which takes many more searches.
  | may_drop_all_with_extra_credit

data Recipe {
  goal: Goal,
  misses: Int,
  substitutes: Int,
  categories: Int,
  possibles: Order,
  scores: Order,
  naming: Naming,
  dropping: Dropping,
}

fn Naming.misses(self, edit rng: random.Rng, at: Int, count: Int) -> List<Int> {
  all = List.filled_by(count, miss => miss)
  match self {
    :every_miss => all
    :half_at_random => all.filter(_ => rng.below(2) == 0)
    :own_and_earlier => all.filter(miss => miss <= at)
    :three_at_random => List.filled_by(3, _ => rng.below(count))
  }
}

fn Recipe.results(self, edit rng: random.Rng) -> List<Result> {
  var results = List.filled_by(@misses, at => Result {
    name: "r{at}",
    category: "c{at % @categories}",
    score: :missed,
    possible: @possibles.points(edit rng, at, @misses, top),
  })

  for at in 0..@substitutes {
    results.push(Result {
      name: "s{at}",
      category: "c0",
      score: :scored(@scores.points(edit rng, at, @substitutes, top)),
      possible: top,
      role: :substitute(@naming.misses(edit rng, at, @misses).map(miss => "r{miss}")),
    })
  }

  if @dropping is :may_drop_all_with_extra_credit {
    results.push(Result { name: "bonus", category: "c0", score: :scored(5), possible: 0 })
  }

  results
}

fn Recipe.rules(self) -> Rules {
  half = Size(@misses.ceil_div(2 * @categories))
  quota: Quota = match @dropping {
    :nothing => :all
    :may_drop_half => :may_drop(half)
    :must_drop_half => :must_drop(half)
    :may_drop_all_with_extra_credit => :may_drop(Size(@misses))
  }

  Rules {
    goal: @goal,
    categories: List.filled_by(@categories, at => Category { name: "c{at}", quota }),
  }
}

fn main() {
  size = (Env.args().get(0)?.to_int()) else 1000
  var rng = random.new((Env.args().get(1)?.to_u64()) else 1)
  for naming in Naming.all {
    for dropping in Dropping.all {
      for goal in [Goal.sum, Goal.ratio] {
        misses = size * pick(edit rng, [3, 4, 4, 5]) / 8
        recipe = Recipe {
          goal,
          misses,
          substitutes: size - misses,
          categories: pick(edit rng, [1, 10, misses / 4]),
          possibles: pick(edit rng, uneven_orders),
          scores: pick(edit rng, uneven_orders),
          naming,
          dropping,
        }

        _ = run_within(time_limit, "{recipe}", recipe.results(edit rng), recipe.rules())
      }
    }
  }
}
