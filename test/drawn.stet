// Draws large inputs from recipes, and fails if one takes far longer than a plain category of its
// size. The first argument multiplies the sizes, and the second is the seed, for other recipes.

import counted { Category, Goal, Points, Quota, Result, Rules, Score }
import random
import ./timing { Order, pick, run_within, time }

// How many times as long as a plain category an input may take. The slowest take about 8 times.
const max_slowdown = 30

// The most points that a result scores, or is out of.
const top: Points = 100

const orders: List<Order> = [:shuffled, :rising, :falling, :equal]

// Which misses each substitute names.
type Naming =
  | own
  | own_and_two_at_random
  | three_at_random
  | five_at_random
  | five_in_a_row
  // Its own, and those beside it if the misses are laid out in a square.
  | neighbors
  // These two have far more names than results.
  | own_and_earlier
  | own_and_later

type QuotaKind = keep_all | best | may_drop | must_drop

data Recipe {
  goal: Goal,
  // This many results have points possible and aren't substitutes. They're dealt to the categories.
  entered: Int,
  categories: Int,
  scores: Order,
  // Misses that share substitutes all have the same points possible, whatever this is.
  possibles: Order,
  // Each miss brings a substitute with it.
  percent_missed: Int,
  naming: Naming = :own,
  // How many results with no points possible each category has besides, and their scores.
  bonuses: Int,
  bonus_scores: Order,
  quota: QuotaKind,
  // How many of each category's results its quota drops, or may.
  drops: Int,
}

fn draw_recipe(edit rng: random.Rng, entered: Int) -> Recipe {
  categories = pick(edit rng, [1, 4, 100, entered / 20, entered / 2])
  members = entered / categories
  Recipe {
    goal: pick(edit rng, [Goal.sum, Goal.ratio]),
    entered,
    categories,
    scores: pick(edit rng, orders),
    possibles: pick(edit rng, orders),
    percent_missed: pick(edit rng, [0, 50, 100]),
    bonuses: pick(edit rng, [0, 1, members]),
    bonus_scores: pick(edit rng, orders),
    quota: pick(edit rng, QuotaKind.all),
    drops: pick(edit rng, [1, members / 10, members / 2, members]),
  }
}

// A ratio whose quotas would let the extra credit count alone.
fn draw_extra_credit_recipe(edit rng: random.Rng, entered: Int) -> Recipe {
  base = draw_recipe(edit rng, entered)
  Recipe {
    ..base,
    goal: :ratio,
    bonuses: max(base.bonuses, 1),
    quota: :may_drop,
    drops: base.entered / base.categories,
  }
}

// A ratio with many substitutes, which name the same misses.
fn draw_competing_recipe(edit rng: random.Rng, naming: Naming, size: Int) -> Recipe {
  entered = if naming is :own_and_earlier | :own_and_later { (40 * size).isqrt() } else { size }
  Recipe { ..draw_recipe(edit rng, entered), goal: :ratio, percent_missed: 100, naming, bonuses: 0 }
}

// Which of `count` misses the substitute for the one at `at` names.
fn Naming.misses(self, edit rng: random.Rng, at: Int, count: Int) -> List<Int> {
  match self {
    :own => [at]
    :own_and_two_at_random => [at, rng.below(count), rng.below(count)]
    :three_at_random => List.filled_by(3, _ => rng.below(count))
    :five_at_random => List.filled_by(5, _ => rng.below(count))
    :five_in_a_row => {
      first = rng.below(count)
      List.filled_by(5, step => (first + step) % count)
    }
    :neighbors => [0, 1, count.isqrt(), -count.isqrt()].map(step => (at + step).floor_mod(count))
    :own_and_earlier => List.filled_by(at + 1, step => at - step)
    :own_and_later => List.filled_by(count - at, step => at + step)
  }
}

fn Recipe.results(self, edit rng: random.Rng) -> List<Result> {
  var results = List<Result>(), misses = List<Text>()
  for at in 0..@entered {
    is_missed = rng.below(100) < @percent_missed
    score: Score = if is_missed {
      :missed
    } else {
      :scored(@scores.points(edit rng, at, @entered, top))
    }

    possibles = if is_missed and @naming is not :own { Order.equal } else { @possibles }
    possible = possibles.points(edit rng, at, @entered, top)
    results.push(Result { name: "r{at}", category: "c{at % @categories}", score, possible })
    if is_missed { misses.push("r{at}") }
  }

  for at in 0..misses.size {
    names = @naming.misses(edit rng, at, misses.size).map(miss => misses[miss])
    results.push(Result {
      name: "s{at}",
      category: "c0",
      score: :scored(@scores.points(edit rng, at, misses.size, top)),
      possible: top,
      role: :substitute(names),
    })
  }

  bonuses = @bonuses * @categories
  for at in 0..bonuses {
    score = Score.scored(@bonus_scores.points(edit rng, at, bonuses, top))
    results.push(Result { name: "b{at}", category: "c{at % @categories}", score, possible: 0 })
  }

  results
}

fn Recipe.rules(self) -> Rules {
  kept = @entered / @categories - @drops
  quota: Quota = match @quota {
    :keep_all => :all
    :best if @goal is :sum => :best(Size(kept + @bonuses))
    // In a ratio the bonuses are outside the quota, but `:best(0)` would drop them.
    :best => :best(Size(max(kept, min(@bonuses, 1))))
    :may_drop => :may_drop(Size(@drops))
    :must_drop => :must_drop(Size(@drops))
  }

  Rules {
    goal: @goal,
    categories: List.filled_by(@categories, at => Category { name: "c{at}", quota }),
  }
}

// How long a ratio takes for each thousand results, in one category with nothing special about it.
// Comparing with that leaves the machine's speed out of it.
fn plain_time() -> Duration {
  size = 200_000
  var rng = random.new(1)
  recipe = Recipe {
    goal: :ratio,
    entered: size,
    categories: 1,
    scores: :shuffled,
    possibles: :shuffled,
    percent_missed: 0,
    bonuses: 0,
    bonus_scores: :equal,
    quota: :best,
    drops: size / 2,
  }

  time(recipe.results(edit rng), recipe.rules()).taken * 1000 / size
}

fn run(recipe: Recipe, edit rng: random.Rng, plain: Duration) {
  results = recipe.results(edit rng)

  // A name in a substitute's list costs about a tenth of what a result does.
  names = results.sum(entry => if entry.role is :substitute(named) { named.size } else { 0 })
  expected = plain * (results.size + names / 10) / 1000
  _ = run_within(expected * max_slowdown, "{recipe}", results, recipe.rules())
}

fn main() {
  scale = (Env.args().get(0)?.to_int()) else 1
  var rng = random.new((Env.args().get(1)?.to_u64()) else 1)
  plain = plain_time()
  for _ in 0..20 { run(draw_recipe(edit rng, 20_000 * scale), edit rng, plain) }
  for _ in 0..20 {
    run(draw_extra_credit_recipe(edit rng, 20_000 * scale), edit rng, plain)
  }

  for naming in Naming.all {
    for _ in 0..2 {
      run(draw_competing_recipe(edit rng, naming, 100_000 * scale), edit rng, plain)
    }
  }
}
