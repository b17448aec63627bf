// Draws large inputs from recipes, and fails if one takes far longer than a plain category of its
// size. An argument is the seed, for trying other recipes.

import counted { Category, Goal, Points, Quota, Result, Rules, Score }
import random
import tasks

// How many times as long as a plain category an input may take. The slowest take about 8 times.
const max_slowdown = 30

// How a number varies from one result to the next.
type Order = shuffled | rising | falling | equal

type QuotaKind = keep_all | best | may_drop | must_drop

data Recipe {
  goal: Goal,
  // This many results have points possible and aren't substitutes. They're dealt to the categories.
  places: Int,
  categories: Int,
  scores: Order,
  weights: Order,
  // Each miss brings a substitute with it.
  percent_missed: Int,
  // How many results with no points possible each category has besides, and their scores.
  bonuses: Int,
  bonus_scores: Order,
  quota: QuotaKind,
  // How many of each category's results its quota drops, or may.
  drops: Int,
}

fn pick<T: Copy + Owned>(edit rng: random.Rng, choices: [T]) -> T {
  choices[rng.below(choices.size)]
}

fn draw_recipe(edit rng: random.Rng, places: Int) -> Recipe {
  categories = pick(edit rng, [1, 4, 100, places / 20, places / 2])
  members = places / categories
  Recipe {
    goal: pick(edit rng, Goal.all),
    places,
    categories,
    scores: pick(edit rng, Order.all),
    weights: pick(edit rng, Order.all),
    percent_missed: pick(edit rng, [0, 50, 100]),
    bonuses: pick(edit rng, [0, 1, members]),
    bonus_scores: pick(edit rng, Order.all),
    quota: pick(edit rng, QuotaKind.all),
    drops: pick(edit rng, [1, members / 10, members / 2, members]),
  }
}

// A ratio whose quotas would let the extra credit count alone.
fn draw_extra_credit_recipe(edit rng: random.Rng, places: Int) -> Recipe {
  base = draw_recipe(edit rng, places)
  Recipe {
    ..base,
    goal: :ratio,
    bonuses: max(base.bonuses, 1),
    quota: pick(edit rng, [QuotaKind.best, QuotaKind.may_drop, QuotaKind.must_drop]),
    drops: base.places / base.categories,
  }
}

// The points of one of `count` results, which are above 0 and at most 100.
fn Order.points(self, edit rng: random.Rng, at: Int, count: Int) -> Points {
  most = Points(100).units
  Points.units(match self {
    :shuffled => 1 + rng.below(most)
    :rising => most * (at + 1) / count
    :falling => most * (count - at) / count
    :equal => most / 2
  })
}

fn Recipe.results(self, edit rng: random.Rng) -> List<Result> {
  var results = List<Result>(), misses = List<Text>()
  for at in 0..@places {
    is_missed = rng.below(100) < @percent_missed
    score: Score = if is_missed { :missed } else { :scored(@scores.points(edit rng, at, @places)) }
    possible = @weights.points(edit rng, at, @places)
    results.push(Result { name: "r{at}", category: "c{at % @categories}", score, possible })
    if is_missed { misses.push("r{at}") }
  }

  for at, miss in misses {
    results.push(Result {
      name: "s{at}",
      category: "c0",
      score: :scored(@scores.points(edit rng, at, misses.size)),
      possible: 100,
      role: :substitute([miss]),
    })
  }

  bonuses = @bonuses * @categories
  for at in 0..bonuses {
    score = Score.scored(@bonus_scores.points(edit rng, at, bonuses))
    results.push(Result { name: "b{at}", category: "c{at % @categories}", score, possible: 0 })
  }

  results
}

fn Recipe.rules(self) -> Rules {
  quota: Quota = match @quota {
    :keep_all => :all
    :best => :best(Size(@places / @categories + @bonuses - @drops))
    :may_drop => :may_drop(Size(@drops))
    :must_drop => :must_drop(Size(@drops))
  }

  Rules {
    goal: @goal,
    categories: List.filled_by(@categories, at => Category { name: "c{at}", quota }),
  }
}

// How long a ratio of this many results takes, in one category with nothing special about it.
// Comparing with that leaves the machine's speed out of it.
fn plain_time(size: Int) -> Duration {
  var rng = random.new(1)
  recipe = Recipe {
    goal: :ratio,
    places: size,
    categories: 1,
    scores: :shuffled,
    weights: :shuffled,
    percent_missed: 0,
    bonuses: 0,
    bonus_scores: :equal,
    quota: :best,
    drops: size / 2,
  }

  time(recipe.results(edit rng), recipe.rules())
}

fn time(results: [Result], rules: Rules) -> Duration {
  start = Clock.monotonic()
  _ = counted.select(results, rules)
  Clock.monotonic() - start
}

// `plain` is the time of a plain category with as many results as the recipe has places.
fn run(recipe: Recipe, edit rng: random.Rng, plain: Duration) {
  Console.print("{recipe}")
  results = recipe.results(edit rng)
  expected = plain * results.size / recipe.places
  taken = tasks.isolated(
    limits: tasks.Limits { cpu: :total(expected * max_slowdown) },
    () => time(results, recipe.rules()),
  )

  Console.print("  {taken.ms()} ms, against {expected.ms()} for a plain category")
}

fn main() {
  var rng = random.new((Env.args().first()?.to_u64()) else 1)
  plain = plain_time(20_000)
  for _ in 0..20 { run(draw_recipe(edit rng, 20_000), edit rng, plain) }
  for _ in 0..20 {
    run(draw_extra_credit_recipe(edit rng, 20_000), edit rng, plain)
  }
}
