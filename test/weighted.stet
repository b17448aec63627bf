// Times weighted totals at the sizes that README.md gives, and fails if a call takes ten seconds.
// The arguments are how many inputs of 200 results to draw, the seed, and how many misses their
// second category has. The fewer that is, the longer they take. slow/weighted.sh runs the slowest.
// For every four, it draws one more that's nearly all extra credit.

import counted { Category, Points, Quota, Result, Rules }
import random
import ./timing { Order, pick, run_within, uneven_orders }

const time_limit = 10s

// The most points that a result scores, or is out of.
const top: Points = 1_000_000

type Dropping =
  | nothing
  | may_drop_a_fifth
  | must_drop_half
  // Extra credit could then count alone.
  | may_drop_all_with_extra_credit

// Which substitutes have no points possible.
type ExtraCredit =
  | none_at_all
  // The ten that cross. Nor do the ten misses that they name in the first category.
  | the_ten
  // Nor do any but a few of the first category's misses.
  | every_one

// There are 200 results. Ten substitutes cross the first two categories, which is the limit.
data Recipe {
  // The first category has what these two leave. Half of that is misses, and half is substitutes
  // that name them all.
  misses_in_second: Int,
  categories_of_one: Int,
  possibles: Order,
  scores: Order,
  dropping: Dropping,
  extra_credit: ExtraCredit,
}

fn Dropping.quota(self, count: Int) -> Quota {
  match self {
    :nothing => :all
    :may_drop_a_fifth => :may_drop(Size(count / 5))
    :must_drop_half => :must_drop(Size(count / 2))
    :may_drop_all_with_extra_credit => :may_drop(Size(count))
  }
}

fn miss(name: Str, category: Str, possible: Points) -> Result {
  Result { name, category, score: :missed, possible }
}

fn substitute(name: Str, score: Points, possible: Points, misses: [Result]) -> Result {
  role = counted.Role.substitute(misses.map(entry => entry.name))
  Result { name, category: "first", score: :scored(score), possible, role }
}

// The results of the first two categories, with the ten that cross them last.
data Pair { results: List<Result>, first_quota: Quota }

fn Recipe.input(self, edit rng: random.Rng) -> (List<Result>, Rules) {
  var Pair { results, first_quota } = match @extra_credit {
    :none_at_all => @pair_without_extra_credit(edit rng)
    :the_ten => @pair_crossed_by_extra_credit(edit rng)
    :every_one => @pair_of_mostly_extra_credit(edit rng)
  }

  var categories: List<Category> = [
    Category { name: "first", quota: first_quota, share: :weight(1) },
    Category { name: "second", quota: :all, share: :weight(1) },
  ]
  balance(results, edit categories)

  for at in 0..@categories_of_one {
    possible = 1 + rng.below(1 << 50)
    score = Points.units(rng.below(possible))
    results.push(Result {
      name: "o{at}",
      category: "o{at}",
      score: :scored(score),
      possible: Points.units(possible),
    })

    weight = Order.spread.points(edit rng, at, @categories_of_one, top)
    categories.push(Category { name: "o{at}", quota: :may_drop(1), share: :weight(weight) })
  }

  (results, Rules { goal: :weighted, categories })
}

fn Recipe.pair_without_extra_credit(self, edit rng: random.Rng) -> Pair {
  (miss_count, own_count) = halves(@room())
  (first, second) = (@first_misses(edit rng, 0, miss_count), @second_misses())
  own = @own_substitutes(edit rng, own_count, top, first)
  crossing = crossing_substitutes(edit rng, top, first + second)
  Pair {
    results: first + @bonus() + second + own + crossing,
    first_quota: @dropping.quota(miss_count),
  }
}

fn Recipe.pair_crossed_by_extra_credit(self, edit rng: random.Rng) -> Pair {
  extras = List.filled_by(10, at => miss("f{at}", "first", 0))
  (miss_count, own_count) = halves(@room() - extras.size)
  (first, second) = (@first_misses(edit rng, 0, miss_count), @second_misses())
  own = @own_substitutes(edit rng, own_count, top, first)
  crossing = crossing_substitutes(edit rng, 0, extras + second)
  Pair {
    results: first + extras + @bonus() + second + own + crossing,
    first_quota: @dropping.quota(miss_count),
  }
}

fn Recipe.pair_of_mostly_extra_credit(self, edit rng: random.Rng) -> Pair {
  (miss_count, own_count) = halves(@room())
  extra_count = miss_count - (2 + rng.below(4))
  (first, second) = (@first_misses(edit rng, extra_count, miss_count), @second_misses())
  own = @own_substitutes(edit rng, own_count, 0, first)
  crossing = crossing_substitutes(edit rng, 0, first + second)
  Pair {
    results: first + @bonus() + second + own + crossing,
    first_quota: @dropping.quota(miss_count),
  }
}

// How many of the 200 results are left for the first category's misses and its own substitutes.
fn Recipe.room(self) -> Int { 190 - @misses_in_second - @categories_of_one - @bonus().size }

// Splits the room so that there are about as many misses as substitutes, with the ten that cross.
fn halves(room: Int) -> (Int, Int) {
  misses = min(room / 2 + 5, room)
  (misses, room - misses)
}

fn Recipe.bonus(self) -> List<Result> {
  if @dropping is not :may_drop_all_with_extra_credit { return [] }
  [Result { name: "bonus", category: "first", score: :scored(5), possible: 0 }]
}

// The first `extra_count` have no points possible.
fn Recipe.first_misses(self, edit rng: random.Rng, extra_count: Int, count: Int) -> List<Result> {
  List.filled_by(count, at => {
    possible: Points = if at < extra_count {
      0
    } else {
      @possibles.points(edit rng, at, count, top)
    }

    miss("a{at}", "first", possible)
  })
}

fn Recipe.second_misses(self) -> List<Result> {
  List.filled_by(@misses_in_second, at => miss("b{at}", "second", top + Points.units(at)))
}

fn Recipe.own_substitutes(
  self,
  edit rng: random.Rng,
  count: Int,
  possible: Points,
  misses: [Result],
) -> List<Result> {
  List.filled_by(
    count,
    at => substitute("s{at}", @scores.points(edit rng, at, count, top), possible, misses),
  )
}

fn crossing_substitutes(edit rng: random.Rng, possible: Points, misses: [Result]) -> List<Result> {
  List.filled_by(
    10,
    at => substitute("x{at}", top - Points.units(rng.below(1000)), possible, misses),
  )
}

// Sets the two weights so that the last ten results are worth about as much in either category.
// Few ways of sharing them can then be ruled out without being tried.
fn balance(results: [Result], edit categories: [Category]) {
  gains = List.filled_by(2, at => {
    ratio_of(results, categories, at) - ratio_of(results[..results.size - 10], categories, at)
  })

  for at in 0..2 {
    weight = 1e15 * gains[1 - at] / (gains[0] + gains[1])
    categories[at].share = :weight(Points.units(weight.to_int_clamped(1, 1 << 60)))
  }
}

// The best ratio of one category, if the other counts for nothing.
fn ratio_of(results: [Result], categories: [Category], wanted: Int) -> F64 {
  alone = List.filled_by(2, at => Category {
    name: categories[at].name,
    quota: if at == wanted { categories[at].quota } else { :best(0) },
  })

  report = counted.select(results, Rules { goal: :ratio, categories: alone })
  F64(report.earned.units) / F64(report.possible.units)
}

fn Recipe.run(self, edit rng: random.Rng) {
  (results, rules) = @input(edit rng)
  if results.size != 200 { panic("{self} has {results.size} results") }
  _ = run_within(time_limit, "{self}", results, rules)
}

// The first category could drop both of its misses with points possible, and keep only extra
// credit.
fn run_with_extra_credit_alone() {
  first = List.filled_by(80, at => miss("a{at}", "first", if at < 78 { 0 } else { 1000 }))
  second = List.filled_by(10, at => miss("b{at}", "second", 1000))
  own = List.filled_by(100, at => substitute("s{at}", Points(at + 1), 0, first))
  misses = first + second
  crossing = List.filled_by(10, at => substitute("x{at}", 1000, 0, misses))
  categories: List<Category> = [
    Category { name: "first", quota: :may_drop(2), share: :weight(1) },
    Category { name: "second", quota: :all, share: :weight(10) },
  ]

  report = run_within(
    time_limit,
    "extra credit that could count alone",
    misses + own + crossing,
    Rules { goal: :weighted, categories },
  )

  if report.total != :percent(134.7181) { panic("the total is {report.total}") }
}

fn run_without_substitutes(edit rng: random.Rng, dropping: Dropping) {
  results = List.filled_by(100_000, at => {
    possible = Order.spread.points(edit rng, at, 100_000, top)
    score = Points.units(rng.below(possible.units + 1))
    is_bonus = at < 100 and dropping is :may_drop_all_with_extra_credit
    Result {
      name: "r{at}",
      category: "c{at % 100}",
      score: :scored(score),
      possible: if is_bonus { 0 } else { possible },
    }
  })

  categories = List.filled_by(100, at => Category {
    name: "c{at}",
    quota: dropping.quota(1000),
    share: :weight(Order.spread.points(edit rng, at, 100, top)),
  })

  _ = run_within(time_limit, "100,000 results in 100 categories, {dropping}", results, Rules {
    goal: :weighted,
    categories,
  })
}

fn main() {
  count = (Env.args().get(0)?.to_int()) else 8
  var rng = random.new((Env.args().get(1)?.to_u64()) else 1)
  for dropping in Dropping.all { run_without_substitutes(edit rng, dropping) }
  run_with_extra_credit_alone()

  for at in 0..count {
    recipe = Recipe {
      misses_in_second: (Env.args().get(2)?.to_int()) else 60,
      categories_of_one: pick(edit rng, [0, 0, 0, 120]),
      possibles: pick(edit rng, uneven_orders),
      scores: pick(edit rng, uneven_orders),
      dropping: Dropping.all[at % 4],
      extra_credit: if rng.below(4) == 0 { :the_ten } else { :none_at_all },
    }

    recipe.run(edit rng)
  }

  for _ in 0..count / 4 {
    recipe = Recipe {
      misses_in_second: 10,
      categories_of_one: 0,
      possibles: pick(edit rng, uneven_orders),
      scores: pick(edit rng, uneven_orders),
      dropping: pick(edit rng, [
        Dropping.may_drop_a_fifth,
        Dropping.may_drop_all_with_extra_credit,
      ]),
      extra_credit: :every_one,
    }

    recipe.run(edit rng)
  }
}
