// Runs inputs that are far larger than any real season or course, and prints how long each took.
// It fails if a shape is far slower than the others. An argument multiplies the sizes.
// No substitute here names misses with different points possible. uneven.stet times those.

import counted { Category, Goal, Points, Quota, Report, Result, Rules }
import random
import ./timing { Timed, run_within, time }

// Each shape is run for both goals, and with each kind of quota.
type Shape =
  | one_category
  | small_categories
  // Every result is missed, and has a make-up that names only it.
  | own_make_ups
  // Each substitute names a miss and the next two.
  | chained_substitutes
  // Each substitute names two misses, drawn from three categories.
  | substitutes_across_categories
  // Has every kind of score and role, in a hundred categories.
  | everything_at_once
  // The size is the number of names, so there are far fewer results.
  | any_substitute_for_any_miss

data Case { results: List<Result>, categories: Int }

fn Case.rules(self, goal: Goal, quota: Quota) -> Rules {
  Rules { goal, categories: List.filled_by(@categories, at => Category { name: "c{at}", quota }) }
}

fn drawn(edit rng: random.Rng, size: Int, categories: Int) -> List<Result> {
  List.filled_by(size, at => {
    possible = 1 + rng.below(1_000_000)
    Result {
      name: "r{at}",
      category: "c{at % categories}",
      score: :scored(Points.units(rng.below(possible + 1))),
      possible: Points.units(possible),
    }
  })
}

// The first half of the results are missed, and the others are substitutes for those that `named`
// gives.
fn with_substitutes(
  edit rng: random.Rng,
  misses: Int,
  categories: Int,
  named: fn(Int) -> List<Int>,
) -> Case {
  var results = drawn(edit rng, 2 * misses, categories)
  for at in 0..misses {
    results[at].score = :missed
    results[at].possible = Points(1 + rng.below(100))
    edit substitute = results[misses + at]
    substitute.score = :scored(Points.units(rng.below(1_000_001)))
    substitute.possible = 100
    substitute.role = :substitute(named(at).map(miss => "r{miss}"))
  }

  names_several = results.any(entry => entry.role is :substitute(names) and names.size > 1)
  if names_several { make_misses_even(edit results) }
  Case { results, categories }
}

// Gives them all the same points possible.
fn make_misses_even(edit results: [Result]) {
  for edit entry in results {
    if entry.score is :missed { entry.possible = 50 }
  }
}

fn everything_at_once(edit rng: random.Rng, size: Int) -> Case {
  var results = drawn(edit rng, size, 100)
  replaceable = size * 3 / 4
  for at in 0..size {
    edit entry = results[at]
    match rng.below(12) {
      0 => entry.score = :excused
      1 => entry.score = :scored(-entry.earned())
      2 => entry.possible = 0
      3..=6 if at < replaceable => entry.score = :missed
      else => {}
    }

    if at >= replaceable {
      entry.role = :substitute(List.filled_by(rng.below(8), _ => "r{rng.below(replaceable)}"))
    } else if at / 100 % 8 == 7 {
      entry.role = :compulsory
    }
  }

  make_misses_even(edit results)
  Case { results, categories: 100 }
}

fn Shape.case(self, size: Int) -> Case {
  var rng = random.new(1), naming = random.new(2)
  half = size / 2
  match self {
    :one_category => Case { results: drawn(edit rng, size, 1), categories: 1 }
    :small_categories => Case { results: drawn(edit rng, size, size / 10), categories: size / 10 }
    :own_make_ups => with_substitutes(edit rng, half, 1, at => [at])
    :chained_substitutes =>
      with_substitutes(edit rng, half, 1, at => [at, (at + 1) % half, (at + 2) % half])
    :substitutes_across_categories =>
      with_substitutes(edit rng, half, 3, _ => [naming.below(half), naming.below(half)])
    :everything_at_once => everything_at_once(edit rng, size)
    :any_substitute_for_any_miss =>
      with_substitutes(edit rng, size.isqrt(), 1, _ => List.filled_by(size.isqrt(), at => at))
  }
}

// Every category here has some results with points possible.
fn is_under_quota(entry: Result, goal: Goal) -> Bool {
  entry.score is not :excused
    and entry.role is not :substitute(_)
    and (goal is :sum or entry.possible > 0)
}

// Returns how long `select` took.
fn run(case: Case, goal: Goal, quota: Quota) -> Duration {
  Timed { report, taken } = time(case.results, case.rules(goal, quota))
  dropped = report.statuses.count(status => status is :dropped)
  under_quota = case.results.count(entry => is_under_quota(entry, goal))
  meets_quota = match quota {
    :all => dropped == 0
    :best(count) => under_quota - dropped == count * case.categories
    :may_drop(count) => dropped <= count * case.categories
    :must_drop(count) => dropped == count * case.categories
  }

  if not meets_quota {
    panic("{dropped} of {under_quota} results were dropped under {quota}")
  }

  taken
}

// Returns the longest that a call took.
fn run_every_way(case: Case) -> Duration {
  under_quota = case.results.count(entry => is_under_quota(entry, :sum)) / case.categories
  quotas: List<Quota> = [
    :all,
    :best(Size(under_quota / 2)),
    :may_drop(Size(under_quota / 3)),
    :must_drop(Size(under_quota / 10)),
  ]
  var longest = 0s
  for goal in [Goal.sum, Goal.ratio] {
    for quota in quotas { longest = max(longest, run(case, goal, quota)) }
  }

  longest
}

fn run_ratio(limit: Duration, name: Str, case: Case, quota: Quota) -> Report {
  run_within(limit, name, case.results, case.rules(:ratio, quota))
}

// Every result may be dropped, so the extra credit could count alone.
fn run_with_extra_credit_alone(size: Size, limit: Duration) {
  var rng = random.new(1)
  bonus = Result { name: "bonus", category: "c0", score: :scored(5), possible: 0 }
  case = Case { results: drawn(edit rng, size, 1) + [bonus], categories: 1 }
  report = run_ratio(limit, "extra credit that could count alone", case, :may_drop(size))
  kept = report.statuses.count(status => status.counts())
  if kept != 2 {
    panic("extra credit counts with {kept - 1} results, and not with one")
  }
}

// Makes each substitute better than the next.
fn Case.put_in_falling_order(edit self) {
  misses = @results.size / 2
  for at in 0..misses {
    @results[misses + at].score = :scored(Points.units(misses - at))
  }
}

// The last substitutes and drops each have to move many others to get a place.
fn run_with_three_random_misses(misses: Int, limit: Duration) {
  var rng = random.new(1), naming = random.new(2)
  var case = with_substitutes(
    edit rng,
    misses,
    misses / 20,
    _ => List.filled_by(3, _ => naming.below(misses)),
  )
  case.put_in_falling_order()
  _ = run_ratio(limit, "three random misses each", case, :must_drop(2))
}

// The first substitute names one miss, the second two, and so on.
fn run_with_nested_lists(misses: Int, limit: Duration) {
  var rng = random.new(1)
  var case = with_substitutes(edit rng, misses, 1, last => List.filled_by(last + 1, at => at))
  case.put_in_falling_order()
  _ = run_ratio(limit, "nested lists of misses", case, :must_drop(Size(misses / 10)))
}

fn main() {
  scale = (Env.args().first()?.to_int()) else 1
  times = Shape.all.map(shape => {
    case = shape.case(100_000 * scale)
    taken = run_every_way(case)
    Console.print("{shape.name}: {case.results.size} results, {taken.ms()} ms")
    taken
  })

  // Comparing the shapes leaves the machine's speed out of it. The slowest takes about 8 times as
  // long as the plainest.
  limit = times[Int(Shape.one_category)] * 50
  for shape in Shape.all {
    if times[Int(shape)] > limit { panic("{shape.name} has become slow") }
  }

  run_with_extra_credit_alone(Size(100_000 * scale), limit)
  run_with_three_random_misses(100_000 * scale, limit)
  run_with_nested_lists((4_000_000 * scale).isqrt(), limit)
}
