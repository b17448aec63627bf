// Draws random input for against_model.tests and two_calls.tests.

import counted { Band, Category, Goal, Points, Quota, Result, Role, Rules, Score, max_points }
import random

fn draw_quota(edit rng: random.Rng, max_count: Int = 4) -> Quota {
  count = Size(rng.below(max_count + 1))
  match rng.below(7) {
    0 => :all
    1 | 2 => :best(count)
    3 | 4 => :may_drop(count)
    else => :must_drop(count)
  }
}

// With a small `top`, many results tie.
fn draw_result(edit rng: random.Rng, name: Str, category: Str, top: Int) -> Result {
  possible = rng.below(top + 1)
  score: Score = match rng.below(12) {
    0 => :excused
    1..=4 => :missed
    5 => :scored(Points.units(rng.below(3 * top + 1) - top))
    else => :scored(Points.units(rng.below(possible + 1)))
  }

  role: Role = if rng.below(6) == 0 { :compulsory } else { :regular }
  Result { name, category, score, possible: Points.units(possible), role }
}

pub fn draw_case(edit rng: random.Rng, goal: Goal, max_results: Int) -> (List<Result>, Rules) {
  var categories = List<Category>(), results = List<Result>()
  for at in 0..=rng.below(3) {
    categories.push(Category { name: "c{at}", quota: draw_quota(edit rng) })
  }

  // The largest of these can bring the results to the limit on points.
  tops: [Int; 4] = [2, 10, 1_000_000, max_points.units / (2 * max_results)]
  top = tops[rng.below(4)]
  for at in 0..rng.below(max_results + 1) {
    category = rng.below(categories.size)
    results.push(draw_result(edit rng, "r{at}", "c{category}", top))
  }

  // Some become substitutes, each for about half of the others. A missed one rarely does.
  is_substitute = results.map(entry => rng.below(if entry.score is :missed { 12 } else { 2 }) == 0)
  for at in 0..results.size {
    if not is_substitute[at] { continue }
    var names = List<Text>()
    for other in 0..results.size {
      if not is_substitute[other] and rng.below(2) == 0 { names.push("r{other}") }
    }

    results[at].role = :substitute(names)
  }

  (results, Rules { goal, categories })
}

// Each substitute names just a few of the others, so making room for one can move many more. The
// quotas can be as large as their categories.
pub fn draw_sparse_case(
  edit rng: random.Rng,
  goal: Goal,
  max_nameable: Int,
) -> (List<Result>, Rules) {
  nameable = 1 + rng.below(max_nameable)
  count = 1 + rng.below(4)
  categories = List.filled_by(count, at => Category {
    name: "c{at}",
    quota: draw_quota(edit rng, nameable / count + 1),
  })

  tops: [Int; 3] = [2, 10, 1_000_000]
  top = tops[rng.below(3)]
  var results = List<Result>()
  for at in 0..nameable + rng.below(nameable + 1) {
    category = rng.below(count)
    var entry = draw_result(edit rng, "r{at}", "c{category}", top)
    if at >= nameable {
      entry.role = :substitute(List.filled_by(1 + rng.below(3), _ => "r{rng.below(nameable)}"))
    } else if rng.below(2) == 0 {
      entry.score = :missed
    }

    results.push(entry)
  }

  // Misses that all have the same points possible are shared out by another method, so half of the
  // cases have those.
  if rng.below(2) == 0 {
    for edit entry in results {
      if entry.score is :missed { entry.possible = Points.units(top) }
    }
  }

  (results, Rules { goal, categories })
}

// Much of it is extra credit, and the quotas often let that count alone. Most have a pair of twins.
pub fn draw_extra_credit_case(edit rng: random.Rng) -> (List<Result>, Rules) {
  var (results, rules) = draw_case(edit rng, :ratio, 10)
  for edit entry in results {
    if entry.role is :compulsory or rng.below(3) == 0 { entry.possible = 0 }
  }

  // Ten results can already be at the limit on points.
  if results.size < 10 and rng.choice(results) is some(entry) {
    results.push(Result { ..entry, name: "twin" })
  }

  for edit category in rules.categories {
    count = Size(results.count(entry => entry.category == category.name and entry.possible > 0))
    if rng.below(3) > 0 {
      category.quota = if rng.below(2) == 0 { :may_drop(count) } else { :must_drop(count) }
    }
  }

  (results, rules)
}

// Half of its results with no points possible are penalties.
pub fn draw_penalty_case(edit rng: random.Rng) -> (List<Result>, Rules) {
  var (results, rules) = draw_extra_credit_case(edit rng)
  for edit entry in results {
    if entry.possible == 0 and entry.score is :scored(points) and rng.below(2) == 0 {
      entry.score = :scored(-points)
    }
  }

  (results, rules)
}

// Few results are spread over several categories, so most substitutes cross them and many
// categories can be emptied.
pub fn draw_crossing_case(edit rng: random.Rng) -> (List<Result>, Rules) {
  categories = List.filled_by(2 + rng.below(3), at => Category {
    name: "c{at}",
    quota: if rng.below(2) == 0 { :may_drop(2) } else { draw_quota(edit rng, 2) },
  })

  top = if rng.below(2) == 0 { 3 } else { 100 }
  nameable = 3 + rng.below(4)
  results = List.filled_by(nameable + 1 + rng.below(3), at => {
    var entry = draw_result(edit rng, "r{at}", "c{at % categories.size}", top)
    if at >= nameable {
      entry.score = :scored(Points.units(1 + rng.below(top)))
      entry.role = :substitute(List.filled_by(nameable, _ => "r{rng.below(nameable)}"))
    } else if rng.below(2) == 0 {
      entry.score = :missed
    }

    entry
  })

  (results, Rules { goal: :weighted, categories })
}

// With a small `top`, many totals tie.
pub fn draw_shares(edit rng: random.Rng, edit rules: Rules) {
  tops: [Int; 3] = [2, 1_000_000, Int.max_value()]
  top = tops[rng.below(3)]
  for edit category in rules.categories {
    category.share = if rng.below(5) == 0 {
      :on_top
    } else {
      :weight(Points.units(1 + rng.below(top)))
    }
  }
}

// Their lines are often between the total and the numbers that it could be rounded to, or on one.
pub fn draw_bands_near(edit rng: random.Rng, total: Points) -> List<Band> {
  starts = List.filled_by(rng.below(4), _ => {
    step = 10.pow(rng.below(5))
    (i128(total.units).floor_div(step) + rng.below(4) - 1) * step
  })

  Set.of(starts.filter_map(units => Int.of(units)))
    .map(units => Band { name: "{units}", from: Points.units(units) })
}

pub fn goal_of(is_sum: Bool) -> Goal {
  if is_sum { :sum } else { :ratio }
}
