import big { Integer }
import counted {
  Band, Category, Goal, Points, Quota, Report, Result, Role, Rules, Score, Status, max_points,
  select,
}
import random
import ./model { Outcome, Weighted }

fn draw_quota(edit rng: random.Rng, max_count: Int = 4) -> Quota {
  count = Size(rng.below(max_count + 1))
  match rng.below(7) {
    0 => :all
    1 | 2 => :best(count)
    3 | 4 => :may_drop(count)
    else => :must_drop(count)
  }
}

// With a small `top`, many results tie.
fn draw_result(edit rng: random.Rng, name: Str, category: Str, top: Int) -> Result {
  possible = rng.below(top + 1)
  score: Score = match rng.below(12) {
    0 => :excused
    1..=4 => :missed
    5 => :scored(Points.units(rng.below(3 * top + 1) - top))
    else => :scored(Points.units(rng.below(possible + 1)))
  }

  role: Role = if rng.below(6) == 0 { :compulsory } else { :regular }
  Result { name, category, score, possible: Points.units(possible), role }
}

fn draw_case(edit rng: random.Rng, goal: Goal, max_results: Int) -> (List<Result>, Rules) {
  var categories = List<Category>(), results = List<Result>()
  for at in 0..=rng.below(3) {
    categories.push(Category { name: "c{at}", quota: draw_quota(edit rng) })
  }

  // The largest of these can bring the results to the limit on points.
  tops: [Int; 4] = [2, 10, 1_000_000, max_points.units / (2 * max_results)]
  top = tops[rng.below(4)]
  for at in 0..rng.below(max_results + 1) {
    category = rng.below(categories.size)
    results.push(draw_result(edit rng, "r{at}", "c{category}", top))
  }

  // Some become substitutes, each for about half of the others. A missed one rarely does.
  is_substitute = results.map(entry => rng.below(if entry.score is :missed { 12 } else { 2 }) == 0)
  for at in 0..results.size {
    if not is_substitute[at] { continue }
    var names = List<Text>()
    for other in 0..results.size {
      if not is_substitute[other] and rng.below(2) == 0 { names.push("r{other}") }
    }

    results[at].role = :substitute(names)
  }

  (results, Rules { goal, categories })
}

// Each substitute names just a few of the others, so making room for one can move many more. The
// quotas can be as large as their categories.
fn draw_sparse_case(edit rng: random.Rng, goal: Goal, max_places: Int) -> (List<Result>, Rules) {
  places = 1 + rng.below(max_places)
  count = 1 + rng.below(4)
  categories = List.filled_by(count, at => Category {
    name: "c{at}",
    quota: draw_quota(edit rng, places / count + 1),
  })

  tops: [Int; 3] = [2, 10, 1_000_000]
  top = tops[rng.below(3)]
  var results = List<Result>()
  for at in 0..places + rng.below(places + 1) {
    category = rng.below(count)
    var entry = draw_result(edit rng, "r{at}", "c{category}", top)
    if at >= places {
      entry.role = :substitute(List.filled_by(1 + rng.below(3), _ => "r{rng.below(places)}"))
    } else if rng.below(2) == 0 {
      entry.score = :missed
    }

    results.push(entry)
  }

  // Misses that all weigh the same are shared out by another method, so half of the cases have
  // those.
  if rng.below(2) == 0 {
    for edit entry in results {
      if entry.score is :missed { entry.possible = Points.units(top) }
    }
  }

  (results, Rules { goal, categories })
}

// Much of it is extra credit, and the quotas often let that count alone. Most have a pair of twins.
fn draw_extra_credit_case(edit rng: random.Rng) -> (List<Result>, Rules) {
  var (results, rules) = draw_case(edit rng, :ratio, 10)
  for edit entry in results {
    if entry.role is :compulsory or rng.below(3) == 0 { entry.possible = 0 }
  }

  // Ten results can already be at the limit on points.
  if results.size < 10 and rng.choice(results) is some(entry) {
    results.push(Result { ..entry, name: "twin" })
  }

  for edit category in rules.categories {
    weighted = Size(results.count(entry => entry.category == category.name and entry.possible > 0))
    if rng.below(3) > 0 {
      category.quota = if rng.below(2) == 0 { :may_drop(weighted) } else { :must_drop(weighted) }
    }
  }

  (results, rules)
}

// Half of its results with no points possible are penalties.
fn draw_penalty_case(edit rng: random.Rng) -> (List<Result>, Rules) {
  var (results, rules) = draw_extra_credit_case(edit rng)
  for edit entry in results {
    if entry.possible == 0 and entry.score is :scored(points) and rng.below(2) == 0 {
      entry.score = :scored(-points)
    }
  }

  (results, rules)
}

// Few results are spread over several categories, so most substitutes cross them and many
// categories can be emptied.
fn draw_crossing_case(edit rng: random.Rng) -> (List<Result>, Rules) {
  categories = List.filled_by(2 + rng.below(3), at => Category {
    name: "c{at}",
    quota: if rng.below(2) == 0 { :may_drop(2) } else { draw_quota(edit rng, 2) },
  })

  top = if rng.below(2) == 0 { 3 } else { 100 }
  places = 3 + rng.below(4)
  results = List.filled_by(places + 1 + rng.below(3), at => {
    var entry = draw_result(edit rng, "r{at}", "c{at % categories.size}", top)
    if at >= places {
      entry.score = :scored(Points.units(1 + rng.below(top)))
      entry.role = :substitute(List.filled_by(places, _ => "r{rng.below(places)}"))
    } else if rng.below(2) == 0 {
      entry.score = :missed
    }

    entry
  })

  (results, Rules { goal: :weighted, categories })
}

// With a small `top`, many totals tie.
fn draw_shares(edit rng: random.Rng, edit rules: Rules) {
  tops: [Int; 3] = [2, 1_000_000, Int.max_value()]
  top = tops[rng.below(3)]
  for edit category in rules.categories {
    category.share = if rng.below(5) == 0 {
      :on_top
    } else {
      :weight(Points.units(1 + rng.below(top)))
    }
  }
}

fn expect_the_best(results: [Result], rules: Rules) {
  if model.has_too_many_points(results) {
    expect select(results, rules) fails :too_many_points
    return
  }

  permitted = model.permitted_outcomes(results, rules)
  if permitted.is_empty() {
    expect select(results, rules) fails :too_many_compulsory(_)
    return
  }

  if rules.goal is :weighted { return expect_the_best_weighted(results, rules, permitted) }

  report = select(results, rules)
  Report { statuses, earned, possible, .. } = report
  expect permitted.has(Outcome { statuses, earned, possible })

  expect_earlier_twins_kept(results, statuses)

  if rules.goal is :sum {
    expect report.total == :sum(earned)
    expect permitted.all(other => other.earned <= earned)
    expect permitted.all(
      other => other.earned < earned or removals(other.statuses) >= removals(statuses)
    )
  } else if permitted.all(other => other.possible == 0) {
    expect report.total == :nothing_possible
    expect permitted.all(other => other.earned <= earned)
  } else {
    :percent(percent) = report.total else panic("a permitted selection has a ratio")
    expect times(percent, possible) <= times(earned, 100)
    expect times(earned, 100) < times(percent + 0.0001, possible)
    for other in permitted {
      if other.possible == 0 { continue }
      lead = times(earned, other.possible) - times(other.earned, possible)
      expect lead > 0 or (lead == 0 and possible >= other.possible)
    }
  }
}

fn expect_the_best_weighted(results: [Result], rules: Rules, permitted: [Outcome]) {
  if model.has_too_many_combinations(results) {
    expect select(results, rules) fails :too_many_combinations
    return
  }

  totals = permitted.filter_map(
    other => model.weighted_total(rules, model.breakdown(results, rules, other.statuses))
  )
  report = select(results, rules) catch :ratio_too_large {
    expect totals.any(
      total => rounded(total) is none and totals.all(other => order_of(total, other) >= 0)
    )
    return
  }

  Report { statuses, earned, possible, .. } = report
  expect permitted.has(Outcome { statuses, earned, possible })
  expect report.breakdown == model.breakdown(results, rules, statuses)
  expect_earlier_twins_kept(results, statuses)

  total = model.weighted_total(rules, report.breakdown) else {
    expect report.total == :nothing_possible and totals.is_empty()
    return
  }

  expect report.total is :percent(percent) and percent.units == rounded(total)
  for other in totals {
    expect order_of(total, other) > 0
      or (order_of(total, other) == 0 and total.weight_left_out <= other.weight_left_out)
  }
}

fn order_of(total: Weighted, other: Weighted) -> Int {
  total.above.mul(other.below).compare(other.above.mul(total.below))
}

fn rounded(total: Weighted) -> Int? { total.above.div_rem_floor(total.below)?.quotient.to_int() }

fn expect_earlier_twins_kept(results: [Result], statuses: [Status]) {
  for later, entry in results {
    if entry.score is not :scored(_) or statuses[later] is not :counted { continue }
    for at in 0..later {
      if (Result { ..results[at], name: entry.name }) == entry { expect statuses[at] is :counted }
    }
  }
}

fn removals(statuses: [Status]) -> Int {
  statuses.count(status => status is :dropped | :replaced_by(_))
}

fn times(a: Points, b: Points) -> i128 { i128(a.units) * b.units }

fn goal_of(is_sum: Bool) -> Goal {
  if is_sum { :sum } else { :ratio }
}

test "the selection is permitted, and no permitted one is better" (seed: u64, is_sum: Bool) {
  var rng = random.new(seed)
  for _ in 0..20 {
    (results, rules) = draw_case(edit rng, goal_of(is_sum), 10)
    expect_the_best(results, rules)
  }
}

test "no permitted selection is better where substitutes name few results" (
  seed: u64,
  is_sum: Bool,
) {
  var rng = random.new(seed)
  for _ in 0..10 {
    (results, rules) = draw_sparse_case(edit rng, goal_of(is_sum), 6)
    expect_the_best(results, rules)
  }
}

test "no permitted selection is better where extra credit could count alone" (seed: u64) {
  var rng = random.new(seed)
  for _ in 0..20 {
    (results, rules) = draw_extra_credit_case(edit rng)
    expect_the_best(results, rules)
  }
}

test "no permitted selection has a better weighted total" (seed: u64) {
  var rng = random.new(seed)
  for kind in 0..25 {
    var (results, rules) = match kind % 5 {
      0 => draw_case(edit rng, :weighted, 9)
      1 => draw_extra_credit_case(edit rng)
      2 => draw_penalty_case(edit rng)
      else => draw_crossing_case(edit rng)
    }

    rules.goal = :weighted
    draw_shares(edit rng, edit rules)
    expect_the_best(results, rules)
  }
}

// Their lines are often between the total and the numbers that it could be rounded to, or on one.
fn draw_bands_near(edit rng: random.Rng, total: Points) -> List<Band> {
  starts = List.filled_by(rng.below(4), _ => {
    step = 10.pow(rng.below(5))
    (i128(total.units).floor_div(step) + rng.below(4) - 1) * step
  })

  Set.of(starts.filter_map(units => Int.of(units)))
    .map(units => Band { name: "{units}", from: Points.units(units) })
}

fn expect_only_total_rounded(results: [Result], rules: Rules) {
  plain = select(results, Rules { ..rules, places: none })
  expected = if model.weighted_total(rules, plain.breakdown) is some(total) {
    model.given_percent(total.above, total.below, rules)
  } else {
    above = Integer.from_i128(times(plain.earned, 100))
    model.given_percent(above, Integer.from_int(plain.possible.units), rules)
  }

  if expected is some(percent) {
    expect select(results, rules) == Report { ..plain, total: :percent(percent) }
  } else {
    expect select(results, rules) fails :ratio_too_large
  }
}

test "places round the total as the model does, and change nothing else" (seed: u64) {
  var rng = random.new(seed)
  for kind in 0..10 {
    var (results, rules) = draw_case(edit rng, if kind % 2 == 0 { :ratio } else { :weighted }, 10)
    if rules.goal is :weighted { draw_shares(edit rng, edit rules) }
    places = rng.below(4)
    plain = select(results, rules) catch problem {
      // Only a percentage at the very end of Points may be given with places and not without.
      if problem is not :ratio_too_large {
        expect select(results, Rules { ..rules, places }) fails same and same == problem
      }

      continue
    }

    if plain.total is :percent(percent) {
      bands = draw_bands_near(edit rng, percent)
      expect_only_total_rounded(results, Rules { ..rules, bands, places })
    } else {
      expect select(results, Rules { ..rules, places }) == plain
    }
  }
}

test "one weighted category, however heavy, has the same total as a ratio" (seed: u64) {
  var rng = random.new(seed)
  var (results, rules) = draw_sparse_case(edit rng, :ratio, 60)
  rules.categories.truncate(1)
  for edit entry in results { entry.category = "c0" }
  plain = select(results, rules) catch :too_many_compulsory(_) { return }

  rules.goal = :weighted
  rules.categories[0].share = :weight(Points.units(1 + rng.below(Int.max_value())))
  report = select(results, rules)
  expect (report.total, report.possible) == (plain.total, plain.possible)
}

// These are too large for the model, but `select` panics if its own audit fails.
test "the order of the results doesn't change the total" (seed: u64, is_sum: Bool) {
  var rng = random.new(seed)
  (results, rules) = draw_case(edit rng, goal_of(is_sum), 80)
  expect_same_total_shuffled(edit rng, results, rules)
}

test "the order doesn't change the total where hundreds of substitutes compete" (
  seed: u64,
  is_sum: Bool,
) {
  var rng = random.new(seed)
  (results, rules) = draw_sparse_case(edit rng, goal_of(is_sum), 300)
  expect_same_total_shuffled(edit rng, results, rules)
}

fn expect_same_total_shuffled(edit rng: random.Rng, results: [Result], rules: Rules) {
  var shuffled = copy results
  rng.shuffle(edit shuffled)

  if model.has_too_many_points(results) {
    expect select(shuffled, rules) fails :too_many_points
    return
  }

  report = select(results, rules) catch :too_many_compulsory(name) {
    expect select(shuffled, rules) fails :too_many_compulsory(same) and same == name
    return
  }

  expect_earlier_twins_kept(results, report.statuses)
  other = select(shuffled, rules)
  expect (other.total, other.earned) == (report.total, report.earned)
}
