// Checks `select` against model.tests, on random input.

import big { Integer }
import counted { Points, Report, Result, Rules, Status, select }
import random
import ./generators {
  draw_bands_near, draw_case, draw_crossing_case, draw_extra_credit_case, draw_penalty_case,
  draw_shares, draw_sparse_case, goal_of,
}
import ./model { Outcome, Weighted }
import ./ties { expect_earlier_twins_kept }

fn expect_the_best(results: [Result], rules: Rules) {
  if model.has_too_many_points(results) {
    expect select(results, rules) fails :too_many_points
    return
  }

  permitted = model.permitted_outcomes(results, rules)
  if permitted.is_empty() {
    expect select(results, rules) fails :too_many_compulsory(_)
    return
  }

  if rules.goal is :weighted { return expect_the_best_weighted(results, rules, permitted) }

  report = select(results, rules)
  Report { statuses, earned, possible, .. } = report
  expect permitted.has(Outcome { statuses, earned, possible })

  expect_earlier_twins_kept(results, statuses)

  if rules.goal is :sum {
    expect report.total == :sum(earned)
    expect permitted.all(other => other.earned <= earned)
    expect permitted.all(
      other => other.earned < earned or removals(other.statuses) >= removals(statuses)
    )
  } else if permitted.all(other => other.possible == 0) {
    expect report.total == :nothing_possible
    expect permitted.all(other => other.earned <= earned)
  } else {
    :percent(percent) = report.total else panic("a permitted selection has a ratio")
    expect times(percent, possible) <= times(earned, 100)
    expect times(earned, 100) < times(percent + 0.0001, possible)
    for other in permitted {
      if other.possible == 0 { continue }
      lead = times(earned, other.possible) - times(other.earned, possible)
      expect lead > 0 or (lead == 0 and possible >= other.possible)
    }
  }
}

fn expect_the_best_weighted(results: [Result], rules: Rules, permitted: [Outcome]) {
  if model.has_too_many_combinations(results) {
    expect select(results, rules) fails :too_many_combinations
    return
  }

  totals = permitted.filter_map(
    other => model.weighted_total(rules, model.breakdown(results, rules, other.statuses))
  )
  report = select(results, rules) catch :ratio_too_large {
    expect totals.any(
      total => rounded(total) is none and totals.all(other => order_of(total, other) >= 0)
    )
    return
  }

  Report { statuses, earned, possible, .. } = report
  expect permitted.has(Outcome { statuses, earned, possible })
  expect report.breakdown == model.breakdown(results, rules, statuses)
  expect_earlier_twins_kept(results, statuses)

  total = model.weighted_total(rules, report.breakdown) else {
    expect report.total == :nothing_possible and totals.is_empty()
    return
  }

  expect report.total is :percent(percent) and percent.units == rounded(total)
  for other in totals {
    expect order_of(total, other) > 0
      or (order_of(total, other) == 0 and total.weight_left_out <= other.weight_left_out)
  }
}

fn order_of(total: Weighted, other: Weighted) -> Int {
  total.above.mul(other.below).compare(other.above.mul(total.below))
}

fn rounded(total: Weighted) -> Int? { total.above.div_rem_floor(total.below)?.quotient.to_int() }

fn removals(statuses: [Status]) -> Int {
  statuses.count(status => status is :dropped | :replaced_by(_))
}

fn times(a: Points, b: Points) -> i128 { i128(a.units) * b.units }

test "the selection is permitted, and no permitted one is better" (seed: u64, is_sum: Bool) {
  var rng = random.new(seed)
  for _ in 0..20 {
    (results, rules) = draw_case(edit rng, goal_of(is_sum), 10)
    expect_the_best(results, rules)
  }
}

test "no permitted selection is better where substitutes name few results" (
  seed: u64,
  is_sum: Bool,
) {
  var rng = random.new(seed)
  for _ in 0..10 {
    (results, rules) = draw_sparse_case(edit rng, goal_of(is_sum), 6)
    expect_the_best(results, rules)
  }
}

test "no permitted selection is better where extra credit could count alone" (seed: u64) {
  var rng = random.new(seed)
  for _ in 0..20 {
    (results, rules) = draw_extra_credit_case(edit rng)
    expect_the_best(results, rules)
  }
}

test "no permitted selection has a better weighted total" (seed: u64) {
  var rng = random.new(seed)
  for kind in 0..25 {
    var (results, rules) = match kind % 5 {
      0 => draw_case(edit rng, :weighted, 9)
      1 => draw_extra_credit_case(edit rng)
      2 => draw_penalty_case(edit rng)
      else => draw_crossing_case(edit rng)
    }

    rules.goal = :weighted
    draw_shares(edit rng, edit rules)
    expect_the_best(results, rules)
  }
}

fn expect_only_total_rounded(results: [Result], rules: Rules) {
  plain = select(results, Rules { ..rules, places: none })
  expected = if model.weighted_total(rules, plain.breakdown) is some(total) {
    model.given_percent(total.above, total.below, rules)
  } else {
    above = Integer.from_i128(times(plain.earned, 100))
    model.given_percent(above, Integer.from_int(plain.possible.units), rules)
  }

  if expected is some(percent) {
    expect select(results, rules) == Report { ..plain, total: :percent(percent) }
  } else {
    expect select(results, rules) fails :ratio_too_large
  }
}

test "places round the total as the model does, and change nothing else" (seed: u64) {
  var rng = random.new(seed)
  for kind in 0..10 {
    var (results, rules) = draw_case(edit rng, if kind % 2 == 0 { :ratio } else { :weighted }, 10)
    if rules.goal is :weighted { draw_shares(edit rng, edit rules) }
    places = rng.below(4)
    plain = select(results, rules) catch problem {
      // Only a percentage at the very end of Points may be given with places and not without.
      if problem is not :ratio_too_large {
        expect select(results, Rules { ..rules, places }) fails same and same == problem
      }

      continue
    }

    if plain.total is :percent(percent) {
      bands = draw_bands_near(edit rng, percent)
      expect_only_total_rounded(results, Rules { ..rules, bands, places })
    } else {
      expect select(results, Rules { ..rules, places }) == plain
    }
  }
}
