// Compares two calls of `select`, on input that's too large for the model to try every selection.

import counted { Points, Result, Rules, select }
import random
import ./generators { draw_case, draw_sparse_case, goal_of }
import ./model
import ./ties { expect_earlier_twins_kept }

test "one weighted category, however heavy, has the same total as a ratio" (seed: u64) {
  var rng = random.new(seed)
  var (results, rules) = draw_sparse_case(edit rng, :ratio, 60)
  rules.categories.truncate(1)
  for edit entry in results { entry.category = "c0" }
  plain = select(results, rules) catch :too_many_compulsory(_) { return }

  rules.goal = :weighted
  rules.categories[0].share = :weight(Points.units(1 + rng.below(Int.max_value())))
  report = select(results, rules)
  expect (report.total, report.possible) == (plain.total, plain.possible)
}

// Each call is checked by itself too, since `select` panics if its own audit fails.
test "the order of the results doesn't change the total" (seed: u64, is_sum: Bool) {
  var rng = random.new(seed)
  (results, rules) = draw_case(edit rng, goal_of(is_sum), 80)
  expect_same_total_shuffled(edit rng, results, rules)
}

test "the order doesn't change the total where hundreds of substitutes compete" (
  seed: u64,
  is_sum: Bool,
) {
  var rng = random.new(seed)
  (results, rules) = draw_sparse_case(edit rng, goal_of(is_sum), 300)
  expect_same_total_shuffled(edit rng, results, rules)
}

fn expect_same_total_shuffled(edit rng: random.Rng, results: [Result], rules: Rules) {
  var shuffled = copy results
  rng.shuffle(edit shuffled)

  if model.has_too_many_points(results) {
    expect select(shuffled, rules) fails :too_many_points
    return
  }

  report = select(results, rules) catch :too_many_compulsory(name) {
    expect select(shuffled, rules) fails :too_many_compulsory(same) and same == name
    return
  }

  expect_earlier_twins_kept(results, report.statuses)
  other = select(shuffled, rules)
  expect (other.total, other.earned) == (report.total, report.earned)
}
