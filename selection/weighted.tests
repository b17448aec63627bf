import ../counted { Category, Points, Quota, Result }

// Each category has a miss of 10, and nothing else.
fn outcome_of(weights: [Points], scores: [Points], quota: Quota = :all) -> Outcome {
  names = List.filled_by(weights.size, at => "{at}")
  categories = List.filled_by(names.size, at => Category {
    name: names[at],
    quota,
    share: :weight(weights[at]),
  })

  misses = names.map(name => Result { name, category: name, score: :missed, possible: 10 })
  results = misses + scores.map(score => Result {
    name: "scored {score}",
    category: "0",
    score: :scored(score),
    possible: 10,
    role: :substitute(names),
  })

  sheet = Sheet.new(results, categories, :weighted)
  best_weighted(sheet, group.all_members(sheet))
}

test "the best substitute goes to the heaviest category, and the next to the next" {
  expect outcome_of([2, 1, 3], [4, 9]).statuses
    == [:replaced_by(3), :counted, :replaced_by(4), :replaces(0), :replaces(2)]
}

test "a category that loses a substitute to another is left out, if it can be" {
  outcome = outcome_of([1, 2], [9], :may_drop(1))
  expect outcome.statuses == [:dropped, :replaced_by(2), :replaces(1)]
  expect outcome.breakdown.map(subtotal => subtotal.is_left_out) == [true, false]
}

test "there's an outcome even if there's no total" {
  outcome = outcome_of([1, 2], [9], :best(0))
  expect outcome.statuses == [:dropped, :dropped, :unused]
  expect outcome.standing is none
}
