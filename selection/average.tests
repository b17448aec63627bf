fn weighing(weights: [Points]) -> List<Category> {
  weights.map(weight => Category { name: "", quota: :all, share: :weight(weight) })
}

fn kept(earned: Points, possible: Points) -> Subtotal {
  Subtotal { earned, possible, is_left_out: false }
}

const left_out = Subtotal { earned: 5, possible: 0, is_left_out: true }

fn percent(categories: [Category], breakdown: [Subtotal]) -> Points? {
  Points.units(Int(try (try standing_of(categories, breakdown)).total.rounded_down()))
}

test "the total is the average by weight, of the categories that aren't left out" {
  expect percent(weighing([30, 70, 20]), [kept(490, 500), kept(120, 200), left_out]) == 71.4
  expect percent(weighing([30]), [left_out]) is none
}

test "each point on top adds a percentage point, if there's a total to add it to" {
  categories = weighing([1]) + [Category { name: "", quota: :all, share: :on_top }]
  expect percent(categories, [kept(1, 2), kept(-1.5, 5)]) == 48.5
  expect percent(categories, [left_out, kept(2, 5)]) is none
}

test "leaving one category out can put another below the mean, but one at the mean stays" {
  scores: List<Points> = [0, 70, 80, 80]
  choices = scores.map(earned => Choice { best: kept(earned, 100), emptied: left_out })
  expect best_breakdown(weighing([1, 1, 1, 1]), choices)
    == [left_out, left_out, kept(80, 100), kept(80, 100)]
}

test "a category that can't be emptied stays, however low it is" {
  choices = [
    Choice { best: kept(0, 10), emptied: none },
    Choice { best: kept(6, 10), emptied: left_out },
    Choice { best: kept(9, 10), emptied: left_out },
  ]

  expect best_breakdown(weighing([1, 1, 1]), choices) == choices.map(choice => choice.best)
}

test "of two equal totals, the one with more weight wins" {
  both = standing_of(weighing([1, 2]), [kept(1, 3), kept(2, 6)]) else panic("it has a total")
  one = standing_of(weighing([1, 2]), [kept(1, 3), left_out]) else panic("it has a total")
  expect both.beats(one) and not one.beats(both) and not both.beats(both)
}
