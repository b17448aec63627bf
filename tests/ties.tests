// Which selection wins, of several with the same total.

import counted { Result, Status, select }
import ./builders {
  by_ratio, by_sum, elsewhere, entry, homework, on_top, problem_sets, scored, standing_in, weighing,
  weighted,
}

// Twins are scored results that are alike but for their names.
pub fn expect_earlier_twins_kept(results: [Result], statuses: [Status]) {
  for later, entry in results {
    if entry.score is not :scored(_) or statuses[later] is not :counted { continue }
    for at in 0..later {
      if (Result { ..results[at], name: entry.name }) == entry { expect statuses[at] is :counted }
    }
  }
}

test "of two equal results, the earlier one counts" {
  races = [scored("a", 5, 25), scored("b", 5, 25)]
  expect select(races, by_sum(:best(1))).statuses == [:counted, :dropped]
}

test "of two equal results, the earlier one goes with the extra credit" {
  results = [elsewhere(scored("bonus", 5, 0)), scored("a", 6, 10), scored("b", 6, 10)]
  expect select(results, by_ratio(:may_drop(2))).statuses == [:counted, :counted, :dropped]
}

test "a substitute is used in place of a drop if it leaves the ratio as it was" {
  results = [
    scored("a", 5, 10),
    entry("b", :missed, 10),
    standing_in(scored("retake", 50, 100), ["b"]),
  ]
  expect select(results, by_ratio(:may_drop(1))).statuses
    == [:counted, :replaced_by(2), :replaces(1)]
}

test "of two equal ratios in a weighted category, the one with more points possible wins" {
  (small, large) = (scored("small", 5, 10), scored("large", 10, 20))
  results = each([small, large], [large, small])
  best = select(results, weighted([weighing("main", 1, :best(1))]))
  expect (best.total, best.earned, best.possible) == (:percent(50), 10, 20)

  both = select(results, weighted([weighing("main", 1, :may_drop(1))]))
  expect (both.total, both.earned, both.possible) == (:percent(50), 15, 30)
}

test "on top, nothing is dropped for no gain" {
  results = [problem_sets, scored("a", 0, 5), scored("b", 2, 5)]
  report = select(results, weighted([homework, on_top("main", :may_drop(1))]))
  expect (report.total, report.statuses) == (:percent(97), [:counted, :counted, :counted])
}
