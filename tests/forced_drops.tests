import counted { Quota, Score, select }
import ./builders { by_ratio, by_sum, compulsory, elsewhere, entry, scored, standing_in }

test "a forced drop leaves someone's only result" {
  results = [scored("a", 9, 10)]
  expect select(results, by_ratio(:must_drop(1))).total == :percent(90)
  expect select(results, by_sum(:must_drop(1))).total == :sum(9)
}

test "an excused result isn't the one that's left" {
  results = [scored("a", 9, 10), scored("b", 8, 10), entry("c", :excused, 10)]
  ratio = select(results, by_ratio(:must_drop(2)))
  sum = select(results, by_sum(:must_drop(2)))
  expect (ratio.total, sum.total) == (:percent(90), :sum(9))
  expect each(ratio, sum).statuses == [:counted, :dropped, :excused]
}

test "a compulsory result can be the one that's left" {
  results = [compulsory(scored("a", 5, 10)), scored("b", 9, 10)]
  ratio = select(results, by_ratio(:must_drop(2)))
  sum = select(results, by_sum(:must_drop(2)))
  expect (ratio.total, sum.total) == (:percent(50), :sum(5))
  expect each(ratio, sum).statuses == [:counted, :dropped]
}

test "a missed result can be the one that's left, and a substitute can't" {
  retake = standing_in(entry("retake", each(Score.scored(9), Score.missed), 10), [])
  results = [entry("a", :missed, 10), retake, elsewhere(scored("exam", 90, 90))]
  expect select(results, by_ratio(:must_drop(1))).statuses == [:counted, :unused, :counted]
}

test "may_drop and best(0) can empty a category, and must_drop can't" {
  results = [scored("a", 3, 10), elsewhere(scored("exam", 90, 100))]
  forced = select(results, by_ratio(:must_drop(1)))
  expect (forced.total, forced.statuses) == (:percent(84.5454), [:counted, :counted])

  emptied = select(results, by_ratio(each(Quota.may_drop(1), Quota.best(0))))
  expect (emptied.total, emptied.statuses) == (:percent(90), [:dropped, :counted])
}
