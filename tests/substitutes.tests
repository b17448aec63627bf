// Which misses are replaced, and by which substitutes. scaling.tests has what they earn.

import counted { Quota, Score, select }
import ./builders { by_ratio, by_sum, compulsory, elsewhere, entry, scored, standing_in }

test "a result that was scored or excused isn't replaced" {
  exam = entry("exam", each(Score.scored(0), Score.excused), 100)
  expect select([exam, standing_in(scored("retake", 99, 100), ["exam"])], by_sum(:all)).statuses[1]
    == :unused
}

test "a substitute with no score replaces nothing" {
  results = [scored("a", 9, 10), entry("exam", :missed, 100)]
  rules = by_ratio(:all)
  expect select(results + [standing_in(entry("retake", :missed, 1), ["exam"])], rules).statuses[2]
    == :unused
  expect select(results + [standing_in(entry("retake", :excused, 1), ["exam"])], rules).statuses[2]
    == :excused
}

test "a substitute is used once, for the miss that costs most" {
  results = [
    entry("a", :missed, 50),
    entry("b", :missed, 10),
    standing_in(scored("retake", 9, 10), ["b", "a", "a"]),
  ]
  expect select(results, by_ratio(:all)).statuses == [:replaced_by(2), :counted, :replaces(0)]
}

test "a poor substitute takes the small miss and leaves the drop for the large one" {
  results = [scored("Essay", 80, 100), entry("Exam", :missed, 100), entry("Quiz", :missed, 20)]
  rules = by_ratio(:may_drop(1))
  poor = select(results + [standing_in(scored("Make-up", 5, 10), ["Exam", "Quiz"])], rules)
  expect (poor.total, poor.earned, poor.possible) == (:percent(75), 90, 120)
  expect poor.statuses == [:counted, :dropped, :replaced_by(3), :replaces(2)]

  good = select(results + [standing_in(scored("Make-up", 10, 10), ["Exam", "Quiz"])], rules)
  expect (good.total, good.earned, good.possible) == (:percent(90), 180, 200)
  expect good.statuses == [:counted, :replaced_by(3), :dropped, :replaces(1)]
}

test "the better substitute takes the larger miss" {
  results = [
    entry("Quiz", :missed, 20),
    entry("Exam", :missed, 100),
    standing_in(scored("X", 25, 50), ["Quiz", "Exam"]),
    standing_in(scored("Y", 9, 10), ["Quiz", "Exam"]),
  ]
  report = select(results, by_ratio(:all))
  expect (report.total, report.earned, report.possible) == (:percent(83.3333), 100, 120)
  expect report.statuses == [:replaced_by(2), :replaced_by(3), :replaces(0), :replaces(1)]
}

test "a substitute that could count alone takes the miss that gives it a ratio" {
  results = [
    elsewhere(scored("bonus", 50, 0)),
    entry("extra", :missed, 0),
    entry("exam", :missed, 10),
    standing_in(scored("make-up", 7, 0), ["extra", "exam"]),
    scored("quiz", 1, 20),
  ]
  report = select(results, by_ratio(:may_drop(3)))
  expect (report.total, report.statuses[3]) == (:percent(570), :replaces(2))
}

test "a substitute isn't used if a drop does more good" {
  results = [
    scored("a", 9, 10),
    entry("b", :missed, 10),
    standing_in(scored("retake", 5, 10), ["b"]),
  ]
  expect select(results, by_ratio(:may_drop(1))).statuses == [:counted, :dropped, :unused]
}

test "a substitute frees a drop for another result" {
  results = [
    scored("a", 9, 10),
    scored("b", 2, 10),
    entry("c", :missed, 10),
    standing_in(scored("retake", 8, 10), ["c"]),
  ]
  expect select(
    results,
    by_ratio(each(Quota.must_drop(1), Quota.may_drop(1), Quota.best(2))),
  ).statuses == [:counted, :dropped, :replaced_by(3), :replaces(2)]
}

test "a substitute makes way for one that has no other use" {
  races = [
    entry("a", :missed, 25),
    elsewhere(entry("b", :missed, 25)),
    standing_in(scored("wildcard", 20, 25), ["a", "b"]),
    standing_in(scored("rerun", 10, 25), ["b"]),
  ]

  expect select(races, by_sum(:all)).statuses
    == [:replaced_by(2), :replaced_by(3), :replaces(0), :replaces(1)]
}

test "a missed compulsory result can be replaced, but neither it nor its substitute is dropped" {
  results = [
    scored("a", 9, 10),
    compulsory(entry("exam", :missed, 100)),
    standing_in(scored("retake", 1, 100), ["exam"]),
  ]
  expect select(results, by_ratio(:may_drop(3))).statuses
    == [:counted, :replaced_by(2), :replaces(1)]
}
