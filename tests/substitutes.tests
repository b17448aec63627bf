import counted { Quota, Score, select }
import ./builders { by_ratio, by_sum, compulsory, elsewhere, entry, scored, standing_in }

test "a substitute brings its scaled score in place of a missed result" {
  results = [
    scored("a", 80, 100),
    entry("b", :missed, 100),
    standing_in(scored("retake", 25, 50), ["b"]),
  ]
  report = select(results, by_ratio(:all))
  expect report.statuses == [:counted, :replaced_by(2), :replaces(1)]
  expect (report.earned, report.possible) == (130, 200)
}

test "a result that was scored or excused isn't replaced" {
  exam = entry("exam", each(Score.scored(0), Score.excused), 100)
  expect select([exam, standing_in(scored("retake", 99, 100), ["exam"])], by_sum(:all)).statuses[1]
    == :unused
}

test "a substitute with no score replaces nothing" {
  results = [scored("a", 9, 10), entry("exam", :missed, 100)]
  rules = by_ratio(:all)
  expect select(results + [standing_in(entry("retake", :missed, 1), ["exam"])], rules).statuses[2]
    == :unused
  expect select(results + [standing_in(entry("retake", :excused, 1), ["exam"])], rules).statuses[2]
    == :excused
}

test "a substitute is used once, for the miss that costs most" {
  results = [
    entry("a", :missed, 50),
    entry("b", :missed, 10),
    standing_in(scored("retake", 9, 10), ["b", "a", "a"]),
  ]
  expect select(results, by_ratio(:all)).statuses == [:replaced_by(2), :counted, :replaces(0)]
}

test "a substitute isn't used if a drop does more good" {
  results = [
    scored("a", 9, 10),
    entry("b", :missed, 10),
    standing_in(scored("retake", 5, 10), ["b"]),
  ]
  expect select(results, by_ratio(:may_drop(1))).statuses == [:counted, :dropped, :unused]
}

test "a substitute is used in place of a drop if it leaves the ratio as it was" {
  results = [
    scored("a", 5, 10),
    entry("b", :missed, 10),
    standing_in(scored("retake", 50, 100), ["b"]),
  ]
  expect select(results, by_ratio(:may_drop(1))).statuses
    == [:counted, :replaced_by(2), :replaces(1)]
}

test "a substitute frees a drop for another result" {
  results = [
    scored("a", 9, 10),
    scored("b", 2, 10),
    entry("c", :missed, 10),
    standing_in(scored("retake", 8, 10), ["c"]),
  ]
  expect select(
    results,
    by_ratio(each(Quota.must_drop(1), Quota.may_drop(1), Quota.best(2))),
  ).statuses == [:counted, :dropped, :replaced_by(3), :replaces(2)]
}

test "a substitute makes way for one that has no other use" {
  races = [
    entry("a", :missed, 25),
    elsewhere(entry("b", :missed, 25)),
    standing_in(scored("wildcard", 20, 25), ["a", "b"]),
    standing_in(scored("rerun", 10, 25), ["b"]),
  ]

  expect select(races, by_sum(:all)).statuses
    == [:replaced_by(2), :replaced_by(3), :replaces(0), :replaces(1)]
}

test "a missed compulsory result can be replaced, but neither it nor its substitute is dropped" {
  results = [
    scored("a", 9, 10),
    compulsory(entry("exam", :missed, 100)),
    standing_in(scored("retake", 1, 100), ["exam"]),
  ]
  expect select(results, by_ratio(:may_drop(3))).statuses
    == [:counted, :replaced_by(2), :replaces(1)]
}
