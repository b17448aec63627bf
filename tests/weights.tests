// A substitute takes the weight of the miss that it replaces.

import counted { Band, Points, Result, Rules, max_points, select }
import ./builders { by_ratio, by_sum, compulsory, elsewhere, entry, scored, standing_in }

fn with_missed_final(earned: Points, possible: Points) -> List<Result> {
  [
    scored("Midterm", 90, 100),
    compulsory(entry("Final", :missed, 100)),
    standing_in(scored("Make-up", earned, possible), ["Final"]),
  ]
}

test "a substitute that earns nothing, or less, leaves a compulsory miss as it was" {
  report = select(with_missed_final(each(Points(0), Points(-1)), 1), by_ratio(:all))
  expect (report.total, report.earned, report.possible) == (:percent(45), 90, 200)
  expect report.statuses == [:counted, :counted, :unused]
}

test "a light substitute is scaled up" {
  report = select(with_missed_final(10, 20), by_ratio(:all))
  expect (report.total, report.earned, report.possible) == (:percent(70), 140, 200)
  expect report.statuses == [:counted, :replaced_by(2), :replaces(1)]

  results = [
    scored("a", 60, 100),
    entry("b", :missed, 100),
    standing_in(scored("c", 10, 10), ["b"]),
  ]
  expect select(results, by_ratio(:all)).total == :percent(80)
}

test "a heavy substitute is scaled down, in a sum too" {
  results = [
    scored("Quiz 1", 8, 10),
    entry("Quiz 2", :missed, 10),
    standing_in(scored("Make-up", 190, 200), ["Quiz 2"]),
  ]
  report = select(results, by_sum(:all))
  expect (report.total, report.possible) == (:sum(17.5), 20)
  expect results[2].scaled_score(results[1]) == 9.5
}

test "a poor substitute takes the light miss and leaves the drop for the heavy one" {
  results = [scored("Essay", 80, 100), entry("Exam", :missed, 100), entry("Quiz", :missed, 20)]
  rules = by_ratio(:may_drop(1))
  poor = select(results + [standing_in(scored("Make-up", 5, 10), ["Exam", "Quiz"])], rules)
  expect (poor.total, poor.earned, poor.possible) == (:percent(75), 90, 120)
  expect poor.statuses == [:counted, :dropped, :replaced_by(3), :replaces(2)]

  good = select(results + [standing_in(scored("Make-up", 10, 10), ["Exam", "Quiz"])], rules)
  expect (good.total, good.earned, good.possible) == (:percent(90), 180, 200)
  expect good.statuses == [:counted, :replaced_by(3), :dropped, :replaces(1)]
}

test "the better substitute takes the heavier miss" {
  results = [
    entry("Quiz", :missed, 20),
    entry("Exam", :missed, 100),
    standing_in(scored("X", 25, 50), ["Quiz", "Exam"]),
    standing_in(scored("Y", 9, 10), ["Quiz", "Exam"]),
  ]
  report = select(results, by_ratio(:all))
  expect (report.total, report.earned, report.possible) == (:percent(83.3333), 100, 120)
  expect report.statuses == [:replaced_by(2), :replaced_by(3), :replaces(0), :replaces(1)]
}

test "rounding a scaled score doesn't cost a band" {
  results = [
    entry("Exam 1", :missed, 100),
    entry("Exam 2", :missed, 100),
    standing_in(scored("Make-up 1", 28, 30), ["Exam 1"]),
    standing_in(scored("Make-up 2", 26, 30), ["Exam 2"]),
  ]
  bands = [Band { name: "A", from: 90 }, Band { name: "B", from: 80 }]
  report = select(results, Rules { ..by_ratio(:all), bands })
  expect (report.total, report.earned, report.possible) == (:percent(90), 180.0001, 200)
  expect report.band == bands[0]
}

test "a substitute with no points possible earns its score" {
  report = select([entry("a", :missed, 10), standing_in(scored("b", 7, 0), ["a"])], by_ratio(:all))
  expect (report.total, report.earned, report.possible) == (:percent(70), 7, 10)
}

test "a miss with no points possible is only replaced by a score that isn't scaled" {
  results = [scored("a", 5, 10), entry("b", :missed, 0)]
  rules = each(by_sum(:all), by_ratio(:all))
  expect select(results + [standing_in(scored("c", 9, 10), ["b"])], rules).statuses[2] == :unused
  expect select(results + [standing_in(scored("c", 2, 0), ["b"])], rules).earned == 7
}

test "a substitute that could count alone takes the miss that gives it a ratio" {
  results = [
    elsewhere(scored("bonus", 50, 0)),
    entry("light", :missed, 0),
    entry("heavy", :missed, 10),
    standing_in(scored("make-up", 7, 0), ["light", "heavy"]),
    scored("quiz", 1, 20),
  ]
  report = select(results, by_ratio(:may_drop(3)))
  expect (report.total, report.statuses[3]) == (:percent(570), :replaces(2))
}

test "a scaled score that's beyond the limit on points is refused, whatever its sign" {
  make_up = standing_in(scored("b", each(Points(1_000_000), Points(-1_000_000)), 0.0001), ["a"])
  expect select([entry("a", :missed, 100_000), make_up], by_ratio(:all)) fails :too_many_points

  // It can't replace a result that wasn't missed.
  expect select([scored("a", 0, 100_000), make_up], by_ratio(:all)).total == :percent(0)
}

test "the largest of a substitute's scores, its own or scaled, counts toward the limit" {
  misses: List<Result> = [entry("a", :missed, 10), entry("b", :missed, 100)]
  make_up = standing_in(scored("make-up", each(Points(5), Points(100)), 1), ["a", "b"])
  scaled_up = misses + [make_up]
  room = max_points - make_up.scaled_score(misses[1])
  expect select(scaled_up + [scored("rest", room, 0)], by_sum(:all)).earned == max_points
  expect select(scaled_up + [scored("rest", room + 0.0001, 0)], by_sum(:all)) fails :too_many_points

  scaled_down = misses + [standing_in(scored("make-up", max_points, 1_000), ["a", "b"])]
  expect select(scaled_down, by_sum(:all)).earned == 10_000_000_000_000
  expect select(scaled_down + [scored("rest", 0.0001, 0)], by_sum(:all)) fails :too_many_points
}
