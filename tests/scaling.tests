// A substitute's score is scaled to the points possible of the miss that it replaces.

import counted { Band, Points, Result, Rules, max_points, select }
import ./builders {
  by_ratio, by_sum, compulsory, entry, entry_in, on_top, scored, standing_in, syllabus, term,
  weighted,
}

fn scale(earned: Points, possible: Points, miss_possible: Points) -> Points {
  scored("make-up", earned, possible).scaled_score(entry("exam", :missed, miss_possible))
}

test "a score is scaled to the miss's points possible" {
  expect scale(10, 20, 100) == 50
  expect scale(190, 200, 10) == 9.5
  expect scale(12, 10, 100) == 120
  expect scale(5, 10, 0) == 0
}

test "a scaled score is rounded up, whatever its sign" {
  expect scale(28, 30, 100) == 93.3334
  expect scale(26, 30, 100) == 86.6667
  expect scale(0.0001, max_points, 0.0001) == 0.0001
  expect scale(-2, 3, 1) == -0.6666
}

test "a score with no points possible is taken as it is" {
  expect scale(7, 0, each(Points(0), Points(10))) == 7
}

test "a score isn't scaled past the limit on points, or by negative points possible" {
  expect scale(max_points, max_points, max_points) == max_points
  expect scale(each(Points(1_000_000), Points(-1_000_000)), 0.0001, 100_000) fails :too_many_points
  expect scale(
    Points.units(Int.min_value()),
    0.0001,
    Points.units(Int.max_value()),
  ) fails :too_many_points
  expect scale(1, -1, 10) fails :negative_possible("make-up")
  expect scale(1, 1, -10) fails :negative_possible("exam")
}

test "a substitute brings its scaled score in place of a missed result" {
  results = [
    scored("a", 80, 100),
    entry("b", :missed, 100),
    standing_in(scored("retake", 25, 50), ["b"]),
  ]
  report = select(results, by_ratio(:all))
  expect report.statuses == [:counted, :replaced_by(2), :replaces(1)]
  expect (report.earned, report.possible) == (130, 200)
}

fn with_missed_final(earned: Points, possible: Points) -> List<Result> {
  [
    scored("Midterm", 90, 100),
    compulsory(entry("Final", :missed, 100)),
    standing_in(scored("Make-up", earned, possible), ["Final"]),
  ]
}

test "a substitute that earns nothing, or less, leaves a compulsory miss as it was" {
  report = select(with_missed_final(each(Points(0), Points(-1)), 1), by_ratio(:all))
  expect (report.total, report.earned, report.possible) == (:percent(45), 90, 200)
  expect report.statuses == [:counted, :counted, :unused]
}

test "a substitute with fewer points possible is scaled up" {
  report = select(with_missed_final(10, 20), by_ratio(:all))
  expect (report.total, report.earned, report.possible) == (:percent(70), 140, 200)
  expect report.statuses == [:counted, :replaced_by(2), :replaces(1)]

  results = [
    scored("a", 60, 100),
    entry("b", :missed, 100),
    standing_in(scored("c", 10, 10), ["b"]),
  ]
  expect select(results, by_ratio(:all)).total == :percent(80)
}

test "a substitute with more points possible is scaled down, in a sum too" {
  results = [
    scored("Quiz 1", 8, 10),
    entry("Quiz 2", :missed, 10),
    standing_in(scored("Make-up", 190, 200), ["Quiz 2"]),
  ]
  report = select(results, by_sum(:all))
  expect (report.total, report.possible) == (:sum(17.5), 20)
  expect results[2].scaled_score(results[1]) == 9.5
}

test "a make-up is scaled on top, as anywhere else" {
  (possible, percent) =
    each((Points(0), Points(71.4)), (Points(2), Points(73.4)), (Points(100), Points(171.4)))
  make_up = standing_in(entry_in("Bonus", "Make-up", :scored(2), 2), ["Talk"])
  results = term + [entry_in("Bonus", "Talk", :missed, possible), make_up]
  expect select(results, weighted(syllabus + [on_top("Bonus")])).total == :percent(percent)
}

test "rounding a scaled score doesn't cost a band" {
  results = [
    entry("Exam 1", :missed, 100),
    entry("Exam 2", :missed, 100),
    standing_in(scored("Make-up 1", 28, 30), ["Exam 1"]),
    standing_in(scored("Make-up 2", 26, 30), ["Exam 2"]),
  ]
  bands = [Band { name: "A", from: 90 }, Band { name: "B", from: 80 }]
  report = select(results, Rules { ..by_ratio(:all), bands })
  expect (report.total, report.earned, report.possible) == (:percent(90), 180.0001, 200)
  expect report.band == bands[0]
}

test "a substitute with no points possible earns its score" {
  report = select([entry("a", :missed, 10), standing_in(scored("b", 7, 0), ["a"])], by_ratio(:all))
  expect (report.total, report.earned, report.possible) == (:percent(70), 7, 10)
}

test "a miss with no points possible is only replaced by a score that isn't scaled" {
  results = [scored("a", 5, 10), entry("b", :missed, 0)]
  rules = each(by_sum(:all), by_ratio(:all))
  expect select(results + [standing_in(scored("c", 9, 10), ["b"])], rules).statuses[2] == :unused
  expect select(results + [standing_in(scored("c", 2, 0), ["b"])], rules).earned == 7
}

test "a scaled score that's beyond the limit on points is refused, whatever its sign" {
  make_up = standing_in(scored("b", each(Points(1_000_000), Points(-1_000_000)), 0.0001), ["a"])
  expect select([entry("a", :missed, 100_000), make_up], by_ratio(:all)) fails :too_many_points

  // It can't replace a result that wasn't missed.
  expect select([scored("a", 0, 100_000), make_up], by_ratio(:all)).total == :percent(0)
}

test "the largest of a substitute's scores, its own or scaled, counts toward the limit" {
  misses: List<Result> = [entry("a", :missed, 10), entry("b", :missed, 100)]
  make_up = standing_in(scored("make-up", each(Points(5), Points(100)), 1), ["a", "b"])
  scaled_up = misses + [make_up]
  room = max_points - make_up.scaled_score(misses[1])
  expect select(scaled_up + [scored("rest", room, 0)], by_sum(:all)).earned == max_points
  expect select(scaled_up + [scored("rest", room + 0.0001, 0)], by_sum(:all)) fails :too_many_points

  scaled_down = misses + [standing_in(scored("make-up", max_points, 1_000), ["a", "b"])]
  expect select(scaled_down, by_sum(:all)).earned == 10_000_000_000_000
  expect select(scaled_down + [scored("rest", 0.0001, 0)], by_sum(:all)) fails :too_many_points
}
