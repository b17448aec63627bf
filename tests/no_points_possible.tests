// In a ratio or a weighted category, a result with no points possible is outside the quota.

import counted { Band, Points, Quota, Report, Result, Rules, Score, Status, select }
import ./builders {
  by_ratio, by_sum, compulsory, elsewhere, entry, entry_in, homework, on_top, problem_sets, scored,
  standing_in, weighing, weighted,
}

// The results are in the category "main", which has 70% of the total.
fn beside_homework(exams: [Result], quota: Quota) -> Report {
  select(exams + [problem_sets], weighted([weighing("main", 70, quota), homework]))
}

test "extra credit doesn't get a student out of an exam" {
  quota = each(Quota.must_drop(1), Quota.best(1))
  (score, percent) = each((Score.missed, Points(42.5)), (Score.scored(2), Points(43.9)))
  report = beside_homework([scored("exam", 20, 100), entry("extra", score, 0)], quota)
  expect (report.total, report.statuses) == (:percent(percent), [:counted, :counted, :counted])
}

test "extra credit doesn't keep its category in" {
  extra = entry("extra", each(Score.missed, Score.scored(2)), 0)
  report = beside_homework([scored("exam", 20, 100), extra], :may_drop(1))
  expect (report.total, report.statuses) == (:percent(95), [:dropped, :counted, :counted])
  expect report.breakdown[0].is_left_out
}

test "missed extra credit isn't one of the best two" {
  results = [scored("a", 90, 100), scored("b", 20, 100), entry("extra", :missed, 0)]
  expect select(results, by_ratio(:best(2))).total == :percent(55)
}

test "extra credit takes a place in a sum, and not in a ratio" {
  results = [
    scored("a", 90, 100),
    scored("b", 80, 100),
    scored("c", 20, 100),
    scored("extra", 5, 0),
  ]
  ratio = select(results, by_ratio(:best(2)))
  expect (ratio.total, ratio.earned, ratio.possible) == (:percent(87.5), 175, 200)
  expect ratio.statuses == [:counted, :counted, :dropped, :counted]

  sum = select(results, by_sum(:best(2)))
  expect (sum.total, sum.statuses) == (:sum(170), [:counted, :counted, :dropped, :dropped])
}

test "compulsory extra credit isn't the last result, or one too many" {
  exam = scored("exam", 90, 100)
  extra = compulsory(scored("extra", 1, 0))
  quota = each(Quota.must_drop(1), Quota.best(1))
  report = select([each(exam, compulsory(exam)), extra], by_ratio(quota))
  expect (report.total, report.statuses) == (:percent(91), [:counted, :counted])
}

test "too many are compulsory in a sum, under best(0), or if they have points possible" {
  results = [compulsory(scored("exam", 90, 100)), compulsory(scored("extra", 1, 0))]
  expect select(results, by_sum(:best(1))) fails :too_many_compulsory("main")
  expect select(
    [scored("exam", 90, 100), results[1]],
    by_ratio(:best(0)),
  ) fails :too_many_compulsory("main")
  expect select(
    results + [compulsory(scored("quiz", 1, 10))],
    by_ratio(:best(1)),
  ) fails :too_many_compulsory("main")
}

test "a penalty isn't dropped from a ratio" {
  results = [scored("a", 90, 100), scored("b", 80, 100), scored("late", -30, 0)]
  report = select(results, by_ratio(:may_drop(1)))
  expect (report.total, report.statuses) == (:percent(70), [:counted, :counted, :counted])
}

test "a miss with no points possible can be replaced, though it can't be dropped" {
  make_up = standing_in(scored("make-up", 4, 0), ["extra"])
  results = [scored("exam", 20, 100), entry("extra", :missed, 0), make_up]
  report = select(results, by_ratio(:must_drop(1)))
  expect (report.total, report.statuses)
    == (:percent(24), [:counted, :replaced_by(2), :replaces(1)])
}

test "a category in which nothing has points possible keeps to its quota" {
  results = [elsewhere(scored("exam", 80, 100)), scored("a", 2, 0), scored("b", 1.5, 0)]
  ignored = [entry("excused", :excused, 10), standing_in(scored("make-up", 9, 10), [])]
  report = select(results + ignored[..each(0..3)], by_ratio(:best(1)))
  expect (report.total, report.statuses[..3]) == (:percent(82), [:counted, :counted, :dropped])
}

test "best(0) drops extra credit too" {
  results = [elsewhere(scored("exam", 80, 100)), scored("extra", 2, 0), scored("quiz", 9, 10)]
  report = select(results, by_ratio(:best(0)))
  expect (report.total, report.statuses) == (:percent(80), [:counted, :dropped, :dropped])
}

test "extra credit alone has no ratio or band, and the best of it is shown" {
  rules = Rules { ..by_ratio(:best(1)), bands: [Band { name: "any", from: 0 }] }
  report = select([scored("a", 2, 0), scored("b", 3, 0)], rules)
  expect report.total == :nothing_possible and report.band is none
  expect (report.statuses, report.earned) == ([:dropped, :counted], 3)
}

test "on top, extra credit takes a place" {
  results = [scored("talk", 2, 0), scored("essay", 3, 5), problem_sets]
  report = select(results, weighted([on_top("main", :best(1)), homework]))
  expect (report.total, report.statuses) == (:percent(98), [:dropped, :counted, :counted])
}

test "a penalty keeps its weighted category in" {
  penalty = scored("late", -50, 0)
  (score, percent) = each((Score.scored(100), Points(63.5)), (Score.missed, Points(-6.5)))
  exams = [entry("exam", score, 100), each(penalty, compulsory(penalty))]
  report = beside_homework(exams, :may_drop(1))
  expect (report.total, report.statuses) == (:percent(percent), [:counted, :counted, :counted])
}

test "a penalty keeps just one result in, whatever extra credit there is" {
  exams = [scored("a", 1, 10), scored("b", 50, 100), scored("late", -1, 0), scored("extra", 1, 0)]
  report = beside_homework(exams, :may_drop(9))
  expect (report.total, report.statuses[..4])
    == (:percent(63.5), [:dropped, :counted, :counted, :counted])
}

test "a penalty is left out if its category has no work, or its quota is best(0)" {
  penalty = scored("late", -50, 0)
  expect beside_homework([entry("exam", :excused, 100), penalty], :may_drop(1)).total
    == :percent(95)
  expect beside_homework([scored("exam", 100, 100), penalty], :best(0)).total == :percent(95)
}

test "on top, a penalty is in the total unless its quota drops it" {
  (quota, percent, status) =
    each((Quota.all, Points(90), Status.counted), (Quota.may_drop(1), Points(95), Status.dropped))
  results = [problem_sets, entry_in("Exams", "exam", :excused, 100), scored("late", -5, 0)]
  report = select(results, weighted([homework, weighing("Exams", 70), on_top("main", quota)]))
  expect (report.total, report.statuses) == (:percent(percent), [:counted, :excused, status])
  expect report.breakdown.map(subtotal => subtotal.is_left_out) == [false, true, false]
}

test "a substitute, or a score below zero with points possible, isn't a penalty" {
  other = each(standing_in(scored("make-up", -5, 0), []), scored("quiz", -5, 10))
  expect beside_homework([scored("exam", 20, 100), other], :may_drop(2)).total == :percent(95)
}

test "in a ratio, a penalty doesn't make its category keep anything" {
  results = [scored("quiz", 2, 10), scored("late", -5, 0), elsewhere(scored("exam", 95, 100))]
  report = select(results, by_ratio(:may_drop(1)))
  expect (report.total, report.statuses) == (:percent(90), [:dropped, :counted, :counted])
}
