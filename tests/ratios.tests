import counted { Total, select }
import ./builders { by_ratio, compulsory, elsewhere, entry, scored }

test "the lowest score is kept when dropping a larger one does more good" {
  quizzes = [scored("a", 80, 100), scored("b", 20, 100), scored("c", 1, 20)]
  report = select(quizzes, by_ratio(:may_drop(1)))
  expect report.statuses == [:counted, :dropped, :counted]
  expect report.total == :percent(67.5)
}

test "the best two drops needn't include the best single drop" {
  quizzes = [scored("a", 100, 100), scored("b", 42, 91), scored("c", 14, 55), scored("d", 3, 38)]
  expect select(quizzes, by_ratio(:may_drop(1))).statuses
    == [:counted, :counted, :counted, :dropped]
  expect select(quizzes, by_ratio(:may_drop(2))).statuses
    == [:counted, :dropped, :dropped, :counted]
}

test "which result to drop depends on the other categories" {
  quizzes = [scored("small", 2, 10), scored("large", 60, 100)]
  rules = by_ratio(:must_drop(1))
  expect select(quizzes + [elsewhere(scored("exam", 95, 100))], rules).statuses[1] == :dropped
  expect select(quizzes + [elsewhere(scored("exam", 40, 100))], rules).statuses[0] == :dropped
}

test "may_drop keeps results that raise the ratio or leave it alone, and must_drop doesn't" {
  results = [scored("a", 9, 10), scored("b", each(7, 5), 10), elsewhere(scored("exam", 1, 10))]
  expect select(results, by_ratio(:may_drop(1))).statuses == [:counted, :counted, :counted]
  expect select(results, by_ratio(:must_drop(1))).statuses == [:counted, :dropped, :counted]
}

test "a missed result counts as zero, and an excused one not at all" {
  good = scored("a", 9, 10)
  expect select([good, compulsory(entry("b", :missed, 10))], by_ratio(:may_drop(1))).total
    == :percent(45)
  expect select([good, entry("b", :excused, 10)], by_ratio(:all)).total == :percent(90)
}

test "ratios that a float can't tell apart are compared exactly" {
  lower = scored("lower", 39_999_999_999_999.9998, 39_999_999_999_999.9999)
  higher = scored("higher", 39_999_999_999_999.9999, 40_000_000_000_000)
  expect select([lower, higher], by_ratio(:best(1))).statuses == [:dropped, :counted]
  expect select([higher, lower], by_ratio(:best(1))).statuses == [:counted, :dropped]
}

test "something is kept if that's the only way to have a ratio" {
  quizzes = [scored("a", -1, 10), scored("b", -3, 10)]
  expect select(quizzes, by_ratio(:may_drop(2))).total == :percent(-10)
}

test "extra credit never counts alone, and goes with the result that it helps most" {
  results = [elsewhere(scored("bonus", 5, 0)), scored("a", 90, 100), scored("b", 6, 10)]
  report = select(results, by_ratio(:may_drop(2)))
  expect report.statuses == [:counted, :dropped, :counted]
  expect report.total == :percent(110)
}

test "with no points possible there's no ratio" {
  expect select([], by_ratio(:all)).total == :nothing_possible
  expect select([entry("a", :excused, 10)], by_ratio(:all)).total == :nothing_possible
  expect select([scored("bonus", 5, 0)], by_ratio(:all)).total == :nothing_possible
  expect select([scored("a", 5, 10)], by_ratio(:best(0))).total == :nothing_possible
}

test "a percentage is rounded down" {
  expect select([scored("a", 2, 3)], by_ratio(:all)).total == :percent(66.6666)
  expect select([scored("a", -1, 3)], by_ratio(:all)).total == :percent(-33.3334)
}

expect "{Total.sum(120)} {Total.percent(67.5)} {Total.nothing_possible}" == "120 67.5% no total"
expect "{Total.sum(0)} {Total.sum(-0.05)} {Total.percent(100)}" == "0 -0.05 100%"
