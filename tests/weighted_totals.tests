// A weighted total averages the categories' percentages.

import counted { Band, Category, Points, Quota, Result, Rules, Subtotal, max_points, select }
import ./builders { compulsory, entry_in, on_top, standing_in, syllabus, term, weighing, weighted }

fn as_ratio(rules: Rules) -> Rules {
  Rules {
    goal: :ratio,
    categories: rules.categories.map(category => Category { ..category, share: none }),
  }
}

fn kept(earned: Points, possible: Points) -> Subtotal {
  Subtotal { earned, possible, is_left_out: false }
}

const left_out = Subtotal { earned: 0, possible: 0, is_left_out: true }

test "each category has its share of the total, whatever the weights add up to" {
  report = select(term, weighted(syllabus))
  expect (report.total, report.earned, report.possible) == (:percent(71.4), 610, 700)
  expect report.breakdown == [kept(490, 500), kept(120, 200)]
  expect select(term, weighted([weighing("Homework", 3), weighing("Exams", 7)])) == report
}

test "a category with no work yet is left out" {
  results = if each(true, false) {
    term + [entry_in("Projects", "Model", :excused, 50)]
  } else {
    term
  }

  report = select(results, weighted(syllabus + [weighing("Projects", 20)]))
  expect report.total == :percent(71.4)
  expect report.breakdown == [kept(490, 500), kept(120, 200), left_out]
}

test "what a category earns with no points possible is left out with it" {
  results = term + [entry_in("Projects", "Poster", :scored(each(Points(5), Points(-5))), 0)]
  report = select(results, weighted(syllabus + [weighing("Projects", 20)]))
  expect report.total == :percent(71.4)
  expect report.breakdown[2] == Subtotal { ..left_out, earned: results[2].earned() }
}

test "the breakdown of a category that's left out is of the results that are shown as counted" {
  extras = [
    entry_in("Projects", "Poster", :scored(1), 0),
    entry_in("Projects", "Talk", :scored(3), 0),
  ]
  report = select(term + extras, weighted(syllabus + [weighing("Projects", 20, :best(1))]))
  expect report.statuses == [:counted, :counted, :dropped, :counted]
  expect report.breakdown[2] == Subtotal { ..left_out, earned: 3 }
}

test "a category drops what's best for its own percentage" {
  rules = weighted([weighing("Homework", 50, :must_drop(1)), weighing("Exams", 50)])
  results = [
    entry_in("Homework", "Worksheet", :scored(2), 10),
    entry_in("Homework", "Essay", :scored(55), 100),
    entry_in("Homework", "Lab", :scored(47.5), 50),
    entry_in("Exams", "Final", :scored(40), 100),
  ]

  report = select(results, rules)
  expect report.statuses == [:counted, :dropped, :counted, :counted]
  expect report.breakdown == [kept(49.5, 60), kept(40, 100)]
  expect report.total == :percent(61.25)

  plain = select(results, as_ratio(rules))
  expect plain.statuses == [:dropped, :counted, :counted, :counted]
  expect (plain.total, plain.breakdown) == (:percent(57), [])
}

test "only the final total is rounded" {
  rules = Rules {
    ..weighted([weighing("a", 1), weighing("b", 1)]),
    bands: [Band { name: "A", from: 90 }, Band { name: "B", from: 80 }],
  }

  first = entry_in("a", "first", :scored(28), 30)
  exact = select([first, entry_in("b", "second", :scored(26), 30)], rules)
  expect exact.total == :percent(90) and exact.band?.name == "A"

  short = select([first, entry_in("b", "second", :scored(86.6666), 100)], rules)
  expect short.total == :percent(89.9999) and short.band?.name == "B"
}

fn with_quiz(quiz: Result, quota: Quota) -> counted.Report {
  select(
    [quiz, entry_in("Labs", "Lab", :scored(10), 10), entry_in("Exams", "Final", :scored(60), 100)],
    weighted([
      weighing("Quizzes", 20, quota),
      weighing("Labs", 40, :may_drop(1)),
      weighing("Exams", 40),
    ]),
  )
}

test "a category that may be emptied is left out only where that raises the total" {
  low = with_quiz(entry_in("Quizzes", "Quiz", :scored(7), 10), :may_drop(1))
  expect (low.total, low.statuses) == (:percent(80), [:dropped, :counted, :counted])
  expect low.breakdown == [left_out, kept(10, 10), kept(60, 100)]

  level = with_quiz(entry_in("Quizzes", "Quiz", :scored(8), 10), :may_drop(1))
  expect (level.total, level.statuses) == (:percent(80), [:counted, :counted, :counted])
}

test "neither a forced drop nor a compulsory miss lets a category be left out" {
  expect with_quiz(entry_in("Quizzes", "Quiz", :scored(7), 10), :must_drop(1)).total == :percent(78)
  expect with_quiz(compulsory(entry_in("Quizzes", "Quiz", :missed, 10)), :may_drop(1)).total
    == :percent(64)
}

test "a substitute goes to the category where it does the most good" {
  results = [
    entry_in("Quizzes", "Quiz 1", :scored(8), 10),
    entry_in("Quizzes", "Quiz 2", :missed, 10),
    entry_in("Exams", "Exam 1", :scored(70), 100),
    entry_in("Exams", "Exam 2", :scored(80), 100),
    entry_in("Exams", "Exam 3", :scored(90), 100),
    entry_in("Exams", "Exam 4", :missed, 100),
    standing_in(entry_in("Exams", "Make-up", :scored(16), 20), ["Quiz 2", "Exam 4"]),
  ]

  report = select(results, weighted([weighing("Quizzes", 40), weighing("Exams", 60)]))
  expect (report.total, report.statuses[6]) == (:percent(68), :replaces(1))
  expect report.breakdown == [kept(16, 20), kept(240, 400)]

  other = select(results, weighted([weighing("Quizzes", 40, :may_drop(1)), weighing("Exams", 60)]))
  expect (other.total, other.statuses[1], other.statuses[6])
    == (:percent(80), :dropped, :replaces(5))
  expect other.breakdown == [kept(8, 10), kept(320, 400)]
}

test "each point on top adds a percentage point, but makes no total by itself" {
  rules = Rules {
    ..weighted(syllabus + [on_top("Bonus", :best(1))]),
    bands: [Band { name: "any", from: 0 }],
  }

  bonuses: List<Result> = [
    entry_in("Bonus", "Talk", :scored(2), 0),
    entry_in("Bonus", "Essay", :scored(1.5), 5),
  ]
  report = select(term + bonuses, rules)
  expect (report.total, report.statuses)
    == (:percent(73.4), [:counted, :counted, :counted, :dropped])
  expect report.breakdown[2] == kept(2, 0)

  alone = select(bonuses, rules)
  expect alone.total == :nothing_possible and alone.band is none
}

test "extra credit in a weighted category raises that category's percentage" {
  results = term + [entry_in("Homework", "Extra", :scored(10), 0)]
  expect select(results, weighted(syllabus)).total == :percent(72)
}

test "a weighted total that no percentage can hold is refused" {
  results = [entry_in("Homework", "Essay", :scored(each(max_points, -max_points)), 1)]
  expect select(results, weighted(syllabus)) fails :ratio_too_large
}

test "a category's percentage may be too large to give, if the total isn't" {
  results = [
    entry_in("a", "up", :scored(1_000_000_000_000), 0.0001),
    entry_in("b", "down", :scored(-1_000_000_000_000), 0.0001),
  ]
  heaviest = Points.units(Int.max_value())
  expect select(results, weighted([weighing("a", heaviest), weighing("b", heaviest)])).total
    == :percent(0)
}

test "a bad share is refused, and its category is named" {
  exams = weighing("Exams", each(Points(0), Points(-1)))
  expect select(term, weighted([syllabus[0], exams])) fails :weight_not_positive("Exams")

  plain = Category { name: "Exams", quota: :all }
  expect select(term, weighted([syllabus[0], plain])) fails :missing_share("Exams")

  categories: List<Category> = [plain, each(weighing("Homework", 30), on_top("Homework"))]
  expect select(term, Rules {
    goal: each(counted.Goal.sum, counted.Goal.ratio),
    categories,
  }) fails :unexpected_share("Homework")
}

// Two categories have eleven misses each, and every substitute names them all.
fn with_make_ups(scores: [Points]) -> List<Result> {
  misses =
    List.filled_by(22, at => entry_in(if at < 11 { "a" } else { "b" }, "miss {at}", :missed, 10))
  misses + List.filled_by(scores.size, at => {
    standing_in(
      entry_in("a", "make-up {at}", :scored(scores[at]), 10),
      misses.map(miss => miss.name),
    )
  })
}

test "ten substitutes may each cross two categories, and eleven may not" {
  rules = weighted([weighing("a", 1), weighing("b", 1)])
  ten = List.filled(10, Points(10))
  report = select(with_make_ups(ten), rules)
  expect report.total == :percent(45.4545)
  expect report.statuses.count(status => status is :replaces(_)) == 10

  expect select(with_make_ups(ten + [10]), rules) fails :too_many_combinations
  expect select(with_make_ups(ten + [10]), as_ratio(rules)).total == :percent(50)

  // One that would earn nothing can't replace anything.
  expect select(with_make_ups(ten + [0]), rules).total == :percent(45.4545)
}

test "six substitutes may each cross three categories, and seven may not" {
  rules = weighted(List.filled_by(3, at => weighing("c{at}", 1)))
  misses = List.filled_by(9, at => entry_in("c{at % 3}", "miss {at}", :missed, 10))
  make_ups = List.filled_by(7, at => {
    standing_in(entry_in("c0", "make-up {at}", :scored(10), 10), misses.map(miss => miss.name))
  })

  report = select(misses + make_ups[..6], rules)
  expect report.total == :percent(66.6666)
  expect report.statuses.count(status => status is :replaces(_)) == 6
  expect select(misses + make_ups, rules) fails :too_many_combinations
}
