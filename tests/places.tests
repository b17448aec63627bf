// The rules may ask for a percentage to fewer places.

import counted { Band, Points, Rules, Subtotal, select }
import ./builders {
  by_ratio, by_sum, entry, entry_in, homework, on_top, problem_sets, scored, standing_in, syllabus,
  term, weighing, weighted,
}

const grades: List<Band> = [Band { name: "A", from: 90 }, Band { name: "B", from: 80 }]

// What a card prints for one result: its ratio, and its band if it has one.
fn card(earned: Points, possible: Points, places: Int?, take bands: List<Band> = []) -> Text {
  report = select([scored("a", earned, possible)], Rules { ..by_ratio(:all), bands, places })
  if report.band is some(band) { "{report.total} {band.name}" } else { "{report.total}" }
}

test "a ratio is the nearest number with the places that are asked for" {
  expect card(2, 3, 0) == "67%"
  expect card(2, 3, 1) == "66.7%"
  expect card(2, 3, 2) == "66.67%"
  expect card(2, 3, 3) == "66.667%"
  expect card(2, 3, none) == "66.6666%"
}

test "a half goes up, and the total is rounded only once" {
  expect card(169, 200, 0, grades) == "85% B"
  expect card(84.4999, 100, 0, grades) == "84% B"
  expect card(844.9999, 1000, 0, grades) == "84% B"
  expect card(84.45, 100, 0, grades) == "84% B"
  expect card(84.45, 100, 1, grades) == "84.5% B"
}

test "a negative half goes toward the higher number" {
  expect card(-5, 200, 0) == "-2%"
  expect card(-25.0001, 1000, 0) == "-3%"
  expect card(-2.51, 100, 0) == "-3%"
  expect card(-0.4, 100, 0) == "0%"
}

test "a weighted total is rounded with what's on top already added" {
  var rules = Rules { ..weighted(syllabus), places: 0 }
  expect "{select(term, rules).total}" == "71%"
  expect "{select(term, Rules { ..rules, places: 2 }).total}" == "71.4%"

  rules.categories.push(on_top("Bonus"))
  report = select(term + [entry_in("Bonus", "Talk", :scored(0.3), 0)], rules)
  expect (report.total, report.breakdown[2].earned) == (:percent(72), 0.3)
}

test "a weighted total with a make-up and a penalty is rounded within its band" {
  make_up = standing_in(scored("make-up", 17, 20), ["exam"])
  results = [entry("exam", :missed, 100), scored("late", -5, 0), make_up, problem_sets]
  rules = weighted([weighing("main", 70, :may_drop(1)), homework])
  exact = select(results, rules)
  expect exact.statuses == [:replaced_by(2), :counted, :replaces(0), :counted]
  expect make_up.scaled_score(results[0]) == 85
  expect exact.breakdown[0] == Subtotal { earned: 80, possible: 100, is_left_out: false }
  expect exact.total == :percent(84.5)
  expect select(results, Rules { ..rules, places: 0 }).total == :percent(85)

  bands = [Band { name: "B", from: 85 }, Band { name: "C", from: 70 }]
  graded = select(results, Rules { ..rules, bands, places: 0 })
  expect graded.total == :percent(84) and graded.band?.name == "C"
}

test "what counts goes by the exact total, and its points keep their places" {
  rules = Rules { ..by_ratio(:may_drop(1)), places: 0 }
  report = select([scored("Essay", 84.4, 100), scored("Quiz", 8.3, 10)], rules)
  expect report.statuses == [:counted, :dropped]
  expect (report.total, report.earned, report.possible) == (:percent(84), 84.4, 100)
}

test "asking for places makes no total where there was none" {
  expect select([entry("a", :excused, 10)], Rules { ..by_ratio(:all), places: 0 }).total
    == :nothing_possible
}

test "any other number of places is refused, even with no total to round" {
  places = each(4, -1, Int.max_value(), Int.min_value())
  expect card(2, 3, places) fails :places_out_of_range(named) and named == places
  expect card(0, 0, places) fails :places_out_of_range(_)
}

test "places are refused with a sum" {
  rules = Rules { ..by_sum(:all), places: each(0..4) }
  expect select([scored("a", 2, 3)], rules) fails :unexpected_places
}

test "a total isn't rounded up into a band that it hasn't reached" {
  expect card(89.6, 100, 0) == "90%"
  expect card(89.6, 100, 0, grades) == "89% B"
  expect card(899.9999, 1000, 3, grades) == "89.999% B"
  expect card(79.5, 100, 0, grades) == "79%"
  expect card(each(Points(90), Points(90.4)), 100, 0, grades) == "90% A"
}

test "a total isn't rounded down out of its band" {
  expect card(93.4, 100, 0, [Band { name: "A", from: 93.3 }]) == "94% A"
}

test "a band that starts half a step lower takes in all that rounds up to it" {
  lenient: List<Band> = [Band { name: "A", from: 89.5 }, Band { name: "B", from: 79.5 }]
  expect card(89.5, 100, 0, lenient) == "90% A"
  expect card(89.4999, 100, 0, lenient) == "89% B"
}

test "a total keeps four places in a band that has no number with fewer" {
  narrow: List<Band> = [Band { name: "A", from: 66.9 }, Band { name: "B", from: 66.1 }]
  expect card(2, 3, 0, narrow) == "66.6666% B"
  expect card(2, 3, 1, narrow) == "66.7% B"
}

// A weighted total of 922,337,203,685,400% and `more`, times `sign`. Points end at 77.5807 more.
fn near_the_limit(sign: Int, more: Points, places: Int?) -> Text {
  rules = Rules { ..weighted([weighing("main", 1), on_top("Bonus")]), places }
  results = [
    scored("a", Points(922_337_203.6854) * sign, 0.0001),
    entry_in("Bonus", "b", :scored(more * sign), 0),
  ]
  "{select(results, rules).total}"
}

test "a total that's too large once it's rounded is refused" {
  sign = each(1, -1)
  earned = Points(922_337_203_685.4775) * sign
  expect card(earned, 0.1, 1).ends_with("922337203685477.5%")
  expect card(earned * 10 + Points(0.0001) * sign, 1, 0) fails :ratio_too_large

  expect near_the_limit(sign, 77.56, none).ends_with("922337203685477.56%")
  expect near_the_limit(sign, 77.56, each(0, 1)) fails :ratio_too_large
}

test "a total that only fits once it's rounded is given" {
  sign = each(1, -1)
  earned = Points(92_233_720_368_547.7584) * sign
  expect card(earned, 10, none) fails :ratio_too_large
  expect card(earned, 10, 2).ends_with("922337203685477.58%")

  expect near_the_limit(sign, 77.584, none) fails :ratio_too_large
  expect near_the_limit(sign, 77.584, 2).ends_with("922337203685477.58%")
}
