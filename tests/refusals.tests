import counted {
  Band, Category, Goal, Points, Problem, Quota, Result, Rules, Share, max_points, select,
}
import ./builders { by_ratio, by_sum, compulsory, entry, entry_in, scored, standing_in }

test "a name that's repeated or unknown is refused" {
  first = scored("a", 1, 2)
  expect select([first, first], by_sum(:all)) fails :duplicate_result("a")
  expect select([Result { ..first, category: "mian" }], by_sum(:all)) fails :unknown_category(
    "mian"
  )

  main = Category { name: "main", quota: :all }
  expect select([first], Rules {
    ..by_sum(:all),
    categories: [main, main],
  }) fails :duplicate_category("main")
}

test "a substitute has to name results that could be replaced" {
  retake = scored("retake", 1, 2)
  expect select([standing_in(retake, ["exam"])], by_sum(:all)) fails :unknown_result("exam")
  expect select([standing_in(retake, ["retake"])], by_sum(:all)) fails :replaces_substitute(
    "retake"
  )
}

test "more compulsory results than may count are refused" {
  finals = [compulsory(scored("a", 1, 2)), compulsory(scored("b", 1, 2))]
  expect select(finals, by_sum(:best(1))) fails :too_many_compulsory("main")
  expect select(finals, by_sum(:best(2))).earned == 2
}

test "negative points possible are refused" {
  expect select([scored("a", 1, -0.0001)], by_sum(:all)) fails :negative_possible("a")
}

test "points possible that cancel out aren't said to add up to too many" {
  results = [scored("a", 1, max_points + 1), scored("b", 1, -max_points)]
  expect select(results, by_sum(:all)) fails :negative_possible("b")
}

test "points may add up to the limit, and no further" {
  largest = scored("a", max_points, max_points)
  expect select([largest], by_sum(:all)).earned == max_points

  extra = each(
    scored("b", 0.0001, 0),
    scored("b", -0.0001, 0),
    scored("b", 0, 0.0001),
    scored("b", Points.units(Int.min_value()), Points.units(Int.max_value())),
  )

  expect select([largest, extra], by_sum(:all)) fails :too_many_points
}

test "a result is checked even if it could never count" {
  (first, rules) = (scored("a", 1, 1), by_sum(:all))
  expect select([first, entry("b", :excused, -1)], rules) fails :negative_possible("b")
  expect select([first, entry("b", :excused, max_points)], rules) fails :too_many_points

  stray = standing_in(entry_in("retakes", "b", :scored(1), 1), ["a"])
  expect select([first, stray], rules) fails :unknown_category("retakes")
}

test "a ratio that no percentage can hold is refused" {
  expect select(
    [scored("a", each(max_points, -max_points), 1)],
    by_ratio(:all),
  ) fails :ratio_too_large
}

test "the largest percentages that Points can hold are given" {
  expect select([scored("a", 922_337_203.6854, 0.0001)], by_ratio(:all)).total
    == :percent(922_337_203_685_400)
  expect select([scored("a", -922_337_203.6854, 0.0001)], by_ratio(:all)).total
    == :percent(-922_337_203_685_400)
  expect select([scored("a", 922_337_203.6855, 0.0001)], by_ratio(:all)) fails :ratio_too_large
}

test "no input causes a panic" (
  results: List<Result>,
  quota: Quota,
  goal: Goal,
  share: Share,
  bands: List<Band>,
  places: Int?,
) {
  named =
    List.filled_by(results.size, at => Result { ..results[at], name: "{at}", category: "main" })
  var rules = Rules { ..by_sum(quota), goal, bands }
  if goal is :weighted {
    for edit category in rules.categories { category.share = share }
  }

  _ = select(named, rules) catch _ {}
  _ = select(named, Rules { ..rules, places }) catch _ {}
}

test "a problem's message names what's at fault" {
  problem = each(
    Problem.duplicate_result("x"),
    Problem.duplicate_category("x"),
    Problem.duplicate_band("x"),
    Problem.unknown_category("x"),
    Problem.unknown_result("x"),
    Problem.replaces_substitute("x"),
    Problem.negative_possible("x"),
    Problem.too_many_compulsory("x"),
    Problem.weight_not_positive("x"),
    Problem.missing_share("x"),
    Problem.unexpected_share("x"),
  )

  expect "{problem}".contains(`"x"`)
}

expect "{Problem.too_many_points}" == "the points add up to more than 100,000,000,000,000"
expect "{Problem.unknown_category("mian")}" == `the rules have no category named "mian"`
expect "{Problem.duplicate_result("x")}" == `two results are named "x"`
expect "{Problem.duplicate_category("x")}" == `two categories are named "x"`
expect "{Problem.duplicate_band("x")}" == `the band "x" starts at the same total as another`
expect "{Problem.unknown_result("x")}" == `a substitute names "x", but there's no such result`
expect "{Problem.replaces_substitute("x")}" == `"x" is a substitute, so it can't be replaced`
expect "{Problem.negative_possible("x")}" == `"x" has a negative number of points possible`
expect "{Problem.too_many_compulsory("x")}" == `"x" has more compulsory results than may count`
expect "{Problem.ratio_too_large}" == "the ratio is too large to give as a percentage"
expect "{Problem.weight_not_positive("x")}" == `"x" has a weight of zero or less`
expect "{Problem.missing_share("x")}" == `"x" has no weight, and isn't on top`

expect "{Problem.unexpected_share("x")}"
  == `"x" has a weight or is on top, but the total isn't weighted`

expect "{Problem.too_many_combinations}"
  == "the substitutes can be shared among categories in over 1,024 ways"

expect "{Problem.places_out_of_range(4)}" == "the rules may ask for 0 to 3 places, but ask for 4"
expect "{Problem.unexpected_places}" == "the rules ask for places, but the total isn't a percentage"
