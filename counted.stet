// Picks the results that count toward a total, such as a season's standing or a course grade.
// Call `select` with the results and the rules.

pub module

import ./selection/bands
import ./selection/best { Selection, best_ratio, best_sum }
import ./selection/consequences
import ./selection/group
import ./selection/meaning {
  drops_no_more_work, earned_at, earned_by, earned_in_place, entered_in, has_most_possible,
  has_places_if_band_allows, is_breakdown_of, is_entered, is_in_band_of, is_in_total,
  is_nearest_if_in_band, is_penalty, is_percentage, is_permitted, is_rounded_down,
  is_unbeaten_ratio, is_unbeaten_sum, is_unbeaten_weighted, is_within_a_step, kept_weight,
  possible_by, reaches, score_of, tallies_shown, weighted_total, with_points_in,
}
import ./selection/rounding
import ./selection/shares
import ./selection/sheet { Sheet }
import ./selection/validity {
  are_ordinary, has_huge_best_ratio, has_problem, has_valid_places, have_shares, is_valid,
}
import ./selection/weighted { Outcome, best_weighted }

// An exact number, with up to four decimal places.
pub type Points = Decimal(4)

// The most that all the scores, ignoring their signs, or all the points possible may add up to. A
// substitute counts for its largest scaled score, if that's more than its own. The limit lets
// totals be compared exactly in 128 bits.
pub const max_points: Points = 100_000_000_000_000

// For a weighted total, take each substitute that can replace misses in several categories, and
// multiply together their numbers of categories. This is the most that may come to.
pub const max_combinations = 1024

// One race, assignment or inspection. No two may have the same name.
pub data Result {
  name: Text,
  category: Text,
  score: Score,
  possible: Points,
  role: Role = :regular,
}

pub type Score =
  // It may be negative, or more than the points possible.
  | scored(Points)
  // Earns nothing, out of its points possible.
  | missed
  // Adds nothing to the points earned or possible. Its category's quota applies as if it weren't
  // there.
  | excused

pub type Role =
  | regular
  // Is never dropped. If it's missed, a substitute that names it can still replace it.
  | compulsory
  // Counts only in place of one of the results with these names, which has to be missed. That
  // result keeps its points possible and stays in its category, and earns the `scaled_score`.
  | substitute(List<Text>)

// How many of a category's results count. Excused results and substitutes are left out.
//
// In a ratio or a category with a weight, so are results with no points possible, which always
// count. That's unless the quota is `:best(0)`, or none of the category's results has any.
pub type Quota =
  | all
  // This many count, including the compulsory ones. If there are fewer, they all do.
  | best(Size)
  // Up to this many are dropped, where that improves the total. If a penalty always counts in a
  // category with a weight, that keeps a result with points possible.
  | may_drop(Size)
  // This many are dropped, even if that lowers the total. It stops short of compulsory results, and
  // of the category's last result.
  | must_drop(Size)

// A category's part in a weighted total.
pub type Share =
  // It has to be above zero. The weights needn't add up to 100.
  | weight(Points)
  // Each point earned adds one percentage point to the total. The points possible only matter for
  // scaling a substitute.
  | on_top

// Every category has a share if the goal is a weighted total, and none has one otherwise.
pub data Category { name: Text, quota: Quota, share: Share? = none }

pub type Goal =
  // The most points earned.
  | sum
  // The most points earned per point possible, over all categories together.
  | ratio
  // The highest average of the categories' percentages, by their weights, plus what's on top.
  | weighted

// A grade or a tier. `from` is the lowest total in it: points for a sum, and otherwise a
// percentage.
pub data Band { name: Text, from: Points }

pub data Rules {
  goal: Goal,
  categories: List<Category>,
  // They may be in any order.
  bands: List<Band> = [],
  // Asks for a percentage to 0, 1, 2 or 3 decimal places. It's the nearest such number, and a half
  // goes up. But it never crosses a band's line: it goes the other way, or if that would cross one
  // too, it keeps four places.
  places: Int? = none,
}

// A Size is the position of another result.
pub type Status =
  | counted
  | dropped
  | excused
  // A missed result, whose substitute counts in its place.
  | replaced_by(Size)
  // A substitute that counts.
  | replaces(Size)
  // A substitute that doesn't.
  | unused

// Whether the result's score is in the points earned. A substitute's is scaled.
pub fn Status.counts(self) -> Bool {
  claim result == is_in_total(self)

  self is :counted | :replaces(_)
}

pub type Total =
  | sum(Points)
  // It's rounded down, unless the rules ask for `places`. The exact ratio is the report's `earned`
  // over its `possible`, and an exact weighted total follows from its `breakdown`.
  | percent(Points)
  // No permitted selection has any points possible, or for a weighted total, any in a category
  // with a weight.
  | nothing_possible

Total is Shown {
  fn text(self) -> Text {
    match self {
      :sum(points) => points.text().without_trailing_zeros()
      :percent(percent) => "{percent.text().without_trailing_zeros()}%"
      :nothing_possible => "no total"
    }
  }
}

// The points of what counts in one category. A replacement is in the category of its miss.
pub data Subtotal {
  earned: Points,
  possible: Points,
  // It has a weight but no points possible, so what it earned isn't in the total.
  is_left_out: Bool,
}

pub data Report {
  total: Total,
  // The highest band that the exact total reaches, if there is one.
  band: Band?,
  // The points of the results that count, in all categories. A replacement adds its scaled score,
  // out of the miss's points possible.
  earned: Points,
  possible: Points,
  // One for each result, in the order that they were given.
  statuses: List<Status>,
  // For a weighted total, one for each category, in the order of the rules. Otherwise it's empty.
  breakdown: List<Subtotal> = [],
}

// Why the input was refused. A Text is the name of the result, category or band at fault.
pub type Problem =
  | duplicate_result(Text)
  | duplicate_category(Text)
  // This band starts at the same total as an earlier one.
  | duplicate_band(Text)
  | unknown_category(Text)
  // A substitute names a result that isn't there, or one that's a substitute too.
  | unknown_result(Text)
  | replaces_substitute(Text)
  | negative_possible(Text)
  | too_many_compulsory(Text)
  | too_many_points
  // The percentage doesn't fit in Points, once it's rounded.
  | ratio_too_large
  | weight_not_positive(Text)
  // The goal is a weighted total, and this category has no weight and isn't on top.
  | missing_share(Text)
  // The goal is a sum or a ratio, and this category has a weight or is on top.
  | unexpected_share(Text)
  // See `max_combinations`.
  | too_many_combinations
  // The rules ask for this many places, which isn't from 0 to 3.
  | places_out_of_range(Int)
  // The goal is a sum, and the rules ask for places.
  | unexpected_places

Problem is Shown {
  fn text(self) -> Text {
    match self {
      :duplicate_result(name) => "two results are named \"{name}\""
      :duplicate_category(name) => "two categories are named \"{name}\""
      :duplicate_band(name) => "the band \"{name}\" starts at the same total as another"
      :unknown_category(name) => "the rules have no category named \"{name}\""
      :unknown_result(name) => "a substitute names \"{name}\", but there's no such result"
      :replaces_substitute(name) => "\"{name}\" is a substitute, so it can't be replaced"
      :negative_possible(name) => "\"{name}\" has a negative number of points possible"
      :too_many_compulsory(name) => "\"{name}\" has more compulsory results than may count"
      :too_many_points => "the points add up to more than {max_points.to_int(:down).with_commas()}"
      :ratio_too_large => "the ratio is too large to give as a percentage"
      :weight_not_positive(name) => "\"{name}\" has a weight of zero or less"
      :missing_share(name) => "\"{name}\" has no weight, and isn't on top"
      :unexpected_share(name) =>
        "\"{name}\" has a weight or is on top, but the total isn't weighted"
      :too_many_combinations => "the substitutes can be shared among categories in over {max_combinations.with_commas()} ways"
      :places_out_of_range(places) => "the rules may ask for 0 to 3 places, but ask for {places}"
      :unexpected_places => "the rules ask for places, but the total isn't a percentage"
    }
  }
}

// Finds the selection of results with the best total that the rules allow.
pub fn select(results: [Result], rules: Rules) -> Report fails Problem {
  // Every call ends, with a report or a problem.
  claim never panics
  claim terminates

  // Invalid input is refused, and valid input only is if its percentage can't be given.
  claim if succeeds { is_valid(results, rules) }
  claim if fails problem { not is_valid(results, rules) or problem is :ratio_too_large }

  // A problem is true of the input, and names what's at fault.
  claim if fails problem { has_problem(results, rules, problem) }

  // Nobody is left without a total for ordinary scores, from zero to full marks.
  claim if is_valid(results, rules) and are_ordinary(results) { succeeds }

  // The rules allow the selection, and its points are those of the results that count.
  claim if succeeds {
    is_permitted(results, rules.categories, rules.goal, result.statuses)
      and result.earned.units == earned_by(results, result.statuses)
      and result.possible.units == possible_by(results, result.statuses)
  }

  // No selection that the rules allow is better. A weighted total's breakdown is true.
  claim if succeeds {
    match rules.goal {
      :sum => is_unbeaten_sum(results, rules.categories, rules.goal, result.earned)
      :ratio =>
        is_unbeaten_ratio(results, rules.categories, rules.goal, result.earned, result.possible)
      :weighted => is_breakdown_of(results, rules.categories, result.statuses, result.breakdown)
        and is_unbeaten_weighted(
          results,
          rules.categories,
          rules.goal,
          tallies_shown(rules.categories, result.breakdown),
        )
    }
  }

  // Of the selections with the best ratio, it has the most points possible. If none has a ratio, it
  // has the best sum.
  claim if succeeds and rules.goal is :ratio {
    if result.possible > 0 {
      has_most_possible(results, rules.categories, rules.goal, result.earned, result.possible)
    } else {
      is_unbeaten_sum(results, rules.categories, rules.goal, result.earned)
    }
  }

  // A category with no work in it yet is left out, and the total is the same without it.
  claim if succeeds and rules.goal is :weighted {
    every at, category in rules.categories {
      if entered_in(results, category.name) == 0 {
        tallies = tallies_shown(rules.categories, result.breakdown)
        (result.breakdown[at].is_left_out or category.share is some(:on_top))
          and weighted_total(tallies.without(at)) == weighted_total(tallies)
      }
    }
  }

  // A compulsory result counts, unless it's excused, or it's missed and its substitute counts.
  claim if succeeds {
    every at, entry in results {
      if entry.role is :compulsory and entry.score is not :excused {
        result.statuses[at] is :counted
          or (entry.score is :missed
            and result.statuses[at] is :replaced_by(other)
            and result.statuses[other] is :replaces(_))
      }
    }
  }

  // Only a drop takes a result's points possible out of the total, and a substitute adds none.
  claim if succeeds {
    result.possible.units == range_list(0, results.size).sum(at => {
      if is_entered(results[at]) and result.statuses[at] is not :dropped {
        results[at].possible.units
      } else {
        0
      }
    })
  }

  // A caller can get what each replacement earned, and that's always something.
  claim if succeeds {
    every at, status in result.statuses {
      if status is :replaces(miss) {
        0 < results[at].scaled_score(results[miss]).units == earned_at(results, result.statuses, at)
      }
    }
  }

  // A forced drop never leaves nothing in a category that had a result.
  claim if succeeds {
    every category in rules.categories {
      if category.quota is :must_drop(_) and entered_in(results, category.name) > 0 {
        any at in 0..results.size {
          results[at].category == category.name
            and result.statuses[at] is (:counted | :replaced_by(_))
        }
      }
    }
  }

  // In a ratio or a weighted category, a result with no points possible never lets more be dropped
  // of those that have some.
  claim if succeeds {
    every category in rules.categories {
      if is_percentage(category, rules.goal) {
        drops_no_more_work(results, category, result.statuses)
      }
    }
  }

  // A penalty in a weighted category that has work with points possible is in the total, unless the
  // quota is `:best(0)`.
  claim if succeeds and rules.goal is :weighted {
    every index, category in rules.categories {
      every at, entry in results {
        if entry.category == category.name
            and is_penalty(entry)
            and category.share is some(:weight(_))
            and category.quota is not :best(0)
            and with_points_in(results, category.name) > 0 {
          result.statuses[at] is :counted and not result.breakdown[index].is_left_out
        }
      }
    }
  }

  // Just the excused results are shown as excused, so they're in neither sum above.
  claim if succeeds {
    every at, entry in results {
      (entry.score is :excused) == (result.statuses[at] is :excused)
    }
  }

  // No substitute replaces two results.
  claim if succeeds {
    every later in 0..results.size {
      every at in 0..later {
        if result.statuses[at] is :replaced_by(_) { result.statuses[later] != result.statuses[at] }
      }
    }
  }

  // The total that's shown is the exact one, rounded down unless the rules ask for places.
  claim if succeeds {
    match result.total {
      :sum(points) => rules.goal is :sum and points == result.earned
      :percent(percent) => rules.goal is not :sum
        and (rules.places is not none or is_rounded_down(result, rules, percent.units))
      :nothing_possible => match rules.goal {
        :sum => false
        :ratio => result.possible == 0
        :weighted => kept_weight(tallies_shown(rules.categories, result.breakdown)) == 0
      }
    }
  }

  // A percentage is less than one step from the exact total, and never across a band's line.
  claim if succeeds and result.total is :percent(percent) {
    is_within_a_step(result, rules, percent.units) and is_in_band_of(result, rules, percent.units)
  }

  // It's the nearest number with the places that are asked for, unless that's across a line. It
  // only has more places if no number in its band has so few, and then it's rounded down.
  claim if succeeds and result.total is :percent(percent) {
    is_nearest_if_in_band(result, rules, percent.units)
      and has_places_if_band_allows(result, rules, percent.units)
  }

  // The band is one that the exact total reaches, and it reaches no higher one.
  claim if succeeds and result.band is some(band) {
    rules.bands.has(band) and reaches(result, rules, band.from.units)
  }

  claim if succeeds {
    every other in rules.bands {
      if reaches(result, rules, other.from.units) {
        result.band is some(band) and band.from >= other.from
      }
    }
  }

  bands.check(rules.bands)
  shares.check(rules)
  rounding.check(rules)
  sheet = Sheet.new(results, rules.categories, rules.goal)
  (selection, total, breakdown) = match rules.goal {
    :sum => by_sum(sheet)
    :ratio => by_ratio(sheet, rules)
    :weighted => by_weights(sheet, rules)
  }

  proof {
    consequences.forced_drops_leave_one(results, rules.categories, rules.goal, selection.statuses)
    consequences.extras_free_no_drop(results, rules.categories, rules.goal, selection.statuses)
    consequences.scaled_scores_fit(results)
    if rules.goal is :weighted {
      consequences.penalties_stay_in(results, rules.categories, rules.goal, selection.statuses)
      consequences.no_work_changes_nothing(
        results, rules.categories, rules.goal, selection.statuses, breakdown,
      )
    }
  }

  // Rounding never crosses a band's line, so this is the exact total's band too.
  band = match total {
    :sum(points) | :percent(points) => bands.highest_reached(rules.bands, points)
    :nothing_possible => none
  }

  Selection { statuses, earned, possible } = take selection
  report = Report { total, band, earned, possible, statuses, breakdown }
  proof {
    if total is :percent(percent) { rounding.given_is_right(report, rules, percent.units) }
  }

  report
}

// The points that this result earns if it counts. For a substitute, see `scaled_score`.
pub fn Result.earned(self) -> Points {
  if @score is :scored(points) { points } else { 0 }
}

// The points that this substitute earns in place of `miss`: the same share of the miss's points
// possible as it scored of its own, rounded up. If it has none of its own, it's just its score.
// This doesn't fail for a replacement that's in a report.
pub fn Result.scaled_score(self, miss: Result) -> Points fails Problem {
  claim never panics
  claim if succeeds { result.units == earned_in_place(self, miss) }

  // Rounding never costs anything, and gives less than 0.0001.
  claim if succeeds and @possible > 0 {
    (result.units - 1) * @possible.units
      < score_of(self) * miss.possible.units
      <= result.units * @possible.units
  }

  claim succeeds
    == (@possible >= 0
      and miss.possible >= 0
      and -max_points.units <= earned_in_place(self, miss) <= max_points.units)
  claim if fails problem and @possible >= 0 and miss.possible >= 0 { problem is :too_many_points }

  if @possible < 0 { fail :negative_possible(@name) }
  if miss.possible < 0 { fail :negative_possible(miss.name) }

  score = i128(@earned().units)
  units = if @possible == 0 {
    score
  } else {
    -(-score * miss.possible.units).floor_div(@possible.units)
  }

  if units.abs() > max_points.units { fail :too_many_points }
  Points.units(Int(units))
}

// A selection, its total and any breakdown.
type Answer = (Selection, Total, List<Subtotal>)

fn by_sum(sheet: Sheet) -> Answer {
  selection = best_sum(sheet)
  total = Total.sum(selection.earned)
  (selection, total, [])
}

fn by_ratio(sheet: Sheet, rules: Rules) -> Answer fails Problem {
  proved require has_valid_places(rules)
    and sheet.categories == rules.categories
    and sheet.goal is :ratio
  claim if fails problem {
    problem is :ratio_too_large
      and has_huge_best_ratio(sheet.results, rules)
      and not are_ordinary(sheet.results)
  }

  selection = best_ratio(sheet).selection
  if selection.possible == 0 { return (selection, :nothing_possible, []) }

  prove if are_ordinary(sheet.results) { 0 <= selection.earned <= selection.possible } by {
    consequences.ordinary_scores_stay_ordinary(
      sheet.results, sheet.categories, :ratio, selection.statuses,
    )
  }

  scaled = i128(selection.earned.units) * Points(100).units
  units = scaled.floor_div(selection.possible.units)
  percent = rounding.percent(units, rules) else fail :ratio_too_large
  (selection, :percent(percent), [])
}

fn by_weights(sheet: Sheet, rules: Rules) -> Answer fails Problem {
  proved require has_valid_places(rules) and have_shares(sheet.categories)

  members = group.all_members(sheet)
  shares.check_combinations(sheet, members)
  Outcome { statuses, breakdown, standing } = best_weighted(sheet, members)
  proof {
    consequences.breakdown_shows_tallies(sheet.results, sheet.categories, statuses, breakdown)
    if are_ordinary(sheet.results) { consequences.ordinary_total_fits(sheet, statuses, rules) }
  }

  selection = Selection.of(sheet, statuses)
  exact = standing?.total else return (selection, :nothing_possible, breakdown)
  units = exact.rounded_down() else fail :ratio_too_large
  percent = rounding.percent(units, rules) else fail :ratio_too_large
  (selection, :percent(percent), breakdown)
}
