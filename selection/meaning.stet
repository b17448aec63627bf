// What the rules mean, in the words that the package's claims use. None of this runs, and it calls
// none of the code that it judges. Points are counted in their units here.

import ../counted { Band, Category, Goal, Points, Report, Result, Rules, Share, Status, Subtotal }

// Whether the rules allow this selection.
pub spec fn is_permitted(
  results: [Result],
  categories: [Category],
  goal: Goal,
  statuses: [Status],
) -> Bool {
  statuses.size == results.size
    and (every at in 0..results.size { has_fitting_status(results, statuses, at) })
    and (every category in categories { meets_quota(results, category, goal, statuses) })
}

pub spec fn has_fitting_status(results: [Result], statuses: [Status], at: Int) -> Bool {
  require 0 <= at < results.size, statuses.size == results.size

  entry = results[at]
  match statuses[at] {
    :counted => is_entered(entry)
    :dropped => is_optional(entry)
    :excused => entry.score is :excused
    :unused => entry.score is not :excused and entry.role is :substitute(_)
    :replaced_by(other) => other < results.size
      and can_replace(results[other], entry)
      and statuses[other] is :replaces(back)
      and back == at
    :replaces(other) => other < results.size
      and can_replace(entry, results[other])
      and statuses[other] is :replaced_by(back)
      and back == at
  }
}

pub spec fn all_fit(results: [Result], statuses: [Status]) -> Bool {
  statuses.size == results.size
    and every at in 0..results.size { has_fitting_status(results, statuses, at) }
}

// Whether a result counts unless it's dropped or replaced.
pub spec fn is_entered(entry: Result) -> Bool {
  entry.score is not :excused and entry.role is not :substitute(_)
}

pub spec fn is_optional(entry: Result) -> Bool {
  entry.score is not :excused and entry.role is :regular
}

pub spec fn is_penalty(entry: Result) -> Bool {
  is_entered(entry) and entry.possible == 0 and score_of(entry) < 0
}

pub spec fn can_replace(substitute: Result, entry: Result) -> Bool {
  stands_in_for(substitute, entry) and earned_in_place(substitute, entry) > 0
}

// Whether a substitute has a score for this miss, however low.
pub spec fn stands_in_for(substitute: Result, entry: Result) -> Bool {
  substitute.role is :substitute(names)
    and names.has(entry.name)
    and substitute.score is :scored(_)
    and entry.score is :missed
    and is_entered(entry)
}

// A category drops as many results as it may, and only those that its quota is about.
pub spec fn meets_quota(
  results: [Result],
  category: Category,
  goal: Goal,
  statuses: [Status],
) -> Bool {
  require statuses.size == results.size

  allows(results, category, goal, dropped_in(results, statuses, category.name))
    and every at, entry in results {
      if entry.category == category.name and statuses[at] is :dropped {
        is_under_quota(entry, spares_extras(results, category, goal))
      }
    }
}

// An extra is a result with no points possible, such as extra credit or a penalty. Where they're
// spared, they always count, and the quota applies as if they weren't there.
pub spec fn spares_extras(results: [Result], category: Category, goal: Goal) -> Bool {
  is_percentage(category, goal)
    and category.quota is not :best(0)
    and with_points_in(results, category.name) > 0
}

// Whether a category has to keep a result with points possible, so as not to be left out with a
// penalty. Only `:may_drop` could keep none.
pub spec fn is_held_by_penalty(results: [Result], category: Category, goal: Goal) -> Bool {
  category.share is some(:weight(_))
    and spares_extras(results, category, goal)
    and penalties_in(results, category.name) > 0
}

pub spec fn is_under_quota(entry: Result, is_sparing: Bool) -> Bool {
  is_entered(entry) and (entry.possible > 0 or not is_sparing)
}

pub spec fn can_be_dropped(entry: Result, is_sparing: Bool) -> Bool {
  is_optional(entry) and is_under_quota(entry, is_sparing)
}

// Whether a category may drop just this many results.
pub spec fn allows(results: [Result], category: Category, goal: Goal, dropped: Int) -> Bool {
  is_sparing = spares_extras(results, category, goal)
  under_quota = under_quota_in(results, category.name, is_sparing)
  match category.quota {
    :all => dropped == 0
    :best(count) => under_quota - dropped == min(count, under_quota)
    :may_drop(count) => 0 <= dropped <= count
      and (dropped < under_quota or not is_held_by_penalty(results, category, goal))
    :must_drop(count) => {
      all_but_one = max(under_quota - 1, 0)
      dropped == min(count, min(optional_in(results, category.name, is_sparing), all_but_one))
    }
  }
}

pub spec fn entered_in(results: [Result], category: Str) -> Int {
  results.count(entry => entry.category == category and is_entered(entry))
}

pub spec fn penalties_in(results: [Result], category: Str) -> Int {
  results.count(entry => entry.category == category and is_penalty(entry))
}

pub spec fn under_quota_in(results: [Result], category: Str, is_sparing: Bool) -> Int {
  results.count(entry => entry.category == category and is_under_quota(entry, is_sparing))
}

pub spec fn optional_in(results: [Result], category: Str, is_sparing: Bool) -> Int {
  results.count(entry => entry.category == category and can_be_dropped(entry, is_sparing))
}

pub spec fn dropped_in(results: [Result], statuses: [Status], category: Str) -> Int {
  require statuses.size >= results.size

  range_list(0, results.size)
    .count(at => results[at].category == category and statuses[at] is :dropped)
}

// Whether a category's points earned are divided by points possible.
pub spec fn is_percentage(category: Category, goal: Goal) -> Bool {
  goal is :ratio or category.share is some(:weight(_))
}

pub spec fn with_points_in(results: [Result], category: Str) -> Int {
  results.count(entry => entry.category == category and is_entered(entry) and entry.possible > 0)
}

pub spec fn dropped_with_points_in(results: [Result], statuses: [Status], category: Str) -> Int {
  require statuses.size >= results.size

  range_list(0, results.size).count(at => {
    results[at].category == category and results[at].possible > 0 and statuses[at] is :dropped
  })
}

// No more results with points possible are dropped than if the category had no others.
pub spec fn drops_no_more_work(results: [Result], category: Category, statuses: [Status]) -> Bool {
  require statuses.size == results.size

  present = with_points_in(results, category.name)
  dropped = dropped_with_points_in(results, statuses, category.name)
  match category.quota {
    :all => dropped == 0
    :best(count) => present - dropped >= min(count, present)
    :may_drop(count) => dropped <= count
    :must_drop(count) => dropped <= min(count, max(present - 1, 0))
  }
}

pub spec fn is_in_total(status: Status) -> Bool { status is :counted | :replaces(_) }

pub spec fn score_of(entry: Result) -> Int {
  if entry.score is :scored(points) { points.units } else { 0 }
}

// What a substitute would earn in place of a miss.
pub spec fn earned_in_place(substitute: Result, miss: Result) -> Int {
  if substitute.possible > 0 {
    (score_of(substitute) * miss.possible.units).ceil_div(substitute.possible.units)
  } else {
    score_of(substitute)
  }
}

// A substitute brings its scaled score, and the miss that it replaces keeps its points possible.
pub spec fn earned_at(results: [Result], statuses: [Status], at: Int) -> Int {
  require 0 <= at < results.size, statuses.size == results.size

  match statuses[at] {
    :counted => score_of(results[at])
    :replaces(miss) if miss < results.size => earned_in_place(results[at], results[miss])
    else => 0
  }
}

pub spec fn possible_at(results: [Result], statuses: [Status], at: Int) -> Int {
  require 0 <= at < results.size, statuses.size == results.size

  if statuses[at] is (:counted | :replaced_by(_)) { results[at].possible.units } else { 0 }
}

pub spec fn earned_by(results: [Result], statuses: [Status]) -> Int {
  require statuses.size == results.size

  range_list(0, results.size).sum(at => earned_at(results, statuses, at))
}

pub spec fn possible_by(results: [Result], statuses: [Status]) -> Int {
  require statuses.size == results.size

  range_list(0, results.size).sum(at => possible_at(results, statuses, at))
}

// No permitted selection earns more than this.
pub spec fn is_unbeaten_sum(
  results: [Result],
  categories: [Category],
  goal: Goal,
  earned: Points,
) -> Bool {
  every other: List<Status> {
    if is_permitted(results, categories, goal, other) { earned_by(results, other) <= earned.units }
  }
}

// If any permitted selection has a ratio, then this is a ratio too, and at least as high.
pub spec fn is_unbeaten_ratio(
  results: [Result],
  categories: [Category],
  goal: Goal,
  earned: Points,
  possible: Points,
) -> Bool {
  every other: List<Status> {
    if is_permitted(results, categories, goal, other) and possible_by(results, other) > 0 {
      possible > 0
        and earned_by(results, other) * possible.units <= earned.units * possible_by(results, other)
    }
  }
}

// No permitted selection with this ratio, or a higher one, has more points possible.
pub spec fn has_most_possible(
  results: [Result],
  categories: [Category],
  goal: Goal,
  earned: Points,
  possible: Points,
) -> Bool {
  every other: List<Status> {
    if is_permitted(results, categories, goal, other)
        and earned_by(results, other) * possible.units
          >= earned.units * possible_by(results, other) {
      possible_by(results, other) <= possible.units
    }
  }
}

// Whether a result's points go to this category. A replacement's go to that of its miss.
pub spec fn goes_to(results: [Result], statuses: [Status], at: Int, category: Str) -> Bool {
  require 0 <= at < results.size, statuses.size == results.size

  if statuses[at] is :replaces(miss) and miss < results.size {
    results[miss].category == category
  } else {
    results[at].category == category
  }
}

pub spec fn earned_in(results: [Result], statuses: [Status], category: Str) -> Int {
  require statuses.size == results.size

  range_list(0, results.size).sum(at => {
    if goes_to(results, statuses, at, category) { earned_at(results, statuses, at) } else { 0 }
  })
}

pub spec fn possible_in(results: [Result], statuses: [Status], category: Str) -> Int {
  require statuses.size == results.size

  range_list(0, results.size).sum(at => {
    if goes_to(results, statuses, at, category) { possible_at(results, statuses, at) } else { 0 }
  })
}

// All that a weighted total needs to know of a category.
pub spec data Tally { share: Share?, earned: Int, possible: Int }

pub spec data Rational { numerator: Int, denominator: Int }

pub spec fn tallies_of(results: [Result], categories: [Category], statuses: [Status]) -> [Tally] {
  require statuses.size == results.size

  categories.map(category => Tally {
    share: category.share,
    earned: earned_in(results, statuses, category.name),
    possible: possible_in(results, statuses, category.name),
  })
}

pub spec fn tallies_shown(categories: [Category], breakdown: [Subtotal]) -> [Tally] {
  require breakdown.size == categories.size

  range_list(0, categories.size).map(at => Tally {
    share: categories[at].share,
    earned: breakdown[at].earned.units,
    possible: breakdown[at].possible.units,
  })
}

// It's 0 for a category that's left out or on top.
pub spec fn weight_of(tally: Tally) -> Int {
  if tally.share is some(:weight(weight)) and tally.possible > 0 { weight.units } else { 0 }
}

pub spec fn kept_weight(tallies: [Tally]) -> Int { tallies.sum(tally => weight_of(tally)) }

pub spec fn points_on_top(tallies: [Tally]) -> Int {
  tallies.sum(tally => if tally.share is some(:on_top) { tally.earned } else { 0 })
}

// The sum of each category's weight, times its points earned, over its points possible.
pub spec fn weighted_sum(tallies: [Tally]) -> Rational {
  claim result.denominator > 0

  last = tallies.last() else return Rational { numerator: 0, denominator: 1 }
  before = weighted_sum(tallies[..tallies.size - 1])
  if weight_of(last) == 0 { return before }
  Rational {
    numerator: before.numerator * last.possible
      + before.denominator * weight_of(last) * last.earned,
    denominator: before.denominator * last.possible,
  }
}

// The percentage is 100 times the weighted sum over the weight that's kept, plus the points on top.
// If no weight is kept, its denominator is 0.
pub spec fn weighted_total(tallies: [Tally]) -> Rational {
  sum = weighted_sum(tallies)
  denominator = sum.denominator * kept_weight(tallies)
  Rational {
    numerator: Points(100).units * sum.numerator + points_on_top(tallies) * denominator,
    denominator,
  }
}

// Any total is better than none. Of two that are equal, the one that leaves out less weight is.
pub spec fn is_better(tallies: [Tally], other: [Tally]) -> Bool {
  lead = weighted_total(tallies).numerator * weighted_total(other).denominator
    - weighted_total(other).numerator * weighted_total(tallies).denominator
  kept_weight(tallies) > 0
    and (kept_weight(other) <= 0
      or lead > 0
      or (lead == 0 and kept_weight(tallies) > kept_weight(other)))
}

pub spec fn is_unbeaten_weighted(
  results: [Result],
  categories: [Category],
  goal: Goal,
  best: [Tally],
) -> Bool {
  every other: List<Status> {
    if is_permitted(results, categories, goal, other) {
      not is_better(tallies_of(results, categories, other), best)
    }
  }
}

// Whether each subtotal has the points of what counts in its category.
pub spec fn is_breakdown_of(
  results: [Result],
  categories: [Category],
  statuses: [Status],
  breakdown: [Subtotal],
) -> Bool {
  statuses.size == results.size
    and breakdown.size == categories.size
    and every at, category in categories {
      breakdown[at].earned.units == earned_in(results, statuses, category.name)
        and breakdown[at].possible.units == possible_in(results, statuses, category.name)
        and breakdown[at].is_left_out
          == (category.share is some(:weight(_)) and breakdown[at].possible == 0)
    }
}

// Whether a report's exact total is at least `mark`, which is a percentage unless the goal is a
// sum.
pub spec fn reaches(report: Report, rules: Rules, mark: Int) -> Bool {
  match rules.goal {
    :sum => report.earned.units >= mark
    :ratio => report.possible > 0
      and report.earned.units * Points(100).units >= mark * report.possible.units
    :weighted => report.breakdown.size == rules.categories.size
      and is_at_least(weighted_total(tallies_shown(rules.categories, report.breakdown)), mark)
  }
}

pub spec fn is_at_least(total: Rational, mark: Int) -> Bool {
  total.denominator > 0 and total.numerator >= mark * total.denominator
}

// The percentage that's given for an exact one, however large.
pub spec fn as_given(total: Rational, rules: Rules) -> Int {
  require total.denominator > 0

  with_places(total.numerator.floor_div(total.denominator), rules)
}

// The nearest number with the places that are asked for, or else the next nearest, so long as it's
// in the same band.
pub spec fn with_places(units: Int, rules: Rules) -> Int {
  claim units - 10_000 < result < units + 10_000

  step = step_of(rules.places)
  nearest = (units + step / 2).floor_div(step) * step
  next = if nearest > units { nearest - step } else { nearest + step }
  if crosses_no_line(rules.bands, units, nearest) { return nearest }
  if crosses_no_line(rules.bands, units, next) { next } else { units }
}

// How far it is from one number with this many places to the next.
pub spec fn step_of(places: Int?) -> Int {
  match places {
    some(0) => 10_000
    some(1) => 1_000
    some(2) => 100
    some(3) => 10
    else => 1
  }
}

pub spec fn crosses_no_line(bands: [Band], from: Int, to: Int) -> Bool {
  every band in bands { not (min(from, to) < band.from.units <= max(from, to)) }
}

pub spec fn is_rounded_down(report: Report, rules: Rules, mark: Int) -> Bool {
  reaches(report, rules, mark) and not reaches(report, rules, mark + 1)
}

// Whether `mark` is on the same side of every band's line as a report's exact total.
pub spec fn is_in_band_of(report: Report, rules: Rules, mark: Int) -> Bool {
  every band in rules.bands {
    (mark >= band.from.units) == reaches(report, rules, band.from.units)
  }
}

pub spec fn is_within_a_step(report: Report, rules: Rules, given: Int) -> Bool {
  step = step_of(rules.places)
  reaches(report, rules, given - step + 1) and not reaches(report, rules, given + step)
}

// A half goes up, so the nearest number is the one whose lower halfway point is the last reached.
pub spec fn is_nearest_if_in_band(report: Report, rules: Rules, given: Int) -> Bool {
  step = step_of(rules.places)
  every nearest: Int {
    if nearest % step == 0
        and reaches(report, rules, nearest - step / 2)
        and not reaches(report, rules, nearest + step / 2)
        and is_in_band_of(report, rules, nearest) {
      given == nearest
    }
  }
}

pub spec fn has_places_if_band_allows(report: Report, rules: Rules, given: Int) -> Bool {
  step = step_of(rules.places)
  given % step == 0
    or (is_rounded_down(report, rules, given) and every other: Int {
      if other % step == 0 { not is_in_band_of(report, rules, other) }
    })
}
