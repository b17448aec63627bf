// What the rules mean, in the words that the package's claims use. None of this runs, and it calls
// none of the code that it judges. Points are counted in their units here.

import ../counted { Category, Goal, Points, Report, Result, Status }

// Whether the rules allow this selection.
pub spec fn is_permitted(results: [Result], categories: [Category], statuses: [Status]) -> Bool {
  statuses.size == results.size
    and (every at in 0..results.size { has_fitting_status(results, statuses, at) })
    and (every category in categories {
      allows(results, category, dropped_in(results, statuses, category.name))
    })
}

pub spec fn has_fitting_status(results: [Result], statuses: [Status], at: Int) -> Bool {
  require 0 <= at < results.size, statuses.size == results.size

  entry = results[at]
  match statuses[at] {
    :counted => is_entered(entry)
    :dropped => is_optional(entry)
    :excused => entry.score is :excused
    :unused => entry.score is not :excused and entry.role is :substitute(_)
    :replaced_by(other) => other < results.size
      and can_replace(results[other], entry)
      and statuses[other] is :replaces(back)
      and back == at
    :replaces(other) => other < results.size
      and can_replace(entry, results[other])
      and statuses[other] is :replaced_by(back)
      and back == at
  }
}

// Whether a result counts unless it's dropped or replaced.
pub spec fn is_entered(entry: Result) -> Bool {
  entry.score is not :excused and entry.role is not :substitute(_)
}

pub spec fn is_optional(entry: Result) -> Bool {
  entry.score is not :excused and entry.role is :regular
}

pub spec fn can_replace(substitute: Result, entry: Result) -> Bool {
  stands_in_for(substitute, entry) and earned_in_place(substitute, entry) > 0
}

// Whether a substitute has a score for this miss, however low.
pub spec fn stands_in_for(substitute: Result, entry: Result) -> Bool {
  substitute.role is :substitute(names)
    and names.has(entry.name)
    and substitute.score is :scored(_)
    and entry.score is :missed
    and is_entered(entry)
}

// Whether a category may drop just this many results.
pub spec fn allows(results: [Result], category: Category, dropped: Int) -> Bool {
  entered = entered_in(results, category.name)
  match category.quota {
    :all => dropped == 0
    :best(count) => entered - dropped == min(count, entered)
    :may_drop(count) => 0 <= dropped <= count
    :must_drop(count) => {
      all_but_one = max(entered - 1, 0)
      dropped == min(count, min(optional_in(results, category.name), all_but_one))
    }
  }
}

pub spec fn entered_in(results: [Result], category: Str) -> Int {
  results.count(entry => entry.category == category and is_entered(entry))
}

pub spec fn optional_in(results: [Result], category: Str) -> Int {
  results.count(entry => entry.category == category and is_optional(entry))
}

pub spec fn dropped_in(results: [Result], statuses: [Status], category: Str) -> Int {
  require statuses.size >= results.size

  range_list(0, results.size)
    .count(at => results[at].category == category and statuses[at] is :dropped)
}

pub spec fn is_in_total(status: Status) -> Bool { status is :counted | :replaces(_) }

pub spec fn score_of(entry: Result) -> Int {
  if entry.score is :scored(points) { points.units } else { 0 }
}

// What a substitute would earn in place of a miss.
pub spec fn earned_in_place(substitute: Result, miss: Result) -> Int {
  if substitute.possible > 0 {
    (score_of(substitute) * miss.possible.units).ceil_div(substitute.possible.units)
  } else {
    score_of(substitute)
  }
}

// A substitute brings its scaled score, and the miss that it replaces keeps its points possible.
pub spec fn earned_at(results: [Result], statuses: [Status], at: Int) -> Int {
  require 0 <= at < results.size, statuses.size == results.size

  match statuses[at] {
    :counted => score_of(results[at])
    :replaces(miss) if miss < results.size => earned_in_place(results[at], results[miss])
    else => 0
  }
}

pub spec fn possible_at(results: [Result], statuses: [Status], at: Int) -> Int {
  require 0 <= at < results.size, statuses.size == results.size

  if statuses[at] is (:counted | :replaced_by(_)) { results[at].possible.units } else { 0 }
}

pub spec fn earned_by(results: [Result], statuses: [Status]) -> Int {
  require statuses.size == results.size

  range_list(0, results.size).sum(at => earned_at(results, statuses, at))
}

pub spec fn possible_by(results: [Result], statuses: [Status]) -> Int {
  require statuses.size == results.size

  range_list(0, results.size).sum(at => possible_at(results, statuses, at))
}

// No permitted selection earns more than this.
pub spec fn is_unbeaten_sum(results: [Result], categories: [Category], earned: Points) -> Bool {
  every other: List<Status> {
    if is_permitted(results, categories, other) { earned_by(results, other) <= earned.units }
  }
}

// If any permitted selection has a ratio, then this is a ratio too, and at least as high.
pub spec fn is_unbeaten_ratio(
  results: [Result],
  categories: [Category],
  earned: Points,
  possible: Points,
) -> Bool {
  every other: List<Status> {
    if is_permitted(results, categories, other) and possible_by(results, other) > 0 {
      possible > 0
        and earned_by(results, other) * possible.units <= earned.units * possible_by(results, other)
    }
  }
}

// No permitted selection with this ratio, or a higher one, has more points possible.
pub spec fn is_weightiest(
  results: [Result],
  categories: [Category],
  earned: Points,
  possible: Points,
) -> Bool {
  every other: List<Status> {
    if is_permitted(results, categories, other)
        and earned_by(results, other) * possible.units
          >= earned.units * possible_by(results, other) {
      possible_by(results, other) <= possible.units
    }
  }
}

// Whether a report's exact total is at least `mark`, which is a percentage if the goal is a ratio.
pub spec fn reaches(report: Report, goal: Goal, mark: Int) -> Bool {
  match goal {
    :sum => report.earned.units >= mark
    :ratio => report.possible > 0
      and report.earned.units * Points(100).units >= mark * report.possible.units
    :weighted => false
  }
}
