// What follows from the rules for any selection that they permit, whichever is the best.

import ../counted { Category, Goal, Result, Rules, Status, Subtotal, max_points }
import ./audit { pairs_add_up }
import ./meaning {
  Tally, dropped_in, dropped_with_points_in, drops_no_more_work, earned_at, earned_by, earned_in,
  earned_in_place, entered_in, goes_to, has_fitting_status, is_breakdown_of, is_held_by_penalty,
  is_penalty, is_percentage, is_permitted, is_under_quota, kept_weight, meets_quota, points_on_top,
  possible_at, possible_by, possible_in, spares_extras, stands_in_for, tallies_of, tallies_shown,
  under_quota_in, weight_of, weighted_sum, weighted_total, with_points_in,
}
import ./sheet { Sheet }
import ./validity {
  are_ordinary, are_within_limit, have_no_negative_possible, have_shares, is_huge, magnitude,
}

pub proof fn forced_drops_leave_one(
  results: [Result],
  categories: [Category],
  goal: Goal,
  statuses: [Status],
) {
  require is_permitted(results, categories, goal, statuses)
  claim every category in categories {
    if category.quota is :must_drop(_) and entered_in(results, category.name) > 0 {
      any at in 0..results.size {
        results[at].category == category.name and statuses[at] is (:counted | :replaced_by(_))
      }
    }
  }
}

pub proof fn extras_free_no_drop(
  results: [Result],
  categories: [Category],
  goal: Goal,
  statuses: [Status],
) {
  require is_permitted(results, categories, goal, statuses)
  claim every category in categories {
    if is_percentage(category, goal) { drops_no_more_work(results, category, statuses) }
  } by {
    extras_free_no_drop_in(results, category, goal, statuses)
  }
}

proof fn extras_free_no_drop_in(
  results: [Result],
  category: Category,
  goal: Goal,
  statuses: [Status],
) {
  require is_percentage(category, goal), statuses.size == results.size
  require every at in 0..results.size { has_fitting_status(results, statuses, at) }
  require meets_quota(results, category, goal, statuses)
  claim drops_no_more_work(results, category, statuses)

  dropped = dropped_with_points_in(results, statuses, category.name)
  prove 0 <= dropped <= with_points_in(results, category.name)
  if spares_extras(results, category, goal) {
    prove dropped == dropped_in(results, statuses, category.name)
  }
}

pub proof fn penalties_stay_in(
  results: [Result],
  categories: [Category],
  goal: Goal,
  statuses: [Status],
) {
  require have_no_negative_possible(results), is_permitted(results, categories, goal, statuses)
  claim every category in categories {
    every at, entry in results {
      if entry.category == category.name
          and is_penalty(entry)
          and category.share is some(:weight(_))
          and spares_extras(results, category, goal) {
        statuses[at] is :counted and possible_in(results, statuses, category.name) > 0
      }
    }
  } by {
    held_category_has_points(results, category, goal, statuses)
  }
}

proof fn held_category_has_points(
  results: [Result],
  category: Category,
  goal: Goal,
  statuses: [Status],
) {
  require have_no_negative_possible(results), statuses.size == results.size
  require every at in 0..results.size { has_fitting_status(results, statuses, at) }
  require meets_quota(results, category, goal, statuses),
    is_held_by_penalty(results, category, goal)
  claim possible_in(results, statuses, category.name) > 0

  prove dropped_in(results, statuses, category.name) < under_quota_in(results, category.name, true)
  prove any at, entry in results {
    entry.category == category.name and is_under_quota(entry, true) and statuses[at] is not :dropped
  }
}

pub proof fn ordinary_scores_stay_ordinary(
  results: [Result],
  categories: [Category],
  goal: Goal,
  statuses: [Status],
) {
  require is_permitted(results, categories, goal, statuses), are_ordinary(results)
  claim 0 <= earned_by(results, statuses) <= possible_by(results, statuses)

  prove every at, status in statuses {
    if status is :replaces(miss) {
      0 <= earned_in_place(results[at], results[miss]) <= results[miss].possible.units
    }
  }

  lost = range_list(0, results.size)
    .map(at => possible_at(results, statuses, at) - earned_at(results, statuses, at))
  pairs_add_up(lost, statuses, 0)
}

pub proof fn scaled_scores_fit(results: [Result]) {
  require are_within_limit(results)
  claim every entry in results {
    every miss in results {
      if stands_in_for(entry, miss) { magnitude(earned_in_place(entry, miss)) <= max_points.units }
    }
  }
}

pub proof fn breakdown_shows_tallies(
  results: [Result],
  categories: [Category],
  statuses: [Status],
  breakdown: [Subtotal],
) {
  require is_breakdown_of(results, categories, statuses, breakdown)
  claim tallies_shown(categories, breakdown) == tallies_of(results, categories, statuses)
}

pub proof fn no_work_changes_nothing(
  results: [Result],
  categories: [Category],
  goal: Goal,
  statuses: [Status],
  breakdown: [Subtotal],
) {
  require is_permitted(results, categories, goal, statuses),
    is_breakdown_of(results, categories, statuses, breakdown)

  spec tallies = tallies_shown(categories, breakdown)
  claim every at, category in categories {
    if entered_in(results, category.name) == 0 {
      breakdown[at].possible == 0 and weighted_total(tallies.without(at)) == weighted_total(tallies)
    }
  } by {
    breakdown_shows_tallies(results, categories, statuses, breakdown)
    no_work_in(results, categories, goal, statuses, at)
  }
}

proof fn no_work_in(
  results: [Result],
  categories: [Category],
  goal: Goal,
  statuses: [Status],
  at: Int,
) {
  require is_permitted(results, categories, goal, statuses), 0 <= at < categories.size
  require entered_in(results, categories[at].name) == 0

  spec tallies = tallies_of(results, categories, statuses)
  claim possible_in(results, statuses, categories[at].name) == 0
  claim weighted_total(tallies.without(at)) == weighted_total(tallies)

  prove every other in 0..results.size {
    if goes_to(results, statuses, other, categories[at].name) {
      earned_at(results, statuses, other) == 0 and possible_at(results, statuses, other) == 0
    }
  }

  prove tallies[at].earned == 0 and tallies[at].possible == 0
  no_weight_adds_nothing(tallies, at)
}

proof fn no_weight_adds_nothing(tallies: [Tally], at: Int) {
  require 0 <= at < tallies.size, weight_of(tallies[at]) == 0
  decreases tallies.size
  claim weighted_sum(tallies.without(at)) == weighted_sum(tallies)

  before = tallies[..tallies.size - 1]
  if at < before.size { no_weight_adds_nothing(before, at) }
}

// Ordinary scores give from 0 to 100%, and what's on top is within the limit on points.
pub proof fn ordinary_total_fits(sheet: Sheet, statuses: [Status], rules: Rules) {
  require sheet.permits(statuses), are_ordinary(sheet.results)
  require have_shares(sheet.categories)

  spec tallies = tallies_of(sheet.results, sheet.categories, statuses)
  claim not is_huge(weighted_total(tallies), rules)

  prove every at, tally in tallies {
    0 <= tally.earned <= tally.possible and weight_of(tally) >= 0
  } by {
    ordinary_category(
      sheet.results,
      sheet.categories,
      sheet.goal,
      statuses,
      sheet.categories[at].name,
    )
  }

  ordinary_sum(tallies)
  possible_by_category(sheet, statuses)
  prove possible_by(sheet.results, statuses) <= sheet.results.sum(entry => entry.possible.units)
  prove 0 <= points_on_top(tallies) <= max_points.units

  total = weighted_total(tallies)
  if total.denominator > 0 {
    prove 0 <= total.numerator <= 2 * max_points.units * total.denominator
    prove 0 <= total.numerator.floor_div(total.denominator) <= 2 * max_points.units
  }
}

proof fn ordinary_category(
  results: [Result],
  categories: [Category],
  goal: Goal,
  statuses: [Status],
  category: Str,
) {
  require is_permitted(results, categories, goal, statuses), are_ordinary(results)
  claim 0 <= earned_in(results, statuses, category) <= possible_in(results, statuses, category)

  prove every at, status in statuses {
    if status is :replaces(miss) {
      0 <= earned_in_place(results[at], results[miss]) <= results[miss].possible.units
    }
  }

  lost = range_list(0, results.size).map(at => {
    if goes_to(results, statuses, at, category) {
      possible_at(results, statuses, at) - earned_at(results, statuses, at)
    } else {
      0
    }
  })

  pairs_add_up(lost, statuses, 0)
  prove lost.sum()
    == possible_in(results, statuses, category) - earned_in(results, statuses, category)
}

proof fn ordinary_sum(tallies: [Tally]) {
  require every tally in tallies {
    0 <= tally.earned <= tally.possible and weight_of(tally) >= 0
  }

  decreases tallies.size

  spec sum = weighted_sum(tallies)
  claim 0 <= sum.numerator <= sum.denominator * kept_weight(tallies)

  if tallies.last() is some(last) {
    before = tallies[..tallies.size - 1]
    ordinary_sum(before)
  }
}

proof fn possible_by_category(sheet: Sheet, statuses: [Status]) {
  require statuses.size == sheet.results.size

  spec tallies = tallies_of(sheet.results, sheet.categories, statuses)
  claim tallies.sum(tally => tally.possible) == possible_by(sheet.results, statuses)

  prove every category, tally in tallies {
    tally.possible == possible_of(sheet, statuses, category, statuses.size)
  }

  possible_adds_up(sheet, statuses, statuses.size)
}

// A category's points possible among the first `count` results.
spec fn possible_of(sheet: Sheet, statuses: [Status], category: Int, count: Int) -> Int {
  require statuses.size == sheet.results.size, 0 <= count <= statuses.size

  range_list(0, count).sum(at => if sheet.category_of[at] == category {
    possible_at(sheet.results, statuses, at)
  } else {
    0
  })
}

proof fn possible_adds_up(sheet: Sheet, statuses: [Status], count: Int) {
  require statuses.size == sheet.results.size, 0 <= count <= statuses.size
  decreases count

  spec all = range_list(0, sheet.categories.size)
  claim all.sum(category => possible_of(sheet, statuses, category, count))
    == range_list(0, count).sum(at => possible_at(sheet.results, statuses, at))

  if count > 0 {
    possible_adds_up(sheet, statuses, count - 1)

    sum_differs_at(
      all,
      sheet.category_of[count - 1],
      category => possible_of(sheet, statuses, category, count),
      category => possible_of(sheet, statuses, category, count - 1),
    )
  }
}
