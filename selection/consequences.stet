// What follows from the rules for any selection that they permit, whichever is the best.

import ../counted { Category, Result, Status, max_points }
import ./audit { pairs_add_up }
import ./meaning {
  earned_at, earned_by, earned_in_place, entered_in, is_permitted, possible_at, possible_by,
  stands_in_for,
}
import ./validity { are_ordinary, are_within_limit, magnitude }

pub proof fn forced_drops_leave_one(results: [Result], categories: [Category], statuses: [Status]) {
  require is_permitted(results, categories, statuses)
  claim every category in categories {
    if category.quota is :must_drop(_) and entered_in(results, category.name) > 0 {
      any at in 0..results.size {
        results[at].category == category.name and statuses[at] is (:counted | :replaced_by(_))
      }
    }
  }
}

pub proof fn ordinary_scores_stay_ordinary(
  results: [Result],
  categories: [Category],
  statuses: [Status],
) {
  require is_permitted(results, categories, statuses), are_ordinary(results)
  claim 0 <= earned_by(results, statuses) <= possible_by(results, statuses)

  prove every at, status in statuses {
    if status is :replaces(miss) {
      0 <= earned_in_place(results[at], results[miss]) <= results[miss].possible.units
    }
  }

  lost = range_list(0, results.size)
    .map(at => possible_at(results, statuses, at) - earned_at(results, statuses, at))
  pairs_add_up(lost, statuses, 0)
}

pub proof fn scaled_scores_fit(results: [Result]) {
  require are_within_limit(results)
  claim every entry in results {
    every miss in results {
      if stands_in_for(entry, miss) { magnitude(earned_in_place(entry, miss)) <= max_points.units }
    }
  }
}
