// Puts a value on each result that could count, and on each replacement that could be made. The
// search looks for the selection whose values add up to the most.

import ../counted { Points, Result, Status, max_points }
import ./matching { is_bounded }
import ./meaning { earned_at, earned_in_place, possible_at, score_of }
import ./scaling { Replacement }
import ./sheet { Sheet }

// What a unit of points earned is worth, and what a unit of points possible is.
pub data Rates { earned: i128, possible: i128 }

pub data Valuation {
  rates: Rates,
  // For each result, how much more it's worth if it counts and has points possible. Those of a
  // substitute are the miss's.
  bonuses: List<i128>,
}

pub fn Rates.worth(self, earned: Points, possible: Points) -> i128 {
  @earned * earned.units + @possible * possible.units
}

// What a result is worth if it counts in its own right.
pub fn Valuation.of_result(self, sheet: Sheet, at: Int) -> i128 {
  proved require is_valuation_for(sheet.results, self) and 0 <= at < sheet.results.size
  claim result == own_value(sheet.results, self, at) and is_bounded(result)

  @of_points(at, sheet.results[at].earned(), sheet.results[at].possible)
}

// What a substitute is worth in the place of a miss.
pub fn Valuation.of_replacement(self, sheet: Sheet, substitute: Size, miss: Size) -> i128 {
  proved require is_valuation_for(sheet.results, self)
  proved require substitute < sheet.results.size and sheet.targets_of[substitute].has(miss)
  claim result == replacement_value(sheet.results, self, substitute, miss) and is_bounded(result)

  Replacement { earned, possible } = sheet.replacement(substitute, miss)
  @of_points(substitute, earned, possible)
}

fn Valuation.of_points(self, at: Int, earned: Points, possible: Points) -> i128 {
  @rates.worth(earned, possible) + (if possible > 0 { @bonuses[at] } else { 0 })
}

// These limits keep every product and sum far inside an i128.
pub spec fn is_valuation_for(results: [Result], valuation: Valuation) -> Bool {
  limit = max_points.units
  -2 * limit <= valuation.rates.earned <= 2 * limit
    and -2 * limit <= valuation.rates.possible <= 2 * limit
    and valuation.bonuses.size == results.size
    and every bonus in valuation.bonuses { 0 <= bonus <= 5 * limit * limit }
}

pub spec fn own_value(results: [Result], valuation: Valuation, at: Int) -> Int {
  opaque

  require 0 <= at < results.size, valuation.bonuses.size == results.size

  valuation.rates.earned * score_of(results[at])
    + valuation.rates.possible * results[at].possible.units
    + (if results[at].possible > 0 { valuation.bonuses[at] } else { 0 })
}

pub spec fn replacement_value(results: [Result], valuation: Valuation, at: Int, miss: Int) -> Int {
  opaque

  require 0 <= at < results.size, 0 <= miss < results.size, valuation.bonuses.size == results.size

  valuation.rates.earned * earned_in_place(results[at], results[miss])
    + valuation.rates.possible * results[miss].possible.units
    + (if results[miss].possible > 0 { valuation.bonuses[at] } else { 0 })
}

// Whether a result counts with points possible, which for a substitute are the miss's.
pub spec fn adds_possible(results: [Result], statuses: [Status], at: Int) -> Bool {
  require 0 <= at < results.size, statuses.size == results.size

  match statuses[at] {
    :counted => results[at].possible > 0
    :replaces(miss) => miss < results.size and results[miss].possible > 0
    else => false
  }
}

// One result's part in a selection's value. A substitute and its miss each have a part in theirs.
pub spec fn value_at(results: [Result], valuation: Valuation, statuses: [Status], at: Int) -> Int {
  require 0 <= at < results.size, statuses.size == results.size
  require valuation.bonuses.size == results.size

  valuation.rates.earned * earned_at(results, statuses, at)
    + valuation.rates.possible * possible_at(results, statuses, at)
    + (if adds_possible(results, statuses, at) { valuation.bonuses[at] } else { 0 })
}

pub spec fn value_of(results: [Result], valuation: Valuation, statuses: [Status]) -> Int {
  require statuses.size == results.size, valuation.bonuses.size == results.size

  range_list(0, results.size).sum(at => value_at(results, valuation, statuses, at))
}
