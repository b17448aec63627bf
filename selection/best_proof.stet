// Ties what a selection is worth at some rates to its points.

part of best

// The selection is permitted, and its points are those of the results that count.
pub spec fn is_sound(sheet: Sheet, selection: Selection) -> Bool {
  sheet.permits(selection.statuses)
    and selection.earned.units == earned_by(sheet.results, selection.statuses)
    and selection.possible.units == possible_by(sheet.results, selection.statuses)
    and selection.possible >= 0
    and is_modest(selection.earned.units)
    and is_modest(selection.possible.units)
}

pub spec fn is_best_ratio(sheet: Sheet, selection: Selection) -> Bool {
  is_sound(sheet, selection)
    and is_unbeaten_ratio(
      sheet.results, sheet.categories, sheet.goal, selection.earned, selection.possible,
    )
}

pub spec fn has_most_at_its_ratio(sheet: Sheet, selection: Selection) -> Bool {
  has_most_possible(
    sheet.results, sheet.categories, sheet.goal, selection.earned, selection.possible,
  )
}

// The limit on points keeps every product and sum far inside an i128.
spec fn is_modest(units: Int) -> Bool { -max_points.units <= units <= max_points.units }

pub spec fn are_modest(rates: Rates) -> Bool {
  is_modest(rates.earned) and is_modest(rates.possible)
}

spec fn is_modest_worth(worth: Int) -> Bool {
  limit = 2 * max_points.units * max_points.units
  -limit <= worth <= limit
}

spec fn exact_worth(results: [Result], rates: Rates, statuses: [Status]) -> Int {
  require statuses.size == results.size

  rates.earned * earned_by(results, statuses) + rates.possible * possible_by(results, statuses)
}

// Of the selections that have a ratio and are worth more than 0, it's the one that's worth most.
spec fn is_best_rival(sheet: Sheet, rates: Rates, rival: Selection?) -> Bool {
  (if rival is some(found) {
    is_sound(sheet, found)
      and found.possible > 0
      and exact_worth(sheet.results, rates, found.statuses) > 0
  } else {
    true
  })
    and every other: List<Status> {
      if sheet.permits(other) and possible_by(sheet.results, other) > 0 {
        exact_worth(sheet.results, rates, other)
          <= if rival is some(found) {
            exact_worth(sheet.results, rates, found.statuses)
          } else {
            0
          }
      }
    }
}

// The bonuses that a selection gets for its first `count` results.
spec fn bonus_of(results: [Result], bonuses: [i128], statuses: [Status], count: Int) -> Int {
  require bonuses.size == results.size, statuses.size == results.size, 0 <= count <= results.size

  range_list(0, count).sum(at => if adds_possible(results, statuses, at) { bonuses[at] } else { 0 })
}

proof fn value_is_worth(results: [Result], valuation: Valuation, statuses: [Status], count: Int) {
  require valuation.bonuses.size == results.size, statuses.size == results.size
  require 0 <= count <= results.size
  decreases count

  spec first = range_list(0, count)
  claim first.sum(at => value_at(results, valuation, statuses, at))
    == valuation.rates.earned * first.sum(at => earned_at(results, statuses, at))
      + valuation.rates.possible * first.sum(at => possible_at(results, statuses, at))
      + bonus_of(results, valuation.bonuses, statuses, count)

  if count > 0 { value_is_worth(results, valuation, statuses, count - 1) }
}

// How far a ratio is below the highest that there can be, in steps so fine that any two differ by
// one.
spec fn room_above(earned: Int, possible: Int) -> Int {
  limit = max_points.units
  if possible <= 0 {
    0
  } else {
    limit * limit * limit - (earned * limit * limit).floor_div(possible)
  }
}

proof fn higher_leaves_less_room(lower: Selection, higher: Selection) {
  require 0 < lower.possible <= max_points,
    0 < higher.possible <= max_points,
    higher.earned <= max_points
  require higher.earned.units * lower.possible.units > lower.earned.units * higher.possible.units
  claim 0
    <= room_above(higher.earned.units, higher.possible.units)
    < room_above(lower.earned.units, lower.possible.units)

  steps_apart(lower.earned.units, lower.possible.units, higher.earned.units, higher.possible.units)
}

// If a / p is less than b / q, it's less by at least 1 / (p * q).
proof fn steps_apart(a: Int, p: Int, b: Int, q: Int) {
  spec limit = max_points.units

  require 0 < p <= limit, 0 < q <= limit, a * q < b * p

  claim (a * limit * limit).floor_div(p) < (b * limit * limit).floor_div(q)

  lower = (a * limit * limit).floor_div(p)
  prove p * q <= limit * limit
  prove lower * p * q <= a * limit * limit * q
  prove (lower + 1) * q <= b * limit * limit
}

// No selection with more points possible has as high a ratio as the one that wins by the widest
// margin.
proof fn widest_has_most_possible(sheet: Sheet, rates: Rates, rival: Selection) {
  require rates.earned > 0, is_sound(sheet, rival), rival.possible > 0
  require exact_worth(sheet.results, rates, rival.statuses) > 0
  require every other: List<Status> {
    if sheet.permits(other) and possible_by(sheet.results, other) > 0 {
      exact_worth(sheet.results, rates, other) <= exact_worth(sheet.results, rates, rival.statuses)
    }
  }

  claim has_most_possible(sheet.results, sheet.categories, sheet.goal, rival.earned, rival.possible)

  prove every other: List<Status> {
    if sheet.permits(other) and possible_by(sheet.results, other) > rival.possible.units {
      earned_by(sheet.results, other) * rival.possible.units
        < rival.earned.units * possible_by(sheet.results, other)
    }
  } by {
    more_possible_is_lower(
      rates,
      rival,
      earned_by(sheet.results, other),
      possible_by(sheet.results, other),
    )
  }
}

// If one with more points possible than `rival` wins by no wider a margin, it has a lower ratio.
proof fn more_possible_is_lower(rates: Rates, rival: Selection, earned: Int, possible: Int) {
  spec margin = rates.earned * rival.earned.units + rates.possible * rival.possible.units

  require rates.earned > 0, 0 < rival.possible.units < possible, margin > 0
  require rates.earned * earned + rates.possible * possible <= margin

  claim earned * rival.possible.units < rival.earned.units * possible
}
