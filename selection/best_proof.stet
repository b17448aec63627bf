// Ties what a selection is worth at some rates to its points.

part of best

spec fn is_allowed(sheet: Sheet, statuses: [Status]) -> Bool {
  is_permitted(sheet.results, sheet.categories, statuses)
}

// The selection is permitted, and its points are those of the results that count.
spec fn is_sound(sheet: Sheet, selection: Selection) -> Bool {
  is_allowed(sheet, selection.statuses)
    and selection.earned.units == earned_by(sheet.results, selection.statuses)
    and selection.possible.units == possible_by(sheet.results, selection.statuses)
    and selection.possible >= 0
    and is_modest(selection.earned.units)
    and is_modest(selection.possible.units)
}

// The limit on points keeps every product and sum far inside an i128.
spec fn is_modest(units: Int) -> Bool { -max_points.units <= units <= max_points.units }

spec fn are_modest(rates: Rates) -> Bool { is_modest(rates.earned) and is_modest(rates.possible) }

spec fn have_modest_points(results: [Result]) -> Bool {
  every entry in results {
    is_modest(score_of(entry)) and is_modest(entry.possible.units)
  }
}

spec fn is_modest_worth(worth: Int) -> Bool {
  limit = 2 * max_points.units * max_points.units
  -limit <= worth <= limit
}

spec fn are_values_at(results: [Result], rates: Rates, values: [i128]) -> Bool {
  values.size == results.size and every at in 0..results.size {
    values[at] == rates.earned * score_of(results[at]) + rates.possible * results[at].possible.units
  }
}

spec fn exact_worth(results: [Result], rates: Rates, statuses: [Status]) -> Int {
  require statuses.size >= results.size

  rates.earned * earned_by(results, statuses) + rates.possible * possible_by(results, statuses)
}

// No permitted selection in which this result counts is worth more than `gain`.
spec fn gains_at_most(sheet: Sheet, values: [i128], at: Int, gain: Int) -> Bool {
  require values.size == sheet.results.size, 0 <= at < values.size

  every other: List<Status> {
    if is_allowed(sheet, other) and is_in_total(other[at]) { value_of(values, other) <= gain }
  }
}

spec fn counts_any(is_marked: [Bool], statuses: [Status]) -> Bool {
  require statuses.size >= is_marked.size

  any at in 0..is_marked.size { is_marked[at] and is_in_total(statuses[at]) }
}

proof fn value_is_worth(results: [Result], rates: Rates, values: [i128], statuses: [Status]) {
  require are_values_at(results, rates, values), statuses.size >= results.size
  decreases results.size
  claim value_of(values, statuses) == exact_worth(results, rates, statuses)

  if results.size > 0 {
    last = results.size - 1
    value_is_worth(results[..last], rates, values[..last], statuses)
    prove value_of(values, statuses)
      == value_of(values[..last], statuses)
        + (if is_in_total(statuses[last]) { values[last] } else { 0 })
    prove earned_by(results, statuses)
      == earned_by(results[..last], statuses)
        + (if is_in_total(statuses[last]) { score_of(results[last]) } else { 0 })
    prove possible_by(results, statuses)
      == possible_by(results[..last], statuses)
        + (if is_in_total(statuses[last]) { results[last].possible.units } else { 0 })
    cases is_in_total(statuses[last])
  }
}

proof fn favor_adds(values: [i128], favored: [i128], at: Int, statuses: [Status]) {
  require favored.size == values.size, statuses.size == values.size, 0 <= at < values.size
  require every other in 0..values.size { other == at or favored[other] == values[other] }
  claim value_of(favored, statuses)
    == value_of(values, statuses)
      + (if is_in_total(statuses[at]) { favored[at] - values[at] } else { 0 })

  sum_differs_at(
    range_list(0, values.size),
    at,
    index => if is_in_total(statuses[index]) { favored[index] } else { 0 },
    index => if is_in_total(statuses[index]) { values[index] } else { 0 },
  )
}

proof fn bonus_adds(
  values: [i128],
  doubled: [i128],
  is_marked: [Bool],
  bonus: Int,
  statuses: [Status],
) {
  require doubled.size == values.size, is_marked.size == values.size, statuses.size >= values.size
  require bonus >= 0,
    every at in 0..values.size {
      doubled[at] == 2 * values[at] + (if is_marked[at] { bonus } else { 0 })
    }

  decreases values.size
  claim if counts_any(is_marked, statuses) {
    value_of(doubled, statuses) >= 2 * value_of(values, statuses) + bonus
  } else {
    value_of(doubled, statuses) == 2 * value_of(values, statuses)
  }

  if values.size > 0 {
    last = values.size - 1
    bonus_adds(values[..last], doubled[..last], is_marked[..last], bonus, statuses)
  }
}

proof fn when_points_are_possible(results: [Result], statuses: [Status]) {
  require statuses.size >= results.size, every entry in results { entry.possible >= 0 }
  claim possible_by(results, statuses) >= 0
  claim (possible_by(results, statuses) > 0)
    == any at in 0..results.size { is_in_total(statuses[at]) and results[at].possible > 0 }
}

// How far a ratio is below the highest that there can be, in steps so fine that any two differ by
// one.
spec fn room_above(earned: Int, possible: Int) -> Int {
  limit = max_points.units
  if possible <= 0 {
    0
  } else {
    limit * limit * limit - (earned * limit * limit).floor_div(possible)
  }
}

proof fn higher_leaves_less_room(lower: Selection, higher: Selection) {
  require 0 < lower.possible <= max_points,
    0 < higher.possible <= max_points,
    higher.earned <= max_points
  require higher.earned.units * lower.possible.units > lower.earned.units * higher.possible.units
  claim 0
    <= room_above(higher.earned.units, higher.possible.units)
    < room_above(lower.earned.units, lower.possible.units)

  steps_apart(lower.earned.units, lower.possible.units, higher.earned.units, higher.possible.units)
}

// If a / p is less than b / q, it's less by at least 1 / (p * q).
proof fn steps_apart(a: Int, p: Int, b: Int, q: Int) {
  spec limit = max_points.units

  require 0 < p <= limit, 0 < q <= limit, a * q < b * p

  claim (a * limit * limit).floor_div(p) < (b * limit * limit).floor_div(q)

  lower = (a * limit * limit).floor_div(p)
  prove p * q <= limit * limit
  prove lower * p * q <= a * limit * limit * q
  prove (lower + 1) * q <= b * limit * limit
}

// If a heavier selection than `rival` beats `best` by no wider a margin, it has a lower ratio.
proof fn heavier_is_lower(best: Selection, rival: Selection, earned: Int, possible: Int) {
  spec margin = best.possible.units * rival.earned.units - best.earned.units * rival.possible.units

  require best.possible > 0, 0 < rival.possible.units < possible, margin > 0
  require best.possible.units * earned - best.earned.units * possible <= margin

  claim earned * rival.possible.units < rival.earned.units * possible

  prove (best.possible.units * earned - best.earned.units * possible) * rival.possible.units
    < margin * possible
}
