// Why emptying.stet overlooks no selection that has a ratio.

part of best

// A selection with no points possible has dropped every result that has some.
proof fn emptying_drops_all(alone: Sheet, statuses: [Status]) {
  require alone.categories.size == 1, alone.permits(statuses)
  require possible_by(alone.results, statuses) <= 0
  claim alone.results.count(entry => is_entered(entry) and entry.possible > 0)
    <= alone.drops[0].most

  prove every at, entry in alone.results {
    if is_entered(entry) and entry.possible > 0 {
      entry.category == alone.categories[0].name and statuses[at] is :dropped
    }
  }

  dropped = dropped_in(alone.results, statuses, alone.categories[0].name)
  prove alone.results.count(entry => is_entered(entry) and entry.possible > 0) <= dropped
}

// No permitted selection in which this result counts with points possible is worth more than
// `gain`.
spec fn gains_at_most(sheet: Sheet, rates: Rates, at: Int, gain: Int) -> Bool {
  require 0 <= at < sheet.results.size

  every other: List<Status> {
    if sheet.permits(other) and adds_possible(sheet.results, other, at) {
      exact_worth(sheet.results, rates, other) <= gain
    }
  }
}

spec fn any_adds_possible(results: [Result], is_marked: [Bool], statuses: [Status]) -> Bool {
  require statuses.size == results.size, is_marked.size == results.size

  any at in 0..results.size { is_marked[at] and adds_possible(results, statuses, at) }
}

proof fn one_bonus_adds(
  results: [Result],
  bonuses: [i128],
  at: Int,
  statuses: [Status],
  count: Int,
) {
  require bonuses.size == results.size, statuses.size == results.size, 0 <= count <= results.size
  require 0 <= at < results.size, every other, bonus in bonuses { other == at or bonus == 0 }
  decreases count
  claim bonus_of(results, bonuses, statuses, count)
    == if at < count and adds_possible(results, statuses, at) { bonuses[at] } else { 0 }

  if count > 0 { one_bonus_adds(results, bonuses, at, statuses, count - 1) }
}

proof fn bonuses_add_up(
  results: [Result],
  bonuses: [i128],
  is_marked: [Bool],
  bonus: Int,
  statuses: [Status],
  count: Int,
) {
  require bonuses.size == results.size, statuses.size == results.size, 0 <= count <= results.size
  require is_marked.size == results.size, bonus >= 0
  require every at in 0..results.size {
    bonuses[at] == if is_marked[at] { bonus } else { 0 }
  }

  decreases count
  claim bonus_of(results, bonuses, statuses, count) >= 0
  claim if any at in 0..count { is_marked[at] and adds_possible(results, statuses, at) } {
    bonus_of(results, bonuses, statuses, count) >= bonus
  } else {
    bonus_of(results, bonuses, statuses, count) == 0
  }

  if count > 0 {
    bonuses_add_up(results, bonuses, is_marked, bonus, statuses, count - 1)
  }
}

proof fn when_points_are_possible(sheet: Sheet, statuses: [Status]) {
  require sheet.permits(statuses)
  claim possible_by(sheet.results, statuses) >= 0
  claim (possible_by(sheet.results, statuses) > 0)
    == any at in 0..statuses.size { adds_possible(sheet.results, statuses, at) }

  // A substitute's points possible are in the sum at its miss.
  prove every at in 0..statuses.size {
    if adds_possible(sheet.results, statuses, at) { possible_by(sheet.results, statuses) > 0 }
  } by {
    holder = if statuses[at] is :replaces(miss) { miss } else { at }
    one_is_within_possible(sheet.results, statuses, holder)
  }

  // And a miss that's replaced adds its points possible at its substitute.
  prove every at in 0..statuses.size {
    if possible_at(sheet.results, statuses, at) > 0 {
      any other in 0..statuses.size { adds_possible(sheet.results, statuses, other) }
    }
  } by {
    counting = if statuses[at] is :replaced_by(substitute) { substitute } else { at }

    // Naming the result that adds them keeps an importer's search short.
    prove adds_possible(sheet.results, statuses, counting)
  }
}

proof fn one_is_within_possible(results: [Result], statuses: [Status], at: Int) {
  require have_no_negative_possible(results), statuses.size == results.size, 0 <= at < results.size
  claim possible_at(results, statuses, at) <= possible_by(results, statuses)
}
