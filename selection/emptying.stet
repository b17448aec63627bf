// Deals with quotas that could drop every result with points possible.
//
// What's left then has no ratio. But if extra credit is left, it counts alone, and `best_rival` may
// find that worth more than any selection that has a ratio. There are two ways around that:
//
// - A category of a weighted total has a ratio of its own, so it has to keep a result itself. A
//   stricter quota says so, and the trouble never comes up. That's `best_in_category`.
// - A plain ratio may keep its result in any category, which no quota can say. So it brings one
//   back in whenever the trouble comes up. That's `rival_with_points`.
//
// The second is right for any sheet, but takes several times as many searches. So only a plain
// ratio is left to it.

part of best

// The best ratio of a sheet of one category, and a selection with no points possible if its quota
// allows one. That's how the category is left out of a weighted total.
pub fn best_in_category(alone: Sheet, guesses: [Rates]) -> (Found, Selection?) {
  proved require alone.categories.size == 1 and are_guesses(guesses)
  claim is_best_ratio(alone, result.0.selection)
  claim if result.1 is some(emptied) {
    is_sound(alone, emptied)
      and emptied.possible == 0
      and (result.0.selection.possible > 0 or emptied.earned == result.0.selection.earned)
  }

  claim every other: List<Status> {
    if result.1 is none and alone.permits(other) { possible_by(alone.results, other) > 0 }
  }

  // Most quotas are plainly too small to empty their category, which saves a search.
  with_points = alone.results.count(entry => counts_by_default(entry) and entry.possible > 0)
  if with_points > alone.drops[0].most {
    prove every other: List<Status> {
      if alone.permits(other) { possible_by(alone.results, other) > 0 }
    } by {
      if possible_by(alone.results, other) <= 0 { emptying_drops_all(alone, other) }
    }

    return (best_ratio(alone, guesses), none)
  }

  could_count_alone = alone.drops[0].is_sparing
    and alone.results.any(entry => counts_by_default(entry) and entry.possible == 0)
  best = if could_count_alone {
    best_ratio(alone.keeping_one(), guesses)
  } else {
    best_ratio(alone, guesses)
  }

  emptied: Selection? = if best.selection.possible == 0 {
    best.selection
  } else {
    with_nothing_possible(alone)
  }

  (best, emptied)
}

// A selection with no points possible, if the rules allow one.
fn with_nothing_possible(sheet: Sheet) -> Selection? {
  claim if result is some(found) { is_sound(sheet, found) and found.possible == 0 }
  claim every other: List<Status> {
    if result is none and sheet.permits(other) { possible_by(sheet.results, other) > 0 }
  }

  least = best_at(sheet, Rates { earned: 0, possible: -1 }).selection
  if least.possible == 0 { least } else { none }
}

// Does the job of `best_rival` where the most valuable selection, which is worth `most`, has no
// points possible. It brings in a result that has some. The first that's tried is the best, but the
// proof only relies on the loop to rule out the others.
fn rival_with_points(sheet: Sheet, rates: Rates, most: i128) -> Found? {
  proved require are_modest(rates) and is_modest_worth(most) and most > 0
  proved require every other: List<Status> {
    if sheet.permits(other) { exact_worth(sheet.results, rates, other) <= most }
  }

  claim is_best_rival(sheet, rates, result?.selection)

  var rival: Found? = none, rival_margin: i128 = 0
  var is_untried = List.filled(sheet.results.size, true)
  while cheapest_to_count(sheet, rates, is_untried, most, rival_margin) is some(at) {
    invariant if rival?.selection is some(found) {
      is_sound(sheet, found)
        and found.possible > 0
        and exact_worth(sheet.results, rates, found.statuses) == rival_margin
        and rival_margin > 0
    } else {
      rival_margin == 0
    }

    invariant is_untried.size == sheet.results.size and every done in 0..is_untried.size {
      is_untried[done] or gains_at_most(sheet, rates, done, rival_margin)
    }

    decreases is_untried.count(untried => untried)

    is_untried[at] = false
    candidate = favoring(sheet, rates, at, most)
    candidate_margin = worth(rates, candidate.selection.earned, candidate.selection.possible)
    proof when_points_are_possible(sheet, candidate.selection.statuses)
    if candidate.selection.possible > 0 and candidate_margin > rival_margin {
      (rival, rival_margin) = (candidate, candidate_margin)
    }
  }

  rival
}

// Finds the untried result that costs least to bring, with points possible, into a selection that's
// worth `most`, or none if no selection with one is worth more than `to_beat`. Of two that are
// alike, it's the earlier.
//
// Each pass lets in those that cost no more than an allowance. One of them costs no more than their
// average, so that's the next allowance. Like the ratio, it takes only a few passes to settle.
fn cheapest_to_count(
  sheet: Sheet,
  rates: Rates,
  is_untried: [Bool],
  most: i128,
  to_beat: i128,
) -> Size? {
  proved require are_modest(rates) and is_untried.size == sheet.results.size
  proved require is_modest_worth(most) and to_beat >= 0
  proved require every other: List<Status> {
    if sheet.permits(other) { exact_worth(sheet.results, rates, other) <= most }
  }

  claim if result is some(at) { at < is_untried.size and is_untried[at] }
  claim every other: List<Status> {
    if result is none
        and sheet.permits(other)
        and any_adds_possible(sheet.results, is_untried, other) {
      exact_worth(sheet.results, rates, other) <= to_beat
    }
  }

  var cheapest: Size? = none, allowance = most - to_beat - 1
  while allowance >= 0 {
    invariant allowance < most
      and if cheapest is some(at) {
        at < is_untried.size and is_untried[at]
      } else {
        allowance == most - to_beat - 1
      }

    decreases allowance + 1

    selection = allowing(sheet, rates, is_untried, allowance)
    is_let_in = List.filled_by(
      is_untried.size,
      at => is_untried[at] and counts_with_possible(sheet.results, selection.statuses, at),
    )
    cheapest = is_let_in.find(true) else break
    cost = most - worth(rates, selection.earned, selection.possible)
    allowance = min(cost / is_let_in.count(is_in => is_in), allowance - 1)
  }

  cheapest
}

fn counts_with_possible(results: [Result], statuses: [Status], at: Int) -> Bool {
  proved require statuses.size == results.size and 0 <= at < results.size
  proved require has_fitting_status(results, statuses, at)
  claim result == adds_possible(results, statuses, at)

  match statuses[at] {
    :counted => results[at].possible > 0
    :replaces(miss) => results[miss].possible > 0
    :dropped | :excused | :replaced_by(_) | :unused => false
  }
}

// The most valuable selection, if each untried result with points possible is worth `allowance` and
// a half more. Without the half, a tie would decide whether one that costs just the allowance
// counts.
fn allowing(sheet: Sheet, rates: Rates, is_untried: [Bool], allowance: i128) -> Selection {
  proved require are_modest(rates) and is_untried.size == sheet.results.size
  proved require is_modest_worth(allowance) and allowance >= 0
  claim is_sound(sheet, result)

  // If none of them counts even so, each costs more than the allowance.
  claim every other: List<Status> {
    if sheet.permits(other)
        and any_adds_possible(sheet.results, is_untried, other)
        and not any_adds_possible(sheet.results, is_untried, result.statuses) {
      exact_worth(sheet.results, rates, other) + allowance
        < exact_worth(sheet.results, rates, result.statuses)
    }
  }

  bonus = 2 * allowance + 1
  doubled = Valuation {
    rates: Rates { earned: 2 * rates.earned, possible: 2 * rates.possible },
    bonuses: is_untried.map(untried => if untried { bonus } else { 0 }),
  }

  prove every other: List<Status> {
    if sheet.permits(other) {
      if any_adds_possible(sheet.results, is_untried, other) {
        value_of(sheet.results, doubled, other)
          >= 2 * exact_worth(sheet.results, rates, other) + bonus
      } else {
        value_of(sheet.results, doubled, other) == 2 * exact_worth(sheet.results, rates, other)
      }
    }
  } by {
    value_is_worth(sheet.results, doubled, other, other.size)
    bonuses_add_up(sheet.results, doubled.bonuses, is_untried, bonus, other, other.size)
  }

  most_valuable(sheet, doubled).selection
}

// Adds `most`, which no selection is worth more than, to one result's value. That gets it picked
// whenever a selection with it is worth more than 0.
fn favoring(sheet: Sheet, rates: Rates, at: Size, most: i128) -> Found {
  proved require are_modest(rates)
    and at < sheet.results.size
    and is_modest_worth(most)
    and most >= 0
  proved require every other: List<Status> {
    if sheet.permits(other) { exact_worth(sheet.results, rates, other) <= most }
  }

  claim is_sound(sheet, result.selection)
  claim gains_at_most(
    sheet,
    rates,
    at,
    if adds_possible(sheet.results, result.selection.statuses, at) {
      exact_worth(sheet.results, rates, result.selection.statuses)
    } else {
      0
    },
  )

  var favored = without_bonuses(sheet, rates)
  favored.bonuses[at] = most
  prove every other: List<Status> {
    if sheet.permits(other) {
      value_of(sheet.results, favored, other)
        == exact_worth(sheet.results, rates, other)
          + (if adds_possible(sheet.results, other, at) { most } else { 0 })
    }
  } by {
    value_is_worth(sheet.results, favored, other, other.size)
    one_bonus_adds(sheet.results, favored.bonuses, at, other, other.size)
  }

  most_valuable(sheet, favored)
}
