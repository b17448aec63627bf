// Finds the selection with the best sum or the best ratio, by asking for the most valuable
// selection under suitable values.

part best_proof

import ../counted { Points, Result, Status, max_points }
import ./audit
import ./guesses { Hints, are_guesses }
import ./meaning {
  earned_at, earned_by, has_fitting_status, has_most_possible, is_unbeaten_ratio, is_unbeaten_sum,
  possible_at, possible_by,
}
import ./search
import ./sheet { Sheet }
import ./validity { all_earned, all_possible, have_no_negative_possible, largest_score }
import ./valuation { Rates, Valuation, adds_possible, is_valuation_for, value_at, value_of }

pub data Selection { statuses: List<Status>, earned: Points, possible: Points }

// A selection, and the hints left by the search that found it.
pub data Found { selection: Selection, hints: Hints }

const by_earned = Rates { earned: 1, possible: 0 }
const by_possible = Rates { earned: 0, possible: 1 }

pub fn best_sum(sheet: Sheet) -> Selection {
  claim is_sound(sheet, result)
  claim is_unbeaten_sum(sheet.results, sheet.categories, sheet.goal, result.earned)

  best_at(sheet, by_earned).selection
}

// A selection with no points possible, if the rules allow one.
pub fn with_nothing_possible(sheet: Sheet) -> Selection? {
  claim if result is some(found) { is_sound(sheet, found) and found.possible == 0 }
  claim every other: List<Status> {
    if result is none and sheet.permits(other) { possible_by(sheet.results, other) > 0 }
  }

  least = best_at(sheet, Rates { earned: 0, possible: -1 }).selection
  if least.possible == 0 { least } else { none }
}

// This is Dinkelbach's method. Each round looks for the selection that beats the best ratio so far
// by the widest margin, and a few rounds are enough. Of selections with the same ratio, the one
// with the most points possible has the widest margin, and so wins. A selection with no points
// possible has no ratio, so one is only returned if there's no other kind.
//
// It starts from the first of `guesses` that can be beaten, which saves rounds if that's close.
pub fn best_ratio(sheet: Sheet, guesses: [Rates] = []) -> Found {
  proved require are_guesses(guesses)
  claim is_best_ratio(sheet, result.selection)
  claim if result.selection.possible > 0 {
    has_most_at_its_ratio(sheet, result.selection)
  } else {
    is_unbeaten_sum(sheet.results, sheet.categories, sheet.goal, result.selection.earned)
  }

  var best = first_rival(sheet, guesses) else best_at(sheet, by_possible)
  if best.selection.possible == 0 { return best_at(sheet, by_earned) }

  while best_rival(sheet, margin_over(best.selection)) is some(rival) {
    // Each round raises the ratio.
    invariant is_sound(sheet, best.selection) and best.selection.possible > 0

    // Of the selections that reach that ratio, it keeps to the one with the most points possible.
    invariant has_most_at_its_ratio(sheet, best.selection)
    decreases room_above(best.selection.earned.units, best.selection.possible.units)

    proof higher_leaves_less_room(best.selection, rival.selection)
    proof widest_has_most_possible(sheet, margin_over(best.selection), rival.selection)
    best = rival
  }

  best
}

fn first_rival(sheet: Sheet, guesses: [Rates]) -> Found? {
  proved require are_guesses(guesses)
  claim if result?.selection is some(rival) {
    is_sound(sheet, rival) and rival.possible > 0 and has_most_at_its_ratio(sheet, rival)
  }

  for guess in guesses {
    rival = best_rival(sheet, guess) else continue
    proof widest_has_most_possible(sheet, guess, rival.selection)
    return rival
  }

  none
}

// At these rates, a selection is worth more than 0 exactly if its ratio beats that of `best`.
fn margin_over(best: Selection) -> Rates {
  Rates { earned: best.possible.units, possible: -i128(best.earned.units) }
}

// Of the selections that have a ratio and are worth more than 0, returns the one that's worth most.
fn best_rival(sheet: Sheet, rates: Rates) -> Found? {
  proved require are_modest(rates)
  claim if result?.selection is some(rival) {
    is_sound(sheet, rival)
      and rival.possible > 0
      and exact_worth(sheet.results, rates, rival.statuses) > 0
  }

  claim every other: List<Status> {
    if sheet.permits(other) and possible_by(sheet.results, other) > 0 {
      exact_worth(sheet.results, rates, other)
        <= if result?.selection is some(rival) {
          exact_worth(sheet.results, rates, rival.statuses)
        } else {
          0
        }
    }
  }

  top = best_at(sheet, rates)
  margin = worth(rates, top.selection.earned, top.selection.possible)
  if margin <= 0 { return none }
  if top.selection.possible > 0 { return top }

  // Only extra credit counts in `top`, so a result that gives it a ratio has to be brought in. The
  // first that's tried is the best, but the proof only relies on the loop to rule out the others.
  var rival: Found? = none, rival_margin: i128 = 0
  var is_untried = List.filled(sheet.results.size, true)
  while cheapest_to_count(sheet, rates, is_untried, margin, rival_margin) is some(at) {
    invariant if rival?.selection is some(found) {
      is_sound(sheet, found)
        and found.possible > 0
        and exact_worth(sheet.results, rates, found.statuses) == rival_margin
        and rival_margin > 0
    } else {
      rival_margin == 0
    }

    invariant is_untried.size == sheet.results.size and every done in 0..is_untried.size {
      is_untried[done] or gains_at_most(sheet, rates, done, rival_margin)
    }

    decreases is_untried.count(untried => untried)

    is_untried[at] = false
    candidate = favoring(sheet, rates, at, margin)
    candidate_margin = worth(rates, candidate.selection.earned, candidate.selection.possible)
    proof when_points_are_possible(sheet, candidate.selection.statuses)
    if candidate.selection.possible > 0 and candidate_margin > rival_margin {
      (rival, rival_margin) = (candidate, candidate_margin)
    }
  }

  rival
}

// Finds the untried result that costs least to bring, with points possible, into a selection that's
// worth `most`, or none if no selection with one is worth more than `to_beat`. Of two that are
// alike, it's the earlier.
//
// Each pass lets in those that cost no more than an allowance. One of them costs no more than their
// average, so that's the next allowance. Like the ratio, it takes only a few passes to settle.
fn cheapest_to_count(
  sheet: Sheet,
  rates: Rates,
  is_untried: [Bool],
  most: i128,
  to_beat: i128,
) -> Size? {
  proved require are_modest(rates) and is_untried.size == sheet.results.size
  proved require is_modest_worth(most) and to_beat >= 0
  proved require every other: List<Status> {
    if sheet.permits(other) { exact_worth(sheet.results, rates, other) <= most }
  }

  claim if result is some(at) { at < is_untried.size and is_untried[at] }
  claim every other: List<Status> {
    if result is none
        and sheet.permits(other)
        and any_adds_possible(sheet.results, is_untried, other) {
      exact_worth(sheet.results, rates, other) <= to_beat
    }
  }

  var cheapest: Size? = none, allowance = most - to_beat - 1
  while allowance >= 0 {
    invariant allowance < most
      and if cheapest is some(at) {
        at < is_untried.size and is_untried[at]
      } else {
        allowance == most - to_beat - 1
      }

    decreases allowance + 1

    selection = allowing(sheet, rates, is_untried, allowance)
    is_let_in = List.filled_by(
      is_untried.size,
      at => is_untried[at] and counts_with_possible(sheet.results, selection.statuses, at),
    )
    cheapest = is_let_in.find(true) else break
    cost = most - worth(rates, selection.earned, selection.possible)
    allowance = min(cost / is_let_in.count(is_in => is_in), allowance - 1)
  }

  cheapest
}

fn counts_with_possible(results: [Result], statuses: [Status], at: Int) -> Bool {
  proved require statuses.size == results.size and 0 <= at < results.size
  proved require has_fitting_status(results, statuses, at)
  claim result == adds_possible(results, statuses, at)

  match statuses[at] {
    :counted => results[at].possible > 0
    :replaces(miss) => results[miss].possible > 0
    :dropped | :excused | :replaced_by(_) | :unused => false
  }
}

// The most valuable selection, if each untried result with points possible is worth `allowance` and
// a half more. Without the half, a tie would decide whether one that costs just the allowance
// counts.
fn allowing(sheet: Sheet, rates: Rates, is_untried: [Bool], allowance: i128) -> Selection {
  proved require are_modest(rates) and is_untried.size == sheet.results.size
  proved require is_modest_worth(allowance) and allowance >= 0
  claim is_sound(sheet, result)

  // If none of them counts even so, each costs more than the allowance.
  claim every other: List<Status> {
    if sheet.permits(other)
        and any_adds_possible(sheet.results, is_untried, other)
        and not any_adds_possible(sheet.results, is_untried, result.statuses) {
      exact_worth(sheet.results, rates, other) + allowance
        < exact_worth(sheet.results, rates, result.statuses)
    }
  }

  bonus = 2 * allowance + 1
  doubled = Valuation {
    rates: Rates { earned: 2 * rates.earned, possible: 2 * rates.possible },
    bonuses: is_untried.map(untried => if untried { bonus } else { 0 }),
  }

  prove every other: List<Status> {
    if sheet.permits(other) {
      if any_adds_possible(sheet.results, is_untried, other) {
        value_of(sheet.results, doubled, other)
          >= 2 * exact_worth(sheet.results, rates, other) + bonus
      } else {
        value_of(sheet.results, doubled, other) == 2 * exact_worth(sheet.results, rates, other)
      }
    }
  } by {
    value_is_worth(sheet.results, doubled, other, other.size)
    bonuses_add_up(sheet.results, doubled.bonuses, is_untried, bonus, other, other.size)
  }

  most_valuable(sheet, doubled).selection
}

// Adds `most`, which no selection is worth more than, to one result's value. That gets it picked
// whenever a selection with it is worth more than 0.
fn favoring(sheet: Sheet, rates: Rates, at: Size, most: i128) -> Found {
  proved require are_modest(rates)
    and at < sheet.results.size
    and is_modest_worth(most)
    and most >= 0
  proved require every other: List<Status> {
    if sheet.permits(other) { exact_worth(sheet.results, rates, other) <= most }
  }

  claim is_sound(sheet, result.selection)
  claim gains_at_most(
    sheet,
    rates,
    at,
    if adds_possible(sheet.results, result.selection.statuses, at) {
      exact_worth(sheet.results, rates, result.selection.statuses)
    } else {
      0
    },
  )

  var favored = without_bonuses(sheet, rates)
  favored.bonuses[at] = most
  prove every other: List<Status> {
    if sheet.permits(other) {
      value_of(sheet.results, favored, other)
        == exact_worth(sheet.results, rates, other)
          + (if adds_possible(sheet.results, other, at) { most } else { 0 })
    }
  } by {
    value_is_worth(sheet.results, favored, other, other.size)
    one_bonus_adds(sheet.results, favored.bonuses, at, other, other.size)
  }

  most_valuable(sheet, favored)
}

fn best_at(sheet: Sheet, rates: Rates) -> Found {
  proved require are_modest(rates)
  claim is_sound(sheet, result.selection)
  claim every other: List<Status> {
    if sheet.permits(other) {
      exact_worth(sheet.results, rates, other)
        <= exact_worth(sheet.results, rates, result.selection.statuses)
    }
  }

  plain = without_bonuses(sheet, rates)
  prove every other: List<Status> {
    if sheet.permits(other) {
      value_of(sheet.results, plain, other) == exact_worth(sheet.results, rates, other)
    }
  } by {
    value_is_worth(sheet.results, plain, other, other.size)
  }

  most_valuable(sheet, plain)
}

fn without_bonuses(sheet: Sheet, rates: Rates) -> Valuation {
  Valuation { rates, bonuses: List.filled(sheet.results.size, i128(0)) }
}

fn worth(rates: Rates, earned: Points, possible: Points) -> i128 {
  proved require are_modest(rates) and is_modest(earned.units) and is_modest(possible.units)
  claim is_modest_worth(result)

  rates.worth(earned, possible)
}

fn most_valuable(sheet: Sheet, valuation: Valuation) -> Found {
  proved require is_valuation_for(sheet.results, valuation)
  claim never panics
  claim is_sound(sheet, result.selection)
  claim every other: List<Status> {
    if sheet.permits(other) {
      value_of(sheet.results, valuation, other)
        <= value_of(sheet.results, valuation, result.selection.statuses)
    }
  }

  (statuses, evidence) = search.most_valuable(sheet, valuation)
  if not audit.confirms(sheet, valuation, statuses, evidence) {
    panic("the search finds a permitted selection, and shows that none is better")
  }

  hints = Hints { ceilings: take evidence.ceilings, rate: valuation.rates.earned }
  Found { selection: Selection.of(sheet, statuses), hints }
}

// Adds up the points of a permitted selection.
pub fn Selection.of(sheet: Sheet, take statuses: List<Status>) -> Selection {
  proved require sheet.permits(statuses)
  claim is_sound(sheet, result) and result.statuses == statuses

  var earned: Points = 0, possible: Points = 0
  for at, entry in sheet.results {
    invariant earned.units
      == range_list(0, at).sum(done => earned_at(sheet.results, statuses, done))
    invariant possible.units
      == range_list(0, at).sum(done => possible_at(sheet.results, statuses, done))
    invariant max(earned.units, -earned.units)
      <= sheet.results[..at].sum(done => largest_score(done, sheet.results))
    invariant 0 <= possible.units <= all_possible(sheet.results[..at])

    prove sheet.results[..at + 1].sum(done => largest_score(done, sheet.results))
      <= all_earned(sheet.results)
    match statuses[at] {
      :counted => {
        earned += entry.earned()
        possible += entry.possible
      }
      :replaced_by(_) => possible += entry.possible
      :replaces(miss) => earned += sheet.replacement(at, miss).earned
      :dropped | :excused | :unused => {}
    }
  }

  Selection { statuses, earned, possible }
}
