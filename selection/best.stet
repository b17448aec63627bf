// Finds the selection with the best sum or the best ratio, by asking for the most valuable
// selection under suitable values.

part best_proof, emptying, emptying_proof

import ../counted { Points, Result, Status, max_points }
import ./audit
import ./guesses { Hints, are_guesses }
import ./meaning {
  dropped_in, earned_at, earned_by, has_fitting_status, has_most_possible, is_entered,
  is_unbeaten_ratio, is_unbeaten_sum, possible_at, possible_by,
}
import ./quotas { counts_by_default }
import ./search
import ./sheet { Sheet }
import ./validity { all_earned, all_possible, have_no_negative_possible, largest_score }
import ./valuation { Rates, Valuation, adds_possible, is_valuation_for, value_at, value_of }

pub data Selection { statuses: List<Status>, earned: Points, possible: Points }

// A selection, and the hints left by the search that found it.
pub data Found { selection: Selection, hints: Hints }

const by_earned = Rates { earned: 1, possible: 0 }
const by_possible = Rates { earned: 0, possible: 1 }

pub fn best_sum(sheet: Sheet) -> Selection {
  claim is_sound(sheet, result)
  claim is_unbeaten_sum(sheet.results, sheet.categories, sheet.goal, result.earned)

  best_at(sheet, by_earned).selection
}

// This is Dinkelbach's method. Each round looks for the selection that beats the best ratio so far
// by the widest margin, and a few rounds are enough. Of selections with the same ratio, the one
// with the most points possible has the widest margin, and so wins. A selection with no points
// possible has no ratio, so one is only returned if there's no other kind.
//
// It starts from the first of `guesses` that can be beaten, which saves rounds if that's close.
pub fn best_ratio(sheet: Sheet, guesses: [Rates] = []) -> Found {
  proved require are_guesses(guesses)
  claim is_best_ratio(sheet, result.selection)
  claim if result.selection.possible > 0 {
    has_most_at_its_ratio(sheet, result.selection)
  } else {
    is_unbeaten_sum(sheet.results, sheet.categories, sheet.goal, result.selection.earned)
  }

  var best = first_rival(sheet, guesses) else best_at(sheet, by_possible)
  if best.selection.possible == 0 { return best_at(sheet, by_earned) }

  while best_rival(sheet, margin_over(best.selection)) is some(rival) {
    // Each round raises the ratio.
    invariant is_sound(sheet, best.selection) and best.selection.possible > 0

    // Of the selections that reach that ratio, it keeps to the one with the most points possible.
    invariant has_most_at_its_ratio(sheet, best.selection)
    decreases room_above(best.selection.earned.units, best.selection.possible.units)

    proof higher_leaves_less_room(best.selection, rival.selection)
    proof widest_has_most_possible(sheet, margin_over(best.selection), rival.selection)
    best = rival
  }

  best
}

fn first_rival(sheet: Sheet, guesses: [Rates]) -> Found? {
  proved require are_guesses(guesses)
  claim if result?.selection is some(rival) {
    is_sound(sheet, rival) and rival.possible > 0 and has_most_at_its_ratio(sheet, rival)
  }

  for guess in guesses {
    rival = best_rival(sheet, guess) else continue
    proof widest_has_most_possible(sheet, guess, rival.selection)
    return rival
  }

  none
}

// At these rates, a selection is worth more than 0 exactly if its ratio beats that of `best`.
fn margin_over(best: Selection) -> Rates {
  Rates { earned: best.possible.units, possible: -i128(best.earned.units) }
}

// Of the selections that have a ratio and are worth more than 0, returns the one that's worth most.
fn best_rival(sheet: Sheet, rates: Rates) -> Found? {
  proved require are_modest(rates)
  claim is_best_rival(sheet, rates, result?.selection)

  top = best_at(sheet, rates)
  margin = worth(rates, top.selection.earned, top.selection.possible)
  if margin <= 0 { return none }
  if top.selection.possible > 0 { return top }

  // Only extra credit counts in `top`, so it has no ratio. See emptying.stet.
  rival_with_points(sheet, rates, margin)
}

fn best_at(sheet: Sheet, rates: Rates) -> Found {
  proved require are_modest(rates)
  claim is_sound(sheet, result.selection)
  claim every other: List<Status> {
    if sheet.permits(other) {
      exact_worth(sheet.results, rates, other)
        <= exact_worth(sheet.results, rates, result.selection.statuses)
    }
  }

  plain = without_bonuses(sheet, rates)
  prove every other: List<Status> {
    if sheet.permits(other) {
      value_of(sheet.results, plain, other) == exact_worth(sheet.results, rates, other)
    }
  } by {
    value_is_worth(sheet.results, plain, other, other.size)
  }

  most_valuable(sheet, plain)
}

fn without_bonuses(sheet: Sheet, rates: Rates) -> Valuation {
  Valuation { rates, bonuses: List.filled(sheet.results.size, i128(0)) }
}

fn worth(rates: Rates, earned: Points, possible: Points) -> i128 {
  proved require are_modest(rates) and is_modest(earned.units) and is_modest(possible.units)
  claim is_modest_worth(result)

  rates.worth(earned, possible)
}

fn most_valuable(sheet: Sheet, valuation: Valuation) -> Found {
  proved require is_valuation_for(sheet.results, valuation)
  claim never panics
  claim is_sound(sheet, result.selection)
  claim every other: List<Status> {
    if sheet.permits(other) {
      value_of(sheet.results, valuation, other)
        <= value_of(sheet.results, valuation, result.selection.statuses)
    }
  }

  (statuses, evidence) = search.most_valuable(sheet, valuation)
  if not audit.confirms(sheet, valuation, statuses, evidence) {
    panic("the search finds a permitted selection, and shows that none is better")
  }

  hints = Hints { ceilings: take evidence.ceilings, rate: valuation.rates.earned }
  Found { selection: Selection.of(sheet, statuses), hints }
}

// Adds up the points of a permitted selection.
pub fn Selection.of(sheet: Sheet, take statuses: List<Status>) -> Selection {
  proved require sheet.permits(statuses)
  claim is_sound(sheet, result) and result.statuses == statuses

  var earned: Points = 0, possible: Points = 0
  for at, entry in sheet.results {
    invariant earned.units
      == range_list(0, at).sum(done => earned_at(sheet.results, statuses, done))
    invariant possible.units
      == range_list(0, at).sum(done => possible_at(sheet.results, statuses, done))
    invariant max(earned.units, -earned.units)
      <= sheet.results[..at].sum(done => largest_score(done, sheet.results))
    invariant 0 <= possible.units <= all_possible(sheet.results[..at])

    prove sheet.results[..at + 1].sum(done => largest_score(done, sheet.results))
      <= all_earned(sheet.results)
    match statuses[at] {
      :counted => {
        earned += entry.earned()
        possible += entry.possible
      }
      :replaced_by(_) => possible += entry.possible
      :replaces(miss) => earned += sheet.replacement(at, miss).earned
      :dropped | :excused | :unused => {}
    }
  }

  Selection { statuses, earned, possible }
}
