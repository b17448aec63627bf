// Finds the selection with the best sum or the best ratio, by asking for the most valuable
// selection under suitable values.

part best_proof

import ../counted { Points, Result, Status, max_points }
import ./audit
import ./matching { is_bounded }
import ./meaning {
  earned_by, is_in_total, is_permitted, is_unbeaten_ratio, is_unbeaten_sum, is_weightiest,
  possible_by, score_of, value_of,
}
import ./search
import ./sheet { Sheet }
import ./validity { all_earned, all_possible }

pub data Selection { statuses: List<Status>, earned: Points, possible: Points }

// What a unit of points earned is worth, and what a unit of points possible is.
data Rates { earned: i128, possible: i128 }

const by_earned = Rates { earned: 1, possible: 0 }
const by_possible = Rates { earned: 0, possible: 1 }

pub fn best_sum(sheet: Sheet) -> Selection {
  claim is_sound(sheet, result)
  claim is_unbeaten_sum(sheet.results, sheet.categories, result.earned)

  best_at(sheet, by_earned)
}

// This is Dinkelbach's method. Each round looks for the selection that beats the best ratio so far
// by the widest margin, and a few rounds are enough. Of selections with the same ratio, the one
// with the most points possible has the widest margin, and so wins. A selection with no points
// possible has no ratio, so one is only returned if there's no other kind.
pub fn best_ratio(sheet: Sheet) -> Selection {
  claim is_sound(sheet, result)
  claim is_unbeaten_ratio(sheet.results, sheet.categories, result.earned, result.possible)
  claim if result.possible > 0 {
    is_weightiest(sheet.results, sheet.categories, result.earned, result.possible)
  } else {
    is_unbeaten_sum(sheet.results, sheet.categories, result.earned)
  }

  var best = best_at(sheet, by_possible)
  if best.possible == 0 { return best_sum(sheet) }

  while best_rival(sheet, margin_over(best)) is some(rival) {
    // Each round raises the ratio.
    invariant is_sound(sheet, best) and best.possible > 0

    // It keeps to the heaviest selection that reaches that ratio.
    invariant is_weightiest(sheet.results, sheet.categories, best.earned, best.possible)
    decreases room_above(best.earned.units, best.possible.units)

    proof higher_leaves_less_room(best, rival)
    prove every other: List<Status> {
      if is_allowed(sheet, other) and possible_by(sheet.results, other) > rival.possible.units {
        earned_by(sheet.results, other) * rival.possible.units
          < rival.earned.units * possible_by(sheet.results, other)
      }
    } by {
      heavier_is_lower(
        best,
        rival,
        earned_by(sheet.results, other),
        possible_by(sheet.results, other),
      )
    }

    best = rival
  }

  best
}

// At these rates, a selection is worth more than 0 exactly if its ratio beats that of `best`.
fn margin_over(best: Selection) -> Rates {
  Rates { earned: best.possible.units, possible: -i128(best.earned.units) }
}

// Of the selections that have a ratio and are worth more than 0, returns the one that's worth most.
fn best_rival(sheet: Sheet, rates: Rates) -> Selection? {
  proved require are_modest(rates)
  claim if result is some(rival) {
    is_sound(sheet, rival)
      and rival.possible > 0
      and exact_worth(sheet.results, rates, rival.statuses) > 0
  }

  claim every other: List<Status> {
    if is_allowed(sheet, other) and possible_by(sheet.results, other) > 0 {
      exact_worth(sheet.results, rates, other)
        <= if result is some(rival) { exact_worth(sheet.results, rates, rival.statuses) } else { 0 }
    }
  }

  top = best_at(sheet, rates)
  margin = worth(rates, top.earned, top.possible)
  if margin <= 0 { return none }
  if top.possible > 0 { return top }

  // Only extra credit counts in `top`, so a result that gives it a ratio has to be brought in. The
  // first that's tried is the best, but the proof only relies on the loop to rule out the others.
  values = values_at(sheet.results, rates)
  prove every other: List<Status> {
    if is_allowed(sheet, other) {
      value_of(values, other) == exact_worth(sheet.results, rates, other)
    }
  } by {
    value_is_worth(sheet.results, rates, values, other)
  }

  var rival: Selection? = none, rival_margin: i128 = 0
  var is_untried = sheet.results.map(entry => entry.possible > 0)
  while cheapest_to_count(sheet, rates, is_untried, margin, rival_margin) is some(at) {
    invariant if rival is some(found) {
      is_sound(sheet, found)
        and found.possible > 0
        and exact_worth(sheet.results, rates, found.statuses) == rival_margin
        and rival_margin > 0
    } else {
      rival_margin == 0
    }

    invariant is_untried.size == values.size and every done in 0..values.size {
      if sheet.results[done].possible > 0 and not is_untried[done] {
        gains_at_most(sheet, values, done, rival_margin)
      }
    }

    decreases is_untried.count(untried => untried)

    is_untried[at] = false
    candidate = favoring(sheet, values, at, margin)
    candidate_margin = worth(rates, candidate.earned, candidate.possible)
    proof when_points_are_possible(sheet.results, candidate.statuses)
    if candidate.possible > 0 and candidate_margin > rival_margin {
      (rival, rival_margin) = (candidate, candidate_margin)
    }
  }

  rival
}

// Finds the untried result that costs least to bring into a selection that's worth `most`, or none
// if no selection with one is worth more than `to_beat`. Of two that are alike, it's the earlier.
//
// Each pass lets in those that cost no more than an allowance. One of them costs no more than their
// average, so that's the next allowance. Like the ratio, it takes only a few passes to settle.
fn cheapest_to_count(
  sheet: Sheet,
  rates: Rates,
  is_untried: [Bool],
  most: i128,
  to_beat: i128,
) -> Size? {
  proved require are_modest(rates) and is_untried.size == sheet.results.size
  proved require is_modest_worth(most) and to_beat >= 0
  proved require every other: List<Status> {
    if is_allowed(sheet, other) { exact_worth(sheet.results, rates, other) <= most }
  }

  claim if result is some(at) { at < is_untried.size and is_untried[at] }
  claim every other: List<Status> {
    if result is none and is_allowed(sheet, other) and counts_any(is_untried, other) {
      exact_worth(sheet.results, rates, other) <= to_beat
    }
  }

  var cheapest: Size? = none, allowance = most - to_beat - 1
  while allowance >= 0 {
    invariant allowance < most
      and if cheapest is some(at) {
        at < is_untried.size and is_untried[at]
      } else {
        allowance == most - to_beat - 1
      }

    decreases allowance + 1

    selection = allowing(sheet, rates, is_untried, allowance)
    is_let_in =
      List.filled_by(is_untried.size, at => is_untried[at] and selection.statuses[at].counts())
    cheapest = is_let_in.find(true) else break
    cost = most - worth(rates, selection.earned, selection.possible)
    allowance = min(cost / is_let_in.count(is_in => is_in), allowance - 1)
  }

  cheapest
}

// The most valuable selection, if each untried result is worth `allowance` and a half more. Without
// the half, a tie would decide whether one that costs just the allowance counts.
fn allowing(sheet: Sheet, rates: Rates, is_untried: [Bool], allowance: i128) -> Selection {
  proved require are_modest(rates) and is_untried.size == sheet.results.size
  proved require is_modest_worth(allowance) and allowance >= 0
  claim is_sound(sheet, result)

  // If none of them counts even so, each costs more than the allowance.
  claim every other: List<Status> {
    if is_allowed(sheet, other)
        and counts_any(is_untried, other)
        and not counts_any(is_untried, result.statuses) {
      exact_worth(sheet.results, rates, other) + allowance
        < exact_worth(sheet.results, rates, result.statuses)
    }
  }

  values = values_at(sheet.results, rates)
  bonus = 2 * allowance + 1
  doubled =
    List.filled_by(values.size, at => 2 * values[at] + (if is_untried[at] { bonus } else { 0 }))
  prove every other: List<Status> {
    if is_allowed(sheet, other) {
      if counts_any(is_untried, other) {
        value_of(doubled, other) >= 2 * exact_worth(sheet.results, rates, other) + bonus
      } else {
        value_of(doubled, other) == 2 * exact_worth(sheet.results, rates, other)
      }
    }
  } by {
    value_is_worth(sheet.results, rates, values, other)
    bonus_adds(values, doubled, is_untried, bonus, other)
  }

  most_valuable(sheet, doubled)
}

// Adds `most`, which no selection is worth more than, to one result's value. That gets it picked
// whenever a selection with it is worth more than 0.
fn favoring(sheet: Sheet, values: [i128], at: Size, most: i128) -> Selection {
  proved require values.size == sheet.results.size and at < values.size
  proved require is_modest_worth(most) and every value in values { is_modest_worth(value) }
  proved require every other: List<Status> {
    if is_allowed(sheet, other) { value_of(values, other) <= most }
  }

  claim is_sound(sheet, result)
  claim gains_at_most(
    sheet,
    values,
    at,
    if is_in_total(result.statuses[at]) { value_of(values, result.statuses) } else { 0 },
  )

  var favored = copy values
  favored[at] += most
  selection = most_valuable(sheet, favored)
  prove every other: List<Status> {
    if is_allowed(sheet, other) {
      value_of(favored, other)
        == value_of(values, other) + (if is_in_total(other[at]) { most } else { 0 })
    }
  } by {
    favor_adds(values, favored, at, other)
  }

  selection
}

fn best_at(sheet: Sheet, rates: Rates) -> Selection {
  proved require are_modest(rates)
  claim is_sound(sheet, result)
  claim every other: List<Status> {
    if is_allowed(sheet, other) {
      exact_worth(sheet.results, rates, other) <= exact_worth(sheet.results, rates, result.statuses)
    }
  }

  values = values_at(sheet.results, rates)
  prove every other: List<Status> {
    if is_allowed(sheet, other) {
      value_of(values, other) == exact_worth(sheet.results, rates, other)
    }
  } by {
    value_is_worth(sheet.results, rates, values, other)
  }

  most_valuable(sheet, values)
}

fn worth(rates: Rates, earned: Points, possible: Points) -> i128 {
  proved require are_modest(rates) and is_modest(earned.units) and is_modest(possible.units)
  claim is_modest_worth(result)

  rates.earned * earned.units + rates.possible * possible.units
}

fn values_at(results: [Result], rates: Rates) -> List<i128> {
  proved require are_modest(rates) and have_modest_points(results)
  claim are_values_at(results, rates, result) and every value in result { is_modest_worth(value) }

  results.map(entry => worth(rates, entry.earned(), entry.possible))
}

fn most_valuable(sheet: Sheet, values: [i128]) -> Selection {
  proved require values.size == sheet.results.size and every value in values { is_bounded(value) }
  claim never panics
  claim is_sound(sheet, result)
  claim every other: List<Status> {
    if is_allowed(sheet, other) { value_of(values, other) <= value_of(values, result.statuses) }
  }

  (statuses, evidence) = search.most_valuable(sheet, values)
  if not audit.confirms(sheet, values, statuses, evidence) {
    panic("the search finds a permitted selection, and shows that none is better")
  }

  var earned: Points = 0, possible: Points = 0
  for at, entry in sheet.results {
    invariant earned.units == earned_by(sheet.results[..at], statuses)
    invariant possible.units == possible_by(sheet.results[..at], statuses) and possible >= 0
    invariant -all_earned(sheet.results[..at]) <= earned.units <= all_earned(sheet.results[..at])
    invariant possible.units <= all_possible(sheet.results[..at])

    prove all_earned(sheet.results[..at + 1]) <= all_earned(sheet.results)
    prove all_possible(sheet.results[..at + 1]) <= all_possible(sheet.results)
    if statuses[at].counts() {
      earned += entry.earned()
      possible += entry.possible
    }
  }

  Selection { statuses, earned, possible }
}
