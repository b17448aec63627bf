// Finds the selection with the best sum or the best ratio, by asking for the most valuable
// selection under suitable values.

import ../counted { Points, Result, Status }
import ./audit
import ./search
import ./sheet { Sheet }

pub data Selection { statuses: List<Status>, earned: Points, possible: Points }

// What a unit of points earned is worth, and what a unit of points possible is.
data Rates { earned: i128, possible: i128 }

const by_earned = Rates { earned: 1, possible: 0 }
const by_possible = Rates { earned: 0, possible: 1 }

pub fn best_sum(sheet: Sheet) -> Selection {
  most_valuable(sheet, values_at(sheet.results, by_earned))
}

// This is Dinkelbach's method. Each round looks for the selection that beats the best ratio so far
// by the widest margin, and a few rounds are enough. Of selections with the same ratio, the one
// with the most points possible has the widest margin, and so wins. A selection with no points
// possible has no ratio, so one is only returned if there's no other kind.
pub fn best_ratio(sheet: Sheet) -> Selection {
  var best = most_valuable(sheet, values_at(sheet.results, by_possible))
  if best.possible == 0 { return best_sum(sheet) }

  while best_rival(sheet, margin_over(best)) is some(rival) { best = rival }
  best
}

// At these rates, a selection is worth more than 0 exactly if its ratio beats that of `best`.
fn margin_over(best: Selection) -> Rates {
  Rates { earned: best.possible.units, possible: -i128(best.earned.units) }
}

// Of the selections that have a ratio and are worth more than 0, returns the one that's worth most.
fn best_rival(sheet: Sheet, rates: Rates) -> Selection? {
  values = values_at(sheet.results, rates)
  top = most_valuable(sheet, values)
  margin = worth(rates, top.earned, top.possible)
  if margin <= 0 { return none }
  if top.possible > 0 { return top }

  // Only extra credit counts in `top`, so each result that would give it a ratio is tried in turn.
  // Adding `margin` to its value gets it picked whenever a selection with it is worth more than 0.
  var rival: Selection? = none, rival_margin: i128 = 0
  for at, entry in sheet.results {
    if entry.possible == 0 { continue }
    var favored = copy values
    favored[at] += margin
    candidate = most_valuable(sheet, favored)
    candidate_margin = worth(rates, candidate.earned, candidate.possible)
    if candidate.possible > 0 and candidate_margin > rival_margin {
      (rival, rival_margin) = (candidate, candidate_margin)
    }
  }

  rival
}

fn worth(rates: Rates, earned: Points, possible: Points) -> i128 {
  rates.earned * earned.units + rates.possible * possible.units
}

fn values_at(results: [Result], rates: Rates) -> List<i128> {
  results.map(entry => worth(rates, entry.earned(), entry.possible))
}

fn most_valuable(sheet: Sheet, values: [i128]) -> Selection {
  (statuses, evidence) = search.most_valuable(sheet, values)
  if not audit.confirms(sheet, values, statuses, evidence) {
    panic("the search finds a permitted selection, and shows that none is better")
  }

  var earned: Points = 0, possible: Points = 0
  for at, entry in sheet.results {
    if statuses[at].counts() {
      earned += entry.earned()
      possible += entry.possible
    }
  }

  Selection { statuses, earned, possible }
}
