// A slow and obvious version of the package, which tries every selection. It calls none of the
// package's functions.

import counted { Category, Points, Result, Rules, Status }

pub data Outcome { statuses: List<Status>, earned: Points, possible: Points }

// Returns the outcome of each selection that the rules allow.
pub fn permitted_outcomes(results: [Result], rules: Rules) -> List<Outcome> {
  var selections: List<List<Status>> = [[]]
  for entry in results {
    selections = selections.flat_map(start => choices(entry).map(status => start + [status]))
  }

  for at, entry in results {
    if entry.role is :substitute(names) and entry.score is :scored(_) {
      selections = selections.flat_map(statuses => uses_of(at, names, results, statuses))
    }
  }

  selections
    .filter(statuses => rules.categories.all(category => meets_quota(results, statuses, category)))
    .map(statuses => add_up(results, statuses))
}

fn choices(entry: Result) -> List<Status> {
  if entry.score is :excused { return [:excused] }
  match entry.role {
    :regular => [:counted, :dropped]
    :compulsory => [:counted]
    :substitute(_) => [:unused]
  }
}

// The selection as it is, and with the substitute in place of each result that it could replace.
fn uses_of(
  substitute: Size,
  names: [Text],
  results: [Result],
  statuses: List<Status>,
) -> List<List<Status>> {
  var selections: List<List<Status>> = [statuses]
  for at, entry in results {
    if entry.score is :missed and statuses[at] is :counted and names.has(entry.name) {
      var changed = copy statuses
      changed[at] = :replaced_by(substitute)
      changed[substitute] = :replaces(at)
      selections.push(changed)
    }
  }

  selections
}

fn meets_quota(results: [Result], statuses: [Status], category: Category) -> Bool {
  var kept = 0, dropped = 0, could_drop_more = false
  for at, entry in results {
    if entry.category != category.name or statuses[at] is :excused { continue }
    if entry.role is :substitute(_) { continue }
    if statuses[at] is :dropped {
      dropped += 1
    } else {
      kept += 1
      if entry.role is :regular { could_drop_more = true }
    }
  }

  match category.quota {
    :all => dropped == 0
    :best(count) => kept == count or (kept < count and dropped == 0)
    :may_drop(count) => dropped <= count
    :must_drop(count) => (kept > 0 or dropped == 0)
      and (dropped == count or (dropped < count and (kept == 1 or not could_drop_more)))
  }
}

fn add_up(results: [Result], statuses: [Status]) -> Outcome {
  var earned: Points = 0, possible: Points = 0
  for at, entry in results {
    if statuses[at] is not (:counted | :replaces(_)) { continue }
    if entry.score is :scored(points) { earned += points }
    possible += entry.possible
  }

  Outcome { statuses, earned, possible }
}
