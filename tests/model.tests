// A slow and obvious version of the package, which tries every selection. It calls none of the
// package's functions.

import counted { Category, Points, Result, Rules, Status }

pub data Outcome { statuses: List<Status>, earned: Points, possible: Points }

// Returns the outcome of each selection that the rules allow.
pub fn permitted_outcomes(results: [Result], rules: Rules) -> List<Outcome> {
  var selections: List<List<Status>> = [[]]
  for entry in results {
    selections = selections.flat_map(start => choices(entry).map(status => start + [status]))
  }

  for at, entry in results {
    if entry.role is :substitute(names) and entry.score is :scored(_) {
      selections = selections.flat_map(statuses => uses_of(at, names, results, statuses))
    }
  }

  selections
    .filter(statuses => rules.categories.all(category => meets_quota(results, statuses, category)))
    .map(statuses => add_up(results, statuses))
}

fn choices(entry: Result) -> List<Status> {
  if entry.score is :excused { return [:excused] }
  match entry.role {
    :regular => [:counted, :dropped]
    :compulsory => [:counted]
    :substitute(_) => [:unused]
  }
}

// The selection as it is, and with the substitute in place of each result that it could replace.
fn uses_of(
  substitute: Size,
  names: [Text],
  results: [Result],
  statuses: List<Status>,
) -> List<List<Status>> {
  var selections: List<List<Status>> = [statuses]
  for at, entry in results {
    if entry.score is not :missed or statuses[at] is not :counted { continue }
    if names.has(entry.name) and scaled_units(results[substitute], entry) > 0 {
      var changed = copy statuses
      changed[at] = :replaced_by(substitute)
      changed[substitute] = :replaces(at)
      selections.push(changed)
    }
  }

  selections
}

fn own_units(entry: Result) -> i128 {
  if entry.score is :scored(points) { points.units } else { 0 }
}

fn scaled_units(substitute: Result, miss: Result) -> i128 {
  if substitute.possible == 0 { return own_units(substitute) }
  product = own_units(substitute) * miss.possible.units
  toward_zero = product / substitute.possible.units
  if toward_zero * substitute.possible.units < product { toward_zero + 1 } else { toward_zero }
}

pub fn has_too_many_points(results: [Result]) -> Bool {
  var earned: i128 = 0, possible: i128 = 0
  for entry in results {
    var largest = own_units(entry).abs()
    for miss in results {
      if entry.role is :substitute(names) and miss.score is :missed and names.has(miss.name) {
        largest = max(largest, scaled_units(entry, miss).abs())
      }
    }

    earned += largest
    possible += entry.possible.units
  }

  max(earned, possible) > Points(100_000_000_000_000).units
}

fn meets_quota(results: [Result], statuses: [Status], category: Category) -> Bool {
  var kept = 0, dropped = 0, could_drop_more = false
  for at, entry in results {
    if entry.category != category.name or statuses[at] is :excused { continue }
    if entry.role is :substitute(_) { continue }
    if statuses[at] is :dropped {
      dropped += 1
    } else {
      kept += 1
      if entry.role is :regular { could_drop_more = true }
    }
  }

  match category.quota {
    :all => dropped == 0
    :best(count) => kept == count or (kept < count and dropped == 0)
    :may_drop(count) => dropped <= count
    :must_drop(count) => (kept > 0 or dropped == 0)
      and (dropped == count or (dropped < count and (kept == 1 or not could_drop_more)))
  }
}

fn add_up(results: [Result], statuses: [Status]) -> Outcome {
  var earned: Points = 0, possible: Points = 0
  for at, entry in results {
    if statuses[at] is not (:counted | :replaced_by(_)) { continue }
    if entry.score is :scored(points) { earned += points }
    if statuses[at] is :replaced_by(substitute) {
      earned += Points.units(Int(scaled_units(results[substitute], entry)))
    }

    possible += entry.possible
  }

  Outcome { statuses, earned, possible }
}
