// A slow and obvious version of the package, which tries every selection. It calls none of the
// package's functions.

import big { Integer }
import counted { Category, Goal, Points, Result, Rules, Status, Subtotal }

pub data Outcome { statuses: List<Status>, earned: Points, possible: Points }

// Returns the outcome of each selection that the rules allow.
pub fn permitted_outcomes(results: [Result], rules: Rules) -> List<Outcome> {
  var selections: List<List<Status>> = [[]]
  for entry in results {
    selections = selections.flat_map(start => choices(entry).map(status => start + [status]))
  }

  for at, entry in results {
    if entry.role is :substitute(names) and entry.score is :scored(_) {
      selections = selections.flat_map(statuses => uses_of(at, names, results, statuses))
    }
  }

  selections
    .filter(
      statuses => rules.categories.all(
        category => meets_quota(results, statuses, category, rules.goal)
      )
    )
    .map(statuses => add_up(results, statuses, _ => true))
}

fn choices(entry: Result) -> List<Status> {
  if entry.score is :excused { return [:excused] }
  match entry.role {
    :regular => [:counted, :dropped]
    :compulsory => [:counted]
    :substitute(_) => [:unused]
  }
}

// The selection as it is, and with the substitute in place of each result that it could replace.
fn uses_of(
  substitute: Size,
  names: [Text],
  results: [Result],
  statuses: List<Status>,
) -> List<List<Status>> {
  var selections: List<List<Status>> = [statuses]
  for at, entry in results {
    if entry.score is not :missed or statuses[at] is not :counted { continue }
    if names.has(entry.name) and scaled_units(results[substitute], entry) > 0 {
      var changed = copy statuses
      changed[at] = :replaced_by(substitute)
      changed[substitute] = :replaces(at)
      selections.push(changed)
    }
  }

  selections
}

fn own_units(entry: Result) -> i128 {
  if entry.score is :scored(points) { points.units } else { 0 }
}

fn scaled_units(substitute: Result, miss: Result) -> i128 {
  if substitute.possible == 0 { return own_units(substitute) }
  product = own_units(substitute) * miss.possible.units
  toward_zero = product / substitute.possible.units
  if toward_zero * substitute.possible.units < product { toward_zero + 1 } else { toward_zero }
}

pub fn has_too_many_points(results: [Result]) -> Bool {
  var earned: i128 = 0, possible: i128 = 0
  for entry in results {
    var largest = own_units(entry).abs()
    for miss in results {
      if entry.role is :substitute(names) and miss.score is :missed and names.has(miss.name) {
        largest = max(largest, scaled_units(entry, miss).abs())
      }
    }

    earned += largest
    possible += entry.possible.units
  }

  max(earned, possible) > Points(100_000_000_000_000).units
}

fn belongs_to(entry: Result, category: Category) -> Bool {
  entry.category == category.name
    and entry.score is not :excused
    and entry.role is not :substitute(_)
}

fn meets_quota(results: [Result], statuses: [Status], category: Category, goal: Goal) -> Bool {
  is_about_all = goal is :sum
    or category.share == :on_top
    or category.quota == :best(0)
    or results.all(entry => not belongs_to(entry, category) or entry.possible == 0)

  var kept = 0, dropped = 0, could_drop_more = false, has_penalty = false
  for at, entry in results {
    if not belongs_to(entry, category) { continue }
    if entry.possible == 0 and not is_about_all {
      if statuses[at] is :dropped { return false }
      if own_units(entry) < 0 { has_penalty = true }
    } else if statuses[at] is :dropped {
      dropped += 1
    } else {
      kept += 1
      if entry.role is :regular { could_drop_more = true }
    }
  }

  if has_penalty and goal is :weighted and kept == 0 { return false }
  match category.quota {
    :all => dropped == 0
    :best(count) => kept == count or (kept < count and dropped == 0)
    :may_drop(count) => dropped <= count
    :must_drop(count) => (kept > 0 or dropped == 0)
      and (dropped == count or (dropped < count and (kept == 1 or not could_drop_more)))
  }
}

fn add_up(results: [Result], statuses: [Status], is_wanted: fn(Result) -> Bool) -> Outcome {
  var earned: Points = 0, possible: Points = 0
  for at, entry in results {
    if statuses[at] is not (:counted | :replaced_by(_)) or not is_wanted(entry) { continue }
    if entry.score is :scored(points) { earned += points }
    if statuses[at] is :replaced_by(substitute) {
      earned += Points.units(Int(scaled_units(results[substitute], entry)))
    }

    possible += entry.possible
  }

  Outcome { statuses, earned, possible }
}

pub fn breakdown(results: [Result], rules: Rules, statuses: [Status]) -> List<Subtotal> {
  rules.categories.map(category => {
    Outcome { earned, possible, .. } =
      add_up(results, statuses, entry => entry.category == category.name)
    Subtotal { earned, possible, is_left_out: possible == 0 and category.share != :on_top }
  })
}

// A percentage in units of 0.0001, as a fraction.
pub data Weighted { above: Integer, below: Integer, weight_left_out: i128 }

pub fn weighted_total(rules: Rules, subtotals: [Subtotal]) -> Weighted? {
  var common = Integer.from_int(1)
  for subtotal in subtotals {
    if subtotal.possible > 0 { common = common.mul_int(subtotal.possible.units) }
  }

  zero = Integer.from_int(0)
  var shares = copy zero, weights = copy zero, on_top = 0, weight_left_out: i128 = 0
  for at, subtotal in subtotals {
    some(:weight(weight)) = rules.categories[at].share else {
      on_top += subtotal.earned.units
      continue
    }

    if common.div_rem_floor(Integer.from_int(subtotal.possible.units)) is some(division) {
      shares = shares.add(division.quotient.mul_int(subtotal.earned.units).mul_int(weight.units))
      weights = weights.add_int(weight.units)
    } else {
      weight_left_out += weight.units
    }
  }

  if weights.is_zero() { return none }
  below = common.mul(weights)
  Weighted { above: shares.mul_int(1_000_000).add(below.mul_int(on_top)), below, weight_left_out }
}

// The percentage that's given for an exact one of `above` over `below`, if it fits in Points.
pub fn given_percent(above: Integer, below: Integer, rules: Rules) -> Points? {
  // These are in order of preference.
  var candidates = List<Integer>()
  if rules.places is some(places) {
    step = 10.pow(4 - places)
    lower = quotient(above, below.mul_int(step)).mul_int(step)
    candidates = [lower.add_int(step), lower]
    distances = candidates.map(units => units.mul(below).sub(above).abs())
    if distances[1].compare(distances[0]) < 0 { candidates.reverse() }
  }

  candidates.push(quotient(above, below))
  given = candidates.first_where(units => rules.bands.all(band => {
    line = Integer.from_int(band.from.units)
    (units.compare(line) >= 0) == (above.compare(line.mul(below)) >= 0)
  })) else panic("rounding down to four places crosses no line")

  Points.units(try given.to_int())
}

fn quotient(above: Integer, below: Integer) -> Integer {
  above.div_rem_floor(below)?.quotient else panic("a total's denominator isn't zero")
}

pub fn has_too_many_combinations(results: [Result]) -> Bool {
  var combinations = Integer.from_int(1)
  for entry in results {
    :substitute(names) = entry.role else continue
    replaceable = results.filter(
      miss => names.has(miss.name) and miss.score is :missed and scaled_units(entry, miss) > 0
    )
    combinations = combinations.mul_int(max(Set.of(replaceable.map(miss => miss.category)).size, 1))
  }

  combinations.compare(Integer.from_int(1024)) > 0
}
