// Confirms that a selection is permitted, and that no permitted one is worth more. Each answer
// of the search comes with evidence, and goes through here. The search is proved to pass, but the
// rules hold even of one that isn't, as while it's being tuned.

part audit_proof

import ../counted { Status }
import ./meaning { can_replace, dropped_in, has_fitting_status, is_entered }
import ./quotas { Drops, counts_by_default }
import ./sheet { Sheet }
import ./valuation { Valuation, is_valuation_for, own_value, replacement_value, value_at, value_of }

// A solution to the dual of the matching problem. Each result is given a ceiling that covers all
// that could be done with it, so the ceilings limit what any selection is worth. A selection that
// reaches every ceiling can't be beaten.
pub data Evidence {
  // One for each result. A substitute and the result that it replaces pool theirs.
  ceilings: List<i128>,
  // For each category, how much of a result's ceiling is reached by dropping it.
  drop_values: List<i128>,
}

// What the audit looks for.
pub spec fn is_convincing(
  sheet: Sheet,
  valuation: Valuation,
  statuses: [Status],
  evidence: Evidence,
) -> Bool {
  fits(sheet, valuation, evidence)
    and statuses.size == sheet.results.size
    and (every at in 0..sheet.results.size { may_have_status(sheet, statuses, at) })
    and (every at in 0..sheet.results.size { covers(sheet, valuation, evidence, at) })
    and (every at in 0..sheet.results.size {
      pair_shortfall(sheet, valuation, evidence, statuses, at) == 0
    })
    and every at, category in sheet.categories {
      dropped = dropped_in(sheet.results, statuses, category.name)
      sheet.drops[at].least <= dropped <= sheet.drops[at].most
        and has_least_credit(sheet.drops[at], evidence.drop_values[at], dropped)
    }
}

pub spec fn may_have_status(sheet: Sheet, statuses: [Status], at: Int) -> Bool {
  require 0 <= at < sheet.results.size, statuses.size == sheet.results.size

  has_fitting_status(sheet.results, statuses, at)
    and (statuses[at] is not :dropped or sheet.may_drop(at))
}

// Any two of these ceilings can be added up in an i128.
pub spec fn has_bounded_ceilings(evidence: Evidence) -> Bool {
  every ceiling in evidence.ceilings { -(1 << 126) < ceiling < 1 << 126 }
}

pub fn confirms(
  sheet: Sheet,
  valuation: Valuation,
  statuses: [Status],
  evidence: Evidence,
) -> Bool {
  proved require is_valuation_for(sheet.results, valuation) and has_bounded_ceilings(evidence)
  claim never panics
  claim if is_convincing(sheet, valuation, statuses, evidence) { result }
  claim if result { sheet.permits(statuses) }
  claim every other: List<Status> {
    if result and sheet.permits(other) {
      value_of(sheet.results, valuation, other) <= value_of(sheet.results, valuation, statuses)
    }
  }

  count = sheet.results.size
  if statuses.size != count or evidence.ceilings.size != count { return false }
  if evidence.drop_values.size != sheet.drops.size { return false }

  for at in 0..count {
    invariant every done in 0..at {
      may_have_status(sheet, statuses, done)
        and covers(sheet, valuation, evidence, done)
        and pair_shortfall(sheet, valuation, evidence, statuses, done) == 0
    }

    if not status_fits(sheet, statuses, at) { return false }
    if not ceiling_covers(sheet, valuation, evidence, at) { return false }
    if not ceiling_is_reached(sheet, valuation, statuses, evidence, at) { return false }
  }

  for category, dropped in count_drops(sheet, statuses) {
    if not drops_are_best(sheet.drops[category], evidence.drop_values[category], dropped) {
      return false
    }
  }

  proof {
    meets_ceilings(sheet, valuation, evidence, statuses)
    prove every other: List<Status> {
      if sheet.permits(other) {
        value_of(sheet.results, valuation, other) <= value_of(sheet.results, valuation, statuses)
      }
    } by {
      stays_under_ceilings(sheet, valuation, evidence, other)
      gets_least_credit(sheet, evidence, statuses, other)
    }
  }

  true
}

fn status_fits(sheet: Sheet, statuses: [Status], at: Size) -> Bool {
  proved require at < statuses.size and statuses.size == sheet.results.size
  claim result == may_have_status(sheet, statuses, at)

  entry = sheet.results[at]
  match statuses[at] {
    :counted => counts_by_default(entry)
    :dropped => sheet.is_droppable(at)
    :excused => entry.score is :excused
    :unused => entry.score is not :excused and entry.role is :substitute(_)
    :replaced_by(other) => statuses.get(other) == :replaces(at) and sheet.targets_of[other].has(at)
    :replaces(other) => statuses.get(other) == :replaced_by(at) and sheet.targets_of[at].has(other)
  }
}

fn ceiling_covers(sheet: Sheet, valuation: Valuation, evidence: Evidence, at: Size) -> Bool {
  proved require fits(sheet, valuation, evidence) and at < sheet.results.size
  proved require has_bounded_ceilings(evidence)
  claim result == covers(sheet, valuation, evidence, at)

  entry = sheet.results[at]
  ceiling = evidence.ceilings[at]
  if sheet.is_droppable(at) and ceiling < evidence.drop_values[sheet.category_of[at]] {
    return false
  }

  if counts_by_default(entry) { return ceiling >= valuation.of_result(sheet, at) }

  ceiling >= 0
    and sheet.targets_of[at].all(
      target => ceiling + evidence.ceilings[target] >= valuation.of_replacement(sheet, at, target)
    )
}

fn ceiling_is_reached(
  sheet: Sheet,
  valuation: Valuation,
  statuses: [Status],
  evidence: Evidence,
  at: Size,
) -> Bool {
  proved require fits(sheet, valuation, evidence)
    and statuses.size == sheet.results.size
    and at < sheet.results.size
  proved require has_fitting_status(sheet.results, statuses, at) and has_bounded_ceilings(evidence)
  claim result == (pair_shortfall(sheet, valuation, evidence, statuses, at) == 0)

  ceiling = evidence.ceilings[at]
  match statuses[at] {
    :counted => ceiling == valuation.of_result(sheet, at)
    :dropped => ceiling == evidence.drop_values[sheet.category_of[at]]
    :excused | :unused => ceiling == 0
    :replaced_by(other) =>
      ceiling + evidence.ceilings[other] == valuation.of_replacement(sheet, other, at)
    :replaces(other) =>
      ceiling + evidence.ceilings[other] == valuation.of_replacement(sheet, at, other)
  }
}

// A dropped result really adds 0. So if its category's drop value is below that, each drop is a
// gain and they all have to be used, and if it's above that, no more may be used than have to be.
fn drops_are_best(drops: Drops, drop_value: i128, dropped: Int) -> Bool {
  drops.least <= dropped <= drops.most
    and (drop_value >= 0 or dropped == drops.most)
    and (drop_value <= 0 or dropped == drops.least)
}

fn count_drops(sheet: Sheet, statuses: [Status]) -> List<Int> {
  proved require statuses.size == sheet.results.size
  claim result.size == sheet.categories.size
  claim every at, category in sheet.categories {
    result[at] == dropped_in(sheet.results, statuses, category.name)
  }

  var dropped = List.filled(sheet.drops.size, 0)
  for at, status in statuses {
    invariant every index, category in sheet.categories {
      dropped[index] == dropped_in(sheet.results[..at], statuses, category.name)
    }

    if status is :dropped { dropped[sheet.category_of[at]] += 1 }
  }

  dropped
}
