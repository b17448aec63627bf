// Given a value for each result, finds the permitted selection whose values have the greatest sum.
// This puts the question to matching.stet, and turns its answer into statuses and evidence.

part search_proof

import ../counted { Result, Status }
import ./audit { Evidence, has_bounded_ceilings, is_convincing }
import ./matching {
  Fate, Remover, Solution, are_in_range, has_ranked_targets, held_by, is_best, is_bounded,
  is_solvable, price_of,
}
import ./meaning {
  can_replace, dropped_in, has_fitting_status, is_entered, is_optional, optional_in,
}
import ./sheet { Sheet, has_target, is_droppable, takes_a_place }

pub fn most_valuable(sheet: Sheet, values: [i128]) -> (List<Status>, Evidence) {
  proved require are_values_for(sheet, values)
  claim is_convincing(sheet, values, result.0, result.1) and has_bounded_ceilings(result.1)

  substitutes = useful_substitutes(sheet)
  removers = removers_for(sheet, values, substitutes)
  proof removers_are_solvable(sheet, values, substitutes, removers)
  solution = matching.solve(values, removers)
  statuses = statuses_of(sheet, substitutes, solution.fates)
  evidence = evidence_of(sheet, values, statuses, solution)
  proof best_is_convincing(sheet, values, substitutes, removers, solution, statuses, evidence)
  (statuses, evidence)
}

// The positions of the substitutes that can replace something.
fn useful_substitutes(sheet: Sheet) -> List<Size> {
  claim are_useful_substitutes(sheet, result, sheet.results.size)

  var substitutes = List<Size>()
  for at, targets in sheet.targets_of {
    if not targets.is_empty() { substitutes.push(at) }
  }

  substitutes
}

// The categories' drops come first, in order, and then the substitutes.
fn removers_for(sheet: Sheet, values: [i128], substitutes: [Size]) -> List<Remover> {
  proved require are_values_for(sheet, values)
    and are_useful_substitutes(sheet, substitutes, values.size)
  claim are_removers_for(sheet, values, substitutes, result)

  drop_removers(sheet, values) + substitutes.map(at => substitute_remover(sheet, values, at))
}

fn drop_removers(sheet: Sheet, values: [i128]) -> List<Remover> {
  proved require are_values_for(sheet, values)
  claim result.size == sheet.drops.size
  claim every at in 0..result.size { is_drop_remover(sheet, values, at, result[at]) }

  var members = List.filled(sheet.drops.size, List<Size>())
  for at, entry in sheet.results {
    invariant every category in 0..members.size {
      are_members_of(sheet, category, members[category], at)
    }

    if is_droppable(entry) { members[sheet.category_of[at]].push(at) }
  }

  var is_alone = List.filled(sheet.drops.size, true)
  for at, targets in sheet.targets_of {
    invariant every done in 0..at {
      every target in sheet.targets_of[done] { not is_alone[sheet.category_of[target.at]] }
    }

    for target in targets { is_alone[sheet.category_of[target.at]] = false }
  }

  List.filled_by(sheet.drops.size, at => Remover {
    value: 0,
    least: sheet.drops[at].least,
    most: sheet.drops[at].most,
    targets: worst_first(members[at], values),
    is_alone: is_alone[at],
  })
}

fn substitute_remover(sheet: Sheet, values: [i128], at: Size) -> Remover {
  proved require are_values_for(sheet, values) and at < values.size
  claim is_substitute_remover(sheet, values, at, result)

  targets = worst_first(sheet.targets_of[at].map(target => target.at), values)
  Remover { value: values[at], least: 0, most: 1, targets, is_alone: false }
}

// Of two results that are worth the same, the later one goes first.
fn worst_first(targets: [Size], values: [i128]) -> List<Size> {
  proved require every target in targets { target < values.size }
  claim result.size == targets.size and every at: Size { result.has(at) == targets.has(at) }
  claim if are_all_different(targets) { are_all_different(result) }
  claim every later in 0..result.size {
    every at in 0..later { values[result[at]] <= values[result[later]] }
  }

  targets.sorted_by(target => (values[target], -Int(target)))
}

fn statuses_of(sheet: Sheet, substitutes: [Size], fates: [Fate]) -> List<Status> {
  proved require are_lawful(sheet, substitutes, fates)
  claim show_fates(sheet, substitutes, fates, result, fates.size)

  var statuses = sheet.results.map(entry => {
    if takes_a_place(entry) { return Status.counted }
    if entry.score is :excused { Status.excused } else { Status.unused }
  })

  for at, fate in fates {
    invariant show_fates(sheet, substitutes, fates, statuses, at)

    :removed_by(remover) = fate else continue
    if remover < sheet.drops.size {
      statuses[at] = :dropped
    } else {
      substitute = substitutes[remover - sheet.drops.size]
      statuses[at] = :replaced_by(substitute)
      statuses[substitute] = :replaces(at)
    }
  }

  statuses
}

fn evidence_of(sheet: Sheet, values: [i128], statuses: [Status], solution: Solution) -> Evidence {
  proved require are_values_for(sheet, values) and statuses.size == values.size
  proved require solution.fates.size == values.size and solution.offers.size >= sheet.drops.size
  proved require every at in 0..values.size { has_fitting_status(sheet.results, statuses, at) }
  proved require every fate in solution.fates {
    if fate is :removed_by(holder) { holder < solution.offers.size }
  }

  proved require every offer in solution.offers { is_bounded(offer) }
  claim is_evidence_of(sheet, values, statuses, solution, result) and has_bounded_ceilings(result)

  ceilings = List.filled_by(values.size, at => match statuses[at] {
    :counted | :dropped | :replaced_by(_) => price(values, solution, at)
    :replaces(other) => values[at] - price(values, solution, other)
    :excused | :unused => i128(0)
  })

  Evidence { ceilings, drop_values: solution.offers[..sheet.drops.size] }
}

// What it takes to get a result's place.
fn price(values: [i128], solution: Solution, at: Int) -> i128 {
  if solution.fates[at] is :removed_by(remover) { solution.offers[remover] } else { values[at] }
}
