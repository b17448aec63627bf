// Given a valuation, finds the permitted selection whose values have the greatest sum. This puts
// the question to auction.stet, and turns its answer into statuses and evidence.

part search_proof

import ../counted { Result, Status }
import ./auction { Auction, can_auction, can_bid, covers_values, discount_of, is_settled }
import ./audit { Evidence, has_bounded_ceilings, is_convincing }
import ./matching { Fate, Remover, has_ranked_targets, held_by, is_bounded }
import ./meaning { can_replace, dropped_in, has_fitting_status, is_entered, optional_in }
import ./quotas { counts_by_default }
import ./sheet { Sheet }
import ./valuation { Valuation, is_valuation_for, own_value, replacement_value }

pub fn most_valuable(sheet: Sheet, valuation: Valuation) -> (List<Status>, Evidence) {
  proved require is_valuation_for(sheet.results, valuation)
  claim is_convincing(sheet, valuation, result.0, result.1) and has_bounded_ceilings(result.1)

  values = List.filled_by(sheet.results.size, at => valuation.of_result(sheet, at))
  (substitutes, even) = useful_substitutes(sheet)
  removers = removers_for(sheet, valuation, values, substitutes)
  proof removers_can_auction(sheet, valuation, values, substitutes, removers, even)
  outcome = auction.solve(values, removers, Size(sheet.drops.size + even))
  statuses = statuses_of(sheet, substitutes, outcome.fates)
  evidence = evidence_of(sheet, valuation, statuses, outcome)
  proof best_is_convincing(
    sheet, valuation, values, substitutes, removers, outcome, statuses, evidence,
  )
  (statuses, evidence)
}

// The positions of the substitutes that can replace something, and how many of them are even, which
// is to say that their targets all have the same points possible. Those come first.
fn useful_substitutes(sheet: Sheet) -> (List<Size>, Size) {
  claim are_useful_substitutes(sheet, result.0, sheet.results.size)
  claim start_with_even(sheet, result.0, result.1)

  var even = List<Size>(), uneven = List<Size>()
  for at, targets in sheet.targets_of {
    if targets.is_empty() { continue }
    if sheet.even_replacements[at] is not none { even.push(at) } else { uneven.push(at) }
  }

  count = even.size
  (even + uneven, count)
}

// The categories' drops come first, in order, and then the substitutes.
fn removers_for(
  sheet: Sheet,
  valuation: Valuation,
  values: [i128],
  substitutes: [Size],
) -> List<Remover> {
  proved require are_values_for(sheet, values) and is_valuation_for(sheet.results, valuation)
  proved require are_useful_substitutes(sheet, substitutes, values.size)
  claim are_removers_for(sheet, valuation, values, substitutes, result)

  drop_removers(sheet, values) + substitutes.map(at => substitute_remover(sheet, valuation, at))
}

fn drop_removers(sheet: Sheet, values: [i128]) -> List<Remover> {
  proved require are_values_for(sheet, values)
  claim result.size == sheet.drops.size
  claim every at in 0..result.size { is_drop_remover(sheet, values, at, result[at]) }

  var members = List.filled(sheet.drops.size, List<Size>())
  for at in 0..sheet.results.size {
    invariant every category in 0..members.size {
      are_members_of(sheet, category, members[category], at)
    }

    if sheet.is_droppable(at) { members[sheet.category_of[at]].push(at) }
  }

  var is_alone = List.filled(sheet.drops.size, true)
  for at, targets in sheet.targets_of {
    invariant every done in 0..at {
      every target in sheet.targets_of[done] { not is_alone[sheet.category_of[target]] }
    }

    for target in targets { is_alone[sheet.category_of[target]] = false }
  }

  List.filled_by(sheet.drops.size, at => Remover {
    value: 0,
    least: sheet.drops[at].least,
    most: sheet.drops[at].most,
    targets: worst_first(members[at], values),
    is_alone: is_alone[at],
  })
}

fn substitute_remover(sheet: Sheet, valuation: Valuation, at: Size) -> Remover {
  proved require is_valuation_for(sheet.results, valuation)
  proved require at < sheet.results.size and sheet.targets_of[at].size > 0
  claim is_substitute_remover(sheet, valuation, at, result)

  targets = sheet.targets_of[at]
  if sheet.even_replacements[at] is not none {
    value = valuation.of_replacement(sheet, at, targets[0])
    return Remover { value, least: 0, most: 1, targets, is_alone: false }
  }

  values = targets.map(target => valuation.of_replacement(sheet, at, target))
  value = values.max() else panic("a useful substitute has a target")
  discounts = values.map(other => value - other)
  Remover { value, least: 0, most: 1, targets, is_alone: false, discounts }
}

// Of two results that are worth the same, the later one goes first.
fn worst_first(targets: [Size], values: [i128]) -> List<Size> {
  proved require every target in targets { target < values.size }
  claim result.size == targets.size and every at: Size { result.has(at) == targets.has(at) }
  claim if are_all_different(targets) { are_all_different(result) }
  claim every later in 0..result.size {
    every at in 0..later { values[result[at]] <= values[result[later]] }
  }

  targets.sorted_by(target => (values[target], -Int(target)))
}

fn statuses_of(sheet: Sheet, substitutes: [Size], fates: [Fate]) -> List<Status> {
  proved require are_lawful(sheet, substitutes, fates)
  claim show_fates(sheet, substitutes, fates, result, fates.size)

  var statuses = sheet.results.map(entry => {
    if counts_by_default(entry) { return Status.counted }
    if entry.score is :excused { Status.excused } else { Status.unused }
  })

  for at, fate in fates {
    invariant show_fates(sheet, substitutes, fates, statuses, at)

    :removed_by(remover) = fate else continue
    if remover < sheet.drops.size {
      statuses[at] = :dropped
    } else {
      substitute = substitutes[remover - sheet.drops.size]
      statuses[at] = :replaced_by(substitute)
      statuses[substitute] = :replaces(at)
    }
  }

  statuses
}

fn evidence_of(
  sheet: Sheet,
  valuation: Valuation,
  statuses: [Status],
  outcome: Auction,
) -> Evidence {
  proved require is_valuation_for(sheet.results, valuation) and statuses.size == sheet.results.size
  proved require outcome.prices.size == statuses.size and outcome.offers.size >= sheet.drops.size
  proved require every at in 0..statuses.size { has_fitting_status(sheet.results, statuses, at) }
  proved require every price in outcome.prices { is_bounded(price) }
  claim is_evidence_of(sheet, valuation, statuses, outcome, result) and has_bounded_ceilings(result)

  ceilings = List.filled_by(statuses.size, at => match statuses[at] {
    :counted | :dropped | :replaced_by(_) => outcome.prices[at]
    :replaces(miss) => valuation.of_replacement(sheet, at, miss) - outcome.prices[miss]
    :excused | :unused => i128(0)
  })

  Evidence { ceilings, drop_values: outcome.offers[..sheet.drops.size] }
}
