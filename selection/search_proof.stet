// Ties the auction's removers to the sheet.

part of search

spec fn are_values_for(sheet: Sheet, values: [i128]) -> Bool {
  values.size == sheet.results.size and every value in values { is_bounded(value) }
}

spec fn are_all_different(positions: [Size]) -> Bool {
  every later in 0..positions.size {
    every at in 0..later { positions[at] != positions[later] }
  }
}

// These are the useful substitutes among the first `count` results.
spec fn are_useful_substitutes(sheet: Sheet, substitutes: [Size], count: Int) -> Bool {
  require 0 <= count <= sheet.results.size

  are_all_different(substitutes) and every at: Size {
    substitutes.has(at) == (at < count and sheet.targets_of[at].size > 0)
  }
}

spec fn start_with_even(sheet: Sheet, substitutes: [Size], even: Int) -> Bool {
  0 <= even <= substitutes.size and every index in 0..even {
    substitutes[index] < sheet.results.size
      and sheet.even_replacements[substitutes[index]] is not none
  }
}

spec fn can_drop(sheet: Sheet, category: Int, at: Size) -> Bool {
  at < sheet.results.size and sheet.may_drop(at) and sheet.category_of[at] == category
}

// These are the results that a category can drop, among the first `count`.
spec fn are_members_of(sheet: Sheet, category: Int, members: [Size], count: Int) -> Bool {
  require 0 <= count <= sheet.results.size, 0 <= category < sheet.categories.size

  are_all_different(members)
    and members.size == optional_in(
      sheet.results[..count],
      sheet.categories[category].name,
      sheet.drops[category].is_sparing,
    )
    and every at: Size {
      members.has(at) == (at < count and can_drop(sheet, category, at))
    }
}

spec fn is_drop_remover(sheet: Sheet, values: [i128], category: Int, remover: Remover) -> Bool {
  require are_values_for(sheet, values), 0 <= category < sheet.drops.size

  remover.value == 0
    and remover.discounts.size == 0
    and remover.least == sheet.drops[category].least
    and remover.most == sheet.drops[category].most
    and (every at: Size { remover.targets.has(at) == can_drop(sheet, category, at) })
    and has_ranked_targets(remover, values)
    and every targets in sheet.targets_of {
      every target in targets {
        not remover.is_alone or sheet.category_of[target] != category
      }
    }
}

spec fn is_substitute_remover(
  sheet: Sheet,
  valuation: Valuation,
  at: Size,
  remover: Remover,
) -> Bool {
  require is_valuation_for(sheet.results, valuation), at < sheet.results.size

  is_bounded(remover.value)
    and remover.least == 0
    and remover.most == 1
    and not remover.is_alone
    and can_bid(remover)
    and (remover.discounts.size == 0 or sheet.even_replacements[at] is none)
    and remover.targets == sheet.targets_of[at]
    and every index, target in remover.targets {
      target < sheet.results.size
        and remover.value - discount_of(remover, index)
          == replacement_value(sheet.results, valuation, at, target)
    }
}

spec fn are_removers_for(
  sheet: Sheet,
  valuation: Valuation,
  values: [i128],
  substitutes: [Size],
  removers: [Remover],
) -> Bool {
  are_values_for(sheet, values)
    and is_valuation_for(sheet.results, valuation)
    and are_useful_substitutes(sheet, substitutes, values.size)
    and removers.size == sheet.drops.size + substitutes.size
    and every at, remover in removers {
      if at < sheet.drops.size {
        is_drop_remover(sheet, values, at, remover)
      } else {
        is_substitute_remover(sheet, valuation, substitutes[at - sheet.drops.size], remover)
      }
    }
}

proof fn removers_can_auction(
  sheet: Sheet,
  valuation: Valuation,
  values: [i128],
  substitutes: [Size],
  removers: [Remover],
  even: Size,
) {
  require are_removers_for(sheet, valuation, values, substitutes, removers)
  require start_with_even(sheet, substitutes, even), removers.size <= 1 << 56
  claim can_auction(values, removers, Size(sheet.drops.size + even))
}

// Each result is removed by something that may remove it, and no substitute removes two.
spec fn are_lawful(sheet: Sheet, substitutes: [Size], fates: [Fate]) -> Bool {
  fates.size == sheet.results.size
    and are_useful_substitutes(sheet, substitutes, fates.size)
    and every at, fate in fates {
      if fate is :removed_by(holder) {
        if holder < sheet.drops.size {
          can_drop(sheet, holder, at)
        } else {
          holder - sheet.drops.size < substitutes.size
            and can_replace(
              sheet.results[substitutes[holder - sheet.drops.size]],
              sheet.results[at],
            )
            and every other in 0..at { fates[other] != fate }
        }
      }
    }
}

spec fn untouched_status(entry: Result) -> Status {
  if is_entered(entry) { :counted } else if entry.score is :excused { :excused } else { :unused }
}

// The statuses show what became of the first `count` results.
spec fn show_fates(
  sheet: Sheet,
  substitutes: [Size],
  fates: [Fate],
  statuses: [Status],
  count: Int,
) -> Bool {
  require are_lawful(sheet, substitutes, fates), 0 <= count <= fates.size

  statuses.size == fates.size and every at, status in statuses {
    if at < count and fates[at] is :removed_by(holder) {
      if holder < sheet.drops.size {
        status is :dropped
      } else {
        substitute = substitutes[holder - sheet.drops.size]
        status == :replaced_by(substitute) and statuses[substitute] == :replaces(at)
      }
    } else if status is :replaces(other) {
      other < count
        and fates[other] is :removed_by(holder)
        and holder >= sheet.drops.size
        and substitutes[holder - sheet.drops.size] == at
    } else {
      status == untouched_status(sheet.results[at])
    }
  }
}

spec fn is_evidence_of(
  sheet: Sheet,
  valuation: Valuation,
  statuses: [Status],
  outcome: Auction,
  evidence: Evidence,
) -> Bool {
  require is_valuation_for(sheet.results, valuation), statuses.size == sheet.results.size
  require outcome.prices.size == statuses.size, outcome.offers.size >= sheet.drops.size

  evidence.drop_values == outcome.offers[..sheet.drops.size]
    and evidence.ceilings.size == statuses.size
    and every at, ceiling in evidence.ceilings {
      match statuses[at] {
        :counted | :dropped | :replaced_by(_) => ceiling == outcome.prices[at]
        :replaces(other) => other < statuses.size
          and ceiling
            == replacement_value(sheet.results, valuation, at, other) - outcome.prices[other]
        :excused | :unused => ceiling == 0
      }
    }
}

proof fn statuses_fit(sheet: Sheet, substitutes: [Size], fates: [Fate], statuses: [Status]) {
  require are_lawful(sheet, substitutes, fates),
    show_fates(sheet, substitutes, fates, statuses, fates.size)
  claim every at in 0..fates.size { has_fitting_status(sheet.results, statuses, at) }
}

proof fn drops_are_held(
  sheet: Sheet,
  substitutes: [Size],
  fates: [Fate],
  statuses: [Status],
  category: Int,
  count: Int,
) {
  require are_lawful(sheet, substitutes, fates),
    show_fates(sheet, substitutes, fates, statuses, fates.size)
  require 0 <= category < sheet.categories.size, 0 <= count <= fates.size
  decreases count
  claim dropped_in(sheet.results[..count], statuses, sheet.categories[category].name)
    == held_by(fates[..count], category)

  if count > 0 {
    drops_are_held(sheet, substitutes, fates, statuses, category, count - 1)
  }
}

proof fn best_is_convincing(
  sheet: Sheet,
  valuation: Valuation,
  values: [i128],
  substitutes: [Size],
  removers: [Remover],
  outcome: Auction,
  statuses: [Status],
  evidence: Evidence,
) {
  require are_removers_for(sheet, valuation, values, substitutes, removers)
  require every at, value in values { value == own_value(sheet.results, valuation, at) }
  require is_settled(outcome, removers),
    covers_values(outcome, values),
    outcome.offers.size == removers.size
  require are_lawful(sheet, substitutes, outcome.fates)
  require show_fates(sheet, substitutes, outcome.fates, statuses, values.size)
  require is_evidence_of(sheet, valuation, statuses, outcome, evidence)
  claim is_convincing(sheet, valuation, statuses, evidence)

  statuses_fit(sheet, substitutes, outcome.fates, statuses)
  prove every at, category in sheet.categories {
    dropped_in(sheet.results, statuses, category.name) == held_by(outcome.fates, at)
  } by {
    drops_are_held(sheet, substitutes, outcome.fates, statuses, at, values.size)
  }

  // A substitute's ceiling is what it's worth beyond its offer, which covers each of its targets.
  prove every index, at in substitutes {
    evidence.ceilings[at] >= 0 and every other in sheet.targets_of[at] {
      evidence.ceilings[at] + outcome.prices[other]
        >= replacement_value(sheet.results, valuation, at, other)
    }
  } by {
    remover = sheet.drops.size + index
    prove is_substitute_remover(sheet, valuation, at, removers[remover])
    prove (held_by(outcome.fates, remover) > 0) == (statuses[at] is :replaces(_))

    prove can_replace(sheet.results[at], sheet.results[sheet.targets_of[at][0]])
    prove statuses[at] is (:replaces(_) | :unused)
  }

  prove every at in 0..values.size {
    if is_entered(sheet.results[at]) { evidence.ceilings[at] == outcome.prices[at] }
  }

  prove every at in 0..values.size {
    if sheet.may_drop(at) { outcome.prices[at] >= outcome.offers[sheet.category_of[at]] }
  } by {
    prove is_drop_remover(sheet, values, sheet.category_of[at], removers[sheet.category_of[at]])
  }

  prove every at in 0..values.size {
    if statuses[at] is :dropped { outcome.prices[at] == outcome.offers[sheet.category_of[at]] }
  }
}
