// Ties the matching's removers to the sheet.

part of search

spec fn are_values_for(sheet: Sheet, values: [i128]) -> Bool {
  values.size == sheet.results.size and every value in values { is_bounded(value) }
}

spec fn are_all_different(positions: [Size]) -> Bool {
  every later in 0..positions.size {
    every at in 0..later { positions[at] != positions[later] }
  }
}

// These are the useful substitutes among the first `count` results.
spec fn are_useful_substitutes(sheet: Sheet, substitutes: [Size], count: Int) -> Bool {
  require 0 <= count <= sheet.results.size

  are_all_different(substitutes) and every at: Size {
    substitutes.has(at) == (at < count and sheet.targets_of[at].size > 0)
  }
}

spec fn can_drop(sheet: Sheet, category: Int, at: Size) -> Bool {
  at < sheet.results.size and is_optional(sheet.results[at]) and sheet.category_of[at] == category
}

// These are the results that a category can drop, among the first `count`.
spec fn are_members_of(sheet: Sheet, category: Int, members: [Size], count: Int) -> Bool {
  require 0 <= count <= sheet.results.size, 0 <= category < sheet.categories.size

  are_all_different(members)
    and members.size == optional_in(sheet.results[..count], sheet.categories[category].name)
    and every at: Size {
      members.has(at) == (at < count and can_drop(sheet, category, at))
    }
}

spec fn is_drop_remover(sheet: Sheet, values: [i128], category: Int, remover: Remover) -> Bool {
  require are_values_for(sheet, values), 0 <= category < sheet.drops.size

  remover.value == 0
    and remover.least == sheet.drops[category].least
    and remover.most == sheet.drops[category].most
    and (every at: Size { remover.targets.has(at) == can_drop(sheet, category, at) })
    and has_ranked_targets(remover, values)
    and every targets in sheet.targets_of {
      every target in targets {
        not remover.is_alone or sheet.category_of[target.at] != category
      }
    }
}

spec fn is_substitute_remover(sheet: Sheet, values: [i128], at: Size, remover: Remover) -> Bool {
  require are_values_for(sheet, values), at < values.size

  remover.value == values[at]
    and remover.least == 0
    and remover.most == 1
    and not remover.is_alone
    and every target: Size {
      remover.targets.has(target) == has_target(sheet.targets_of[at], target)
    }
}

spec fn are_removers_for(
  sheet: Sheet,
  values: [i128],
  substitutes: [Size],
  removers: [Remover],
) -> Bool {
  are_values_for(sheet, values)
    and are_useful_substitutes(sheet, substitutes, values.size)
    and removers.size == sheet.drops.size + substitutes.size
    and every at, remover in removers {
      if at < sheet.drops.size {
        is_drop_remover(sheet, values, at, remover)
      } else {
        is_substitute_remover(sheet, values, substitutes[at - sheet.drops.size], remover)
      }
    }
}

proof fn removers_are_solvable(
  sheet: Sheet,
  values: [i128],
  substitutes: [Size],
  removers: [Remover],
) {
  require are_removers_for(sheet, values, substitutes, removers)
  claim is_solvable(values, removers)
}

// Each result is removed by something that may remove it, and no substitute removes two.
spec fn are_lawful(sheet: Sheet, substitutes: [Size], fates: [Fate]) -> Bool {
  fates.size == sheet.results.size
    and are_useful_substitutes(sheet, substitutes, fates.size)
    and every at, fate in fates {
      if fate is :removed_by(holder) {
        if holder < sheet.drops.size {
          can_drop(sheet, holder, at)
        } else {
          holder - sheet.drops.size < substitutes.size
            and can_replace(
              sheet.results[substitutes[holder - sheet.drops.size]],
              sheet.results[at],
            )
            and every other in 0..at { fates[other] != fate }
        }
      }
    }
}

spec fn untouched_status(entry: Result) -> Status {
  if is_entered(entry) { :counted } else if entry.score is :excused { :excused } else { :unused }
}

// The statuses show what became of the first `count` results.
spec fn show_fates(
  sheet: Sheet,
  substitutes: [Size],
  fates: [Fate],
  statuses: [Status],
  count: Int,
) -> Bool {
  require are_lawful(sheet, substitutes, fates), 0 <= count <= fates.size

  statuses.size == fates.size and every at, status in statuses {
    if at < count and fates[at] is :removed_by(holder) {
      if holder < sheet.drops.size {
        status is :dropped
      } else {
        substitute = substitutes[holder - sheet.drops.size]
        status == :replaced_by(substitute) and statuses[substitute] == :replaces(at)
      }
    } else if status is :replaces(other) {
      other < count
        and fates[other] is :removed_by(holder)
        and holder >= sheet.drops.size
        and substitutes[holder - sheet.drops.size] == at
    } else {
      status == untouched_status(sheet.results[at])
    }
  }
}

spec fn is_evidence_of(
  sheet: Sheet,
  values: [i128],
  statuses: [Status],
  solution: Solution,
  evidence: Evidence,
) -> Bool {
  require values.size == sheet.results.size,
    statuses.size == values.size,
    solution.fates.size == values.size
  require solution.offers.size >= sheet.drops.size

  evidence.drop_values == solution.offers[..sheet.drops.size]
    and evidence.ceilings.size == values.size
    and every at, ceiling in evidence.ceilings {
      match statuses[at] {
        :counted | :dropped | :replaced_by(_) => ceiling == price_of(values, solution, at)
        :replaces(other) =>
          other < values.size and ceiling == values[at] - price_of(values, solution, other)
        :excused | :unused => ceiling == 0
      }
    }
}

proof fn statuses_fit(sheet: Sheet, substitutes: [Size], fates: [Fate], statuses: [Status]) {
  require are_lawful(sheet, substitutes, fates),
    show_fates(sheet, substitutes, fates, statuses, fates.size)
  claim every at in 0..fates.size { has_fitting_status(sheet.results, statuses, at) }
}

proof fn drops_are_held(
  sheet: Sheet,
  substitutes: [Size],
  fates: [Fate],
  statuses: [Status],
  category: Int,
  count: Int,
) {
  require are_lawful(sheet, substitutes, fates),
    show_fates(sheet, substitutes, fates, statuses, fates.size)
  require 0 <= category < sheet.categories.size, 0 <= count <= fates.size
  decreases count
  claim dropped_in(sheet.results[..count], statuses, sheet.categories[category].name)
    == held_by(fates[..count], category)

  if count > 0 {
    drops_are_held(sheet, substitutes, fates, statuses, category, count - 1)
  }
}

proof fn best_is_convincing(
  sheet: Sheet,
  values: [i128],
  substitutes: [Size],
  removers: [Remover],
  solution: Solution,
  statuses: [Status],
  evidence: Evidence,
) {
  require are_removers_for(sheet, values, substitutes, removers), are_in_range(values, removers)
  require is_best(values, removers, solution), are_lawful(sheet, substitutes, solution.fates)
  require show_fates(sheet, substitutes, solution.fates, statuses, values.size)
  require is_evidence_of(sheet, values, statuses, solution, evidence)
  claim is_convincing(sheet, values, statuses, evidence)

  statuses_fit(sheet, substitutes, solution.fates, statuses)
  prove every at, category in sheet.categories {
    dropped_in(sheet.results, statuses, category.name) == held_by(solution.fates, at)
  } by {
    drops_are_held(sheet, substitutes, solution.fates, statuses, at, values.size)
  }

  // A substitute's ceiling is what it's worth beyond its offer.
  prove every index, at in substitutes {
    evidence.ceilings[at] >= 0
      and evidence.ceilings[at] >= values[at] - solution.offers[sheet.drops.size + index]
  } by {
    remover = sheet.drops.size + index
    prove is_substitute_remover(sheet, values, at, removers[remover])
    prove (held_by(solution.fates, remover) > 0) == (statuses[at] is :replaces(_))
  }

  prove every index, at in substitutes {
    every other in 0..values.size {
      if can_replace(sheet.results[at], sheet.results[other]) {
        evidence.ceilings[at] + evidence.ceilings[other] >= values[at]
      }
    }
  } by {
    prove is_substitute_remover(sheet, values, at, removers[sheet.drops.size + index])
  }

  prove every at in 0..values.size {
    if is_optional(sheet.results[at]) {
      evidence.ceilings[at] >= solution.offers[sheet.category_of[at]]
    }
  }
}
