// Ties the matching's removers to the sheet.

part of search

spec fn are_values_for(sheet: Sheet, values: [i128]) -> Bool {
  values.size == sheet.results.size and every value in values { is_bounded(value) }
}

spec fn are_all_different(positions: [Size]) -> Bool {
  every later in 0..positions.size {
    every at in 0..later { positions[at] != positions[later] }
  }
}

// These are the useful substitutes among the first `count` results.
spec fn are_useful_substitutes(sheet: Sheet, substitutes: [Size], count: Int) -> Bool {
  require 0 <= count <= sheet.results.size

  are_all_different(substitutes) and every at: Size {
    substitutes.has(at) == (at < count and sheet.targets_of[at].size > 0)
  }
}

spec fn can_drop(sheet: Sheet, category: Int, at: Size) -> Bool {
  at < sheet.results.size and is_optional(sheet.results[at]) and sheet.category_of[at] == category
}

// These are the results that a category can drop, among the first `count`.
spec fn are_members_of(sheet: Sheet, category: Int, members: [Size], count: Int) -> Bool {
  require 0 <= count <= sheet.results.size, 0 <= category < sheet.categories.size

  are_all_different(members)
    and members.size == optional_in(sheet.results[..count], sheet.categories[category].name)
    and every at: Size {
      members.has(at) == (at < count and can_drop(sheet, category, at))
    }
}

spec fn is_drop_remover(sheet: Sheet, values: [i128], category: Int, remover: Remover) -> Bool {
  require are_values_for(sheet, values), 0 <= category < sheet.drops.size

  remover.value == 0
    and remover.least == sheet.drops[category].least
    and remover.most == sheet.drops[category].most
    and (every at: Size { remover.targets.has(at) == can_drop(sheet, category, at) })
    and has_ranked_targets(remover, values)
    and every targets in sheet.targets_of {
      every target in targets {
        not remover.is_alone or sheet.category_of[target] != category
      }
    }
}

spec fn is_substitute_remover(sheet: Sheet, values: [i128], at: Size, remover: Remover) -> Bool {
  require are_values_for(sheet, values), at < values.size

  remover.value == values[at]
    and remover.least == 0
    and remover.most == 1
    and not remover.is_alone
    and every target: Size {
      remover.targets.has(target) == sheet.targets_of[at].has(target)
    }
}

spec fn are_removers_for(
  sheet: Sheet,
  values: [i128],
  substitutes: [Size],
  removers: [Remover],
) -> Bool {
  are_values_for(sheet, values)
    and are_useful_substitutes(sheet, substitutes, values.size)
    and removers.size == sheet.drops.size + substitutes.size
    and every at, remover in removers {
      if at < sheet.drops.size {
        is_drop_remover(sheet, values, at, remover)
      } else {
        is_substitute_remover(sheet, values, substitutes[at - sheet.drops.size], remover)
      }
    }
}

proof fn removers_are_solvable(
  sheet: Sheet,
  values: [i128],
  substitutes: [Size],
  removers: [Remover],
) {
  require are_removers_for(sheet, values, substitutes, removers)
  claim is_solvable(values, removers)
}
