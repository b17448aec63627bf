// Ties a selection of one category's members to a selection of all the results.

part of group

// A selection of the members that their category permits, with its points.
pub spec fn is_selection_of(
  sheet: Sheet,
  category: Int,
  members: [Size],
  selection: Selection,
) -> Bool {
  require sheet.are_members(category, members)

  results = sheet.member_results(category, members)
  is_permitted(results, sheet.categories[category..category + 1], sheet.goal, selection.statuses)
    and selection.earned.units == earned_by(results, selection.statuses)
    and selection.possible.units == possible_by(results, selection.statuses)
    and selection.possible >= 0
}

spec fn reaches(sheet: Sheet, targets: [Size], category: Int) -> Bool {
  any target in targets {
    target < sheet.results.size and sheet.category_of[target] == category
  }
}

// All that count by default are members, and so are these substitutes, wherever they can replace a
// miss.
spec fn has_enrolled(sheet: Sheet, category: Int, list: [Size], substitutes: [Size]) -> Bool {
  is_subset(list, sheet.results.size) and every at, entry in sheet.results {
    list.has(Size(at))
      == if is_entered(entry) {
        sheet.category_of[at] == category
      } else {
        substitutes.has(Size(at)) and reaches(sheet, sheet.targets_of[at], category)
      }
  }
}

proof fn one_more_enrolled(
  sheet: Sheet,
  category: Int,
  list: [Size],
  substitutes: [Size],
  at: Size,
) {
  require has_enrolled(sheet, category, list, substitutes), not substitutes.has(at)
  require at < sheet.results.size, not is_entered(sheet.results[at])
  claim not list.has(at)
  claim has_enrolled(
    sheet,
    category,
    if reaches(sheet, sheet.targets_of[at], category) { list + [at] } else { list },
    substitutes + [at],
  )
}

proof fn reaches_by_name(sheet: Sheet, at: Int, category: Int) {
  require 0 <= at < sheet.results.size, 0 <= category < sheet.categories.size
  claim reaches(sheet, sheet.targets_of[at], category)
    == can_replace_in(sheet.results[at], sheet.results, sheet.categories[category].name)
}

// Only members replace the category's misses.
pub spec fn keeps_to(sheet: Sheet, category: Int, members: [Size], statuses: [Status]) -> Bool {
  every at, status in statuses {
    if status is :replaces(miss)
        and sheet.category_of.get(miss) is some(found)
        and found == category {
      members.has(Size(at))
    }
  }
}

// The members' statuses are the same in both, except that a substitute is unused in `local` if it's
// used in another category.
pub spec fn mirrors(
  sheet: Sheet,
  category: Int,
  members: [Size],
  local: [Status],
  statuses: [Status],
) -> Bool {
  require sheet.are_members(category, members)

  local.size == members.size
    and statuses.size == sheet.results.size
    and every index, at in members {
      is_mirrored(sheet, category, members, local[index], statuses[at])
    }
}

pub spec fn is_mirrored(
  sheet: Sheet,
  category: Int,
  members: [Size],
  local: Status,
  status: Status,
) -> Bool {
  match local {
    :replaced_by(other) => other < members.size and status == :replaced_by(members[other])
    :replaces(other) => other < members.size and status == :replaces(members[other])
    :unused => status is :unused
      or (status is :replaces(miss)
        and miss < sheet.results.size
        and sheet.category_of[miss] != category)
    else => status == local
  }
}

pub spec fn tally_in(sheet: Sheet, category: Int, statuses: [Status]) -> Tally {
  require 0 <= category < sheet.categories.size, statuses.size == sheet.results.size

  Tally {
    share: sheet.categories[category].share,
    earned: earned_in(sheet.results, statuses, sheet.categories[category].name),
    possible: possible_in(sheet.results, statuses, sheet.categories[category].name),
  }
}

pub proof fn mirrors_add_up(
  sheet: Sheet,
  category: Int,
  members: [Size],
  local: [Status],
  statuses: [Status],
) {
  require sheet.are_members(category, members), all_fit(sheet.results, statuses)
  require mirrors(sheet, category, members, local, statuses),
    keeps_to(sheet, category, members, statuses)

  spec results = sheet.member_results(category, members)
  spec rule = sheet.categories[category]
  claim earned_by(results, local) == earned_in(sheet.results, statuses, rule.name)
  claim possible_by(results, local) == possible_in(sheet.results, statuses, rule.name)
  claim meets_quota(results, rule, sheet.goal, local)
    == meets_quota(sheet.results, rule, sheet.goal, statuses)

  all = range_list(0, sheet.results.size)
  indexes = range_list(0, members.size)
  prove earned_by(results, local) == earned_in(sheet.results, statuses, rule.name) by {
    same_sum(
      all.map(at => if goes_to(sheet.results, statuses, at, rule.name) {
        earned_at(sheet.results, statuses, at)
      } else {
        0
      }),
      members,
      indexes.map(index => earned_at(results, local, index)),
    )
  }

  prove possible_by(results, local) == possible_in(sheet.results, statuses, rule.name) by {
    same_sum(
      all.map(at => if goes_to(sheet.results, statuses, at, rule.name) {
        possible_at(sheet.results, statuses, at)
      } else {
        0
      }),
      members,
      indexes.map(index => possible_at(results, local, index)),
    )
  }

  prove dropped_in(results, local, rule.name) == dropped_in(sheet.results, statuses, rule.name) by {
    same_sum(
      all.map(at => if sheet.results[at].category == rule.name and statuses[at] is :dropped {
        1
      } else {
        0
      }),
      members,
      indexes.map(index => if results[index].category == rule.name and local[index] is :dropped {
        1
      } else {
        0
      }),
    )
  }

  members_keep_quota(sheet, category, members)
}

// What a status comes to among one category's members.
spec fn seen_among(members: [Size], status: Status) -> Status {
  require members.size <= Size.max_items()

  match status {
    :replaced_by(other) => if members.find(other) is some(index) {
      :replaced_by(index)
    } else {
      :unused
    }
    :replaces(other) => if members.find(other) is some(index) { :replaces(index) } else { :unused }
    else => status
  }
}

proof fn mirrored_status_fits(
  sheet: Sheet,
  category: Int,
  members: [Size],
  local: [Status],
  statuses: [Status],
  index: Int,
) {
  require sheet.are_members(category, members), mirrors(sheet, category, members, local, statuses)
  require 0 <= index < members.size, has_fitting_status(sheet.results, statuses, members[index])
  claim has_fitting_status(sheet.member_results(category, members), local, index)
}

proof fn seen_is_permitted(sheet: Sheet, category: Int, members: [Size], statuses: [Status]) {
  require sheet.are_members(category, members), sheet.permits(statuses)
  require keeps_to(sheet, category, members, statuses)

  spec results = sheet.member_results(category, members)
  spec local = members.map(at => seen_among(members, statuses[at]))
  claim is_permitted(results, sheet.categories[category..category + 1], sheet.goal, local)
  claim earned_by(results, local) == tally_in(sheet, category, statuses).earned
  claim 0 <= possible_by(results, local) == tally_in(sheet, category, statuses).possible

  prove every index, at in members {
    is_mirrored(sheet, category, members, local[index], statuses[at])
  }

  prove every index in 0..members.size { has_fitting_status(results, local, index) } by {
    mirrored_status_fits(sheet, category, members, local, statuses, index)
  }

  mirrors_add_up(sheet, category, members, local, statuses)
}
