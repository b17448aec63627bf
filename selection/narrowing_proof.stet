// Why one category's results make a sheet of their own.

part of sheet

// They include all that count in the category by default, and none that do so elsewhere.
pub spec fn Sheet.are_members(self, category: Int, members: [Size]) -> Bool {
  0 <= category < @categories.size
    and members.size <= Size.max_items()
    and is_subset(members, @results.size)
    and every at, entry in @results {
      if is_entered(entry) { members.has(Size(at)) == (@category_of[at] == category) }
    }
}

pub spec fn Sheet.member_results(self, category: Int, members: [Size]) -> [Result] {
  require @are_members(category, members)

  members.map(at => Result { ..@results[at], category: @categories[category].name })
}

// The quota asks the same of the members as it does of all the results.
pub proof fn members_keep_quota(sheet: Sheet, category: Int, members: [Size]) {
  require sheet.are_members(category, members)

  spec results = sheet.member_results(category, members)
  spec rule = sheet.categories[category]
  spec is_sparing = sheet.drops[category].is_sparing
  claim spares_extras(results, rule, sheet.goal) == spares_extras(sheet.results, rule, sheet.goal)
  claim penalties_in(results, rule.name) == penalties_in(sheet.results, rule.name)
  claim under_quota_in(results, rule.name, is_sparing)
    == under_quota_in(sheet.results, rule.name, is_sparing)
  claim optional_in(results, rule.name, is_sparing)
    == optional_in(sheet.results, rule.name, is_sparing)

  members_keep_counts(sheet, category, members, true)
  members_keep_counts(sheet, category, members, is_sparing)
  prove with_points_in(sheet.results, rule.name) == under_quota_in(sheet.results, rule.name, true)
  same_count(
    sheet.results.map(entry => entry.category == rule.name and is_penalty(entry)),
    members,
    results.map(entry => entry.category == rule.name and is_penalty(entry)),
  )
}

proof fn members_keep_counts(sheet: Sheet, category: Int, members: [Size], is_sparing: Bool) {
  require sheet.are_members(category, members)

  spec results = sheet.member_results(category, members)
  spec name = sheet.categories[category].name
  claim under_quota_in(results, name, is_sparing) == under_quota_in(sheet.results, name, is_sparing)
  claim optional_in(results, name, is_sparing) == optional_in(sheet.results, name, is_sparing)

  same_count(
    sheet.results.map(entry => entry.category == name and is_under_quota(entry, is_sparing)),
    members,
    results.map(entry => entry.category == name and is_under_quota(entry, is_sparing)),
  )
  same_count(
    sheet.results.map(entry => entry.category == name and can_be_dropped(entry, is_sparing)),
    members,
    results.map(entry => entry.category == name and can_be_dropped(entry, is_sparing)),
  )
}

proof fn members_keep_drops(sheet: Sheet, category: Int, members: [Size]) {
  require sheet.are_members(category, members)

  spec results = sheet.member_results(category, members)
  spec rule = sheet.categories[category]
  claim are_drops_of(rule, results, sheet.goal, sheet.drops[category])

  members_keep_quota(sheet, category, members)
  pigeonhole_in_range(members, at => at, 0, sheet.results.size)
}

proof fn members_are_within_limit(sheet: Sheet, category: Int, members: [Size]) {
  require sheet.are_members(category, members)

  spec results = sheet.member_results(category, members)
  claim are_within_limit(results)

  prove every index, at in members {
    largest_score(results[index], results) <= largest_score(sheet.results[at], sheet.results)
  }

  no_greater_sum(
    sheet.results.map(entry => largest_score(entry, sheet.results)),
    members,
    results.map(entry => largest_score(entry, results)),
  )
  no_greater_sum(
    sheet.results.map(entry => entry.possible.units),
    members,
    results.map(entry => entry.possible.units),
  )
}

proof fn members_keep_targets(
  sheet: Sheet,
  category: Int,
  members: [Size],
  index: Int,
  targets: [Size],
) {
  require sheet.are_members(category, members), 0 <= index < members.size
  require sheet.are_targets_among(category, members, members[index], targets)

  spec results = sheet.member_results(category, members)
  claim are_targets_of(results[index], results, targets)

  prove every other, at in members {
    can_replace(results[index], results[other])
      == can_replace(sheet.results[members[index]], sheet.results[at])
  }
}

// These are the positions in `members` of a result's targets in the category.
spec fn Sheet.are_targets_among(
  self,
  category: Int,
  members: [Size],
  at: Size,
  targets: [Size],
) -> Bool {
  require @are_members(category, members), at < @results.size

  (every target in targets { target < members.size })
    and every index, member in members { targets.has(Size(index)) == @targets_of[at].has(member) }
}

// If a category may drop all its results with points possible, a quota of one fewer rules out just
// the selections that have no ratio.
proof fn keeping_one_has_a_ratio(alone: Sheet, stricter: [Category], statuses: [Status]) {
  require alone.categories.size == 1, stricter.size == 1

  spec rule = alone.categories[0]
  spec with_points = with_points_in(alone.results, rule.name)

  require alone.drops[0].is_sparing, with_points <= alone.drops[0].most
  require stricter[0].name == rule.name, stricter[0].share == rule.share
  require stricter[0].quota is :may_drop(most) and most == with_points - 1

  claim is_permitted(alone.results, stricter, alone.goal, statuses)
    == (alone.permits(statuses) and possible_by(alone.results, statuses) > 0)

  prove with_points == under_quota_in(alone.results, rule.name, true)
  prove allows(alone.results, rule, alone.goal, alone.drops[0].most)
    or alone.drops[0].most > alone.results.size
  if all_fit(alone.results, statuses)
      and every at, entry in alone.results { statuses[at] is not :dropped or entry.possible > 0 } {
    points_are_kept(alone, statuses)
  }
}

proof fn points_are_kept(alone: Sheet, statuses: [Status]) {
  require alone.categories.size == 1, all_fit(alone.results, statuses)
  require every at, entry in alone.results { statuses[at] is not :dropped or entry.possible > 0 }

  spec name = alone.categories[0].name
  spec dropped = dropped_in(alone.results, statuses, name)
  claim dropped <= with_points_in(alone.results, name)
  claim (possible_by(alone.results, statuses) > 0)
    == (dropped < with_points_in(alone.results, name))

  kept = range_list(0, statuses.size).count(at => possible_at(alone.results, statuses, at) > 0)
  prove every entry in alone.results { entry.category == name }
  prove kept + dropped == with_points_in(alone.results, name)

  // No result's points possible are below 0, so they add up to more just if one has some.
  prove (possible_by(alone.results, statuses) > 0) == (kept > 0)
}
