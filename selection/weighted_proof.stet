// Why a settled draft is a permitted selection, and why splitting one loses no selection.

part of weighted

// No permitted selection that the draft covers has a better total than it does.
spec fn Draft.is_sound(self, sheet: Sheet) -> Bool {
  opaque

  @is_shaped(sheet)
    and is_standing_of(@standing, tallies_shown(sheet.categories, @breakdown))
    and every other: List<Status> {
      if sheet.permits(other) and covers(sheet, @groups, other) {
        not is_better(
          tallies_of(sheet.results, sheet.categories, other),
          tallies_shown(sheet.categories, @breakdown),
        )
      }
    }
}

spec fn Draft.is_shaped(self, sheet: Sheet) -> Bool {
  are_groups_for(sheet, @groups)
    and @breakdown.size == @groups.size
    and every at, group in @groups {
      @breakdown[at] == group.choice().best or group.choice().emptied == @breakdown[at]
    }
}

spec fn are_groups_for(sheet: Sheet, groups: [Frozen<Group>]) -> Bool {
  groups.size == sheet.categories.size and every at, group in groups { group.is_for(sheet, at) }
}

spec fn covers(sheet: Sheet, groups: [Frozen<Group>], statuses: [Status]) -> Bool {
  every at, group in groups { keeps_to(sheet, at, group.members, statuses) }
}

spec fn memberships(groups: [Frozen<Group>]) -> Int { groups.sum(group => group.members.size) }

// Splitting a draft lowers this, since it makes no more drafts than there are categories.
spec fn work_in(sheet: Sheet, draft: Draft) -> Int {
  claim result >= 1

  descendants(sheet.categories.size, memberships(draft.groups))
}

// How many nodes a tree of this width and depth has.
spec fn descendants(width: Int, depth: Int) -> Int {
  require width >= 0
  claim result >= 1

  if depth <= 0 { 1 } else { 1 + width * descendants(width, depth - 1) }
}

proof fn deeper_has_more(width: Int, depth: Int, deeper: Int) {
  require width >= 0, depth <= deeper
  decreases max(deeper, 0)
  claim descendants(width, depth) <= descendants(width, deeper)

  if depth > 0 { deeper_has_more(width, depth - 1, deeper - 1) }
}

proof fn parts_are_less_work(sheet: Sheet, whole: Draft, parts: [Draft]) {
  require 0 < parts.size <= sheet.categories.size
  require every draft in parts { memberships(draft.groups) < memberships(whole.groups) }
  claim parts.sum(draft => work_in(sheet, draft)) < work_in(sheet, whole)

  most = descendants(sheet.categories.size, memberships(whole.groups) - 1)
  prove every draft in parts { work_in(sheet, draft) <= most } by {
    deeper_has_more(sheet.categories.size, memberships(draft.groups), memberships(whole.groups) - 1)
  }
}

spec fn is_ruled_out(sheet: Sheet, best: Outcome?, other: [Status]) -> Bool {
  require other.size == sheet.results.size

  best is some(found)
    and found.breakdown.size == sheet.categories.size
    and not is_better(
      tallies_of(sheet.results, sheet.categories, other),
      tallies_shown(sheet.categories, found.breakdown),
    )
}

spec fn is_ahead(standing: Standing?, other: Standing?) -> Bool {
  standing is some(mine)
    and if other is some(theirs) {
      order = lead(mine.total.exact(), theirs.total.exact())
      order > 0 or (order == 0 and mine.weight > theirs.weight)
    } else {
      true
    }
}

proof fn beats_is_better(standing: Standing?, other: Standing?, mine: [Tally], theirs: [Tally]) {
  require is_standing_of(standing, mine), is_standing_of(other, theirs)
  claim is_ahead(standing, other) == is_better(mine, theirs)
}

proof fn rules_out_as_much(sheet: Sheet, lower: [Subtotal], higher: [Subtotal]) {
  require lower.size == sheet.categories.size, higher.size == sheet.categories.size

  spec low = tallies_shown(sheet.categories, lower)
  spec high = tallies_shown(sheet.categories, higher)

  require not is_better(low, high) or is_better(high, low)

  claim every other: List<Status> {
    if other.size == sheet.results.size
        and not is_better(tallies_of(sheet.results, sheet.categories, other), low) {
      not is_better(tallies_of(sheet.results, sheet.categories, other), high)
    }
  }
}

proof fn all_members_cover(sheet: Sheet, members: [List<Size>], category: Int, statuses: [Status]) {
  require are_all_members(sheet, members),
    all_fit(sheet.results, statuses),
    0 <= category < members.size
  claim keeps_to(sheet, category, members[category], statuses)
}

// It's a substitute, and a member of two categories.
spec fn Draft.is_contested(self, sheet: Sheet, at: Size) -> Bool {
  at < sheet.results.size and not is_entered(sheet.results[at]) and any later, group in @groups {
    group.members.has(at) and any earlier in 0..later { @groups[earlier].members.has(at) }
  }
}

spec fn lack_just(groups: [Frozen<Group>], without: [Frozen<Group>], substitute: Size) -> Bool {
  without.size == groups.size and every at, group in groups {
    without[at].members.size
        == group.members.size - (if group.members.has(substitute) { 1 } else { 0 })
      and every member in group.members { member == substitute or without[at].members.has(member) }
  }
}

proof fn part_is_smaller(
  sheet: Sheet,
  draft: Draft,
  without: [Frozen<Group>],
  substitute: Size,
  at: Int,
) {
  require draft.is_contested(sheet, substitute),
    lack_just(draft.groups, without, substitute),
    0 <= at < without.size

  spec groups = without.with_item_at(at, draft.groups[at])
  claim memberships(groups) < memberships(draft.groups)
}

proof fn one_part_covers(
  sheet: Sheet,
  draft: Draft,
  without: [Frozen<Group>],
  substitute: Size,
  statuses: [Status],
) {
  require draft.is_contested(sheet, substitute), lack_just(draft.groups, without, substitute)
  require draft.groups.size == sheet.categories.size
  require all_fit(sheet.results, statuses), covers(sheet, draft.groups, statuses)
  claim any at, group in draft.groups {
    group.members.has(substitute) and covers(sheet, without.with_item_at(at, group), statuses)
  }

  if statuses[substitute] is :replaces(miss) {
    at = sheet.category_of[miss]
    prove covers(sheet, without.with_item_at(at, draft.groups[at]), statuses)
  } else {
    prove every at, group in draft.groups {
      covers(sheet, without.with_item_at(at, group), statuses)
    }
  }
}

spec fn Draft.chosen_in(self, category: Int) -> Selection {
  require 0 <= category < @groups.size, @breakdown.size == @groups.size

  group = @groups[category]
  if @breakdown[category].is_left_out and group.emptied is some(emptied) {
    emptied
  } else {
    group.best
  }
}

proof fn selection_is_sound(sheet: Sheet, draft: Draft, category: Int) {
  require draft.is_shaped(sheet), 0 <= category < draft.groups.size

  spec members = draft.groups[category].members
  spec selection = draft.chosen_in(category)
  spec subtotal = draft.breakdown[category]
  claim sheet.are_members(category, members)
    and is_selection_of(sheet, category, members, selection)
  claim subtotal.earned == selection.earned and subtotal.possible == selection.possible
  claim subtotal.is_left_out
    == (sheet.categories[category].share is some(:weight(_)) and subtotal.possible == 0)
}

// The category makes use of the result at `at` there.
spec fn Draft.is_seat_of(self, seat: Seat, at: Int) -> Bool {
  seat.category < @groups.size == @breakdown.size
    and @groups[seat.category].members.get(seat.index) is some(member)
    and member == at
    and @chosen_in(seat.category).statuses.get(seat.index) is some(status)
    and status is not :unused
}

// Each member that's used has its seat, up to this one, and there are no others.
spec fn Draft.are_seats(self, sheet: Sheet, seats: [Seat?], category: Int, index: Int) -> Bool {
  seats.size == sheet.results.size
    and (every at, seat in seats {
      if seat is some(found) { @is_seat_of(found, at) and is_before(found, category, index) }
    })
    and every seat: Seat {
      every at in 0..seats.size {
        if @is_seat_of(seat, at) and is_before(seat, category, index) { seats[at] == seat }
      }
    }
}

spec fn is_before(seat: Seat, category: Int, index: Int) -> Bool {
  seat.category < category or (seat.category == category and seat.index < index)
}

spec fn Draft.is_status_of(self, sheet: Sheet, at: Int, seat: Seat?, status: Status) -> Bool {
  require 0 <= at < sheet.results.size

  if seat is some(found) {
    @is_seat_of(found, at)
      and is_mirrored(
        sheet,
        found.category,
        @groups[found.category].members,
        @chosen_in(found.category).statuses[found.index],
        status,
      )
  } else if sheet.results[at].score is :excused {
    status is :excused
  } else {
    status is :unused
  }
}

spec fn Draft.are_seated(self, sheet: Sheet, seats: [Seat?], statuses: [Status]) -> Bool {
  @is_shaped(sheet)
    and @are_seats(sheet, seats, @groups.size, 0)
    and statuses.size == seats.size
    and every at, status in statuses { @is_status_of(sheet, at, seats[at], status) }
}

// A member that a category makes use of has its seat there.
proof fn has_its_seat(
  sheet: Sheet,
  draft: Draft,
  seats: [Seat?],
  statuses: [Status],
  category: Size,
  index: Size,
) {
  require draft.are_seated(sheet, seats, statuses), category < draft.groups.size

  spec members = draft.groups[category].members
  spec local = draft.chosen_in(category).statuses

  require index < members.size

  claim local.size == members.size and members[index] < seats.size
  claim if local[index] is not :unused {
    seats[members[index]] == Seat { category, index }
      and is_mirrored(sheet, category, members, local[index], statuses[members[index]])
  }

  if local[index] is not :unused {
    prove draft.is_seat_of(Seat { category, index }, members[index])
  }
}

proof fn seated_status_fits(
  sheet: Sheet,
  draft: Draft,
  seats: [Seat?],
  statuses: [Status],
  at: Size,
) {
  require draft.are_seated(sheet, seats, statuses), at < statuses.size
  claim has_fitting_status(sheet.results, statuses, at)
  claim if statuses[at] is :replaces(miss) {
    seats[at] is some(seat) and seat.category == sheet.category_of[miss]
  }

  if seats[at] is some(seat) {
    local = draft.chosen_in(seat.category).statuses
    results = sheet.member_results(seat.category, draft.groups[seat.category].members)
    prove has_fitting_status(results, local, seat.index)
    if local[seat.index] is (:replaced_by(other) | :replaces(other)) {
      has_its_seat(sheet, draft, seats, statuses, seat.category, other)
    }
  } else if is_entered(sheet.results[at]) {
    category = sheet.category_of[at]
    selection_is_sound(sheet, draft, category)
    members = draft.groups[category].members
    if members.find(at) is some(index) {
      has_its_seat(sheet, draft, seats, statuses, category, index)
    }
  }
}

proof fn seated_member_is_mirrored(
  sheet: Sheet,
  draft: Draft,
  seats: [Seat?],
  statuses: [Status],
  category: Size,
  index: Size,
) {
  require draft.are_seated(sheet, seats, statuses), category < draft.groups.size

  spec members = draft.groups[category].members
  spec local = draft.chosen_in(category).statuses

  require index < members.size, local.size == members.size, members[index] < statuses.size

  claim is_mirrored(sheet, category, members, local[index], statuses[members[index]])

  has_its_seat(sheet, draft, seats, statuses, category, index)
  if local[index] is :unused {
    at = members[index]
    selection_is_sound(sheet, draft, category)
    seated_status_fits(sheet, draft, seats, statuses, at)
  }
}

proof fn seated_category_adds_up(
  sheet: Sheet,
  draft: Draft,
  seats: [Seat?],
  statuses: [Status],
  category: Size,
) {
  require draft.are_seated(sheet, seats, statuses),
    all_fit(sheet.results, statuses),
    category < draft.groups.size

  spec rule = sheet.categories[category]
  spec subtotal = draft.breakdown[category]
  claim meets_quota(sheet.results, rule, sheet.goal, statuses)
  claim subtotal.earned.units == earned_in(sheet.results, statuses, rule.name)
  claim subtotal.possible.units == possible_in(sheet.results, statuses, rule.name)
  claim subtotal.is_left_out == (rule.share is some(:weight(_)) and subtotal.possible == 0)

  members = draft.groups[category].members
  local = draft.chosen_in(category).statuses
  selection_is_sound(sheet, draft, category)
  prove every index, at in members {
    is_mirrored(sheet, category, members, local[index], statuses[at])
  } by {
    seated_member_is_mirrored(sheet, draft, seats, statuses, category, index)
  }

  prove every at, status in statuses {
    if status is :replaces(miss) and sheet.category_of[miss] == category { members.has(Size(at)) }
  }

  mirrors_add_up(sheet, category, members, local, statuses)
}

proof fn seated_is_permitted(sheet: Sheet, draft: Draft, seats: [Seat?], statuses: [Status]) {
  require draft.are_seated(sheet, seats, statuses)
  claim sheet.permits(statuses)
  claim is_breakdown_of(sheet.results, sheet.categories, statuses, draft.breakdown)

  prove every at in 0..statuses.size { has_fitting_status(sheet.results, statuses, at) } by {
    seated_status_fits(sheet, draft, seats, statuses, at)
  }

  prove every at, rule in sheet.categories {
    meets_quota(sheet.results, rule, sheet.goal, statuses)
      and draft.breakdown[at].earned.units == earned_in(sheet.results, statuses, rule.name)
      and draft.breakdown[at].possible.units == possible_in(sheet.results, statuses, rule.name)
      and draft.breakdown[at].is_left_out
        == (rule.share is some(:weight(_)) and draft.breakdown[at].possible == 0)
  } by {
    seated_category_adds_up(sheet, draft, seats, statuses, at)
  }
}
