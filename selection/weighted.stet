// Finds the selection with the best weighted total.
//
// Only the substitutes tie the categories together. A draft lets each category use any that it's
// given, even one that another uses too, so its total is a bound on what a real selection gets. If
// two categories do use one, the draft is split into one for each category that could have it.
// (This is branch and bound.)

part weighted_proof

import ../counted { Status, Subtotal }
import ./average { Standing, are_within, best_breakdown, is_standing_of, standing_of }
import ./best { Selection }
import ./fraction { lead }
import ./group { Group, are_all_members, is_mirrored, is_selection_of, keeps_to, mirrors_add_up }
import ./meaning {
  Tally, all_fit, earned_in, has_fitting_status, is_better, is_breakdown_of, is_entered,
  is_unbeaten_weighted, meets_quota, possible_in, tallies_of, tallies_shown,
}
import ./sheet { Sheet }
import ./validity { have_shares }

pub data Outcome { statuses: List<Status>, breakdown: List<Subtotal>, standing: Standing? }

// There's a group and a subtotal for each category.
data Draft { groups: List<Frozen<Group>>, breakdown: List<Subtotal>, standing: Standing? }

// A category, and a position among its members.
data Seat { category: Size, index: Size }

type Seating =
  // For each result, where a category makes use of it.
  | settled(List<Seat?>)
  // Two categories use the substitute at this position.
  | contested(Size)

// The selection is permitted, and the breakdown and the standing are its own.
pub spec fn Outcome.is_sound(self, sheet: Sheet) -> Bool {
  sheet.permits(@statuses)
    and is_breakdown_of(sheet.results, sheet.categories, @statuses, @breakdown)
    and is_standing_of(@standing, tallies_shown(sheet.categories, @breakdown))
}

pub fn best_weighted(sheet: Sheet, members: [List<Size>]) -> Outcome {
  proved require have_shares(sheet.categories) and are_all_members(sheet, members)
  claim result.is_sound(sheet)
  claim is_unbeaten_weighted(
    sheet.results,
    sheet.categories,
    sheet.goal,
    tallies_shown(sheet.categories, result.breakdown),
  )

  var drafts: List<Draft> = [Draft.first(sheet, members)]
  var best: Outcome? = none
  while drafts.pop() is some(draft) {
    invariant every open in drafts { open.is_sound(sheet) }
    invariant if best is some(found) { found.is_sound(sheet) } else { drafts.size > 0 }
    invariant every other: List<Status> {
      if sheet.permits(other) {
        is_ruled_out(sheet, best, other) or any open in drafts { covers(sheet, open.groups, other) }
      }
    }

    decreases drafts.sum(open => work_in(sheet, open))

    drafts.append(draft.follow(sheet, edit best))
  }

  best else panic("splitting a draft always ends in one that's settled")
}

// Discards a draft that can't beat the best so far, makes it the best, or returns its parts.
fn Draft.follow(self, sheet: Sheet, edit best: Outcome?) -> List<Draft> {
  proved require have_shares(sheet.categories) and @is_sound(sheet)
  proved require if best is some(found) { found.is_sound(sheet) }
  claim every draft in result { draft.is_sound(sheet) }
  claim if best is some(found) { found.is_sound(sheet) } else { result.size > 0 }
  claim result.sum(draft => work_in(sheet, draft)) < work_in(sheet, self)
  claim every other: List<Status> {
    if sheet.permits(other)
        and (is_ruled_out(sheet, old best, other) or covers(sheet, @groups, other)) {
      is_ruled_out(sheet, best, other) or any draft in result { covers(sheet, draft.groups, other) }
    }
  }

  if best is some(found) and not beats(@standing, found.standing) {
    // Nothing that the draft covers is better than its standing, so it can all be discarded.
    proof {
      beats_is_better(
        @standing,
        found.standing,
        tallies_shown(sheet.categories, @breakdown),
        tallies_shown(sheet.categories, found.breakdown),
      )
    }

    return []
  }

  match @seating(sheet) {
    :settled(seats) => {
      // The new best rules out all that the old one did.
      proof if best is some(found) { rules_out_as_much(sheet, found.breakdown, @breakdown) }

      best = @outcome(sheet, seats)
      []
    }
    :contested(substitute) => @split(sheet, substitute)
  }
}

// Any total beats none.
fn beats(standing: Standing?, other: Standing?) -> Bool {
  claim result == is_ahead(standing, other)

  standing is some(mine) and if other is some(theirs) { mine.beats(theirs) } else { true }
}

// Every category has all the substitutes that it could use.
fn Draft.first(sheet: Sheet, members: [List<Size>]) -> Draft {
  proved require have_shares(sheet.categories) and are_all_members(sheet, members)
  claim result.is_sound(sheet)
  claim every other: List<Status> {
    if sheet.permits(other) { covers(sheet, result.groups, other) }
  }

  groups = List.filled_by(members.size, at => Frozen.of(Group.new(sheet, at, members[at])))
  prove every other: List<Status> {
    if sheet.permits(other) { covers(sheet, groups, other) }
  } by {
    prove every at in 0..members.size { keeps_to(sheet, at, members[at], other) } by {
      all_members_cover(sheet, members, at, other)
    }
  }

  Draft.new(sheet, groups)
}

fn Draft.new(sheet: Sheet, take groups: List<Frozen<Group>>) -> Draft {
  proved require have_shares(sheet.categories) and are_groups_for(sheet, groups)
  claim result.is_sound(sheet) and identical(result.groups, groups)

  choices = groups.map(group => group.choice())
  breakdown = best_breakdown(sheet.categories, choices)
  prove every other: List<Status> {
    if sheet.permits(other) and covers(sheet, groups, other) {
      are_within(tallies_of(sheet.results, sheet.categories, other), sheet.categories, choices)
    }
  }

  Draft { standing: standing_of(sheet.categories, breakdown), breakdown, groups }
}

// What one category makes of its members.
fn Draft.selection_in(self, category: Size) -> read Selection {
  group = @groups[category]
  if @breakdown[category].is_left_out and group.emptied is some(emptied) { return emptied }
  group.best
}

fn Draft.seating(self, sheet: Sheet) -> Seating {
  proved require @is_shaped(sheet)
  claim match result {
    :settled(seats) => @are_seats(sheet, seats, @groups.size, 0)
    :contested(at) => @is_contested(sheet, at)
  }

  var seats: List<Seat?> = List.filled_by(sheet.results.size, _ => none)
  for category, group in @groups {
    proof selection_is_sound(sheet, self, category)
    for index, status in @selection_in(category).statuses {
      invariant @are_seats(sheet, seats, category, index)

      if status is :unused { continue }
      at = group.members[index]
      if seats[at] is some(seat) {
        proof selection_is_sound(sheet, self, seat.category)
        return :contested(at)
      }

      seats[at] = Seat { category, index }
    }
  }

  :settled(seats)
}

fn Draft.outcome(self, sheet: Sheet, seats: [Seat?]) -> Outcome {
  proved require @is_sound(sheet)
    and @is_shaped(sheet)
    and @are_seats(sheet, seats, @groups.size, 0)
  claim result.is_sound(sheet) and result.breakdown == @breakdown

  statuses = List.filled_by(seats.size, at => @status_of(sheet, at, seats[at]))
  proof seated_is_permitted(sheet, self, seats, statuses)
  Outcome { statuses, breakdown: @breakdown, standing: @standing }
}

fn Draft.status_of(self, sheet: Sheet, at: Size, seat: Seat?) -> Status {
  proved require @is_shaped(sheet) and at < sheet.results.size
  proved require if seat is some(found) { @is_seat_of(found, at) }
  claim @is_status_of(sheet, at, seat, result)

  Seat { category, index } = seat else {
    return if sheet.results[at].score is :excused { :excused } else { :unused }
  }

  members = @groups[category].members
  match @selection_in(category).statuses[index] {
    :replaced_by(other) => :replaced_by(members[other])
    :replaces(other) => :replaces(members[other])
    status => status
  }
}

// Returns a draft for each category that has this substitute, in which no other has it. The highest
// is last, so it's tried first and may rule out the others.
fn Draft.split(self, sheet: Sheet, substitute: Size) -> List<Draft> {
  proved require have_shares(sheet.categories)
    and are_groups_for(sheet, @groups)
    and @is_contested(sheet, substitute)
  claim result.size > 0 and every draft in result { draft.is_sound(sheet) }
  claim result.sum(draft => work_in(sheet, draft)) < work_in(sheet, self)
  claim every other: List<Status> {
    if sheet.permits(other) and covers(sheet, @groups, other) {
      any draft in result { covers(sheet, draft.groups, other) }
    }
  }

  without = @groups_without(sheet, substitute)
  var drafts = List<Draft>()
  for at, group in @groups {
    // Each part has fewer members than the whole, which is why the splitting ends.
    invariant drafts.size <= at and every draft in drafts {
      draft.is_sound(sheet) and memberships(draft.groups) < memberships(@groups)
    }

    invariant every done in 0..at {
      if @groups[done].members.has(substitute) {
        any draft in drafts {
          identical(draft.groups, without.with_item_at(done, @groups[done]))
        }
      }
    }

    if not group.members.has(substitute) { continue }
    var groups = copy without
    groups[at] = group
    proof part_is_smaller(sheet, self, without, substitute, at)
    drafts.push(Draft.new(sheet, groups))
  }

  proof parts_are_less_work(sheet, self, drafts)
  prove every other: List<Status> {
    if sheet.permits(other) and covers(sheet, @groups, other) {
      any draft in drafts { covers(sheet, draft.groups, other) }
    }
  } by {
    one_part_covers(sheet, self, without, substitute, other)
  }

  drafts.sort_with((a, b) => beats(b.standing, a.standing))
  drafts
}

fn Draft.groups_without(self, sheet: Sheet, substitute: Size) -> List<Frozen<Group>> {
  proved require have_shares(sheet.categories)
    and are_groups_for(sheet, @groups)
    and @is_contested(sheet, substitute)
  claim are_groups_for(sheet, result) and lack_just(@groups, result, substitute)

  List.filled_by(@groups.size, at => {
    index = @groups[at].members.find(substitute) else return @groups[at]
    Frozen.of(@groups[at].without(sheet, at, index))
  })
}
