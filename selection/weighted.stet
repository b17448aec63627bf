// Finds the selection with the best weighted total.
//
// Only the substitutes tie the categories together. A draft lets each category use any that it's
// given, even one that another uses too, so its total is a bound on what a real selection gets. If
// two categories do use one, the draft is split into one for each category that could have it.
// (This is branch and bound.)

import ../counted { Status, Subtotal }
import ./average { Standing, best_breakdown, standing_of }
import ./group { Group }
import ./sheet { Sheet }

pub data Outcome { statuses: List<Status>, breakdown: List<Subtotal>, standing: Standing? }

// There's a group and a subtotal for each category.
data Draft { groups: List<Frozen<Group>>, breakdown: List<Subtotal>, standing: Standing? }

// A category, and a position among its members.
data Seat { category: Size, index: Size }

type Seating =
  // For each result, where a category makes use of it.
  | settled(List<Seat?>)
  // Two categories use the substitute at this position.
  | contested(Size)

// `members` is what `group.all_members` gives.
pub fn best_weighted(sheet: Sheet, members: [List<Size>]) -> Outcome {
  groups = List.filled_by(members.size, at => Frozen.of(Group.new(sheet, at, members[at])))
  var drafts: List<Draft> = [Draft.new(sheet, groups)]
  var best: Outcome? = none
  while drafts.pop() is some(draft) {
    if best is some(found) and not beats(draft.standing, found.standing) { continue }
    match draft.seating(sheet) {
      :settled(seats) => best = draft.outcome(sheet, seats)
      :contested(substitute) => drafts.append(draft.split(sheet, substitute))
    }
  }

  best else panic("splitting a draft always ends in one that's settled")
}

// Any total beats none.
fn beats(standing: Standing?, other: Standing?) -> Bool {
  standing is some(mine) and if other is some(theirs) { mine.beats(theirs) } else { true }
}

fn Draft.new(sheet: Sheet, take groups: List<Frozen<Group>>) -> Draft {
  breakdown = best_breakdown(sheet.categories, groups.map(group => group.choice()))
  Draft { standing: standing_of(sheet.categories, breakdown), breakdown, groups }
}

// The statuses of one category's members.
fn Draft.statuses_in(self, category: Size) -> [Status] {
  group = @groups[category]
  if @breakdown[category].is_left_out and group.emptied is some(emptied) { return emptied.statuses }
  group.best.statuses
}

fn Draft.seating(self, sheet: Sheet) -> Seating {
  var seats: List<Seat?> = List.filled_by(sheet.results.size, _ => none)
  for category, group in @groups {
    for index, status in @statuses_in(category) {
      if status is :unused { continue }
      at = group.members[index]
      if seats[at] is not none { return :contested(at) }
      seats[at] = Seat { category, index }
    }
  }

  :settled(seats)
}

fn Draft.outcome(self, sheet: Sheet, seats: [Seat?]) -> Outcome {
  statuses = List.filled_by(seats.size, at => {
    seat = seats[at] else {
      return if sheet.results[at].score is :excused { Status.excused } else { Status.unused }
    }

    members = @groups[seat.category].members
    match @statuses_in(seat.category)[seat.index] {
      :replaced_by(other) => Status.replaced_by(members[other])
      :replaces(other) => Status.replaces(members[other])
      status => status
    }
  })

  Outcome { statuses, breakdown: @breakdown, standing: @standing }
}

// Returns a draft for each category that has this substitute, in which no other has it. The highest
// is last, so it's tried first and may rule out the others.
fn Draft.split(self, sheet: Sheet, substitute: Size) -> List<Draft> {
  without = List.filled_by(@groups.size, at => {
    index = @groups[at].members.find(substitute) else return @groups[at]
    Frozen.of(@groups[at].without(sheet, at, index))
  })

  var drafts = List<Draft>()
  for at, group in @groups {
    if not group.members.has(substitute) { continue }
    var groups = copy without
    groups[at] = group
    drafts.push(Draft.new(sheet, groups))
  }

  drafts.sort_with((a, b) => beats(b.standing, a.standing))
  drafts
}
