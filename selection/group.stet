// Finds the best that one category can do by itself, with the substitutes that it's given.

part group_proof

import ../counted { Points, Result, Status, Subtotal }
import ./average { Choice, is_choice_for, is_within }
import ./best { Selection, best_in_category, best_sum }
import ./guesses { Hints, are_guesses }
import ./meaning {
  Tally, all_fit, can_replace, dropped_in, earned_at, earned_by, earned_in, goes_to,
  has_fitting_status, is_entered, is_permitted, meets_quota, possible_at, possible_by, possible_in,
}
import ./quotas { counts_by_default }
import ./sheet { Sheet, members_keep_quota }
import ./subsets { is_subset, same_sum }
import ./validity { can_replace_in, have_shares }
import ./valuation { Rates }

// The selections are of the members alone, and refer to them by their positions in `members`.
pub data Group {
  // The positions of the results that count in the category by default, and of its substitutes.
  members: List<Size>,
  // It has the best ratio, or the best sum if the category is on top.
  best: Selection,
  // It has no points possible, if the category has a weight and its quota allows that.
  emptied: Selection?,
  // For finding the best ratio again, if the group loses a substitute.
  hints: Hints = Hints {},
}

// Its selections are permitted, and no selection that keeps to its members does better there.
pub spec fn Group.is_for(self, sheet: Sheet, category: Int) -> Bool {
  opaque

  sheet.are_members(category, @members)
    and is_selection_of(sheet, category, @members, @best)
    and is_choice_for(sheet.categories[category], @choice())
    and (if @emptied is some(emptied) {
      is_selection_of(sheet, category, @members, emptied)
        and (@best.possible > 0 or emptied.earned == @best.earned)
    } else {
      true
    })
    and every other: List<Status> {
      if sheet.permits(other) and keeps_to(sheet, category, @members, other) {
        is_within(tally_in(sheet, category, other), @choice())
      }
    }
}

pub spec fn are_all_members(sheet: Sheet, members: [List<Size>]) -> Bool {
  members.size == sheet.categories.size and every category, list in members {
    is_subset(list, sheet.results.size) and every at, entry in sheet.results {
      list.has(Size(at))
        == if is_entered(entry) {
          sheet.category_of[at] == category
        } else {
          can_replace_in(entry, sheet.results, sheet.categories[category].name)
        }
    }
  }
}

// For each category, the results that count in it by default or can replace one that does. The
// substitutes come last, and best first, since the auction then has fewer of them to move.
pub fn all_members(sheet: Sheet) -> List<List<Size>> {
  claim are_all_members(sheet, result)

  var members = List.filled(sheet.categories.size, List<Size>())
  for at, entry in sheet.results {
    invariant members.size == sheet.categories.size and every category, list in members {
      is_subset(list, at) and every done in 0..at {
        list.has(Size(done))
          == (is_entered(sheet.results[done]) and sheet.category_of[done] == category)
      }
    }

    if counts_by_default(entry) { members[sheet.category_of[at]].push(at) }
  }

  substitutes = best_substitutes_first(sheet)
  for done, at in substitutes {
    invariant members.size == sheet.categories.size and every category, list in members {
      has_enrolled(sheet, category, list, substitutes[..done])
    }

    prove at < sheet.results.size
      and sheet.targets_of[at].size > 0
      and not substitutes[..done].has(at)
    prove can_replace(sheet.results[at], sheet.results[sheet.targets_of[at][0]])
    spec before = members
    enroll(sheet, at, edit members)
    prove every category, list in members {
      has_enrolled(sheet, category, list, substitutes[..done + 1])
    } by {
      one_more_enrolled(sheet, category, before[category], substitutes[..done], at)
    }
  }

  prove every category, list in members {
    every at, entry in sheet.results {
      is_entered(entry)
        or list.has(Size(at))
          == can_replace_in(entry, sheet.results, sheet.categories[category].name)
    }
  } by {
    reaches_by_name(sheet, at, category)
  }

  members
}

// Adds a substitute to each category in which it can replace a miss.
fn enroll(sheet: Sheet, at: Size, edit members: List<List<Size>>) {
  proved require at < sheet.results.size and members.size == sheet.categories.size
  proved require every list in members { not list.has(at) }
  claim members.size == sheet.categories.size and every category, list in members {
    list
      == if reaches(sheet, sheet.targets_of[at], category) {
        (old members)[category] + [at]
      } else {
        (old members)[category]
      }
  }

  for done, target in sheet.targets_of[at] {
    invariant members.size == sheet.categories.size and every category, list in members {
      list
        == if reaches(sheet, sheet.targets_of[at][..done], category) {
          (old members)[category] + [at]
        } else {
          (old members)[category]
        }
    }

    edit list = members[sheet.category_of[target]]
    if list.last() != at { list.push(at) }
  }
}

fn best_substitutes_first(sheet: Sheet) -> List<Size> {
  claim is_subset(result, sheet.results.size)
  claim every at, targets in sheet.targets_of { result.has(Size(at)) == (targets.size > 0) }

  var substitutes = List<Size>()
  for at, targets in sheet.targets_of {
    invariant is_subset(substitutes, at)
    invariant every done in 0..at {
      substitutes.has(Size(done)) == (sheet.targets_of[done].size > 0)
    }

    if not targets.is_empty() { substitutes.push(at) }
  }

  substitutes.sort_with((a, b) => has_higher_share(sheet.results[a], sheet.results[b]))
  substitutes
}

fn has_higher_share(a: Result, b: Result) -> Bool {
  i128(a.earned().units) * b.possible.units > i128(b.earned().units) * a.possible.units
}

pub fn Group.new(
  sheet: Sheet,
  category: Size,
  take members: List<Size>,
  guesses: [Rates] = [],
) -> Group {
  proved require have_shares(sheet.categories)
    and sheet.are_members(category, members)
    and are_guesses(guesses)
  claim result.is_for(sheet, category) and result.members == members

  results = sheet.results_for(category, members)
  alone = sheet.narrowed(category, members, results)
  prove every other: List<Status> {
    if sheet.permits(other) and keeps_to(sheet, category, members, other) {
      any local: List<Status> {
        alone.permits(local)
          and earned_by(alone.results, local) == tally_in(sheet, category, other).earned
          and 0 <= possible_by(alone.results, local) == tally_in(sheet, category, other).possible
      }
    }
  } by {
    seen_is_permitted(sheet, category, members, other)
  }

  if sheet.categories[category].share is some(:on_top) {
    return Group { best: best_sum(alone), emptied: none, members }
  }

  (found, emptied) = best_in_category(alone, guesses)
  Group { members, best: take found.selection, emptied, hints: take found.hints }
}

// The same group without the substitute at this position among its members.
pub fn Group.without(self, sheet: Sheet, category: Size, index: Size) -> Group {
  proved require have_shares(sheet.categories)
    and @is_for(sheet, category)
    and index < @members.size
  proved require not is_entered(sheet.results[@members[index]])
  claim result.is_for(sheet, category) and result.members.size == @members.size - 1
  claim every at: Size {
    result.members.has(at) == (@members.has(at) and at != @members[index])
  }

  score: Points = if @best.statuses[index] is :replaces(miss) {
    sheet.replacement(@members[index], @members[miss]).earned
  } else {
    0
  }

  var members = copy @members
  members.remove(index)
  Group.new(sheet, category, members, @hints.guesses_without(@best, index, score))
}

pub fn Group.choice(self) -> Choice {
  Choice { best: @subtotal_of(@best), emptied: @emptied.map(emptied => @subtotal_of(emptied)) }
}

fn Group.subtotal_of(self, selection: Selection) -> Subtotal {
  is_left_out = @emptied is not none and selection.possible == 0
  Subtotal { earned: selection.earned, possible: selection.possible, is_left_out }
}
