// Finds the best that one category can do by itself, with the substitutes that it's given.

import ../counted { Points, Result, Subtotal }
import ./average { Choice }
import ./best { Selection, best_ratio, best_sum, without_weight }
import ./sheet { Sheet, takes_a_place }
import ./valuation { Rates }

// The selections are of the members alone, and refer to them by their positions in `members`.
pub data Group {
  // The positions of the results that take a place in the category, and of its substitutes.
  members: List<Size>,
  // It has the best ratio, or the best sum if the category is on top.
  best: Selection,
  // It has no points possible, if the category has a weight and its quota allows that.
  emptied: Selection?,
}

// For each category, the results that take a place in it or can replace one that does. The
// substitutes come last, and best first, since the auction then has fewer of them to move.
pub fn all_members(sheet: Sheet) -> List<List<Size>> {
  var members = List.filled(sheet.categories.size, List<Size>())
  for at, entry in sheet.results {
    if takes_a_place(entry) { members[sheet.category_of[at]].push(at) }
  }

  var substitutes = List<Size>()
  for at, targets in sheet.targets_of {
    if not targets.is_empty() { substitutes.push(at) }
  }

  substitutes.sort_with((a, b) => has_higher_share(sheet.results[a], sheet.results[b]))
  for at in substitutes {
    for target in sheet.targets_of[at] {
      edit list = members[sheet.category_of[target]]
      if list.last() != at { list.push(at) }
    }
  }

  members
}

fn has_higher_share(a: Result, b: Result) -> Bool {
  i128(a.earned().units) * b.possible.units > i128(b.earned().units) * a.possible.units
}

pub fn Group.new(
  sheet: Sheet,
  category: Size,
  take members: List<Size>,
  guesses: [Rates] = [],
) -> Group {
  results = sheet.results_for(category, members)
  alone = sheet.narrowed(category, members, results)
  if sheet.categories[category].share is some(:on_top) {
    return Group { best: best_sum(alone), emptied: none, members }
  }

  best = best_ratio(alone, guesses)
  Group { emptied: if best.possible == 0 { best } else { emptied_of(alone) }, best, members }
}

// Most quotas are plainly too small to empty their category, which saves a search.
fn emptied_of(alone: Sheet) -> Selection? {
  with_weight = alone.results.count(entry => takes_a_place(entry) and entry.possible > 0)
  if with_weight > alone.drops[0].most { none } else { without_weight(alone) }
}

// The same group without the substitute at this position among its members.
pub fn Group.without(self, sheet: Sheet, category: Size, index: Size) -> Group {
  score: Points = if @best.statuses[index] is :replaces(miss) {
    sheet.replacement(@members[index], @members[miss]).earned
  } else {
    0
  }

  var members = copy @members
  members.remove(index)
  Group.new(sheet, category, members, @best.guesses_without(index, score))
}

pub fn Group.choice(self) -> Choice {
  Choice { best: @subtotal_of(@best), emptied: @emptied.map(emptied => @subtotal_of(emptied)) }
}

fn Group.subtotal_of(self, selection: Selection) -> Subtotal {
  is_left_out = @emptied is not none and selection.possible == 0
  Subtotal { earned: selection.earned, possible: selection.possible, is_left_out }
}
