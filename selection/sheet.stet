// Checks the input, and turns its names into positions.

part sheet_proof

import ../counted { Category, Goal, Problem, Result, Status }
import ./lookup { are_categories_of, find_categories, find_misses }
import ./meaning {
  can_be_dropped, can_replace, earned_in_place, is_entered, is_penalty, is_permitted,
  is_under_quota, optional_in, penalties_in, spares_extras, under_quota_in, with_points_in,
}
import ./points_limit
import ./quotas { Drops, allowed_drops, are_drops_of }
import ./scaling {
  Replacement, are_targets_of, even_replacements_of, is_replacement_for, keep_useful,
  replacement_for,
}
import ./subsets { is_subset, no_greater_sum, same_count }
import ./validity {
  are_within_limit, have_no_negative_possible, is_valid_sheet, largest_score, sheet_has_problem,
}

pub type Sheet {
  pub readonly results: [Result],
  pub readonly categories: [Category],
  pub readonly goal: Goal,
  // For each result, the position of its category.
  pub readonly category_of: List<Size>,
  // For each result, the positions of those that it can replace.
  pub readonly targets_of: List<List<Size>>,
  // For each result whose targets all have the same points possible, its replacement for any of
  // them.
  pub readonly even_replacements: List<Replacement?>,
  // One for each category.
  pub readonly drops: List<Drops>,
}
  claim have_no_negative_possible(@results)
  claim are_within_limit(@results)
  claim are_categories_of(@results, @categories, @category_of)
  claim @targets_of.size == @results.size
  claim every at in 0..@results.size { are_targets_of(@results[at], @results, @targets_of[at]) }
  claim @even_replacements.size == @results.size
  claim every at, even in @even_replacements {
    if even is some(found) {
      is_replacement_for(@results[at], @results, @targets_of[at], found)
    }
  }

  claim @drops.size == @categories.size
  claim every at in 0..@categories.size {
    are_drops_of(@categories[at], @results, @goal, @drops[at])
  }

pub spec fn Sheet.permits(self, statuses: [Status]) -> Bool {
  is_permitted(@results, @categories, @goal, statuses)
}

pub spec fn Sheet.may_drop(self, at: Int) -> Bool {
  require 0 <= at < @results.size

  can_be_dropped(@results[at], @drops[@category_of[at]].is_sparing)
}

pub fn Sheet.new(results: [Result], categories: [Category], goal: Goal) -> Sheet fails Problem {
  claim if succeeds {
    result.results == results and result.categories == categories and result.goal == goal
  }

  claim succeeds == is_valid_sheet(results, categories, goal)
  claim if fails problem { sheet_has_problem(results, categories, goal, problem) }

  // This comes first, since the sums are only known to be too large if nothing can lower them.
  for entry in results {
    if entry.possible < 0 { fail :negative_possible(entry.name) }
  }

  var targets_of = find_misses(results)
  points_limit.check(results, targets_of)
  for at, entry in results { keep_useful(entry, results, edit targets_of[at]) }
  even_replacements = even_replacements_of(results, targets_of)
  category_of = find_categories(results, categories)
  drops = allowed_drops(results, categories, goal, category_of)
  Sheet { results, categories, goal, category_of, targets_of, even_replacements, drops }
}

pub fn Sheet.replacement(self, substitute: Size, miss: Size) -> Replacement {
  proved require substitute < @results.size and @targets_of[substitute].has(miss)
  claim result.earned.units == earned_in_place(@results[substitute], @results[miss])
  claim result.possible == @results[miss].possible

  @even_replacements[substitute] else replacement_for(@results[substitute], @results[miss])
}

// The results at these positions. Each is put in this category, since a substitute's own has no
// effect.
pub fn Sheet.results_for(self, category: Size, members: [Size]) -> List<Result> {
  proved require @are_members(category, members)
  claim result == @member_results(category, members)

  members.map(at => Result { ..@results[at], category: @categories[category].name })
}

// A sheet for one category by itself. `members` has all that count in it by default, and any
// substitutes. `results` is what `results_for` gives for them.
pub fn Sheet.narrowed(self, category: Size, members: [Size], results: [Result]) -> Sheet {
  proved require @are_members(category, members) and results == @member_results(category, members)
  claim result.results == results and result.categories == @categories[category..category + 1]
  claim result.goal == @goal

  var indexes = Map<Size, Size>()
  for index, at in members { indexes[at] = index }

  targets_of = members.map(at => @targets_among(category, members, indexes, at))
  prove every index in 0..results.size {
    are_targets_of(results[index], results, targets_of[index])
  } by {
    members_keep_targets(self, category, members, index, targets_of[index])
  }

  proof {
    members_are_within_limit(self, category, members)
    members_keep_drops(self, category, members)
  }

  Sheet {
    results,
    categories: @categories[category..category + 1],
    goal: @goal,
    category_of: List.filled(members.size, Size(0)),
    even_replacements: even_replacements_of(results, targets_of),
    targets_of,
    drops: [@drops[category]],
  }
}

// The same sheet of one category, under a quota that may drop up to `most`, and so keeps a result
// with points possible. A sheet borrows its categories, so the caller makes that one.
pub fn Sheet.with_fewer_drops(self, stricter: [Category], most: Size) -> Sheet {
  proved require @categories.size == 1 and @drops[0].is_sparing
  proved require stricter.size == 1
    and stricter[0] == Category { ..@categories[0], quota: :may_drop(most) }
  proved require most < with_points_in(@results, @categories[0].name)
  claim result.results == @results and result.categories == stricter and result.goal == @goal

  Sheet { ..self, categories: stricter, drops: [Drops { least: 0, most, is_sparing: true }] }
}

// A substitute's targets in one category, by their positions in `members`. Those with the most
// points possible are first, which speeds up the auction.
fn Sheet.targets_among(
  self,
  category: Size,
  members: [Size],
  indexes: Map<Size, Size>,
  at: Size,
) -> List<Size> {
  proved require @are_members(category, members) and at < @results.size
  proved require every index, member in members {
    indexes.get(member) is some(found) and found == index
  }

  claim @are_targets_among(category, members, at, result)

  var targets = List<Size>()
  for done, target in @targets_of[at] {
    invariant every found in targets { found < members.size }
    invariant every index, member in members {
      targets.has(Size(index)) == @targets_of[at][..done].has(member)
    }

    prove can_replace(@results[at], @results[target])
    prove members.has(target) == (@category_of[target] == category)
    if @category_of[target] == category { targets.push(indexes[target]) }
  }

  targets.sorted_by(index => -@results[members[index]].possible.units)
}

pub fn Sheet.is_droppable(self, at: Size) -> Bool {
  proved require at < @results.size
  claim result == @may_drop(at)

  @drops[@category_of[at]].may_take(@results[at])
}
