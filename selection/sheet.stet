// The input once it has been checked, with all that the search needs to know of it.

part narrowing, narrowing_proof

import ../counted { Category, Goal, Problem, Result, Status }
import ./lookup { are_categories_of, find_categories, find_misses }
import ./meaning {
  all_fit, allows, can_be_dropped, can_replace, dropped_in, earned_in_place, is_entered, is_penalty,
  is_permitted, is_under_quota, optional_in, penalties_in, possible_at, possible_by, spares_extras,
  under_quota_in, with_points_in,
}
import ./points_limit
import ./quotas { Drops, allowed_drops, are_drops_of, counts_by_default }
import ./scaling {
  Replacement, are_targets_of, even_replacements_of, is_replacement_for, keep_useful,
  replacement_for,
}
import ./subsets { is_subset, no_greater_sum, same_count }
import ./validity {
  are_within_limit, have_no_negative_possible, is_valid_sheet, largest_score, sheet_has_problem,
}

pub type Sheet {
  pub readonly results: [Result],
  // The sheet has its own copy, so that `keeping_one` can return one with another quota.
  pub readonly categories: List<Category>,
  pub readonly goal: Goal,
  // For each result, the position of its category.
  pub readonly category_of: List<Size>,
  // For each result, the positions of those that it can replace.
  pub readonly targets_of: List<List<Size>>,
  // For each result whose targets all have the same points possible, its replacement for any of
  // them.
  pub readonly even_replacements: List<Replacement?>,
  // One for each category.
  pub readonly drops: List<Drops>,
}
  claim have_no_negative_possible(@results)
  claim are_within_limit(@results)
  claim are_categories_of(@results, @categories, @category_of)
  claim @targets_of.size == @results.size
  claim every at in 0..@results.size { are_targets_of(@results[at], @results, @targets_of[at]) }
  claim @even_replacements.size == @results.size
  claim every at, even in @even_replacements {
    if even is some(found) {
      is_replacement_for(@results[at], @results, @targets_of[at], found)
    }
  }

  claim @drops.size == @categories.size
  claim every at in 0..@categories.size {
    are_drops_of(@categories[at], @results, @goal, @drops[at])
  }

pub spec fn Sheet.permits(self, statuses: [Status]) -> Bool {
  is_permitted(@results, @categories, @goal, statuses)
}

pub spec fn Sheet.may_drop(self, at: Int) -> Bool {
  require 0 <= at < @results.size

  can_be_dropped(@results[at], @drops[@category_of[at]].is_sparing)
}

pub fn Sheet.new(results: [Result], categories: [Category], goal: Goal) -> Sheet fails Problem {
  claim if succeeds {
    result.results == results and result.categories == categories and result.goal == goal
  }

  claim succeeds == is_valid_sheet(results, categories, goal)
  claim if fails problem { sheet_has_problem(results, categories, goal, problem) }

  // This comes first, since the sums are only known to be too large if nothing can lower them.
  for entry in results {
    if entry.possible < 0 { fail :negative_possible(entry.name) }
  }

  var targets_of = find_misses(results)
  points_limit.check(results, targets_of)
  for at, entry in results { keep_useful(entry, results, edit targets_of[at]) }
  even_replacements = even_replacements_of(results, targets_of)
  category_of = find_categories(results, categories)
  drops = allowed_drops(results, categories, goal, category_of)
  Sheet { results, categories, goal, category_of, targets_of, even_replacements, drops }
}

pub fn Sheet.replacement(self, substitute: Size, miss: Size) -> Replacement {
  proved require substitute < @results.size and @targets_of[substitute].has(miss)
  claim result.earned.units == earned_in_place(@results[substitute], @results[miss])
  claim result.possible == @results[miss].possible

  @even_replacements[substitute] else replacement_for(@results[substitute], @results[miss])
}

pub fn Sheet.is_droppable(self, at: Size) -> Bool {
  proved require at < @results.size
  claim result == @may_drop(at)

  @drops[@category_of[at]].may_take(@results[at])
}
