// Checks the input, and turns its names into positions.

part sheet_proof

import ../counted { Category, Goal, Problem, Quota, Result, Status }
import ./lookup { are_categories_of, find_categories, find_misses }
import ./meaning {
  allows, can_be_dropped, can_replace, earned_in_place, is_entered, is_held_by_penalty, is_penalty,
  is_permitted, is_under_quota, optional_in, penalties_in, spares_extras, under_quota_in,
  with_points_in,
}
import ./points_limit
import ./scaling {
  Replacement, are_targets_of, even_replacements_of, is_replacement_for, keep_useful,
  replacement_for,
}
import ./subsets { is_subset, no_greater_sum, same_count }
import ./validity {
  are_within_limit, compulsory_in, has_room_for_compulsory, have_no_negative_possible,
  is_valid_sheet, largest_score, sheet_has_problem,
}

// The fewest and the most results that a category may drop. If it's sparing, they all have to have
// points possible.
pub data Drops { least: Int, most: Int, is_sparing: Bool }

pub type Sheet {
  pub readonly results: [Result],
  pub readonly categories: [Category],
  pub readonly goal: Goal,
  // For each result, the position of its category.
  pub readonly category_of: List<Size>,
  // For each result, the positions of those that it can replace.
  pub readonly targets_of: List<List<Size>>,
  // For each result whose targets all have the same points possible, its replacement for any of
  // them.
  pub readonly even_replacements: List<Replacement?>,
  // One for each category.
  pub readonly drops: List<Drops>,
}
  claim have_no_negative_possible(@results)
  claim are_within_limit(@results)
  claim are_categories_of(@results, @categories, @category_of)
  claim @targets_of.size == @results.size
  claim every at in 0..@results.size { are_targets_of(@results[at], @results, @targets_of[at]) }
  claim @even_replacements.size == @results.size
  claim every at, even in @even_replacements {
    if even is some(found) {
      is_replacement_for(@results[at], @results, @targets_of[at], found)
    }
  }

  claim @drops.size == @categories.size
  claim every at in 0..@categories.size {
    are_drops_of(@categories[at], @results, @goal, @drops[at])
  }

pub spec fn Sheet.permits(self, statuses: [Status]) -> Bool {
  is_permitted(@results, @categories, @goal, statuses)
}

pub spec fn Sheet.may_drop(self, at: Int) -> Bool {
  require 0 <= at < @results.size

  can_be_dropped(@results[at], @drops[@category_of[at]].is_sparing)
}

spec fn are_drops_of(category: Category, results: [Result], goal: Goal, drops: Drops) -> Bool {
  drops.is_sparing == spares_extras(results, category, goal)
    and 0 <= drops.least <= min(drops.most, optional_in(results, category.name, drops.is_sparing))
    and (drops.least == 0 or drops.least == drops.most)
    and every dropped in 0..=results.size {
      allows(results, category, goal, dropped) == (drops.least <= dropped <= drops.most)
    }
}

pub fn Sheet.new(results: [Result], categories: [Category], goal: Goal) -> Sheet fails Problem {
  claim if succeeds {
    result.results == results and result.categories == categories and result.goal == goal
  }

  claim succeeds == is_valid_sheet(results, categories, goal)
  claim if fails problem { sheet_has_problem(results, categories, goal, problem) }

  // This comes first, since the sums are only known to be too large if nothing can lower them.
  for entry in results {
    if entry.possible < 0 { fail :negative_possible(entry.name) }
  }

  var targets_of = find_misses(results)
  points_limit.check(results, targets_of)
  for at, entry in results { keep_useful(entry, results, edit targets_of[at]) }
  even_replacements = even_replacements_of(results, targets_of)
  category_of = find_categories(results, categories)
  drops = allowed_drops(results, categories, goal, category_of)
  Sheet { results, categories, goal, category_of, targets_of, even_replacements, drops }
}

pub fn Sheet.replacement(self, substitute: Size, miss: Size) -> Replacement {
  proved require substitute < @results.size and @targets_of[substitute].has(miss)
  claim result.earned.units == earned_in_place(@results[substitute], @results[miss])
  claim result.possible == @results[miss].possible

  @even_replacements[substitute] else replacement_for(@results[substitute], @results[miss])
}

// The results at these positions. Each is put in this category, since a substitute's own has no
// effect.
pub fn Sheet.results_for(self, category: Size, members: [Size]) -> List<Result> {
  proved require @are_members(category, members)
  claim result == @member_results(category, members)

  members.map(at => Result { ..@results[at], category: @categories[category].name })
}

// A sheet for one category by itself. `members` has all that count in it by default, and any
// substitutes. `results` is what `results_for` gives for them.
pub fn Sheet.narrowed(self, category: Size, members: [Size], results: [Result]) -> Sheet {
  proved require @are_members(category, members) and results == @member_results(category, members)
  claim result.results == results and result.categories == @categories[category..category + 1]
  claim result.goal == @goal

  var indexes = Map<Size, Size>()
  for index, at in members { indexes[at] = index }

  targets_of = members.map(at => @targets_among(category, members, indexes, at))
  prove every index in 0..results.size {
    are_targets_of(results[index], results, targets_of[index])
  } by {
    members_keep_targets(self, category, members, index, targets_of[index])
  }

  proof {
    members_are_within_limit(self, category, members)
    members_keep_drops(self, category, members)
  }

  Sheet {
    results,
    categories: @categories[category..category + 1],
    goal: @goal,
    category_of: List.filled(members.size, Size(0)),
    even_replacements: even_replacements_of(results, targets_of),
    targets_of,
    drops: [@drops[category]],
  }
}

// The same sheet of one category, under a quota that may drop up to `most`, and so keeps a result
// with points possible. A sheet borrows its categories, so the caller makes that one.
pub fn Sheet.with_fewer_drops(self, stricter: [Category], most: Size) -> Sheet {
  proved require @categories.size == 1 and @drops[0].is_sparing
  proved require stricter.size == 1
    and stricter[0] == Category { ..@categories[0], quota: :may_drop(most) }
  proved require most < with_points_in(@results, @categories[0].name)
  claim result.results == @results and result.categories == stricter and result.goal == @goal

  Sheet { ..self, categories: stricter, drops: [Drops { least: 0, most, is_sparing: true }] }
}

// A substitute's targets in one category, by their positions in `members`. Those with the most
// points possible are first, which speeds up the auction.
fn Sheet.targets_among(
  self,
  category: Size,
  members: [Size],
  indexes: Map<Size, Size>,
  at: Size,
) -> List<Size> {
  proved require @are_members(category, members) and at < @results.size
  proved require every index, member in members {
    indexes.get(member) is some(found) and found == index
  }

  claim @are_targets_among(category, members, at, result)

  var targets = List<Size>()
  for done, target in @targets_of[at] {
    invariant every found in targets { found < members.size }
    invariant every index, member in members {
      targets.has(Size(index)) == @targets_of[at][..done].has(member)
    }

    prove can_replace(@results[at], @results[target])
    prove members.has(target) == (@category_of[target] == category)
    if @category_of[target] == category { targets.push(indexes[target]) }
  }

  targets.sorted_by(index => -@results[members[index]].possible.units)
}

// Whether a result counts unless it's dropped or replaced.
pub fn counts_by_default(entry: Result) -> Bool {
  entry.score is not :excused and entry.role is not :substitute(_)
}

// Whether a result is one of those that its category's quota is about.
fn is_in_quota(entry: Result, is_sparing: Bool) -> Bool {
  counts_by_default(entry) and (entry.possible > 0 or not is_sparing)
}

pub fn Sheet.is_droppable(self, at: Size) -> Bool {
  proved require at < @results.size
  claim result == @may_drop(at)

  entry = @results[at]
  entry.role is :regular and is_in_quota(entry, @drops[@category_of[at]].is_sparing)
}

fn allowed_drops(
  results: [Result],
  categories: [Category],
  goal: Goal,
  category_of: [Size],
) -> List<Drops> fails Problem {
  proved require are_categories_of(results, categories, category_of)
  claim if succeeds {
    result.size == categories.size
      and every at in 0..categories.size { are_drops_of(categories[at], results, goal, result[at]) }
  }

  claim succeeds
    == every category in categories { has_room_for_compulsory(results, category, goal) }
  claim if fails problem { sheet_has_problem(results, categories, goal, problem) }

  is_sparing = find_sparing(results, categories, goal, category_of)
  var under_quota = List.filled(categories.size, 0), droppable = List.filled(categories.size, 0)
  var has_penalty = List.filled(categories.size, false)
  for at, entry in results {
    invariant every index, category in categories {
      under_quota[index] == under_quota_in(results[..at], category.name, is_sparing[index])
        and droppable[index] == optional_in(results[..at], category.name, is_sparing[index])
        and has_penalty[index] == (penalties_in(results[..at], category.name) > 0)
    }

    if counts_by_default(entry) and entry.possible == 0 and entry.earned() < 0 {
      has_penalty[category_of[at]] = true
    }

    if not is_in_quota(entry, is_sparing[category_of[at]]) { continue }
    under_quota[category_of[at]] += 1
    if entry.role is :regular { droppable[category_of[at]] += 1 }
  }

  var allowed = List<Drops>()
  for at, category in categories {
    // Each category so far has room for its compulsory results.
    invariant allowed.size == at and every done in 0..at {
      are_drops_of(categories[done], results, goal, allowed[done])
        and has_room_for_compulsory(results, categories[done], goal)
    }

    prove compulsory_in(results, category.name, is_sparing[at]) == under_quota[at] - droppable[at]
    is_held = has_penalty[at] and is_sparing[at] and category.share is some(:weight(_))

    // The counts are those that the rules speak of.
    prove under_quota[at] == under_quota_in(results, category.name, is_sparing[at])
      and droppable[at] == optional_in(results, category.name, is_sparing[at])
      and is_held == is_held_by_penalty(results, category, goal)
      and (not is_held or under_quota[at] > 0)
    (least, most) = drops_for(category.quota, under_quota[at], droppable[at], is_held)
    if least > droppable[at] { fail :too_many_compulsory(category.name) }
    allowed.push(Drops { least, most, is_sparing: is_sparing[at] })
  }

  allowed
}

// For each category, whether its results with no points possible always count.
fn find_sparing(
  results: [Result],
  categories: [Category],
  goal: Goal,
  category_of: [Size],
) -> List<Bool> {
  proved require are_categories_of(results, categories, category_of)
  claim result.size == categories.size
    and every at, category in categories { result[at] == spares_extras(results, category, goal) }

  var has_points = List.filled(categories.size, false)
  for at, entry in results {
    invariant every index, category in categories {
      has_points[index] == (with_points_in(results[..at], category.name) > 0)
    }

    if counts_by_default(entry) and entry.possible > 0 { has_points[category_of[at]] = true }
  }

  List.filled_by(categories.size, at => {
    Category { quota, share, .. } = categories[at]
    (goal is :ratio or share is some(:weight(_))) and quota is not :best(0) and has_points[at]
  })
}

// The fewest and the most. If a penalty holds the category in, it has to keep a result.
fn drops_for(quota: Quota, under_quota: Int, droppable: Int, is_held: Bool) -> (Int, Int) {
  match quota {
    :all => exactly(0)
    :best(count) => exactly(max(under_quota - count, 0))
    :may_drop(count) => (0, if is_held { min(count, under_quota - 1) } else { count })
    :must_drop(count) => exactly(min(count, min(droppable, max(under_quota - 1, 0))))
  }
}

fn exactly(count: Int) -> (Int, Int) { (count, count) }
