// Works out which results each category's quota lets it drop, and how many.

import ../counted { Category, Goal, Problem, Result }
import ./lookup { are_categories_of }
import ./meaning {
  allows, optional_in, penalties_in, spares_extras, under_quota_in, with_points_in,
}
import ./validity { compulsory_in, has_room_for_compulsory, sheet_has_problem }

// The fewest and the most results that a category may drop. If it's sparing, its results with no
// points possible are outside the quota, and always count.
pub data Drops { least: Int, most: Int, is_sparing: Bool }

// How many results there are of some kind, and how many of those aren't compulsory.
data Count { all: Int = 0, optional: Int = 0 }

// All that a quota needs to know of the results that count in its category by default.
data Census { entered: Count = Count {}, with_points: Count = Count {}, has_penalty: Bool = false }

pub spec fn are_drops_of(category: Category, results: [Result], goal: Goal, drops: Drops) -> Bool {
  drops.is_sparing == spares_extras(results, category, goal)
    and 0 <= drops.least <= min(drops.most, optional_in(results, category.name, drops.is_sparing))
    and (drops.least == 0 or drops.least == drops.most)
    and every dropped in 0..=results.size {
      allows(results, category, goal, dropped) == (drops.least <= dropped <= drops.most)
    }
}

spec fn Count.is_of(self, results: [Result], category: Str, is_sparing: Bool) -> Bool {
  @all == under_quota_in(results, category, is_sparing)
    and @optional == optional_in(results, category, is_sparing)
}

spec fn Census.is_of(self, results: [Result], category: Str) -> Bool {
  @entered.is_of(results, category, false)
    and @with_points.is_of(results, category, true)
    and @has_penalty == (penalties_in(results, category) > 0)
}

// Whether a result counts unless it's dropped or replaced. It may still be outside the quota.
pub fn counts_by_default(entry: Result) -> Bool {
  entry.score is not :excused and entry.role is not :substitute(_)
}

// Whether this result of the category is one that may be dropped.
pub fn Drops.may_take(self, entry: Result) -> Bool {
  counts_by_default(entry) and entry.role is :regular and (entry.possible > 0 or not @is_sparing)
}

// Returns one for each category.
pub fn allowed_drops(
  results: [Result],
  categories: [Category],
  goal: Goal,
  category_of: [Size],
) -> List<Drops> fails Problem {
  proved require are_categories_of(results, categories, category_of)
  claim if succeeds {
    result.size == categories.size
      and every at in 0..categories.size { are_drops_of(categories[at], results, goal, result[at]) }
  }

  claim succeeds
    == every category in categories { has_room_for_compulsory(results, category, goal) }
  claim if fails problem { sheet_has_problem(results, categories, goal, problem) }

  censuses = take_censuses(results, categories, category_of)
  var allowed = List<Drops>()
  for at, category in categories {
    // Each category so far has room for its compulsory results.
    invariant allowed.size == at and every done in 0..at {
      are_drops_of(categories[done], results, goal, allowed[done])
        and has_room_for_compulsory(results, categories[done], goal)
    }

    proof drops_follow_the_rules(results, category, goal, censuses[at])
    allowed.push(
      drops_for(category, goal, censuses[at]) else fail :too_many_compulsory(category.name)
    )
  }

  allowed
}

// These are the rules on quotas. Returns none if the quota would have to drop a compulsory result.
fn drops_for(category: Category, goal: Goal, census: Census) -> Drops? {
  is_weighted = category.share is some(:weight(_))
  is_sparing = (goal is :ratio or is_weighted)
    and category.quota is not :best(0)
    and census.with_points.all > 0
  under_quota = if is_sparing { census.with_points } else { census.entered }
  all_but_one = max(under_quota.all - 1, 0)

  // A weighted category that kept no points possible would be left out, and its penalty with it.
  is_held = is_weighted and is_sparing and census.has_penalty
  (least, most) = match category.quota {
    :all => exactly(0)
    :best(count) => exactly(max(under_quota.all - count, 0))
    :may_drop(count) => (0, if is_held { min(count, all_but_one) } else { count })
    :must_drop(count) => exactly(min(count, min(under_quota.optional, all_but_one)))
  }

  if least > under_quota.optional { none } else { Drops { least, most, is_sparing } }
}

fn exactly(count: Int) -> (Int, Int) { (count, count) }

proof fn drops_follow_the_rules(results: [Result], category: Category, goal: Goal, census: Census) {
  require census.is_of(results, category.name)
  claim if drops_for(category, goal, census) is some(drops) {
    are_drops_of(category, results, goal, drops)
      and has_room_for_compulsory(results, category, goal)
  } else {
    not has_room_for_compulsory(results, category, goal)
  }

  is_sparing = spares_extras(results, category, goal)
  prove with_points_in(results, category.name) == census.with_points.all
  prove compulsory_in(results, category.name, is_sparing)
    == under_quota_in(results, category.name, is_sparing)
      - optional_in(results, category.name, is_sparing)
}

fn take_censuses(results: [Result], categories: [Category], category_of: [Size]) -> List<Census> {
  proved require are_categories_of(results, categories, category_of)
  claim result.size == categories.size
    and every at, category in categories { result[at].is_of(results, category.name) }

  var censuses = List.filled(categories.size, Census {})
  for at, entry in results {
    invariant censuses.size == categories.size and every index, category in categories {
      censuses[index].is_of(results[..at], category.name)
    }

    if counts_by_default(entry) { censuses[category_of[at]].add(entry) }
  }

  censuses
}

fn Census.add(edit self, entry: Result) {
  @entered.add(entry)
  if entry.possible > 0 { @with_points.add(entry) }
  if entry.possible == 0 and entry.earned() < 0 { @has_penalty = true }
}

fn Count.add(edit self, entry: Result) {
  @all += 1
  if entry.role is :regular { @optional += 1 }
}
