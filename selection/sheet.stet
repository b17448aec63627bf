// Checks the input, and turns its names into positions.

import ../counted { Category, Problem, Quota, Result, max_points }
import ./meaning { allows, can_replace, entered_in, is_entered, is_optional, optional_in }
import ./validity {
  all_earned, all_possible, are_distinct, are_within_limit, compulsory_in, has_category,
  has_room_for_compulsory, have_valid_points, is_named_wrongly, is_repeated, is_valid_sheet,
  names_replaceable_results, sheet_has_problem,
}

// The fewest and the most results that a category may drop.
pub data Drops { least: Int, most: Int }

pub type Sheet {
  pub readonly results: [Result],
  pub readonly categories: [Category],
  // For each result, the position of its category.
  pub readonly category_of: List<Size>,
  // For each result, the positions of those that it can replace.
  pub readonly targets_of: List<List<Size>>,
  // One for each category.
  pub readonly drops: List<Drops>,
}
  claim every entry in @results { entry.possible >= 0 }
  claim are_within_limit(@results)
  claim are_categories_of(@results, @categories, @category_of)
  claim @targets_of.size == @results.size
  claim every at in 0..@results.size { are_targets_of(@results[at], @results, @targets_of[at]) }
  claim @drops.size == @categories.size
  claim every at in 0..@categories.size { are_drops_of(@categories[at], @results, @drops[at]) }

spec fn are_categories_of(results: [Result], categories: [Category], category_of: [Size]) -> Bool {
  category_of.size == results.size and every at in 0..results.size {
    category_of[at] < categories.size and every category in 0..categories.size {
      (category_of[at] == category) == (results[at].category == categories[category].name)
    }
  }
}

spec fn are_targets_of(entry: Result, results: [Result], targets: [Size]) -> Bool {
  (every target in targets { target < results.size })
    and every at in 0..results.size { targets.has(Size(at)) == can_replace(entry, results[at]) }
}

spec fn are_drops_of(category: Category, results: [Result], drops: Drops) -> Bool {
  0 <= drops.least <= min(drops.most, optional_in(results, category.name))
    and every dropped in 0..=results.size {
      allows(results, category, dropped) == (drops.least <= dropped <= drops.most)
    }
}

spec fn are_positions_of(names: [Text], positions: Map<Text, Size>) -> Bool {
  (every at, name in names { positions.get(name) is some(found) and found == at })
    and every name, at in positions { at < names.size and names[at] == name }
}

pub fn Sheet.new(results: [Result], categories: [Category]) -> Sheet fails Problem {
  claim if succeeds {
    result.results == results and result.categories == categories
  }

  claim succeeds == is_valid_sheet(results, categories)
  claim if fails problem { sheet_has_problem(results, categories, problem) }

  check_points(results)
  targets_of = find_targets(results)
  category_of = find_categories(results, categories)
  drops = allowed_drops(results, categories, category_of)
  Sheet { results, categories, category_of, targets_of, drops }
}

// Whether a result is one of those that its category's quota is about.
pub fn takes_a_place(entry: Result) -> Bool {
  entry.score is not :excused and entry.role is not :substitute(_)
}

pub fn is_droppable(entry: Result) -> Bool { takes_a_place(entry) and entry.role is :regular }

fn check_points(results: [Result]) fails Problem {
  claim succeeds == have_valid_points(results)
  claim if fails problem {
    problem is (:negative_possible(_) | :too_many_points)
      and sheet_has_problem(results, [], problem)
  }

  // This comes first, since the sums are only known to be too large if nothing can lower them.
  for entry in results {
    if entry.possible < 0 { fail :negative_possible(entry.name) }
  }

  var earned: i128 = 0, possible: i128 = 0
  for at, entry in results {
    invariant earned == all_earned(results[..at]) and possible == all_possible(results[..at])

    earned += i128(entry.earned().units).abs()
    possible += entry.possible.units
    if max(earned, possible) > max_points.units { fail :too_many_points }
  }
}

type Repeated { name: Text }

fn positions_by_name(names: [Text]) -> Map<Text, Size> fails Repeated {
  claim if succeeds { are_positions_of(names, result) }
  claim succeeds == are_distinct(names)
  claim if fails repeated { is_repeated(names, repeated.name) }

  var positions = Map<Text, Size>()
  for at, name in names {
    if positions.has(name) { fail Repeated { name } }
    positions[name] = at
  }

  positions
}

fn find_targets(results: [Result]) -> List<List<Size>> fails Problem {
  claim if succeeds {
    result.size == results.size
      and every at in 0..results.size { are_targets_of(results[at], results, result[at]) }
  }

  claim succeeds
    == (are_distinct(results.map(entry => entry.name))
      and every entry in results { names_replaceable_results(entry, results) })
  claim if fails problem {
    problem is (:duplicate_result(_) | :unknown_result(_) | :replaces_substitute(_))
      and sheet_has_problem(results, [], problem)
  }

  positions = positions_by_name(results.map(entry => entry.name)) catch repeated {
    fail :duplicate_result(repeated.name)
  }

  results.map(entry => targets_for(entry, results, positions))
}

fn targets_for(entry: Result, results: [Result], positions: Map<Text, Size>) -> List<Size>
    fails Problem {
  proved require are_positions_of(results.map(other => other.name), positions)
  claim if succeeds { are_targets_of(entry, results, result) }
  claim succeeds == names_replaceable_results(entry, results)
  claim if fails problem { is_named_wrongly(entry, results, problem) }

  :substitute(names) = entry.role else return []
  var targets = List<Size>()
  for done, name in names {
    invariant every at in 0..results.size {
      targets.has(Size(at))
        == (can_replace(entry, results[at]) and names[..done].has(results[at].name))
    }

    target = positions.get(name) else fail :unknown_result(name)
    if results[target].role is :substitute(_) { fail :replaces_substitute(name) }
    if entry.score is :scored(_) and results[target].score is :missed { targets.push(target) }
  }

  targets
}

fn find_categories(results: [Result], categories: [Category]) -> List<Size> fails Problem {
  claim if succeeds { are_categories_of(results, categories, result) }
  claim succeeds
    == (are_distinct(categories.map(category => category.name))
      and every entry in results { has_category(categories, entry.category) })
  claim if fails problem { sheet_has_problem(results, categories, problem) }

  positions = positions_by_name(categories.map(category => category.name)) catch repeated {
    fail :duplicate_category(repeated.name)
  }

  var category_of = List<Size>()
  for entry in results {
    category_of.push(positions.get(entry.category) else fail :unknown_category(entry.category))
  }

  category_of
}

fn allowed_drops(results: [Result], categories: [Category], category_of: [Size]) -> List<Drops>
    fails Problem {
  proved require are_categories_of(results, categories, category_of)
  claim if succeeds {
    result.size == categories.size
      and every at in 0..categories.size { are_drops_of(categories[at], results, result[at]) }
  }

  claim succeeds == every category in categories { has_room_for_compulsory(results, category) }
  claim if fails problem { sheet_has_problem(results, categories, problem) }

  var places = List.filled(categories.size, 0), droppable = List.filled(categories.size, 0)
  for at, entry in results {
    invariant every index, category in categories {
      places[index] == entered_in(results[..at], category.name)
        and droppable[index] == optional_in(results[..at], category.name)
    }

    if takes_a_place(entry) { places[category_of[at]] += 1 }
    if is_droppable(entry) { droppable[category_of[at]] += 1 }
  }

  var allowed = List<Drops>()
  for at, category in categories {
    invariant allowed.size == at

    prove compulsory_in(results, category.name) == places[at] - droppable[at]
    drops = drops_for(category.quota, places[at], droppable[at])
    if drops.least > droppable[at] { fail :too_many_compulsory(category.name) }
    allowed.push(drops)
  }

  allowed
}

fn drops_for(quota: Quota, places: Int, droppable: Int) -> Drops {
  match quota {
    :all => exactly(0)
    :best(count) => exactly(max(places - count, 0))
    :may_drop(count) => Drops { least: 0, most: count }
    :must_drop(count) => exactly(min(count, min(droppable, max(places - 1, 0))))
  }
}

fn exactly(count: Int) -> Drops { Drops { least: count, most: count } }
