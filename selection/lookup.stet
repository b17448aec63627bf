// Turns the names of results and categories into positions, and refuses any that's repeated or
// unknown.

import ../counted { Category, Problem, Result }
import ./meaning { stands_in_for }
import ./validity {
  are_distinct, has_category, has_category_name_problem, has_result_name_problem, have_valid_names,
  is_named_wrongly, is_repeated, names_replaceable_results,
}

pub spec fn are_categories_of(
  results: [Result],
  categories: [Category],
  category_of: [Size],
) -> Bool {
  category_of.size == results.size and every at in 0..results.size {
    category_of[at] < categories.size and every category in 0..categories.size {
      (category_of[at] == category) == (results[at].category == categories[category].name)
    }
  }
}

// These are the misses that a result has a score for, even one that's too low to replace them.
pub spec fn are_misses_of(entry: Result, results: [Result], misses: [Size]) -> Bool {
  (every miss in misses { miss < results.size })
    and every at in 0..results.size { misses.has(Size(at)) == stands_in_for(entry, results[at]) }
}

spec fn are_positions_of(names: [Str], positions: Map<Str, Size>) -> Bool {
  (every at, name in names { positions.get(name) is some(found) and found == at })
    and every name, at in positions { at < names.size and names[at] == name }
}

// For each result, the positions of the misses that it stands in for.
pub fn find_misses(results: [Result]) -> List<List<Size>> fails Problem {
  claim if succeeds {
    result.size == results.size
      and every at in 0..results.size { are_misses_of(results[at], results, result[at]) }
  }

  claim succeeds == have_valid_names(results)
  claim if fails problem { has_result_name_problem(results, problem) }

  names = results.map(entry => entry.name[..])
  positions = positions_by_name(names) catch repeated { fail :duplicate_result(repeated.name) }

  results.map(entry => misses_for(entry, results, positions))
}

fn misses_for(entry: Result, results: [Result], positions: Map<Str, Size>) -> List<Size>
    fails Problem {
  proved require are_positions_of(results.map(other => other.name[..]), positions)
  claim if succeeds { are_misses_of(entry, results, result) }
  claim succeeds == names_replaceable_results(entry, results)
  claim if fails problem { is_named_wrongly(entry, results, problem) }

  :substitute(names) = entry.role else return []
  var misses = List<Size>()
  for done, name in names {
    invariant every at in 0..results.size {
      misses.has(Size(at))
        == (stands_in_for(entry, results[at]) and names[..done].has(results[at].name))
    }

    named = positions.get(name) else fail :unknown_result(name)
    if results[named].role is :substitute(_) { fail :replaces_substitute(name) }
    if entry.score is :scored(_) and results[named].score is :missed { misses.push(named) }
  }

  misses
}

// For each result, the position of its category.
pub fn find_categories(results: [Result], categories: [Category]) -> List<Size> fails Problem {
  claim if succeeds { are_categories_of(results, categories, result) }
  claim succeeds
    == (are_distinct(categories.map(category => category.name[..]))
      and every entry in results { has_category(categories, entry.category) })
  claim if fails problem { has_category_name_problem(results, categories, problem) }

  names = categories.map(category => category.name[..])
  positions = positions_by_name(names) catch repeated { fail :duplicate_category(repeated.name) }

  var category_of = List<Size>()
  for entry in results {
    category_of.push(positions.get(entry.category) else fail :unknown_category(entry.category))
  }

  category_of
}

type Repeated { name: Text }

fn positions_by_name(names: [Str]) -> Map<Str, Size> fails Repeated {
  claim if succeeds { are_positions_of(names, result) }
  claim succeeds == are_distinct(names)
  claim if fails repeated { is_repeated(names, repeated.name) }

  var positions = Map<Str, Size>()
  for at, name in names {
    if positions.has(name) { fail Repeated { name } }
    positions[name] = at
  }

  positions
}
