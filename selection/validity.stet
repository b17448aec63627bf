// Which input is valid, and what each Problem says about input that isn't. Like meaning.stet, this
// is only for the claims, and calls none of the code that it judges.

import ../counted { Band, Category, Goal, Problem, Result, Rules, Status }
import ./meaning {
  Rational, as_given, can_replace, earned_by, earned_in_place, is_permitted, is_unbeaten_weighted,
  is_under_quota, possible_by, score_of, spares_extras, stands_in_for, tallies_of, weighted_total,
}

pub spec fn is_valid(results: [Result], rules: Rules) -> Bool {
  have_distinct_starts(rules.bands)
    and has_valid_places(rules)
    and is_valid_sheet(results, rules.categories, rules.goal)
    and if rules.goal is :weighted {
      have_shares(rules.categories) and combinations(results, results, rules.categories) <= 1024
    } else {
      every category in rules.categories { category.share is none }
    }
}

pub spec fn has_valid_places(rules: Rules) -> Bool {
  if rules.places is some(places) { 0 <= places <= 3 and rules.goal is not :sum } else { true }
}

pub spec fn have_shares(categories: [Category]) -> Bool {
  every category in categories {
    category.share is some(:on_top) or (category.share is some(:weight(weight)) and weight > 0)
  }
}

// Of `entries`, takes each that can replace misses in two or more categories, and multiplies
// together their numbers of categories.
pub spec fn combinations(entries: [Result], results: [Result], categories: [Category]) -> Int {
  claim result >= 1

  last = entries.last() else return 1
  reach = categories.count(category => can_replace_in(last, results, category.name))
  combinations(entries[..entries.size - 1], results, categories) * max(reach, 1)
}

pub spec fn can_replace_in(entry: Result, results: [Result], category: Str) -> Bool {
  any miss in results { miss.category == category and can_replace(entry, miss) }
}

pub spec fn is_valid_sheet(results: [Result], categories: [Category], goal: Goal) -> Bool {
  have_no_negative_possible(results)
    and are_within_limit(results)
    and have_valid_names(results)
    and are_distinct(categories.map(category => category.name[..]))
    and (every entry in results { has_category(categories, entry.category) })
    and (every category in categories { has_room_for_compulsory(results, category, goal) })
}

pub spec fn have_distinct_starts(bands: [Band]) -> Bool {
  every later in 0..bands.size {
    every at in 0..later { bands[at].from != bands[later].from }
  }
}

pub spec fn are_distinct(names: [Str]) -> Bool {
  every later in 0..names.size {
    every at in 0..later { names[at] != names[later] }
  }
}

pub spec fn have_no_negative_possible(results: [Result]) -> Bool {
  every entry in results { entry.possible >= 0 }
}

pub spec fn have_valid_names(results: [Result]) -> Bool {
  are_distinct(results.map(entry => entry.name[..]))
    and every entry in results { names_replaceable_results(entry, results) }
}

// The limit is README.md's 10^14 points, in units. It's written out so as not to follow the code's.
pub spec fn are_within_limit(results: [Result]) -> Bool {
  limit = 1_000_000_000_000_000_000
  all_earned(results) <= limit and all_possible(results) <= limit
}

// The scores of all the results, whether they count or not.
pub spec fn all_earned(results: [Result]) -> Int {
  results.sum(entry => largest_score(entry, results))
}

// The largest of a result's own score and its scaled scores for these misses, ignoring signs.
pub spec fn largest_score(entry: Result, misses: [Result]) -> Int {
  claim result >= magnitude(score_of(entry))
  claim every miss in misses {
    if stands_in_for(entry, miss) { result >= magnitude(earned_in_place(entry, miss)) }
  }

  claim result == magnitude(score_of(entry)) or any miss in misses {
    stands_in_for(entry, miss) and result == magnitude(earned_in_place(entry, miss))
  }

  last = misses.last() else return magnitude(score_of(entry))
  scaled = if stands_in_for(entry, last) { magnitude(earned_in_place(entry, last)) } else { 0 }
  max(largest_score(entry, misses[..misses.size - 1]), scaled)
}

pub spec fn magnitude(units: Int) -> Int { max(units, -units) }

pub spec fn all_possible(results: [Result]) -> Int { results.sum(entry => entry.possible.units) }

pub spec fn names_replaceable_results(entry: Result, results: [Result]) -> Bool {
  if entry.role is :substitute(names) {
    every name in names {
      any other in results { other.name == name and other.role is not :substitute(_) }
    }
  } else {
    true
  }
}

pub spec fn has_category(categories: [Category], name: Str) -> Bool {
  any category in categories { category.name == name }
}

pub spec fn has_room_for_compulsory(results: [Result], category: Category, goal: Goal) -> Bool {
  compulsory = compulsory_in(results, category.name, spares_extras(results, category, goal))
  if category.quota is :best(count) { compulsory <= count } else { true }
}

pub spec fn compulsory_in(results: [Result], category: Str, is_sparing: Bool) -> Int {
  results.count(entry => {
    entry.category == category and entry.role is :compulsory and is_under_quota(entry, is_sparing)
  })
}

pub spec fn are_ordinary(results: [Result]) -> Bool {
  every entry in results { 0 <= score_of(entry) <= entry.possible.units }
}

// Whether the input really has this problem, and the name in it is that of what's at fault.
pub spec fn has_problem(results: [Result], rules: Rules, problem: Problem) -> Bool {
  match problem {
    :duplicate_band(name) => repeats_a_start(rules.bands, name)
    :ratio_too_large => match rules.goal {
      :sum => false
      :ratio => has_huge_best_ratio(results, rules)
      :weighted => has_huge_best_weighted(results, rules)
    }
    :weight_not_positive(name) => any category in rules.categories {
      category.name == name and category.share is some(:weight(weight)) and weight <= 0
    }
    :missing_share(name) => rules.goal is :weighted
      and any category in rules.categories { category.name == name and category.share is none }
    :unexpected_share(name) => rules.goal is not :weighted
      and any category in rules.categories { category.name == name and category.share is not none }
    :too_many_combinations =>
      rules.goal is :weighted and combinations(results, results, rules.categories) > 1024
    :places_out_of_range(places) => rules.places == places and (places < 0 or places > 3)
    :unexpected_places => rules.goal is :sum and rules.places is not none
    else => sheet_has_problem(results, rules.categories, rules.goal, problem)
  }
}

pub spec fn sheet_has_problem(
  results: [Result],
  categories: [Category],
  goal: Goal,
  problem: Problem,
) -> Bool {
  match problem {
    :negative_possible(name) => any entry in results { entry.name == name and entry.possible < 0 }
    :too_many_compulsory(name) => any category in categories {
      category.name == name and not has_room_for_compulsory(results, category, goal)
    }
    :too_many_points => not are_within_limit(results)
    else => has_result_name_problem(results, problem)
      or has_category_name_problem(results, categories, problem)
  }
}

pub spec fn has_result_name_problem(results: [Result], problem: Problem) -> Bool {
  match problem {
    :duplicate_result(name) => is_repeated(results.map(entry => entry.name[..]), name)
    :unknown_result(_) | :replaces_substitute(_) => any entry in results {
      is_named_wrongly(entry, results, problem)
    }
    else => false
  }
}

pub spec fn has_category_name_problem(
  results: [Result],
  categories: [Category],
  problem: Problem,
) -> Bool {
  match problem {
    :duplicate_category(name) => is_repeated(categories.map(category => category.name[..]), name)
    :unknown_category(name) => not has_category(categories, name)
      and any entry in results { entry.category == name }
    else => false
  }
}

// Whether `entry` is a substitute that has this problem with one of the names that it gives.
pub spec fn is_named_wrongly(entry: Result, results: [Result], problem: Problem) -> Bool {
  entry.role is :substitute(names) and match problem {
    :unknown_result(name) => names.has(name) and every other in results { other.name != name }
    :replaces_substitute(name) => names.has(name)
      and any other in results { other.name == name and other.role is :substitute(_) }
    else => false
  }
}

pub spec fn is_repeated(names: [Str], name: Str) -> Bool {
  any later in 0..names.size {
    names[later] == name and any at in 0..later { names[at] == name }
  }
}

pub spec fn repeats_a_start(bands: [Band], name: Str) -> Bool {
  any later in 0..bands.size {
    bands[later].name == name and any at in 0..later { bands[at].from == bands[later].from }
  }
}

pub spec fn has_huge_best_ratio(results: [Result], rules: Rules) -> Bool {
  any best: List<Status> {
    has_best_ratio(results, rules.categories, best)
      and is_huge(percentage(earned_by(results, best), possible_by(results, best)), rules)
  }
}

pub spec fn has_best_ratio(results: [Result], categories: [Category], best: [Status]) -> Bool {
  is_permitted(results, categories, :ratio, best)
    and possible_by(results, best) > 0
    and every other: List<Status> {
      if is_permitted(results, categories, :ratio, other) and possible_by(results, other) > 0 {
        earned_by(results, other) * possible_by(results, best)
          <= earned_by(results, best) * possible_by(results, other)
      }
    }
}

pub spec fn percentage(earned: Int, possible: Int) -> Rational {
  Rational { numerator: earned * 1_000_000, denominator: possible }
}

pub spec fn has_huge_best_weighted(results: [Result], rules: Rules) -> Bool {
  categories = rules.categories
  any best: List<Status> {
    is_permitted(results, categories, :weighted, best)
      and is_unbeaten_weighted(
        results,
        categories,
        :weighted,
        tallies_of(results, categories, best),
      )
      and is_huge(weighted_total(tallies_of(results, categories, best)), rules)
  }
}

// Whether a percentage, rounded as the rules ask, is beyond the 64 bits of Points.
pub spec fn is_huge(total: Rational, rules: Rules) -> Bool {
  total.denominator > 0 and not (-(1 << 63) <= as_given(total, rules) < 1 << 63)
}
