// Works out which misses each substitute can replace, which are its targets, and what it earns
// there.

import ../counted { Points, Result }
import ./lookup { are_misses_of }
import ./meaning { can_replace, earned_in_place }
import ./validity { are_within_limit, have_no_negative_possible }

// The points that count when a substitute replaces a miss.
pub data Replacement { earned: Points, possible: Points }

pub spec fn are_targets_of(entry: Result, results: [Result], targets: [Size]) -> Bool {
  (every target in targets { target < results.size })
    and every at in 0..results.size { targets.has(Size(at)) == can_replace(entry, results[at]) }
}

pub spec fn is_replacement_for(
  entry: Result,
  results: [Result],
  targets: [Size],
  found: Replacement,
) -> Bool {
  every target in targets {
    target < results.size
      and found.earned.units == earned_in_place(entry, results[target])
      and found.possible == results[target].possible
  }
}

// Leaves out repeats, and misses for which the substitute would earn nothing or less.
//
// Any order would bring the repeats together. The latest is first because the auction gives a tie
// to the first target. So of two misses that are alike it replaces the later, as the matching does.
pub fn keep_useful(entry: Result, results: [Result], edit misses: List<Size>) {
  proved require have_no_negative_possible(results)
    and entry.possible >= 0
    and are_misses_of(entry, results, misses)
  claim are_targets_of(entry, results, misses)

  misses.retain(at => entry.earned() > 0 and (entry.possible == 0 or results[at].possible > 0))
  misses.sort_by_int(at => -Int(at))
  misses.dedup()
}

// A substitute is even if its targets all have the same points possible. It's then scaled just
// once.
pub fn even_replacements_of(results: [Result], targets_of: [List<Size>]) -> List<Replacement?> {
  proved require have_no_negative_possible(results)
    and are_within_limit(results)
    and targets_of.size == results.size
  proved require every at in 0..results.size {
    are_targets_of(results[at], results, targets_of[at])
  }

  claim result.size == results.size and every at, even in result {
    if even is some(found) {
      is_replacement_for(results[at], results, targets_of[at], found)
    }
  }

  List.filled_by(results.size, at => even_replacement(results[at], results, targets_of[at]))
}

fn even_replacement(entry: Result, results: [Result], targets: [Size]) -> Replacement? {
  first = results[try targets.first()]
  if targets.any(at => results[at].possible != first.possible) { return none }
  replacement_for(entry, first)
}

pub fn replacement_for(substitute: Result, miss: Result) -> Replacement {
  earned = substitute.scaled_score(miss) catch _ {
    panic("the sheet's scores are within the limit")
  }

  Replacement { earned, possible: miss.possible }
}
