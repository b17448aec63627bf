// Checks that the scores, and the points possible, add up to no more than `max_points`.

import ../counted { Problem, Result, max_points }
import ./lookup { are_misses_of }
import ./meaning { earned_in_place }
import ./validity {
  all_possible, are_within_limit, have_no_negative_possible, largest_score, magnitude,
}

pub fn check(results: [Result], misses_of: [List<Size>]) fails Problem {
  proved require have_no_negative_possible(results) and misses_of.size == results.size
  proved require every at in 0..results.size { are_misses_of(results[at], results, misses_of[at]) }
  claim succeeds == are_within_limit(results)
  claim if fails problem { problem is :too_many_points }

  var earned: i128 = 0, possible: i128 = 0
  for at, entry in results {
    invariant earned == results[..at].sum(done => largest_score(done, results))
    invariant possible == all_possible(results[..at])
    invariant max(earned, possible) <= max_points.units

    earned += largest_of(entry, results, misses_of[at])
    possible += entry.possible.units
    if max(earned, possible) > max_points.units { fail :too_many_points }
  }
}

// The largest of a result's score and its scaled scores, ignoring signs.
fn largest_of(entry: Result, results: [Result], misses: [Size]) -> i128 fails Problem {
  proved require have_no_negative_possible(results)
    and entry.possible >= 0
    and are_misses_of(entry, results, misses)
  claim if succeeds { result == largest_score(entry, results) }
  claim if fails problem {
    problem is :too_many_points and largest_score(entry, results) > max_points.units
  }

  own = i128(entry.earned().units).abs()
  largest = misses.max_by(at => results[at].possible) else return own
  prove every at in misses {
    magnitude(earned_in_place(entry, results[at]))
      <= magnitude(earned_in_place(entry, results[largest]))
  } by {
    larger_scales_further(entry, results[at], results[largest])
  }

  max(own, i128(entry.scaled_score(results[largest]).units).abs())
}

proof fn larger_scales_further(entry: Result, small: Result, large: Result) {
  require 0 <= small.possible <= large.possible
  claim magnitude(earned_in_place(entry, small)) <= magnitude(earned_in_place(entry, large))
}
