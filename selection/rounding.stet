// Rounds a percentage to the places that the rules ask for.

part rounding_proof

import ../counted { Points, Problem, Report, Rules }
import ./bands { are_in_same_band }
import ./meaning {
  as_given, crosses_no_line, has_places_if_band_allows, is_in_band_of, is_nearest_if_in_band,
  is_rounded_down, is_within_a_step, reaches, step_of, tallies_shown, weighted_total, with_places,
}
import ./validity { has_valid_places, percentage }

// For each number of places that may be asked for, its step in the units of Points.
const steps: [Int; 4] = [10_000, 1_000, 100, 10]

pub fn check(rules: Rules) fails Problem {
  places = rules.places else return
  if not (0 <= places < steps.size) { fail :places_out_of_range(places) }
  if rules.goal is :sum { fail :unexpected_places }
}

// `units` is the exact percentage, rounded down to the units of Points. Each band's line and each
// halfway point is a whole number of those, so the answer is as if it were rounded just once.
// Returns none if the answer doesn't fit in Points.
pub fn percent(units: i128, rules: Rules) -> Points? {
  proved require has_valid_places(rules)
  spec given = with_places(units, rules)
  claim if result is some(points) {
    points.units == given
  } else {
    not (-(1 << 63) <= given < 1 << 63)
  }

  places = rules.places else return as_points(units)
  step = steps[places]
  excess = units.floor_mod(step)
  below = try units.checked_sub(excess)
  above = try below.checked_add(step)
  (nearer, farther) = if 2 * excess < step { (below, above) } else { (above, below) }

  // Rounding never moves a total across a band's line.
  if are_in_same_band(rules.bands, units, nearer) { return as_points(nearer) }
  if are_in_same_band(rules.bands, units, farther) { return as_points(farther) }
  as_points(units)
}

fn as_points(units: i128) -> Points? { Points.units(try Int.of(units)) }
