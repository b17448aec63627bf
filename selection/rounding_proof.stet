// Why a percentage that's rounded from its four places is right for the exact total.

part of rounding

pub proof fn given_is_right(report: Report, rules: Rules, given: Int) {
  require rules.goal is not :sum
  require if rules.goal is :weighted { report.breakdown.size == rules.categories.size }

  spec total = if rules.goal is :weighted {
    weighted_total(tallies_shown(rules.categories, report.breakdown))
  } else {
    percentage(report.earned.units, report.possible.units)
  }

  require total.denominator > 0 and given == as_given(total, rules)

  claim is_in_band_of(report, rules, given) and is_within_a_step(report, rules, given)
  claim is_nearest_if_in_band(report, rules, given)
  claim has_places_if_band_allows(report, rules, given)
  claim if rules.places is none { is_rounded_down(report, rules, given) }

  // Lines and halfway points are whole units, so four places are enough to tell which are reached.
  units = total.numerator.floor_div(total.denominator)
  step = step_of(rules.places)
  prove is_rounded_down(report, rules, units)
  places_are_right(units, rules)

  // An `every` over Int only covers 64 bits, so each mark that may be beyond those is named.
  prove is_within_a_step(report, rules, given) by {
    reaches_up_to(report, rules, units, given - step + 1)

    // This is the mark a step above.
    reaches_up_to(report, rules, units, given + step)
  }

  // So are the halfway points. Without these steps, an importer's search may not find the proof.
  prove every nearest: Int {
    reaches(report, rules, nearest - step / 2) == (nearest - step / 2 <= units)
      and reaches(report, rules, nearest + step / 2) == (nearest + step / 2 <= units)
  } by {
    // This is the lower one.
    reaches_up_to(report, rules, units, nearest - step / 2)

    // This is the upper one.
    reaches_up_to(report, rules, units, nearest + step / 2)
  }

  // A number is in the exact total's band if it's in that of the four places.
  prove every other: Int {
    is_in_band_of(report, rules, other) == crosses_no_line(rules.bands, units, other)
  } by {
    same_band(report, rules, units, other)
  }

  // So is the number that's given, which may be beyond 64 bits.
  same_band(report, rules, units, given)
}

proof fn reaches_up_to(report: Report, rules: Rules, units: Int, mark: Int) {
  require is_rounded_down(report, rules, units)
  claim reaches(report, rules, mark) == (mark <= units)
}

proof fn same_band(report: Report, rules: Rules, units: Int, other: Int) {
  require is_rounded_down(report, rules, units)
  claim is_in_band_of(report, rules, other) == crosses_no_line(rules.bands, units, other)
}

proof fn places_are_right(units: Int, rules: Rules) {
  spec step = step_of(rules.places)
  spec given = with_places(units, rules)
  claim crosses_no_line(rules.bands, units, given) and given - step < units < given + step
  claim every other: Int {
    if other % step == 0 and crosses_no_line(rules.bands, units, other) {
      given % step == 0 and if other - step / 2 <= units < other + step / 2 { given == other }
    }
  }

  claim given % step == 0 or given == units
}
