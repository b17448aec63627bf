// Why a percentage that's rounded from its four places is right for the exact total.

part of rounding

pub proof fn given_is_right(report: Report, rules: Rules, given: Int) {
  require rules.goal is not :sum
  require if rules.goal is :weighted { report.breakdown.size == rules.categories.size }

  spec total = if rules.goal is :weighted {
    weighted_total(tallies_shown(rules.categories, report.breakdown))
  } else {
    percentage(report.earned.units, report.possible.units)
  }

  require total.denominator > 0 and given == as_given(total, rules)

  claim is_in_band_of(report, rules, given) and is_within_a_step(report, rules, given)
  claim is_nearest_if_in_band(report, rules, given)
  claim has_places_if_band_allows(report, rules, given)
  claim if rules.places is none { is_rounded_down(report, rules, given) }

  // Lines and halfway points are whole units, so four places are enough to tell which are reached.
  units = total.numerator.floor_div(total.denominator)
  prove every mark: Int { reaches(report, rules, mark) == (mark <= units) }

  places_are_right(units, rules)
}

proof fn places_are_right(units: Int, rules: Rules) {
  spec step = step_of(rules.places)
  spec given = with_places(units, rules)
  claim crosses_no_line(rules.bands, units, given) and given - step < units < given + step
  claim every other: Int {
    if other % step == 0 and crosses_no_line(rules.bands, units, other) {
      given % step == 0 and if other - step / 2 <= units < other + step / 2 { given == other }
    }
  }

  claim given % step == 0 or given == units
}
