// Works out a weighted total from the categories' points, and decides which to leave out.

part average_proof

import ../counted { Category, Points, Subtotal }
import ./fraction { Fraction, lead }
import ./meaning {
  Rational, Tally, is_better, kept_weight, points_on_top, tallies_shown, weight_of, weighted_sum,
  weighted_total,
}
import ./validity { have_shares }

// The best that a category can do, and what it has if it's emptied, where its quota allows that.
pub data Choice { best: Subtotal, emptied: Subtotal? }

// A weighted total in the units of Points, and the weight of the categories that aren't left out.
pub data Standing { total: Fraction, weight: i128 }

pub spec fn is_standing_of(standing: Standing?, tallies: [Tally]) -> Bool {
  if standing is some(found) {
    0 < found.weight == kept_weight(tallies) and found.total.exact() == weighted_total(tallies)
  } else {
    kept_weight(tallies) == 0
  }
}

// Only a category with a weight can be emptied, and it's left out if it has no points possible.
pub spec fn is_choice_for(category: Category, choice: Choice) -> Bool {
  choice.best.possible >= 0
    and choice.best.is_left_out
      == (category.share is some(:weight(_)) and choice.best.possible == 0)
    and if choice.emptied is some(emptied) {
      category.share is some(:weight(_)) and emptied.possible == 0 and emptied.is_left_out
    } else {
      true
    }
}

pub spec fn are_choices_for(categories: [Category], choices: [Choice]) -> Bool {
  choices.size == categories.size
    and every at, choice in choices { is_choice_for(categories[at], choice) }
}

// Whether a tally is no better than what the choice offers.
pub spec fn is_within(tally: Tally, choice: Choice) -> Bool {
  best = choice.best
  if tally.share is some(:on_top) { return tally.earned <= best.earned.units }
  if tally.possible <= 0 { return choice.emptied is not none }
  best.possible > 0 and tally.earned * best.possible.units <= best.earned.units * tally.possible
}

pub spec fn are_within(tallies: [Tally], categories: [Category], choices: [Choice]) -> Bool {
  tallies.size == categories.size == choices.size and every at, tally in tallies {
    tally.share == categories[at].share and is_within(tally, choices[at])
  }
}

// Of two that have the same total, the one that leaves out less weight wins.
pub fn Standing.beats(self, other: Standing) -> Bool {
  order = @total.compare(other.total)
  order > 0 or (order == 0 and @weight > other.weight)
}

// Returns none if every weighted category is left out.
pub fn standing_of(categories: [Category], breakdown: [Subtotal]) -> Standing? {
  proved require have_shares(categories) and breakdown.size == categories.size
  spec tallies = tallies_shown(categories, breakdown)
  claim is_standing_of(result, tallies)

  (mean, weight) = try mean_of(categories, breakdown)
  var on_top: i128 = 0
  for at, category in categories {
    invariant on_top == points_on_top(tallies[..at]) and -(at << 63) <= on_top <= at << 63

    if category.share is some(:on_top) { on_top += breakdown[at].earned.units }
  }

  Standing { total: mean.times(Points(100).units).plus_whole(on_top), weight }
}

// Each round empties the categories that are below the mean, which raises it. A few are enough.
pub fn best_breakdown(categories: [Category], choices: [Choice]) -> List<Subtotal> {
  proved require have_shares(categories) and are_choices_for(categories, choices)
  claim result.size == choices.size
    and every at, choice in choices { result[at] == choice.best or choice.emptied == result[at] }

  claim every other: List<Tally> {
    if are_within(other, categories, choices) {
      not is_better(other, tallies_shown(categories, result))
    }
  }

  var breakdown = choices.map(choice => choice.best)
  while mean_of(categories, breakdown) is some((mean, _)) {
    // The mean only rises, so a category that's been emptied stays below it.
    invariant empties_only_low(categories, choices, breakdown)
    decreases breakdown.count(subtotal => not subtotal.is_left_out)

    next = List.filled_by(choices.size, at => emptied_if_below(mean, choices[at], breakdown[at]))
    if next == breakdown { break }
    proof emptying_raises_mean(categories, choices, breakdown, next)
    breakdown = next
  }

  prove every other: List<Tally> {
    if are_within(other, categories, choices) {
      not is_better(other, tallies_shown(categories, breakdown))
    }
  } by {
    balanced_is_best(categories, choices, breakdown, other)
  }

  breakdown
}

fn emptied_if_below(mean: Fraction, choice: Choice, subtotal: Subtotal) -> Subtotal {
  claim if is_to_be_emptied(mean.exact(), choice, subtotal) {
    choice.emptied == result
  } else {
    result == subtotal
  }

  emptied = choice.emptied else return subtotal
  is_below =
    not subtotal.is_left_out and mean.is_above(subtotal.earned.units, subtotal.possible.units)
  if is_below { emptied } else { subtotal }
}

// The average by weight of the ratios of the categories that aren't left out, and their weight.
fn mean_of(categories: [Category], breakdown: [Subtotal]) -> (Fraction, i128)? {
  proved require have_shares(categories) and breakdown.size == categories.size
  spec tallies = tallies_shown(categories, breakdown)
  claim if result is some((mean, weights)) {
    0 < weights == kept_weight(tallies) and mean.exact() == exact_mean(tallies)
  } else {
    kept_weight(tallies) == 0
  }

  var sum = Fraction.zero(), weights: i128 = 0
  for at, category in categories {
    invariant sum.exact() == weighted_sum(tallies[..at])
    invariant weights == kept_weight(tallies[..at]) and 0 <= weights <= at << 63

    Subtotal { earned, possible, .. } = breakdown[at]
    if category.share is some(:weight(weight)) and possible > 0 {
      sum = sum.plus(weight.units, earned.units, possible.units)
      weights += weight.units
    }
  }

  if weights == 0 { return none }
  (sum.over(weights), weights)
}
