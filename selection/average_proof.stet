// Why emptying the categories that are below the mean gives the best total. A category's excess is
// its weight times how far its ratio is above a given mean. The excesses add up to 0 at a
// breakdown's own mean, so it can't be beaten if no category could have a greater one.

part of average

spec fn exact_mean(tallies: [Tally]) -> Rational {
  sum = weighted_sum(tallies)
  Rational { numerator: sum.numerator, denominator: sum.denominator * kept_weight(tallies) }
}

spec fn ratio_of(subtotal: Subtotal) -> Rational {
  Rational { numerator: subtotal.earned.units, denominator: subtotal.possible.units }
}

spec fn is_to_be_emptied(mean: Rational, choice: Choice, subtotal: Subtotal) -> Bool {
  choice.emptied is not none and not subtotal.is_left_out and lead(mean, ratio_of(subtotal)) > 0
}

// Each category is at its best, or else it's been emptied and its best is below the mean.
spec fn empties_only_low(categories: [Category], choices: [Choice], breakdown: [Subtotal]) -> Bool {
  if not (breakdown.size == categories.size == choices.size) { return false }
  tallies = tallies_shown(categories, breakdown)
  every at, choice in choices {
    breakdown[at] == choice.best
      or (choice.emptied == breakdown[at]
        and choice.best.possible > 0
        and kept_weight(tallies) > 0
        and lead(exact_mean(tallies), ratio_of(choice.best)) > 0)
  }
}

// Like `excess`, it's scaled by the mean's denominator.
spec fn excess_of(tally: Tally, mean: Rational) -> Rational {
  if weight_of(tally) == 0 { return Rational { numerator: 0, denominator: 1 } }
  Rational {
    numerator: weight_of(tally)
      * (mean.denominator * tally.earned - mean.numerator * tally.possible),
    denominator: tally.possible,
  }
}

spec fn excess(tallies: [Tally], mean: Rational) -> Rational {
  sum = weighted_sum(tallies)
  Rational {
    numerator: mean.denominator * sum.numerator
      - mean.numerator * kept_weight(tallies) * sum.denominator,
    denominator: sum.denominator,
  }
}

spec fn added(a: Rational, b: Rational) -> Rational {
  Rational {
    numerator: a.numerator * b.denominator + b.numerator * a.denominator,
    denominator: a.denominator * b.denominator,
  }
}

// One category's excess is at least the other's, and greater if it keeps less weight.
spec fn outdoes(tally: Tally, other: Tally, mean: Rational) -> Bool {
  opaque

  margin = lead(excess_of(tally, mean), excess_of(other, mean))
  margin > 0 or (margin == 0 and weight_of(tally) >= weight_of(other))
}

proof fn when_it_outdoes(tally: Tally, other: Tally, mean: Rational) {
  spec mine = Rational { numerator: tally.earned, denominator: tally.possible }
  spec theirs = Rational { numerator: other.earned, denominator: other.possible }

  require tally.share == other.share,
    weight_of(tally) >= 0,
    weight_of(other) >= 0,
    mean.denominator > 0
  require if weight_of(tally) > 0 and weight_of(other) > 0 { lead(mine, theirs) >= 0 }
  require if weight_of(tally) > 0 and weight_of(other) == 0 { lead(mean, mine) <= 0 }
  require if weight_of(tally) == 0 and weight_of(other) > 0 { lead(mean, theirs) > 0 }

  claim outdoes(tally, other, mean)

  margin = lead(excess_of(tally, mean), excess_of(other, mean))
  if weight_of(tally) > 0 and weight_of(other) > 0 {
    prove margin == weight_of(tally) * mean.denominator * lead(mine, theirs)
  }
}

proof fn excess_grows(tallies: [Tally], mean: Rational) {
  require tallies.size > 0

  spec before = tallies[..tallies.size - 1]
  spec last = tallies[tallies.size - 1]
  claim kept_weight(tallies) == kept_weight(before) + weight_of(last)
  claim excess(tallies, mean) == added(excess(before, mean), excess_of(last, mean))
}

proof fn leads_add_up(a: Rational, b: Rational, c: Rational, d: Rational) {
  require a.denominator > 0, b.denominator > 0, c.denominator > 0, d.denominator > 0
  require lead(a, c) >= 0, lead(b, d) >= 0
  claim lead(added(a, b), added(c, d)) >= 0
  claim if lead(a, c) > 0 or lead(b, d) > 0 { lead(added(a, b), added(c, d)) > 0 }

  prove lead(added(a, b), added(c, d))
    == lead(a, c) * (b.denominator * d.denominator) + lead(b, d) * (a.denominator * c.denominator)
}

proof fn excesses_add_up(tallies: [Tally], other: [Tally], mean: Rational) {
  require tallies.size == other.size, every at, tally in tallies { outdoes(tally, other[at], mean) }
  decreases tallies.size

  spec margin = lead(excess(tallies, mean), excess(other, mean))
  claim margin > 0 or (margin == 0 and kept_weight(tallies) >= kept_weight(other))

  if tallies.size > 0 {
    last = tallies.size - 1
    excesses_add_up(tallies[..last], other[..last], mean)
    excess_grows(tallies, mean)
    excess_grows(other, mean)
    unfold outdoes(tallies[last], other[last], mean)
    leads_add_up(
      excess(tallies[..last], mean),
      excess_of(tallies[last], mean),
      excess(other[..last], mean),
      excess_of(other[last], mean),
    )
  }
}

proof fn lead_is_transitive(a: Rational, b: Rational, c: Rational) {
  require a.denominator > 0, b.denominator > 0, c.denominator > 0, lead(a, b) >= 0, lead(b, c) >= 0
  claim lead(a, c) >= 0
  claim if lead(a, b) > 0 or lead(b, c) > 0 { lead(a, c) > 0 }

  prove lead(a, c) * b.denominator == lead(a, b) * c.denominator + lead(b, c) * a.denominator
}

proof fn no_weight_no_sum(tallies: [Tally]) {
  require every tally in tallies { weight_of(tally) >= 0 }
  claim if kept_weight(tallies) == 0 { weighted_sum(tallies).numerator == 0 }

  if tallies.size > 0 { no_weight_no_sum(tallies[..tallies.size - 1]) }
}

// The excess over a mean has the sign of how far the tallies' own mean is above it.
proof fn excess_over_mean(tallies: [Tally], other: [Tally]) {
  spec mean = exact_mean(tallies)
  claim excess(tallies, mean).numerator == 0
  claim excess(other, mean).numerator == lead(exact_mean(other), mean)
}

proof fn emptying_raises_mean(
  categories: [Category],
  choices: [Choice],
  breakdown: [Subtotal],
  next: [Subtotal],
) {
  require have_shares(categories), are_choices_for(categories, choices)
  require empties_only_low(categories, choices, breakdown),
    next.size == breakdown.size,
    next != breakdown

  spec before = tallies_shown(categories, breakdown)
  spec after = tallies_shown(categories, next)
  spec mean = exact_mean(before)

  require kept_weight(before) > 0
  require every at, choice in choices {
    if is_to_be_emptied(mean, choice, breakdown[at]) {
      choice.emptied == next[at]
    } else {
      next[at] == breakdown[at]
    }
  }

  claim empties_only_low(categories, choices, next)
  claim next.count(subtotal => not subtotal.is_left_out)
    < breakdown.count(subtotal => not subtotal.is_left_out)

  prove mean.denominator > 0
  prove every at in 0..next.size { 0 <= weight_of(after[at]) <= weight_of(before[at]) }
  prove every at in 0..next.size { outdoes(after[at], before[at], mean) }

  prove kept_weight(after) < kept_weight(before)
  excesses_add_up(after, before, mean)
  excess_over_mean(before, after)
  prove lead(exact_mean(after), mean) > 0
  no_weight_no_sum(after)
  prove every at, choice in choices {
    if next[at] != choice.best { lead(exact_mean(after), ratio_of(choice.best)) > 0 }
  } by {
    lead_is_transitive(exact_mean(after), mean, ratio_of(choice.best))
  }
}

proof fn balanced_is_best(
  categories: [Category],
  choices: [Choice],
  breakdown: [Subtotal],
  other: [Tally],
) {
  require have_shares(categories), are_choices_for(categories, choices)
  require empties_only_low(categories, choices, breakdown), are_within(other, categories, choices)

  spec tallies = tallies_shown(categories, breakdown)
  spec mean = exact_mean(tallies)

  require kept_weight(tallies) == 0
    or every at, choice in choices { not is_to_be_emptied(mean, choice, breakdown[at]) }

  claim not is_better(other, tallies)

  prove every at in 0..other.size { weight_of(tallies[at]) >= 0 and weight_of(other[at]) >= 0 }
  if kept_weight(tallies) == 0 {
    prove every at in 0..other.size { weight_of(tallies[at]) == 0 }
    prove every at in 0..other.size { weight_of(other[at]) == 0 }
  } else {
    prove mean.denominator > 0
    prove every at in 0..other.size { outdoes(tallies[at], other[at], mean) } by {
      if weight_of(other[at]) > 0 and weight_of(tallies[at]) == 0 {
        theirs = Rational { numerator: other[at].earned, denominator: other[at].possible }
        lead_is_transitive(mean, ratio_of(choices[at].best), theirs)
      }

      when_it_outdoes(tallies[at], other[at], mean)
    }

    excesses_add_up(tallies, other, mean)
    excess_over_mean(tallies, other)
    prove points_on_top(other) <= points_on_top(tallies)
    if kept_weight(other) > 0 { higher_mean_is_higher(tallies, other) }
  }
}

proof fn higher_mean_is_higher(tallies: [Tally], other: [Tally]) {
  spec margin = lead(exact_mean(tallies), exact_mean(other))

  require kept_weight(tallies) > 0,
    kept_weight(other) > 0,
    points_on_top(other) <= points_on_top(tallies)
  require margin > 0 or (margin == 0 and kept_weight(tallies) >= kept_weight(other))

  claim not is_better(other, tallies)

  both = exact_mean(tallies).denominator * exact_mean(other).denominator
  prove lead(weighted_total(tallies), weighted_total(other))
    == 1_000_000 * margin + (points_on_top(tallies) - points_on_top(other)) * both
}
