// Works out a weighted total from the categories' points, and decides which to leave out.

import ../counted { Category, Points, Subtotal }
import ./fraction { Fraction }

// The best that a category can do, and what it has if it's emptied, where its quota allows that.
pub data Choice { best: Subtotal, emptied: Subtotal? }

// A weighted total in the units of Points, and the weight of the categories that aren't left out.
pub data Standing { total: Fraction, weight: i128 }

// Of two that have the same total, the one that leaves out less weight wins.
pub fn Standing.beats(self, other: Standing) -> Bool {
  order = @total.compare(other.total)
  order > 0 or (order == 0 and @weight > other.weight)
}

// Returns none if every weighted category is left out.
pub fn standing_of(categories: [Category], breakdown: [Subtotal]) -> Standing? {
  (mean, weight) = try mean_of(categories, breakdown)
  var on_top: i128 = 0
  for at, category in categories {
    if category.share is some(:on_top) { on_top += breakdown[at].earned.units }
  }

  Standing { total: mean.times(Points(100).units).plus_whole(on_top), weight }
}

// Each round empties the categories that are below the mean, which raises it. A few are enough.
pub fn best_breakdown(categories: [Category], choices: [Choice]) -> List<Subtotal> {
  var breakdown = choices.map(choice => choice.best)
  while mean_of(categories, breakdown) is some((mean, _)) {
    next = List.filled_by(choices.size, at => {
      subtotal = breakdown[at]
      emptied = choices[at].emptied else return subtotal
      is_below =
        not subtotal.is_left_out and mean.is_above(subtotal.earned.units, subtotal.possible.units)
      if is_below { emptied } else { subtotal }
    })

    if next == breakdown { break }
    breakdown = next
  }

  breakdown
}

// The average by weight of the ratios of the categories that aren't left out, and their weight.
fn mean_of(categories: [Category], breakdown: [Subtotal]) -> (Fraction, i128)? {
  var sum = Fraction.zero(), weights: i128 = 0
  for at, category in categories {
    Subtotal { earned, possible, .. } = breakdown[at]
    if category.share is some(:weight(weight)) and possible > 0 {
      sum = sum.plus(weight.units, earned.units, possible.units)
      weights += weight.units
    }
  }

  if weights == 0 { return none }
  (sum.over(weights), weights)
}
