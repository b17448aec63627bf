// Guesses what a category's best ratio falls to when it loses a substitute, so that `best_ratio`
// can start close to that. A bad guess costs time, and never changes the ratio.

import ../counted { Points, max_points }
import ./best { Selection, are_modest }
import ./valuation { Rates }

// What a search found out on the way: its evidence, and what a unit earned was worth in it.
pub data Hints { ceilings: List<i128> = [], rate: i128 = 0 }

pub spec fn are_guesses(guesses: [Rates]) -> Bool {
  every guess in guesses { are_modest(guess) and guess.earned > 0 }
}

// Returns margins over ratios a little below the best that's left, if `best` loses the substitute
// at `at`, which earns `score` in it. The closer guess is first, and the last is the safe one.
pub fn Hints.guesses_without(self, best: Selection, at: Size, score: Points) -> List<Rates> {
  claim are_guesses(result)

  // At worst, the miss earns nothing and all else stays as it is.
  var losses: List<i128> = [score.units]

  // Other substitutes may make up for some of that, and its ceiling says about how much they can't.
  if @rate > 0 and @ceilings.get(at) is some(ceiling) and 0 <= ceiling / @rate < score.units {
    losses.insert(0, with_slack(ceiling / @rate))
  }

  losses
    .map(loss => margin_after(best, loss))
    .filter(
      guess => 0 < guess.earned <= max_points.units and guess.possible.abs() <= max_points.units
    )
}

// A ceiling tends to understate the loss, and a guess that's too high wastes a whole search. The
// exact slack matters little. slow/weighted.sh's inputs take about a tenth longer with none, and as
// long with an eighth or a half. But another guess can settle a tie another way.
fn with_slack(loss: i128) -> i128 { loss * 17 / 16 }

// A guess is only of use if it can be beaten, and not just equaled. So the ratio is that of one
// unit less than what `best` would earn after this loss.
fn margin_after(best: Selection, loss: i128) -> Rates {
  Rates { earned: best.possible.units, possible: loss + 1 - best.earned.units }
}
