// In low-point scoring a race costs its finishing position, a miss costs more, and the lowest total
// wins.

import counted { Band, Points, Quota, Result, Rules, select }
import ./builders { by_sum, entry, scored, standing_in }

const miss_cost = 11

type Finish = Int where 1 <= it < miss_cost

// A finish of none is a miss. This follows README.md's advice.
fn as_advised(finishes: [Finish?]) -> List<Result> {
  List.filled_by(
    finishes.size,
    at => scored("race {at}", Points(-(finishes[at] else miss_cost)), 0),
  )
}

fn cost_of(finishes: [Finish?], quota: Quota) -> Points {
  -select(as_advised(finishes), by_sum(quota)).earned
}

test "missing a race doesn't beat winning it" {
  expect cost_of([1, 2, 3], :best(2)) == 3
  expect cost_of([1, 2, 3], :all) == 6
  expect cost_of([1, none, none], :best(2)) == 12
}

test "the bands' lines are negated too" {
  bands = [Band { name: "Gold", from: -5 }, Band { name: "Silver", from: -12 }]
  rules = Rules { ..by_sum(:best(2)), bands }
  steady = select(as_advised([1, 2, 3]), rules)
  expect steady.total == :sum(-3) and steady.band?.name == "Gold"

  one_win = select(as_advised([1, none, none]), rules)
  expect one_win.total == :sum(-12) and one_win.band?.name == "Silver"

  one_second = select(as_advised([2, none, none]), rules)
  expect one_second.total == :sum(-13) and one_second.band is none
}

test "any series costs what its best races do" (finishes: List<Finish?>, count: u8) {
  kept = count % (finishes.size + 2)
  costs = finishes.map(finish => finish else miss_cost).sorted()
  expect cost_of(finishes, :best(Size(kept))) == Points(costs.first_items(kept).sum())
}

test "a make-up isn't used for a miss that's entered as a score" {
  results = as_advised([1, none, none]) + [standing_in(scored("make-up", -2, 0), ["race 1"])]
  report = select(results, by_sum(:best(2)))
  expect (report.total, report.statuses[3]) == (:sum(-12), :unused)
}

test "a make-up is used if each race scores what it saves over a miss" (
  finishes: List<Finish?>,
  make_up: Finish,
  count: u8,
) {
  races = List.filled_by(finishes.size, at => {
    finish = finishes[at] else return entry("race {at}", :missed, 0)
    scored("race {at}", Points(miss_cost - finish), 0)
  })

  substitute =
    standing_in(scored("make-up", Points(miss_cost - make_up), 0), races.map(race => race.name))
  kept = count % (finishes.size + 1)
  saved = select(races + [substitute], by_sum(:best(Size(kept)))).earned

  var made_up = copy finishes
  if finishes.find(none) is some(miss) { made_up[miss] = make_up }
  expect Points(miss_cost * kept) - saved == cost_of(made_up, :best(Size(kept)))
}
