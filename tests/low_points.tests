// In low-point scoring a race costs its place, a miss costs more, and the lowest total wins.

import counted { Points, Quota, Result, select }
import ./builders { by_sum, entry, scored }

const miss_cost = 11

type Place = Int where 1 <= it < miss_cost

// A place of none is a miss. This follows the advice on low-point scoring.
fn as_advised(places: [Place?]) -> List<Result> {
  List.filled_by(places.size, at => {
    place = places[at] else return entry("race {at}", :missed, 0)
    scored("race {at}", Points(-place), 0)
  })
}

fn cost_of(places: [Place?], quota: Quota) -> Points {
  -select(as_advised(places), by_sum(quota)).earned
}

test "missing a race doesn't beat winning it" {
  expect cost_of([1, 2, 3], :best(2)) == 3
  expect cost_of([1, 2, 3], :all) == 6
  expect cost_of([1, none, none], :best(2)) == 12
}

test "any series costs what its best races do" (places: List<Place?>, count: u8) {
  kept = count % (places.size + 2)
  costs = places.map(place => place else miss_cost).sorted()
  expect cost_of(places, :best(Size(kept))) == Points(costs.first_items(kept).sum())
}
