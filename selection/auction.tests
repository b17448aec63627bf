import random

fn uneven(value: i128, take targets: List<Size>, take discounts: List<i128>) -> Remover {
  Remover { value, least: 0, most: 1, targets, is_alone: false, discounts }
}

test "a newcomer moves another to a slot where less is lost" {
  removers = [uneven(50, [0, 1], [40, 0]), uneven(90, [0, 1], [72, 0])]
  expect solve([0, 0], removers, 0).fates == [:removed_by(0), :removed_by(1)]
}

test "a drop that's required moves to a result that it costs to lose" {
  drop = Remover { value: 0, least: 1, most: 1, targets: [0, 1], is_alone: false }
  expect solve([0, 3], [drop, uneven(4, [0], [0])], 1).fates == [:removed_by(1), :removed_by(0)]
  expect solve([0, 5], [drop, uneven(4, [0], [0])], 1).fates == [:removed_by(0), :kept]
}

test "two results aren't removed where one does as much good" {
  removers = [uneven(10, [0, 1], [0, 5]), uneven(5, [0], [0])]
  expect solve([0, 0], removers, 0).fates == [:removed_by(0), :kept]
  expect solve([0, 0], removers.reversed(), 0).fates == [:removed_by(1), :kept]
}

// What the slots add up to, and the number of removals, negated. It's none if a limit is broken.
fn merit(values: [i128], removers: [Remover], fates: [Fate]) -> (i128, Int)? {
  var total: i128 = 0, held = List.filled(removers.size, 0)
  for at, fate in fates {
    if fate is :removed_by(holder) {
      index = try removers[holder].targets.find(at)
      total += removers[holder].value - (removers[holder].discounts.get(index) else 0)
      held[holder] += 1
    } else {
      total += values[at]
    }
  }

  for at, remover in removers {
    if not (remover.least <= held[at] <= remover.most) { return none }
  }

  (total, -held.sum())
}

fn every_outcome(count: Int, removers: [Remover]) -> List<List<Fate>> {
  var outcomes: List<List<Fate>> = [[]]
  for at in 0..count {
    var choices: List<Fate> = [:kept]
    for holder, remover in removers {
      if remover.targets.has(Size(at)) { choices.push(:removed_by(holder)) }
    }

    outcomes = outcomes.flat_map(start => choices.map(fate => start + [fate]))
  }

  outcomes
}

test "no outcome is worth more, or as much with fewer removals" (seed: u64) {
  var rng = random.new(seed)
  for _ in 0..10 {
    values = List.filled_by(5, _ => i128(rng.below(9) - 4))
    ranked = List.filled_by(5, at => Size(at)).sorted_by(at => values[at])
    most = rng.below(4)
    drop = Remover { value: 0, least: most * rng.below(2), most, targets: ranked, is_alone: false }
    var removers: List<Remover> = [drop]
    even = Size(1 + rng.below(3))
    for at in 1..5 {
      targets = ranked.filter(_ => rng.below(2) == 0)
      discounts = List.filled_by(if at < even { 0 } else { targets.size }, _ => i128(rng.below(5)))
      removers.push(uneven(rng.below(8), targets, discounts))
    }

    best = every_outcome(5, removers).filter_map(fates => merit(values, removers, fates)).max()
    expect merit(values, removers, solve(values, removers, even).fates) == best
  }
}
