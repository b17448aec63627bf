// Why the auction stays settled as each remover joins. The search finds how far each offer has to
// rise, so that no bid passes a price, and every bid along the chain just meets one.

part of auction

// The last remover has just joined. It holds nothing, and offers no more than it's worth.
spec fn Auction.awaits_search(self, removers: [Remover]) -> Bool {
  newcomer = @offers.size - 1
  has_fair_prices(self, removers)
    and newcomer >= 0
    and removers[newcomer].least == 0
    and @offers[newcomer] <= removers[newcomer].value
    and every fate in @fates {
      if fate is :removed_by(holder) {
        holder < newcomer
          and (removers[holder].least > 0 or @offers[holder] <= removers[holder].value)
      }
    }
}

// The steps are different removers, which lead back to the newcomer by their handovers.
spec fn Search.is_shaped(self, auction: Auction) -> Bool {
  @costs.size == auction.offers.size
    and @handovers.size == auction.offers.size
    and @ending.step < @steps.size
    and @steps[0] == auction.offers.size - 1
    and every step, remover in @steps {
      remover < @costs.size
        and (every earlier in 0..step { @steps[earlier] != remover })
        and if @handovers[remover] is some(handover) { handover.previous < step } else { step == 0 }
    }
}

// The cost of the last step. No later one is cheaper.
spec fn Search.level(self) -> Int {
  require @steps.size > 0, @steps[@steps.size - 1] < @costs.size

  @costs[@steps[@steps.size - 1]]
}

// At this cost, the bid of this step's remover meets the target's price.
spec fn Search.wins(
  self,
  auction: Auction,
  removers: [Remover],
  step: Int,
  target: Int,
  cost: Int,
) -> Bool {
  require @is_shaped(auction), auction.offers.size <= removers.size

  0 <= step < @steps.size
    and 0 <= target < auction.prices.size
    and has_discount(
      removers[@steps[step]],
      target,
      auction.offers[@steps[step]] + cost - @costs[@steps[step]] - auction.prices[target],
    )
}

// Every cost that's recorded is that of a real chain.
spec fn Search.is_sound(self, auction: Auction, removers: [Remover]) -> Bool {
  auction.awaits_search(removers)
    and @is_shaped(auction)
    and (every cost in @costs { 0 <= cost <= 2 * max_value })
    and (every remover in @steps { @costs[remover] <= @level() })
    and @level() <= @ending.cost <= 2 * max_value
    and (every remover in @frontier {
      remover < @costs.size
        and @handovers[remover] is not none
        and not @steps.has(remover)
        and @costs[remover] >= @level()
    })
    and (every remover in 0..@costs.size {
      if @handovers[remover] is some(handover) {
        @wins(auction, removers, handover.previous, handover.target, @costs[remover])
          and auction.fates[handover.target] == :removed_by(Size(remover))
          and (@steps.has(Size(remover)) or @frontier.has(Size(remover)))
      } else {
        remover == @steps[0] or @costs[remover] >= @ending.cost
      }
    })
    and if @ending.target is some(target) {
      @wins(auction, removers, @ending.step, target, @ending.cost)
        and auction.fates[target] is not :removed_by(_)
    } else {
      last = @steps[@ending.step]
      removers[last].least == 0
        and auction.offers[last] + @ending.cost - @costs[last] == removers[last].value
    }
}

// The least cost that's known to win this target.
spec fn Search.cost_of(self, auction: Auction, target: Int) -> Int {
  if auction.fates.get(target) is some(:removed_by(holder)) and holder < @costs.size {
    @costs[holder]
  } else {
    @ending.cost
  }
}

// Neither giving up, nor any of a remover's first `count` bids, would be cheaper than what's known.
spec fn Search.has_tried(self, auction: Auction, removers: [Remover], at: Int, count: Int) -> Bool {
  require has_fair_prices(auction, removers), @costs.size == auction.offers.size
  require 0 <= at < @costs.size, count <= removers[at].targets.size

  base = @costs[at] - auction.offers[at]
  (removers[at].least > 0 or @ending.cost <= base + removers[at].value)
    and every index in 0..count {
      target = removers[at].targets[index]
      @cost_of(auction, target) <= base + auction.prices[target] + discount_of(removers[at], index)
    }
}

spec fn Search.has_followed(self, auction: Auction, removers: [Remover], count: Int) -> Bool {
  require has_fair_prices(auction, removers), @is_shaped(auction), count <= @steps.size

  every step in 0..count {
    @has_tried(auction, removers, @steps[step], removers[@steps[step]].targets.size)
  }
}

spec fn Search.improves_on(self, before: Search) -> Bool {
  @steps == before.steps
    and @costs.size == before.costs.size
    and @ending.cost <= before.ending.cost
    and (every remover, cost in @costs { cost <= before.costs[remover] })
    and every remover in @steps {
      remover < @costs.size and @costs[remover] == before.costs[remover]
    }
}

spec fn Search.steps_left(self) -> Int {
  @frontier.size + @handovers.count(handover => handover is none)
}

spec fn Search.is_finished(self, auction: Auction, removers: [Remover]) -> Bool {
  @is_sound(auction, removers)
    and @has_followed(auction, removers, @steps.size)
    and every remover in @frontier { @costs[remover] >= @ending.cost }
}

spec fn Search.rise_of(self, remover: Int) -> Int {
  if 0 <= remover < @costs.size { max(@ending.cost - @costs[remover], 0) } else { 0 }
}

spec fn Auction.has_risen(self, before: Auction, search: Search) -> Bool {
  @fates == before.fates
    and @offers.size == before.offers.size
    and @prices.size == before.prices.size
    and @prices.size == @fates.size
    and (every at, offer in @offers { offer == before.offers[at] + search.rise_of(at) })
    and every at, price in @prices {
      price
        == before.prices[at]
          + (if @fates[at] is :removed_by(holder) { search.rise_of(holder) } else { 0 })
    }
}

// The ending and the handovers can all be made at the auction's prices.
spec fn Search.is_chain(self, auction: Auction, removers: [Remover]) -> Bool {
  @is_shaped(auction)
    and auction.prices.size == auction.fates.size
    and (every remover in @steps {
      if @handovers[remover] is some(handover) {
        bids_price(auction, removers, @steps[handover.previous], handover.target)
          and auction.fates[handover.target] == :removed_by(remover)
      }
    })
    and if @ending.target is some(target) {
      bids_price(auction, removers, @steps[@ending.step], target)
        and auction.fates[target] is not :removed_by(_)
    } else {
      true
    }
}

// A remover that has a choice doesn't raise its offer past its value, and only gives up there.
spec fn Search.respects_values(self, before: Auction, after: Auction, removers: [Remover]) -> Bool {
  require @is_shaped(after),
    before.offers.size == after.offers.size,
    after.offers.size <= removers.size

  last = @steps[@ending.step]
  (@ending.target is not none
      or (removers[last].least == 0 and after.offers[last] == removers[last].value))
    and every at, offer in after.offers {
      offer == before.offers[at] or removers[at].least > 0 or offer <= removers[at].value
    }
}

// How many more results a remover holds, once the chain has been made back to this step.
spec fn Search.gain(self, step: Int, remover: Int) -> Int {
  require 0 <= step < @steps.size, @ending.step < @steps.size

  (if remover == @steps[step] { 1 } else { 0 })
    - (if @ending.target is none and remover == @steps[@ending.step] { 1 } else { 0 })
}

proof fn rise_makes_chain(before: Auction, after: Auction, removers: [Remover], search: Search) {
  require search.is_finished(before, removers), after.has_risen(before, search)
  claim search.is_chain(after, removers) and search.respects_values(before, after, removers)
}

proof fn rise_keeps_prices_fair(
  before: Auction,
  after: Auction,
  removers: [Remover],
  search: Search,
) {
  require search.is_finished(before, removers), after.has_risen(before, search)
  require search.is_chain(after, removers), search.respects_values(before, after, removers)
  claim has_fair_prices(after, removers)

  prove every at in 0..after.offers.size { search.rise_of(at) == 0 or search.steps.has(Size(at)) }
  prove every at, fate in after.fates {
    if fate is :removed_by(holder) { bids_price(after, removers, holder, at) }
  }

  // A remover with no choice is only outbid by one that has a choice, so its offer has a limit too.
  prove every at in search.steps { is_bounded(after.offers[at]) } by {
    if search.handovers[at] is some(handover) and removers[at].least > 0 {
      rival = search.steps[handover.previous]
      prove bids_price(after, removers, rival, handover.target)
      prove bids_price(after, removers, at, handover.target)
      prove removers[rival].least == 0
    }
  }

  prove every price in after.prices { is_bounded(price) }
  prove every at in search.steps {
    every index, target in removers[at].targets {
      after.offers[at] - discount_of(removers[at], index) <= after.prices[target]
    }
  }
}
