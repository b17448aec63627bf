// Places the uneven removers, which add more in place of one result than of another. An order of
// turns can't settle those, so matching.stet places the even ones, and the others join one by one.
//
// A newcomer raises its offer until it wins a slot. A remover that it outbids raises its own, and
// so on, until one takes a result that was kept, or can't offer more and gives up. (This is the
// Hungarian method, with Dijkstra's search for the cheapest such chain.)

part auction_proof

import ./matching {
  Fate, Remover, are_in_range, held_by, is_best_use, is_bounded, is_solvable, max_value,
}

pub data Auction {
  // One for each result.
  fates: List<Fate>,
  // For each result, what it takes to get its slot.
  prices: List<i128>,
  // One for each remover that has joined. It bids that for each target, less its discount there.
  offers: List<i128>,
}

// The remover of the step `previous` outbids this one for `target`.
data Handover { previous: Size, target: Size }

// The remover of this step ends a chain by taking a result that was kept, or else by giving up.
data Ending { cost: i128, step: Size, target: Size? }

// A cost is how far the newcomer's offer has to rise for something to happen.
type Search {
  // For each remover, the least cost that's known to outbid it, and the handover that does so.
  costs: List<i128>,
  handovers: List<Handover?>,
  // The removers whose bids have been followed, cheapest first, starting with the newcomer.
  steps: List<Size>,
  // Those that have a handover, and aren't steps yet.
  frontier: List<Size>,
  // The cheapest that's known.
  ending: Ending,
}

pub spec fn discount_of(remover: Remover, index: Int) -> Int { remover.discounts.get(index) else 0 }

pub spec fn has_discount(remover: Remover, target: Int, discount: Int) -> Bool {
  any index in 0..remover.targets.size {
    remover.targets[index] == target and discount_of(remover, index) == discount
  }
}

// A remover that has to remove something is even, and has no choice of how many.
pub spec fn can_bid(remover: Remover) -> Bool {
  (remover.least == 0 or (remover.least == remover.most and remover.discounts.size == 0))
    and (remover.discounts.size == 0 or remover.discounts.size == remover.targets.size)
    and every discount in remover.discounts { 0 <= discount <= 2 * max_value }
}

// Removers that have to remove something don't compete with each other.
pub spec fn are_bidders(removers: [Remover], result_count: Int) -> Bool {
  (every remover in removers {
    can_bid(remover)
      and is_bounded(remover.value)
      and remover.least >= 0
      and every target in remover.targets { target < result_count }
  })
    and every at, remover in removers {
      every other in 0..removers.size {
        every target in remover.targets {
          other == at
            or remover.least == 0
            or removers[other].least == 0
            or not removers[other].targets.has(target)
        }
      }
    }
}

// The first `even` removers are even, and each of the others may remove one result.
pub spec fn can_auction(values: [i128], removers: [Remover], even: Size) -> Bool {
  even <= removers.size
    and is_solvable(values, removers[..even])
    and are_in_range(values, removers)
    and every at, remover in removers {
      can_bid(remover)
        and if at < even {
          remover.discounts.size == 0
        } else {
          remover.least == 0 and remover.most == 1
        }
    }
}

// A removed result's price is its remover's bid, and no other bid for a result is above its price.
pub spec fn has_fair_prices(auction: Auction, removers: [Remover]) -> Bool {
  are_bidders(removers, auction.fates.size)
    and auction.prices.size == auction.fates.size
    and auction.offers.size <= removers.size
    and (every at, price in auction.prices {
      is_bounded(price)
        and if auction.fates[at] is :removed_by(holder) {
          bids_price(auction, removers, holder, at)
        } else {
          true
        }
    })
    and every at, offer in auction.offers {
      is_bounded(offer) and every index, target in removers[at].targets {
        offer - discount_of(removers[at], index) <= auction.prices[target]
      }
    }
}

pub spec fn bids_price(auction: Auction, removers: [Remover], remover: Int, target: Int) -> Bool {
  0 <= remover < min(auction.offers.size, removers.size)
    and 0 <= target < auction.prices.size
    and has_discount(removers[remover], target, auction.offers[remover] - auction.prices[target])
}

pub spec fn is_settled(auction: Auction, removers: [Remover]) -> Bool {
  has_fair_prices(auction, removers) and every at, offer in auction.offers {
    is_best_use(removers[at], offer, held_by(auction.fates, at))
  }
}

// A result that's kept is priced at its value, and one that's removed at no less.
pub spec fn covers_values(auction: Auction, values: [i128]) -> Bool {
  auction.fates.size == values.size
    and auction.prices.size == values.size
    and every at, price in auction.prices {
      if auction.fates[at] is :removed_by(_) { price >= values[at] } else { price == values[at] }
    }
}

pub fn solve(values: [i128], removers: [Remover], even: Size) -> Auction {
  proved require can_auction(values, removers, even)
  claim is_settled(result, removers) and covers_values(result, values)
  claim result.offers.size == removers.size

  var auction = Auction.of_matching(values, removers, even)
  for joined in even..removers.size {
    // The answer is always the best for the removers that have joined so far.
    invariant is_settled(auction, removers) and covers_values(auction, values)
    invariant auction.offers.size == joined

    auction.admit_next(removers)
  }

  auction
}

fn Auction.of_matching(values: [i128], removers: [Remover], even: Size) -> Auction {
  proved require can_auction(values, removers, even)
  claim is_settled(result, removers)
    and covers_values(result, values)
    and result.offers.size == even

  solution = matching.solve(values, removers[..even])
  prices = List.filled_by(values.size, at => {
    if solution.fates[at] is :removed_by(holder) { solution.offers[holder] } else { values[at] }
  })

  Auction { fates: take solution.fates, prices, offers: take solution.offers }
}

fn Auction.admit_next(edit self, removers: [Remover]) {
  proved require is_settled(self, removers) and @offers.size < removers.size
  proved require removers[@offers.size].least == 0 and removers[@offers.size].most == 1
  claim is_settled(self, removers) and @offers.size == (old @offers).size + 1
  claim @fates.size == (old @fates).size and every at, price in @prices {
    if @fates[at] is :removed_by(_) {
      price >= (old @prices)[at]
    } else {
      price == (old @prices)[at] and @fates[at] == (old @fates)[at]
    }
  }

  @offers.push(-max_value)
  search = @search(removers)
  @raise_offers(removers, search)
  @hand_over(removers, search)
}

// Finds the cheapest chain for the last remover to have joined.
fn Auction.search(self, removers: [Remover]) -> Search {
  proved require @awaits_search(removers)
  claim result.is_finished(self, removers)

  newcomer = Size(@offers.size - 1)
  most = removers[newcomer].value - @offers[newcomer]
  var search = Search {
    costs: List.filled(@offers.size, most),
    handovers: List.filled_by(@offers.size, _ => none),
    steps: [newcomer],
    frontier: [],
    ending: Ending { cost: most, step: 0, target: none },
  }

  search.costs[newcomer] = 0
  search.follow_bids(self, removers)
  while search.step_to_cheapest(self, removers) {
    // No step has a bid that would improve on what's recorded.
    invariant search.is_sound(self, removers)
      and search.has_followed(self, removers, search.steps.size)
    decreases search.steps_left()

    search.follow_bids(self, removers)
  }

  search
}

// Makes the cheapest remover on the frontier the next step, unless the ending is cheaper.
fn Search.step_to_cheapest(edit self, auction: Auction, removers: [Remover]) -> Bool {
  proved require @is_sound(auction, removers) and @has_followed(auction, removers, @steps.size)
  claim if result {
    @is_sound(auction, removers)
      and @has_followed(auction, removers, @steps.size - 1)
      and @steps_left() < (old self).steps_left()
  } else {
    @is_finished(auction, removers)
  }

  next = @frontier.min_by(remover => @costs[remover]) else return false
  if @costs[next] > @ending.cost { return false }
  @steps.push(next)
  @frontier.retain(remover => remover != next)
  true
}

// Records what the last step's remover could do once it's outbid. Giving up wins a tie, so nothing
// is removed for no gain. Of two targets that tie, the first does.
fn Search.follow_bids(edit self, auction: Auction, removers: [Remover]) {
  proved require @is_sound(auction, removers) and @has_followed(auction, removers, @steps.size - 1)
  claim @is_sound(auction, removers) and @has_followed(auction, removers, @steps.size)
  claim @steps_left() == (old self).steps_left()

  step = Size(@steps.size - 1)
  at = @steps[step]
  remover = removers[at]
  base = @costs[at] - auction.offers[at]
  if remover.least == 0 and base + remover.value <= @ending.cost {
    @ending = Ending { cost: base + remover.value, step, target: none }
  }

  for index, target in remover.targets {
    invariant @is_sound(auction, removers) and @improves_on(old self)
    invariant @has_tried(auction, removers, at, index)

    @record(auction, removers, target, base + auction.prices[target] + discount_at(remover, index))
  }
}

// Records that the last step's remover can win `target` at this cost, if that's an improvement.
inline fn Search.record(
  edit self,
  auction: Auction,
  removers: [Remover],
  target: Size,
  cost: i128,
) {
  proved require @is_sound(auction, removers) and target < auction.fates.size
  proved require @wins(auction, removers, @steps.size - 1, target, cost) and cost >= @level()
  claim @is_sound(auction, removers) and @improves_on(old self)
  claim @cost_of(auction, target) <= cost and @steps_left() == (old self).steps_left()

  step = Size(@steps.size - 1)
  if auction.fates[target] is :removed_by(holder) {
    if cost < @costs[holder] {
      if @handovers[holder] is none { @frontier.push(holder) }
      @costs[holder] = cost
      @handovers[holder] = Handover { previous: step, target }
    }
  } else if cost < @ending.cost {
    @ending = Ending { cost, step, target }
  }
}

fn discount_at(remover: Remover, index: Int) -> i128 {
  if remover.discounts.is_empty() { 0 } else { remover.discounts[index] }
}

// Each remover that's outbid before the ending goes up with the newcomer from then on.
fn Auction.raise_offers(edit self, removers: [Remover], search: Search) {
  proved require search.is_finished(self, removers)
  claim @has_risen(old self, search)
  claim has_fair_prices(self, removers) and search.is_chain(self, removers)
  claim search.respects_values(old self, self, removers)

  for at in 0..@offers.size { @offers[at] += search.rise(at) }

  for at, fate in @fates {
    if fate is :removed_by(holder) { @prices[at] += search.rise(holder) }
  }

  proof {
    rise_makes_chain(old self, self, removers, search)
    rise_keeps_prices_fair(old self, self, removers, search)
  }
}

fn Search.rise(self, remover: Int) -> i128 { max(@ending.cost - @costs[remover], 0) }

// Makes the ending, and each handover that leads to it.
fn Auction.hand_over(edit self, removers: [Remover], search: Search) {
  proved require search.is_chain(self, removers)
  claim @fates.size == (old @fates).size and every at, fate in @fates {
    fate == (old @fates)[at]
      or (fate is :removed_by(holder) and bids_price(self, removers, holder, at))
  }

  claim every remover in 0..@offers.size {
    held_by(@fates, remover) == held_by(old @fates, remover) + search.gain(0, remover)
  }

  var step = search.ending.step
  if search.ending.target is some(target) { @fates[target] = :removed_by(search.steps[step]) }
  while search.handovers[search.steps[step]] is some(handover) {
    invariant every remover in 0..@offers.size {
      held_by(@fates, remover) == held_by(old @fates, remover) + search.gain(step, remover)
    }

    invariant every earlier in 0..=step {
      every at, fate in @fates {
        if (old @fates)[at] == :removed_by(search.steps[earlier]) { fate == (old @fates)[at] }
      }
    }

    decreases step

    step = handover.previous
    @fates[handover.target] = :removed_by(search.steps[step])
  }
}
