// Places the uneven removers, which add more in place of one result than of another. An order of
// turns can't settle those, so matching.stet places the even ones, and the others join one by one.
//
// A newcomer raises its offer until it wins a place. A remover that it outbids raises its own, and
// so on, until one takes a result that was kept, or can't offer more and gives up. (This is the
// Hungarian method, with Dijkstra's search for the cheapest such chain.)

import ./matching {
  Fate, Remover, are_in_range, held_by, is_best_use, is_bounded, is_solvable, max_value,
}

pub data Auction {
  // One for each result.
  fates: List<Fate>,
  // For each result, what it takes to get its place.
  prices: List<i128>,
  // One for each remover that has joined. It bids that for each target, less its discount there.
  offers: List<i128>,
}

// The remover of the step `previous` outbids this one for `target`.
data Handover { previous: Size, target: Size }

// The remover of this step ends a chain by taking a result that was kept, or else by giving up.
data Ending { cost: i128, step: Size, target: Size? }

// A cost is how far the newcomer's offer has to rise for something to happen.
type Search {
  // For each remover, the least cost that's known to outbid it, and the handover that does so.
  costs: List<i128>,
  handovers: List<Handover?>,
  // The removers whose bids have been followed, cheapest first, starting with the newcomer.
  steps: List<Size>,
  // Those that have a handover, and aren't steps yet.
  frontier: List<Size>,
  // The cheapest that's known.
  ending: Ending,
}

pub spec fn discount_of(remover: Remover, index: Int) -> Int { remover.discounts.get(index) else 0 }

pub spec fn has_discount(remover: Remover, target: Int, discount: Int) -> Bool {
  any index in 0..remover.targets.size {
    remover.targets[index] == target and discount_of(remover, index) == discount
  }
}

// A remover that has to remove something is even, and has no choice of how many.
pub spec fn can_bid(remover: Remover) -> Bool {
  (remover.least == 0 or (remover.least == remover.most and remover.discounts.size == 0))
    and (remover.discounts.size == 0 or remover.discounts.size == remover.targets.size)
    and every discount in remover.discounts { 0 <= discount <= 2 * max_value }
}

// The first `even` removers are even, and each of the others may remove one result.
pub spec fn can_auction(values: [i128], removers: [Remover], even: Size) -> Bool {
  even <= removers.size
    and is_solvable(values, removers[..even])
    and are_in_range(values, removers)
    and every at, remover in removers {
      can_bid(remover)
        and if at < even {
          remover.discounts.size == 0
        } else {
          remover.least == 0 and remover.most == 1
        }
    }
}

// A place's price is the value or the bid of what has it, and nothing else that wants it is higher.
pub spec fn has_fair_prices(auction: Auction, values: [i128], removers: [Remover]) -> Bool {
  are_in_range(values, removers)
    and auction.fates.size == values.size
    and auction.prices.size == values.size
    and auction.offers.size <= removers.size
    and (every at, price in auction.prices {
      values[at] <= price <= max_value
        and if auction.fates[at] is :removed_by(holder) {
          holder < auction.offers.size
            and has_discount(removers[holder], at, auction.offers[holder] - price)
        } else {
          price == values[at]
        }
    })
    and every at, offer in auction.offers {
      is_bounded(offer) and every index, target in removers[at].targets {
        offer - discount_of(removers[at], index) <= auction.prices[target]
      }
    }
}

pub spec fn is_settled(auction: Auction, values: [i128], removers: [Remover]) -> Bool {
  has_fair_prices(auction, values, removers) and every at, offer in auction.offers {
    is_best_use(removers[at], offer, held_by(auction.fates, at))
  }
}

pub fn solve(values: [i128], removers: [Remover], even: Size) -> Auction {
  proved require can_auction(values, removers, even)
  claim is_settled(result, values, removers) and result.offers.size == removers.size

  solution = matching.solve(values, removers[..even])
  prices = List.filled_by(values.size, at => {
    if solution.fates[at] is :removed_by(holder) { solution.offers[holder] } else { values[at] }
  })

  var auction = Auction { fates: take solution.fates, prices, offers: take solution.offers }
  for newcomer in even..removers.size {
    auction.offers.push(-max_value)
    search = auction.search_from(removers, newcomer)
    auction.raise_offers(search)
    auction.hand_over(search)
  }

  auction
}

fn Auction.search_from(self, removers: [Remover], newcomer: Size) -> Search {
  most = removers[newcomer].value - @offers[newcomer]
  var search = Search {
    costs: List.filled(@offers.size, most),
    handovers: List.filled_by(@offers.size, _ => none),
    steps: [],
    frontier: [],
    ending: Ending { cost: most, step: 0, target: none },
  }

  search.costs[newcomer] = 0
  search.steps.push(newcomer)
  search.follow_bids(self, removers)
  while search.frontier.min_by(remover => search.costs[remover]) is some(found) {
    next = Size(found)
    if search.costs[next] > search.ending.cost { break }
    search.frontier.retain(remover => remover != next)
    search.steps.push(next)
    search.follow_bids(self, removers)
  }

  search
}

// Records what the last step's remover could do once it's outbid. Giving up wins a tie, so nothing
// is removed for no gain. Of two targets that tie, the first does.
fn Search.follow_bids(edit self, auction: Auction, removers: [Remover]) {
  step = @steps.size - 1
  at = @steps[step]
  remover = removers[at]
  base = @costs[at] - auction.offers[at]
  if remover.least == 0 and base + remover.value <= @ending.cost {
    @ending = Ending { cost: base + remover.value, step, target: none }
  }

  for index, target in remover.targets {
    cost = base + auction.prices[target] + discount_at(remover, index)
    if auction.fates[target] is :removed_by(holder) {
      if cost < @costs[holder] {
        if @handovers[holder] is none { @frontier.push(holder) }
        @costs[holder] = cost
        @handovers[holder] = Handover { previous: step, target }
      }
    } else if cost < @ending.cost {
      @ending = Ending { cost, step, target }
    }
  }
}

fn discount_at(remover: Remover, index: Int) -> i128 {
  if remover.discounts.is_empty() { 0 } else { remover.discounts[index] }
}

// Each remover that's outbid before the ending goes up with the newcomer from then on.
fn Auction.raise_offers(edit self, search: Search) {
  for at in 0..@offers.size { @offers[at] += search.rise(at) }
  for at, fate in @fates {
    if fate is :removed_by(holder) { @prices[at] += search.rise(holder) }
  }
}

fn Search.rise(self, remover: Int) -> i128 { max(@ending.cost - @costs[remover], 0) }

// Makes the ending, and each handover that leads to it.
fn Auction.hand_over(edit self, search: Search) {
  var step = search.ending.step
  if search.ending.target is some(target) { @fates[target] = :removed_by(search.steps[step]) }
  while search.handovers[search.steps[step]] is some(handover) {
    step = handover.previous
    @fates[handover.target] = :removed_by(search.steps[step])
  }
}
