// Decides which results to take out of the total, and what takes each one out.
//
// A result can be taken out by one of its category's drops, or by a substitute. Both are called
// removers here. Each result's slot is filled either by that result or by a remover, so the
// results and the removers compete for slots. They get their turns in order of value, and each is
// let in if room can be made for it by moving removers to other slots. (This is the greedy
// algorithm for a transversal matroid.)

part matching_proof

// Far enough below the limit of an i128 that a few values can be added up.
pub const max_value: i128 = 1 << 124

pub data Remover {
  // What it adds to the total in place of each result that it removes.
  value: i128,
  // The fewest and the most results that it may remove.
  least: Int,
  most: Int,
  // The results that it may remove, worst first.
  targets: List<Size>,
  // If this is true, no other remover has any of its targets.
  is_alone: Bool,
  // For each target, how much less than `value` it adds there. An even remover, which adds the same
  // everywhere, has none. Only auction.stet can place one that's uneven.
  discounts: List<i128> = [],
}

// A result that's kept stays kept, and one that's removed is never open again.
pub type Fate = open | kept | removed_by(Size)

pub data Solution {
  // One for each result.
  fates: List<Fate>,
  // For each remover, the value that it took to get one of the slots that it competes for.
  offers: List<i128>,
}

type Matching {
  values: [i128],
  removers: [Remover],
  fates: List<Fate>,
  // The value of whatever is having its turn. It only falls.
  level: i128,
  // For each remover, the level at which it was found that no more room can be made for it. That
  // lasts, so later searches pass it by, and all the failed ones together take linear time.
  stuck_at: List<i128?>,
  // For each remover, how many of its first targets are known not to be open.
  taken: List<Size>,
  // For each remover, the target that a search looks at next. It goes round and round them, so that
  // each search doesn't go over the same dead ends as the last.
  cursors: List<Size>,
  // For each remover, how many times its cursor has gone round.
  laps: List<Int>,
}

// The remover of the step `previous` takes over `target` from this step's remover.
data Handover { previous: Size, target: Size }

// A remover that a search has reached, and how many of its targets are left to look at. The first
// step has no handover.
data Step { remover: Size, handover: Handover?, left: Size }

// A step that a search has yet to finish, and its remover's laps when it was reached.
data Lead { step: Size, laps: Int }

// A result or a remover, by its position.
data Turn { value: i128, at: Size }

pub spec fn is_bounded(value: Int) -> Bool { -max_value <= value <= max_value }

pub spec fn can_remove(removers: [Remover], remover: Int, at: Size) -> Bool {
  0 <= remover < removers.size and removers[remover].targets.has(at)
}

pub spec fn held_by(fates: [Fate], remover: Int) -> Int {
  fates.count(fate => fate is :removed_by(holder) and holder == remover)
}

pub spec fn are_in_range(values: [i128], removers: [Remover]) -> Bool {
  (every value in values { is_bounded(value) }) and every remover in removers {
    is_bounded(remover.value)
      and 0 <= remover.least <= remover.most
      and every target in remover.targets { target < values.size }
  }
}

// Whether a remover takes its worst targets before the turns begin.
pub spec fn starts_early(remover: Remover) -> Bool { remover.is_alone or remover.least > 0 }

pub spec fn has_ranked_targets(remover: Remover, values: [i128]) -> Bool {
  require every target in remover.targets { target < values.size }

  remover.least <= remover.targets.size and every later in 0..remover.targets.size {
    every at in 0..later {
      remover.targets[at] != remover.targets[later]
        and values[remover.targets[at]] <= values[remover.targets[later]]
    }
  }
}

pub spec fn is_solvable(values: [i128], removers: [Remover]) -> Bool {
  are_in_range(values, removers)
    and (every remover in removers {
      if starts_early(remover) { has_ranked_targets(remover, values) }
    })
    and every at, remover in removers {
      every other in 0..removers.size {
        every target in remover.targets {
          if other != at and can_remove(removers, other, target) {
            not remover.is_alone and not (starts_early(remover) and starts_early(removers[other]))
          }
        }
      }
    }
}

pub spec fn are_held_by_suitors(removers: [Remover], fates: [Fate]) -> Bool {
  every at in 0..fates.size {
    if fates[at] is :removed_by(holder) { can_remove(removers, holder, Size(at)) }
  }
}

// A remover is only used more than it has to be if it's worth its offer, and less than it may be if
// it's worth no more.
pub spec fn is_best_use(remover: Remover, offer: Int, held: Int) -> Bool {
  remover.least <= held <= remover.most
    and (held == remover.least or offer <= remover.value)
    and (held == remover.most or offer >= remover.value)
}

pub spec fn price_of(values: [i128], solution: Solution, at: Int) -> Int {
  require 0 <= at < values.size, solution.fates.size == values.size

  if solution.fates[at] is :removed_by(holder) {
    solution.offers.get(holder) else 0
  } else {
    values[at]
  }
}

// Nothing that's left out of a slot is worth more than its price.
pub spec fn is_best(values: [i128], removers: [Remover], solution: Solution) -> Bool {
  require are_in_range(values, removers)

  solution.fates.size == values.size
    and solution.offers.size == removers.size
    and are_held_by_suitors(removers, solution.fates)
    and (every at in 0..values.size { values[at] <= price_of(values, solution, at) })
    and every at, remover in removers {
      is_bounded(solution.offers[at])
        and is_best_use(remover, solution.offers[at], held_by(solution.fates, at))
        and every target in remover.targets {
          solution.offers[at] <= price_of(values, solution, target)
        }
    }
}

pub fn solve(values: [i128], removers: [Remover]) -> Solution {
  proved require is_solvable(values, removers)
  claim is_best(values, removers, result)

  var matching = Matching.new(values, removers)
  matching.start()
  matching.take_turns()
  offers = matching.stuck_at.map(level => level else matching.level)
  Solution { fates: take matching.fates, offers }
}

fn Matching.new(values: [i128], removers: [Remover]) -> Matching {
  Matching {
    values,
    removers,
    fates: List.filled(values.size, Fate.open),
    level: max_value,
    stuck_at: List.filled_by(removers.size, _ => none),
    taken: List.filled(removers.size, Size(0)),
    cursors: List.filled(removers.size, Size(0)),
    laps: List.filled(removers.size, 0),
  }
}

// Makes the removals that are required, and those that nothing competes with.
fn Matching.start(edit self) {
  proved require @has_fair_prices() and is_solvable(@values, @removers) and @level == max_value
  proved require (every fate in @fates { fate is :open })
    and every level in @stuck_at { level is none }
  claim @is_sound() and @level == max_value
  claim every remover in 0..@removers.size {
    if @stuck_at[remover] is none { held_by(@fates, remover) == @removers[remover].least }
  }

  for at in 0..@removers.size {
    invariant @has_fair_prices()
    invariant every done in 0..at {
      @is_used_well(done)
        and (@stuck_at[done] is not none or held_by(@fates, done) == @removers[done].least)
    }

    invariant every later in at..@removers.size {
      @stuck_at[later] is none
        and held_by(@fates, later) == 0
        and (not starts_early(@removers[later]) or are_open(@fates, @removers[later].targets))
    }

    if @removers[at].is_alone { @settle_alone(at) } else { @remove_worst(at, @removers[at].least) }
  }
}

fn Matching.remove_worst(edit self, remover: Size, count: Int) {
  proved require @is_shaped()
    and remover < @removers.size
    and 0 <= count <= @removers[remover].targets.size
  spec targets = (old @removers)[remover].targets
  proved require count == 0
    or (are_open(@fates, targets) and has_ranked_targets(@removers[remover], @values))
  claim @is_shaped()
  claim every at in 0..@values.size {
    @fates[at]
      == if targets[..count].has(Size(at)) { :removed_by(remover) } else { (old @fates)[at] }
  }

  claim every other in 0..@removers.size {
    held_by(@fates, other)
      == held_by(old @fates, other) + (if other == remover { count } else { 0 })
  }

  for done in 0..count {
    @fates[@removers[remover].targets[done]] = :removed_by(remover)
  }
}

// With no competition, a remover just takes its worst targets. Leaving these out of the turns makes
// many small categories twice as fast.
fn Matching.settle_alone(edit self, at: Size) {
  proved require @has_fair_prices() and is_solvable(@values, @removers) and at < @removers.size
  proved require @removers[at].is_alone and are_open(@fates, @removers[at].targets)
  proved require held_by(@fates, at) == 0
  claim @has_fair_prices() and @is_used_well(at) and @stuck_at[at] is not none
  claim every other in 0..@removers.size {
    other == at
      or (@stuck_at[other] == (old @stuck_at)[other]
        and held_by(@fates, other) == held_by(old @fates, other))
  }

  claim every other in 0..@values.size {
    can_remove(@removers, at, Size(other)) or @fates[other] == (old @fates)[other]
  }

  Remover { value, least, most, targets, .. } = @removers[at]
  var count = least
  while count < min(most, targets.size) and @values[targets[count]] < value {
    invariant least <= count <= min(most, targets.size)
    invariant count == least or @values[targets[count - 1]] < value

    count += 1
  }

  @remove_worst(at, count)
  spec removed = @fates
  for done in count..targets.size {
    invariant @fates.size == @values.size
    invariant every other in 0..@values.size {
      @fates[other] == if targets[count..done].has(Size(other)) { :kept } else { removed[other] }
    }

    invariant every other in 0..@removers.size { held_by(@fates, other) == held_by(removed, other) }

    prove removed[targets[done]] is :open
    @fates[targets[done]] = :kept
  }

  // The offer lies between the targets that were removed and those that were kept.
  edge = if targets.is_empty() { value } else { @values[targets[max(count - 1, 0)]] }
  @stuck_at[at] = if count == most { edge } else if count == 0 { value } else { max(edge, value) }
  prove every index, target in targets {
    @fates[target] == if index < count { :removed_by(at) } else { :kept }
  }

  prove every other in 0..@values.size {
    can_remove(@removers, at, Size(other)) or @fates[other] == (old @fates)[other]
  }

  prove @is_shaped()
  prove every other in 0..@values.size {
    can_remove(@removers, at, Size(other))
      or (@price(other) == (old self).price(other)
        and @is_waiting(other) == (old self).is_waiting(other))
  }

  prove every target in targets {
    @values[target] <= @price(target) and @offer(at) <= @price(target) and not @is_waiting(target)
  }
}

// A result goes before a remover of the same value, so nothing is removed for no gain.
fn Matching.take_turns(edit self) {
  proved require @is_sound() and @level == max_value
  proved require every remover in 0..@removers.size {
    if @stuck_at[remover] is none { held_by(@fates, remover) == @removers[remover].least }
  }

  claim @is_sound() and every at in 0..@values.size { not @is_waiting(at) }

  results = best_first(@values, @fates.map(fate => @is_undecided(fate)))
  removers =
    best_first(@removers.map(remover => remover.value), @stuck_at.map(level => level is none))
  var results_done: Size = 0, removers_done: Size = 0
  while results_done < results.size or removers_done < removers.size {
    invariant results_done <= results.size and removers_done <= removers.size
    invariant @is_sound()
    invariant every at in 0..@values.size {
      if @is_waiting(at) { has_turn(results, results_done, at) }
    }

    invariant every at in 0..@removers.size {
      if @wants_more(at) { has_turn(removers, removers_done, at) }
    }

    invariant every later in results_done..results.size { results[later].value <= @level }
    invariant every later in removers_done..removers.size {
      removers[later].value <= @level
        and held_by(@fates, removers[later].at) == @removers[removers[later].at].least
    }

    decreases results.size - results_done + removers.size - removers_done

    is_results_turn = removers_done == removers.size
      or (results_done < results.size
        and results[results_done].value >= removers[removers_done].value)

    if is_results_turn {
      @lower_level(results[results_done].value)
      @try_to_keep(results[results_done].at)
      results_done += 1
    } else {
      @lower_level(removers[removers_done].value)
      @make_optional_removals(removers[removers_done].at)
      removers_done += 1
    }
  }
}

// Highest value first. Of two that are equal, the earlier one is first.
fn best_first(values: [i128], is_waiting: [Bool]) -> List<Turn> {
  proved require is_waiting.size == values.size
  claim every turn in result {
    turn.at < values.size and is_waiting[turn.at] and turn.value == values[turn.at]
  }

  claim every at in 0..values.size {
    if is_waiting[at] { has_turn(result, 0, at) }
  }

  claim every later in 0..result.size {
    every at in 0..later {
      result[at].at != result[later].at and result[at].value >= result[later].value
    }
  }

  var turns = List<Turn>()
  for at, value in values {
    invariant every turn in turns {
      turn.at < at and is_waiting[turn.at] and turn.value == values[turn.at]
    }

    invariant every later in 0..turns.size {
      every earlier in 0..later { turns[earlier].at != turns[later].at }
    }

    if is_waiting[at] { turns.push(Turn { value, at }) }
  }

  turns.sort_with((a, b) => a.value > b.value)
  turns
}

fn Matching.is_undecided(self, fate: Fate) -> Bool {
  match fate {
    :open => true
    :kept => false
    :removed_by(holder) => @stuck_at[holder] is none
  }
}

fn Matching.lower_level(edit self, level: i128) {
  proved require @is_sound() and is_bounded(level) and @can_fall_to(level)
  claim @is_sound() and @level == level

  @level = level
}

fn Matching.make_optional_removals(edit self, remover: Size) {
  proved require @is_sound() and remover < @removers.size and @level == @removers[remover].value
  proved require held_by(@fates, remover) == @removers[remover].least
  claim @is_sound() and @follows(old self) and not @wants_more(remover)
  claim every other in 0..@removers.size {
    other == remover or held_by(@fates, other) == held_by(old @fates, other)
  }

  for held in @removers[remover].least..@removers[remover].most {
    invariant @is_sound() and @follows(old self) and held_by(@fates, remover) == held

    if not @remove_one_more(remover) { break }
  }
}

// A result that has been removed gets its slot back if its remover can find another.
fn Matching.try_to_keep(edit self, at: Size) {
  proved require @is_sound() and at < @values.size and @level == @values[at]
  claim @is_sound() and @follows(old self) and not @is_waiting(at)
  claim every remover in 0..@removers.size {
    held_by(@fates, remover) == held_by(old @fates, remover)
  }

  if @fates[at] is :removed_by(holder) and not @remove_one_more(holder) { return }
  spec before = self
  prove @fates[at] == (old @fates)[at] and @price(at) == @values[at]
  @fates[at] = :kept
  prove @is_shaped()
  prove every other in 0..@values.size { @price(other) == before.price(other) }
  prove @has_fair_prices()
  prove every remover in 0..@removers.size {
    held_by(@fates, remover) == held_by(old @fates, remover)
  }
}

// Gives a remover one more result, if need be by taking it over from a remover that then takes
// another, and so on until one takes an open result. Returns false if there's no such chain.
fn Matching.remove_one_more(edit self, first: Size) -> Bool {
  proved require @has_fair_prices() and first < @removers.size
  claim @has_fair_prices() and @follows(old self) and result == (@stuck_at[first] is none)
  claim every remover in 0..@removers.size {
    @offer(remover) == (old self).offer(remover)
      and held_by(@fates, remover)
        == held_by(old @fates, remover) + (if result and remover == first { 1 } else { 0 })
  }

  claim every at in 0..@values.size {
    if (old @fates)[at] == :removed_by(first) { @fates[at] == :removed_by(first) }
  }

  if @stuck_at[first] is not none { return false }
  if @first_open(first) is some(target) {
    @fates[target] = :removed_by(first)
    return true
  }

  (steps, open) = @search_from(first)
  if open is some(target) {
    @hand_over(steps, target)
    return true
  }

  for done, step in steps {
    invariant every remover in 0..@removers.size {
      @stuck_at[remover]
        == if is_reached(steps[..done], remover) { @level } else { (old @stuck_at)[remover] }
    }

    @stuck_at[step.remover] = @level
  }

  prove every remover in 0..@removers.size {
    @stuck_at[remover] == if is_reached(steps, remover) { @level } else { (old @stuck_at)[remover] }
  }

  prove @stays_stuck()
  false
}

// Follows chains of handovers until one reaches a remover with an open target, which is then the
// last step. Leads are followed in the order of `is_likelier`, which is only for speed.
fn Matching.search_from(edit self, first: Size) -> (List<Step>, Size?) {
  proved require @is_shaped() and first < @removers.size and @stuck_at[first] is none
  proved require has_none_open(@fates, @removers[first].targets)
  claim @is_shaped() and are_steps_from(@stuck_at, result.0, first)
  claim every at in 0..result.0.size { can_hand_over(@removers, @fates, result.0, at) }
  claim if result.1 is some(open) {
    can_remove(@removers, result.0[result.0.size - 1].remover, open) and @fates[open] is :open
  } else {
    every step in result.0 {
      has_none_open(@fates, @removers[step.remover].targets)
        and every target in @removers[step.remover].targets {
          if @fates[target] is :removed_by(holder) {
            @stuck_at[holder] is not none or is_reached(result.0, holder)
          }
        }
    }
  }

  var steps: List<Step> = [
    Step { remover: first, handover: none, left: @removers[first].targets.size },
  ]
  var seen = Set.of([first]), leads = Heap<Lead>()
  leads.push(Lead { step: 0, laps: @laps[first] }, is_likelier)
  while leads.peek()?.step is some(at) {
    invariant @is_shaped() and are_steps_from(@stuck_at, steps, first)
    invariant every index in 0..steps.size { can_hand_over(@removers, @fates, steps, index) }
    invariant every remover: Size { seen.has(remover) == is_reached(steps, remover) }
    invariant every lead in leads.items() { lead.step < steps.size }
    invariant every index, step in steps { step.left == 0 or has_lead(leads.items(), index) }
    invariant every step in steps {
      step.left <= @removers[step.remover].targets.size
        and has_none_open(@fates, @removers[step.remover].targets)
    }

    invariant every step in steps {
      every index, target in @removers[step.remover].targets {
        if @fates[target] is :removed_by(holder) {
          @stuck_at[holder] is not none
            or seen.has(holder)
            or is_ahead(
              index,
              @cursors[step.remover],
              step.left,
              @removers[step.remover].targets.size,
            )
        }
      }
    }

    decreases (@stuck_at.size - steps.size, steps.sum(step => step.left) + leads.size)

    if steps[at].left == 0 {
      leads.pop(is_likelier)
      continue
    }

    steps[at].left -= 1
    target = @next_target(steps[at].remover)
    :removed_by(holder) = @fates[target] else continue
    if holder == steps[at].remover or @stuck_at[holder] is not none or seen.has(holder) { continue }

    seen.add(holder)
    leads.push(Lead { step: steps.size, laps: @laps[holder] }, is_likelier)
    handover = Handover { previous: at, target }
    steps.push(Step { remover: holder, handover, left: @removers[holder].targets.size })
    proof pigeonhole_in_range(steps, step => step.remover, 0, @stuck_at.size)
    if @first_open(holder) is some(open) { return (steps, open) }
  }

  (steps, none)
}

// A remover that earlier searches have gone round often is probably far from any open result, so
// it's left until last. Without that, each search would go through the same removers as the last
// did, and the time would grow as the square of their number. Among equals, a search goes deeper.
fn is_likelier(a: Lead, b: Lead) -> Bool {
  a.laps < b.laps or (a.laps == b.laps and a.step > b.step)
}

// The last step's remover takes an open result, and each handover that leads to it is made.
fn Matching.hand_over(edit self, steps: [Step], open: Size) {
  proved require @is_shaped()
    and steps.size > 0
    and are_steps_from(@stuck_at, steps, steps[0].remover)
  proved require every at in 0..steps.size { can_hand_over(@removers, @fates, steps, at) }
  proved require can_remove(@removers, steps[steps.size - 1].remover, open)
    and @fates[open] is :open
  spec first = steps[0].remover
  claim are_moves_of(@fates, old @fates, @stuck_at) and are_held_by_suitors(@removers, @fates)
  claim every remover in 0..@removers.size {
    held_by(@fates, remover)
      == held_by(old @fates, remover) + (if remover == first { 1 } else { 0 })
  }

  claim every at in 0..@values.size {
    if (old @fates)[at] == :removed_by(first) { @fates[at] == :removed_by(first) }
  }

  var at = steps.size - 1
  @fates[open] = :removed_by(steps[at].remover)
  while steps[at].handover is some(handover) {
    invariant every remover in 0..@removers.size {
      held_by(@fates, remover)
        == held_by(old @fates, remover) + (if remover == steps[at].remover { 1 } else { 0 })
    }

    invariant every earlier in 0..=at {
      every target in 0..@values.size {
        if (old @fates)[target] == :removed_by(steps[earlier].remover) {
          @fates[target] == (old @fates)[target]
        }
      }
    }

    decreases at

    at = handover.previous
    @fates[handover.target] = :removed_by(steps[at].remover)
  }
}

fn Matching.first_open(edit self, remover: Size) -> Size? {
  proved require @is_shaped() and remover < @removers.size
  claim @is_shaped()
  claim if result is some(target) {
    can_remove(@removers, remover, target) and @fates[target] is :open
  } else {
    has_none_open(@fates, @removers[remover].targets)
  }

  targets = @removers[remover].targets
  while @taken[remover] < targets.size {
    decreases targets.size - @taken[remover]

    target = targets[@taken[remover]]
    if @fates[target] is :open { return target }
    @taken[remover] += 1
  }

  none
}

fn Matching.next_target(edit self, remover: Size) -> Size {
  targets = @removers[remover].targets
  at = @cursors[remover]
  if at + 1 < targets.size {
    @cursors[remover] = at + 1
  } else {
    @cursors[remover] = 0

    // The count is only a hint, so it may stop at the largest Int.
    @laps[remover] = @laps[remover].saturating_add(1)
  }

  targets[at]
}
