// Decides which results to take out of the total, and what takes each one out.
//
// A result can be taken out by one of its category's drops, or by a substitute. Both are called
// removers here. Each result's place is filled either by that result or by a remover, so the
// results and the removers compete for places. They get their turns in order of value, and each is
// let in if room can be made for it by moving removers to other places. (This is the greedy
// algorithm for a transversal matroid.)

pub data Remover {
  // What it adds to the total in place of each result that it removes.
  value: i128,
  // The fewest and the most results that it may remove.
  least: Int,
  most: Int,
  // The results that it may remove, worst first.
  targets: List<Size>,
  // If this is true, no other remover has any of its targets.
  is_alone: Bool,
}

// A result that's kept stays kept, and one that's removed is never open again.
pub type Fate = open | kept | removed_by(Size)

pub data Solution {
  // One for each result.
  fates: List<Fate>,
  // For each remover, the value that it took to get one of the places that it competes for.
  offers: List<i128>,
}

type Matching {
  values: [i128],
  removers: [Remover],
  fates: List<Fate>,
  // The value of whatever is having its turn. It only falls.
  level: i128,
  // For each remover, the level at which it was found that no more room can be made for it. That
  // lasts, so later searches pass it by, and all the failed ones together take linear time.
  stuck_at: List<i128?>,
  // For each remover, how many of its first targets are known not to be open.
  taken: List<Size>,
  // For each remover, the target that a search looks at next. It goes round and round them, so that
  // each search doesn't go over the same dead ends as the last.
  cursors: List<Size>,
}

// The remover of the step `previous` takes over `target` from this step's remover.
data Handover { previous: Size, target: Size }

// A remover that a search has reached, and how many of its targets are left to look at. The first
// step has no handover.
data Step { remover: Size, handover: Handover?, left: Size }

// The removers that have to be used mustn't share any targets.
pub fn solve(values: [i128], removers: [Remover]) -> Solution {
  var matching = Matching.new(values, removers)
  for at, remover in removers {
    if remover.is_alone {
      matching.settle_alone(at)
    } else {
      matching.remove_worst(at, remover.least)
    }
  }

  matching.take_turns()
  offers = matching.stuck_at.map(level => level else matching.level)
  Solution { fates: take matching.fates, offers }
}

// A result or a remover, by its position.
data Turn { value: i128, at: Size }

// Highest value first. Of two that are equal, the earlier one is first.
fn best_first(values: [i128], is_waiting: [Bool]) -> List<Turn> {
  var turns = List<Turn>()
  for at, value in values {
    if is_waiting[at] { turns.push(Turn { value, at }) }
  }

  turns.sort_with((a, b) => a.value > b.value)
  turns
}

fn Matching.new(values: [i128], removers: [Remover]) -> Matching {
  Matching {
    values,
    removers,
    fates: List.filled(values.size, Fate.open),
    level: 0,
    stuck_at: List.filled_by(removers.size, _ => none),
    taken: List.filled(removers.size, Size(0)),
    cursors: List.filled(removers.size, Size(0)),
  }
}

fn Matching.remove_worst(edit self, remover: Size, count: Int) {
  for target in @removers[remover].targets[..count] { @fates[target] = :removed_by(remover) }
}

// With no competition, a remover just takes its worst targets. Leaving these out of the turns makes
// many small categories twice as fast.
fn Matching.settle_alone(edit self, at: Size) {
  Remover { value, least, most, targets, .. } = @removers[at]
  var count = least
  while count < min(most, targets.size) and @values[targets[count]] < value { count += 1 }

  @remove_worst(at, count)
  for target in targets[count..] { @fates[target] = :kept }

  // The offer lies between the targets that were removed and those that were kept.
  edge = if targets.is_empty() { value } else { @values[targets[max(count - 1, 0)]] }
  @stuck_at[at] = if count == most { edge } else if count == 0 { value } else { max(edge, value) }
}

// A result goes before a remover of the same value, so nothing is removed for no gain.
fn Matching.take_turns(edit self) {
  results = best_first(@values, @fates.map(fate => @is_undecided(fate)))
  removers =
    best_first(@removers.map(remover => remover.value), @stuck_at.map(level => level is none))
  var results_done: Size = 0, removers_done: Size = 0
  while results_done < results.size or removers_done < removers.size {
    is_results_turn = removers_done == removers.size
      or (results_done < results.size
        and results[results_done].value >= removers[removers_done].value)

    if is_results_turn {
      @try_to_keep(results[results_done].at)
      results_done += 1
    } else {
      @make_optional_removals(removers[removers_done].at)
      removers_done += 1
    }
  }
}

fn Matching.is_undecided(self, fate: Fate) -> Bool {
  match fate {
    :open => true
    :kept => false
    :removed_by(holder) => @stuck_at[holder] is none
  }
}

fn Matching.make_optional_removals(edit self, remover: Size) {
  @level = @removers[remover].value
  for _ in @removers[remover].least..@removers[remover].most {
    if not @remove_one_more(remover) { break }
  }
}

// A result that has been removed gets its place back if its remover can find another.
fn Matching.try_to_keep(edit self, at: Size) {
  @level = @values[at]
  if @fates[at] is :removed_by(holder) and not @remove_one_more(holder) { return }
  @fates[at] = :kept
}

// Gives a remover one more result, if need be by taking it over from a remover that then takes
// another, and so on until one takes an open result. Returns false if there's no such chain.
fn Matching.remove_one_more(edit self, first: Size) -> Bool {
  if @stuck_at[first] is not none { return false }
  if @first_open(first) is some(target) {
    @fates[target] = :removed_by(first)
    return true
  }

  (steps, open) = @search_from(first)
  if open is some(target) {
    @hand_over(steps, target)
    return true
  }

  for step in steps { @stuck_at[step.remover] = @level }
  false
}

// Follows chains of handovers until one reaches a remover with an open target, which is then the
// last step. The removers take turns to look at one target each, since a category's drops may have
// far more targets than it takes to finish a chain.
fn Matching.search_from(edit self, first: Size) -> (List<Step>, Size?) {
  var steps: List<Step> = [
    Step { remover: first, handover: none, left: @removers[first].targets.size },
  ]
  var seen = Set.of([first]), turns = Deque<Size>.of([0])
  while turns.pop_front() is some(at) {
    if steps[at].left == 0 { continue }
    steps[at].left -= 1
    turns.push_back(at)

    target = @next_target(steps[at].remover)
    :removed_by(holder) = @fates[target] else continue
    if holder == steps[at].remover or @stuck_at[holder] is not none or seen.has(holder) { continue }

    seen.add(holder)
    turns.push_back(steps.size)
    handover = Handover { previous: at, target }
    steps.push(Step { remover: holder, handover, left: @removers[holder].targets.size })
    if @first_open(holder) is some(open) { return (steps, open) }
  }

  (steps, none)
}

// The last step's remover takes an open result, and each handover that leads to it is made.
fn Matching.hand_over(edit self, steps: [Step], open: Size) {
  var at = steps.size - 1
  @fates[open] = :removed_by(steps[at].remover)
  while steps[at].handover is some(handover) {
    at = handover.previous
    @fates[handover.target] = :removed_by(steps[at].remover)
  }
}

fn Matching.first_open(edit self, remover: Size) -> Size? {
  targets = @removers[remover].targets
  while @taken[remover] < targets.size {
    target = targets[@taken[remover]]
    if @fates[target] is :open { return target }
    @taken[remover] += 1
  }

  none
}

fn Matching.next_target(edit self, remover: Size) -> Size {
  targets = @removers[remover].targets
  at = @cursors[remover]
  @cursors[remover] = if at + 1 == targets.size { 0 } else { at + 1 }
  targets[at]
}
