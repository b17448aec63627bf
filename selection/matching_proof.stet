// Why the matching ends up with the best solution. Every slot has a price, and every remover an
// offer. Those that are still undecided stand at the level, and fall with it. The conditions of
// `is_best` hold of them all along, since a turn changes no price and no offer.

part of matching

spec fn Matching.has_sizes(self) -> Bool {
  @fates.size == @values.size
    and @stuck_at.size == @removers.size
    and @taken.size == @removers.size
    and @cursors.size == @removers.size
    and @laps.size == @removers.size
}

// Every position is in range, and removers hold only their own targets.
spec fn Matching.is_shaped(self) -> Bool {
  @has_sizes()
    and are_in_range(@values, @removers)
    and are_held_by_suitors(@removers, @fates)
    and are_bookmarks_in(@removers, @fates, @taken, @cursors)
}

spec fn are_bookmarks_in(
  removers: [Remover],
  fates: [Fate],
  taken: [Size],
  cursors: [Size],
) -> Bool {
  require taken.size == removers.size, cursors.size == removers.size

  every at, remover in removers {
    (cursors[at] == 0 or cursors[at] < remover.targets.size)
      and taken[at] <= remover.targets.size
      and every done in 0..taken[at] {
        remover.targets[done] < fates.size and fates[remover.targets[done]] is not :open
      }
  }
}

spec fn Matching.offer(self, remover: Int) -> Int {
  require 0 <= remover < @stuck_at.size

  @stuck_at[remover] else @level
}

spec fn Matching.price(self, at: Int) -> Int {
  require @is_shaped(), 0 <= at < @values.size

  match @fates[at] {
    :open => @level
    :kept => @values[at]
    :removed_by(holder) => @offer(holder)
  }
}

spec fn Matching.is_waiting(self, at: Int) -> Bool {
  require @is_shaped(), 0 <= at < @values.size

  @fates[at] is :open or (@fates[at] is :removed_by(holder) and @stuck_at[holder] is none)
}

spec fn Matching.wants_more(self, remover: Int) -> Bool {
  require @has_sizes(), 0 <= remover < @removers.size

  @stuck_at[remover] is none and held_by(@fates, remover) < @removers[remover].most
}

// No result is worth more than the price of its slot, and no remover offers more than that.
spec fn Matching.has_fair_prices(self) -> Bool {
  @is_shaped()
    and is_bounded(@level)
    and (every at in 0..@values.size { @values[at] <= @price(at) })
    and (every remover in 0..@removers.size { is_bounded(@offer(remover)) })
    and (every remover in 0..@removers.size {
      every target in @removers[remover].targets { @offer(remover) <= @price(target) }
    })
    and @stays_stuck()
}

// Nothing that happens later can change what a stuck remover competes for.
spec fn Matching.stays_stuck(self) -> Bool {
  require @is_shaped()

  every remover in 0..@removers.size {
    every target in @removers[remover].targets {
      @stuck_at[remover] is none or not @is_waiting(target)
    }
  }
}

spec fn Matching.is_used_well(self, remover: Int) -> Bool {
  require @has_sizes(), 0 <= remover < @removers.size

  is_best_use(@removers[remover], @offer(remover), held_by(@fates, remover))
}

spec fn Matching.is_sound(self) -> Bool {
  @has_fair_prices() and every remover in 0..@removers.size { @is_used_well(remover) }
}

// The level can fall to this without passing over anything that's still to have its turn.
spec fn Matching.can_fall_to(self, level: i128) -> Bool {
  require @is_shaped()

  level <= @level
    and (every at in 0..@values.size {
      if @is_waiting(at) { @values[at] <= level }
    })
    and every remover in 0..@removers.size {
      if @wants_more(remover) { @removers[remover].value <= level }
    }
}

// What was decided in `before` still is.
spec fn Matching.follows(self, before: Matching) -> Bool {
  require @is_shaped(), before.is_shaped(), @values == before.values, @removers == before.removers

  (every at in 0..@values.size {
    if @is_waiting(at) { before.is_waiting(at) }
  })
    and every remover in 0..@removers.size {
      if @stuck_at[remover] is none { before.stuck_at[remover] is none }
    }
}

spec fn has_turn(turns: [Turn], from: Size, at: Int) -> Bool {
  any later in from..turns.size { turns[later].at == at }
}

spec fn are_open(fates: [Fate], targets: [Size]) -> Bool {
  every target in targets { target < fates.size and fates[target] is :open }
}

// Each step has a remover of its own that isn't stuck, and the first one is `first`.
spec fn are_steps_from(stuck_at: [i128?], steps: [Step], first: Size) -> Bool {
  steps.size > 0
    and steps[0].remover == first
    and (every step in steps {
      step.remover < stuck_at.size and stuck_at[step.remover] is none
    })
    and every later in 0..steps.size {
      every at in 0..later { steps[at].remover != steps[later].remover }
    }
}

// The handover of this step could be made. Only the first step has none.
spec fn can_hand_over(removers: [Remover], fates: [Fate], steps: [Step], at: Int) -> Bool {
  require 0 <= at < steps.size

  if steps[at].handover is some(handover) {
    handover.previous < at
      and handover.target < fates.size
      and fates[handover.target] == :removed_by(steps[at].remover)
      and can_remove(removers, steps[handover.previous].remover, handover.target)
  } else {
    at == 0
  }
}

spec fn is_reached(steps: [Step], remover: Int) -> Bool {
  any step in steps { step.remover == remover }
}

spec fn has_lead(leads: [Lead], step: Int) -> Bool {
  any lead in leads { lead.step == step }
}

// Whether a target is among the `left` that a cursor comes to next.
spec fn is_ahead(at: Int, cursor: Int, left: Int, size: Int) -> Bool {
  (if at >= cursor { at - cursor } else { at + size - cursor }) < left
}

// Removing `before`'s open results, or passing around those that aren't decided, gave these fates.
spec fn are_moves_of(fates: [Fate], before: [Fate], stuck_at: [i128?]) -> Bool {
  fates.size == before.size and every at in 0..fates.size {
    fates[at] == before[at]
      or (is_loose(fates[at], stuck_at) and (before[at] is :open or is_loose(before[at], stuck_at)))
  }
}

spec fn is_loose(fate: Fate, stuck_at: [i128?]) -> Bool {
  fate is :removed_by(holder) and holder < stuck_at.size and stuck_at[holder] is none
}

spec fn has_none_open(fates: [Fate], targets: [Size]) -> Bool {
  every target in targets { target < fates.size and fates[target] is not :open }
}
