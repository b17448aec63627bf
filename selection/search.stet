// Given a value for each result, finds the permitted selection whose values have the greatest sum.
//
// A result can be taken out of the total by one of its category's drops, or by a substitute. Both
// are called removers here. They compete for the missed results, so this is a weighted matching of
// removers to results. It's built up one removal at a time, along augmenting paths: a remover may
// take over a result from another, if that one can then remove something else.

import ../counted { Status }
import ./audit { Evidence }
import ./sheet { Sheet, is_droppable, takes_a_place }

type Remover {
  // The position of the substitute, or none for a category's drops.
  substitute: Size?,
  // What it adds to the total in place of each result that it removes.
  value: i128,
  least: Int,
  most: Int,
  used: Int = 0,
  // The results that it may remove, worst first.
  targets: List<Size>,
  // All the targets before this one are removed. A removed result never counts again.
  next: Size = 0,
  // The targets that another remover may hold.
  contested: List<Size> = [],
}

type Matching {
  values: [i128],
  // The categories' drops come first, in order, and then the substitutes.
  removers: List<Remover>,
  // For each result, the remover that holds it.
  holder: List<Size?>,
}

// The remover of the step `previous` takes over `target` from this step's remover.
data Handover { previous: Size, target: Size }

// A remover that could be made to remove something else. The first step has no handover.
data Step { remover: Size, handover: Handover? }

pub fn most_valuable(sheet: Sheet, values: [i128]) -> (List<Status>, Evidence) {
  var matching = Matching.new(sheet, values)
  matching.solve()
  (matching.statuses(sheet), matching.evidence(sheet))
}

fn Matching.new(sheet: Sheet, values: [i128]) -> Matching {
  var removers = sheet.drops.map(drops => {
    Remover { substitute: none, value: 0, least: drops.least, most: drops.most, targets: [] }
  })

  for at, entry in sheet.results {
    if is_droppable(entry) { removers[sheet.category_of[at]].targets.push(at) }
    targets = sheet.targets_of[at]
    if targets.is_empty() { continue }
    removers.push(Remover { substitute: at, value: values[at], least: 0, most: 1, targets })
  }

  var suitors = List.filled(values.size, 0)
  for remover in removers {
    for target in remover.targets { suitors[target] += 1 }
  }

  for edit remover in removers {
    // Of two results that are worth the same, the later one goes first.
    remover.targets.sort_by(target => (values[target], -Int(target)))
    remover.contested = remover.targets.filter(target => suitors[target] > 1)
  }

  Matching { values, removers, holder: List.filled_by(values.size, _ => none) }
}

// The drops that must happen come first, and then the removers in order of value. So a remover is
// never worth more than one that went before it, and no removal ever has to be given up.
fn Matching.solve(edit self) {
  var order = List.filled_by(@removers.size, at => Size(at))
  for remover in order {
    for _ in 0..@removers[remover].least {
      if not @remove_one(remover) { panic("a category has enough results to drop") }
    }
  }

  order.sort_by(remover => -@removers[remover].value)
  for remover in order {
    for _ in @removers[remover].least..@removers[remover].most {
      if not @remove_one(remover) { break }
    }
  }
}

// Uses a remover once more, if it has to be used or that raises the total. The result that stops
// counting is the worst one that any chain of handovers can reach.
fn Matching.remove_one(edit self, first: Size) -> Bool {
  steps = @reachable(first)
  var worst: (Size, Size)? = none
  for at, step in steps {
    target = @worst_counted(step.remover) else continue
    if worst is some((_, known)) and @values[known] <= @values[target] { continue }
    worst = (at, target)
  }

  (last, target) = worst else return false
  edit remover = @removers[first]
  if remover.used >= remover.least and remover.value <= @values[target] { return false }
  remover.used += 1

  var step = steps[last]
  @holder[target] = step.remover
  while step.handover is some(handover) {
    step = steps[handover.previous]
    @holder[handover.target] = step.remover
  }

  true
}

// Finds each remover that a chain of handovers can reach, by a breadth-first search.
fn Matching.reachable(self, first: Size) -> List<Step> {
  var steps: List<Step> = [Step { remover: first, handover: none }]
  var seen = Set.of([first]), at: Size = 0
  while at < steps.size {
    for target in @removers[steps[at].remover].contested {
      holder = @holder[target] else continue
      if seen.has(holder) { continue }
      seen.add(holder)
      steps.push(Step { remover: holder, handover: Handover { previous: at, target } })
    }

    at += 1
  }

  steps
}

// The worst of a remover's targets that still counts.
fn Matching.worst_counted(edit self, at: Size) -> Size? {
  edit remover = @removers[at]
  while remover.next < remover.targets.size {
    target = remover.targets[remover.next]
    if @holder[target] is none { return target }
    remover.next += 1
  }

  none
}

fn Matching.statuses(self, sheet: Sheet) -> List<Status> {
  var statuses = sheet.results.map(entry => {
    if takes_a_place(entry) { return Status.counted }
    if entry.score is :excused { Status.excused } else { Status.unused }
  })

  for at, holder in @holder {
    remover = holder else continue
    if @removers[remover].substitute is some(substitute) {
      statuses[at] = :replaced_by(substitute)
      statuses[substitute] = :replaces(at)
    } else {
      statuses[at] = :dropped
    }
  }

  statuses
}

fn Matching.evidence(edit self, sheet: Sheet) -> Evidence {
  offers = @offers()
  var ceilings = List.filled_by(@values.size, at => {
    if takes_a_place(sheet.results[at]) { @values[at] } else { i128(0) }
  })

  for at, holder in @holder {
    remover = holder else continue
    ceilings[at] = offers[remover]
    if @removers[remover].substitute is some(substitute) {
      ceilings[substitute] = @values[substitute] - offers[remover]
    }
  }

  Evidence { ceilings, drop_values: offers[..sheet.drops.size] }
}

// For each remover, the most that it can offer a result without tempting one that it doesn't hold.
// If it's used more often than it has to be, that's also no more than its own value.
fn Matching.offers(edit self) -> List<i128> {
  highest = max(@values.max() else 0, 0)
  var offers =
    @removers.map(remover => if remover.used > remover.least { remover.value } else { highest })
  for at in 0..offers.size {
    if @worst_counted(at) is some(target) { offers[at] = min(offers[at], @values[target]) }
  }

  var is_settled = false
  while not is_settled {
    is_settled = true
    for at, remover in @removers {
      for target in remover.contested {
        if @holder[target] is some(holder) and offers[holder] < offers[at] {
          offers[at] = offers[holder]
          is_settled = false
        }
      }
    }
  }

  offers
}
