// Given a value for each result, finds the permitted selection whose values have the greatest sum.

import ../counted { Status }
import ./sheet { Sheet, is_droppable, takes_a_place }

pub fn most_valuable(sheet: Sheet, values: [i128]) -> List<Status> {
  var statuses = sheet.results.map(entry => {
    if takes_a_place(entry) { Status.counted } else { Status.excused }
  })

  var dropped = List.filled(sheet.drops.size, 0)
  for at in worst_first(List.filled_by(values.size, at => Size(at)), values) {
    if not is_droppable(sheet.results[at]) { continue }
    category = sheet.category_of[at]
    drops = sheet.drops[category]
    if dropped[category] < if values[at] < 0 { drops.most } else { drops.least } {
      statuses[at] = :dropped
      dropped[category] += 1
    }
  }

  statuses
}

// Of two results that are worth the same, the later one goes first.
fn worst_first(positions: [Size], values: [i128]) -> List<Size> {
  positions.sorted_by(at => (values[at], -Int(at)))
}
