// Checks the categories' shares, and the limit on substitutes that a weighted total has.

import ../counted { Problem, Rules, max_combinations }
import ./sheet { Sheet }

pub fn check(rules: Rules) fails Problem {
  for category in rules.categories {
    if rules.goal is :weighted {
      share = category.share else fail :missing_share(category.name)
      if share is :weight(weight) and weight <= 0 { fail :weight_not_positive(category.name) }
    } else if category.share is not none {
      fail :unexpected_share(category.name)
    }
  }
}

// `members` is what `group.all_members` gives.
pub fn check_combinations(sheet: Sheet, members: [List<Size>]) fails Problem {
  var memberships = List.filled(sheet.results.size, 0)
  for list in members {
    for at in list { memberships[at] += 1 }
  }

  var combinations = 1
  for count in memberships {
    if count > 1 { combinations *= count }
    if combinations > max_combinations { fail :too_many_combinations }
  }
}
