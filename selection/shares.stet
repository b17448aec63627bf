// Checks the categories' shares, and the limit on substitutes that a weighted total has.

import ../counted { Problem, Result, Rules, max_combinations }
import ./group { are_all_members }
import ./sheet { Sheet }
import ./subsets { is_subset }
import ./validity { can_replace_in, combinations, has_problem, have_shares }

pub fn check(rules: Rules) fails Problem {
  claim succeeds
    == if rules.goal is :weighted {
      have_shares(rules.categories)
    } else {
      every category in rules.categories { category.share is none }
    }

  claim if fails problem {
    problem is (:missing_share(_) | :weight_not_positive(_) | :unexpected_share(_))
      and has_problem([], rules, problem)
  }

  for category in rules.categories {
    if rules.goal is :weighted {
      share = category.share else fail :missing_share(category.name)
      if share is :weight(weight) and weight <= 0 { fail :weight_not_positive(category.name) }
    } else if category.share is not none {
      fail :unexpected_share(category.name)
    }
  }
}

pub fn check_combinations(sheet: Sheet, members: [List<Size>]) fails Problem {
  proved require are_all_members(sheet, members)
  claim succeeds == (combinations(sheet.results, sheet.results, sheet.categories) <= 1024)
  claim if fails problem { problem is :too_many_combinations }

  var product = 1
  for at, count in count_memberships(members, sheet.results.size) {
    invariant product
      == combinations(sheet.results[..at], sheet.results, sheet.categories)
      <= max_combinations

    proof {
      memberships_are_reach(sheet, members, at)
      combinations_only_grow(sheet.results, at + 1, sheet)
    }

    if count > 1 { product *= count }
    if product > max_combinations { fail :too_many_combinations }
  }
}

// For each of `size` results, how many categories it's a member of.
fn count_memberships(members: [List<Size>], size: Size) -> List<Int> {
  proved require size <= Size.max_items() and every list in members { is_subset(list, size) }
  claim result.size == size
    and every at, count in result { count == members.count(list => list.has(Size(at))) }

  var counts = List.filled(size, 0)
  for category, list in members {
    invariant counts.size == size and every at, count in counts {
      count == members[..category].count(other => other.has(Size(at)))
    }

    spec before = counts
    for index, at in list {
      invariant counts.size == size and every other, count in counts {
        count == before[other] + (if list[..index].has(Size(other)) { 1 } else { 0 })
      }

      counts[at] += 1
    }
  }

  counts
}

proof fn memberships_are_reach(sheet: Sheet, members: [List<Size>], at: Size) {
  require are_all_members(sheet, members), at < sheet.results.size

  spec entry = sheet.results[at]
  spec reach =
    sheet.categories.count(category => can_replace_in(entry, sheet.results, category.name))
  claim max(members.count(list => list.has(at)), 1) == max(reach, 1)
}

proof fn combinations_only_grow(entries: [Result], count: Int, sheet: Sheet) {
  require 0 <= count <= entries.size
  decreases entries.size
  claim combinations(entries[..count], sheet.results, sheet.categories)
    <= combinations(entries, sheet.results, sheet.categories)

  if count < entries.size {
    combinations_only_grow(entries[..entries.size - 1], count, sheet)
  }
}
