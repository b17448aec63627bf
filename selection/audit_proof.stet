// Why a selection that reaches every ceiling can't be beaten. Any permitted selection is worth the
// sum of the ceilings, less its shortfalls, less what its drops were credited with.

part of audit

spec fn fits(sheet: Sheet, valuation: Valuation, evidence: Evidence) -> Bool {
  is_valuation_for(sheet.results, valuation)
    and evidence.ceilings.size == sheet.results.size
    and evidence.drop_values.size == sheet.categories.size
}

spec fn covers(sheet: Sheet, valuation: Valuation, evidence: Evidence, at: Int) -> Bool {
  require fits(sheet, valuation, evidence), 0 <= at < sheet.results.size

  entry = sheet.results[at]
  ceiling = evidence.ceilings[at]
  ceiling >= (if is_entered(entry) { own_value(sheet.results, valuation, at) } else { 0 })
    and (not sheet.may_drop(at) or ceiling >= evidence.drop_values[sheet.category_of[at]])
    and every other in 0..sheet.results.size {
      if can_replace(entry, sheet.results[other]) {
        ceiling + evidence.ceilings[other] >= replacement_value(sheet.results, valuation, at, other)
      }
    }
}

// The result that this one replaces or is replaced by, or else itself.
pub spec fn partner(statuses: [Status], at: Int) -> Int {
  require 0 <= at < statuses.size

  if statuses[at] is (:replaced_by(other) | :replaces(other)) { other } else { at }
}

pub spec fn are_paired(statuses: [Status]) -> Bool {
  every at in 0..statuses.size {
    0 <= partner(statuses, at) < statuses.size and partner(statuses, partner(statuses, at)) == at
  }
}

// What a result is credited with for being dropped.
spec fn credit(sheet: Sheet, evidence: Evidence, statuses: [Status], at: Int) -> Int {
  require 0 <= at < statuses.size, statuses.size == sheet.results.size
  require evidence.drop_values.size == sheet.categories.size

  if statuses[at] is :dropped { evidence.drop_values[sheet.category_of[at]] } else { 0 }
}

// How far a result is below its ceiling.
spec fn shortfall(
  sheet: Sheet,
  valuation: Valuation,
  evidence: Evidence,
  statuses: [Status],
  at: Int,
) -> Int {
  require fits(sheet, valuation, evidence),
    statuses.size == sheet.results.size,
    0 <= at < sheet.results.size

  evidence.ceilings[at]
    - credit(sheet, evidence, statuses, at)
    - value_at(sheet.results, valuation, statuses, at)
}

spec fn pair_shortfall(
  sheet: Sheet,
  valuation: Valuation,
  evidence: Evidence,
  statuses: [Status],
  at: Int,
) -> Int {
  require fits(sheet, valuation, evidence),
    statuses.size == sheet.results.size,
    0 <= at < sheet.results.size
  require 0 <= partner(statuses, at) < sheet.results.size

  shortfall(sheet, valuation, evidence, statuses, at)
    + shortfall(sheet, valuation, evidence, statuses, partner(statuses, at))
}

// No allowed number of drops gets a category less credit than this one does.
spec fn has_least_credit(drops: Drops, drop_value: i128, dropped: Int) -> Bool {
  (drop_value >= 0 or dropped == drops.most) and (drop_value <= 0 or dropped == drops.least)
}

// If no pair adds up to less than 0, neither does the whole. This clears one pair at a time.
pub proof fn pairs_add_up(amounts: [Int], statuses: [Status], cleared: Int) {
  require amounts.size == statuses.size, are_paired(statuses), 0 <= cleared <= amounts.size
  require every at in 0..amounts.size { amounts[at] + amounts[partner(statuses, at)] >= 0 }
  require every at in 0..cleared { amounts[at] == 0 }
  decreases amounts.size - cleared
  claim amounts.sum() >= 0

  if cleared < amounts.size {
    rest = amounts.with_item_at(cleared, 0).with_item_at(partner(statuses, cleared), 0)
    pairs_add_up(rest, statuses, cleared + 1)
  }
}

// The credits can be added up by result or by category.
proof fn credits_by_category(sheet: Sheet, evidence: Evidence, statuses: [Status], count: Int) {
  require statuses.size == sheet.results.size, evidence.drop_values.size == sheet.categories.size
  require 0 <= count <= statuses.size
  decreases count
  claim range_list(0, count).sum(at => credit(sheet, evidence, statuses, at))
    == range_list(0, sheet.categories.size)
      .sum(category => category_credit(sheet, evidence, statuses, category, count))

  if count > 0 {
    credits_by_category(sheet, evidence, statuses, count - 1)
    prove every category in 0..sheet.categories.size {
      category_credit(sheet, evidence, statuses, category, count)
        == category_credit(sheet, evidence, statuses, category, count - 1)
          + (if category == sheet.category_of[count - 1] {
            credit(sheet, evidence, statuses, count - 1)
          } else {
            0
          })
    }

    sum_differs_at(
      range_list(0, sheet.categories.size),
      sheet.category_of[count - 1],
      category => category_credit(sheet, evidence, statuses, category, count),
      category => category_credit(sheet, evidence, statuses, category, count - 1),
    )
  }
}

// The credit that a category gets for its drops among the first `count` results.
spec fn category_credit(
  sheet: Sheet,
  evidence: Evidence,
  statuses: [Status],
  category: Int,
  count: Int,
) -> Int {
  require statuses.size == sheet.results.size, evidence.drop_values.size == sheet.categories.size
  require 0 <= count <= statuses.size, 0 <= category < sheet.categories.size

  evidence.drop_values[category]
    * dropped_in(sheet.results[..count], statuses, sheet.categories[category].name)
}

spec fn total_credit(sheet: Sheet, evidence: Evidence, statuses: [Status]) -> Int {
  require statuses.size == sheet.results.size, evidence.drop_values.size == sheet.categories.size

  range_list(0, statuses.size).sum(at => credit(sheet, evidence, statuses, at))
}

proof fn shortfalls_add_up(
  sheet: Sheet,
  valuation: Valuation,
  evidence: Evidence,
  statuses: [Status],
  count: Int,
) {
  require fits(sheet, valuation, evidence),
    statuses.size == sheet.results.size,
    0 <= count <= sheet.results.size
  decreases count

  spec first = range_list(0, count)
  claim first.map(at => shortfall(sheet, valuation, evidence, statuses, at)).sum()
    == first.sum(at => evidence.ceilings[at])
      - first.sum(at => credit(sheet, evidence, statuses, at))
      - first.sum(at => value_at(sheet.results, valuation, statuses, at))
  claim first.map(at => -shortfall(sheet, valuation, evidence, statuses, at)).sum()
    == -first.map(at => shortfall(sheet, valuation, evidence, statuses, at)).sum()

  if count > 0 {
    shortfalls_add_up(sheet, valuation, evidence, statuses, count - 1)
  }
}

proof fn stays_under_ceilings(
  sheet: Sheet,
  valuation: Valuation,
  evidence: Evidence,
  statuses: [Status],
) {
  require fits(sheet, valuation, evidence), sheet.permits(statuses)
  require every at in 0..sheet.results.size { covers(sheet, valuation, evidence, at) }
  claim value_of(sheet.results, valuation, statuses) + total_credit(sheet, evidence, statuses)
    <= range_list(0, sheet.results.size).sum(at => evidence.ceilings[at])

  // The ceilings cover whatever is done with a result, or with a substitute and what it replaces.
  prove every at in 0..sheet.results.size {
    pair_shortfall(sheet, valuation, evidence, statuses, at) >= 0
  }

  shortfalls_add_up(sheet, valuation, evidence, statuses, sheet.results.size)
  pairs_add_up(
    range_list(0, sheet.results.size)
      .map(at => shortfall(sheet, valuation, evidence, statuses, at)),
    statuses,
    0,
  )
}

proof fn meets_ceilings(
  sheet: Sheet,
  valuation: Valuation,
  evidence: Evidence,
  statuses: [Status],
) {
  require fits(sheet, valuation, evidence),
    statuses.size == sheet.results.size,
    are_paired(statuses)
  require every at in 0..sheet.results.size {
    pair_shortfall(sheet, valuation, evidence, statuses, at) == 0
  }

  claim value_of(sheet.results, valuation, statuses) + total_credit(sheet, evidence, statuses)
    >= range_list(0, sheet.results.size).sum(at => evidence.ceilings[at])

  shortfalls_add_up(sheet, valuation, evidence, statuses, sheet.results.size)
  pairs_add_up(
    range_list(0, sheet.results.size)
      .map(at => -shortfall(sheet, valuation, evidence, statuses, at)),
    statuses,
    0,
  )
}

proof fn gets_least_credit(sheet: Sheet, evidence: Evidence, statuses: [Status], other: [Status]) {
  require statuses.size == sheet.results.size, evidence.drop_values.size == sheet.categories.size
  require sheet.permits(other)
  require every at in 0..sheet.categories.size {
    has_least_credit(
      sheet.drops[at],
      evidence.drop_values[at],
      dropped_in(sheet.results, statuses, sheet.categories[at].name),
    )
  }

  claim total_credit(sheet, evidence, statuses) <= total_credit(sheet, evidence, other)

  count = statuses.size
  credits_by_category(sheet, evidence, statuses, count)
  credits_by_category(sheet, evidence, other, count)
  prove every at in 0..sheet.categories.size {
    category_credit(sheet, evidence, statuses, at, count)
      <= category_credit(sheet, evidence, other, at, count)
  }
}
