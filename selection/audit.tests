import ../counted { Category, Result, Role, Score }
import ./valuation { Rates }

fn entry(name: Str, score: Score, role: Role = :regular) -> Result {
  Result { name, category: "main", score, possible: 0.0010, role }
}

// Each 0.0001 of a point is worth 1.
const results: List<Result> = [
  entry("a", :scored(0.0009)),
  entry("b", :scored(0.0002)),
  entry("c", :missed),
  entry("final", :scored(0.0001), :compulsory),
  entry("retake", :scored(0.0008), :substitute(["c"])),
]

const categories: List<Category> = [Category { name: "main", quota: :must_drop(1) }]

fn is_confirmed(statuses: [Status], ceilings: [i128], drop_value: i128) -> Bool {
  evidence = Evidence { ceilings, drop_values: [drop_value] }
  valuation = Valuation { rates: Rates { earned: 1, possible: 0 }, bonuses: [0, 0, 0, 0, 0] }
  confirms(Sheet.new(results, categories, :sum), valuation, statuses, evidence)
}

expect is_confirmed(
  [:counted, :dropped, :replaced_by(4), :counted, :replaces(2)],
  [9, 2, 2, 1, 6],
  2,
)

test "a selection that can be beaten isn't confirmed" {
  expect not is_confirmed([:counted, :counted, :dropped, :counted, :unused], [9, 2, 0, 1, 0], 0)
  expect not is_confirmed([:counted, :counted, :dropped, :counted, :unused], [9, 2, 0, 1, 8], 0)
  expect not is_confirmed(
    [:dropped, :counted, :replaced_by(4), :counted, :replaces(2)],
    [9, 2, 8, 1, 0],
    9,
  )
}

test "a selection that breaks a rule isn't confirmed" {
  expect not is_confirmed(
    [:counted, :counted, :replaced_by(4), :dropped, :replaces(2)],
    [9, 2, 2, 1, 6],
    1,
  )
  expect not is_confirmed(
    [:counted, :counted, :replaced_by(4), :counted, :replaces(2)],
    [9, 2, 2, 1, 6],
    0,
  )
  expect not is_confirmed(
    [:counted, :replaced_by(4), :dropped, :counted, :replaces(1)],
    [9, 8, 8, 1, 0],
    8,
  )
}
