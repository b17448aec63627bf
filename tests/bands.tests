import counted { Band, Points, Rules, select }
import ./builders { by_ratio, by_sum, scored }

const grades: List<Band> = [
  Band { name: "B", from: 80 },
  Band { name: "A", from: 90 },
  Band { name: "C", from: 66.6667 },
]

fn grade(earned: Points, possible: Points, take rules: Rules) -> Text? {
  select([scored("a", earned, possible)], Rules { ..rules, bands: grades }).band?.name
}

test "a sum's band goes by its points" {
  expect grade(90, 1000, by_sum(:all)) == "A"
  expect grade(89.9999, 1000, by_sum(:all)) == "B"
  expect grade(10, 10, by_sum(:all)) is none
}

test "a ratio's band goes by its exact percentage" {
  expect grade(27, 30, by_ratio(:all)) == "A"
  expect grade(40, 30, by_ratio(:all)) == "A"
  expect grade(899_999_999.9999, 1_000_000_000, by_ratio(:all)) == "B"
  expect grade(2, 3, by_ratio(:all)) is none
}

test "with no ratio there's no band, not even the lowest" {
  rules = Rules { ..by_ratio(:all), bands: [Band { name: "F", from: 0 }] }
  expect select([], rules).band is none
}

test "two bands may have the same name" {
  rules = Rules { ..by_sum(:all), bands: grades + [Band { name: "A", from: 0 }] }
  expect select([], rules).band == Band { name: "A", from: 0 }
}

test "two bands can't start at the same total" {
  rules = Rules { ..by_sum(:all), bands: grades + [Band { name: "B+", from: 80 }] }
  expect select([], rules) fails :duplicate_band("B+")
}
