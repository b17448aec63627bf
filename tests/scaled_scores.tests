import counted { Points, max_points }
import ./builders { entry, scored }

fn scale(earned: Points, possible: Points, weight: Points) -> Points {
  scored("make-up", earned, possible).scaled_score(entry("exam", :missed, weight))
}

test "a score is scaled to the miss's points possible" {
  expect scale(10, 20, 100) == 50
  expect scale(190, 200, 10) == 9.5
  expect scale(12, 10, 100) == 120
  expect scale(5, 10, 0) == 0
}

test "a scaled score is rounded up, whatever its sign" {
  expect scale(28, 30, 100) == 93.3334
  expect scale(26, 30, 100) == 86.6667
  expect scale(0.0001, max_points, 0.0001) == 0.0001
  expect scale(-2, 3, 1) == -0.6666
}

test "a score with no points possible is taken as it is" {
  expect scale(7, 0, each(Points(0), Points(10))) == 7
}

test "a score isn't scaled past the limit on points, or by a negative weight" {
  expect scale(max_points, max_points, max_points) == max_points
  expect scale(each(Points(1_000_000), Points(-1_000_000)), 0.0001, 100_000) fails :too_many_points
  expect scale(
    Points.units(Int.min_value()),
    0.0001,
    Points.units(Int.max_value()),
  ) fails :too_many_points
  expect scale(1, -1, 10) fails :negative_possible("make-up")
  expect scale(1, 1, -10) fails :negative_possible("exam")
}
