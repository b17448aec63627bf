// Runs inputs that are far larger than any real season or course, and prints how long each took.
// An argument multiplies their sizes.

import counted { Category, Points, Quota, Result, Rules, Score, Status }
import random

fn draw(edit rng: random.Rng, name: Str, category: Str) -> Result {
  possible = 1 + rng.below(1_000_000)
  score = Score.scored(Points.units(rng.below(possible + 1)))
  Result { name, category, score, possible: Points.units(possible) }
}

fn drawn(size: Int, categories: Int) -> List<Result> {
  var rng = random.new(1)
  List.filled_by(size, at => draw(edit rng, "r{at}", "c{at % categories}"))
}

fn run(title: Str, results: [Result], categories: Int, quota: Quota) -> List<Status> {
  rules = Rules {
    goal: :ratio,
    categories: List.filled_by(categories, at => Category { name: "c{at}", quota }),
  }

  start = Clock.monotonic()
  report = counted.select(results, rules)
  Console.print(
    "{title}: {results.size} results, {report.total}, {(Clock.monotonic() - start).ms()} ms"
  )
  report.statuses
}

fn expect_count(statuses: [Status], expected: Int) {
  found = statuses.count(status => status.counts())
  if found != expected { panic("{found} results count, and not {expected}") }
}

// Every other result is missed, and each has a substitute that may replace it or the next few.
fn with_substitutes(size: Int, reach: Int) -> List<Result> {
  var results = drawn(size, 1)
  for at in 0..size by 2 {
    results[at].score = :missed
    results[at + 1].role = :substitute(List.filled_by(reach, step => "r{(at + 2 * step) % size}"))
  }

  results
}

fn main() {
  scale = (Env.args().first()?.to_int()) else 1
  many = 100_000 * scale
  few = 400 * scale

  expect_count(run("one category", drawn(many, 1), 1, :best(Size(many / 2))), many / 2)
  expect_count(run("small categories", drawn(many, many / 10), many / 10, :best(7)), many / 10 * 7)
  expect_count(
    run("chained substitutes", with_substitutes(few, 2), 1, :best(Size(few / 4))),
    few / 4,
  )
  expect_count(
    run("any substitute for any miss", with_substitutes(few, few / 2), 1, :best(Size(few / 4))),
    few / 4,
  )

  bonus = Result { name: "bonus", category: "c0", score: :scored(5), possible: 0 }
  expect_count(
    run("extra credit could count alone", drawn(few, 1) + [bonus], 1, :may_drop(Size(few))),
    2,
  )
}
