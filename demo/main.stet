// Works out one student's course grade, and shows what became of each result.

import counted { Band, Category, Result, Rules, Status }

const rules = Rules {
  goal: :ratio,
  categories: [
    Category { name: "homework", quota: :may_drop(1) },
    Category { name: "exams", quota: :best(2) },
  ],
  bands: [Band { name: "A", from: 90 }, Band { name: "B", from: 80 }, Band { name: "C", from: 70 }],
}

const results: List<Result> = [
  Result { name: "Worksheet", category: "homework", score: :scored(2), possible: 10 },
  Result { name: "Essay", category: "homework", score: :scored(55), possible: 100 },
  Result { name: "Lab", category: "homework", score: :scored(47.5), possible: 50 },
  Result { name: "Field trip", category: "homework", score: :excused, possible: 20 },
  Result { name: "Midterm 1", category: "exams", score: :scored(74), possible: 100 },
  Result { name: "Midterm 2", category: "exams", score: :missed, possible: 100 },
  Result {
    name: "Make-up",
    category: "exams",
    score: :scored(88),
    possible: 100,
    role: :substitute(["Midterm 1", "Midterm 2"]),
  },
  Result {
    name: "Final",
    category: "exams",
    score: :scored(146),
    possible: 200,
    role: :compulsory,
  },
]

fn describe(status: Status) -> Text {
  match status {
    :counted => "counts"
    :dropped => "dropped"
    :excused => "excused"
    :replaced_by(substitute) => "replaced by {results[substitute].name}"
    :replaces(missed) => "counts in place of {results[missed].name}"
    :unused => "not used"
  }
}

fn main() {
  report = counted.select(results, rules)
  for at, entry in results {
    Console.print("{entry.name.pad_end(12)}{describe(report.statuses[at])}")
  }

  Console.print("Total: {report.total}, grade {report.band?.name else "F"}")
}
