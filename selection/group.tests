import ../counted { Category, Result }

const categories: List<Category> = [
  Category { name: "quizzes", quota: :may_drop(2), share: :weight(40) },
  Category { name: "exams", quota: :all, share: :weight(60) },
  Category { name: "bonus", quota: :best(1), share: :on_top },
]

const results: List<Result> = [
  Result { name: "quiz 1", category: "quizzes", score: :scored(8), possible: 10 },
  Result { name: "exam", category: "exams", score: :missed, possible: 100 },
  Result { name: "quiz 2", category: "quizzes", score: :missed, possible: 10 },
  Result { name: "quiz 3", category: "quizzes", score: :excused, possible: 10 },
  Result {
    name: "make-up",
    category: "bonus",
    score: :scored(18),
    possible: 20,
    role: :substitute(["exam", "quiz 2"]),
  },
  Result { name: "talk", category: "bonus", score: :scored(1), possible: 1 },
  Result { name: "essay", category: "bonus", score: :scored(2), possible: 5 },
]

test "a substitute is a member wherever it can replace a miss" {
  expect all_members(Sheet.new(results, categories, :weighted)) == [[0, 2, 4], [1, 4], [5, 6]]
}

test "a category only uses the substitutes that it's given" {
  sheet = Sheet.new(results, categories, :weighted)
  exams = Group.new(sheet, 1, [1, 4])
  expect (exams.best.statuses, exams.best.earned) == ([:replaced_by(1), :replaces(0)], 90)

  alone = exams.without(sheet, 1, 1)
  expect (alone.members, alone.best.statuses, alone.best.earned) == ([1], [:counted], 0)
}

test "a category can be left out only if its quota lets it be emptied" {
  sheet = Sheet.new(results, categories, :weighted)
  expect Group.new(sheet, 0, [0, 2, 4]).choice() == Choice {
    best: Subtotal { earned: 9, possible: 10, is_left_out: false },
    emptied: Subtotal { earned: 0, possible: 0, is_left_out: true },
  }

  expect Group.new(sheet, 1, [1, 4]).emptied is none
}

test "a category on top goes by its sum" {
  expect Group.new(Sheet.new(results, categories, :weighted), 2, [5, 6]).best.statuses
    == [:dropped, :counted]
}

test "a guess doesn't change the best ratio, however far off it is" (earned: i16, possible: u8) {
  sheet = Sheet.new(results, categories, :weighted)
  guess = Rates { earned: 1 + i128(possible), possible: earned }
  expect Group.new(sheet, 0, [0, 2, 4], [guess]).choice() == Group.new(sheet, 0, [0, 2, 4]).choice()
}
