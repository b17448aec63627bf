// Short ways to write a test's input.

import counted { Category, Points, Quota, Result, Rules, Score }

pub fn entry_in(category: Str, name: Str, score: Score, possible: Points) -> Result {
  Result { name, category, score, possible }
}

// A result in the category "main".
pub fn entry(name: Str, score: Score, possible: Points) -> Result {
  entry_in("main", name, score, possible)
}

pub fn scored(name: Str, earned: Points, possible: Points) -> Result {
  entry(name, :scored(earned), possible)
}

pub fn compulsory(take base: Result) -> Result { Result { ..base, role: :compulsory } }

pub fn standing_in(take base: Result, take names: List<Text>) -> Result {
  Result { ..base, role: :substitute(names) }
}

// Moves a result to the category "other", in which everything counts.
pub fn elsewhere(take base: Result) -> Result { Result { ..base, category: "other" } }

pub fn by_sum(quota: Quota) -> Rules {
  categories = [Category { name: "main", quota }, Category { name: "other", quota: :all }]
  Rules { goal: :sum, categories }
}

pub fn by_ratio(quota: Quota) -> Rules { Rules { ..by_sum(quota), goal: :ratio } }

pub fn weighing(name: Str, weight: Points, quota: Quota = :all) -> Category {
  Category { name, quota, share: :weight(weight) }
}

pub fn on_top(name: Str, quota: Quota = :all) -> Category {
  Category { name, quota, share: :on_top }
}

pub fn weighted(take categories: List<Category>) -> Rules { Rules { goal: :weighted, categories } }

// A weighted course, in which `term` gets 71.4%.
pub const syllabus: List<Category> = [weighing("Homework", 30), weighing("Exams", 70)]

pub const term: List<Result> = [
  entry_in("Homework", "Problem sets", :scored(490), 500),
  entry_in("Exams", "Final", :scored(120), 200),
]

// A category that's at 95%, and its one result.
pub const homework = weighing("Homework", 30)
pub const problem_sets = entry_in("Homework", "Problem sets", :scored(95), 100)
