# counted
A Stet package that picks the results that count toward a season's standing, a course grade or a
supplier's rating. Give it the scores and the rules, and it returns the best total that the rules
allow, that total's band and the status of every result.

When results have unequal weights, the lowest isn't always the one to drop. Here, dropping the quiz
would give 50%, and keeping it gives 67.5%:

```stet
import school/counted { Band, Category, Result, Rules }

fn main() {
  rules = Rules {
    goal: :ratio,
    categories: [Category { name: "work", quota: :may_drop(1) }],
    bands: [Band { name: "pass", from: 60 }, Band { name: "fail", from: 0 }],
  }

  results = [
    Result { name: "Essay", category: "work", score: :scored(80), possible: 100 },
    Result { name: "Project", category: "work", score: :scored(20), possible: 100 },
    Result { name: "Quiz", category: "work", score: :scored(1), possible: 20 },
  ]

  report = counted.select(results, rules)
  Console.print("{report.total}, {report.band?.name else "no band"}")  // 67.5%, pass
  for at, entry in results {
    if not report.statuses[at].counts() { Console.print("{entry.name} doesn't count") }  // Project
  }
}
```

Add it to your program with `stet add DIR school/counted`, where DIR is this folder and `school` is
any scope that you like. [demo/main.stet](demo/main.stet) grades a course with every kind of result.

## The input
A **Result** has a name of its own, a category, a score and its points possible, which are its
weight. Points are exact, with up to four decimal places.

| Its `score` | Adds, if it counts |
|-|-|
| `:scored(points)` | Those points, out of its points possible. Penalties and extra credit are fine. |
| `:missed` | 0, out of its points possible. |
| `:excused` | Nothing to either. It doesn't use up a drop. |

| Its `role` | Means |
|-|-|
| `:regular` | It may be dropped. This is the default. |
| `:compulsory` | It's never dropped. |
| `:substitute(["Midterm 1", "Midterm 2"])` | It counts only in place of one of those that was missed, if that helps. It brings its own points earned and possible. |

The **Rules** have a `goal`, which is `:sum` (points earned) or `:ratio` (points earned over points
possible, across all categories), a quota for each category, and any bands.

| A category's `quota` | Means |
|-|-|
| `:all` | Every result counts. |
| `:best(n)` | n results count, including the compulsory ones, or all of them if there are fewer. |
| `:may_drop(n)` | Up to n are dropped, where that helps. |
| `:must_drop(n)` | n are dropped, or as many as can be, even if that hurts. Use this for "drop the worst two" in a sum. |

A **Band** has a name and the lowest total in it: points for a sum, and a percentage for a ratio.

## The report
- `total` is `:sum(points)`, `:percent(p)` rounded down to four places, or `:nothing_possible` if no
  permitted selection has a ratio. `earned` and `possible` are the exact points behind it.
- `band` is the highest one that the exact total reaches, if any.
- `statuses` has one for each result, in order: `:counted`, `:dropped`, `:excused`, `:replaced_by(i)`,
  and for a substitute, `:replaces(i)` or `:unused`. `i` is the other result's position.

`select` fails with a `Problem` if a name is repeated or unknown, a substitute names a substitute,
two bands start at the same total, points possible are negative, or a category has more compulsory
results than its `:best(n)`. It also fails if the points add up to more than 10^14, or the percentage
is beyond about 9 × 10^14.

## How sure it is
**Checked on every call.** The search itself isn't proved. Each answer that it gives goes through an
audit, and `select` panics if that fails. It's proved that whenever a report is returned:
- No selection that the rules allow has a better sum, or a better ratio.
- Each category keeps to its quota.
- A compulsory result counts, unless it's excused, or it's missed and its substitute counts.
- An excused result is in neither the points earned nor the points possible.
- Only a missed result is replaced, by a substitute that names it, and no substitute is used twice.

**Proved outright.** `earned` and `possible` are the sums over the results that count, the total is
worked out from them exactly before it's rounded down, and the band is the highest one that's reached.

[selection/meaning.stet](selection/meaning.stet) has the definitions that these claims use.

**Only tested.** That valid input always gets a report, with no refusal, panic or endless search;
that bad input is refused; and how ties are broken. Random cases of up to ten results are compared
with a model that tries every selection, and larger ones rely on the audit.

## Speed
Half a million results take about 1.5 s. Two unusual inputs grow faster than that. A thousand
substitutes that can each replace any of a thousand missed results take 12 s. A ratio of 2,000
results takes 2 s if the rules would let extra credit, with no points possible, count alone.
