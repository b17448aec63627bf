# counted
This Stet package picks the results that count toward a season's standing, a course grade or a
supplier's rating. You give it the scores, and rules such as "the best five count" or "the worst may
be dropped". It returns the best total that the rules allow, that total's band and the status of
every result.

## Getting started
In your program's folder, run `stet add DIR school/counted`, where DIR is this folder and `school` is
any scope that you like. To start a new program first, run `stet new grades tool empty` and
`cd grades`. Then save this as src/main.stet, and run it with `stet run`:

```stet
import school/counted { Band, Category, Result, Rules }

fn main() {
  rules = Rules {
    goal: :ratio,
    categories: [Category { name: "work", quota: :may_drop(1) }],
    bands: [Band { name: "pass", from: 60 }, Band { name: "fail", from: 0 }],
  }

  results = [
    Result { name: "Essay", category: "work", score: :scored(80), possible: 100 },
    Result { name: "Project", category: "work", score: :scored(20), possible: 100 },
    Result { name: "Quiz", category: "work", score: :scored(1), possible: 20 },
  ]

  report = counted.select(results, rules)
  Console.print("{report.total}, {report.band?.name else "no band"}")  // 67.5%, pass
  for at, entry in results {
    if not report.statuses[at].counts() { Console.print("{entry.name} doesn't count") }  // Project
  }
}
```

It prints:

```
67.5%, pass
Project doesn't count
```

The quiz has the lowest score, but dropping it would give only 50%. So `select` drops the project,
which is out of more points. [demo/main.stet](demo/main.stet) grades a course with every kind of
result.

## Results
A **Result** is one race, assignment or inspection. It has a name of its own, a category, a score and
its points possible, which are what it's out of. Points are exact, with up to four decimal places.

| Its `score` | What that means |
|-|-|
| `:scored(points)` | It earns those points if it counts. They may be below zero, or more than the points possible. |
| `:missed` | It earns 0 if it counts, out of its points possible. |
| `:excused` | It never counts, even if it's compulsory. Its category's quota applies as if it weren't there. |

| Its `role` | What that means |
|-|-|
| `:regular` | It may be dropped. This is the default. |
| `:compulsory` | It's never dropped. If it's missed, a substitute can still replace it. |
| `:substitute(names)` | It's a make-up for the results with those names. See [Substitutes](#substitutes). |

## Rules
The **Rules** have a goal, a list of categories and any bands. The goal says what the total is, and a
higher total is always the better one.

| The `goal` | The total |
|-|-|
| `:sum` | It's the points earned. |
| `:ratio` | It's the points earned over the points possible, across all categories, as a percentage. |
| `:weighted` | It's an average of the categories' percentages. See [A weighted course](#a-weighted-course). |

Each **Category** has a name and a **quota**, which says how many of its results count.

| A category's `quota` | What that means |
|-|-|
| `:all` | Every result counts. |
| `:best(n)` | n results count, including the compulsory ones, or all of them if there are fewer. |
| `:may_drop(n)` | Up to n are dropped, where that helps. |
| `:must_drop(n)` | n are dropped, even if that hurts, but never the category's last result. Use this for "drop the worst two" in a sum. |

The result that `:must_drop` leaves may be a compulsory or a missed one, but not an excused one or a
substitute. `:best(0)` and `:may_drop` can empty a category, so use `:may_drop` for one that counts
only if it helps.

A **Band** is a grade or a tier. It has a name and the lowest total in it, which is in points for a
sum, and is otherwise a percentage.

## The report
- `total` is `:sum(points)` or `:percent(p)`. It's `:nothing_possible` only if no selection that the
  rules allow has a percentage, so a ratio keeps something with points possible whenever it can.
- `band` is the highest one that the exact total reaches, if there is one.
- `earned` and `possible` are the exact points of all that counts. A sum or a ratio follows from them.
- A weighted total follows from `breakdown` instead, which has each category's `earned`, `possible`
  and `is_left_out`, in the order of the rules. For a sum or a ratio, the list is empty.
- `statuses` has one status for each result, in order. It's `:counted`, `:dropped`, `:excused` or
  `:replaced_by(i)`, and for a substitute, `:replaces(i)` or `:unused`. `i` is the other result's
  position.

## Substitutes
A result whose role is `:substitute(["Midterm 1", "Midterm 2"])` counts only in place of one of those
that was missed, and only if that helps. It may name results with any points possible, in any
categories. It doesn't count in its own right, so if a final both counts and stands in for a missed
midterm, enter it twice under two names, once as a substitute.

A miss that's replaced keeps its category and its points possible. It earns the substitute's score,
times the miss's points possible, over the substitute's, rounded up to four places. So 10/20 earns 50
for a missed exam of 100. A substitute with no points possible earns its score as it is. A
replacement that would earn nothing, or less, isn't made.

For a substitute at `at` whose status is `:replaces(i)`, `results[at].scaled_score(results[i])` is
what it earned there, to show to the student.

## A weighted course
Each category can have its own share of the total. Here there are no projects yet, so homework is 30%
and exams are 70%. That gives 71.4%, and the bonus adds two percentage points.

```stet
import school/counted { Category, Result, Rules }

fn main() {
  rules = Rules {
    goal: :weighted,
    categories: [
      Category { name: "Homework", quota: :all, share: :weight(30) },
      Category { name: "Exams", quota: :all, share: :weight(70) },
      Category { name: "Projects", quota: :all, share: :weight(20) },
      Category { name: "Bonus", quota: :best(1), share: :on_top },
    ],
  }

  results = [
    Result { name: "Problem sets", category: "Homework", score: :scored(490), possible: 500 },
    Result { name: "Final", category: "Exams", score: :scored(120), possible: 200 },
    Result { name: "Talk", category: "Bonus", score: :scored(2), possible: 0 },
  ]

  report = counted.select(results, rules)
  Console.print("{report.total}")  // 73.4%
  for at, subtotal in report.breakdown {
    if subtotal.is_left_out { Console.print("{rules.categories[at].name} is left out") }  // Projects
  }
}
```

| A category's `share` | What that means |
|-|-|
| `:weight(w)` | The total is the average of these categories' percentages, by weight. A weight is above zero, with up to four places, and the weights needn't add up to 100. |
| `:on_top` | Each point that it earns adds one percentage point, and each that it loses takes one away. Its quota applies. Its points possible only matter for a make-up, which is scaled to them as anywhere else. |

A category with a weight is **left out** if no points possible count in it, and the others share its
weight. If its quota lets it be emptied, it's left out where that gives a better total. If every
category with a weight is left out, there's no total, whatever is on top.

**A weighted total has a limit on substitutes.** Take each substitute that can replace misses in two
or more categories, and multiply together their numbers of categories. That may not be over 1,024. So
ten substitutes may each cross two categories, or six may cross three. Those that stay in one
category don't count, and sums and ratios have no such limit.

## Extra credit and penalties
Enter either as a result with no points possible. It's a **penalty** if its score is below zero.
Nothing in this section applies to an excused result or a substitute.

**In a ratio, or in a category with a weight, such a result is outside the quota.** It's never
dropped, though if it's missed it can still be replaced. The quota applies as if it weren't there,
also in deciding which result is the last one, and whether too many are compulsory. So under
`:best(2)`, 90/100, 80/100, 20/100 and 5 points of extra credit give 175 of 200.

**It's under the quota like any other result** in a sum, on top, under `:best(0)`, and in a category
in which no result has points possible. To keep it out of a quota in a sum, give it a category of its
own, with the quota `:all`.

**A penalty keeps its weighted category in.** That category has to keep a result with points
possible, if it has any and its quota isn't `:best(0)`. So dropping results doesn't escape a penalty.
Extra credit doesn't keep a category in.

**A result that's kept isn't always in the total.** When a category is left out, so is its extra
credit, though that's shown as counted. So is its penalty, if it has no results with points possible,
as when its only exam was excused. To make a penalty stick even then, put it in a category that's on
top, with the quota `:all`.

A category of extra credit alone needs to be on top too, since with a weight it would always be left
out. Each point on top is a whole percentage point, so to raise just one category's percentage, put
the extra credit in that category.

## Ties
- A sum makes no optional drop or replacement that doesn't raise it.
- Of two selections with the same ratio, the one with more points possible wins. So a miss is
  replaced and not dropped, where either gives the same ratio.
- Of two selections with the same weighted total, the one that leaves out less weight wins. Given the
  substitutes that a category gets, its own ties go as for a ratio, or as for a sum if it's on top.
- Of two scored results that are alike but for their names, the later one is dropped first.

## Fewer places
A percentage has four decimal places, and is rounded down. Only the final total is rounded, and not
each category's percentage. For a ratio or a weighted total, set the rules' `places` to 0, 1, 2 or 3
to get the nearest number with that many instead:

```stet
import school/counted { Category, Result, Rules }

fn main() {
  rules = Rules { goal: :ratio, categories: [Category { name: "work", quota: :all }], places: 1 }
  results = [Result { name: "Quiz", category: "work", score: :scored(2), possible: 3 }]
  Console.print("{counted.select(results, rules).total}")  // 66.7%
}
```

The report's `total` is that number, and its text has no trailing zeros. It's rounded once, from the
exact total, with anything on top already added. A half goes toward the higher number, so to 0 places
84.5% is 85%, and -2.5% is -2%. Nothing else in the report changes: the same results count, the band
goes by the exact total, and the points, the breakdown and scaled scores keep their four places.

**Rounding never crosses a band's line,** so the total and the band on a card always agree. If the
nearest number is across one, the total is rounded the other way. If that's across one too, it keeps
its four places.

| Bands start at | Exact total | To 0 places |
|-|-|-|
| There are none | 89.6% | 90% |
| A 90, B 80 | 89.6% | 89%, a B |
| A 89.5, B 79.5 | 89.6% | 90%, an A |
| A 93.3, B 83.3 | 93.4% | 94%, an A |
| A 89.7, B 89.3 | 89.6% | 89.6%, a B |

So if all that rounds to 90% should get an A, start that band at 89.5.

## Low-point scoring
Where the fewest points win, use a sum, and negate every score and every band's line. **Enter a miss
as a score too,** such as `:scored(-11)` if it costs 11, since the 0 that `:missed` earns would beat a
win. Under `:best(2)`, finishing first, second and third then gives -3, and a win with two misses
gives -12, which is worse.

**A make-up is never used that way,** since it only replaces a result that's `:missed`, and only if
it earns more than 0. If the series has make-ups, score each race and make-up by what it saves over a
miss, so that a win is 10, and enter a miss as `:missed`. Give them all no points possible, so that
none is scaled. The series then costs 11 for each race that counts or is replaced, less the total.
That needs a quota that fixes how many count, so not `:may_drop`.

## Input that's refused
`select` fails with a `Problem`, which names what's at fault, in these cases:
- Two results or two categories have the same name, or two bands start at the same total.
- A name is unknown, or a substitute names a substitute.
- A result's points possible are negative.
- A category has more compulsory results than its `:best(n)`.
- The scores, or the points possible, add up to more than 10^14. Signs are ignored, and a substitute
  counts for the largest of its own score and its scaled scores for the misses that it names.
- The rounded percentage is beyond about 9 × 10^14.
- The total is weighted, and a weight is zero or less, a category has no share, or the substitutes
  are over their limit.
- The total is a sum or a ratio, and a category has a share.
- `places` isn't from 0 to 3, or the rules ask for places with a sum.

## What's proved, and what's only tested
**These are proved for every input:**
- `select` ends, and never panics.
- Valid input gets a report, unless its best percentage is too large to give, which can't happen with
  scores from zero to full marks. Invalid input is refused.
- A `Problem` is true of the input, and the name in it is that of what's at fault.
- No selection that the rules allow has a better sum, or a better ratio, with the substitutes scaled.
- Of those with the best ratio, the report's has the most points possible. If none has a ratio, the
  report's has the best sum.
- Each category keeps to its quota, and `:must_drop` never takes its last result.
- A result with no points possible isn't dropped where it's outside the quota. In a ratio or a
  weighted category, it never lets more be dropped of those that have some.
- A compulsory result is never dropped, though it may be excused, or missed and then replaced.
- An excused result is in neither the points earned nor the points possible.
- Only a missed result is replaced, by a substitute that names it, and no substitute is used twice.
- A miss that's replaced keeps its points possible, and the substitute adds none.
- A replacement earns what `scaled_score` returns, which is above zero. Rounding never lowers that,
  and raises it by less than 0.0001.
- `earned` and `possible` are exactly the points of the results that count and the replacements.
- A sum or a ratio is worked out exactly from those two, before any rounding.
- The band is the highest one that the exact total reaches.

All of that holds for a weighted total too, apart from what names a sum or a ratio. So does this:
- The breakdown has the points of what counts in each category. A category is shown as left out
  exactly when it has a weight, and nothing that counts in it has points possible.
- The total is exactly what the shares and the breakdown work out to, rounded once.
- No selection that the rules allow has a better total, or the same one with less weight left out.
  There's no total only if none of them has one.
- A weighted category with no results, or only excused ones, is left out, and the breakdown works out
  to the same total without it.
- A penalty in a weighted category that has work with points possible counts, and the category isn't
  left out, unless its quota is `:best(0)`.
- Input that's over the limit of 1,024 on substitutes is refused, and no other is refused for that.

These are proved of rounding, for a ratio or a weighted total:
- If the rules don't ask for places, the total is the exact one, rounded down to four.
- If they do, it's the nearest number with that many, with a half going up, unless that's across a
  band's line. It keeps four places only if its band has no number with the places asked for.
- It's less than one step from the exact total, and on the same side of every band's line. A step is
  1 for whole percents, 0.1 for one place, and so on.
- Two reports whose input differs only in `places` give every result the same status.

**The proofs have limits.** They take the rules to mean what
[selection/meaning.stet](selection/meaning.stet) says, and valid input to be what
[selection/validity.stet](selection/validity.stet) says. They trust Stet's standard library and
its big integers, assume that memory doesn't run out, and don't say how long a call takes.

Each answer of the search also goes through an audit on every call, which is proved always to pass.

**These are only tested:**
- A `Problem` or a `Total` has the right text.
- The rules on [ties](#ties) hold for a sum, and for results that are alike. They also hold within a
  weighted total's category, though the tests have just a few examples of that.
- The advice on low-point scoring works.
- A program that adds the package can be proved and released, for each example on this page.

The tests also compare random cases of up to twelve results with a model that tries every selection.
That covers each kind of total, and rounding close to a band's line, and so checks the definitions
that the proofs use.

## Speed
No bound on time is proved, and these times were measured on one machine. Half a million results
take about 1 s with no substitutes, and so do a million in a weighted total of 100 categories. With
substitutes, half a million take 1 to 8 s, so long as each names only misses that have the same
points possible.

**Some inputs are slow, even with ordinary numbers.** There's no limit on time, so if strangers supply
the input, limit its size or the time that a call may take.

| Input | Time |
|-|-|
| Many substitutes each name misses with different points possible. | It grows about as the cube of the number of results. A thousand took up to 2.4 s, and two thousand up to 8 s. Ten thousand, with three names for each substitute, took about 30 s. |
| A ratio has 10,000 results under `:must_drop(1666)`, and each substitute names its own two misses, of 10 and 100. | It takes about 26 s. |
| Substitutes compete in hundreds of layers, each naming misses in its own layer and the next. | It took 0.6 s for 100,000 results, and 5.5 s for 400,000. |
| A weighted total has 200 results, made to be slow, at the limit on substitutes. | It takes up to about 5 s. |
| A weighted total has 1,000 results. Two categories each have 250 misses with different points possible, and 200 make-ups that name them all. Ten more name all 500. | It takes about 75 s. |
| A weighted total has 100,000 results in two categories, and ten substitutes cross them. | It takes 30 to 45 s. |
| A weighted total has 100,000 results, and one substitute crosses 1,024 categories. | It takes about 20 s. |
| A weighted total has 100,000 categories of one result each. | It takes about 30 s, and grows as the square. |

The scripts in [test/](test) and [slow/](slow) time large inputs, and fail if they've become slow.
