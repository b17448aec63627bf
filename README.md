# counted
A Stet package that picks the results that count toward a season's standing, a course grade or a
supplier's rating. Give it the scores and the rules, and it returns the best total that the rules
allow, that total's band and the status of every result.

When results have unequal weights, the lowest isn't always the one to drop. Here, dropping the quiz
would give 50%, and keeping it gives 67.5%:

```stet
import school/counted { Band, Category, Result, Rules }

fn main() {
  rules = Rules {
    goal: :ratio,
    categories: [Category { name: "work", quota: :may_drop(1) }],
    bands: [Band { name: "pass", from: 60 }, Band { name: "fail", from: 0 }],
  }

  results = [
    Result { name: "Essay", category: "work", score: :scored(80), possible: 100 },
    Result { name: "Project", category: "work", score: :scored(20), possible: 100 },
    Result { name: "Quiz", category: "work", score: :scored(1), possible: 20 },
  ]

  report = counted.select(results, rules)
  Console.print("{report.total}, {report.band?.name else "no band"}")  // 67.5%, pass
  for at, entry in results {
    if not report.statuses[at].counts() { Console.print("{entry.name} doesn't count") }  // Project
  }
}
```

Add it to your program with `stet add DIR school/counted`, where DIR is this folder and `school` is
any scope that you like. [demo/main.stet](demo/main.stet) grades a course with every kind of result.

## A weighted course
Each category can have its own share of the total. Here there are no projects yet, so homework is 30%
and exams are 70%. That gives 71.4%, and the bonus adds two percentage points.

```stet
import school/counted { Category, Result, Rules }

fn main() {
  rules = Rules {
    goal: :weighted,
    categories: [
      Category { name: "Homework", quota: :all, share: :weight(30) },
      Category { name: "Exams", quota: :all, share: :weight(70) },
      Category { name: "Projects", quota: :all, share: :weight(20) },
      Category { name: "Bonus", quota: :best(1), share: :on_top },
    ],
  }

  results = [
    Result { name: "Problem sets", category: "Homework", score: :scored(490), possible: 500 },
    Result { name: "Final", category: "Exams", score: :scored(120), possible: 200 },
    Result { name: "Talk", category: "Bonus", score: :scored(2), possible: 0 },
  ]

  report = counted.select(results, rules)
  Console.print("{report.total}")  // 73.4%
  for at, subtotal in report.breakdown {
    if subtotal.is_left_out { Console.print("{rules.categories[at].name} is left out") }  // Projects
  }
}
```

| A category's `share` | Means |
|-|-|
| `:weight(w)` | The total is the average of these categories' percentages, by weight. A weight is above zero, with up to four places, and the weights needn't add up to 100. |
| `:on_top` | Each point that it earns adds one percentage point, and each that it loses takes one away. Its quota applies. Its points possible only matter for a make-up, which is scaled to them as anywhere else. |

A weighted category in which no points possible count is **left out**, with anything that it earned,
and the others share its weight. If its quota lets it be emptied, it's left out where that gives a
better total. Of two selections with the same total, the one that leaves out less weight wins. If
every weighted category is left out, there's no total, whatever is on top. Only the final total is
rounded.

A **penalty** is a score below zero with no points possible, and isn't a substitute's. A weighted
category that has one must keep a result with points possible, if it has any and its quota isn't
`:best(0)`. So dropping results doesn't escape a penalty. Extra credit doesn't keep a category in.

**The limit on substitutes.** Take each substitute that can replace misses in two or more categories,
and multiply together their numbers of categories. If that's over 1,024, a weighted total is refused,
with `:too_many_combinations`. So ten substitutes may each cross two categories, or six may cross
three. Those that stay in one category don't count, and sums and ratios have no such limit.

## Fewer places
A percentage has four places, and is rounded down. For a ratio or a weighted total, set the rules'
`places` to 0, 1, 2 or 3 to get the nearest number with that many instead:

```stet
import school/counted { Category, Result, Rules }

fn main() {
  rules = Rules { goal: :ratio, categories: [Category { name: "work", quota: :all }], places: 1 }
  results = [Result { name: "Quiz", category: "work", score: :scored(2), possible: 3 }]
  Console.print("{counted.select(results, rules).total}")  // 66.7%
}
```

The report's `total` is that number, and its text has no trailing zeros. It's rounded once, from the
exact total, with anything on top already added. A half goes toward the higher number, so to 0 places
84.5% is 85%, and -2.5% is -2%. Nothing else in the report changes: the same results count, the band
goes by the exact total, and the points, the breakdown and scaled scores keep their four places.

**Rounding never crosses a band's line,** so the total and the band on a card always agree. If the
nearest number is across one, the total is rounded the other way. If that's across one too, it keeps
its four places.

| Bands start at | Exact total | To 0 places |
|-|-|-|
| There are none | 89.6% | 90% |
| A 90, B 80 | 89.6% | 89%, a B |
| A 89.5, B 79.5 | 89.6% | 90%, an A |
| A 93.3, B 83.3 | 93.4% | 94%, an A |
| A 89.7, B 89.3 | 89.6% | 89.6%, a B |

So if all that rounds to 90% should get an A, start that band at 89.5.

## Low-point scoring
A higher total is always the better one, and `:missed` earns 0. So where the fewest points win, use a
sum, negate every score, and **enter a miss as a score too**: `:scored(-11)` if it costs 11. Under
`:best(2)`, places 1, 2 and 3 then give -3, and a win with two misses gives -12, which is worse.
Negate the bands' lines too.

**A make-up is never used that way,** since it only replaces a result that's `:missed`, and only if
it earns more than 0. If the series has make-ups, score each race and make-up by what it saves over a
miss, so that a win is 10, and enter a miss as `:missed`. Give them all no points possible, so that
none is scaled. The series then costs 11 for each race that counts or is replaced, less the total.
That needs a quota that fixes how many count, so not `:may_drop`.

## The input
A **Result** has a name of its own, a category, a score and its points possible, which are its
weight. Points are exact, with up to four decimal places.

| Its `score` | Adds, if it counts |
|-|-|
| `:scored(points)` | Those points, out of its points possible. Penalties and extra credit are fine. |
| `:missed` | 0, out of its points possible. |
| `:excused` | Nothing to either, even if it's compulsory. Its category's quota applies as if it weren't there. |

| Its `role` | Means |
|-|-|
| `:regular` | It may be dropped. This is the default. |
| `:compulsory` | It's never dropped. If it's missed, a substitute can still replace it. |
| `:substitute(["Midterm 1", "Midterm 2"])` | It counts only in place of one of those that was missed, if that helps. |

A miss that's replaced keeps its points possible. It earns the substitute's score, times the miss's
points possible, over the substitute's, rounded up to four places. So 10/20 earns 50 for a missed
exam of 100. A substitute with no points possible earns its score as it is. A replacement that would
earn nothing, or less, isn't made. A substitute may name misses of any weights, in any categories.

A substitute doesn't count in its own right. If a final both counts and stands in for a missed
midterm, enter it twice under two names, once as a substitute.

The **Rules** have a `goal`, which is `:sum` (points earned), `:ratio` (points earned over points
possible, across all categories) or `:weighted`, a quota for each category, any bands, and `places`
if you want fewer than four.

| A category's `quota` | Means |
|-|-|
| `:all` | Every result counts. |
| `:best(n)` | n results count, including the compulsory ones, or all of them if there are fewer. |
| `:may_drop(n)` | Up to n are dropped, where that helps. |
| `:must_drop(n)` | n are dropped, even if that hurts, but never the category's last result. Use this for "drop the worst two" in a sum. |

The result that `:must_drop` leaves may be a compulsory or a missed one, but not an excused one or a
substitute. `:best(0)` and `:may_drop` can empty a category, so use `:may_drop` for one that counts
only if it helps.

**Extra credit and penalties.** In a ratio, or in a category with a weight, a result with no points
possible always counts, unless it's excused or a substitute. If it's missed, it can still be
replaced. The quota applies as if it weren't there, also in deciding which result is the last one,
and whether too many are compulsory. So under `:best(2)`, 90/100, 80/100, 20/100 and 5 points of
extra credit give 175 of 200.

Such a result takes a place in the quota like any other in a sum, on top, under `:best(0)`, and in a
category in which no result has points possible, leaving aside excused results and substitutes. To
keep it out of a quota in a sum, give it a category of its own, with the quota `:all`.

In a weighted total, a category of extra credit alone needs the share `:on_top`. With a weight it
would be left out, and the extra credit with it. Each point on top is a whole percentage point, so to
raise just one category's percentage, put the extra credit in that category.

Of two selections with the same ratio, the one with more points possible wins. So a miss is replaced
and not dropped, where either gives the same ratio.

A **Band** has a name and the lowest total in it: points for a sum, and otherwise a percentage.

## The report
- `total` is `:sum(points)`, `:percent(p)`, or `:nothing_possible` if no permitted selection has a
  percentage. `p` is rounded down to four places, unless the rules ask for fewer.
- `earned` and `possible` are the exact points of all that counts. A sum or a ratio follows from them.
- A weighted total follows from `breakdown` instead, which has each category's `earned`, `possible`
  and `is_left_out`, in the order of the rules. A replacement is in the category of its miss. For a
  sum or a ratio, the list is empty.
- `band` is the highest one that the exact total reaches, if any.
- `statuses` has one for each result, in order: `:counted`, `:dropped`, `:excused`, `:replaced_by(i)`,
  and for a substitute, `:replaces(i)` or `:unused`. `i` is the other result's position.
- For a substitute at `at` whose status is `:replaces(i)`, `results[at].scaled_score(results[i])` is
  what it earned there, to show to the student.

`select` fails with a `Problem` if two results or two categories have the same name, a name is
unknown, a substitute names a substitute, two bands start at the same total, points possible are
negative, or a category has more compulsory results than its `:best(n)`. It also fails if the points
add up to more than 10^14, or the rounded percentage is beyond about 9 × 10^14. Signs are ignored in
that sum, and a substitute counts for the largest of its own score and its scaled scores for the
misses that it names.

For a weighted total, it also fails if a weight is zero or less, a category has no share, or the
substitutes are over their limit. For a sum or a ratio, it fails if a category has a share.

It fails with `:places_out_of_range(n)` if `places` isn't from 0 to 3, and with `:unexpected_places`
if the rules ask for places with a sum.

## How sure it is
**Proved, for every input:**
- `select` ends, and never panics.
- Valid input gets a report, unless its best percentage is too large to give, which can't happen with
  scores from zero to full marks. Invalid input is refused.
- A `Problem` is true of the input, and the name in it is that of what's at fault.
- No selection that the rules allow has a better sum, or a better ratio, with the substitutes scaled.
- Of those with the best ratio, the report's has the most points possible. If none has a ratio, the
  report's has the best sum.
- Each category keeps to its quota, and `:must_drop` never takes its last result.
- A result with no points possible isn't dropped where it always counts. In a ratio or a weighted
  category, it never lets more be dropped of those that have some.
- A compulsory result is never dropped, though it may be excused, or missed and then replaced.
- An excused result is in neither the points earned nor the points possible.
- Only a missed result is replaced, by a substitute that names it, and no substitute is used twice.
- A miss that's replaced keeps its points possible, and the substitute adds none.
- A replacement earns what `scaled_score` returns, which is above zero. Rounding never lowers that,
  and raises it by less than 0.0001.
- `earned` and `possible` are exactly the points of the results that count and the replacements.
- A sum or a ratio is worked out exactly from those two, before any rounding.
- The band is the highest one that the exact total reaches.

All of that holds for a weighted total too, apart from what names a sum or a ratio. So does this:
- The breakdown has the points of what counts in each category. A category is shown as left out
  exactly when it has a weight, and nothing that counts in it has points possible.
- The total is exactly what the shares and the breakdown work out to, rounded once.
- No selection that the rules allow has a better total, or the same one with less weight left out.
  There's no total only if none of them has one.
- A weighted category with no results, or only excused ones, is left out, and the breakdown works out
  to the same total without it.
- A penalty in a weighted category that has work with points possible counts, and the category isn't
  left out, unless its quota is `:best(0)`.
- Input that's over the limit of 1,024 on substitutes is refused, and no other is refused for that.

And of rounding, for a ratio or a weighted total:
- If the rules don't ask for places, the total is the exact one, rounded down to four.
- If they do, it's the nearest number with that many, with a half going up, unless that's across a
  band's line. It keeps four places only if its band has no number with the places asked for.
- It's less than one step from the exact total, and on the same side of every band's line. A step is
  1 for whole percents, 0.1 for one place, and so on.
- Two reports whose input differs only in `places` give every result the same status.

**A result that's kept isn't always in the total.** Extra credit is left out with its weighted
category, though it's shown as counted. So is a penalty, if the category has no work with points
possible, as when its only exam was excused. To make a penalty stick even then, put it in a category
that's on top, with the quota `:all`.

**Where the proofs stop.** They take the rules to mean what
[selection/meaning.stet](selection/meaning.stet) says, and valid input to be what
[selection/validity.stet](selection/validity.stet) says. They trust Stet's standard library and
its big integers, assume that memory doesn't run out, and don't say how long a call takes.

**Checked on every call.** Each answer of the search also goes through an audit, which is proved
always to pass.

**Only tested:**
- The text of a `Problem` or a `Total`.
- Of two scored results that are alike but for their names, the later one is dropped first.
- A sum makes no optional drop or replacement that doesn't raise it.
- The advice on low-point scoring.
- A program that adds the package can be proved and released, for each example on this page.

How other ties go within a weighted total's categories is neither proved nor in the tests.

The tests also compare random cases of up to twelve results with a model that tries every selection.
That covers each kind of total, and rounding close to a band's line, and so checks the definitions
that the proofs use.

## Speed
These times were measured on one machine, and no bound is proved. They depend most on whether any
substitute can replace misses of different weights. Where none can:

| Input | Time |
|-|-|
| Half a million results, with no substitutes | About 1 s |
| Half a million, of which half are missed and each has a make-up of its own | 1 to 4 s |
| Half a million, of which half are missed and half each name a few of those at random | 2 to 8 s |
| A thousand substitutes that can each replace any of a thousand missed results | Under 1 s |
| A hundred thousand, under rules that would let extra credit count alone | About 1 s |

[test/large.stet](test/large.stet) runs such shapes, and [test/drawn.stet](test/drawn.stet) draws
others at random. They fail if one is far slower than a plain category.
[slow/drawn.sh](slow/drawn.sh) does that with a million results.

The time can still grow faster than the input where substitutes compete for the same misses. The
worst that's known has them in hundreds of layers, each naming misses in its own layer and the next.
That took 0.6 s for 100,000 results, and 5.5 s for 400,000.

Where many substitutes can replace misses of different weights, the time grows about as the cube of
the number of results:

| Input | Time |
|-|-|
| A thousand results, about half of them substitutes that each name up to all of the misses | Usually under 1 s. The slowest of 512 took 2.4 s |
| Two thousand of the same kind | The slowest of 32 took 8 s |
| Ten thousand, of which half are missed and half each name three of those at random | About 30 s |

[test/uneven.stet](test/uneven.stet) draws inputs of the first kind, and fails if one takes 10 s.

A weighted total works out each category by itself, and again for each way of sharing the substitutes
that it can't rule out:

| Input, for a weighted total | Time |
|-|-|
| 100,000 results in 100 categories, with no substitutes | 0.1 to 0.4 s |
| A million of the same | About 1 s |
| 200 results at the limit on substitutes, with 60 misses in the smaller of two categories | Up to about 3 s |
| The same, with 180 results in one category, half of them substitutes for all its misses | The slowest of 160 took under 5 s |
| 100,000 results, and one substitute that crosses 1,024 categories | About 20 s |
| 100,000 categories of one result each | About 30 s, and it grows as the square |

The inputs of 200 are made to be slow, with weights that leave almost no way of sharing ruled out.
[test/weighted.stet](test/weighted.stet) runs the first and third kinds and a few of the fourth, and
[slow/weighted.sh](slow/weighted.sh) runs many of the fourth. They fail if a call takes 10 s.

**Larger inputs can be slow, even with ordinary numbers:**

| Input | Time |
|-|-|
| A weighted total of 1,000 results. Two categories each have 250 misses of different weights, and 200 make-ups that name them all. Ten more name all 500 | About 75 s |
| A weighted total of 100,000 results in two categories, with ten substitutes that cross them | 30 to 45 s |
| A ratio of 10,000 results under `:must_drop(1666)`, in which each substitute names its own two misses, of 10 and 100 | About 26 s |

There's no limit on time, so if strangers supply the input, limit its size or the time that a call
may take.
