# Reviews

## 2027-01-08, at dc6568a
**No bug found.**

### What was tried
- 200,000 small inputs with many ties, through a program that adds the package, against a new model
  that tries every selection. They mixed every goal, quota, role and number of places, with penalties,
  extra credit and bands. The selections, bands and totals' texts agreed, and NOTES.md's rules on ties
  held within weighted categories too. The rule on like results also held on 100,000 larger inputs.
- The edges: the limit of 10^14, the largest and smallest percentage at each number of places, places
  out of range, huge quotas and weights, and empty or odd names. README.md's examples run as shown.
- Speed. The slowest of 192 new draws of 200 results at the limit on substitutes took 3.3 s, and the
  slowest of 256 with 1,000 results and mixed weights took 1.3 s. Many ties cost no more.

### For the owner to decide
These follow the rules as README.md and NOTES.md give them, but could hurt a user. The worst is first.

1. **A result with no points possible can get someone out of a whole category.** Homework, of weight
   30, has 95/100. Exams, of weight 70 and `:must_drop(1)` or `:best(1)`, has 20/100. That's 42.5%.
   Add extra credit to Exams, as README.md suggests, and it's 95%, even if the extra credit was
   missed: the exam is dropped, and Exams is left out. It can go against someone too. In a ratio
   under `:must_drop(1)`, 90/100 beside a compulsory 1/0 gives "no total". Should these quotas have to
   keep a result with points possible?
2. **A compulsory penalty can be escaped in a weighted total.** Beside the same Homework, Exams has
   `:may_drop(1)`, 100/100 and a compulsory -50/0. The perfect exam is dropped, so Exams is left out
   with its penalty, and the total is 95% and not 63.5%. The penalty is still shown as `:counted`.
   Should a compulsory result keep its category in?
3. **Near a band's line, the total isn't the nearest number, which the ticket asks for.** These are
   NOTES.md's two open questions. To 0 places:
   - With an A from 90, 89.6% is 89%.
   - With Gold from 99.1, 99.2% is 100%, which reads as a perfect record.
   - With a band from 0, as in README.md's first example, -0.4% is -1%. The ticket's case 3, which
     has no bands, gives 0%.
   - With lines at 99.5 and 99.9, 299/300 is 99.6666%, so the card still has to round it.
4. **Some large inputs are slow in ways that README.md doesn't list.** A weighted total of 100,000
   results in two categories, with ten substitutes that cross them, took 32 s. Its ratio took 0.05 s.
   A ratio of 10,000 results, in which each substitute names only its own two misses, of 10 and 100,
   took 22 s under `:must_drop(1666)`, and 0.1 s under `:all`. Both are beyond the sizes that the
   tickets ask for.

## 2027-01-08, at 2dc3cdb
**One bug found.** No wrong total was found.

### The bug: a program that imports the package can't be released
- **Input.** Run `stet new app tool`, empty its src/ and test/, and run `stet add DIR school/counted`
  there. Save README.md's first example as src/main.stet, and run `stet release`.
- **The right answer** is a release. SPEC.md asks for "a package that other programs import", and
  the example has no claim or `must` line of its own. The same steps give one with the package at
  ffe0af1, before weighted totals.
- **What it did.** It built nothing, and exited with 1 after about 50 s. The program's `stet prove`
  fails on the same two claims, even with `--thorough`.
  ```
  release: FAILED: 2 claims aren't proved (deps/school.counted/selection/best_proof.stet:124, deps/school.counted/selection/rounding_proof.stet:18).
  ```
  Each says "The search reached its limit". At a4ae114, before places, just the first one fails.
- It happens with an empty STET_CACHE too, and copying proofs/ into the program doesn't help. It's
  easy to miss: the program's `stet run`, `stet build` and `stet prove deps` pass, and so do the
  package's own `stet prove --thorough` and `stet release`.

### What else was tried
- 20,000 inputs of 15 to 82 results, too many to try every selection, against a new exact solver.
  They had up to 30 categories, points up to 10^12, the largest weights, near ties, penalties and
  extra credit. The totals' texts agreed, as did a ratio's points and the weight left out. Each sum
  made the fewest drops and replacements that it could.
- A search that bred slow inputs: 4,000 weighted ones of 200 results, and 230 sums and ratios of
  1,000. The slowest of the second kind took about 4 s. For the first, see below.
- 60 weighted inputs of 100,000 results, made to take many rounds. The slowest took 0.9 s.
- Substitutes on top, scaled scores at fewer places, and NOTES.md's advice on low-point scoring.

### For the owner to decide
The last review's four are still open. Of these, the worst is first.

1. **In low-point scoring, missing a race beats winning it.** NOTES.md says to negate the scores, but
   a miss earns 0, which is then the best score. In a sum under `:best(2)`, places 1, 2 and 3 give
   -3. A win and two misses give 0, with the win dropped, and a make-up is never used. Should that
   advice say to enter a miss as a penalty score?
2. **On top, points possible do matter if there's a make-up.** README.md says that they don't, but
   the scaling uses them. In its weighted course, a Talk that scored 2 gives 73.4%, whether it's out
   of 0, 2 or 100. If it's missed and has a make-up of 2/2, those give 71.4%, 73.4% and 171.4%.
   Should a make-up on top be scaled?
3. **A weighted total of 1,000 results can take over a minute,** with ordinary numbers. Two
   categories of equal weight and `:may_drop(2)` each have 250 misses of 10 to 100, and 200 make-ups
   of 50 to 95 out of 100 that name all of those. Ten more, of 80 to 100, name all 500, and the other
   90 results are scored. Two draws took 72 s and 76 s, and their ratios 0.1 s. No ticket gives a
   time for this, and README.md's only one for a thousand such results is 2.4 s.
4. **200 results can take 15 s,** where the ticket on weights asks for under ten, and README.md's
   slowest is 8 s. The input is contrived. A, of weight 1 and `:may_drop(2)`, has 78 misses of 0, two
   of 1,000, and 100 substitutes of 1/0 to 100/0 that name all 80. B, of weight 10 and `:all`, has
   ten misses of 1,000. Ten substitutes of 1000/0 name all 90 misses.
