# Reviews

## 2027-01-08, at dc6568a
**No bug found.**

### What was tried
- 200,000 small inputs with many ties, through a program that adds the package, against a new model
  that tries every selection. They mixed every goal, quota, role and number of places, with penalties,
  extra credit and bands. The selections, bands and totals' texts agreed, and NOTES.md's rules on ties
  held within weighted categories too. The rule on like results also held on 100,000 larger inputs.
- The edges: the limit of 10^14, the largest and smallest percentage at each number of places, places
  out of range, huge quotas and weights, and empty or odd names. README.md's examples run as shown.
- Speed. The slowest of 192 new draws of 200 results at the limit on substitutes took 3.3 s, and the
  slowest of 256 with 1,000 results and mixed weights took 1.3 s. Many ties cost no more.

### For the owner to decide
These follow the rules as README.md and NOTES.md give them, but could hurt a user. The worst is first.

1. **A result with no points possible can get someone out of a whole category.** Homework, of weight
   30, has 95/100. Exams, of weight 70 and `:must_drop(1)` or `:best(1)`, has 20/100. That's 42.5%.
   Add extra credit to Exams, as README.md suggests, and it's 95%, even if the extra credit was
   missed: the exam is dropped, and Exams is left out. It can go against someone too. In a ratio
   under `:must_drop(1)`, 90/100 beside a compulsory 1/0 gives "no total". Should these quotas have to
   keep a result with points possible?
2. **A compulsory penalty can be escaped in a weighted total.** Beside the same Homework, Exams has
   `:may_drop(1)`, 100/100 and a compulsory -50/0. The perfect exam is dropped, so Exams is left out
   with its penalty, and the total is 95% and not 63.5%. The penalty is still shown as `:counted`.
   Should a compulsory result keep its category in?
3. **Near a band's line, the total isn't the nearest number, which the ticket asks for.** These are
   NOTES.md's two open questions. To 0 places:
   - With an A from 90, 89.6% is 89%.
   - With Gold from 99.1, 99.2% is 100%, which reads as a perfect record.
   - With a band from 0, as in README.md's first example, -0.4% is -1%. The ticket's case 3, which
     has no bands, gives 0%.
   - With lines at 99.5 and 99.9, 299/300 is 99.6666%, so the card still has to round it.
4. **Some large inputs are slow in ways that README.md doesn't list.** A weighted total of 100,000
   results in two categories, with ten substitutes that cross them, took 32 s. Its ratio took 0.05 s.
   A ratio of 10,000 results, in which each substitute names only its own two misses, of 10 and 100,
   took 22 s under `:must_drop(1666)`, and 0.1 s under `:all`. Both are beyond the sizes that the
   tickets ask for.
