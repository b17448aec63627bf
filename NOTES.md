# Notes

## Open questions about the spec
- **Must an allowed drop be used?** The spec says "may be dropped", but then no sum would ever drop a
  score above zero. So a category says which it means: `may_drop(n)` or `must_drop(n)`.
- **What does a replacement weigh?** A substitute brings its own points earned and possible, and
  isn't scaled to the result that it replaces. So a light one all but drops a miss, even a compulsory
  one: 90/100 and a missed final of 100 make 45%, and a substitute that scored 0/1 makes that 89.1%.
  The alternatives are to scale it, or to refuse one of another weight.
- **Can a substitute also count in its own right,** as a final that stands in for a missed midterm
  does? No, it counts only as a replacement. For that rule, the caller enters it twice.
- **Can a missed compulsory result be replaced?** Yes, by a substitute that names it. The substitute
  then counts, and can't be dropped either.
- **Should extra credit take a place in its quota?** One with no points possible does, like any
  result. So under `best(2)`, 90/100, 10/100 and a bonus of 1 make 91%, where they'd make 50.5% if it
  were added on top. For that, the caller gives it a category of its own.
- **Is a result that's both compulsory and excused counted?** No. It's excused.
- **What is a band?** A name with a lowest total: points for a sum, and a percentage for a ratio.

## Rules that must always hold
1. No selection that the rules allow would have given me a better total, even one that keeps my
   lowest score.
2. No category drops more of my results, or fewer, than its rule says.
3. A compulsory result is never dropped.
4. An excused result adds nothing to my points earned or my points possible.
5. Only a missed result is replaced, only by a substitute that names it, and no substitute is used
   twice.
6. The total is exactly what the results that are shown as counting add up to.
7. My band is the highest one that my exact total reaches. Rounding never moves me across a line.
8. If my input is valid, I get a report, unless my percentage is too large to give. It never crashes
   or hangs my program.
9. If my input isn't valid, it's refused, for a reason that's true and that names what's at fault.
10. A forced drop never leaves me with nothing in a category where I had a result.

## Other rules
- A higher total is always the better one. For low-point scoring, negate the scores.
- Of selections with the same best ratio, the one with the most points possible is chosen. For a sum,
  no optional drop or replacement is made unless it raises the total.
- Of two scored results in a category that are alike but for their names, the later one is dropped first.
- Which selection wins any other tie isn't promised, nor which problem is given if there are several.
- A substitute that was itself missed or excused replaces nothing.
- A substitute may replace a result in another category, and then takes that result's place in the
  quota there. Its own category has to exist, but has no effect.
- A ratio always keeps something with points possible, if the rules allow that.
- Two bands may have the same name, and a substitute may name a result more than once.
- If no permitted selection has any points possible, a ratio's report shows the one with the best sum,
  and has no band.
- Excused results and unused substitutes are checked like the others, and their points count toward
  the limit of 10^14.
