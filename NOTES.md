# Notes

## Rules that must always hold
1. No selection that the rules allow would have given me a better total, even one that keeps my
   lowest score, with the substitutes scaled. For a weighted total, that's over all drops,
   replacements and categories left out, together.
2. No category drops more of my results, or fewer, than its quota says. A forced drop never leaves me
   with nothing in a category where I had a result. In a ratio or a weighted category, a result with
   no points possible never lets me drop more of those that have some.
3. A compulsory result is never dropped.
4. An excused result adds nothing to my points earned or my points possible.
5. Only a missed result is replaced, only by a substitute that names it, and no substitute is used
   twice. The miss keeps its points possible, so no substitute gets me out of a compulsory result.
6. My total is exactly what the results that are shown as counting add up to, with each substitute's
   score scaled to the miss that it replaces. A weighted total is exactly what the weights and the
   breakdown work out to, and a category in which I've had no work yet neither helps nor hurts me.
7. If I have a penalty in a weighted category that has work with points possible, and its quota
   isn't `:best(0)`, the penalty is in my total.
8. A percentage is rounded once, and ends up less than one step from my exact total. A step is 1 for
   whole percents, 0.1 for one place, and so on. Asking for fewer places never changes which of my
   results count.
9. My band is the highest one that my exact total reaches. Rounding never moves me across a line.
10. If my input is valid, I get a report, unless my percentage is too large to give. If it isn't
    valid, it's refused, for a reason that's true and that names what's at fault. A call never
    crashes or hangs my program.
11. A program that imports the package can be proved and released.

## Other rules
- Which selection wins a tie that README.md doesn't settle isn't promised, nor which problem is
  given if there are several.
- A substitute that was itself missed or excused replaces nothing.
- A substitute that replaces a miss in another category comes under the quota there, as that miss.
  Its own category has to exist, but has no effect.
- Two bands may have the same name, and a substitute may name a result more than once.
- If no permitted selection has a percentage, the report has no band. For a ratio it shows the
  selection with the best sum, and for a weighted total, any that's permitted.
- The breakdown of a category that's left out still has the scores of the results that are shown as
  counted. A category that's on top is never shown as left out.
- Excused results and unused substitutes are checked like the others, and their points count toward
  the limit of 10^14. So do a substitute's own points possible, though they're in no total, and a
  negative scaled score, though such a replacement is never made.
- Toward the limit of 1,024, a substitute counts only the misses for which it would earn something,
  in any category, even one that's on top or left out.
- Whether a percentage is too large to give goes by the rounded number alone, so one that's just too
  large at four places may be given at two.
