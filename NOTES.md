# Notes

## Open questions about the spec
- **Should places 1, 2 and 3 stand for 6 points under `:best(2)`?** Case 7 of the ticket on extra
  credit says so, but 6 is their cost if all three count. The best two cost 3, which agrees with that
  ticket's item 4, and it asks that no answer change. So it's 3.

## Rules that must always hold
1. No selection that the rules allow would have given me a better total, even one that keeps my
   lowest score, with the substitutes scaled. For a weighted total, that's over all drops,
   replacements and categories left out, together.
2. No category drops more of my results, or fewer, than its rule says.
3. A compulsory result is never dropped.
4. An excused result adds nothing to my points earned or my points possible.
5. Only a missed result is replaced, only by a substitute that names it, and no substitute is used
   twice.
6. The total is exactly what the results that are shown as counting add up to, with each
   substitute's score scaled to the miss that it replaces. A percentage is then rounded once.
7. My band is the highest one that my exact total reaches. Rounding never moves me across a line.
8. If my input is valid, I get a report, unless my percentage is too large to give. It never crashes
   or hangs my program.
9. If my input isn't valid, it's refused, for a reason that's true and that names what's at fault.
10. A forced drop never leaves me with nothing in a category where I had a result.
11. Replacing a miss never changes how much it weighs, so no substitute gets me out of a compulsory
    result.
12. My weighted total is exactly what the weights and the breakdown work out to, and a category in
    which I've had no work yet neither helps nor hurts me.
13. The total that I'm given is less than one step from my exact total. A step is 1 for whole
    percents, 0.1 for one place, and so on.
14. Asking for fewer places never changes which of my results count.
15. A program that imports the package can be proved and released.
16. In a ratio or a weighted category, a result with no points possible never lets me drop more of
    those that have some.
17. If I have a penalty in a weighted category that has work with points possible, and its quota
    isn't `:best(0)`, the penalty is in my total.

## Other rules
- Of selections with the same best ratio, the one with the most points possible is chosen. For a sum,
  no optional drop or replacement is made unless it raises the total.
- Of selections with the same weighted total, the one that leaves out less weight is chosen. Given
  the substitutes that a category gets, its ties go as for a ratio, or as for a sum if it's on top.
- Of two scored results in a category that are alike but for their names, the later one is dropped first.
- Which selection wins any other tie isn't promised, nor which problem is given if there are several.
- A substitute that was itself missed or excused replaces nothing.
- A substitute may replace a result in another category, and then takes that result's place in the
  quota there. Its own category has to exist, but has no effect.
- A ratio always keeps something with points possible, if the rules allow that.
- Two bands may have the same name, and a substitute may name a result more than once.
- If no permitted selection has any points possible, a ratio's report shows the one with the best sum,
  and has no band.
- A weighted total is only missing if the rules allow no selection that has one. The report then
  shows some permitted selection, and has no band.
- In a category that's left out, a result with no points possible may still be shown as counted, and
  its score is in the breakdown. It isn't in the total.
- A category that's on top is never shown as left out.
- Excused results and unused substitutes are checked like the others, and their points count toward
  the limit of 10^14. So do a substitute's own points possible, though they're in no total.
- A negative scaled score counts toward that limit too, though such a replacement is never made.
- Toward the limit of 1,024, a substitute counts only the misses for which it would earn something,
  in any category, even one that's on top or left out.
- Whether a percentage is too large to give goes by the rounded number alone, so one that's just too
  large at four places may be given at two.
