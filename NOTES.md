# Notes

## Open questions
None.

## Rules that must always hold
1. No trade gives me a short rest that I didn't already have, or puts me in two places at once.
2. Every shift that a trade touches has its full mix afterward, even if it lacked it before, and nobody counts for two positions.
3. I only lose a shift that I offered, and I get one that I said I'd accept for it. Nobody else's shifts change.
4. A trade happens completely, or the roster is untouched.
5. A trade is judged when it's applied, by the roster it would leave once everyone has moved. It's refused only if it breaks one of these rules.
6. Every trade that's listed can be applied with the same `--now`, and no possible trade of the length searched for is missed.
7. A shift that I've just traded for isn't on offer in my name until I offer it afresh.
8. Nobody gives up two shifts in one circle.
9. The program never reads the clock, so the same files and arguments always give the same answer.
10. A plan happens completely, or the roster is untouched.
11. However many of its trades I'm in, a plan gives me no new short rest, and every shift that it touches has its full mix. Rules 3, 5 and 7 hold for a plan as a whole, and nobody gives up or takes the same shift twice.
12. The order of a plan's trades never changes the verdict or the saved roster. A plan of one trade has the same effect as `apply`.
13. Every printed plan can be applied to the roster and the `--now` that it was made for, and has only trades that `list --all` shows for them.
14. A printed plan is the best one, unless it says that the search was cut short. Even then it serves as many offers as going down the list and keeping each trade that still fits.
15. With `--now`, nobody gives up or takes a shift whose start is at or before that instant. Without it, no shift counts as started.
16. `--now` isn't saved, and removes nothing from the roster file.
17. If `apply-plan` succeeds, it has made every trade in my file that I didn't comment out.
18. A plan is judged by qualifications, mixes and a minimum rest that are no older than the plan's arrival.

## Other rules
- A gap of exactly the minimum rest is enough.
- A short rest between two shifts that someone keeps doesn't stop their trade. Exchanging it for another is refused, even if the new one is longer. The refusal names the new one.
- A shift that lacks its mix doesn't stop a trade that doesn't touch it.
- An offer is stale if its volunteer isn't on its shift. `check`, `list` and `plan` warn of it, but it isn't a fault. It stays in the file unless a trade puts them on that shift.
- Offers don't expire, so without `--now` a shift that's over can be traded for one that's still to come.
- A shift that has started still counts for rest, and its faults and stale offers are still warned of.
- `plan` neither names nor counts an offer of a started shift. An offer of a shift still to come counts, even if all that it accepts has started.
- Times are compared to the microsecond, and any finer digits are dropped, in `--now` as in the roster.
- Two people on the same shift can be in one circle. Two swaps between the same people aren't listed or planned if they only work together, though `apply-plan` accepts them.
- A crew may have more people than its mix has positions. Positions aren't assigned, so a trade may rely on someone who stays changing from driver to medic.
- Nobody can take a place on a shift that they're already on, even if another trade in the plan takes them off it.
- Circles in which the same people give up and take the same shifts are one trade.
- A circle is listed starting from its oldest offer. Those that tie in size and oldest offer are ranked by the age of the next offer round the circle, and so on.
- Names are matched exactly, and can't be blank or have control characters. Two volunteers' names can't differ only in case or in the spaces around them.
- A file is refused if it has an unknown field, names an unknown volunteer, shift or mix, or repeats a shift, an offer or a member of a crew.
- `apply` and `apply-plan` reformat the roster file, but keep its order and the way its times were written.
- If the disk fails while `apply` or `apply-plan` saves, the trade or plan may still have been made, in full. Running it again either makes it or is refused.
- A plan that has the same trade twice is refused. A line that names one volunteer twice isn't a trade.
- A `#` only starts a comment if it's first on a plan's line, after any indent. A line is indented if it begins with a space or a tab.
- An indented line that names a trade between the squad's volunteers is refused, even if their names make it read as a move.
- `apply-plan` opens the squad once, after the plan has ended. So if both are named pipes, the plan has to be sent first.
- A plan without trades still needs a squad and a roster that can be read.
- If a plan has several things wrong with it, the order of its lines may decide which one the refusal names.
