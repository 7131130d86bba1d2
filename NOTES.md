# Notes

## Open questions
None.

## Rules that must always hold
These speak of plans. A single trade is a plan of one, and has the same verdict and effect either way.

1. However many of its trades I'm in, a plan gives me no short rest that I didn't already have, and never puts me in two places at once.
2. Every shift that a plan touches has its full mix afterward, even if it lacked it before, and nobody counts for two positions.
3. I only lose a shift that I offered, and I get one that I said I'd accept for it. Nobody else's shifts change.
4. Nobody gives up two shifts in one circle, or gives up or takes the same shift twice in one plan.
5. A shift that I've just traded for isn't on offer in my name until I offer it afresh.
6. With `--now`, nobody gives up or takes a shift whose start is at or before that instant. Without it, no shift counts as started. The time isn't saved, and removes nothing from the roster file.
7. A plan happens completely, or the roster is untouched.
8. A plan is judged when it's applied, by the roster it would leave once everyone has moved, and by a squad that's no older than the plan's arrival. It's refused only if it breaks one of these rules. The order of its trades changes neither the verdict nor the saved roster.
9. If `apply-plan` succeeds, it has made every trade that has a line of its own in my file, unless I commented it out. It can't know of a trade that was lost when the file was cut off, or one that's joined onto the end of a move's line.
10. Every listed trade and every printed plan can be applied to the roster and the `--now` that it was made for. No possible trade of the length searched for is missed, and a printed plan has only trades that `list --all` shows.
11. A printed plan is the best one, unless it says that the search was cut short. Even then it serves as many offers as going down the list and keeping each trade that still fits.
12. The program never reads the clock, so the same files and arguments always give the same answer.

## Other rules
- A short rest between two shifts that someone keeps doesn't stop their trade. Exchanging it for another is refused, even if the new one is longer. The refusal names the new one.
- A shift that lacks its mix doesn't stop a trade that doesn't touch it.
- A crew may have more people than its mix has positions. Positions aren't assigned, so a trade may rely on someone who stays changing from driver to medic.
- Nobody can take a place on a shift that they're already on, even if another trade in the plan takes them off it.
- Two people on the same shift can be in one circle. Circles in which the same people give up and take the same shifts are one trade.
- A circle is listed starting from its oldest offer. Those that tie in size and oldest offer are ranked by the age of the next offer round the circle, and so on.
- `plan` counts an offer of a shift that's still to come, even if all that it accepts has started.
- Times are compared to the microsecond, and any finer digits are dropped, in `--now` as in the roster.
- Names are matched exactly, and can't be blank or have control characters. Two volunteers' names can't differ only in case or in the spaces around them. A trade with a name that the files don't have is refused, with exit code 1.
- A file is refused if it has an unknown field, names an unknown volunteer, shift or mix, or repeats a shift, an offer or a member of a crew.
- `apply` and `apply-plan` reformat the roster file, but keep its order, its permissions and the way its times were written. Given a symbolic link, they change the file that it leads to.
- If the disk fails while `apply` or `apply-plan` saves, the trade or plan may still have been made, in full. Running it again either makes it or is refused.
- A plan's line that names one volunteer twice isn't a trade. An indent is made of spaces or tabs. An indented line that names a trade between the squad's volunteers is refused, even if their names make it read as a move.
- A plan without trades still needs a squad and a roster that can be read.
- `apply-plan` opens the squad once, after the plan has ended. So if both are named pipes, the plan has to be sent first.
- If several things are wrong, the first of these is named: a plan's file that can't be read, the squad, a trade that's miswritten, the roster. If a plan has several reasons to be refused, the order of its lines may decide which one is given.
