# Notes

## Open questions
None.

## Rules that must always hold
1. No trade gives me a short rest that I didn't already have, or puts me in two places at once.
2. Every shift that a trade touches has its full mix afterward, even if it lacked it before, and nobody counts for two positions.
3. I only lose a shift that I offered, and I get one that I said I'd accept for it. Nobody else's shifts change.
4. A trade happens completely, or the roster is untouched.
5. A trade is judged when it's applied, by the roster it would leave once everyone has moved. It's refused only if it breaks one of these rules.
6. Every trade that's listed can be applied, and no possible trade of the length searched for is missed.
7. A shift that I've just traded for isn't on offer in my name until I offer it afresh.
8. Nobody gives up two shifts in one circle.
9. The program never reads the clock, so the same files and arguments always give the same answer.

## Other rules
- A gap of exactly the minimum rest is enough.
- A short rest between two shifts that someone keeps doesn't stop their trade. Exchanging it for another is refused, even if the new one is longer. The refusal names the new one.
- A shift that lacks its mix doesn't stop a trade that doesn't touch it.
- An offer is stale if its volunteer isn't on its shift. `check` and `list` warn of it, but it isn't a fault. It stays in the file unless a trade puts them on that shift.
- Offers don't expire, so a shift that's over can be traded for one that's still to come.
- Two people on the same shift can be in one circle. Two swaps between the same people aren't found if they only work together.
- A crew may have more people than its mix has positions. Positions aren't assigned, so a trade may rely on someone who stays changing from driver to medic.
- Nobody can take a place on a shift that they're already on.
- Circles in which the same people give up and take the same shifts are one trade.
- A circle is listed starting from its oldest offer. Those that tie in size and oldest offer are ranked by the age of the next offer round the circle, and so on.
- Names are matched exactly, and can't be blank or have control characters. Two volunteers' names can't differ only in case or in the spaces around them.
- A file is refused if it has an unknown field, names an unknown volunteer, shift or mix, or repeats a shift, an offer or a member of a crew.
- `apply` reformats the roster file, but keeps its order and the way its times were written.
- If the disk fails while `apply` saves, the trade may still have been made, in full. Running it again either makes it or is refused.
