# Notes

## Open questions
- **What if the roster already breaks a rule?** The spec says that volunteers "still" get their rest and that shifts "keep" their mix. We take it that one short-handed shift shouldn't freeze the whole roster. So a trade has to leave everyone in it with all their rest, and every shift that it touches with its full mix, even if they lacked those before. A fault elsewhere is reported, but doesn't stop the trade. So someone with a short rest that's long past can't trade until those shifts are taken out of the file. The alternative is to refuse only the short rests that a trade would add.
- **Can a shift that has begun be traded?** The spec doesn't mention the present, so the program never reads the clock. An offer stands until it's used, or the coordinator removes it. So a shift that's over can be traded for one that's still to come.
- **Can one person give up two shifts in one circle?** We take it that they can't. Two people on the same shift can be in one circle. So two swaps between the same people aren't found if they only work together.

## Rules that must always hold
1. No trade costs me my rest, or puts me in two places at once.
2. No trade leaves a shift without its mix, and nobody counts for two positions.
3. I only lose a shift that I offered, and I get one that I said I'd accept for it. Nobody else's shifts change.
4. A trade happens completely, or the roster is untouched.
5. A trade is judged when it's applied, by the roster it would leave once everyone has moved. It's refused only if it breaks one of the rules above.
6. Every trade that's listed can be applied, and no possible trade of the length searched for is missed.
7. A shift that I've just traded for isn't on offer in my name until I offer it afresh.

## Other rules
- A gap of exactly the minimum rest is enough.
- A crew may have more people than its mix has positions. Positions aren't assigned, so a trade may rely on someone who stays changing from driver to medic.
- Nobody can take a place on a shift that they're already on.
- Circles in which the same people give up and take the same shifts are one trade.
- A circle is listed starting from its oldest offer. Those that tie in size and oldest offer are ranked by the age of the next offer round the circle, and so on.
- Names are matched exactly, and can't be blank or have control characters. Two volunteers' names can't differ only in case or in the spaces around them.
- A file is refused if it has an unknown field, names an unknown volunteer, shift or mix, or repeats a shift, an offer or a member of a crew.
- `apply` reformats the roster file, but keeps its order and the way its times were written.
- If the disk fails while `apply` saves, the trade may still have been made, in full. Running it again either makes it or is refused.
