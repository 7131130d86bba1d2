# Reviews

## 2027-01-06, of 3ec6043

One bug, in speed. No wrong answer, lost data or panic was found.

### Bug: two stale offers take `list` and `plan` from seconds to over seven minutes

Input: a year without faults from test/years.py, where drivers accept any later shift and medics any earlier one, plus two stale offers that accept every shift. Run this in an empty folder, with test/ in `PYTHONPATH` and the built command in `PROGRAM`:

```python
from years import *
squad, roster = make_year(40, ["later", "earlier", "earlier"])
shuffle_offers(squad, roster)
run("list", squad, roster, 60)  # about 4 s
roster["offers"] += [{"volunteer": "driver5", "shift": "s0", "accepts": IDS},
                     {"volunteer": "medic5", "shift": "s729", "accepts": IDS}]
run("list", squad, roster, 60)  # killed at the limit
```

Right answer: two warnings and `No trade of up to 4 people is possible.`, in about the same 4 s. No trade can use a stale offer, they're left behind whenever a crew is edited by hand, and README.md gives a few seconds for a year whose offers accept hundreds of shifts.

What it did: with the default options, neither `list` nor `plan` had finished when stopped after seven minutes. Three months of the same kind, for 30 people, went from 0.2 s to 11 s for `list` and 14 s for `plan`. A month stayed under a second. The year stayed at seconds with only the first stale offer, or when each accepted only 60 shifts.

### For the owner to decide

Each of these was seen, and none breaks a written rule.

- A plan made with `--now` and applied without it trades shifts that are already over, with no warning. Should a plan carry its time, or ask for one?
- A plan can lose trades unnoticed. If its file is cut off between two trades, or a trade's line has a stray leading space, `apply-plan` makes the others and exits with 0. A file with CR-only line ends that begins with a comment gives `Nothing to apply.`
- The "best" plan can serve fewer offers than one that `apply-plan` accepts. If Ann can only take Bob's shift once she has swapped away the shift right after it with Cy, `plan` serves 2 of 4 and doesn't say that more is possible. Both swaps, written by hand, are accepted.
- A circle in which one person gives up two shifts, as in `Ann a Bob b Ann c Cy d`, is neither listed nor accepted, though it would suit everyone.
- Someone who is taken off a shift by hand and later put back has their old offer listed again, with no warning.
- `Eli` and `Eli` followed by a zero-width space count as two volunteers, so `check` passes a crew in which they fill both positions. Both spellings have to be in the squad file.
- A roster with a second hard link is only updated under the name that was given. A symbolic link works.
- On the year above without the stale offers, `list` says that no trade is possible, while `plan` says that a better plan may exist.
- A month of those wishes (180 offers) lists at once by default, takes 6 s with `--max-people 5`, and hadn't finished after 90 s with 6. README.md warns of this.

### Tried, with no bug

- An independent brute-force model against the built command, on about 39,000 drawn rosters with up to 12 offers and `--max-people` up to 8. They had stale offers, old faults, mixed offsets, and `--now` at or before a shift's start. It compared `list` and its order, `--top`, the best plan, and the verdicts and saved files of `apply` and `apply-plan`.
- Odd forms and positions of `--now`, odd values of `min_rest`, the years 1 and 9999, and the largest `--top` and `--max-people`.
- 29 odd names or pairs of names, pasted from `list` into a shell and piped from `plan` into `apply-plan`.
- A roster cut short, repeated JSON keys, byte-order marks, CR LF, a roster given as the plan, a plan applied twice, and output that can't be written.
- 60 races of four `apply`s, two of them through a symbolic link.
- `list` and `plan` on years for squads of 9 to 120 whose offers accept hundreds of shifts, and on months with crews of 9 and 15. Each took under 15 s, apart from the bug above.
