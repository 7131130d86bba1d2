# Reviews

## 2027-01-06, of 3ec6043

One bug, in speed. No wrong answer, lost data or panic was found.

### Bug: two stale offers take `list` and `plan` from seconds to over seven minutes

Input: a year without faults from test/years.py, where drivers accept any later shift and medics any earlier one, plus two stale offers that accept every shift. Run this in an empty folder, with test/ in `PYTHONPATH` and the built command in `PROGRAM`:

```python
from years import *
squad, roster = make_year(40, ["later", "earlier", "earlier"])
shuffle_offers(squad, roster)
run("list", squad, roster, 60)  # about 4 s
roster["offers"] += [{"volunteer": "driver5", "shift": "s0", "accepts": IDS},
                     {"volunteer": "medic5", "shift": "s729", "accepts": IDS}]
run("list", squad, roster, 60)  # killed at the limit
```

Right answer: two warnings and `No trade of up to 4 people is possible.`, in about the same 4 s. No trade can use a stale offer, they're left behind whenever a crew is edited by hand, and README.md gives a few seconds for a year whose offers accept hundreds of shifts.

What it did: with the default options, neither `list` nor `plan` had finished when stopped after seven minutes. Three months of the same kind, for 30 people, went from 0.2 s to 11 s for `list` and 14 s for `plan`. A month stayed under a second. The year stayed at seconds with only the first stale offer, or when each accepted only 60 shifts.

### For the owner to decide

Each of these was seen, and none breaks a written rule.

- A plan made with `--now` and applied without it trades shifts that are already over, with no warning. Should a plan carry its time, or ask for one?
- A plan can lose trades unnoticed. If its file is cut off between two trades, or a trade's line has a stray leading space, `apply-plan` makes the others and exits with 0. A file with CR-only line ends that begins with a comment gives `Nothing to apply.`
- The "best" plan can serve fewer offers than one that `apply-plan` accepts. If Ann can only take Bob's shift once she has swapped away the shift right after it with Cy, `plan` serves 2 of 4 and doesn't say that more is possible. Both swaps, written by hand, are accepted.
- A circle in which one person gives up two shifts, as in `Ann a Bob b Ann c Cy d`, is neither listed nor accepted, though it would suit everyone.
- Someone who is taken off a shift by hand and later put back has their old offer listed again, with no warning.
- `Eli` and `Eli` followed by a zero-width space count as two volunteers, so `check` passes a crew in which they fill both positions. Both spellings have to be in the squad file.
- A roster with a second hard link is only updated under the name that was given. A symbolic link works.
- On the year above without the stale offers, `list` says that no trade is possible, while `plan` says that a better plan may exist.
- A month of those wishes (180 offers) lists at once by default, takes 6 s with `--max-people 5`, and hadn't finished after 90 s with 6. README.md warns of this.

### Tried, with no bug

- An independent brute-force model against the built command, on about 39,000 drawn rosters with up to 12 offers and `--max-people` up to 8. They had stale offers, old faults, mixed offsets, and `--now` at or before a shift's start. It compared `list` and its order, `--top`, the best plan, and the verdicts and saved files of `apply` and `apply-plan`.
- Odd forms and positions of `--now`, odd values of `min_rest`, the years 1 and 9999, and the largest `--top` and `--max-people`.
- 29 odd names or pairs of names, pasted from `list` into a shell and piped from `plan` into `apply-plan`.
- A roster cut short, repeated JSON keys, byte-order marks, CR LF, a roster given as the plan, a plan applied twice, and output that can't be written.
- 60 races of four `apply`s, two of them through a symbolic link.
- `list` and `plan` on years for squads of 9 to 120 whose offers accept hundreds of shifts, and on months with crews of 9 and 15. Each took under 15 s, apart from the bug above.

## 2027-01-07, of 99fe838

Two more bugs, both in speed. No wrong answer, lost data or panic was found. The code hasn't changed since the review above, and its bug wasn't tried again. Run the inputs below in the same way as that one.

### Bug: `plan` takes over 15 minutes for a sound year in which the drivers are medics too

Input: a year from test/years.py with no fault and no stale offer. Drivers accept any later shift, medics accept any day shift, and each driver is also a medic.

```python
from years import *
squad, roster = make_year(40, ["later", "days", "days"])
for team in range(40):
    squad["volunteers"][f"driver{team}"].append("medic")
run("list", squad, roster, 60)   # about 2 s
run("plan", squad, roster, 900)  # killed at the limit
```

Right answer: a plan in seconds, even if it's cut short. A person with two qualifications is the spec's own case, and a year of the same size whose offers accept every shift is planned in 3 s. README.md sets no limit on the time here, but says that it grows with the square of the number of offers.

What it did: with the default options, it had printed nothing when it was stopped after 15 minutes of CPU time. On the first months of that year, twice the offers took 14 times as long, and not 4:

| Months | Offers | `plan` |
|-|-|-|
| 1 | 180 | 0.7 s |
| 3 | 540 | 6 s |
| 4 | 720 | 19 s |
| 6 | 1,080 | 92 s |

Shuffling the offers didn't help, nor did drivers who want earlier shifts: those half-years were stopped at 40 s. Without the second qualification, the whole year still takes 40 s.

### Bug: one vacancy in a large crew takes `list` from under a second to 80 s, for just two shifts

Input: a weekend event with a crew of 40 on each day, in which everyone would take the other day. Then one medic drops out of Sunday.

```python
from years import *
needs = ["driver"] * 13 + ["medic"] * 27
ids = ["sat", "sun"]
squad = {"min_rest": "11h", "mixes": {"event": needs},
         "volunteers": {f"{id}{n}": [held] for id in ids for n, held in enumerate(needs)}}
shifts = [{"id": id, "start": f"2027-02-0{day}T07:00:00Z", "end": f"2027-02-0{day}T19:00:00Z",
           "mix": "event", "crew": [f"{id}{n}" for n in range(40)]} for id, day in zip(ids, [6, 7])]
roster = {"shifts": shifts, "offers": [{"volunteer": name, "shift": shift["id"], "accepts": ids}
                                       for shift in shifts for name in shift["crew"]]}
run("list", squad, roster, 60)   # 0.3 s
shifts[1]["crew"].pop()
roster["offers"].pop()
run("list", squad, roster, 400)  # 80 s
```

Right answer: the warning and `No trade of up to 4 people is possible.`, at once. There are only 79 offers, and the same files are answered in 0.3 s with `--max-people 3`, and even with the wider search of `--max-people 5`.

What it did: it gave that answer after 80 s, and `plan` took 91 s. With crews of 30, `list` took 11 s for two shifts. For six shifts, with the vacancy in the first, it took 53 s against 1 s without the vacancy. This needs far larger crews than an ambulance has.

### For the owner to decide

Each of these was seen, and none breaks a written rule.

- One vacancy stops everyone on that shift from trading it. Take Eli off the example's wed-day, and the drivers Dee and Gus can't swap, though no shift would be worse off. `list` then says that no trade is possible, and its warning doesn't name the shift. NOTES.md's rule 2 asks for this.
- A trade can change the job of someone who isn't in it, and nothing says so. If the driver Gus leaves Gus, Bob and Eli for a medic to take his place, Eli now has to drive.
- `apply-plan` reads the squad before it waits for the plan. With the plan on /dev/stdin, Gus's qualification was removed during that wait. His swap was still applied, and `check` then found that fri-night lacked its mix.
- If `plan` fails while it's piped into `apply-plan`, that prints `Nothing to apply.` and exits with 0. So does a whole plan that was indented, as by pasting it from a message.
- Given `--now` twice, `apply` goes by the last without a word, even if the first would have refused the trade.

### Tried, with no bug

- 1,242 drawn rosters of up to 100 offers, of which 213 were cut short. They had five mixes, three qualifications, spare and unqualified crew, overlapping shifts of unequal length, rests of 0 to 48 hours, and sometimes `--now`. An independent model found that each plan was allowed, had only listed trades in the list's order, and served as many as going down the list. No plan that was called best had room for another trade, or served a different number once the offers were shuffled.
- `list` and `plan` on 160 drawn half-years that mix two qualifications, trainees, and wishes such as weekends or nights. `list` always took under 8 s. `plan` passed 25 s on four, which led to the first bug.
- The first three rows of README.md's table of times, with the first bug's squad. They held.
- Deep searches: `plan` on chains of 10,951 offers, and `list` on one circle of 2,190 people.
- `apply` with a roster that's a named pipe, a file descriptor, a dangling link, a folder or the squad file, or has a name of 255 bytes. A saved roster keeps its permissions.
- Plans in UTF-16, with no-break spaces for indents, or with a comment after a trade, and `list`'s shortened output as a plan. Each was refused.
- 24:00, a leap second, 30 February, an empty `--now`, `--now` after `--`, and JSON nested a million deep. Each was refused.
