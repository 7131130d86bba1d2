# Shift swap cycle finder

A library and a small command that find circles of shift trades, where one volunteer takes a second's shift, the second takes a third's, and the last takes the first's. Each person in a circle gives up exactly one shift. A trade is applied whole or not at all, never gives anyone a short rest that they didn't already have, and leaves every shift that it touches with its required mix. Several trades can be chosen together and applied as one plan, with the same guarantees.

## The command

Build it with `stet build -o tmp/swaps`, and try it on a copy of the example:

    $ cp example/roster.json tmp/
    $ tmp/swaps list example/squad.json tmp/roster.json
    Dee fri-night Gus wed-day
      Dee gives up fri-night and takes wed-day
      Gus gives up wed-day and takes fri-night
    Ann mon-day Bob wed-day Cy fri-day
      Ann gives up mon-day and takes wed-day
      Bob gives up wed-day and takes fri-day
      Cy gives up fri-day and takes mon-day
    $ tmp/swaps apply example/squad.json tmp/roster.json Dee fri-night Gus wed-day
    Applied:
      Dee gives up fri-night and takes wed-day
      Gus gives up wed-day and takes fri-night
    $ tmp/swaps check example/squad.json tmp/roster.json
    Everyone gets their rest, and every shift has its mix.

- `list` shows the best 20 trades of up to 4 people. Trades with fewer people come first, and then those with the oldest offer. `--top N`, `--all` and `--max-people N` change the numbers. Each person beyond four can multiply the search time, to minutes or more if the offers accept many shifts. Listed trades may compete with each other.
- `apply` takes a trade's first line from `list`. It checks the trade again, moves everyone, and removes the offers that were used. It also removes any offer that one of them had of the shift that they take.
- `check` reports every short rest and missing mix.
- `plan` chooses listed trades that can all be made together, and `apply-plan` makes them. See [Plans](#plans).
- `--now TIME` keeps all of those but `check` away from [shifts that have started](#shifts-that-have-started).

An offer is stale if its volunteer isn't on its shift, and no trade uses it. `check`, `list` and `plan` warn of each on standard error, as in `swaps: warning: Gus offers fri-night but isn't on it`. It isn't a fault, and doesn't change the exit code. If the coordinator puts that volunteer back on the shift by hand, their offer counts again.

The exit code is 1 for a refused trade or plan, or a failed check, and 2 for a bad command line or a file that can't be read, understood or saved. It's 101 if the output can't be written, though `apply` or `apply-plan` has made its trades by then.

## Plans

    $ cp example/roster.json tmp/
    $ tmp/swaps plan example/squad.json tmp/roster.json | tee tmp/plan.txt
    Dee fri-night Gus wed-day
      Dee gives up fri-night and takes wed-day
      Gus gives up wed-day and takes fri-night
    Ann mon-day Bob wed-day Cy fri-day
      Ann gives up mon-day and takes wed-day
      Bob gives up wed-day and takes fri-day
      Cy gives up fri-day and takes mon-day
    # Fay keeps mon-day
    # Offers served: 5 of 6
    $ tmp/swaps apply-plan example/squad.json tmp/roster.json tmp/plan.txt
    Applied:
      Dee gives up fri-night and takes wed-day
      Gus gives up wed-day and takes fri-night
      Ann gives up mon-day and takes wed-day
      Bob gives up wed-day and takes fri-day
      Cy gives up fri-day and takes mon-day

`plan` changes nothing. It chooses from the trades that `list --all` shows for the same `--max-people` and `--now`. Of two plans, the better serves more offers, or else the oldest offer that only one of them serves, or else has the first-listed trade that only one of them has. Stale offers aren't named or counted.

`apply-plan` makes all of a file's trades, or none. You can delete or add trades first. It reads the squad and the roster once the whole plan has arrived. Every move has to be agreed on that roster, and nobody can give up or take the same shift twice. Rest and mix are judged on the roster that the whole plan leaves, so deleting one trade can spoil the rest.

Each trade has a line of its own, as `list` prints it, with no indent. Blank lines, those with `#` first after any indent, and indented moves (`… gives up … and takes …`) are ignored. Any other line exits with 2, and nothing is applied. A line ends with LF, CR LF or CR alone. A file that was cut off between two trades can't be told from one whose last trades were deleted, so it's applied as it stands.

The search stops after a fixed amount of work, and then ends with `# The search was cut short, so a better plan may exist.` Such a plan never serves fewer offers than going down the list and keeping each trade that still fits, and usually far more, but it may pass over older offers. Without that line, the plan is the best.

| The roster, with circles of up to four | The search | Time |
|-|-|-|
| A month of 16 offers that accept 25 shifts each, or 40 that accept 12 | finishes, unless the offers crowd onto a few shifts that they all accept | usually under a second |
| A month of 60 offers that accept every shift | is usually cut short | up to 5 s |
| A year of 2,190 offers that accept ten shifts each | is usually cut short | up to 5 s |
| Five such years | is cut short | about 10 s |
| A year of 2,190 offers that accept hundreds of shifts each | is usually cut short | usually about 5 s, and up to 15 s |
| An event of a few days with crews of 40, where everyone accepts every day | may be cut short | up to 10 s, or 20 s for crews of 100 |

Beyond that there's no limit on the time, since going down the list once is never cut short. For `plan` as for `list`, it usually grows with the square or the cube of the number of offers, so twice as many take four to about ten times as long. Two kinds of roster can take a minute or more, even with circles of up to four:
- Several years whose offers accept hundreds of shifts. Two years took from 10 s to a minute.
- One with millions of circles that would work, except that each needs the same volunteer twice. There the time can grow with the fourth power. A year in which every circle led through two nights of one person, who worked them all, took a minute.

Each person beyond four in `--max-people` can multiply it, as for `list`: the year whose offers accept ten shifts still takes seconds with 12, and minutes or more with 60. The search holds a few hundred thousand trades, so on a roster with more it's always cut short.

## Shifts that have started

The command never reads the clock, so an old offer stays in play unless you give it the time. From a shell:

    $ tmp/swaps list example/squad.json tmp/roster.json --now "$(date -u +%Y-%m-%dT%H:%M:%SZ)"

TIME is written as in the roster, with an offset. A shift has started if its start is at or before that instant, and then nobody gives it up or takes it:

    $ cp example/roster.json tmp/
    $ tmp/swaps plan example/squad.json tmp/roster.json --now 2027-02-02T09:00:00-05:00
    Dee fri-night Gus wed-day
      Dee gives up fri-night and takes wed-day
      Gus gives up wed-day and takes fri-night
    # Bob keeps wed-day
    # Cy keeps fri-day
    # Offers served: 2 of 4
    $ tmp/swaps apply example/squad.json tmp/roster.json --now 2027-02-02T09:00:00-05:00 Ann mon-day Bob wed-day Cy fri-day
    swaps: trade refused: mon-day has already started

- `list` and `plan` find their trades among the shifts still to come, and `--top` counts only those. `plan` doesn't name or count an offer of a started shift.
- `apply` and `apply-plan` refuse a trade or a plan that has a started shift. A printed plan doesn't hold the time, so give them `--now` too. If a trade's line begins with `--`, put the option before it.
- The time isn't saved, and removes nothing from the roster. A started shift still counts for rest, and the warnings still cover it.

## The files

[squad.json](example/squad.json) is only read. It has `min_rest`, such as `"11h"` or `"10h30m"`, the `volunteers` with their qualifications, and named `mixes`, which list a qualification for each position.

[roster.json](example/roster.json) has the `shifts`, each with an `id`, a `start` and `end` (RFC 3339, with an offset), a `mix` and a `crew`. It also has the `offers`, oldest first, each with a `volunteer`, the `shift` they'd give up, and in `accepts`, those they'd take for it.

## The library

It's in src/swaps/, and uses no files and no clock. From a module in src/:

```stet
import ./swaps/documents
import ./swaps/roster { Roster }
import ./swaps/search

pub fn after_best_trade(squad_json: Str, roster_json: Str) -> Roster {
  rules = documents.read_rules(squad_json)
  var roster = documents.read_roster(roster_json, rules)
  for trade in search.find_trades(roster, rules.squad, limit: 1) {
    trade.apply(edit roster, rules.squad)
  }

  roster
}
```

You can also build a `Squad`, a `Roster` and a `Trade` directly. `trade.refusal(roster, squad)` says why a trade can't be made, `roster.faults(squad)` gives the faults that `check` reports, and `roster.stale_offers()` the offers that it warns of.

For plans, `planner.best_plan(roster, squad)` gives a `plan`, and says in `is_best` whether the search finished. Its `effort` sets the amount of work. A `Plan` is a list of `trades`, with `refusal` and `apply` as for a trade, and `served_count()` and `unserved_offers(roster)`. `documents.apply_plan` applies one to a roster's text.

To leave out the shifts that have started, set the roster's `now` to a `Moment`, or pass one as `now:` to `documents.read_roster`, `apply_trade` or `apply_plan`. Every search and verdict on that roster then goes by it, and a trade that's too late is refused with `:already_started(shift)`.

## What's proved, and what's tested

The proofs cover every call that returns. A short rest is two of one person's shifts that overlap or are less than `min_rest` apart. No shift counts as started unless you give the time, by `--now` or the roster's `now`.

Proved of a trade:
- A crew passes for a mix exactly if each position can have a qualified person of its own.
- Nobody has a short rest afterward that they didn't have before, between the same two shifts, and every shift that had its mix keeps it.
- A trade is accepted exactly if everyone in it gives up a shift that they work and offered, for a new one that they accept, none of those shifts has started, and the roster it leaves has no new short rest and has the mix of each of those shifts. So an old short rest never stops a trade.
- An accepted trade moves all of its people and nobody else, and removes just the offers it used and those that its people had of the shifts they take. So nobody is left offering a shift that they've just taken. A refused trade leaves the roster as it was.
- The reason for a refusal is true, and is about one of that trade's moves or shifts. If it's a short rest, it's one that the trade would add.

Proved of a plan:
- A plan is accepted exactly if each move gives up a shift that its volunteer now works and offers, for a new one that they accept, nobody gives up or takes a shift twice or one that has started, and the roster it leaves has no new short rest and has the mix of every shift that it touches.
- An accepted plan moves all of its people and nobody else, and removes just the offers that its trades would. Nobody is left offering a shift that they've just taken. A refused plan leaves the roster as it was, and the reason is true.
- The order of its trades changes neither whether it's accepted nor the crews and offers that it leaves, though it may change the reason for a refusal. A plan of one trade is accepted exactly if that trade is, and has the same effect.
- The offers that it's said to leave unserved are exactly those that it doesn't use, that aren't stale and whose shift hasn't started.

Proved of a roster that has a time:
- No trade or plan changes the crew of a shift whose start is at or before that time, either in the roster or in the text that's saved.
- `apply` and `apply-plan` judge what they save by the `--now` that was parsed from their command line.

Proved of the search and the check:
- Every trade that's found would be accepted, has no more people than were asked for, and is listed once.
- No trade of up to that many people is missed, if it would be accepted by itself. Trades that only work together aren't searched for. With a limit such as `--top`, a trade is only left out when the list is full of trades that rank at least as high.
- Trades with fewer people come first, and then those with the oldest offer.
- Every short rest and missing mix is among the faults found, and every fault found is real. There are none exactly if everyone is rested and every shift has its mix.
- The stale offers that are found are exactly those whose volunteer isn't on the shift.

Proved of the files:
- A squad or a roster that's accepted is read as it was written. A roster that's JSON with the right fields and valid names is accepted exactly if its times are valid, each shift ends after it starts, everything it names exists, and no shift, offer or member of a crew is repeated.
- Given such a roster, `documents.apply_trade` and `apply_plan` accept every allowed trade or plan, and no other. The text they return reads back as the traded roster. The other offers, the order of every list and the way the times were written stay as they were.
- `apply-plan` judges what it saves by a squad that it loaded after it had read the whole of the plan's file.
- Only `apply` and `apply-plan` write, and never for a plan without trades. A run saves at most once. It saves what `documents.apply_plan` makes of the roster file as it is then, and prints "Applied" only after the save has succeeded.

Checked on every call of `best_plan`: that the plan it returns would be accepted. If it wouldn't, the command would stop before printing it.

Checked on every save: that the new text has no broken Unicode escape (half of a surrogate pair), since it couldn't then be read back. If it had one, the command would stop before saving.

The proofs assume the claims of Stet's own libraries, such as those for JSON and times.

Only tested:
- The small lookups that the claims share with the code: who works a shift, who holds a qualification, that a later shift doesn't count as started, what counts as a circle, and who moves where in one. A brute-force model checks them, along with the order of stale offers and of trades that tie, and that no fault is named twice.
- That a plan has only listed trades, in the order of the list, that it's the best unless it says otherwise, and that one that's cut short serves as many as going down the list. The model tries every plan on small rosters, and test/plans.py does on ordinary months. Going down the list is also checked on thousands of rosters with larger crews.
- How the commands read their arguments and a plan's file, pass them to the library and print its answers. The model is run against all five commands, with and without `--now` where they take it, and against the files that they save. That a printed plan reads back, and loses no trade when it's indented or has other line ends, is tested with odd names too.
- Which squad files are refused, that bad names and unknown fields are refused, and the wording of mistakes and refusals.
- The saved roster is the old one or the new one after a crash, a power cut or a disk failure, and two commands at once take turns.
- That the program finishes, and doesn't panic. test/large.py runs a year of 730 shifts with 2,190 offers.
- How long a listing takes. For that year, the best 20 trades of up to four people take under a second if each offer accepts ten shifts, and a few seconds if each accepts hundreds. test/speed.py, test/old_rests.py, test/started.py, test/stale.py, test/events.py and slow/speed.py check a time limit on small and large squads, opposing wishes, old short rests, started shifts, stale offers, large crews and shifts that lack their mix. Some other roster may take longer, such as those under [Plans](#plans).
- How long a plan takes, and that its search finishes on an ordinary month. test/plans.py checks both on drawn rosters, up to the year above. test/wishes.py, test/drawn_years.py, test/stale.py, test/events.py and slow/plans.py check a time limit on opposing wishes, people with two qualifications, stale offers and large crews.
