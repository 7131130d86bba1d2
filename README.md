# Shift swap cycle finder

Volunteers at an ambulance squad often can't swap shifts directly, though a circle would work: Ann takes Bob's shift, Bob takes Cy's, and Cy takes Ann's. This library and its command, `swaps`, find such trades for the squad's coordinator, and make them.

A trade never gives anyone a short rest that they didn't already have, and it leaves every shift that it touches with its required mix, such as a driver and two medics. A *plan* is several trades that are made together, with the same guarantees. A trade or a plan happens completely or not at all.

## From two files to an applied plan

You write two JSON files. The folder example/ has one of each.

[squad.json](example/squad.json) holds the rules, and is only ever read. It lists the `volunteers` with their qualifications, and named `mixes`, which give a qualification for each position on a shift. Its `min_rest` is a time such as `"11h"` or `"10h30m"`. Two of one person's shifts make a *short rest* if they overlap or are less than that far apart.

[roster.json](example/roster.json) holds the `shifts`. Each has an `id`, a `mix`, a `crew`, and a `start` and an `end` in RFC 3339 form, with an offset. The file also holds the `offers`, oldest first. Each names a `volunteer` and the `shift` that they'd give up, and lists in `accepts` the shifts that they'd take for it.

Build the command with `stet build -o tmp/swaps`. Then copy the example roster, since applying a plan rewrites it, and check the copy for short rests and missing mixes:

    $ cp example/roster.json tmp/
    $ tmp/swaps check example/squad.json tmp/roster.json
    Everyone gets their rest, and every shift has its mix.

Ask for a plan, and keep it in a file. This doesn't change the roster.

    $ tmp/swaps plan example/squad.json tmp/roster.json | tee tmp/plan.txt
    Dee fri-night Gus wed-day
      Dee gives up fri-night and takes wed-day
      Gus gives up wed-day and takes fri-night
    Ann mon-day Bob wed-day Cy fri-day
      Ann gives up mon-day and takes wed-day
      Bob gives up wed-day and takes fri-day
      Cy gives up fri-day and takes mon-day
    # Fay keeps mon-day
    # Offers served: 5 of 6

This is the plan that serves the most offers. Where plans tie, the better one serves the oldest offer that only one of them serves, or else has the first-listed trade that only one of them has.

Once everyone has agreed, apply it:

    $ tmp/swaps apply-plan example/squad.json tmp/roster.json tmp/plan.txt
    Applied:
      Dee gives up fri-night and takes wed-day
      Gus gives up wed-day and takes fri-night
      Ann gives up mon-day and takes wed-day
      Bob gives up wed-day and takes fri-day
      Cy gives up fri-day and takes mon-day

The command checks the plan again, against the files as they are once the whole plan has arrived. Then it saves the new crews, and removes the offers that were used and any offer that someone had of the shift they take.

### Editing a plan

You can add or delete trades before you apply a plan. Rest and mix are judged on the roster that the whole plan leaves, so deleting one trade can spoil the others.

Each trade has a line of its own, with no indent. The command ignores blank lines, lines that have `#` first after any indent, and indented moves (`… gives up … and takes …`). Any other line is a mistake, and then nothing is applied. Lines may end with LF, CR LF or CR alone.

## One trade at a time

`list` shows the trades that are possible, which may compete with each other. `apply` makes one, given its first line.

    $ cp example/roster.json tmp/
    $ tmp/swaps list example/squad.json tmp/roster.json --top 1
    Dee fri-night Gus wed-day
      Dee gives up fri-night and takes wed-day
      Gus gives up wed-day and takes fri-night
    There are more trades. Use --top or --all to see them.
    $ tmp/swaps apply example/squad.json tmp/roster.json Dee fri-night Gus wed-day
    Applied:
      Dee gives up fri-night and takes wed-day
      Gus gives up wed-day and takes fri-night

Trades with fewer people come first, and then those with the oldest offer. `list` shows the best 20, unless you give it `--top N` or `--all`. Both `list` and `plan` look for circles of up to four people, unless you give them `--max-people N`.

## Shifts that have started

The command never reads the clock, and offers don't expire, so even a shift that's over can be traded unless you give the time. Every command but `check` takes `--now TIME`, written as in the roster. In a shell, that can be `--now "$(date -u +%Y-%m-%dT%H:%M:%SZ)"`. Nobody then gives up or takes a shift that starts at or before that instant:

    $ cp example/roster.json tmp/
    $ tmp/swaps apply example/squad.json tmp/roster.json --now 2027-02-02T09:00:00-05:00 Ann mon-day Bob wed-day Cy fri-day
    swaps: trade refused: mon-day has already started

`list` and `plan` leave out the offers of such a shift, and don't count them. The shift still counts for rest, and the warnings still cover it. A printed plan doesn't hold the time, so give `--now` to `apply-plan` too. If a trade's line begins with `--`, put the option before it.

## Warnings and exit codes

An offer is *stale* if its volunteer isn't on its shift. It isn't a fault, but `check`, `list` and `plan` warn of it on standard error, and no trade or plan uses or counts it. It stays in the file, and counts again if you put the volunteer back on the shift by hand.

The exit code is 1 if a trade or a plan is refused, or if `check` finds a fault. It's 2 for a bad command line, or for a file that can't be read, understood or saved. It's 101 if the output can't be written, though any trades have been made by then.

## The library

The library is in src/swaps/, and uses no files and no clock. A module in src/ can call it like this:

```stet
import ./swaps/documents
import ./swaps/roster { Roster }
import ./swaps/search

pub fn after_best_trade(squad_json: Str, roster_json: Str) -> Roster {
  rules = documents.read_rules(squad_json)
  var roster = documents.read_roster(roster_json, rules)
  for trade in search.find_trades(roster, rules.squad, limit: 1) {
    trade.apply(edit roster, rules.squad)
  }

  roster
}
```

You can also build a `Squad`, a `Roster` and a `Trade` directly. `trade.refusal(roster, squad)` says why a trade can't be made, `roster.faults(squad)` gives the faults that `check` reports, and `roster.stale_offers()` gives the offers that it warns of.

`planner.best_plan(roster, squad)` gives a `plan`, and says in `is_best` whether the search finished. Its `effort` sets the amount of work. A `Plan` is a list of `trades`. It has `refusal` and `apply` as a trade does, along with `served_count()` and `unserved_offers(roster)`. `documents.apply_trade` and `documents.apply_plan` apply a trade or a plan to a roster's text.

To leave out the shifts that have started, set the roster's `now` to a `Moment`, or pass one as `now:` to `documents.read_roster`, `apply_trade` or `apply_plan`. A trade that's too late is then refused with `:already_started(shift)`.

## Limits

- Each person in a circle gives up exactly one shift.
- Trades that only work together aren't listed or planned, though `apply-plan` accepts them.
- A plan's file that was cut off between two trades can't be told from one whose last trades were deleted, so it's applied as it stands.
- A trade that's joined onto the end of a move's line is read as part of that move, and ignored.
- The search for a plan stops after a fixed amount of work, and holds only a few hundred thousand trades. If it meets either limit, the plan ends with `# The search was cut short, so a better plan may exist.` Such a plan may pass over older offers. It never serves fewer than going down the list and keeping each trade that still fits, and usually serves far more.

### How long it takes

These times are for circles of up to four. A year here has 730 shifts and 2,190 offers. `list` takes under a second for a year whose offers accept ten shifts each, and a few seconds if they accept hundreds. `plan` takes longer:

| The roster | The search | Time |
|-|-|-|
| A month of 16 offers that accept 25 shifts each, or 40 that accept 12 | finishes, unless the offers crowd onto a few shifts that they all accept | usually under a second |
| A month of 60 offers that accept every shift | is usually cut short | up to 5 s |
| A year whose offers accept ten shifts each | is usually cut short | up to 5 s |
| Five such years | is cut short | about 10 s |
| A year whose offers accept hundreds of shifts each | is usually cut short | usually about 5 s, and up to 15 s |
| An event of a few days with crews of 40, where everyone accepts every day | may be cut short | up to 10 s, or 20 s for crews of 100 |

Neither command has a limit on its time, since even `plan` always goes down the whole list once. Twice as many offers usually take four to ten times as long. Two kinds of roster can take a minute or more:
- One has several years whose offers accept hundreds of shifts. Two years took from 10 s to a minute.
- The other has millions of circles that would work, except that each needs the same volunteer twice. There the time can grow with the fourth power of the number of offers, and one such year took a minute.

Each person beyond four in `--max-people` can multiply the time, to minutes or more if the offers accept many shifts. The year whose offers accept ten shifts still takes seconds to plan with 12 people, and minutes or more with 60.

## What's proved, and what's only tested

`stet prove` shows that these hold for every input, whenever the call returns. It takes Stet's own libraries, such as those for JSON and times, as given.

- **Rest and mix are safe.** No trade or plan gives anyone a new short rest, costs a shift its mix, or changes the crew of a shift that has started. A crew passes for its mix exactly if each position can have a qualified person of its own.
- **The verdict is right.** A trade or a plan is accepted exactly if three things are true. Everyone in it gives up a shift that they work and offered, for a new one that they accept. Nobody gives up or takes a shift twice, or one that has started. The roster that it leaves has no new short rest, and has the mix of every shift that it touches. The reason given for a refusal is true.
- **It happens whole.** An accepted plan moves all of its people and nobody else, and removes just the offers that it uses and those that its people had of the shifts they take. A refused one changes nothing. The order of its trades changes neither whether it's accepted nor the roster that it leaves, and a plan of one trade acts as that trade does.
- **The list is complete.** Every trade that's found would be accepted, is no larger than was asked for, and is found once, with fewer people and then older offers first. None that would be accepted by itself is missed, unless the list is already full of trades that rank as high.
- **The reports are exact.** The library finds all the faults, the stale offers and the offers that a plan leaves unserved, and none that aren't real.
- **The files mean what they say.** A squad or a roster is read as it was written. A roster with the right fields and valid names is accepted exactly if its times are valid, each shift ends after it starts, everything that it names exists, and nothing is repeated. The text that's saved reads back as the traded roster, with all else as it was.
- **Saving is careful.** Only `apply` and `apply-plan` write, at most once, and never for a plan without trades. They judge the roster file as it is then, by the `--now` that they parsed and by a squad that was loaded after any plan's file was read. They print "Applied" only after the save has succeeded.

Two things are checked on every call instead: that the plan which the search returns would be accepted, and that the text to be saved has no broken Unicode escape. If either check failed, the command would stop before it printed or saved anything of the plan.

The rest is only tested, much of it against a slow model that tries every circle and every plan on small rosters:

- A printed plan has only listed trades, and is the best unless it says that the search was cut short. If it does, it serves as many offers as going down the list.
- The small lookups that the proofs share with the code are right, such as who works a shift, who holds a qualification and who moves where in a circle. So is the order of stale offers and of trades that tie, and no fault is named twice.
- The command reads its arguments and a plan's file correctly, refuses bad squads, names and fields, and prints the right words.
- After a crash, a power cut or a disk failure, the roster is the old one or the new one. Two commands at once take turns.
- The program finishes, doesn't panic, and answers in seconds on many rosters of up to a year. Another roster may take longer.

`stet test --scripts` runs the tests, and the commands shown on this page. [AGENTS.md](AGENTS.md) says where the code and the tests are, and [NOTES.md](NOTES.md) has the rules in full.
