# Shift swap cycle finder

A library and a small command that find circles of shift trades, where one volunteer takes a second's shift, the second takes a third's, and the last takes the first's. A trade is applied whole or not at all, and never costs anyone their rest or a shift its required mix.

## The command

Build it with `stet build -o tmp/swaps`, and try it on a copy of the example:

    $ cp example/roster.json tmp/
    $ tmp/swaps list example/squad.json tmp/roster.json
    Dee fri-night Gus wed-day
      Dee gives up fri-night and takes wed-day
      Gus gives up wed-day and takes fri-night
    Ann mon-day Bob wed-day Cy fri-day
      Ann gives up mon-day and takes wed-day
      Bob gives up wed-day and takes fri-day
      Cy gives up fri-day and takes mon-day
    $ tmp/swaps apply example/squad.json tmp/roster.json Dee fri-night Gus wed-day
    Applied:
      Dee gives up fri-night and takes wed-day
      Gus gives up wed-day and takes fri-night
    $ tmp/swaps check example/squad.json tmp/roster.json
    Everyone gets their rest, and every shift has its mix.

- `list` shows the best 20 trades of up to 4 people. Trades with fewer people come first, and then those with the oldest offer. `--top N`, `--all` and `--max-people N` change the numbers, though each extra person can multiply the search time. Listed trades may compete with each other.
- `apply` takes a trade's first line from `list`. It checks the trade again, moves everyone, and removes the offers that were used.
- `check` reports every short rest and missing mix.

The exit code is 1 for a refused trade or a failed check, and 2 for a bad command line or a file that can't be read, understood or saved.

## The files

[squad.json](example/squad.json) is only read. It has `min_rest`, such as `"11h"` or `"10h30m"`, the `volunteers` with their qualifications, and named `mixes`, which list a qualification for each position.

[roster.json](example/roster.json) has the `shifts`, each with an `id`, a `start` and `end` (RFC 3339, with an offset), a `mix` and a `crew`. It also has the `offers`, oldest first, each with a `volunteer`, the `shift` they'd give up, and in `accepts`, those they'd take for it.

## The library

It's in src/swaps/, and uses no files and no clock. From a module in src/:

```stet
import ./swaps/documents
import ./swaps/roster { Roster }
import ./swaps/search

pub fn after_best_trade(squad_json: Str, roster_json: Str) -> Roster {
  rules = documents.read_rules(squad_json)
  var roster = documents.read_roster(roster_json, rules)
  for trade in search.find_trades(roster, rules.squad, limit: 1) {
    trade.apply(edit roster, rules.squad)
  }

  roster
}
```

You can also build a `Squad`, a `Roster` and a `Trade` directly. `trade.refusal(roster, squad)` says why a trade can't be made, and `roster.faults(squad)` is the `check` command.

## What's proved, and what's tested

Proved of the library, for every call that returns:
- A crew passes for a mix exactly if each position can have a qualified person of its own.
- Whoever had their rest before a trade has it afterward, and every shift that had its mix keeps it.
- A trade is accepted exactly if everyone in it gives up a shift that they work and offered, for a new one that they accept, and the roster it leaves has those people rested and those shifts staffed.
- An accepted trade moves all of its people and nobody else, and removes just the offers it used. A refused one leaves the roster as it was.
- Every trade that's found would be accepted.
- No faults are reported exactly if everyone is rested and every shift has its mix.

Only tested:
- The search misses no trade, lists each once and ranks them as described. It's compared with a brute-force model, which also checks the small lookups that the claims share with the code, such as who works a shift.
- Reading and writing the files, and what the command prints.
- The saved roster is the old one or the new one after a crash, a power cut or a disk failure, and two commands at once take turns.
- That the program finishes, and doesn't panic. test/large.py runs a year of 730 shifts with 2,190 offers. Listing takes under a second if each accepts ten shifts, and about ten seconds if each accepts them all.
