#!/usr/bin/env python3
"""Checks that shifts that have started neither slow a year's search nor get into its answer."""
import datetime
import sys

sys.dont_write_bytecode = True
from years import (
    IDS, LIMIT, START, list_trades, make_year, misspell_position, require_two_drivers, run, shuffle_offers,
)


def add_last_week(squad, roster):
    """A crew that has left still offers a shift of last week for any other, and everyone accepts it."""
    crew = ["gone0", "gone1", "gone2"]
    squad["volunteers"].update({name: [squad["mixes"]["ambulance"][0], "medic"] for name in crew})
    start, end = [(START - datetime.timedelta(hours=hours)).isoformat() for hours in (120, 108)]
    roster["shifts"].insert(0, {"id": "old", "start": start, "end": end, "mix": "ambulance", "crew": crew})
    for offer in roster["offers"]:
        offer["accepts"] = [*offer["accepts"], "old"]

    roster["offers"] += [{"volunteer": name, "shift": "old", "accepts": IDS} for name in crew]


# These have millions of circles, and only that crew could make up the mix of any of them.
EVE = ["--now", (START - datetime.timedelta(days=1)).isoformat()]
assert list_trades(40, ["later", "earlier", "earlier"], shuffle_offers, add_last_week, options=EVE) == []
assert list_trades(40, ["any"] * 3, require_two_drivers, add_last_week, options=EVE) == []
assert list_trades(40, ["any"] * 3, misspell_position, add_last_week, options=[*EVE, "--max-people", "5"]) == []

# Halfway through the year, the answers are those for the offers of its second half.
NOW = ["--now", (START + datetime.timedelta(hours=12 * 365)).isoformat()]
squad, roster = make_year(40, ["ten"] * 3)
to_come = {**roster, "offers": roster["offers"][3 * 366:]}
for command, options in [("list", ["--all"]), ("plan", [])]:
    lines, seconds = run(command, squad, roster, LIMIT, options + NOW)
    print(f"{command}: {len(lines)} lines in {seconds:.1f} s of {LIMIT}", flush=True)
    assert lines == run(command, squad, to_come, LIMIT, options)[0]

with open("plan.txt", "w") as file:
    file.write("\n".join(lines))

applied, _ = run("apply-plan", squad, roster, LIMIT, ["plan.txt", *NOW])
assert applied == ["Applied:", *[line for line in lines if line.startswith(" ")]]
