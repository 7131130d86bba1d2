#!/usr/bin/env python3
"""Checks that stale offers don't slow a year's search."""
import sys

sys.dont_write_bytecode = True
from years import IDS, LIMIT, make_year, run, shuffle_offers

# If these two were on those shifts, they could make up the mix of millions of circles.
STALE = [
    {"volunteer": "driver5", "shift": "s0", "accepts": IDS},
    {"volunteer": "medic5", "shift": "s729", "accepts": IDS},
]

squad, roster = make_year(40, ["later", "earlier", "earlier"])
roster["offers"] += STALE
for order in ["in order", "shuffled"]:
    for command, answer in [("list", "No trade of up to 4 people is possible."), ("plan", "# Offers served: 0 of 2187")]:
        lines, seconds = run(command, squad, roster, LIMIT)
        print(f"{command}, {order}: {seconds:.1f} s of {LIMIT}", flush=True)
        assert answer in lines

    shuffle_offers(squad, roster)
