#!/usr/bin/env python3
"""Checks the answers for a year's roster for 120 volunteers, with every seat on offer."""
import random
import sys

sys.dont_write_bytecode = True
from helpers.command import run, trades_in, write_files
from helpers.rosters import IDS, SHIFTS, year_on_offer

TEAMS = 40


def apply(trade):
    run("apply", *[word for seat in trade for word in seat])


# Each offer accepts ten shifts.
rng = random.Random(1)
write_files(*year_on_offer(TEAMS, lambda role, shift: rng.sample(IDS, 10)))
trades = trades_in(run("list", "--all"))
assert trades_in(run("list")) == trades[:20]
assert trades == sorted(trades, key=len) and len(trades[-1]) == 4
apply(trades[-1])
run("check")

# Each offer accepts every shift, so the search has to stop early.
write_files(*year_on_offer(TEAMS, lambda role, shift: IDS))
trades = trades_in(run("list"))
assert len(trades) == 20
apply(trades[0])

# Day drivers want nights, and night medics want days. There are many circles, and none has its mix.
write_files(*year_on_offer(TEAMS, lambda role, shift: [
    IDS[other] for other in range(SHIFTS)
    if (role == "driver") == (shift % 2 == 0) and (other - shift) % 2 and abs(other - shift) < 60
]))
assert run("list") == ["No trade of up to 4 people is possible."]

# The only circle has all 80 medics and nurses in it, so the search has to go that deep.
ring = [("medic" if n < TEAMS else "nurse", n) for n in range(2 * TEAMS)]
wanted = {seat: [IDS[taken]] for seat, (_, taken) in zip(ring, ring[1:] + ring[:1])}
write_files(*year_on_offer(TEAMS, lambda role, shift: wanted.get((role, shift), [])))
assert trades_in(run("list", "--max-people", "200")) == [[(f"{role}{n % TEAMS}", IDS[n]) for role, n in ring]]
