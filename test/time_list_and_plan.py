#!/usr/bin/env python3
"""Checks that both commands answer in seconds for rosters that are hard for the search they share."""
import random
import sys
from fractions import Fraction

sys.dont_write_bytecode = True
from helpers.changes import drop_medic, shuffle_offers
from helpers.command import moves_in, run_in_time, write_plan
from helpers.rosters import IDS, make_event, make_offer, make_year, time_at

NO_TRADE = "No trade of up to 4 people is possible."

# Two offers are stale. If they weren't, they could make up the mix of millions of circles.
squad, roster = make_year(40, ["later", "earlier", "earlier"])
roster["offers"] += [make_offer("driver5", "s0", IDS), make_offer("medic5", "s729", IDS)]
for order in ["in order", "shuffled"]:
    assert NO_TRADE in run_in_time("list", squad, roster), order
    assert "# Offers served: 0 of 2187" in run_in_time("plan", squad, roster), order
    shuffle_offers(squad, roster)

# Halfway through the year, the answers are those for the offers of its second half.
NOW = ["--now", time_at(365)]
squad, roster = make_year(40, ["ten"] * 3)
to_come = {**roster, "offers": roster["offers"][3 * 366:]}
assert run_in_time("list", squad, roster, "--all", *NOW) == run_in_time("list", squad, to_come, "--all")
plan = run_in_time("plan", squad, roster, *NOW)
assert plan == run_in_time("plan", squad, to_come)
write_plan(plan)
assert run_in_time("apply-plan", squad, roster, "plan.txt", *NOW) == ["Applied:", *moves_in(plan)]

# One of an event's large crews has a vacancy.
squad, roster = make_event(2, 13, 27)
drop_medic(squad, roster, 1)
assert run_in_time("list", squad, roster, share=Fraction(1, 7)) == [NO_TRADE]
assert run_in_time("plan", squad, roster, share=Fraction(1, 7))[-1] == "# Offers served: 0 of 79"

squad, roster = make_event(6, 10, 20)
drop_medic(squad, roster, 0)
assert run_in_time("list", squad, roster, share=Fraction(1, 3))[:-1:3] == [
    f"day1-0 day1 day{day}-{n} day{day}" for day in (2, 3) for n in range(10)
]

# Only three drivers leaving at once could mend this crew, so every pair has to be ruled out.
squad, roster = make_event(2, 33, 67)
for name in roster["shifts"][1]["crew"][-3:]:
    squad["volunteers"][name] = ["driver"]

assert run_in_time("list", squad, roster) == [NO_TRADE]

# It doesn't matter how a crew falls short, or whether the others have people to spare.
rng = random.Random(1)
for instead in [None, [], ["driver"]] * 4:
    days = rng.choice([2, 2, 3, 5])
    squad, roster = make_event(days, rng.randint(5, 20), rng.randint(15, 35))
    short_day = rng.randrange(days)
    for n in range(rng.randint(1, 3)):
        if instead is None:
            drop_medic(squad, roster, short_day)
        else:
            squad["volunteers"][roster["shifts"][short_day]["crew"][-1 - n]] = instead

    for name in rng.sample(sorted(squad["volunteers"]), rng.choice([0, 2, 6])):
        squad["volunteers"][name] = ["driver", "medic"]

    if rng.random() < 0.5:
        rng.shuffle(roster["offers"])

    run_in_time("list", squad, roster, share=Fraction(1, 3))
    run_in_time("plan", squad, roster)
