#!/usr/bin/env python3
"""Checks that `plan` answers in seconds for rosters that were made to be hard for it."""
import sys

sys.dont_write_bytecode = True
from helpers.changes import add_flexible_driver, keep_first_shifts, let_drivers_be_medics
from helpers.command import plan_and_apply, run_in_time, served
from helpers.rosters import (
    IDS, at_random, draw_roster, every_shift, make_offer, make_year, round_four_blocks, ten_nearest,
)


def offers_served(squad, roster):
    lines = run_in_time("plan", squad, roster)
    return next(line for line in lines if line.startswith("# Offers served: ")).removeprefix("# Offers served: ")


# These are the busiest month and year, with a small squad or a large one.
for offers, shifts, wishes, people in [
    (60, 60, every_shift, 12),
    (60, 60, every_shift, 180),
    (2190, 730, at_random(10), 120),
    (2190, 730, ten_nearest, 12),
    (2190, 730, round_four_blocks, 120),
]:
    print(offers, "offers by", people, "people", flush=True)
    trades, _ = plan_and_apply(*draw_roster(1, offers, wishes, shifts, people))
    assert served(trades) >= offers * 0.75, served(trades)

# In the rest, many offers have circles that no plan can use. Here no driver can move, since they
# all want to go the same way.
for drivers, shifts, answer in [
    ("later", 730, "730 of 2189"),
    ("later", 360, "360 of 1079"),
    ("earlier", 360, "360 of 1079"),
]:
    squad, roster = make_year(40, [drivers, "days", "days"])
    keep_first_shifts(squad, roster, shifts)
    assert offers_served(squad, roster) == answer
    let_drivers_be_medics(squad, roster)
    assert offers_served(squad, roster) == answer

# With one driver who'd go either way, any other could be in a trade, until that one is used.
squad, roster = make_year(40, ["later", "days", "days"])
let_drivers_be_medics(squad, roster)
add_flexible_driver(squad, roster)
assert int(offers_served(squad, roster).split()[0]) >= 732

# A day's crew can spare one of its two drivers for a night's medic, but not then the other.
squad, roster = make_year(40, ["nights", "nights", "nothing"])
for team in range(0, 40, 2):
    squad["volunteers"][f"driver{team}"] = squad["volunteers"][f"medic{team}"] = ["driver", "medic"]

roster["offers"] = [offer for offer in roster["offers"] if int(offer["shift"][1:]) % 2 == 0] + [
    make_offer(name, shift["id"], IDS[0::2]) for shift in roster["shifts"][1::2] for name in shift["crew"][1:]
]
assert offers_served(squad, roster) == "730 of 1460"
