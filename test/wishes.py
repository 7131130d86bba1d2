#!/usr/bin/env python3
"""Checks that `plan` answers in seconds when many offers have circles that no plan can use."""
import sys

sys.dont_write_bytecode = True
from years import LIMIT, add_flexible_driver, first_shifts, let_drivers_be_medics, make_year, run


def served(squad, roster):
    lines, seconds = run("plan", squad, roster, LIMIT)
    total = next(line for line in lines if line.startswith("# Offers served: "))
    print(f"{total}, in {seconds:.1f} s of {LIMIT}", flush=True)
    return total.removeprefix("# Offers served: ")


# No driver can move, since they all want to go the same way.
for drivers, shifts, answer in [("later", 730, "730 of 2189"), ("later", 360, "360 of 1079"), ("earlier", 360, "360 of 1079")]:
    squad, roster = make_year(40, [drivers, "days", "days"])
    roster = first_shifts(roster, shifts)
    assert served(squad, roster) == answer
    let_drivers_be_medics(squad, roster)
    assert served(squad, roster) == answer

# With one driver who'd go either way, any other could be in a trade, until that one is used.
squad, roster = make_year(40, ["later", "days", "days"])
let_drivers_be_medics(squad, roster)
add_flexible_driver(squad, roster)
assert int(served(squad, roster).split()[0]) >= 732

# A day's crew can spare one of its two drivers for a night's medic, but not then the other.
squad, roster = make_year(40, ["nights", "nights", "nothing"])
for team in range(0, 40, 2):
    squad["volunteers"][f"driver{team}"] = squad["volunteers"][f"medic{team}"] = ["driver", "medic"]

roster["offers"] = [offer for offer in roster["offers"] if int(offer["shift"][1:]) % 2 == 0] + [
    {"volunteer": name, "shift": shift["id"], "accepts": [day["id"] for day in roster["shifts"][0::2]]}
    for shift in roster["shifts"][1::2] for name in shift["crew"][1:]
]
assert served(squad, roster) == "730 of 1460"
