#!/usr/bin/env python3
"""Checks that `list` answers in seconds for a year's roster. slow/speed.py draws more of them."""
import random
import sys

sys.dont_write_bytecode = True
from years import (
    WISHES, add_flexible_driver, add_position, drop_last_nurse, drop_nurses, let_a_medic_drive,
    list_trades, misspell_position, require_two_drivers, shuffle_offers,
)

# Each of these twelve volunteers works over 180 shifts.
assert len(list_trades(4, ["any"] * 3)) == 20

# These have millions of circles, and each goes through a shift that can't have its mix.
assert list_trades(40, ["any"] * 3, add_position) == []
assert list_trades(40, ["later"] * 3, add_flexible_driver, drop_last_nurse) == []
assert list_trades(40, ["nothing", "later", "later"], add_flexible_driver) == []

# In these, two changes to a crew could keep its mix, but no circle of four makes such changes.
assert list_trades(40, ["later", "earlier", "earlier"], shuffle_offers) == []
list_trades(40, ["later", "earlier", "earlier"], shuffle_offers, let_a_medic_drive)
assert list_trades(40, ["any"] * 3, require_two_drivers) == []
list_trades(16, ["earlier", "any", "any"], let_a_medic_drive, require_two_drivers)

# Neither the size of the squad nor what it wishes for may make the listing slow.
rng = random.Random(1)
for wish in WISHES:
    for teams in [rng.randint(2, 5), rng.randint(6, 60)]:
        trades = list_trades(teams, [wish] * 3)
        assert not (trades and wish in ["nothing", "earlier", "later"])

# Nor may shifts that no trade could staff, whatever the reason and whoever wants them.
for spoil in [add_position, misspell_position, drop_nurses] * 2:
    wishes = rng.choices(["any", "days", "nights", "earlier", "later"], k=3)
    changes = rng.sample([shuffle_offers, add_flexible_driver], rng.randint(0, 2))
    assert list_trades(rng.randint(2, 60), wishes, *changes, spoil) == []
