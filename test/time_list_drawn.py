#!/usr/bin/env python3
"""Checks that `list` answers in seconds for drawn years. slow/time_list_drawn.py draws more."""
import random
import sys

sys.dont_write_bytecode = True
from helpers.changes import add_flexible_driver, add_position, drop_nurses, misspell_position, shuffle_offers
from helpers.command import list_year
from helpers.rosters import WISHES

# Neither the size of the squad nor what it wishes for may make the listing slow.
rng = random.Random(1)
for wish in WISHES:
    for teams in [rng.randint(2, 5), rng.randint(6, 60)]:
        trades = list_year(teams, [wish] * 3)
        assert not (trades and wish in ["nothing", "earlier", "later"])

# Nor may shifts that no trade could staff, whatever the reason and whoever wants them.
for spoil in [add_position, misspell_position, drop_nurses] * 2:
    wishes = rng.choices(["any", "days", "nights", "earlier", "later"], k=3)
    changes = rng.sample([shuffle_offers, add_flexible_driver], rng.randint(0, 2))
    assert list_year(rng.randint(2, 60), wishes, *changes, spoil) == []
