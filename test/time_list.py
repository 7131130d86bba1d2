#!/usr/bin/env python3
"""Checks that `list` answers in seconds for years that were made to be hard for it."""
import sys

sys.dont_write_bytecode = True
from helpers.changes import (
    add_flexible_driver, add_last_week, add_old_doubles, add_position, drop_last_nurse,
    let_a_medic_drive, misspell_position, require_two_drivers, shuffle_offers,
)
from helpers.command import list_year
from helpers.rosters import time_at

# Each of these twelve volunteers works over 180 shifts.
assert len(list_year(4, ["any"] * 3)) == 20

# These have millions of circles, and each goes through a shift that can't have its mix.
assert list_year(40, ["any"] * 3, add_position) == []
assert list_year(40, ["later"] * 3, add_flexible_driver, drop_last_nurse) == []
assert list_year(40, ["nothing", "later", "later"], add_flexible_driver) == []

# In these, two changes to a crew could keep its mix, but no circle of four makes such changes.
assert list_year(40, ["later", "earlier", "earlier"], shuffle_offers) == []
list_year(40, ["later", "earlier", "earlier"], shuffle_offers, let_a_medic_drive)
assert list_year(40, ["any"] * 3, require_two_drivers) == []
list_year(16, ["earlier", "any", "any"], let_a_medic_drive, require_two_drivers)

# These have millions of circles, and only the crew of a started shift could make up the mix of any.
EVE = ["--now", time_at(-2)]
assert list_year(40, ["later", "earlier", "earlier"], shuffle_offers, add_last_week, options=EVE) == []
assert list_year(40, ["any"] * 3, require_two_drivers, add_last_week, options=EVE) == []
assert list_year(40, ["any"] * 3, misspell_position, add_last_week, options=[*EVE, "--max-people", "5"]) == []

# Every volunteer has a short rest from before the year began, which doesn't change the listing.
for teams, wishes in [(4, ["any"] * 3), (40, ["ten"] * 3), (40, ["later", "earlier", "earlier"])]:
    assert list_year(teams, wishes, add_old_doubles) == list_year(teams, wishes)

# One team works every shift, with no rest at all.
assert list_year(1, ["any"] * 3) == []
