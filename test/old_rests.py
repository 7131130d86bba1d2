#!/usr/bin/env python3
"""Holds `list` to test/speed.py's time limit when every volunteer already has a short rest."""
import sys

sys.dont_write_bytecode = True
from years import add_old_doubles, list_trades

# A double that was worked before the year began doesn't change the listing.
for teams, wishes in [(4, ["any"] * 3), (40, ["ten"] * 3), (40, ["later", "earlier", "earlier"])]:
    assert list_trades(teams, wishes, add_old_doubles) == list_trades(teams, wishes)

# One team works every shift, with no rest at all.
assert list_trades(1, ["any"] * 3) == []
