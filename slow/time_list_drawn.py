#!/usr/bin/env python3
"""Does as test/time_list_drawn.py, on more years. It takes about a minute.

Run it in an empty folder, with the built program's path in PROGRAM.
"""
import pathlib
import random
import sys

sys.dont_write_bytecode = True
sys.path.insert(0, str(pathlib.Path(__file__).resolve().parent.parent / "test"))
from helpers.changes import (
    add_flexible_driver, drop_last_nurse, let_a_medic_drive, misspell_position, require_two_drivers,
    shuffle_offers,
)
from helpers.command import list_year
from helpers.rosters import WISHES

EXTRAS = [shuffle_offers, add_flexible_driver, let_a_medic_drive]
MISTAKES = [require_two_drivers, misspell_position, drop_last_nurse]

# The drivers have each wish against each of the medics', on a roster that may be sound or not.
rng = random.Random(1)
for drivers in WISHES:
    for medics in WISHES:
        changes = rng.sample(EXTRAS, rng.randint(0, 3)) + rng.sample(MISTAKES, rng.randint(0, 1))
        list_year(rng.randint(2, 60), [drivers, medics, medics], *changes)
