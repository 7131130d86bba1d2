#!/usr/bin/env python3
"""Holds `list` to test/speed.py's time limit on drawn rosters. It takes about a minute.

Run it in an empty folder, with the built program's path in PROGRAM.
"""
import pathlib
import random
import sys

sys.dont_write_bytecode = True
sys.path.insert(0, str(pathlib.Path(__file__).resolve().parent.parent / "test"))
import years

EXTRAS = [years.shuffle_offers, years.add_flexible_driver, years.let_a_medic_drive]
MISTAKES = [years.require_two_drivers, years.misspell_position, years.drop_last_nurse]

# The drivers have each wish against each of the medics', on a roster that may be sound or not.
rng = random.Random(1)
for drivers in years.WISHES:
    for medics in years.WISHES:
        changes = rng.sample(EXTRAS, rng.randint(0, 3)) + rng.sample(MISTAKES, rng.randint(0, 1))
        years.list_trades(rng.randint(2, 60), [drivers, medics, medics], *changes)
