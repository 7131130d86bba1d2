#!/usr/bin/env python3
"""Holds `plan` to test/drawn_years.py's time limit on more rosters. It takes about five minutes.

Run it in an empty folder, with the built program's path in PROGRAM.
"""
import pathlib
import sys

sys.dont_write_bytecode = True
sys.path.insert(0, str(pathlib.Path(__file__).resolve().parent.parent / "test"))
import years

for seed in range(16, 100):
    years.plan_drawn_year(seed)
