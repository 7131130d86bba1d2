#!/usr/bin/env python3
"""Does as test/time_plan_drawn.py, on more years. It takes about five minutes.

Run it in an empty folder, with the built program's path in PROGRAM.
"""
import pathlib
import sys

sys.dont_write_bytecode = True
sys.path.insert(0, str(pathlib.Path(__file__).resolve().parent.parent / "test"))
from helpers.command import run_in_time
from helpers.rosters import draw_year

for seed in range(16, 100):
    print("year", seed, flush=True)
    run_in_time("plan", *draw_year(seed))
