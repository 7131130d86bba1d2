#!/usr/bin/env python3
"""Checks that `plan` answers in seconds for drawn years.

This takes nearly a minute, so any more seeds belong in slow/time_plan_drawn.py.
"""
import sys

sys.dont_write_bytecode = True
from helpers.command import run_in_time
from helpers.rosters import draw_year

for seed in range(16):
    print("year", seed, flush=True)
    run_in_time("plan", *draw_year(seed))
