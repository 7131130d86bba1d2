#!/usr/bin/env python3
"""Checks that `plan` answers in seconds, whoever holds and wants what. slow/plans.py draws more."""
import sys

sys.dont_write_bytecode = True
from years import plan_drawn_year

for seed in range(16):
    plan_drawn_year(seed)
