#!/usr/bin/env python3
"""Checks how good `plan` is on drawn months, against a brute force that has its own rules."""
import sys

sys.dont_write_bytecode = True
from helpers.command import plan_and_apply, run_in_time, served, trades_in
from helpers.rosters import KINDS, at_random, days_for_nights, draw_roster, has_mix


def listed(squad, roster):
    return trades_in(run_in_time("list", squad, roster, "--all"))


def is_allowed(trades, squad, roster):
    """Nobody works two shifts in a row at first, which is all that the rest rule forbids here."""
    crews = [list(shift["crew"]) for shift in roster["shifts"]]
    for trade in trades:
        for (name, _), (leaver, shift) in zip(trade, trade[1:] + trade[:1]):
            crew = crews[int(shift)]
            if leaver not in crew or name in crew:
                return False
            crew[crew.index(leaver)] = name

    return not any(set(one) & set(other) for one, other in zip(crews, crews[1:])) and all(
        has_mix(squad["volunteers"], crew) for crew in crews
    )


def first_come(squad, roster):
    kept = []
    for trade in listed(squad, roster):
        if is_allowed(kept + [trade], squad, roster):
            kept.append(trade)

    return kept


def best_by_trying_all(squad, roster):
    trades = listed(squad, roster)
    seats = [(offer["volunteer"], offer["shift"]) for offer in roster["offers"]]

    # Each plan is two rows of bits, with the oldest offer and the first trade at the top.
    plans = [(0, 0)]
    for at, trade in enumerate(trades):
        used = sum(1 << len(seats) - seats.index(seat) for seat in trade)
        plans += [(offers | used, has | 1 << len(trades) - at) for offers, has in plans if not offers & used]

    for _, has in sorted(plans, key=lambda rows: (bin(rows[0]).count("1"), rows), reverse=True):
        chosen = [trade for at, trade in enumerate(trades) if has >> len(trades) - at & 1]
        if is_allowed(chosen, squad, roster):
            return chosen


# The search finishes on an ordinary month, and what it finds is the best.
for seed in range(100):
    wishes = [at_random(25), days_for_nights][seed % 2]
    month = draw_roster(seed, 16, wishes, kinds=KINDS[-1:] if seed % 3 == 2 else KINDS)
    trades, is_best = plan_and_apply(*month)
    assert is_best and (seed >= 20 or trades == best_by_trying_all(*month)), seed

# On busier months it serves far more than going down the list, even when it's cut short.
for offers, accepted, months in [(40, 12, 5), (150, 8, 1)]:
    for seed in range(months):
        month = draw_roster(seed, offers, at_random(accepted))
        trades, is_best = plan_and_apply(*month)
        at_least = served(first_come(*month))
        print(f"{offers} offers: {served(trades)} against {at_least}", flush=True)
        assert served(trades) >= at_least * 1.15 and is_best == (offers == 40)
