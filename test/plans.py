#!/usr/bin/env python3
"""Checks how good `plan` is, and how quick, on drawn months and years. Each plan is applied too."""
import datetime
import itertools
import math
import random
import sys

sys.dont_write_bytecode = True
from years import LIMIT, START, run

TEN_SECONDS = math.ceil(LIMIT * 2 / 3)
CUT_SHORT = "# The search was cut short, so a better plan may exist."
NEEDS = ["driver", "medic", "medic"]
KINDS = [["driver"], ["medic"], ["medic"], ["driver", "medic"]]


def has_mix(held, crew):
    return any(all(need in held[name] for name, need in zip(lineup, NEEDS)) for lineup in itertools.permutations(crew))


def draw(seed, offers, wishes, shifts=60, people=40, kinds=KINDS):
    """`wishes(rng, others, shift)` chooses the shifts that an offer accepts. A shift's id is its number."""
    def start(shift):
        return (START + datetime.timedelta(hours=12 * shift)).isoformat()

    rng = random.Random(seed)
    held = {f"v{n}": kinds[n % len(kinds)] for n in range(people)}
    crews = []
    while len(crews) < shifts:
        crew = rng.sample([name for name in held if not crews or name not in crews[-1]], 3)
        if has_mix(held, crew):
            crews.append(crew)

    seats = rng.sample([(name, n) for n, crew in enumerate(crews) for name in crew], offers)
    return {"min_rest": "11h", "volunteers": held, "mixes": {"ambulance": NEEDS}}, {
        "shifts": [
            {"id": str(n), "start": start(n), "end": start(n + 1), "mix": "ambulance", "crew": crew}
            for n, crew in enumerate(crews)
        ],
        "offers": [
            {
                "volunteer": name,
                "shift": str(n),
                "accepts": [str(k) for k in wishes(rng, [k for k in range(shifts) if k != n], n)],
            }
            for name, n in seats
        ],
    }


def at_random(count):
    return lambda rng, others, shift: rng.sample(others, count)


def every_shift(rng, others, shift):
    return others


def days_for_nights(rng, others, shift):
    return rng.sample([other for other in others if (other - shift) % 2], 25)


def ten_nearest(rng, others, shift):
    return sorted(others, key=lambda other: abs(other - shift))[:10]


def round_four_blocks(rng, others, shift):
    """These make millions of circles of four, and no smaller ones."""
    return [other for other in others if other // 40 == shift // 40 and (other // 10 - shift // 10) % 4 == 1]


def trades_in(lines):
    heads = [line.split() for line in lines if line.startswith("v")]
    return [list(zip(words[0::2], map(int, words[1::2]))) for words in heads]


def listed(squad, roster):
    return trades_in(run("list", squad, roster, LIMIT, ["--all"])[0])


def served(trades):
    return sum(map(len, trades))


def plan(squad, roster):
    """Returns the plan's trades, whether it's said to be the best, and the time that it took."""
    lines, seconds = run("plan", squad, roster, TEN_SECONDS)
    with open("plan.txt", "w") as file:
        file.write("\n".join(lines))

    trades = trades_in(lines)
    is_best = lines[-1] != CUT_SHORT
    assert lines[-1 if is_best else -2] == f"# Offers served: {served(trades)} of {len(roster['offers'])}"
    applied, _ = run("apply-plan", squad, roster, TEN_SECONDS, ["plan.txt"])
    assert applied[1:] == [line for line in lines if line.startswith(" ")]
    return trades, is_best, seconds


def is_allowed(trades, squad, roster):
    """Nobody works two shifts in a row at first, which is all that the rest rule forbids here."""
    crews = [list(shift["crew"]) for shift in roster["shifts"]]
    for trade in trades:
        for (name, _), (leaver, shift) in zip(trade, trade[1:] + trade[:1]):
            if leaver not in crews[shift] or name in crews[shift]:
                return False
            crews[shift][crews[shift].index(leaver)] = name

    return not any(set(one) & set(other) for one, other in zip(crews, crews[1:])) and all(
        has_mix(squad["volunteers"], crew) for crew in crews
    )


def first_come(squad, roster):
    kept = []
    for trade in listed(squad, roster):
        if is_allowed(kept + [trade], squad, roster):
            kept.append(trade)

    return kept


def best_by_trying_all(squad, roster):
    trades = listed(squad, roster)
    seats = [(offer["volunteer"], int(offer["shift"])) for offer in roster["offers"]]

    # Each plan is two rows of bits, with the oldest offer and the first trade at the top.
    plans = [(0, 0)]
    for at, trade in enumerate(trades):
        used = sum(1 << len(seats) - seats.index(seat) for seat in trade)
        plans += [(offers | used, has | 1 << len(trades) - at) for offers, has in plans if not offers & used]

    for _, has in sorted(plans, key=lambda rows: (bin(rows[0]).count("1"), rows), reverse=True):
        chosen = [trade for at, trade in enumerate(trades) if has >> len(trades) - at & 1]
        if is_allowed(chosen, squad, roster):
            return chosen


# The search finishes on an ordinary month, and what it finds is the best.
for seed in range(100):
    month = draw(seed, 16, [at_random(25), days_for_nights][seed % 2], kinds=KINDS[-1:] if seed % 3 == 2 else KINDS)
    trades, is_best, _ = plan(*month)
    assert is_best and (seed >= 20 or trades == best_by_trying_all(*month)), seed

# On busier months it serves far more than going down the list, even when it's cut short.
for offers, accepted, months in [(40, 12, 5), (150, 8, 1)]:
    for seed in range(months):
        month = draw(seed, offers, at_random(accepted))
        trades, is_best, seconds = plan(*month)
        at_least = served(first_come(*month))
        print(f"{offers} offers: {served(trades)} against {at_least}, in {seconds:.1f} s", flush=True)
        assert served(trades) >= at_least * 1.15 and is_best == (offers == 40)

# It answers in time for the busiest month and year, with a small squad or a large one.
for offers, shifts, wishes, people in [
    (60, 60, every_shift, 12),
    (60, 60, every_shift, 180),
    (2190, 730, at_random(10), 120),
    (2190, 730, ten_nearest, 12),
    (2190, 730, round_four_blocks, 120),
]:
    trades, _, seconds = plan(*draw(1, offers, wishes, shifts, people))
    print(f"{offers} offers by {people} people: {served(trades)} in {seconds:.1f} s of {TEN_SECONDS}", flush=True)
    assert served(trades) >= offers * 0.75
