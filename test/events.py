#!/usr/bin/env python3
"""Checks that `list` and `plan` answer in seconds for an event whose large crews lack their mix."""
import datetime
import math
import random
import sys

sys.dont_write_bytecode = True
from years import LIMIT, START, run


def make_event(days, drivers, medics):
    """Each day has a crew of its own, and everyone would take any other day."""
    def time(day, hours):
        return (START + datetime.timedelta(days=day, hours=hours)).isoformat()

    needs = ["driver"] * drivers + ["medic"] * medics
    ids = [f"day{day}" for day in range(days)]
    crews = [[f"{id}-{n}" for n in range(len(needs))] for id in ids]
    return {
        "min_rest": "11h",
        "volunteers": {name: [held] for crew in crews for name, held in zip(crew, needs)},
        "mixes": {"event": needs},
    }, {
        "shifts": [
            {"id": id, "start": time(day, 0), "end": time(day, 12), "mix": "event", "crew": crews[day]}
            for day, id in enumerate(ids)
        ],
        "offers": [{"volunteer": name, "shift": id, "accepts": ids} for id, crew in zip(ids, crews) for name in crew],
    }


def drop_medic(roster, day):
    name = roster["shifts"][day]["crew"].pop()
    roster["offers"] = [offer for offer in roster["offers"] if offer["volunteer"] != name]


def answer(command, squad, roster, limit):
    lines, seconds = run(command, squad, roster, limit)
    print(f"{command}, {len(roster['offers'])} offers: {seconds:.1f} s of {limit}", flush=True)
    return lines


squad, roster = make_event(2, 13, 27)
drop_medic(roster, 1)
assert answer("list", squad, roster, math.ceil(LIMIT / 7)) == ["No trade of up to 4 people is possible."]
assert answer("plan", squad, roster, math.ceil(LIMIT / 7))[-1] == "# Offers served: 0 of 79"

squad, roster = make_event(6, 10, 20)
drop_medic(roster, 0)
assert answer("list", squad, roster, math.ceil(LIMIT / 3))[:-1:3] == [
    f"day1-0 day1 day{day}-{n} day{day}" for day in (2, 3) for n in range(10)
]

# Only three drivers leaving at once could mend this crew, so every pair has to be ruled out.
squad, roster = make_event(2, 33, 67)
for name in roster["shifts"][1]["crew"][-3:]:
    squad["volunteers"][name] = ["driver"]

assert answer("list", squad, roster, LIMIT) == ["No trade of up to 4 people is possible."]

# It doesn't matter how a crew falls short, or whether the others have people to spare.
rng = random.Random(1)
for instead in [None, [], ["driver"]] * 4:
    days = rng.choice([2, 2, 3, 5])
    squad, roster = make_event(days, rng.randint(5, 20), rng.randint(15, 35))
    short_day = rng.randrange(days)
    for n in range(rng.randint(1, 3)):
        if instead is None:
            drop_medic(roster, short_day)
        else:
            squad["volunteers"][roster["shifts"][short_day]["crew"][-1 - n]] = instead

    for name in rng.sample(sorted(squad["volunteers"]), rng.choice([0, 2, 6])):
        squad["volunteers"][name] = ["driver", "medic"]

    if rng.random() < 0.5:
        rng.shuffle(roster["offers"])

    answer("list", squad, roster, math.ceil(LIMIT / 3))
    answer("plan", squad, roster, LIMIT)
