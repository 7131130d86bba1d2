#!/usr/bin/env python3
"""Runs each command on a year's roster for 120 volunteers, with every seat on offer."""
import datetime
import json
import os
import random
import shlex
import subprocess
import time

SHIFTS = 730
TEAMS = 40
START = datetime.datetime(2027, 1, 1, 7, tzinfo=datetime.timezone.utc)


def crew(shift):
    return [f"{role}{shift % TEAMS}" for role in ("driver", "medic", "nurse")]


def write_files(accepts):
    """`accepts(name, shift)` gives the shifts that a volunteer would take for that one."""
    def start(shift):
        return (START + datetime.timedelta(hours=12 * shift)).isoformat()

    squad = {
        "min_rest": "11h",
        "volunteers": {
            name: ["driver" if name.startswith("driver") else "medic"]
            for team in range(TEAMS) for name in crew(team)
        },
        "mixes": {"ambulance": ["driver", "medic", "medic"]},
    }
    roster = {
        "shifts": [
            {"id": f"s{n}", "start": start(n), "end": start(n + 1), "mix": "ambulance", "crew": crew(n)}
            for n in range(SHIFTS)
        ],
        "offers": [
            {"volunteer": name, "shift": f"s{n}", "accepts": [f"s{k}" for k in accepts(name, n)]}
            for n in range(SHIFTS) for name in crew(n)
        ],
    }
    for name, document in [("squad.json", squad), ("roster.json", roster)]:
        with open(name, "w") as file:
            json.dump(document, file)


def run(command, *arguments):
    began = time.monotonic()
    words = [os.environ["PROGRAM"], command, "squad.json", "roster.json", *arguments]
    lines = subprocess.check_output(words, text=True).splitlines()
    print(command, *arguments, f"- {len(lines)} lines in {time.monotonic() - began:.2f} s", flush=True)
    return lines


def list_trades(*options):
    return [shlex.split(line) for line in run("list", *options) if not line.startswith((" ", "There"))]


# Each offer accepts ten shifts.
rng = random.Random(1)
write_files(lambda name, shift: rng.sample(range(SHIFTS), 10))
trades = list_trades("--all")
assert list_trades() == trades[:20]
assert trades == sorted(trades, key=len) and len(trades[-1]) == 8
run("apply", *trades[-1])
run("check")

# Each offer accepts every shift, so the search has to stop early.
write_files(lambda name, shift: range(SHIFTS))
trades = list_trades()
assert len(trades) == 20
run("apply", *trades[0])

# Day drivers want nights, and night medics want days. There are many circles, and none has its mix.
write_files(lambda name, shift: [
    other for other in range(SHIFTS)
    if name.startswith("driver") == (shift % 2 == 0) and (other - shift) % 2 and abs(other - shift) < 60
])
assert run("list") == ["No trade of up to 4 people is possible."]

# The only circle has all 80 medics and nurses in it, so the search has to go that deep.
ring = [(crew(n)[1 if n < TEAMS else 2], n) for n in range(2 * TEAMS)]
wanted = {seat: [taken] for seat, (_, taken) in zip(ring, ring[1:] + ring[:1])}
write_files(lambda name, shift: wanted.get((name, shift), []))
assert list_trades("--max-people", "200") == [[word for name, n in ring for word in (name, f"s{n}")]]
