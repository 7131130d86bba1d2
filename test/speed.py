#!/usr/bin/env python3
"""Checks that `list` answers in seconds for a year's roster, with every seat on offer."""
import datetime
import json
import math
import os
import random
import resource
import subprocess

SHIFTS = 730
START = datetime.datetime(2027, 1, 1, 7, tzinfo=datetime.timezone.utc)
ROLES = {"driver": "driver", "medic": "medic", "nurse": "medic"}
IDS = [f"s{n}" for n in range(SHIFTS)]

# The shifts that someone would take for this one.
WISHES = {
    "nothing": lambda shift: [],
    "any": lambda shift: IDS,
    "ten": lambda shift: random.Random(shift).sample(IDS, 10),
    "days": lambda shift: IDS[0::2],
    "nights": lambda shift: IDS[1::2],
    "earlier": lambda shift: IDS[:shift],
    "later": lambda shift: IDS[shift + 1:],
}


def make_year(teams, wishes):
    """The teams take turns. `wishes` names a wish for each of ROLES."""
    def start(shift):
        return (START + datetime.timedelta(hours=12 * shift)).isoformat()

    squad = {
        "min_rest": "11h",
        "volunteers": {f"{role}{team}": [held] for team in range(teams) for role, held in ROLES.items()},
        "mixes": {"ambulance": list(ROLES.values())},
    }
    roster = {"shifts": [], "offers": []}
    for n in range(SHIFTS):
        crew = [f"{role}{n % teams}" for role in ROLES]
        roster["shifts"].append(
            {"id": IDS[n], "start": start(n), "end": start(n + 1), "mix": "ambulance", "crew": crew}
        )
        for name, wish in zip(crew, wishes):
            accepts = WISHES[wish](n)
            if accepts:
                roster["offers"].append({"volunteer": name, "shift": IDS[n], "accepts": accepts})

    return squad, roster


def add_position(squad, roster):
    squad["mixes"]["ambulance"].append("medic")


def misspell_position(squad, roster):
    squad["mixes"]["ambulance"][0] = "Driver"


def require_two_drivers(squad, roster):
    squad["mixes"]["ambulance"][1] = "driver"


def let_a_medic_drive(squad, roster):
    squad["volunteers"]["medic0"].append("driver")


def drop_nurses(squad, roster):
    for shift in roster["shifts"]:
        shift["crew"].pop()


def add_flexible_driver(squad, roster):
    """The last shift's driver becomes a medic too, and has the oldest offer, for any shift."""
    last = roster["shifts"][-1]
    seat = {"volunteer": last["crew"][0], "shift": last["id"]}
    squad["volunteers"][seat["volunteer"]].append("medic")
    others = [offer for offer in roster["offers"] if not seat.items() <= offer.items()]
    roster["offers"] = [{**seat, "accepts": IDS}, *others]


def drop_last_nurse(squad, roster):
    roster["shifts"][-1]["crew"].pop()


def run(command, squad, roster, limit):
    """Returns the lines that were printed and the CPU seconds, which a busy machine hardly changes."""
    def set_limit():
        resource.setrlimit(resource.RLIMIT_CPU, (limit, limit))

    for name, document in [("squad.json", squad), ("roster.json", roster)]:
        with open(name, "w") as file:
            file.write(json.dumps(document))

    before = resource.getrusage(resource.RUSAGE_CHILDREN)
    words = [os.environ["PROGRAM"], command, "squad.json", "roster.json"]
    done = subprocess.run(words, capture_output=True, text=True, preexec_fn=set_limit)
    after = resource.getrusage(resource.RUSAGE_CHILDREN)
    seconds = after.ru_utime + after.ru_stime - before.ru_utime - before.ru_stime
    assert done.returncode == 0, f"exit code {done.returncode} after {seconds:.1f} s of {limit}: {done.stderr}"
    return done.stdout.splitlines(), seconds


# The limit follows the machine's speed. It's about ten seconds.
LIMIT = math.ceil(50 * run("check", *make_year(40, ["any"] * 3), limit=60)[1])


def shuffle_offers(squad, roster):
    random.Random(1).shuffle(roster["offers"])


def list_trades(teams, wishes, *changes):
    print(teams, "teams want", *wishes, *[change.__name__ for change in changes], end=": ", flush=True)
    squad, roster = make_year(teams, wishes)
    for change in changes:
        change(squad, roster)

    lines, seconds = run("list", squad, roster, LIMIT)
    print(f"{seconds:.1f} s of {LIMIT}")
    return [line for line in lines if not line.startswith((" ", "There", "No trade"))]


# Each of these twelve volunteers works over 180 shifts.
assert len(list_trades(4, ["any"] * 3)) == 20

# These have millions of circles, and each goes through a shift that can't have its mix.
assert list_trades(40, ["any"] * 3, add_position) == []
assert list_trades(40, ["later"] * 3, add_flexible_driver, drop_last_nurse) == []
assert list_trades(40, ["nothing", "later", "later"], add_flexible_driver) == []

# In these, two changes to a crew could keep its mix, but no circle of four makes such changes.
assert list_trades(40, ["later", "earlier", "earlier"], shuffle_offers) == []
list_trades(40, ["later", "earlier", "earlier"], shuffle_offers, let_a_medic_drive)
assert list_trades(40, ["any"] * 3, require_two_drivers) == []

# Neither the size of the squad nor what it wishes for may make the listing slow.
rng = random.Random(1)
for wish in WISHES:
    for teams in [rng.randint(2, 5), rng.randint(6, 60)]:
        trades = list_trades(teams, [wish] * 3)
        assert not (trades and wish in ["nothing", "earlier", "later"])

# Nor may shifts that no trade could staff, whatever the reason and whoever wants them.
for spoil in [add_position, misspell_position, drop_nurses] * 2:
    wishes = rng.choices(["any", "days", "nights", "earlier", "later"], k=3)
    changes = rng.sample([shuffle_offers, add_flexible_driver], rng.randint(0, 2))
    assert list_trades(rng.randint(2, 60), wishes, *changes, spoil) == []
