"""Makes a year's roster with every seat on offer, and lists its trades within a time limit."""
import datetime
import json
import math
import os
import random
import resource
import subprocess

SHIFTS = 730
START = datetime.datetime(2027, 1, 1, 7, tzinfo=datetime.timezone.utc)
ROLES = {"driver": "driver", "medic": "medic", "nurse": "medic"}
IDS = [f"s{n}" for n in range(SHIFTS)]

# The shifts that someone would take for this one.
WISHES = {
    "nothing": lambda shift: [],
    "any": lambda shift: IDS,
    "ten": lambda shift: random.Random(shift).sample(IDS, 10),
    "days": lambda shift: IDS[0::2],
    "nights": lambda shift: IDS[1::2],
    "earlier": lambda shift: IDS[:shift],
    "later": lambda shift: IDS[shift + 1:],
}


def make_year(teams, wishes):
    """The teams take turns. `wishes` names a wish for each of ROLES."""
    def start(shift):
        return (START + datetime.timedelta(hours=12 * shift)).isoformat()

    squad = {
        "min_rest": "11h",
        "volunteers": {f"{role}{team}": [held] for team in range(teams) for role, held in ROLES.items()},
        "mixes": {"ambulance": list(ROLES.values())},
    }
    roster = {"shifts": [], "offers": []}
    for n in range(SHIFTS):
        crew = [f"{role}{n % teams}" for role in ROLES]
        roster["shifts"].append(
            {"id": IDS[n], "start": start(n), "end": start(n + 1), "mix": "ambulance", "crew": crew}
        )
        for name, wish in zip(crew, wishes):
            accepts = WISHES[wish](n)
            if accepts:
                roster["offers"].append({"volunteer": name, "shift": IDS[n], "accepts": accepts})

    return squad, roster


def first_shifts(roster, count):
    """The start of the year, without the offers that would then accept nothing."""
    ids = set(IDS[:count])
    offers = [
        {**offer, "accepts": [id for id in offer["accepts"] if id in ids]}
        for offer in roster["offers"] if offer["shift"] in ids
    ]
    return {"shifts": roster["shifts"][:count], "offers": [offer for offer in offers if offer["accepts"]]}


def add_position(squad, roster):
    squad["mixes"]["ambulance"].append("medic")


def misspell_position(squad, roster):
    squad["mixes"]["ambulance"][0] = "Driver"


def require_two_drivers(squad, roster):
    squad["mixes"]["ambulance"][1] = "driver"


def let_a_medic_drive(squad, roster):
    squad["volunteers"]["medic0"].append("driver")


def let_drivers_be_medics(squad, roster):
    for held in squad["volunteers"].values():
        if held == ["driver"]:
            held.append("medic")


def drop_nurses(squad, roster):
    for shift in roster["shifts"]:
        shift["crew"].pop()


def add_flexible_driver(squad, roster):
    """The last shift's driver becomes a medic too, and has the oldest offer, for any shift."""
    last = roster["shifts"][-1]
    seat = {"volunteer": last["crew"][0], "shift": last["id"]}
    squad["volunteers"][seat["volunteer"]].append("medic")
    others = [offer for offer in roster["offers"] if not seat.items() <= offer.items()]
    roster["offers"] = [{**seat, "accepts": IDS}, *others]


def drop_last_nurse(squad, roster):
    roster["shifts"][-1]["crew"].pop()


def add_old_doubles(squad, roster):
    """Each team worked two shifts in a row, some days before the year began."""
    def start(half_days):
        return (START + datetime.timedelta(days=-7, hours=12 * half_days)).isoformat()

    crews = sorted({tuple(shift["crew"]) for shift in roster["shifts"]})
    roster["shifts"][:0] = [
        {"id": f"old{team}-{n}", "start": start(n), "end": start(n + 1), "mix": "ambulance", "crew": list(crew)}
        for team, crew in enumerate(crews) for n in range(2)
    ]


def draw_year(seed):
    """Days and nights each have their own qualifications and wishes, and a few people differ."""
    rng = random.Random(seed)
    wishes = {**WISHES, "weekends": lambda shift: [id for n, id in enumerate(IDS) if n % 14 >= 10]}
    teams = rng.choice([6, 12, 40, 60])
    squad, roster = make_year(teams, ["any"] * 3)
    wanted = {}
    for parity in range(2):
        drivers, medics = rng.sample(sorted(wishes), 2)
        for role, held in ROLES.items():
            holds = rng.choice([[held], [held], ["driver", "medic"]])
            for team in range(parity, teams, 2):
                squad["volunteers"][f"{role}{team}"] = holds
                wanted[f"{role}{team}"] = wishes[drivers if role == "driver" else medics]

    for name in rng.sample(sorted(wanted), rng.choice([0, 1, 5])):
        squad["volunteers"][name] = rng.choice([[], ["driver"], ["driver", "medic"]])

    for offer in roster["offers"]:
        offer["accepts"] = wanted[offer["volunteer"]](int(offer["shift"][1:]))

    for offer in rng.sample(roster["offers"], rng.choice([0, 1, 10])):
        offer["accepts"] = IDS

    if rng.random() < 0.5:
        rng.shuffle(roster["offers"])

    return squad, roster


def run(command, squad, roster, limit, arguments=()):
    """Returns the lines that were printed and the CPU seconds, which a busy machine hardly changes."""
    def set_limit():
        resource.setrlimit(resource.RLIMIT_CPU, (limit, limit))

    for name, document in [("squad.json", squad), ("roster.json", roster)]:
        with open(name, "w") as file:
            file.write(json.dumps(document))

    before = resource.getrusage(resource.RUSAGE_CHILDREN)
    words = [os.environ["PROGRAM"], command, "squad.json", "roster.json", *arguments]
    done = subprocess.run(words, capture_output=True, text=True, preexec_fn=set_limit)
    after = resource.getrusage(resource.RUSAGE_CHILDREN)
    seconds = after.ru_utime + after.ru_stime - before.ru_utime - before.ru_stime
    assert done.returncode == 0, f"exit code {done.returncode} after {seconds:.1f} s of {limit}: {done.stderr}"
    return done.stdout.splitlines(), seconds


# The limit follows the machine's speed. It's about 15 seconds.
LIMIT = math.ceil(80 * run("check", *make_year(40, ["any"] * 3), limit=60)[1])


def shuffle_offers(squad, roster):
    random.Random(1).shuffle(roster["offers"])


def list_trades(teams, wishes, *changes, options=()):
    print(teams, "teams want", *wishes, *[change.__name__ for change in changes], end=": ", flush=True)
    squad, roster = make_year(teams, wishes)
    for change in changes:
        change(squad, roster)

    lines, seconds = run("list", squad, roster, LIMIT, options)
    print(f"{seconds:.1f} s of {LIMIT}")
    return [line for line in lines if not line.startswith((" ", "There", "No trade"))]


def plan_drawn_year(seed):
    _, seconds = run("plan", *draw_year(seed), LIMIT)
    print(f"year {seed}: {seconds:.1f} s of {LIMIT}", flush=True)
