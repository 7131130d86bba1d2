"""Builds squads and rosters, as the documents that the command reads. changes.py alters them."""
import datetime
import itertools
import random

START = datetime.datetime(2027, 1, 1, 7, tzinfo=datetime.timezone.utc)
SHIFTS = 730
IDS = [f"s{n}" for n in range(SHIFTS)]
ROLES = {"driver": "driver", "medic": "medic", "nurse": "medic"}  # what each of a team holds
NEEDS = list(ROLES.values())


def time_at(half_days):
    return (START + datetime.timedelta(hours=12 * half_days)).isoformat()


def make_squad(volunteers, needs=NEEDS, mix="ambulance"):
    return {"min_rest": "11h", "volunteers": volunteers, "mixes": {mix: list(needs)}}


def make_shift(id, half_days, crew, mix="ambulance"):
    """It lasts twelve hours, and starts so many half days after START."""
    return {"id": id, "start": time_at(half_days), "end": time_at(half_days + 1), "mix": mix, "crew": list(crew)}


def make_offer(volunteer, shift, accepts):
    return {"volunteer": volunteer, "shift": shift, "accepts": accepts}


# Years, in which teams take turns.

# The shifts that someone would take for this one.
WISHES = {
    "nothing": lambda shift: [],
    "any": lambda shift: IDS,
    "ten": lambda shift: random.Random(shift).sample(IDS, 10),
    "days": lambda shift: IDS[0::2],
    "nights": lambda shift: IDS[1::2],
    "earlier": lambda shift: IDS[:shift],
    "later": lambda shift: IDS[shift + 1:],
}


def year_on_offer(teams, accepts):
    """Every seat is on offer, for the shifts that `accepts(role, shift)` gives."""
    squad = make_squad({f"{role}{team}": [held] for team in range(teams) for role, held in ROLES.items()})
    return squad, {
        "shifts": [make_shift(IDS[n], n, [f"{role}{n % teams}" for role in ROLES]) for n in range(SHIFTS)],
        "offers": [
            make_offer(f"{role}{n % teams}", IDS[n], accepts(role, n)) for n in range(SHIFTS) for role in ROLES
        ],
    }


def make_year(teams, wishes):
    """`wishes` names one of WISHES for each of ROLES. Offers that would accept nothing are left out."""
    wish_of = dict(zip(ROLES, wishes))
    squad, roster = year_on_offer(teams, lambda role, shift: WISHES[wish_of[role]](shift))
    roster["offers"] = [offer for offer in roster["offers"] if offer["accepts"]]
    return squad, roster


def draw_year(seed):
    """Days and nights each have their own qualifications and wishes, and a few people differ."""
    rng = random.Random(seed)
    wishes = {**WISHES, "weekends": lambda shift: [id for n, id in enumerate(IDS) if n % 14 >= 10]}
    teams = rng.choice([6, 12, 40, 60])
    squad, roster = make_year(teams, ["any"] * 3)
    wanted = {}
    for parity in range(2):
        drivers, medics = rng.sample(sorted(wishes), 2)
        for role, held in ROLES.items():
            holds = rng.choice([[held], [held], ["driver", "medic"]])
            for team in range(parity, teams, 2):
                squad["volunteers"][f"{role}{team}"] = holds
                wanted[f"{role}{team}"] = wishes[drivers if role == "driver" else medics]

    for name in rng.sample(sorted(wanted), rng.choice([0, 1, 5])):
        squad["volunteers"][name] = rng.choice([[], ["driver"], ["driver", "medic"]])

    for offer in roster["offers"]:
        offer["accepts"] = wanted[offer["volunteer"]](int(offer["shift"][1:]))

    for offer in rng.sample(roster["offers"], rng.choice([0, 1, 10])):
        offer["accepts"] = IDS

    if rng.random() < 0.5:
        rng.shuffle(roster["offers"])

    return squad, roster


# Rosters of any length whose crews are drawn, with some of their seats on offer.

KINDS = [["driver"], ["medic"], ["medic"], ["driver", "medic"]]


def has_mix(held, crew):
    return any(all(need in held[name] for name, need in zip(lineup, NEEDS)) for lineup in itertools.permutations(crew))


def draw_roster(seed, offers, wishes, shifts=60, people=40, kinds=KINDS):
    """`wishes(rng, others, shift)` chooses the shifts that an offer accepts. A shift's id is its number."""
    rng = random.Random(seed)
    held = {f"v{n}": kinds[n % len(kinds)] for n in range(people)}
    crews = []
    while len(crews) < shifts:
        crew = rng.sample([name for name in held if not crews or name not in crews[-1]], 3)
        if has_mix(held, crew):
            crews.append(crew)

    seats = rng.sample([(name, n) for n, crew in enumerate(crews) for name in crew], offers)
    return make_squad(held), {
        "shifts": [make_shift(str(n), n, crew) for n, crew in enumerate(crews)],
        "offers": [
            make_offer(name, str(n), [str(k) for k in wishes(rng, [k for k in range(shifts) if k != n], n)])
            for name, n in seats
        ],
    }


def at_random(count):
    return lambda rng, others, shift: rng.sample(others, count)


def every_shift(rng, others, shift):
    return others


def days_for_nights(rng, others, shift):
    return rng.sample([other for other in others if (other - shift) % 2], 25)


def ten_nearest(rng, others, shift):
    return sorted(others, key=lambda other: abs(other - shift))[:10]


def round_four_blocks(rng, others, shift):
    """These make millions of circles of four, and no smaller ones."""
    return [other for other in others if other // 40 == shift // 40 and (other // 10 - shift // 10) % 4 == 1]


# Events, which have a few days and large crews.

def make_event(days, drivers, medics):
    """Each day has a crew of its own, and everyone would take any other day."""
    needs = ["driver"] * drivers + ["medic"] * medics
    ids = [f"day{day}" for day in range(days)]
    crews = [[f"{id}-{n}" for n in range(len(needs))] for id in ids]
    squad = make_squad({name: [held] for crew in crews for name, held in zip(crew, needs)}, needs, "event")
    return squad, {
        "shifts": [make_shift(id, 2 * day, crews[day], "event") for day, id in enumerate(ids)],
        "offers": [make_offer(name, id, ids) for id, crew in zip(ids, crews) for name in crew],
    }
