"""Ways to alter a squad and a roster from rosters.py. Each takes both, and changes them in place."""
import random

from .rosters import IDS, make_offer, make_shift


def shuffle_offers(squad, roster):
    random.Random(1).shuffle(roster["offers"])


def keep_first_shifts(squad, roster, count):
    """Leaves the start of the year, without the offers that would then accept nothing."""
    ids = set(IDS[:count])
    offers = [
        {**offer, "accepts": [id for id in offer["accepts"] if id in ids]}
        for offer in roster["offers"] if offer["shift"] in ids
    ]
    roster["shifts"] = roster["shifts"][:count]
    roster["offers"] = [offer for offer in offers if offer["accepts"]]


def add_position(squad, roster):
    squad["mixes"]["ambulance"].append("medic")


def misspell_position(squad, roster):
    squad["mixes"]["ambulance"][0] = "Driver"


def require_two_drivers(squad, roster):
    squad["mixes"]["ambulance"][1] = "driver"


def let_a_medic_drive(squad, roster):
    squad["volunteers"]["medic0"].append("driver")


def let_drivers_be_medics(squad, roster):
    for held in squad["volunteers"].values():
        if held == ["driver"]:
            held.append("medic")


def drop_nurses(squad, roster):
    for shift in roster["shifts"]:
        shift["crew"].pop()


def add_flexible_driver(squad, roster):
    """The last shift's driver becomes a medic too, and has the oldest offer, for any shift."""
    last = roster["shifts"][-1]
    seat = {"volunteer": last["crew"][0], "shift": last["id"]}
    squad["volunteers"][seat["volunteer"]].append("medic")
    others = [offer for offer in roster["offers"] if not seat.items() <= offer.items()]
    roster["offers"] = [{**seat, "accepts": IDS}, *others]


def drop_last_nurse(squad, roster):
    roster["shifts"][-1]["crew"].pop()


def add_old_doubles(squad, roster):
    """Each team worked two shifts in a row, a week before the year began."""
    crews = sorted({tuple(shift["crew"]) for shift in roster["shifts"]})
    roster["shifts"][:0] = [
        make_shift(f"old{team}-{n}", n - 14, crew) for team, crew in enumerate(crews) for n in range(2)
    ]


def add_last_week(squad, roster):
    """A crew that has left still offers a shift of last week for any other, and everyone accepts it."""
    crew = ["gone0", "gone1", "gone2"]
    squad["volunteers"].update({name: [squad["mixes"]["ambulance"][0], "medic"] for name in crew})
    roster["shifts"].insert(0, make_shift("old", -10, crew))
    for offer in roster["offers"]:
        offer["accepts"] = [*offer["accepts"], "old"]

    roster["offers"] += [make_offer(name, "old", IDS) for name in crew]


def drop_medic(squad, roster, day):
    """The last of that day's crew drops out of an event, and takes back their offer."""
    name = roster["shifts"][day]["crew"].pop()
    roster["offers"] = [offer for offer in roster["offers"] if offer["volunteer"] != name]
