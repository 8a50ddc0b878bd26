#!/usr/bin/env python3
"""Uploads a fleet's year out of order, and checks each month against what really happened.

The new version has 1.5 times the faults, but missed the hard winter, so it wins unless months are
matched. An argument sets the number of vehicles.
"""
import random
import sys
from collections import Counter
from concurrent.futures import ThreadPoolExecutor
from datetime import date, timedelta

from support.service import ADMIN, add_vehicle, call, running, timed

VEHICLES = int(sys.argv[1]) if len(sys.argv) > 1 else 1000
DATES = [str(date(2021, 1, 1) + timedelta(day)) for day in range(365)]
PATH = "/comparison?baseline=old&candidate=new"


def live(number):
    rng = random.Random(number)
    group = rng.choice(["hatch", "van"]), rng.choice(["mild", "cold"])
    update_week = rng.randrange(13, 60)
    log, odometer, version, truth = [], 0, "old", Counter()

    def record(day, kind, hour=0, **fields):
        at = f"{DATES[day]}T{hour:02}:00:00Z"
        log.append({"seq": len(log) + 1, "at": at, "type": kind, **fields})

    record(0, "install", version=version, km=0)
    for week in range(52):
        if week == update_week:
            version = "new"
            record(7 * week, "install", version=version, km=odometer)
        daily_km = rng.randrange(90)
        for day in range(7 * week, 7 * week + 7):
            month = DATES[day][:7]
            odometer += daily_km
            truth[version, (*group, month), "km"] += daily_km
            rate = (0.003 if month <= "2021-03" else 0.0005) * (1.5 if version == "new" else 1)
            if rng.random() < daily_km * rate:
                truth[version, (*group, month), "episodes"] += 1
                record(day, "fault", hour=12, code=f"P{rng.randrange(50)}")
        record(7 * week + 7, "odometer", km=odometer)

    upload = add_vehicle(f"V{number}", *group)
    rng.shuffle(log)
    for part in range(2):
        upload(log[part::2])
    return truth


with running(), timed("uploads"), ThreadPoolExecutor(16) as pool:
    truth = sum(pool.map(live, range(VEHICLES)), Counter())

with running():
    with timed("whole history"):
        whole = call(ADMIN, "GET", PATH)
    with timed("period"):
        covering = call(ADMIN, "GET", f"{PATH}&first_month=2021-01&last_month=2021-12")
    with timed("matched"):
        matched = call(ADMIN, "GET", f"{PATH}&match=month")

shown = Counter()
for group in matched["groups"]:
    key = group["model"], group["climate"], group["month"]
    for side, version in [("baseline", "old"), ("candidate", "new")]:
        for figure in ["km", "episodes"]:
            shown[version, key, figure] += group[side][figure]


def weighted_episodes(version, other):
    """Mantel and Haenszel's sum, over what really happened."""
    return sum(
        count * truth[other, at, "km"] / (truth[version, at, "km"] + truth[other, at, "km"])
        for (owner, at, figure), count in truth.items()
        if (owner, figure) == (version, "episodes")
    )


true_ratio = weighted_episodes("new", "old") / weighted_episodes("old", "new")
assert +shown == truth
assert covering == whole and whole["verdict"] == "candidate_better", whole
assert matched["verdict"] == "baseline_better", matched
assert abs(matched["ratio"]["estimate"] - true_ratio) < 1e-9, (matched["ratio"], true_ratio)
