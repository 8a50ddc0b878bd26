#!/usr/bin/env python3
"""Uploads a simulated fleet out of order, and checks the reports against what really happened.

The new version has 1.5 times the faults, but mostly went to mild climates, so its crude rate is
the lower one. An argument sets the number of vehicles.
"""
import random
import sys
from collections import Counter
from concurrent.futures import ThreadPoolExecutor

from support.service import ADMIN, add_vehicle, call, event, running, timed

VEHICLES = int(sys.argv[1]) if len(sys.argv) > 1 else 1000
FAULTS_PER_KM = {"mild": 0.0003, "cold": 0.002}


def live(number):
    rng = random.Random(number)
    climate = rng.choice(["mild", "cold"])
    update_day = rng.randrange(3, 12) if climate == "mild" else rng.randrange(48, 57)
    log, odometer, version = [event(1, 0, "install", version="old", km=0)], 0, "old"
    truth = Counter()
    for day in range(60):
        if day == update_day:
            version = "new"
            log.append(event(len(log) + 1, day * 1440, "install", version=version, km=odometer))
        km = rng.randrange(150)
        odometer += km
        truth[version, "km"] += km
        if rng.random() < km * FAULTS_PER_KM[climate] * (1.5 if version == "new" else 1):
            truth[version, "episodes"] += 1
            code = f"P{rng.randrange(50)}"
            for repeat in range(rng.randrange(1, 4)):
                log.append(event(len(log) + 1, day * 1440 + 60 + repeat, "fault", code=code))
        log.append(event(len(log) + 1, day * 1440 + 600, "odometer", km=odometer))

    upload = add_vehicle(f"V{number}", rng.choice(["hatch", "van"]), climate)
    rng.shuffle(log)
    for part in range(3):
        receipt = upload(log[part::3])
    assert receipt["missing"] == []
    return truth


with running(), timed("uploads"), ThreadPoolExecutor(16) as pool:
    truth = sum(pool.map(live, range(VEHICLES)), Counter())

with running():
    with timed("comparison"):
        comparison = call(ADMIN, "GET", "/comparison?baseline=old&candidate=new")
    with timed("fleet"):
        distance = call(ADMIN, "GET", "/fleet")["distance"]
    with timed("faults"):
        faults = call(ADMIN, "GET", "/faults")["faults"]

for side, version in [("baseline", "old"), ("candidate", "new")]:
    listed = sum(row["episodes"] for row in faults if row["version"] == version)
    assert comparison[side]["episodes"] == listed == truth[version, "episodes"]
    assert {row["version_episodes"] for row in faults if row["version"] == version} == {listed}
    assert comparison[side]["km"] == distance["assigned_km"][version] == truth[version, "km"]

assert distance["total_km"] == truth["old", "km"] + truth["new", "km"]
assert truth["new", "episodes"] / truth["new", "km"] < truth["old", "episodes"] / truth["old", "km"]
assert comparison["verdict"] == "baseline_better", comparison
assert comparison["ratio"]["low"] < 1.5 < comparison["ratio"]["high"], comparison
