#!/usr/bin/env python3
"""Gives one vehicle's totals as many months as its log can: every event is an episode whose code
has no other in that month. Its first event comes last, which makes the server replay all of them."""
from support.service import ADMIN, add_vehicle, call, event, running, timed

QUOTA, CODES, BATCH = 200_000, 9990, 1000
VERSION = "a" * 64


def minute(seq):
    return 65 * seq - 10_350_000  # from January 2001 to September 2025


log = [event(seq, minute(seq), "fault", code=f"{seq % CODES:064}") for seq in range(2, QUOTA)]
log.append(event(QUOTA, minute(QUOTA), "odometer", km=10_000_000))

with running():
    upload = add_vehicle("V1")
    with timed("uploads"):
        for start in range(0, len(log), BATCH):
            upload(log[start:start + BATCH])
    with timed("late install"):
        assert upload([event(1, minute(1), "install", version=VERSION, km=0)])["missing"] == []
    with timed("matched"):
        reply = call(ADMIN, "GET", f"/comparison?baseline={VERSION}&candidate=b&match=month")

months = [group["baseline"] for group in reply["groups"]]
assert len(months) == 297
assert sum(round(10 * month["km"]) for month in months) == 100_000_000
assert sum(month["episodes"] for month in months) == QUOTA - 2
