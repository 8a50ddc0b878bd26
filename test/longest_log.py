#!/usr/bin/env python3
"""Fills one vehicle's quotas, with the longest names, and then sends its first event last, which
makes the server replay all of them."""
from support.service import ADMIN, add_vehicle, call, event, running, timed

QUOTA, CODES, BATCH = 200_000, 9990, 1000
VIN, VERSION = "V" * 64, "a" * 64

log = []
for seq in range(2, QUOTA, 2):
    log.append(event(seq, seq, "fault", code=f"{seq // 2 % CODES:064}", km=seq))
    log.append(event(seq + 1, seq + 1, "odometer", km=seq + 1))
log.append(event(QUOTA, QUOTA, "odometer", km=QUOTA))

with running():
    upload = add_vehicle(VIN)
    with timed("uploads"):
        for start in range(0, len(log), BATCH):
            upload(log[start:start + BATCH])
    with timed("late install"):
        assert upload([event(1, 1, "install", version=VERSION, km=1)])["missing"] == []
    with timed("reports"):
        assert call(ADMIN, "GET", "/fleet")["distance"]["assigned_km"] == {VERSION: QUOTA - 1}
        assert call(ADMIN, "GET", "/faults?limit=1000")["total"] == CODES
        assert len(call(ADMIN, "GET", f"/vehicles/{VIN}/events?limit=1000")["events"]) == 1000
        comparison = call(ADMIN, "GET", f"/comparison?baseline={VERSION}&candidate=b")
        assert comparison["groups"][0]["baseline"]["episodes"] == QUOTA // 2 - 1
