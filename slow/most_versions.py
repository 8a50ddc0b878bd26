#!/usr/bin/env python3
"""Gives a fleet more versions than a request has memory for, and checks that a narrowed fault list
is still answered. It takes over a minute, so the gate leaves it out. Run it in an empty folder, with
PORT set, and PROGRAM set to the built server."""
import sys
from concurrent.futures import ThreadPoolExecutor
from pathlib import Path

sys.path.insert(0, str(Path(__file__).resolve().parent.parent / "test"))
from support.service import ADMIN, add_vehicle, call, event, running, timed

VEHICLES, VERSIONS_EACH, BATCH = 450, 4900, 1000


def live(number):
    log = [event(1, 1, "install", version="common", km=0)]
    log += [event(2, 2, "fault", code="P1"), event(3, 3, "fault", code="P2")]
    for _ in range(VERSIONS_EACH):
        seq = len(log) + 1
        log.append(event(seq, seq, "install", version=f"{number:032}{seq:032}"))
        log.append(event(seq + 1, seq + 1, "fault", code="P2"))

    upload = add_vehicle(f"V{number}")
    for start in range(0, len(log), BATCH):
        upload(log[start:start + BATCH])


with running(), timed("uploads"), ThreadPoolExecutor(4) as pool:
    list(pool.map(live, range(VEHICLES)))

with running(), timed("one code"):
    [row] = call(ADMIN, "GET", "/faults?code=P1")["faults"]

assert (row["version_episodes"], row["share_percent"]) == (2 * VEHICLES, 50), row
