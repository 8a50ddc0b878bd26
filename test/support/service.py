"""Starts the built server, and calls it."""
import contextlib
import http.client
import json
import os
import subprocess
import threading
import time

ADMIN = "an-admin-token-for-the-scripts"
local = threading.local()


def call(token, method, path, body=None):
    if not hasattr(local, "connection"):
        local.connection = http.client.HTTPConnection("127.0.0.1", int(os.environ["PORT"]))
    headers = {"authorization": f"Bearer {token}", "content-type": "application/json"}
    local.connection.request(method, path, body and json.dumps(body).encode(), headers)
    reply = local.connection.getresponse()
    text = reply.read()
    assert reply.status < 300, (method, path, reply.status, text)
    return json.loads(text)


@contextlib.contextmanager
def running():
    """Ends with a kill, so that the next start has to recover."""
    settings = {**os.environ, "ADMIN_TOKENS": f"root:{ADMIN}"}
    with open("server.log", "a") as log:
        server = subprocess.Popen([os.environ["PROGRAM"]], env=settings, stdout=log, stderr=log)
    try:
        deadline = time.monotonic() + 60
        while True:
            vars(local).clear()
            try:
                call(ADMIN, "GET", "/components")
                break
            except ConnectionError:
                assert server.poll() is None and time.monotonic() < deadline, "it didn't start"
                time.sleep(0.05)
        yield server
    finally:
        server.kill()
        server.wait()


def add_vehicle(vin, model="hatch", climate="mild"):
    """Returns a function that uploads this vehicle's events."""
    call(ADMIN, "PUT", f"/vehicles/{vin}", {"model": model, "climate": climate})
    token = call(ADMIN, "POST", "/keys", {"role": "vehicle", "name": vin})["token"]
    return lambda events: call(token, "POST", f"/vehicles/{vin}/events", {"events": events})


def event(seq, minute, kind, **fields):
    at = time.strftime("%Y-%m-%dT%H:%M:%SZ", time.gmtime(1_600_000_000 + 60 * minute))
    return {"seq": seq, "at": at, "type": kind, **fields}


@contextlib.contextmanager
def timed(what):
    began = time.monotonic()
    yield
    print(f"{what}: {time.monotonic() - began:.2f} s", flush=True)
