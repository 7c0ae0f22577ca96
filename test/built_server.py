"""Starts the built server and calls it, for the scripts in this folder."""
import http.client
import json
import os
import subprocess
import time
from concurrent.futures import ThreadPoolExecutor
from contextlib import contextmanager
from decimal import Decimal

LOGIN = {"name": "ann", "password": "a long password"}
headers = {"Content-Type": "application/json"}


def call(method, path, body=None, status=201, key=None):
    connection = http.client.HTTPConnection("127.0.0.1", int(os.environ["PORT"]), timeout=120)
    sent = {**headers, "Idempotency-Key": key} if key else headers
    connection.request(method, path, body and json.dumps(body), sent)
    response = connection.getresponse()
    text = response.read()
    connection.close()
    assert response.status == status, (method, path, response.status, text[:300])
    return text


def put_all(prefix, rows, status=201):
    with ThreadPoolExecutor(8) as pool:
        list(pool.map(lambda row: len(call("PUT", f"{prefix}/{row[0]}", row[1], status)), rows))


def sweep(switches, status=200, max_seconds=30):
    began = time.monotonic()
    text = call("POST", "/sweeps", {"name": "Sweep", "switches": switches}, status)
    seconds = time.monotonic() - began
    print(f"a sweep of {len(switches)} switches: {len(text)} bytes in {seconds:.1f} s")
    assert seconds < max_seconds
    return json.loads(text, parse_float=Decimal)


def code(kind, number):
    return f"{kind}-{number}-".ljust(64, "x")


def nth_name(name, number):
    """Makes a long name distinct, by swapping one character for another that's as long in JSON."""
    twin = {"n": "m", '"': "\\", "\x01": "\x02"}[name[number]]
    return name[:number] + twin + name[number + 1:]


@contextmanager
def running(**settings):
    """Runs the server with these settings, and signs in as its admin."""
    admin = {"ADMIN_NAME": LOGIN["name"], "ADMIN_PASSWORD": LOGIN["password"]}
    env = {**os.environ, **admin, **settings}
    with subprocess.Popen([os.environ["PROGRAM"]], env=env, stdout=subprocess.PIPE) as server:
        try:
            assert server.stdout.readline(), "the server didn't start"
            token = json.loads(call("POST", "/login", LOGIN, 200))["token"]
            headers["Authorization"] = "Bearer " + token
            yield server
        finally:
            server.kill()
