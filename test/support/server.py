"""Starts the built server and calls it, for the scripts in test/ and slow/."""
import http.client
import json
import os
import subprocess
import time
from concurrent.futures import ThreadPoolExecutor
from contextlib import contextmanager
from decimal import Decimal
from tempfile import TemporaryDirectory

LOGIN = {"name": "ann", "password": "a long password"}
headers = {"Content-Type": "application/json"}


def call(method, path, body=None, status=201, key=None):
    connection = http.client.HTTPConnection("127.0.0.1", int(os.environ["PORT"]), timeout=120)
    sent = {**headers, "Idempotency-Key": key} if key else headers
    connection.request(method, path, body and json.dumps(body), sent)
    response = connection.getresponse()
    text = response.read()
    connection.close()
    assert response.status == status, (method, path, response.status, text[:300])
    return text


def put_all(prefix, rows, status=201):
    with ThreadPoolExecutor(8) as pool:
        list(pool.map(lambda row: len(call("PUT", f"{prefix}/{row[0]}", row[1], status)), rows))


def read_json(text):
    """Reads amounts exactly."""
    return json.loads(text, parse_float=Decimal)


def propose(path, switches, status):
    """Returns the reply, and how many seconds it took."""
    began = time.monotonic()
    text = call("POST", path, {"name": "Proposal", "switches": switches}, status)
    seconds = time.monotonic() - began
    print(f"{path} with {len(switches)} switches: {len(text)} bytes in {seconds:.1f} s")
    return read_json(text), seconds


def trial(switches, status=201):
    return propose("/trials", switches, status)[0]


def sweep(switches, status=200, max_seconds=30):
    swept, seconds = propose("/sweeps", switches, status)
    assert seconds < max_seconds
    return swept


def saved_trial(tried):
    return read_json(call("GET", f"/trials/{tried['id']}", status=200))


@contextmanager
def running(**settings):
    """Runs the server with these settings, and signs in as its admin."""
    admin = {"ADMIN_NAME": LOGIN["name"], "ADMIN_PASSWORD": LOGIN["password"]}
    env = {**os.environ, **admin, **settings}
    with subprocess.Popen([os.environ["PROGRAM"]], env=env, stdout=subprocess.PIPE) as server:
        try:
            assert server.stdout.readline(), "the server didn't start"
            token = json.loads(call("POST", "/login", LOGIN, 200))["token"]
            headers["Authorization"] = "Bearer " + token
            yield server
        finally:
            server.kill()


@contextmanager
def new_server():
    """Runs the server on an empty folder."""
    with TemporaryDirectory() as data, running(DATA=data) as server:
        yield server
