"""Helpers for the scripts that run the built server."""
import json
import os
import subprocess
import threading
import time
import urllib.error
import urllib.request
from concurrent.futures import ThreadPoolExecutor
from contextlib import contextmanager
from fractions import Fraction
from itertools import count

ADMIN = "an admin token for this script"


def call(token, path, body=None, status=200, method=None, key=None):
    """Returns the reply's JSON. Its status has to be `status`, unless that's None."""
    headers = {"authorization": f"Bearer {token}", "content-type": "text/csv"}
    if key:
        headers["idempotency-key"] = key
    if isinstance(body, dict):
        body, headers["content-type"] = json.dumps(body).encode(), "application/json"
    request = urllib.request.Request(os.environ["URL"] + path, body, headers, method=method)
    try:
        reply = urllib.request.urlopen(request)
    except urllib.error.HTTPError as refusal:
        reply = refusal
    text = reply.read()
    assert status in (None, reply.status), (path, reply.status, text[:300])
    return json.loads(text, parse_float=Fraction)


def add_account(role):
    account = call(ADMIN, "/accounts", {"name": role, "role": role}, 201)
    return call(ADMIN, f"/accounts/{account['id']}/token", b"", 201)["token"]


@contextmanager
def repeating(step):
    """Calls step(0), step(1) and so on until the block ends. The block fails if a step did."""
    done = threading.Event()

    def repeat():
        for turn in count():
            step(turn)
            if done.wait(0.1):
                return

    with ThreadPoolExecutor(1) as pool:
        steps = pool.submit(repeat)
        try:
            yield
        finally:
            done.set()
        steps.result()


def wait_for_server():
    for _ in range(300):
        try:
            return urllib.request.urlopen(os.environ["URL"] + "/healthz").close()
        except OSError:
            time.sleep(0.1)
    raise SystemExit("the server didn't start")


@contextmanager
def serving(**settings):
    server = subprocess.Popen([os.environ["PROGRAM"]], env={**os.environ, "ADMIN_TOKEN": ADMIN, **settings})
    try:
        wait_for_server()
        yield
    finally:
        server.terminate()
        server.wait()
