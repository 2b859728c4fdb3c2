"""Runs two copies of the built server on one database, and sends them calls."""
import contextlib
import json
import os
import subprocess
import time
import urllib.error
import urllib.request
from concurrent.futures import ThreadPoolExecutor

TOKEN = "the-admin-token-for-tests"
PORTS = [int(os.environ["PORT"]), int(os.environ["PORT"]) + 1]

_opener = urllib.request.build_opener(urllib.request.ProxyHandler({}))
_time_limits = [60]


@contextlib.contextmanager
def time_limit(seconds):
    """Each call that's sent inside this block, by any thread, has to be answered within so many seconds."""
    _time_limits.append(seconds)
    try:
        yield
    finally:
        _time_limits.pop()


def send(method, path, body=None, copy=0, token=TOKEN):
    """Returns the reply's status and its body."""
    request = urllib.request.Request(
        f"http://127.0.0.1:{PORTS[copy]}{path}",
        None if body is None else json.dumps(body).encode(),
        {"authorization": f"Bearer {token}", "content-type": "application/json"},
        method=method,
    )
    try:
        with _opener.open(request, timeout=_time_limits[-1]) as reply:
            return reply.status, reply.read()
    except urllib.error.HTTPError as reply:
        return reply.code, reply.read()


def call(method, path, body=None):
    """Sends a call that has to succeed, and returns the JSON of its reply."""
    status, reply = send(method, path, body)
    assert status in (200, 201), (method, path, status, reply)
    return json.loads(reply)


def in_turn(*calls):
    """Sends the calls one after another, and returns their replies."""
    return [send(*each) for each in calls]


def at_once(*calls, token=TOKEN):
    """Sends the calls at the same time, half to each copy, and returns their replies."""
    with ThreadPoolExecutor(len(calls)) as pool:
        return list(pool.map(lambda n: send(*calls[n], copy=n % 2, token=token), range(len(calls))))


def outcomes(replies):
    """Returns each reply's `code`, or its status if it has none."""
    return [json.loads(body).get("code", status) for status, body in replies]


def _wait_until_up(copy):
    for _ in range(300):
        try:
            if send("GET", "/healthz", copy=copy)[0] == 200:
                return
        except OSError:
            pass
        time.sleep(0.1)
    raise TimeoutError("the server didn't start")


def with_servers(scene):
    """Runs the scene while both copies are up, and returns what it does."""
    servers = [
        subprocess.Popen([os.environ["PROGRAM"]], env={**os.environ, "PORT": str(port), "ADMIN_TOKEN": TOKEN})
        for port in PORTS
    ]
    try:
        _wait_until_up(0)
        _wait_until_up(1)
        return scene()
    finally:
        for server in servers:
            server.terminate()
            server.wait()
