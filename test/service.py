"""Starts the built program and calls it. A helper that knows about translating belongs in jobs.py."""
import json
import os
import subprocess
import threading
import time
import urllib.error
import urllib.request
from decimal import Decimal

ADMIN = "a-token-for-this-test-alone"


def call(token, method, path, body=None):
    data = None if body is None else json.dumps(body, default=float).encode()
    headers = {"authorization": f"Bearer {token}", "content-type": "application/json"}
    request = urllib.request.Request(os.environ["URL"] + path, data, headers, method=method)
    started = time.time()
    try:
        reply = urllib.request.urlopen(request, timeout=300).read()
    except urllib.error.HTTPError as error:
        raise SystemExit(f"{method} {path}: {error.code} {error.read()[:500]}")
    if time.time() - started > 0.1:
        print(f"{time.time() - started:6.2f} s  {method} {path}", flush=True)
    return json.loads(reply, parse_float=Decimal) if reply else None


def all_pages(token, path):
    page = call(token, "GET", path)
    items = page["items"]
    while page.get("next"):
        page = call(token, "GET", f"{path}?after={page['next']}")
        items += page["items"]
    return items


def wait_until_up():
    for _ in range(300):
        try:
            return urllib.request.urlopen(os.environ["URL"] + "/healthz", timeout=5)
        except OSError:
            time.sleep(0.1)
    raise SystemExit("the server didn't start")


def watch_health(done, failures):
    while not done.wait(0.25):
        try:
            urllib.request.urlopen(os.environ["URL"] + "/healthz", timeout=60)
        except OSError as error:
            failures.append(error)


def stay_healthy_during(job):
    """The server says that it's down if a request keeps one of its cores for over a second."""
    done, failures = threading.Event(), []
    threading.Thread(target=watch_health, args=(done, failures), daemon=True).start()
    job()
    done.set()
    assert not failures, f"/healthz failed {len(failures)} times: {failures[0]}"


def with_server(job):
    env = {**os.environ, "ADMIN_TOKEN": ADMIN}
    server = subprocess.Popen([os.environ["PROGRAM"]], env=env, stderr=open("server.log", "w"))
    try:
        wait_until_up()
        stay_healthy_during(job)
    finally:
        server.terminate()
        server.wait()
