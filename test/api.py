"""What the scripts share: the built program, its routes and its database."""
import json
import os
import subprocess
import time
import urllib.error
import urllib.request
from contextlib import contextmanager

ADMIN = "a long token for this script"
FEW_SECONDS = 10  # This leaves room for a slow machine.
opener = urllib.request.build_opener(urllib.request.ProxyHandler({}))


def call(method, path, body=None, token=ADMIN, status=200):
    headers = {"Authorization": f"Bearer {token}", "Content-Type": "application/json"}
    data = None if body is None else json.dumps(body).encode()
    request = urllib.request.Request(os.environ["URL"] + path, data, headers, method=method)
    try:
        reply = opener.open(request, timeout=60)
    except urllib.error.HTTPError as refusal:
        reply = refusal
    text = reply.read()
    assert reply.status == status, (method, path, reply.status, text)
    return json.loads(text) if text else None


def timed(method, path, body=None):
    start = time.monotonic()
    reply = call(method, path, body)
    seconds = time.monotonic() - start
    print(f"{method} {path}: {seconds:.2f} s")
    assert seconds < FEW_SECONDS, (method, path, seconds)
    return reply


def wait_until_up():
    for _ in range(300):
        try:
            return call("GET", "/me")
        except OSError:
            time.sleep(0.1)
    raise TimeoutError("the server didn't start")


def add_driver(name):
    driver = call("POST", "/accounts", {"name": name, "role": "driver"}, status=201)["id"]
    return driver, call("POST", f"/accounts/{driver}/token", status=201)["token"]


def sql(statements):
    command = ["psql", "-XqAt", "-v", "ON_ERROR_STOP=1", os.environ["DATABASE_URL"]]
    return subprocess.check_output(command + ["-c", statements], text=True).strip()


@contextmanager
def running_server():
    server = subprocess.Popen([os.environ["PROGRAM"]], env={**os.environ, "ADMIN_TOKEN": ADMIN})
    try:
        wait_until_up()
        yield
    finally:
        server.terminate()
        server.wait()
