"""Starts the built server for the scripts beside this file, and calls its exports."""
import contextlib
import http.client
import json
import os
import re
import subprocess
import tempfile
import time

PORT = int(os.environ["PORT"])
ADMIN = {"email": "admin@example.com", "password": "a-long-password"}
headers = {"content-type": "application/json", "origin": f"http://127.0.0.1:{PORT}"}


def connect():
    for _ in range(300):
        connection = http.client.HTTPConnection("127.0.0.1", PORT, timeout=60)
        try:
            connection.connect()
            return connection
        except ConnectionRefusedError:
            time.sleep(0.1)
    raise SystemExit("The server didn't start.")


def call(connection, name, /, status=200, **arguments):
    connection.request("POST", f"/_calls/{name}", json.dumps(arguments), headers)
    reply = connection.getresponse()
    body = reply.read()
    assert reply.status == status, (name, reply.status, body)
    if cookie := reply.getheader("set-cookie"):
        headers["cookie"] = cookie.split(";")[0]
    return json.loads(body) if body else None


def timed(connection, name, **arguments):
    """Makes the call, prints how long it took, and returns its result."""
    began = time.monotonic()
    result = call(connection, name, **arguments)
    print(f"{name} took {(time.monotonic() - began) * 1000:.0f} ms")
    return result


def best_of_three(connection, name, **arguments):
    """Returns the call's result and its shortest time, so that a busy machine doesn't decide a test."""
    results, times = [], []
    for _ in range(3):
        began = time.monotonic()
        results.append(call(connection, name, **arguments))
        times.append(time.monotonic() - began)
    assert results[0] == results[1] == results[2], name
    return results[0], min(times)


def join(connection, name):
    """The calls after this are a new member's."""
    details = {"name": name, "email": f"{name}@example.com", "password": "a-long-password"}
    headers.pop("cookie", None)
    connection.request("POST", "/_calls/account/join", json.dumps(details), headers)
    connection.getresponse().read()
    for _ in range(300):
        with open("server.log") as log:
            if found := re.search(rf'to "{name}@.*\n.*mail: +(\S+)\n', log.read()):
                return call(connection, "account/join", code=found[1], **details)
        time.sleep(0.1)
    raise SystemExit("No code was mailed.")


@contextlib.contextmanager
def as_admin():
    """Gives a connection to a server with no data, on which the admin has signed in."""
    settings = {"ADMIN_EMAIL": ADMIN["email"], "ADMIN_PASSWORD": ADMIN["password"], "SMTP": "log"}
    settings["DATA"] = os.path.join(tempfile.mkdtemp(dir="."), "data")
    with open("server.log", "a") as log:
        server = subprocess.Popen([os.environ["PROGRAM"]], env=os.environ | settings, stderr=log)
        try:
            connection = connect()
            headers.pop("cookie", None)
            call(connection, "account/sign_in", **ADMIN)
            yield connection
        finally:
            server.kill()
            server.wait()
