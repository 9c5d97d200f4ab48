"""Starts the built server and calls it, for the scripts beside this file."""
import contextlib
import http.client
import json
import os
import subprocess
import time

ADMIN_TOKEN = "the admin's token for the scripts"


@contextlib.contextmanager
def running_server():
    server = subprocess.Popen([os.environ["PROGRAM"]], env={**os.environ, "ADMIN_TOKEN": ADMIN_TOKEN})
    try:
        wait_until_up()
        yield
    finally:
        server.terminate()
        server.wait()


def connect():
    connection = http.client.HTTPConnection("127.0.0.1", int(os.environ["PORT"]), timeout=60)
    connection.connect()
    return contextlib.closing(connection)


def wait_until_up():
    for _ in range(300):
        with contextlib.suppress(OSError), connect() as connection:
            connection.request("GET", "/healthz")
            if connection.getresponse().status == 200:
                return
        time.sleep(0.1)
    raise AssertionError("the server didn't start")


def call(method, path, body=None, token=ADMIN_TOKEN, start=None):
    """Returns the status and the reply. With a barrier as `start`, it connects and then waits there."""
    headers = {"authorization": f"Bearer {token}", "content-type": "application/json"}
    with connect() as connection:
        if start:
            start.wait()
        connection.request(method, path, None if body is None else json.dumps(body).encode(), headers)
        reply = connection.getresponse()
        return reply.status, json.loads(reply.read() or "null")


def ok(method, path, body=None, token=ADMIN_TOKEN):
    status, reply = call(method, path, body, token)
    assert status < 300, (method, path, status, reply)
    return reply


def sql(statement):
    """Runs it on the server's database, and returns what it prints."""
    return subprocess.check_output(["psql", os.environ["DATABASE_URL"], "-qAtc", statement])


def add_engineer(name):
    """Returns their id and their token."""
    person = ok("POST", "/people", {"staff_number": name, "name": name, "role": "engineer"})
    return person["id"], ok("POST", f"/people/{person['id']}/token")["token"]


def add_posting(engineer, first, last, **fields):
    return ok("POST", "/postings", {
        "engineer_id": engineer, "vessel_id": 1, "rank": "third",
        "first_day": str(first), "last_day": str(last), **fields})["id"]
