#!/usr/bin/env python3
"""Sends the built server twelve postings or stoppages at the same moment, round after round."""
import concurrent.futures
import datetime
import http.client
import itertools
import threading
import time

from harness import call, ok, running_server, sql

CLERKS = 12
ROUNDS = 40
numbers = itertools.count()


def days(first, last):
    today = datetime.date.today()
    return {"first_day": str(today + datetime.timedelta(first)),
            "last_day": str(today + datetime.timedelta(last))}


def overlapping(n):
    return days(10 + n, 100 + n)


def apart(n):
    return days(200 + 2 * n, 200 + 2 * n)


def postings(kinds, span):
    """Returns the calls to race, and a function that reads the days that are then taken."""
    person = {"staff_number": f"E-{next(numbers)}", "name": "Ann", "role": "engineer"}
    engineer = ok("POST", "/people", person)["id"]

    def prepare(n):
        plan = {"engineer_id": engineer, "vessel_id": 1, "rank": "third", **span(n)}
        kind = kinds[n % len(kinds)]
        if kind == "add":
            return "POST", "/postings", {**plan, "is_confirmed": True}
        option = ok("POST", "/postings", plan)["id"]
        if kind == "replace":
            return "PUT", f"/postings/{option}", {**plan, "is_confirmed": True}
        return "POST", "/postings/confirm", {"posting_ids": [option]}

    def taken():
        listed = ok("GET", f"/postings?engineer_id={engineer}")["items"]
        return [posting["first_day"] for posting in listed if posting["is_confirmed"]]

    return [prepare(n) for n in range(CLERKS)], taken


def stoppages(kinds, span):
    """Like `postings`. Those that are to be moved begin in the past."""
    vessel = f"/vessels/{ok('POST', '/vessels', {'name': 'Tern'})['id']}"

    def prepare(n):
        stoppage = {"status": "in_dock", **span(n)}
        if kinds[n % len(kinds)] == "add":
            return "POST", f"{vessel}/stoppages", stoppage
        earlier = ok("POST", f"{vessel}/stoppages", {**stoppage, **days(-20 - n, -20 - n)})
        return "PUT", f"/stoppages/{earlier['id']}", stoppage

    def taken():
        firsts = [stoppage["first_day"] for stoppage in ok("GET", vessel)["stoppages"]]
        return [first for first in firsts if first > str(datetime.date.today())]

    return [prepare(n) for n in range(CLERKS)], taken


def race(clerks, prepare, kinds, span, winners):
    """Runs one round, and returns how long its answers took."""
    calls, taken = prepare(kinds, span)
    start, started = threading.Barrier(CLERKS), time.monotonic()
    replies = list(clerks.map(lambda sent: call(*sent, start=start), calls))
    seconds = time.monotonic() - started

    saved = [span(n)["first_day"] for n, (status, _) in enumerate(replies) if status < 300]
    refusals = [(status, reply.get("code")) for status, reply in replies if status >= 300]
    assert refusals == [(409, "overlap")] * (CLERKS - winners), (kinds, seconds, replies)
    assert sorted(taken()) == saved, (kinds, replies)
    return seconds


def deadlocks():
    return int(sql("select deadlocks from pg_stat_database where datname = current_database()"))


def check():
    ok("POST", "/vessels", {"name": "Tern"})
    with concurrent.futures.ThreadPoolExecutor(CLERKS) as clerks:
        for prepare, kinds in [
            (postings, ["add"]),
            (postings, ["replace"]),
            (postings, ["add", "replace", "confirm"]),
            (stoppages, ["add"]),
            (stoppages, ["replace"]),
        ]:
            times = sorted(race(clerks, prepare, kinds, overlapping, 1) for _ in range(ROUNDS))
            print(f"{times[-1]:.2f} s at most for {prepare.__name__}: {', '.join(kinds)}")
            assert times[-1] < 2, times

            # Those that don't overlap are all saved.
            for _ in range(3):
                race(clerks, prepare, kinds, apart, CLERKS)


with running_server():
    check()

# A deadlock costs a second, which a busy machine could hide. Its count is saved as a session ends.
assert deadlocks() == 0
