#!/usr/bin/env python3
"""Races postings, stoppages, confirmations and sign-offs on the built server."""
import concurrent.futures
import datetime
import http.client
import itertools
import threading
import time

from harness import add_engineer, add_posting, call, ok, running_server, sql

CLERKS = 12
ROUNDS = 40
numbers = itertools.count()


def add_vessel():
    return ok("POST", "/vessels", {"name": "Tern"})["id"]


def days(first, last):
    today = datetime.date.today()
    return {"first_day": str(today + datetime.timedelta(first)),
            "last_day": str(today + datetime.timedelta(last))}


def overlapping(n):
    return days(10 + n, 100 + n)


def apart(n):
    return days(200 + 2 * n, 200 + 2 * n)


def postings(kinds, span):
    """Returns the calls to race, and a function that reads the days that are then taken."""
    engineer, _ = add_engineer(f"E-{next(numbers)}")

    def prepare(n):
        plan = {"engineer_id": engineer, "vessel_id": 1, "rank": "third", **span(n)}
        kind = kinds[n % len(kinds)]
        if kind == "add":
            return "POST", "/postings", {**plan, "is_confirmed": True}
        option = ok("POST", "/postings", plan)["id"]
        if kind == "replace":
            return "PUT", f"/postings/{option}", {**plan, "is_confirmed": True}
        return "POST", "/postings/confirm", {"posting_ids": [option]}

    def taken():
        listed = ok("GET", f"/postings?engineer_id={engineer}")["items"]
        return [posting["first_day"] for posting in listed if posting["is_confirmed"]]

    return [prepare(n) for n in range(CLERKS)], taken


def stoppages(kinds, span):
    """Like `postings`. Those that are to be moved begin in the past."""
    vessel = f"/vessels/{add_vessel()}"

    def prepare(n):
        stoppage = {"status": "in_dock", **span(n)}
        if kinds[n % len(kinds)] == "add":
            return "POST", f"{vessel}/stoppages", stoppage
        earlier = ok("POST", f"{vessel}/stoppages", {**stoppage, **days(-20 - n, -20 - n)})
        return "PUT", f"/stoppages/{earlier['id']}", stoppage

    def taken():
        firsts = [stoppage["first_day"] for stoppage in ok("GET", vessel)["stoppages"]]
        return [first for first in firsts if first > str(datetime.date.today())]

    return [prepare(n) for n in range(CLERKS)], taken


def race(clerks, prepare, kinds, span, winners):
    """Runs one round, and returns how long its answers took."""
    calls, taken = prepare(kinds, span)
    start, started = threading.Barrier(CLERKS), time.monotonic()
    replies = list(clerks.map(lambda sent: call(*sent, start=start), calls))
    seconds = time.monotonic() - started

    saved = [span(n)["first_day"] for n, (status, _) in enumerate(replies) if status < 300]
    refusals = [(status, reply.get("code")) for status, reply in replies if status >= 300]
    assert refusals == [(409, "overlap")] * (CLERKS - winners), (kinds, seconds, replies)
    assert sorted(taken()) == saved, (kinds, replies)
    return seconds


def check_overlaps():
    """Twelve clerks send postings or stoppages at the same moment, round after round."""
    with concurrent.futures.ThreadPoolExecutor(CLERKS) as clerks:
        for prepare, kinds in [
            (postings, ["add"]),
            (postings, ["replace"]),
            (postings, ["add", "replace", "confirm"]),
            (stoppages, ["add"]),
            (stoppages, ["replace"]),
        ]:
            times = sorted(race(clerks, prepare, kinds, overlapping, 1) for _ in range(ROUNDS))
            print(f"{times[-1]:.2f} s at most for {prepare.__name__}: {', '.join(kinds)}")
            assert times[-1] < 2, times

            # Those that don't overlap are all saved.
            for _ in range(3):
                race(clerks, prepare, kinds, apart, CLERKS)


def confirm(ids):
    status, reply = call("POST", "/postings/confirm", {"posting_ids": ids})
    return status, reply.get("code")


def check_confirming(name):
    """Clerks confirm 19 options for the same days at once, and some send a later one with theirs."""
    engineer, _ = add_engineer(name)
    rivals = [add_posting(engineer, "2090-01-01", "2090-03-31") for _ in range(19)]
    later = add_posting(engineer, "2091-01-01", "2091-03-31")
    assert confirm(rivals + [later]) == (409, "overlap")
    sent = [[rival, later] if at % 2 else [rival] for at, rival in enumerate(rivals)]
    with concurrent.futures.ThreadPoolExecutor(19) as clerks:
        replies = list(clerks.map(confirm, sent))

    assert sorted(replies) == [(200, None)] + [(409, "overlap")] * 18, replies
    listed = call("GET", f"/postings?engineer_id={engineer}")[1]["items"]
    confirmed = [posting["id"] for posting in listed if posting["is_confirmed"]]
    assert confirmed == sent[replies.index((200, None))], confirmed


def sign_off_all(chief, vessel):
    """Sends it again until nothing's left, and returns the ids that were attested."""
    signed = []
    while True:
        reply = ok("POST", f"/vessels/{vessel}/attest", {"up_to_id": 2**63 - 1}, chief[1])
        assert len(reply["periods"]) == 100 or reply["still_pending"] == 0, reply
        for period in reply["periods"]:
            assert (period["vessel_id"], period["decided_by"]) == (vessel, chief[0]), period
            signed.append(period["id"])
        if reply["still_pending"] == 0:
            return signed


def check_signing_off():
    """Two chiefs sign off four vessels at once, with 500 periods on each, while she withdraws some."""
    engineer, token = add_engineer("signed off")
    chiefs = [add_engineer("first to sign"), add_engineer("second to sign")]
    vessels = [add_vessel() for _ in range(4)]
    sql(f"""
        insert into chief select id, unnest(array{[id for id, _ in chiefs]})
          from vessel where id = any(array{vessels});
        insert into period (engineer_id, vessel_id, rank, first_day, last_day)
          select {engineer}, (array{vessels})[1 + n % 4], 'third',
            date '2020-01-01' + n, date '2020-01-01' + n
          from generate_series(0, 1999) n;
        analyze""")
    first = ok("GET", "/periods?limit=1", token=token)["items"][0]["id"]
    ids = range(first, first + 2000)

    def withdraw(id):
        status, reply = call("DELETE", f"/periods/{id}", token=token)
        assert status == 204 or (status, reply["code"]) == (409, "decided"), (status, reply)
        return [id] if status == 204 else []

    with concurrent.futures.ThreadPoolExecutor(12) as callers:
        calls = [callers.submit(sign_off_all, chief, vessel) for chief in chiefs for vessel in vessels]
        calls += [callers.submit(withdraw, id) for id in ids[::9]]

    assert sorted(id for each in calls for id in each.result()) == list(ids)


with running_server():
    add_vessel()  # Every posting is on this one.
    check_overlaps()
    for at in range(ROUNDS):
        check_confirming(f"confirmed {at}")
    check_signing_off()

# A deadlock costs a second, which a busy machine could hide. Its count is saved as a session ends.
assert int(sql("select deadlocks from pg_stat_database where datname = current_database()")) == 0
