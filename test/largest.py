#!/usr/bin/env python3
"""Fills every quota for one engineer, and checks the built server's answers and its limits."""
import concurrent.futures
import datetime
import time
import timeit

from harness import ADMIN_TOKEN, add_engineer, add_posting, call, ok, running_server, sql


def timed_get(path, token=ADMIN_TOKEN):
    started = time.monotonic()
    reply = ok("GET", path, token=token)
    print(f"{time.monotonic() - started:.2f} s  {path}")
    return reply


def over_quota(method, path, body, token=ADMIN_TOKEN):
    status, reply = call(method, path, body, token)
    assert (status, reply.get("code")) == (409, "over_quota"), (path, status, reply)


def fill(chief, long_serving, much_traveled):
    """The rows go in by SQL, since there are too many to send one at a time."""
    # Vessel 1 has 1,000 one-day dockings, and each of the 2,000 vessels has 100 ratings.
    sql(f"""
        insert into vessel (name) select 'vessel ' || n from generate_series(1, 2000) n;
        insert into chief select id, {chief} from vessel;
        insert into rating
          select id, date '1950-01-01' + n * 200, 3000 + n from vessel, generate_series(0, 99) n;
        insert into stoppage (vessel_id, status, first_day, last_day)
          select 1, 'in_dock', date '1960-01-01' + n * 2, date '1960-01-01' + n * 2
          from generate_series(0, 999) n;
        insert into period (engineer_id, vessel_id, rank, first_day, last_day)
          select {long_serving}, 1, 'third', date '1950-01-01', date '1950-01-01' + 18299
          from generate_series(1, 2);
        insert into period (engineer_id, vessel_id, rank, first_day, last_day)
          select {much_traveled}, id, 'third', date '1950-01-01' + 9 * id::int,
            date '1950-01-01' + 9 * id::int + 17
          from vessel""")
    attest_all(chief)


def attest_all(chief):
    sql(f"""
        update period set state = 'attested', decided_by = {chief}, decided_at = now()
          where state = 'pending';
        analyze""")


def check_full_page(path, chief, original):
    """With 100 such careers, a page ends early, and the next goes on from there."""
    sql(f"""
        insert into person (staff_number, name, role)
          select n, 'copy', 'engineer' from generate_series(1, 100) n;
        insert into period (engineer_id, vessel_id, rank, first_day, last_day)
          select person.id, vessel_id, rank, first_day, last_day from person, period
          where name = 'copy' and engineer_id = {original};
        insert into posting (engineer_id, vessel_id, rank, first_day, last_day, is_confirmed)
          select person.id, vessel_id, rank, first_day, last_day, false from person, posting
          where name = 'copy' and engineer_id = {original}""")
    attest_all(chief)
    first = timed_get(path)
    second = timed_get(f"{path}?after={first['next']}")
    ids = [item["engineer"]["id"] for item in first["items"] + second["items"]]
    assert second["items"] and ids == list(range(chief, chief + len(ids))), ids


def check_aboard(path, chief):
    """All of her days are pending, the rest of her periods are long and rejected, and she's aboard."""
    engineer, token = add_engineer("aboard")
    sql(f"""
        insert into period (engineer_id, vessel_id, rank, first_day, last_day)
          select {engineer}, 1, 'third', date '1950-01-01', current_date - 1830
          from generate_series(1, 1998);
        update period set state = 'rejected', decided_by = {chief}, decided_at = now()
          where state = 'pending';
        insert into period (engineer_id, vessel_id, rank, first_day, last_day)
          select {engineer}, 1, 'third', date '1950-01-01', date '1950-01-01' + 18299
          from generate_series(1, 2)""")
    joined = datetime.date.today() - datetime.timedelta(1820)
    firsts = [joined] + [datetime.date(2094, 1, 1)] * 18 + [joined]
    postings = [add_posting(engineer, first, first + datetime.timedelta(1829), is_confirmed=at == 0)
                for at, first in enumerate(firsts)]

    progress = timed_get(f"{path}/{engineer}", token=token)
    forecast, days_aboard = progress["forecast"], datetime.date.fromisoformat(progress["today"]) - joined
    assert progress["requirements"][8]["lacking_days"] == 19000, progress
    assert forecast["assumed_days"] == 18300 + days_aboard.days + 1, forecast
    assert forecast["missed_posting_ids"] == postings[-1:] and len(forecast["options"]) == 18, forecast
    last = str(joined + datetime.timedelta(1829))
    assert forecast["soonest"] == {"posting_id": postings[0], "ready_on": last, "ready_until": last}
    stretches = timed_get(f"{path}/{engineer}/stretches/9", token=token)["stretches"]
    assert len({stretch["period_id"] for stretch in stretches}) == 2
    found = rotation(path, engineer, 365)
    assert (found["posting_ids"], found["ready_on"]) == ([], last), found


def confirm(ids):
    status, reply = call("POST", "/postings/confirm", {"posting_ids": ids})
    return status, reply.get("code")


def check_confirming(name):
    """Clerks confirm 19 options for the same days at once, and some send a later one with theirs."""
    engineer, _ = add_engineer(name)
    rivals = [add_posting(engineer, "2090-01-01", "2090-03-31") for _ in range(19)]
    later = add_posting(engineer, "2091-01-01", "2091-03-31")
    assert confirm(rivals + [later]) == (409, "overlap")
    sent = [[rival, later] if at % 2 else [rival] for at, rival in enumerate(rivals)]
    with concurrent.futures.ThreadPoolExecutor(19) as clerks:
        replies = list(clerks.map(confirm, sent))

    assert sorted(replies) == [(200, None)] + [(409, "overlap")] * 18, replies
    listed = call("GET", f"/postings?engineer_id={engineer}")[1]["items"]
    confirmed = [posting["id"] for posting in listed if posting["is_confirmed"]]
    assert confirmed == sent[replies.index((200, None))], confirmed


def rotation(path, engineer, leave_days=0):
    return timed_get(f"{path}/{engineer}/rotation?leave_days={leave_days}")


def replan(engineer, spans):
    """Replaces her postings. Each span has its first day, counted from 2035, and its length."""
    sql(f"delete from posting where engineer_id = {engineer}")
    return [add_posting(engineer, later(first), later(first + size - 1)) for first, size in spans]


def later(days):
    return str(datetime.date(2035, 1, 1) + datetime.timedelta(days))


def check_rotations(rule, long_serving):
    """These options have the most rotations in all, and the most that have no room for another."""
    def add_certificate(requirements):
        added = ok("POST", "/certificates", {"name": "Out of reach", "requirements": requirements})
        return f"/certificates/{added['id']}/progress"

    def apart(size):
        return [(at * size, size) for at in range(20)]

    def in_threes(size, step):
        return [(at // 3 * (size + 2 * step) + at % 3 * step, size) for at in range(20)]

    # She has 17,400 days, and every day of every option brings her closer.
    path = add_certificate([{**rule, "days": 36600}] * 9 + [{**rule, "days": 36600, "window_days": 36600}])
    ids = replan(long_serving, apart(900))
    found = rotation(path, long_serving)
    assert (found["posting_ids"], found["lacking_days"][0]) == (ids, 36600 - 17400 - 18000), found
    ids = replan(long_serving, in_threes(1830, 750))
    found = rotation(path, long_serving)
    assert (found["posting_ids"], found["closest_on"]) == (ids[::3], later(6 * 3330 + 1829)), found

    # Options of a few months take under a second. The best of three tries allows for a busy machine.
    engineer, _ = add_engineer("rotating")
    path = add_certificate([{**rule, "days": days, "window_days": 3660} for days in [360, 720, 1080]])
    for spans, step in [(apart(120), 1), (in_threes(160, 50), 3)]:
        ids = replan(engineer, spans)
        found = rotation(path, engineer)
        assert found["posting_ids"] == ids[::step][:9] and found["lacking_days"] == [0, 0, 0], found
        assert min(timeit.repeat(lambda: rotation(path, engineer), number=1, repeat=3)) < 1


def sign_off_all(chief, vessel):
    """Sends it again until nothing's left, and returns the ids that were attested."""
    signed = []
    while True:
        reply = ok("POST", f"/vessels/{vessel}/attest", {"up_to_id": 2**63 - 1}, chief[1])
        assert len(reply["periods"]) == 100 or reply["still_pending"] == 0, reply
        for period in reply["periods"]:
            assert (period["vessel_id"], period["decided_by"]) == (vessel, chief[0]), period
            signed.append(period["id"])
        if reply["still_pending"] == 0:
            return signed


def check_signing_off():
    """Two chiefs sign off four vessels at once, with 500 periods on each, while she withdraws some."""
    engineer, token = add_engineer("signed off")
    chiefs = [add_engineer("first to sign"), add_engineer("second to sign")]
    vessels = [1, 2, 3, 4]
    sql(f"""
        insert into chief select id, unnest(array{[id for id, _ in chiefs]}) from vessel where id <= 4;
        update period set state = 'rejected', decided_by = {chiefs[0][0]}, decided_at = now()
          where state = 'pending';
        insert into period (engineer_id, vessel_id, rank, first_day, last_day)
          select {engineer}, 1 + n % 4, 'third', date '2020-01-01' + n, date '2020-01-01' + n
          from generate_series(0, 1999) n""")
    first = timed_get("/periods?limit=1", token=token)["items"][0]["id"]
    ids = range(first, first + 2000)

    def withdraw(id):
        status, reply = call("DELETE", f"/periods/{id}", token=token)
        assert status == 204 or (status, reply["code"]) == (409, "decided"), (status, reply)
        return [id] if status == 204 else []

    with concurrent.futures.ThreadPoolExecutor(12) as callers:
        calls = [callers.submit(sign_off_all, chief, vessel) for chief in chiefs for vessel in vessels]
        calls += [callers.submit(withdraw, id) for id in ids[::9]]

    assert sorted(id for each in calls for id in each.result()) == list(ids)


def check():
    chief, _ = add_engineer("chief")
    engineers = [add_engineer("long serving"), add_engineer("much traveled")]
    fill(chief, engineers[0][0], engineers[1][0])

    day = {"first_day": "2020-01-01", "last_day": "2020-01-01"}
    over_quota("PUT", "/vessels/1/power/2020-01-01", {"kw": 1})
    over_quota("POST", "/vessels/1/stoppages", {"status": "in_dock", **day})
    assert len(timed_get("/vessels/1")["stoppages"]) == 1000

    # Only a posting at the end of the calendar meets the last of these, so every day is searched.
    rule = {"min_rank": "third", "full_power_kw": 3000, "dock_percent": 100, "dock_cap_days": 100}
    requirements = [{**rule, "days": 1000, "window_days": 36600}] * 8
    requirements += [{**rule, "days": 19000}, {**rule, "days": 1830, "window_days": 1830}]
    certificate = ok("POST", "/certificates", {"name": "Largest", "requirements": requirements})
    path = f"/certificates/{certificate['id']}/progress"

    for (engineer, token), served in zip(engineers, [18300 - 900, 9 * 2000 + 9]):
        over_quota("POST", "/periods", {"vessel_id": 1, "rank": "third", **day}, token)
        for earlier in range(20):
            last = datetime.date(2099, 12, 31) - datetime.timedelta(earlier)
            posting = add_posting(engineer, last - datetime.timedelta(1829), last)

        progress = timed_get(f"{path}/{engineer}", token=token)
        assert progress["requirements"][8]["lacking_days"] == 19000 - served, progress
        assert progress["forecast"]["soonest"] == {
            "posting_id": posting, "ready_on": str(last), "ready_until": str(last)}, progress
        stretches = timed_get(f"{path}/{engineer}/stretches/9", token=token)["stretches"]
        assert sum(stretch["counted_days"] for stretch in stretches) == served
        found = rotation(path, engineer, 365)
        assert (found["posting_ids"], found["ready_on"]) == ([posting], str(last)), found

    check_full_page(path, chief, engineers[0][0])
    check_aboard(path, chief)
    check_rotations(rule, engineers[0][0])
    for at in range(40):
        check_confirming(f"confirmed {at}")
    check_signing_off()


with running_server():
    check()
