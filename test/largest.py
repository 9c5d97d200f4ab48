#!/usr/bin/env python3
"""Fills every quota, and checks the built server's answers and its limits."""
import datetime
import time
import timeit

from harness import ADMIN_TOKEN, add_engineer, add_posting, call, ok, running_server, sql

RULE = {"min_rank": "third", "full_power_kw": 3000, "dock_percent": 100, "dock_cap_days": 100}


def timed_get(path, token=ADMIN_TOKEN):
    started = time.monotonic()
    reply = ok("GET", path, token=token)
    print(f"{time.monotonic() - started:.2f} s  {path}")
    return reply


def over_quota(method, path, body, token=ADMIN_TOKEN):
    status, reply = call(method, path, body, token)
    assert (status, reply.get("code")) == (409, "over_quota"), (path, status, reply)


def add_certificate(requirements):
    """Returns the path of everyone's progress toward it."""
    added = ok("POST", "/certificates", {"name": "Largest", "requirements": requirements})
    return f"/certificates/{added['id']}/progress"


def rotation(path, engineer, leave_days=0):
    return timed_get(f"{path}/{engineer}/rotation?leave_days={leave_days}")


def fill(chief, long_serving, much_traveled):
    """The rows go in by SQL, since there are too many to send one at a time."""
    # Vessel 1 has 1,000 one-day dockings, and each of the 2,000 vessels has 100 ratings.
    sql(f"""
        insert into vessel (name) select 'vessel ' || n from generate_series(1, 2000) n;
        insert into chief select id, {chief} from vessel;
        insert into rating
          select id, date '1950-01-01' + n * 200, 3000 + n from vessel, generate_series(0, 99) n;
        insert into stoppage (vessel_id, status, first_day, last_day)
          select 1, 'in_dock', date '1960-01-01' + n * 2, date '1960-01-01' + n * 2
          from generate_series(0, 999) n;
        insert into period (engineer_id, vessel_id, rank, first_day, last_day)
          select {long_serving}, 1, 'third', date '1950-01-01', date '1950-01-01' + 18299
          from generate_series(1, 2);
        insert into period (engineer_id, vessel_id, rank, first_day, last_day)
          select {much_traveled}, id, 'third', date '1950-01-01' + 9 * id::int,
            date '1950-01-01' + 9 * id::int + 17
          from vessel""")
    attest_all(chief)


def attest_all(chief):
    sql(f"""
        update period set state = 'attested', decided_by = {chief}, decided_at = now()
          where state = 'pending';
        analyze""")


def check_quotas(tokens):
    """Nothing more fits on vessel 1, or in these engineers' records."""
    day = {"first_day": "2020-01-01", "last_day": "2020-01-01"}
    over_quota("PUT", "/vessels/1/power/2020-01-01", {"kw": 1})
    over_quota("POST", "/vessels/1/stoppages", {"status": "in_dock", **day})
    assert len(timed_get("/vessels/1")["stoppages"]) == 1000
    for token in tokens:
        over_quota("POST", "/periods", {"vessel_id": 1, "rank": "third", **day}, token)


def check_career(path, engineer, token, served):
    """She has earned `served` days, and gets 20 options of the greatest length. The last is soonest."""
    for earlier in range(20):
        last = datetime.date(2099, 12, 31) - datetime.timedelta(earlier)
        posting = add_posting(engineer, last - datetime.timedelta(1829), last)

    progress = timed_get(f"{path}/{engineer}", token=token)
    assert progress["requirements"][8]["lacking_days"] == 19000 - served, progress
    assert progress["forecast"]["soonest"] == {
        "posting_id": posting, "ready_on": str(last), "ready_until": str(last)}, progress
    stretches = timed_get(f"{path}/{engineer}/stretches/9", token=token)["stretches"]
    assert sum(stretch["counted_days"] for stretch in stretches) == served
    found = rotation(path, engineer, 365)
    assert (found["posting_ids"], found["ready_on"]) == ([posting], str(last)), found


def check_full_page(path, chief, original):
    """With 100 such careers, a page ends early, and the next goes on from there."""
    sql(f"""
        insert into person (staff_number, name, role)
          select n, 'copy', 'engineer' from generate_series(1, 100) n;
        insert into period (engineer_id, vessel_id, rank, first_day, last_day)
          select person.id, vessel_id, rank, first_day, last_day from person, period
          where name = 'copy' and engineer_id = {original};
        insert into posting (engineer_id, vessel_id, rank, first_day, last_day, is_confirmed)
          select person.id, vessel_id, rank, first_day, last_day, false from person, posting
          where name = 'copy' and engineer_id = {original}""")
    attest_all(chief)
    first = timed_get(path)
    second = timed_get(f"{path}?after={first['next']}")
    ids = [item["engineer"]["id"] for item in first["items"] + second["items"]]
    assert second["items"] and ids == list(range(chief, chief + len(ids))), ids


def check_aboard(path, chief):
    """All of her days are pending, the rest of her periods are long and rejected, and she's aboard."""
    engineer, token = add_engineer("aboard")
    sql(f"""
        insert into period (engineer_id, vessel_id, rank, first_day, last_day)
          select {engineer}, 1, 'third', date '1950-01-01', current_date - 1830
          from generate_series(1, 1998);
        update period set state = 'rejected', decided_by = {chief}, decided_at = now()
          where state = 'pending';
        insert into period (engineer_id, vessel_id, rank, first_day, last_day)
          select {engineer}, 1, 'third', date '1950-01-01', date '1950-01-01' + 18299
          from generate_series(1, 2)""")
    joined = datetime.date.today() - datetime.timedelta(1820)
    firsts = [joined] + [datetime.date(2094, 1, 1)] * 18 + [joined]
    postings = [add_posting(engineer, first, first + datetime.timedelta(1829), is_confirmed=at == 0)
                for at, first in enumerate(firsts)]

    progress = timed_get(f"{path}/{engineer}", token=token)
    forecast, days_aboard = progress["forecast"], datetime.date.fromisoformat(progress["today"]) - joined
    assert progress["requirements"][8]["lacking_days"] == 19000, progress
    assert forecast["assumed_days"] == 18300 + days_aboard.days + 1, forecast
    assert forecast["missed_posting_ids"] == postings[-1:] and len(forecast["options"]) == 18, forecast
    last = str(joined + datetime.timedelta(1829))
    assert forecast["soonest"] == {"posting_id": postings[0], "ready_on": last, "ready_until": last}
    stretches = timed_get(f"{path}/{engineer}/stretches/9", token=token)["stretches"]
    assert len({stretch["period_id"] for stretch in stretches}) == 2
    found = rotation(path, engineer, 365)
    assert (found["posting_ids"], found["ready_on"]) == ([], last), found


def from_2035(days):
    return str(datetime.date(2035, 1, 1) + datetime.timedelta(days))


def replan(engineer, spans):
    """Replaces her postings. Each span has its first day, counted from 2035, and its length."""
    sql(f"delete from posting where engineer_id = {engineer}")
    return [add_posting(engineer, from_2035(first), from_2035(first + size - 1)) for first, size in spans]


def check_rotations(long_serving):
    """These options have the most rotations in all, and the most that have no room for another."""
    def apart(size):
        return [(at * size, size) for at in range(20)]

    def in_threes(size, step):
        return [(at // 3 * (size + 2 * step) + at % 3 * step, size) for at in range(20)]

    # She has 17,400 days, and every day of every option brings her closer.
    path = add_certificate([{**RULE, "days": 36600}] * 9 + [{**RULE, "days": 36600, "window_days": 36600}])
    ids = replan(long_serving, apart(900))
    found = rotation(path, long_serving)
    assert (found["posting_ids"], found["lacking_days"][0]) == (ids, 36600 - 17400 - 18000), found
    ids = replan(long_serving, in_threes(1830, 750))
    found = rotation(path, long_serving)
    assert (found["posting_ids"], found["closest_on"]) == (ids[::3], from_2035(6 * 3330 + 1829)), found

    # Options of a few months take under a second. The best of three tries allows for a busy machine.
    engineer, _ = add_engineer("rotating")
    path = add_certificate([{**RULE, "days": days, "window_days": 3660} for days in [360, 720, 1080]])
    for spans, step in [(apart(120), 1), (in_threes(160, 50), 3)]:
        ids = replan(engineer, spans)
        found = rotation(path, engineer)
        assert found["posting_ids"] == ids[::step][:9] and found["lacking_days"] == [0, 0, 0], found
        assert min(timeit.repeat(lambda: rotation(path, engineer), number=1, repeat=3)) < 1


def main():
    chief, _ = add_engineer("chief")
    long_serving, her_token = add_engineer("long serving")
    much_traveled, his_token = add_engineer("much traveled")
    fill(chief, long_serving, much_traveled)

    # Only a posting at the end of the calendar meets the last of these, so every day is searched.
    requirements = [{**RULE, "days": 1000, "window_days": 36600}] * 8
    requirements += [{**RULE, "days": 19000}, {**RULE, "days": 1830, "window_days": 1830}]
    path = add_certificate(requirements)

    check_quotas([her_token, his_token])
    check_career(path, long_serving, her_token, served=18300 - 900)
    check_career(path, much_traveled, his_token, served=9 * 2000 + 9)
    check_full_page(path, chief, long_serving)
    check_aboard(path, chief)
    check_rotations(long_serving)


with running_server():
    main()
