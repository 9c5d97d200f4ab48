# Sea Time Toward Promotion

A ship's engineer needs documented time at sea before seeking a higher certificate. This HTTP service
keeps that record in Postgres. Engineers submit their periods aboard, and the vessel's chief engineer
attests to them. The company's office records each vessel's engine power and its stoppages, when it's in
dock or laid up. It also enters what each certificate requires, and plans postings, which are future
turns aboard. A posting that isn't confirmed yet is an option.

From these, the service shows what each engineer has earned and still lacks. It forecasts which option,
or which rotation of several, would make them ready soonest.

## Running it
It needs Postgres 14 or later, with a database in UTF-8.

    stet build
    createdb seatime
    export ADMIN_TOKEN=$(openssl rand -hex 16)
    DATABASE_URL=postgres://localhost/seatime tmp/main &

The service creates its tables, and listens on 127.0.0.1:8080 unless you set HOST or PORT. ADMIN_TOKEN
signs in the admin, who is the first member of the office. To replace it, change it and restart.

## An example
Ann needs 360 days. She has served nine months on the Tern, of which 46 days were in dock, and has an
option for 2030. Run this in the same bash shell, while the database is still empty:

```sh
call() { curl -s -w '\n' -X "$2" "127.0.0.1:8080$3" -H "Authorization: Bearer $1" ${4:+--json "$4"}; }
token() { call $ADMIN_TOKEN POST /people/$1/token | cut -d'"' -f4; }

call $ADMIN_TOKEN POST /people '{"staff_number": "E-17", "name": "Ann", "role": "engineer"}'
call $ADMIN_TOKEN POST /people '{"staff_number": "E-3", "name": "Cy", "role": "engineer"}'
ANN=$(token 2) CY=$(token 3)

call $ADMIN_TOKEN POST /vessels '{"name": "Tern"}'
call $ADMIN_TOKEN PUT /vessels/1/power/2015-01-01 '{"kw": 4500}'
call $ADMIN_TOKEN PUT /vessels/1/chiefs/3
call $ADMIN_TOKEN POST /vessels/1/stoppages \
  '{"status": "in_dock", "first_day": "2026-03-01", "last_day": "2026-04-15"}'
call $ADMIN_TOKEN POST /certificates '{"name": "Second Engineer", "requirements": [
  {"days": 360, "min_rank": "third", "full_power_kw": 3000, "part_power_kw": 750,
   "part_power_percent": 50, "dock_percent": 100, "dock_cap_days": 30, "window_days": 1826}]}'

call $ANN POST /periods \
  '{"vessel_id": 1, "rank": "third", "first_day": "2026-01-01", "last_day": "2026-09-30"}'
call $CY POST /periods/1/attest
call $ADMIN_TOKEN POST /postings '{"engineer_id": 2, "vessel_id": 1, "rank": "third",
  "first_day": "2030-01-01", "last_day": "2030-06-30"}'

call $ANN GET /certificates/1/progress/2
call $ANN GET /certificates/1/progress/2/stretches/1
```

The last two calls get these replies, with your own `today`, on any day from October 2026 through 2029.
The first is her progress. Only 30 of her days in dock count, so she lacks 103, and taking the option
would make her ready on 2030-04-13.

```json
{"engineer": {"id": 2, "staff_number": "E-17", "name": "Ann", "role": "engineer"},
 "today": "2027-01-07",
 "is_ready": false,
 "requirements": [{
   "number": 1,
   "requirement": {"days": 360, "min_rank": "third", "full_power_kw": 3000, "part_power_kw": 750,
     "part_power_percent": 50, "dock_percent": 100, "dock_cap_days": 30, "window_days": 1826},
   "sea_days": 227.00, "dock_days": 30.00, "dock_days_over_cap": 16.00, "lacking_days": 103.00,
   "soonest": {"posting_id": 1, "ready_on": "2030-04-13", "ready_until": "2031-04-04"}}],
 "forecast": {
   "soonest": {"posting_id": 1, "ready_on": "2030-04-13", "ready_until": "2031-04-04"},
   "as_confirmed": {"posting_id": null, "ready_on": null, "ready_until": null},
   "options": [{"posting_id": 1, "ready_on": "2030-04-13", "ready_until": "2031-04-04"}],
   "clashing_posting_ids": [], "missed_posting_ids": [], "assumed_days": 0}}
```

The second explains that count, by cutting her service into stretches. A stretch is a run of days in one
period that have the same rank, power and status, and that each earn the same share for the same reason.
It counts `fully`, `partly` or `not_at_all`.

```json
{"today": "2027-01-07", "stretches": [
  {"period_id": 1, "first_day": "2026-01-01", "last_day": "2026-02-28",
   "rank": "third", "power_kw": 4500, "status": "at_sea",
   "counts": "fully", "reason": "at_sea", "percent": 100, "counted_days": 59.00},
  {"period_id": 1, "first_day": "2026-03-01", "last_day": "2026-03-30",
   "rank": "third", "power_kw": 4500, "status": "in_dock",
   "counts": "fully", "reason": "in_dock", "percent": 100, "counted_days": 30.00},
  {"period_id": 1, "first_day": "2026-03-31", "last_day": "2026-04-15",
   "rank": "third", "power_kw": 4500, "status": "in_dock",
   "counts": "not_at_all", "reason": "dock_cap_reached", "percent": 0, "counted_days": 0.00},
  {"period_id": 1, "first_day": "2026-04-16", "last_day": "2026-09-30",
   "rank": "third", "power_kw": 4500, "status": "at_sea",
   "counts": "fully", "reason": "at_sea", "percent": 100, "counted_days": 168.00}]}
```

## How days are counted
A certificate has one or more requirements, and someone is ready on a day when they meet them all.
The ranks are `cadet`, `fourth`, `third`, `second` and `chief`. Every span includes both its ends.

| A requirement's field | What it means |
|-|-|
| `days` | The credit that's needed |
| `min_rank` | A day in a lower rank earns nothing |
| `full_power_kw` | A day at sea on a vessel of at least this power counts fully |
| `part_power_kw`, `part_power_percent` | From this power up to full, a day earns this share. Both are 0 if left out, but a share above 0 is refused without `part_power_kw`. Send that as 0 to give the share on any engine |
| `dock_percent` | A day in dock earns this share, or the share for its power if that's lower |
| `dock_cap_days` | The most credit that dock time can give, within the window |
| `window_days` | Only this many days count, ending with the day in question. If it's left out, all do |

A day earns nothing if the vessel was laid up, or has no power recorded for it.

## The forecast
Only attested service makes someone ready, or shows as days earned. But a forecast assumes that service
which is under way, or waiting for a chief, will be attested. For each date up to and including today,
it takes the first of these that applies:

1. If attested periods cover the date, those alone.
2. If pending periods cover it, those.
3. If a rejected or voided period covers it, on any vessel, nothing.
4. If a confirmed posting that hasn't ended covers it, that posting.

`assumed_days` is how many dates it took under 2 or 4, whatever they earn. A posting that has ended
adds nothing, so its days leave the forecast until they're submitted.

To those it adds the confirmed postings' days to come (`as_confirmed`), and then each unconfirmed
posting by itself (`options`), unless that has sailed (`missed_posting_ids`) or overlaps a confirmed
one (`clashing_posting_ids`). An option that begins today adds that date only if no period covers it.
`soonest` is the best of these, and each requirement has a `soonest` of its own. `ready_on` is never
before today, and is null if the plan never gets there. `ready_until` is the last day before old
service drops out and readiness lapses, and is null if it never does.

## The rotation
A rotation is a set, perhaps empty, of the options that the forecast tries, of which no two share a
day. They're counted with all that `as_confirmed` counts. She needs leave on the `leave_days` days
before and after each, and none of those may be in another of its options, a pending or attested
period, or a confirmed posting, even one that has ended. Of all rotations, and all days from today
on, the service chooses by:

1. The least that she'd lack on that day, added up over the requirements.
2. The earliest day.
3. The fewest options.
4. The first-planned option that isn't in both.

| The reply's field | What it means |
|-|-|
| `today`, `leave_days` | What it was planned for |
| `posting_ids` | The chosen options, in order of date. The office can send them to `POST /postings/confirm` |
| `closest_on`, `lacking_days` | The chosen day, and what she'd lack on it for each requirement |
| `ready_on`, `ready_until` | As in a forecast, with just those options. Both are null if she'd still lack something |
| `too_close_posting_ids` | The options whose leave would fall in such a period or confirmed posting, in the order planned |

## Limits
- Any chief whom the office has named for a vessel may attest to any of its dates. The service doesn't
  check that they were aboard at the time. So one who was named today can attest to service from
  twenty years ago, and two chiefs can attest for each other.
- Of two records of a date, time at sea that earns anything comes first, even where that lowers a
  total. So attesting more service can undo readiness: with 30 of 30 days, all in dock, having the
  last also attested at sea on a half-rate vessel leaves 29.5.
- Letters of different alphabets are different in a staff number, even if they look alike. So `E-3` with
  a Cyrillic `Е` gets an account beside `E-3` with a Latin one, and either could attest for the other.
- The forecast and the rotation assume a pending period however old it is, and the office can't clear
  one. It stays until its engineer withdraws it or a chief decides it. A rotation has no `assumed_days`
  to show that it relies on one.
- A stoppage needs a last day, so one that's under way is entered with its expected end. A docking that
  overruns then counts as sea time until the office corrects it.
- Progress's `lacking_days` is for today, and doesn't show that old days are about to leave the window.
- `PUT /postings/:id` can confirm an option that has sailed, though `POST /postings/confirm` refuses to.
- A misspelled name in a query is ignored, so `?leave_day=30` plans a rotation with no leave.
- Decided periods use up an engineer's quota of 2,000 for good, even if they were rejected or voided.
- A certificate that was saved with a share but no `part_power_kw`, before that was refused, still gives
  the share on any engine.
- `/healthz` doesn't look at the database, so it answers 200 even when that can't be reached.

## Routes
| Route | Who | What it does |
|-|-|-|
| `POST /people`, `GET /people` | Office | `staff_number`, `name`, and a `role` of `engineer` or `office` |
| `POST`, `DELETE /people/:id/token` | Office | Replaces or revokes someone's token. For the admin it's refused with 409 |
| `GET /me`, `/vessels`, `/vessels/:id`, `/certificates`, `/certificates/:id` | Anyone signed in | |
| `POST /vessels` | Office | `name` |
| `PUT`, `DELETE /vessels/:id/power/:from_day` | Office | `kw`, from that day until the next rating |
| `POST /vessels/:id/stoppages`, and `PUT`, `DELETE /stoppages/:id` | Office | `first_day`, `last_day`, and a `status` of `in_dock` or `laid_up` |
| `PUT`, `DELETE /vessels/:id/chiefs/:person_id` | Office | Names or relieves a chief |
| `POST /certificates`, and `PUT`, `DELETE /certificates/:id` | Office | `name`, `requirements` |
| `POST /periods` | An engineer | `vessel_id`, `rank`, `first_day`, `last_day` |
| `DELETE /periods/:id` | Its engineer | Withdraws a pending period |
| `GET /periods`, `/periods/:id` | Its engineer, the vessel's chiefs, office | Filter by `engineer_id`, `vessel_id` or `state` |
| `POST /periods/:id/attest`, `/reject` | A chief of the vessel | Decides someone else's pending period |
| `POST /vessels/:id/attest` | A chief of the vessel | Signs off its pending periods with ids up to `up_to_id`, apart from the chief's own: 100 at most, lowest first. The reply has those `periods`, and how many of the vessel's are `still_pending` |
| `POST /periods/:id/void` | Office | Stops an attested period from counting |
| `POST /postings`, and `PUT`, `DELETE /postings/:id` | Office | A period's fields, `engineer_id` and `is_confirmed`. If that's left out, a new posting is an option, and one that's replaced stays confirmed or not, as it was |
| `POST /postings/confirm` | Office | Confirms all of 1 to 20 `posting_ids`, or none. They must be one engineer's, and can't have sailed or overlap. Leave isn't checked |
| `GET /postings` | Its engineer, office | Filter by `engineer_id` |
| `GET /certificates/:id/progress/:engineer_id` | That engineer, office | What counts, what's lacking, and the forecast |
| `GET /certificates/:id/progress/:engineer_id/stretches/:number` | That engineer, office | The stretches for one requirement, numbered from 1, with their reasons |
| `GET /certificates/:id/progress/:engineer_id/rotation` | That engineer, office | The best rotation, with `leave_days` from 0 (if left out) to 365 |
| `GET /certificates/:id/progress` | Office | Everyone's progress. An engineer gets only their own |

To sign off a vessel, a chief reads `GET /periods?vessel_id=1&state=pending`, and sends the last id that
they read as `up_to_id`. Whatever is submitted there later has a higher id. **`up_to_id` is only safe if
it's read from that one vessel's list.** In a list of several vessels, a period can turn up behind the last
id that was read, and would be signed off unseen.

To sign off more than 100, send it again, under a new `Idempotency-Key` if it had one, and stop when the
reply's `periods` is empty. Don't wait for `still_pending` to reach 0. It counts the chief's own periods,
which wait for another chief, and any above `up_to_id`.

Every reply that shows a period has its `engineer_name` and `engineer_staff_number`.

A list takes `limit` and `after`, which is the last page's `next`. A write can be retried safely
under the same `Idempotency-Key` header, except that asking for a token always gives a new one.

## What's proved, and what's only tested
### Proved of the counting
These hold for any requirements, periods, postings and vessel histories, once they're loaded. Loading
the right rows, and writing the answer as JSON, are only tested. The proofs don't say that a request
finishes without a panic or within its limits.
- A day earns exactly what the table above says. Of two records of a date, time at sea that earns
  anything counts before time in dock, and then the higher rate.
- Every day of every attested period goes into the count, and no other. Each has its own vessel's latest
  rating up to then, and the status of that vessel's stoppage if there is one.
- The days shown at sea, in dock, over the cap and lacking come from one record for each date in the
  window, so no date counts twice. Dock time never contributes more than its cap.
- `is_ready` and those days come from attested service alone.
- A forecast takes each date so far by the four steps above, and `assumed_days` counts those that it
  took under 2 or 4. It adds the confirmed postings' days to come, and then tries each option by
  itself. Here too each date counts once, and dock time stays within its cap.
- An option that began before today is listed as missed. Any other that overlaps a confirmed posting
  is listed as clashing. All the rest are tried.
- Each `ready_on` is the first day from today on which every requirement is met, each in that day's
  own window. They stay met through `ready_until` and no longer. If there's no date, no day would do.
- If no period covers a confirmed posting's days so far, then submitting them as posted, and having
  them attested, moves none of a forecast's dates. This relies on the database's check that confirmed
  postings don't overlap, and isn't proved of a rotation's dates.
- Each option's dates go with its own id. No option that's tried is sooner than `soonest`. An option is
  only recommended if it's sooner than taking none, and the one planned first wins a tie.
- Each day of each pending or attested period is in one stretch, with its rank, power and status, and
  no other day is. At most one stretch counts for a date, and only an attested period's. They add up
  to the days shown as progress, and the dock cap goes to the oldest days.
- A rotation has only options that the forecast tries, in order of date. They don't overlap, and each
  has its leave. `too_close_posting_ids` lists exactly the options whose leave would fall in a pending
  or attested period, or in a confirmed posting.
- A rotation's `lacking_days` and dates are what she'd have if she took its options and no others.
- The rotation that's shown is the best by the four steps under "The rotation", so no other makes her
  ready sooner. If it leaves her lacking nothing, `ready_on` is `closest_on`, and otherwise it's null.
  Both of these assume that no attested period ends after today. Refusing such a period is only tested.
- If the rotation's options are confirmed, and nothing else changes, the forecast's `as_confirmed` has
  the rotation's `ready_on` and `ready_until`.

### Proved of every route that writes a period
- Nobody attests to their own service. Only a chief of the vessel decides a period, in their own name.
- Only its engineer adds or removes a period, and only as a pending one. Its engineer, vessel, rank
  and dates never change.
- A decision is final, except that the office can void an attestation.

These are proved of accounts, so someone with two can attest from one to the other's service. They
don't cover migrations or other programs. And they rely on code that isn't proved:
- src/access.stet says who is calling, whether they're in the office, and of which vessels they're a
  chief. That includes a sign-off's check for `not_chief`.
- `period_changes.update` puts each change through the rules, and the library (server/db_group, which
  is experimental) locks, loads and saves the row. The compiler keeps other statements from writing
  the table, as long as src/access.stet only gives it out for reading.

### Checked by the database, on every write from any program
- Nobody is recorded as deciding their own period. Whoever is recorded was a chief of the vessel when
  they decided it.
- A period begins as pending, is never edited, and is kept once it's decided.
- A vessel's stoppages don't overlap, and nor do a person's confirmed postings.
- A new account can't repeat a staff number, unless another program marks it `is_second_account`.
  NOTES.md says which spellings are the same.
- The admin has no token but ADMIN_TOKEN.

### Only tested
Nothing in this list is proved, so it's only known to hold in the cases that the tests try.
- The queries load the right rows in the right order, and all of them are handed on to the count. One
  query leaves out the postings that have ended, and another finds those of them that a rotation's
  leave could reach.
- Each route passes on the right engineer, certificate and date, and writes the right JSON.
- The stretches are in order, each has the right `reason`, and of two equal records of a date, the one
  that was submitted first counts.
- A valid submission or decision is accepted, and is saved as it was sent.
- Each period is shown with its own engineer's name and staff number.
- A sign-off takes just that vessel's periods up to `up_to_id`, 100 at most. Its reply lists just those,
  even when others sign, decide or withdraw at once.
- A vessel's periods appear in order of id, so a chief who reads that vessel's list signs none off unseen.
- A confirmation takes effect for just its postings, and for all or none, even when several are sent at
  once. One that's refused gets the right reason. The database's constraint is what finds an overlap.
- A posting stops being confirmed only if the office says so, or removes it.
- Postings and stoppages that are sent at once promptly get answers that they could have got in turn.
- The database's check of staff numbers knows every invisible character and dash in Unicode 17.
- A blank name is refused, and so is a share for part power that doesn't name its power.
- A token stops working once it's replaced or revoked.
- Callers see only what the table of routes allows them, and only the office changes anything but a
  period. One test runs with and without an engineer's period and posting, and compares all that
  outsiders are sent.

### Running the checks
`stet prove --thorough` checks the proofs, and `stet test --thorough --scripts` runs the tests.
- Each subject's tests are beside its module, as src/postings.tests is. The helpers that they share are
  in src/scenes.tests, and src/main.tests has the tests that try every route.
- src/drawn_careers.tests sends random careers through the routes, and compares their progress, stretches
  and rotations with a count by hand (src/by_hand.tests). It also checks that asking for a rotation
  changes nothing, which the compiler sees to for every route that only reads.
- test/largest.py runs the built server with its quotas full, and with the options that give a rotation's
  search the most work.
- test/races.py sends the built server postings, stoppages, confirmations and sign-offs at once.
