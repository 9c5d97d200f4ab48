# Reviews

## 2027-01-07, of 7a76e71
Two bugs, and none in the counting, the forecast, the rotation or the sign-off. Days below are counted
from today, which is 0.

### Bugs, worst first
**1. A staff number pasted with invisible direction marks gets a second account.**
- Input: the office adds Cy with `"staff_number": "E-3"`, and adds him again with `"\u202aE-3\u202c"`.
  Text that's copied from a contact card or a chat often has those marks, and the two look the same.
- Right answer: 409 `staff_number_taken`, as `"\u200eE-3"` gets. NOTES.md says that two numbers are the
  same if they differ only in common invisible characters, so that nobody has a second account to attest
  from. It doesn't list them, and I take these to be common.
- What it did: 201. Once the second account was a vessel's chief, it attested to the first's period of
  -400 to -1, and Cy was ready for a certificate of 360 days. `"\u202dE-3\u202c"` and `"\u2066E-3\u2069"`
  got 201 too. So did `"E-17e\u200b\u0301"` beside `"E-17é"`, though each of its differences is known.

**2. Overlapping postings or stoppages that are sent at once can all hang for 30 s, and all fail.**
- Input: 12 calls at the same moment of `POST /postings`, for one engineer, with `is_confirmed` true and
  overlapping days. Or 12 of `POST /vessels/:id/stoppages`, for one vessel, with overlapping days. Repeat
  with a new engineer or vessel until it shows.
- Right answer: one gets 201 and the rest 409 `overlap`, promptly, as when they're sent in turn.
- What it did: all 12 got 503 after 30 s, and nothing was saved. That was in 2 of 118 rounds for postings,
  2 of 50 for stoppages, and 1 of 250 for confirming by `PUT /postings/:id`. The log reports deadlocks.
  With just 3 callers, 17 of 104 rounds took 2 to 9 s, and with 6 some took 22 s. Even with 2, the loser
  mostly gets 409 "it already exists", without the code `overlap`.
- `POST /postings/confirm` was never slow, in 250 rounds. `GET /me` wasn't held up meanwhile.

### For the owner to decide
README.md or NOTES.md names each of these, and I saw each happen. The first two were kept on purpose.
- A chief who was named today attested to 401 days from twenty years ago, which made someone ready.
- Attesting more service can undo readiness. With 30 of 30 days in dock, half a day at sea left 29.5.
- The office can issue itself a chief's token and attest with it. The record names only the chief.
- Someone who lacked 30 days came home yesterday from a confirmed posting of 40. Until she submits it,
  her forecast sends her on another posting, and nothing in it says that days were left out.
- A rejected period hides a confirmed posting's days, even if it was rejected for naming the wrong vessel.
  Someone who was 21 days into a posting of 36, and needed 30, was given no date.
- Someone whose last day in too low a rank was attested today, and who joins a 30-day posting today,
  is given no date for a requirement of 30 days.
- Confirming doesn't check leave, so two postings with no day between them were confirmed. And an option
  that `POST /postings/confirm` refuses as `sailed` can be confirmed by `PUT /postings/:id`.
- A chief can't bring `still_pending` to 0 while their own periods are waiting (NOTES.md's open question).
- A chief who has been relieved still gets a sign-off's reply, with its names, under the same key.

### What I tried
All of it was on the built server, with Postgres 15.
- 600 drawn careers, with overlaps, refits, stoppages, every state of a period, and postings around today.
  Their progress, the totals of their stretches, their forecasts, sign-offs and rotations agreed with a
  separate count in Python. Confirming each rotation kept its dates.
- Three chiefs signing off while up to 25 engineers submitted and withdrew. Then two copies of the server,
  one killed 14 times, with retries under the same key. No period was lost, doubled or signed unseen.
- Strangers, a chief reaching for someone's progress or postings, a replaced token, and a key that's
  reused by another person or for another request. Paging as a chief, and through some 2,600 engineers.
- Odd numbers, dates, names and query strings, and repeating a sign-off whose reply was 100 KB.
- Six hard layouts of 20 postings, with 36,600 days served, 1,000 stoppages and 10 requirements. The
  slowest rotation took 1.1 s.

## 2027-01-07, of 3bcbe7d
A second look at the same code, where the review above didn't go. I found no new bug. Its two are still
open, and I didn't try them again.

### For the owner to decide
I saw each of these happen. The first four can give credit or an attestation that nobody meant to.
- A requirement with `part_power_percent` 50, and `part_power_kw` left out, gives half credit on any engine.
  60 days on a vessel of 0 kW made someone ready for 30 days at 3,000 kW.
- A docking that overruns its expected end counts as sea time until the office corrects it. With just the
  first 30 of her 90 days in dock recorded, someone was ready for 90 days, under a dock cap of 30.
- Staff numbers that look the same can be two accounts. Beside `E-3`, one with a non-breaking hyphen
  (U+2011), an en dash or a Cyrillic `Е` got 201, and the first of those attested to `E-3`'s service. And
  `οδος1` got 201 beside `ΟΔΟΣ1`. `GET /people` doesn't show which old accounts are `is_second_account`.
- Rule 14 only holds if the chief reads one vessel's list, as README.md says to. Cy, a chief of Tern and Gull,
  read `GET /periods?state=pending` while Ann's period 2, on Tern, was still being saved (I held it up with a
  lock). He saw only period 3, on Gull. Signing off Tern up to 3 attested to hers unseen.
- `PUT /postings/:id` without `is_confirmed` unconfirms a posting. Extending one for someone who was aboard
  made it missed, and took away her date. `POST /postings/confirm` then refused it as `sailed`.
- The office can't clear a pending period, and the forecast assumes it however old it is. One from ten years
  ago, on a vessel with no chief, gave `ready_on` today and an empty rotation to someone with no attested day.
  The rotation's reply has no `assumed_days` to warn of that.
- Someone who submits day by day is shut out for good after 2,000 periods, or five and a half years aboard.
  Decided periods can't be removed, and voiding one makes no room.
- A misspelled name in a query is ignored, though one in a body gets 400. `rotation?leave_day=30` planned two
  postings back to back. The reply does say that `leave_days` is 0.
- `GET /certificates/:id/progress` can get 500, "needs more CPU time", if three or more are running at once over
  careers of 2,000 periods. On one core, with each period on its own vessel of 100 ratings, that hit 15 of 19
  rounds of three calls. On four cores it was 3 calls in over 3,000, and with 200 periods each it was none.
  I take it to be the library's limit on heavy callers, so I don't count it as a bug.
- `/healthz` answers 200 while the database is unreachable, and `GET /me` gets 503.

### What I tried
All of it was on the built server, with Postgres 15. I didn't try a request that spans midnight.
- 500 drawn careers, some in 1950, across 1970 and across a leap day, with ratings, stoppages and certificates
  corrected along the way. Each day's `reason`, share and period, and the order of the stretches, agreed with
  a separate count in Python. So did which stoppages were refused as overlapping.
- Cutting the database's connections 1,464 times while eight engineers submitted and withdrew, and two chiefs
  signed off, with retries under the same key. Nothing was lost or doubled, and each reply had just its own.
- A distant database. With 30 submissions for one vessel at once, the last took 1 s at 2 ms a round trip, and 7 s
  at 20 ms. At 80 ms, 24 of 60 got 503.
- Up to 60 callers at once on writes that don't clash, on one certificate, rating or key, and on the quota of
  postings. Eight on the quota of days. A sign-off racing a relief, a rejection and a void, and a confirmation
  racing an edit or a removal. Each answer was one that some order of the calls would give.
- Upgrading a database from the first build (630b55d), with that still running and three new copies starting at
  once. Then a dump and restore, and a new ADMIN_TOKEN. And a server whose time zone was already in tomorrow.
- A fleet of 20,000 engineers, 500 vessels and a million periods. Once the tables were analyzed, no call took
  half a second, and paging through everyone's progress gave each once, in 56 s. A reply of 35,679 stretches
  took 0.2 s.
- README.md's example, which gives the figures that it says.
