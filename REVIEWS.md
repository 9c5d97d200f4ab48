# Reviews

## 2027-01-07, of 7a76e71
Two bugs, and none in the counting, the forecast, the rotation or the sign-off. Days below are counted
from today, which is 0.

### Bugs, worst first
**1. A staff number pasted with invisible direction marks gets a second account.**
- Input: the office adds Cy with `"staff_number": "E-3"`, and adds him again with `"\u202aE-3\u202c"`.
  Text that's copied from a contact card or a chat often has those marks, and the two look the same.
- Right answer: 409 `staff_number_taken`, as `"\u200eE-3"` gets. NOTES.md says that two numbers are the
  same if they differ only in common invisible characters, so that nobody has a second account to attest
  from. It doesn't list them, and I take these to be common.
- What it did: 201. Once the second account was a vessel's chief, it attested to the first's period of
  -400 to -1, and Cy was ready for a certificate of 360 days. `"\u202dE-3\u202c"` and `"\u2066E-3\u2069"`
  got 201 too. So did `"E-17e\u200b\u0301"` beside `"E-17é"`, though each of its differences is known.

**2. Overlapping postings or stoppages that are sent at once can all hang for 30 s, and all fail.**
- Input: 12 calls at the same moment of `POST /postings`, for one engineer, with `is_confirmed` true and
  overlapping days. Or 12 of `POST /vessels/:id/stoppages`, for one vessel, with overlapping days. Repeat
  with a new engineer or vessel until it shows.
- Right answer: one gets 201 and the rest 409 `overlap`, promptly, as when they're sent in turn.
- What it did: all 12 got 503 after 30 s, and nothing was saved. That was in 2 of 118 rounds for postings,
  2 of 50 for stoppages, and 1 of 250 for confirming by `PUT /postings/:id`. The log reports deadlocks.
  With just 3 callers, 17 of 104 rounds took 2 to 9 s, and with 6 some took 22 s. Even with 2, the loser
  mostly gets 409 "it already exists", without the code `overlap`.
- `POST /postings/confirm` was never slow, in 250 rounds. `GET /me` wasn't held up meanwhile.

### For the owner to decide
README.md or NOTES.md names each of these, and I saw each happen. The first two were kept on purpose.
- A chief who was named today attested to 401 days from twenty years ago, which made someone ready.
- Attesting more service can undo readiness. With 30 of 30 days in dock, half a day at sea left 29.5.
- The office can issue itself a chief's token and attest with it. The record names only the chief.
- Someone who lacked 30 days came home yesterday from a confirmed posting of 40. Until she submits it,
  her forecast sends her on another posting, and nothing in it says that days were left out.
- A rejected period hides a confirmed posting's days, even if it was rejected for naming the wrong vessel.
  Someone who was 21 days into a posting of 36, and needed 30, was given no date.
- Someone whose last day in too low a rank was attested today, and who joins a 30-day posting today,
  is given no date for a requirement of 30 days.
- Confirming doesn't check leave, so two postings with no day between them were confirmed. And an option
  that `POST /postings/confirm` refuses as `sailed` can be confirmed by `PUT /postings/:id`.
- A chief can't bring `still_pending` to 0 while their own periods are waiting (NOTES.md's open question).
- A chief who has been relieved still gets a sign-off's reply, with its names, under the same key.

### What I tried
All of it was on the built server, with Postgres 15.
- 600 drawn careers, with overlaps, refits, stoppages, every state of a period, and postings around today.
  Their progress, the totals of their stretches, their forecasts, sign-offs and rotations agreed with a
  separate count in Python. Confirming each rotation kept its dates.
- Three chiefs signing off while up to 25 engineers submitted and withdrew. Then two copies of the server,
  one killed 14 times, with retries under the same key. No period was lost, doubled or signed unseen.
- Strangers, a chief reaching for someone's progress or postings, a replaced token, and a key that's
  reused by another person or for another request. Paging as a chief, and through some 2,600 engineers.
- Odd numbers, dates, names and query strings, and repeating a sign-off whose reply was 100 KB.
- Six hard layouts of 20 postings, with 36,600 days served, 1,000 stoppages and 10 requirements. The
  slowest rotation took 1.1 s.
