# Notes

## Open questions
None.

## Rules that must always hold
1. No calendar day counts twice toward one requirement. Nor does it in a forecast, whatever periods
   and postings cover it.
2. Nobody attests to their own service, not even by signing off their vessel.
3. Dock time never contributes more than its cap, even if it's only assumed.
4. A forecast allows for old service dropping out of the window: on the date that it gives, every
   requirement is met, and on no earlier one from today on.
5. Only service that a chief has attested makes me ready, or shows as days that I've earned. It can't
   be altered afterward.
6. The posting that's recommended is the one that makes me ready soonest, and is never an option
   that has sailed.
7. Another engineer can't see or change my record, except that a chief sees service on their vessels,
   with my name and staff number.
8. If no period covers my confirmed posting's days so far, then submitting them as posted, and having
   them attested, moves none of my forecast's dates.
9. My rotation never overlaps itself or cuts into my leave, and no other that keeps to that would make
   me ready sooner.
10. If the office confirms my rotation, `as_confirmed` then has the same `ready_on` and `ready_until`.
    Asking for a rotation changes nothing.
11. A confirmation takes effect for all of its postings or for none. My posting stops being
    confirmed only if the office says so, or removes it.
12. Postings, confirmations and stoppages that are sent at once get answers that they could have got
    in turn.
13. A sign-off changes only its own vessel's pending periods up to `up_to_id`, and its reply lists just
    those that it attested, even when another chief signs at the same moment. If `up_to_id` is the last
    that I've read in that vessel's list, it never attests to a period that was saved after I read it.
14. Nobody gets a second account by writing my staff number another way. Two numbers are the same if
    they differ only in case, extra spaces, how an accent is typed, which dash they have (Unicode's dash
    punctuation, or the minus sign), or characters that Unicode calls default-ignorable. Beyond A to Z,
    case follows the database's locale. `E17`, `E-17` and `E-017` are three numbers, and each is shown
    as typed. The one exception is an account from before its spelling was checked, which works, and has
    `is_second_account` set in the table `person`.

## Other rules
- A day begins at midnight UTC. Dates are in the years 1950 to 2099.
- A name or a staff number of nothing but white space and default-ignorable characters gets 400.
- The office neither submits nor attests, but it issues every token, so it's trusted not to use them.
- An engineer's periods may overlap, but can't end after today. A promotion aboard is two periods.
- Ids are given out in order, so a new period's id shows about how many there are in all.
- Relieving a chief, or revoking their token, leaves their attestations standing.
- For a day, a chief who repeats a decision or a sign-off under the same `Idempotency-Key` gets the
  first reply again, even if they've since been relieved.
- A sign-off is refused for the first of these: the office (403), an `up_to_id` that's bad or doesn't
  fit in 64 bits (400), an unknown vessel (404), and `not_chief` (403). In one that's accepted, the
  chief's own periods don't use up any of the 100.
- A correction to a vessel or a certificate applies to all past service at once.
- Each requirement has its own dock cap, and one day can count toward several requirements.
- In the stretches, a date that two periods earn equally goes to the one that was submitted first. The
  other says `counted_elsewhere`, even if the date then earns nothing, as when it's over the dock cap.
- An option that has sailed stays in `missed_posting_ids` until it ends. They're in the order planned.
- Without an option, a forecast's `posting_id` is null if attested service is enough today. Otherwise
  it's the confirmed posting that covers `ready_on`, or null if none does.
- Two of a rotation's options may share the same days of leave between them.
- A `leave_days` that's empty or out of range gets 400, even for someone who'd otherwise get 404.
- A page of everyone's progress ends early after two seconds, so follow `next` until there's none.
- An engineer can have 2,000 periods, whose pending and attested days total up to 36,600, and 20
  postings that haven't ended, of up to 1,830 days each. A vessel can have 100 power ratings and 1,000
  stoppages, and a certificate 10 requirements.
