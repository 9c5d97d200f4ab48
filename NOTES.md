# Notes

## Open questions
None.

## Rules that must always hold
1. No calendar day counts twice toward one requirement. Nor does it in a forecast, whatever periods
   and postings cover it.
2. Nobody attests to their own service, not even by signing off their vessel.
3. Dock time never contributes more than its cap, even if it's only assumed.
4. A forecast allows for old service dropping out of the window: on the date that it gives, every
   requirement is met, and on no earlier one from today on.
5. Only service that a chief has attested makes me ready, or shows as days that I've earned. It can't
   be altered afterward.
6. The posting that's recommended is the one that makes me ready soonest, and is never an option
   that has sailed.
7. Another engineer can't see or change my record, except that a chief sees service on their vessels,
   with my name and staff number.
8. If no period covers my confirmed posting's days so far, then submitting them as posted, and having
   them attested, moves none of my forecast's dates.
9. My rotation never overlaps itself or cuts into my leave, and no other that keeps to that would make
   me ready sooner.
10. If the office confirms my rotation, `as_confirmed` then has the same `ready_on` and `ready_until`.
    Asking for a rotation changes nothing.
11. A confirmation takes effect for all of its postings or for none, even when several are sent at once.
12. A sign-off changes no period of another vessel, none with an id above `up_to_id`, and none that's
    already decided.
13. A sign-off's reply lists just the periods that it attested, even when another chief signs at the same
    moment.
14. A vessel's periods appear in order of id, so signing off up to the last that I've read in that
    vessel's list never attests to one that was saved after I read it.
15. Nobody gets a second account by writing my staff number with other dashes or invisible characters.
16. My posting stops being confirmed only if the office says so, or removes it.
17. Postings and stoppages that are sent at once get answers that they could have got in turn.

## Other rules
- A day begins at midnight UTC. Dates are in the years 1950 to 2099.
- A period can't end after today, and can't be edited. A promotion aboard is two periods.
- An engineer's periods may overlap. A vessel's stoppages may not, nor a person's confirmed postings.
- A stoppage needs a last day, so one that's under way has its expected end, to be corrected later.
- Any chief whom the office has named for a vessel may attest to any of its dates.
- A chief's decision is final. Rejected and voided periods stay on record, but have no stretches.
- Relieving a chief, or revoking their token, leaves their attestations standing.
- For a day, a chief who repeats a decision or a sign-off under the same `Idempotency-Key` gets the
  first reply again, even if they've since been relieved. So signing off the next 100 takes a new key.
- A chief's own periods don't use up any of a sign-off's 100.
- A sign-off is refused for the first of these: the office (403), a bad `up_to_id` (400), an unknown
  vessel (404), and `not_chief` (403). An `up_to_id` that doesn't fit in 64 bits is a bad one.
- The office neither submits nor attests, but it issues every token, so it's trusted not to use them.
- Staff numbers are unique, so that nobody has a second account to attest from. Two are the same if
  they differ only in case, extra spaces, how an accent is typed, which dash they have (Unicode's dash
  punctuation, or the minus sign), or characters that Unicode calls default-ignorable. Beyond A to Z,
  case follows the database's locale. `E17`, `E-17` and `E-017` are three numbers. Each is shown as typed.
- An account that repeated a staff number before that spelling was checked still works, and has
  `is_second_account` set in the table `person`.
- A name or a staff number of nothing but white space and default-ignorable characters gets 400. Any that
  were saved before that was checked are still shown.
- Ids are given out in order, so a new period's id shows about how many there are in all.
- A correction to a vessel or a certificate applies to all past service at once.
- Of two records of a date, time at sea that earns anything comes first, even where that lowers a
  total. After that, the higher rate does.
- A window is in days, so five years is entered as 1,826.
- Each requirement has its own dock cap, and one day can count toward several requirements.
- In the stretches, the dock cap goes to the oldest days, and a date that two periods earn equally
  goes to the one that was submitted first. The other says `counted_elsewhere`, even if the date
  then earns nothing, as when it's over the dock cap.
- A posting doesn't improve on a date that's attested, even if that date earned nothing.
- An option whose first day is before today isn't tried. Until it ends, it's listed only in
  `missed_posting_ids`, in the order planned. One that begins today is still tried.
- Any other option that shares a day with a confirmed posting that hasn't ended is listed in
  `clashing_posting_ids`, and isn't tried. Of options that tie, the one planned first is named.
- Without an option, a forecast's `posting_id` is null if attested service is enough today. Otherwise
  it's the confirmed posting that covers `ready_on`, or null if none does.
- Leave is only kept around a rotation's own options. So with `leave_days` of 0 nothing is too close,
  and two confirmed postings may be any distance apart.
- Leave may fall in a rejected or voided period, or in an option that isn't taken. Two options may
  share the same days of leave between them.
- A `leave_days` that's empty or out of range gets 400, even for someone who'd otherwise get 404.
- A page of everyone's progress ends early after two seconds, so follow `next` until there's none.
- An engineer can have 2,000 periods, whose pending and attested days total up to 36,600, and 20
  postings that haven't ended, of up to 1,830 days each. A vessel can have 100 power ratings and 1,000
  stoppages, and a certificate 10 requirements.
