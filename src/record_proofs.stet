// Facts about the record of days that a forecast counts. The proofs about submitting and about the
// rotation both rely on them.
part of plans

spec fn is_submitted(career: Career, state: State, aboard: DayAboard) -> Bool {
  any period in career.periods {
    period.state == state
      and career.days_on(period.vessel_id, period.rank, period.first_day, period.last_day)
        .has(aboard)
  }
}

spec fn is_posted(career: Career, aboard: DayAboard) -> Bool {
  any posting in career.postings {
    posting.is_confirmed
      and career.days_on(posting.vessel_id, posting.rank, posting.first_day, posting.last_day)
        .has(aboard)
  }
}

// Says which days are in the record, leaving out their order.
proof fn what_is_taken(career: Career, today: Int, aboard: DayAboard) {
  claim as_confirmed(career, today).has(aboard)
    == (is_submitted(career, :attested, aboard)
      or (is_submitted(career, :pending, aboard)
        and aboard.day <= today
        and not is_attested(career, aboard.day))
      or (is_posted(career, aboard) and (aboard.day > today or is_blank(career, aboard.day))))

  prove career.attested().has(aboard) == is_submitted(career, :attested, aboard)
  prove career.submitted(:pending).has(aboard) == is_submitted(career, :pending, aboard)
  prove every posting in career.postings {
    if posting.is_confirmed and posted_days(career, posting, today).has(aboard) {
      unattested(career, today).has(aboard)
    }
  }

  prove if is_posted(career, aboard) and (aboard.day > today or is_blank(career, aboard.day)) {
    any posting in career.postings {
      posting.is_confirmed and posted_days(career, posting, today).has(aboard)
    }
  }
}

// Records that have the same days, in any order and however often, make someone ready alike.
proof fn ready_alike(requirements: [Requirement], a: [DayAboard], b: [DayAboard], day: Int) {
  require every aboard: DayAboard { a.has(aboard) == b.has(aboard) }
  claim is_ready(requirements, a, day) == is_ready(requirements, b, day)

  prove every requirement in requirements {
    ledger.counted(requirement, a, day) == ledger.counted(requirement, b, day)
  } by {
    ledger.counts_alike(requirement, a, b, day)
  }
}
