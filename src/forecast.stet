// Finds when an engineer will meet all of a certificate's requirements. Each day is tallied in its
// own window, since old service drops out while new service is earned.
import time { DayNumber }
import ./credit { DayAboard, Requirement, points_per_day }
import ./ledger { Ledger, counted, last_date }

// Ready on `first` and each day through `last`. If that's none, readiness never lapses.
pub data Spell { first: DayNumber, last: DayNumber? }

pub spec fn is_ready(requirements: [Requirement], record: [DayAboard], day: Int) -> Bool {
  every requirement in requirements {
    counted(requirement, record, day) >= requirement.days * points_per_day
  }
}

// Whether `found` is the first unbroken run of ready days from `today` on.
pub spec fn is_first_spell(
  requirements: [Requirement],
  record: [DayAboard],
  today: Int,
  found: Spell?,
) -> Bool {
  spell = found
    else return every day in today..=last_date { not is_ready(requirements, record, day) }
  today <= spell.first
    and is_ready(requirements, record, spell.first)
    and (every day in today..spell.first { not is_ready(requirements, record, day) })
    and (every day in spell.first..=(spell.last else last_date) {
      is_ready(requirements, record, day)
    })
    and (if spell.last is some(last) {
      spell.first <= last and not is_ready(requirements, record, last + 1)
    } else {
      true
    })
}

pub fn first_spell(requirements: [Requirement], record: [DayAboard], today: DayNumber) -> Spell? {
  claim is_first_spell(requirements, record, today, result)

  ledgers = requirements.map(requirement => Ledger(requirement, record))

  // Nothing is gained after the last day aboard, and nothing is lost once every window has passed
  // it.
  last_aboard = max(today, record.max_by(aboard => aboard.day)?.day else today)
  longest = requirements.map(requirement => requirement.window_days else 0).max() else 0
  settled = min(last_aboard + longest, last_date)

  first = first_day_that(true, ledgers, requirements, record, today, last_aboard) else {
    prove every day in last_aboard..=last_date { not is_ready(requirements, record, day) } by {
      no_gain_ashore(requirements, record, last_aboard, day)
    }

    return none
  }

  lapse = first_day_that(false, ledgers, requirements, record, first, settled) else {
    prove every day in settled..=last_date { is_ready(requirements, record, day) } by {
      if settled < day {
        no_loss_once_settled(requirements, record, last_aboard, settled, day)
      }
    }

    return Spell { first, last: none }
  }

  Spell { first, last: lapse - 1 }
}

// Returns the first day in `from..=to` whose readiness is `wanted`.
fn first_day_that(
  wanted: Bool,
  ledgers: [Ledger],
  requirements: [Requirement],
  record: [DayAboard],
  from: DayNumber,
  to: DayNumber,
) -> DayNumber? {
  proved require ledgers.size == requirements.size
    and every i in 0..ledgers.size { ledgers[i].is_of(requirements[i], record) }
  claim if result is some(found) {
    from <= found <= to and is_ready(requirements, record, found) == wanted
  }

  claim every day in from..(result else to + 1) { is_ready(requirements, record, day) != wanted }

  for day in from..to + 1 {
    prove every i in 0..ledgers.size {
      (ledgers[i].tally(day).lacking == 0)
        == (counted(requirements[i], record, day) >= requirements[i].days * points_per_day)
    } by {
      ledger.tally_is_right(ledgers[i], requirements[i], record, day)
    }

    if ledgers.all(each => each.tally(day).lacking == 0) == wanted { return day }
  }

  none
}

// ## Choosing a posting

// `best` is the option that makes them ready soonest, if any is sooner than taking none.
pub data Comparison { planned: Spell?, with_option: List<Spell?>, best: Size? }

pub spec fn Comparison.soonest(self) -> Spell? {
  if @best is some(at) { try @with_option.get(at) } else { @planned }
}

fn is_sooner(spell: Spell?, than: Spell?) -> Bool {
  found = spell else return false
  if than is some(other) { found.first < other.first } else { true }
}

// Tries `record` by itself, and then with each option in turn. In a tie, the first option is best.
pub fn compare(
  requirements: [Requirement],
  record: [DayAboard],
  options: [List<DayAboard>],
  today: DayNumber,
) -> Comparison {
  claim is_first_spell(requirements, record, today, result.planned)
  claim result.with_option.size == options.size and every at in 0..options.size {
    is_first_spell(requirements, record + options[at], today, result.with_option[at])
  }

  // Nobody is sent on a posting that they don't need: without it, they wouldn't be ready by then.
  claim if result.best is some(at) {
    at < options.size
      and result.with_option[at] is some(spell)
      and every day in today..=spell.first { not is_ready(requirements, record, day) }
  }

  // Of options that tie, the first is named.
  claim if result.best is some(at) and result.with_option[at] is some(spell) {
    every earlier in 0..at {
      not is_ready(requirements, record + options[earlier], spell.first)
    }
  }

  // No other choice would have made them ready on an earlier day.
  claim every day in today..(result.soonest()?.first else last_date + 1) {
    not is_ready(requirements, record, day)
      and every option in options { not is_ready(requirements, record + option, day) }
  }

  planned = first_spell(requirements, record, today)
  with_option = options.map(option => first_spell(requirements, record + option, today))
  var best: Size? = none, soonest = planned
  for at, spell in with_option {
    invariant if best is some(chosen) {
      chosen < at and soonest == with_option[chosen] and is_sooner(soonest, planned)
    } else {
      soonest == planned
    }

    invariant every earlier in 0..at { not is_sooner(with_option[earlier], soonest) }

    if is_sooner(spell, soonest) {
      best = at
      soonest = spell
    }
  }

  Comparison { planned, with_option, best }
}

// ## Proofs

proof fn no_gain_ashore(
  requirements: [Requirement],
  record: [DayAboard],
  last: DayNumber,
  day: Int,
) {
  require last <= day, every aboard in record { aboard.day <= last }
  claim if is_ready(requirements, record, day) { is_ready(requirements, record, last) }

  prove every requirement in requirements {
    counted(requirement, record, day) <= counted(requirement, record, last)
  } by {
    ledger.never_grows_ashore(requirement, record, last, day)
  }
}

proof fn no_loss_once_settled(
  requirements: [Requirement],
  record: [DayAboard],
  last: DayNumber,
  settled: Int,
  day: Int,
) {
  require last <= settled <= day, every aboard in record { aboard.day <= last }
  require every requirement in requirements { last + (requirement.window_days else 0) <= settled }
  claim if is_ready(requirements, record, settled) { is_ready(requirements, record, day) }

  prove every requirement in requirements {
    counted(requirement, record, day) == counted(requirement, record, settled)
  } by {
    ledger.settles_ashore(requirement, record, last, settled, day)
  }
}
