// Shows what an engineer has toward a certificate, what they lack, and when they could advance.
import error
import json { Json }
import time { Date }
import server/db { Page }
import server/http { MaybeStaff }
import server/verbs { Verbs }
import ./access { Person }
import ./career { Career }
import ./certificates { Certificate }
import ./credit { Kilowatts, Rank, Requirement, Status }
import ./fields { Days, Paging }
import ./forecast
import ./ledger
import ./plans { Forecast, Outcome, Plans, Rotation }
import ./search { LeaveDays }
import ./stretches { Counts, Reason, Stretch }

pub fn add_routes(edit router: http.Router<Text>) {
  router.read("GET /certificates/:certificate_id/progress", list_progress)
  router.read("GET /certificates/:certificate_id/progress/:engineer_id", show_progress)
  router.read(
    "GET /certificates/:certificate_id/progress/:engineer_id/stretches/:number",
    show_stretches,
  )
  router.read("GET /certificates/:certificate_id/progress/:engineer_id/rotation", show_rotation)
}

data Progress is Json {
  engineer: Person,
  today: Date,
  is_ready: Bool,
  requirements: List<Standing>,
  forecast: Forecast,
}

data Standing {
  number: Int,
  requirement: Requirement,
  sea_days: Days,
  dock_days: Days,
  dock_days_over_cap: Days,
  lacking_days: Days,
  soonest: Outcome,  // For this requirement by itself.
}

// Whether each of its figures is the count of the attested days toward its own requirement.
spec fn Standing.is_of(self, career: Career, today: Int) -> Bool {
  points = ledger.in_window(@requirement, career.attested(), today)
  @sea_days.units == points.sea
    and @dock_days.units == min(points.dock, @requirement.dock_cap_days * 100)
    and @dock_days_over_cap.units == points.dock - @dock_days.units
    and @lacking_days.units == max(@requirement.days * 100 - @sea_days.units - @dock_days.units, 0)
    and @soonest.is_soonest(career, [@requirement], today)
}

spec fn Progress.is_of(self, career: Career, certificate: Certificate, today: Date) -> Bool {
  (requirements, day) = (certificate.requirements, today.day_number())
  @engineer == career.engineer
    and @today == today
    and @is_ready == forecast.is_ready(requirements, career.attested(), day)
    and @forecast.is_of(career, requirements, day)
    and @requirements.size == requirements.size
    and every at, standing in @requirements {
      standing.number == at + 1
        and standing.requirement == requirements[at]
        and standing.is_of(career, day)
    }
}

fn show_progress(
  user: MaybeStaff<Text>,
  request: http.Request,
  certificate_id: Int,
  engineer_id: Int,
) -> Progress {
  today = fields.today()
  (certificate, loaded) = db.snapshot(tx => {
    (certificates.find(edit tx, certificate_id), career.load(edit tx, user, engineer_id, today))
  })

  request.compute(() => progress_of(loaded, certificate, today))
}

// A career at the quotas takes over a second, and a request is stopped after ten. So a page ends
// early once it has taken this long.
const page_time = 2s

// The office gets every engineer. Each is loaded and worked out in turn, so that only one career is
// in memory, and no database connection is held during the work.
fn list_progress(
  user: MaybeStaff<Text>,
  request: http.Request,
  certificate_id: Int,
  paging: Paging,
) -> Page<Progress> {
  today = fields.today()
  deadline = Clock.monotonic() + page_time
  certificate = db.snapshot(tx => certificates.find(edit tx, certificate_id))
  engineers = access.visible_people(user).where("role = 'engineer'")
  wanted = paging.page()

  var page = Page<Progress> { items: [], next: wanted.after }
  loop {
    one = db.page<Person>(engineers, "id", db.PageRequest { after: page.next, limit: 1 })
    for engineer in one.items {
      loaded = db.snapshot(tx => career.load(edit tx, user, engineer.id.value, today))
      page.items.push(request.compute(() => progress_of(loaded, certificate, today)))
    }

    page.next = one.next
    if page.next is none or page.items.size == wanted.limit or Clock.monotonic() > deadline {
      return page
    }
  }
}

fn progress_of(career: Career, certificate: Certificate, today: Date) -> Progress {
  claim result.is_of(career, certificate, today)

  attested = career.attested_days()
  plans = Plans(career, attested, today.day_number())
  var standings = List<Standing>()
  for at, requirement in certificate.requirements {
    tally = ledger.tally(requirement, attested, today.day_number())
    standings.push(Standing {
      number: at + 1,
      requirement,
      sea_days: fields.days(tally.sea),
      dock_days: fields.days(tally.dock),
      dock_days_over_cap: fields.days(tally.dock_over_cap),
      lacking_days: fields.days(tally.lacking),
      soonest: plans.forecast([requirement], tally.lacking == 0).soonest,
    })
  }

  is_ready = standings.all(standing => standing.lacking_days == 0)
  Progress {
    engineer: career.engineer,
    today,
    is_ready,
    requirements: standings,
    forecast: plans.forecast(certificate.requirements, is_ready),
  }
}

// ## Rotations

data Leave is http.Query { leave_days: LeaveDays = 0 }

fn show_rotation(
  user: MaybeStaff<Text>,
  request: http.Request,
  certificate_id: Int,
  engineer_id: Int,
  leave: Leave,
) -> Rotation {
  today = fields.today()
  (certificate, loaded, ended) = db.snapshot(tx => {
    wanted = certificates.find(edit tx, certificate_id)
    theirs = career.load(edit tx, user, engineer_id, today)

    // No option that's tried begins before today, so no leave reaches further back than this.
    recent = theirs.load_ended(edit tx, user, today, leave.leave_days)
    (wanted, theirs, recent)
  })

  request.compute(
    () => plans.rotation(loaded, ended, certificate.requirements, leave.leave_days, today)
  )
}

// ## Stretches

data Stretches is Json { today: Date, stretches: List<ShownStretch> }

data ShownStretch {
  period_id: Int,
  first_day: Date,
  last_day: Date,
  rank: Rank,
  power_kw: Kilowatts?,
  status: Status,
  counts: Counts,
  reason: Reason,
  percent: Int,
  counted_days: Days,
}

ShownStretch is Json { writes_null = true }

fn shown_stretch(stretch: Stretch) -> ShownStretch {
  claim result.period_id == stretch.period_id and result.percent == stretch.percent
  claim (result.rank, result.power_kw, result.status)
    == (stretch.first.rank, stretch.first.power_kw, stretch.first.status)
  claim result.first_day.day_number() == stretch.first.day
    and result.last_day.day_number() == stretch.last_day
  claim result.counted_days.units == (stretch.last_day - stretch.first.day + 1) * result.percent
  claim (result.counts == :fully) == (result.percent == 100)
    and (result.counts == :not_at_all) == (result.percent == 0)

  ShownStretch {
    period_id: stretch.period_id,
    first_day: Date.from_day_number(stretch.first.day),
    last_day: Date.from_day_number(stretch.last_day),
    rank: stretch.first.rank,
    power_kw: stretch.first.power_kw,
    status: stretch.first.status,
    counts: stretch.counts(),
    reason: stretch.reason,
    percent: stretch.percent,
    counted_days: fields.days(stretch.points()),
  }
}

// `number` says which of the certificate's requirements, counting from 1.
fn show_stretches(
  user: MaybeStaff<Text>,
  request: http.Request,
  certificate_id: Int,
  engineer_id: Int,
  number: Size,
) -> Stretches {
  today = fields.today()
  (certificate, loaded) = db.snapshot(tx => {
    (certificates.find(edit tx, certificate_id), career.load(edit tx, user, engineer_id, today))
  })

  requirement = certificate.requirements.get(number - 1)
    else fail error.not_found("There's no such requirement.")
  request.compute(() => stretches_of(loaded, requirement, today))
}

fn stretches_of(career: Career, requirement: Requirement, today: Date) -> Stretches {
  // So all that's claimed of `cut` is true of the reply.
  claim result.stretches
    == stretches.cut(requirement, career.days_served(), today.day_number()).map(shown_stretch)

  // The stretches add up to what's shown as progress, and those in dock stay within the cap.
  claim result.stretches.sum(shown => shown.counted_days.units)
    == ledger.counted(requirement, career.attested(), today.day_number())
  claim result.stretches.sum(shown => if shown.status == :in_dock {
    shown.counted_days.units
  } else {
    0
  }) <= requirement.dock_cap_days * 100

  cut = stretches.cut(requirement, career.days_served(), today.day_number())
  Stretches { today, stretches: cut.map(shown_stretch) }
}
