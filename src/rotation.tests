// Scenes of asking for a rotation.
import keys { KeyChecks }
import server/scenarios
import ./by_hand { date }
import ./scenes {
  Crew, a_month, a_year, aboard, add_engineer, add_vessel, certificate_json, crew_lacking_sixty,
  fake_keys, office, ready, refusal, short, stop, with_server,
}

with scenarios
with Keys, KeyChecks = fake_keys()

// ## The best rotation

test "a rotation combines postings where no one of them would do" {
  with_server(() => {
    crew = Crew([a_year], kw: 4500)
    (a, b, c) = (crew.add_option(10, 129), crew.add_option(200, 319), crew.add_option(390, 509))
    expect crew.outcome() == "null null null"
    for leave in [0, 70] {
      expect crew.rotation(leave) == ready([a, b, c], 509, 1835).json(leave)
    }

    expect crew.rotation(71) == short([a, c], 509, [120]).json(71)
    expect office().get("{crew.path()}/rotation").body == crew.rotation()
  })
}

test "two postings can be sooner than the soonest one, unless she needs leave between them" {
  with_server(() => {
    (crew, small) = (Crew([a_year], kw: 4500), add_vessel("Skua", 1000))
    _ = crew.serve(-500, -301)
    _ = crew.plan(5, 104, vessel: small)
    (b, _, d) = (crew.add_option(30, 129), crew.add_option(105, 204), crew.add_option(130, 229))
    e = crew.add_option(40, 299)
    expect crew.outcome() == "{e} {date(199)} {date(1425)}"
    expect crew.rotation() == ready([b, d], 189, 1365).json(0)
    expect crew.rotation(1) == ready([e], 199, 1425).json(1)
  })
}

test "of rotations that are ready on the same day, the fewest options and first planned win" {
  with_server(() => {
    crew = crew_lacking_sixty()
    (a, b) = (crew.add_option(10, 39), crew.add_option(40, 69))
    (c, d) = (crew.add_option(10, 100), crew.add_option(10, 200))
    expect crew.rotation() == ready([c], 69, 1356).json(0)

    for id in [c, d] { expect office().delete("/postings/{id}").status() == 204 }
    expect crew.rotation() == ready([a, b], 69, 1325).json(0)

    _ = crew.serve(-200, -141)
    expect crew.rotation() == ready([], 0, 1325).json(0)
  })
}

test "a rotation allows for old service dropping out, and is empty if she's closest today" {
  with_server(() => {
    crew = Crew([a_year], kw: 4500)
    _ = crew.serve(-1820, -1471)
    (a, b, c) = (crew.add_option(20, 139), crew.add_option(200, 319), crew.add_option(380, 499))
    expect crew.lacking() == "10.00"
    expect crew.rotation() == ready([a, b, c], 499, 1845).json(0)

    expect office().delete("/postings/{c}").status() == 204
    expect crew.rotation() == short([], 0, [10]).json(0)
  })
}

test "a rotation's options share one dock cap, and are chosen for all the requirements together" {
  with_server(() => {
    (crew, skua) = (crew_lacking_sixty(), add_vessel("Skua", 4500))
    (a, b) = (crew.add_option(10, 49), crew.add_option(100, 159))
    _ = (stop(crew.vessel, 10, 39), stop(crew.vessel, 100, 129))
    expect crew.rotation() == ready([a, b], 149, 1335).json(0)

    as_second = Requirement {
      days: 20,
      min_rank: :second,
      full_power_kw: 3000,
      dock_percent: 0,
      dock_cap_days: 0,
    }

    _ = office().put("/certificates/{crew.certificate}", certificate_json([a_year, as_second]))
    expect crew.rotation() == short([a, b], 149, [0, 20]).json(0)

    plan = aboard(skua, 140, 199, "second").put("engineer_id", crew.ann.id)
    c = office().post("/postings", plan.finish()).int_at("id")
    expect crew.rotation()
      == by_hand.Rotation { ..ready([a, c], 159, 1365), lacking: [0, 0] }.json(0)
  })
}

test "a rotation assumes a pending period however old it is, until a chief rejects it" {
  with_server(() => {
    crew = Crew([a_month], kw: 4500)
    id = crew.serve(-3700, -3601, fate: :pending)
    expect crew.lacking() == "30.00" and crew.progress().json_at("is_ready") == "false"
    expect crew.forecast("assumed_days") == "100"
    expect crew.rotation() == ready([], 0, none).json(0)

    expect refusal(office().post("/periods/{id}/void", "")) == "409 not_attested"
    expect office().post("/periods/{id}/reject", "").status() == 403
    expect crew.chief.reject(id).status() == 200
    expect crew.rotation() == short([], 0, [30]).json(0)
  })
}

// ## Leave

test "an option is too close if its leave falls in a confirmed posting, even one that has ended" {
  with_server(() => {
    crew = Crew([a_year], kw: 4500)
    _ = (crew.serve(-500, -301), crew.serve(-200, -151, fate: :pending))
    _ = (crew.add_confirmed(-40, -11), crew.add_confirmed(100, 129))
    (a, b, c) = (crew.add_option(19, 60), crew.add_option(20, 49), crew.add_option(50, 70))
    (d, _, _) = (crew.add_option(160, 260), crew.add_option(-1, 18), crew.add_option(120, 150))
    expect crew.rotation(30)
      == by_hand.Rotation { ..ready([b, d], 209, 1376), too_close: [a, c] }.json(30)
    expect crew.rotation() == ready([b, c, d], 188, 1397).json(0)
  })
}

test "leave may fall in a period only if that was rejected or voided" {
  fate = each(by_hand.Fate.all)
  with_server(() => {
    crew = Crew([a_year], kw: 4500)
    _ = crew.serve(-366, -365, fate: fate)
    (now, _) = (crew.add_option(0, 9), crew.add_option(1, 9))
    too_close = crew.ask_rotation("?leave_days=365").json_at("too_close_posting_ids")
    expect too_close == if fate is :rejected | :voided { copy "[]" } else { "[{now}]" }
  })
}

test "an option that begins today needs leave up to yesterday, and today counts once" {
  with_server(() => {
    crew = Crew([a_year], kw: 4500)
    _ = (crew.serve(0, 0), crew.add_confirmed(-9, -4))
    (now, next) = (crew.add_option(0, 9), crew.add_option(1, 9))
    expect crew.rotation(3)
      == by_hand.Rotation { ..short([now], 9, [350]), too_close: [next] }.json(3)
    expect crew.rotation(4)
      == by_hand.Rotation { ..short([], 0, [359]), too_close: [now, next] }.json(4)
  })
}

test "only the engineer and the office see her rotation, for leave of up to a year" {
  with_server(() => {
    crew = Crew([a_year], kw: 4500)
    _ = (crew.serve(-9, -1), crew.add_option(10, 129))
    for outsider in [add_engineer("bo"), crew.chief] {
      expect outsider.client.get("{crew.path()}/rotation").status() == 404
    }

    expect office().get("/certificates/99/progress/{crew.ann.id}/rotation").status() == 404
    expect crew.ask_rotation("?leave_days=0").body == crew.rotation()
    for bad in ["-1", "366", "x", "1.5", "", "1&leave_days=2"] {
      expect crew.ask_rotation("?leave_days={bad}").status() == 400
    }
  })
}

test "a misspelled leave_days is ignored, and one that's out of range is refused before a 404" {
  with_server(() => {
    crew = Crew([a_month], kw: 4500)
    (a, b) = (crew.add_option(1, 15), crew.add_option(16, 30))
    expect crew.ask_rotation("?leave_day=30").body == ready([a, b], 30, none).json(0)
    expect crew.rotation(30) == short([a], 15, [15]).json(30)
    expect crew.chief.client.get("{crew.path()}/rotation?leave_days=30").status() == 404
    expect crew.chief.client.get("{crew.path()}/rotation?leave_days=366").status() == 400
  })
}
