// Scenes of the forecast.
import keys { KeyChecks }
import server/scenarios { day, kill, start, wait }
import ./by_hand { date }
import ./scenes {
  Crew, add_chief, add_vessel, crew_lacking_sixty, fake_keys, in_all, on, recently, stop,
  with_server,
}

with scenarios
with Keys, KeyChecks = fake_keys()

// ## The soonest posting

test "the soonest posting isn't the first to sail, if that vessel is small or goes into dock" {
  with_server(() => {
    crew = Crew([in_all])
    (small, docked) = (add_vessel("Skua", 750), add_vessel("Petrel"))
    _ = crew.serve(on("2026-01-01"), on("2026-03-11"))  // She lacks 30 days.
    _ = stop(docked, on("2027-04-06"), on("2027-05-31"))
    expect crew.outcome() == "null null null"

    _ = crew.plan(on("2027-04-01"), on("2027-07-31"), vessel: small)
    _ = crew.plan(on("2027-04-01"), on("2027-07-31"), vessel: docked)
    _ = crew.plan(on("2027-04-01"), on("2027-04-29"))
    for _ in 0..2 { _ = crew.plan(on("2027-04-20"), on("2027-07-31")) }
    expect crew.outcome("forecast.options.0") == "1 2027-05-30 null"
    expect crew.outcome("forecast.options.1") == "2 2027-06-15 null"
    expect crew.outcome("forecast.options.2") == "3 null null"
    expect crew.outcome() == "4 2027-05-19 null"
  })
}

test "a forecast allows for old service dropping out before the posting begins" {
  with_server(() => {
    crew = Crew([in_all, recently])
    _ = crew.serve(on("2026-10-01"), on("2026-12-30"))  // 91 days, of which 29 are recent.
    _ = crew.plan(on("2027-04-01"), on("2027-04-30"))
    expect crew.progress().json_at("requirements.1.lacking_days") == "1.00"
    expect crew.outcome("requirements.0.soonest") == "1 2027-04-09 null"
    expect crew.outcome() == "1 2027-04-30 2027-06-29"
  })
}

test "an option adds to the confirmed postings, unless it clashes with one" {
  with_server(() => {
    crew = Crew([Requirement { ..in_all, days: 40 }])
    _ = crew.plan(on("2027-04-01"), on("2027-04-30"), true)
    _ = crew.plan(on("2027-08-01"), on("2027-08-31"), true)
    _ = crew.plan(on("2027-04-30"), on("2027-06-30"))
    _ = crew.plan(on("2027-09-01"), on("2027-12-31"))
    expect crew.progress().json_at("forecast.clashing_posting_ids") == "[3]"
    expect crew.outcome() == "2 2027-08-10 null"

    _ = crew.plan(on("2027-06-01"), on("2027-06-30"))
    expect crew.outcome() == "5 2027-06-10 null"
    expect crew.outcome("forecast.as_confirmed") == "2 2027-08-10 null"
  })
}

test "readiness lapses on the day after the one that was forecast" {
  with_server(() => {
    crew = Crew([recently])
    _ = crew.serve(on("2026-12-04"), on("2027-01-02"))
    expect crew.outcome() == "null 2027-03-01 2027-03-03"
    for (days, is_ready) in [(2, "true"), (1, "false")] {
      kill()
      wait(day * days)
      start([])
      expect crew.progress().json_at("is_ready") == is_ready
    }

    expect crew.lacking() == "1.00" and crew.outcome() == "null null null"
  })
}

// ## Options that have sailed

test "an option that has sailed is listed as missed, and one that begins today is tried" {
  with_server(() => {
    crew = crew_lacking_sixty()
    (a, b) = (crew.add_option(-1, 100), crew.add_option(0, 100))
    expect crew.outcome() == "{b} {date(59)} {date(1366)}"
    expect crew.forecast("options") == "[{crew.forecast("soonest")}]"
    expect crew.forecast("missed_posting_ids") == "[{a}]"

    c = crew.add_confirmed(90, 200)
    expect crew.forecast("missed_posting_ids") == "[{a}]"
    expect crew.forecast("clashing_posting_ids") == "[{b}]" and crew.forecast("options") == "[]"
    expect crew.outcome() == "{c} {date(149)} {date(1376)}"
  })
}

test "an option is missed from its second day through its last" {
  with_server(() => {
    crew = crew_lacking_sixty()
    (later, earlier) = (crew.add_option(1, 2), crew.add_option(0, 1))
    expect crew.forecast("missed_posting_ids") == "[]"
    for missed in ["[{earlier}]", "[{later}]", "[]"] {
      kill()
      wait(day)
      start([])
      expect crew.forecast("missed_posting_ids") == missed
    }
  })
}

// ## Service that is assumed

test "a posting's past days count the same once they're attested, and today counts once" {
  with_server(() => {
    crew = Crew([recently])
    _ = crew.plan(on("2027-02-20"), on("2027-03-30"), true)
    expect crew.outcome() == "1 2027-03-21 2027-05-29"
    _ = crew.serve(on("2027-02-20"), on("2027-03-01"))
    expect crew.outcome() == "1 2027-03-21 2027-05-29"
    _ = crew.serve(on("2027-01-01"), on("2027-01-31"))
    expect crew.outcome() == "null 2027-03-01 2027-05-29"
  })
}

test "a posting doesn't displace a day that's already attested" {
  with_server(() => {
    crew = Crew([Requirement { ..in_all, days: 1 }])
    _ = stop(crew.vessel, on("2027-03-01"), on("2027-03-01"))
    _ = crew.serve(on("2027-03-01"), on("2027-03-01"))
    _ = crew.plan(on("2027-03-01"), on("2027-03-31"), true, add_vessel("Skua", 750))
    expect crew.outcome() == "null 2027-03-01 null"
  })
}

test "a posting doesn't improve on a day that's attested, even if it earned nothing" {
  with_server(() => {
    crew = Crew([Requirement { ..in_all, days: 1 }])
    _ = crew.serve(0, 0, "fourth")
    _ = crew.plan(0, 9, true)
    expect crew.outcome() == "1 {date(1)} null"
  })
}

test "someone who is aboard is ready on her present posting, submitted and attested or not" {
  with_server(() => {
    crew = crew_lacking_sixty()
    (present, later) = (crew.add_confirmed(-20, 40), crew.add_option(120, 240))
    for path in ["forecast.soonest", "forecast.as_confirmed", "requirements.0.soonest"] {
      expect crew.outcome(path) == "{present} {date(39)} {date(1326)}"
    }

    expect crew.outcome("forecast.options.0") == "{later} {date(39)} {date(1447)}"
    expect crew.forecast("assumed_days") == "21" and crew.lacking() == "60.00"
    (before, stretches) = (crew.progress(), crew.stretches())
    expect before.json_at("is_ready") == "false" and stretches.size == 1

    period = crew.serve(-20, 0, fate: :pending)
    expect crew.progress().body == before.body

    expect crew.chief.attest(period).status() == 200
    for field in ["soonest", "as_confirmed", "options"] {
      expect crew.forecast(field) == before.json_at("forecast.{field}")
    }

    expect crew.forecast("assumed_days") == "0" and crew.lacking() == "39.00"
  })
}

test "a posting's days that were rejected aren't assumed, until she submits them again" {
  with_server(() => {
    crew = crew_lacking_sixty()
    (present, later) = (crew.add_confirmed(-20, 40), crew.add_option(120, 240))
    _ = crew.serve(-20, -11, fate: :rejected)
    expect crew.outcome() == "{later} {date(128)} {date(1437)}"
    expect crew.outcome("forecast.as_confirmed") == "null null null"
    expect crew.forecast("assumed_days") == "11"

    _ = crew.serve(-20, -11, fate: :pending)
    expect crew.outcome() == "{present} {date(39)} {date(1326)}"
    expect crew.forecast("assumed_days") == "21"
  })
}

test "the days of a posting that has ended are only assumed while they're pending" {
  with_server(() => {
    crew = crew_lacking_sixty()
    _ = crew.add_confirmed(-70, -11)
    before = crew.progress()
    period = crew.serve(-70, -11, fate: :pending)
    expect crew.outcome() == "null {date(0)} {date(1325)}"
    expect crew.forecast("assumed_days") == "60" and crew.progress().json_at("is_ready") == "false"

    expect crew.ann.client.delete("/periods/{period}").status() == 204
    expect crew.outcome() == "null null null" and crew.forecast("assumed_days") == "0"
    expect crew.progress().body == before.body
  })
}

test "a date is assumed once, and not at all if it's attested" {
  with_server(() => {
    crew = crew_lacking_sixty()
    _ = (crew.serve(-210, -191, fate: :pending), crew.serve(-195, -181, fate: :pending))
    next = crew.add_confirmed(1, 60)
    expect crew.outcome() == "{next} {date(40)} {date(1345)}"
    expect crew.forecast("assumed_days") == "20"
  })
}

test "assumed days in dock stay within the cap, and aren't shown as earned" {
  with_server(() => {
    crew = crew_lacking_sixty()
    present = crew.add_confirmed(-49, 60)
    expect stop(crew.vessel, -49, 0).status() == 201
    expect crew.outcome() == "{present} {date(30)} {date(1355)}"
    expect crew.forecast("assumed_days") == "50"
    expect crew.progress().json_at("requirements.0.dock_days") == "0.00"
  })
}

test "a posting doesn't add today if a period on another vessel covers it, in any state" {
  (fate, is_confirmed) = (each(by_hand.Fate.all), each(true, false))
  with_server(() => {
    (crew, skua) = (crew_lacking_sixty(), add_vessel("Skua"))
    posting = crew.plan(0, 100, is_confirmed).int_at("id")
    expect crew.outcome() == "{posting} {date(59)} {date(1366)}"
    expect crew.forecast("assumed_days") == if is_confirmed { "1" } else { "0" }

    // It's in too low a rank to earn anything.
    period = crew.ann.submit(skua, 0, 0, "fourth").int_at("id")
    add_chief("di", [skua]).settle(period, fate)
    expect crew.outcome() == "{posting} {date(60)} {date(1365)}"
    expect crew.forecast("assumed_days") == if fate == :pending { "1" } else { "0" }
  })
}
