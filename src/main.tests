// These tests run the real server beside an empty database, on a simulated network and clock. Each
// begins on 2027-03-01.
import json
import keys { KeyChecks }
import server/access_test { Customer }
import server/request_search
import server/scenarios { Reply, day, kill, start, wait }
import server/two_worlds
import ./by_hand { Rotation, date }
import ./credit { Requirement }
import ./scenes {
  Crew, User, a_year, aboard, add_certificate, add_chief, add_engineer, add_vessel,
  certificate_json, confirm_all, crew_lacking_sixty, fake_keys, in_all, office, on, ready, recently,
  set_power, short, stop, stoppage_json, with_server,
}

with scenarios
with Keys, KeyChecks = fake_keys()

// ## Forecasts

test "the soonest posting isn't the first to sail, if that vessel is small or goes into dock" {
  with_server(() => {
    crew = Crew([in_all])
    (small, docked) = (add_vessel("Skua", 750), add_vessel("Petrel"))
    _ = crew.serve(on("2026-01-01"), on("2026-03-11"))  // She lacks 30 days.
    _ = stop(docked, on("2027-04-06"), on("2027-05-31"))
    expect crew.outcome() == "null null null"

    _ = crew.plan(on("2027-04-01"), on("2027-07-31"), vessel: small)
    _ = crew.plan(on("2027-04-01"), on("2027-07-31"), vessel: docked)
    _ = crew.plan(on("2027-04-01"), on("2027-04-29"))
    for _ in 0..2 { _ = crew.plan(on("2027-04-20"), on("2027-07-31")) }
    expect crew.outcome("forecast.options.0") == "1 2027-05-30 null"
    expect crew.outcome("forecast.options.1") == "2 2027-06-15 null"
    expect crew.outcome("forecast.options.2") == "3 null null"
    expect crew.outcome() == "4 2027-05-19 null"
  })
}

test "a forecast allows for old service dropping out before the posting begins" {
  with_server(() => {
    crew = Crew([in_all, recently])
    _ = crew.serve(on("2026-10-01"), on("2026-12-30"))  // 91 days, of which 29 are recent.
    _ = crew.plan(on("2027-04-01"), on("2027-04-30"))
    expect crew.progress().json_at("requirements.1.lacking_days") == "1.00"
    expect crew.outcome("requirements.0.soonest") == "1 2027-04-09 null"
    expect crew.outcome() == "1 2027-04-30 2027-06-29"
  })
}

test "an option adds to the confirmed postings, unless it clashes with one" {
  with_server(() => {
    crew = Crew([Requirement { ..in_all, days: 40 }])
    _ = crew.plan(on("2027-04-01"), on("2027-04-30"), true)
    _ = crew.plan(on("2027-08-01"), on("2027-08-31"), true)
    _ = crew.plan(on("2027-04-30"), on("2027-06-30"))
    _ = crew.plan(on("2027-09-01"), on("2027-12-31"))
    expect crew.progress().json_at("forecast.clashing_posting_ids") == "[3]"
    expect crew.outcome() == "2 2027-08-10 null"

    _ = crew.plan(on("2027-06-01"), on("2027-06-30"))
    expect crew.outcome() == "5 2027-06-10 null"
    expect crew.outcome("forecast.as_confirmed") == "2 2027-08-10 null"
  })
}

test "a posting's past days count the same once they're attested, and today counts once" {
  with_server(() => {
    crew = Crew([recently])
    _ = crew.plan(on("2027-02-20"), on("2027-03-30"), true)
    expect crew.outcome() == "1 2027-03-21 2027-05-29"
    _ = crew.serve(on("2027-02-20"), on("2027-03-01"))
    expect crew.outcome() == "1 2027-03-21 2027-05-29"
    _ = crew.serve(on("2027-01-01"), on("2027-01-31"))
    expect crew.outcome() == "null 2027-03-01 2027-05-29"
  })
}

test "a posting doesn't displace a day that's already attested" {
  with_server(() => {
    crew = Crew([Requirement { ..in_all, days: 1 }])
    _ = stop(crew.vessel, on("2027-03-01"), on("2027-03-01"))
    _ = crew.serve(on("2027-03-01"), on("2027-03-01"))
    _ = crew.plan(on("2027-03-01"), on("2027-03-31"), true, add_vessel("Skua", 750))
    expect crew.outcome() == "null 2027-03-01 null"
  })
}

test "a posting doesn't improve on a day that's attested, even if it earned nothing" {
  with_server(() => {
    crew = Crew([Requirement { ..in_all, days: 1 }])
    _ = crew.serve(0, 0, "fourth")
    _ = crew.plan(0, 9, true)
    expect crew.outcome() == "1 {date(1)} null"
  })
}

test "readiness lapses on the day after the one that was forecast" {
  with_server(() => {
    crew = Crew([recently])
    _ = crew.serve(on("2026-12-04"), on("2027-01-02"))
    expect crew.outcome() == "null 2027-03-01 2027-03-03"
    for (days, is_ready) in [(2, "true"), (1, "false")] {
      kill()
      wait(day * days)
      start([])
      expect crew.progress().json_at("is_ready") == is_ready
    }

    expect crew.lacking() == "1.00" and crew.outcome() == "null null null"
  })
}

// ## Postings that have begun
// Days are counted from today, which is 0.

test "an option that has sailed is listed as missed, and one that begins today is tried" {
  with_server(() => {
    crew = crew_lacking_sixty()
    (a, b) = (crew.add_option(-1, 100), crew.add_option(0, 100))
    expect crew.outcome() == "{b} {date(59)} {date(1366)}"
    expect crew.forecast("options") == "[{crew.forecast("soonest")}]"
    expect crew.forecast("missed_posting_ids") == "[{a}]"

    c = crew.add_confirmed(90, 200)
    expect crew.forecast("missed_posting_ids") == "[{a}]"
    expect crew.forecast("clashing_posting_ids") == "[{b}]" and crew.forecast("options") == "[]"
    expect crew.outcome() == "{c} {date(149)} {date(1376)}"
  })
}

test "an option is missed from its second day through its last" {
  with_server(() => {
    crew = crew_lacking_sixty()
    (later, earlier) = (crew.add_option(1, 2), crew.add_option(0, 1))
    expect crew.forecast("missed_posting_ids") == "[]"
    for missed in ["[{earlier}]", "[{later}]", "[]"] {
      kill()
      wait(day)
      start([])
      expect crew.forecast("missed_posting_ids") == missed
    }
  })
}

test "someone who is aboard is ready on her present posting, submitted and attested or not" {
  with_server(() => {
    crew = crew_lacking_sixty()
    (present, later) = (crew.add_confirmed(-20, 40), crew.add_option(120, 240))
    for path in ["forecast.soonest", "forecast.as_confirmed", "requirements.0.soonest"] {
      expect crew.outcome(path) == "{present} {date(39)} {date(1326)}"
    }

    expect crew.outcome("forecast.options.0") == "{later} {date(39)} {date(1447)}"
    expect crew.forecast("assumed_days") == "21" and crew.lacking() == "60.00"
    (before, stretches) = (crew.progress(), crew.stretches())
    expect before.json_at("is_ready") == "false" and stretches.size == 1

    period = crew.serve(-20, 0, fate: :pending)
    expect crew.progress().body == before.body

    expect crew.chief.attest(period).status() == 200
    for field in ["soonest", "as_confirmed", "options"] {
      expect crew.forecast(field) == before.json_at("forecast.{field}")
    }

    expect crew.forecast("assumed_days") == "0" and crew.lacking() == "39.00"
  })
}

test "a posting's days that were rejected aren't assumed, until she submits them again" {
  with_server(() => {
    crew = crew_lacking_sixty()
    (present, later) = (crew.add_confirmed(-20, 40), crew.add_option(120, 240))
    _ = crew.serve(-20, -11, fate: :rejected)
    expect crew.outcome() == "{later} {date(128)} {date(1437)}"
    expect crew.outcome("forecast.as_confirmed") == "null null null"
    expect crew.forecast("assumed_days") == "11"

    _ = crew.serve(-20, -11, fate: :pending)
    expect crew.outcome() == "{present} {date(39)} {date(1326)}"
    expect crew.forecast("assumed_days") == "21"
  })
}

test "the days of a posting that has ended are only assumed while they're pending" {
  with_server(() => {
    crew = crew_lacking_sixty()
    _ = crew.add_confirmed(-70, -11)
    before = crew.progress()
    period = crew.serve(-70, -11, fate: :pending)
    expect crew.outcome() == "null {date(0)} {date(1325)}"
    expect crew.forecast("assumed_days") == "60" and crew.progress().json_at("is_ready") == "false"

    expect crew.ann.client.delete("/periods/{period}").status() == 204
    expect crew.outcome() == "null null null" and crew.forecast("assumed_days") == "0"
    expect crew.progress().body == before.body
  })
}

test "a date is assumed once, and not at all if it's attested" {
  with_server(() => {
    crew = crew_lacking_sixty()
    _ = (crew.serve(-210, -191, fate: :pending), crew.serve(-195, -181, fate: :pending))
    next = crew.add_confirmed(1, 60)
    expect crew.outcome() == "{next} {date(40)} {date(1345)}"
    expect crew.forecast("assumed_days") == "20"
  })
}

test "assumed days in dock stay within the cap, and aren't shown as earned" {
  with_server(() => {
    crew = crew_lacking_sixty()
    present = crew.add_confirmed(-49, 60)
    expect stop(crew.vessel, -49, 0).status() == 201
    expect crew.outcome() == "{present} {date(30)} {date(1355)}"
    expect crew.forecast("assumed_days") == "50"
    expect crew.progress().json_at("requirements.0.dock_days") == "0.00"
  })
}

test "a posting doesn't add today if a period on another vessel covers it, in any state" {
  (fate, is_confirmed) = (each(by_hand.Fate.all), each(true, false))
  with_server(() => {
    (crew, skua) = (crew_lacking_sixty(), add_vessel("Skua"))
    posting = crew.plan(0, 100, is_confirmed).int_at("id")
    expect crew.outcome() == "{posting} {date(59)} {date(1366)}"
    expect crew.forecast("assumed_days") == if is_confirmed { "1" } else { "0" }

    // It's in too low a rank to earn anything.
    period = crew.ann.submit(skua, 0, 0, "fourth").int_at("id")
    add_chief("di", [skua]).settle(period, fate)
    expect crew.outcome() == "{posting} {date(60)} {date(1365)}"
    expect crew.forecast("assumed_days") == if fate == :pending { "1" } else { "0" }
  })
}

// ## Rotations

test "a rotation combines postings where no one of them would do" {
  with_server(() => {
    crew = Crew([a_year], kw: 4500)
    (a, b, c) = (crew.add_option(10, 129), crew.add_option(200, 319), crew.add_option(390, 509))
    expect crew.outcome() == "null null null"
    for leave in [0, 70] {
      expect crew.rotation(leave) == ready([a, b, c], 509, 1835).json(leave)
    }

    expect crew.rotation(71) == short([a, c], 509, [120]).json(71)
    expect office().get("{crew.path()}/rotation").body == crew.rotation()
  })
}

test "two postings can be sooner than the soonest one, unless she needs leave between them" {
  with_server(() => {
    (crew, small) = (Crew([a_year], kw: 4500), add_vessel("Skua", 1000))
    _ = crew.serve(-500, -301)
    _ = crew.plan(5, 104, vessel: small)
    (b, _, d) = (crew.add_option(30, 129), crew.add_option(105, 204), crew.add_option(130, 229))
    e = crew.add_option(40, 299)
    expect crew.outcome() == "{e} {date(199)} {date(1425)}"
    expect crew.rotation() == ready([b, d], 189, 1365).json(0)
    expect crew.rotation(1) == ready([e], 199, 1425).json(1)
  })
}

test "of rotations that are ready on the same day, the fewest options and first planned win" {
  with_server(() => {
    crew = crew_lacking_sixty()
    (a, b) = (crew.add_option(10, 39), crew.add_option(40, 69))
    (c, d) = (crew.add_option(10, 100), crew.add_option(10, 200))
    expect crew.rotation() == ready([c], 69, 1356).json(0)

    for id in [c, d] { expect office().delete("/postings/{id}").status() == 204 }
    expect crew.rotation() == ready([a, b], 69, 1325).json(0)

    _ = crew.serve(-200, -141)
    expect crew.rotation() == ready([], 0, 1325).json(0)
  })
}

test "a rotation allows for old service dropping out, and is empty if she's closest today" {
  with_server(() => {
    crew = Crew([a_year], kw: 4500)
    _ = crew.serve(-1820, -1471)
    (a, b, c) = (crew.add_option(20, 139), crew.add_option(200, 319), crew.add_option(380, 499))
    expect crew.lacking() == "10.00"
    expect crew.rotation() == ready([a, b, c], 499, 1845).json(0)

    expect office().delete("/postings/{c}").status() == 204
    expect crew.rotation() == short([], 0, [10]).json(0)
  })
}

test "a rotation's options share one dock cap, and are chosen for all the requirements together" {
  with_server(() => {
    (crew, skua) = (crew_lacking_sixty(), add_vessel("Skua", 4500))
    (a, b) = (crew.add_option(10, 49), crew.add_option(100, 159))
    _ = (stop(crew.vessel, 10, 39), stop(crew.vessel, 100, 129))
    expect crew.rotation() == ready([a, b], 149, 1335).json(0)

    as_second = Requirement {
      days: 20,
      min_rank: :second,
      full_power_kw: 3000,
      dock_percent: 0,
      dock_cap_days: 0,
    }

    _ = office().put("/certificates/{crew.certificate}", certificate_json([a_year, as_second]))
    expect crew.rotation() == short([a, b], 149, [0, 20]).json(0)

    plan = aboard(skua, 140, 199, "second").put("engineer_id", crew.ann.id)
    c = office().post("/postings", plan.finish()).int_at("id")
    expect crew.rotation() == Rotation { ..ready([a, c], 159, 1365), lacking: [0, 0] }.json(0)
  })
}

test "an option is too close if its leave falls in a confirmed posting, even one that has ended" {
  with_server(() => {
    crew = Crew([a_year], kw: 4500)
    _ = (crew.serve(-500, -301), crew.serve(-200, -151, fate: :pending))
    _ = (crew.add_confirmed(-40, -11), crew.add_confirmed(100, 129))
    (a, b, c) = (crew.add_option(19, 60), crew.add_option(20, 49), crew.add_option(50, 70))
    (d, _, _) = (crew.add_option(160, 260), crew.add_option(-1, 18), crew.add_option(120, 150))
    expect crew.rotation(30) == Rotation { ..ready([b, d], 209, 1376), too_close: [a, c] }.json(30)
    expect crew.rotation() == ready([b, c, d], 188, 1397).json(0)
  })
}

test "leave may fall in a period only if that was rejected or voided" {
  fate = each(by_hand.Fate.all)
  with_server(() => {
    crew = Crew([a_year], kw: 4500)
    _ = crew.serve(-366, -365, fate: fate)
    (now, _) = (crew.add_option(0, 9), crew.add_option(1, 9))
    too_close = crew.ask_rotation("?leave_days=365").json_at("too_close_posting_ids")
    expect too_close == if fate is :rejected | :voided { copy "[]" } else { "[{now}]" }
  })
}

test "an option that begins today needs leave up to yesterday, and today counts once" {
  with_server(() => {
    crew = Crew([a_year], kw: 4500)
    _ = (crew.serve(0, 0), crew.add_confirmed(-9, -4))
    (now, next) = (crew.add_option(0, 9), crew.add_option(1, 9))
    expect crew.rotation(3) == Rotation { ..short([now], 9, [350]), too_close: [next] }.json(3)
    expect crew.rotation(4) == Rotation { ..short([], 0, [359]), too_close: [now, next] }.json(4)
  })
}

test "only the engineer and the office see her rotation, for leave of up to a year" {
  with_server(() => {
    crew = Crew([a_year], kw: 4500)
    _ = (crew.serve(-9, -1), crew.add_option(10, 129))
    for outsider in [add_engineer("bo"), crew.chief] {
      expect outsider.client.get("{crew.path()}/rotation").status() == 404
    }

    expect office().get("/certificates/99/progress/{crew.ann.id}/rotation").status() == 404
    expect crew.ask_rotation("?leave_days=0").body == crew.rotation()
    for bad in ["-1", "366", "x", "1.5", "", "1&leave_days=2"] {
      expect crew.ask_rotation("?leave_days={bad}").status() == 400
    }
  })
}

// ## Drawn careers

fn stay_json(stay: by_hand.Stay, vessels: [Int]) -> json.Writer {
  aboard(vessels[stay.vessel], stay.first, stay.last, stay.rank.name)
}

fn enter_vessel(vessel: by_hand.Vessel) -> Int {
  id = office().post("/vessels", `{"name":"Tern"}`).int_at("id")
  for from, kw in vessel.power { expect set_power(id, from, kw).status() == 204 }
  for each in vessel.stops {
    expect stop(id, each.first, each.last, each.status.name).status() == 201
  }

  id
}

fn User.enter(self, career: by_hand.Career, vessels: [Int], chief: User) {
  for period in career.periods {
    id = @client.post("/periods", stay_json(period.stay, vessels).finish()).int_at("id")
    chief.settle(id, period.fate)
  }

  for posting in career.postings {
    plan = stay_json(posting.stay, vessels)
      .put("engineer_id", @id)
      .put("is_confirmed", posting.is_confirmed)
    expect office().post("/postings", plan.finish()).status() == 201
  }
}

fn compare_with_hand(career: by_hand.Career, other: by_hand.Career) {
  with_server(() => {
    vessels = career.vessels.map(enter_vessel)
    (ann, bo) = (add_chief("ann", vessels), add_chief("bo", vessels))
    ann.enter(career, vessels, bo)

    // She can see his periods, but they aren't hers.
    bo.enter(other, vessels, ann)

    path = "/certificates/{add_certificate(career.requirements)}/progress"
    shown = ann.client.get("{path}/{ann.id}")
    for (field, expected) in career.progress() {
      expect (field, shown.json_at(field)) == (field, expected)
    }

    expect office().get(path).json_at("items.0") == shown.body
    for at, rule in career.requirements {
      stretches = career.stretches(rule).map(stretch => stretch.json())
      expect ann.client.get("{path}/{ann.id}/stretches/{at + 1}").json_at("stretches")
        == "[{stretches.join(",")}]"
    }
  })
}

test "the routes agree with counting a drawn career by hand" (seed: by_hand.Seed) {
  set_time_limit(5m)
  compare_with_hand(by_hand.draw(seed), by_hand.draw(seed + 100))
}

test "the routes agree with counting by hand for someone who is aboard" (seed: by_hand.Seed) {
  set_time_limit(5m)
  compare_with_hand(by_hand.draw_aboard(seed), by_hand.draw_aboard(seed + 100))
}

// Each outcome's dates, in the forecast and for each requirement.
fn dates_in(progress: Reply) -> List<Text> {
  paths = ["forecast.soonest", "forecast.as_confirmed"].map(path => copy path)
    + List.filled_by(progress.int_at("forecast.options.size"), at => "forecast.options.{at}")
    + List.filled_by(progress.int_at("requirements.size"), at => "requirements.{at}.soonest")
  paths.map(path => {
    "{path} {progress.json_at("{path}.ready_on")} {progress.json_at("{path}.ready_until")}"
  })
}

test "submitting a posting's days so far, and having them attested, moves no date" (
  seed: by_hand.Seed,
) {
  set_time_limit(5m)
  var career = by_hand.draw_aboard(seed)
  career.postings[0].is_confirmed = true
  so_far = by_hand.Stay { ..career.postings[0].stay, last: 0 }
  career.periods.retain(period => period.stay.last < so_far.first)
  with_server(() => {
    vessels = career.vessels.map(enter_vessel)
    (ann, cy) = (add_engineer("ann"), add_chief("cy", vessels))
    ann.enter(career, vessels, cy)
    path = "/certificates/{add_certificate(career.requirements)}/progress/{ann.id}"
    before = ann.client.get(path)

    period = ann.client.post("/periods", stay_json(so_far, vessels).finish()).int_at("id")
    expect ann.client.get(path).body == before.body
    expect cy.attest(period).status() == 200
    expect dates_in(ann.client.get(path)) == dates_in(before)
  })
}

test "a rotation agrees with one by hand, changes nothing, and keeps its dates once confirmed" (
  seed: by_hand.Seed,
) {
  set_time_limit(5m)
  (career, leave_days) = (by_hand.draw_rotating(seed), by_hand.drawn_leave(seed))
  expected = career.rotation(leave_days)
  with_server(() => {
    vessels = career.vessels.map(enter_vessel)
    (ann, bo) = (add_chief("ann", vessels), add_chief("bo", vessels))
    ann.enter(career, vessels, bo)
    bo.enter(by_hand.draw_rotating(seed + 100), vessels, ann)
    path = "/certificates/{add_certificate(career.requirements)}/progress/{ann.id}"

    before = [office().get(path).body, office().get("/postings").body]
    shown = ann.client.get("{path}/rotation?leave_days={leave_days}")
    expect shown.body == expected.json(leave_days)
    expect office().get("{path}/rotation?leave_days={leave_days}").body == shown.body
    expect [office().get(path).body, office().get("/postings").body] == before

    if not expected.posting_ids.is_empty() {
      expect confirm_all(expected.posting_ids).status() == 200
    }

    for field in ["ready_on", "ready_until"] {
      expect office().get(path).json_at("forecast.as_confirmed.{field}") == shown.json_at(field)
    }
  })
}

// ## Every route

// An engineer and her chief, on a vessel of their own, with a row of each kind.
fn set_up_crew(name: Str) -> Customer {
  vessel = add_vessel("Tern")
  (ann, chief) = (add_engineer(name), add_chief("{name} chief", [vessel]))
  crew = Crew { ann, chief, vessel, certificate: add_certificate([in_all, recently]) }
  _ = office().put("/certificates/{crew.certificate}", certificate_json([in_all, recently]))
  stoppage = stop(vessel, -50, -41).int_at("id")
  _ = office().put("/stoppages/{stoppage}", stoppage_json(-50, -40))
  _ = crew.serve(-59, -29)
  _ = crew.serve(-28, -27, fate: :rejected)
  _ = ann.client.delete("/periods/{ann.submit(vessel, -26, -25).int_at("id")}")
  _ = chief.sign_off(vessel, ann.submit(vessel, -90, -60).int_at("id"))
  _ = ann.submit(vessel, -24, -1)
  as_chief = aboard(vessel, 61, 183, "chief").put("engineer_id", ann.id)
  _ = office().post("/postings", as_chief.finish())
  _ = confirm_all([crew.plan(31, 60, true).int_at("id")])
  _ = crew.progress()
  _ = crew.stretches()
  _ = crew.rotation(10)
  for list in ["/periods", "/postings"] {
    _ = ann.client.get("{list}?after={ann.client.get("{list}?limit=1").text_at("next")}")
  }

  Customer {
    people: [ann.client, chief.client],
    staff: [office()],
    staff_only: [
      "/people/*",
      "POST PUT DELETE /vessels/* except /vessels/:vessel_id/attest",
      "/stoppages/*",
      "POST PUT DELETE /certificates/*",
      "POST PUT DELETE /postings/*",
      "POST /periods/:period_id/void",
    ],
  }
}

// This finds each route by itself, and fails if one crew can see or change another's records.
test "each route keeps engineers apart" {
  set_time_limit(5m)
  access_test.run(with_server, set_up_crew, [
    :shared("GET /vessels/*"),
    :shared("GET /certificates"),
    :shared("GET /certificates/:certificate_id"),
    :shared_input("GET /certificates/*", "certificate_id"),
    :shared_input("POST /periods", "vessel_id"),
  ])
}

// Her chief on the Tern is an outsider too, since he may only see her service there.
test "no reply tells an outsider about her service or her postings" {
  set_time_limit(10m)
  two_worlds.run(with_server, worlds => {
    (crew, skua) = (Crew([recently]), add_vessel("Skua"))
    (bo, relief) = (add_engineer("bo"), add_chief("relief", [skua]))
    _ = crew.serve(-59, -40)
    _ = bo.submit(skua, -28, -9)

    // Ids show how many periods there are, so the other world has someone else's in place of hers.
    hidden = worlds.secretly_either(
      owner: crew.ann.client,
      outsiders: [bo.client, crew.chief.client],
      () => {
        expect crew.plan(31, 60, true).status() == 201
        relief.attest(crew.ann.submit(skua, -28, -1).int_at("id"))
      },
      () => relief.submit(skua, -424, -423, "chief"),
    )

    for outsider in [bo.client, crew.chief.client] {
      for action in ["attest", "reject"] {
        expect outsider.post("/periods/{hidden.int_at("id")}/{action}", "").body
          == outsider.post("/periods/99/{action}", "").body
      }
    }

    worlds.also_get([
      "/periods?limit=1",
      "/postings?limit=1",
      crew.path(),
      "{crew.path()}/stretches/1",
      "{crew.path()}/rotation?leave_days=10",
    ])
  })
}

// Each seed takes about a minute, so all 128 would hold up every landing.
type FewSeeds = u8 where it < 8

test "no sequence of requests breaks a rule of the database's, or gets a 500" (seed: FewSeeds) {
  set_time_limit(5m)
  request_search.run(with_server, seed, set_up_crew, requests: 150)
}
