// Scenes of planning, changing and confirming postings. turns.tests has those that are sent at
// once.
import keys { KeyChecks }
import server/scenarios
import ./by_hand { date }
import ./credit { Requirement }
import ./scenes {
  Crew, a_month, a_year, aboard, add_engineer, confirm_all, confirmed_ids, fake_keys, ids_json,
  in_all, office, ready, refusal, refused_field, with_server,
}

with scenarios
with Keys, KeyChecks = fake_keys()

// ## Planning

test "options may overlap, but confirmed postings may not" {
  with_server(() => {
    crew = Crew([in_all])
    first = crew.plan(31, 60, true).int_at("id")
    second = crew.plan(60, 91).int_at("id")
    confirmed = crew.plan_json(60, 91, true)
    expect office().put("/postings/{second}", confirmed).text_at("code") == "overlap"
    expect office().put("/postings/{first}", crew.plan_json(31, 59, true)).status() == 200
    expect office().put("/postings/{second}", confirmed).json_at("is_confirmed") == "true"

    expect crew.ann.client.get("/postings").int_at("items.size") == 2
    expect crew.chief.client.get("/postings?engineer_id={crew.ann.id}").int_at("items.size") == 0
    expect crew.ann.client.delete("/postings/{first}").status() == 403
    expect office().delete("/postings/{first}").status() == 204
    expect office().get("/postings").int_at("items.size") == 1
  })
}

test "postings have a length and a quota, which those that have ended don't use" {
  with_server(() => {
    crew = Crew([in_all])
    expect crew.plan(32, 31).status() == 400
    expect crew.plan(306, 306 + 1830).status() == 400
    expect crew.plan(-28, -1).status() == 201
    for _ in 0..20 { expect crew.plan(306, 306 + 1829).status() == 201 }

    expect crew.plan(-28, 0).text_at("code") == "over_quota"
  })
}

test "at the quota, a posting can still move, and an overlap is refused as one" {
  with_server(() => {
    crew = Crew([a_month], kw: 4500)
    _ = crew.add_confirmed(10, 20)
    options = List.filled_by(19, _ => crew.add_option(30, 40))
    expect crew.move(options[0], 50, 60).status() == 200

    ended = crew.plan(-9, -1)
    expect ended.status() == 201
    expect refusal(crew.move(ended.int_at("id"), -9, 0)) == "409 over_quota"
    expect refusal(crew.plan(20, 25, true)) == "409 overlap"
    expect refusal(crew.plan(21, 25, true)) == "409 over_quota"
  })
}

test "a posting needs a known engineer and vessel, and can't move to another engineer" {
  with_server(() => {
    crew = Crew([a_month], kw: 4500)
    (path, unknown) = ("/postings/{crew.add_option(10, 20)}", 99)
    listed = office().get("/postings").body
    for vessel in [crew.vessel, unknown] {
      his = aboard(vessel, 10, 20).put("engineer_id", crew.chief.id)
      expect refusal(office().put(path, his.finish())) == "400 other_engineer"
    }

    expect office().put(path, crew.plan_json(10, 20, none, unknown)).status() == 404
    expect crew.move(unknown, 10, 20).status() == 404
    for person in [access.admin_id, unknown] {
      theirs = aboard(crew.vessel, 10, 20).put("engineer_id", person)
      expect office().post("/postings", theirs.finish()).status() == 404
    }

    expect office().get("/postings").body == listed
  })
}

// ## Changing

test "a posting that's extended stays confirmed, until the office says that it isn't" {
  with_server(() => {
    crew = Crew([Requirement { ..in_all, days: 30, dock_cap_days: 30 }])
    id = crew.add_confirmed(-10, 25)
    expect crew.move(id, -10, 40).json_at("is_confirmed") == "true"
    expect crew.outcome("forecast.as_confirmed") == "{id} {date(19)} null"
    expect crew.forecast("assumed_days") == "11" and crew.forecast("missed_posting_ids") == "[]"

    expect crew.move(id, -10, 40, false).json_at("is_confirmed") == "false"
    expect crew.forecast("missed_posting_ids") == "[{id}]"
    with_null = crew.plan_json(-10, 40, true).replace("true", "null")
    for reply in [
      office().put("/postings/{id}", with_null),
      office().post("/postings", with_null),
    ] {
      expect refused_field(reply) == "400 is_confirmed"
    }
  })
}

test "without is_confirmed, a confirmed posting can't move onto another, but an option can" {
  with_server(() => {
    crew = Crew([a_year], kw: 4500)
    (first, second, option) =
      (crew.add_confirmed(10, 20), crew.add_confirmed(30, 40), crew.add_option(50, 60))
    listed = office().get("/postings").body
    expect refusal(crew.move(first, 10, 30)) == "409 overlap"
    expect office().get("/postings").body == listed
    expect crew.move(option, 35, 60).status() == 200
    expect crew.plan(10, 20, none).status() == 201
    expect confirmed_ids() == [first, second]
  })
}

// ## Confirming several

test "the office confirms all of the postings that it sends, or none" {
  with_server(() => {
    crew = Crew([a_year], kw: 4500)
    (a, b, c) = (crew.add_option(10, 129), crew.add_option(200, 319), crew.add_option(390, 509))
    (d, m) = (crew.add_option(100, 150), crew.add_option(-1, 5))
    expect refusal(confirm_all([a, b, d])) == "409 overlap"
    expect refusal(confirm_all([a, m])) == "409 sailed"
    expect confirmed_ids().is_empty()

    for _ in 0..2 {
      reply = confirm_all([c, a, b])
      shown = [2, 0, 1].map(at => office().get("/postings").json_at("items.{at}"))
      expect reply.status() == 200 and reply.body == "\{\"postings\":[{shown.join(",")}]}"
      expect confirmed_ids() == [a, b, c]
    }

    expect crew.outcome("forecast.as_confirmed") == "{c} {date(509)} {date(1835)}"
    expect crew.forecast("clashing_posting_ids") == "[{d}]"
    expect crew.rotation() == ready([], 509, 1835).json(0)
  })
}

test "a confirmation is refused for the first reason that applies" {
  with_server(() => {
    crew = Crew([a_year], kw: 4500)
    (a, sailed, ended) =
      (crew.add_option(10, 129), crew.add_option(-1, 10), crew.add_option(-9, -5))
    his = Crew { ..copy crew, ann: add_engineer("bo") }.add_option(10, 129)
    for body in [ids_json([a]), ids_json([])] {
      expect crew.ann.client.post("/postings/confirm", body).status() == 403
    }

    expect confirm_all([]).status() == 400 and confirm_all([a, a]).status() == 400
    expect confirm_all([99, 99]).status() == 400
    expect confirm_all(List.filled_by(21, at => at + 1)).status() == 400
    expect confirm_all(List.filled_by(20, at => at + 1)).status() == 404
    expect confirm_all([a, 99]).status() == 404
    expect refusal(confirm_all([a, his])) == "400 other_engineer"
    expect refusal(confirm_all([sailed, a, his])) == "400 other_engineer"
    expect refusal(confirm_all([a, sailed])) == "409 sailed"
    expect refusal(confirm_all([ended])) == "409 sailed"
    expect confirmed_ids().is_empty()
  })
}

test "a confirmation may have postings that are confirmed already, but can't overlap one" {
  with_server(() => {
    crew = Crew([a_year], kw: 4500)
    (ended, begun) = (crew.add_confirmed(-9, -5), crew.add_option(-1, 0))
    expect office().put("/postings/{begun}", crew.plan_json(-1, 0, true)).status() == 200
    (touching, next, last) = (crew.add_option(0, 0), crew.add_option(1, 9), crew.add_option(10, 19))
    expect refusal(confirm_all([last, touching])) == "409 overlap"
    expect confirm_all([ended, begun, next, last]).status() == 200
    expect confirmed_ids() == [ended, begun, next, last]

    // Her days are no obstacle to his, and an option that begins today hasn't sailed.
    his = Crew { ..copy crew, ann: add_engineer("bo") }.add_option(0, 9)
    expect confirm_all([his]).status() == 200
  })
}
