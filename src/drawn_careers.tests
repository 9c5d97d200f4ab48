// Sends drawn careers through the routes, and compares the replies with by_hand.tests.
import json
import keys { KeyChecks }
import server/scenarios { Reply }
import ./by_hand
import ./scenes {
  User, aboard, add_certificate, add_chief, add_engineer, confirm_all, fake_keys, office, set_power,
  stop, with_server,
}

with scenarios
with Keys, KeyChecks = fake_keys()

fn stay_json(stay: by_hand.Stay, vessels: [Int]) -> json.Writer {
  aboard(vessels[stay.vessel], stay.first, stay.last, stay.rank.name)
}

fn enter_vessel(vessel: by_hand.Vessel) -> Int {
  id = office().post("/vessels", `{"name":"Tern"}`).int_at("id")
  for from, kw in vessel.power { expect set_power(id, from, kw).status() == 204 }
  for each in vessel.stops {
    expect stop(id, each.first, each.last, each.status.name).status() == 201
  }

  id
}

fn User.enter(self, career: by_hand.Career, vessels: [Int], chief: User) {
  for period in career.periods {
    id = @client.post("/periods", stay_json(period.stay, vessels).finish()).int_at("id")
    chief.settle(id, period.fate)
  }

  for posting in career.postings {
    plan = stay_json(posting.stay, vessels)
      .put("engineer_id", @id)
      .put("is_confirmed", posting.is_confirmed)
    expect office().post("/postings", plan.finish()).status() == 201
  }
}

fn compare_with_hand(career: by_hand.Career, other: by_hand.Career) {
  with_server(() => {
    vessels = career.vessels.map(enter_vessel)
    (ann, bo) = (add_chief("ann", vessels), add_chief("bo", vessels))
    ann.enter(career, vessels, bo)

    // She can see his periods, but they aren't hers.
    bo.enter(other, vessels, ann)

    path = "/certificates/{add_certificate(career.requirements)}/progress"
    shown = ann.client.get("{path}/{ann.id}")
    for (field, expected) in career.progress() {
      expect (field, shown.json_at(field)) == (field, expected)
    }

    expect office().get(path).json_at("items.0") == shown.body
    for at, rule in career.requirements {
      stretches = career.stretches(rule).map(stretch => stretch.json())
      expect ann.client.get("{path}/{ann.id}/stretches/{at + 1}").json_at("stretches")
        == "[{stretches.join(",")}]"
    }
  })
}

test "the routes agree with counting a drawn career by hand" (seed: by_hand.Seed) {
  set_time_limit(5m)
  compare_with_hand(by_hand.draw(seed), by_hand.draw(seed + 100))
}

test "the routes agree with counting by hand for someone who is aboard" (seed: by_hand.Seed) {
  set_time_limit(5m)
  compare_with_hand(by_hand.draw_aboard(seed), by_hand.draw_aboard(seed + 100))
}

// Each outcome's dates, in the forecast and for each requirement.
fn dates_in(progress: Reply) -> List<Text> {
  paths = ["forecast.soonest", "forecast.as_confirmed"].map(path => copy path)
    + List.filled_by(progress.int_at("forecast.options.size"), at => "forecast.options.{at}")
    + List.filled_by(progress.int_at("requirements.size"), at => "requirements.{at}.soonest")
  paths.map(path => {
    "{path} {progress.json_at("{path}.ready_on")} {progress.json_at("{path}.ready_until")}"
  })
}

test "submitting a posting's days so far, and having them attested, moves no date" (
  seed: by_hand.Seed,
) {
  set_time_limit(5m)
  var career = by_hand.draw_aboard(seed)
  career.postings[0].is_confirmed = true
  so_far = by_hand.Stay { ..career.postings[0].stay, last: 0 }
  career.periods.retain(period => period.stay.last < so_far.first)
  with_server(() => {
    vessels = career.vessels.map(enter_vessel)
    (ann, cy) = (add_engineer("ann"), add_chief("cy", vessels))
    ann.enter(career, vessels, cy)
    path = "/certificates/{add_certificate(career.requirements)}/progress/{ann.id}"
    before = ann.client.get(path)

    period = ann.client.post("/periods", stay_json(so_far, vessels).finish()).int_at("id")
    expect ann.client.get(path).body == before.body
    expect cy.attest(period).status() == 200
    expect dates_in(ann.client.get(path)) == dates_in(before)
  })
}

test "a rotation agrees with one by hand, changes nothing, and keeps its dates once confirmed" (
  seed: by_hand.Seed,
) {
  set_time_limit(5m)
  (career, leave_days) = (by_hand.draw_rotating(seed), by_hand.drawn_leave(seed))
  expected = career.rotation(leave_days)
  with_server(() => {
    vessels = career.vessels.map(enter_vessel)
    (ann, bo) = (add_chief("ann", vessels), add_chief("bo", vessels))
    ann.enter(career, vessels, bo)
    bo.enter(by_hand.draw_rotating(seed + 100), vessels, ann)
    path = "/certificates/{add_certificate(career.requirements)}/progress/{ann.id}"

    before = [office().get(path).body, office().get("/postings").body]
    shown = ann.client.get("{path}/rotation?leave_days={leave_days}")
    expect shown.body == expected.json(leave_days)
    expect office().get("{path}/rotation?leave_days={leave_days}").body == shown.body
    expect [office().get(path).body, office().get("/postings").body] == before

    if not expected.posting_ids.is_empty() {
      expect confirm_all(expected.posting_ids).status() == 200
    }

    for field in ["ready_on", "ready_until"] {
      expect office().get(path).json_at("forecast.as_confirmed.{field}") == shown.json_at(field)
    }
  })
}
