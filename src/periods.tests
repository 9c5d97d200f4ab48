// Scenes of submitting periods, and of showing them.
import keys { KeyChecks }
import random
import server/scenarios { Reply, TestClient }
import ./by_hand
import ./scenes {
  User, add_certificate, add_chief, add_engineer, add_numbered, add_vessel, before_staff_keys,
  fake_keys, in_all, office, on, signed_in, with_old_rows, with_server,
}

with scenarios
with Keys, KeyChecks = fake_keys()

// ## Submitting

test "an engineer submits a period, which only they can withdraw" {
  with_server(() => {
    (ann, bo, tern) = (add_engineer("ann"), add_engineer("bo"), add_vessel("Tern"))
    id = ann.submit(tern, -59, 0).int_at("id")
    path = "/periods/{id}"
    expect ann.client.get(path).text_at("state") == "pending"
    expect office().get("/periods?engineer_id={ann.id}&state=pending").int_at("items.size") == 1
    expect office().get("/periods?engineer_id={bo.id}").int_at("items.size") == 0
    expect bo.client.get("/periods").int_at("items.size") == 0
    expect bo.client.get(path).status() == 404 and bo.client.delete(path).status() == 404
    expect office().delete(path).status() == 403
    expect ann.client.delete(path).status() == 204 and ann.client.get(path).status() == 404
  })
}

test "a period has to be in order, in the past, on a known vessel and within the quota" {
  with_server(() => {
    (ann, tern) = (add_engineer("ann"), add_vessel("Tern"))
    expect ann.submit(tern, -58, -59).status() == 400
    expect ann.submit(tern, -59, 1).text_at("code") == "in_future"
    expect ann.submit(tern, -59, -58, "admiral").status() == 400
    expect ann.submit(tern + 1, -59, -58).status() == 404
    expect ann.submit(tern, on("1950-01-01"), on("2026-12-31")).status() == 201
    expect ann.submit(tern, on("1950-01-01"), on("2026-12-31")).text_at("code") == "over_quota"
  })
}

test "a retry doesn't submit twice, even if a reply is lost" {
  with_server(() => {
    (ann, tern) = (add_engineer("ann"), add_vessel("Tern"))
    retrying = User { id: ann.id, client: ann.client.with_header("idempotency-key", "k") }
    _ = simulate(only: [:lost_reply], () => retrying.submit(tern, -59, -29))
    expect retrying.submit(tern, -59, -29).status() == 201
    expect ann.client.get("/periods").int_at("items.size") == 1
  })
}

// ## Whose period it is

test "a chief is told whose service it is, and nothing more about her" {
  with_server(() => {
    (tern, skua) = (add_vessel("Tern"), add_vessel("Skua"))
    (cy, di) = (add_chief("cy", [tern]), add_chief("di", [skua]))
    ann = signed_in(add_numbered("E-17").int_at("id"), "ann")
    submitted = ann.submit(tern, -59, -29)
    id = submitted.int_at("id")
    path = "/periods/{id}"
    expect cy.client.get("/periods").json_at("items") == "[{submitted.body}]"
    for reply in [submitted, cy.client.get(path), cy.attest(id), office().post("{path}/void", "")] {
      expect reply.text_at("engineer_name") == "Ann"
      expect reply.text_at("engineer_staff_number") == "E-17"
    }

    expect cy.client.get("/people").status() == 403
    expect cy.client.get("/certificates/{add_certificate([in_all])}/progress/{ann.id}").status()
      == 404
    expect di.client.get(path).status() == 404
  })
}

// Checks that the period at this place in a reply names its own engineer.
fn expect_named(reply: Reply, at: Str, names: Map<Int, Text>) {
  name = names.get(reply.int_at("{at}engineer_id")) else panic("they were all added")
  expect reply.text_at("{at}engineer_name") == name
  expect reply.text_at("{at}engineer_staff_number") == "no. {name}"
}

test "each period that anyone is shown names its own engineer, and they're shown no others" {
  seed = each(0..4)
  with_server(() => {
    vessels = [add_vessel("Tern"), add_vessel("Skua")]
    names: List<Text> = ["cy", "di", "ann", "bo"]  // The first two are those vessels' chiefs.
    crew = List.filled_by(4, at => add_chief(names[at], vessels[min(at, 2)..min(at + 1, 2)]))
    name_of = Map.of_pairs(List.filled_by(4, at => (crew[at].id, copy names[at])))

    var rng = random.new(seed), visible = List.filled(4, List<Int>())
    for _ in 0..10 {
      (owner, vessel) = (rng.below(4), rng.below(2))
      var replies: List<Reply> = [crew[owner].submit(vessels[vessel], -59, -29)]
      id = replies[0].int_at("id")
      for viewer in [owner, vessel] { visible[viewer].push_unique(id) }

      fate = if owner == vessel { by_hand.Fate.pending } else { by_hand.Fate.all[rng.below(4)] }
      if fate is :attested | :voided { replies.push(crew[vessel].attest(id)) }
      if fate == :voided { replies.push(office().post("/periods/{id}/void", "")) }
      if fate == :rejected { replies.push(crew[vessel].reject(id)) }
      for viewer in [crew[owner].client, crew[vessel].client, office()] {
        replies.push(viewer.get("/periods/{id}"))
      }

      for reply in replies {
        expect reply.int_at("engineer_id") == crew[owner].id
        expect_named(reply, "", name_of)
      }
    }

    for at, viewer in crew { expect page_through(viewer.client, name_of) == visible[at] }
    expect page_through(office(), name_of).size == 10
  })
}

// Returns the id of each period that they can list, and checks its engineer's name.
fn page_through(viewer: TestClient, names: Map<Int, Text>) -> List<Int> {
  var ids = List<Int>(), after = ""
  loop {
    page = viewer.get("/periods?limit=3&after={after}")
    for at in 0..page.int_at("items.size") {
      expect_named(page, "items.{at}.", names)
      ids.push(page.int_at("items.{at}.id"))
    }

    if not page.body.contains(`"next"`) { return ids }
    after = page.text_at("next")
  }
}

test "a period that was already on record names its engineer too" {
  rows: Sql = """
    insert into person (staff_number, name, role) values ('no. ann', 'ann', 'engineer');
    insert into vessel (name) values ('Tern');
    insert into period (engineer_id, vessel_id, rank, first_day, last_day)
    values (2, 1, 'third', '2027-01-01', '2027-01-31')
    """
  with_old_rows(before_staff_keys, rows, () => {
    expect page_through(add_chief("cy", [1]).client, Map.of_pairs([(2, copy "ann")])) == [1]
  })
}
