// These tests run the real server beside an empty database, on a simulated network and clock. Each
// begins on 2027-03-01.
import json
import keys { KeyChecks }
import random
import tasks
import server/access_test { Customer }
import server/request_search
import server/scenarios { Reply, day, kill, start, wait }
import server/two_worlds
import ./by_hand { Rotation, date }
import ./credit { Requirement }
import ./scenes {
  Crew, User, a_year, aboard, add_certificate, add_chief, add_engineer, add_vessel,
  certificate_json, confirm_all, confirmed_ids, crew_lacking_sixty, fake_keys, ids_json, in_all,
  office, on, ready, recently, refusal, refused_field, set_power, short, stop, stoppage_json,
  with_server,
}

with scenarios
with Keys, KeyChecks = fake_keys()

// ## Postings

test "options may overlap, but confirmed postings may not" {
  with_server(() => {
    crew = Crew([in_all])
    first = crew.plan(31, 60, true).int_at("id")
    second = crew.plan(60, 91).int_at("id")
    confirmed = crew.plan_json(60, 91, true)
    expect office().put("/postings/{second}", confirmed).text_at("code") == "overlap"
    expect office().put("/postings/{first}", crew.plan_json(31, 59, true)).status() == 200
    expect office().put("/postings/{second}", confirmed).json_at("is_confirmed") == "true"

    expect crew.ann.client.get("/postings").int_at("items.size") == 2
    expect crew.chief.client.get("/postings?engineer_id={crew.ann.id}").int_at("items.size") == 0
    expect crew.ann.client.delete("/postings/{first}").status() == 403
    expect office().delete("/postings/{first}").status() == 204
    expect office().get("/postings").int_at("items.size") == 1
  })
}

test "when two clerks confirm the same days at once, only one succeeds" {
  with_server(() => {
    crew = Crew([in_all])
    statuses = tasks.map_index(2, _ => crew.plan(31, 60, true).status())
    expect statuses.sorted() == [201, 409]
  })
}

test "postings have a length and a quota, which those that have ended don't use" {
  with_server(() => {
    crew = Crew([in_all])
    expect crew.plan(32, 31).status() == 400
    expect crew.plan(306, 306 + 1830).status() == 400
    expect crew.plan(-28, -1).status() == 201
    for _ in 0..20 { expect crew.plan(306, 306 + 1829).status() == 201 }

    expect crew.plan(-28, 0).text_at("code") == "over_quota"
  })
}

// ## Forecasts

test "the soonest posting isn't the first to sail, if that vessel is small or goes into dock" {
  with_server(() => {
    crew = Crew([in_all])
    (small, docked) = (add_vessel("Skua", 750), add_vessel("Petrel"))
    _ = crew.serve(on("2026-01-01"), on("2026-03-11"))  // She lacks 30 days.
    _ = stop(docked, on("2027-04-06"), on("2027-05-31"))
    expect crew.outcome() == "null null null"

    _ = crew.plan(on("2027-04-01"), on("2027-07-31"), vessel: small)
    _ = crew.plan(on("2027-04-01"), on("2027-07-31"), vessel: docked)
    _ = crew.plan(on("2027-04-01"), on("2027-04-29"))
    for _ in 0..2 { _ = crew.plan(on("2027-04-20"), on("2027-07-31")) }
    expect crew.outcome("forecast.options.0") == "1 2027-05-30 null"
    expect crew.outcome("forecast.options.1") == "2 2027-06-15 null"
    expect crew.outcome("forecast.options.2") == "3 null null"
    expect crew.outcome() == "4 2027-05-19 null"
  })
}

test "a forecast allows for old service dropping out before the posting begins" {
  with_server(() => {
    crew = Crew([in_all, recently])
    _ = crew.serve(on("2026-10-01"), on("2026-12-30"))  // 91 days, of which 29 are recent.
    _ = crew.plan(on("2027-04-01"), on("2027-04-30"))
    expect crew.progress().json_at("requirements.1.lacking_days") == "1.00"
    expect crew.outcome("requirements.0.soonest") == "1 2027-04-09 null"
    expect crew.outcome() == "1 2027-04-30 2027-06-29"
  })
}

test "an option adds to the confirmed postings, unless it clashes with one" {
  with_server(() => {
    crew = Crew([Requirement { ..in_all, days: 40 }])
    _ = crew.plan(on("2027-04-01"), on("2027-04-30"), true)
    _ = crew.plan(on("2027-08-01"), on("2027-08-31"), true)
    _ = crew.plan(on("2027-04-30"), on("2027-06-30"))
    _ = crew.plan(on("2027-09-01"), on("2027-12-31"))
    expect crew.progress().json_at("forecast.clashing_posting_ids") == "[3]"
    expect crew.outcome() == "2 2027-08-10 null"

    _ = crew.plan(on("2027-06-01"), on("2027-06-30"))
    expect crew.outcome() == "5 2027-06-10 null"
    expect crew.outcome("forecast.as_confirmed") == "2 2027-08-10 null"
  })
}

test "a posting's past days count the same once they're attested, and today counts once" {
  with_server(() => {
    crew = Crew([recently])
    _ = crew.plan(on("2027-02-20"), on("2027-03-30"), true)
    expect crew.outcome() == "1 2027-03-21 2027-05-29"
    _ = crew.serve(on("2027-02-20"), on("2027-03-01"))
    expect crew.outcome() == "1 2027-03-21 2027-05-29"
    _ = crew.serve(on("2027-01-01"), on("2027-01-31"))
    expect crew.outcome() == "null 2027-03-01 2027-05-29"
  })
}

test "a posting doesn't displace a day that's already attested" {
  with_server(() => {
    crew = Crew([Requirement { ..in_all, days: 1 }])
    _ = stop(crew.vessel, on("2027-03-01"), on("2027-03-01"))
    _ = crew.serve(on("2027-03-01"), on("2027-03-01"))
    _ = crew.plan(on("2027-03-01"), on("2027-03-31"), true, add_vessel("Skua", 750))
    expect crew.outcome() == "null 2027-03-01 null"
  })
}

test "a posting doesn't improve on a day that's attested, even if it earned nothing" {
  with_server(() => {
    crew = Crew([Requirement { ..in_all, days: 1 }])
    _ = crew.serve(0, 0, "fourth")
    _ = crew.plan(0, 9, true)
    expect crew.outcome() == "1 {date(1)} null"
  })
}

test "readiness lapses on the day after the one that was forecast" {
  with_server(() => {
    crew = Crew([recently])
    _ = crew.serve(on("2026-12-04"), on("2027-01-02"))
    expect crew.outcome() == "null 2027-03-01 2027-03-03"
    for (days, is_ready) in [(2, "true"), (1, "false")] {
      kill()
      wait(day * days)
      start([])
      expect crew.progress().json_at("is_ready") == is_ready
    }

    expect crew.lacking() == "1.00" and crew.outcome() == "null null null"
  })
}

// ## Postings that have begun
// Days are counted from today, which is 0.

test "an option that has sailed is listed as missed, and one that begins today is tried" {
  with_server(() => {
    crew = crew_lacking_sixty()
    (a, b) = (crew.add_option(-1, 100), crew.add_option(0, 100))
    expect crew.outcome() == "{b} {date(59)} {date(1366)}"
    expect crew.forecast("options") == "[{crew.forecast("soonest")}]"
    expect crew.forecast("missed_posting_ids") == "[{a}]"

    c = crew.add_confirmed(90, 200)
    expect crew.forecast("missed_posting_ids") == "[{a}]"
    expect crew.forecast("clashing_posting_ids") == "[{b}]" and crew.forecast("options") == "[]"
    expect crew.outcome() == "{c} {date(149)} {date(1376)}"
  })
}

test "an option is missed from its second day through its last" {
  with_server(() => {
    crew = crew_lacking_sixty()
    (later, earlier) = (crew.add_option(1, 2), crew.add_option(0, 1))
    expect crew.forecast("missed_posting_ids") == "[]"
    for missed in ["[{earlier}]", "[{later}]", "[]"] {
      kill()
      wait(day)
      start([])
      expect crew.forecast("missed_posting_ids") == missed
    }
  })
}

test "someone who is aboard is ready on her present posting, submitted and attested or not" {
  with_server(() => {
    crew = crew_lacking_sixty()
    (present, later) = (crew.add_confirmed(-20, 40), crew.add_option(120, 240))
    for path in ["forecast.soonest", "forecast.as_confirmed", "requirements.0.soonest"] {
      expect crew.outcome(path) == "{present} {date(39)} {date(1326)}"
    }

    expect crew.outcome("forecast.options.0") == "{later} {date(39)} {date(1447)}"
    expect crew.forecast("assumed_days") == "21" and crew.lacking() == "60.00"
    (before, stretches) = (crew.progress(), crew.stretches())
    expect before.json_at("is_ready") == "false" and stretches.size == 1

    period = crew.serve(-20, 0, fate: :pending)
    expect crew.progress().body == before.body

    expect crew.chief.attest(period).status() == 200
    for field in ["soonest", "as_confirmed", "options"] {
      expect crew.forecast(field) == before.json_at("forecast.{field}")
    }

    expect crew.forecast("assumed_days") == "0" and crew.lacking() == "39.00"
  })
}

test "a posting's days that were rejected aren't assumed, until she submits them again" {
  with_server(() => {
    crew = crew_lacking_sixty()
    (present, later) = (crew.add_confirmed(-20, 40), crew.add_option(120, 240))
    _ = crew.serve(-20, -11, fate: :rejected)
    expect crew.outcome() == "{later} {date(128)} {date(1437)}"
    expect crew.outcome("forecast.as_confirmed") == "null null null"
    expect crew.forecast("assumed_days") == "11"

    _ = crew.serve(-20, -11, fate: :pending)
    expect crew.outcome() == "{present} {date(39)} {date(1326)}"
    expect crew.forecast("assumed_days") == "21"
  })
}

test "the days of a posting that has ended are only assumed while they're pending" {
  with_server(() => {
    crew = crew_lacking_sixty()
    _ = crew.add_confirmed(-70, -11)
    before = crew.progress()
    period = crew.serve(-70, -11, fate: :pending)
    expect crew.outcome() == "null {date(0)} {date(1325)}"
    expect crew.forecast("assumed_days") == "60" and crew.progress().json_at("is_ready") == "false"

    expect crew.ann.client.delete("/periods/{period}").status() == 204
    expect crew.outcome() == "null null null" and crew.forecast("assumed_days") == "0"
    expect crew.progress().body == before.body
  })
}

test "a date is assumed once, and not at all if it's attested" {
  with_server(() => {
    crew = crew_lacking_sixty()
    _ = (crew.serve(-210, -191, fate: :pending), crew.serve(-195, -181, fate: :pending))
    next = crew.add_confirmed(1, 60)
    expect crew.outcome() == "{next} {date(40)} {date(1345)}"
    expect crew.forecast("assumed_days") == "20"
  })
}

test "assumed days in dock stay within the cap, and aren't shown as earned" {
  with_server(() => {
    crew = crew_lacking_sixty()
    present = crew.add_confirmed(-49, 60)
    expect stop(crew.vessel, -49, 0).status() == 201
    expect crew.outcome() == "{present} {date(30)} {date(1355)}"
    expect crew.forecast("assumed_days") == "50"
    expect crew.progress().json_at("requirements.0.dock_days") == "0.00"
  })
}

test "a posting doesn't add today if a period on another vessel covers it, in any state" {
  (fate, is_confirmed) = (each(by_hand.Fate.all), each(true, false))
  with_server(() => {
    (crew, skua) = (crew_lacking_sixty(), add_vessel("Skua"))
    posting = crew.plan(0, 100, is_confirmed).int_at("id")
    expect crew.outcome() == "{posting} {date(59)} {date(1366)}"
    expect crew.forecast("assumed_days") == if is_confirmed { "1" } else { "0" }

    // It's in too low a rank to earn anything.
    period = crew.ann.submit(skua, 0, 0, "fourth").int_at("id")
    add_chief("di", [skua]).settle(period, fate)
    expect crew.outcome() == "{posting} {date(60)} {date(1365)}"
    expect crew.forecast("assumed_days") == if fate == :pending { "1" } else { "0" }
  })
}

// ## Confirming several postings

test "the office confirms all of the postings that it sends, or none" {
  with_server(() => {
    crew = Crew([a_year], kw: 4500)
    (a, b, c) = (crew.add_option(10, 129), crew.add_option(200, 319), crew.add_option(390, 509))
    (d, m) = (crew.add_option(100, 150), crew.add_option(-1, 5))
    expect refusal(confirm_all([a, b, d])) == "409 overlap"
    expect refusal(confirm_all([a, m])) == "409 sailed"
    expect confirmed_ids().is_empty()

    for _ in 0..2 {
      reply = confirm_all([c, a, b])
      shown = [2, 0, 1].map(at => office().get("/postings").json_at("items.{at}"))
      expect reply.status() == 200 and reply.body == "\{\"postings\":[{shown.join(",")}]}"
      expect confirmed_ids() == [a, b, c]
    }

    expect crew.outcome("forecast.as_confirmed") == "{c} {date(509)} {date(1835)}"
    expect crew.forecast("clashing_posting_ids") == "[{d}]"
    expect crew.rotation() == ready([], 509, 1835).json(0)
  })
}

test "a confirmation is refused for the first reason that applies" {
  with_server(() => {
    crew = Crew([a_year], kw: 4500)
    (a, sailed, ended) =
      (crew.add_option(10, 129), crew.add_option(-1, 10), crew.add_option(-9, -5))
    his = Crew { ..copy crew, ann: add_engineer("bo") }.add_option(10, 129)
    for body in [ids_json([a]), ids_json([])] {
      expect crew.ann.client.post("/postings/confirm", body).status() == 403
    }

    expect confirm_all([]).status() == 400 and confirm_all([a, a]).status() == 400
    expect confirm_all([99, 99]).status() == 400
    expect confirm_all(List.filled_by(21, at => at + 1)).status() == 400
    expect confirm_all(List.filled_by(20, at => at + 1)).status() == 404
    expect confirm_all([a, 99]).status() == 404
    expect refusal(confirm_all([a, his])) == "400 other_engineer"
    expect refusal(confirm_all([sailed, a, his])) == "400 other_engineer"
    expect refusal(confirm_all([a, sailed])) == "409 sailed"
    expect refusal(confirm_all([ended])) == "409 sailed"
    expect confirmed_ids().is_empty()
  })
}

test "a confirmation may have postings that are confirmed already, but can't overlap one" {
  with_server(() => {
    crew = Crew([a_year], kw: 4500)
    (ended, begun) = (crew.add_confirmed(-9, -5), crew.add_option(-1, 0))
    expect office().put("/postings/{begun}", crew.plan_json(-1, 0, true)).status() == 200
    (touching, next, last) = (crew.add_option(0, 0), crew.add_option(1, 9), crew.add_option(10, 19))
    expect refusal(confirm_all([last, touching])) == "409 overlap"
    expect confirm_all([ended, begun, next, last]).status() == 200
    expect confirmed_ids() == [ended, begun, next, last]

    // Her days are no obstacle to his, and an option that begins today hasn't sailed.
    his = Crew { ..copy crew, ann: add_engineer("bo") }.add_option(0, 9)
    expect confirm_all([his]).status() == 200
  })
}

test "of confirmations that are sent at once, each takes effect whole or not at all" {
  set_time_limit(5m)
  with_server(() => {
    crew = Crew([a_year], kw: 4500)
    (a, b, c) = (crew.add_option(10, 19), crew.add_option(30, 39), crew.add_option(50, 59))
    (d, e, f) = (crew.add_option(39, 45), crew.add_option(70, 79), crew.add_option(90, 99))

    // B overlaps D, and the posting that's added meanwhile overlaps E.
    sent: List<List<Int>> = [[a, b], [c, d], [f, a], [e, f]]
    replies = simulate(only: [], () => tasks.map_index(5, i => {
      if i < 4 { confirm_all(sent[i]) } else { crew.plan(79, 85, true) }
    }))

    var expected = Set<Int>()
    for at, ids in sent {
      if replies[at].status() == 200 {
        expected.extend(ids)
      } else {
        expect refusal(replies[at]) == "409 overlap"
      }
    }

    if replies[4].status() == 201 { expected.add(replies[4].int_at("id")) }
    expect Set.of(confirmed_ids()) == expected
    is_done = replies.map(reply => reply.status() < 300)
    expect is_done[0] != is_done[1] and is_done[2] and is_done[3] != is_done[4]
  })
}

// ## Changing a posting

test "a posting that's extended stays confirmed, until the office says that it isn't" {
  with_server(() => {
    crew = Crew([Requirement { ..in_all, days: 30, dock_cap_days: 30 }])
    id = crew.add_confirmed(-10, 25)
    expect crew.move(id, -10, 40).json_at("is_confirmed") == "true"
    expect crew.outcome("forecast.as_confirmed") == "{id} {date(19)} null"
    expect crew.forecast("assumed_days") == "11" and crew.forecast("missed_posting_ids") == "[]"

    expect crew.move(id, -10, 40, false).json_at("is_confirmed") == "false"
    expect crew.forecast("missed_posting_ids") == "[{id}]"
    with_null = crew.plan_json(-10, 40, true).replace("true", "null")
    for reply in [
      office().put("/postings/{id}", with_null),
      office().post("/postings", with_null),
    ] {
      expect refused_field(reply) == "400 is_confirmed"
    }
  })
}

test "without is_confirmed, a confirmed posting can't move onto another, but an option can" {
  with_server(() => {
    crew = Crew([a_year], kw: 4500)
    (first, second, option) =
      (crew.add_confirmed(10, 20), crew.add_confirmed(30, 40), crew.add_option(50, 60))
    listed = office().get("/postings").body
    expect refusal(crew.move(first, 10, 30)) == "409 overlap"
    expect office().get("/postings").body == listed
    expect crew.move(option, 35, 60).status() == 200
    expect crew.plan(10, 20, none).status() == 201
    expect confirmed_ids() == [first, second]
  })
}

test "an option that's confirmed and moved at once ends up both" {
  with_server(() => {
    crew = Crew([a_year], kw: 4500)
    id = crew.add_option(10, 20)
    statuses = simulate(only: [], () => tasks.map_index(2, i => {
      (if i == 0 { confirm_all([id]) } else { crew.move(id, 10, 25) }).status()
    }))

    expect statuses == [200, 200] and confirmed_ids() == [id]
    expect office().get("/postings").text_at("items.0.last_day") == date(25)
  })
}

// What the office can ask about one engineer's postings. `said` is its is_confirmed, if it has one.
type Order =
  | add(first: Int, last: Int, said: Bool?)
  | move(id: Int, first: Int, last: Int, said: Bool?)
  | confirm(ids: List<Int>)
  | remove(id: Int)

data Booked { first_day: Text, last_day: Text, is_confirmed: Bool }

fn Booked.clashes(self, other: Booked) -> Bool {
  @is_confirmed
    and other.is_confirmed
    and @first_day <= other.last_day
    and other.first_day <= @last_day
}

// Carries out an order by hand, and returns its answer. A posting that's added gets `new_id`.
fn by_the_book(edit book: Map<Int, Booked>, order: Order, new_id: Int) -> Text {
  var after = copy book
  match order {
    :add(first, last, said) => {
      after[new_id] = Booked {
        first_day: date(first),
        last_day: date(last),
        is_confirmed: said == true,
      }
    }
    :move(id, first, last, said) => {
      edit booked = after.get(id) else return "404"
      booked.first_day = date(first)
      booked.last_day = date(last)
      if said is some(is_confirmed) { booked.is_confirmed = is_confirmed }
    }
    :confirm(ids) => for id in ids {
      edit booked = after.get(id) else return "404"
      booked.is_confirmed = true
    }
    :remove(id) => if after.swap_remove(id) is none { return "404" }
  }

  if after.any((id, one) => after.any((other_id, other) => id != other_id and one.clashes(other))) {
    return "409 overlap"
  }

  book = after
  "done"
}

fn answer(reply: Reply) -> Text {
  match reply.status() {
    200 | 201 | 204 => "done"
    409 => refusal(reply)
    else => "{reply.status()}"
  }
}

// The id that an order to add was given. No row has the id 0.
fn added_id(reply: Reply) -> Int {
  if reply.status() == 201 { reply.int_at("id") } else { 0 }
}

fn Crew.send(self, order: Order) -> Reply {
  match order {
    :add(first, last, said) => @plan(first, last, said)
    :move(id, first, last, said) => @move(id, first, last, said)
    :confirm(ids) => confirm_all(ids)
    :remove(id) => office().delete("/postings/{id}")
  }
}

// Reads a list in a reply. `is_confirmed` is given the path of each item.
fn book_in(reply: Reply, list: Str, is_confirmed: fn(Str) -> Bool) -> Map<Int, Booked> {
  var book = Map<Int, Booked>()
  for at in 0..reply.int_at("{list}.size") {
    item = "{list}.{at}"
    book[reply.int_at("{item}.id")] = Booked {
      first_day: reply.text_at("{item}.first_day"),
      last_day: reply.text_at("{item}.last_day"),
      is_confirmed: is_confirmed(item),
    }
  }

  book
}

fn Crew.book(self) -> Map<Int, Booked> {
  listed = @ann.client.get("/postings")
  book_in(listed, "items", item => listed.json_at("{item}.is_confirmed") == "true")
}

// Its days are close enough to others' that they often overlap.
fn draw_order(edit rng: random.Rng, ids: [Int]) -> Order {
  first = 1 + rng.below(30)
  last = first + rng.below(15)
  said: Bool? = if rng.below(2) == 0 { none } else { rng.below(4) > 0 }
  if ids.is_empty() { return :add(first, last, said) }

  (id, other) = (ids[rng.below(ids.size)], ids[rng.below(ids.size)])
  match rng.below(8) {
    0 | 1 => :add(first, last, said)
    2..=4 => :move(id, first, last, said)
    5 | 6 => :confirm(Set.of([id, other]).keys())
    else => :remove(id)
  }
}

test "a posting only stops being confirmed if the office says so or removes it, whatever it sends" {
  seed = each(0..6)
  with_server(() => {
    crew = Crew([a_year], kw: 4500)
    var rng = random.new(seed), book = Map<Int, Booked>()
    for _ in 0..30 {
      order = draw_order(edit rng, book.keys())
      reply = crew.send(order)
      shown = crew.book()
      for id, was in book {
        is_released =
          order == :remove(id) or (order is :move(moved, _, _, some(false)) and moved == id)
        if was.is_confirmed and not is_released { expect shown.get(id)?.is_confirmed == true }
      }

      expect answer(reply) == by_the_book(edit book, order, added_id(reply))
      expect shown == book
    }
  })
}

// ## Orders that are sent at once

fn expect_one_saved(replies: [Reply]) {
  expect replies.map(reply => answer(reply)).sorted()
    == List.filled(replies.size - 1, copy "409 overlap") + ["done"]
}

test "of overlapping postings that are sent at once, one is saved and the rest are told why not" {
  kinds = each("add", "replace", "mixed")
  with_server(() => {
    crew = Crew([a_year], kw: 4500)
    orders = List.filled_by(12, n => {
      (first, last) = (10 + n, 100 + n)
      if kinds == "add" or (kinds == "mixed" and n % 3 == 0) { return Order.add(first, last, true) }
      id = crew.add_option(first, last)
      if kinds == "replace" or n % 3 == 1 { :move(id, first, last, true) } else { :confirm([id]) }
    })

    expect_one_saved(tasks.map_index(12, n => crew.send(orders[n])))
    expect confirmed_ids().size == 1
  })
}

test "of overlapping stoppages that are sent at once, one is saved and the rest are told why not" {
  is_moved = each(false, true)
  with_server(() => {
    tern = add_vessel("Tern")
    ids = List.filled_by(12, n => stop(tern, -n, -n).int_at("id"))
    expect_one_saved(tasks.map_index(12, n => {
      (first, last) = (10 + n, 100 + n)
      if not is_moved { return stop(tern, first, last) }
      office().put("/stoppages/{ids[n]}", stoppage_json(first, last))
    }))
  })
}

data Answered { order: Order, answer: Text, new_id: Int }

// Says whether these orders, taken in some order, get these answers and leave `end`.
fn could_be_in_turn(book: Map<Int, Booked>, calls: [Answered], end: Map<Int, Booked>) -> Bool {
  if calls.is_empty() { return book == end }
  for at, call in calls {
    var after = copy book
    if by_the_book(edit after, call.order, call.new_id) == call.answer
        and could_be_in_turn(after, calls[..at] + calls[at + 1..], end) {
      return true
    }
  }

  false
}

// A vessel's stoppages keep the same rule as postings that are all confirmed.
fn as_stoppage(order: Order) -> Order {
  match order {
    :add(first, last, _) => :add(first, last, true)
    :move(id, first, last, _) => :move(id, first, last, true)
    :confirm(ids) => :move(ids[0], 20, 25, true)
    :remove(id) => :remove(id)
  }
}

fn Crew.send_stoppage(self, order: Order) -> Reply {
  match order {
    :add(first, last, _) => stop(@vessel, first, last)
    :move(id, first, last, _) => office().put("/stoppages/{id}", stoppage_json(first, last))
    :confirm(_) => panic("a stoppage isn't confirmed")
    :remove(id) => office().delete("/stoppages/{id}")
  }
}

fn Crew.stoppage_book(self) -> Map<Int, Booked> {
  book_in(office().get("/vessels/{@vessel}"), "stoppages", _ => true)
}

test "any postings or stoppages that are sent at once get answers that they could have got in turn" {
  (is_stoppage, seed) = (each(false, true), each(0..4))
  with_server(() => {
    crew = Crew([a_year], kw: 4500)
    var rng = random.new(seed), book = Map<Int, Booked>()
    for _ in 0..8 {
      orders = List.filled_by(5, _ => {
        order = draw_order(edit rng, book.keys())
        if is_stoppage { as_stoppage(order) } else { order }
      })

      // They begin close enough together to meet at any of their statements.
      delays = orders.map(_ => 200us * rng.below(4))
      calls = tasks.map_index(orders.size, at => {
        wait(delays[at])
        order = orders[at]
        reply = if is_stoppage { crew.send_stoppage(order) } else { crew.send(order) }
        Answered { order, answer: answer(reply), new_id: added_id(reply) }
      })

      end = if is_stoppage { crew.stoppage_book() } else { crew.book() }
      expect could_be_in_turn(book, calls, end)
      book = end
    }
  })
}

// ## Rotations

test "a rotation combines postings where no one of them would do" {
  with_server(() => {
    crew = Crew([a_year], kw: 4500)
    (a, b, c) = (crew.add_option(10, 129), crew.add_option(200, 319), crew.add_option(390, 509))
    expect crew.outcome() == "null null null"
    for leave in [0, 70] {
      expect crew.rotation(leave) == ready([a, b, c], 509, 1835).json(leave)
    }

    expect crew.rotation(71) == short([a, c], 509, [120]).json(71)
    expect office().get("{crew.path()}/rotation").body == crew.rotation()
  })
}

test "two postings can be sooner than the soonest one, unless she needs leave between them" {
  with_server(() => {
    (crew, small) = (Crew([a_year], kw: 4500), add_vessel("Skua", 1000))
    _ = crew.serve(-500, -301)
    _ = crew.plan(5, 104, vessel: small)
    (b, _, d) = (crew.add_option(30, 129), crew.add_option(105, 204), crew.add_option(130, 229))
    e = crew.add_option(40, 299)
    expect crew.outcome() == "{e} {date(199)} {date(1425)}"
    expect crew.rotation() == ready([b, d], 189, 1365).json(0)
    expect crew.rotation(1) == ready([e], 199, 1425).json(1)
  })
}

test "of rotations that are ready on the same day, the fewest options and first planned win" {
  with_server(() => {
    crew = crew_lacking_sixty()
    (a, b) = (crew.add_option(10, 39), crew.add_option(40, 69))
    (c, d) = (crew.add_option(10, 100), crew.add_option(10, 200))
    expect crew.rotation() == ready([c], 69, 1356).json(0)

    for id in [c, d] { expect office().delete("/postings/{id}").status() == 204 }
    expect crew.rotation() == ready([a, b], 69, 1325).json(0)

    _ = crew.serve(-200, -141)
    expect crew.rotation() == ready([], 0, 1325).json(0)
  })
}

test "a rotation allows for old service dropping out, and is empty if she's closest today" {
  with_server(() => {
    crew = Crew([a_year], kw: 4500)
    _ = crew.serve(-1820, -1471)
    (a, b, c) = (crew.add_option(20, 139), crew.add_option(200, 319), crew.add_option(380, 499))
    expect crew.lacking() == "10.00"
    expect crew.rotation() == ready([a, b, c], 499, 1845).json(0)

    expect office().delete("/postings/{c}").status() == 204
    expect crew.rotation() == short([], 0, [10]).json(0)
  })
}

test "a rotation's options share one dock cap, and are chosen for all the requirements together" {
  with_server(() => {
    (crew, skua) = (crew_lacking_sixty(), add_vessel("Skua", 4500))
    (a, b) = (crew.add_option(10, 49), crew.add_option(100, 159))
    _ = (stop(crew.vessel, 10, 39), stop(crew.vessel, 100, 129))
    expect crew.rotation() == ready([a, b], 149, 1335).json(0)

    as_second = Requirement {
      days: 20,
      min_rank: :second,
      full_power_kw: 3000,
      dock_percent: 0,
      dock_cap_days: 0,
    }

    _ = office().put("/certificates/{crew.certificate}", certificate_json([a_year, as_second]))
    expect crew.rotation() == short([a, b], 149, [0, 20]).json(0)

    plan = aboard(skua, 140, 199, "second").put("engineer_id", crew.ann.id)
    c = office().post("/postings", plan.finish()).int_at("id")
    expect crew.rotation() == Rotation { ..ready([a, c], 159, 1365), lacking: [0, 0] }.json(0)
  })
}

test "an option is too close if its leave falls in a confirmed posting, even one that has ended" {
  with_server(() => {
    crew = Crew([a_year], kw: 4500)
    _ = (crew.serve(-500, -301), crew.serve(-200, -151, fate: :pending))
    _ = (crew.add_confirmed(-40, -11), crew.add_confirmed(100, 129))
    (a, b, c) = (crew.add_option(19, 60), crew.add_option(20, 49), crew.add_option(50, 70))
    (d, _, _) = (crew.add_option(160, 260), crew.add_option(-1, 18), crew.add_option(120, 150))
    expect crew.rotation(30) == Rotation { ..ready([b, d], 209, 1376), too_close: [a, c] }.json(30)
    expect crew.rotation() == ready([b, c, d], 188, 1397).json(0)
  })
}

test "leave may fall in a period only if that was rejected or voided" {
  fate = each(by_hand.Fate.all)
  with_server(() => {
    crew = Crew([a_year], kw: 4500)
    _ = crew.serve(-366, -365, fate: fate)
    (now, _) = (crew.add_option(0, 9), crew.add_option(1, 9))
    too_close = crew.ask_rotation("?leave_days=365").json_at("too_close_posting_ids")
    expect too_close == if fate is :rejected | :voided { copy "[]" } else { "[{now}]" }
  })
}

test "an option that begins today needs leave up to yesterday, and today counts once" {
  with_server(() => {
    crew = Crew([a_year], kw: 4500)
    _ = (crew.serve(0, 0), crew.add_confirmed(-9, -4))
    (now, next) = (crew.add_option(0, 9), crew.add_option(1, 9))
    expect crew.rotation(3) == Rotation { ..short([now], 9, [350]), too_close: [next] }.json(3)
    expect crew.rotation(4) == Rotation { ..short([], 0, [359]), too_close: [now, next] }.json(4)
  })
}

test "only the engineer and the office see her rotation, for leave of up to a year" {
  with_server(() => {
    crew = Crew([a_year], kw: 4500)
    _ = (crew.serve(-9, -1), crew.add_option(10, 129))
    for outsider in [add_engineer("bo"), crew.chief] {
      expect outsider.client.get("{crew.path()}/rotation").status() == 404
    }

    expect office().get("/certificates/99/progress/{crew.ann.id}/rotation").status() == 404
    expect crew.ask_rotation("?leave_days=0").body == crew.rotation()
    for bad in ["-1", "366", "x", "1.5", "", "1&leave_days=2"] {
      expect crew.ask_rotation("?leave_days={bad}").status() == 400
    }
  })
}

// ## Drawn careers

fn stay_json(stay: by_hand.Stay, vessels: [Int]) -> json.Writer {
  aboard(vessels[stay.vessel], stay.first, stay.last, stay.rank.name)
}

fn enter_vessel(vessel: by_hand.Vessel) -> Int {
  id = office().post("/vessels", `{"name":"Tern"}`).int_at("id")
  for from, kw in vessel.power { expect set_power(id, from, kw).status() == 204 }
  for each in vessel.stops {
    expect stop(id, each.first, each.last, each.status.name).status() == 201
  }

  id
}

fn User.enter(self, career: by_hand.Career, vessels: [Int], chief: User) {
  for period in career.periods {
    id = @client.post("/periods", stay_json(period.stay, vessels).finish()).int_at("id")
    chief.settle(id, period.fate)
  }

  for posting in career.postings {
    plan = stay_json(posting.stay, vessels)
      .put("engineer_id", @id)
      .put("is_confirmed", posting.is_confirmed)
    expect office().post("/postings", plan.finish()).status() == 201
  }
}

fn compare_with_hand(career: by_hand.Career, other: by_hand.Career) {
  with_server(() => {
    vessels = career.vessels.map(enter_vessel)
    (ann, bo) = (add_chief("ann", vessels), add_chief("bo", vessels))
    ann.enter(career, vessels, bo)

    // She can see his periods, but they aren't hers.
    bo.enter(other, vessels, ann)

    path = "/certificates/{add_certificate(career.requirements)}/progress"
    shown = ann.client.get("{path}/{ann.id}")
    for (field, expected) in career.progress() {
      expect (field, shown.json_at(field)) == (field, expected)
    }

    expect office().get(path).json_at("items.0") == shown.body
    for at, rule in career.requirements {
      stretches = career.stretches(rule).map(stretch => stretch.json())
      expect ann.client.get("{path}/{ann.id}/stretches/{at + 1}").json_at("stretches")
        == "[{stretches.join(",")}]"
    }
  })
}

test "the routes agree with counting a drawn career by hand" (seed: by_hand.Seed) {
  set_time_limit(5m)
  compare_with_hand(by_hand.draw(seed), by_hand.draw(seed + 100))
}

test "the routes agree with counting by hand for someone who is aboard" (seed: by_hand.Seed) {
  set_time_limit(5m)
  compare_with_hand(by_hand.draw_aboard(seed), by_hand.draw_aboard(seed + 100))
}

// Each outcome's dates, in the forecast and for each requirement.
fn dates_in(progress: Reply) -> List<Text> {
  paths = ["forecast.soonest", "forecast.as_confirmed"].map(path => copy path)
    + List.filled_by(progress.int_at("forecast.options.size"), at => "forecast.options.{at}")
    + List.filled_by(progress.int_at("requirements.size"), at => "requirements.{at}.soonest")
  paths.map(path => {
    "{path} {progress.json_at("{path}.ready_on")} {progress.json_at("{path}.ready_until")}"
  })
}

test "submitting a posting's days so far, and having them attested, moves no date" (
  seed: by_hand.Seed,
) {
  set_time_limit(5m)
  var career = by_hand.draw_aboard(seed)
  career.postings[0].is_confirmed = true
  so_far = by_hand.Stay { ..career.postings[0].stay, last: 0 }
  career.periods.retain(period => period.stay.last < so_far.first)
  with_server(() => {
    vessels = career.vessels.map(enter_vessel)
    (ann, cy) = (add_engineer("ann"), add_chief("cy", vessels))
    ann.enter(career, vessels, cy)
    path = "/certificates/{add_certificate(career.requirements)}/progress/{ann.id}"
    before = ann.client.get(path)

    period = ann.client.post("/periods", stay_json(so_far, vessels).finish()).int_at("id")
    expect ann.client.get(path).body == before.body
    expect cy.attest(period).status() == 200
    expect dates_in(ann.client.get(path)) == dates_in(before)
  })
}

test "a rotation agrees with one by hand, changes nothing, and keeps its dates once confirmed" (
  seed: by_hand.Seed,
) {
  set_time_limit(5m)
  (career, leave_days) = (by_hand.draw_rotating(seed), by_hand.drawn_leave(seed))
  expected = career.rotation(leave_days)
  with_server(() => {
    vessels = career.vessels.map(enter_vessel)
    (ann, bo) = (add_chief("ann", vessels), add_chief("bo", vessels))
    ann.enter(career, vessels, bo)
    bo.enter(by_hand.draw_rotating(seed + 100), vessels, ann)
    path = "/certificates/{add_certificate(career.requirements)}/progress/{ann.id}"

    before = [office().get(path).body, office().get("/postings").body]
    shown = ann.client.get("{path}/rotation?leave_days={leave_days}")
    expect shown.body == expected.json(leave_days)
    expect office().get("{path}/rotation?leave_days={leave_days}").body == shown.body
    expect [office().get(path).body, office().get("/postings").body] == before

    if not expected.posting_ids.is_empty() {
      expect confirm_all(expected.posting_ids).status() == 200
    }

    for field in ["ready_on", "ready_until"] {
      expect office().get(path).json_at("forecast.as_confirmed.{field}") == shown.json_at(field)
    }
  })
}

// ## Every route

// An engineer and her chief, on a vessel of their own, with a row of each kind.
fn set_up_crew(name: Str) -> Customer {
  vessel = add_vessel("Tern")
  (ann, chief) = (add_engineer(name), add_chief("{name} chief", [vessel]))
  crew = Crew { ann, chief, vessel, certificate: add_certificate([in_all, recently]) }
  _ = office().put("/certificates/{crew.certificate}", certificate_json([in_all, recently]))
  stoppage = stop(vessel, -50, -41).int_at("id")
  _ = office().put("/stoppages/{stoppage}", stoppage_json(-50, -40))
  _ = crew.serve(-59, -29)
  _ = crew.serve(-28, -27, fate: :rejected)
  _ = ann.client.delete("/periods/{ann.submit(vessel, -26, -25).int_at("id")}")
  _ = chief.sign_off(vessel, ann.submit(vessel, -90, -60).int_at("id"))
  _ = ann.submit(vessel, -24, -1)
  as_chief = aboard(vessel, 61, 183, "chief").put("engineer_id", ann.id)
  _ = office().post("/postings", as_chief.finish())
  _ = confirm_all([crew.plan(31, 60, true).int_at("id")])
  _ = crew.progress()
  _ = crew.stretches()
  _ = crew.rotation(10)
  for list in ["/periods", "/postings"] {
    _ = ann.client.get("{list}?after={ann.client.get("{list}?limit=1").text_at("next")}")
  }

  Customer {
    people: [ann.client, chief.client],
    staff: [office()],
    staff_only: [
      "/people/*",
      "POST PUT DELETE /vessels/* except /vessels/:vessel_id/attest",
      "/stoppages/*",
      "POST PUT DELETE /certificates/*",
      "POST PUT DELETE /postings/*",
      "POST /periods/:period_id/void",
    ],
  }
}

// This finds each route by itself, and fails if one crew can see or change another's records.
test "each route keeps engineers apart" {
  set_time_limit(5m)
  access_test.run(with_server, set_up_crew, [
    :shared("GET /vessels/*"),
    :shared("GET /certificates"),
    :shared("GET /certificates/:certificate_id"),
    :shared_input("GET /certificates/*", "certificate_id"),
    :shared_input("POST /periods", "vessel_id"),
  ])
}

// Her chief on the Tern is an outsider too, since he may only see her service there.
test "no reply tells an outsider about her service or her postings" {
  set_time_limit(10m)
  two_worlds.run(with_server, worlds => {
    (crew, skua) = (Crew([recently]), add_vessel("Skua"))
    (bo, relief) = (add_engineer("bo"), add_chief("relief", [skua]))
    _ = crew.serve(-59, -40)
    _ = bo.submit(skua, -28, -9)

    // Ids show how many periods there are, so the other world has someone else's in place of hers.
    hidden = worlds.secretly_either(
      owner: crew.ann.client,
      outsiders: [bo.client, crew.chief.client],
      () => {
        expect crew.plan(31, 60, true).status() == 201
        relief.attest(crew.ann.submit(skua, -28, -1).int_at("id"))
      },
      () => relief.submit(skua, -424, -423, "chief"),
    )

    for outsider in [bo.client, crew.chief.client] {
      for action in ["attest", "reject"] {
        expect outsider.post("/periods/{hidden.int_at("id")}/{action}", "").body
          == outsider.post("/periods/99/{action}", "").body
      }
    }

    worlds.also_get([
      "/periods?limit=1",
      "/postings?limit=1",
      crew.path(),
      "{crew.path()}/stretches/1",
      "{crew.path()}/rotation?leave_days=10",
    ])
  })
}

// Each seed takes about a minute, so all 128 would hold up every landing.
type FewSeeds = u8 where it < 8

test "no sequence of requests breaks a rule of the database's, or gets a 500" (seed: FewSeeds) {
  set_time_limit(5m)
  request_search.run(with_server, seed, set_up_crew, requests: 150)
}
