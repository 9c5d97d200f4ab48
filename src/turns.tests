// Postings and stoppages that are sent at once get answers that they could have got in turn. A
// model of the office's book says what those are. test/races.py races the built server.
import keys { KeyChecks }
import random
import tasks
import server/scenarios { Reply, wait }
import ./by_hand { date }
import ./scenes {
  Crew, a_year, add_vessel, confirm_all, confirmed_ids, fake_keys, in_all, office, refusal, stop,
  stoppage_json, with_server,
}

with scenarios
with Keys, KeyChecks = fake_keys()

// ## Confirming at once

test "when two clerks confirm the same days at once, only one succeeds" {
  with_server(() => {
    crew = Crew([in_all])
    statuses = tasks.map_index(2, _ => crew.plan(31, 60, true).status())
    expect statuses.sorted() == [201, 409]
  })
}

test "of confirmations that are sent at once, each takes effect whole or not at all" {
  set_time_limit(5m)
  with_server(() => {
    crew = Crew([a_year], kw: 4500)
    (a, b, c) = (crew.add_option(10, 19), crew.add_option(30, 39), crew.add_option(50, 59))
    (d, e, f) = (crew.add_option(39, 45), crew.add_option(70, 79), crew.add_option(90, 99))

    // B overlaps D, and the posting that's added meanwhile overlaps E.
    sent: List<List<Int>> = [[a, b], [c, d], [f, a], [e, f]]
    replies = simulate(only: [], () => tasks.map_index(5, i => {
      if i < 4 { confirm_all(sent[i]) } else { crew.plan(79, 85, true) }
    }))

    var expected = Set<Int>()
    for at, ids in sent {
      if replies[at].status() == 200 {
        expected.extend(ids)
      } else {
        expect refusal(replies[at]) == "409 overlap"
      }
    }

    if replies[4].status() == 201 { expected.add(replies[4].int_at("id")) }
    expect Set.of(confirmed_ids()) == expected
    is_done = replies.map(reply => reply.status() < 300)
    expect is_done[0] != is_done[1] and is_done[2] and is_done[3] != is_done[4]
  })
}

test "an option that's confirmed and moved at once ends up both" {
  with_server(() => {
    crew = Crew([a_year], kw: 4500)
    id = crew.add_option(10, 20)
    statuses = simulate(only: [], () => tasks.map_index(2, i => {
      (if i == 0 { confirm_all([id]) } else { crew.move(id, 10, 25) }).status()
    }))

    expect statuses == [200, 200] and confirmed_ids() == [id]
    expect office().get("/postings").text_at("items.0.last_day") == date(25)
  })
}

// ## The model, with one order at a time

// What the office can ask about one engineer's postings. `said` is its is_confirmed, if it has one.
type Order =
  | add(first: Int, last: Int, said: Bool?)
  | move(id: Int, first: Int, last: Int, said: Bool?)
  | confirm(ids: List<Int>)
  | remove(id: Int)

data Booked { first_day: Text, last_day: Text, is_confirmed: Bool }

fn Booked.clashes(self, other: Booked) -> Bool {
  @is_confirmed
    and other.is_confirmed
    and @first_day <= other.last_day
    and other.first_day <= @last_day
}

// Carries out an order by hand, and returns its answer. A posting that's added gets `new_id`.
fn by_the_book(edit book: Map<Int, Booked>, order: Order, new_id: Int) -> Text {
  var after = copy book
  match order {
    :add(first, last, said) => {
      after[new_id] = Booked {
        first_day: date(first),
        last_day: date(last),
        is_confirmed: said == true,
      }
    }
    :move(id, first, last, said) => {
      edit booked = after.get(id) else return "404"
      booked.first_day = date(first)
      booked.last_day = date(last)
      if said is some(is_confirmed) { booked.is_confirmed = is_confirmed }
    }
    :confirm(ids) => for id in ids {
      edit booked = after.get(id) else return "404"
      booked.is_confirmed = true
    }
    :remove(id) => if after.swap_remove(id) is none { return "404" }
  }

  if after.any((id, one) => after.any((other_id, other) => id != other_id and one.clashes(other))) {
    return "409 overlap"
  }

  book = after
  "done"
}

fn answer(reply: Reply) -> Text {
  match reply.status() {
    200 | 201 | 204 => "done"
    409 => refusal(reply)
    else => "{reply.status()}"
  }
}

// The id that an order to add was given. No row has the id 0.
fn added_id(reply: Reply) -> Int {
  if reply.status() == 201 { reply.int_at("id") } else { 0 }
}

fn Crew.send(self, order: Order) -> Reply {
  match order {
    :add(first, last, said) => @plan(first, last, said)
    :move(id, first, last, said) => @move(id, first, last, said)
    :confirm(ids) => confirm_all(ids)
    :remove(id) => office().delete("/postings/{id}")
  }
}

// Reads a list in a reply. `is_confirmed` is given the path of each item.
fn book_in(reply: Reply, list: Str, is_confirmed: fn(Str) -> Bool) -> Map<Int, Booked> {
  var book = Map<Int, Booked>()
  for at in 0..reply.int_at("{list}.size") {
    item = "{list}.{at}"
    book[reply.int_at("{item}.id")] = Booked {
      first_day: reply.text_at("{item}.first_day"),
      last_day: reply.text_at("{item}.last_day"),
      is_confirmed: is_confirmed(item),
    }
  }

  book
}

fn Crew.book(self) -> Map<Int, Booked> {
  listed = @ann.client.get("/postings")
  book_in(listed, "items", item => listed.json_at("{item}.is_confirmed") == "true")
}

// Its days are close enough to others' that they often overlap.
fn draw_order(edit rng: random.Rng, ids: [Int]) -> Order {
  first = 1 + rng.below(30)
  last = first + rng.below(15)
  said: Bool? = if rng.below(2) == 0 { none } else { rng.below(4) > 0 }
  if ids.is_empty() { return :add(first, last, said) }

  (id, other) = (ids[rng.below(ids.size)], ids[rng.below(ids.size)])
  match rng.below(8) {
    0 | 1 => :add(first, last, said)
    2..=4 => :move(id, first, last, said)
    5 | 6 => :confirm(Set.of([id, other]).keys())
    else => :remove(id)
  }
}

test "a posting only stops being confirmed if the office says so or removes it, whatever it sends" {
  seed = each(0..6)
  with_server(() => {
    crew = Crew([a_year], kw: 4500)
    var rng = random.new(seed), book = Map<Int, Booked>()
    for _ in 0..30 {
      order = draw_order(edit rng, book.keys())
      reply = crew.send(order)
      shown = crew.book()
      for id, was in book {
        is_released =
          order == :remove(id) or (order is :move(moved, _, _, some(false)) and moved == id)
        if was.is_confirmed and not is_released { expect shown.get(id)?.is_confirmed == true }
      }

      expect answer(reply) == by_the_book(edit book, order, added_id(reply))
      expect shown == book
    }
  })
}

// ## Orders that are sent at once

fn expect_one_saved(replies: [Reply]) {
  expect replies.map(reply => answer(reply)).sorted()
    == List.filled(replies.size - 1, copy "409 overlap") + ["done"]
}

test "of overlapping postings that are sent at once, one is saved and the rest are told why not" {
  kinds = each("add", "replace", "mixed")
  with_server(() => {
    crew = Crew([a_year], kw: 4500)
    orders = List.filled_by(12, n => {
      (first, last) = (10 + n, 100 + n)
      if kinds == "add" or (kinds == "mixed" and n % 3 == 0) { return Order.add(first, last, true) }
      id = crew.add_option(first, last)
      if kinds == "replace" or n % 3 == 1 { :move(id, first, last, true) } else { :confirm([id]) }
    })

    expect_one_saved(tasks.map_index(12, n => crew.send(orders[n])))
    expect confirmed_ids().size == 1
  })
}

test "of overlapping stoppages that are sent at once, one is saved and the rest are told why not" {
  is_moved = each(false, true)
  with_server(() => {
    tern = add_vessel("Tern")
    ids = List.filled_by(12, n => stop(tern, -n, -n).int_at("id"))
    expect_one_saved(tasks.map_index(12, n => {
      (first, last) = (10 + n, 100 + n)
      if not is_moved { return stop(tern, first, last) }
      office().put("/stoppages/{ids[n]}", stoppage_json(first, last))
    }))
  })
}

data Answered { order: Order, answer: Text, new_id: Int }

// Says whether these orders, taken in some order, get these answers and leave `end`.
fn could_be_in_turn(book: Map<Int, Booked>, calls: [Answered], end: Map<Int, Booked>) -> Bool {
  if calls.is_empty() { return book == end }
  for at, call in calls {
    var after = copy book
    if by_the_book(edit after, call.order, call.new_id) == call.answer
        and could_be_in_turn(after, calls[..at] + calls[at + 1..], end) {
      return true
    }
  }

  false
}

// A vessel's stoppages keep the same rule as postings that are all confirmed.
fn as_stoppage(order: Order) -> Order {
  match order {
    :add(first, last, _) => :add(first, last, true)
    :move(id, first, last, _) => :move(id, first, last, true)
    :confirm(ids) => :move(ids[0], 20, 25, true)
    :remove(id) => :remove(id)
  }
}

fn Crew.send_stoppage(self, order: Order) -> Reply {
  match order {
    :add(first, last, _) => stop(@vessel, first, last)
    :move(id, first, last, _) => office().put("/stoppages/{id}", stoppage_json(first, last))
    :confirm(_) => panic("a stoppage isn't confirmed")
    :remove(id) => office().delete("/stoppages/{id}")
  }
}

fn Crew.stoppage_book(self) -> Map<Int, Booked> {
  book_in(office().get("/vessels/{@vessel}"), "stoppages", _ => true)
}

test "any postings or stoppages that are sent at once get answers that they could have got in turn" {
  (is_stoppage, seed) = (each(false, true), each(0..4))
  with_server(() => {
    crew = Crew([a_year], kw: 4500)
    var rng = random.new(seed), book = Map<Int, Booked>()
    for _ in 0..8 {
      orders = List.filled_by(5, _ => {
        order = draw_order(edit rng, book.keys())
        if is_stoppage { as_stoppage(order) } else { order }
      })

      // They begin close enough together to meet at any of their statements.
      delays = orders.map(_ => 200us * rng.below(4))
      calls = tasks.map_index(orders.size, at => {
        wait(delays[at])
        order = orders[at]
        reply = if is_stoppage { crew.send_stoppage(order) } else { crew.send(order) }
        Answered { order, answer: answer(reply), new_id: added_id(reply) }
      })

      end = if is_stoppage { crew.stoppage_book() } else { crew.book() }
      expect could_be_in_turn(book, calls, end)
      book = end
    }
  })
}
