// A drawn career, and what the service should say of it, worked out a day at a time from README.md
// and NOTES.md. It calls nothing in the service or its claims. Days are counted from today.
import json
import random
import time { Date }
import ./credit { Rank, Requirement, Status }

// Every period begins after `long_ago`, and every posting has left every window by `far_ahead`.
const long_ago = -30
const far_ahead = 60

pub fn date(day: Int) -> Text {
  "{Date.of(2027, 3, 1)?.plus_days(day) else panic("it's within a century")}"
}

// ## A career

pub data Stay { vessel: Size, rank: Rank, first: Int, last: Int }
pub data Stop { first: Int, last: Int, status: Status }
pub data Vessel { power: Map<Int, Int>, stops: List<Stop> }  // `power` has the kW from each day on.

pub type Fate = attested | pending | rejected | voided
pub data Period { id: Int, stay: Stay, fate: Fate }
pub data Posting { id: Int, stay: Stay, is_confirmed: Bool }

// The ids are those that an empty database gives. Another engineer's rows come after these.
pub data Career {
  vessels: List<Vessel>,
  periods: List<Period>,
  postings: List<Posting>,
  requirements: List<Requirement>,
}

fn Stay.has(self, day: Int) -> Bool { @first <= day <= @last }

fn Stay.meets(self, other: Stay) -> Bool {
  List.filled_by(@last - @first + 1, i => @first + i).any(day => other.has(day))
}

fn pick<T: Copy + Owned>(edit rng: random.Rng, choices: [T]) -> T {
  choices[rng.below(choices.size)]
}

fn draw_vessel(edit rng: random.Rng) -> Vessel {
  var vessel = Vessel { power: Map(), stops: [] }
  vessel.power[pick(edit rng, [long_ago, long_ago, -10])] = pick(edit rng, [750, 3000])
  for _ in 0..rng.below(3) {
    vessel.power[rng.below(40) - 20] = pick(edit rng, [749, 750, 2999, 3000, 3000])
  }

  var first = long_ago + rng.below(20)
  while first < 25 {
    last = first + rng.below(5)
    vessel.stops.push(Stop {
      first,
      last,
      status: pick(edit rng, [Status.in_dock, :in_dock, :laid_up]),
    })

    first = last + 1 + rng.below(18)
  }

  vessel
}

fn draw_stay(edit rng: random.Rng, last: Int) -> Stay {
  rank = pick(edit rng, [Rank.fourth, :third, :third, :second, :chief])
  Stay { vessel: rng.below(3), rank, first: last - rng.below(10), last }
}

fn draw_requirement(edit rng: random.Rng) -> Requirement {
  days = 2 + rng.below(14)
  Requirement {
    days,
    min_rank: pick(edit rng, [Rank.cadet, :cadet, :third]),
    full_power_kw: 3000,
    part_power_kw: 750,
    part_power_percent: pick(edit rng, [0, 50, 80, 100]),
    dock_percent: pick(edit rng, [0, 30, 75, 100, 100]),
    dock_cap_days: rng.below(4),
    window_days: if rng.below(3) == 0 { none } else { days + rng.below(15) },
  }
}

pub fn draw(seed: u8) -> Career {
  var rng = random.new(seed)
  var career = Career { vessels: [], periods: [], postings: [], requirements: [] }
  for _ in 0..3 { career.vessels.push(draw_vessel(edit rng)) }
  for _ in 0..=rng.below(2) { career.requirements.push(draw_requirement(edit rng)) }
  for at in 0..2 + rng.below(6) {
    last = min(rng.below(24) - 19, 0)
    fate = if rng.below(3) == 0 { pick(edit rng, Fate.all) } else { :attested }
    career.periods.push(Period { id: at + 1, stay: draw_stay(edit rng, last), fate })
  }

  for at in 0..2 + rng.below(6) {
    last = rng.below(28) - 2
    stay = draw_stay(edit rng, last)
    is_free = not career.postings.any(other => other.is_confirmed and other.stay.meets(stay))
    career.postings.push(Posting { id: at + 1, stay, is_confirmed: is_free and rng.below(5) == 0 })
  }

  career
}

// A career with much going on around today: periods in every state, and a first posting that's
// either under way or an option that begins today.
pub fn draw_aboard(seed: u8) -> Career {
  var rng = random.new(1000 + Int(seed)), career = draw(seed)
  for edit period in career.periods {
    last = if period.id == 1 { -rng.below(2) } else { -rng.below(12) }
    period.stay = draw_stay(edit rng, last)
    period.fate = pick(edit rng, Fate.all)
  }

  is_confirmed = rng.below(2) == 0
  first = if is_confirmed { -rng.below(20) } else { 0 }
  present = Stay { ..career.postings[0].stay, first, last: rng.below(10) }
  for edit posting in career.postings {
    if posting.stay.meets(present) { posting.is_confirmed = false }
  }

  career.postings[0] = Posting { id: 1, stay: present, is_confirmed }
  career
}

// A career that needs several short postings, and has a confirmed one that ended lately.
pub fn draw_rotating(seed: u8) -> Career {
  var rng = random.new(2000 + Int(seed)), career = draw(seed)
  career.postings.clear()
  for at in 0..10 {
    first = if at == 0 { -4 - rng.below(3) } else { max(rng.below(26) - 3, -rng.below(2)) }
    stay = Stay { ..draw_stay(edit rng, 0), first, last: first + rng.below(4) }
    career.postings.push(Posting {
      id: at + 1,
      stay,
      is_confirmed: at == 0 or (at == 1 and first > 0),
    })
  }

  // She's a few days short, and her oldest service drops out while the options run.
  stays = career.all_taken(career.confirmed())
  career.requirements = career.requirements.map(drawn => {
    rule = Requirement { ..drawn, window_days: drawn.window_days.map(_ => 28 + rng.below(6)) }
    count = career.count(rule, stays, 0)
    Requirement { ..rule, days: min((count.sea + count.dock) / 100 + rng.below(6) + 1, 28) }
  })

  career
}

// How much leave goes with a drawn career.
pub fn drawn_leave(seed: u8) -> Int { Int(seed) % 4 }

// ## Counting

fn Career.power(self, stay: Stay, day: Int) -> Int? {
  for since in reverse long_ago..day + 1 {
    if @vessels[stay.vessel].power.get(since) is some(kw) { return kw }
  }

  none
}

fn Career.status(self, stay: Stay, day: Int) -> Status {
  @vessels[stay.vessel].stops.first_where(stop => stop.first <= day <= stop.last)?.status
    else :at_sea
}

fn power_share(rule: Requirement, kw: Int) -> Int {
  if kw < rule.part_power_kw {
    0
  } else if kw < rule.full_power_kw {
    rule.part_power_percent
  } else {
    100
  }
}

// Returns hundredths of a day at sea and in dock, which compare as NOTES.md says that records do.
fn Career.earns(self, rule: Requirement, stay: Stay, day: Int) -> (Int, Int) {
  if not stay.has(day) or Int(stay.rank) < Int(rule.min_rank) { return (0, 0) }
  share = power_share(rule, @power(stay, day) else return (0, 0))
  match @status(stay, day) {
    :at_sea => (share, 0)
    :in_dock => (0, min(share, rule.dock_percent))
    :laid_up => (0, 0)
  }
}

fn is_recent(rule: Requirement, day: Int, on_day: Int) -> Bool {
  0 <= on_day - day < (rule.window_days else 1000)
}

data Count { sea: Int, dock: Int, over_cap: Int, lacking: Int }

fn Career.count(self, rule: Requirement, stays: [Stay], on_day: Int) -> Count {
  var sea = 0, all_dock = 0
  for day in long_ago..=on_day {
    if not is_recent(rule, day, on_day) { continue }
    best = stays.map(stay => @earns(rule, stay, day)).max() else (0, 0)
    sea += best.0
    all_dock += best.1
  }

  dock = min(all_dock, rule.dock_cap_days * 100)
  Count { sea, dock, over_cap: all_dock - dock, lacking: max(rule.days * 100 - sea - dock, 0) }
}

fn Career.is_ready(self, rules: [Requirement], stays: [Stay], day: Int) -> Bool {
  rules.all(rule => @count(rule, stays, day).lacking == 0)
}

fn Career.attested(self) -> List<Stay> {
  @periods.filter(period => period.fate == :attested).map(period => period.stay)
}

// ## The forecast

data Outcome { posting_id: Int?, first: Int?, last: Int? }

fn Outcome.json(self) -> Text {
  json.object()
    .put("posting_id", @posting_id)
    .put("ready_on", @first.map(date))
    .put("ready_until", @last.map(date))
    .finish()
}

fn Career.confirmed(self) -> List<Posting> {
  @postings.filter(posting => posting.is_confirmed and posting.stay.last >= 0)
}

fn Career.options(self, is_clashing: Bool) -> List<Posting> {
  @postings.filter(
    posting => not posting.is_confirmed
      and posting.stay.first >= 0
      and @confirmed().any(other => other.stay.meets(posting.stay)) == is_clashing
  )
}

fn Career.missed(self) -> List<Posting> {
  @postings.filter(
    posting => not posting.is_confirmed and posting.stay.has(-1) and posting.stay.has(0)
  )
}

fn Career.fates(self, day: Int) -> List<Fate> {
  @periods.filter(period => period.stay.has(day)).map(period => period.fate)
}

// The records of one date that a forecast takes, for someone who has these postings.
fn Career.taken(self, postings: [Posting], day: Int) -> List<Stay> {
  covering = @periods.filter(period => period.stay.has(day))
  for fate in [Fate.attested, :pending] {
    stays = covering.filter(period => period.fate == fate).map(period => period.stay)
    if not stays.is_empty() { return stays }
  }

  if not covering.is_empty() { return [] }
  postings.map(posting => posting.stay).filter(stay => stay.has(day))
}

fn Career.assumed_days(self) -> Int {
  List
    .filled_by(1 - long_ago, ago => -ago)
    .count(day => not @fates(day).has(:attested) and not @taken(@confirmed(), day).is_empty())
}

fn Career.all_taken(self, postings: [Posting]) -> List<Stay> {
  var stays = List<Stay>()
  for day in long_ago..far_ahead {
    stays.append(@taken(postings, day).map(stay => Stay { ..stay, first: day, last: day }))
  }

  stays
}

fn Career.outcome(self, rules: [Requirement], option: Posting?) -> Outcome {
  var postings = @confirmed()
  if option is some(taken) { postings.push(taken) }
  stays = @all_taken(postings)
  ready = List.filled_by(far_ahead, day => @is_ready(rules, stays, day))
  first = ready.find(true) else return Outcome { posting_id: option?.id, first: none, last: none }
  last = ready[first..].find(false).map(size => first + size - 1)
  if option is none and not @is_ready(rules, @attested(), 0) {
    completing = postings.first_where(posting => posting.stay.has(first))

    // After today, only a day aboard can make someone ready, so there's a posting to name.
    if first > 0 and completing is none { panic("she's ashore") }
    return Outcome { posting_id: completing?.id, first, last }
  }

  Outcome { posting_id: option?.id, first, last }
}

// Taking no option comes first, and then each option that's tried.
fn Career.outcomes(self, rules: [Requirement]) -> List<Outcome> {
  [@outcome(rules, none)] + @options(false).map(option => @outcome(rules, option))
}

fn soonest(outcomes: [Outcome]) -> Outcome {
  outcomes.min_by(outcome => outcome.first else far_ahead) else panic("she can take no option")
}

// ## The rotation

fn Stay.leave(self, leave_days: Int) -> List<Int> {
  List.filled_by(leave_days, i => @first - 1 - i) + List.filled_by(leave_days, i => @last + 1 + i)
}

fn Career.is_too_close(self, option: Posting, leave_days: Int) -> Bool {
  option.stay.leave(leave_days).any(day => {
    @fates(day).any(fate => fate is :pending | :attested)
      or @postings.any(other => other.is_confirmed and other.stay.has(day))
  })
}

// Each has its options in the order planned.
fn Career.rotations(self, leave_days: Int) -> List<List<Posting>> {
  var rotations: List<List<Posting>> = [[]]
  for option in @options(false).filter(option => not @is_too_close(option, leave_days)) {
    with_room = rotations.filter(others => others.all(other => {
      not other.stay.meets(option.stay)
        and not option.stay.leave(leave_days).any(day => other.stay.has(day))
        and not other.stay.leave(leave_days).any(day => option.stay.has(day))
    }))

    rotations.append(with_room.map(others => others + [option]))
  }

  rotations
}

// The best that she can do with just these options.
fn Career.rotation_of(self, options: [Posting]) -> Rotation {
  stays = @all_taken(@confirmed() + options)
  lacking =
    List.filled_by(far_ahead, day => @requirements.map(rule => @count(rule, stays, day).lacking))
  totals = lacking.map(each => each.sum())
  closest_on = totals.find_min_by(total => total) else panic("there are days")
  ready_on = totals.find(0)
  Rotation {
    posting_ids: options.sorted_by(option => option.stay.first).map(option => option.id),
    closest_on,
    lacking: lacking[closest_on],
    ready_on,
    ready_until: if ready_on is some(first) {
      totals[first..].find_where(total => total > 0).map(size => first + size - 1)
    } else {
      none
    },
  }
}

pub fn Career.rotation(self, leave_days: Int) -> Rotation {
  all = @rotations(leave_days).map(options => @rotation_of(options))
  best = all.min_by(each => {
    (each.lacking.sum(), each.closest_on, each.posting_ids.size, each.posting_ids.sorted())
  }) else panic("she can take no option")

  too_close = @options(false).filter(option => @is_too_close(option, leave_days))
  Rotation { ..copy best, too_close: too_close.map(option => option.id) }
}

// ## The replies

fn days(hundredths: Int) -> Text { "{hundredths / 100}.{(hundredths % 100).zero_pad(2)}" }

// Returns each path in the progress reply, with the JSON that should be there.
pub fn Career.progress(self) -> List<(Text, Text)> {
  outcomes = @outcomes(@requirements)
  var fields: List<(Text, Text)> = [
    ("is_ready", "{@is_ready(@requirements, @attested(), 0)}"),
    ("forecast.soonest", soonest(outcomes).json()),
    ("forecast.as_confirmed", outcomes[0].json()),
    ("forecast.options", "[{outcomes[1..].map(outcome => outcome.json()).join(",")}]"),
    ("forecast.clashing_posting_ids", json.encode(@options(true).map(posting => posting.id))),
    ("forecast.missed_posting_ids", json.encode(@missed().map(posting => posting.id))),
    ("forecast.assumed_days", "{@assumed_days()}"),
  ]
  for at, rule in @requirements {
    count = @count(rule, @attested(), 0)
    fields.push(("requirements.{at}.sea_days", days(count.sea)))
    fields.push(("requirements.{at}.dock_days", days(count.dock)))
    fields.push(("requirements.{at}.dock_days_over_cap", days(count.over_cap)))
    fields.push(("requirements.{at}.lacking_days", days(count.lacking)))
    fields.push(("requirements.{at}.soonest", soonest(@outcomes([rule])).json()))
  }

  fields
}

fn Career.exclusion(self, rule: Requirement, period: Period, day: Int) -> Str? {
  if period.fate != :attested { return "not_attested" }
  if not is_recent(rule, day, 0) { return "outside_window" }
  if Int(period.stay.rank) < Int(rule.min_rank) { return "rank_too_low" }
  kw = @power(period.stay, day) else return "power_unknown"
  if power_share(rule, kw) == 0 { return "power_too_low" }
  if @status(period.stay, day) == :laid_up { "laid_up" } else { none }
}

// Returns why a period's day earns what it does, and how much that is.
fn Career.verdict(self, rule: Requirement, period: Period, day: Int) -> (Text, Int) {
  if @exclusion(rule, period, day) is some(reason) { return (reason, 0) }
  (sea, dock) = @earns(rule, period.stay, day)
  is_beaten = @periods.any(
    other => other.stay.has(day)
      and @exclusion(rule, other, day) is none
      and (@earns(rule, other.stay, day), -other.id) > ((sea, dock), -period.id)
  )
  if is_beaten { return ("counted_elsewhere", 0) }
  if sea > 0 {
    return (if sea == 100 { "at_sea" } else { "part_power" }, sea)
  }

  older = @attested().map(stay => Stay { ..stay, last: min(stay.last, day - 1) })
  room = rule.dock_cap_days * 100 - @count(rule, older, 0).dock
  if room < dock { ("dock_cap_reached", room) } else { ("in_dock", dock) }
}

pub data Stretch {
  period: Period,
  first: Int,
  last: Int,
  kw: Int?,
  status: Status,
  reason: Text,
  percent: Int,
}

pub fn Career.stretches(self, rule: Requirement) -> List<Stretch> {
  var stretches = List<Stretch>()
  for day in long_ago..=0 {
    for period in @periods {
      if period.fate is :rejected | :voided or not period.stay.has(day) { continue }
      (reason, percent) = @verdict(rule, period, day)
      (kw, status) = (@power(period.stay, day), @status(period.stay, day))
      next = Stretch { period, first: day, last: day, kw, status, reason, percent }
      if stretches.find_where(each => each == Stretch { ..next, first: each.first, last: day - 1 })
          is some(at) {
        stretches[at].last = day
      } else {
        stretches.push(next)
      }
    }
  }

  stretches
}

pub fn Stretch.json(self) -> Text {
  json.object()
    .put("period_id", @period.id)
    .put("first_day", date(@first))
    .put("last_day", date(@last))
    .put("rank", @period.stay.rank.name)
    .put("power_kw", @kw)
    .put("status", @status.name)
    .put("counts", match @percent {
      0 => "not_at_all"
      100 => "fully"
      else => "partly"
    })
    .put("reason", @reason)
    .put("percent", @percent)
    .raw("counted_days", days(@percent * (@last - @first + 1)))
    .finish()
}

// `lacking` is in hundredths of a day.
pub data Rotation {
  posting_ids: List<Int>,
  closest_on: Int,
  lacking: List<Int>,
  ready_on: Int? = none,
  ready_until: Int? = none,
  too_close: List<Int> = [],
}

pub fn Rotation.json(self, leave_days: Int) -> Text {
  json.object()
    .put("today", date(0))
    .put("leave_days", leave_days)
    .put("posting_ids", @posting_ids)
    .put("closest_on", date(@closest_on))
    .raw("lacking_days", "[{@lacking.map(days).join(",")}]")
    .put("ready_on", @ready_on.map(date))
    .put("ready_until", @ready_until.map(date))
    .put("too_close_posting_ids", @too_close)
    .finish()
}

// The seeds that go through the routes.
pub type Seed = u8 where it < 128

test "the drawn careers reach the cases that matter" {
  careers = List.filled_by(128, seed => draw(u8(seed)))
  stretches = careers.flat_map(career => career.stretches(career.requirements[0]))
  expect Set.of(stretches.map(stretch => stretch.reason)).size == 11
  expect stretches.any(stretch => stretch.reason == "dock_cap_reached" and stretch.percent > 0)
  expect careers.any(career => not career.options(true).is_empty())
  expect careers.any(career => career.missed().size > 1)
  expect careers.any(career => career.options(false).any(option => option.stay.first == 0))

  forecasts = careers.map(career => career.outcomes(career.requirements))
  expect forecasts.any(all => all[0].posting_id is not none)
  expect forecasts.any(all => all[0].posting_id is none and all[0].last is not none)
  expect forecasts.any(all => soonest(all).first is none)
  expect forecasts.any(
    all => all.size > 2 and all[2..].has(soonest(all)) and all[1].first is not none
  )
  expect forecasts.any(
    all => soonest(all) != all[0] and all.count(each => each.first == soonest(all).first) > 1
  )
}

test "the careers that are drawn aboard reach each way of taking a date" {
  careers = List.filled_by(128, seed => draw_aboard(u8(seed)))
  posted = careers.filter(career => career.postings[0].is_confirmed).flat_map(career => {
    first = career.postings[0].stay.first
    List.filled_by(1 - first, at => Set.of(career.fates(first + at)))
  })

  expect posted.any(fates => fates.is_empty())
  for a in Fate.all {
    for b in Fate.all { expect posted.has(Set.of([a, b])) }
  }

  joining = careers.filter(career => career.options(false).any(option => option.stay.first == 0))
  expect joining.any(career => career.fates(0).is_empty())
  for fate in Fate.all {
    expect joining.any(career => Set.of(career.fates(0)) == Set.of([fate]))
  }

  // Some are only ready today by what's assumed, both aboard and ashore.
  planned = careers
    .filter(career => not career.is_ready(career.requirements, career.attested(), 0))
    .map(career => career.outcome(career.requirements, none))
  expect planned.any(outcome => outcome.first == 0 and outcome.posting_id is none)
  expect planned.any(outcome => outcome.first == 0 and outcome.posting_id is not none)
}

test "the careers that are drawn for rotations reach the cases that matter" {
  set_time_limit(5m)
  careers = List.filled_by(128, seed => (draw_rotating(u8(seed)), drawn_leave(u8(seed))))
  best = careers.map(((career, leave_days)) => career.rotation(leave_days))
  for is_ready in [true, false] {
    expect best.any(each => (each.ready_on is not none) == is_ready and each.posting_ids.size >= 3)
    expect best.any(each => (each.ready_on is not none) == is_ready and each.posting_ids.is_empty())
  }

  expect best.any(each => not each.posting_ids.is_sorted())
  expect best.any(each => each.lacking.sum() % 100 != 0)
  expect careers.any(((career, leave_days)) => career.options(false).any(option => {
    career.postings[0].stay.last < 0
      and career.is_too_close(option, leave_days)
      and not Career { ..career, postings: career.postings[1..] }.is_too_close(option, leave_days)
  }))
}
