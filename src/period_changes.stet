// Every write to a period goes through `update`, so the claims here are proved of every route. The
// database checks much the same rules, which also covers other programs.
import error
import json { Json }
import sql { Row }
import time { Date }
import server/db { Tx }
import server/db_group
import ./access { Actor }
import ./credit { Rank }

pub type State = pending | attested | rejected | voided
pub State is Json
pub State is Row

// What the engineer says that they did.
pub data Service is Row {
  engineer_id: Int,
  vessel_id: Int,
  rank: Rank,
  first_day: Date,
  last_day: Date,
}

// A period's row, without its id.
pub data Record is Row {
  service: Service,
  state: State = :pending,
  decided_by: Int? = none,
  decided_at: Moment? = none,
  voided_by: Int? = none,
  voided_at: Moment? = none,
}

// It's empty if there's no period with that id.
pub data Slot { period: Record? = none }

fn Slot.tables(edit self, edit tables: db_group.Tables) { tables.row("period (id)", edit @period) }

fn keep_rules(edit slot: Slot, who: Actor, change: pure fn(edit Slot, Actor) fails error.Error) {
  spec was = (old slot).period

  // Nobody attests to their own service.
  claim if succeeds and slot.period is some(now) and now.state == :attested and slot.period != was {
    who.id != now.service.engineer_id
  }

  // A period is only added or removed by its own engineer, and only as a pending one.
  claim if succeeds and was is none and slot.period is some(now) {
    now.service.engineer_id == who.id and now.state == :pending and now.decided_by is none
  }

  claim if succeeds and was is some(then) and slot.period is none {
    then.service.engineer_id == who.id and then.state == :pending
  }

  // What was submitted is never edited.
  claim if succeeds and was is some(then) and slot.period is some(now) {
    now.service == then.service
  }

  // A pending period only changes when a chief of its vessel decides it, in their own name.
  claim if succeeds
      and was is some(then)
      and slot.period is some(now)
      and now != then
      and then.state == :pending {
    now.state is :attested | :rejected
      and now.decided_by == who.id
      and who.id != then.service.engineer_id
      and who.chief_of.has(then.service.vessel_id)
  }

  // A decision is final, except that the office can void an attestation.
  claim if succeeds
      and was is some(then)
      and slot.period is some(now)
      and now != then
      and then.state != :pending {
    who.role == :office
      and then.state == :attested
      and now == Record { ..then, state: :voided, voided_by: who.id, voided_at: now.voided_at }
  }

  change(edit slot, who)
}

// Locks the periods, and saves what `change` does to each. It can reach anyone's, so `change` has
// to fail with 404 on one that `who` may not know of. Pass all of a request's periods in one call:
// unrelated ones can share a lock, so locking them one at a time can deadlock.
pub fn update(
  edit tx: Tx,
  period_ids: [Int],
  who: Actor,
  change: pure fn(edit Slot, Actor) fails error.Error,
) {
  _ = db_group.update_each(
    edit tx,
    period_ids,
    Slot {},
    (slot, groups, id) => groups.add(key_of(id), edit slot, Slot.tables, _ => true),
    (slot, _) => { keep_rules(edit slot, who, change) },
  )
}

// Submissions for one vessel take turns from here to their commit, so its periods appear in order
// of id. Otherwise one could turn up behind the last that a chief has read, and be signed off
// unseen. A lock alone is enough here, unlike in `access.take_turn`: all that has to be up to date
// after the wait is the id, and that comes from a sequence, which no snapshot holds back.
pub fn new_id(edit tx: Tx, vessel_id: Int) -> Int {
  _ = tx.one<Int>("""
    select 1 from pg_advisory_xact_lock(hashtextextended(current_schema() || '.period', {vessel_id}))
    """)
  db_group.next_id(edit tx, "period (id)")
}

// A period has no one owner, so its key is the program's one use of `db.unchecked`.
fn key_of(period_id: Int) -> db_group.Key { db_group.key(["{period_id}"]) }
