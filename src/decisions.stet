// The committee's answer to an offer.
import calls { Seen }
import time { Date }
import server/backend { Staff, Tx, User }
import server/private_rows { Private }
import ../share/deal { Note }
import ../share/history { Event }
import ./access { Opened }
import ./offer_row { Offer, Status }
import ./revision_requests
import ./roles { Role }
import ./state { State }
import ./summary { Summary }

// Books the evening and the chores, and declines the evening's other offers. An offer for another
// evening isn't touched, but needs revising from now on if it has one of these chores.
export mutation accept(_staff: Staff, edit db: State, edit tx: Tx, seen: Seen<Summary>) {
  opened = access.open_in(db, tx, seen.value.id, :decide)
  summary.check_waiting(opened.offer)
  current = summary.of(db, db.today(tx.now), opened)
  if current.standing is :lapsed { fail calls.invalid("That evening has already passed.") }
  if current.snags.first() is some(snag) {
    fail calls.invalid("{snag} This offer has to be revised before it can be accepted.")
  }

  seen.check_unchanged(current)
  decide(edit db, edit tx, opened.id, :accepted, :accepted)
  decline_all(edit db, edit tx, current.date, "The evening went to another group.")
  revision_requests.for_chores(db, edit tx, current.deal.pledges.map(it => it.chore_id))
}

export mutation decline(
  _staff: Staff,
  edit db: State,
  edit tx: Tx,
  seen: Seen<Summary>,
  reason: Note,
) {
  opened = access.open_in(db, tx, seen.value.id, :decide)
  seen.check_unchanged(summary.of(db, db.today(tx.now), opened))
  decide(edit db, edit tx, opened.id, :declined, :declined(reason))
}

// Declines every offer that's waiting on an evening.
pub fn decline_all(edit db: State, edit tx: Tx, date: Date, reason: Note) {
  spec before = db.offers
  spec (user_id, rank) = (tx.user_id, tx.role)
  for id in db.offers.all_with_key(it => it.waiting_date, date).keys() {
    invariant tx.user_id == user_id and tx.role == rank
    invariant every key: Text {
      identical(before.row(key), db.offers.row(key))
        or was_decided(before.row(key), db.offers.row(key), :declined, user_id, rank)
    }

    decide(edit db, edit tx, id, :declined, :declined(reason))
  }
}

fn decide(edit db: State, edit tx: Tx, id: Text, status: Status, event: Event) {
  claim db.offers.differs_only_at(old db.offers, id)
  claim tx.user_id == old tx.user_id and tx.role == old tx.role
  claim if succeeds {
    was_decided((old db.offers).row(id), db.offers.row(id), status, tx.user_id, tx.role)
  }

  var opened = access.open_in(db, tx, id, :decide)
  summary.check_waiting(opened.offer)
  opened.offer.status = status
  opened.save(edit db, edit tx, event)
}

// Whether a committee member has given someone else's waiting offer this status. The proof of
// `State.rules` needs this, to follow a change that decides several offers.
spec fn was_decided(
  old_row: Private<Offer>?,
  new_row: Private<Offer>?,
  status: Status,
  user_id: Str,
  rank: Int,
) -> Bool {
  old_row is some(was)
    and new_row is some(row)
    and was.owner == row.owner
    and row.owner != user_id
    and rank >= Role.committee.rank()
    and was.read(private_rows.read_as(row.owner))?.status == :waiting
    and row.read(private_rows.read_as(row.owner))?.status == status
}
