// The committee's answer to an offer.
import calls { Seen }
import time { Date }
import server/backend { Staff, Tx, User }
import ../share/deal { Note }
import ./access { Opened }
import ./revision_requests
import ./state { State }
import ./summary { Summary }

// Books the evening and the chores, and declines the evening's other offers. An offer for another
// evening isn't touched, but needs revising from now on if it has one of these chores.
export mutation accept(staff: Staff, edit db: State, edit tx: Tx, seen: Seen<Summary>) {
  user = User.of_staff(staff)
  var opened = access.open(db, user, seen.value.id, :decide)
  summary.check_waiting(opened.offer)
  current = summary.of(db, db.today(tx.now), opened)
  if current.standing is :lapsed { fail calls.invalid("That evening has already passed.") }
  if current.snags.first() is some(snag) {
    fail calls.invalid("{snag} This offer has to be revised before it can be accepted.")
  }

  seen.check_unchanged(current)
  opened.offer.status = :accepted
  opened.save(edit db, edit tx, :accepted)
  decline_all(edit db, edit tx, user, current.date, "The evening went to another group.")
  revision_requests.for_chores(db, edit tx, staff, current.deal.pledges.map(it => it.chore_id))
}

export mutation decline(
  staff: Staff,
  edit db: State,
  edit tx: Tx,
  seen: Seen<Summary>,
  reason: Note,
) {
  opened = access.open(db, User.of_staff(staff), seen.value.id, :decide)
  summary.check_waiting(opened.offer)
  seen.check_unchanged(summary.of(db, db.today(tx.now), opened))
  save_declined(edit db, edit tx, opened, reason)
}

// Declines every offer that's waiting on an evening.
pub fn decline_all(edit db: State, edit tx: Tx, user: User, date: Date, reason: Note) {
  for id in db.offers.all_with_key(it => it.waiting_date, date).keys() {
    opened = access.open(db, user, id, :decide)
    save_declined(edit db, edit tx, opened, reason)
  }
}

fn save_declined(edit db: State, edit tx: Tx, take opened: Opened, reason: Note) {
  opened.offer.status = :declined
  opened.save(edit db, edit tx, :declined(reason))
}
