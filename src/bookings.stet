// What the committee does with an offer once it's been accepted. Each of its three jobs is a part,
// in bookings/, and this file has what they share, and canceling.
part bookings/date_changes, bookings/marks, bookings/payments

import calls { Seen }
import time { Date }
import server/backend { Staff, Tx }
import ../share/dates { date_words }
import ../share/deal { Deal, Note, Outcome, Slot }
import ../share/money { Amount, Usd, dollars }
import ./access { Opened }
import ./bill_spec
import ./booking_spec { is_free, is_on }
import ./decisions
import ./lost_evenings
import ./offer_changes
import ./offer_row { Offer }
import ./offers
import ./revision_requests
import ./roles { Role }
import ./snag
import ./state { Chore, State }
import ./summary { Summary }

// Frees all of its evenings, and any of its chores that aren't done.
export mutation cancel(
  _staff: Staff,
  edit db: State,
  edit tx: Tx,
  seen: Seen<Summary>,
  reason: Note,
) {
  claim if succeeds { db.saved_offer(seen.value.id)?.status == :canceled }
  claim db.offers.differs_only_at(old db.offers, seen.value.id)

  var opened = open_booking(db, tx, seen)
  if opened.offer.status is :canceled { fail calls.invalid("That booking has been canceled.") }
  opened.offer.status = :canceled
  offer_changes.save(edit db, edit tx, opened, :canceled(reason))
}

fn open_booking(db: State, tx: Tx, seen: Seen<Summary>) -> Opened {
  claim if succeeds {
    result.id == seen.value.id
      and result.is_as_saved(db)
      and result.is_for_deciding(tx)
      and result.offer.status is :accepted | :canceled
  }

  opened = access.open_in(db, tx, seen.value.id, :decide)
  seen.check_unchanged(summary.of(db, db.today(tx.now), opened))
  if opened.offer.status is not :accepted | :canceled {
    fail calls.invalid("That offer hasn't been accepted.")
  }

  opened
}

spec fn cents_due(db: State, id: Str) -> Int {
  if db.saved_offer(id) is some(offer) { bill_spec.due(offer) } else { 0 }
}

spec fn added_to_bill(before: State, after: State, id: Str) -> Int {
  cents_due(after, id) - cents_due(before, id)
}
