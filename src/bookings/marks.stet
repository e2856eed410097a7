// Marking a booking's chores as done or missed.
part of bookings

// A mark can be corrected later. Undoing a miss takes the chore back, so it has to be free, and
// not listed with other wording or credit. If it has been removed, it goes back on the list.
// Once a booking is canceled, a "done" can still be undone, which frees the chore.
export mutation mark(
  _staff: Staff,
  edit db: State,
  edit tx: Tx,
  seen: Seen<Summary>,
  chore_id: Text,
  outcome: Outcome,
) {
  claim if succeeds {
    db.saved_offer(seen.value.id) is some(booking) and any pledge in booking.deal.pledges {
      pledge.chore_id == chore_id and pledge.outcome == outcome
    }
  }

  claim db.offers.differs_only_at(old db.offers, seen.value.id)

  // A miss adds to the bill just what that chore was saving, and any other mark adds nothing.
  claim if succeeds and outcome is not :missed { added_to_bill(old db, db, seen.value.id) <= 0 }
  claim if succeeds and outcome is :missed {
    (old db).saved_offer(seen.value.id) is some(was) and any pledge in was.deal.pledges {
      pledge.chore_id == chore_id
        and added_to_bill(old db, db, seen.value.id) == was.deal.saved_by(pledge).units
    }
  }

  claim if succeeds and (old db).saved_offer(seen.value.id)?.status == :canceled {
    added_to_bill(old db, db, seen.value.id) == 0
  }

  var opened = open_booking(db, tx, seen)
  position = opened.offer.deal.pledges.find_where(pledge => pledge.chore_id == chore_id)
    else fail calls.invalid("That chore isn't part of this booking.")
  pledge = copy opened.offer.deal.pledges[position]
  is_canceled = opened.offer.status is :canceled
  if is_canceled and not (pledge.outcome is :done and outcome is :to_do) {
    fail calls.invalid("That booking has been canceled.")
  }

  if pledge.outcome == outcome { return }
  if pledge.outcome is :missed {
    if not db.chores.has(chore_id) {
      db.chores.insert(chore_id, Chore { job: pledge.job, due: opened.offer.deal.first_date() })
    }

    if snag.for_chore(db, pledge) is some(found) {
      fail calls.invalid("{found.describe()} It stays missed.")
    }
  }

  due_before = opened.offer.balance()
  opened.offer.deal.mark(position, outcome)
  cash_change = opened.offer.balance() - due_before
  title = pledge.job.title
  offer_changes.save(
    edit db,
    edit tx,
    opened,
    if is_canceled { :released(title) } else { :marked(title, outcome, cash_change) },
  )
  prove every id: Text {
    if is_free(old db, id) and (id != chore_id or pledge.outcome is not :missed) { is_free(db, id) }
  }

  if pledge.outcome is :missed { revision_requests.for_chores(edit db, edit tx, [chore_id]) }
  prove booking_spec.asks_all_that_it_snags(old db, db)
}
