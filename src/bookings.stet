// What the committee does with an offer once it's been accepted.
import calls { Seen }
import time { Date }
import server/backend { Staff, Tx, User }
import ../share/dates { date_words }
import ../share/deal { Deal, Note, Outcome, Slot }
import ../share/money { Amount, Usd, dollars }
import ./access { Opened }
import ./bill_spec
import ./booking_spec { is_free, is_on }
import ./decisions
import ./lost_evenings
import ./offer_row { Offer }
import ./offers
import ./revision_requests
import ./roles { Role }
import ./state { Chore, State }
import ./summary { Summary }

// A mark can be corrected later. Undoing a miss takes the chore back, so it has to be free, and
// not listed with other wording or credit. If it has been removed, it goes back on the list.
// Once a booking is canceled, a "done" can still be undone, which frees the chore.
export mutation mark(
  _staff: Staff,
  edit db: State,
  edit tx: Tx,
  seen: Seen<Summary>,
  chore_id: Text,
  outcome: Outcome,
) {
  claim if succeeds {
    db.saved_offer(seen.value.id) is some(booking) and any pledge in booking.deal.pledges {
      pledge.chore_id == chore_id and pledge.outcome == outcome
    }
  }

  claim db.offers.differs_only_at(old db.offers, seen.value.id)

  // A miss adds to the bill just what that chore was saving, and any other mark adds nothing.
  claim if succeeds and outcome is not :missed { added_to_bill(old db, db, seen.value.id) <= 0 }
  claim if succeeds and outcome is :missed {
    (old db).saved_offer(seen.value.id) is some(was) and any pledge in was.deal.pledges {
      pledge.chore_id == chore_id
        and added_to_bill(old db, db, seen.value.id) == was.deal.saved_by(pledge).units
    }
  }

  claim if succeeds and (old db).saved_offer(seen.value.id)?.status == :canceled {
    added_to_bill(old db, db, seen.value.id) == 0
  }

  var opened = open_booking(db, tx, seen)
  position = opened.offer.deal.pledges.find_where(pledge => pledge.chore_id == chore_id)
    else fail calls.invalid("That chore isn't part of this booking.")
  pledge = copy opened.offer.deal.pledges[position]
  is_canceled = opened.offer.status is :canceled
  if is_canceled and not (pledge.outcome is :done and outcome is :to_do) {
    fail calls.invalid("That booking has been canceled.")
  }

  if pledge.outcome == outcome { return }
  if pledge.outcome is :missed {
    if not db.chores.has(chore_id) {
      db.chores.insert(chore_id, Chore { job: pledge.job, due: opened.offer.deal.first_date() })
    }

    if summary.snag_in(db, pledge) is some(snag) {
      fail calls.invalid("{snag.describe()} It stays missed.")
    }
  }

  due_before = opened.offer.balance()
  opened.offer.deal.mark(position, outcome)
  cash_change = opened.offer.balance() - due_before
  title = pledge.job.title
  opened.save(
    edit db,
    edit tx,
    if is_canceled { :released(title) } else { :marked(title, outcome, cash_change) },
  )
  prove every id: Text {
    if is_free(old db, id) and (id != chore_id or pledge.outcome is not :missed) { is_free(db, id) }
  }

  if pledge.outcome is :missed { revision_requests.for_chores(edit db, edit tx, [chore_id]) }
  prove booking_spec.asks_all_that_it_snags(old db, db)
}

// `seen` has what was already paid, so two people can't both record the same check. `due_back`
// is what the committee has confirmed that this payment leaves due back.
export mutation record_payment(
  _staff: Staff,
  edit db: State,
  edit tx: Tx,
  seen: Seen<Summary>,
  amount: Amount,
  note: Note,
  due_back: Usd = 0,
) {
  claim if succeeds { added_to_bill(old db, db, seen.value.id) == -amount.units }
  claim if succeeds { max(0, -cents_due(db, seen.value.id)) == due_back.units }

  // It's the first change since the booking was seen, and it's one itself.
  claim if succeeds {
    (old db).saved_offer(seen.value.id)?.history.size == seen.value.version
      and db.saved_offer(seen.value.id) is some(booking)
      and booking.history.size > seen.value.version
  }

  claim db.offers.differs_only_at(old db.offers, seen.value.id)

  opened = open_booking(db, tx, seen)
  excess = max(0, amount - opened.offer.balance())
  if excess != due_back {
    fail calls.invalid(
      "That leaves {dollars(excess)} due back, which has to be confirmed.",
      field: "amount",
    )
  }

  opened.save(edit db, edit tx, :paid(amount, note))
}

export mutation record_refund(
  _staff: Staff,
  edit db: State,
  edit tx: Tx,
  seen: Seen<Summary>,
  amount: Amount,
  note: Note,
) {
  claim if succeeds { added_to_bill(old db, db, seen.value.id) == amount.units }
  claim db.offers.differs_only_at(old db.offers, seen.value.id)

  opened = open_booking(db, tx, seen)
  paid = opened.offer.paid()
  if amount > paid {
    fail calls.invalid("That's more than the {dollars(paid)} that was paid.", field: "amount")
  }

  opened.save(edit db, edit tx, :refunded(amount, note))
}

// Corrects a refund that was entered as too large. The amount counts as paid again.
export mutation take_back_refund(
  _staff: Staff,
  edit db: State,
  edit tx: Tx,
  seen: Seen<Summary>,
  amount: Amount,
  note: Note,
) {
  claim if succeeds { added_to_bill(old db, db, seen.value.id) == -amount.units }
  claim db.offers.differs_only_at(old db.offers, seen.value.id)

  opened = open_booking(db, tx, seen)
  refunded = opened.offer.refunded()
  if amount > refunded {
    fail calls.invalid(
      "That's more than the {dollars(refunded)} that can be taken back.",
      field: "amount",
    )
  }

  opened.save(edit db, edit tx, :refund_taken_back(amount, note))
}

// Frees one evening, even a past one, and takes its price out of the rent.
export mutation call_off(
  _staff: Staff,
  edit db: State,
  edit tx: Tx,
  seen: Seen<Summary>,
  date: Date,
  reason: Note,
) {
  // The booking loses just that evening. Its chores, marks, extra cash and payments stay.
  claim if succeeds {
    (old db).saved_offer(seen.value.id) is some(was)
      and db.saved_offer(seen.value.id) is some(booking)
      and booking.status is :accepted
      and booking.deal.pledges == was.deal.pledges
      and booking.deal.extra == was.deal.extra
      and bill_spec.paid(booking) == bill_spec.paid(was)
      and not booking.deal.has_evening(date)
      and any i in 0..was.deal.evenings.size {
        was.deal.evenings[i].date == date and booking.deal.evenings == was.deal.evenings.without(i)
      }
  }

  // It never adds to the bill, and takes off no more than the rent that the chores had left.
  claim if succeeds and (old db).saved_offer(seen.value.id) is some(was) {
    -bill_spec.rent_left(was.deal) <= added_to_bill(old db, db, seen.value.id) <= 0
  }

  claim db.offers.differs_only_at(old db.offers, seen.value.id)

  var opened = open_booking(db, tx, seen)
  if opened.offer.status is :canceled { fail calls.invalid("That booking has been canceled.") }
  position = opened.offer.deal.evenings.find_where(slot => slot.date == date)
    else fail calls.invalid("That evening isn't part of this booking.")
  if opened.offer.deal.evenings.size == 1 {
    fail calls.invalid("That's this booking's only evening. Cancel the booking instead.")
  }

  rest = opened.offer.deal.without(position)
  cash_change = rest.cash() - opened.offer.deal.cash()
  opened.offer.deal = rest
  opened.save(edit db, edit tx, :called_off(date, cash_change, reason))
}

// Frees one evening, even a past one, and books an open one in its place. The offers that wanted
// that one lose it, as after an acceptance. `waiting_count` is how many the committee was told of.
export mutation move_evening(
  _staff: Staff,
  edit db: State,
  edit tx: Tx,
  seen: Seen<Summary>,
  from: Date,
  to: Date,
  waiting_count: Seen<Int>,
  reason: Note,
) {
  // The booking has the new date in place of the old, and the rest of it is as it was.
  claim if succeeds { was_moved(old db, db, seen.value.id, from, to, reason) }
  claim if succeeds { added_to_bill(old db, db, seen.value.id) == 0 }

  // No other booking changes. The only other offers that do were waiting on the new evening.
  claim if succeeds {
    every id: Text {
      id == seen.value.id
        or identical(db.offers.row(id), (old db).offers.row(id))
        or (is_on((old db).saved_offer(id), to, :waiting)
          and decisions.was_decided(old db, db, old tx, id, :declined))
    }
  }

  claim if succeeds {
    booking_spec.declines_just_the_stranded(old db, db, (old db).today((old tx).now), [to])
  }

  claim if succeeds {
    booking_spec.is_open(old db, (old db).today((old tx).now), to)
      and not booking_spec.is_offering(old db, (old tx).user_id, to)
  }

  // The proof of `State.rules` goes by these.
  claim access.is_same_change(old tx, tx)
  claim revision_requests.only_adds_requests(State { ..old db, offers: db.offers }, db)
  claim if succeeds {
    tx.role >= Role.committee.rank()
      and (old db).offers.row(seen.value.id)?.owner != tx.user_id
      and db.offers.row(seen.value.id)?.owner == (old db).offers.row(seen.value.id)?.owner
  }

  claim if succeeds { booking_spec.asks_all_that_it_snags(old db, db) }

  var opened = open_booking(db, tx, seen)
  if opened.offer.status is :canceled { fail calls.invalid("That booking has been canceled.") }
  position = opened.offer.deal.evenings.find_where(slot => slot.date == from)
    else fail calls.invalid("That evening isn't part of this booking.")
  if opened.offer.deal.has_evening(to) {
    fail calls.invalid("This booking already has {date_words(to)}.")
  }

  posted = offers.open_slot(db, db.today(tx.now), [from, to], to)
  access.check_may_take_evening(db, tx, to)
  if posted.terms != opened.offer.deal.evenings[position].terms {
    fail calls.invalid(
      "The group didn't agree to the price or hours of {date_words(to)}. Edit that evening to match the one that you're moving, or pick another."
    )
  }

  waiting_count.check_unchanged(
    db.offers.count_by(it => it.waiting_date, to),
    message: "The number of offers waiting on that evening has just changed. Look it over, and try again.",
  )
  spec agreed = opened.offer.deal
  opened.offer.deal = opened.offer.deal.moved(position, to)
  prove bill_spec.rent_left(opened.offer.deal) == bill_spec.rent_left(agreed)
  opened.save(edit db, edit tx, :moved(from, to, reason))
  prove was_moved(old db, db, seen.value.id, from, to, reason)
  prove added_to_bill(old db, db, seen.value.id) == 0
  proof booking_spec.only_rivals_are_snagged(old db, db, seen.value.id, [to], [])

  // One of those offers may be from this same group.
  lost_evenings.take_from_offers(edit db, edit tx, [to], "The evening went to another booking.")
}

// Frees all of its evenings, and any of its chores that aren't done.
export mutation cancel(
  _staff: Staff,
  edit db: State,
  edit tx: Tx,
  seen: Seen<Summary>,
  reason: Note,
) {
  claim if succeeds { db.saved_offer(seen.value.id)?.status == :canceled }
  claim db.offers.differs_only_at(old db.offers, seen.value.id)

  var opened = open_booking(db, tx, seen)
  if opened.offer.status is :canceled { fail calls.invalid("That booking has been canceled.") }
  opened.offer.status = :canceled
  opened.save(edit db, edit tx, :canceled(reason))
}

fn open_booking(db: State, tx: Tx, seen: Seen<Summary>) -> Opened {
  claim if succeeds {
    result.id == seen.value.id
      and result.is_as_saved(db)
      and result.is_for_deciding(tx)
      and result.offer.status is :accepted | :canceled
  }

  opened = access.open_in(db, tx, seen.value.id, :decide)
  seen.check_unchanged(summary.of(db, db.today(tx.now), opened))
  if opened.offer.status is not :accepted | :canceled {
    fail calls.invalid("That offer hasn't been accepted.")
  }

  opened
}

// Whether a booking has `to` in place of `from`, at the same price and hours, which are the posted
// ones. Its history has one more line, which says so, and nothing else in it has changed.
spec fn was_moved(
  before: State,
  after: State,
  id: Str,
  from: Date,
  to: Date,
  reason: Note,
) -> Bool {
  before.saved_offer(id) is some(was)
    and after.saved_offer(id) is some(booking)
    and was.status is :accepted
    and booking.follows(Offer { ..was, deal: booking.deal }, 0, 0)
    and booking.history[was.history.size].event == :moved(from, to, reason)
    and identical(booking.deal, Deal { ..was.deal, evenings: booking.deal.evenings })
    and booking.deal.evenings.size == was.deal.evenings.size
    and was.deal.has_evening(from)
    and not was.deal.has_evening(to)
    and every slot in was.deal.evenings {
      booking.deal.evenings.has(if slot.date == from { Slot { ..slot, date: to } } else { slot })
    }
    and every slot in booking.deal.evenings {
      slot.date != from
        and if slot.date == to {
          after.evenings.row(to)?.terms == slot.terms
        } else {
          was.deal.evenings.has(slot)
        }
    }
}

spec fn cents_due(db: State, id: Str) -> Int {
  if db.saved_offer(id) is some(offer) { bill_spec.due(offer) } else { 0 }
}

spec fn added_to_bill(before: State, after: State, id: Str) -> Int {
  cents_due(after, id) - cents_due(before, id)
}
