// Calling off one evening of a booking, or moving it.
part of bookings

// Frees one evening, even a past one, and takes its price out of the rent.
export mutation call_off(
  _staff: Staff,
  edit db: State,
  edit tx: Tx,
  seen: Seen<Summary>,
  date: Date,
  reason: Note,
) {
  // The booking loses just that evening. Its chores, marks, extra cash and payments stay.
  claim if succeeds {
    (old db).saved_offer(seen.value.id) is some(was)
      and db.saved_offer(seen.value.id) is some(booking)
      and booking.status is :accepted
      and booking.deal.pledges == was.deal.pledges
      and booking.deal.extra == was.deal.extra
      and bill_spec.paid(booking) == bill_spec.paid(was)
      and not booking.deal.has_evening(date)
      and any i in 0..was.deal.evenings.size {
        was.deal.evenings[i].date == date and booking.deal.evenings == was.deal.evenings.without(i)
      }
  }

  // It never adds to the bill, and takes off no more than the rent that the chores had left.
  claim if succeeds and (old db).saved_offer(seen.value.id) is some(was) {
    -bill_spec.rent_left(was.deal) <= added_to_bill(old db, db, seen.value.id) <= 0
  }

  claim db.offers.differs_only_at(old db.offers, seen.value.id)

  var opened = open_booking(db, tx, seen)
  if opened.offer.status is :canceled { fail calls.invalid("That booking has been canceled.") }
  position = opened.offer.deal.evenings.find_where(slot => slot.date == date)
    else fail calls.invalid("That evening isn't part of this booking.")
  if opened.offer.deal.evenings.size == 1 {
    fail calls.invalid("That's this booking's only evening. Cancel the booking instead.")
  }

  rest = opened.offer.deal.without(position)
  cash_change = rest.cash() - opened.offer.deal.cash()
  opened.offer.deal = rest
  offer_changes.save(edit db, edit tx, opened, :called_off(date, cash_change, reason))
}

// Frees one evening, even a past one, and books an open one in its place. The offers that wanted
// that one lose it, as after an acceptance. `waiting_count` is how many the committee was told of.
export mutation move_evening(
  _staff: Staff,
  edit db: State,
  edit tx: Tx,
  seen: Seen<Summary>,
  from: Date,
  to: Date,
  waiting_count: Seen<Int>,
  reason: Note,
) {
  // The booking has the new date in place of the old, and the rest of it is as it was.
  claim if succeeds { was_moved(old db, db, seen.value.id, from, to, reason) }
  claim if succeeds { added_to_bill(old db, db, seen.value.id) == 0 }

  // No other booking changes. The only other offers that do were waiting on the new evening.
  claim if succeeds {
    every id: Text {
      id == seen.value.id
        or identical(db.offers.row(id), (old db).offers.row(id))
        or (is_on((old db).saved_offer(id), to, :waiting)
          and decisions.was_decided(old db, db, old tx, id, :declined))
    }
  }

  claim if succeeds {
    booking_spec.declines_just_the_stranded(old db, db, (old db).today((old tx).now), [to])
  }

  claim if succeeds {
    booking_spec.is_open(old db, (old db).today((old tx).now), to)
      and not booking_spec.is_offering(old db, (old tx).user_id, to)
  }

  // The proof of `State.rules` goes by these.
  claim offer_changes.is_same_change(old tx, tx)
  claim revision_requests.only_adds_requests(State { ..old db, offers: db.offers }, db)
  claim if succeeds {
    tx.role >= Role.committee.rank()
      and (old db).offers.row(seen.value.id)?.owner != tx.user_id
      and db.offers.row(seen.value.id)?.owner == (old db).offers.row(seen.value.id)?.owner
  }

  claim if succeeds { booking_spec.asks_all_that_it_snags(old db, db) }

  var opened = open_booking(db, tx, seen)
  if opened.offer.status is :canceled { fail calls.invalid("That booking has been canceled.") }
  position = opened.offer.deal.evenings.find_where(slot => slot.date == from)
    else fail calls.invalid("That evening isn't part of this booking.")
  if opened.offer.deal.has_evening(to) {
    fail calls.invalid("This booking already has {date_words(to)}.")
  }

  posted = offers.open_slot(db, db.today(tx.now), [from, to], to)
  access.check_may_take_evening(db, tx, to)
  if posted.terms != opened.offer.deal.evenings[position].terms {
    fail calls.invalid(
      "The group didn't agree to the price or hours of {date_words(to)}. Edit that evening to match the one that you're moving, or pick another."
    )
  }

  waiting_count.check_unchanged(
    db.offers.count_by(it => it.waiting_date, to),
    message: "The number of offers waiting on that evening has just changed. Look it over, and try again.",
  )
  spec agreed = opened.offer.deal
  opened.offer.deal = opened.offer.deal.moved(position, to)
  prove bill_spec.rent_left(opened.offer.deal) == bill_spec.rent_left(agreed)
  offer_changes.save(edit db, edit tx, opened, :moved(from, to, reason))
  prove was_moved(old db, db, seen.value.id, from, to, reason)
  prove added_to_bill(old db, db, seen.value.id) == 0
  proof booking_spec.only_rivals_are_snagged(old db, db, seen.value.id, [to], [])

  // One of those offers may be from this same group.
  lost_evenings.take_from_offers(edit db, edit tx, [to], "The evening went to another booking.")
}

// Whether a booking has `to` in place of `from`, at the same price and hours, which are the posted
// ones. Its history has one more line, which says so, and nothing else in it has changed.
spec fn was_moved(
  before: State,
  after: State,
  id: Str,
  from: Date,
  to: Date,
  reason: Note,
) -> Bool {
  before.saved_offer(id) is some(was)
    and after.saved_offer(id) is some(booking)
    and was.status is :accepted
    and booking.follows(Offer { ..was, deal: booking.deal }, 0, 0)
    and booking.history[was.history.size].event == :moved(from, to, reason)
    and identical(booking.deal, Deal { ..was.deal, evenings: booking.deal.evenings })
    and booking.deal.evenings.size == was.deal.evenings.size
    and was.deal.has_evening(from)
    and not was.deal.has_evening(to)
    and every slot in was.deal.evenings {
      booking.deal.evenings.has(if slot.date == from { Slot { ..slot, date: to } } else { slot })
    }
    and every slot in booking.deal.evenings {
      slot.date != from
        and if slot.date == to {
          after.evenings.row(to)?.terms == slot.terms
        } else {
          was.deal.evenings.has(slot)
        }
    }
}
