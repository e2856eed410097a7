// Recording a booking's money.
part of bookings

// `seen` has what was already paid, so two people can't both record the same check. `due_back`
// is what the committee has confirmed that this payment leaves due back.
export mutation record_payment(
  _staff: Staff,
  edit db: State,
  edit tx: Tx,
  seen: Seen<Summary>,
  amount: Amount,
  note: Note,
  due_back: Usd = 0,
) {
  claim if succeeds { added_to_bill(old db, db, seen.value.id) == -amount.units }
  claim if succeeds { max(0, -cents_due(db, seen.value.id)) == due_back.units }

  // It's the first change since the booking was seen, and it's one itself.
  claim if succeeds {
    (old db).saved_offer(seen.value.id)?.history.size == seen.value.version
      and db.saved_offer(seen.value.id) is some(booking)
      and booking.history.size > seen.value.version
  }

  claim db.offers.differs_only_at(old db.offers, seen.value.id)

  opened = open_booking(db, tx, seen)
  excess = max(0, amount - opened.offer.balance())
  if excess != due_back {
    fail calls.invalid(
      "That leaves {dollars(excess)} due back, which has to be confirmed.",
      field: "amount",
    )
  }

  offer_changes.save(edit db, edit tx, opened, :paid(amount, note))
}

export mutation record_refund(
  _staff: Staff,
  edit db: State,
  edit tx: Tx,
  seen: Seen<Summary>,
  amount: Amount,
  note: Note,
) {
  claim if succeeds { added_to_bill(old db, db, seen.value.id) == amount.units }
  claim db.offers.differs_only_at(old db.offers, seen.value.id)

  opened = open_booking(db, tx, seen)
  paid = opened.offer.paid()
  if amount > paid {
    fail calls.invalid("That's more than the {dollars(paid)} that was paid.", field: "amount")
  }

  offer_changes.save(edit db, edit tx, opened, :refunded(amount, note))
}

// Corrects a refund that was entered as too large. The amount counts as paid again.
export mutation take_back_refund(
  _staff: Staff,
  edit db: State,
  edit tx: Tx,
  seen: Seen<Summary>,
  amount: Amount,
  note: Note,
) {
  claim if succeeds { added_to_bill(old db, db, seen.value.id) == -amount.units }
  claim db.offers.differs_only_at(old db.offers, seen.value.id)

  opened = open_booking(db, tx, seen)
  refunded = opened.offer.refunded()
  if amount > refunded {
    fail calls.invalid(
      "That's more than the {dollars(refunded)} that can be taken back.",
      field: "amount",
    )
  }

  offer_changes.save(edit db, edit tx, opened, :refund_taken_back(amount, note))
}
