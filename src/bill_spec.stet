// What a bill has to come to, written from the brief. Only claims use this. It calls none of the
// code that works a bill out, so that one slip can't change both.
import ../share/deal { Deal }
import ./offer_row { Offer }

// These are all in cents.
pub spec fn credit(deal: Deal) -> Int {
  deal.pledges.sum(it => if it.outcome is :to_do | :done { it.job.credit.units } else { 0 })
}

pub spec fn rent(deal: Deal) -> Int { deal.evenings.sum(it => it.terms.price.units) }
pub spec fn rent_left(deal: Deal) -> Int { max(0, rent(deal) - credit(deal)) }

// The refunds, less what has been taken back.
pub spec fn refunded(offer: Offer) -> Int {
  offer.history.sum(entry => match entry.event {
    :refunded(amount, _) => amount.units
    :refund_taken_back(amount, _) => -amount.units
    else => 0
  })
}

// The payments, less the refunds. What's taken back counts as paid again.
pub spec fn paid(offer: Offer) -> Int {
  offer.history.sum(entry => match entry.event {
    :paid(amount, _) | :refund_taken_back(amount, _) => amount.units
    :refunded(amount, _) => -amount.units
    else => 0
  })
}

// Only a booking is charged for, so after a cancellation all that was paid is due back.
pub spec fn due(offer: Offer) -> Int {
  charged = if offer.status is :accepted {
    rent_left(offer.deal) + offer.deal.extra.units
  } else {
    0
  }

  charged - paid(offer)
}
