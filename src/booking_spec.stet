// Who has each evening and each chore, written from the brief. Only claims use this. It reads the
// rows themselves, and none of the indexes or helpers that the code goes by.
import time { Date }
import ../share/deal { Deal, Pledge }
import ./bill_spec
import ./offer_row { Offer, Status }
import ./state { State }

// A chore is the offer's from its acceptance until it's missed, and while it's marked done.
spec fn is_kept(offer: Offer, pledge: Pledge) -> Bool {
  pledge.outcome is :done or (offer.status is :accepted and pledge.outcome is not :missed)
}

pub spec fn has_chore(saved: Offer?, chore_id: Str) -> Bool {
  saved is some(offer)
    and any pledge in offer.deal.pledges { pledge.chore_id == chore_id and is_kept(offer, pledge) }
}

pub spec fn is_on(saved: Offer?, date: Date, status: Status) -> Bool {
  saved is some(offer)
    and offer.status == status
    and any slot in offer.deal.evenings { slot.date == date }
}

// Whether this person has an offer waiting on any of that one's evenings.
pub spec fn is_competing(db: State, user_id: Str, offer_id: Str) -> Bool {
  db.saved_offer(offer_id) is some(offer)
    and any slot in offer.deal.evenings { is_offering(db, user_id, slot.date) }
}

pub spec fn is_offering(db: State, user_id: Str, date: Date) -> Bool {
  any id: Text {
    db.offers.row(id)?.owner == user_id and is_on(db.saved_offer(id), date, :waiting)
  }
}

pub spec fn is_unbooked(db: State, date: Date) -> Bool {
  every id: Text { not is_on(db.saved_offer(id), date, :accepted) }
}

pub spec fn is_open(db: State, today: Date, date: Date) -> Bool {
  date >= today and db.evenings.row(date) is not none and is_unbooked(db, date)
}

// Whether a waiting offer wanted one of the `lost` evenings, and has no open one left.
pub spec fn is_stranded(db: State, today: Date, lost: [Date], id: Str) -> Bool {
  db.saved_offer(id) is some(offer)
    and any date in lost { is_on(db.saved_offer(id), date, :waiting) }
    and not has_open_evening(db, today, offer)
}

pub spec fn has_open_evening(db: State, today: Date, offer: Offer) -> Bool {
  any slot in offer.deal.evenings { is_open(db, today, slot.date) }
}

// Whether losing these evenings has left no offer stranded, and has only declined those that wanted
// one of them and have no open evening.
pub spec fn declines_just_the_stranded(
  before: State,
  after: State,
  today: Date,
  lost: [Date],
) -> Bool {
  every id: Text {
    not is_stranded(after, today, lost, id)
      and if after.saved_offer(id) is some(offer) and offer.status is :declined {
        wanted_one = any date in lost { is_on(before.saved_offer(id), date, :waiting) }
        before.saved_offer(id)?.status == :declined
          or (wanted_one and not has_open_evening(after, today, offer))
      }
  }
}

pub proof fn requests_strand_nobody(
  before: State,
  decided: State,
  after: State,
  today: Date,
  lost: [Date],
) {
  require identical(after, State { ..decided, revision_requests: after.revision_requests })
  require declines_just_the_stranded(before, decided, today, lost)
  claim declines_just_the_stranded(before, after, today, lost)
}

// If one offer has gained only these evenings and chores, and nothing else has changed, then only
// an offer that wants one of them can have been snagged.
pub proof fn only_rivals_are_snagged(
  before: State,
  after: State,
  booking_id: Str,
  dates: [Date],
  chore_ids: [Text],
) {
  spec (was, booking) = (before.saved_offer(booking_id), after.saved_offer(booking_id))

  require identical(after, State { ..before, offers: after.offers })
  require after.offers.differs_only_at(before.offers, booking_id)
  require booking?.status == :accepted
  require every date: Date {
    if is_on(booking, date, :accepted) { dates.has(date) or is_on(was, date, :accepted) }
  }

  require every id: Text {
    if has_chore(booking, id) { chore_ids.has(id) or has_chore(was, id) }
  }

  claim every id: Text {
    if has_request_if_snagged(before, id) {
      has_request_if_snagged(after, id)
        or any date in dates { is_on(after.saved_offer(id), date, :waiting) }
        or any chore_id in chore_ids { is_waiting_with(after.saved_offer(id), chore_id) }
    }
  }

  prove every date: Date {
    if not dates.has(date) and is_unbooked(before, date) { is_unbooked(after, date) }
  }

  prove every id: Text {
    if not chore_ids.has(id) and is_free(before, id) { is_free(after, id) }
  }
}

pub spec fn is_as_posted(db: State, deal: Deal) -> Bool {
  every slot in deal.evenings { db.evenings.row(slot.date)?.terms == slot.terms }
}

// Whether each of an offer's evenings and chores is free, and is posted as the offer has it.
pub spec fn fits_what_is_posted(db: State, offer: Offer) -> Bool {
  are_unbooked = every slot in offer.deal.evenings { is_unbooked(db, slot.date) }
  are_unbooked and is_as_posted(db, offer.deal) and every pledge in offer.deal.pledges {
    db.chores.row(pledge.chore_id)?.job == pledge.job and is_free(db, pledge.chore_id)
  }
}

pub spec fn is_free(db: State, chore_id: Str) -> Bool {
  every id: Text { not has_chore(db.saved_offer(id), chore_id) }
}

pub spec fn is_waiting_with(saved: Offer?, chore_id: Str) -> Bool {
  saved is some(offer)
    and offer.status is :waiting
    and any pledge in offer.deal.pledges { pledge.chore_id == chore_id }
}

pub spec fn has_request_if_snagged(db: State, id: Str) -> Bool {
  if db.saved_offer(id) is some(offer) and offer.status is :waiting {
    fits_what_is_posted(db, offer) or db.revision_requests.row(id) is not none
  }
}

// Whether each offer that this change has snagged has a request to revise it.
pub spec fn asks_all_that_it_snags(before: State, after: State) -> Bool {
  every id: Text {
    if has_request_if_snagged(before, id) { has_request_if_snagged(after, id) }
  }
}

// ## What's always true

pub spec fn no_chore_is_shared(db: State) -> Bool {
  every id: Text, other: Text, chore_id: Text {
    if has_chore(db.saved_offer(id), chore_id) and has_chore(db.saved_offer(other), chore_id) {
      id == other
    }
  }
}

// A booked evening has no second booking. An offer may still be waiting with that date, but then it
// doesn't fit what's posted.
pub spec fn no_evening_is_shared(db: State) -> Bool {
  every id: Text, other: Text {
    if db.saved_offer(id) is some(booking) and booking.status is :accepted and other != id {
      every slot in booking.deal.evenings { not is_on(db.saved_offer(other), slot.date, :accepted) }
    }
  }
}

pub spec fn kept_chores_are_listed(db: State) -> Bool {
  every id: Text {
    if db.saved_offer(id) is some(offer) {
      every pledge in offer.deal.pledges {
        if is_kept(offer, pledge) { db.chores.row(pledge.chore_id)?.job == pledge.job }
      }
    }
  }
}

pub spec fn bookings_are_as_posted(db: State) -> Bool {
  every id: Text {
    if db.saved_offer(id) is some(offer) and offer.status is :accepted {
      is_as_posted(db, offer.deal)
    }
  }
}

pub spec fn no_chore_counts_twice(db: State) -> Bool {
  every id: Text {
    if db.saved_offer(id) is some(offer) { are_different_chores(offer.deal.pledges) }
  }
}

pub spec fn are_different_chores(pledges: [Pledge]) -> Bool {
  every i in 0..pledges.size {
    every j in 0..i { pledges[i].chore_id != pledges[j].chore_id }
  }
}

pub spec fn refunds_are_covered(db: State) -> Bool {
  every id: Text {
    if db.saved_offer(id) is some(offer) { bill_spec.paid(offer) >= 0 }
  }
}

pub spec fn only_refunds_are_taken_back(db: State) -> Bool {
  every id: Text {
    if db.saved_offer(id) is some(offer) { bill_spec.refunded(offer) >= 0 }
  }
}

// `State.rules` says that a request stands until the offer is sent again, and that it isn't
// accepted meanwhile.
pub spec fn snagged_offers_have_requests(db: State) -> Bool {
  every id: Text { has_request_if_snagged(db, id) }
}

// `State.rules` has the other half, that every change keeps these true.
pub proof fn true_of_a_new_hall() {
  claim no_chore_is_shared(State {}) and no_evening_is_shared(State {})
  claim kept_chores_are_listed(State {}) and bookings_are_as_posted(State {})
  claim no_chore_counts_twice(State {}) and refunds_are_covered(State {})
  claim only_refunds_are_taken_back(State {}) and snagged_offers_have_requests(State {})
}

// ## What no change does

// Whether this change accepted an offer that still included another offer's chore.
pub spec fn accepts_unrevised_rival(before: State, after: State) -> Bool {
  any id: Text {
    before.saved_offer(id) is some(rival)
      and rival.status is not :accepted
      and after.saved_offer(id)?.status == :accepted
      and any pledge in rival.deal.pledges {
        any other: Text { has_chore(before.saved_offer(other), pledge.chore_id) }
      }
  }
}
