// Saving a change to an offer, with its line of history and its mail.
import server/backend { Tx }
import server/private_rows { Private }
import ../share/history { Event }
import ./access { Opened }
import ./offer_mail
import ./offer_row { Entry }
import ./state { State }

// Saves an opened copy in place of its offer, with what happened added to its history. If someone
// else did that, the renter is told.
pub fn save(edit db: State, edit tx: Tx, opened: Opened, event: Event) {
  claim changes_only_offers(old db, db, old tx, tx)
  claim db.offers.differs_only_at(old db.offers, opened.id)
  claim if succeeds {
    db.offers.row(opened.id)?.owner == opened.renter_id
      and db.saved_offer(opened.id) is some(saved)
      and saved.follows(opened.offer, event.received().units, event.given_back().units)
      and saved.history[opened.offer.history.size].event == event
  }

  var offer = copy opened.offer
  offer.record(Entry { at: tx.now, user_id: tx.user_id, event })
  if opened.renter_id != tx.user_id {
    offer_mail.queue(edit tx, opened.id, offer, offer_mail.news_of(offer, event))
  }

  db.offers.put(opened.id, Private(opened.renter_id, offer))
}

pub spec fn changes_only_offers(before: State, after: State, tx_before: Tx, tx: Tx) -> Bool {
  identical(after, State { ..before, offers: after.offers }) and is_same_change(tx_before, tx)
}

// Whether who is asking, the time and the accounts are as they were.
pub spec fn is_same_change(before: Tx, after: Tx) -> Bool {
  (after.user_id, after.role, after.now) == (before.user_id, before.role, before.now)
    and identical(after.members, before.members)
}
