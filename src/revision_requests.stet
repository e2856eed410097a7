// Asks renters to revise the offers that a change has just snagged. Call these after the change.
// A request stands until the offer is sent again, since the group may have gone elsewhere.
import time { Date }
import server/backend { Tx }
import server/private_rows
import ./access
import ./booking_spec { has_request_if_snagged, is_on, is_waiting_with }
import ./offer_changes
import ./offer_mail
import ./offer_row { Offer }
import ./snag
import ./state { RevisionRequest, State }

pub fn for_evenings(edit db: State, edit tx: Tx, dates: [Date]) {
  claim only_adds_requests(old db, db) and offer_changes.is_same_change(old tx, tx)
  claim if succeeds {
    every date in dates {
      every id: Text {
        if is_on(db.saved_offer(id), date, :waiting) { has_request_if_snagged(db, id) }
      }
    }
  }

  ask_each(edit db, edit tx, db.offers_wanting(dates))
}

pub fn for_chores(edit db: State, edit tx: Tx, chore_ids: [Text]) {
  claim only_adds_requests(old db, db) and offer_changes.is_same_change(old tx, tx)
  claim if succeeds {
    every chore_id in chore_ids {
      every id: Text {
        if is_waiting_with(db.saved_offer(id), chore_id) { has_request_if_snagged(db, id) }
      }
    }
  }

  var offer_ids = Set<Text>()
  for done, chore_id in chore_ids {
    invariant every earlier in chore_ids[..done] {
      every id: Text {
        if is_waiting_with(db.saved_offer(id), earlier) { offer_ids.has(id) }
      }
    }

    offer_ids.extend(db.offers.all_with_key(it => it.waiting_chore, chore_id).keys())
  }

  ask_each(edit db, edit tx, offer_ids.keys())
}

// A new time zone can bring back a day that had passed. An offer that needed revising for it
// still has to be sent again, and as before there's no mail.
pub fn for_days_brought_back(edit db: State, tx: Tx, was_today: Date) {
  claim only_adds_requests(old db, db)

  for id in db.offers
      .all_by(it => it.waiting_date)
      .from(db.today(tx.now))
      .before(was_today)
      .keys() {
    had_lapsed = access.open_in(db, tx, id, :read).offer.deal.last_date() < was_today
    if had_lapsed or db.revision_requests.has(id) { continue }
    db.revision_requests.put(id, RevisionRequest { snags: [] })
  }
}

// For a start. An earlier release mailed its requests, but didn't save them.
pub fn save_earlier_ones(edit db: State) {
  claim only_adds_requests(old db, db) and booking_spec.snagged_offers_have_requests(db)

  ids = db.offers.all().keys()
  for done, id in ids {
    invariant every i in 0..done { has_request_if_snagged(db, ids[i]) }

    row = db.offers.get(id) else panic("that's one of its keys")
    offer = row.read(private_rows.read_as(row.owner)) else panic("the reader is its owner's")
    if offer.status is :waiting { _ = add_new_snags(edit db, id, offer) }
  }
}

fn ask_each(edit db: State, edit tx: Tx, offer_ids: [Text]) {
  claim only_adds_requests(old db, db) and offer_changes.is_same_change(old tx, tx)
  claim if succeeds {
    every id in offer_ids { has_request_if_snagged(db, id) }
  }

  for id in offer_ids { ask(edit db, edit tx, id) }
}

fn ask(edit db: State, edit tx: Tx, offer_id: Str) {
  claim only_adds_requests(old db, db) and offer_changes.is_same_change(old tx, tx)
  claim if succeeds { has_request_if_snagged(db, offer_id) }

  offer = access.open_in(db, tx, offer_id, :read).offer
  is_news = add_new_snags(edit db, offer_id, offer)
  if not is_news or offer.deal.last_date() < db.today(tx.now) { return }
  reasons = snag.all_in(db, offer).map(it => it.describe())
  news = "{reasons.join("\n")}\nPlease revise your offer, so that the committee can consider it."
  offer_mail.queue(edit tx, offer_id, offer, news)
}

// Returns false if there are none.
fn add_new_snags(edit db: State, offer_id: Str, offer: Offer) -> Bool {
  claim only_adds_requests(old db, db)
  claim booking_spec.fits_what_is_posted(db, offer)
    or db.revision_requests.row(offer_id) is not none

  known = db.revision_requests.get(offer_id)?.snags else []
  new_snags = snag.all_in(db, offer).filter(it => not known.has(it))
  if new_snags.is_empty() { return false }
  db.revision_requests.put(offer_id, RevisionRequest { snags: known + new_snags })
  true
}

pub spec fn only_adds_requests(before: State, after: State) -> Bool {
  identical(after, State { ..before, revision_requests: after.revision_requests })
    and every id: Text {
      if before.revision_requests.row(id) is not none {
        after.revision_requests.row(id) is not none
      }
    }
}
