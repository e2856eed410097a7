// Asks renters to revise the offers that a change has just snagged. Call these after the change.
// A request stands until the offer is sent again, since the group may have gone elsewhere.
import time { Date }
import server/backend { Staff, Tx, User }
import server/private_rows
import ./access
import ./offer_mail
import ./offer_row { Offer }
import ./state { RevisionRequest, State }
import ./summary

pub fn for_evening(edit db: State, edit tx: Tx, date: Date) {
  for id in db.offers.all_with_key(it => it.waiting_date, date).keys() { ask(edit db, edit tx, id) }
}

pub fn for_chores(edit db: State, edit tx: Tx, chore_ids: [Text]) {
  offer_ids = chore_ids.flat_map(id => db.offers.all_with_key(it => it.waiting_chore, id).keys())
  for id in Set.of(offer_ids) { ask(edit db, edit tx, id) }
}

// For a start. An earlier release mailed its requests, but didn't save them.
pub fn save_earlier_ones(edit db: State) {
  for id in db.offers.all().keys() {
    row = db.offers.get(id) else panic("that's one of its keys")
    offer = row.read(private_rows.read_as(row.owner)) else panic("the reader is its owner's")
    if offer.status is :waiting { _ = add_new_snags(edit db, id, offer) }
  }
}

fn ask(edit db: State, edit tx: Tx, offer_id: Str) {
  offer = access.open_in(db, tx, offer_id, :read).offer
  is_news = add_new_snags(edit db, offer_id, offer)
  if not is_news or offer.date < db.today(tx.now) { return }
  reasons = summary.snags_in(db, offer).map(snag => snag.describe())
  news = "{reasons.join("\n")}\nPlease revise your offer, so that the committee can consider it."
  offer_mail.queue(edit tx, offer_id, offer, news)
}

// Returns false if there are none.
fn add_new_snags(edit db: State, offer_id: Str, offer: Offer) -> Bool {
  known = db.revision_requests.get(offer_id)?.snags else []
  new_snags = summary.snags_in(db, offer).filter(snag => not known.has(snag))
  if new_snags.is_empty() { return false }
  db.revision_requests.put(offer_id, RevisionRequest { snags: known + new_snags })
  true
}
