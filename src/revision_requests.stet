// Asks renters to revise the offers that a change has just snagged. Call these after the change.
import time { Date }
import server/backend { Staff, Tx, User }
import ./access
import ./offer_mail
import ./state { State }
import ./summary

pub fn for_evening(db: State, edit tx: Tx, date: Date) {
  for id in db.offers.all_with_key(it => it.waiting_date, date).keys() { ask(db, edit tx, id) }
}

pub fn for_chores(db: State, edit tx: Tx, chore_ids: [Text]) {
  offer_ids = chore_ids.flat_map(id => db.offers.all_with_key(it => it.waiting_chore, id).keys())
  for id in Set.of(offer_ids) { ask(db, edit tx, id) }
}

fn ask(db: State, edit tx: Tx, offer_id: Str) {
  opened = access.open_in(db, tx, offer_id, :read)
  snags = summary.of(db, db.today(tx.now), opened).snags
  if snags.is_empty() { return }
  news = "{snags.join("\n")}\nPlease revise your offer, so that the committee can consider it."
  offer_mail.queue(edit tx, offer_id, opened.offer, news)
}
