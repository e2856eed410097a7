// What happens to the offers that wanted an evening, once it's booked, moved to or taken down.
import time { Date }
import server/backend { Tx }
import ../share/deal { Note }
import ./access
import ./booking_spec {
  declines_just_the_stranded, has_request_if_snagged, is_on, is_stranded, is_unbooked,
}
import ./decisions { was_decided }
import ./offer_changes
import ./revision_requests
import ./state { State }

// Call this once the evenings are no longer open. Each offer that wanted one is declined if it has
// no open evening left, and otherwise its renter is asked to revise it. `reason` is what's told to
// those who offered for a single evening.
pub fn take_from_offers(edit db: State, edit tx: Tx, lost: [Date], reason: Note) {
  spec today = (old db).today((old tx).now)
  claim if succeeds { declines_just_the_stranded(old db, db, today, lost) }
  claim if succeeds { only_declined_the_stranded(old db, db, old tx, lost) }

  // No offer is left snagged, and not asked to revise, by one of these evenings or by this call.
  claim if succeeds {
    every id: Text {
      wanted_one = any date in lost { is_on((old db).saved_offer(id), date, :waiting) }
      if wanted_one or has_request_if_snagged(old db, id) { has_request_if_snagged(db, id) }
    }
  }

  claim offer_changes.is_same_change(old tx, tx)
  claim revision_requests.only_adds_requests(State { ..old db, offers: db.offers }, db)

  decline_stranded(edit db, edit tx, lost, reason)
  spec decided = db
  revision_requests.for_evenings(edit db, edit tx, lost)
  proof booking_spec.requests_strand_nobody(old db, decided, db, today, lost)
}

// Declines each offer that wanted one of these evenings, and has no open evening left.
fn decline_stranded(edit db: State, edit tx: Tx, lost: [Date], reason: Note) {
  claim offer_changes.changes_only_offers(old db, db, old tx, tx)
  claim if succeeds {
    declines_just_the_stranded(old db, db, (old db).today((old tx).now), lost)
  }

  claim if succeeds { only_declined_the_stranded(old db, db, old tx, lost) }

  ids = stranded_offers(db, tx, db.today(tx.now), lost)
  for done, id in ids {
    invariant every key: Text {
      if ids[..done].has(key) {
        was_decided(old db, db, old tx, key, :declined)
      } else {
        identical(db.offers.row(key), (old db).offers.row(key))
      }
    }

    opened = access.open_in(db, tx, id, :close)
    is_for_one = opened.offer.deal.evenings.size == 1
    why: Note = if is_for_one { reason } else { "None of its evenings is still open." }
    decisions.decide(edit db, edit tx, opened, :declined, :declined(why))
  }

  prove every date: Date { is_unbooked(db, date) == is_unbooked(old db, date) }
}

fn stranded_offers(db: State, tx: Tx, today: Date, lost: [Date]) -> List<Text> {
  claim if succeeds {
    every id: Text { result.has(id) == is_stranded(db, today, lost, id) }
  }

  var stranded = List<Text>()
  ids = db.offers_wanting(lost)
  for done, id in ids {
    invariant every key: Text {
      stranded.has(key) == (ids[..done].has(key) and is_stranded(db, today, lost, key))
    }

    offer = access.open_in(db, tx, id, :read).offer
    if not db.has_open_evening(today, offer) { stranded.push(id) }
  }

  stranded
}

// Whether each stranded offer has been declined, and every other is as it was.
spec fn only_declined_the_stranded(before: State, after: State, tx: Tx, lost: [Date]) -> Bool {
  every id: Text {
    if is_stranded(before, before.today(tx.now), lost, id) {
      was_decided(before, after, tx, id, :declined)
    } else {
      identical(after.offers.row(id), before.offers.row(id))
    }
  }
}
