// The committee's answer to an offer.
import calls { Seen }
import server/backend { Staff, Tx }
import ../share/contenders { Reading }
import ../share/deal { Note }
import ../share/history { Event }
import ./access { Opened }
import ./booking_spec { declines_just_the_stranded, is_competing }
import ./contest { is_as_read }
import ./lost_evenings
import ./offer_changes
import ./offer_row { Offer, Status }
import ./revision_requests
import ./roles { Role }
import ./state { State }
import ./summary { Summary }

// Books the evenings and the chores. Another offer that wanted one of these evenings is declined if
// it has no open evening left. Any other that wanted one, or one of the chores, needs revising.
// `reading` has the offers that the question counted, as they stood then.
export mutation accept(
  _staff: Staff,
  edit db: State,
  edit tx: Tx,
  seen: Seen<Summary>,
  reading: Seen<Reading>,
) {
  // The hall is booked for just the evenings and the deal that the committee was shown.
  claim if succeeds {
    db.saved_offer(seen.value.id) is some(booking)
      and booking.status is :accepted
      and booking.deal == seen.value.deal
  }

  // The offers for its evenings are just those that were read, and none has changed since.
  claim if succeeds { is_as_read(old db, seen.value.deal.dates(), reading.value) }

  // So no offer is declined, or changed in any other way, unless it was read as it stands.
  claim if succeeds {
    every id: Text {
      identical(db.offers.row(id), (old db).offers.row(id))
        or ((old db).saved_offer(id) is some(was)
          and reading.value.versions.get(id) == was.history.size)
    }
  }

  claim if succeeds { not is_competing(old db, (old tx).user_id, seen.value.id) }

  claim if succeeds {
    declines_just_the_stranded(old db, db, (old db).today((old tx).now), seen.value.deal.dates())
  }

  // The proof of `State.rules` goes by these.
  claim offer_changes.is_same_change(old tx, tx)
  claim revision_requests.only_adds_requests(State { ..old db, offers: db.offers }, db)
  claim if succeeds { may_be_accepted(old db, old tx, seen.value.id) }
  claim if succeeds { accepts_just_one(old db, db, old tx, seen.value.id) }
  claim if succeeds { booking_spec.asks_all_that_it_snags(old db, db) }

  opened = access.open_in(db, tx, seen.value.id, :decide)
  seen.check_unchanged(acceptable(db, tx, opened))
  (dates, chore_ids) = (opened.offer.deal.dates(), opened.offer.deal.pledges.map(it => it.chore_id))
  contest.check_as_read(db, tx, dates, reading)

  decide(edit db, edit tx, opened, :accepted, :accepted)
  proof booking_spec.only_rivals_are_snagged(old db, db, seen.value.id, dates, chore_ids)
  lost_evenings.take_from_offers(edit db, edit tx, dates, "The evening went to another group.")
  revision_requests.for_chores(edit db, edit tx, chore_ids)
}

export mutation decline(
  _staff: Staff,
  edit db: State,
  edit tx: Tx,
  seen: Seen<Summary>,
  reason: Note,
) {
  claim if succeeds { db.saved_offer(seen.value.id)?.status == :declined }
  claim if succeeds { not is_competing(old db, (old tx).user_id, seen.value.id) }
  claim db.offers.differs_only_at(old db.offers, seen.value.id)

  opened = access.open_in(db, tx, seen.value.id, :decide)
  seen.check_unchanged(summary.of(db, db.today(tx.now), opened))
  decide(edit db, edit tx, opened, :declined, :declined(reason))
}

// How the offer stands. Fails unless it can be accepted.
fn acceptable(db: State, tx: Tx, opened: Opened) -> Summary {
  opened.offer.check_waiting()
  current = summary.of(db, db.today(tx.now), opened)
  if current.standing is :lapsed { fail calls.invalid("That evening has already passed.") }
  if access.bar_on(tx.members, opened.renter_id) is some(bar) { fail calls.invalid(bar) }
  if current.snags.first() is some(snag) {
    fail calls.invalid("{snag} This offer has to be revised before it can be accepted.")
  }

  current
}

// Ends a waiting offer's wait. It doesn't check that the offer can have this status.
pub fn decide(edit db: State, edit tx: Tx, take opened: Opened, status: Status, event: Event) {
  proved require opened.is_as_saved(db) and opened.is_for_deciding(tx)
  proved require event is :accepted | :declined(_)
  claim offer_changes.changes_only_offers(old db, db, old tx, tx)
  claim db.offers.differs_only_at(old db.offers, old opened.id)
  claim if succeeds { was_decided(old db, db, old tx, old opened.id, status) }

  opened.offer.check_waiting()
  opened.offer.status = status
  offer_changes.save(edit db, edit tx, opened, event)
}

spec fn may_be_accepted(db: State, tx: Tx, id: Str) -> Bool {
  db.offers.row(id) is some(row)
    and tx.members.get(row.owner) is some(renter)
    and renter.role < Role.committee.rank()
    and not renter.disabled
    and db.saved_offer(id) is some(offer)
    and offer.status is :waiting
    and every slot in offer.deal.evenings { slot.date >= db.today(tx.now) }
    and booking_spec.fits_what_is_posted(db, offer)
    and db.revision_requests.row(id) is none
}

// Whether this offer has been accepted, and any other that has changed has been declined.
spec fn accepts_just_one(before: State, after: State, tx: Tx, accepted_id: Str) -> Bool {
  was_decided(before, after, tx, accepted_id, :accepted) and every id: Text {
    id == accepted_id
      or was_decided(before, after, tx, id, :declined)
      or identical(after.offers.row(id), before.offers.row(id))
  }
}

// Whether a committee member has given someone else's waiting offer this status, and left its deal
// and its money alone. The proof of `State.rules` needs this, to follow a change that decides
// several offers.
pub spec fn was_decided(before: State, after: State, tx: Tx, id: Str, status: Status) -> Bool {
  before.saved_offer(id) is some(was)
    and after.saved_offer(id) is some(offer)
    and was.status is :waiting
    and offer.follows(Offer { ..was, status }, 0, 0)
    and after.offers.row(id)?.owner == before.offers.row(id)?.owner
    and after.offers.row(id)?.owner != tx.user_id
    and tx.role >= Role.committee.rank()
}
