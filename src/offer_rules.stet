// How a saved offer may change. `State.rules` tests every change with these, whichever mutation
// made it.
import time { Date }
import server/private_rows { Private, Reader }
import ../share/deal { Pledge }
import ./offer_row { Offer }
import ./state { State }

// One offer's change. `was` is none for a new offer.
pub data Change { was: Offer?, offer: Offer }

pub fn Change.new(old_row: Private<Offer>?, row: Private<Offer>, reader: Reader) -> Change {
  was: Offer? = if old_row is some(earlier) { earlier.read(reader) } else { none }
  Change { was, offer: row.read(reader) else panic("the reader is its owner's") }
}

// `is_own` says that it was changed by its own renter.
pub fn Change.is_by_right_person(self, is_own: Bool, is_committee: Bool) -> Bool {
  may_decide = is_committee and not is_own
  was = @was else return is_own and @offer.status is :waiting
  match (was.status, @offer.status) {
    (:waiting, :waiting | :withdrawn) => is_own
    (:waiting, :accepted | :declined) => may_decide
    (:accepted, :accepted | :canceled) | (:canceled, :canceled) => may_decide
    else => false
  }
}

pub fn Change.keeps_what_was_offered(self) -> Bool {
  was = @was else return true
  @offer.status is :waiting or as_offered(@offer) == as_offered(was)
}

// An offer without anything that has happened to it.
fn as_offered(take offer: Offer) -> Offer {
  for edit pledge in offer.deal.pledges { pledge.outcome = :to_do }
  Offer { ..offer, status: :waiting, history: [] }
}

pub fn Change.keeps_history(self) -> Bool {
  earlier = @was?.history else return true
  earlier.size < @offer.history.size and @offer.history[..earlier.size] == earlier
}

pub fn Change.counts_chores_once(self) -> Bool {
  Set.of(@offer.deal.pledges.map(pledge => pledge.chore_id)).size == @offer.deal.pledges.size
}

// Whether the offer is being made, revised or accepted.
fn Change.is_commitment(self) -> Bool {
  @offer.status is :waiting or (@offer.status is :accepted and @was?.status != :accepted)
}

pub fn Change.is_in_time(self, today: Date) -> Bool { not @is_commitment() or @offer.date >= today }

pub fn Change.matches_what_is_posted(self, db: State) -> Bool {
  if not @is_commitment() { return true }
  db.evenings.get(@offer.date)?.terms == @offer.deal.terms
    and @offer.deal.pledges.all(pledge => db.chores.get(pledge.chore_id)?.job == pledge.job)
}

// Whether each chore that the offer gains, by being accepted or by a miss being undone, is on the
// list just as the offer has it.
pub fn Change.gains_only_listed_chores(self, db: State) -> Bool {
  @offer.deal.pledges.all(pledge => {
    not @gains(pledge) or db.chores.get(pledge.chore_id)?.job == pledge.job
  })
}

fn Change.gains(self, pledge: Pledge) -> Bool {
  @offer.holds(pledge) and not (@was is some(was) and was.has_chore(pledge.chore_id))
}
