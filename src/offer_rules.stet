// How a saved offer may change. `State.rules` tests every change with these, whichever mutation
// made it, so they share no code with the mutations.
import time { Date }
import server/saved_state { Tx }
import ./offer_row { Offer }
import ./state { State }

// One offer's change. `was` is none for a new offer, and `is_own` says that its renter changed it.
pub data Change { was: Offer?, offer: Offer, is_own: Bool, is_committee: Bool }

pub fn Change.guard(self, db: State, edit tx: Tx) {
  tx.guard_rule("each step of an offer is taken by the right person", @is_by_right_person())
  tx.guard_rule("only a revision changes what's offered", @keeps_what_was_offered())
  tx.guard_rule("every change adds to an offer's history, and erases nothing", @keeps_history())
  tx.guard_rule("no more is refunded than was paid", @offer.paid() >= 0)
  tx.guard_rule("no offer counts a chore twice", @counts_chores_once())
  tx.guard_rule("nobody commits to a day that has passed", @is_in_time(db.today(tx.now)))
  tx.guard_rule("nobody commits to terms that aren't posted", @matches_what_is_posted(db))
}

fn Change.is_by_right_person(self) -> Bool {
  may_decide = @is_committee and not @is_own
  was = @was else return @is_own and @offer.status is :waiting
  match (was.status, @offer.status) {
    (:waiting, :waiting | :withdrawn) => @is_own
    (:waiting, :accepted | :declined) => may_decide
    (:accepted, :accepted | :canceled) | (:canceled, :canceled) => may_decide
    else => false
  }
}

fn Change.keeps_what_was_offered(self) -> Bool {
  was = @was else return true
  @offer.status is :waiting or as_offered(@offer) == as_offered(was)
}

// An offer without anything that has happened to it.
fn as_offered(take offer: Offer) -> Offer {
  for edit pledge in offer.deal.pledges { pledge.outcome = :to_do }
  Offer { ..offer, status: :waiting, history: [] }
}

fn Change.keeps_history(self) -> Bool {
  earlier = @was?.history else return true
  earlier.size < @offer.history.size and @offer.history[..earlier.size] == earlier
}

fn Change.counts_chores_once(self) -> Bool {
  Set.of(@offer.deal.pledges.map(pledge => pledge.chore_id)).size == @offer.deal.pledges.size
}

// Whether the offer is being made, revised or accepted.
fn Change.is_commitment(self) -> Bool {
  @offer.status is :waiting or (@offer.status is :accepted and @was?.status != :accepted)
}

fn Change.is_in_time(self, today: Date) -> Bool { not @is_commitment() or @offer.date >= today }

fn Change.matches_what_is_posted(self, db: State) -> Bool {
  if not @is_commitment() { return true }
  db.evenings.get(@offer.date)?.terms == @offer.deal.terms
    and @offer.deal.pledges.all(pledge => db.chores.get(pledge.chore_id)?.job == pledge.job)
}
