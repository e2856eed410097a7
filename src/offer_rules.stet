// How a saved offer may change. `State.rules` tests every change with these, whichever mutation
// made it.
import time { Date }
import server/members { Members }
import server/private_rows { Private }
import server/saved_state { Tx }
import ../share/deal { Deal, Pledge, Slot, max_evenings }
import ./booking_spec {
  accepts_unrevised_rival, kept_chores_are_listed, no_chore_counts_twice,
  only_refunds_are_taken_back, refunds_are_covered, snagged_offers_have_requests,
}
import ./offer_row { Offer }
import ./roles { Role }
import ./state { State, proved_rule }

// Anyone can join, and no offer is erased, so these limit what one account can make the server
// keep.
pub const max_offers_per_evening = 10
pub const max_revisions = 100

pub fn enforce(before: State, after: State, edit tx: Tx, is_committee: Bool) {
  proved_rule(
    edit tx,
    "an offer is never erased, or given to someone else",
    keeps_owners(before, after),
  )
  proved_rule(
    edit tx,
    "each step of an offer is taken by the right person",
    each_change(before, after, it => it.is_by_right_person(tx.user_id, is_committee)),
  )
  proved_rule(
    edit tx,
    "nobody on the committee makes or revises an offer",
    not is_committee or each_change(before, after, it => it.has_stopped_waiting()),
  )
  proved_rule(
    edit tx,
    "no offer is accepted while its renter is on the committee or disabled",
    each_change(before, after, it => it.books_an_eligible_renter(tx.members)),
  )
  if not tx.skips_proof {
    proved require not accepts_unrevised_rival(before, after)
  }

  // This isn't proved, since `make` and `revise` claim nothing about how many offers there are.
  tx.guard_rule(
    "a renter's offers for an evening, and each one's evenings and revisions, are limited",
    each_change(before, after, it => it.is_within_limits(after)),
  )

  enforce_revisions(before, after, edit tx)
  enforce_bills(before, after, edit tx)
  enforce_terms(before, after, edit tx)
}

fn enforce_revisions(before: State, after: State, edit tx: Tx) {
  proved_rule(
    edit tx,
    "a request to revise stands until the offer is sent again",
    keeps_requests(before, after),
  )
  proved_rule(
    edit tx,
    "no offer is accepted while a request to revise it stands",
    each_change(before, after, it => it.heeds_any_request(before)),
  )
  proved_rule(
    edit tx,
    "only a revision changes what's offered, apart from moving or calling off a booked evening",
    each_change(before, after, it => it.keeps_what_was_offered()),
  )
  if not tx.skips_proof {
    proved require if snagged_offers_have_requests(before) { snagged_offers_have_requests(after) }
  }
}

fn enforce_bills(before: State, after: State, edit tx: Tx) {
  proved_rule(
    edit tx,
    "only a booking's chores are marked",
    each_change(before, after, it => it.marks_only_a_booking()),
  )
  proved_rule(
    edit tx,
    "money is only recorded on a booking",
    each_change(before, after, it => it.pays_only_on_a_booking()),
  )
  proved_rule(
    edit tx,
    "an offer's history only grows",
    each_change(before, after, it => it.keeps_history()),
  )

  // These three rest on the earlier rows being right, so what's proved is that they stay right.
  tx.guard_rule(
    "no more is refunded than was paid",
    each_change(before, after, it => it.refunds_only_payments()),
  )
  tx.guard_rule(
    "no more is taken back than was refunded",
    each_change(before, after, it => it.takes_back_only_refunds()),
  )
  tx.guard_rule(
    "no offer counts a chore twice",
    each_change(before, after, it => it.counts_chores_once()),
  )
  if not tx.skips_proof {
    proved require if refunds_are_covered(before) { refunds_are_covered(after) }
    proved require if only_refunds_are_taken_back(before) { only_refunds_are_taken_back(after) }
    proved require if no_chore_counts_twice(before) { no_chore_counts_twice(after) }
  }
}

fn enforce_terms(before: State, after: State, edit tx: Tx) {
  proved_rule(
    edit tx,
    "nobody commits to a day that has passed",
    each_change(before, after, it => it.is_in_time(after.today(tx.now))),
  )
  proved_rule(
    edit tx,
    "nobody commits to terms that aren't posted",
    each_change(before, after, it => it.matches_what_is_posted(after)),
  )
  proved_rule(
    edit tx,
    "a booking only gains a chore as it's listed",
    each_change(before, after, it => it.gains_only_listed_chores(after)),
  )
  if not tx.skips_proof {
    proved require if kept_chores_are_listed(before) { kept_chores_are_listed(after) }
  }
}

// One offer's change. `was` is none for a new offer.
pub data Change { id: Text, renter_id: Text, was: Offer?, offer: Offer }

fn Change.new(id: Str, old_row: Private<Offer>?, row: Private<Offer>) -> Change {
  reader = private_rows.read_as(row.owner)
  was: Offer? = if old_row is some(earlier) { earlier.read(reader) } else { none }
  Change {
    id,
    renter_id: row.owner,
    was,
    offer: row.read(reader) else panic("the reader is its owner's"),
  }
}

// Whether `rule` is true of each offer that was added or edited.
pub fn each_change(before: State, after: State, rule: fn(Change) -> Bool) -> Bool {
  after.offers.all_changes(before.offers, (id, old_row, new_row) => {
    row = new_row else return true
    rule(Change(id, old_row, row))
  })
}

fn keeps_owners(before: State, after: State) -> Bool {
  after.offers.all_changes(before.offers, (_, old_row, new_row) => {
    new_row is some(row) and (old_row is none or old_row?.owner == row.owner)
  })
}

fn keeps_requests(before: State, after: State) -> Bool {
  after.revision_requests.all_changes(before.revision_requests, (id, _, request) => {
    request is not none or is_sent_again(before, after, id)
  })
}

// Whether an offer has changed and is still waiting, which only its renter can bring about.
fn is_sent_again(before: State, after: State, id: Str) -> Bool {
  row = after.offers.get(id) else return false
  Change { was, offer, .. } = Change(id, before.offers.get(id), row)
  offer.status is :waiting and was?.history.size != offer.history.size
}

fn Change.is_by_right_person(self, user_id: Str, is_committee: Bool) -> Bool {
  is_own = @renter_id == user_id
  may_decide = is_committee and not is_own
  was = @was else return is_own and @offer.status is :waiting
  match (was.status, @offer.status) {
    (:waiting, :waiting | :withdrawn) => is_own
    (:waiting, :accepted | :declined) => may_decide
    (:accepted, :accepted | :canceled) | (:canceled, :canceled) => may_decide
    else => false
  }
}

fn Change.has_stopped_waiting(self) -> Bool { @offer.status is not :waiting }

fn Change.heeds_any_request(self, before: State) -> Bool {
  not @is_acceptance() or not before.revision_requests.has(@id)
}

fn Change.keeps_what_was_offered(self) -> Bool {
  was = @was else return true
  if @offer.status is :waiting { return @offer.email == was.email }

  // A new field won't compile until it's listed here.
  Offer { group, purpose, email, deal, status: _, history: _ } = @offer
  Deal { evenings, pledges, extra } = deal
  group == was.group
    and purpose == was.purpose
    and email == was.email
    and (evenings == was.deal.evenings or @only_calls_off(was) or @only_moves(was))
    and extra == was.deal.extra
    and are_same_chores(pledges, was.deal.pledges)
}

// Whether a booking has lost one evening, and has the others as they were.
fn Change.only_calls_off(self, was: Offer) -> Bool {
  evenings = @offer.deal.evenings
  was.status is :accepted
    and @offer.status is :accepted
    and evenings.size == was.deal.evenings.size - 1
    and evenings.all(slot => was.deal.evenings.has(slot))
}

// Whether a booking has made just the move that its history ends with, and kept its marks and
// money.
fn Change.only_moves(self, was: Offer) -> Bool {
  :moved(from, to, _) = @offer.history.last()?.event else return false
  (before, after) = (was.deal.evenings[..], @offer.deal.evenings[..])
  was.status is :accepted
    and @offer.status is :accepted
    and after.size == before.size
    and not was.deal.has_evening(to)
    and before.all(
      slot => after.has(if slot.date == from { Slot { ..slot, date: to } } else { slot })
    )
    and @offer.deal.pledges == was.deal.pledges
    and @offer.paid() == was.paid()
}

// Ignores how they've been marked.
fn are_same_chores(these: [Pledge], those: [Pledge]) -> Bool {
  these.size == those.size and every i in 0..these.size {
    these[i].chore_id == those[i].chore_id and these[i].job == those[i].job
  }
}

// Only the committee changes a booking, so these two keep a renter from doing either themselves.
fn Change.marks_only_a_booking(self) -> Bool {
  if @offer.status is :waiting { return @offer.deal.pledges.all(it => it.outcome is :to_do) }
  was = @was else return false
  match (was.status, @offer.status) {
    (:accepted, :accepted) => true
    (:canceled, :canceled) => only_undoes_done(was.deal.pledges, @offer.deal.pledges)
    else => @offer.deal.pledges == was.deal.pledges
  }
}

fn only_undoes_done(before: [Pledge], after: [Pledge]) -> Bool {
  before.size == after.size and every i in 0..before.size {
    after[i].outcome == before[i].outcome
      or (before[i].outcome is :done and after[i].outcome is :to_do)
  }
}

fn Change.pays_only_on_a_booking(self) -> Bool {
  was = @was else return @offer.paid() == 0
  was.status is :accepted | :canceled or @offer.paid() == was.paid()
}

fn Change.refunds_only_payments(self) -> Bool { @offer.paid() >= 0 }
fn Change.takes_back_only_refunds(self) -> Bool { @offer.refunded() >= 0 }

fn Change.keeps_history(self) -> Bool {
  earlier = @was?.history else return true
  earlier.size < @offer.history.size and @offer.history[..earlier.size] == earlier
}

fn Change.counts_chores_once(self) -> Bool {
  Set.of(@offer.deal.pledges.map(pledge => pledge.chore_id)).size == @offer.deal.pledges.size
}

// A renter can only add to what's saved by making an offer, or by changing one that's waiting.
fn Change.is_within_limits(self, db: State) -> Bool {
  if @offer.status is not :waiting { return true }
  has_room = @offer.deal.evenings.all(slot => {
    (@was is some(was) and was.deal.has_evening(slot.date))
      or db.offers.count_by(it => it.renter_date, (@renter_id, slot.date)) <= max_offers_per_evening
  })

  has_room
    and @offer.deal.evenings.size <= max_evenings
    and @offer.history.size <= 1 + max_revisions
}

fn Change.is_acceptance(self) -> Bool { @offer.status is :accepted and @was?.status != :accepted }

// Whether the offer is being made, revised or accepted.
fn Change.is_commitment(self) -> Bool { @offer.status is :waiting or @is_acceptance() }

fn Change.books_an_eligible_renter(self, members: Members) -> Bool {
  renter = members.get(@renter_id) else return true
  not @is_acceptance() or (renter.role < Role.committee.rank() and not renter.disabled)
}

// Whether no day that's being offered, accepted or moved to has passed.
fn Change.is_in_time(self, today: Date) -> Bool {
  @offer.deal.evenings.all(slot => {
    slot.date >= today
      or (not @is_commitment() and @was is some(was) and was.deal.has_evening(slot.date))
  })
}

fn Change.matches_what_is_posted(self, db: State) -> Bool {
  if not @is_commitment() { return true }
  @offer.deal.evenings.all(slot => db.evenings.get(slot.date)?.terms == slot.terms)
    and @offer.deal.pledges.all(pledge => db.chores.get(pledge.chore_id)?.job == pledge.job)
}

// Whether each chore that the offer gains, by being accepted or by a miss being undone, is on the
// list just as the offer has it.
fn Change.gains_only_listed_chores(self, db: State) -> Bool {
  @offer.deal.pledges.all(pledge => {
    not @gains(pledge) or db.chores.get(pledge.chore_id)?.job == pledge.job
  })
}

fn Change.gains(self, pledge: Pledge) -> Bool {
  @offer.holds(pledge) and not (@was is some(was) and was.has_chore(pledge.chore_id))
}
