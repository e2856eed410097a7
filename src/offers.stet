// What a renter does: making an offer, revising it and withdrawing it.
import calls { Edit, Seen }
import time { Date }
import server/backend { Now, Tx, User }
import server/private_rows { Private }
import ../share/deal { Deal, Note, Pledge, Slot, Terms, Title }
import ../share/money { Extra }
import ./access
import ./bill_spec
import ./booking_spec
import ./offer_row { Entry, Offer }
import ./offer_rules { max_offers_per_evening, max_revisions }
import ./roles { Role }
import ./state { State }
import ./summary { Summary }

// This keeps anyone from filling the server with one offer.
pub type ChoreIds = List<Text> where it.size <= 50, "Pick up to 50 chores."

// What a renter chooses. The price and the credits come from what's posted.
pub data Proposal {
  group: Title,
  purpose: Note = "",
  chore_ids: ChoreIds = [],
  extra: Extra? = none,
}

// Gives the newest first.
export query mine(user: User, db: State, now: Now) -> List<Summary> {
  claim if succeeds {
    every shown in result {
      shown.has_right_bill(db) and access.may_see(db, user, shown.id)
    }
  }

  claim if succeeds {
    every id: Text {
      if db.offers.row(id)?.owner == user.id {
        any shown in result { shown.id == id }
      }
    }
  }

  ids = db.offers.all_with_key(it => it.renter, user.id).keys()
  summary.of_each(db, user, now, ids.reversed())
}

// What a revision starts from. `terms` are the ones that are posted now.
pub data Revisable { date: Date, terms: Terms, proposal: Proposal, snags: List<Text> }

export query to_revise(user: User, db: State, now: Now, id: Text) -> Revisable {
  opened = access.open(db, user, id, :revise)
  offer = opened.offer
  summary.check_waiting(offer)
  Revisable {
    date: offer.deal.first_date(),
    terms: open_terms(db, now, offer.deal.first_date()),
    proposal: proposal_in(offer),
    snags: summary.reasons_to_revise(db, opened),
  }
}

// `shown` is the deal that was on their screen, so they're never held to one that they didn't see.
export mutation make(
  user: User,
  edit db: State,
  edit tx: Tx,
  date: Date,
  shown: Seen<Deal>,
  proposal: Proposal,
) -> Text {
  claim if succeeds { db.saved_offer(result)?.deal == shown.value }

  // The proof of `State.rules` goes by these.
  claim access.changes_only_offers(old db, db, old tx, tx)
  claim if succeeds {
    db.offers.differs_only_at(old db.offers, result)
      and tx.role < Role.committee.rank()
      and (old db).offers.row(result) is none
      and db.offers.row(result)?.owner == user.id
      and db.saved_offer(result) is some(saved)
      and saved.status is :waiting
      and may_be_offered(old db, (old db).today(tx.now), saved.deal)
      and bill_spec.paid(saved) == 0
      and bill_spec.refunded(saved) == 0
  }

  access.check_may_offer(tx)
  if db.is_offering(user.id, date) {
    fail calls.invalid("You already have an offer in for that evening. Revise that one instead.")
  }

  if db.offers.count_by(it => it.renter_date, (user.id, date)) >= max_offers_per_evening {
    fail calls.invalid(
      "You've made {max_offers_per_evening} offers for that evening, and can't make another."
    )
  }

  deal = posted_deal(db, tx.now, date, proposal)
  shown.check_unchanged(deal, message: deal_has_changed)
  made = Entry { at: tx.now, user_id: user.id, event: :made }
  email = tx.members.get(user.id)?.name else panic("whoever is signed in has an account")
  offer = Offer { group: proposal.group, purpose: proposal.purpose, email, deal, history: [made] }

  id = tx.new_id()
  db.offers.insert(id, Private(user.id, offer))
  id
}

export mutation revise(
  edit db: State,
  edit tx: Tx,
  id: Text,
  shown: Seen<Deal>,
  change: Edit<Proposal>,
) -> Proposal {
  claim if succeeds { db.saved_offer(id)?.deal == shown.value }

  var opened = access.open_in(db, tx, id, :revise)
  summary.check_waiting(opened.offer)
  if opened.offer.history.count(entry => entry.event is :revised) >= max_revisions {
    fail calls.invalid("This offer can't be revised again. Withdraw it, and make a new one.")
  }

  proposal = change.over(proposal_in(opened.offer))
  deal = posted_deal(db, tx.now, opened.offer.deal.first_date(), proposal)
  shown.check_unchanged(deal, message: deal_has_changed)
  opened.offer = Offer { ..opened.offer, group: proposal.group, purpose: proposal.purpose, deal }
  opened.save(edit db, edit tx, :revised)
  db.revision_requests.remove(id)
  proposal_in(opened.offer)
}

export mutation withdraw(edit db: State, edit tx: Tx, id: Text) {
  claim if succeeds { db.saved_offer(id)?.status == :withdrawn }
  claim db.offers.differs_only_at(old db.offers, id)

  var opened = access.open_in(db, tx, id, :withdraw)
  summary.check_waiting(opened.offer)
  if opened.offer.deal.last_date() < db.today(tx.now) {
    fail calls.invalid("That evening has already passed.")
  }

  opened.offer.status = :withdrawn
  opened.save(edit db, edit tx, :withdrawn)
}

const deal_has_changed = "The committee has just changed this evening or one of these chores. Look it over, and send it again."

fn proposal_in(offer: Offer) -> Proposal {
  chore_ids = offer.deal.pledges.map(pledge => pledge.chore_id)
  extra: Extra? = if offer.deal.extra > 0 { offer.deal.extra } else { none }
  Proposal { group: offer.group, purpose: offer.purpose, chore_ids, extra }
}

// What a proposal comes to, at the price and the credits that are posted now.
fn posted_deal(db: State, now: Moment, date: Date, proposal: Proposal) -> Deal {
  claim if succeeds { may_be_offered(db, db.today(now), result) }

  terms = open_terms(db, now, date)
  if Set.of(proposal.chore_ids).size < proposal.chore_ids.size {
    fail calls.invalid("A chore can only be in an offer once.")
  }

  pledges = proposal.chore_ids.map(id => open_pledge(db, id))
  prove booking_spec.are_different_chores(pledges)
  Deal { evenings: [Slot { date, terms }], pledges, extra: proposal.extra else 0 }
}

// What the proof of `State.rules` needs to know of a deal that's being offered.
spec fn may_be_offered(db: State, today: Date, deal: Deal) -> Bool {
  are_open = every slot in deal.evenings {
    slot.date >= today and every id: Text {
      not booking_spec.is_on(db.saved_offer(id), slot.date, :accepted)
    }
  }

  are_as_listed = every pledge in deal.pledges {
    pledge.outcome is :to_do
      and db.chores.row(pledge.chore_id)?.job == pledge.job
      and booking_spec.is_free(db, pledge.chore_id)
  }

  are_open
    and are_as_listed
    and booking_spec.is_as_posted(db, deal)
    and booking_spec.are_different_chores(deal.pledges)
}

// Fails unless the evening is taking offers.
fn open_terms(db: State, now: Moment, date: Date) -> Terms {
  evening = db.evenings.get(date) else fail calls.invalid("That evening isn't for hire.")
  if date < db.today(now) { fail calls.invalid("That evening has already passed.") }
  if db.is_booked(date) { fail calls.invalid("That evening has been booked.") }
  evening.terms
}

// Fails unless the chore is listed, and free.
fn open_pledge(db: State, chore_id: Str) -> Pledge {
  chore = db.chores.get(chore_id)
    else fail calls.invalid("One of those chores has been taken off the list. Leave it out.")
  if db.is_held(chore_id) {
    fail calls.invalid("“{chore.job.title}” has gone to another offer. Leave it out.")
  }

  Pledge { chore_id, job: chore.job }
}
