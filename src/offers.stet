// What a renter does: making an offer, revising it and withdrawing it.
import calls { Edit, Seen }
import time { Date }
import server/backend { Now, Tx, User }
import server/private_rows { Private }
import ../share/dates { date_words }
import ../share/deal { Deal, Note, Pledge, Slot, max_evenings }
import ../share/money { Extra }
import ../share/naming { Title }
import ./access
import ./bill_spec
import ./booking_spec
import ./offer_changes
import ./offer_row { Entry, Offer }
import ./offer_rules { max_offers_per_evening, max_revisions }
import ./roles { Role }
import ./snag
import ./state { State }
import ./summary { Summary }

// This keeps anyone from filling the server with one offer.
pub type ChoreIds = List<Text> where it.size <= 50, "Pick up to 50 chores."

// What a renter chooses. The prices and the credits come from what's posted.
pub data Proposal {
  group: Title,
  purpose: Note = "",
  dates: List<Date> = [],
  chore_ids: ChoreIds = [],
  extra: Extra? = none,
}

// Gives the newest first.
export query mine(user: User, db: State, now: Now) -> List<Summary> {
  claim if succeeds {
    every shown in result {
      shown.has_right_bill(db) and access.may_see(db, user, shown.id)
    }
  }

  claim if succeeds {
    every id: Text {
      if db.offers.row(id)?.owner == user.id {
        any shown in result { shown.id == id }
      }
    }
  }

  ids = db.offers.all_with_key(it => it.renter, user.id).keys()
  summary.of_each(db, user, now, ids.reversed())
}

// What a revision starts from.
pub data Revisable { proposal: Proposal, snags: List<Text> }

export query to_revise(user: User, db: State, now: Now, id: Text) -> Revisable {
  offer = access.open(db, user, id, :revise).offer
  check_changeable(offer, db.today(now))
  Revisable {
    proposal: proposal_in(offer),
    snags: snag.reasons_to_revise(db, db.today(now), id, offer),
  }
}

// `shown` is the deal that was on their screen, so they're never held to one that they didn't see.
export mutation make(
  user: User,
  edit db: State,
  edit tx: Tx,
  shown: Seen<Deal>,
  proposal: Proposal,
) -> Text {
  claim if succeeds { db.saved_offer(result)?.deal == shown.value }

  // The proof of `State.rules` goes by these.
  claim offer_changes.changes_only_offers(old db, db, old tx, tx)
  claim if succeeds {
    db.offers.differs_only_at(old db.offers, result)
      and tx.role < Role.committee.rank()
      and (old db).offers.row(result) is none
      and db.offers.row(result)?.owner == user.id
      and db.saved_offer(result) is some(saved)
      and saved.status is :waiting
      and may_be_offered(old db, (old db).today(tx.now), saved.deal)
      and bill_spec.paid(saved) == 0
      and bill_spec.refunded(saved) == 0
  }

  access.check_may_offer(tx)
  naming.check_title(proposal.group, "group")
  deal = posted_deal(db, tx.now, proposal)
  check_room(db, user.id, proposal.dates, proposal.dates)
  shown.check_unchanged(deal, message: deal_has_changed)
  made = Entry { at: tx.now, user_id: user.id, event: :made }
  email = tx.members.get(user.id)?.name else panic("whoever is signed in has an account")
  offer = Offer { group: proposal.group, purpose: proposal.purpose, email, deal, history: [made] }

  id = tx.new_id()
  db.offers.insert(id, Private(user.id, offer))
  id
}

export mutation revise(
  edit db: State,
  edit tx: Tx,
  id: Text,
  shown: Seen<Deal>,
  change: Edit<Proposal>,
) -> Proposal {
  claim if succeeds { db.saved_offer(id)?.deal == shown.value }

  var opened = access.open_in(db, tx, id, :revise)
  check_changeable(opened.offer, db.today(tx.now))
  if opened.offer.history.count(entry => entry.event is :revised) >= max_revisions {
    fail calls.invalid("This offer can't be revised again. Withdraw it, and make a new one.")
  }

  proposal = change.over(proposal_in(opened.offer))
  naming.check_title(proposal.group, "group", was: opened.offer.group)
  deal = posted_deal(db, tx.now, proposal)
  added = proposal.dates.filter(date => not opened.offer.deal.has_evening(date))
  check_room(db, opened.renter_id, proposal.dates, added)
  shown.check_unchanged(deal, message: deal_has_changed)
  opened.offer = Offer { ..opened.offer, group: proposal.group, purpose: proposal.purpose, deal }
  offer_changes.save(edit db, edit tx, opened, :revised)
  db.revision_requests.remove(id)
  proposal_in(opened.offer)
}

export mutation withdraw(edit db: State, edit tx: Tx, id: Text) {
  claim if succeeds { db.saved_offer(id)?.status == :withdrawn }
  claim db.offers.differs_only_at(old db.offers, id)

  var opened = access.open_in(db, tx, id, :withdraw)
  check_changeable(opened.offer, db.today(tx.now))
  opened.offer.status = :withdrawn
  offer_changes.save(edit db, edit tx, opened, :withdrawn)
}

const deal_has_changed =
  "The committee has just changed one of these evenings or chores. Look it over, and send it again."

// Fails if the offer has ended or lapsed.
fn check_changeable(offer: Offer, today: Date) {
  offer.check_waiting()
  if offer.deal.last_date() < today { fail calls.invalid("That evening has already passed.") }
}

// Fails unless this account may have one more offer for each evening that's `added`.
fn check_room(db: State, renter_id: Str, dates: [Date], added: [Date]) {
  for date in added {
    if db.is_offering(renter_id, date) {
      fail refusal(
        dates,
        date,
        "You already have an offer in for that evening. Revise that one instead.",
      )
    }

    if db.offers.count_by(it => it.renter_date, (renter_id, date)) >= max_offers_per_evening {
      fail refusal(
        dates,
        date,
        "You've made {max_offers_per_evening} offers for that evening, and can't make another.",
      )
    }
  }
}

// If the request has several evenings, this says which one is at fault.
fn refusal(dates: [Date], date: Date, reason: Str) -> calls.CallError {
  calls.invalid(if dates.size > 1 { "{date_words(date)}: {reason}" } else { reason })
}

fn proposal_in(offer: Offer) -> Proposal {
  chore_ids = offer.deal.pledges.map(pledge => pledge.chore_id)
  extra: Extra? = if offer.deal.extra > 0 { offer.deal.extra } else { none }
  Proposal {
    group: offer.group,
    purpose: offer.purpose,
    dates: offer.deal.dates(),
    chore_ids,
    extra,
  }
}

// What a proposal comes to, at the prices and the credits that are posted now.
fn posted_deal(db: State, now: Moment, proposal: Proposal) -> Deal {
  claim if succeeds { may_be_offered(db, db.today(now), result) }

  evenings = open_slots(db, db.today(now), proposal.dates)
  Deal { evenings, pledges: open_pledges(db, proposal.chore_ids), extra: proposal.extra else 0 }
}

fn open_pledges(db: State, chore_ids: [Text]) -> List<Pledge> {
  claim if succeeds { may_be_pledged(db, result) }

  if Set.of(chore_ids).size < chore_ids.size {
    fail calls.invalid("A chore can only be in an offer once.")
  }

  chore_ids.map(id => open_pledge(db, id))
}

// What the proof of `State.rules` needs to know of a deal that's being offered.
spec fn may_be_offered(db: State, today: Date, deal: Deal) -> Bool {
  may_be_hired(db, today, deal.evenings) and may_be_pledged(db, deal.pledges)
}

spec fn may_be_hired(db: State, today: Date, evenings: [Slot]) -> Bool {
  every slot in evenings {
    booking_spec.is_open(db, today, slot.date) and db.evenings.row(slot.date)?.terms == slot.terms
  }
}

spec fn may_be_pledged(db: State, pledges: [Pledge]) -> Bool {
  booking_spec.are_different_chores(pledges) and every pledge in pledges {
    pledge.outcome is :to_do
      and db.chores.row(pledge.chore_id)?.job == pledge.job
      and booking_spec.is_free(db, pledge.chore_id)
  }
}

// Gives the soonest first.
fn open_slots(db: State, today: Date, dates: [Date]) -> List<Slot> {
  claim if succeeds { may_be_hired(db, today, result) }

  if dates.is_empty() or dates.size > max_evenings {
    fail calls.invalid("Pick from 1 to {max_evenings} evenings.")
  }

  in_order = dates.sorted()
  for i in 1..in_order.size {
    if in_order[i - 1] == in_order[i] {
      fail calls.invalid("An evening can only be in an offer once.")
    }
  }

  in_order.map(date => open_slot(db, today, dates, date))
}

// Fails unless the evening is taking offers. `dates` are all those in the request.
pub fn open_slot(db: State, today: Date, dates: [Date], date: Date) -> Slot {
  claim if succeeds { result.date == date and may_be_hired(db, today, [result]) }

  evening = db.evenings.get(date) else fail refusal(dates, date, "That evening isn't for hire.")
  if date < today {
    fail refusal(dates, date, "That evening has already passed.")
  }

  if db.is_booked(date) { fail refusal(dates, date, "That evening has been booked.") }
  Slot { date, terms: evening.terms }
}

// Fails unless the chore is listed, and free.
fn open_pledge(db: State, chore_id: Str) -> Pledge {
  claim if succeeds { result.chore_id == chore_id }

  chore = db.chores.get(chore_id)
    else fail calls.invalid("One of those chores has been taken off the list. Leave it out.")
  if db.is_held(chore_id) {
    fail calls.invalid("“{chore.job.title}” has gone to another offer. Leave it out.")
  }

  Pledge { chore_id, job: chore.job }
}
