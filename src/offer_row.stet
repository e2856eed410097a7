// An offer as it's saved.
import calls
import time { Date }
import server/private_rows { Private }
import server/store
import ../share/deal { Deal, Note, Pledge, Slot }
import ../share/evening_terms { Terms }
import ../share/history { Event }
import ../share/money { Extra, Usd }
import ../share/naming { Title }
import ./bill_spec
import ./booking_spec { is_on }

pub type Status = waiting | withdrawn | accepted | declined | canceled

pub data Entry { at: Moment, user_id: Text, event: Event }

pub data Offer {
  group: Title,
  purpose: Note,
  email: Text,
  deal: Deal,
  status: Status = :waiting,
  history: List<Entry> = [],
} where deal.has_evenings_in_order()

pub Offer is store.Row {
  version = 2

  fn upgrade(take old: OfferV1) -> Offer {
    evenings: List<Slot> = [Slot { date: old.date, terms: old.deal.terms }]
    Offer {
      group: old.group,
      purpose: old.purpose,
      email: old.email,
      deal: Deal { evenings, pledges: old.deal.pledges, extra: old.deal.extra },
      status: old.status,
      history: old.history,
    }
  }
}

// An offer as it was saved when each was for one evening.
data OfferV1 {
  date: Date,
  group: Title,
  purpose: Note,
  email: Text,
  deal: DealV1,
  status: Status = :waiting,
  history: List<Entry> = [],
}

pub OfferV1 is store.Row

data DealV1 { terms: Terms, pledges: List<Pledge>, extra: Extra = 0 }

pub fn Offer.check_waiting(self) {
  if @status is not :waiting {
    fail calls.invalid("That offer has already been {@status.name}.")
  }
}

pub fn Offer.paid(self) -> Usd {
  claim result.units == bill_spec.paid(self)

  @history.sum(entry => entry.event.received())
}

// What has been refunded, and not taken back.
pub fn Offer.refunded(self) -> Usd {
  claim result.units == bill_spec.refunded(self)

  @history.sum(entry => entry.event.given_back())
}

pub fn Offer.record(edit self, entry: Entry) {
  claim @follows(old self, entry.event.received().units, entry.event.given_back().units)
  claim @history[old @history.size] == entry

  @history.push(entry)
}

// Whether this is `was`, with one more event in its history, which added these cents to what's paid
// and to what's refunded.
pub spec fn Offer.follows(self, was: Offer, paid: Int, refunded: Int) -> Bool {
  identical(self, Offer { ..was, history: @history })
    and @history.size == was.history.size + 1
    and @history[..was.history.size] == was.history
    and bill_spec.paid(self) == bill_spec.paid(was) + paid
    and bill_spec.refunded(self) == bill_spec.refunded(was) + refunded
}

// The cash that's still due. It's below zero if the hall has to give some back.
pub fn Offer.balance(self) -> Usd {
  claim result.units == bill_spec.due(self)

  // A group that misses nothing is never asked for more cash than it offered.
  claim if every pledge in @deal.pledges { pledge.outcome is not :missed } {
    result + @paid() <= max(0, @deal.rent() - @deal.pledges.sum(it => it.job.credit)) + @deal.extra
  }

  // The hall never owes a group more than the group has paid.
  claim -result <= @paid()

  owed: Usd = if @status is :accepted { @deal.cash() } else { 0 }
  owed - @paid()
}

// Whether this chore of the offer's belongs to it, so that no other can have it.
pub fn Offer.holds(self, pledge: Pledge) -> Bool {
  match pledge.outcome {
    :to_do => @status is :accepted
    :done => true
    :missed => false
  }
}

pub fn Offer.has_chore(self, chore_id: Str) -> Bool {
  @deal.pledges.any(pledge => pledge.chore_id == chore_id and @holds(pledge))
}

// Any code can search an index, so these have no amounts or names in them.
pub data OfferIndexes {
  renter: store.Index<Text>,
  renter_date: store.Index<(Text, Date)>,
  waiting_date: store.Index<Date>,
  waiting_renter: store.Index<(Text, Date)>,
  waiting_chore: store.Index<Text>,
  ended_date: store.Index<Date>,  // of one that was withdrawn or declined
  booked_date: store.Index<Date>,
  ever_booked_date: store.Index<Date>,  // Only its first, so that a walk has each booking once.
  held_chore: store.Index<Text>,
  done_chore: store.Index<Text>,
}

pub OfferIndexes is store.Indexes<Text, Private<Offer>> {
  fn add_keys(edit self, _id: Text, stored: Private<Offer>) {
    spec saved = stored.read(private_rows.read_as(stored.owner))
    claim every id: Text {
      @held_chore.has(id) == ((old @held_chore).has(id) or booking_spec.has_chore(saved, id))
    }

    claim every id: Text {
      @waiting_chore.has(id)
        == ((old @waiting_chore).has(id) or booking_spec.is_waiting_with(saved, id))
    }

    claim every date: Date {
      @booked_date.has(date) == ((old @booked_date).has(date) or is_on(saved, date, :accepted))
        and @waiting_date.has(date)
          == ((old @waiting_date).has(date) or is_on(saved, date, :waiting))
    }

    claim every id: Text {
      @renter.has(id) == ((old @renter).has(id) or id == stored.owner)
    }

    claim every date: Date {
      if is_on(saved, date, :waiting) { @waiting_renter.has((stored.owner, date)) }
    }

    offer = stored.read_for_index(@renter)
    @renter.add(stored.owner)
    if offer.status is :accepted | :canceled { @ever_booked_date.add(offer.deal.first_date()) }
    if offer.status is :waiting {
      for pledge in offer.deal.pledges { @waiting_chore.add(pledge.chore_id) }
    }

    // The store won't give a unique key, and so an evening or a chore, to a second offer.
    for slot in offer.deal.evenings {
      @renter_date.add((stored.owner, slot.date))
      if offer.status is :accepted { @booked_date.add_unique(slot.date) }
      if offer.status is :withdrawn | :declined { @ended_date.add(slot.date) }
      if offer.status is :waiting {
        @waiting_date.add(slot.date)
        @waiting_renter.add_unique((stored.owner, slot.date))
      }
    }

    for pledge in offer.deal.pledges {
      if offer.holds(pledge) { @held_chore.add_unique(pledge.chore_id) }
      if pledge.outcome is :done { @done_chore.add(pledge.chore_id) }
    }
  }
}
