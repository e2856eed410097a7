// How an offer stands. That's worked out each time, from what's posted and any request to revise
// it.
import time { Date }
import server/backend { User }
import ../share/deal { Deal, Note }
import ../share/money { Usd }
import ../share/naming { Title }
import ./access { Opened }
import ./bill_spec
import ./booking_spec
import ./offer_row { Offer }
import ./snag
import ./state { State }

// An offer has `lapsed` if its last evening went by with no decision.
pub type Standing = waiting | needs_revising | lapsed | withdrawn | accepted | declined | canceled

// An offer as the page gets it. `snags` are the reasons that it needs revising. `version` goes
// up with each change, so a late click can't undo one that was made and then reversed.
pub data Summary {
  key id: Text,
  version: Int,
  group: Title,
  purpose: Note,
  deal: Deal,
  standing: Standing,
  snags: List<Text>,
  compared_on: List<Date>,  // The evenings where the committee can decide on it.
  paid: Usd,
  refunded: Usd,
  balance: Usd,
}

// Whether this shows the saved offer's own deal, with the right figures for it.
pub spec fn Summary.has_right_bill(self, db: State) -> Bool {
  db.saved_offer(@id) is some(offer)
    and @deal == offer.deal
    and @paid.units == bill_spec.paid(offer)
    and @refunded.units == bill_spec.refunded(offer)
    and @balance.units == bill_spec.due(offer)
}

pub fn of_each(db: State, user: User, now: Moment, ids: [Text]) -> List<Summary> {
  claim if succeeds {
    every shown in result {
      shown.has_right_bill(db) and access.may_see(db, user, shown.id)
    }
  }

  claim if succeeds {
    result.size == ids.size and every i in 0..ids.size { result[i].id == ids[i] }
  }

  today = db.today(now)
  ids.map(id => of(db, today, access.open(db, user, id, :read)))
}

pub fn of(db: State, today: Date, opened: Opened) -> Summary {
  Offer { group, purpose, deal, history, .. } = opened.offer
  standing = standing_of(db, today, opened)
  snags: List<Text> = if standing is :needs_revising {
    snag.reasons_to_revise(db, today, opened.id, opened.offer)
  } else {
    []
  }

  Summary {
    id: opened.id,
    version: history.size,
    group,
    purpose,
    deal,
    standing,
    snags,
    compared_on: if standing is :waiting | :needs_revising {
      compared_on(db, today, deal)
    } else {
      []
    },
    paid: opened.offer.paid(),
    refunded: opened.offer.refunded(),
    balance: opened.offer.balance(),
  }
}

// Those that are open. An offer with none is still in the comparison of one that passed unbooked.
fn compared_on(db: State, today: Date, deal: Deal) -> List<Date> {
  unbooked = deal.dates().filter(date => db.evenings.has(date) and not db.is_booked(date))
  if unbooked.all(date => date < today) { unbooked } else { unbooked.filter(date => date >= today) }
}

fn standing_of(db: State, today: Date, opened: Opened) -> Standing {
  match opened.offer.status {
    :waiting if opened.offer.deal.last_date() < today => :lapsed
    :waiting => if snag.reasons_to_revise(db, today, opened.id, opened.offer).is_empty() {
      :waiting
    } else {
      :needs_revising
    }
    :withdrawn => :withdrawn
    :accepted => :accepted
    :declined => :declined
    :canceled => :canceled
  }
}
