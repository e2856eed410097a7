// What accepting one of an evening's offers would do to the others that are waiting. They're read
// once for the whole comparison.
import time { Date }
import server/backend { User }
import ../share/deal { Deal }
import ./access
import ./state { State }

// The offers that include the same chore, and would still have an open evening if this one were
// accepted. The soonest is named, and the rest are counted.
pub data Clash { chore: Text, group: Text, date: Date, offer_count: Int }

// An offer that has some evening besides the one that's being compared.
data Other { group: Text, dates: List<Date>, open_dates: List<Date>, is_rival: Bool }

pub type OtherOffers {
  pub readonly date: Date,
  rival_count: Int,
  others: List<Other> = [],  // in the order that they were made
  positions_by_chore: Map<Text, List<Size>> = Map(),
}

pub fn OtherOffers.new(db: State, user: User, today: Date, date: Date) -> OtherOffers {
  var found = OtherOffers { date, rival_count: db.offers.count_by(it => it.waiting_date, date) }
  open_dates = Set.of(db.evenings.all().from(today).keys().filter(it => db.is_open(today, it)))
  for id in db.live_offers(today).sorted() {
    offer = access.open(db, user, id, :read).offer
    dates = offer.deal.dates()
    if dates == [date] { continue }
    for pledge in offer.deal.pledges {
      found.positions_by_chore.get_or_insert(pledge.chore_id, []).push(found.others.size)
    }

    found.others.push(Other {
      group: offer.group,
      dates,
      open_dates: dates.filter(it => open_dates.has(it)),
      is_rival: dates.has(date),
    })
  }

  found
}

// How many other offers want any of the evenings of this one, which is among the rivals.
pub fn OtherOffers.overlap_count(self, deal: Deal) -> Int {
  wanted = Set.of(deal.dates())
  elsewhere = @others.count(other => not other.is_rival and other.dates.any(it => wanted.has(it)))
  @rival_count - 1 + elsewhere
}

// Who would have to revise their offer, if this one's chores went to it.
pub fn OtherOffers.clashes(self, db: State, deal: Deal) -> List<Clash> {
  claim result.size <= deal.pledges.size

  // The offer itself has no date left, and nor has any that would be declined.
  taken = Set.of(deal.dates())
  dates_left = @others.map(other => copy other.open_dates.first_where(it => not taken.has(it)))
  deal.pledges.filter_map(pledge => {
    // The offer may have an earlier wording, or a chore that has been removed.
    listed = try db.chores.get(pledge.chore_id)
    positions = try @positions_by_chore.get(pledge.chore_id)
    var soonest: (Date, Size)? = none, offer_count = 0
    for position in positions {
      date = dates_left[position] else continue
      offer_count += 1
      if soonest is not some((earliest, _)) or date < earliest { soonest = (date, position) }
    }

    (date, position) = try soonest
    some(Clash { chore: listed.job.title, group: @others[position].group, date, offer_count })
  })
}
