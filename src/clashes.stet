// Who would have to revise their offer, if its chores went to one that's being compared.
import time { Date }
import server/backend { User }
import ../share/contenders { Contender }
import ../share/deal { Deal }
import ./access
import ./contest
import ./state { State }

// The offers that include the same chore, and would still have an open evening if this one were
// accepted. The soonest is named, and the rest are counted.
pub data Clash { chore: Text, group: Text, date: Date, offer_count: Int }

// The waiting offers by chore. They're read once for the whole of an evening's comparison.
pub type ClashFinder {
  open_dates: Set<Date>,
  contenders: List<Contender> = [],  // in the order that they were made
  positions_by_chore: Map<Text, List<Size>> = Map(),
}

pub fn ClashFinder.new(db: State, user: User, today: Date, date: Date) -> ClashFinder {
  open_dates = Set.of(db.evenings.all().from(today).keys().filter(it => db.is_open(today, it)))
  var finder = ClashFinder { open_dates }
  for id in db.live_offers(today).sorted() {
    offer = access.open(db, user, id, :read).offer

    // An offer for just this evening would be declined, so it never clashes.
    if offer.deal.dates() == [date] { continue }
    for pledge in offer.deal.pledges {
      finder.positions_by_chore.get_or_insert(pledge.chore_id, []).push(finder.contenders.size)
    }

    finder.contenders.push(contest.in_brief(id, offer))
  }

  finder
}

pub fn ClashFinder.clashes_with(self, db: State, deal: Deal) -> List<Clash> {
  claim result.size <= deal.pledges.size

  // The offer itself has no date left, and nor has any that would be declined.
  taken = Set.of(deal.dates())
  dates_left = @contenders.map(other => {
    copy other.dates.first_where(it => not taken.has(it) and @open_dates.has(it))
  })

  deal.pledges.filter_map(pledge => {
    // The offer may have an earlier wording, or a chore that has been removed.
    listed = try db.chores.get(pledge.chore_id)
    positions = try @positions_by_chore.get(pledge.chore_id)
    var soonest: (Date, Size)? = none, offer_count = 0
    for position in positions {
      date = dates_left[position] else continue
      offer_count += 1
      if soonest is not some((earliest, _)) or date < earliest { soonest = (date, position) }
    }

    (date, position) = try soonest
    some(Clash { chore: listed.job.title, group: @contenders[position].group, date, offer_count })
  })
}
