// The offers that are competing for one evening, for the committee to choose from.
import time { Date }
import server/backend { Now, Staff, User }
import ./access
import ./account
import ./state { State }
import ./summary { Summary }

// An offer for another evening that includes the same chore.
pub data Clash { chore: Text, group: Text, date: Date }

// How the chores in a renter's bookings have gone.
pub data Record { done: Int, missed: Int }

// `refusal` says why this person may not decide on it.
pub data Rival {
  summary: Summary,
  renter: Text,
  record: Record,
  urgent_count: Int,
  clashes: List<Clash>,
  refusal: Text?,
}

// The rivals are in the order that they were made.
pub data Comparison { rivals: List<Rival>, booking: Summary? }

export query for_evening(staff: Staff, db: State, now: Now, date: Date) -> Comparison {
  // A card's length depends on its own offer, however many others there are.
  claim if succeeds {
    every shown in result.rivals { shown.clashes.size <= shown.summary.deal.pledges.size }
  }

  user = User.of_staff(staff)
  waiting = db.offers.all_with_key(it => it.waiting_date, date).keys()
  booked = db.offers.all_with_key(it => it.booked_date, date).keys()
  Comparison {
    rivals: waiting.map(id => rival(db, user, now, id)),
    booking: summary.of_each(db, user, now, booked).first(),
  }
}

fn rival(db: State, user: User, now: Moment, id: Str) -> Rival {
  opened = access.open(db, user, id, :read)
  shown = summary.of(db, db.today(now), opened)
  Rival {
    summary: shown,
    renter: account.name_of(db, opened.renter_id),
    record: record_of(db, user, opened.renter_id),
    urgent_count: shown.deal.pledges.count(it => db.chores.get(it.chore_id)?.is_urgent == true),
    clashes: clashes_with(db, user, now, shown),
    refusal: opened.refusal(db, user, :decide),
  }
}

fn record_of(db: State, user: User, renter_id: Str) -> Record {
  ids = db.offers.all_with_key(it => it.renter, renter_id).keys()
  pledges = ids.flat_map(id => access.open(db, user, id, :read).offer.deal.pledges)
  Record {
    done: pledges.count(pledge => pledge.outcome is :done),
    missed: pledges.count(pledge => pledge.outcome is :missed),
  }
}

// Who would have to revise their offer if this one were accepted.
fn clashes_with(db: State, user: User, now: Moment, offer: Summary) -> List<Clash> {
  var clashes = List<Clash>()
  for pledge in offer.deal.pledges {
    ids = db.offers.all_with_key(it => it.waiting_chore, pledge.chore_id).keys()
    for other in summary.of_each(db, user, now, ids) {
      if other.date == offer.date or other.standing is :lapsed { continue }
      clashes.push(Clash { chore: pledge.job.title, group: other.group, date: other.date })
    }
  }

  clashes
}
