// The offers that are competing for one evening, for the committee to choose from.
import time { Date }
import server/backend { Now, Staff, User }
import server/http
import server/members { Members }
import ../share/contenders { Contest }
import ../share/evening_share { Share }
import ./access
import ./account
import ./booking_spec { is_on, is_unbooked }
import ./clashes { Clash, ClashFinder }
import ./contest
import ./state { State, database }
import ./summary { Summary }

// How the chores in a renter's bookings have gone.
pub data Record { done: Int, missed: Int }

// The card for one of this evening's offers. `bar` says why its renter can't be booked, and
// `refusal` why this person may not decide on it.
pub data Rival {
  summary: Summary,
  share: Share,
  renter: Text,
  record: Record,
  urgent_count: Int,
  clashes: List<Clash>,
  bar: Text?,
  refusal: Text?,
}

// The rivals are in the order that they were made. `contest` is for all of their evenings, so it
// has every offer that accepting one of them would take an evening from.
pub data Comparison { rivals: List<Rival>, contest: Contest, booking: Summary? }

// A query that takes `db` can't look at the accounts.
export query for_evening(request: http.Request, staff: Staff, now: Now, date: Date) -> Comparison {
  members = database.members()
  database.read(request, db => compare(db, members, User.of_staff(staff), now, date))
}

fn compare(db: State, members: Members, user: User, now: Moment, date: Date) -> Comparison {
  // The committee chooses from just the offers that are waiting on this evening, as they're saved.
  // A booked evening has none.
  claim if succeeds {
    every id: Text {
      (is_on(db.saved_offer(id), date, :waiting) and is_unbooked(db, date))
        == any shown in result.rivals { shown.summary.id == id }
    }
  }

  claim if succeeds {
    every shown in result.rivals { shown.summary.has_right_bill(db) }
  }

  // A card's length depends on its own offer, however many others there are.
  claim if succeeds {
    every shown in result.rivals { shown.clashes.size <= shown.summary.deal.pledges.size }
  }

  // Each version is the one that was saved when the rivals were read.
  claim if succeeds {
    every shown in result.contest.contenders {
      db.saved_offer(shown.id)?.history.size == shown.version
    }
  }

  // An offer keeps a date that it has lost until it's revised, but isn't a rival there.
  waiting: List<Text> = if db.is_booked(date) { [] } else { db.offers_wanting([date]) }
  booked = db.offers.all_with_key(it => it.booked_date, date).keys()
  finder = ClashFinder(db, user, db.today(now), date)
  rivals = waiting.map(id => rival(db, members, user, now, date, id, finder))
  dates = Set.of(rivals.flat_map(it => it.summary.compared_on)).keys().sorted()
  Comparison {
    rivals,
    contest: contest.for_evenings(db, user, dates),
    booking: summary.of_each(db, user, now, booked).first(),
  }
}

fn rival(
  db: State,
  members: Members,
  user: User,
  now: Moment,
  date: Date,
  id: Str,
  finder: ClashFinder,
) -> Rival {
  claim if succeeds {
    result.summary.id == id and result.summary.has_right_bill(db)
  }

  claim if succeeds { result.clashes.size <= result.summary.deal.pledges.size }

  opened = access.open(db, user, id, :read)
  shown = summary.of(db, db.today(now), opened)
  Rival {
    summary: shown,
    share: evening_share.of(shown.deal, date),
    renter: account.name_of(db, opened.renter_id),
    record: record_of(db, user, opened.renter_id),
    urgent_count: shown.deal.pledges.count(it => db.chores.get(it.chore_id)?.is_urgent == true),
    clashes: finder.clashes_with(db, shown.deal),
    bar: access.bar_on(members, opened.renter_id),
    refusal: opened.refusal(db, user, :decide),
  }
}

fn record_of(db: State, user: User, renter_id: Str) -> Record {
  ids = db.offers.all_with_key(it => it.renter, renter_id).keys()
  pledges = ids.flat_map(id => access.open(db, user, id, :read).offer.deal.pledges)
  Record {
    done: pledges.count(pledge => pledge.outcome is :done),
    missed: pledges.count(pledge => pledge.outcome is :missed),
  }
}
