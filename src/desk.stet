// The committee's overview of what the hall has gained, and what needs attention.
import time { Date }
import server/backend { Now, Staff, User }
import ../share/deal { Outcome }
import ../share/money { Usd }
import ./access
import ./state { State }
import ./summary { Standing, Summary }

pub data Totals { received: Usd, still_due: Usd, due_back: Usd, work_done: Usd, work_promised: Usd }

// Anyone can add to the waiting offers, so the desk reads no more of them than this.
const max_listed = 200

// What the desk shows of a waiting offer.
pub data Pending { group: Text, standing: Standing, compared_on: List<Date> }

// `has_more` says that some waiting offers are left out. `bookings` are in order of date, and have
// the canceled ones too.
pub data Overview {
  totals: Totals,
  waiting: List<Pending>,
  has_more: Bool,
  bookings: List<Summary>,
  today: Date,
}

export query overview(staff: Staff, db: State, now: Now) -> Overview {
  claim if succeeds {
    every shown in result.bookings { shown.has_right_bill(db) }
  }

  // What it reads and sends doesn't grow with the offers that are waiting.
  claim if succeeds { result.waiting.size <= max_listed }
  claim if succeeds { access.open.calls.size <= result.bookings.size + max_listed }

  (user, today) = (User.of_staff(staff), db.today(now))
  bookings = summary.of_each(db, user, now, db.offers.all_by(it => it.ever_booked_date).keys())
  listed = shortlist(db, today, max_listed)
  waiting = listed.ids.keys().map(id => pending(db, user, today, id, listed.through))
  Overview { totals: totals_of(bookings), waiting, has_more: listed.has_more, bookings, today }
}

// `through` is the evening where the room ran out. Those before it have all of their offers.
data Shortlist { ids: Set<Text>, has_more: Bool = false, through: Date? = none }

// The waiting offers for the soonest open evenings. It reads none of them, and stops once it's
// full.
fn shortlist(db: State, today: Date, room: Size) -> Shortlist {
  claim result.ids.size <= room

  var ids = Set<Text>()
  for date in db.evenings.all().from(today).keys() {
    if db.is_booked(date) { continue }
    for row in db.offers.all_with_key(it => it.waiting_date, date) {
      if ids.has(row.key()) { continue }
      if ids.size == room { return Shortlist { ids, has_more: true, through: date } }
      ids.add(row.key())
    }
  }

  // Any that are left have no open evening, but haven't lapsed, and can still be declined.
  for row in db.offers.all_by(it => it.waiting_date).from(today) {
    if ids.has(row.key()) { continue }
    if ids.size == room { return Shortlist { ids, has_more: true } }
    ids.add(row.key())
  }

  Shortlist { ids }
}

fn pending(db: State, user: User, today: Date, id: Str, through: Date?) -> Pending {
  Summary { group, standing, compared_on, .. } =
    summary.of(db, today, access.open(db, user, id, :read))
  Pending { group, standing, compared_on: compared_on.filter(date => date <= (through else date)) }
}

// One group's refund doesn't pay another's rent, so the two are added up apart.
fn totals_of(bookings: [Summary]) -> Totals {
  Totals {
    received: bookings.sum(it => it.paid),
    still_due: bookings.sum(it => max(0, it.balance)),
    due_back: bookings.sum(it => max(0, -it.balance)),
    work_done: bookings.sum(it => credit_for(it, :done)),
    work_promised: bookings
      .filter(it => it.standing is :accepted)
      .sum(it => credit_for(it, :to_do)),
  }
}

fn credit_for(booking: Summary, outcome: Outcome) -> Usd {
  booking.deal.pledges.filter(it => it.outcome == outcome).sum(it => it.job.credit)
}
