// The evenings that are for hire. Anyone may see them, and the committee posts them.
import calls { Edit, Seen }
import time { Date }
import server/backend { Now, Staff, Tx, User }
import ../share/deal { Note }
import ../share/evening_terms { Terms }
import ./access
import ./booking_spec
import ./lost_evenings
import ./revision_requests
import ./state { State }

// What the page reads and edits. It's kept apart from the saved row, as src/state.stet explains.
pub data Evening { terms: Terms, note: Note = "" }

pub type Availability = open | booked | passed

pub data ListedEvening {
  key date: Date,
  evening: Evening,
  availability: Availability,
  waiting_count: Int,
  own_offer_id: Text?,
}

pub type Weeks = Int where 1 <= it <= 26, "Choose from 1 to 26 weeks."

export query upcoming(user: User?, db: State, now: Now) -> List<ListedEvening> by anyone {
  today = db.today(now)
  db.evenings.all().from(today).keys().map(date => listed(db, user, today, date))
}

export query one(user: User?, db: State, now: Now, date: Date) -> ListedEvening by anyone {
  listed(db, user, db.today(now), date)
}

// Posts the same evening for several weeks in a row, leaving alone any that's already posted.
// Returns how many it added.
export mutation post(
  _staff: Staff,
  edit db: State,
  edit tx: Tx,
  date: Date,
  evening: Evening,
  weeks: Weeks = 1,
) -> Int {
  if date < db.today(tx.now) {
    fail calls.invalid("That day has already passed.", field: "date")
  }

  evening_terms.check_hours(evening.terms)
  var added = List<Date>()
  for week in 0..weeks {
    next = date.plus_days(7 * week) else fail calls.invalid("That's too far off.", field: "date")
    if db.evenings.has(next) { continue }
    db.evenings.insert(next, to_save(evening))
    added.push(next)
  }

  if added.is_empty() {
    fail calls.invalid("That evening is already posted.", field: "date")
  }

  // An offer may have kept one of these dates since it was taken down, at other terms.
  revision_requests.for_evenings(edit db, edit tx, added)
  added.size
}

export mutation update(
  _staff: Staff,
  edit db: State,
  edit tx: Tx,
  date: Date,
  change: Edit<Evening>,
) -> Evening {
  saved = evening_to_change(db, tx.now, date)
  evening = change.over(saved)
  evening_terms.check_hours(evening.terms, was: saved.terms)
  db.evenings.put(date, to_save(evening))
  revision_requests.for_evenings(edit db, edit tx, [date])
  evening
}

export mutation take_down(
  _staff: Staff,
  edit db: State,
  edit tx: Tx,
  date: Date,
  seen: Seen<Evening>,
) {
  claim if succeeds { not booking_spec.is_offering(old db, (old tx).user_id, date) }
  claim if succeeds {
    booking_spec.declines_just_the_stranded(old db, db, (old db).today((old tx).now), [date])
  }

  seen.check_unchanged(evening_to_change(db, tx.now, date))
  access.check_may_take_evening(db, tx, date)
  db.evenings.remove(date)
  lost_evenings.take_from_offers(edit db, edit tx, [date], "The evening was taken down.")
}

fn listed(db: State, user: User?, today: Date, date: Date) -> ListedEvening {
  is_booked = db.is_booked(date)
  ListedEvening {
    date,
    evening: posted(db, date),
    availability: if is_booked { :booked } else if date < today { :passed } else { :open },
    waiting_count: if is_booked { 0 } else { db.offers.count_by(it => it.waiting_date, date) },
    own_offer_id: access.own_offer_id(db, user, date),
  }
}

fn evening_to_change(db: State, now: Moment, date: Date) -> Evening {
  if date < db.today(now) { fail calls.invalid("That evening has already passed.") }
  if db.is_booked(date) {
    fail calls.invalid("That evening has been booked, so it can't be changed.")
  }

  posted(db, date)
}

fn posted(db: State, date: Date) -> Evening {
  saved = db.evenings.get(date) else fail calls.not_found("That evening isn't for hire.")
  Evening { terms: saved.terms, note: saved.note }
}

fn to_save(evening: Evening) -> state.Evening {
  state.Evening { terms: evening.terms, note: evening.note }
}
