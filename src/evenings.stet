// The evenings that are for hire. Anyone may see them, and the committee posts them.
import calls { Edit, Seen }
import time { Date }
import server/backend { Now, Staff, User }
import ../share/deal { Note, Terms }
import ./state { State }

pub data Evening { terms: Terms, note: Note = "" }
pub data ListedEvening { key date: Date, evening: Evening }

pub type Weeks = Int where 1 <= it <= 26, "Choose from 1 to 26 weeks."

export query upcoming(_user: User?, db: State, now: Now) -> List<ListedEvening> by anyone {
  db.evenings.all().from(db.today(now)).keys().map(date => listed(db, date))
}

export query one(_user: User?, db: State, date: Date) -> ListedEvening by anyone {
  listed(db, date)
}

// Posts the same evening for several weeks in a row, leaving alone any that's already posted.
// Returns how many it added.
export mutation post(
  _staff: Staff,
  edit db: State,
  now: Now,
  date: Date,
  evening: Evening,
  weeks: Weeks = 1,
) -> Int {
  if date < db.today(now) {
    fail calls.invalid("That day has already passed.", field: "date")
  }

  var count = 0
  for week in 0..weeks {
    next = date.plus_days(7 * week) else fail calls.invalid("That's too far off.", field: "date")
    if db.evenings.has(next) { continue }
    db.evenings.insert(next, to_save(evening))
    count += 1
  }

  if count == 0 {
    fail calls.invalid("That evening is already posted.", field: "date")
  }

  count
}

export mutation update(
  _staff: Staff,
  edit db: State,
  date: Date,
  change: Edit<Evening>,
) -> Evening {
  evening = change.over(posted(db, date))
  db.evenings.put(date, to_save(evening))
  evening
}

export mutation take_down(_staff: Staff, edit db: State, seen: Seen<ListedEvening>) {
  date = seen.value.date
  seen.check_unchanged(listed(db, date))
  db.evenings.remove(date)
}

fn listed(db: State, date: Date) -> ListedEvening {
  ListedEvening { date, evening: posted(db, date) }
}

fn posted(db: State, date: Date) -> Evening {
  saved = db.evenings.get(date) else fail calls.not_found("That evening isn't for hire.")
  Evening { terms: saved.terms, note: saved.note }
}

fn to_save(evening: Evening) -> state.Evening {
  state.Evening { terms: evening.terms, note: evening.note }
}
