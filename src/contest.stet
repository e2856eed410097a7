// Reads the offers that are waiting on some evenings, for the committee's question, and checks at
// the answer that they still stand as they were read.
import calls { Seen }
import time { Date }
import server/backend { Tx, User }
import ../share/contenders { Contender, Contest, Reading }
import ./access
import ./booking_spec { is_on }
import ./offer_row { Offer }
import ./state { State }

pub fn for_evenings(db: State, user: User, dates: [Date]) -> Contest {
  claim if succeeds {
    every shown in result.contenders { db.saved_offer(shown.id)?.history.size == shown.version }
  }

  ids = db.offers_wanting(dates)
  Contest {
    contenders: ids.map(id => in_brief(id, access.open(db, user, id, :read).offer)),
    ended_counts: dates.map(date => (date, ended_count(db, date))),
  }
}

pub fn in_brief(id: Str, offer: Offer) -> Contender {
  claim result.id == id and result.version == offer.history.size

  Offer { group, deal, history, .. } = offer
  Contender {
    id,
    version: history.size,
    group,
    dates: deal.dates(),
    cash: deal.cash(),
    work: deal.work(),
  }
}

// Fails if an offer for any of these evenings has been made, revised or ended since it was read.
pub fn check_as_read(db: State, tx: Tx, dates: [Date], reading: Seen<Reading>) {
  claim if succeeds { is_as_read(db, dates, reading.value) }

  ids = db.offers_wanting(dates)
  var versions = Map<Text, Int>()
  for done, id in ids {
    invariant every key: Text {
      if ids[..done].has(key) {
        db.saved_offer(key) is some(offer) and versions.get(key) == offer.history.size
      } else {
        not versions.has(key)
      }
    }

    versions[id] = access.open_in(db, tx, id, :read).offer.history.size
  }

  reading.check_unchanged(
    Reading { versions, ended_count: dates.sum(date => ended_count(db, date)) },
    message: "The offers have changed since you read them. Nothing was booked, so look them over, and accept again.",
  )
}

// How many offers for this evening have been withdrawn or declined.
fn ended_count(db: State, date: Date) -> Int { db.offers.count_by(it => it.ended_date, date) }

// Each change to an offer adds to its history, so one that's as long as it was hasn't changed.
pub spec fn is_as_read(db: State, dates: [Date], reading: Reading) -> Bool {
  every id: Text {
    if any date in dates { is_on(db.saved_offer(id), date, :waiting) } {
      db.saved_offer(id) is some(offer) and reading.versions.get(id) == offer.history.size
    } else {
      not reading.versions.has(id)
    }
  }
}
