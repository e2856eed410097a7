// The committee's overview of what the hall has gained, and what needs attention.
import time { Date }
import server/backend { Now, Staff, User }
import ../share/deal { Outcome }
import ../share/money { Usd }
import ./access
import ./state { State }
import ./summary { Summary }

pub data Totals { received: Usd, still_due: Usd, due_back: Usd, work_done: Usd, work_promised: Usd }

// Anyone can add to the waiting offers, so the desk reads no more of them than this.
const max_listed = 200

// Both lists are in order of date. `bookings` has the canceled ones too.
pub data Overview { totals: Totals, waiting: List<Summary>, bookings: List<Summary>, today: Date }

export query overview(staff: Staff, db: State, now: Now) -> Overview {
  claim if succeeds {
    every shown in result.bookings { shown.has_right_bill(db) }
  }

  // What it reads and sends doesn't grow with the offers that are waiting.
  claim if succeeds { result.waiting.size <= max_listed }
  claim if succeeds { access.open.calls.size <= result.bookings.size + max_listed }

  (user, today) = (User.of_staff(staff), db.today(now))
  bookings = summary.of_each(db, user, now, db.offers.all_by(it => it.ever_booked_date).keys())
  Overview {
    totals: totals_of(bookings),
    waiting: summary.of_each(db, user, now, db.live_offers(today)),
    bookings,
    today,
  }
}

// One group's refund doesn't pay another's rent, so the two are added up apart.
fn totals_of(bookings: [Summary]) -> Totals {
  Totals {
    received: bookings.sum(it => it.paid),
    still_due: bookings.sum(it => max(0, it.balance)),
    due_back: bookings.sum(it => max(0, -it.balance)),
    work_done: bookings.sum(it => credit_for(it, :done)),
    work_promised: bookings
      .filter(it => it.standing is :accepted)
      .sum(it => credit_for(it, :to_do)),
  }
}

fn credit_for(booking: Summary, outcome: Outcome) -> Usd {
  booking.deal.pledges.filter(it => it.outcome == outcome).sum(it => it.job.credit)
}
