// What the committee does with an offer once it's been accepted.
import calls { Seen }
import server/backend { Staff, Tx, User }
import ../share/deal { Outcome }
import ./access { Opened }
import ./state { State }
import ./summary { Summary }

// A mark can be corrected later, unless a missed chore has gone to another offer meanwhile.
export mutation mark(
  staff: Staff,
  edit db: State,
  edit tx: Tx,
  seen: Seen<Summary>,
  chore_id: Text,
  outcome: Outcome,
) {
  var opened = open_as_seen(db, staff, tx.now, seen)
  if opened.offer.status is not :accepted {
    fail calls.invalid("Chores can only be marked on a booking.")
  }

  position = opened.offer.deal.pledges.find_where(pledge => pledge.chore_id == chore_id)
    else fail calls.invalid("That chore isn't part of this booking.")
  pledge = copy opened.offer.deal.pledges[position]
  if pledge.outcome == outcome { return }
  if pledge.outcome is :missed and db.is_held(chore_id) {
    fail calls.invalid("“{pledge.job.title}” has since gone to another offer, so it stays missed.")
  }

  cash_before = opened.offer.deal.cash()
  opened.offer.deal.mark(position, outcome)
  cash_change = opened.offer.deal.cash() - cash_before
  opened.save(edit db, tx, :marked(pledge.job.title, outcome, cash_change))
}

fn open_as_seen(db: State, staff: Staff, now: Moment, seen: Seen<Summary>) -> Opened {
  opened = access.open(db, User.of_staff(staff), seen.value.id, :decide)
  seen.check_unchanged(summary.of(db, db.today(now), opened))
  opened
}
