// How the evenings, the chores and the hall's details may change. `State.rules` tests every change
// with these.
import server/saved_state { Tx }
import ../share/evening_terms { are_hours_allowed }
import ./booking_spec { bookings_are_as_posted }
import ./state { State, proved_rule }

pub fn enforce(before: State, after: State, edit tx: Tx, is_committee: Bool) {
  proved_rule(
    edit tx,
    "only the committee changes what's posted",
    is_committee or is_posted_as_before(before, after),
  )
  proved_rule(
    edit tx,
    "a chore in a booking keeps its wording and credit",
    keeps_held_chores(before, after),
  )
  proved_rule(edit tx, "an evening's new hours make sense", has_allowed_hours(before, after))

  // This rests on the earlier rows being right, so what's proved is that they stay right.
  tx.guard_rule("a booked evening keeps its price and hours", keeps_booked_evenings(before, after))
  if not tx.skips_proof {
    proved require if bookings_are_as_posted(before) { bookings_are_as_posted(after) }
  }
}

fn is_posted_as_before(before: State, after: State) -> Bool {
  after.hall == before.hall
    and after.evenings.all_changes(before.evenings, (_, _, _) => false)
    and after.chores.all_changes(before.chores, (_, _, _) => false)
}

fn keeps_held_chores(before: State, after: State) -> Bool {
  after.chores.all_changes(before.chores, (id, was, chore) => {
    was is none or was?.job == chore?.job or not after.is_held(id)
  })
}

fn keeps_booked_evenings(before: State, after: State) -> Bool {
  after.evenings.all_changes(before.evenings, (date, was, evening) => {
    was?.terms == evening?.terms or not after.is_booked(date)
  })
}

fn has_allowed_hours(before: State, after: State) -> Bool {
  after.evenings.all_changes(before.evenings, (_, was, evening) => {
    evening is not some(row) or are_hours_allowed(row.terms, was: was?.terms)
  })
}
