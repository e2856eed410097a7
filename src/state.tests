// These tests break each rule in `State.rules` on purpose. The mutations never do, so nothing else
// would notice if a rule were weakened or removed.
import ../share/deal { terms }
import ../share/money { Amount }
import ./main { day }

fn chore(title: Str, credit: Amount) -> Chore {
  Chore { job: Job { title, credit }, due: day("2026-10-01") }
}

// Returns whether the rules let `user_id` make this edit, starting from a State with one chore.
fn is_allowed(user_id: Str, role: Int = 0, make_edit: fn(edit State)) -> Bool {
  var before = State {}
  before.chores.insert("porch", chore("Porch", 150))
  var after = copy before, tx = saved_state.fake_tx(user_id, Moment.epoch(), role)
  make_edit(edit after)
  saved_state.run_rules(before, after, edit tx)
  tx.broken_rule is none  // It's an Error, whose text() is the rule's message, or else its name.
}

test "only the committee can set someone else's name" {
  expect is_allowed("ann", current => current.names.put("ann", "Ann"))
  expect not is_allowed("bo", current => current.names.put("ann", "Ann"))
  expect is_allowed("bo", Role.committee.rank(), current => current.names.put("ann", "Ann"))
}

test "only the committee changes what's posted" {
  (role, is_committee) = each((0, false), (Role.committee.rank(), true))
  expect is_allowed("bo", role, db => db.chores.put("ramp", chore("Ramp", 60))) == is_committee
  expect is_allowed("bo", role, db => db.chores.remove("porch")) == is_committee
  expect is_allowed("bo", role, db => { db.hall.details.name = "Bo's" }) == is_committee

  cheap = Evening { terms: terms(1) }
  expect is_allowed("bo", role, db => db.evenings.put(day("2027-05-01"), cheap)) == is_committee
}
