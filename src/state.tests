// These tests break each rule in `State.rules` on purpose. The mutations never do, so nothing else
// would notice if a rule were weakened or removed.
import ../share/deal { Outcome }
import ../share/history { Event }
import ../share/samples { oclock, slot, terms }
import ./helpers { day, friday, fridays, hall_with, porch, porch_offer, saturday, waiting }
import ./offer_row { Entry, Status }

// Takes an offer one step on, with a line in its history.
fn step(take offer: Offer, status: Status, event: Event = :revised) -> Offer {
  offer.history.push(Entry { at: Moment.epoch(), user_id: "", event })
  Offer { ..offer, status }
}

fn accepted() -> Offer { step(waiting(), :accepted, :accepted) }

fn marked(take offer: Offer, outcome: Outcome) -> Offer {
  offer.deal.pledges[0].outcome = outcome
  step(offer, :accepted, :marked("Porch", outcome, 0))
}

// Returns the rule that this edit breaks, or "" if there's none. Pat is on the committee.
fn broken_by(user_id: Str, before: State, make_edit: fn(edit State)) -> Text {
  role = if user_id == "pat" { Role.committee } else { Role.renter }
  var after = copy before
  var tx = saved_state.fake_tx(user_id, day("2027-03-01").start_of_day(), role.rank())
  make_edit(edit after)
  saved_state.run_rules(before, after, edit tx)
  if tx.broken_rule is some(rule) { "{rule.text()}" } else { "" }
}

fn broken_by_step(user_id: Str, was: Offer, offer: Offer) -> Text {
  broken_by(user_id, hall_with(was), db => db.offers.put("1", Private("ann", offer)))
}

test "only the committee can set someone else's name" {
  expect broken_by(each("ann", "pat"), State {}, db => db.names.put("ann", "Ann")) == ""
  expect broken_by("bo", State {}, db => db.names.put("ann", "Ann")).contains("name")
}

test "only the committee changes what's posted" {
  (user_id, rule) = each(("pat", ""), ("bo", "only the committee changes what's posted"))
  before = hall_with(waiting())
  expect broken_by(user_id, before, db => db.chores.put("porch", porch(900))) == rule
  expect broken_by(user_id, before, db => db.evenings.remove(saturday)) == rule
  expect broken_by(user_id, before, db => { db.hall.details.name = "Bo's" }) == rule
}

test "whichever change makes them, new hours make sense and new names can be seen" {
  before = hall_with(waiting())
  backwards = Evening { terms: Terms { starts: oclock(2), ends: oclock(1), price: 200 } }
  date = each(saturday, day("2027-03-07"))
  expect broken_by("pat", before, db => db.evenings.put(date, backwards)).contains("new hours")

  (blank, rule) = ("\u{3164}", "a new name or title can be seen")
  var untitled = porch(150)
  untitled.job.title = blank
  renamed = Offer { ..step(waiting(), :waiting), group: blank }
  expect broken_by("pat", before, db => { db.hall.details.name = blank }) == rule
  expect broken_by("ann", before, db => db.names.put("ann", blank)) == rule
  expect broken_by("pat", before, db => db.chores.put(each("porch", "new"), untitled)) == rule
  expect broken_by_step("ann", waiting(), renamed) == rule
  expect broken_by("bo", before, db => db.offers.put("2", Private("bo", renamed))) == rule
}

test "what's booked stays as it was posted" {
  before = hall_with(accepted())
  dearer = Evening { terms: terms(900) }
  expect broken_by("pat", before, db => db.evenings.put(friday, dearer)).contains("booked evening")
  expect broken_by("pat", before, db => db.evenings.remove(friday)).contains("booked evening")
  expect broken_by("pat", before, db => db.chores.put("porch", porch(1))).contains("in a booking")
  expect broken_by("pat", before, db => db.chores.remove("porch")).contains("in a booking")
}

test "an offer is never erased, or given to someone else" {
  before = hall_with(waiting())
  expect broken_by("ann", before, db => db.offers.remove("1")).contains("never erased")
  expect broken_by("bo", before, db => db.offers.put("1", Private("bo", waiting())))
    .contains("never erased")
}

test "each step of an offer is taken by the right person" {
  rule = "each step of an offer is taken by the right person"
  (status, right, wrong) = each(
    (Status.waiting, "ann", "pat"),
    (Status.withdrawn, "ann", "pat"),
    (Status.accepted, "pat", "ann"),
    (Status.declined, "pat", "bo"),
  )
  expect broken_by_step(right, waiting(), step(waiting(), status)) == ""
  expect broken_by_step(wrong, waiting(), step(waiting(), status)) == rule
  expect broken_by_step("ann", accepted(), step(accepted(), status)) == rule
}

test "nobody accepts their own offer, or makes one in another's name" {
  var before = hall_with(waiting())
  before.offers.put("1", Private("pat", waiting()))
  expect broken_by("pat", before, db => db.offers.put("1", Private("pat", accepted())))
    .contains("right person")
  expect broken_by("pat", before, db => db.offers.put("2", Private("bo", waiting())))
    .contains("right person")
}

test "nobody on the committee makes or revises an offer, but they may withdraw one" {
  rule = "nobody on the committee makes or revises an offer"
  var before = hall_with(waiting())
  pats = Private("pat", waiting())
  expect broken_by("pat", before, db => db.offers.put("2", pats)) == rule
  before.offers.put("2", pats)
  for (status, broken) in [(Status.waiting, rule), (:withdrawn, "")] {
    row = Private("pat", step(waiting(), status))
    expect broken_by("pat", before, db => db.offers.put("2", row)) == broken
  }
}

test "an offer may be declined while its renter is on the committee or disabled, but not accepted" {
  (role, is_disabled, status) =
    (each(Role.all), each(false, true), each(Status.accepted, :declined))
  var tx = saved_state.fake_tx("pat", day("2027-03-01").start_of_day(), Role.committee.rank())
  id = members.add_account(edit tx, "ann@example.com", members.no_password(), database).id
  members.set_role(edit tx, id, role.rank(), members.allowed_by_app(), database)
  if is_disabled {
    members.disable(edit tx, id, members.allowed_by_app(), database)
  }

  var before = hall_with(waiting())
  before.offers.put("1", Private(id, waiting()))
  var after = copy before
  after.offers.put("1", Private(id, step(waiting(), status)))
  saved_state.run_rules(before, after, edit tx)
  expect (tx.broken_rule is none) == (status is :declined or (role is :renter and not is_disabled))
}

test "a request to revise keeps an offer from being accepted, and only a revision ends it" {
  var before = hall_with(waiting())
  before.revision_requests.put("1", RevisionRequest { snags: [:terms] })
  expect broken_by("pat", before, db => db.offers.put("1", Private("ann", accepted())))
    == "no offer is accepted while a request to revise it stands"
  expect broken_by(each("ann", "pat"), before, db => db.revision_requests.remove("1"))
    == "a request to revise stands until the offer is sent again"
  expect broken_by("ann", before, db => {
    db.offers.put("1", Private("ann", step(waiting(), :waiting)))
    db.revision_requests.remove("1")
  }) == ""
}

test "an accepted offer's terms and history are fixed" {
  var dearer = step(accepted(), :accepted)
  dearer.deal.pledges[0].job.credit = 1
  expect broken_by_step("pat", accepted(), dearer).contains("only a revision")

  rewritten = step(step(waiting(), :accepted, :made), :accepted)
  expect broken_by_step("pat", accepted(), rewritten).contains("history")

  refunded = step(accepted(), :accepted, :refunded(1, ""))
  expect broken_by_step("pat", accepted(), refunded).contains("refunded")
}

test "no more is taken back than was refunded" {
  was = step(step(accepted(), :accepted, :paid(50, "")), :accepted, :refunded(20, ""))
  expect broken_by_step("pat", was, step(was, :accepted, :refund_taken_back(20, ""))) == ""
  expect broken_by_step("pat", was, step(was, :accepted, :refund_taken_back(20.01, "")))
    == "no more is taken back than was refunded"
}

test "no part of an offer changes as it's accepted, or afterward" {
  was = each(waiting(), accepted())
  var offer = step(was, :accepted)
  expect broken_by_step("pat", was, offer) == ""
  match each("date", "group", "purpose", "email", "price", "extra", "other chore", "no chore") {
    "date" => offer.deal.evenings[0].date = saturday
    "group" => offer.group = "Cubs"
    "purpose" => offer.purpose = "A dance"
    "email" => offer.email = "bo@example.com"
    "price" => offer.deal.evenings[0].terms = terms(1)
    "extra" => offer.deal.extra = 5
    "other chore" => offer.deal.pledges[0].chore_id = "ramp"
    else => offer.deal.pledges.clear()
  }

  expect broken_by_step("pat", was, offer).starts_with("only a revision changes what's offered")
}

test "an offer is accepted for all of its evenings, and a booking only loses one at a time" {
  var whole = waiting()
  whole.deal.evenings.push(slot(saturday, 200))
  (booked, rule) = (step(whole, :accepted), "only a revision")
  expect broken_by_step("pat", whole, booked) == ""
  expect broken_by_step("pat", whole, accepted()).starts_with(rule)

  var rest = step(booked, :accepted)
  rest.deal = booked.deal.without(each(0, 1))
  expect broken_by_step("pat", booked, rest) == ""
  expect broken_by_step("ann", booked, rest).contains("right person")
  expect broken_by_step("pat", step(booked, :canceled), step(rest, :canceled)).starts_with(rule)
  expect broken_by_step("pat", rest, step(step(booked, :accepted), :accepted)).starts_with(rule)
  rest.deal.evenings[0].terms = terms(900)
  expect broken_by_step("pat", booked, rest).starts_with(rule)
}

test "a move changes one date of a booking, as its history says, and nothing else" {
  (rule, move) = ("only a revision", Event.moved(friday, saturday, ""))
  var moved = step(accepted(), :accepted, move)
  moved.deal.evenings[0].date = saturday
  expect broken_by_step("pat", accepted(), moved) == ""
  expect broken_by_step("ann", accepted(), moved).contains("right person")
  expect broken_by_step("pat", waiting(), moved).starts_with(rule)
  expect broken_by_step(
    "pat",
    Offer { ..accepted(), status: :canceled },
    Offer { ..moved, status: :canceled },
  ).starts_with(rule)

  match each("price", "both dates", "mark", "payment", "history") {
    "price" => moved.deal.evenings[0].terms = terms(900)
    "both dates" => moved.deal.evenings.insert(0, slot(friday, 200))
    "mark" => moved.deal.pledges[0].outcome = :done
    "payment" => moved = step(step(moved, :accepted, :paid(50, "")), :accepted, move)
    else => moved = step(moved, :accepted, :moved(saturday, friday, ""))
  }

  expect broken_by_step("pat", accepted(), moved).starts_with(rule)
}

test "a move to a date that the booking already has can't bring in some other evening" {
  var was = accepted()
  was.deal.evenings.push(slot(saturday, 200))
  var moved = step(was, :accepted, :moved(friday, saturday, ""))
  moved.deal.evenings = [slot(saturday, 200), slot(day("2027-03-07"), 900)]
  expect broken_by_step("pat", was, moved).starts_with("only a revision")
}

test "an evening may be moved from a day that has passed, but not to one" {
  past = day("2027-02-26")
  (from, to, rule) =
    each((past, friday, ""), (friday, past, "nobody commits to a day that has passed"))
  was = step(porch_offer(from), :accepted, :accepted)
  moved = step(Offer { ..was, deal: porch_offer(to).deal }, :accepted, :moved(from, to, ""))
  expect broken_by_step("pat", was, moved) == rule
}

test "a revision can change an offer's evenings, but can't send its mail elsewhere" {
  expect broken_by_step("ann", waiting(), step(porch_offer(saturday), :waiting)) == ""
  revised = Offer { ..waiting(), email: "bo@example.com" }
  expect broken_by_step("ann", waiting(), step(revised, :waiting)).contains("what's offered")
}

test "each of an offer's evenings is at the posted terms, and is still to come" {
  (evenings, rule) = each(
    ([slot(friday, 200), slot(saturday, 200)], ""),
    ([slot(friday, 200), slot(saturday, 1)], "nobody commits to terms that aren't posted"),
    ([slot(day("2027-02-26"), 200), slot(friday, 200)], "nobody commits to a day that has passed"),
  )
  var offer = waiting()
  offer.deal.evenings = evenings[..]
  expect broken_by_step("ann", waiting(), step(offer, :waiting)) == rule
  expect broken_by_step("pat", offer, step(offer, :accepted)) == rule
}

test "a renter can't mark a chore or record a payment, by way of a revision or a withdrawal" {
  status = each(Status.waiting, :withdrawn)
  expect broken_by_step("ann", waiting(), Offer { ..marked(waiting(), :done), status })
    == "only a booking's chores are marked"
  expect broken_by_step("ann", waiting(), step(waiting(), status, :paid(50, "")))
    == "money is only recorded on a booking"
}

test "the only mark on a canceled booking is to undo a done" {
  (earlier, later) = (each(Outcome.all), each(Outcome.all))
  was = step(marked(accepted(), earlier), :canceled)
  rule = broken_by_step("pat", was, Offer { ..marked(was, later), status: :canceled })
  is_allowed = earlier == later or (earlier, later) == (Outcome.done, Outcome.to_do)
  expect rule == if is_allowed { "" } else { "only a booking's chores are marked" }
}

test "an offer has each chore once, at the posted terms, for a day that's still to come" {
  var doubled = step(waiting(), :waiting), inflated = copy doubled, cheap = copy doubled
  doubled.deal.pledges += waiting().deal.pledges
  inflated.deal.pledges[0].job.credit = 200
  cheap.deal.evenings[0].terms = terms(1)
  expect broken_by_step("ann", waiting(), doubled).contains("twice")
  expect broken_by_step("ann", waiting(), inflated).contains("aren't posted")
  expect broken_by_step("pat", cheap, step(cheap, :accepted)).contains("aren't posted")

  late = porch_offer(day("2027-02-26"))
  expect broken_by_step("pat", late, step(late, :accepted)).contains("has passed")
}

test "a renter can't pile up offers or revisions" {
  var before = hall_with(step(waiting(), :withdrawn)), revised = waiting()
  for id in 2..=9 {
    before.offers.put("{id}", Private("ann", step(waiting(), :declined)))
  }

  expect broken_by("ann", before, db => db.offers.put("new", Private("ann", waiting()))) == ""
  before.offers.put("10", Private("ann", step(waiting(), :withdrawn)))
  expect broken_by("ann", before, db => db.offers.put("new", Private("ann", waiting())))
    .contains("limited")

  before.offers.put("other", Private("ann", porch_offer(saturday)))
  moved = Private("ann", step(waiting(), :waiting))
  expect broken_by("ann", before, db => db.offers.put("other", moved)).contains("limited")

  var long = step(waiting(), :waiting)
  long.deal.evenings = fridays(1, 27).map(date => slot(date, 200))
  expect broken_by_step("ann", waiting(), long).contains("limited")

  // An earlier release may have saved more, and those can still be decided.
  before.offers.put("11", Private("ann", waiting()))
  expect broken_by("pat", before, db => db.offers.put("11", Private("ann", accepted()))) == ""

  for _ in 0..=100 { revised = step(revised, :waiting) }
  expect broken_by_step("ann", revised, step(revised, :waiting)).contains("limited")
}

test "a miss is only undone if the chore is listed as the booking has it" {
  (before, undone) = (hall_with(marked(accepted(), :missed)), each(Outcome.to_do, :done))
  row = Private("ann", marked(marked(accepted(), :missed), undone))
  expect broken_by("pat", before, db => db.offers.put("1", row)) == ""

  var changed = copy before
  if each(true, false) {
    changed.chores.put("porch", porch(900))
  } else {
    changed.chores.remove("porch")
  }

  expect broken_by("pat", changed, db => db.offers.put("1", row)).contains("as it's listed")
}

test "the store won't give an evening or a chore to a second accepted offer" {
  (date, has_porch) = (each(friday, saturday), each(true, false))
  db = hall_with(accepted())
  var rival = step(porch_offer(date), :accepted)
  if not has_porch { rival.deal.pledges.clear() }
  expect db.offers.has_conflict("2", Private("bo", rival)) == (date == friday or has_porch)
}
