import calls { Edit, Seen }
import server/access_test { Customer }
import server/scenarios { TestClient, anonymous, checkpoint }
import server/two_worlds
import ../share/contenders { Reading }
import ../share/money { Amount }
import ./bookings
import ./chores
import ./decisions
import ./evenings
import ./helpers {
  accept_as, book, cancel_as, chore, day, evening, fill_in, friday, invited, joined, mailed_code,
  mark_as, newest, offer, open_hall, pay_as, refund_as, revise_as, saturday, signed_in,
}
import ./main { play }
import ./offers
import ./people
import ./summary { Summary }
import ./reset

// This fails if a user can see or change what's another's, or use what's only for staff. It finds
// each export by itself. What the app is meant to share is listed here.
test "each route keeps users apart" with scenarios {
  set_time_limit(5m)
  access_test.run(play, set_up_users, [
    :shared("/_calls/account/join"),
    :shared("/_calls/reset/*"),
    :shared("/_calls/chores/list"),
    :shared("/_calls/evenings/upcoming /_calls/evenings/one"),
    :shared("/_calls/hall/details"),
  ])
}

// The test above lets a `:shared` route send anything. This one plays a scene twice, changing only
// a secret, and fails if any route then sends an outsider something different.
test "only the committee can tell what a renter's email address is" with scenarios {
  set_time_limit(5m)
  two_worlds.run(play, worlds => {
    (admin, (bo, _)) = (open_hall(), invited("bo"))
    _ = worlds.secretly_either(
      owner: admin,
      outsiders: [bo, anonymous()],
      () => admin.post_call(Server.people.invite("Ann", "ann@example.com", :renter)),
      () => admin.post_call(Server.people.invite("Ann", "amy@example.com", :renter)),
    )
    _ = offer(bo, [friday], "Choir", ["Porch"])
    revise_as(bo, newest(bo), ["Ramp"])
    pry(bo, newest(bo))
  })
}

test "a rival can't tell what's in an offer, or whose group it's for" with scenarios {
  set_time_limit(5m)
  two_worlds.run(play, worlds => {
    (_, ann, bo) = (open_hall(), joined("ann"), joined("bo"))
    in_work = fill_in([friday], "Scouts", ["Porch", "Ramp"])
    in_cash = fill_in([friday], "Quilters", [], extra: 75)
    _ = worlds.secretly_either(
      owner: ann,
      outsiders: [bo, anonymous()],
      () => ann.post_call(Server.offers.make(in_work.0, in_work.1)),
      () => ann.post_call(Server.offers.make(in_cash.0, in_cash.1)),
    )
    _ = offer(bo, [friday], "Choir", ["Porch"])
    revise_as(bo, newest(bo), ["Ramp"])
    reset_a_password()
  })
}

test "a rival can't tell a booking's extra cash, or whose group it's for" with scenarios {
  set_time_limit(5m)
  is_canceled = each(false, true)
  two_worlds.run(play, worlds => {
    (admin, ann, bo) = (open_hall(), joined("ann"), joined("bo"))

    // The chores cover the rent, so only one of these leaves anything due.
    plain = fill_in([friday], "Scouts", ["Porch", "Gutters"])
    generous = fill_in([friday], "Quilters", ["Porch", "Gutters"], extra: 75)
    _ = worlds.secretly_either(
      owner: ann,
      outsiders: [bo, anonymous()],
      () => ann.post_call(Server.offers.make(plain.0, plain.1)),
      () => ann.post_call(Server.offers.make(generous.0, generous.1)),
    )
    accept_as(admin, newest(ann).id)
    if is_canceled { cancel_as(admin, newest(ann).id) }
    pry(bo, Summary { ..newest(ann), group: "Scouts", deal: plain.0.value, balance: 0 })
  })
}

// The Scouts owe $50. In the other world, this transfer is never recorded.
type Transfer = payment(Amount) | refund(Amount) | taking_back(Amount)

test "a rival can't tell what has been paid or refunded on a booking" with scenarios {
  set_time_limit(5m)
  (transfer, is_canceled) = each(
    (Transfer.payment(50), false),
    (Transfer.payment(20), true),
    (Transfer.refund(20), false),
    (Transfer.refund(50), true),
    (Transfer.taking_back(50), false),
  )
  two_worlds.run(play, worlds => {
    ((admin, ann, id), bo) = (book(open_hall(), [friday], "Scouts", ["Porch"]), joined("bo"))
    if transfer is not :payment(_) { pay_as(admin, id, 50) }
    if transfer is :taking_back(_) { refund_as(admin, id, 50) }
    earlier = Seen.of(newest(ann))
    _ = worlds.secretly(owner: ann, outsiders: [bo, anonymous()], () => match transfer {
      :payment(amount) => admin.post_call(Server.bookings.record_payment(earlier, amount, "Check"))
      :refund(amount) => admin.post_call(Server.bookings.record_refund(earlier, amount, "Check"))
      :taking_back(amount) =>
        admin.post_call(Server.bookings.take_back_refund(earlier, amount, "Slip"))
    })

    if is_canceled { cancel_as(admin, id) }
    pry(bo, earlier.value)
  })
}

// Has a rival try the writes that touch someone else's booking, its evening or its chores. `guess`
// is the same in both worlds, and at best right in one. The test compares the replies.
fn pry(rival: TestClient, guess: Summary) {
  (seen, chore_id) = (Seen.of(guess), guess.deal.pledges[0].chore_id)
  _ = rival.post_call(Server.offers.withdraw(guess.id))
  revise_as(rival, guess, []) catch _ {}
  _ = rival.post_call(Server.decisions.accept(seen, Seen.of(Reading {})))
  _ = rival.post_call(Server.decisions.decline(seen, ""))
  _ = rival.post_call(Server.bookings.mark(seen, chore_id, :missed))
  _ = rival.post_call(Server.bookings.record_payment(seen, 999, ""))
  _ = rival.post_call(Server.bookings.record_refund(seen, 999, ""))
  _ = rival.post_call(Server.bookings.take_back_refund(seen, 999, ""))
  _ = rival.post_call(Server.bookings.call_off(seen, friday, ""))
  _ = rival.post_call(Server.bookings.move_evening(seen, friday, saturday, Seen.of(0), ""))
  _ = rival.post_call(Server.bookings.cancel(seen, ""))
  _ = rival.post_call(Server.evenings.post(friday, evening(1)))
  _ = rival.post_call(Server.evenings.update(friday, Edit.of(evening(200), evening(1))))
  _ = rival.post_call(Server.evenings.take_down(friday, Seen.of(evening(200))))
  for (date, title) in [(friday, "Ramp"), (saturday, "Porch"), (saturday, "Ramp")] {
    (shown, proposal) = fill_in([date], "Choir", [title])
    _ = rival.post_call(Server.offers.make(shown, proposal))
  }

  reset_a_password()
}

// two_worlds can't make up a link's code, so a visitor uses a real one.
fn reset_a_password() {
  (_, since) = (joined("cy"), checkpoint())
  anonymous().send(Server.reset.send_link("cy@example.com"))
  anonymous().send(Server.reset.set_password(mailed_code("cy", since), "another-password"))
}

// List what a lower role may use after `except`, so that a route that's added later is refused too.
const only_for_admins = """
  /_calls/people/* except /_calls/people/list /_calls/people/invite /_calls/people/withdraw
  /_calls/people/set_disabled
  """

// This is called for each of two users, on one server. If the test can't make an export work, it
// prints a line to add here, and a release waits for that.
fn set_up_users(name: Str) -> Customer {
  (user, signed_out, admin) = (joined(name), joined("old-{name}"), signed_in("admin"))
  expect signed_out.post("/_calls/sign_out", "").status() == 204
  ((clerk, _), (leaver, leaver_id)) =
    (invited("clerk-{name}", :committee), invited("left-{name}", :committee))
  make_offers(admin, user, name)
  Customer {
    people: [user],
    staff: [copy admin, copy clerk],  // They may see every user's data.
    staff_only: [
      "/_calls/people/*",
      "/_calls/hall/update",
      "/_calls/desk/*",
      "/_calls/bookings/*",
      "/_calls/comparison/*",
      "/_calls/decisions/*",
      "/_calls/evenings/* except /_calls/evenings/upcoming /_calls/evenings/one",
      "/_calls/chores/* except /_calls/chores/list",
    ],
    refused: [(signed_out, "/_calls/account/my_name"), (clerk, only_for_admins)],
    leavers: [(leaver, admin.new_call(Server.people.set_disabled(leaver_id, true)))],
  }
}

// Gives a renter a booking that's under way, and an offer that's waiting. Each has evenings and
// chores of their own, since the test may have changed the first renter's before the second comes.
fn make_offers(admin: TestClient, renter: TestClient, name: Str) {
  number = if name == access_test.names[0] { 1 } else { 2 }
  (first_date, next_week) = (day("2027-04-0{number}"), day("2027-04-0{number + 7}"))
  (porch, ramp) = ("Porch {number}", "Ramp {number}")
  _ = admin.send(Server.evenings.post(first_date, evening(200), 2))
  _ = admin.send(Server.chores.add(chore(porch, 150)))
  _ = admin.send(Server.chores.add(chore(ramp, 60)))

  id = offer(renter, [first_date], "{name} band", [porch])
  accept_as(admin, id)
  mark_as(admin, id, porch, :done)
  pay_as(admin, id, 10)
  refund_as(admin, id, 5)
  _ = offer(renter, [next_week], "{name} club", [])
  revise_as(renter, newest(renter), [ramp])
}
