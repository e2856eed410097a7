import calls { Edit }
import tasks
import test_tabs { BrowserTab, css }
import server/scenarios { TestClient, checkpoint, kill, start, wait }
import ../../share/evening_terms { Terms }
import ../../share/samples { terms }
import ../chores
import ../decisions
import ../evenings
import ../helpers {
  accept_as, are_booked, bill_on, book, call_off_as, cancel_as, change_evening, evenings_on, friday,
  friday_number, fridays, give_role, invited, joined, listed_chore, mark_as, move_as, newest, offer,
  only_mail_to, open_hall, open_season, pay_as, reading_for, revise_as, saturday, signed_in,
  summary_of, take_down_as,
}
import ../main { play }
import ../offers
import ../roles { Role }
import ../desk

with scenarios

// ## Calling off an evening

fn choose_to_call_off(tab: BrowserTab, label: Str) -> Text {
  tab.click("Call off an evening")
  tab.type("Evening", "{label}, $200")
  tab.texts(css(".cash-change")).join("")
}

test "calling off an evening frees it, and the bill is worked out again" with test_tabs {
  play(() => {
    ((admin, ann, id), bo) = (book(open_season(), fridays(1, 6), "Choir", ["Roof"]), joined("bo"))
    mark_as(admin, id, "Roof", :done)
    pay_as(admin, id, 300)
    wait(20s)
    (tab, since) = (admin.open_tab("/offers/{id}"), checkpoint())
    expect choose_to_call_off(tab, "Friday, March 12, 2027")
      == "That takes $200 off the cash, and leaves $200 due back."
    tab.type("A reason for the group, if you like", "The boiler is out.")
    expect newest(ann).balance == 0
    tab.click("Call off this evening")
    expect bill_on(tab) == "Rent $1,000, Chore credit −$900, Paid −$300, Refund due $200"
    second = "Friday, March 12, 2027 was called off. That takes off $200. The boiler is out."
    expect only_mail_to("ann", since).starts_with(second)
    accept_as(admin, offer(bo, [friday_number(2)], "Band", []))

    expect choose_to_call_off(tab, "Friday, March 19, 2027")
      == "That takes $100 off the cash, and leaves $300 due back."
    tab.click("Call off this evening")
    expect newest(ann).balance == -300
    expect choose_to_call_off(tab, "Friday, March 26, 2027")
      == "The chores cover the rent, so the cash doesn't change. That leaves $300 due back."
    tab.click("Call off this evening")
    expect newest(ann).balance == -300

    mark_as(admin, id, "Roof", :missed)
    own = ann.open_tab("/offers/{id}")
    expect bill_on(own)
      == "Rent $600, Chore credit −$600, Missed chores $600, Paid −$300, Cash still due $300"
    expect own.texts(css(".history p"))[..4] == [
      "“Roof” was missed. That adds back $600.",
      "Friday, March 26, 2027 was called off.",
      "Friday, March 19, 2027 was called off. That takes off $100.",
      second,
    ]
    expect evenings_on(own).size == 3 and not own.is_visible("Call off an evening")
    expect are_booked(fridays(1, 6)) == [true, true, false, false, true, true]

    expect call_off_as(admin, id, friday_number(2)) fails e and e.message.contains("isn't part of")
    expect call_off_as(admin, newest(bo).id, friday_number(2)) fails e
      and e.message.contains("only evening")
    expect not admin.open_tab("/offers/{newest(bo).id}").is_visible("Call off an evening")
  })
}

test "a past evening can be called off, and a chore that's put back is due on the first that's left" {
  play(() => {
    (_, _, id) = book(open_season(), fridays(1, 3), "Choir", ["Porch"])
    wait(24h * 5)
    (admin, porch) = (signed_in("admin"), listed_chore("Porch"))
    call_off_as(admin, id, friday)
    expect summary_of(admin, id).balance == 250
    mark_as(admin, id, "Porch", :missed)
    admin.send(Server.chores.remove(porch.id, Seen.of(porch.chore)))
    admin.send(Server.bookings.mark(Seen.of(summary_of(admin, id)), porch.id, :to_do))
    expect listed_chore("Porch").chore.due == friday_number(2)
  })
}

test "nobody calls off an evening of their own booking, or of what isn't a standing one"
    with test_tabs {
  play(() => {
    (admin, ann, id) = book(open_season(), fridays(1, 3), "Choir", [])
    give_role(admin, "ann", each(Role.all))
    expect call_off_as(ann, id, friday) fails e and e.kind is :forbidden
    waiting = offer(joined("bo"), fridays(4, 5), "Band", [])
    expect call_off_as(admin, waiting, friday_number(4)) fails e
      and e.message.contains("hasn't been accepted")

    tab = admin.open_tab("/offers/{id}")
    tab.click("Cancel the booking")
    expect tab.screen().contains("This ends the whole booking, past evenings included.")
    tab.click("Cancel every evening")
    expect are_booked(fridays(1, 3)) == [false, false, false] and evenings_on(tab).size == 3
    expect call_off_as(admin, id, friday) fails e and e.message.contains("canceled")
  })
}

test "an evening isn't called off at a change in cash that's out of date" with test_tabs {
  play(() => {
    (admin, ann, id) = book(open_season(), fridays(1, 2), "Choir", ["Roof"])
    tab = admin.open_tab("/offers/{id}")
    expect choose_to_call_off(tab, "Friday, March 5, 2027").contains("doesn't change")
    mark_as(admin, id, "Roof", :missed)
    wait(each(0s, 5s))
    tab.click("Call off this evening")
    expect newest(ann).balance == 400 and tab.screen().contains("That takes $200 off the cash")
    tab.click("Call off this evening")
    expect newest(ann).balance == 200
  })
}

test "if two people each call off one of two evenings at once, the booking keeps one" {
  play(() => {
    ((admin, ann, _), (pat, _)) =
      (book(open_season(), fridays(1, 2), "Choir", []), invited("pat", :committee))
    (deciders, seen, dates) = ([admin, pat], Seen.of(newest(ann)), fridays(1, 2))
    simulate(only: [], () => {
      replies =
        tasks.map_index(2, i => deciders[i].post_call(Server.bookings.call_off(seen, dates[i], "")))
      expect replies.count(it => it.status() == 200) == 1 and replies.all(it => it.status() < 500)
    })

    expect newest(ann).balance == 200 and are_booked(dates).count(it => it) == 1
  })
}

// ## Moving an evening

test "a past evening is moved with its work and its money, and stays moved after a restart"
    with test_tabs {
  play(() => {
    (earlier, _, id) = book(open_season(), [friday], "Choir", ["Porch"])
    mark_as(earlier, id, "Porch", :done)
    pay_as(earlier, id, 50)
    wait(24h * 5)
    (admin, ann, since) = (signed_in("admin"), signed_in("ann"), checkpoint())
    move_as(admin, id, 1, 3, reason: "Snow")
    expect are_booked(fridays(1, 3)) == [false, false, true]
    expect listed_chore("Porch").progress is :done
    own = ann.open_tab("/offers/{id}")
    expect bill_on(own) == "Rent $200, Chore credit −$150, Paid −$50, Cash still due $0"
    line = "Friday, March 5, 2027 was moved to Friday, March 19, 2027. Snow"
    expect own.texts(css(".history p"))[0] == line and only_mail_to("ann", since).lines()[0] == line

    kill()
    start([])
    desk = admin.open_tab("/desk")
    expect desk.texts(css("tbody td"))
      == ["Choir", "Mar 19, 2027", "Settled", "1 of 1 done", "$50", "$0"]
    expect desk.texts(css(".stats dd")) == ["$50", "$0", "$150", "$0"]
  })
}

test "after a move, the bill and the lists have a booking's evenings soonest first" with test_tabs {
  play(() => {
    (admin, ann, id) = book(open_season(), fridays(1, 3), "Choir", ["Gutters"], extra: 20)
    expect newest(ann).balance == 520
    move_as(admin, id, 1, 5)
    own = ann.open_tab("/offers/{id}")
    expect evenings_on(own).map(line => Text(line.cut_text(" | ").0))
      == ["Fri, Mar 12, 2027", "Fri, Mar 19, 2027", "Fri, Apr 2, 2027"]
    expect bill_on(own) == "Rent $600, Chore credit −$100, Extra cash $20, Cash still due $520"
    expect own.texts(css(".history p"))[0]
      == "Friday, March 5, 2027 was moved to Friday, April 2, 2027."
    expect admin.open_tab("/desk").texts(css("tbody td"))[1] == "Mar 12, 2027 · 3 evenings"
    expect ann.open_tab("/my-offers").texts(css(".evening-card small"))[0]
      == "Friday, March 12, 2027 · 3 evenings"

    accept_as(admin, offer(joined("bo"), [friday], "Band", []))
    mark_as(admin, id, "Gutters", :missed)
    expect newest(ann).balance == 620
  })
}

test "offers lose the evening that's moved to, and moving it back doesn't restore them" {
  play(() => {
    ((admin, _, id), bo, cy) =
      (book(open_season(), [friday], "Choir", []), joined("bo"), joined("cy"))
    _ = offer(bo, [friday_number(2)], "Band", [])
    quilters = offer(cy, fridays(2, 3), "Quilters", [])
    since = checkpoint()
    move_as(admin, id, 1, 2)
    expect newest(bo).standing is :declined and newest(cy).standing is :needs_revising
    expect only_mail_to("bo", since).starts_with("Offer declined. The evening went to another")
    expect only_mail_to("cy", since).starts_with("Friday, March 12, 2027 is no longer available.")

    move_as(admin, id, 2, 1)
    expect are_booked(fridays(1, 2)) == [true, false] and newest(bo).standing is :declined
    expect accept_as(admin, quilters) fails e and e.message.contains("has to be sent again")
    revise_as(cy, newest(cy), [], dates: fridays(2, 3))
    accept_as(admin, quilters)
  })
}

test "the evening that a move frees keeps an offer waiting, and the renter's own offer isn't spared" {
  play(() => {
    (admin, ann, bo) = (open_season(), joined("ann"), joined("bo"))
    _ = offer(bo, fridays(1, 2), "Band", [])
    id = offer(ann, [friday], "Choir", [])
    accept_as(admin, id)
    _ = offer(ann, [friday_number(2)], "Choir", [])
    move_as(admin, id, 1, 2)
    expect newest(bo).snags == ["Friday, March 12, 2027 is no longer available."]
    expect newest(ann).standing is :declined and summary_of(ann, id).standing is :accepted
  })
}

test "a move that's refused says why, and changes nothing" {
  play(() => {
    earlier = open_season()
    choir = offer(joined("ann"), fridays(2, 3), "Choir", [])
    band = offer(joined("bo"), [friday_number(4)], "Band", [])
    for id in [choir, band] { accept_as(earlier, id) }
    wait(24h * 5)
    admin = signed_in("admin")
    before = admin.send(Server.desk.overview())
    for (from, to, why) in [
      (2, 1, "Friday, March 5, 2027: That evening has already passed."),
      (2, 2, "This booking already has Friday, March 12, 2027."),
      (2, 3, "This booking already has Friday, March 19, 2027."),
      (2, 4, "Friday, March 26, 2027: That evening has been booked."),
      (2, 7, "Friday, April 16, 2027: That evening isn't for hire."),
      (5, 6, "That evening isn't part of this booking."),
    ] {
      expect move_as(admin, choir, from, to) fails e and e.message == why
      expect admin.send(Server.desk.overview()) == before
    }

    cancel_as(admin, band)
    expect move_as(admin, band, 4, 6) fails e and e.message == "That booking has been canceled."
    waiting = offer(joined("cy"), [friday_number(5)], "Quilters", [])
    expect move_as(admin, waiting, 5, 6) fails e and e.message.contains("hasn't been accepted")
    expect are_booked(fridays(1, 6)) == [false, true, true, false, false, false]
  })
}

test "an evening isn't moved to another price or other hours, until the new one is edited to match" {
  other = each(terms(199.99), terms(300), Terms { ..terms(200), ends: terms(200).starts.plus(1h) })
  play(() => {
    ((admin, ann, id), date) = (book(open_season(), [friday], "Choir", []), friday_number(2))
    changed = evenings.Evening { terms: other, note: "Use the side door." }
    change_evening(admin, date, changed)
    expect move_as(admin, id, 1, 2) fails e
      and e.message.contains("didn't agree to the price or hours")
    expect newest(ann).deal.dates() == [friday]

    // An evening's note isn't part of the deal.
    matching = evenings.Evening { ..changed, terms: terms(200) }
    change_evening(admin, date, matching)
    move_as(admin, id, 1, 2)
    expect newest(ann).deal.dates() == [date] and newest(ann).balance == 200
  })
}

test "nobody moves their own evening, or moves one to where their own offer is waiting" {
  play(() => {
    ((admin, ann, id), cy) = (book(open_season(), [friday], "Choir", []), joined("cy"))
    expect move_as(ann, id, 1, 4) fails e and e.kind is :forbidden
    give_role(admin, "ann", :committee)
    expect move_as(ann, id, 1, 4) fails e and e.message.contains("your own offer")

    _ = offer(cy, each(fridays(2, 2), [friday_number(2), friday_number(5)]), "Quilters", [])
    give_role(admin, "cy", :committee)
    expect move_as(cy, id, 1, 2) fails e and e.message.contains("You have an offer in")
    move_as(cy, id, 1, 3)
    expect newest(ann).deal.dates() == [friday_number(3)] and newest(cy).standing is :waiting
  })
}

test "if an evening is moved to and accepted at once, just one of them succeeds" {
  play(() => {
    ((admin, ann, _), bo, (pat, _)) =
      (book(open_season(), [friday], "Choir", []), joined("bo"), invited("pat", :committee))
    _ = offer(bo, [friday_number(2)], "Band", [])
    (choir, band) = (Seen.of(newest(ann)), Seen.of(newest(bo)))
    reading = reading_for(pat, band.value)
    simulate(only: [], () => {
      replies = tasks.map_index(2, i => if i == 0 {
        admin.post_call(
          Server.bookings.move_evening(choir, friday, friday_number(2), Seen.of(1), "")
        )
      } else {
        pat.post_call(Server.decisions.accept(band, reading))
      })

      expect replies.count(it => it.status() == 200) == 1 and replies.all(it => it.status() < 500)
    })

    if newest(bo).standing is :accepted {
      expect newest(ann).deal.dates() == [friday] and are_booked(fridays(1, 2)) == [true, true]
    } else {
      expect newest(ann).deal.dates() == [friday_number(2)] and newest(bo).standing is :declined
      expect are_booked(fridays(1, 2)) == [false, true]
    }
  })
}

test "a move happens whole or not at all, whatever fails" {
  set_time_limit(5m)
  play(() => {
    ((admin, ann, _), bo, cy) =
      (book(open_season(), [friday], "Choir", ["Porch"]), joined("bo"), joined("cy"))
    _ = offer(bo, [friday_number(2)], "Band", [])
    _ = offer(cy, fridays(2, 3), "Quilters", [])
    (seen, to) = (Seen.of(newest(ann)), friday_number(2))
    var is_confirmed = false
    simulate(() => {
      reply = admin.post_call(Server.bookings.move_evening(seen, friday, to, Seen.of(2), ""))
      is_confirmed = reply.end is :status(200)
    })

    found = (newest(ann).deal.dates(), newest(bo).standing, newest(cy).standing)
    if is_confirmed or newest(ann) != seen.value {
      expect found == ([to], :declined, :needs_revising)
        and are_booked([friday, to]) == [false, true]
    } else {
      expect found == ([friday], :waiting, :waiting) and are_booked([friday, to]) == [true, false]
    }
  })
}

// ## The form for a move

// Picks the new date, and returns what the committee is told of it.
fn choose_new_date(tab: BrowserTab, label: Str) -> Text {
  tab.type("New date", label)
  tab.texts(css(".consequence")).join("")
}

test "the committee picks two dates, and is told first how many offers are waiting" with test_tabs {
  play(() => {
    ((admin, ann, id), bo, cy) =
      (book(open_season(), [friday], "Choir", []), joined("bo"), joined("cy"))
    _ = offer(bo, [friday_number(2)], "Band", [])
    _ = offer(cy, fridays(2, 3), "Quilters", [])
    accept_as(admin, offer(bo, [friday_number(5)], "Band", []))
    expect not ann.open_tab("/offers/{id}").is_visible("Move an evening")
    tab = admin.open_tab("/offers/{id}")
    tab.click("Move an evening")
    expect tab.texts(css("label:nth-of-type(2) option")) == [
      "Choose one",
      "Saturday, March 6, 2027",
      "Friday, March 12, 2027",
      "Friday, March 19, 2027",
      "Friday, March 26, 2027",
      "Friday, April 9, 2027",
    ]
    expect choose_new_date(tab, "Saturday, March 6, 2027")
      == "That evening is 6:00 PM to 10:00 PM for $300, but the group agreed to 6:00 PM to 10:00 PM for $200. Edit it to match first, or pick another."
    expect choose_new_date(tab, "Friday, March 26, 2027")
      == "No offers are waiting on that evening."
    expect choose_new_date(tab, "Friday, March 19, 2027").starts_with("1 offer is waiting")
    expect choose_new_date(tab, "Friday, March 12, 2027").starts_with("2 offers are waiting")
    tab.type("A reason for the group, if you like", "Snow")
    expect newest(ann).deal.dates() == [friday]
    tab.click("Move this evening")
    expect tab.count(css("dialog")) == 0
      and tab.texts(css(".history p"))[0]
        == "Friday, March 5, 2027 was moved to Friday, March 12, 2027. Snow"
    expect tab.is_visible("Friday, March 12, 2027, 6:00 PM to 10:00 PM")

    tab.click("Move an evening")
    _ = choose_new_date(tab, "Friday, March 5, 2027")
    tab.click("Move this evening")
    expect newest(ann).deal.dates() == [friday]
    cancel_as(admin, id)
    wait(5s)
    expect not tab.is_visible("Move an evening")
  })
}

// Has the committee fill in a move of the Choir's Friday 2 to Friday 4, but not send it.
fn about_to_move(admin: TestClient, id: Str) -> BrowserTab {
  tab = admin.open_tab("/offers/{id}")
  tab.click("Move an evening")
  tab.type("Evening", "Friday, March 12, 2027")
  expect choose_new_date(tab, "Friday, March 26, 2027").starts_with("No offers")
  tab
}

test "an offer that the committee wasn't told of isn't declined by a move" with test_tabs {
  play(() => {
    ((admin, ann, id), bo) = (book(open_season(), fridays(1, 2), "Choir", []), joined("bo"))
    tab = about_to_move(admin, id)
    _ = offer(bo, [friday_number(4)], "Band", [])
    wait(each(0s, 5s))
    tab.click("Move this evening")
    expect newest(bo).standing is :waiting and tab.screen().contains("1 offer is waiting")
    tab.click("Move this evening")
    expect newest(bo).standing is :declined
      and newest(ann).deal.dates() == [friday, friday_number(4)]
  })
}

test "a move goes ahead if one waiting offer has taken the place of another" with test_tabs {
  play(() => {
    ((admin, ann, id), bo, cy) =
      (book(open_season(), [friday], "Choir", []), joined("bo"), joined("cy"))
    band = offer(bo, [friday_number(2)], "Band", [])
    tab = admin.open_tab("/offers/{id}")
    tab.click("Move an evening")
    expect choose_new_date(tab, "Friday, March 12, 2027")
      == "1 offer is waiting on that evening. It's declined, or has to be revised if it has another open evening."
    bo.send(Server.offers.withdraw(band))
    _ = offer(cy, [friday_number(2)], "Quilters", [])
    tab.click("Move this evening")
    expect newest(ann).deal.dates() == [friday_number(2)] and newest(cy).standing is :declined
  })
}

test "a move says why it's refused if the new evening goes while the form is open" with test_tabs {
  is_booked = each(true, false)
  play(() => {
    ((admin, ann, id), date) = (book(open_season(), fridays(1, 2), "Choir", []), friday_number(4))
    tab = about_to_move(admin, id)
    if is_booked {
      accept_as(admin, offer(joined("bo"), [date], "Band", []))
    } else {
      take_down_as(admin, date)
    }

    wait(each(0s, 5s))
    tab.click("Move this evening")
    expect tab.has_text(css("dialog"), if is_booked { "has been booked" } else { "isn't for hire" })
    expect tab.is_visible("That evening is no longer open.")
    expect newest(ann).deal.dates() == fridays(1, 2)
  })
}

test "the form for a move says if no evening is open" with test_tabs {
  play(() => {
    (admin, _, id) = book(open_hall(), [friday], "Scouts", [])
    take_down_as(admin, saturday)
    tab = admin.open_tab("/offers/{id}")
    tab.click("Move an evening")
    expect tab.is_visible("No evening is open. Post one first.")
  })
}
