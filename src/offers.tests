import test_tabs { css, open_tab }
import server/scenarios { anonymous, kill, start, wait }
import ./chores
import ./evenings
import ./helpers {
  accept_as, bill_on, change_evening, chore, day, evening, evenings_on, fill_in, friday,
  friday_number, fridays, give_role, invited, join_by_form, joined, listed_chore, listed_evening,
  newest, offer, offer_six_fridays, open_hall, open_season, revise_as, saturday, sign_in_by_form,
  signed_in, tick, waiting_counts,
}
import ./main { play }

// ## Making, revising and withdrawing

test "a renter makes an offer, revises it, withdraws it and may then make another" with scenarios {
  play(() => {
    (_, ann) = (open_hall(), joined("ann"))
    id = offer(ann, [friday], "Scouts", ["Porch"], extra: 5)
    expect newest(ann).deal.cash() == 55
    expect offer(ann, [friday], "Scouts", []) fails e
      and e.message.contains("already have an offer")

    revise_as(ann, newest(ann), ["Gutters", "Ramp"])
    expect newest(ann).deal.cash() == 40

    ann.send(Server.offers.withdraw(id))
    expect revise_as(ann, newest(ann), []) fails e
      and e.message == "That offer has already been withdrawn."
    _ = offer(ann, [friday], "Scouts", [])
    expect ann.send(Server.offers.mine()).map(it => it.standing) == [:waiting, :withdrawn]
  })
}

test "a revision adds and drops evenings, and a withdrawal ends the offer for them all"
    with scenarios {
  play(() => {
    (_, ann, dates) = (open_season(), joined("ann"), [friday, saturday, friday_number(2)])
    id = offer(ann, fridays(1, 2), "Scouts", ["Porch"])
    expect waiting_counts(dates) == [1, 0, 1]
    revise_as(ann, newest(ann), ["Porch"], dates: [friday_number(2), saturday])
    expect waiting_counts(dates) == [0, 1, 1] and newest(ann).deal.cash() == 350
    ann.send(Server.offers.withdraw(id))
    expect waiting_counts(dates) == [0, 0, 0]
  })
}

test "an offer keeps the figures that its renter saw, and says what has changed" with scenarios {
  play(() => {
    (admin, ann) = (open_hall(), joined("ann"))
    _ = offer(ann, [friday], "Scouts", ["Gutters", "Ramp"])
    (gutters, ramp) = (listed_chore("Gutters"), listed_chore("Ramp"))
    _ = admin.send(Server.chores.update(gutters.id, Edit.of(gutters.chore, chore("Gutters", 80))))
    admin.send(Server.chores.remove(ramp.id, Seen.of(ramp.chore)))
    change_evening(admin, friday, evening(220))
    expect newest(ann).standing is :needs_revising and newest(ann).deal.cash() == 40
    expect newest(ann).snags == [
      "The wording or the credit of “Gutters” has changed.",
      "“Ramp” has been taken off the list.",
      "The evening's price or hours have changed.",
    ]

    revise_as(ann, newest(ann), ["Gutters"])
    expect newest(ann).standing is :waiting and newest(ann).deal.cash() == 140
  })
}

test "an evening takes offers until midnight at the hall, and then they lapse" with scenarios {
  play(() => {
    (admin, ann, monday) = (signed_in("admin"), joined("ann"), day("2027-03-01"))
    _ = admin.send(Server.evenings.post(monday, evening(200)))
    wait(19h)
    _ = offer(ann, [monday], "Scouts", [])
    expect newest(ann).standing is :waiting
    wait(1h)
    expect newest(ann).standing is :lapsed
    expect ann.send(Server.offers.withdraw(newest(ann).id)) fails e and e.message.contains("passed")
    expect revise_as(ann, newest(ann), []) fails e and e.message.contains("already passed")
    expect offer(joined("bo"), [monday], "Choir", []) fails e
      and e.message.contains("already passed")
  })
}

test "an offer is made once, even if it's sent again after the server is killed" with scenarios {
  play(() => {
    (_, ann) = (open_hall(), joined("ann"))
    same_call = ann.with_header("idempotency-key", "first-offer")
    id = offer(same_call, [friday], "Scouts", ["Porch"])
    kill()
    start([])
    expect offer(same_call, [friday], "Scouts", ["Porch"]) == id
    expect ann.send(Server.offers.mine()).size == 1
  })
}

// ## Who may offer, and what

test "nobody else can revise or withdraw an offer, even from the committee" with scenarios {
  play(() => {
    (admin, ann, bo) = (open_hall(), joined("ann"), joined("bo"))
    id = offer(ann, [friday], "Scouts", ["Porch"])
    expect bo.send(Server.offers.mine()).is_empty()
    expect bo.send(Server.offers.withdraw(id)) fails e and e.kind is :not_found
    expect revise_as(bo, newest(ann), []) fails e and e.kind is :not_found
    expect admin.send(Server.offers.withdraw(id)) fails e and e.kind is :forbidden
    expect revise_as(admin, newest(ann), []) fails e and e.kind is :forbidden
    expect offer(anonymous(), [friday], "Nobody", []) fails e and e.kind is :signed_out
  })
}

test "nobody on the committee makes an offer, even an admin" with scenarios {
  play(() => {
    (admin, (tess, _)) = (open_hall(), invited("tess", :committee))
    for member in [tess, admin] {
      expect offer(member, [friday], "Band", []) fails e and e.kind is :forbidden
      expect member.send(Server.offers.mine()).is_empty()
    }

    expect listed_evening(friday).waiting_count == 0
  })
}

test "an offer has from 1 to 26 open evenings, each once, and none that the account is waiting on"
    with scenarios {
  play(() => {
    (admin, ann) = (open_season(), joined("ann"))
    accept_as(admin, offer(joined("bo"), [friday_number(6)], "Choir", []))
    _ = offer(ann, [friday_number(5)], "Scouts", [])
    _ = admin.send(Server.evenings.post(friday_number(7), evening(200), 23))
    refusals: List<(List<Date>, Text)> = [
      ([], "Pick from 1 to 26 evenings."),
      ([friday, saturday, friday], "An evening can only be in an offer once."),
      ([friday, friday], "An evening can only be in an offer once."),
      ([friday, friday_number(6)], "Friday, April 9, 2027: That evening has been booked."),
      (
        [friday, friday_number(5)],
        "Friday, April 2, 2027: You already have an offer in for that evening. Revise that one instead.",
      ),
      (fridays(1, 4) + fridays(7, 29), "Pick from 1 to 26 evenings."),
    ]
    for (dates, message) in refusals {
      expect offer(ann, dates, "Scouts", []) fails e and e.message == message
      expect ann.send(Server.offers.mine()).size == 1 and waiting_counts([friday]) == [0]
    }

    // A revision is held to the same.
    _ = offer(ann, [saturday], "Scouts", [])
    for (dates, message) in refusals {
      expect revise_as(ann, newest(ann), [], dates: dates) fails e and e.message == message
      expect newest(ann).deal.dates() == [saturday]
    }

    _ = offer(ann, fridays(7, 28) + fridays(1, 4), "Scouts", [])
    expect newest(ann).deal.dates() == fridays(1, 4) + fridays(7, 28)
    expect newest(ann).deal.cash() == 5200
  })
}

test "a caller can't name their own credit, or count a chore twice" with scenarios {
  play(() => {
    (_, ann) = (open_hall(), joined("ann"))
    (shown, proposal) = fill_in([friday], "Scouts", ["Ramp"])
    var forged = copy shown.value
    forged.pledges[0].job.credit = 200
    expect ann.send(Server.offers.make(Seen.of(forged), proposal)) fails e
      and e.code == "changed_elsewhere"
    expect offer(ann, [friday], "Scouts", ["Ramp", "Ramp"]) fails e
      and e.message == "A chore can only be in an offer once."
  })
}

test "a caller can't name their own price for any of the evenings" with scenarios {
  play(() => {
    (_, ann) = (open_season(), joined("ann"))
    (shown, proposal) = fill_in(fridays(1, 2), "Scouts", [])
    var forged = copy shown.value
    forged.evenings[each(0, 1)].terms.price = 1
    expect ann.send(Server.offers.make(Seen.of(forged), proposal)) fails e
      and e.code == "changed_elsewhere"
  })
}

// ## An account's limits

test "an account makes up to ten offers for an evening, which limits nothing else" with scenarios {
  play(() => {
    (_, ann) = (open_hall(), joined("ann"))
    for _ in 0..10 {
      ann.send(Server.offers.withdraw(offer(ann, [friday], "Scouts", ["Porch"])))
    }

    kill()
    start([])
    expect offer(ann, [friday], "Scouts", []) fails e
      and e.message == "You've made 10 offers for that evening, and can't make another."
    _ = offer(ann, [saturday], "Scouts", [])
    _ = offer(joined("bo"), [friday], "Choir", [])
  })
}

test "an offer counts toward the account's ten on each of its evenings" with scenarios {
  play(() => {
    (_, ann) = (open_season(), joined("ann"))
    for _ in 0..9 {
      ann.send(Server.offers.withdraw(offer(ann, fridays(1, 2), "Scouts", [])))
    }

    tenth = offer(ann, fridays(1, 2), "Scouts", [])
    revise_as(ann, newest(ann), [], dates: fridays(1, 3))
    ann.send(Server.offers.withdraw(tenth))

    full = "Friday, March 12, 2027: You've made 10 offers for that evening, and can't make another."
    expect offer(ann, fridays(2, 3), "Scouts", []) fails e and e.message == full
    _ = offer(ann, fridays(3, 3), "Scouts", [])
    expect revise_as(ann, newest(ann), [], dates: fridays(2, 3)) fails e and e.message == full
  })
}

test "an offer is revised up to 100 times, and can then still be withdrawn" with scenarios {
  play(() => {
    (_, ann) = (open_hall(), joined("ann"))
    id = offer(ann, [friday], "Scouts", [])
    for _ in 0..100 { revise_as(ann, newest(ann), []) }
    expect revise_as(ann, newest(ann), []) fails e and e.message.contains("can't be revised again")
    ann.send(Server.offers.withdraw(id))
  })
}

// ## Through the page

test "a visitor tries out a mix, joins, and makes an offer" with scenarios, test_tabs {
  play(() => {
    (_, tab) = (open_hall(), open_tab("/"))
    tab.resize(390, 800)
    tab.click("Friday, March 5, 2027")
    tab.click("Porch, $150")
    expect bill_on(tab) == "Rent $200, Chore credit −$150, Cash still due $50"
    expect tab.texts(css(".running-total b")) == ["$50"]
    tab.click("Gutters, $100")
    expect bill_on(tab) == "Rent $200, Chore credit −$200, Cash still due $0"
    expect tab.is_visible("The chores are worth $50 more than the rent. That isn't paid out.")

    tab.click("Sign in to make an offer")
    join_by_form(tab, "ann")
    expect bill_on(tab) == "Rent $200, Chore credit −$200, Cash still due $0"
    tab.click("Porch, $150")
    tab.click("Gutters, $100")
    tab.click("Ramp, $60")
    tab.type("Your group", "Scouts")
    tab.type("Extra dollars, to strengthen it", "-5")
    tab.click("Send this offer")
    expect tab.is_visible("Enter an amount from $0 to $100,000.")
    tab.type("Extra dollars, to strengthen it", "5")
    tab.click("Send this offer")
    expect bill_on(tab) == "Rent $200, Chore credit −$60, Extra cash $5, Cash offered $145"

    tab.click("Revise")
    tab.click("Porch, $150")
    tab.type("Extra dollars, to strengthen it", "")
    tab.click("Send the revised offer")
    expect bill_on(tab) == "Rent $200, Chore credit −$200, Cash offered $0"
    tab.click("Evenings")
    expect tab.texts(css(".badge")) == ["Open", "1 offer", "Yours is in", "Open"]
  })
}

test "a renter ticks other evenings, and the offer waits on each" with scenarios, test_tabs {
  play(() => {
    (_, ann) = (open_season(), joined("ann"))
    tab = ann.open_tab("/evenings/{friday}")
    offer_six_fridays(tab)
    expect bill_on(tab) == "Rent $1,200, Chore credit −$900, Cash offered $300"
    expect tab.is_visible("6 evenings, from Friday, March 5, 2027") and evenings_on(tab).size == 6
    tab.click("Evenings")
    expect tab.texts(css(".badge")).count(it => it == "1 offer") == 6
    expect waiting_counts(fridays(1, 6) + [saturday]) == [1, 1, 1, 1, 1, 1, 0]
  })
}

test "in place of the form, the committee is told who has to offer" with scenarios, test_tabs {
  play(() => {
    (_, _, tab) = (open_hall(), invited("tess", :committee), open_tab("/evenings/{friday}"))
    tab.type("Your group", "Band")
    tab.click("Sign in to make an offer")
    sign_in_by_form(tab, "tess", "a-password")

    // An earlier release linked to the form at this address.
    if each(false, true) { tab.visit("/evenings/{friday}?offering=true") }
    expect tab.screen().contains("someone else in your group has to offer")
    expect not tab.is_visible("Send this offer")
    expect tab.is_visible("No offers are waiting on this evening.")
  })
}

test "a renter who joins the committee can't send a form that was open, and can still withdraw"
    with scenarios, test_tabs {
  play(() => {
    (admin, ann) = (open_hall(), joined("ann"))
    id = offer(ann, [saturday], "Scouts", [])
    tab = ann.open_tab("/evenings/{friday}")
    tab.type("Your group", "Scouts")
    give_role(admin, "ann", :committee)
    tab.click("Send this offer")
    expect tab.screen().contains("someone else in your group has to offer")
    expect listed_evening(friday).waiting_count == 0

    tab.visit("/offers/{id}/revise")
    expect tab.screen().contains("someone else in your group has to offer")
    tab.visit("/offers/{id}")
    expect tab.screen().contains("This can't be accepted while you're on the committee.")
    expect not tab.is_visible("Revise")
    tab.click("Withdraw")
    tab.click("Withdraw it")
    expect newest(ann).standing is :withdrawn
  })
}

test "a price that goes up while an offer is being written stops it once"
    with scenarios, test_tabs {
  play(() => {
    (admin, ann) = (open_hall(), joined("ann"))
    tab = ann.open_tab("/evenings/{friday}")
    tab.type("Your group", "Scouts")
    change_evening(admin, friday, evening(900))
    wait(each(0s, 5s))
    tab.click("Send this offer")
    expect ann.send(Server.offers.mine()).is_empty() and tab.screen().contains("changed")
    tab.click("Send this offer")
    expect newest(ann).deal.cash() == 900
  })
}

test "another evening's price that goes up while an offer is being written stops it once"
    with scenarios, test_tabs {
  play(() => {
    (admin, ann) = (open_hall(), joined("ann"))
    tab = ann.open_tab("/evenings/{friday}")
    tab.type("Your group", "Scouts")
    tab.click("Add more evenings")
    tick(tab, saturday, "$300")
    change_evening(admin, saturday, evening(900))
    wait(each(0s, 5s))
    tab.click("Send this offer")
    expect ann.send(Server.offers.mine()).is_empty() and tab.screen().contains("changed")
    tab.click("Send this offer")
    expect newest(ann).deal.cash() == 1100
  })
}

test "a renter agrees to a new price without changing anything else" with scenarios, test_tabs {
  play(() => {
    (admin, ann) = (open_hall(), joined("ann"))
    id = offer(ann, [friday], "Scouts", ["Porch"])
    change_evening(admin, friday, evening(220))
    tab = ann.open_tab("/offers/{id}")
    expect tab.is_visible("The evening's price or hours have changed.")
    tab.click("Revise")
    tab.click("Send the revised offer")
    expect newest(ann).standing is :waiting and newest(ann).deal.cash() == 70
  })
}

test "a renter swaps an evening that has gone, and has to keep at least one"
    with scenarios, test_tabs {
  play(() => {
    (admin, ann) = (open_season(), joined("ann"))
    id = offer(ann, fridays(1, 2), "Scouts", ["Porch"])
    accept_as(admin, offer(joined("bo"), [friday_number(2)], "Choir", []))
    tab = ann.open_tab("/offers/{id}/revise")
    expect tab.is_visible("Friday, March 12, 2027 is no longer available.")
    tab.click("Leave them out")
    tick(tab, friday)
    tab.click("Send the revised offer")
    expect tab.is_visible("Pick from 1 to 26 evenings.")
    tick(tab, saturday, "$300")
    tick(tab, friday)
    tab.click("Send the revised offer")
    expect bill_on(tab) == "Rent $500, Chore credit −$150, Cash offered $350"
    expect newest(ann).deal.dates() == [friday, saturday] and newest(ann).standing is :waiting
  })
}

test "the bill follows each tick, even past the most chores that an offer can have"
    with scenarios, test_tabs {
  play(() => {
    (admin, ann) = (open_hall(), joined("ann"))
    for n in 1..=51 { _ = admin.send(Server.chores.add(chore("Chair {n}", 1))) }
    tab = ann.open_tab("/evenings/{friday}")
    tab.type("Your group", "Scouts")
    for n in 1..=51 {
      tab.click("Chair {n}, $1")
      expect bill_on(tab) == "Rent $200, Chore credit −${n}, Cash still due ${200 - n}"
    }

    tab.click("Send this offer")
    expect tab.is_visible("Pick up to 50 chores.")
    tab.click("Chair 1, $1")
    tab.click("Send this offer")
    expect newest(ann).deal.cash() == 150
  })
}
