import calls { Edit }
import tasks
import test_tabs { BrowserTab, css }
import server/scenarios { checkpoint, last_as_reply, wait }
import ../../share/hall_details { HallDetails }
import ../decisions
import ../hall
import ../helpers {
  accept_as, bill_on, book, call_off_as, cancel_as, friday, friday_number, fridays, give_role,
  invited, joined, mark_as, newest, offer, only_mail_to, open_hall, open_season, pay_as, refund_as,
  saturday, take_back_as,
}
import ../main { play }
import ../offers
import ../roles { Role }

with scenarios

test "a bill says how to pay, until it has been paid" with test_tabs {
  play(() => {
    (admin, ann, id) = book(open_hall(), [friday], "Scouts", [])
    _ = admin.send(
      Server.hall.update(Edit.of(HallDetails {}, HallDetails { how_to_pay: "See Walt." }))
    )
    expect ann.open_tab("/offers/{id}").is_visible("See Walt.")
    pay_as(admin, id, 200)
    expect not ann.open_tab("/offers/{id}").is_visible("See Walt.")
  })
}

test "a payment lowers what's due, and is due back if the booking is canceled" with test_tabs {
  play(() => {
    (admin, ann, id) = book(open_hall(), [friday], "Scouts", ["Ramp"])
    tab = admin.open_tab("/offers/{id}")
    tab.click("Record a payment")
    expect tab.value("Amount, in dollars") == "140.00"
    tab.type("Amount, in dollars", "140.01")
    tab.click("Record it")
    expect tab.screen().contains("That leaves $0.01 due back to Scouts.")
    tab.click("Go back")
    tab.type("Amount, in dollars", "100")
    tab.click("Record it")
    expect bill_on(tab) == "Rent $200, Chore credit −$60, Paid −$100, Cash still due $40"
    expect ann.open_tab("/my-offers").texts(css(".badge")) == ["Booked", "$40 still due"]

    tab.click("Cancel the booking")
    tab.click("Cancel this booking")
    expect bill_on(tab) == "Paid −$100, Refund due $100"
    expect ann.open_tab("/my-offers").texts(css(".badge")) == ["Canceled", "$100 due back"]
    tab.click("Refund or correct a payment")
    tab.type("Amount, in dollars", "101")
    tab.click("Record it")
    expect tab.has_text(css("dialog"), "That's more than the $100 that was paid.")
    tab.type("Amount, in dollars", "100")
    tab.click("Record it")
    expect bill_on(tab) == "Cash still due $0"
  })
}

fn enter(tab: BrowserTab, button: Str, amount: Str, note: Str = "") {
  tab.click(button)
  tab.type("Amount, in dollars", amount)
  tab.type("Note", note)
  tab.click("Record it")
}

test "an overstated refund is taken back, up to what's left of it" with test_tabs {
  play(() => {
    (admin, ann, id) = book(open_hall(), [friday], "Scouts", ["Porch"])
    mark_as(admin, id, "Porch", :missed)
    pay_as(admin, id, 200)
    mark_as(admin, id, "Porch", :done)
    tab = admin.open_tab("/offers/{id}")
    expect not tab.is_visible("Take back a refund")
    enter(tab, "Refund or correct a payment", "150")
    expect bill_on(tab) == "Rent $200, Chore credit −$150, Paid −$50, Cash still due $0"

    enter(tab, "Take back a refund", "150.01")
    expect tab.has_text(css("dialog"), "That's more than the $150 that can be taken back.")
    tab.click("Cancel")
    wait(20s)
    since = checkpoint()
    enter(tab, "Take back a refund", "135", note: "It was $15.")
    own = ann.open_tab("/offers/{id}")
    expect bill_on(own) == "Rent $200, Chore credit −$150, Paid −$185, Refund due $135"
    expect own.texts(css(".history p"))[..2]
      == ["$135 of refunds taken back. It was $15.", "$150 refunded."]
    expect not own.is_visible("Take back a refund")
    expect admin.open_tab("/desk").texts(css(".stats .cash dd"))
      == ["$185", "$135 of it is due back", "$0"]
    wait(20s)
    expect last_as_reply(since.outgoing_calls("MAIL ann@example.com")).body
      .starts_with("$135 of refunds taken back. It was $15.")

    enter(tab, "Take back a refund", "15.01")
    expect tab.has_text(css("dialog"), "That's more than the $15 that can be taken back.")
    expect newest(ann).paid == 185
  })
}

test "a check for more than is due is recorded once it's confirmed, and only once" with test_tabs {
  // The second member's screen may have caught up, and they may already be at the question.
  (pause, is_asked_early) = (each(0s, 2m), each(false, true))
  play(() => {
    ((admin, ann, id), (pat, _)) =
      (book(open_season(), fridays(1, 3), "Choir", []), invited("pat", :committee))
    call_off_as(admin, id, friday_number(2))
    wait(20s)
    (tab, other, since) =
      (admin.open_tab("/offers/{id}"), pat.open_tab("/offers/{id}"), checkpoint())
    other.click("Record a payment")
    other.type("Amount, in dollars", "600")
    if is_asked_early { other.click("Record it") }

    enter(tab, "Record a payment", "600", note: "Check 12")
    expect tab.screen().contains("That leaves $200 due back to Choir.")
    tab.click("Go back")
    expect newest(ann).paid == 0
    tab.click("Record it")
    tab.click("Record it anyway")
    expect bill_on(tab) == "Rent $400, Chore credit $0, Paid −$600, Refund due $200"

    wait(pause)
    if not is_asked_early { other.click("Record it") }
    other.click("Record it anyway")
    expect newest(ann).paid == 600 and other.screen().contains("changed")
    expect ann.open_tab("/offers/{id}").texts(css(".history p"))[0] == "$600 paid. Check 12"
    expect only_mail_to("ann", since).starts_with("$600 paid. Check 12")
    expect admin.open_tab("/desk").texts(css(".stats .cash dd"))
      == ["$600", "$200 of it is due back", "$0"]

    refund_as(admin, id, 200)
    expect newest(ann).balance == 0
    expect admin.open_tab("/desk").texts(css(".stats .cash dd")) == ["$400", "$0"]
  })
}

test "a miss uses up what was due back, and settles the booking" with test_tabs {
  play(() => {
    (admin, ann, id) = book(open_season(), [friday], "Choir", ["Porch"])
    tab = admin.open_tab("/offers/{id}")
    enter(tab, "Record a payment", "200")
    expect tab.screen().contains("That leaves $150 due back to Choir.")
    tab.click("Record it anyway")
    tab.click("Mark Porch missed")
    expect bill_on(ann.open_tab("/offers/{id}"))
      == "Rent $200, Chore credit −$150, Missed chores $150, Paid −$200, Cash still due $0"
    desk = admin.open_tab("/desk")
    expect desk.texts(css(".stats .cash dd")) == ["$200", "$0"]
    expect desk.texts(css("tbody .status")) == ["Settled"]
  })
}

test "money that comes after a cancellation is recorded, and adds to what's due back"
    with test_tabs {
  play(() => {
    (admin, bo) = (open_season(), joined("bo"))
    id = offer(bo, [friday_number(4)], "Band", [])
    accept_as(admin, id)
    cancel_as(admin, id)
    tab = admin.open_tab("/offers/{id}")
    for (amount, due_back) in [("50", "$50"), ("20", "$70")] {
      enter(tab, "Record a payment", amount)
      expect tab.screen().contains("That leaves {due_back} due back to Band.")
      tab.click("Record it anyway")
      expect bill_on(tab) == "Paid −{due_back}, Refund due {due_back}"
    }
  })
}

test "a payment is refused on an offer that isn't a booking, or if its excess isn't confirmed"
    with test_tabs {
  ending = each("waiting", "declined", "withdrawn")
  play(() => {
    (admin, ann, _) = book(open_hall(), [friday], "Scouts", [])
    seen = Seen.of(newest(ann))
    expect admin.send(Server.bookings.record_payment(seen, 250, "", each(0, 49.99, 250))) fails e
      and e.message == "That leaves $50 due back, which has to be confirmed."

    id = offer(ann, [saturday], "Scouts", [])
    if ending == "declined" {
      admin.send(Server.decisions.decline(Seen.of(newest(ann)), ""))
    }

    if ending == "withdrawn" { ann.send(Server.offers.withdraw(id)) }
    expect admin.send(Server.bookings.record_payment(Seen.of(newest(ann)), 50, "", 50)) fails e
      and e.message == "That offer hasn't been accepted."
    expect not admin.open_tab("/offers/{id}").is_visible("Record a payment")
  })
}

table MoneyForm | button: Str                   | remedy: Str {
  payment       | "Record a payment"            | "Refund or correct a payment"
  refund        | "Refund or correct a payment" | "Take back a refund"
  taking_back   | "Take back a refund"          | "Refund or correct a payment"
}

type Tens = Int where 1 <= it <= 5

test "any money that's entered by mistake can be corrected, and both lines stay" (tens: Tens)
    with test_tabs {
  set_time_limit(5m)
  (form, is_canceled) = (each(MoneyForm.all), each(false, true))
  play(() => {
    (admin, ann, id) = book(open_hall(), [friday], "Scouts", [])
    pay_as(admin, id, 150)
    tab = admin.open_tab("/offers/{id}")
    enter(tab, MoneyForm.refund.button, "50")
    (bill, lines) = (bill_on(tab), tab.count(css(".history p")))
    enter(tab, form.button, "{10 * tens}")
    expect bill_on(tab) != bill
    if is_canceled {
      tab.click("Cancel the booking")
      tab.click("Cancel this booking")
    }

    enter(tab, form.remedy, "{10 * tens}")
    expect newest(ann).paid == 100 and newest(ann).balance == if is_canceled { -100 } else { 100 }
    expect tab.count(css(".history p")) == lines + if is_canceled { 3 } else { 2 }
  })
}

test "a payment is recorded once, whatever the network does" with test_tabs {
  play(() => {
    (admin, ann, id) = book(open_hall(), [friday], "Scouts", [])
    tab = admin.open_tab("/offers/{id}")
    tab.click("Record a payment")
    tab.type("Amount, in dollars", "50")
    tab.set_network(each(:lost_request(1), :lost_reply(1), :repeat(5s)))
    tab.click("Record it")
    wait(45s)
    expect newest(ann).paid == 50 and not tab.is_visible("Record it")
  })
}

test "if two people record the same check at once, it counts once" {
  (amount, due_back): (Amount, Usd) = each((50, 0), (250, 50))
  play(() => {
    ((admin, ann, _), (pat, _)) =
      (book(open_hall(), [friday], "Scouts", []), invited("pat", :committee))
    (treasurers, seen) = ([admin, pat], Seen.of(newest(ann)))
    simulate(only: [], () => {
      _ = tasks.map_index(
        2,
        i => treasurers[i].post_call(Server.bookings.record_payment(seen, amount, "", due_back)),
      )
    })

    expect newest(ann).paid == amount
  })
}

test "if two people take back the same refund at once, it counts once" {
  play(() => {
    ((admin, ann, id), (pat, _)) =
      (book(open_hall(), [friday], "Scouts", []), invited("pat", :committee))
    pay_as(admin, id, 200)
    refund_as(admin, id, 150)
    (treasurers, seen) = ([admin, pat], Seen.of(newest(ann)))
    simulate(only: [], () => {
      _ = tasks.map_index(
        2,
        i => treasurers[i].post_call(Server.bookings.take_back_refund(seen, 50, "")),
      )
    })

    expect newest(ann).paid == 100
  })
}

test "nobody takes back a refund on their own booking, even from the committee" {
  play(() => {
    (admin, ann, id) = book(open_hall(), [friday], "Scouts", [])
    pay_as(admin, id, 50)
    refund_as(admin, id, 50)
    give_role(admin, "ann", each(Role.all))
    expect take_back_as(ann, id, 50) fails e and e.kind is :forbidden
    take_back_as(admin, id, 0.01)
    expect newest(ann).paid == 0.01
  })
}

test "a renter can't record money on their booking, or cancel it" {
  play(() => {
    (admin, ann, id) = book(open_hall(), [friday], "Scouts", [])
    pay_as(admin, id, 50)
    expect pay_as(ann, id, 150) fails e and e.kind is :forbidden
    expect ann.send(Server.bookings.record_refund(Seen.of(newest(ann)), 50, "")) fails e
      and e.kind is :forbidden
    expect cancel_as(ann, id) fails e and e.kind is :forbidden
  })
}
