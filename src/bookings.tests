import calls { Edit }
import tasks
import test_tabs { BrowserTab, css }
import server/scenarios { TestClient, checkpoint, kill, last_as_reply, start, wait }
import ../share/evening_terms { Terms }
import ../share/hall_details { HallDetails }
import ../share/money { Extra }
import ../share/samples { terms }
import ./chores { Progress }
import ./decisions
import ./evenings
import ./hall
import ./helpers {
  accept_as, are_booked, bill_on, book, call_off_as, cancel_as, change_evening, chore, evening,
  evenings_on, friday, friday_number, fridays, give_role, invited, joined, listed_chore, mark_as,
  move_as, newest, offer, only_mail_to, open_hall, open_season, pay_as, reading_for, refund_as,
  revise_as, saturday, signed_in, summary_of, take_back_as, take_down_as,
}
import ./main { play }
import ./offers
import ./roles { Role }
import ./desk

with scenarios

test "a missed chore adds back only what it saved, and the mark can be undone" with test_tabs {
  play(() => {
    (admin, ann, id) = book(open_hall(), [friday], "Scouts", ["Porch", "Gutters"])
    tab = admin.open_tab("/offers/{id}")
    expect tab.texts(css(".stake"))
      == ["Missing it now would add $100.", "Missing it now would add $50."]
    expect tab.texts(css(".legend span")) == ["100% in work", "0% in cash"]
    tab.click("Mark Gutters missed")
    expect bill_on(tab) == "Rent $200, Chore credit −$200, Missed chores $50, Cash still due $50"
    expect tab.texts(css(".stake")) == ["Missing it now would add $150."]
    expect tab.texts(css(".legend span")) == ["75% in work", "25% in cash"]
    tab.click("Mark Porch missed")
    expect bill_on(tab) == "Rent $200, Chore credit −$200, Missed chores $200, Cash still due $200"
    tab.click("Undo Gutters")
    tab.click("Mark Gutters done")

    own = ann.open_tab("/offers/{id}")
    expect bill_on(own) == "Rent $200, Chore credit −$200, Missed chores $100, Cash still due $100"
    expect own.count(css(".pledges button")) == 0
    expect own.texts(css(".history p"))[..4] == [
      "“Gutters” was done.",
      "“Gutters” is to be done after all. That takes off $100.",
      "“Porch” was missed. That adds back $150.",
      "“Gutters” was missed. That adds back $50.",
    ]
  })
}

test "a done chore stays taken, and a missed one can go to another offer" with test_tabs {
  play(() => {
    ((admin, _, scouts), bo) =
      (book(open_hall(), [friday], "Scouts", ["Porch", "Gutters", "Ramp"]), joined("bo"))
    mark_as(admin, scouts, "Porch", :done)
    mark_as(admin, scouts, "Gutters", :missed)
    tab = admin.open_tab("/chores")
    expect tab.texts(css("tbody strong")) == ["Gutters", "Ramp", "Porch"]
    expect tab.texts(css("tbody .status")) == ["Open", "Promised", "Done"]
    expect tab.is_visible("Edit Gutters") and not tab.is_visible("Edit Ramp")

    expect offer(bo, [saturday], "Choir", ["Porch"]) fails e and e.message.contains("another offer")
    accept_as(admin, offer(bo, [saturday], "Choir", ["Gutters"]))
    expect mark_as(admin, scouts, "Gutters", :done) fails e and e.message.contains("stays missed")
  })
}

test "a miss isn't undone while its chore is reworded or repriced" {
  (outcome, changed) =
    (each(Outcome.to_do, :done), each(chore("Rebuild", 150), chore("Porch", 900)))
  play(() => {
    ((admin, ann, id), porch) =
      (book(open_hall(), [friday], "Scouts", ["Porch"]), listed_chore("Porch"))
    mark_as(admin, id, "Porch", :missed)
    _ = admin.send(Server.chores.update(porch.id, Edit.of(porch.chore, changed)))

    seen = Seen.of(newest(ann))
    expect admin.send(Server.bookings.mark(seen, porch.id, outcome)) fails e
      and e.message == "The wording or the credit of “Porch” has changed. It stays missed."
    expect listed_chore(changed.job.title).progress is :open and newest(ann).balance == 200

    // How urgent a chore is isn't part of the deal.
    var restored = copy porch.chore
    restored.is_urgent = true
    _ = admin.send(Server.chores.update(porch.id, Edit.of(changed, restored)))
    mark_as(admin, id, "Porch", outcome)
    expect newest(ann).balance == 50
  })
}

test "undoing a miss puts a removed chore back on the list, for just one booking" {
  (outcome, progress) = each((Outcome.done, Progress.done), (Outcome.to_do, Progress.promised))
  play(() => {
    (admin, ann, bo) = (open_hall(saturday_price: 200), joined("ann"), joined("bo"))
    for (renter, date) in [(copy ann, friday), (copy bo, saturday)] {
      id = offer(renter, [date], "Club", ["Porch"])
      accept_as(admin, id)
      mark_as(admin, id, "Porch", :missed)
      expect newest(renter).balance == 200
    }

    porch = listed_chore("Porch")
    urgent = chores.Chore { ..porch.chore, is_urgent: true }
    _ = admin.send(Server.chores.update(porch.id, Edit.of(porch.chore, urgent)))
    admin.send(Server.chores.remove(porch.id, Seen.of(urgent)))
    admin.send(Server.bookings.mark(Seen.of(newest(ann)), porch.id, outcome))
    expect newest(ann).balance == 50
    listed = admin.send(Server.chores.list()).filter(it => it.chore.job.title == "Porch")
    expect listed.map(it => (it.chore, it.progress))
      == [(chores.Chore { job: porch.chore.job, due: friday, is_urgent: false }, progress)]

    expect mark_as(admin, newest(bo).id, "Porch", outcome) fails e
      and e.message == "“Porch” has gone to another offer. It stays missed."
    expect newest(bo).balance == 200
  })
}

test "the committee sees how a renter's earlier chores went" with test_tabs {
  play(() => {
    (admin, ann, id) = book(open_hall(), [friday], "Scouts", ["Porch", "Gutters", "Ramp"])
    for title in ["Porch", "Ramp"] { mark_as(admin, id, title, :done) }
    mark_as(admin, id, "Gutters", :missed)
    _ = offer(ann, [saturday], "Scouts", [])
    expect admin.open_tab("/evenings/{saturday}").is_visible("Past chores: 2 done, 1 missed")
  })
}

test "a chore is only marked on its booking, and never by the person who promised it" {
  play(() => {
    ((admin, ann, scouts), pat) = (book(open_hall(), [friday], "Scouts", ["Porch"]), joined("pat"))
    expect mark_as(ann, scouts, "Porch", :done) fails e and e.kind is :forbidden
    expect mark_as(admin, scouts, "Ramp", :done) fails e and e.message.contains("isn't part of")

    own = offer(pat, [saturday], "Pat's band", ["Ramp"])
    expect mark_as(admin, own, "Ramp", :done) fails e and e.message.contains("hasn't been accepted")
    accept_as(admin, own)
    give_role(admin, "pat", :committee)
    expect mark_as(pat, own, "Ramp", :done) fails e and e.message.contains("your own offer")
    mark_as(admin, own, "Ramp", :done)
  })
}

test "a booked evening says so, and is only linked to its booking for its own renter"
    with test_tabs {
  play(() => {
    (_, ann, _) = book(open_hall(), [friday], "Scouts", [])
    expect ann.open_tab("/").texts(css(".badge")) == ["Booked for you", "Open"]
    other = joined("bo").open_tab("/")
    expect other.texts(css(".badge")) == ["Booked", "Open"]
    other.click("Friday, March 5, 2027")
    expect other.is_visible("This evening is no longer taking offers.")
  })
}

// ## Money

test "a bill says how to pay, until it has been paid" with test_tabs {
  play(() => {
    (admin, ann, id) = book(open_hall(), [friday], "Scouts", [])
    _ = admin.send(
      Server.hall.update(Edit.of(HallDetails {}, HallDetails { how_to_pay: "See Walt." }))
    )
    expect ann.open_tab("/offers/{id}").is_visible("See Walt.")
    pay_as(admin, id, 200)
    expect not ann.open_tab("/offers/{id}").is_visible("See Walt.")
  })
}

test "a payment lowers what's due, and is due back if the booking is canceled" with test_tabs {
  play(() => {
    (admin, ann, id) = book(open_hall(), [friday], "Scouts", ["Ramp"])
    tab = admin.open_tab("/offers/{id}")
    tab.click("Record a payment")
    expect tab.value("Amount, in dollars") == "140.00"
    tab.type("Amount, in dollars", "140.01")
    tab.click("Record it")
    expect tab.screen().contains("That leaves $0.01 due back to Scouts.")
    tab.click("Go back")
    tab.type("Amount, in dollars", "100")
    tab.click("Record it")
    expect bill_on(tab) == "Rent $200, Chore credit −$60, Paid −$100, Cash still due $40"
    expect ann.open_tab("/my-offers").texts(css(".badge")) == ["Booked", "$40 still due"]

    tab.click("Cancel the booking")
    tab.click("Cancel this booking")
    expect bill_on(tab) == "Paid −$100, Refund due $100"
    expect ann.open_tab("/my-offers").texts(css(".badge")) == ["Canceled", "$100 due back"]
    tab.click("Refund or correct a payment")
    tab.type("Amount, in dollars", "101")
    tab.click("Record it")
    expect tab.has_text(css("dialog"), "That's more than the $100 that was paid.")
    tab.type("Amount, in dollars", "100")
    tab.click("Record it")
    expect bill_on(tab) == "Cash still due $0"
  })
}

fn enter(tab: BrowserTab, button: Str, amount: Str, note: Str = "") {
  tab.click(button)
  tab.type("Amount, in dollars", amount)
  tab.type("Note", note)
  tab.click("Record it")
}

test "an overstated refund is taken back, up to what's left of it" with test_tabs {
  play(() => {
    (admin, ann, id) = book(open_hall(), [friday], "Scouts", ["Porch"])
    mark_as(admin, id, "Porch", :missed)
    pay_as(admin, id, 200)
    mark_as(admin, id, "Porch", :done)
    tab = admin.open_tab("/offers/{id}")
    expect not tab.is_visible("Take back a refund")
    enter(tab, "Refund or correct a payment", "150")
    expect bill_on(tab) == "Rent $200, Chore credit −$150, Paid −$50, Cash still due $0"

    enter(tab, "Take back a refund", "150.01")
    expect tab.has_text(css("dialog"), "That's more than the $150 that can be taken back.")
    tab.click("Cancel")
    wait(20s)
    since = checkpoint()
    enter(tab, "Take back a refund", "135", note: "It was $15.")
    own = ann.open_tab("/offers/{id}")
    expect bill_on(own) == "Rent $200, Chore credit −$150, Paid −$185, Refund due $135"
    expect own.texts(css(".history p"))[..2]
      == ["$135 of refunds taken back. It was $15.", "$150 refunded."]
    expect not own.is_visible("Take back a refund")
    expect admin.open_tab("/desk").texts(css(".stats .cash dd"))
      == ["$185", "$135 of it is due back", "$0"]
    wait(20s)
    expect last_as_reply(since.outgoing_calls("MAIL ann@example.com")).body
      .starts_with("$135 of refunds taken back. It was $15.")

    enter(tab, "Take back a refund", "15.01")
    expect tab.has_text(css("dialog"), "That's more than the $15 that can be taken back.")
    expect newest(ann).paid == 185
  })
}

test "a check for more than is due is recorded once it's confirmed, and only once" with test_tabs {
  // The second member's screen may have caught up, and they may already be at the question.
  (pause, is_asked_early) = (each(0s, 2m), each(false, true))
  play(() => {
    ((admin, ann, id), (pat, _)) =
      (book(open_season(), fridays(1, 3), "Choir", []), invited("pat", :committee))
    call_off_as(admin, id, friday_number(2))
    wait(20s)
    (tab, other, since) =
      (admin.open_tab("/offers/{id}"), pat.open_tab("/offers/{id}"), checkpoint())
    other.click("Record a payment")
    other.type("Amount, in dollars", "600")
    if is_asked_early { other.click("Record it") }

    enter(tab, "Record a payment", "600", note: "Check 12")
    expect tab.screen().contains("That leaves $200 due back to Choir.")
    tab.click("Go back")
    expect newest(ann).paid == 0
    tab.click("Record it")
    tab.click("Record it anyway")
    expect bill_on(tab) == "Rent $400, Chore credit $0, Paid −$600, Refund due $200"

    wait(pause)
    if not is_asked_early { other.click("Record it") }
    other.click("Record it anyway")
    expect newest(ann).paid == 600 and other.screen().contains("changed")
    expect ann.open_tab("/offers/{id}").texts(css(".history p"))[0] == "$600 paid. Check 12"
    expect only_mail_to("ann", since).starts_with("$600 paid. Check 12")
    expect admin.open_tab("/desk").texts(css(".stats .cash dd"))
      == ["$600", "$200 of it is due back", "$0"]

    refund_as(admin, id, 200)
    expect newest(ann).balance == 0
    expect admin.open_tab("/desk").texts(css(".stats .cash dd")) == ["$400", "$0"]
  })
}

test "a miss uses up what was due back, and settles the booking" with test_tabs {
  play(() => {
    (admin, ann, id) = book(open_season(), [friday], "Choir", ["Porch"])
    tab = admin.open_tab("/offers/{id}")
    enter(tab, "Record a payment", "200")
    expect tab.screen().contains("That leaves $150 due back to Choir.")
    tab.click("Record it anyway")
    tab.click("Mark Porch missed")
    expect bill_on(ann.open_tab("/offers/{id}"))
      == "Rent $200, Chore credit −$150, Missed chores $150, Paid −$200, Cash still due $0"
    desk = admin.open_tab("/desk")
    expect desk.texts(css(".stats .cash dd")) == ["$200", "$0"]
    expect desk.texts(css("tbody .status")) == ["Settled"]
  })
}

test "money that comes after a cancellation is recorded, and adds to what's due back"
    with test_tabs {
  play(() => {
    (admin, bo) = (open_season(), joined("bo"))
    id = offer(bo, [friday_number(4)], "Band", [])
    accept_as(admin, id)
    cancel_as(admin, id)
    tab = admin.open_tab("/offers/{id}")
    for (amount, due_back) in [("50", "$50"), ("20", "$70")] {
      enter(tab, "Record a payment", amount)
      expect tab.screen().contains("That leaves {due_back} due back to Band.")
      tab.click("Record it anyway")
      expect bill_on(tab) == "Paid −{due_back}, Refund due {due_back}"
    }
  })
}

test "a payment is refused on an offer that isn't a booking, or if its excess isn't confirmed"
    with test_tabs {
  ending = each("waiting", "declined", "withdrawn")
  play(() => {
    (admin, ann, _) = book(open_hall(), [friday], "Scouts", [])
    seen = Seen.of(newest(ann))
    expect admin.send(Server.bookings.record_payment(seen, 250, "", each(0, 49.99, 250))) fails e
      and e.message == "That leaves $50 due back, which has to be confirmed."

    id = offer(ann, [saturday], "Scouts", [])
    if ending == "declined" {
      admin.send(Server.decisions.decline(Seen.of(newest(ann)), ""))
    }

    if ending == "withdrawn" { ann.send(Server.offers.withdraw(id)) }
    expect admin.send(Server.bookings.record_payment(Seen.of(newest(ann)), 50, "", 50)) fails e
      and e.message == "That offer hasn't been accepted."
    expect not admin.open_tab("/offers/{id}").is_visible("Record a payment")
  })
}

table MoneyForm | button: Str                   | remedy: Str {
  payment       | "Record a payment"            | "Refund or correct a payment"
  refund        | "Refund or correct a payment" | "Take back a refund"
  taking_back   | "Take back a refund"          | "Refund or correct a payment"
}

type Tens = Int where 1 <= it <= 5

test "any money that's entered by mistake can be corrected, and both lines stay" (tens: Tens)
    with test_tabs {
  set_time_limit(5m)
  (form, is_canceled) = (each(MoneyForm.all), each(false, true))
  play(() => {
    (admin, ann, id) = book(open_hall(), [friday], "Scouts", [])
    pay_as(admin, id, 150)
    tab = admin.open_tab("/offers/{id}")
    enter(tab, MoneyForm.refund.button, "50")
    (bill, lines) = (bill_on(tab), tab.count(css(".history p")))
    enter(tab, form.button, "{10 * tens}")
    expect bill_on(tab) != bill
    if is_canceled {
      tab.click("Cancel the booking")
      tab.click("Cancel this booking")
    }

    enter(tab, form.remedy, "{10 * tens}")
    expect newest(ann).paid == 100 and newest(ann).balance == if is_canceled { -100 } else { 100 }
    expect tab.count(css(".history p")) == lines + if is_canceled { 3 } else { 2 }
  })
}

test "a payment is recorded once, whatever the network does" with test_tabs {
  play(() => {
    (admin, ann, id) = book(open_hall(), [friday], "Scouts", [])
    tab = admin.open_tab("/offers/{id}")
    tab.click("Record a payment")
    tab.type("Amount, in dollars", "50")
    tab.set_network(each(:lost_request(1), :lost_reply(1), :repeat(5s)))
    tab.click("Record it")
    wait(45s)
    expect newest(ann).paid == 50 and not tab.is_visible("Record it")
  })
}

test "if two people record the same check at once, it counts once" {
  (amount, due_back): (Amount, Usd) = each((50, 0), (250, 50))
  play(() => {
    ((admin, ann, _), (pat, _)) =
      (book(open_hall(), [friday], "Scouts", []), invited("pat", :committee))
    (treasurers, seen) = ([admin, pat], Seen.of(newest(ann)))
    simulate(only: [], () => {
      _ = tasks.map_index(
        2,
        i => treasurers[i].post_call(Server.bookings.record_payment(seen, amount, "", due_back)),
      )
    })

    expect newest(ann).paid == amount
  })
}

test "if two people take back the same refund at once, it counts once" {
  play(() => {
    ((admin, ann, id), (pat, _)) =
      (book(open_hall(), [friday], "Scouts", []), invited("pat", :committee))
    pay_as(admin, id, 200)
    refund_as(admin, id, 150)
    (treasurers, seen) = ([admin, pat], Seen.of(newest(ann)))
    simulate(only: [], () => {
      _ = tasks.map_index(
        2,
        i => treasurers[i].post_call(Server.bookings.take_back_refund(seen, 50, "")),
      )
    })

    expect newest(ann).paid == 100
  })
}

test "nobody takes back a refund on their own booking, even from the committee" {
  play(() => {
    (admin, ann, id) = book(open_hall(), [friday], "Scouts", [])
    pay_as(admin, id, 50)
    refund_as(admin, id, 50)
    give_role(admin, "ann", each(Role.all))
    expect take_back_as(ann, id, 50) fails e and e.kind is :forbidden
    take_back_as(admin, id, 0.01)
    expect newest(ann).paid == 0.01
  })
}

test "a renter can't record money on their booking, or cancel it" {
  play(() => {
    (admin, ann, id) = book(open_hall(), [friday], "Scouts", [])
    pay_as(admin, id, 50)
    expect pay_as(ann, id, 150) fails e and e.kind is :forbidden
    expect ann.send(Server.bookings.record_refund(Seen.of(newest(ann)), 50, "")) fails e
      and e.kind is :forbidden
    expect cancel_as(ann, id) fails e and e.kind is :forbidden
  })
}

test "canceling frees the evening and the unfinished chores, but not the finished ones" {
  play(() => {
    (admin, ann, id) = book(open_hall(), [friday], "Scouts", ["Porch", "Ramp"])
    mark_as(admin, id, "Porch", :done)
    cancel_as(admin, id)
    expect cancel_as(admin, id) fails e and e.message == "That booking has been canceled."
    expect mark_as(admin, id, "Ramp", :done) fails e and e.message.contains("canceled")
    expect listed_chore("Porch").progress is :done and newest(ann).balance == 0
    accept_as(admin, offer(joined("bo"), [friday], "Choir", ["Ramp"]))
  })
}

test "a wrong done is undone after a cancellation, and the chore can be offered again"
    with test_tabs {
  play(() => {
    (admin, ann, bo) = (open_hall(saturday_price: 200), joined("ann"), joined("bo"))
    id = offer(ann, [friday], "Scouts", ["Porch"])
    accept_as(admin, id)
    mark_as(admin, id, "Porch", :done)
    pay_as(admin, id, 50)
    cancel_as(admin, id)
    refund_as(admin, id, 50)
    take_back_as(admin, id, 45)
    expect admin.open_tab("/desk").texts(css(".stats .work dd")) == ["$150", "$0"]
    expect mark_as(admin, id, "Porch", :missed) fails e and e.message.contains("canceled")
    expect ann.open_tab("/offers/{id}").count(css(".pledges button")) == 0

    tab = admin.open_tab("/offers/{id}")
    expect bill_on(tab) == "Paid −$45, Refund due $45"
    tab.click("Undo Porch")
    tab.click("Undo it")
    expect bill_on(tab) == "Paid −$45, Refund due $45"
    expect tab.texts(css(".history p"))[0] == "“Porch” no longer counts as done."
    expect tab.count(css(".pledges button")) == 0 and listed_chore("Porch").progress is :open
    expect admin.open_tab("/desk").texts(css(".stats .work dd")) == ["$0", "$0"]
    for outcome in Outcome.all {
      expect mark_as(admin, id, "Porch", outcome) fails e and e.message.contains("canceled")
    }

    accept_as(admin, offer(bo, [saturday], "Choir", ["Porch"]))
    expect newest(bo).balance == 50
  })
}

// ## Several evenings

test "a miss adds back what it saved on the whole rent" {
  play(() => {
    (admin, ann, id) = book(open_season(), fridays(1, 5), "Choir", ["Roof", "Porch"], extra: 20)
    expect newest(ann).balance == 20
    mark_as(admin, id, "Porch", :missed)
    expect newest(ann).balance == 120
    mark_as(admin, id, "Roof", :missed)
    expect newest(ann).balance == 1020
    mark_as(admin, id, "Porch", :done)
    expect newest(ann).balance == 870
  })
}

fn choose_to_call_off(tab: BrowserTab, label: Str) -> Text {
  tab.click("Call off an evening")
  tab.type("Evening", "{label}, $200")
  tab.texts(css(".cash-change")).join("")
}

test "calling off an evening frees it, and the bill is worked out again" with test_tabs {
  play(() => {
    ((admin, ann, id), bo) = (book(open_season(), fridays(1, 6), "Choir", ["Roof"]), joined("bo"))
    mark_as(admin, id, "Roof", :done)
    pay_as(admin, id, 300)
    wait(20s)
    (tab, since) = (admin.open_tab("/offers/{id}"), checkpoint())
    expect choose_to_call_off(tab, "Friday, March 12, 2027")
      == "That takes $200 off the cash, and leaves $200 due back."
    tab.type("A reason for the group, if you like", "The boiler is out.")
    expect newest(ann).balance == 0
    tab.click("Call off this evening")
    expect bill_on(tab) == "Rent $1,000, Chore credit −$900, Paid −$300, Refund due $200"
    second = "Friday, March 12, 2027 was called off. That takes off $200. The boiler is out."
    expect only_mail_to("ann", since).starts_with(second)
    accept_as(admin, offer(bo, [friday_number(2)], "Band", []))

    expect choose_to_call_off(tab, "Friday, March 19, 2027")
      == "That takes $100 off the cash, and leaves $300 due back."
    tab.click("Call off this evening")
    expect newest(ann).balance == -300
    expect choose_to_call_off(tab, "Friday, March 26, 2027")
      == "The chores cover the rent, so the cash doesn't change. That leaves $300 due back."
    tab.click("Call off this evening")
    expect newest(ann).balance == -300

    mark_as(admin, id, "Roof", :missed)
    own = ann.open_tab("/offers/{id}")
    expect bill_on(own)
      == "Rent $600, Chore credit −$600, Missed chores $600, Paid −$300, Cash still due $300"
    expect own.texts(css(".history p"))[..4] == [
      "“Roof” was missed. That adds back $600.",
      "Friday, March 26, 2027 was called off.",
      "Friday, March 19, 2027 was called off. That takes off $100.",
      second,
    ]
    expect evenings_on(own).size == 3 and not own.is_visible("Call off an evening")
    expect are_booked(fridays(1, 6)) == [true, true, false, false, true, true]

    expect call_off_as(admin, id, friday_number(2)) fails e and e.message.contains("isn't part of")
    expect call_off_as(admin, newest(bo).id, friday_number(2)) fails e
      and e.message.contains("only evening")
    expect not admin.open_tab("/offers/{newest(bo).id}").is_visible("Call off an evening")
  })
}

test "a past evening can be called off, and a chore that's put back is due on the first that's left" {
  play(() => {
    (_, _, id) = book(open_season(), fridays(1, 3), "Choir", ["Porch"])
    wait(24h * 5)
    (admin, porch) = (signed_in("admin"), listed_chore("Porch"))
    call_off_as(admin, id, friday)
    expect summary_of(admin, id).balance == 250
    mark_as(admin, id, "Porch", :missed)
    admin.send(Server.chores.remove(porch.id, Seen.of(porch.chore)))
    admin.send(Server.bookings.mark(Seen.of(summary_of(admin, id)), porch.id, :to_do))
    expect listed_chore("Porch").chore.due == friday_number(2)
  })
}

test "nobody calls off an evening of their own booking, or of what isn't a standing one"
    with test_tabs {
  play(() => {
    (admin, ann, id) = book(open_season(), fridays(1, 3), "Choir", [])
    give_role(admin, "ann", each(Role.all))
    expect call_off_as(ann, id, friday) fails e and e.kind is :forbidden
    waiting = offer(joined("bo"), fridays(4, 5), "Band", [])
    expect call_off_as(admin, waiting, friday_number(4)) fails e
      and e.message.contains("hasn't been accepted")

    tab = admin.open_tab("/offers/{id}")
    tab.click("Cancel the booking")
    expect tab.screen().contains("This ends the whole booking, past evenings included.")
    tab.click("Cancel every evening")
    expect are_booked(fridays(1, 3)) == [false, false, false] and evenings_on(tab).size == 3
    expect call_off_as(admin, id, friday) fails e and e.message.contains("canceled")
  })
}

test "an evening isn't called off at a change in cash that's out of date" with test_tabs {
  play(() => {
    (admin, ann, id) = book(open_season(), fridays(1, 2), "Choir", ["Roof"])
    tab = admin.open_tab("/offers/{id}")
    expect choose_to_call_off(tab, "Friday, March 5, 2027").contains("doesn't change")
    mark_as(admin, id, "Roof", :missed)
    wait(each(0s, 5s))
    tab.click("Call off this evening")
    expect newest(ann).balance == 400 and tab.screen().contains("That takes $200 off the cash")
    tab.click("Call off this evening")
    expect newest(ann).balance == 200
  })
}

test "if two people each call off one of two evenings at once, the booking keeps one" {
  play(() => {
    ((admin, ann, _), (pat, _)) =
      (book(open_season(), fridays(1, 2), "Choir", []), invited("pat", :committee))
    (deciders, seen, dates) = ([admin, pat], Seen.of(newest(ann)), fridays(1, 2))
    simulate(only: [], () => {
      replies =
        tasks.map_index(2, i => deciders[i].post_call(Server.bookings.call_off(seen, dates[i], "")))
      expect replies.count(it => it.status() == 200) == 1 and replies.all(it => it.status() < 500)
    })

    expect newest(ann).balance == 200 and are_booked(dates).count(it => it) == 1
  })
}

test "someone with an offer waiting may take down a rival's evening, and free one that they lost"
    with test_tabs {
  play(() => {
    (admin, ann, bo, cy) = (open_season(), joined("ann"), joined("bo"), joined("cy"))
    _ = offer(cy, fridays(1, 2), "Quilters", [])
    _ = offer(bo, fridays(2, 3), "Band", [])
    id = offer(ann, [friday], "Choir", [])
    accept_as(admin, id)
    give_role(admin, "cy", :committee)
    take_down_as(cy, friday_number(3))
    expect newest(bo).snags == ["Friday, March 19, 2027 is no longer available."]

    tab = cy.open_tab("/offers/{id}")
    tab.click("Cancel the booking")
    tab.click("Cancel this booking")
    expect newest(ann).standing is :canceled and newest(cy).standing is :needs_revising
  })
}

// ## Moving an evening

test "a past evening is moved with its work and its money, and stays moved after a restart"
    with test_tabs {
  play(() => {
    (earlier, _, id) = book(open_season(), [friday], "Choir", ["Porch"])
    mark_as(earlier, id, "Porch", :done)
    pay_as(earlier, id, 50)
    wait(24h * 5)
    (admin, ann, since) = (signed_in("admin"), signed_in("ann"), checkpoint())
    move_as(admin, id, 1, 3, reason: "Snow")
    expect are_booked(fridays(1, 3)) == [false, false, true]
    expect listed_chore("Porch").progress is :done
    own = ann.open_tab("/offers/{id}")
    expect bill_on(own) == "Rent $200, Chore credit −$150, Paid −$50, Cash still due $0"
    line = "Friday, March 5, 2027 was moved to Friday, March 19, 2027. Snow"
    expect own.texts(css(".history p"))[0] == line and only_mail_to("ann", since).lines()[0] == line

    kill()
    start([])
    desk = admin.open_tab("/desk")
    expect desk.texts(css("tbody td"))
      == ["Choir", "Mar 19, 2027", "Settled", "1 of 1 done", "$50", "$0"]
    expect desk.texts(css(".stats dd")) == ["$50", "$0", "$150", "$0"]
  })
}

test "after a move, the bill and the lists have a booking's evenings soonest first" with test_tabs {
  play(() => {
    (admin, ann, id) = book(open_season(), fridays(1, 3), "Choir", ["Gutters"], extra: 20)
    expect newest(ann).balance == 520
    move_as(admin, id, 1, 5)
    own = ann.open_tab("/offers/{id}")
    expect evenings_on(own).map(line => Text(line.cut_text(" | ").0))
      == ["Fri, Mar 12, 2027", "Fri, Mar 19, 2027", "Fri, Apr 2, 2027"]
    expect bill_on(own) == "Rent $600, Chore credit −$100, Extra cash $20, Cash still due $520"
    expect own.texts(css(".history p"))[0]
      == "Friday, March 5, 2027 was moved to Friday, April 2, 2027."
    expect admin.open_tab("/desk").texts(css("tbody td"))[1] == "Mar 12, 2027 · 3 evenings"
    expect ann.open_tab("/my-offers").texts(css(".evening-card small"))[0]
      == "Friday, March 12, 2027 · 3 evenings"

    accept_as(admin, offer(joined("bo"), [friday], "Band", []))
    mark_as(admin, id, "Gutters", :missed)
    expect newest(ann).balance == 620
  })
}

test "offers lose the evening that's moved to, and moving it back doesn't restore them" {
  play(() => {
    ((admin, _, id), bo, cy) =
      (book(open_season(), [friday], "Choir", []), joined("bo"), joined("cy"))
    _ = offer(bo, [friday_number(2)], "Band", [])
    quilters = offer(cy, fridays(2, 3), "Quilters", [])
    since = checkpoint()
    move_as(admin, id, 1, 2)
    expect newest(bo).standing is :declined and newest(cy).standing is :needs_revising
    expect only_mail_to("bo", since).starts_with("Offer declined. The evening went to another")
    expect only_mail_to("cy", since).starts_with("Friday, March 12, 2027 is no longer available.")

    move_as(admin, id, 2, 1)
    expect are_booked(fridays(1, 2)) == [true, false] and newest(bo).standing is :declined
    expect accept_as(admin, quilters) fails e and e.message.contains("has to be sent again")
    revise_as(cy, newest(cy), [], dates: fridays(2, 3))
    accept_as(admin, quilters)
  })
}

test "the evening that a move frees keeps an offer waiting, and the renter's own offer isn't spared" {
  play(() => {
    (admin, ann, bo) = (open_season(), joined("ann"), joined("bo"))
    _ = offer(bo, fridays(1, 2), "Band", [])
    id = offer(ann, [friday], "Choir", [])
    accept_as(admin, id)
    _ = offer(ann, [friday_number(2)], "Choir", [])
    move_as(admin, id, 1, 2)
    expect newest(bo).snags == ["Friday, March 12, 2027 is no longer available."]
    expect newest(ann).standing is :declined and summary_of(ann, id).standing is :accepted
  })
}

test "a move that's refused says why, and changes nothing" {
  play(() => {
    earlier = open_season()
    choir = offer(joined("ann"), fridays(2, 3), "Choir", [])
    band = offer(joined("bo"), [friday_number(4)], "Band", [])
    for id in [choir, band] { accept_as(earlier, id) }
    wait(24h * 5)
    admin = signed_in("admin")
    before = admin.send(Server.desk.overview())
    for (from, to, why) in [
      (2, 1, "Friday, March 5, 2027: That evening has already passed."),
      (2, 2, "This booking already has Friday, March 12, 2027."),
      (2, 3, "This booking already has Friday, March 19, 2027."),
      (2, 4, "Friday, March 26, 2027: That evening has been booked."),
      (2, 7, "Friday, April 16, 2027: That evening isn't for hire."),
      (5, 6, "That evening isn't part of this booking."),
    ] {
      expect move_as(admin, choir, from, to) fails e and e.message == why
      expect admin.send(Server.desk.overview()) == before
    }

    cancel_as(admin, band)
    expect move_as(admin, band, 4, 6) fails e and e.message == "That booking has been canceled."
    waiting = offer(joined("cy"), [friday_number(5)], "Quilters", [])
    expect move_as(admin, waiting, 5, 6) fails e and e.message.contains("hasn't been accepted")
    expect are_booked(fridays(1, 6)) == [false, true, true, false, false, false]
  })
}

test "an evening isn't moved to another price or other hours, until the new one is edited to match" {
  other = each(terms(199.99), terms(300), Terms { ..terms(200), ends: terms(200).starts.plus(1h) })
  play(() => {
    ((admin, ann, id), date) = (book(open_season(), [friday], "Choir", []), friday_number(2))
    changed = evenings.Evening { terms: other, note: "Use the side door." }
    change_evening(admin, date, changed)
    expect move_as(admin, id, 1, 2) fails e
      and e.message.contains("didn't agree to the price or hours")
    expect newest(ann).deal.dates() == [friday]

    // An evening's note isn't part of the deal.
    matching = evenings.Evening { ..changed, terms: terms(200) }
    change_evening(admin, date, matching)
    move_as(admin, id, 1, 2)
    expect newest(ann).deal.dates() == [date] and newest(ann).balance == 200
  })
}

test "nobody moves their own evening, or moves one to where their own offer is waiting" {
  play(() => {
    ((admin, ann, id), cy) = (book(open_season(), [friday], "Choir", []), joined("cy"))
    expect move_as(ann, id, 1, 4) fails e and e.kind is :forbidden
    give_role(admin, "ann", :committee)
    expect move_as(ann, id, 1, 4) fails e and e.message.contains("your own offer")

    _ = offer(cy, each(fridays(2, 2), [friday_number(2), friday_number(5)]), "Quilters", [])
    give_role(admin, "cy", :committee)
    expect move_as(cy, id, 1, 2) fails e and e.message.contains("You have an offer in")
    move_as(cy, id, 1, 3)
    expect newest(ann).deal.dates() == [friday_number(3)] and newest(cy).standing is :waiting
  })
}

test "if an evening is moved to and accepted at once, just one of them succeeds" {
  play(() => {
    ((admin, ann, _), bo, (pat, _)) =
      (book(open_season(), [friday], "Choir", []), joined("bo"), invited("pat", :committee))
    _ = offer(bo, [friday_number(2)], "Band", [])
    (choir, band) = (Seen.of(newest(ann)), Seen.of(newest(bo)))
    reading = reading_for(pat, band.value)
    simulate(only: [], () => {
      replies = tasks.map_index(2, i => if i == 0 {
        admin.post_call(
          Server.bookings.move_evening(choir, friday, friday_number(2), Seen.of(1), "")
        )
      } else {
        pat.post_call(Server.decisions.accept(band, reading))
      })

      expect replies.count(it => it.status() == 200) == 1 and replies.all(it => it.status() < 500)
    })

    if newest(bo).standing is :accepted {
      expect newest(ann).deal.dates() == [friday] and are_booked(fridays(1, 2)) == [true, true]
    } else {
      expect newest(ann).deal.dates() == [friday_number(2)] and newest(bo).standing is :declined
      expect are_booked(fridays(1, 2)) == [false, true]
    }
  })
}

test "a move happens whole or not at all, whatever fails" {
  set_time_limit(5m)
  play(() => {
    ((admin, ann, _), bo, cy) =
      (book(open_season(), [friday], "Choir", ["Porch"]), joined("bo"), joined("cy"))
    _ = offer(bo, [friday_number(2)], "Band", [])
    _ = offer(cy, fridays(2, 3), "Quilters", [])
    (seen, to) = (Seen.of(newest(ann)), friday_number(2))
    var is_confirmed = false
    simulate(() => {
      reply = admin.post_call(Server.bookings.move_evening(seen, friday, to, Seen.of(2), ""))
      is_confirmed = reply.end is :status(200)
    })

    found = (newest(ann).deal.dates(), newest(bo).standing, newest(cy).standing)
    if is_confirmed or newest(ann) != seen.value {
      expect found == ([to], :declined, :needs_revising)
        and are_booked([friday, to]) == [false, true]
    } else {
      expect found == ([friday], :waiting, :waiting) and are_booked([friday, to]) == [true, false]
    }
  })
}

// Picks the new date, and returns what the committee is told of it.
fn choose_new_date(tab: BrowserTab, label: Str) -> Text {
  tab.type("New date", label)
  tab.texts(css(".consequence")).join("")
}

test "the committee picks two dates, and is told first how many offers are waiting" with test_tabs {
  play(() => {
    ((admin, ann, id), bo, cy) =
      (book(open_season(), [friday], "Choir", []), joined("bo"), joined("cy"))
    _ = offer(bo, [friday_number(2)], "Band", [])
    _ = offer(cy, fridays(2, 3), "Quilters", [])
    accept_as(admin, offer(bo, [friday_number(5)], "Band", []))
    expect not ann.open_tab("/offers/{id}").is_visible("Move an evening")
    tab = admin.open_tab("/offers/{id}")
    tab.click("Move an evening")
    expect tab.texts(css("label:nth-of-type(2) option")) == [
      "Choose one",
      "Saturday, March 6, 2027",
      "Friday, March 12, 2027",
      "Friday, March 19, 2027",
      "Friday, March 26, 2027",
      "Friday, April 9, 2027",
    ]
    expect choose_new_date(tab, "Saturday, March 6, 2027")
      == "That evening is 6:00 PM to 10:00 PM for $300, but the group agreed to 6:00 PM to 10:00 PM for $200. Edit it to match first, or pick another."
    expect choose_new_date(tab, "Friday, March 26, 2027")
      == "No offers are waiting on that evening."
    expect choose_new_date(tab, "Friday, March 19, 2027").starts_with("1 offer is waiting")
    expect choose_new_date(tab, "Friday, March 12, 2027").starts_with("2 offers are waiting")
    tab.type("A reason for the group, if you like", "Snow")
    expect newest(ann).deal.dates() == [friday]
    tab.click("Move this evening")
    expect tab.count(css("dialog")) == 0
      and tab.texts(css(".history p"))[0]
        == "Friday, March 5, 2027 was moved to Friday, March 12, 2027. Snow"
    expect tab.is_visible("Friday, March 12, 2027, 6:00 PM to 10:00 PM")

    tab.click("Move an evening")
    _ = choose_new_date(tab, "Friday, March 5, 2027")
    tab.click("Move this evening")
    expect newest(ann).deal.dates() == [friday]
    cancel_as(admin, id)
    wait(5s)
    expect not tab.is_visible("Move an evening")
  })
}

// Has the committee fill in a move of the Choir's Friday 2 to Friday 4, but not send it.
fn about_to_move(admin: TestClient, id: Str) -> BrowserTab {
  tab = admin.open_tab("/offers/{id}")
  tab.click("Move an evening")
  tab.type("Evening", "Friday, March 12, 2027")
  expect choose_new_date(tab, "Friday, March 26, 2027").starts_with("No offers")
  tab
}

test "an offer that the committee wasn't told of isn't declined by a move" with test_tabs {
  play(() => {
    ((admin, ann, id), bo) = (book(open_season(), fridays(1, 2), "Choir", []), joined("bo"))
    tab = about_to_move(admin, id)
    _ = offer(bo, [friday_number(4)], "Band", [])
    wait(each(0s, 5s))
    tab.click("Move this evening")
    expect newest(bo).standing is :waiting and tab.screen().contains("1 offer is waiting")
    tab.click("Move this evening")
    expect newest(bo).standing is :declined
      and newest(ann).deal.dates() == [friday, friday_number(4)]
  })
}

test "a move goes ahead if one waiting offer has taken the place of another" with test_tabs {
  play(() => {
    ((admin, ann, id), bo, cy) =
      (book(open_season(), [friday], "Choir", []), joined("bo"), joined("cy"))
    band = offer(bo, [friday_number(2)], "Band", [])
    tab = admin.open_tab("/offers/{id}")
    tab.click("Move an evening")
    expect choose_new_date(tab, "Friday, March 12, 2027")
      == "1 offer is waiting on that evening. It's declined, or has to be revised if it has another open evening."
    bo.send(Server.offers.withdraw(band))
    _ = offer(cy, [friday_number(2)], "Quilters", [])
    tab.click("Move this evening")
    expect newest(ann).deal.dates() == [friday_number(2)] and newest(cy).standing is :declined
  })
}

test "a move says why it's refused if the new evening goes while the form is open" with test_tabs {
  is_booked = each(true, false)
  play(() => {
    ((admin, ann, id), date) = (book(open_season(), fridays(1, 2), "Choir", []), friday_number(4))
    tab = about_to_move(admin, id)
    if is_booked {
      accept_as(admin, offer(joined("bo"), [date], "Band", []))
    } else {
      take_down_as(admin, date)
    }

    wait(each(0s, 5s))
    tab.click("Move this evening")
    expect tab.has_text(css("dialog"), if is_booked { "has been booked" } else { "isn't for hire" })
    expect tab.is_visible("That evening is no longer open.")
    expect newest(ann).deal.dates() == fridays(1, 2)
  })
}

test "the form for a move says if no evening is open" with test_tabs {
  play(() => {
    (admin, _, id) = book(open_hall(), [friday], "Scouts", [])
    take_down_as(admin, saturday)
    tab = admin.open_tab("/offers/{id}")
    tab.click("Move an evening")
    expect tab.is_visible("No evening is open. Post one first.")
  })
}
