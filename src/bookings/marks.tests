import calls { Edit }
import test_tabs { css }
import server/scenarios
import ../chores { Progress }
import ../helpers {
  accept_as, bill_on, book, cancel_as, chore, friday, fridays, give_role, joined, listed_chore,
  mark_as, newest, offer, open_hall, open_season, pay_as, refund_as, saturday, take_back_as,
}
import ../main { play }

with scenarios

test "a missed chore adds back only what it saved, and the mark can be undone" with test_tabs {
  play(() => {
    (admin, ann, id) = book(open_hall(), [friday], "Scouts", ["Porch", "Gutters"])
    tab = admin.open_tab("/offers/{id}")
    expect tab.texts(css(".stake"))
      == ["Missing it now would add $100.", "Missing it now would add $50."]
    expect tab.texts(css(".legend span")) == ["100% in work", "0% in cash"]
    tab.click("Mark Gutters missed")
    expect bill_on(tab) == "Rent $200, Chore credit −$200, Missed chores $50, Cash still due $50"
    expect tab.texts(css(".stake")) == ["Missing it now would add $150."]
    expect tab.texts(css(".legend span")) == ["75% in work", "25% in cash"]
    tab.click("Mark Porch missed")
    expect bill_on(tab) == "Rent $200, Chore credit −$200, Missed chores $200, Cash still due $200"
    tab.click("Undo Gutters")
    tab.click("Mark Gutters done")

    own = ann.open_tab("/offers/{id}")
    expect bill_on(own) == "Rent $200, Chore credit −$200, Missed chores $100, Cash still due $100"
    expect own.count(css(".pledges button")) == 0
    expect own.texts(css(".history p"))[..4] == [
      "“Gutters” was done.",
      "“Gutters” is to be done after all. That takes off $100.",
      "“Porch” was missed. That adds back $150.",
      "“Gutters” was missed. That adds back $50.",
    ]
  })
}

test "a miss adds back what it saved on the whole rent" {
  play(() => {
    (admin, ann, id) = book(open_season(), fridays(1, 5), "Choir", ["Roof", "Porch"], extra: 20)
    expect newest(ann).balance == 20
    mark_as(admin, id, "Porch", :missed)
    expect newest(ann).balance == 120
    mark_as(admin, id, "Roof", :missed)
    expect newest(ann).balance == 1020
    mark_as(admin, id, "Porch", :done)
    expect newest(ann).balance == 870
  })
}

test "a done chore stays taken, and a missed one can go to another offer" with test_tabs {
  play(() => {
    ((admin, _, scouts), bo) =
      (book(open_hall(), [friday], "Scouts", ["Porch", "Gutters", "Ramp"]), joined("bo"))
    mark_as(admin, scouts, "Porch", :done)
    mark_as(admin, scouts, "Gutters", :missed)
    tab = admin.open_tab("/chores")
    expect tab.texts(css("tbody strong")) == ["Gutters", "Ramp", "Porch"]
    expect tab.texts(css("tbody .status")) == ["Open", "Promised", "Done"]
    expect tab.is_visible("Edit Gutters") and not tab.is_visible("Edit Ramp")

    expect offer(bo, [saturday], "Choir", ["Porch"]) fails e and e.message.contains("another offer")
    accept_as(admin, offer(bo, [saturday], "Choir", ["Gutters"]))
    expect mark_as(admin, scouts, "Gutters", :done) fails e and e.message.contains("stays missed")
  })
}

test "a miss isn't undone while its chore is reworded or repriced" {
  (outcome, changed) =
    (each(Outcome.to_do, :done), each(chore("Rebuild", 150), chore("Porch", 900)))
  play(() => {
    ((admin, ann, id), porch) =
      (book(open_hall(), [friday], "Scouts", ["Porch"]), listed_chore("Porch"))
    mark_as(admin, id, "Porch", :missed)
    _ = admin.send(Server.chores.update(porch.id, Edit.of(porch.chore, changed)))

    seen = Seen.of(newest(ann))
    expect admin.send(Server.bookings.mark(seen, porch.id, outcome)) fails e
      and e.message == "The wording or the credit of “Porch” has changed. It stays missed."
    expect listed_chore(changed.job.title).progress is :open and newest(ann).balance == 200

    // How urgent a chore is isn't part of the deal.
    var restored = copy porch.chore
    restored.is_urgent = true
    _ = admin.send(Server.chores.update(porch.id, Edit.of(changed, restored)))
    mark_as(admin, id, "Porch", outcome)
    expect newest(ann).balance == 50
  })
}

test "undoing a miss puts a removed chore back on the list, for just one booking" {
  (outcome, progress) = each((Outcome.done, Progress.done), (Outcome.to_do, Progress.promised))
  play(() => {
    (admin, ann, bo) = (open_hall(saturday_price: 200), joined("ann"), joined("bo"))
    for (renter, date) in [(copy ann, friday), (copy bo, saturday)] {
      id = offer(renter, [date], "Club", ["Porch"])
      accept_as(admin, id)
      mark_as(admin, id, "Porch", :missed)
      expect newest(renter).balance == 200
    }

    porch = listed_chore("Porch")
    urgent = chores.Chore { ..porch.chore, is_urgent: true }
    _ = admin.send(Server.chores.update(porch.id, Edit.of(porch.chore, urgent)))
    admin.send(Server.chores.remove(porch.id, Seen.of(urgent)))
    admin.send(Server.bookings.mark(Seen.of(newest(ann)), porch.id, outcome))
    expect newest(ann).balance == 50
    listed = admin.send(Server.chores.list()).filter(it => it.chore.job.title == "Porch")
    expect listed.map(it => (it.chore, it.progress))
      == [(chores.Chore { job: porch.chore.job, due: friday, is_urgent: false }, progress)]

    expect mark_as(admin, newest(bo).id, "Porch", outcome) fails e
      and e.message == "“Porch” has gone to another offer. It stays missed."
    expect newest(bo).balance == 200
  })
}

test "a wrong done is undone after a cancellation, and the chore can be offered again"
    with test_tabs {
  play(() => {
    (admin, ann, bo) = (open_hall(saturday_price: 200), joined("ann"), joined("bo"))
    id = offer(ann, [friday], "Scouts", ["Porch"])
    accept_as(admin, id)
    mark_as(admin, id, "Porch", :done)
    pay_as(admin, id, 50)
    cancel_as(admin, id)
    refund_as(admin, id, 50)
    take_back_as(admin, id, 45)
    expect admin.open_tab("/desk").texts(css(".stats .work dd")) == ["$150", "$0"]
    expect mark_as(admin, id, "Porch", :missed) fails e and e.message.contains("canceled")
    expect ann.open_tab("/offers/{id}").count(css(".pledges button")) == 0

    tab = admin.open_tab("/offers/{id}")
    expect bill_on(tab) == "Paid −$45, Refund due $45"
    tab.click("Undo Porch")
    tab.click("Undo it")
    expect bill_on(tab) == "Paid −$45, Refund due $45"
    expect tab.texts(css(".history p"))[0] == "“Porch” no longer counts as done."
    expect tab.count(css(".pledges button")) == 0 and listed_chore("Porch").progress is :open
    expect admin.open_tab("/desk").texts(css(".stats .work dd")) == ["$0", "$0"]
    for outcome in Outcome.all {
      expect mark_as(admin, id, "Porch", outcome) fails e and e.message.contains("canceled")
    }

    accept_as(admin, offer(bo, [saturday], "Choir", ["Porch"]))
    expect newest(bo).balance == 50
  })
}

test "a chore is only marked on its booking, and never by the person who promised it" {
  play(() => {
    ((admin, ann, scouts), pat) = (book(open_hall(), [friday], "Scouts", ["Porch"]), joined("pat"))
    expect mark_as(ann, scouts, "Porch", :done) fails e and e.kind is :forbidden
    expect mark_as(admin, scouts, "Ramp", :done) fails e and e.message.contains("isn't part of")

    own = offer(pat, [saturday], "Pat's band", ["Ramp"])
    expect mark_as(admin, own, "Ramp", :done) fails e and e.message.contains("hasn't been accepted")
    accept_as(admin, own)
    give_role(admin, "pat", :committee)
    expect mark_as(pat, own, "Ramp", :done) fails e and e.message.contains("your own offer")
    mark_as(admin, own, "Ramp", :done)
  })
}

test "the committee sees how a renter's earlier chores went" with test_tabs {
  play(() => {
    (admin, ann, id) = book(open_hall(), [friday], "Scouts", ["Porch", "Gutters", "Ramp"])
    for title in ["Porch", "Ramp"] { mark_as(admin, id, title, :done) }
    mark_as(admin, id, "Gutters", :missed)
    _ = offer(ann, [saturday], "Scouts", [])
    expect admin.open_tab("/evenings/{saturday}").is_visible("Past chores: 2 done, 1 missed")
  })
}
