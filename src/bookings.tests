import test_tabs { css }
import server/scenarios { TestClient }
import ./account { joined }
import ./chores { listed_chore }
import ./decisions { accept_as, summary_of }
import ./main { play }
import ./offers { friday, newest, offer, open_hall, saturday }
import ./people { invited }
import ./statement { bill_on }

with scenarios

pub fn mark_as(marker: TestClient, id: Str, title: Str, outcome: Outcome) {
  seen = Seen.of(summary_of(marker, id))
  marker.send(Server.bookings.mark(seen, listed_chore(title).id, outcome))
}

// Books the $200 Friday for the Scouts. Returns the admin, their renter and the offer's id.
pub fn book_scouts(titles: [Str]) -> (TestClient, TestClient, Text) {
  (admin, ann) = (open_hall(), joined("ann"))
  id = offer(ann, friday, "Scouts", titles)
  accept_as(admin, id)
  (admin, ann, id)
}

test "a missed chore adds back only what it saved, and the mark can be undone" with test_tabs {
  play(() => {
    (admin, ann, id) = book_scouts(["Porch", "Gutters"])
    tab = admin.open_tab("/offers/{id}")
    expect tab.texts(css(".stake"))
      == ["Missing it now would add $100.", "Missing it now would add $50."]
    tab.click("Mark Gutters missed")
    expect bill_on(tab) == "Rent $200, Chore credit −$200, Missed chores $50, Cash still due $50"
    expect tab.texts(css(".stake")) == ["Missing it now would add $150."]
    expect tab.texts(css(".legend span")) == ["75% in work", "25% in cash"]
    tab.click("Mark Porch missed")
    expect bill_on(tab) == "Rent $200, Chore credit −$200, Missed chores $200, Cash still due $200"
    tab.click("Undo Gutters")
    tab.click("Mark Gutters done")

    own = ann.open_tab("/offers/{id}")
    expect bill_on(own) == "Rent $200, Chore credit −$200, Missed chores $100, Cash still due $100"
    expect own.count(css(".pledges button")) == 0
    expect own.texts(css(".history p"))[..4] == [
      "“Gutters” was done.",
      "“Gutters” is to be done after all. That takes off $100.",
      "“Porch” was missed. That adds back $150.",
      "“Gutters” was missed. That adds back $50.",
    ]
  })
}

test "a done chore stays taken, and a missed one can go to another offer" with test_tabs {
  play(() => {
    ((admin, _, scouts), bo) = (book_scouts(["Porch", "Gutters", "Ramp"]), joined("bo"))
    mark_as(admin, scouts, "Porch", :done)
    mark_as(admin, scouts, "Gutters", :missed)
    tab = admin.open_tab("/chores")
    expect tab.texts(css("tbody strong")) == ["Gutters", "Ramp", "Porch"]
    expect tab.texts(css("tbody .status")) == ["Open", "Promised", "Done"]
    expect tab.is_visible("Edit Gutters") and not tab.is_visible("Edit Ramp")

    expect offer(bo, saturday, "Choir", ["Porch"]) fails e and e.message.contains("another offer")
    accept_as(admin, offer(bo, saturday, "Choir", ["Gutters"]))
    expect mark_as(admin, scouts, "Gutters", :done) fails e and e.message.contains("stays missed")
  })
}

test "the committee sees how a renter's earlier chores went" with test_tabs {
  play(() => {
    (admin, ann, id) = book_scouts(["Porch", "Gutters", "Ramp"])
    for title in ["Porch", "Ramp"] { mark_as(admin, id, title, :done) }
    mark_as(admin, id, "Gutters", :missed)
    _ = offer(ann, saturday, "Scouts", [])
    expect admin.open_tab("/evenings/{saturday}").is_visible("Past chores: 2 done, 1 missed")
  })
}

test "a chore is only marked on its booking, and never by the person who promised it" {
  play(() => {
    ((admin, ann, scouts), (pat, _)) = (book_scouts(["Porch"]), invited("pat", :committee))
    expect mark_as(ann, scouts, "Porch", :done) fails e and e.kind is :forbidden
    expect mark_as(admin, scouts, "Ramp", :done) fails e and e.message.contains("isn't part of")

    own = offer(pat, saturday, "Pat's band", ["Ramp"])
    expect mark_as(admin, own, "Ramp", :done) fails e and e.message.contains("only be marked")
    accept_as(admin, own)
    expect mark_as(pat, own, "Ramp", :done) fails e and e.message.contains("your own offer")
  })
}
