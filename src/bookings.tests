import test_tabs { css }
import server/scenarios
import ./helpers {
  accept_as, book, cancel_as, friday, friday_number, fridays, give_role, joined, listed_chore,
  mark_as, newest, offer, open_hall, open_season, take_down_as,
}
import ./main { play }

with scenarios

test "a booked evening says so, and is only linked to its booking for its own renter"
    with test_tabs {
  play(() => {
    (_, ann, _) = book(open_hall(), [friday], "Scouts", [])
    expect ann.open_tab("/").texts(css(".badge")) == ["Booked for you", "Open"]
    other = joined("bo").open_tab("/")
    expect other.texts(css(".badge")) == ["Booked", "Open"]
    other.click("Friday, March 5, 2027")
    expect other.is_visible("This evening is no longer taking offers.")
  })
}

test "canceling frees the evening and the unfinished chores, but not the finished ones" {
  play(() => {
    (admin, ann, id) = book(open_hall(), [friday], "Scouts", ["Porch", "Ramp"])
    mark_as(admin, id, "Porch", :done)
    cancel_as(admin, id)
    expect cancel_as(admin, id) fails e and e.message == "That booking has been canceled."
    expect mark_as(admin, id, "Ramp", :done) fails e and e.message.contains("canceled")
    expect listed_chore("Porch").progress is :done and newest(ann).balance == 0
    accept_as(admin, offer(joined("bo"), [friday], "Choir", ["Ramp"]))
  })
}

test "someone with an offer waiting may take down a rival's evening, and free one that they lost"
    with test_tabs {
  play(() => {
    (admin, ann, bo, cy) = (open_season(), joined("ann"), joined("bo"), joined("cy"))
    _ = offer(cy, fridays(1, 2), "Quilters", [])
    _ = offer(bo, fridays(2, 3), "Band", [])
    id = offer(ann, [friday], "Choir", [])
    accept_as(admin, id)
    give_role(admin, "cy", :committee)
    take_down_as(cy, friday_number(3))
    expect newest(bo).snags == ["Friday, March 19, 2027 is no longer available."]

    tab = cy.open_tab("/offers/{id}")
    tab.click("Cancel the booking")
    tab.click("Cancel this booking")
    expect newest(ann).standing is :canceled and newest(cy).standing is :needs_revising
  })
}
