import test_tabs { css }
import server/scenarios
import ./helpers { bill_on, friday, joined, offer, open_hall, saturday }
import ./main { play }

test "a renter finds their offer, reads its bill and withdraws it" with scenarios, test_tabs {
  play(() => {
    (_, ann) = (open_hall(), joined("ann"))
    expect ann.open_tab("/my-offers").is_visible("You haven't made an offer yet.")
    _ = offer(ann, [friday], "Scouts", ["Porch"], extra: 12.50)
    _ = offer(ann, [saturday], "Cubs", ["Gutters", "Ramp"])
    tab = ann.open_tab("/my-offers")
    expect tab.texts(css(".mix")) == ["2 chores and $140 in cash", "1 chore and $62.50 in cash"]

    tab.click("Scouts")
    expect bill_on(tab) == "Rent $200, Chore credit −$150, Extra cash $12.50, Cash offered $62.50"
    expect tab.texts(css(".legend span")) == ["75% in work", "25% in cash"]
    expect (tab.attribute(css(".bar .work"), "style") else "").contains("75%")
    tab.click("Withdraw")
    tab.click("Withdraw it")
    expect tab.texts(css(".history p")) == ["Offer withdrawn.", "Offer made."]
    expect not tab.is_visible("Withdraw")
  })
}

test "the committee can read an offer, and another renter can't" with scenarios, test_tabs {
  play(() => {
    admin = open_hall()
    id = offer(joined("ann"), [friday], "Scouts", [])
    office = admin.open_tab("/offers/{id}")
    expect office.is_visible("ann@example.com") and not office.is_visible("Withdraw")
    expect joined("bo").open_tab("/offers/{id}").is_visible("There's no such offer.")
  })
}
