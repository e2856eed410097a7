import test_tabs { BrowserTab, css }
import server/scenarios
import ./chores { Chore }
import ./helpers {
  chore, evenings_on, friday, fridays, joined, newest, offer, open_hall, open_season, revise_as,
  saturday,
}
import ./main { play }

fn has_bar(tab: BrowserTab, selector: Str, width: Str) -> Bool {
  (tab.attribute(css("{selector} .bar span"), "style") else "").contains(width)
}

test "offers are compared by money, by work and by both" with scenarios, test_tabs {
  play(() => {
    admin = open_hall()
    _ = admin.send(Server.chores.add(Chore { ..chore("Boiler", 20), is_urgent: true }))
    _ = offer(joined("ann"), [friday], "Scouts", ["Porch", "Gutters"])
    _ = offer(joined("bo"), [friday], "Choir", [], extra: 10)
    _ = offer(joined("cy"), [friday], "Quilters", ["Gutters", "Boiler"], extra: 70)
    tab = admin.open_tab("/evenings/{friday}")
    expect tab.texts(css(".rival h3")) == ["Quilters", "Scouts", "Choir"]
    expect tab.texts(css(".gauge.cash .price")) == ["$150", "$0", "$210"]
    expect tab.texts(css(".gauge.work .price")) == ["$120", "$250", "$0"]
    expect tab.texts(css(".together span")) == ["$270", "$250", "$210"]
    expect tab.texts(css(".gauge .badge + .price")) == ["$250", "$210"]
    expect has_bar(tab, ".rival:first-child .cash", "60%")
      and has_bar(tab, ".rival:first-child .work", "48%")
    expect tab.texts(css(".badges .primary")) == ["Clears 1 urgent chore"]
    expect tab.count(css(".clash")) == 0

    tab.click(css("button", text: "Money raised"))
    expect tab.texts(css(".rival h3")) == ["Choir", "Quilters", "Scouts"]
    tab.click(css("button", text: "Work gained"))
    expect tab.texts(css(".rival h3")) == ["Scouts", "Quilters", "Choir"]
  })
}

fn figures_on(tab: BrowserTab) -> List<Text> {
  tab.texts(css(".rival h3, .gauge .price, .together span")).chunks(4).map(card => card.join(" "))
}

test "an offer for several evenings is ranked on each by that evening's share"
    with scenarios, test_tabs {
  play(() => {
    (admin, ann, bo, cy) = (open_season(), joined("ann"), joined("bo"), joined("cy"))
    _ = offer(cy, fridays(1, 3), "Cy", ["Gutters"])
    _ = offer(bo, [friday], "Bo", [], extra: 10)
    _ = offer(ann, [friday, saturday], "Ann", ["Porch"], extra: 50)
    tab = admin.open_tab("/evenings/{friday}")
    expect figures_on(tab) == ["Ann $160 $60 $220", "Bo $210 $0 $210", "Cy $166.67 $33.33 $200"]
    expect tab.texts(css(".gauge .badge + .price")) == ["$60", "$210"]
    expect tab.texts(css(".whole p")) == [
      "In all, it raises $400 and gains $150 in work, which is $550 together.",
      "In all, it raises $500 and gains $100 in work, which is $600 together.",
    ]
    tab.click(css("button", text: "Money raised"))
    expect tab.texts(css(".rival h3")) == ["Bo", "Cy", "Ann"]
    tab.click(css("button", text: "Work gained"))
    expect tab.texts(css(".rival h3")) == ["Ann", "Cy", "Bo"]

    tab.visit("/evenings/{saturday}")
    expect figures_on(tab) == ["Ann $240 $90 $330"]
    expect evenings_on(tab) == [
      "Fri, Mar 5, 2027 | 6:00 PM to 10:00 PM | $200",
      "Sat, Mar 6, 2027 | 6:00 PM to 10:00 PM | $300",
    ]
    tab.click("Accept Ann")
    expect tab.screen().contains(
      "The hall gets $400 in cash and $150 in work, for 2 evenings. 2 other offers want one or more of them. Each is declined, or has to be revised if it has another open evening."
    )
    tab.click("Book it")
    expect newest(ann).balance == 400
    expect newest(bo).standing is :declined and newest(cy).standing is :needs_revising
  })
}

test "a tie keeps the offer that was made first ahead, even once it has been revised"
    with scenarios, test_tabs {
  play(() => {
    (admin, cy) = (open_season(), joined("cy"))
    _ = offer(cy, [friday], "Quilters", ["Porch"])
    _ = offer(joined("bo"), [friday], "Band", [])
    _ = offer(joined("ann"), [friday], "Choir", [])
    revise_as(cy, newest(cy), [])
    tab = admin.open_tab("/evenings/{friday}")
    for measure in ["Together", "Money raised", "Work gained"] {
      tab.click(css("button", text: measure))
      expect tab.texts(css(".rival h3")) == ["Quilters", "Band", "Choir"]
    }
  })
}

test "a renter is told why they were declined, and can't compare offers" with scenarios, test_tabs {
  play(() => {
    (admin, ann) = (open_hall(), joined("ann"))
    id = offer(ann, [friday], "Scouts", [])
    expect ann.send(Server.comparison.for_evening(friday)) fails e and e.kind is :forbidden
    office = admin.open_tab("/evenings/{friday}")
    office.click("Decline Scouts")
    office.type("A reason for the group, if you like", "No campfires indoors.")
    office.click("Decline it")
    expect office.is_visible("No offers are waiting on this evening.")
    expect ann.open_tab("/offers/{id}").is_visible("Offer declined. No campfires indoors.")
  })
}
