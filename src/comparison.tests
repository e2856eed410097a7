import test_tabs { BrowserTab, css }
import server/scenarios { becomes_true, wait }
import ./chores { Chore }
import ./evenings
import ./helpers {
  bill_on, chore, day, evening, evenings_on, friday, friday_number, fridays, joined, newest, offer,
  open_hall, open_season, revise_as, saturday, signed_in,
}
import ./main { play }

fn has_bar(tab: BrowserTab, selector: Str, width: Str) -> Bool {
  (tab.attribute(css("{selector} .bar span"), "style") else "").contains(width)
}

test "offers are compared by money, by work and by both" with scenarios, test_tabs {
  play(() => {
    admin = open_hall()
    _ = admin.send(Server.chores.add(Chore { ..chore("Boiler", 20), is_urgent: true }))
    _ = offer(joined("ann"), [friday], "Scouts", ["Porch", "Gutters"])
    _ = offer(joined("bo"), [friday], "Choir", [], extra: 10)
    _ = offer(joined("cy"), [friday], "Quilters", ["Gutters", "Boiler"], extra: 70)
    tab = admin.open_tab("/evenings/{friday}")
    expect tab.texts(css(".rival h3")) == ["Quilters", "Scouts", "Choir"]
    expect tab.texts(css(".gauge.cash .price")) == ["$150", "$0", "$210"]
    expect tab.texts(css(".gauge.work .price")) == ["$120", "$250", "$0"]
    expect tab.texts(css(".together span")) == ["$270", "$250", "$210"]
    expect tab.texts(css(".gauge .badge + .price")) == ["$250", "$210"]
    expect has_bar(tab, ".rival:first-child .cash", "60%")
      and has_bar(tab, ".rival:first-child .work", "48%")
    expect tab.texts(css(".badges .primary")) == ["Clears 1 urgent chore"]
    expect tab.count(css(".clash")) == 0

    tab.click(css("button", text: "Money raised"))
    expect tab.texts(css(".rival h3")) == ["Choir", "Quilters", "Scouts"]
    tab.click(css("button", text: "Work gained"))
    expect tab.texts(css(".rival h3")) == ["Scouts", "Quilters", "Choir"]
  })
}

test "the committee is warned of a shared chore, and the rival revises" with scenarios, test_tabs {
  play(() => {
    (admin, bo) = (open_hall(), joined("bo"))
    _ = offer(joined("ann"), [friday], "Scouts", ["Porch"])
    choir = bo.open_tab("/offers/{offer(bo, [saturday], "Choir", ["Porch", "Ramp"], extra: 9)}")
    _ = offer(joined("cy"), [saturday], "Quilters", [])
    office = admin.open_tab("/evenings/{friday}")
    expect office.texts(css(".clash"))
      == ["Choir also offers “Porch”, for Mar 6, and would have to revise."]
    office.click("Accept Scouts")
    office.click("Book it")
    expect office.texts(css(".standing")) == ["Booked"]
    office.visit("/evenings/{saturday}")
    expect office.texts(css(".rival h3")) == ["Quilters", "Choir"]
    expect office.is_disabled("Accept Choir") and not office.is_visible("Most")

    expect becomes_true(15s, () => choir.is_visible("“Porch” has gone to another offer."))
    choir.click("Revise")
    expect not choir.is_visible("Porch, $150")
    choir.click("Leave it out")
    choir.click("Gutters, $100")
    choir.click("Send the revised offer")
    expect bill_on(choir) == "Rent $300, Chore credit −$160, Extra cash $9, Cash offered $149"
    expect becomes_true(15s, () => office.is_enabled("Accept Choir"))
  })
}

test "a renter is told why they were declined, and can't compare offers" with scenarios, test_tabs {
  play(() => {
    (admin, ann) = (open_hall(), joined("ann"))
    id = offer(ann, [friday], "Scouts", [])
    expect ann.send(Server.comparison.for_evening(friday)) fails e and e.kind is :forbidden
    office = admin.open_tab("/evenings/{friday}")
    office.click("Decline Scouts")
    office.type("A reason for the group, if you like", "No campfires indoors.")
    office.click("Decline it")
    expect office.is_visible("No offers are waiting on this evening.")
    expect ann.open_tab("/offers/{id}").is_visible("Offer declined. No campfires indoors.")
  })
}

test "an offer that has lapsed doesn't count as a clash" with scenarios {
  play(() => {
    (_, ann) = (open_hall(), joined("ann"))
    for date in [friday, saturday] { _ = offer(ann, [date], "Scouts", ["Porch"]) }
    wait(24h * 5)
    expect signed_in("admin")
      .send(Server.comparison.for_evening(saturday)).rivals[0].clashes
      .is_empty()
  })
}

test "a chore that's offered all season gets one warning on each card" with scenarios, test_tabs {
  play(() => {
    (admin, ann, bo) = (open_hall(), joined("ann"), joined("bo"))
    _ = admin.send(Server.evenings.post(day("2027-03-12"), evening(200), 26))
    for listed in admin.send(Server.evenings.upcoming()).reversed() {
      _ = offer(ann, [listed.date], "Scouts", ["Porch", "Ramp"])
      _ = offer(bo, [listed.date], "Choir", ["Porch"])
    }

    porch =
      "Scouts also offers “Porch”, for Mar 6, and would have to revise. So would 53 other offers."
    ramp =
      "Scouts also offers “Ramp”, for Mar 6, and would have to revise. So would 26 other offers."
    warnings = admin.open_tab("/evenings/{friday}").texts(css(".clash"))
    expect warnings.size == 3 and warnings == [porch, ramp, porch]
  })
}

// ## Several evenings

fn figures_on(tab: BrowserTab) -> List<Text> {
  tab.texts(css(".rival h3, .gauge .price, .together span")).chunks(4).map(card => card.join(" "))
}

test "an offer for several evenings is ranked on each by that evening's share"
    with scenarios, test_tabs {
  play(() => {
    (admin, ann, bo, cy) = (open_season(), joined("ann"), joined("bo"), joined("cy"))
    _ = offer(cy, fridays(1, 3), "Cy", ["Gutters"])
    _ = offer(bo, [friday], "Bo", [], extra: 10)
    _ = offer(ann, [friday, saturday], "Ann", ["Porch"], extra: 50)
    tab = admin.open_tab("/evenings/{friday}")
    expect figures_on(tab) == ["Ann $160 $60 $220", "Bo $210 $0 $210", "Cy $166.67 $33.33 $200"]
    expect tab.texts(css(".gauge .badge + .price")) == ["$60", "$210"]
    expect tab.texts(css(".whole p")) == [
      "In all, it raises $400 and gains $150 in work, which is $550 together.",
      "In all, it raises $500 and gains $100 in work, which is $600 together.",
    ]
    tab.click(css("button", text: "Money raised"))
    expect tab.texts(css(".rival h3")) == ["Bo", "Cy", "Ann"]
    tab.click(css("button", text: "Work gained"))
    expect tab.texts(css(".rival h3")) == ["Ann", "Cy", "Bo"]

    tab.visit("/evenings/{saturday}")
    expect figures_on(tab) == ["Ann $240 $90 $330"]
    expect evenings_on(tab) == [
      "Fri, Mar 5, 2027 | 6:00 PM to 10:00 PM | $200",
      "Sat, Mar 6, 2027 | 6:00 PM to 10:00 PM | $300",
    ]
    tab.click("Accept Ann")
    expect tab.screen().contains(
      "The hall gets $400 in cash and $150 in work, for 2 evenings. 2 other offers want one or more of them. Each is declined, or has to be revised if it has another open evening."
    )
    tab.click("Book it")
    expect newest(ann).balance == 400
    expect newest(bo).standing is :declined and newest(cy).standing is :needs_revising
  })
}

test "before any acceptance, each other offer that shares an evening is counted once"
    with scenarios, test_tabs {
  (date, group, told) = each(
    (friday, "Ann", "1 other offer wants one or more of them."),
    (friday_number(2), "Bo", "2 other offers want one or more of them."),
    (friday_number(4), "Cy", "1 other offer wants this evening."),
    (saturday, "Di", "No other offer wants this evening."),
  )
  play(() => {
    admin = open_season()
    _ = offer(joined("ann"), fridays(1, 3), "Ann", [])
    _ = offer(joined("bo"), fridays(2, 4), "Bo", [])
    _ = offer(joined("cy"), fridays(4, 4), "Cy", [])
    _ = offer(joined("di"), [saturday], "Di", [])
    tab = admin.open_tab("/evenings/{date}")
    tab.click("Accept {group}")
    expect tab.screen().contains(told)
  })
}

test "a shared chore is only a clash with an offer that would go on waiting" with scenarios {
  play(() => {
    admin = open_season()
    _ = offer(joined("ann"), fridays(1, 2), "Ann", ["Porch"])
    _ = offer(joined("bo"), fridays(2, 2), "Bo", ["Porch"])
    _ = offer(joined("cy"), fridays(1, 4), "Cy", ["Porch"])
    rivals = admin.send(Server.comparison.for_evening(friday)).rivals
    expect rivals[0].clashes
      == [Clash { chore: "Porch", group: "Cy", date: friday_number(3), offer_count: 1 }]
    expect rivals[1].clashes.is_empty()
  })
}

test "a tie keeps the offer that was made first ahead, even once it has been revised"
    with scenarios, test_tabs {
  play(() => {
    (admin, cy) = (open_season(), joined("cy"))
    _ = offer(cy, [friday], "Quilters", ["Porch"])
    _ = offer(joined("bo"), [friday], "Band", [])
    _ = offer(joined("ann"), [friday], "Choir", [])
    revise_as(cy, newest(cy), [])
    tab = admin.open_tab("/evenings/{friday}")
    for measure in ["Together", "Money raised", "Work gained"] {
      tab.click(css("button", text: measure))
      expect tab.texts(css(".rival h3")) == ["Quilters", "Band", "Choir"]
    }
  })
}
