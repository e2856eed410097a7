import test_tabs { css }
import server/scenarios { becomes_true, wait }
import ./comparison
import ./evenings
import ./helpers {
  bill_on, day, evening, friday, friday_number, fridays, joined, offer, open_hall, open_season,
  saturday, signed_in,
}
import ./main { play }

test "the committee is warned of a shared chore, and the rival revises" with scenarios, test_tabs {
  play(() => {
    (admin, bo) = (open_hall(), joined("bo"))
    _ = offer(joined("ann"), [friday], "Scouts", ["Porch"])
    choir = bo.open_tab("/offers/{offer(bo, [saturday], "Choir", ["Porch", "Ramp"], extra: 9)}")
    _ = offer(joined("cy"), [saturday], "Quilters", [])
    office = admin.open_tab("/evenings/{friday}")
    expect office.texts(css(".clash"))
      == ["Choir also offers “Porch”, for Mar 6, and would have to revise."]
    office.click("Accept Scouts")
    office.click("Book it")
    expect office.texts(css(".standing")) == ["Booked"]
    office.visit("/evenings/{saturday}")
    expect office.texts(css(".rival h3")) == ["Quilters", "Choir"]
    expect office.is_disabled("Accept Choir") and not office.is_visible("Most")

    expect becomes_true(15s, () => choir.is_visible("“Porch” has gone to another offer."))
    choir.click("Revise")
    expect not choir.is_visible("Porch, $150")
    choir.click("Leave it out")
    choir.click("Gutters, $100")
    choir.click("Send the revised offer")
    expect bill_on(choir) == "Rent $300, Chore credit −$160, Extra cash $9, Cash offered $149"
    expect becomes_true(15s, () => office.is_enabled("Accept Choir"))
  })
}

test "a shared chore is only a clash with an offer that would go on waiting" with scenarios {
  play(() => {
    admin = open_season()
    _ = offer(joined("ann"), fridays(1, 2), "Ann", ["Porch"])
    _ = offer(joined("bo"), fridays(2, 2), "Bo", ["Porch"])
    _ = offer(joined("cy"), fridays(1, 4), "Cy", ["Porch"])
    rivals = admin.send(Server.comparison.for_evening(friday)).rivals
    expect rivals[0].clashes
      == [Clash { chore: "Porch", group: "Cy", date: friday_number(3), offer_count: 1 }]
    expect rivals[1].clashes.is_empty()
  })
}

test "an offer that has lapsed doesn't count as a clash" with scenarios {
  play(() => {
    (_, ann) = (open_hall(), joined("ann"))
    for date in [friday, saturday] { _ = offer(ann, [date], "Scouts", ["Porch"]) }
    wait(24h * 5)
    expect signed_in("admin")
      .send(Server.comparison.for_evening(saturday)).rivals[0].clashes
      .is_empty()
  })
}

test "a chore that's offered all season gets one warning on each card" with scenarios, test_tabs {
  play(() => {
    (admin, ann, bo) = (open_hall(), joined("ann"), joined("bo"))
    _ = admin.send(Server.evenings.post(day("2027-03-12"), evening(200), 26))
    for listed in admin.send(Server.evenings.upcoming()).reversed() {
      _ = offer(ann, [listed.date], "Scouts", ["Porch", "Ramp"])
      _ = offer(bo, [listed.date], "Choir", ["Porch"])
    }

    porch =
      "Scouts also offers “Porch”, for Mar 6, and would have to revise. So would 53 other offers."
    ramp =
      "Scouts also offers “Ramp”, for Mar 6, and would have to revise. So would 26 other offers."
    warnings = admin.open_tab("/evenings/{friday}").texts(css(".clash"))
    expect warnings.size == 3 and warnings == [porch, ramp, porch]
  })
}
