import tasks
import test_tabs { css }
import server/scenarios { checkpoint, wait }
import ./decisions
import ./helpers {
  friday, friday_number, fridays, joined, newest, offer, open_season, reading_for, revise_as,
  saturday,
}
import ./main { play }
import ./offers

with scenarios

// ## What the question counts

test "before any acceptance, each other offer that shares an evening is counted once"
    with test_tabs {
  (date, group, told) = each(
    (friday, "Ann", "1 other offer wants one or more of them."),
    (friday_number(2), "Bo", "2 other offers want one or more of them."),
    (friday_number(4), "Cy", "1 other offer wants this evening."),
    (saturday, "Di", "No other offer wants this evening."),
  )
  play(() => {
    admin = open_season()
    _ = offer(joined("ann"), fridays(1, 3), "Ann", [])
    _ = offer(joined("bo"), fridays(2, 4), "Bo", [])
    _ = offer(joined("cy"), fridays(4, 4), "Cy", [])
    _ = offer(joined("di"), [saturday], "Di", [])
    tab = admin.open_tab("/evenings/{date}")
    tab.click("Accept {group}")
    expect tab.screen().contains(told)
  })
}

test "an offer that only wants a rival's other evening isn't listed or counted, and may go"
    with test_tabs {
  play(() => {
    (admin, ann, bo, cy) = (open_season(), joined("ann"), joined("bo"), joined("cy"))
    _ = offer(ann, fridays(1, 2), "Choir", [])
    _ = offer(bo, fridays(2, 3), "Band", ["Porch"])
    quilters = offer(cy, [friday_number(3)], "Quilters", [])
    tab = admin.open_tab("/evenings/{friday}")
    expect tab.is_visible("Who else wants their other evenings")
    expect tab.texts(css(".other-evenings a, .other-evenings small"))
      == ["Band", "Friday, March 12, 2027 · 2 evenings", "$250 in cash and $150 in work"]

    tab.click("Accept Choir")
    expect tab.screen().contains("1 other offer wants one or more of them.")
    cy.send(Server.offers.withdraw(quilters))
    wait(each(0s, 2m))
    tab.click("Book it")
    expect newest(ann).standing is :accepted and newest(bo).standing is :needs_revising
  })
}

// ## Offers that change while the question is open

const offers_changed = "The offers have changed since you read them."

test "an offer that comes while the question is open stops the acceptance" with test_tabs {
  pause = each(0s, 2m)
  play(() => {
    (admin, ann, bo) = (open_season(), joined("ann"), joined("bo"))
    _ = offer(ann, [friday], "Choir", ["Porch"])
    tab = admin.open_tab("/evenings/{friday}")
    tab.click("Accept Choir")
    expect tab.screen().contains("No other offer wants this evening.")
    since = checkpoint()
    _ = offer(bo, [friday], "Band", [], extra: 500)
    wait(pause)
    tab.click("Book it")
    expect newest(ann).standing is :waiting and newest(bo).standing is :waiting
    expect tab.screen().contains(offers_changed)
    expect tab.texts(css(".rival h3")) == ["Band", "Choir"]
    wait(20s)
    expect since.outgoing_calls("MAIL").is_empty()

    tab.click("Accept Choir")
    expect tab.screen().contains("1 other offer wants this evening.")
    tab.click("Book it")
    expect newest(ann).standing is :accepted and newest(bo).standing is :declined
  })
}

type Meanwhile = raise | replace | withdraw | come_and_go | offer_for_second | offer_for_third

test "any change to an offer for the same evenings stops the acceptance, and no other does"
    with test_tabs {
  (meanwhile, pause) = (each(Meanwhile.all), each(0s, 2m))
  play(() => {
    (admin, ann, bo, cy) = (open_season(), joined("ann"), joined("bo"), joined("cy"))
    _ = offer(ann, fridays(1, 2), "Choir", [])
    band = offer(bo, [friday], "Band", [])
    tab = admin.open_tab("/evenings/{friday}")
    tab.click("Accept Choir")
    if meanwhile is :replace | :withdraw { bo.send(Server.offers.withdraw(band)) }
    match meanwhile {
      :raise => revise_as(bo, newest(bo), [], dates: [friday], extra: 500)
      :replace => _ = offer(bo, [friday], "Band", [], extra: 500)
      :withdraw => {}
      :come_and_go => cy.send(Server.offers.withdraw(offer(cy, [friday], "Quilters", [])))
      :offer_for_second => _ = offer(cy, [friday_number(2)], "Quilters", [])
      :offer_for_third => _ = offer(cy, [friday_number(3)], "Quilters", [])
    }

    wait(pause)
    tab.click("Book it")
    if meanwhile is not :offer_for_third {
      expect newest(ann).standing is :waiting and newest(bo).standing is not :declined
      expect tab.screen().contains(offers_changed)
      expect tab.screen().contains("$700") == (meanwhile is :raise | :replace)
      quilters: List<Text> = ["Quilters", "Friday, March 12, 2027", "$200 in cash and $0 in work"]
      expect tab.texts(css(".other-evenings a, .other-evenings small"))
        == if meanwhile is :offer_for_second { quilters } else { [] }
      tab.click("Accept Choir")
      tab.click("Book it")
    }

    expect newest(ann).standing is :accepted
  })
}

test "a rival that's revised away or declined stops the acceptance" with test_tabs {
  play(() => {
    (admin, ann, bo) = (open_season(), joined("ann"), joined("bo"))
    _ = offer(ann, [friday], "Choir", [])
    _ = offer(bo, [friday], "Band", [])
    tab = admin.open_tab("/evenings/{friday}")
    tab.click("Accept Choir")
    if each(true, false) {
      revise_as(bo, newest(bo), [], dates: [friday_number(3)])
    } else {
      admin.send(Server.decisions.decline(Seen.of(newest(bo)), ""))
    }

    wait(each(0s, 2m))
    tab.click("Book it")
    expect newest(ann).standing is :waiting and tab.screen().contains(offers_changed)
  })
}

test "an offer that comes and is revised away doesn't stop the acceptance" with test_tabs {
  play(() => {
    (admin, ann, cy) = (open_season(), joined("ann"), joined("cy"))
    _ = offer(ann, [friday], "Choir", [])
    _ = offer(joined("bo"), [friday], "Band", [])
    tab = admin.open_tab("/evenings/{friday}")
    tab.click("Accept Choir")
    _ = offer(cy, [friday], "Quilters", [])
    revise_as(cy, newest(cy), [], dates: [friday_number(3)])
    wait(each(0s, 2m))
    tab.click("Book it")
    expect newest(ann).standing is :accepted and newest(cy).standing is :waiting
  })
}

test "an offer that came while the tab was offline stops the acceptance" with test_tabs {
  play(() => {
    (admin, ann, bo) = (open_season(), joined("ann"), joined("bo"))
    _ = offer(ann, [friday], "Choir", [])
    tab = admin.open_tab("/evenings/{friday}")
    tab.set_network(:offline)
    _ = offer(bo, [friday], "Band", [], extra: 500)
    tab.click("Accept Choir")
    tab.set_network(:ok)
    wait(each(0s, 2m))
    tab.click("Book it")
    expect newest(bo).standing is :waiting and tab.screen().contains(offers_changed)
  })
}

test "an offer that was on the screen before the question doesn't stop it" with test_tabs {
  play(() => {
    (admin, ann, bo) = (open_season(), joined("ann"), joined("bo"))
    _ = offer(ann, [friday], "Choir", [])
    tab = admin.open_tab("/evenings/{friday}")
    _ = offer(bo, [friday], "Band", [])
    wait(20s)
    tab.click("Accept Choir")
    expect tab.screen().contains("1 other offer wants this evening.")
    tab.click("Book it")
    expect newest(ann).standing is :accepted
  })
}

test "if an offer is raised as its rival is accepted, just one of those succeeds" {
  play(() => {
    (admin, ann, bo) = (open_season(), joined("ann"), joined("bo"))
    _ = offer(ann, [friday], "Choir", [])
    _ = offer(bo, [friday], "Band", [])
    (band, accepting) =
      (newest(bo), Server.decisions.accept(Seen.of(newest(ann)), reading_for(admin, newest(ann))))
    simulate(only: [], () => {
      _ = tasks.map_index(2, i => {
        if i == 0 {
          _ = admin.post_call(accepting)
        } else {
          revise_as(bo, band, [], dates: [friday], extra: 500) catch _ {}
        }
      })
    })

    outcome = (newest(ann).standing, newest(bo).standing, newest(bo).deal.extra == 500)
    expect outcome is (:accepted, :declined, false) | (:waiting, :waiting, true)
  })
}
