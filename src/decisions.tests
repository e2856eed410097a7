import calls { Edit }
import tasks
import test_tabs { css }
import server/scenarios { TestClient, checkpoint, wait }
import ./chores
import ./helpers {
  accept_as, are_booked, change_evening, chore, disable, evening, friday, friday_number, fridays,
  give_role, invited, joined, listed_chore, listed_evening, mark_as, newest, offer, open_hall,
  open_season, reading_for, revise_as, saturday, signed_in, summary_of, take_down_as,
  waiting_counts,
}
import ./main { play }
import ./offers

with scenarios

test "accepting one offer books the evening, and declines only that evening's others" {
  play(() => {
    (admin, ann, bo) = (open_hall(), joined("ann"), joined("bo"))
    (scouts, choir) = (offer(ann, [friday], "Scouts", ["Porch"]), offer(bo, [friday], "Choir", []))
    _ = offer(bo, [saturday], "Choir", ["Ramp"])
    accept_as(admin, scouts)
    expect newest(ann).standing is :accepted and listed_evening(friday).availability is :booked
    expect bo.send(Server.offers.mine()).map(it => it.standing) == [:waiting, :declined]
    expect listed_chore("Porch").progress is :promised and listed_chore("Ramp").progress is :open

    expect accept_as(admin, choir) fails e and e.message == "That offer has already been declined."
    expect offer(bo, [friday], "Choir", []) fails e and e.message == "That evening has been booked."
    too_late = "That offer has already been accepted."
    expect ann.send(Server.offers.withdraw(scouts)) fails e and e.message == too_late
    expect revise_as(ann, newest(ann), []) fails e and e.message == too_late
    expect admin.send(Server.decisions.decline(Seen.of(newest(ann)), "")) fails e
      and e.message == too_late
  })
}

test "a rival that includes an accepted chore has to be revised before it's accepted" {
  play(() => {
    (admin, ann, bo) = (open_hall(), joined("ann"), joined("bo"))
    choir = offer(bo, [saturday], "Choir", ["Ramp", "Porch"])
    accept_as(admin, offer(ann, [friday], "Scouts", ["Porch"]))
    expect newest(bo).snags == ["“Porch” has gone to another offer."]
    expect accept_as(admin, choir) fails e and e.message.contains("has to be revised")
    expect revise_as(bo, newest(bo), ["Porch"]) fails e and e.message.contains("another offer")
    expect offer(ann, [saturday], "Scouts", ["Porch"]) fails e
      and e.message.contains("another offer")

    revise_as(bo, newest(bo), ["Ramp", "Gutters"])
    accept_as(admin, choir)
    expect newest(bo).standing is :accepted and newest(bo).deal.cash() == 140
  })
}

test "when two people accept at once, an evening or a chore goes to just one offer" {
  rival_date = each(friday, saturday)
  play(() => {
    (admin, (pat, _)) = (open_hall(), invited("pat", :committee))
    ids = [
      offer(joined("ann"), [friday], "Scouts", ["Porch"]),
      offer(
        joined("bo"),
        [rival_date],
        "Choir",
        if rival_date == friday { ["Ramp"] } else { ["Porch"] },
      ),
    ]
    (deciders, seen) = ([copy admin, pat], ids.map(id => summary_of(admin, id)))
    readings = seen.map(made => reading_for(admin, made))
    simulate(only: [], () => {
      replies = tasks.map_index(
        2,
        i => deciders[i].post_call(Server.decisions.accept(Seen.of(seen[i]), readings[i])),
      )
      expect replies.count(it => it.status() == 200) == 1 and replies.all(it => it.status() < 500)
    })

    expect ids.count(id => summary_of(admin, id).standing is :accepted) == 1
  })
}

test "an offer isn't decided on if it has been revised since it was read" {
  play(() => {
    (admin, ann) = (open_hall(), joined("ann"))
    seen = Seen.of(summary_of(admin, offer(ann, [friday], "Scouts", [], extra: 500)))
    revise_as(ann, newest(ann), [])
    reading = reading_for(admin, newest(ann))
    expect admin.send(Server.decisions.accept(seen, reading)) fails e
      and e.code == "changed_elsewhere"
    expect admin.send(Server.decisions.decline(seen, "")) fails e and e.code == "changed_elsewhere"
  })
}

test "an offer isn't accepted once its evening has passed" {
  play(() => {
    _ = open_hall()
    id = offer(joined("ann"), [friday], "Scouts", [])
    wait(24h * 5)
    expect accept_as(signed_in("admin"), id) fails e and e.message.contains("already passed")
  })
}

test "a renter decides nothing, and nobody decides an evening that they're offering for" {
  play(() => {
    (admin, ann, pat) = (open_hall(), joined("ann"), joined("pat"))
    (scouts, own) = (offer(ann, [friday], "Scouts", []), offer(pat, [friday], "Pat's band", []))
    give_role(admin, "pat", :committee)
    declining = Server.decisions.decline(Seen.of(newest(ann)), "")
    accepting = Server.decisions.accept(Seen.of(newest(ann)), reading_for(admin, newest(ann)))
    expect ann.send(accepting) fails e and e.kind is :forbidden
    expect ann.send(declining) fails e and e.kind is :forbidden
    expect accept_as(pat, own) fails e and e.message.contains("your own offer")
    expect pat.send(declining) fails e and e.message.contains("You have an offer in")
    expect take_down_as(pat, friday) fails e and e.kind is :forbidden
    admin.send(Server.decisions.decline(Seen.of(newest(pat)), ""))
    accept_as(pat, scouts)
  })
}

test "an offer isn't accepted or revised while its renter is on the committee" with test_tabs {
  role = each(Role.committee, :admin)
  play(() => {
    (admin, ann, bo) = (open_hall(), joined("ann"), joined("bo"))
    (scouts, choir) =
      (offer(ann, [friday], "Scouts", [], extra: 50), offer(bo, [friday], "Choir", []))
    office = admin.open_tab("/evenings/{friday}")
    expect office.texts(css(".rival h3")) == ["Scouts", "Choir"]
    give_role(admin, "ann", role)
    expect accept_as(admin, scouts) fails e and e.message.contains("is on the committee")
    expect revise_as(ann, newest(ann), []) fails e and e.kind is :forbidden
    expect accept_as(ann, choir) fails e and e.message.contains("You have an offer in")
    expect ann.send(Server.decisions.decline(Seen.of(newest(bo)), "")) fails e
      and e.message.contains("You have an offer in")

    wait(15s)
    expect office.texts(css(".rival h3")) == ["Choir", "Scouts"]
    expect office.texts(css(".rival .alert"))
      == ["This offer can't be accepted while its renter is on the committee."]
    expect office.is_disabled("Accept Scouts") and office.is_enabled("Decline Scouts")
    expect not office.is_visible("Most")

    give_role(admin, "ann", :renter)
    accept_as(admin, scouts)
    expect newest(ann).standing is :accepted and newest(ann).balance == 250
  })
}

test "a disabled renter's offer waits until they're enabled, and their booking carries on"
    with test_tabs {
  play(() => {
    (admin, bo) = (open_hall(), joined("bo"))
    (choir, booking) = (offer(bo, [friday], "Choir", []), offer(bo, [saturday], "Choir", ["Ramp"]))
    _ = offer(joined("ann"), [friday], "Scouts", [])
    accept_as(admin, booking)
    disable(admin, "bo")
    expect accept_as(admin, choir) fails e and e.message.contains("is disabled")
    office = admin.open_tab("/evenings/{friday}")
    expect office.texts(css(".rival h3")) == ["Scouts", "Choir"]
    expect office.texts(css(".rival .alert"))
      == ["This offer can't be accepted while its renter's account is disabled."]
    expect office.is_disabled("Accept Choir") and office.is_enabled("Decline Choir")
    mark_as(admin, booking, "Ramp", :missed)
    expect summary_of(admin, booking).balance == 300

    disable(admin, "bo", is_disabled: false)
    accept_as(admin, choir)
    expect summary_of(admin, choir).balance == 200
  })
}

test "what's booked can't be changed, and taking an evening down declines its offers" {
  play(() => {
    (admin, ann) = (open_hall(), joined("ann"))
    accept_as(admin, offer(ann, [friday], "Scouts", ["Porch"]))
    porch = listed_chore("Porch")
    expect admin.send(
      Server.chores.update(porch.id, Edit.of(porch.chore, chore("Porch", 1)))
    ) fails e and e.message.contains("part of a booking")
    expect admin.send(Server.chores.remove(porch.id, Seen.of(porch.chore))) fails e
      and e.message.contains("part of a booking")
    expect change_evening(admin, friday, evening(900)) fails e
      and e.message.contains("has been booked")
    expect take_down_as(admin, friday) fails e and e.message.contains("has been booked")

    _ = offer(ann, [saturday], "Scouts", [])
    take_down_as(admin, saturday)
    expect newest(ann).standing is :declined
  })
}

// ## Several evenings

test "accepting books every evening of an offer, and declining ends it for them all" {
  play(() => {
    (admin, ann, bo) = (open_season(), joined("ann"), joined("bo"))
    _ = offer(ann, fridays(1, 2), "Scouts", [])
    admin.send(Server.decisions.decline(Seen.of(newest(ann)), ""))
    expect waiting_counts(fridays(1, 2)) == [0, 0]

    _ = offer(bo, [friday_number(3)], "Choir", [])
    accept_as(admin, offer(ann, fridays(1, 3), "Scouts", []))
    expect are_booked(fridays(1, 4)) == [true, true, true, false]
    expect newest(ann).balance == 600 and newest(bo).standing is :declined
  })
}

test "nobody decides on an offer that shares any evening with their own" with test_tabs {
  play(() => {
    (admin, ann, bo) = (open_season(), joined("ann"), joined("bo"))
    _ = offer(ann, fridays(1, 2), "Scouts", [])
    choir = offer(bo, fridays(2, 3), "Choir", [])
    give_role(admin, "ann", :committee)
    expect accept_as(ann, choir) fails e and e.message.contains("You have an offer in")
    expect ann.send(Server.decisions.decline(Seen.of(newest(bo)), "")) fails e
      and e.message.contains("You have an offer in")
    for date in fridays(1, 2) {
      expect take_down_as(ann, date) fails e and e.kind is :forbidden
    }

    tab = ann.open_tab("/evenings/{friday_number(3)}")
    expect tab.texts(css(".rival h3")) == ["Choir"] and tab.count(css(".rival button")) == 0
    revise_as(bo, newest(bo), [], dates: fridays(3, 4))
    accept_as(ann, choir)
  })
}

test "an offer is declined when it loses its last open evening, and not before" {
  play(() => {
    (admin, ann) = (open_season(), joined("ann"))
    _ = offer(ann, fridays(1, 2), "Scouts", [])
    take_down_as(admin, friday)
    expect newest(ann).standing is :needs_revising
    expect newest(ann).snags == ["Friday, March 5, 2027 is no longer available."]
    accept_as(admin, offer(joined("bo"), [friday_number(2)], "Choir", []))
    expect newest(ann).standing is :declined
  })
}

test "an evening that has passed isn't an open one" {
  play(() => {
    _ = open_season()
    id = offer(joined("ann"), fridays(1, 2), "Scouts", [])
    wait(24h * 5)
    admin = signed_in("admin")
    take_down_as(admin, friday_number(2))
    expect summary_of(admin, id).standing is :declined
  })
}

test "an offer that loses its last evening is declined, even if it shares a lost one with the decider" {
  play(() => {
    (admin, ann, bo) = (open_season(), joined("ann"), joined("bo"))
    _ = offer(ann, fridays(1, 2), "Scouts", [])
    _ = offer(bo, fridays(2, 3), "Choir", [])
    take_down_as(admin, friday_number(2))
    give_role(admin, "ann", :committee)
    accept_as(ann, offer(joined("cy"), [friday_number(3)], "Quilters", []))
    expect newest(bo).standing is :declined
  })
}

test "when two people accept overlapping offers at once, one gets all of its evenings" {
  play(() => {
    (admin, (pat, _)) = (open_season(), invited("pat", :committee))
    ids = [
      offer(joined("ann"), fridays(1, 2), "Scouts", []),
      offer(joined("bo"), fridays(2, 3), "Choir", []),
    ]
    (deciders, seen) = ([copy admin, pat], ids.map(id => summary_of(admin, id)))
    readings = seen.map(made => reading_for(admin, made))
    simulate(only: [], () => {
      replies = tasks.map_index(
        2,
        i => deciders[i].post_call(Server.decisions.accept(Seen.of(seen[i]), readings[i])),
      )
      expect replies.count(it => it.status() == 200) == 1 and replies.all(it => it.status() < 500)
    })

    standings = ids.map(id => summary_of(admin, id).standing)
    if standings[0] is :accepted {
      expect standings[1] is :needs_revising and are_booked(fridays(1, 3)) == [true, true, false]
    } else {
      expect standings == [:needs_revising, :accepted]
      expect are_booked(fridays(1, 3)) == [false, true, true]
    }
  })
}

// ## Offers that change while the question is open

const offers_changed = "The offers have changed since you read them."

test "an offer that comes while the question is open stops the acceptance" with test_tabs {
  pause = each(0s, 2m)
  play(() => {
    (admin, ann, bo) = (open_season(), joined("ann"), joined("bo"))
    _ = offer(ann, [friday], "Choir", ["Porch"])
    tab = admin.open_tab("/evenings/{friday}")
    tab.click("Accept Choir")
    expect tab.screen().contains("No other offer wants this evening.")
    since = checkpoint()
    _ = offer(bo, [friday], "Band", [], extra: 500)
    wait(pause)
    tab.click("Book it")
    expect newest(ann).standing is :waiting and newest(bo).standing is :waiting
    expect tab.screen().contains(offers_changed)
    expect tab.texts(css(".rival h3")) == ["Band", "Choir"]
    wait(20s)
    expect since.outgoing_calls("MAIL").is_empty()

    tab.click("Accept Choir")
    expect tab.screen().contains("1 other offer wants this evening.")
    tab.click("Book it")
    expect newest(ann).standing is :accepted and newest(bo).standing is :declined
  })
}

type Meanwhile = raise | replace | withdraw | come_and_go | offer_for_second | offer_for_third

test "any change to an offer for the same evenings stops the acceptance, and no other does"
    with test_tabs {
  (meanwhile, pause) = (each(Meanwhile.all), each(0s, 2m))
  play(() => {
    (admin, ann, bo, cy) = (open_season(), joined("ann"), joined("bo"), joined("cy"))
    _ = offer(ann, fridays(1, 2), "Choir", [])
    band = offer(bo, [friday], "Band", [])
    tab = admin.open_tab("/evenings/{friday}")
    tab.click("Accept Choir")
    if meanwhile is :replace | :withdraw { bo.send(Server.offers.withdraw(band)) }
    match meanwhile {
      :raise => revise_as(bo, newest(bo), [], dates: [friday], extra: 500)
      :replace => _ = offer(bo, [friday], "Band", [], extra: 500)
      :withdraw => {}
      :come_and_go => cy.send(Server.offers.withdraw(offer(cy, [friday], "Quilters", [])))
      :offer_for_second => _ = offer(cy, [friday_number(2)], "Quilters", [])
      :offer_for_third => _ = offer(cy, [friday_number(3)], "Quilters", [])
    }

    wait(pause)
    tab.click("Book it")
    if meanwhile is not :offer_for_third {
      expect newest(ann).standing is :waiting and newest(bo).standing is not :declined
      expect tab.screen().contains(offers_changed)
      expect tab.screen().contains("$700") == (meanwhile is :raise | :replace)
      quilters: List<Text> = ["Quilters", "Friday, March 12, 2027", "$200 in cash and $0 in work"]
      expect tab.texts(css(".other-evenings a, .other-evenings small"))
        == if meanwhile is :offer_for_second { quilters } else { [] }
      tab.click("Accept Choir")
      tab.click("Book it")
    }

    expect newest(ann).standing is :accepted
  })
}

test "an offer that came while the tab was offline stops the acceptance" with test_tabs {
  play(() => {
    (admin, ann, bo) = (open_season(), joined("ann"), joined("bo"))
    _ = offer(ann, [friday], "Choir", [])
    tab = admin.open_tab("/evenings/{friday}")
    tab.set_network(:offline)
    _ = offer(bo, [friday], "Band", [], extra: 500)
    tab.click("Accept Choir")
    tab.set_network(:ok)
    wait(each(0s, 2m))
    tab.click("Book it")
    expect newest(bo).standing is :waiting and tab.screen().contains(offers_changed)
  })
}

test "an offer that was on the screen before the question doesn't stop it" with test_tabs {
  play(() => {
    (admin, ann, bo) = (open_season(), joined("ann"), joined("bo"))
    _ = offer(ann, [friday], "Choir", [])
    tab = admin.open_tab("/evenings/{friday}")
    _ = offer(bo, [friday], "Band", [])
    wait(20s)
    tab.click("Accept Choir")
    expect tab.screen().contains("1 other offer wants this evening.")
    tab.click("Book it")
    expect newest(ann).standing is :accepted
  })
}

test "if an offer is raised as its rival is accepted, just one of those succeeds" {
  play(() => {
    (admin, ann, bo) = (open_season(), joined("ann"), joined("bo"))
    _ = offer(ann, [friday], "Choir", [])
    _ = offer(bo, [friday], "Band", [])
    (band, accepting) =
      (newest(bo), Server.decisions.accept(Seen.of(newest(ann)), reading_for(admin, newest(ann))))
    simulate(only: [], () => {
      _ = tasks.map_index(2, i => {
        if i == 0 {
          _ = admin.post_call(accepting)
        } else {
          revise_as(bo, band, [], dates: [friday], extra: 500) catch _ {}
        }
      })
    })

    outcome = (newest(ann).standing, newest(bo).standing, newest(bo).deal.extra == 500)
    expect outcome is (:accepted, :declined, false) | (:waiting, :waiting, true)
  })
}

test "an offer that only wants a rival's other evening isn't listed or counted, and may go"
    with test_tabs {
  play(() => {
    (admin, ann, bo, cy) = (open_season(), joined("ann"), joined("bo"), joined("cy"))
    _ = offer(ann, fridays(1, 2), "Choir", [])
    _ = offer(bo, fridays(2, 3), "Band", ["Porch"])
    quilters = offer(cy, [friday_number(3)], "Quilters", [])
    tab = admin.open_tab("/evenings/{friday}")
    expect tab.is_visible("Who else wants their other evenings")
    expect tab.texts(css(".other-evenings a, .other-evenings small"))
      == ["Band", "Friday, March 12, 2027 · 2 evenings", "$250 in cash and $150 in work"]

    tab.click("Accept Choir")
    expect tab.screen().contains("1 other offer wants one or more of them.")
    cy.send(Server.offers.withdraw(quilters))
    wait(each(0s, 2m))
    tab.click("Book it")
    expect newest(ann).standing is :accepted and newest(bo).standing is :needs_revising
  })
}

test "a rival that's revised away or declined stops the acceptance" with test_tabs {
  play(() => {
    (admin, ann, bo) = (open_season(), joined("ann"), joined("bo"))
    _ = offer(ann, [friday], "Choir", [])
    _ = offer(bo, [friday], "Band", [])
    tab = admin.open_tab("/evenings/{friday}")
    tab.click("Accept Choir")
    if each(true, false) {
      revise_as(bo, newest(bo), [], dates: [friday_number(3)])
    } else {
      admin.send(Server.decisions.decline(Seen.of(newest(bo)), ""))
    }

    wait(each(0s, 2m))
    tab.click("Book it")
    expect newest(ann).standing is :waiting and tab.screen().contains(offers_changed)
  })
}

test "an offer that comes and is revised away doesn't stop the acceptance" with test_tabs {
  play(() => {
    (admin, ann, cy) = (open_season(), joined("ann"), joined("cy"))
    _ = offer(ann, [friday], "Choir", [])
    _ = offer(joined("bo"), [friday], "Band", [])
    tab = admin.open_tab("/evenings/{friday}")
    tab.click("Accept Choir")
    _ = offer(cy, [friday], "Quilters", [])
    revise_as(cy, newest(cy), [], dates: [friday_number(3)])
    wait(each(0s, 2m))
    tab.click("Book it")
    expect newest(ann).standing is :accepted and newest(cy).standing is :waiting
  })
}

test "an offer that comes while the question is open doesn't stop a take-down" with test_tabs {
  play(() => {
    (admin, cy) = (open_season(), joined("cy"))
    tab = admin.open_tab("/evenings/{friday_number(3)}")
    tab.click("Take down")
    expect tab.is_visible("Take down this evening?")
    expect tab.is_visible(
      "An offer that's waiting on it is declined, or has to be revised if it has another open evening."
    )
    _ = offer(cy, [friday_number(3)], "Quilters", [])
    wait(each(0s, 2m))
    tab.click("Take it down")
    expect newest(cy).standing is :declined
  })
}
