import calls { Edit }
import tasks
import test_tabs { css }
import server/scenarios { wait }
import ./chores
import ./helpers {
  accept_as, are_booked, change_evening, chore, disable, evening, friday, friday_number, fridays,
  give_role, invited, joined, listed_chore, listed_evening, mark_as, newest, offer, open_hall,
  open_season, reading_for, revise_as, saturday, signed_in, summary_of, take_down_as,
  waiting_counts,
}
import ./main { play }
import ./offers

with scenarios

// ## Accepting and declining

test "accepting one offer books the evening, and declines only that evening's others" {
  play(() => {
    (admin, ann, bo) = (open_hall(), joined("ann"), joined("bo"))
    (scouts, choir) = (offer(ann, [friday], "Scouts", ["Porch"]), offer(bo, [friday], "Choir", []))
    _ = offer(bo, [saturday], "Choir", ["Ramp"])
    accept_as(admin, scouts)
    expect newest(ann).standing is :accepted and listed_evening(friday).availability is :booked
    expect bo.send(Server.offers.mine()).map(it => it.standing) == [:waiting, :declined]
    expect listed_chore("Porch").progress is :promised and listed_chore("Ramp").progress is :open

    expect accept_as(admin, choir) fails e and e.message == "That offer has already been declined."
    expect offer(bo, [friday], "Choir", []) fails e and e.message == "That evening has been booked."
    too_late = "That offer has already been accepted."
    expect ann.send(Server.offers.withdraw(scouts)) fails e and e.message == too_late
    expect revise_as(ann, newest(ann), []) fails e and e.message == too_late
    expect admin.send(Server.decisions.decline(Seen.of(newest(ann)), "")) fails e
      and e.message == too_late
  })
}

test "accepting books every evening of an offer, and declining ends it for them all" {
  play(() => {
    (admin, ann, bo) = (open_season(), joined("ann"), joined("bo"))
    _ = offer(ann, fridays(1, 2), "Scouts", [])
    admin.send(Server.decisions.decline(Seen.of(newest(ann)), ""))
    expect waiting_counts(fridays(1, 2)) == [0, 0]

    _ = offer(bo, [friday_number(3)], "Choir", [])
    accept_as(admin, offer(ann, fridays(1, 3), "Scouts", []))
    expect are_booked(fridays(1, 4)) == [true, true, true, false]
    expect newest(ann).balance == 600 and newest(bo).standing is :declined
  })
}

test "a rival that includes an accepted chore has to be revised before it's accepted" {
  play(() => {
    (admin, ann, bo) = (open_hall(), joined("ann"), joined("bo"))
    choir = offer(bo, [saturday], "Choir", ["Ramp", "Porch"])
    accept_as(admin, offer(ann, [friday], "Scouts", ["Porch"]))
    expect newest(bo).snags == ["“Porch” has gone to another offer."]
    expect accept_as(admin, choir) fails e and e.message.contains("has to be revised")
    expect revise_as(bo, newest(bo), ["Porch"]) fails e and e.message.contains("another offer")
    expect offer(ann, [saturday], "Scouts", ["Porch"]) fails e
      and e.message.contains("another offer")

    revise_as(bo, newest(bo), ["Ramp", "Gutters"])
    accept_as(admin, choir)
    expect newest(bo).standing is :accepted and newest(bo).deal.cash() == 140
  })
}

test "an offer isn't decided on if it has been revised since it was read" {
  play(() => {
    (admin, ann) = (open_hall(), joined("ann"))
    seen = Seen.of(summary_of(admin, offer(ann, [friday], "Scouts", [], extra: 500)))
    revise_as(ann, newest(ann), [])
    reading = reading_for(admin, newest(ann))
    expect admin.send(Server.decisions.accept(seen, reading)) fails e
      and e.code == "changed_elsewhere"
    expect admin.send(Server.decisions.decline(seen, "")) fails e and e.code == "changed_elsewhere"
  })
}

test "an offer isn't accepted once its evening has passed" {
  play(() => {
    _ = open_hall()
    id = offer(joined("ann"), [friday], "Scouts", [])
    wait(24h * 5)
    expect accept_as(signed_in("admin"), id) fails e and e.message.contains("already passed")
  })
}

test "what's booked can't be changed, and taking an evening down declines its offers" {
  play(() => {
    (admin, ann) = (open_hall(), joined("ann"))
    accept_as(admin, offer(ann, [friday], "Scouts", ["Porch"]))
    porch = listed_chore("Porch")
    expect admin.send(
      Server.chores.update(porch.id, Edit.of(porch.chore, chore("Porch", 1)))
    ) fails e and e.message.contains("part of a booking")
    expect admin.send(Server.chores.remove(porch.id, Seen.of(porch.chore))) fails e
      and e.message.contains("part of a booking")
    expect change_evening(admin, friday, evening(900)) fails e
      and e.message.contains("has been booked")
    expect take_down_as(admin, friday) fails e and e.message.contains("has been booked")

    _ = offer(ann, [saturday], "Scouts", [])
    take_down_as(admin, saturday)
    expect newest(ann).standing is :declined
  })
}

// ## Who may decide, and for whom

test "a renter decides nothing, and nobody decides an evening that they're offering for" {
  play(() => {
    (admin, ann, pat) = (open_hall(), joined("ann"), joined("pat"))
    (scouts, own) = (offer(ann, [friday], "Scouts", []), offer(pat, [friday], "Pat's band", []))
    give_role(admin, "pat", :committee)
    declining = Server.decisions.decline(Seen.of(newest(ann)), "")
    accepting = Server.decisions.accept(Seen.of(newest(ann)), reading_for(admin, newest(ann)))
    expect ann.send(accepting) fails e and e.kind is :forbidden
    expect ann.send(declining) fails e and e.kind is :forbidden
    expect accept_as(pat, own) fails e and e.message.contains("your own offer")
    expect pat.send(declining) fails e and e.message.contains("You have an offer in")
    expect take_down_as(pat, friday) fails e and e.kind is :forbidden
    admin.send(Server.decisions.decline(Seen.of(newest(pat)), ""))
    accept_as(pat, scouts)
  })
}

test "nobody decides on an offer that shares any evening with their own" with test_tabs {
  play(() => {
    (admin, ann, bo) = (open_season(), joined("ann"), joined("bo"))
    _ = offer(ann, fridays(1, 2), "Scouts", [])
    choir = offer(bo, fridays(2, 3), "Choir", [])
    give_role(admin, "ann", :committee)
    expect accept_as(ann, choir) fails e and e.message.contains("You have an offer in")
    expect ann.send(Server.decisions.decline(Seen.of(newest(bo)), "")) fails e
      and e.message.contains("You have an offer in")
    for date in fridays(1, 2) {
      expect take_down_as(ann, date) fails e and e.kind is :forbidden
    }

    tab = ann.open_tab("/evenings/{friday_number(3)}")
    expect tab.texts(css(".rival h3")) == ["Choir"] and tab.count(css(".rival button")) == 0
    revise_as(bo, newest(bo), [], dates: fridays(3, 4))
    accept_as(ann, choir)
  })
}

test "an offer isn't accepted or revised while its renter is on the committee" with test_tabs {
  role = each(Role.committee, :admin)
  play(() => {
    (admin, ann, bo) = (open_hall(), joined("ann"), joined("bo"))
    (scouts, choir) =
      (offer(ann, [friday], "Scouts", [], extra: 50), offer(bo, [friday], "Choir", []))
    office = admin.open_tab("/evenings/{friday}")
    expect office.texts(css(".rival h3")) == ["Scouts", "Choir"]
    give_role(admin, "ann", role)
    expect accept_as(admin, scouts) fails e and e.message.contains("is on the committee")
    expect revise_as(ann, newest(ann), []) fails e and e.kind is :forbidden
    expect accept_as(ann, choir) fails e and e.message.contains("You have an offer in")
    expect ann.send(Server.decisions.decline(Seen.of(newest(bo)), "")) fails e
      and e.message.contains("You have an offer in")

    wait(15s)
    expect office.texts(css(".rival h3")) == ["Choir", "Scouts"]
    expect office.texts(css(".rival .alert"))
      == ["This offer can't be accepted while its renter is on the committee."]
    expect office.is_disabled("Accept Scouts") and office.is_enabled("Decline Scouts")
    expect not office.is_visible("Most")

    give_role(admin, "ann", :renter)
    accept_as(admin, scouts)
    expect newest(ann).standing is :accepted and newest(ann).balance == 250
  })
}

test "a disabled renter's offer waits until they're enabled, and their booking carries on"
    with test_tabs {
  play(() => {
    (admin, bo) = (open_hall(), joined("bo"))
    (choir, booking) = (offer(bo, [friday], "Choir", []), offer(bo, [saturday], "Choir", ["Ramp"]))
    _ = offer(joined("ann"), [friday], "Scouts", [])
    accept_as(admin, booking)
    disable(admin, "bo")
    expect accept_as(admin, choir) fails e and e.message.contains("is disabled")
    office = admin.open_tab("/evenings/{friday}")
    expect office.texts(css(".rival h3")) == ["Scouts", "Choir"]
    expect office.texts(css(".rival .alert"))
      == ["This offer can't be accepted while its renter's account is disabled."]
    expect office.is_disabled("Accept Choir") and office.is_enabled("Decline Choir")
    mark_as(admin, booking, "Ramp", :missed)
    expect summary_of(admin, booking).balance == 300

    disable(admin, "bo", is_disabled: false)
    accept_as(admin, choir)
    expect summary_of(admin, choir).balance == 200
  })
}

// ## Two decisions at once

test "when two people accept at once, an evening or a chore goes to just one offer" {
  rival_date = each(friday, saturday)
  play(() => {
    (admin, (pat, _)) = (open_hall(), invited("pat", :committee))
    ids = [
      offer(joined("ann"), [friday], "Scouts", ["Porch"]),
      offer(
        joined("bo"),
        [rival_date],
        "Choir",
        if rival_date == friday { ["Ramp"] } else { ["Porch"] },
      ),
    ]
    (deciders, seen) = ([copy admin, pat], ids.map(id => summary_of(admin, id)))
    readings = seen.map(made => reading_for(admin, made))
    simulate(only: [], () => {
      replies = tasks.map_index(
        2,
        i => deciders[i].post_call(Server.decisions.accept(Seen.of(seen[i]), readings[i])),
      )
      expect replies.count(it => it.status() == 200) == 1 and replies.all(it => it.status() < 500)
    })

    expect ids.count(id => summary_of(admin, id).standing is :accepted) == 1
  })
}

test "when two people accept overlapping offers at once, one gets all of its evenings" {
  play(() => {
    (admin, (pat, _)) = (open_season(), invited("pat", :committee))
    ids = [
      offer(joined("ann"), fridays(1, 2), "Scouts", []),
      offer(joined("bo"), fridays(2, 3), "Choir", []),
    ]
    (deciders, seen) = ([copy admin, pat], ids.map(id => summary_of(admin, id)))
    readings = seen.map(made => reading_for(admin, made))
    simulate(only: [], () => {
      replies = tasks.map_index(
        2,
        i => deciders[i].post_call(Server.decisions.accept(Seen.of(seen[i]), readings[i])),
      )
      expect replies.count(it => it.status() == 200) == 1 and replies.all(it => it.status() < 500)
    })

    standings = ids.map(id => summary_of(admin, id).standing)
    if standings[0] is :accepted {
      expect standings[1] is :needs_revising and are_booked(fridays(1, 3)) == [true, true, false]
    } else {
      expect standings == [:needs_revising, :accepted]
      expect are_booked(fridays(1, 3)) == [false, true, true]
    }
  })
}
