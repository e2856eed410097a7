import calls { Edit }
import test_tabs { css }
import server/scenarios { Checkpoint, checkpoint, kill, start, wait }
import ../share/dates { date_words }
import ../share/hall_details { HallDetails }
import ../share/money { Usd }
import ../share/samples { terms }
import ./chores
import ./evenings { Evening }
import ./hall
import ./helpers {
  accept_as, are_booked, cancel_as, change_evening, chore, evening, friday, friday_number, fridays,
  hall_with, joined, listed_chore, listed_evening, mark_as, newest, offer, only_mail_to, open_hall,
  open_season, revise_as, saturday, signed_in, summary_of, take_down_as, waiting, waiting_counts,
}
import ./main { play }
import ./state
import ./comparison

with scenarios

fn mail_count(name: Str, since: Checkpoint) -> Int {
  wait(20s)
  since.outgoing_calls("MAIL {name}@example.com").size
}

// ## A request stands until the offer is sent again

test "a rival has to be sent again even if its chore comes free, and after a restart" {
  is_canceled = each(true, false)
  play(() => {
    (admin, ann, bo) = (open_hall(saturday_price: 200), joined("ann"), joined("bo"))
    scouts = offer(ann, [friday], "Scouts", ["Porch"])
    choir = offer(bo, [saturday], "Choir", ["Porch"])
    accept_as(admin, scouts)
    if is_canceled { cancel_as(admin, scouts) } else { mark_as(admin, scouts, "Porch", :missed) }
    kill()
    start([])
    expect newest(bo).standing is :needs_revising
    expect accept_as(admin, choir) fails e and e.message.contains("has to be revised")

    revise_as(bo, newest(bo), ["Porch"])
    accept_as(admin, choir)
    expect newest(bo).balance == 50
  })
}

test "an offer whose price is put back says that it only has to be sent again" with test_tabs {
  play(() => {
    (admin, bo) = (open_hall(), joined("bo"))
    id = offer(bo, [friday], "Choir", [])
    change_evening(admin, friday, evening(250))
    change_evening(admin, friday, evening(200))
    expect accept_as(admin, id) fails e and e.message.contains("has to be revised")
    (office, tab) = (admin.open_tab("/evenings/{friday}"), bo.open_tab("/offers/{id}"))
    expect office.is_disabled("Accept Choir")
    for screen in [office, tab] {
      expect screen.texts(css(".snags p"))
        == ["It fits what's posted now, so it only has to be sent again."]
    }

    tab.click("Revise")
    tab.click("Send the revised offer")
    expect tab.count(css(".snags")) == 0
    accept_as(admin, id)
    expect newest(bo).balance == 200
  })
}

test "an offer that loses one evening is told which, and waits until it's revised" with test_tabs {
  play(() => {
    (admin, ann, second) = (open_season(), joined("ann"), friday_number(2))
    scouts = offer(ann, fridays(1, 3), "Scouts", ["Porch"])
    choir = offer(joined("bo"), [second], "Choir", [])
    since = checkpoint()
    accept_as(admin, choir)
    expect only_mail_to("ann", since).lines()[..2] == [
      "Friday, March 12, 2027 is no longer available.",
      "Please revise your offer, so that the committee can consider it.",
    ]
    expect waiting_counts(fridays(1, 3)) == [1, 0, 1] and newest(ann).deal.dates() == fridays(1, 3)
    expect admin.send(Server.comparison.for_evening(second)).rivals.is_empty()
    expect ann.open_tab("/evenings/{second}").is_visible("This evening is no longer taking offers.")
    expect accept_as(admin, scouts) fails e and e.message.contains("has to be revised")
    expect are_booked(fridays(1, 3)) == [false, true, false]

    cancel_as(admin, choir)
    expect accept_as(admin, scouts) fails e and e.message.contains("has to be revised")
    revise_as(ann, newest(ann), ["Porch"], dates: [friday, saturday, friday_number(3)])
    expect mail_count("ann", since) == 1
    accept_as(admin, scouts)
    expect newest(ann).balance == 550 and listed_evening(second).availability is :open
  })
}

test "a long list of reasons is folded, and has them all" with test_tabs {
  play(() => {
    (admin, ann) = (open_season(), joined("ann"))
    id = offer(ann, fridays(1, 6), "Scouts", [])
    accept_as(admin, offer(joined("bo"), fridays(1, 5), "Choir", []))
    tab = ann.open_tab("/offers/{id}")
    expect tab.count(css(".snags > div > p")) == 3
    tab.click("2 more reasons")
    expect tab.texts(css(".snags p"))
      == fridays(1, 5).map(date => Text("{date_words(date)} is no longer available."))
  })
}

test "a start saves the request for an offer that an earlier release left snagged" {
  var db = hall_with(waiting())
  save_earlier_ones(edit db)
  expect db.revision_requests.size() == 0

  for changed in [terms(250), terms(200)] {
    db.evenings.put(friday, state.Evening { terms: changed })
    save_earlier_ones(edit db)
    expect db.revision_requests.get("1") == RevisionRequest { snags: [:terms] }
  }
}

// ## Days that pass

test "an offer needs revising once a day has passed, with no mail, and lapses after the last" {
  play(() => {
    (_, cy, di) = (open_season(), joined("cy"), joined("di"))
    ids = [
      offer(cy, fridays(3, 4), "Quilters", []),
      offer(di, [friday_number(3), friday_number(5)], "Dancers", []),
    ]
    since = checkpoint()
    wait(24h * 18)
    expect newest(signed_in("cy")).standing is :waiting
    wait(24h)
    (clerk, later_cy) = (signed_in("admin"), signed_in("cy"))
    for id in ids {
      expect summary_of(clerk, id).standing is :needs_revising
      expect accept_as(clerk, id) fails e
        and e.message.starts_with("Friday, March 19, 2027 has passed.")
    }

    change_evening(clerk, friday_number(5), Evening { ..evening(200), note: "Side door" })
    expect mail_count("cy", since) == 0 and mail_count("di", since) == 0
    expect revise_as(later_cy, newest(later_cy), []) fails e and e.message.contains("passed")
    revise_as(later_cy, newest(later_cy), [], dates: fridays(4, 4))
    accept_as(clerk, ids[0])
    expect newest(later_cy).balance == 200

    wait(24h * 13)
    expect newest(signed_in("di")).standing is :needs_revising
    wait(24h)
    last_di = signed_in("di")
    expect newest(last_di).standing is :lapsed
    expect revise_as(last_di, newest(last_di), [], dates: fridays(6, 6)) fails e
      and e.message.contains("passed")
  })
}

test "an offer still has to be sent again if a new time zone brings its day back" {
  play(() => {
    _ = open_season()
    id = offer(joined("ann"), fridays(1, 2), "Scouts", [])

    // It's 1 AM on Saturday in New York, and still Friday in Los Angeles.
    wait(24h * 4 + 21h)
    (admin, ann, since) = (signed_in("admin"), signed_in("ann"), checkpoint())
    expect newest(ann).standing is :needs_revising
    _ = admin.send(Server.hall.update(Edit.of(HallDetails {}, HallDetails { zone: :pacific })))
    expect accept_as(admin, id) fails e and e.message.contains("has to be revised")
    expect mail_count("ann", since) == 0
    revise_as(ann, newest(ann), [])
    accept_as(admin, id)
  })
}

// ## One mail for each reason

test "an edit of an evening's note doesn't mail the same request again" {
  play(() => {
    (admin, ann, bo) = (open_hall(saturday_price: 200), joined("ann"), joined("bo"))
    _ = offer(bo, [saturday], "Choir", ["Porch"])
    since = checkpoint()
    accept_as(admin, offer(ann, [friday], "Scouts", ["Porch"]))
    expect mail_count("bo", since) == 1
    change_evening(admin, saturday, Evening { ..evening(200), note: "Use the side door." })
    expect mail_count("bo", since) == 1
  })
}

test "a request is mailed for each new reason, until the offer is sent again" {
  play(() => {
    (admin, bo) = (open_hall(), joined("bo"))
    _ = offer(bo, [friday], "Choir", ["Porch"])
    since = checkpoint()
    for changed in [evening(250), evening(300), evening(200), evening(250)] {
      change_evening(admin, friday, changed)
      expect mail_count("bo", since) == 1
    }

    porch = listed_chore("Porch")
    _ = admin.send(Server.chores.update(porch.id, Edit.of(porch.chore, chore("Porch", 9))))
    expect mail_count("bo", since) == 2
    revise_as(bo, newest(bo), ["Porch"])
    change_evening(admin, friday, evening(200))
    expect mail_count("bo", since) == 3
  })
}

test "each evening's loss or change is mailed once" {
  play(() => {
    (admin, ann, bo) = (open_season(), joined("ann"), joined("bo"))
    _ = offer(ann, fridays(1, 5), "Scouts", ["Porch"])
    since = checkpoint()
    for (number, price, count) in [(1, 250, 1), (1, 300, 1), (2, 250, 2)] {
      change_evening(admin, friday_number(number), evening(Usd.units(price * 100)))
      expect mail_count("ann", since) == count
    }

    expect newest(ann).snags == [
      "The price or hours of Friday, March 5, 2027 have changed.",
      "The price or hours of Friday, March 12, 2027 have changed.",
    ]

    // Two evenings and a chore go at once, in one mail.
    accept_as(admin, offer(bo, fridays(2, 3), "Choir", ["Porch"]))
    expect mail_count("ann", since) == 3
    cancel_as(admin, newest(bo).id)
    take_down_as(admin, friday_number(3))
    expect mail_count("ann", since) == 3
    take_down_as(admin, friday_number(4))
    expect mail_count("ann", since) == 4

    // Putting one back is only news if its terms have changed.
    _ = admin.send(Server.evenings.post(friday_number(3), evening(200)))
    expect mail_count("ann", since) == 4
    _ = admin.send(Server.evenings.post(friday_number(4), evening(250)))
    expect mail_count("ann", since) == 5
  })
}
