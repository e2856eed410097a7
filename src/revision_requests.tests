import calls { Edit }
import test_tabs { css }
import server/scenarios { Checkpoint, TestClient, checkpoint, kill, start, wait }
import ../share/deal { terms }
import ./account { joined }
import ./bookings { cancel_as, mark_as }
import ./chores { chore, listed_chore }
import ./decisions { accept_as }
import ./evenings { Evening, evening, listed_evening }
import ./main { play }
import ./offers { friday, newest, offer, open_hall, revise_to, saturday }
import ./state { hall_with, waiting }

with scenarios

fn change_evening(admin: TestClient, date: Date, changed: Evening) {
  _ = admin.send(Server.evenings.update(date, Edit.of(listed_evening(date).evening, changed)))
}

fn mail_count(name: Str, since: Checkpoint) -> Int {
  wait(20s)
  since.outgoing_calls("MAIL {name}@example.com").size
}

test "a rival has to be sent again even if its chore comes free, and after a restart" {
  is_canceled = each(true, false)
  play(() => {
    (admin, ann, bo) = (open_hall(saturday_price: 200), joined("ann"), joined("bo"))
    scouts = offer(ann, friday, "Scouts", ["Porch"])
    choir = offer(bo, saturday, "Choir", ["Porch"])
    accept_as(admin, scouts)
    if is_canceled { cancel_as(admin, scouts) } else { mark_as(admin, scouts, "Porch", :missed) }
    kill()
    start([])
    expect newest(bo).standing is :needs_revising
    expect accept_as(admin, choir) fails e and e.message.contains("has to be revised")

    revise_to(bo, newest(bo), ["Porch"])
    accept_as(admin, choir)
    expect newest(bo).balance == 50
  })
}

test "an offer whose price is put back says that it only has to be sent again" with test_tabs {
  play(() => {
    (admin, bo) = (open_hall(), joined("bo"))
    id = offer(bo, friday, "Choir", [])
    change_evening(admin, friday, evening(250))
    change_evening(admin, friday, evening(200))
    expect accept_as(admin, id) fails e and e.message.contains("has to be revised")
    (office, tab) = (admin.open_tab("/evenings/{friday}"), bo.open_tab("/offers/{id}"))
    expect office.is_disabled("Accept Choir")
    for screen in [office, tab] {
      expect screen.texts(css(".snags p"))
        == ["It fits what's posted now, so it only has to be sent again."]
    }

    tab.click("Revise")
    tab.click("Send the revised offer")
    expect tab.count(css(".snags")) == 0
    accept_as(admin, id)
    expect newest(bo).balance == 200
  })
}

test "an edit of an evening's note doesn't mail the same request again" {
  play(() => {
    (admin, ann, bo) = (open_hall(saturday_price: 200), joined("ann"), joined("bo"))
    _ = offer(bo, saturday, "Choir", ["Porch"])
    since = checkpoint()
    accept_as(admin, offer(ann, friday, "Scouts", ["Porch"]))
    expect mail_count("bo", since) == 1
    change_evening(admin, saturday, Evening { ..evening(200), note: "Use the side door." })
    expect mail_count("bo", since) == 1
  })
}

test "a request is mailed for each new reason, until the offer is sent again" {
  play(() => {
    (admin, bo) = (open_hall(), joined("bo"))
    _ = offer(bo, friday, "Choir", ["Porch"])
    since = checkpoint()
    for changed in [evening(250), evening(300), evening(200), evening(250)] {
      change_evening(admin, friday, changed)
      expect mail_count("bo", since) == 1
    }

    porch = listed_chore("Porch")
    _ = admin.send(Server.chores.update(porch.id, Edit.of(porch.chore, chore("Porch", 9))))
    expect mail_count("bo", since) == 2
    revise_to(bo, newest(bo), ["Porch"])
    change_evening(admin, friday, evening(200))
    expect mail_count("bo", since) == 3
  })
}

test "a start saves the request for an offer that an earlier release left snagged" {
  var db = hall_with(waiting())
  save_earlier_ones(edit db)
  expect db.revision_requests.size() == 0

  for changed in [terms(250), terms(200)] {
    db.evenings.put(friday, state.Evening { terms: changed })
    save_earlier_ones(edit db)
    expect db.revision_requests.get("1") == RevisionRequest { snags: [:terms] }
  }
}
