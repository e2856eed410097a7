import test_tabs
import server/scenarios { wait }
import ./helpers {
  accept_as, friday, friday_number, fridays, give_role, joined, newest, offer, open_season,
  signed_in, summary_of, take_down_as,
}
import ./main { play }

with scenarios

test "an offer is declined when it loses its last open evening, and not before" {
  play(() => {
    (admin, ann) = (open_season(), joined("ann"))
    _ = offer(ann, fridays(1, 2), "Scouts", [])
    take_down_as(admin, friday)
    expect newest(ann).standing is :needs_revising
    expect newest(ann).snags == ["Friday, March 5, 2027 is no longer available."]
    accept_as(admin, offer(joined("bo"), [friday_number(2)], "Choir", []))
    expect newest(ann).standing is :declined
  })
}

test "an evening that has passed isn't an open one" {
  play(() => {
    _ = open_season()
    id = offer(joined("ann"), fridays(1, 2), "Scouts", [])
    wait(24h * 5)
    admin = signed_in("admin")
    take_down_as(admin, friday_number(2))
    expect summary_of(admin, id).standing is :declined
  })
}

test "an offer that loses its last evening is declined, even if it shares a lost one with the decider" {
  play(() => {
    (admin, ann, bo) = (open_season(), joined("ann"), joined("bo"))
    _ = offer(ann, fridays(1, 2), "Scouts", [])
    _ = offer(bo, fridays(2, 3), "Choir", [])
    take_down_as(admin, friday_number(2))
    give_role(admin, "ann", :committee)
    accept_as(ann, offer(joined("cy"), [friday_number(3)], "Quilters", []))
    expect newest(bo).standing is :declined
  })
}

test "an offer that comes while the question is open doesn't stop a take-down" with test_tabs {
  play(() => {
    (admin, cy) = (open_season(), joined("cy"))
    tab = admin.open_tab("/evenings/{friday_number(3)}")
    tab.click("Take down")
    expect tab.is_visible("Take down this evening?")
    expect tab.is_visible(
      "An offer that's waiting on it is declined, or has to be revised if it has another open evening."
    )
    _ = offer(cy, [friday_number(3)], "Quilters", [])
    wait(each(0s, 2m))
    tab.click("Take it down")
    expect newest(cy).standing is :declined
  })
}
