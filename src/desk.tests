import test_tabs { css }
import server/private_rows { Private }
import server/scenarios { checkpoint, kill, start, wait }
import ../share/dates { date_words }
import ../share/samples { march, slot, terms }
import ./chores
import ./evenings
import ./helpers {
  accept_as, are_booked, book, cancel_as, chore, evening, friday, friday_number, fridays, joined,
  mark_as, offer, offer_six_fridays, only_mail_to, open_hall, open_season, pay_as, saturday,
  signed_in, take_down_as,
}
import ./main { play }
import ./offer_row { Offer }
import ./state { Evening }

with scenarios

test "the desk starts empty, and is only for the committee" with test_tabs {
  play(() => {
    tab = signed_in("admin").open_tab("/desk")
    expect tab.texts(css(".stats dd")) == ["$0", "$0", "$0", "$0"]
    expect tab.is_visible("No offers are waiting.")
      and tab.is_visible("Nothing has been booked yet.")
    expect joined("ann").send(Server.desk.overview()) fails e and e.kind is :forbidden
  })
}

test "the desk adds up the money and the work, before and after a restart" with test_tabs {
  play(() => {
    // The Scouts pay $30 and fix the ramp, and their booking is then canceled.
    ((admin, ann, scouts), bo) =
      (book(open_hall(), [friday], "Scouts", ["Gutters", "Ramp"]), joined("bo"))
    pay_as(admin, scouts, 30)
    mark_as(admin, scouts, "Ramp", :done)
    cancel_as(admin, scouts)

    // The Choir's $300 is $150 with the porch, and they pay $45 of that.
    _ = admin.send(Server.chores.add(chore("Boiler", 20)))
    _ = offer(ann, [friday], "Cubs", ["Porch"])
    _ = offer(bo, [friday], "Bell ringers", [])
    choir = offer(bo, [saturday], "Choir", ["Porch", "Boiler"])
    accept_as(admin, choir)
    mark_as(admin, choir, "Boiler", :missed)
    pay_as(admin, choir, 45)

    figures: List<Text> = ["$75", "$30 of it is due back", "$105", "$60", "$150"]
    tab = admin.open_tab("/desk")
    expect tab.texts(css(".stats dd")) == figures
    expect tab.texts(css(".undecided small, .undecided .badge"))
      == ["Cubs and Bell ringers", "1 to be revised"]
    expect tab.texts(css(".unchecked small, .unchecked .badge")) == ["Porch"]
    expect tab.texts(css("tbody td")).chunks(6).map(row => row.join(" | ")) == [
      "Choir | Mar 6, 2027 | Cash due | 0 of 2 done | $45 | $105",
      "Scouts | Mar 5, 2027 | Refund due | 1 of 2 done | $30 | −$30",
    ]

    tab.close()
    kill()
    wait(24h * 7)
    start([])
    later = signed_in("admin").open_tab("/desk")
    expect later.texts(css(".stats dd")) == figures
    expect later.is_visible("No offers are waiting.") and later.is_visible("Evening is over")
  })
}

test "a booking isn't settled until its chores have been marked" with test_tabs {
  play(() => {
    (admin, _, id) = book(open_hall(), [friday], "Scouts", ["Porch"])
    pay_as(admin, id, 50)
    expect admin.open_tab("/desk").texts(css("tbody .status")) == ["Work due"]
    mark_as(admin, id, "Porch", :done)
    expect admin.open_tab("/desk").texts(css("tbody .status")) == ["Settled"]
  })
}

test "six Fridays are accepted from the third, and are one booking after a restart" with test_tabs {
  play(() => {
    (admin, ann) = (open_season(), joined("ann"))
    offer_six_fridays(ann.open_tab("/evenings/{friday}"))
    (office, since) = (admin.open_tab("/evenings/{friday_number(3)}"), checkpoint())
    office.click("Accept Choir")
    office.click("Book it")
    expect are_booked(fridays(1, 6)).all(it => it)
    letter = only_mail_to("ann", since)
    expect fridays(1, 6).all(date => letter.contains(date_words(date)))

    kill()
    start([])
    tab = admin.open_tab("/desk")
    expect tab.texts(css(".stats dd")) == ["$0", "$300", "$0", "$900"]
    expect tab.texts(css("tbody td"))
      == ["Choir", "Mar 5, 2027 · 6 evenings", "Cash due", "0 of 1 done", "$0", "$300"]
    expect tab.count(css(".unchecked li")) == 1
    expect ann.open_tab("/my-offers").texts(css(".evening-card small"))
      == ["Friday, March 5, 2027 · 6 evenings", "1 chore and $300 in cash"]
  })
}

test "the desk and an offer's page lead only to evenings where it can be decided" with test_tabs {
  play(() => {
    (admin, bo) = (open_season(), joined("bo"))
    id = offer(joined("ann"), fridays(1, 6), "Choir", [])
    _ = offer(bo, [friday_number(4)], "Band", [])
    accept_as(admin, offer(bo, [friday], "Band", []))
    take_down_as(admin, friday_number(2))
    tab = admin.open_tab("/desk")
    expect tab.texts(css(".undecided a, .undecided small")) == [
      "Friday, March 19, 2027",
      "and 2 later evenings",
      "Choir",
      "Friday, March 26, 2027",
      "Choir and Band",
    ]

    tab.visit("/offers/{id}")
    tab.click("Compare and decide")
    expect tab.address() == "/evenings/{friday_number(3)}"
  })
}

test "an offer whose last open evening has passed can still be found and declined" with test_tabs {
  play(() => {
    admin = open_season()
    _ = offer(joined("ann"), fridays(1, 2), "Choir", [])
    take_down_as(admin, friday_number(2))
    wait(24h * 5)
    tab = signed_in("admin").open_tab("/desk")
    tab.click("Friday, March 5, 2027")
    expect tab.is_disabled("Accept Choir") and tab.is_enabled("Decline Choir")
  })
}

test "a booking's evenings are over once the last has passed" with test_tabs {
  play(() => {
    _ = book(open_season(), fridays(1, 2), "Choir", ["Roof"])
    wait(24h * 5)
    tab = signed_in("admin").open_tab("/desk")
    expect tab.count(css(".unchecked .badge")) == 0
    tab.close()
    wait(24h * 7)
    expect signed_in("admin").open_tab("/desk").is_visible("Evenings are over")
  })
}

// ## More offers than fit

test "a crowded desk keeps its bookings and the soonest evenings, and says that there are more"
    with test_tabs {
  set_time_limit(2m)
  play(() => {
    (admin, _, id) = book(open_season(), [friday], "Choir", [])
    pay_as(admin, id, 50)
    _ = admin.send(Server.evenings.post(friday, evening(200), 26))

    // These are 200 offers, and the latest evenings get theirs first.
    for number in 0..8 {
      renter = joined("junk{number}")
      for date in fridays(2, 26).reversed() { _ = offer(renter, [date], "Junk", []) }
    }

    tab = admin.open_tab("/desk")
    expect tab.texts(css(".undecided a")) == fridays(2, 26).map(date_words)
    expect not tab.screen().contains("More offers are waiting")

    // With nine more, the room runs out on Friday 25. Friday 26 is left out, though the Band is in.
    for date in fridays(3, 10) { _ = offer(joined("choir{date}"), [date], "Choir", []) }
    _ = offer(joined("bo"), [friday_number(2), friday_number(26)], "Band", [])
    tab.reload()
    expect tab.texts(css(".undecided a")) == fridays(2, 25).map(date_words)
    expect tab.texts(css(".undecided small"))[0].ends_with("Junk, and Band")
    expect tab.screen().contains("More offers are waiting")
    expect tab.texts(css(".stats dd")) == ["$50", "$150", "$0", "$0"]
    expect tab.count(css("tbody tr")) == 1
  })
}

// Each evening is in March, where the 3rd is today.
type Day = Int where 1 <= it <= 6
type Room = Int where 0 <= it <= 6

test "a shortened list has every offer for the soonest open evenings, whatever else is waiting" (
  posted: Set<Day>,
  booked: Set<Day>,
  wishes: List<(Day, Day)>,
  room: Room,
) {
  var db = State {}
  for day in posted {
    db.evenings.insert(march(day), Evening { terms: terms(200) })
  }

  for day in booked {
    db.offers.insert("booking {day}", Private("ann", Offer {
      ..offer_on(day, day),
      status: :accepted,
    }))
  }

  for i, (one, other) in wishes {
    db.offers.insert("{i}", Private("{i}", offer_on(one, other)))
  }

  listed = shortlist(db, march(3), room)
  live_count = wishes.count(((one, other)) => max(one, other) >= 3)
  expect listed.ids.size == min(room, live_count) and listed.has_more == (live_count > room)
  for i, (one, other) in wishes {
    open_days = [one, other].filter(day => day >= 3 and posted.has(day) and not booked.has(day))
    soonest = open_days.min().map(day => march(day))
    if listed.through is some(last) {
      if soonest != last {
        expect listed.ids.has("{i}") == (soonest is some(date) and date < last)
      }
    } else if soonest is not none {
      expect listed.ids.has("{i}")
    }
  }
}

fn offer_on(one: Day, other: Day) -> Offer {
  var made = helpers.waiting()
  made.deal.evenings = Set.of([one, other]).keys().sorted().map(day => slot(march(day), 200))
  made
}
