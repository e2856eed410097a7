import test_tabs { css }
import server/scenarios { kill, start, wait }
import ./account { joined, signed_in }
import ./bookings { book_scouts, cancel_as, mark_as, pay_as }
import ./chores { chore }
import ./decisions { accept_as }
import ./main { play }
import ./offers { friday, offer, saturday }

with scenarios

test "the desk starts empty, and is only for the committee" with test_tabs {
  play(() => {
    tab = signed_in("admin").open_tab("/desk")
    expect tab.texts(css(".stats dd")) == ["$0", "$0", "$0", "$0"]
    expect tab.is_visible("No offers are waiting.")
      and tab.is_visible("Nothing has been booked yet.")
    expect joined("ann").send(Server.desk.overview()) fails e and e.kind is :forbidden
  })
}

test "the desk adds up the money and the work, before and after a restart" with test_tabs {
  play(() => {
    // The Scouts pay $30 and fix the ramp, and their booking is then canceled.
    ((admin, ann, scouts), bo) = (book_scouts(["Gutters", "Ramp"]), joined("bo"))
    pay_as(admin, scouts, 30)
    mark_as(admin, scouts, "Ramp", :done)
    cancel_as(admin, scouts)

    // The Choir's $300 is $150 with the porch, and they pay $45 of that.
    _ = admin.send(Server.chores.add(chore("Boiler", 20)))
    _ = offer(ann, friday, "Cubs", ["Porch"])
    _ = offer(bo, friday, "Bell ringers", [])
    choir = offer(bo, saturday, "Choir", ["Porch", "Boiler"])
    accept_as(admin, choir)
    mark_as(admin, choir, "Boiler", :missed)
    pay_as(admin, choir, 45)

    figures: List<Text> = ["$75", "$30 of it is due back", "$105", "$60", "$150"]
    tab = admin.open_tab("/desk")
    expect tab.texts(css(".stats dd")) == figures
    expect tab.texts(css(".undecided small, .undecided .badge"))
      == ["Cubs and Bell ringers", "1 to be revised"]
    expect tab.texts(css(".unchecked small, .unchecked .badge")) == ["Porch"]
    expect tab.texts(css("tbody td")).chunks(6).map(row => row.join(" | ")) == [
      "Choir | Mar 6, 2027 | Cash due | 0 of 2 done | $45 | $105",
      "Scouts | Mar 5, 2027 | Refund due | 1 of 2 done | $30 | −$30",
    ]

    tab.close()
    kill()
    wait(24h * 7)
    start([])
    later = signed_in("admin").open_tab("/desk")
    expect later.texts(css(".stats dd")) == figures
    expect later.is_visible("No offers are waiting.") and later.is_visible("Evening is over")
  })
}

test "a booking isn't settled until its chores have been marked" with test_tabs {
  play(() => {
    (admin, _, id) = book_scouts(["Porch"])
    pay_as(admin, id, 50)
    expect admin.open_tab("/desk").texts(css("tbody .status")) == ["Work due"]
    mark_as(admin, id, "Porch", :done)
    expect admin.open_tab("/desk").texts(css("tbody .status")) == ["Settled"]
  })
}
