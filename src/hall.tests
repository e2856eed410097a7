import test_tabs { css, open_tab }
import server/scenarios
import ../share/hall_details { Zone }
import ./helpers { day, joined, signed_in }
import ./main { play }

test "the committee renames the hall, and a renter can't" with scenarios, test_tabs {
  play(() => {
    tab = signed_in("admin").open_tab("/hall")
    tab.type("Name", "Post 118")
    tab.click("Save")
    expect open_tab("/chores", browser: "phone").texts(css(".brand")) == ["Post 118"]

    takeover = Edit.of(HallDetails { name: "Post 118" }, HallDetails { name: "Ann's" })
    expect joined("ann").send(Server.hall.update(takeover)) fails e and e.kind is :forbidden
  })
}

test "a day ends at the hall's midnight" {
  var db = State {}
  eastern_midnight = day("2027-03-02").start_of_day() + 5h
  expect db.today(eastern_midnight - 1s) == day("2027-03-01")
  expect db.today(eastern_midnight) == day("2027-03-02")

  db.hall.details.zone = Zone.all[each(1..Zone.all.size)]
  expect db.today(eastern_midnight) == day("2027-03-01")
}
