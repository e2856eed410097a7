import test_tabs { css, open_tab }
import server/scenarios { anonymous, wait }
import ./helpers { change_evening, day, evening, joined, signed_in, take_down_as }
import ./main { play }

test "the committee posts three Fridays, reprices one and takes one down"
    with scenarios, test_tabs {
  play(() => {
    tab = signed_in("admin").open_tab("/")
    expect tab.is_visible("No evenings are posted just now.")
    tab.click("Post evenings")
    tab.type("Date", "2027-02-26")
    tab.type("Weeks in a row", "3")
    tab.type("Price, in dollars", "200")
    tab.click("Post")
    expect tab.is_visible("That day has already passed.")
    tab.type("Date", "2027-03-19")
    tab.type("Until", "10:00")
    tab.click("Post")
    expect tab.has_text(css("form"), "An evening has to end later on the same day")
    tab.type("Until", "22:00")
    tab.click("Post")
    expect tab.texts(css(".month h2")) == ["March 2027", "April 2027"]
    expect tab.texts(css(".date-tile b")) == ["19", "26", "2"]

    tab.click("Friday, March 19, 2027")
    tab.click("Edit")
    tab.type("Price, in dollars", "250")
    tab.click("Save")
    tab.visit("/evenings/2027-03-26")
    tab.click("Take down")
    tab.click("Take it down")

    visitor = open_tab("/", browser: "phone")
    expect visitor.texts(css(".evening-card .price")) == ["$250", "$200"]
    expect not visitor.is_visible("Post evenings")
  })
}

test "posting never replaces an evening, and one is listed until its day is over" with scenarios {
  play(() => {
    (admin, today) = (signed_in("admin"), day("2027-03-01"))
    _ = admin.send(Server.evenings.post(today, evening(200)))
    expect admin.send(Server.evenings.post(today, evening(1))) fails e
      and e.message == "That evening is already posted."
    expect admin.send(Server.evenings.post(today, evening(90), 2)) == 1
    expect admin.send(Server.evenings.upcoming()).map(it => it.evening)
      == [evening(200), evening(90)]
    wait(20h)
    expect anonymous().send(Server.evenings.upcoming()).map(it => it.date) == [day("2027-03-08")]
    expect take_down_as(admin, today) fails e and e.message == "That evening has already passed."
  })
}

test "a renter can't post, change or take down an evening" with scenarios {
  play(() => {
    (ann, date) = (joined("ann"), day("2027-03-19"))
    _ = signed_in("admin").send(Server.evenings.post(date, evening(200)))
    expect ann.send(Server.evenings.post(date, evening(1), 2)) fails e and e.kind is :forbidden
    expect change_evening(ann, date, evening(1)) fails e and e.kind is :forbidden
    expect take_down_as(ann, date) fails e and e.kind is :forbidden
  })
}
