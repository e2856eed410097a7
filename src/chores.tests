import test_tabs { css, open_tab }
import server/scenarios
import ./helpers { chore, day, joined, signed_in }
import ./main { play }

test "the committee adds, edits and removes a chore" with scenarios, test_tabs {
  play(() => {
    tab = signed_in("admin").open_tab("/chores")
    expect tab.is_visible("There are no chores on the list.")
    tab.click("Add a chore")
    tab.type("Chore", "Repaint the porch")
    tab.type("Was due on", "2026-10-01")
    tab.type("Credit, in dollars", "0")
    tab.click("Add to the list")
    expect tab.is_visible("Enter an amount from $0.01 to $100,000.")
    tab.type("Credit, in dollars", "150")
    tab.click("Add to the list")

    tab.click("Edit Repaint the porch")
    tab.type("Credit, in dollars", "162.5")
    tab.click("Save")
    visitor = open_tab("/chores", browser: "phone")
    expect visitor.is_visible("$162.50") and visitor.is_visible("Oct 1, 2026")
    expect not visitor.is_visible("Add a chore") and visitor.count(css("tbody button")) == 0

    tab.click("Remove Repaint the porch")
    tab.click("Remove it")
    expect tab.is_visible("There are no chores on the list.")
  })
}

test "urgent chores are listed first, and then the oldest" with scenarios, test_tabs {
  play(() => {
    admin = signed_in("admin")
    _ = admin.send(Server.chores.add(chore("Porch", 150)))
    _ = admin.send(Server.chores.add(Chore { ..chore("Gutters", 100), due: day("2025-01-01") }))
    _ = admin.send(Server.chores.add(Chore { ..chore("Ramp", 60), is_urgent: true }))
    expect open_tab("/chores").texts(css("tbody strong")) == ["Ramp", "Gutters", "Porch"]
  })
}

test "a renter can't change the list, and a stale screen can't remove from it" with scenarios {
  play(() => {
    (admin, ann, porch) = (signed_in("admin"), joined("ann"), chore("Porch", 150))
    id = admin.send(Server.chores.add(porch))
    raise = Server.chores.update(id, Edit.of(porch, chore("Porch", 900)))
    removal = Server.chores.remove(id, Seen.of(porch))
    expect ann.send(Server.chores.add(porch)) fails e and e.kind is :forbidden
    expect ann.send(raise) fails e and e.kind is :forbidden
    expect ann.send(removal) fails e and e.kind is :forbidden

    _ = admin.send(raise)
    expect admin.send(removal) fails e and e.code == "changed_elsewhere"
  })
}
