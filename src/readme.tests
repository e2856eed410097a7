// The example in README.md, step by step.
import test_tabs { open_tab }
import server/scenarios { becomes_true }
import ./helpers { bill_on, friday, join_by_form, sign_in_by_form }
import ./main { play }

test "the example in README.md runs as it's shown" with scenarios, test_tabs {
  play(() => {
    admin = open_tab("/")
    admin.click("Sign in")
    sign_in_by_form(admin, "admin", "a-password")
    admin.click("Post evenings")
    admin.type("Date", "{friday}")
    admin.type("Price, in dollars", "200")
    admin.click("Post")

    admin.click("Chores")
    admin.click("Add a chore")
    admin.type("Chore", "Porch")
    admin.type("Credit, in dollars", "150")
    admin.type("Was due on", "2026-10-01")
    admin.click("Add to the list")

    ann = open_tab("/", browser: "private window")
    ann.click("Sign in")
    join_by_form(ann, "ann")

    ann.click("Friday, March 5, 2027")
    expect bill_on(ann) == "Rent $200, Chore credit $0, Cash still due $200"
    ann.click("Porch, $150")
    expect bill_on(ann) == "Rent $200, Chore credit −$150, Cash still due $50"
    ann.type("Your group", "Choir")
    ann.click("Send this offer")
    expect bill_on(ann) == "Rent $200, Chore credit −$150, Cash offered $50"

    admin.click("Evenings")
    admin.click("Friday, March 5, 2027")
    admin.click("Accept Choir")
    expect admin.screen().contains("The hall gets $50 in cash and $150 in work.")
    admin.click("Book it")
    expect bill_on(admin) == "Rent $200, Chore credit −$150, Cash still due $50"

    admin.click("Mark Porch missed")
    missed = "Rent $200, Chore credit −$150, Missed chores $150, Cash still due $200"
    expect bill_on(admin) == missed and becomes_true(15s, () => bill_on(ann) == missed)
  })
}
