import test_tabs { BrowserTab, css, open_tab }
import server/scenarios { anonymous }
import ./account { joined, signed_in }
import ./chores
import ./evenings { listed_evening }
import ./main { play }
import ./offers { friday, friday_number, newest, offer, open_hall }

with scenarios, test_tabs

test "an evening that doesn't end later that day starts at 4 AM or later, and ends before 4 AM" {
  is_edit = each(false, true)
  (starts, ends, is_taken) = each(
    ("02:00", "01:00", false),
    ("00:00", "00:00", false),
    ("03:59", "03:00", false),
    ("18:00", "04:00", false),
    ("18:00", "18:00", false),
    ("18:00", "03:59", true),
    ("18:00", "00:00", true),
    ("04:00", "03:00", true),
    ("01:00", "03:00", true),
  )
  play(() => {
    tab = open_hall().open_tab(if is_edit { "/evenings/{friday}" } else { "/" })
    tab.click(if is_edit { "Edit" } else { "Post evenings" })
    if not is_edit { tab.type("Date", "{friday_number(2)}") }
    tab.type("From", starts)
    tab.type("Until", ends)
    tab.type("Price, in dollars", "75")
    tab.click(if is_edit { "Save" } else { "Post" })
    posted = anonymous().send(Server.evenings.upcoming())
    expect posted.any(it => it.evening.terms.price == 75) == is_taken
    expect tab.screen().contains("start at 4 AM or later and end before 4 AM") == not is_taken
  })
}

// Each place where a name is entered.
table Naming | field: Str   | button: Str              | refusal: Str {
  offer      | "Your group" | "Send this offer"        | "Enter from 1 to 80 characters."
  revision   | "Your group" | "Send the revised offer" | "Enter from 1 to 80 characters."
  chore      | "Chore"      | "Add to the list"        | "Enter from 1 to 80 characters."
  chore_edit | "Chore"      | "Save"                   | "Enter from 1 to 80 characters."
  hall       | "Name"       | "Save"                   | "Enter from 1 to 80 characters."
  joining    | "Name"       | "Join"                   | "Enter a name of up to 100 characters."
  invitation | "Their name" | "Invite"                 | "Enter a name of up to 100 characters."
}

// Opens its form, with all but the name filled in.
fn Naming.open(self) -> BrowserTab {
  (admin, ann) = (open_hall(), joined("ann"))
  tab = match self {
    :offer => ann.open_tab("/evenings/{friday}")
    :revision => ann.open_tab("/offers/{offer(ann, friday, "Choir", [])}/revise")
    :chore | :chore_edit => admin.open_tab("/chores")
    :hall => admin.open_tab("/hall")
    :joining => open_tab("/sign-in")
    :invitation => admin.open_tab("/people")
  }

  match self {
    :chore => {
      tab.click("Add a chore")
      tab.type("Credit, in dollars", "5")
      tab.type("Was due on", "2026-10-01")
    }
    :chore_edit => tab.click("Edit Porch")
    :joining => {
      tab.click("Create an account")
      tab.type("Email", "bo@example.com")
      tab.type("Password", "a-password")
    }
    :invitation => {
      tab.click("Invite someone")
      tab.type("Their email", "bo@example.com")
    }
    else => {}
  }

  tab
}

test "a name that's all invisible is refused as a blank one is, wherever it's entered" {
  (naming, real_name) = (each(Naming.all), each("합창단", "🎺"))
  play(() => {
    tab = naming.open()
    for name in [" ", "\u{3164}", "\u{2800}", "\u{AD}", " \u{3164}\u{A0}\u{2800} \u{AD}"] {
      tab.type(naming.field, name)
      tab.click(naming.button)
      expect tab.texts(css(".field-error")) == [naming.refusal]
      expect tab.attribute(naming.field, "aria-invalid") == "true"
    }

    tab.type(naming.field, real_name)
    tab.click(naming.button)
    expect tab.count(css(".field-error, .form-error")) == 0
    expect tab.screen().contains(real_name)
  })
}
