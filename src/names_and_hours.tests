// Valid names and hours, as share/naming.stet and share/evening_terms.stet give them.
import calls { Edit, Seen }
import test_tabs { BrowserTab, css, open_tab }
import time { Date }
import server/members
import server/private_rows { Private }
import server/saved_state
import server/scenarios { anonymous }
import server/store
import ../share/deal { Deal, Job, Pledge, Slot }
import ../share/evening_terms { Terms }
import ../share/naming { UserName }
import ../share/samples { oclock }
import ./bookings
import ./chores
import ./evenings
import ./hall
import ./helpers {
  accept_as, change_evening, evening, friday, friday_number, give_role, joined, listed_chore,
  listed_evening, mark_as, move_as, offer, open_hall, revise_as, saturday, signed_in, summary_of,
}
import ./main { play, scene_settings }
import ./offer_row { Offer, OfferIndexes }
import ./roles { Role }
import ./state { Chore, Evening, Hall }

with scenarios, test_tabs

const hours_refusal =
  "An evening has to end later on the same day, or else start at 4 AM or later and end before 4 AM."

test "an evening that doesn't end later that day starts at 4 AM or later, and ends before 4 AM" {
  is_edit = each(false, true)
  (starts, ends, is_taken) = each(
    ("02:00", "01:00", false),
    ("00:00", "00:00", false),
    ("03:59", "03:00", false),
    ("18:00", "04:00", false),
    ("18:00", "18:00", false),
    ("18:00", "03:59", true),
    ("18:00", "00:00", true),
    ("04:00", "03:00", true),
    ("01:00", "03:00", true),
  )
  play(() => {
    tab = open_hall().open_tab(if is_edit { "/evenings/{friday}" } else { "/" })
    tab.click(if is_edit { "Edit" } else { "Post evenings" })
    if not is_edit { tab.type("Date", "{friday_number(2)}") }
    tab.type("From", starts)
    tab.type("Until", ends)
    tab.type("Price, in dollars", "75")
    tab.click(if is_edit { "Save" } else { "Post" })
    posted = anonymous().send(Server.evenings.upcoming())
    expect posted.any(it => it.evening.terms.price == 75) == is_taken
    expect tab.screen().contains(hours_refusal) == not is_taken
  })
}

// The ends of each of Unicode's ranges of default ignorable characters, and U+2800.
const blanks = "\u{AD}\u{34F}\u{61C}\u{115F}\u{1160}\u{17B4}\u{17B5}\u{180B}\u{180F}\u{200B}\u{200F}\u{202A}\u{202E}\u{2060}\u{206F}\u{2800}\u{3164}\u{FE00}\u{FE0F}\u{FEFF}\u{FFA0}\u{FFF0}\u{FFF8}\u{1BCA0}\u{1BCA3}\u{1D173}\u{1D17A}\u{E0000}\u{E0FFF}"

test "a name can be seen if any one of its characters can" {
  expect not naming.is_allowed("{blanks} \t\u{A0}\u{3000}")
  expect naming.is_allowed("{blanks}{each("a", ".", "합", "🎺", "\u{2801}")}{blanks}")
}

// Each place where a name is entered.
table NameForm | field: Str   | button: Str              | refusal: Str {
  offer        | "Your group" | "Send this offer"        | "Enter from 1 to 80 characters."
  revision     | "Your group" | "Send the revised offer" | "Enter from 1 to 80 characters."
  chore        | "Chore"      | "Add to the list"        | "Enter from 1 to 80 characters."
  chore_edit   | "Chore"      | "Save"                   | "Enter from 1 to 80 characters."
  hall         | "Name"       | "Save"                   | "Enter from 1 to 80 characters."
  joining      | "Name"       | "Join"                   | "Enter a name of up to 100 characters."
  invitation   | "Their name" | "Invite"                 | "Enter a name of up to 100 characters."
}

// Opens its form, with all but the name filled in.
fn NameForm.open(self) -> BrowserTab {
  (admin, ann) = (open_hall(), joined("ann"))
  tab = match self {
    :offer => ann.open_tab("/evenings/{friday}")
    :revision => ann.open_tab("/offers/{offer(ann, [friday], "Choir", [])}/revise")
    :chore | :chore_edit => admin.open_tab("/chores")
    :hall => admin.open_tab("/hall")
    :joining => open_tab("/sign-in")
    :invitation => admin.open_tab("/people")
  }

  match self {
    :chore => {
      tab.click("Add a chore")
      tab.type("Credit, in dollars", "5")
      tab.type("Was due on", "2026-10-01")
    }
    :chore_edit => tab.click("Edit Porch")
    :joining => {
      tab.click("Create an account")
      tab.type("Email", "bo@example.com")
      tab.type("Password", "a-password")
    }
    :invitation => {
      tab.click("Invite someone")
      tab.type("Their email", "bo@example.com")
    }
    else => {}
  }

  tab
}

test "a name that's all invisible is refused as a blank one is, wherever it's entered" {
  (form, real_name) = (each(NameForm.all), each("합창단", "🎺"))
  play(() => {
    tab = form.open()
    for name in [" ", "\u{3164}", "\u{2800}", "\u{AD}", " \u{3164}\u{A0}\u{2800} \u{AD}"] {
      tab.type(form.field, name)
      tab.click(form.button)
      expect tab.texts(css(".field-error")) == [form.refusal]
      expect tab.attribute(form.field, "aria-invalid") == "true"
    }

    tab.type(form.field, real_name)
    tab.click(form.button)
    expect tab.count(css(".field-error, .form-error")) == 0
    expect tab.screen().contains(real_name)
  })
}

// ## What an earlier release saved

// The tables, without the rules that would now refuse nonsense.
type Earlier {
  hall: Hall = Hall {},
  names: store.Table<Text, UserName> = store.Table(),
  evenings: store.Table<Date, Evening> = store.Table(),
  chores: store.Table<Text, Chore> = store.Table(),
  offers: store.Table<Text, Private<Offer>, store.InMemory, OfferIndexes> = store.Table(),
}

Earlier is store.Tables

Earlier is saved_state.Stored {
  keeps_members = true
  keeps_jobs = true

  fn rules(_before: Earlier, _after: Earlier, edit _tx: saved_state.Tx) {}
}

const earlier = saved_state.Database<Earlier>.new()
const filler = "\u{3164}"

// Ann has booked Friday with a chore, and is waiting on Saturday. Those and Friday 2 run from
// 2 AM to 1 AM, and every name is invisible.
fn Earlier.fill(edit self, ann_id: Str) {
  terms = Terms { starts: oclock(2), ends: oclock(1), price: 200 }
  job = Job { title: filler, credit: 150 }
  @hall.details.name = filler
  @names.insert(ann_id, filler)
  @chores.insert("porch", Chore { job, due: friday })
  for date in [friday, saturday, friday_number(2)] { @evenings.insert(date, Evening { terms }) }

  deal = Deal { evenings: [Slot { date: saturday, terms }], pledges: [] }
  waiting = Offer { group: filler, purpose: "", email: "ann@example.com", deal }
  booked = Deal {
    evenings: [Slot { date: friday, terms }],
    pledges: [Pledge { chore_id: "porch", job }],
  }

  @offers.insert("booking", Private(ann_id, Offer { ..waiting, deal: booked, status: :accepted }))
  @offers.insert("waiting", Private(ann_id, waiting))
}

// This adds Ann as main adds the admin, so she starts on the committee.
fn save_as_earlier_release() {
  with saved_state.Store = earlier.open(state.store_options) {
    members.add_admin_from_env_with(
      "RENTER_EMAIL",
      "ADMIN_PASSWORD",
      earlier,
      Role.committee.rank(),
      (draft, ann) => draft.state.fill(ann.id),
    )
  }
}

fn upgrade() -> u8 {
  save_as_earlier_release() catch _ { panic("the earlier release didn't start") }
  main.main()
}

fn play_after_upgrade(scene: fn()) {
  scenarios.run(upgrade, settings: scene_settings() + ["RENTER_EMAIL=ann@example.com"], scene)
}

test "hours and names that are already saved still load, and their offers and bookings carry on" {
  play_after_upgrade(() => {
    admin = signed_in("admin")
    give_role(admin, "ann", :renter)
    ann = signed_in("ann")
    tab = admin.open_tab("/offers/booking")
    expect tab.screen().contains("2:00 AM to 1:00 AM") and tab.screen().contains(filler)
    tab.click("Record a payment")
    tab.click("Record it")
    expect summary_of(ann, "booking").paid == 50
    expect admin.open_tab("/desk").count(css("tbody tr")) == 1

    // A chore keeps its title through an edit, and goes back on the list under it.
    mark_as(admin, "booking", filler, :missed)
    porch = listed_chore(filler).chore
    urgent = chores.Chore { ..porch, is_urgent: true }
    _ = admin.send(Server.chores.update("porch", Edit.of(porch, urgent)))
    admin.send(Server.chores.remove("porch", Seen.of(urgent)))
    admin.send(Server.bookings.mark(Seen.of(summary_of(ann, "booking")), "porch", :done))

    // So do an evening, an offer and the hall.
    posted = listed_evening(saturday).evening
    var dearer = copy posted
    dearer.terms.price = 250
    change_evening(admin, saturday, dearer)
    revise_as(ann, summary_of(ann, "waiting"), [])
    accept_as(admin, "waiting")
    expect summary_of(ann, "waiting").balance == 250

    tab.visit("/hall")
    tab.type("How to pay", "See Walt.")
    tab.click("Save")
    expect admin.send(Server.hall.details()).how_to_pay == "See Walt."
  })
}

test "a booking with such hours only moves to an evening that already has them" {
  play_after_upgrade(() => {
    admin = signed_in("admin")
    _ = admin.send(Server.evenings.post(friday_number(3), evening(200)))
    expect move_as(admin, "booking", 1, 3) fails e
      and e.message.contains("didn't agree to the price or hours")

    for (number, ends) in [(3, oclock(1)), (2, oclock(1).plus(30m))] {
      date = friday_number(number)
      changed = evenings.Evening { terms: Terms { starts: oclock(2), ends, price: 200 } }
      expect change_evening(admin, date, changed) fails e and e.message == hours_refusal
    }

    move_as(admin, "booking", 1, 2)
    expect summary_of(admin, "booking").deal.dates() == [friday_number(2)]
  })
}
