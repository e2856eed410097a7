// What a person has entered in a new offer lasts until they send it, wherever they go meanwhile.
import random { Rng }
import test_tabs { BrowserTab, css, open_tab }
import time { TimeOfDay }
import server/scenarios { wait }
import ../share/evening_terms { Terms }
import ../share/samples { terms }
import ./evenings { Evening }
import ./helpers {
  bill_on, day, disable, evening, evenings_on, friday, friday_number, joined, newest, offer,
  open_hall, open_season, saturday, sign_in_by_form, tick,
}
import ./main { play }
import ./offers

with scenarios, test_tabs

const first_friday = "Friday, March 5, 2027"
const second_friday = "Friday, March 12, 2027, $200"
const extra_field = "Extra dollars, to strengthen it"

fn sign_in_to_offer(tab: BrowserTab) {
  tab.click("Sign in to make an offer")
  sign_in_by_form(tab, "ann", "a-password")
}

fn open_again(tab: BrowserTab) {
  tab.click("Evenings")
  tab.click(first_friday)
}

fn unfold_evenings(tab: BrowserTab) {
  if not tab.is_visible(second_friday) { tab.click("Add more evenings") }
}

test "what's changed after signing in is still there when the evening is opened again" {
  (extra, due) = each(("", 100), ("50", 150))
  play(() => {
    (_, ann, tab) = (open_season(), joined("ann"), open_tab("/evenings/{friday}"))
    tab.click("Porch, $150")
    tab.type("Your group", "Choir")
    tab.type(extra_field, "500")
    sign_in_to_offer(tab)
    tab.type(extra_field, extra)
    tab.click("Porch, $150")
    tab.click("Gutters, $100")
    open_again(tab)
    expect tab.is_checked("Gutters, $100") and not tab.is_checked("Porch, $150")
    expect bill_on(tab).ends_with("Cash still due ${due}")
    tab.click("Send this offer")
    expect newest(ann).deal.cash().units == 100 * due
    expect newest(ann).deal.pledges.map(it => it.job.title) == ["Gutters"]
  })
}

fn expect_ticks(tab: BrowserTab) {
  unfold_evenings(tab)
  expect tab.is_checked("Porch, $150") and tab.is_checked(second_friday)
  expect bill_on(tab) == "Rent $400, Chore credit −$150, Cash still due $250"
}

test "a visitor's ticks are kept, though they've typed nothing" {
  turns_back = each(false, true)
  play(() => {
    (_, _, tab) = (open_season(), joined("ann"), open_tab("/evenings/{friday}"))
    tab.click("Porch, $150")
    unfold_evenings(tab)
    tab.click(second_friday)
    if turns_back {
      tab.click("Sign in to make an offer")
      tab.click("Back to the hall")
    } else {
      tab.click("Chores")
    }

    open_again(tab)
    expect_ticks(tab)
    sign_in_to_offer(tab)
    expect_ticks(tab)
  })
}

test "a renter's unsent offer outlasts their tab, and an old one doesn't bring back what they cleared" {
  play(() => {
    (_, ann) = (open_season(), joined("ann"))
    first = ann.open_tab("/evenings/{friday}")
    first.type("Your group", "Choir")
    first.type(extra_field, "500")
    first.close()

    tab = ann.open_tab("/evenings/{friday}")
    expect tab.value("Your group") == "Choir" and tab.value(extra_field) == "500"
    tab.type(extra_field, "400")
    tab.click("Porch, $150")
    open_again(tab)
    tab.type(extra_field, "")
    tab.click("Porch, $150")
    for _ in 0..2 { tab.back() }
    expect tab.value(extra_field) == "" and not tab.is_checked("Porch, $150")
    tab.type(extra_field, "5")
    for _ in 0..2 { tab.forward() }
    tab.click("Send this offer")
    expect newest(ann).deal.cash() == 205
  })
}

test "a session that ends loses none of a renter's unsent offer, and doesn't leave it in the tab" {
  play(() => {
    (admin, ann) = (open_season(), joined("ann"))
    tab = ann.open_tab("/evenings/{friday}")
    tab.type("Your group", "Choir")
    for is_disabled in [true, false] { disable(admin, "ann", is_disabled) }
    tab.reload()
    expect tab.value("Your group") == ""
    sign_in_to_offer(tab)
    expect tab.value("Your group") == "Choir"
  })
}

// ## Signing in with an offer

const text_fields: [Str] = ["Your group", "What it's for", "Extra dollars, to strengthen it"]

fn form_on(tab: BrowserTab) -> List<Text> {
  text_fields.map(label => tab.value(label)) + [bill_on(tab)]
}

test "all that a visitor entered is there after they sign in, and isn't left for the next person" {
  link = each("Sign in to make an offer", "Sign in")
  typed = each(["Scouts", "A \"big\" dance", "12.50"], ["", "", ""], ["", "Unfinished", "five"])
  play(() => {
    (_, _, _, tab) = (open_hall(), joined("ann"), joined("bo"), open_tab("/evenings/{friday}"))
    tab.click("Ramp, $60")
    for i, label in text_fields { tab.type(label, typed[i]) }
    entered = form_on(tab)
    tab.click(link)
    sign_in_by_form(tab, "ann", "a-password")
    if link == "Sign in" { tab.click("Friday, March 5, 2027") }
    expect form_on(tab) == entered
    tab.reload()
    expect form_on(tab) == entered

    tab.click("Account")
    tab.click("Sign out")
    tab.click("Sign in")
    sign_in_by_form(tab, "bo", "a-password")
    tab.click("Friday, March 5, 2027")
    expect form_on(tab) == ["", "", "", "Rent $200, Chore credit $0, Cash still due $200"]
  })
}

test "a visitor's offer is sent as it was entered, and then forgotten" {
  play(() => {
    (_, ann, tab) = (open_hall(), joined("ann"), open_tab("/evenings/{friday}"))
    tab.click("Ramp, $60")
    tab.type("Your group", "Scouts")
    tab.type("Extra dollars, to strengthen it", each("", "12.50", "1,000"))
    cash = tab.texts(css(".bill dd")).last()
    tab.click("Sign in to make an offer")
    sign_in_by_form(tab, "ann", "a-password")
    tab.click("Send this offer")
    expect newest(ann).group == "Scouts" and tab.texts(css(".bill dd")).last() == cash

    ann.send(Server.offers.withdraw(newest(ann).id))
    tab.visit("/evenings/{friday}")
    expect tab.value("Your group") == ""
  })
}

test "changes to a visitor's offer after they sign in last through a refresh and a reload" {
  play(() => {
    (admin, _, tab) = (open_hall(), joined("ann"), open_tab("/evenings/{friday}"))
    tab.click("Ramp, $60")
    tab.type("Your group", "Scouts")
    tab.click("Sign in to make an offer")
    sign_in_by_form(tab, "ann", "a-password")
    tab.click("Ramp, $60")
    tab.click("Porch, $150")
    tab.type("Your group", "Cubs")
    _ = admin.send(Server.evenings.post(day("2027-03-12"), evening(200)))
    wait(15s)
    if each(false, true) { tab.reload() }
    expect form_on(tab) == ["Cubs", "", "", "Rent $200, Chore credit −$150, Cash still due $50"]
  })
}

test "a visitor tries several evenings, and keeps those that they may have once they sign in" {
  play(() => {
    (admin, ann, sunday) = (open_season(), joined("ann"), day("2027-03-07"))
    late = Terms {
      ..terms(75),
      starts: terms(75).ends,
      ends: TimeOfDay.of(1, 0, 0) else panic("1 AM"),
    }

    _ = admin.send(Server.evenings.post(sunday, Evening { terms: late }))
    _ = offer(ann, [friday_number(2)], "Scouts", [])
    tab = open_tab("/evenings/{saturday}")
    tab.click("Add more evenings")
    for (date, price) in [(friday_number(2), "$200"), (sunday, "$75"), (friday, "$200")] {
      tick(tab, date, price)
    }

    expect bill_on(tab) == "Rent $775, Chore credit $0, Cash still due $775"
    tab.type("Your group", "Scouts")
    tab.click("Sign in to make an offer")
    sign_in_by_form(tab, "ann", "a-password")
    tab.click("Leave them out")
    tab.click("Send this offer")
    expect evenings_on(tab) == [
      "Fri, Mar 5, 2027 | 6:00 PM to 10:00 PM | $200",
      "Sat, Mar 6, 2027 | 6:00 PM to 10:00 PM | $300",
      "Sun, Mar 7, 2027 | 10:00 PM to 1:00 AM | $75",
    ]
    expect bill_on(tab) == "Rent $575, Chore credit $0, Cash offered $575"
  })
}

// ## Any way round the site

table Box | label: Str {
  porch   | "Porch, $150"
  gutters | "Gutters, $100"
  evening | "Friday, March 12, 2027, $200"
}

table Field | label: Str {
  group     | "Your group"
  purpose   | "What it's for"
  extra     | "Extra dollars, to strengthen it"
}

table Words | text: Str {
  nothing   | ""
  small     | "50"
  large     | "1,000"
  letters   | "Choir"
}

// Each ends at Friday's form. `earlier_visit` goes Back to it, from a later visit by links.
type Move =
  | tick(Box)
  | enter(Field, Words)
  | links
  | back
  | earlier_visit
  | reload
  | address
  | another_evening
  | sign_in
  | turn_back

// Half change the form. A visitor signs in about halfway through a walk.
fn any_move(edit rng: Rng) -> Move {
  ways: List<Move> = [
    :links, :back, :earlier_visit, :reload, :address, :another_evening, :turn_back,
  ]
  match rng.below(20) {
    0..=4 => :tick(Box.all[rng.below(Box.all.size)])
    5..=9 => :enter(Field.all[rng.below(Field.all.size)], Words.all[rng.below(Words.all.size)])
    10 => :sign_in
    else => ways[rng.below(ways.size)]
  }
}

// What the person has done, as someone looking over their shoulder would note it.
data Noted {
  ticked: Set<Box> = Set(),
  typed: Map<Field, Words> = Map(),
  is_signed_in: Bool,
  visits_by_link: Int = 0,
}

test "wherever someone goes, the form has what they last entered" {
  set_time_limit(5m)
  seed = u8(each(0..12))
  is_signed_in = seed % 4 == 0
  play(() => {
    (_, ann, address) = (open_season(), joined("ann"), "/evenings/{friday}")
    tab = if is_signed_in { ann.open_tab(address) } else { open_tab(address) }
    var noted = Noted { is_signed_in }, rng = random.new(seed)
    for _ in 0..40 {
      noted.make(tab, any_move(edit rng))
      expect tab.address() == address
      expect Field.all.map(it => tab.value(it.label))
        == Field.all.map(it => Text(noted.typed.get(it)?.text else ""))
      unfold_evenings(tab)
      expect Box.all.filter(it => tab.is_checked(it.label))
        == Box.all.filter(it => noted.ticked.has(it))

      // Nothing is said to have been lost, either.
      expect tab.texts(css("#notices *")) == []
    }
  })
}

fn Noted.make(edit self, tab: BrowserTab, move: Move) {
  match move {
    :tick(box) => {
      unfold_evenings(tab)
      tab.click(box.label)
      if not @ticked.add(box) { _ = @ticked.swap_remove(box) }
    }
    :enter(field, words) => {
      tab.type(field.label, words.text)
      @typed[field] = words
    }
    :links => {
      open_again(tab)
      @visits_by_link += 1
    }
    :back => {
      tab.click("Chores")
      tab.back()
    }
    :earlier_visit => if @visits_by_link > 0 {
      for _ in 0..2 { tab.back() }
      @visits_by_link -= 1
    }
    :reload => tab.reload()
    :address => {
      tab.visit("/chores")
      tab.visit("/evenings/{friday}")
      @visits_by_link += 1
    }
    :another_evening => {
      tab.click("Evenings")
      tab.click("Saturday, March 6, 2027")
      tab.type("Your group", "Scouts")
      open_again(tab)
      @visits_by_link = 0
    }
    :sign_in => if not @is_signed_in {
      sign_in_to_offer(tab)
      @is_signed_in = true
      @visits_by_link = 0
    }
    :turn_back => if not @is_signed_in {
      tab.click("Sign in to make an offer")
      tab.click("Back to the hall")
      tab.click(first_friday)
      @visits_by_link = 0
    }
  }
}
