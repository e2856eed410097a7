// What a person has entered in a new offer lasts until they send it, wherever they go meanwhile.
import test_tabs { BrowserTab, css, open_tab }
import server/scenarios
import ./account { joined, sign_in_by_form }
import ./main { play }
import ./offers { friday, newest, open_season }
import ./statement { bill_on }

with scenarios, test_tabs

const first_friday = "Friday, March 5, 2027"
const second_friday = "Friday, March 12, 2027, $200"
const extra_field = "Extra dollars, to strengthen it"

fn sign_in_to_offer(tab: BrowserTab) {
  tab.click("Sign in to make an offer")
  sign_in_by_form(tab, "ann", "a-password")
}

fn open_again(tab: BrowserTab) {
  tab.click("Evenings")
  tab.click(first_friday)
}

fn unfold_evenings(tab: BrowserTab) {
  if not tab.is_visible(second_friday) { tab.click("Add more evenings") }
}

test "what's changed after signing in is still there when the evening is opened again" {
  (extra, due) = each(("", 100), ("50", 150))
  play(() => {
    (_, ann, tab) = (open_season(), joined("ann"), open_tab("/evenings/{friday}"))
    tab.click("Porch, $150")
    tab.type("Your group", "Choir")
    tab.type(extra_field, "500")
    sign_in_to_offer(tab)
    tab.type(extra_field, extra)
    tab.click("Porch, $150")
    tab.click("Gutters, $100")
    open_again(tab)
    expect tab.is_checked("Gutters, $100") and not tab.is_checked("Porch, $150")
    expect bill_on(tab).ends_with("Cash still due ${due}")
    tab.click("Send this offer")
    expect newest(ann).deal.cash().units == 100 * due
    expect newest(ann).deal.pledges.map(it => it.job.title) == ["Gutters"]
  })
}

fn expect_ticks(tab: BrowserTab) {
  unfold_evenings(tab)
  expect tab.is_checked("Porch, $150") and tab.is_checked(second_friday)
  expect bill_on(tab) == "Rent $400, Chore credit −$150, Cash still due $250"
}

test "a visitor's ticks are kept, though they've typed nothing" {
  turns_back = each(false, true)
  play(() => {
    (_, _, tab) = (open_season(), joined("ann"), open_tab("/evenings/{friday}"))
    tab.click("Porch, $150")
    unfold_evenings(tab)
    tab.click(second_friday)
    if turns_back {
      tab.click("Sign in to make an offer")
      tab.click("Back to the hall")
    } else {
      tab.click("Chores")
    }

    open_again(tab)
    expect_ticks(tab)
    sign_in_to_offer(tab)
    expect_ticks(tab)
  })
}
