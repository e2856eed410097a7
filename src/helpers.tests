// The helpers that test files share. The only others are `play` in main.tests, and the plain values
// in share/samples.tests. The model in paper_hall.tests uses none of them.
import calls { Edit, Seen }
import test_tabs { BrowserTab, css }
import time { Date }
import server/private_rows { Private }
import server/scenarios {
  Checkpoint, Reply, TestClient, anonymous, as_user, becomes_true, checkpoint, last_as_reply, wait,
}
import ../share/contenders { Reading }
import ../share/dates { date_words }
import ../share/deal { Deal, Job, Note, Outcome, Pledge, Slot }
import ../share/joining { anyone_may_join }
import ../share/money { Amount, Extra }
import ../share/samples { slot, terms }
import ./account
import ./bookings
import ./chores { Chore, ListedChore }
import ./comparison
import ./decisions
import ./evenings { Evening, ListedEvening }
import ./offer_row { Offer }
import ./offers { Proposal }
import ./people
import ./reset
import ./roles { Role }
import ./state { State }
import ./statement
import ./summary { Summary }

// ## Dates and things to post

// A scene starts on Monday 2027-03-01, just after 09:00 UTC.
pub fn day(text: Str) -> Date { Date.parse(text) else panic("that isn't a date") }

pub const friday = day("2027-03-05")
pub const saturday = day("2027-03-06")

// Friday 1 is `friday`, and the others follow it week by week.
pub fn friday_number(number: Int) -> Date {
  friday.plus_days(7 * (number - 1)) else panic("that's too far off")
}

pub fn fridays(first: Int, last: Int) -> List<Date> {
  List.filled_by(last - first + 1, i => friday_number(first + i))
}

pub fn evening(price: Amount) -> Evening { Evening { terms: terms(price) } }

pub fn chore(title: Str, credit: Amount) -> Chore {
  Chore { job: Job { title, credit }, due: day("2026-10-01") }
}

// ## People

// `Server.FILE.NAME(…)` makes the call that the page would. A client's `send` sends it and returns
// the result, or fails as it would on the page. `post_call` returns the whole reply.
pub fn joined(name: Str) -> TestClient {
  if not anyone_may_join { return invited(name).0 }
  since = checkpoint()
  _ = post_join(name, none)
  as_user(name).with_login(post_join(name, mailed_code(name, since)))
}

pub fn post_join(name: Str, code: Text?) -> Reply {
  anonymous().post_call(Server.account.join(name, "{name}@example.com", "a-password", code))
}

// The settings in `play` add an admin, who is `signed_in("admin")`.
pub fn signed_in(name: Str) -> TestClient {
  signing_in = Server.account.sign_in("{name}@example.com", "a-password")
  as_user(name).with_login(anonymous().post_call(signing_in))
}

// Returns someone whom the admin has invited, and their account's id.
pub fn invited(name: Str, role: Role = :renter) -> (TestClient, Text) {
  (admin, since) = (signed_in("admin"), checkpoint())
  admin.send(Server.people.invite(name, "{name}@example.com", role))
  anonymous().send(Server.reset.set_password(mailed_code(name, since), "a-password"))
  (signed_in(name), id_of(admin, name))
}

pub fn give_role(admin: TestClient, name: Str, role: Role) {
  admin.send(Server.people.set_role(id_of(admin, name), role))
}

pub fn disable(staff: TestClient, name: Str, is_disabled: Bool = true) {
  staff.send(Server.people.set_disabled(id_of(staff, name), is_disabled))
}

pub fn id_of(staff: TestClient, name: Str) -> Text {
  everyone = staff.send(Server.people.list())
  copy (everyone.first_where(it => it.email == "{name}@example.com") else panic("not listed")).id
}

// ## Mail

// Returns the code in the newest mail to them, which starts with that or with a link that ends in
// it.
pub fn mailed_code(name: Str, since: Checkpoint) -> Text {
  to_them: Text = "MAIL {name.lower_ascii()}@example.com"
  expect becomes_true(20s, () => not since.outgoing_calls(to_them).is_empty())
  line = copy last_as_reply(since.outgoing_calls(to_them)).body.lines()[0]
  Text(line.cut('#').1 else line)
}

pub fn only_mail_to(name: Str, since: Checkpoint) -> Text {
  wait(20s)
  sent = since.outgoing_calls("MAIL {name}@example.com")
  expect sent.size == 1
  last_as_reply(sent).body
}

// ## Posting

// Posts a Friday at $200, a Saturday and three chores. Returns the admin who did.
pub fn open_hall(saturday_price: Amount = 300) -> TestClient {
  admin = signed_in("admin")
  _ = admin.send(Server.evenings.post(friday, evening(200)))
  _ = admin.send(Server.evenings.post(saturday, evening(saturday_price)))
  for listed in [chore("Porch", 150), chore("Gutters", 100), chore("Ramp", 60)] {
    _ = admin.send(Server.chores.add(listed))
  }

  admin
}

// The same hall with six Fridays at $200, and a roof to mend.
pub fn open_season() -> TestClient {
  admin = open_hall()
  _ = admin.send(Server.evenings.post(friday, evening(200), 6))
  _ = admin.send(Server.chores.add(chore("Roof", 900)))
  admin
}

pub fn change_evening(admin: TestClient, date: Date, changed: Evening) {
  _ = admin.send(Server.evenings.update(date, Edit.of(listed_evening(date).evening, changed)))
}

pub fn take_down_as(decider: TestClient, date: Date) {
  decider.send(Server.evenings.take_down(date, Seen.of(listed_evening(date).evening)))
}

pub fn listed_evening(date: Date) -> ListedEvening { anonymous().send(Server.evenings.one(date)) }

pub fn are_booked(dates: [Date]) -> List<Bool> {
  dates.map(date => listed_evening(date).availability is :booked)
}

pub fn waiting_counts(dates: [Date]) -> List<Int> {
  dates.map(it => listed_evening(it).waiting_count)
}

pub fn listed_chore(title: Str) -> ListedChore {
  everything = anonymous().send(Server.chores.list())
  copy (everything.first_where(it => it.chore.job.title == title) else panic("not listed"))
}

// ## Offering

// Returns what the page would send for these evenings and chores, as things are posted now.
pub fn fill_in(
  dates: [Date],
  group: Str,
  titles: [Str],
  extra: Extra = 0,
) -> (Seen<Deal>, Proposal) {
  picked = titles.map(title => listed_chore(title))
  pledges = picked.map(it => Pledge { chore_id: it.id, job: it.chore.job })
  evenings = dates.sorted().map(date => Slot { date, terms: listed_evening(date).evening.terms })
  deal = Deal { evenings, pledges, extra }
  (Seen.of(deal), Proposal { group, dates, chore_ids: picked.map(it => it.id), extra })
}

pub fn offer(
  renter: TestClient,
  dates: [Date],
  group: Str,
  titles: [Str],
  extra: Extra = 0,
) -> Text {
  (shown, proposal) = fill_in(dates, group, titles, extra)
  renter.send(Server.offers.make(shown, proposal))
}

// Has `sender` try to swap an offer's chores for these. It keeps its evenings unless `dates` is
// given, and loses its extra cash unless `extra` is.
pub fn revise_as(
  sender: TestClient,
  made: Summary,
  titles: [Str],
  dates: [Date]? = none,
  extra: Extra = 0,
) {
  Summary { group, purpose, deal, .. } = made
  was = Proposal {
    group,
    purpose,
    dates: deal.dates(),
    chore_ids: deal.pledges.map(it => it.chore_id),
    extra: if deal.extra > 0 { deal.extra } else { none },
  }

  (shown, proposal) = fill_in(dates else was.dates, group, titles, extra)
  _ = sender.send(Server.offers.revise(made.id, shown, Edit.of(was, proposal)))
}

pub fn newest(renter: TestClient) -> Summary { copy renter.send(Server.offers.mine())[0] }

pub fn summary_of(reader: TestClient, id: Str) -> Summary {
  reader.send(Server.statement.of_offer(id)).summary
}

// ## Deciding

// What the page would send with an acceptance of this offer. It's empty if there's no card for it.
pub fn reading_for(decider: TestClient, made: Summary) -> Seen<Reading> {
  date = made.compared_on.first() else return Seen.of(Reading {})
  compared = decider.send(Server.comparison.for_evening(date))
  if not compared.rivals.any(it => it.summary.id == made.id) { panic("it has no card") }
  Seen.of(compared.contest.reading(made.deal.dates()))
}

pub fn accept_as(decider: TestClient, id: Str) {
  made = summary_of(decider, id)
  decider.send(Server.decisions.accept(Seen.of(made), reading_for(decider, made)))
}

// Has Ann join and offer, and the admin accept. Returns the admin, Ann and the booking's id.
pub fn book(
  admin: TestClient,
  dates: [Date],
  group: Str,
  titles: [Str],
  extra: Extra = 0,
) -> (TestClient, TestClient, Text) {
  ann = joined("ann")
  id = offer(ann, dates, group, titles, extra)
  accept_as(admin, id)
  (admin, ann, id)
}

// ## Changing a booking

pub fn mark_as(marker: TestClient, id: Str, title: Str, outcome: Outcome) {
  seen = Seen.of(summary_of(marker, id))
  marker.send(Server.bookings.mark(seen, listed_chore(title).id, outcome))
}

pub fn pay_as(treasurer: TestClient, id: Str, amount: Amount) {
  treasurer.send(Server.bookings.record_payment(Seen.of(summary_of(treasurer, id)), amount, ""))
}

pub fn refund_as(treasurer: TestClient, id: Str, amount: Amount) {
  treasurer.send(Server.bookings.record_refund(Seen.of(summary_of(treasurer, id)), amount, ""))
}

pub fn take_back_as(treasurer: TestClient, id: Str, amount: Amount) {
  treasurer.send(Server.bookings.take_back_refund(Seen.of(summary_of(treasurer, id)), amount, ""))
}

pub fn call_off_as(decider: TestClient, id: Str, date: Date) {
  decider.send(Server.bookings.call_off(Seen.of(summary_of(decider, id)), date, ""))
}

// Moves one numbered Friday to another.
pub fn move_as(mover: TestClient, id: Str, from: Int, to: Int, reason: Note = "") {
  (old_date, new_date) = (friday_number(from), friday_number(to))
  listed = mover.send(Server.evenings.upcoming()).first_where(it => it.date == new_date)
  (seen, waiting_count) = (Seen.of(summary_of(mover, id)), Seen.of(listed?.waiting_count else 0))
  mover.send(Server.bookings.move_evening(seen, old_date, new_date, waiting_count, reason))
}

pub fn cancel_as(decider: TestClient, id: Str) {
  decider.send(Server.bookings.cancel(Seen.of(summary_of(decider, id)), ""))
}

// ## On the page

pub fn join_by_form(tab: BrowserTab, name: Str) {
  if not anyone_may_join {
    _ = invited(name)
    return sign_in_by_form(tab, name, "a-password")
  }

  tab.click("Create an account")
  tab.type("Email", "{name}@example.com")
  tab.type("Name", name)
  tab.type("Password", "a-password")
  since = checkpoint()
  tab.click("Join")
  tab.type("Code", mailed_code(name, since))
  tab.click("Join")
}

pub fn sign_in_by_form(tab: BrowserTab, name: Str, password: Str) {
  tab.type("Email", "{name}@example.com")
  tab.type("Password", password)
  tab.click("Sign in")
}

// Reads back each line of the bill that's on the screen.
pub fn bill_on(tab: BrowserTab) -> Text {
  (labels, amounts) = (tab.texts(css(".bill dt")), tab.texts(css(".bill dd")))
  List.filled_by(labels.size, i => "{labels[i]} {amounts[i]}").join(", ")
}

// Each evening's date, hours and price, as the screen lists them.
pub fn evenings_on(tab: BrowserTab) -> List<Text> {
  tab.texts(css(".evening-list li > *")).chunks(3).map(parts => parts.join(" | "))
}

pub fn tick(tab: BrowserTab, date: Date, price: Str = "$200") {
  tab.click("{date_words(date)}, {price}")
}

pub fn offer_six_fridays(tab: BrowserTab) {
  tab.click("Add more evenings")
  for date in fridays(2, 6) { tick(tab, date) }
  tab.click("Roof, $900")
  tab.type("Your group", "Choir")
  expect bill_on(tab) == "Rent $1,200, Chore credit −$900, Cash still due $300"
  tab.click("Send this offer")
}

// ## Saved rows, with no server

pub fn porch(credit: Amount) -> state.Chore {
  state.Chore { job: Job { title: "Porch", credit }, due: friday }
}

pub fn porch_offer(date: Date) -> Offer {
  deal = Deal {
    evenings: [slot(date, 200)],
    pledges: [Pledge { chore_id: "porch", job: porch(150).job }],
  }

  Offer { group: "Scouts", purpose: "", email: "", deal }
}

pub fn waiting() -> Offer { porch_offer(friday) }

pub fn hall_with(anns_offer: Offer) -> State {
  var db = State {}
  for date in [day("2027-02-26"), friday, saturday] {
    db.evenings.insert(date, state.Evening { terms: terms(200) })
  }

  db.chores.insert("porch", porch(150))
  db.offers.insert("1", Private("ann", anns_offer))
  db
}
