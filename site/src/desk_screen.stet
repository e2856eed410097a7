// The committee's overview.
import locale
import time { Date }
import ../../share/money { dollars }
import ../../src/desk { Pending, Totals }
import ../../src/summary { Summary }
import ./bookings_table { BookingsTable }
import ./evening_parts { DateTile }
import ./layout { Shell }

view DeskScreen() at "/desk" in Shell {
  live overview = await Server.desk.overview()

  <title>"Committee desk"</title>
  <h1>"Committee desk"</h1>
  <Figures totals={@overview.totals}/>
  <div class="columns">
    <section>
      <h2>"Offers to decide"</h2>
      <Undecided waiting={@overview.waiting} has_more={@overview.has_more}/>
    </section>
    <section>
      <h2>"Chores to check"</h2><Unchecked bookings={@overview.bookings} today={@overview.today}/>
    </section>
  </div>
  <section><h2>"Bookings"</h2><BookingsTable bookings={@overview.bookings}/></section>
}

view Figures(totals: Totals) {
  <dl class="stats">
    <div class="cash">
      <dt>"Cash received"</dt>
      <dd>{dollars(totals.received)}</dd>
      if totals.due_back > 0 {
        <dd class="warning">"{dollars(totals.due_back)} of it is due back"</dd>
      }
    </div>
    <div class="cash"><dt>"Cash still due"</dt><dd>{dollars(totals.still_due)}</dd></div>
    <div class="work"><dt>"Work done"</dt><dd>{dollars(totals.work_done)}</dd></div>
    <div class="work"><dt>"Work promised"</dt><dd>{dollars(totals.work_promised)}</dd></div>
  </dl>
}

// Evenings that have just the same offers share a row, so that one offer doesn't fill the desk.
data DeskRow { positions: List<Size>, dates: List<Date> }

fn rows_for(waiting: [Pending]) -> List<DeskRow> {
  var positions_on = Map<Date, List<Size>>()
  for position, offer in waiting {
    for date in offer.compared_on { positions_on.get_or_insert(date, []).push(position) }
  }

  var dates_for = Map<List<Size>, List<Date>>()
  for date in positions_on.keys().sorted() {
    dates_for.get_or_insert(positions_on[date], []).push(date)
  }

  dates_for.map((positions, dates) => DeskRow { positions, dates })
}

view Undecided(waiting: [Pending], has_more: Bool) {
  if waiting.is_empty() { <p class="muted">"No offers are waiting."</p> }
  <ul class="list undecided">
    for row in rows_for(waiting) key row.dates[0] {
      (date, more) = (row.dates[0], row.dates.size - 1)
      to_revise = row.positions.count(i => waiting[i].standing is :needs_revising)
      <li>
        <DateTile date={date}/>
        <div>
          <a href="/evenings/{date}">{locale.date(date, :full)}</a>
          if more > 0 {
            <small>"and {more.with_noun("later evening", "later evenings")}"</small>
          }
          <small>{locale.list(row.positions.map(i => Text(waiting[i].group)))}</small>
        </div>
        if to_revise > 0 {
          <span class="badge warning">"{to_revise} to be revised"</span>
        }
      </li>
    }
  </ul>
  if has_more {
    <p class="alert">
      "More offers are waiting than fit here, so these are the soonest. Each evening's page has all of its own."
    </p>
  }
}

view Unchecked(bookings: [Summary], today: Date) {
  live unfinished = bookings.filter(it => {
    it.standing is :accepted and it.deal.pledges.any(pledge => pledge.outcome is :to_do)
  })

  if @unfinished.is_empty() { <p class="muted">"No chores are waiting to be marked."</p> }
  <ul class="list unchecked">
    for booking in @unfinished {
      to_do = booking.deal.pledges.filter(pledge => pledge.outcome is :to_do)
      <li>
        <DateTile date={booking.deal.first_date()}/>
        <div>
          <a href="/offers/{booking.id}">{booking.group}</a>
          <small>{to_do.map(pledge => Text(pledge.job.title)).join(" · ")}</small>
        </div>
        if booking.deal.last_date() < today {
          <span class="badge danger">
            if booking.deal.evenings.size > 1 { "Evenings are over" } else { "Evening is over" }
          </span>
        }
      </li>
    }
  </ul>
}
