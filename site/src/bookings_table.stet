// Every booking, with its work and its money.
import fields
import locale
import time { Date }
import extra/data_table { column }
import ../../share/money { Usd, dollars }
import ../../src/summary { Summary }
import ./evening_parts { count_words }

data Row {
  id: Text,
  group: Text,
  date: Date,
  evening_count: Int,
  state: Text,
  chores: Text,
  paid: Usd,
  balance: Usd,
}

Row is fields.Fields

fn row_for(booking: Summary) -> Row {
  Summary { id, group, deal, paid, balance, .. } = booking
  done = deal.pledges.count(pledge => pledge.outcome is :done)
  chores: Text = if deal.pledges.is_empty() { "None" } else { "{done} of {deal.pledges.size} done" }
  Row {
    id,
    group,
    date: deal.first_date(),
    evening_count: deal.evenings.size,
    state: state_of(booking),
    chores,
    paid,
    balance,
  }
}

fn state_of(booking: Summary) -> Text {
  if booking.balance < 0 { return "Refund due" }
  if booking.standing is :canceled { return "Canceled" }
  if booking.balance > 0 { return "Cash due" }
  if booking.deal.pledges.any(it => it.outcome is :to_do) { "Work due" } else { "Settled" }
}

view Cell(row: Row, field: Text) {
  match field {
    "group" => <a class="row-link" href="/offers/{row.id}">{row.group}</a>
    "date" => "{locale.date(row.date)}{count_words(row.evening_count)}"
    "state" => <span class="status" class.warning={row.balance != 0}>{row.state}</span>
    "chores" => "{row.chores}"
    "paid" => "{dollars(row.paid)}"
    else => "{dollars(row.balance)}"
  }
}

pub view BookingsTable(bookings: [Summary]) {
  live columns = [
    column("group", "Group"),
    column("date", "Evening"),
    column("state", "Status", filter: true),
    column("chores", "Chores", sortable: false),
    column("paid", "Paid"),
    column("balance", "Still due"),
  ]
  live table =
    data_table.table(bookings.map(row_for), row => row.id, @columns, default_sort: "-date")

  <data_table.DataTable
    table={@table}
    label="Bookings"
    empty="Nothing has been booked yet."
    cell={Cell}
  />
}
