// How an evening is shown, wherever it comes up.
import locale
import time { Date }
import ../../share/deal { Deal, Terms }

pub fn hours(terms: Terms) -> Text { "{locale.time(terms.starts)} to {locale.time(terms.ends)}" }

// An offer's date and hours, or else its first date and how many evenings it has.
pub fn when(deal: Deal) -> Text {
  match deal.evenings {
    [] => ""
    [only] => "{locale.date(only.date, :full)}, {hours(only.terms)}"
    [first, ..] => "{deal.evenings.size} evenings, from {locale.date(first.date, :full)}"
  }
}

// A leaf from a desk calendar.
pub view DateTile(date: Date) {
  <span class="date-tile" aria-hidden="true">
    <span>{locale.date(date, :short_month)}</span>
    <b>"{date.day}"</b>
  </span>
}
