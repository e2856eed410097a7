// How an evening is shown, wherever it comes up.
import locale
import time { Date }
import ../../share/deal { Terms }

pub fn hours(terms: Terms) -> Text { "{locale.time(terms.starts)} to {locale.time(terms.ends)}" }

// A leaf from a desk calendar.
pub view DateTile(date: Date) {
  <span class="date-tile" aria-hidden="true">
    <span>{locale.date(date, :short_month)}</span>
    <b>"{date.day}"</b>
  </span>
}
