// How an evening is shown, wherever it comes up.
import locale
import time { Date }
import ../../share/deal { Deal, Slot }
import ../../share/evening_terms { Terms }
import ../../share/money { dollars }

pub fn hours(terms: Terms) -> Text { "{locale.time(terms.starts)} to {locale.time(terms.ends)}" }

// An offer's date and hours, or else its first date and how many evenings it has.
pub fn when(deal: Deal) -> Text {
  match deal.evenings {
    [] => ""
    [only] => "{locale.date(only.date, :full)}, {hours(only.terms)}"
    [first, ..] => "{deal.evenings.size} evenings, from {locale.date(first.date, :full)}"
  }
}

// What follows an offer's first date in a list.
pub fn count_words(evening_count: Int) -> Text {
  if evening_count > 1 { " · {evening_count} evenings" } else { "" }
}

// Each evening of an offer that has several. A long list starts folded, so that the sums below it
// stay in sight on a phone.
pub view EveningList(evenings: [Slot]) {
  if evenings.size > 1 {
    <details class="evening-list" open={evenings.size <= 6}>
      <summary>"{evenings.size} evenings"</summary>
      <ul>
        for slot in evenings {
          <li>
            <span>"{locale.date(slot.date, :short_weekday)}, {locale.date(slot.date)}"</span>
            <small class="muted">{hours(slot.terms)}</small>
            <span>{dollars(slot.terms.price)}</span>
          </li>
        }
      </ul>
    </details>
  }
}

// A leaf from a desk calendar.
pub view DateTile(date: Date) {
  <span class="date-tile" aria-hidden="true">
    <span>{locale.date(date, :short_month)}</span>
    <b>"{date.day}"</b>
  </span>
}
