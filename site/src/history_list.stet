// What has happened to an offer, newest first.
import locale
import ../../share/deal { Outcome }
import ../../share/history { Event }
import ../../share/money { Usd, dollars }
import ../../src/statement { HistoryLine }

pub view HistoryList(lines: [HistoryLine]) {
  <ol class="history">
    for i, line in lines.reversed() key i {
      <li>
        <p>{describe(line.event)}</p>
        <small class="muted">"{line.name}, {locale.date_time(line.at)}"</small>
      </li>
    }
  </ol>
}

fn describe(event: Event) -> Text {
  match event {
    :made => "Offer made."
    :revised => "Offer revised."
    :withdrawn => "Offer withdrawn."
    :accepted => "Offer accepted."
    :declined(reason) => "Offer declined. {reason}"
    :marked(chore, outcome, change) => "“{chore}” {outcome_words(outcome)}.{cost_words(change)}"
    :paid(amount, note) => "{dollars(amount)} paid. {note}"
    :refunded(amount, note) => "{dollars(amount)} refunded. {note}"
    :canceled(reason) => "Booking canceled. {reason}"
  }
}

table outcome_words(outcome: Outcome) -> Str {
  :to_do  => "is to be done after all"
  :done   => "was done"
  :missed => "was missed"
}

fn cost_words(change: Usd) -> Text {
  if change == 0 { return "" }
  if change > 0 {
    " That adds back {dollars(change)}."
  } else {
    " That takes off {dollars(-change)}."
  }
}
