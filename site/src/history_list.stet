// What has happened to an offer, newest first.
import locale
import ../../share/history { Event }
import ../../src/statement { HistoryLine }

pub view HistoryList(lines: [HistoryLine]) {
  <ol class="history">
    for i, line in lines.reversed() key i {
      <li>
        <p>{describe(line.event)}</p>
        <small class="muted">"{line.name}, {locale.date_time(line.at)}"</small>
      </li>
    }
  </ol>
}

fn describe(event: Event) -> Text {
  match event {
    :made => "Offer made."
    :revised => "Offer revised."
    :withdrawn => "Offer withdrawn."
    :accepted => "Offer accepted."
    :declined(reason) => "Offer declined. {reason}"
  }
}
