// What has happened to an offer, newest first.
import locale
import ../../src/statement { HistoryLine }

pub view HistoryList(lines: [HistoryLine]) {
  <ol class="history">
    for i, line in lines.reversed() key i {
      <li>
        <p>{line.event.describe()}</p>
        <small class="muted">"{line.name}, {locale.date_time(line.at)}"</small>
      </li>
    }
  </ol>
}
