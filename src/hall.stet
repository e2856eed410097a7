// The hall's name and other details.
import calls { Edit }
import server/backend { Staff, Tx, User }
import ../share/hall_details { HallDetails }
import ../share/naming
import ./revision_requests
import ./state { State }

export query details(_user: User?, db: State) -> HallDetails by anyone { db.hall.details }

export mutation update(
  _staff: Staff,
  edit db: State,
  edit tx: Tx,
  change: Edit<HallDetails>,
) -> HallDetails {
  was_today = db.today(tx.now)
  edited = change.over(db.hall.details)
  naming.check_title(edited.name, "name", was: db.hall.details.name)
  db.hall.details = edited
  revision_requests.for_days_brought_back(edit db, tx, was_today)
  db.hall.details
}
