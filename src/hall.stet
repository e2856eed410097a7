// The hall's name and other details.
import calls { Edit }
import server/backend { Staff, User }
import ../share/hall_details { HallDetails }
import ./state { State }

export query details(_user: User?, db: State) -> HallDetails by anyone { db.hall.details }

export mutation update(_staff: Staff, edit db: State, change: Edit<HallDetails>) -> HallDetails {
  db.hall.details = change.over(db.hall.details)
  db.hall.details
}
