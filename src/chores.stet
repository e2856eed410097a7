// The hall's list of overdue jobs. Anyone may read it, and the committee keeps it.
import calls { Edit, Seen }
import fields
import time
import server/backend { Staff, Tx, User }
import ../share/deal { Job }
import ./state { State }

pub data Chore { job: Job, due: time.Date, is_urgent: Bool = false }
pub data ListedChore { key id: Text, chore: Chore }
pub ListedChore is fields.Fields

// Urgent chores come first, and then those that have waited longest.
export query list(_user: User?, db: State) -> List<ListedChore> by anyone {
  listed = db.chores.all().map(row => ListedChore { id: row.key(), chore: shown(row.value()) })
  listed.sorted_by(it => (not it.chore.is_urgent, it.chore.due))
}

export mutation add(_staff: Staff, edit db: State, edit tx: Tx, chore: Chore) -> Text {
  id = tx.new_id()
  db.chores.insert(id, to_save(chore))
  id
}

export mutation update(_staff: Staff, edit db: State, id: Text, change: Edit<Chore>) -> Chore {
  chore = change.over(chore_to_change(db, id))
  db.chores.put(id, to_save(chore))
  chore
}

export mutation remove(_staff: Staff, edit db: State, id: Text, seen: Seen<Chore>) {
  seen.check_unchanged(chore_to_change(db, id))
  db.chores.remove(id)
}

fn chore_to_change(db: State, id: Str) -> Chore {
  shown(db.chores.get(id) else fail calls.not_found("That chore has been taken off the list."))
}

fn shown(saved: state.Chore) -> Chore {
  Chore { job: saved.job, due: saved.due, is_urgent: saved.is_urgent }
}

fn to_save(chore: Chore) -> state.Chore {
  state.Chore { job: chore.job, due: chore.due, is_urgent: chore.is_urgent }
}
