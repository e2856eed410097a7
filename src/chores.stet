// The hall's list of overdue jobs. Anyone may read it, and the committee keeps it.
import calls { Edit, Seen }
import fields
import time
import server/backend { Staff, Tx, User }
import ../share/deal { Job }
import ../share/naming
import ./revision_requests
import ./state { State }

// What the page reads and edits. It's kept apart from the saved row, as src/state.stet explains.
pub data Chore { job: Job, due: time.Date, is_urgent: Bool = false }

pub type Progress = open | promised | done

pub data ListedChore { key id: Text, chore: Chore, progress: Progress }
pub ListedChore is fields.Fields

// Open chores come first. Among those it's the urgent ones, and then those that have waited
// longest.
export query list(_user: User?, db: State) -> List<ListedChore> by anyone {
  listed = db.chores.all().map(row => ListedChore {
    id: row.key(),
    chore: shown(row.value()),
    progress: progress_of(db, row.key()),
  })

  listed.sorted_by(it => (Int(it.progress), not it.chore.is_urgent, it.chore.due))
}

export mutation add(_staff: Staff, edit db: State, edit tx: Tx, chore: Chore) -> Text {
  naming.check_title(chore.job.title, "job.title")
  id = tx.new_id()
  db.chores.insert(id, to_save(chore))
  id
}

export mutation update(
  _staff: Staff,
  edit db: State,
  edit tx: Tx,
  id: Text,
  change: Edit<Chore>,
) -> Chore {
  saved = chore_to_change(db, id)
  chore = change.over(saved)
  naming.check_title(chore.job.title, "job.title", was: saved.job.title)
  db.chores.put(id, to_save(chore))
  revision_requests.for_chores(edit db, edit tx, [id])
  chore
}

export mutation remove(_staff: Staff, edit db: State, edit tx: Tx, id: Text, seen: Seen<Chore>) {
  seen.check_unchanged(chore_to_change(db, id))
  db.chores.remove(id)
  revision_requests.for_chores(edit db, edit tx, [id])
}

fn progress_of(db: State, id: Str) -> Progress {
  if db.offers.count_by(it => it.done_chore, id) > 0 { return :done }
  if db.is_held(id) { :promised } else { :open }
}

fn chore_to_change(db: State, id: Str) -> Chore {
  if db.is_held(id) {
    fail calls.invalid("That chore is part of a booking, so it can't be changed.")
  }

  shown(db.chores.get(id) else fail calls.not_found("That chore has been taken off the list."))
}

fn shown(saved: state.Chore) -> Chore {
  Chore { job: saved.job, due: saved.due, is_urgent: saved.is_urgent }
}

fn to_save(chore: Chore) -> state.Chore {
  state.Chore { job: chore.job, due: chore.due, is_urgent: chore.is_urgent }
}
