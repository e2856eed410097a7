// What can happen to an offer.
import ./deal { Note, Outcome, Title }
import ./money { Usd }

pub type Event =
  | made
  | revised
  | withdrawn
  | accepted
  | declined(reason: Note)
  | marked(chore: Title, outcome: Outcome, cash_change: Usd)
