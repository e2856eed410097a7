// What can happen to an offer.
import ./deal { Note, Outcome, Title }
import ./money { Amount, Usd }

pub type Event =
  | made
  | revised
  | withdrawn
  | accepted
  | declined(reason: Note)
  | marked(chore: Title, outcome: Outcome, cash_change: Usd)
  | paid(amount: Amount, note: Note)
  | refunded(amount: Amount, note: Note)
  | canceled(reason: Note)

// The money that this brought the hall.
pub fn Event.received(self) -> Usd {
  match self {
    :paid(amount, _) => amount
    :refunded(amount, _) => -amount
    else => 0
  }
}
