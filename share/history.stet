// What can happen to an offer, and the words for it on the page and in mail.
import time { Date }
import ./dates { date_words }
import ./deal { Note, Outcome }
import ./money { Amount, Usd, dollars }
import ./naming { Title }

pub type Event =
  | made
  | revised
  | withdrawn
  | accepted
  | declined(reason: Note)
  | marked(chore: Title, outcome: Outcome, cash_change: Usd)
  | paid(amount: Amount, note: Note)
  | refunded(amount: Amount, note: Note)
  | refund_taken_back(amount: Amount, note: Note)
  | canceled(reason: Note)
  | released(chore: Title)  // A "done" was undone after a cancellation, so the group owes no work.
  | called_off(date: Date, cash_change: Usd, reason: Note)
  | moved(from: Date, to: Date, reason: Note)

// The money that this brought the hall.
pub fn Event.received(self) -> Usd {
  match self {
    :paid(amount, _) => amount
    else => -@given_back()
  }
}

// What this added to the refunds.
pub fn Event.given_back(self) -> Usd {
  match self {
    :refunded(amount, _) => amount
    :refund_taken_back(amount, _) => -amount
    else => 0
  }
}

pub fn Event.describe(self) -> Text {
  match self {
    :made => "Offer made."
    :revised => "Offer revised."
    :withdrawn => "Offer withdrawn."
    :accepted => "Offer accepted."
    :declined(reason) => "Offer declined. {reason}"
    :marked(chore, outcome, change) => "“{chore}” {outcome_words(outcome)}.{cost_words(change)}"
    :paid(amount, note) => "{dollars(amount)} paid. {note}"
    :refunded(amount, note) => "{dollars(amount)} refunded. {note}"
    :refund_taken_back(amount, note) => "{dollars(amount)} of refunds taken back. {note}"
    :canceled(reason) => "Booking canceled. {reason}"
    :released(chore) => "“{chore}” no longer counts as done."
    :called_off(date, change, reason) =>
      "{date_words(date)} was called off.{cost_words(change)} {reason}"
    :moved(from, to, reason) => "{date_words(from)} was moved to {date_words(to)}. {reason}"
  }
}

table outcome_words(outcome: Outcome) -> Str {
  :to_do  => "is to be done after all"
  :done   => "was done"
  :missed => "was missed"
}

fn cost_words(change: Usd) -> Text {
  if change == 0 { return "" }
  if change > 0 {
    " That adds back {dollars(change)}."
  } else {
    " That takes off {dollars(-change)}."
  }
}
