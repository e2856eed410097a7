// A reason that an offer has to be revised.
import time { Date }
import ../share/dates { date_words }
import ../share/naming { Title }

pub type Fault = removed | taken | changed

pub type Snag =
  | chore(id: Text, title: Title, fault: Fault)  // `title` is the one that's in the offer.
  | terms                                        // of an offer's only evening
  | terms_on(date: Date)                         // of one among several
  | lost(date: Date)                             // It has been booked or taken down.

pub fn Snag.describe(self) -> Text {
  match self {
    :chore(_, title, :removed) => "“{title}” has been taken off the list."
    :chore(_, title, :taken) => "“{title}” has gone to another offer."
    :chore(_, title, :changed) => "The wording or the credit of “{title}” has changed."
    :terms => "The evening's price or hours have changed."
    :terms_on(date) => "The price or hours of {date_words(date)} have changed."
    :lost(date) => "{date_words(date)} is no longer available."
  }
}
