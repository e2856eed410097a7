// A reason that an offer has to be revised.
import ../share/deal { Title }

pub type Fault = removed | taken | changed

// `title` is the one that's in the offer.
pub type Snag = chore(id: Text, title: Title, fault: Fault) | terms

pub fn Snag.describe(self) -> Text {
  match self {
    :chore(_, title, :removed) => "“{title}” has been taken off the list."
    :chore(_, title, :taken) => "“{title}” has gone to another offer."
    :chore(_, title, :changed) => "The wording or the credit of “{title}” has changed."
    :terms => "The evening's price or hours have changed."
  }
}
