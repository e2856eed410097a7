// What the hall and a group agree on.
import time { TimeOfDay }
import ./money { Amount }

pub type Title = Text
  where not it.is_blank() and it.char_count() <= 80, "Enter from 1 to 80 characters."

pub type Note = Text where it.char_count() <= 500, "Keep this to 500 characters."

// What a chore asks for, and how much it takes off the rent.
pub data Job { title: Title, details: Note = "", credit: Amount }

// An evening's hours and its rent. It may run on into the small hours.
pub data Terms { starts: TimeOfDay, ends: TimeOfDay, price: Amount }
  where starts < ends or ends.hour < 4, "An evening has to end after it starts."
