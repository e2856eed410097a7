// What can happen to an offer.
import ./deal { Note }

pub type Event = made | revised | withdrawn | accepted | declined(reason: Note)
