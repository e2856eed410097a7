// What can happen to an offer.

pub type Event = made | revised | withdrawn
