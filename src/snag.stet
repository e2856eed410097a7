// The reasons that an offer has to be revised, and how they're found.
import time { Date }
import ../share/dates { date_words }
import ../share/deal { Deal, Pledge, Slot }
import ../share/naming { Title }
import ./booking_spec
import ./offer_row { Offer }
import ./state { State }

pub type Fault = removed | taken | changed

pub type Snag =
  | chore(id: Text, title: Title, fault: Fault)  // `title` is the one that's in the offer.
  | terms                                        // of an offer's only evening
  | terms_on(date: Date)                         // of one among several
  | lost(date: Date)                             // It has been booked or taken down.

pub fn Snag.describe(self) -> Text {
  match self {
    :chore(_, title, :removed) => "“{title}” has been taken off the list."
    :chore(_, title, :taken) => "“{title}” has gone to another offer."
    :chore(_, title, :changed) => "The wording or the credit of “{title}” has changed."
    :terms => "The evening's price or hours have changed."
    :terms_on(date) => "The price or hours of {date_words(date)} have changed."
    :lost(date) => "{date_words(date)} is no longer available."
  }
}

// Where an offer doesn't fit what's posted now.
pub fn all_in(db: State, offer: Offer) -> List<Snag> {
  claim result.is_empty() == booking_spec.fits_what_is_posted(db, offer)

  Deal { evenings, pledges, .. } = offer.deal
  pledges.filter_map(pledge => for_chore(db, pledge))
    + evenings.filter_map(slot => for_evening(db, slot, evenings.size == 1))
}

// Why an offer can't be given this evening.
fn for_evening(db: State, slot: Slot, is_only: Bool) -> Snag? {
  evening = db.evenings.get(slot.date) else return :lost(slot.date)
  if db.is_booked(slot.date) { return :lost(slot.date) }
  if evening.terms == slot.terms { return none }
  if is_only { :terms } else { :terms_on(slot.date) }
}

// Why an offer can't be given this chore.
pub fn for_chore(db: State, pledge: Pledge) -> Snag? {
  Pledge { chore_id, job, .. } = pledge
  chore = db.chores.get(chore_id) else return :chore(chore_id, job.title, :removed)
  if db.is_held(chore_id) { return :chore(chore_id, job.title, :taken) }
  if chore.job != job { return :chore(chore_id, job.title, :changed) }
  none
}

// A day that has passed isn't a snag, since no change brings it about and nobody is mailed.
pub fn reasons_to_revise(db: State, today: Date, id: Str, offer: Offer) -> List<Text> {
  passed = offer.deal.evenings.filter(slot => slot.date < today)
  reasons = all_in(db, offer).map(snag => snag.describe())
    + passed.map(slot => "{date_words(slot.date)} has passed.")
  if reasons.is_empty() and db.revision_requests.has(id) {
    return ["It fits what's posted now, so it only has to be sent again."]
  }

  reasons
}
