// Who may see and do what. An export that takes `Staff` is only for the committee, and every export
// gets its offers from these functions.
import calls
import time { Date }
import server/backend { Tx, User }
import server/private_rows { Private }
import ../share/history { Event }
import ./offer_mail
import ./offer_row { Entry, Offer }
import ./roles { Role }
import ./state { State }

pub fn is_on_committee(user: User) -> Bool { user.role >= Role.committee.rank() }
pub fn is_admin(user: User) -> Bool { user.role >= Role.admin.rank() }

// `change` is revising or withdrawing, and `decide` is all that the committee does to an offer.
pub type Action = read | change | decide

// Gives the reason for a refusal. The first row that matches wins.
table refusal_for(action: Action, is_own: Bool, is_committee: Bool) -> Str? {
  _       | false | false => "That isn't your offer."
  :change | false | true  => "Only the person who made an offer can change it."
  :decide | true  | true  => "This is your own offer, so someone else on the committee has to do that."
  :decide | true  | false => "Only the committee can do that."
  _       | _     | _     => none
}

// The only way that an export can look inside an offer.
pub fn look_inside(user: User, stored: Private<Offer>) -> Offer? {
  claim (result is not none) == (stored.owner == user.id or user.role >= Role.committee.rank())

  if stored.owner != user.id and not is_on_committee(user) { return none }
  stored.read(private_rows.read_as(stored.owner))
}

// The id of this user's booking for an evening, or of their offer that's waiting on it.
pub fn own_offer_id(db: State, user: User?, date: Date) -> Text? {
  user_id = (try user).id
  if db.offers.find(it => it.booked_date, date) is some((id, stored)) and stored.owner == user_id {
    return id
  }

  db.offers.find(it => it.waiting_renter, (user_id, date))?.0
}

// A copy of an offer, for someone who is allowed it.
pub type Opened { pub readonly id: Text, pub readonly renter_id: Text, pub offer: Offer }

// Fails unless `user` may do `action` to this offer. A stranger isn't told that it exists.
pub fn open(db: State, user: User, id: Str, action: Action) -> Opened {
  stored = db.offers.get(id) else fail calls.not_found("There's no such offer.")
  offer = look_inside(user, stored) else fail calls.not_found("There's no such offer.")
  opened = Opened { id, renter_id: stored.owner, offer }
  if opened.refusal(db, user, action) is some(reason) { fail calls.forbidden(reason) }
  opened
}

// Returns why `user` may not do `action`. Queries ask this too, so the page offers only what the
// server would allow.
pub fn Opened.refusal(self, db: State, user: User, action: Action) -> Text? {
  claim if action is :change { (result is none) == (@renter_id == user.id) }
  claim if action is :decide and result is none {
    @renter_id != user.id and user.role >= Role.committee.rank()
  }

  if refusal_for(action, @renter_id == user.id, is_on_committee(user)) is some(reason) {
    return reason
  }

  is_competing = db.offers.count_by(it => it.waiting_renter, (user.id, @offer.date)) > 0
  if action is :decide and @offer.status is :waiting and is_competing {
    return "You have an offer in for this evening, so someone else on the committee has to decide."
  }

  none
}

// Saves the copy in place of the offer, with what happened added to its history. If someone else
// did that, the renter is told.
pub fn Opened.save(self, edit db: State, edit tx: Tx, event: Event) {
  var offer = copy @offer
  offer.history.push(Entry { at: tx.now, user_id: tx.user_id, event })
  if @renter_id != tx.user_id { offer_mail.queue(edit tx, @id, offer, event.describe()) }
  db.offers.put(@id, Private(@renter_id, offer))
}
