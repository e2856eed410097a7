// Who may see and do what. An export that takes `Staff` is only for the committee, and every export
// gets its offers from these functions.
import calls
import time { Date }
import server/backend { Tx, User }
import server/members { Members }
import server/private_rows { Private }
import ../share/offering { committee_cannot_offer }
import ./booking_spec
import ./offer_row { Offer }
import ./roles { Role }
import ./state { State }

// This takes the rank of a `User`, a `Tx` or a member. The claims and `State.rules` compare ranks
// for themselves, so that they'd notice a slip here.
pub fn is_on_committee(rank: Int) -> Bool { rank >= Role.committee.rank() }
pub fn is_admin(rank: Int) -> Bool { rank >= Role.admin.rank() }

// The committee sees every offer and sets the prices, so none of them may compete.
pub fn check_may_offer(tx: Tx) {
  if is_on_committee(tx.role) { fail calls.forbidden(committee_cannot_offer) }
}

// Taking an evening down, or moving a booking to it, takes it from the offers that are waiting
// there.
pub fn check_may_take_evening(db: State, tx: Tx, date: Date) {
  if db.is_offering(tx.user_id, date) { fail calls.forbidden(has_a_rival_offer) }
}

const has_a_rival_offer =
  "You have an offer in for the same evening, so someone else on the committee has to decide."

// Why none of this renter's offers can be accepted for now, whatever is in them.
pub fn bar_on(members: Members, renter_id: Str) -> Text? {
  renter = members.get(renter_id) else panic("an account that has made an offer is never removed")
  if is_on_committee(renter.role) {
    return "This offer can't be accepted while its renter is on the committee."
  }

  if renter.disabled {
    return "This offer can't be accepted while its renter's account is disabled."
  }

  none
}

// `decide` is all that the committee chooses to do to an offer. `close` is declining one that has
// just lost its last open evening, which is nobody's choice.
pub type Action = read | revise | withdraw | decide | close

// Gives the reason for a refusal. The first row that matches wins.
table refusal_for(action: Action, is_own: Bool, is_committee: Bool) -> Str? {
  _                    | false | false => "That isn't your offer."
  :revise or :withdraw | false | true  => "Only the person who made an offer can change it."
  :revise              | true  | true  => committee_cannot_offer
  :decide or :close    | true  | true  => "This is your own offer, so someone else on the committee has to do that."
  :decide or :close    | true  | false => "Only the committee can do that."
  _                    | _     | _     => none
}

// Who is asking. Only this module can make one.
pub type Caller { id: Text, is_committee: Bool }

fn Caller.new(user: User) -> Caller {
  Caller { id: user.id, is_committee: is_on_committee(user.role) }
}

// The only way that an export can look inside an offer.
pub fn look_inside(caller: Caller, stored: Private<Offer>) -> Offer? {
  claim (result is not none) == (stored.owner == caller.id or caller.is_committee)

  if stored.owner != caller.id and not caller.is_committee { return none }
  stored.read(private_rows.read_as(stored.owner))
}

// The id of this user's booking for an evening or, if it isn't booked, of their offer that's
// waiting on it.
pub fn own_offer_id(db: State, user: User?, date: Date) -> Text? {
  user_id = (try user).id
  if db.offers.find(it => it.booked_date, date) is some((id, stored)) {
    return if stored.owner == user_id { id } else { none }
  }

  db.offers.find(it => it.waiting_renter, (user_id, date))?.0
}

// A copy of an offer, for someone who is allowed it.
pub type Opened { pub readonly id: Text, pub readonly renter_id: Text, pub offer: Offer }

pub spec fn Opened.is_as_saved(self, db: State) -> Bool {
  db.offers.row(@id)?.owner == @renter_id and identical(db.saved_offer(@id), some(@offer))
}

pub spec fn Opened.is_for_deciding(self, tx: Tx) -> Bool {
  @renter_id != tx.user_id and tx.role >= Role.committee.rank()
}

pub spec fn may_see(db: State, user: User, offer_id: Str) -> Bool {
  db.offers.row(offer_id)?.owner == user.id or user.role >= Role.committee.rank()
}

// For a query. Fails unless `user` may do `action` to this offer.
pub fn open(db: State, user: User, id: Str, action: Action) -> Opened {
  claim if succeeds {
    result.id == id and result.is_as_saved(db) and may_see(db, user, id)
  }

  Caller(user).open(db, id, action)
}

// The same for a mutation. It goes by the transaction's user, as `State.rules` does.
pub fn open_in(db: State, tx: Tx, id: Str, action: Action) -> Opened {
  claim if succeeds { result.id == id and result.is_as_saved(db) }
  claim if succeeds and action is :revise | :withdraw { result.renter_id == tx.user_id }
  claim if succeeds and action is :revise { tx.role < Role.committee.rank() }
  claim if succeeds and action is :decide | :close { result.is_for_deciding(tx) }
  claim if succeeds and action is :decide and result.offer.status is :waiting {
    not booking_spec.is_competing(db, tx.user_id, id)
  }

  Caller { id: tx.user_id, is_committee: is_on_committee(tx.role) }.open(db, id, action)
}

// A stranger isn't told that the offer exists.
fn Caller.open(self, db: State, id: Str, action: Action) -> Opened {
  stored = db.offers.get(id) else fail calls.not_found("There's no such offer.")
  offer = look_inside(self, stored) else fail calls.not_found("There's no such offer.")
  opened = Opened { id, renter_id: stored.owner, offer }
  if @refusal(db, opened, action) is some(reason) { fail calls.forbidden(reason) }
  opened
}

// Returns why `user` may not do `action`, so that the page offers only what the server would allow.
pub fn Opened.refusal(self, db: State, user: User, action: Action) -> Text? {
  Caller(user).refusal(db, self, action)
}

fn Caller.refusal(self, db: State, opened: Opened, action: Action) -> Text? {
  claim if action is :withdraw { (result is none) == (opened.renter_id == @id) }
  claim if action is :revise {
    (result is none) == (opened.renter_id == @id and not @is_committee)
  }

  claim if action is :decide | :close and result is none {
    opened.renter_id != @id and @is_committee
  }

  if refusal_for(action, opened.renter_id == @id, @is_committee) is some(reason) { return reason }

  is_competing = opened.offer.deal.evenings.any(slot => db.is_offering(@id, slot.date))
  if action is :decide and opened.offer.status is :waiting and is_competing {
    return has_a_rival_offer
  }

  none
}
