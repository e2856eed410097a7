// What the server saves, and the rules that it follows. Rows are held in memory, and each change is
// synced to a log on disk before the reply is sent.
import time
import tzdata
import server/members
import server/private_rows { Private }
import server/saved_state
import server/store
import ../share/deal { Job, Note }
import ../share/evening_terms { Terms }
import ../share/hall_details { HallDetails }
import ../share/naming { UserName }
import ./booking_spec { no_chore_is_shared, no_evening_is_shared }
import ./name_rules
import ./offer_row { Offer, OfferIndexes }
import ./offer_rules
import ./posting_rules
import ./roles { Role }
import ./snag { Snag }

// The details are public, so anything that isn't goes beside them.
pub data Hall { details: HallDetails = HallDetails {} }

// These two are the saved rows. src/evenings.stet and src/chores.stet declare them again for the
// page, so that a field that's added here isn't shown to every visitor, or set by a form.
pub data Evening { terms: Terms, note: Note = "" }
pub data Chore { job: Job, due: time.Date, is_urgent: Bool = false }

// Every snag that an offer has had since its renter last sent it, including those that have gone.
pub data RevisionRequest { snags: List<Snag> }

pub type State {
  pub hall: Hall = Hall {},

  // By user id. Show these to others, and not email addresses.
  pub names: store.Table<Text, UserName> = store.Table(),
  pub evenings: store.Table<time.Date, Evening> = store.Table(),
  pub chores: store.Table<Text, Chore> = store.Table(),  // by id

  // By id. Each one's owner is the renter who made it.
  pub offers: store.Table<Text, Private<Offer>, store.InMemory, OfferIndexes> = store.Table(),

  // By offer id. Any code can read these, so they have no amounts or names in them.
  pub revision_requests: store.Table<Text, RevisionRequest> = store.Table(),
}

pub State is store.Tables

// The date at the hall.
pub fn State.today(self, now: Moment) -> time.Date {
  zone = tzdata.load(@hall.details.zone.iana_name) else panic("each Zone is in tzdata")
  zone.to_local(now).date
}

pub fn State.is_booked(self, date: time.Date) -> Bool {
  claim result == any id: Text { booking_spec.is_on(@saved_offer(id), date, :accepted) }

  @offers.count_by(it => it.booked_date, date) > 0
}

// Whether an evening is taking offers.
pub fn State.is_open(self, today: time.Date, date: time.Date) -> Bool {
  claim result == booking_spec.is_open(self, today, date)

  date >= today and @evenings.has(date) and not @is_booked(date)
}

pub fn State.has_open_evening(self, today: time.Date, offer: Offer) -> Bool {
  claim result == booking_spec.has_open_evening(self, today, offer)

  offer.deal.evenings.any(slot => @is_open(today, slot.date))
}

// The ids of the waiting offers that haven't lapsed, each once, by their next date.
pub fn State.live_offers(self, today: time.Date) -> List<Text> {
  Set.of(@offers.all_by(it => it.waiting_date).from(today).keys()).into_list()
}

// The ids of the waiting offers that have any of these dates, each once.
pub fn State.offers_wanting(self, dates: [time.Date]) -> List<Text> {
  claim every id: Text {
    result.has(id) == any date in dates { booking_spec.is_on(@saved_offer(id), date, :waiting) }
  }

  var ids = Set<Text>()
  for done, date in dates {
    invariant every id: Text {
      ids.has(id)
        == any earlier in dates[..done] { booking_spec.is_on(@saved_offer(id), earlier, :waiting) }
    }

    ids.extend(@offers.all_with_key(it => it.waiting_date, date).keys())
  }

  ids.keys()
}

// Whether this person has an offer waiting on an evening.
pub fn State.is_offering(self, user_id: Str, date: time.Date) -> Bool {
  claim if booking_spec.is_offering(self, user_id, date) { result }

  @offers.count_by(it => it.waiting_renter, (user_id, date)) > 0
}

// Whether a chore belongs to an offer.
pub fn State.is_held(self, chore_id: Str) -> Bool {
  claim result == any id: Text { booking_spec.has_chore(@saved_offer(id), chore_id) }

  @offers.count_by(it => it.held_chore, chore_id) > 0
}

// For claims, which may look inside any offer.
pub spec fn State.saved_offer(self, id: Str) -> Offer? {
  row = try @offers.row(id)
  row.read(private_rows.read_as(row.owner))
}

pub const database = saved_state.Database<State>.new()

// Users sign in with an email address that they've shown is theirs. Their session is in a cookie.
pub const store_options: saved_state.Options = saved_state.Options {
  members: members.Options {
    token_transport: :cookie,
    names: :confirmed_emails,
    // So that an admin who leaves can be removed by another. Any admin can then demote or disable
    // the rest, so say that in your README.
    top_role: Role.admin.rank(),
  },
}

pub State is saved_state.Stored {
  keeps_members = true
  keeps_jobs = true
  staff_role = Role.committee.rank()  // The lowest rank for an export that takes `Staff`.

  // This runs after every change, whichever mutation, job or sign-up made it. If a rule is broken,
  // nothing is saved. Add a rule to one of these three files, and test it in state.tests.
  fn rules(before: State, after: State, edit tx: saved_state.Tx) {
    // A new table won't compile until it's listed here, so that its rules aren't forgotten.
    State { hall: _, names: _, evenings: _, chores: _, offers: _, revision_requests: _ } = after
    is_committee = tx.role >= Role.committee.rank()
    name_rules.enforce(before, after, edit tx, is_committee)
    posting_rules.enforce(before, after, edit tx, is_committee)
    offer_rules.enforce(before, after, edit tx, is_committee)

    // A rule about all the rows is proved and never run. Only tests can skip a proof.
    if not tx.skips_proof {
      proved require if no_chore_is_shared(before) { no_chore_is_shared(after) }
      proved require if no_evening_is_shared(before) { no_evening_is_shared(after) }
    }
  }
}

// Checks a rule on every save, as `tx.guard_rule` does, and also has it proved of every route and
// job. Use this unless there's a reason not to, and then give the reason.
//
// The proof only gets from here to the routes through functions that each have a `proved require`
// of their own among their statements. Otherwise `stet prove` says that the rule is false.
pub fn proved_rule(edit tx: saved_state.Tx, name: Literal, holds: Bool) {
  kept = tx.keeps_rule(name, holds)
  proved require kept
}
