// What the server saves, and the rules that it follows. Rows are held in memory, and each change is
// synced to a log on disk before the reply is sent.
import time
import tzdata
import server/members
import server/private_rows { Private }
import server/saved_state
import server/store
import ../share/deal { Job, Note, Terms }
import ../share/hall_details { HallDetails }
import ./booking_spec {
  accepts_unrevised_rival, bookings_are_as_posted, kept_chores_are_listed, no_chore_counts_twice,
  no_chore_is_shared, no_evening_is_shared, only_refunds_are_taken_back, refunds_are_covered,
  snagged_offers_have_requests,
}
import ./entries { are_real_hours, is_visible, keeps_hours }
import ./offer_row { Offer, OfferIndexes }
import ./offer_rules { each_change }
import ./roles { Role }
import ./snag { Snag }

// A form shows the message that follows each `where`.
pub type UserName = Text
  where not it.is_blank() and it.char_count() <= 100, "Enter a name of up to 100 characters."

// The details are public, so anything that isn't goes beside them.
pub data Hall { details: HallDetails = HallDetails {} }

pub data Evening { terms: Terms, note: Note = "" }
pub data Chore { job: Job, due: time.Date, is_urgent: Bool = false }

// Every snag that an offer has had since its renter last sent it, including those that have gone.
pub data RevisionRequest { snags: List<Snag> }

pub type State {
  pub hall: Hall = Hall {},

  // By user id. Show these to others, and not email addresses.
  pub names: store.Table<Text, UserName> = store.Table(),
  pub evenings: store.Table<time.Date, Evening> = store.Table(),
  pub chores: store.Table<Text, Chore> = store.Table(),  // by id

  // By id. Each one's owner is the renter who made it.
  pub offers: store.Table<Text, Private<Offer>, store.InMemory, OfferIndexes> = store.Table(),

  // By offer id. Any code can read these, so they have no amounts or names in them.
  pub revision_requests: store.Table<Text, RevisionRequest> = store.Table(),
}

pub State is store.Tables

// The date at the hall.
pub fn State.today(self, now: Moment) -> time.Date {
  zone = tzdata.load(@hall.details.zone.iana_name) else panic("each Zone is in tzdata")
  zone.to_local(now).date
}

pub fn State.is_booked(self, date: time.Date) -> Bool {
  claim result == any id: Text { booking_spec.is_on(@saved_offer(id), date, :accepted) }

  @offers.count_by(it => it.booked_date, date) > 0
}

// Whether an evening is taking offers.
pub fn State.is_open(self, today: time.Date, date: time.Date) -> Bool {
  claim result == booking_spec.is_open(self, today, date)

  date >= today and @evenings.has(date) and not @is_booked(date)
}

pub fn State.has_open_evening(self, today: time.Date, offer: Offer) -> Bool {
  claim result == booking_spec.has_open_evening(self, today, offer)

  offer.deal.evenings.any(slot => @is_open(today, slot.date))
}

// The ids of the waiting offers that haven't lapsed, each once, by their next date.
pub fn State.live_offers(self, today: time.Date) -> List<Text> {
  Set.of(@offers.all_by(it => it.waiting_date).from(today).keys()).into_list()
}

// The ids of the waiting offers that have any of these dates, each once.
pub fn State.offers_wanting(self, dates: [time.Date]) -> List<Text> {
  claim every id: Text {
    result.has(id) == any date in dates { booking_spec.is_on(@saved_offer(id), date, :waiting) }
  }

  var ids = Set<Text>()
  for done, date in dates {
    invariant every id: Text {
      ids.has(id)
        == any earlier in dates[..done] { booking_spec.is_on(@saved_offer(id), earlier, :waiting) }
    }

    ids.extend(@offers.all_with_key(it => it.waiting_date, date).keys())
  }

  ids.keys()
}

// Whether this person has an offer waiting on an evening.
pub fn State.is_offering(self, user_id: Str, date: time.Date) -> Bool {
  claim if booking_spec.is_offering(self, user_id, date) { result }

  @offers.count_by(it => it.waiting_renter, (user_id, date)) > 0
}

// Whether a chore belongs to an offer.
pub fn State.is_held(self, chore_id: Str) -> Bool {
  claim result == any id: Text { booking_spec.has_chore(@saved_offer(id), chore_id) }

  @offers.count_by(it => it.held_chore, chore_id) > 0
}

// For claims, which may look inside any offer.
pub spec fn State.saved_offer(self, id: Str) -> Offer? {
  row = try @offers.row(id)
  row.read(private_rows.read_as(row.owner))
}

pub const database = saved_state.Database<State>.new()

// Users sign in with an email address that they've shown is theirs. Their session is in a cookie.
pub const store_options: saved_state.Options = saved_state.Options {
  members: members.Options {
    token_transport: :cookie,
    names: :confirmed_emails,
    // So that an admin who leaves can be removed by another. Any admin can then demote or disable
    // the rest, so say that in your README.
    top_role: Role.admin.rank(),
  },
}

pub State is saved_state.Stored {
  keeps_members = true
  keeps_jobs = true
  staff_role = Role.committee.rank()  // The lowest rank for an export that takes `Staff`.

  // This runs after every change, whichever mutation, job or sign-up made it. If a rule is broken,
  // nothing is saved. To add a rule, copy one of these, and test it in state.tests.
  fn rules(before: State, after: State, edit tx: saved_state.Tx) {
    // A new table won't compile until it's listed here. Give it a rule, or write `name: _`.
    State { hall, names, evenings, chores, offers, revision_requests } = after
    is_committee = tx.role >= Role.committee.rank()

    only_own_name = names.all_changes(before.names, (member_id, _, _) => member_id == tx.user_id)
    tx.guard_rule("only the committee can set someone else's name", only_own_name or is_committee)

    tx.guard_rule(
      "a renter's offers for an evening, and each one's evenings and revisions, are limited",
      each_change(before, after, it => it.is_within_limits(after)),
    )

    has_real_hours = evenings.all_changes(before.evenings, (_, was, evening) => {
      evening is not some(row) or keeps_hours(was?.terms, row.terms) or are_real_hours(row.terms)
    })

    tx.guard_rule("an evening's new hours make sense", has_real_hours)

    // Undoing a miss puts a chore back with its booking's title, which isn't a new one.
    has_visible_names = (hall.details.name == before.hall.details.name
        or is_visible(hall.details.name))
      and names.all_new_values(before.names, name => name, name => is_visible(name))
      and chores.all_changes(before.chores, (id, was, chore) => {
        chore?.job.title is not some(title)
          or was?.job.title == title
          or is_visible(title)
          or after.is_held(id)
      })
      and each_change(
        before,
        after,
        it => it.was?.group == it.offer.group or is_visible(it.offer.group),
      )

    tx.guard_rule("a new name or title can be seen", has_visible_names)

    is_posted_as_before = hall == before.hall
      and evenings.all_changes(before.evenings, (_, _, _) => false)
      and chores.all_changes(before.chores, (_, _, _) => false)
    kept_posted =
      tx.keeps_rule("only the committee changes what's posted", is_committee or is_posted_as_before)
    proved require kept_posted

    is_held_as_before = chores.all_changes(before.chores, (id, was, chore) => {
      was is none or was?.job == chore?.job or not after.is_held(id)
    })

    kept_held =
      tx.keeps_rule("a chore in a booking keeps its wording and credit", is_held_as_before)
    proved require kept_held

    none_erased = offers.all_changes(before.offers, (_, old_row, new_row) => {
      new_row is some(row) and (old_row is none or old_row?.owner == row.owner)
    })

    kept_none_erased =
      tx.keeps_rule("an offer is never erased, or given to someone else", none_erased)
    proved require kept_none_erased

    kept_right_person = tx.keeps_rule(
      "each step of an offer is taken by the right person",
      each_change(before, after, it => it.is_by_right_person(tx.user_id, is_committee)),
    )
    proved require kept_right_person

    kept_committee_out = tx.keeps_rule(
      "nobody on the committee makes or revises an offer",
      not is_committee or each_change(before, after, it => it.offer.status is not :waiting),
    )
    proved require kept_committee_out

    kept_eligible = tx.keeps_rule(
      "no offer is accepted while its renter is on the committee or disabled",
      each_change(before, after, it => it.books_an_eligible_renter(tx.members)),
    )
    proved require kept_eligible

    requests_stand = revision_requests.all_changes(before.revision_requests, (id, _, request) => {
      request is not none or offer_rules.is_sent_again(before, after, id)
    })

    kept_requests =
      tx.keeps_rule("a request to revise stands until the offer is sent again", requests_stand)
    proved require kept_requests

    kept_unrevised_out = tx.keeps_rule(
      "no offer is accepted while a request to revise it stands",
      each_change(
        before,
        after,
        it => not it.is_acceptance() or not before.revision_requests.has(it.id),
      ),
    )
    proved require kept_unrevised_out

    kept_offered = tx.keeps_rule(
      "only a revision changes what's offered, apart from moving or calling off a booked evening",
      each_change(before, after, it => it.keeps_what_was_offered()),
    )
    proved require kept_offered

    kept_marks = tx.keeps_rule(
      "only a booking's chores are marked",
      each_change(before, after, it => it.marks_only_a_booking()),
    )
    proved require kept_marks

    kept_money = tx.keeps_rule(
      "money is only recorded on a booking",
      each_change(before, after, it => it.pays_only_on_a_booking()),
    )
    proved require kept_money

    kept_history = tx.keeps_rule(
      "an offer's history only grows",
      each_change(before, after, it => it.keeps_history()),
    )
    proved require kept_history

    kept_in_time = tx.keeps_rule(
      "nobody commits to a day that has passed",
      each_change(before, after, it => it.is_in_time(after.today(tx.now))),
    )
    proved require kept_in_time

    kept_terms = tx.keeps_rule(
      "nobody commits to terms that aren't posted",
      each_change(before, after, it => it.matches_what_is_posted(after)),
    )
    proved require kept_terms

    kept_listed = tx.keeps_rule(
      "a booking only gains a chore as it's listed",
      each_change(before, after, it => it.gains_only_listed_chores(after)),
    )
    proved require kept_listed

    // These four rest on the earlier rows being right, so their proofs are among those below.
    is_booked_as_before = evenings.all_changes(before.evenings, (date, was, evening) => {
      was?.terms == evening?.terms or not after.is_booked(date)
    })

    tx.guard_rule("a booked evening keeps its price and hours", is_booked_as_before)
    tx.guard_rule(
      "no more is refunded than was paid",
      each_change(before, after, it => it.offer.paid() >= 0),
    )
    tx.guard_rule(
      "no more is taken back than was refunded",
      each_change(before, after, it => it.offer.refunded() >= 0),
    )
    tx.guard_rule(
      "no offer counts a chore twice",
      each_change(before, after, it => it.counts_chores_once()),
    )

    // These are about all the rows, so they're proved and never run. Only tests can skip a proof.
    if not tx.skips_proof {
      proved require not accepts_unrevised_rival(before, after)
      proved require if no_chore_is_shared(before) { no_chore_is_shared(after) }
      proved require if no_evening_is_shared(before) { no_evening_is_shared(after) }
      proved require if kept_chores_are_listed(before) { kept_chores_are_listed(after) }
      proved require if bookings_are_as_posted(before) { bookings_are_as_posted(after) }
      proved require if no_chore_counts_twice(before) { no_chore_counts_twice(after) }
      proved require if refunds_are_covered(before) { refunds_are_covered(after) }
      proved require if only_refunds_are_taken_back(before) { only_refunds_are_taken_back(after) }
      proved require if snagged_offers_have_requests(before) { snagged_offers_have_requests(after) }
    }
  }
}
