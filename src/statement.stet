// All that there is to know about one offer, for its renter and the committee.
import server/backend { Now, User }
import ../share/history { Event }
import ./access
import ./account
import ./state { State }
import ./summary { Summary }

pub data HistoryLine { at: Moment, name: Text, event: Event }

pub data Statement {
  summary: Summary,
  renter: Text,
  email: Text,
  history: List<HistoryLine>,
  may_revise: Bool,
  may_withdraw: Bool,
  may_decide: Bool,
}

export query of_offer(user: User, db: State, now: Now, id: Text) -> Statement {
  claim succeeds == (db.offers.row(id) is not none and access.may_see(db, user, id))
  claim if succeeds {
    result.summary.id == id and result.summary.has_right_bill(db)
  }

  opened = access.open(db, user, id, :read)
  Statement {
    summary: summary.of(db, db.today(now), opened),
    renter: account.name_of(db, opened.renter_id),
    email: opened.offer.email,
    history: opened.offer.history.map(entry => HistoryLine {
      at: entry.at,
      name: account.name_of(db, entry.user_id),
      event: entry.event,
    }),
    may_revise: opened.refusal(db, user, :revise) is none,
    may_withdraw: opened.refusal(db, user, :withdraw) is none,
    may_decide: opened.refusal(db, user, :decide) is none,
  }
}
