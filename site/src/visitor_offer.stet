// Carries a visitor's offer through a sign-in, which loads the page afresh. It's kept in the tab
// and not in the address, since an offer is private.
import editing { Draft }
import json { Json }
import time { Date }
import ../../src/offers { Proposal }
import ./offer_form { dates_in, ticked_in }

// What's in each field, whether or not it's valid yet.
pub type Entries {
  group: Text,
  purpose: Text,
  dates: List<Date> = [],
  chore_ids: List<Text>,
  extra: Text,
}

Entries is Json

fn key_for(date: Date) -> Text { "visitor's offer for {date}" }

pub fn keep(date: Date, draft: Draft<Proposal>) {
  entries = Entries {
    group: draft.group.text(),
    purpose: draft.purpose.text(),
    dates: dates_in(draft),
    chore_ids: ticked_in(draft),
    // `editing.enter` reads 1000.00, and not 1,000.
    extra: if draft.extra.value() is some(amount) { amount.text() } else { draft.extra.text() },
  }

  _ = Storage.set(:tab, key_for(date), json.encode(entries))
}

// Moves the entries to the account's own storage, where they last through a reload, and where the
// next person in this tab can't get them.
pub fn adopt(date: Date) -> Entries? {
  if Storage.get(:tab, key_for(date)) is some(kept) {
    _ = Storage.set(:session, key_for(date), kept)
    _ = Storage.set(:tab, key_for(date), none)
  }

  json.try_decode<Entries>(try Storage.get(:session, key_for(date)))
}

pub fn forget(date: Date) { _ = Storage.set(:session, key_for(date), none) }

pub fn Entries.fill(self, edit draft: Draft<Proposal>) {
  editing.enter(edit draft.group, @group)
  editing.enter(edit draft.purpose, @purpose)
  editing.enter(edit draft.extra, @extra)
  for date in @dates { draft.dates.add().set(date) }
  for id in @chore_ids { draft.chore_ids.add().set(id) }
}
