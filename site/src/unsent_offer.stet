// Keeps what has been entered in a new offer until it's sent. That includes through a sign-in,
// which loads the page afresh. It's kept in the browser and not in the address, since an offer is
// private.
import editing { Draft }
import json { Json }
import page { StorageArea }
import time { Date }
import ../../src/offers { Proposal }
import ./offer_form { dates_in, ticked_in }

// What's in each field, whether or not it's valid yet.
pub type UnsentOffer {
  group: Text = "",
  purpose: Text = "",
  dates: List<Date> = [],
  chore_ids: List<Text> = [],
  extra: Text = "",
  extra_as_typed: Text = "",
}

UnsentOffer is Json

fn key_for(date: Date) -> Text { "unsent offer for {date}" }

// A visitor's unsent offer is the tab's, and a renter's is their account's, until they sign out.
fn area_for(is_visitor: Bool) -> StorageArea {
  if is_visitor { :tab } else { :local }
}

pub fn keep(date: Date, draft: Draft<Proposal>, is_visitor: Bool) {
  unsent = UnsentOffer {
    group: draft.group.text(),
    purpose: draft.purpose.text(),
    dates: dates_in(draft),
    chore_ids: ticked_in(draft),
    // `editing.enter` reads 1000.00, and not 1,000.
    extra: if draft.extra.value() is some(amount) { amount.text() } else { draft.extra.text() },
    extra_as_typed: draft.extra.text(),
  }

  // A form that was only looked at mustn't replace the account's unsent offer at a sign-in.
  (area, key) = (area_for(is_visitor), key_for(date))
  if unsent == UnsentOffer { dates: [date] } and Storage.get(area, key) is none { return }
  _ = Storage.set(area, key, json.encode(unsent))
}

// A renter takes over a visitor's unsent offer, so that the next person in this tab can't get it.
pub fn recall(date: Date, is_visitor: Bool) -> UnsentOffer? {
  if not is_visitor and Storage.get(:tab, key_for(date)) is some(kept) {
    _ = Storage.set(:local, key_for(date), kept)
    _ = Storage.set(:tab, key_for(date), none)
  }

  json.try_decode<UnsentOffer>(try Storage.get(area_for(is_visitor), key_for(date)))
}

pub fn forget(date: Date) { _ = Storage.set(:local, key_for(date), none) }

pub fn UnsentOffer.fill(self, edit draft: Draft<Proposal>) {
  editing.enter(edit draft.group, @group)
  editing.enter(edit draft.purpose, @purpose)
  editing.enter(edit draft.extra, @extra, shown: @extra_as_typed)
  draft.dates.set(@dates)
  draft.chore_ids.clear()
  for id in @chore_ids { draft.chore_ids.add().set(id) }
}
