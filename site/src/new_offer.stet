// Making an offer. A visitor can try out a mix too, and has to sign in to send it.
import calls
import editing { Draft }
import router
import time { Date }
import widgets/toasts
import ../../share/deal { Slot }
import ../../src/chores { ListedChore }
import ../../src/offers { Proposal }
import ./offer_form { OfferFields, dates_in, deal_in }
import ./visitor_offer { Entries }

pub view NewOfferForm(date: Date, slots: [Slot], choices: [ListedChore], is_signed_in: Bool) {
  var carried: Entries? = if is_signed_in { visitor_offer.adopt(date) } else { none }
  var draft = Draft<Proposal>.blank().preset((edit new) => {
    if @carried is some(entries) { entries.fill(edit new) }
    if not dates_in(new).has(date) { new.dates.add().set(date) }
  })

  live deal = deal_in(@draft, slots, choices)
  live decision = calls.deciding_on(@deal)

  // This doesn't follow `is_signed_in`, so a session that ends doesn't leave an offer in the tab.
  var is_visitors = not is_signed_in

  task keep_for_sign_in {
    run while @is_visitors
    restart on @draft

    visitor_offer.keep(date, @draft)
  }

  <form
    class="with-bill"
    edits={edit @draft}
    key={date}
    on.submit={
      id = await Server.offers.make(@decision.seen, form)
      visitor_offer.forget(date)
      toasts.show("Your offer is with the committee.", kind: :success)
      router.push("/offers/{id}")
    }
  >
    <OfferFields draft={edit @draft} deal={@deal} slots={slots} fixed={date} choices={choices}>
      if is_signed_in {
        <button class="primary">"Send this offer"</button>
      } else {
        <a class="button primary" href="/sign-in?evening={date}">"Sign in to make an offer"</a>
      }
    </OfferFields>
  </form>
}
