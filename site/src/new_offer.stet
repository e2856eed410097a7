// Making an offer. A visitor can try out a mix too, and has to sign in to send it.
import calls
import editing { Draft }
import router
import time { Date }
import widgets/toasts
import ../../share/deal { Slot }
import ../../src/chores { ListedChore }
import ../../src/offers { Proposal }
import ./offer_form { OfferFields, dates_in, deal_in }
import ./unsent_offer { UnsentOffer }

pub view NewOfferForm(date: Date, slots: [Slot], choices: [ListedChore], is_signed_in: Bool) {
  // This doesn't follow `is_signed_in`, so a session that ends doesn't leave an offer in the tab.
  var is_visitors = not is_signed_in
  var carried: UnsentOffer? = unsent_offer.recall(date, not is_signed_in)
  var draft = Draft<Proposal>.blank().preset((edit new) => {
    if @carried is some(unsent) { unsent.fill(edit new) }
    if not dates_in(new).has(date) { new.dates.add().set(date) }
  })

  live deal = deal_in(@draft, slots, choices)
  live decision = calls.deciding_on(@deal)

  task keep_unsent {
    restart on @draft

    unsent_offer.keep(date, @draft, @is_visitors)
  }

  // Back may show a page that the browser has kept whole, since before the form was last changed.
  task catch_up {
    loop {
      await Window.wait_for(["pageshow"])
      if unsent_offer.recall(date, @is_visitors) is some(unsent) { unsent.fill(edit @draft) }
    }
  }

  // The page's own keeping would put back an earlier version, or say that the text was lost.
  <form
    class="with-bill"
    edits={edit @draft}
    key={date}
    data-never-store=""
    on.submit={
      id = await Server.offers.make(@decision.seen, form)
      unsent_offer.forget(date)
      toasts.show("Your offer is with the committee.", kind: :success)
      router.push("/offers/{id}")
    }
  >
    <OfferFields draft={edit @draft} deal={@deal} slots={slots} fixed={date} choices={choices}>
      if is_signed_in {
        <button class="primary">"Send this offer"</button>
      } else {
        <a class="button primary" href="/sign-in?evening={date}">"Sign in to make an offer"</a>
      }
    </OfferFields>
  </form>
}
