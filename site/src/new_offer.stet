// Making an offer. A visitor can try out a mix too, and has to sign in to send it.
import calls
import editing { Draft }
import router
import widgets/toasts
import ../../share/deal { Slot }
import ../../src/chores { ListedChore }
import ../../src/evenings { ListedEvening }
import ../../src/offers { Proposal }
import ./offer_form { OfferFields, deal_in }
import ./visitor_offer { Entries }

pub view NewOfferForm(listed: ListedEvening, choices: [ListedChore], is_signed_in: Bool) {
  var carried: Entries? = if is_signed_in { visitor_offer.adopt(listed.date) } else { none }
  var draft = Draft<Proposal>.blank()
    .preset((edit new) => if @carried is some(entries) { entries.fill(edit new) })
  live deal = deal_in(@draft, Slot { date: listed.date, terms: listed.evening.terms }, choices)
  live decision = calls.deciding_on(@deal)

  // This doesn't follow `is_signed_in`, so a session that ends doesn't leave an offer in the tab.
  var is_visitors = not is_signed_in

  task keep_for_sign_in {
    run while @is_visitors
    restart on @draft

    visitor_offer.keep(listed.date, @draft)
  }

  <form
    class="with-bill"
    edits={edit @draft}
    key={listed.date}
    on.submit={
      id = await Server.offers.make(listed.date, @decision.seen, form)
      visitor_offer.forget(listed.date)
      toasts.show("Your offer is with the committee.", kind: :success)
      router.push("/offers/{id}")
    }
  >
    <OfferFields draft={edit @draft} deal={@deal} choices={choices}>
      if is_signed_in {
        <button class="primary">"Send this offer"</button>
      } else {
        <a class="button primary" href="/sign-in?evening={listed.date}">
          "Sign in to make an offer"
        </a>
      }
    </OfferFields>
  </form>
}
