// Making an offer. A visitor can try out a mix too, and has to sign in to send it.
import calls
import editing { Draft }
import router
import widgets/toasts
import ../../src/chores { ListedChore }
import ../../src/evenings { ListedEvening }
import ../../src/offers { Proposal }
import ./offer_form { OfferFields, deal_in }

pub view NewOfferForm(listed: ListedEvening, choices: [ListedChore], is_signed_in: Bool) {
  var draft = Draft<Proposal>.blank()
  live deal = deal_in(@draft, listed.evening.terms, choices)
  live decision = calls.deciding_on(@deal)

  <form
    class="with-bill"
    edits={edit @draft}
    key={listed.date}
    on.submit={
      id = await Server.offers.make(listed.date, @decision.seen, form)
      toasts.show("Your offer is with the committee.", kind: :success)
      router.push("/offers/{id}")
    }
  >
    <OfferFields draft={edit @draft} deal={@deal} choices={choices}>
      if is_signed_in {
        <button class="primary">"Send this offer"</button>
      } else {
        <a class="button primary" href="/sign-in?evening={listed.date}">
          "Sign in to make an offer"
        </a>
      }
    </OfferFields>
  </form>
}
