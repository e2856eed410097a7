// Revising an offer, at the price and the credits that are posted now.
import calls
import editing { Draft }
import locale
import router
import ../../share/deal { Slot }
import ../../src/chores
import ../../src/offers
import ./evening_parts { hours }
import ./layout { Shell }
import ./offer_form { OfferFields, deal_in, open_ones }
import ./offer_parts { Snags }

view ReviseScreen(id: Text) at "/offers/{id}/revise" in Shell {
  live offer = await Server.offers.to_revise(id)
  live all_chores = await Server.chores.list()
  live choices = open_ones(@all_chores)
  var draft = Draft.of(@offer.proposal)
  live deal = deal_in(@draft, Slot { date: @offer.date, terms: @offer.terms }, @choices)
  live decision = calls.deciding_on(@deal)

  <title>"Revise your offer"</title>
  <hgroup>
    <h1>"Revise your offer"</h1>
    <p>"{locale.date(@offer.date, :full)}, {hours(@offer.terms)}"</p>
  </hgroup>
  <Snags snags={@offer.snags}/>
  <form
    class="with-bill"
    edits={edit @draft}
    key={id}
    on.submit={
      await Server.offers.revise(id, @decision.seen, form)
      router.push("/offers/{id}")
    }
  >
    <OfferFields draft={edit @draft} deal={@deal} choices={@choices}>
      <button class="primary">"Send the revised offer"</button>
      <button type="button" on.click={router.push("/offers/{id}")}>"Cancel"</button>
    </OfferFields>
  </form>
}
