// Revising an offer, at the prices and the credits that are posted now.
import calls
import editing { Draft }
import router
import ../../src/chores
import ../../src/evenings
import ../../src/offers
import ./evening_parts { when }
import ./layout { Shell }
import ./offer_form { OfferFields, deal_in, open_chores, offerable_slots }
import ./offer_parts { Snags }

view ReviseScreen(id: Text) at "/offers/{id}/revise" in Shell {
  live offer = await Server.offers.to_revise(id)
  live all_chores = await Server.chores.list()
  live upcoming = await Server.evenings.upcoming()
  live slots = offerable_slots(@upcoming, id)
  live choices = open_chores(@all_chores)
  var draft = Draft.of(@offer.proposal)
  live deal = deal_in(@draft, @slots, @choices)
  live decision = calls.deciding_on(@deal)

  <title>"Revise your offer"</title>
  <hgroup>
    <h1>"Revise your offer"</h1>
    <p>{when(@deal)}</p>
  </hgroup>
  <Snags snags={@offer.snags}/>
  <form
    class="with-bill"
    edits={edit @draft}
    key={id}
    on.submit={
      await Server.offers.revise(id, @decision.seen, form)
      router.push("/offers/{id}")
    }
  >
    <OfferFields draft={edit @draft} deal={@deal} slots={@slots} choices={@choices}>
      <button class="primary">"Send the revised offer"</button>
      <button type="button" on.click={router.push("/offers/{id}")}>"Cancel"</button>
    </OfferFields>
  </form>
}
