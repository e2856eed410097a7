// One offer, with its chores, its bill and its history.
import locale
import widgets/dialog
import ../../src/offers
import ../../src/statement { Statement }
import ../../src/summary { Summary }
import ./evening_parts { hours }
import ./history_list { HistoryList }
import ./layout { Shell }
import ./offer_parts { Bill, BillLine, Snags, StandingBadge }
import ./pledge_list { PledgeList }

view OfferScreen(id: Text) at "/offers/{id}" in Shell {
  live shown = await Server.statement.of_offer(id)
  live offer = @shown.summary

  <title>"{@offer.group}, {locale.date(@offer.date)}"</title>
  <OfferHeader shown={@shown}/>
  <Snags snags={@offer.snags}/>
  <div class="with-bill">
    <div class="stack">
      <h2>"Chores"</h2>
      <PledgeList offer={@offer} may_decide={@shown.may_decide}/>
    </div>
    <aside class="card stack">
      <h2>"The bill"</h2>
      <Bill deal={@offer.deal}>
        <BillLine
          label={if @offer.standing is :accepted { "Cash still due" } else { "Cash offered" }}
          amount={@offer.deal.cash()}
        />
      </Bill>
    </aside>
    <div class="stack">
      <h2>"History"</h2>
      <HistoryList lines={@shown.history}/>
    </div>
  </div>
}

view OfferHeader(shown: Statement) {
  live offer = shown.summary

  <header>
    <hgroup>
      <h1>"{@offer.group} " <StandingBadge standing={@offer.standing}/></h1>
      <p>"{locale.date(@offer.date, :full)}, {hours(@offer.deal.terms)}"</p>
      <p>
        if not @offer.purpose.is_blank() { "{@offer.purpose} · " }
        "{shown.renter}, " <a href="mailto:{shown.email}">{shown.email}</a>
      </p>
    </hgroup>
    if shown.may_change and @offer.standing is :waiting | :needs_revising {
      <RenterButtons offer={@offer}/>
    }
  </header>
}

view RenterButtons(offer: Summary) {
  <div class="row">
    <button
      on.click={
        if await dialog.confirm(
          "Withdraw this offer?",
          accept: "Withdraw it",
          is_destructive: true,
        ) {
          await Server.offers.withdraw(offer.id)
        }
      }
    >
      "Withdraw"
    </button>
    <a class="button primary" href="/offers/{offer.id}/revise">"Revise"</a>
  </div>
}
