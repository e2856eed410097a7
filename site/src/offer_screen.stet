// One offer, with its chores, its bill and its history.
import calls
import locale
import widgets/dialog
import ../../share/offering { committee_cannot_offer }
import ../../src/bookings
import ../../src/hall
import ../../src/offers
import ../../src/statement { Statement }
import ../../src/summary { Summary }
import ./bill_card { BillCard }
import ./call_off { CallOffButton }
import ./evening_parts { when }
import ./form_parts { Field, FormButtons, FormDialog }
import ./history_list { HistoryList }
import ./layout { Shell }
import ./move_evening { MoveButton }
import ./offer_parts { Snags, StandingBadge }
import ./pledge_list { PledgeList }

view OfferScreen(id: Text) at "/offers/{id}" in Shell {
  live shown = await Server.statement.of_offer(id)
  live details = await Server.hall.details()
  live offer = @shown.summary

  <title>"{@offer.group}, {locale.date(@offer.deal.first_date())}"</title>
  <OfferHeader shown={@shown}/>
  if @shown.may_withdraw
      and not @shown.may_revise
      and @offer.standing is :waiting | :needs_revising {
    <p class="alert warning">
      "This can't be accepted while you're on the committee. {committee_cannot_offer}"
    </p>
  }
  <Snags snags={@offer.snags}/>
  <div class="with-bill">
    <div class="stack">
      <h2>"Chores"</h2>
      <PledgeList offer={@offer} may_decide={@shown.may_decide}/>
    </div>
    <BillCard offer={@offer} how_to_pay={@details.how_to_pay} may_decide={@shown.may_decide}/>
    <div class="stack">
      <h2>"History"</h2>
      <HistoryList lines={@shown.history}/>
    </div>
  </div>
}

view OfferHeader(shown: Statement) {
  live offer = shown.summary

  <header>
    <hgroup>
      <h1>"{@offer.group} " <StandingBadge standing={@offer.standing}/></h1>
      <p>{when(@offer.deal)}</p>
      <p>
        if not @offer.purpose.is_blank() { "{@offer.purpose} · " }
        "{shown.renter}, " <a href="mailto:{shown.email}">{shown.email}</a>
      </p>
    </hgroup>
    if shown.may_withdraw and @offer.standing is :waiting | :needs_revising {
      <RenterButtons offer={@offer} may_revise={shown.may_revise}/>
    } else if shown.may_decide and @offer.compared_on.first() is some(date) {
      <a class="button primary" href="/evenings/{date}">"Compare and decide"</a>
    } else if shown.may_decide and @offer.standing is :accepted {
      <div class="row">
        <MoveButton offer={@offer}/><CallOffButton offer={@offer}/><CancelButton offer={@offer}/>
      </div>
    }
  </header>
}

view RenterButtons(offer: Summary, may_revise: Bool) {
  <div class="row">
    <button
      on.click={
        if await dialog.confirm(
          "Withdraw this offer?",
          accept: "Withdraw it",
          is_destructive: true,
        ) {
          await Server.offers.withdraw(offer.id)
        }
      }
    >
      "Withdraw"
    </button>
    if may_revise {
      <a class="button primary" href="/offers/{offer.id}/revise">"Revise"</a>
    }
  </div>
}

view CancelButton(offer: Summary) {
  live decision = calls.deciding_on(offer)
  var is_asking = false

  <button on.click={@is_asking = true}>"Cancel the booking"</button>
  if @is_asking {
    <FormDialog title="Cancel this booking?" on.close={@is_asking = false}>
      <form on.submit={await Server.bookings.cancel(@decision.seen, form)}>
        <p>
          "This ends the whole booking, past evenings included. Its evenings and unfinished chores are freed, and whatever was paid is due back. This can't be undone."
        </p>
        <Field label="A reason for the group, if you like" name="reason"/>
        <FormButtons
          submit={
            if offer.deal.evenings.size > 1 {
              "Cancel every evening"
            } else {
              "Cancel this booking"
            }
          }
          cancel="Keep it"
          on.cancel={@is_asking = false}
        />
      </form>
    </FormDialog>
  }
}
