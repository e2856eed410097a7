// One evening.
import calls
import locale
import router
import time { Date }
import widgets/dialog
import ../../share/money { dollars }
import ../../src/account
import ../../src/chores
import ../../src/evenings { ListedEvening }
import ./evening_forms { EditEveningDialog }
import ./evening_parts { hours }
import ./layout { Shell }
import ./new_offer { NewOfferForm }
import ./offer_form { open_ones }

view EveningScreen(date: Date) at "/evenings/{date}" in Shell {
  live viewer = await Server.account.viewer()
  live listed = await Server.evenings.one(date)
  live all_chores = await Server.chores.list()
  live choices = open_ones(@all_chores)
  live terms = @listed.evening.terms

  <title>{locale.date(date, :full)}</title>
  <header>
    <hgroup>
      <h1>{locale.date(date, :full)}</h1>
      <p>
        "{hours(@terms)} · {dollars(@terms.price)}"
        if not @listed.evening.note.is_blank() { " · {@listed.evening.note}" }
      </p>
    </hgroup>
    if @viewer.is_on_committee { <EveningButtons listed={@listed}/> }
  </header>
  if @listed.own_offer_id is some(id) {
    <div class="empty">
      <p>"You have an offer in for this evening."</p>
      <a class="button primary" href="/offers/{id}">"See your offer"</a>
    </div>
  } else if @listed.availability is :open {
    <NewOfferForm listed={@listed} choices={@choices} is_signed_in={@viewer.name is not none}/>
  } else {
    <div class="empty">
      <p>"This evening is no longer taking offers."</p>
      <a class="button primary" href="/">"Pick another"</a>
    </div>
  }
}

view EveningButtons(listed: ListedEvening) {
  live decision = calls.deciding_on(listed.evening)
  var is_editing = false

  <div class="row">
    <button on.click={@is_editing = true}>"Edit"</button>
    <button
      on.click={
        if await dialog.confirm(
          "Take down this evening?",
          accept: "Take it down",
          is_destructive: true,
        ) {
          await Server.evenings.take_down(listed.date, @decision.seen)
          router.push("/")
        }
      }
    >
      "Take down"
    </button>
  </div>
  if @is_editing {
    <EditEveningDialog listed={listed} on.close={@is_editing = false}/>
  }
}
