// One evening, where a renter makes an offer and the committee compares them.
import calls
import locale
import router
import time { Date }
import widgets/dialog
import ../../share/deal { Slot }
import ../../share/money { dollars }
import ../../share/offering { committee_cannot_offer }
import ../../src/account
import ../../src/chores { ListedChore }
import ../../src/comparison
import ../../src/evenings { ListedEvening }
import ./evening_forms { EditEveningDialog }
import ./evening_parts { hours }
import ./layout { Shell }
import ./lost_evening { fate }
import ./new_offer { NewOfferForm }
import ./offer_comparison { OfferComparison }
import ./offer_form { open_chores, offerable_slots }

view EveningScreen(date: Date) at "/evenings/{date}" in Shell {
  live viewer = await Server.account.viewer()
  live listed = await Server.evenings.one(date)
  live upcoming = await Server.evenings.upcoming()
  live all_chores = await Server.chores.list()
  live terms = @listed.evening.terms
  live is_deciding = @viewer.is_on_committee

  <title>{locale.date(date, :full)}</title>
  <header>
    <hgroup>
      <h1>{locale.date(date, :full)}</h1>
      <p>
        "{hours(@terms)} · {dollars(@terms.price)}"
        if not @listed.evening.note.is_blank() { " · {@listed.evening.note}" }
      </p>
    </hgroup>
    if @is_deciding and @listed.availability is :open { <EveningButtons listed={@listed}/> }
  </header>
  if @is_deciding {
    if @listed.availability is :open { <p class="muted">{committee_cannot_offer}</p> }
    <Deciding date={date}/>
  } else {
    <Offering
      key={date}
      listed={@listed}
      slots={offerable_slots(@upcoming, none)}
      choices={open_chores(@all_chores)}
      is_signed_in={@viewer.name is not none}
    />
  }
}

view Deciding(date: Date) {
  live compared = Server.comparison.for_evening(date)

  if @compared is some(compared) { <OfferComparison compared={compared}/> }
}

view Offering(listed: ListedEvening, slots: [Slot], choices: [ListedChore], is_signed_in: Bool) {
  if listed.own_offer_id is some(id) {
    <div class="empty">
      <p>
        if listed.availability is :booked {
          "This evening is yours."
        } else {
          "You have an offer in for this evening."
        }
      </p>
      <a class="button primary" href="/offers/{id}">"See your offer"</a>
    </div>
  } else if listed.availability is :open {
    <NewOfferForm date={listed.date} slots={slots} choices={choices} is_signed_in={is_signed_in}/>
  } else {
    <div class="empty">
      <p>"This evening is no longer taking offers."</p>
      <a class="button primary" href="/">"Pick another"</a>
    </div>
  }
}

view EveningButtons(listed: ListedEvening) {
  live decision = calls.deciding_on(listed.evening)
  var is_editing = false

  <div class="row">
    <button on.click={@is_editing = true}>"Edit"</button>
    <button
      on.click={
        if await dialog.confirm(
          "Take down this evening?",
          detail: fate("An offer that's waiting on it is"),
          accept: "Take it down",
          is_destructive: true,
        ) {
          await Server.evenings.take_down(listed.date, @decision.seen)
          router.push("/")
        }
      }
    >
      "Take down"
    </button>
  </div>
  if @is_editing {
    <EditEveningDialog listed={listed} on.close={@is_editing = false}/>
  }
}
