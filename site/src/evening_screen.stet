// One evening.
import calls
import locale
import router
import time { Date }
import widgets/dialog
import ../../share/money { dollars }
import ../../src/account
import ../../src/evenings { ListedEvening }
import ./evening_forms { EditEveningDialog }
import ./evening_parts { hours }
import ./layout { Shell }

view EveningScreen(date: Date) at "/evenings/{date}" in Shell {
  live viewer = await Server.account.viewer()
  live listed = await Server.evenings.one(date)
  live terms = @listed.evening.terms

  <title>{locale.date(date, :full)}</title>
  <header>
    <hgroup>
      <h1>{locale.date(date, :full)}</h1>
      <p>
        "{hours(@terms)} · {dollars(@terms.price)}"
        if not @listed.evening.note.is_blank() { " · {@listed.evening.note}" }
      </p>
    </hgroup>
    if @viewer.is_on_committee { <EveningButtons listed={@listed}/> }
  </header>
}

view EveningButtons(listed: ListedEvening) {
  live decision = calls.deciding_on(listed)
  var is_editing = false

  <div class="row">
    <button on.click={@is_editing = true}>"Edit"</button>
    <button
      on.click={
        if await dialog.confirm(
          "Take down this evening?",
          accept: "Take it down",
          is_destructive: true,
        ) {
          await Server.evenings.take_down(@decision.seen)
          router.push("/")
        }
      }
    >
      "Take down"
    </button>
  </div>
  if @is_editing {
    <EditEveningDialog listed={listed} on.close={@is_editing = false}/>
  }
}
