// Moving one evening of a booking, which says first how many offers are waiting on the new one.
import calls { Seen }
import locale
import time { Date }
import ../../share/deal { Note }
import ../../share/evening_terms { Terms }
import ../../share/money { dollars }
import ../../src/bookings
import ../../src/evenings { ListedEvening }
import ../../src/summary { Summary }
import ./evening_parts { hours }
import ./form_parts { Field, FormButtons, FormDialog }
import ./lost_evening { fate }

data Move { from: Date, to: Date, waiting_count: Seen<Int>, reason: Note }

pub view MoveButton(offer: Summary) {
  live decision = calls.deciding_on(offer)
  var is_asking = false

  <button on.click={@is_asking = true}>"Move an evening"</button>
  if @is_asking {
    <FormDialog title="Move an evening?" on.close={@is_asking = false}>
      <MoveForm
        key={offer.id}
        offer={offer}
        on.move={
          Move { from, to, waiting_count, reason } = value
          await Server.bookings.move_evening(@decision.seen, from, to, waiting_count, reason)
          @is_asking = false
        }
        on.cancel={@is_asking = false}
      />
    </FormDialog>
  }
}

view MoveForm(offer: Summary, on.move: Move, on.cancel) {
  var from: Date? = if offer.deal.evenings.size == 1 { offer.deal.first_date() } else { none }
  var to: Date? = none
  live upcoming = Server.evenings.upcoming()
  live choices = (@upcoming else []).filter(it => it.availability is :open)
  live agreed = offer.deal.evenings.first_where(slot => @from == slot.date)?.terms
  live picked = @choices.first_where(it => @to == it.date)
  live waiting = calls.deciding_on(@picked?.waiting_count else 0)

  fn send(reason: Note) {
    (some(old_date), some(new_date)) = (@from, @to) else return
    await on.move(Move { from: old_date, to: new_date, waiting_count: @waiting.seen, reason })
  }

  <form on.submit={await send(form)}>
    <label>
      "Evening"
      <select value={edit @from} required>
        <option value="">"Choose one"</option>
        for slot in offer.deal.evenings {
          <option value={slot.date}>{locale.date(slot.date, :full)}</option>
        }
      </select>
    </label>
    <label>
      "New date"
      <select value={edit @to} required>
        <option value="">"Choose one"</option>
        for listed in @choices {
          <option value={listed.date}>{locale.date(listed.date, :full)}</option>
        }
        // One that goes after it was picked stays, so that the server can say why it's refused.
        if @picked is none and @to is some(gone) {
          <option value={gone}>{locale.date(gone, :full)}</option>
        }
      </select>
    </label>
    <p class="consequence" role="status">
      if @picked is some(picked) {
        {consequence(picked, @agreed)}
      } else if @to is not none {
        "That evening is no longer open."
      } else if @upcoming is not none and @choices.is_empty() {
        "No evening is open. Post one first."
      }
    </p>
    <p>"The old evening is freed, and the chores, payments and bill stay as they are."</p>
    <Field label="A reason for the group, if you like" name="reason"/>
    <FormButtons submit="Move this evening" cancel="Keep it" on.cancel={on.cancel()}/>
  </form>
}

fn consequence(picked: ListedEvening, agreed: Terms?) -> Text {
  if agreed is some(terms) and terms != picked.evening.terms {
    return "That evening is {terms_words(picked.evening.terms)}, but the group agreed to {terms_words(terms)}. Edit it to match first, or pick another."
  }

  match picked.waiting_count {
    0 => "No offers are waiting on that evening."
    1 => "1 offer is waiting on that evening. {fate("It's")}"
    else => "{picked.waiting_count} offers are waiting on that evening. {fate("Each is")}"
  }
}

fn terms_words(terms: Terms) -> Text { "{hours(terms)} for {dollars(terms.price)}" }
