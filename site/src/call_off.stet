// Calling off one evening of a booking, which shows the change in cash first.
import calls
import locale
import time { Date }
import ../../share/money { Usd, dollars }
import ../../src/bookings
import ../../src/summary { Summary }
import ./form_parts { Field, FormButtons, FormDialog }

pub view CallOffButton(offer: Summary) {
  live decision = calls.deciding_on(offer)
  var is_asking = false
  var picked: Date? = none
  live position = offer.deal.evenings.find_where(slot => @picked == slot.date)

  if offer.deal.evenings.size > 1 {
    <button
      on.click={
        @picked = none
        @is_asking = true
      }
    >
      "Call off an evening"
    </button>
  }
  if @is_asking {
    <FormDialog title="Call off an evening?" on.close={@is_asking = false}>
      <form
        on.submit={
          date = @picked else return
          await Server.bookings.call_off(@decision.seen, date, form)
          @is_asking = false
        }
      >
        <label>
          "Evening"
          <select value={edit @picked} required>
            <option value="">"Choose one"</option>
            for slot in offer.deal.evenings {
              <option value={slot.date}>
                "{locale.date(slot.date, :full)}, {dollars(slot.terms.price)}"
              </option>
            }
          </select>
        </label>
        <p class="cash-change" role="status">
          if @position is some(position) { {cash_words(offer, position)} }
        </p>
        <p>"The evening is freed, and the chores and payments stay. This can't be undone."</p>
        <Field label="A reason for the group, if you like" name="reason"/>
        <FormButtons
          submit="Call off this evening"
          cancel="Keep it"
          on.cancel={@is_asking = false}
        />
      </form>
    </FormDialog>
  }
}

fn cash_words(offer: Summary, position: Size) -> Text {
  less: Usd = offer.deal.cash() - offer.deal.without(position).cash()
  balance = offer.balance - less
  left = if balance < 0 { "{dollars(-balance)} due back" } else { "{dollars(balance)} still due" }
  if less == 0 {
    return "The chores cover the rent, so the cash doesn't change. That leaves {left}."
  }

  "That takes {dollars(less)} off the cash, and leaves {left}."
}
