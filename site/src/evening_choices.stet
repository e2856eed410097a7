// The open evenings, for a renter to tick those that their offer is for.
import editing { Draft }
import locale
import time { Date }
import ../../share/deal { Deal, Slot, max_evenings }
import ../../share/money { dollars }
import ../../src/offers { Proposal }
import ./evening_parts { hours }

// `fixed` is the evening whose page this is, which is always in the offer. A season is a long list,
// so it starts folded there, and the chores stay in sight.
pub view EveningChoices(edit draft: Draft<Proposal>, deal: Deal, slots: [Slot], fixed: Date?) {
  live choices = slots.filter(slot => fixed != slot.date)

  if deal.evenings.size < @draft.dates.size {
    <div class="alert warning row" role="status">
      <p>"Some of the evenings that you picked are no longer available."</p>
      <button
        type="button"
        class="end"
        on.click={@draft.dates.retain(date => slots.any(it => date.value() == it.date))}
      >
        "Leave them out"
      </button>
    </div>
  }
  if not @choices.is_empty() {
    <details class="evening-choices" open={fixed is none}>
      <summary>
        if fixed is none { "Choose your evenings" } else { "Add more evenings" }
      </summary>
      <p class="muted">
        "This offer has {deal.evenings.size.with_noun("evening", "evenings")}, and can have up to {max_evenings}."
      </p>
      <div class="slots">
        for slot in @choices {
          <label>
            <input
              type="checkbox"
              aria-label="{locale.date(slot.date, :full)}, {dollars(slot.terms.price)}"
              value={slot.date}
              checked={edit @draft.dates}
            />
            <span>
              {locale.date(slot.date, :full)} <span class="muted">{hours(slot.terms)}</span>
            </span>
            <b>{dollars(slot.terms.price)}</b>
          </label>
        }
      </div>
    </details>
  }
}
