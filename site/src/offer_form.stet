// The fields of an offer, with a bill that follows them as they're filled in.
import editing { Draft }
import time { Date }
import ../../share/deal { Deal, Pledge, Slot }
import ../../share/money { dollars }
import ../../src/chores { ListedChore }
import ../../src/evenings { ListedEvening }
import ../../src/offers { Proposal }
import ./chore_parts { ChoreText }
import ./evening_choices { EveningChoices }
import ./form_parts { Field }
import ./offer_parts { Bill, BillLine }

pub fn open_chores(listed: [ListedChore]) -> List<ListedChore> {
  listed.filter(it => it.progress is :open)
}

// The evenings that this person's offer may have. Its id is none if it's a new one.
pub fn offerable_slots(upcoming: [ListedEvening], offer_id: Text?) -> List<Slot> {
  upcoming
    .filter(
      it => it.availability is :open and (it.own_offer_id is none or it.own_offer_id == offer_id)
    )
    .map(it => Slot { date: it.date, terms: it.evening.terms })
}

pub fn dates_in(draft: Draft<Proposal>) -> List<Date> {
  draft.dates.filter_map(date => date.value())
}

// This reads them one by one, since a list with too many has no `value()`.
pub fn ticked_in(draft: Draft<Proposal>) -> List<Text> {
  draft.chore_ids.map(id => Text(id.text()))
}

// What the draft comes to, leaving out any evening or chore that's no longer on offer.
pub fn deal_in(draft: Draft<Proposal>, slots: [Slot], choices: [ListedChore]) -> Deal {
  pledges = ticked_in(draft).filter_map(id => {
    listed = try choices.first_where(it => it.id == id)
    some(Pledge { chore_id: id, job: listed.chore.job })
  })

  dates = dates_in(draft)
  Deal {
    evenings: slots.filter(it => dates.has(it.date)),
    pledges,
    extra: draft.extra.value() else 0,
  }
}

// `children` are the form's buttons.
pub view OfferFields(
  edit draft: Draft<Proposal>,
  deal: Deal,
  slots: [Slot],
  fixed: Date? = none,
  choices: [ListedChore],
  children: view(),
) {
  <div class="stack">
    <EveningChoices draft={edit @draft} deal={deal} slots={slots} fixed={fixed}/>
    <h2>"Which chores will you take on?"</h2>
    if deal.pledges.size < @draft.chore_ids.size {
      <div class="alert warning row" role="status">
        <p>"Some of the work that you picked is no longer available."</p>
        <button
          type="button"
          class="end"
          on.click={@draft.chore_ids.retain(id => choices.any(it => it.id == id.text()))}
        >
          "Leave it out"
        </button>
      </div>
    }
    if choices.is_empty() {
      <p class="empty">"No chores are open, so this offer is all in cash."</p>
    }
    <div class="chore-choices">
      for listed in choices {
        <label>
          <input
            type="checkbox"
            aria-label="{listed.chore.job.title}, {dollars(listed.chore.job.credit)}"
            value={listed.id}
            checked={edit @draft.chore_ids}
          />
          <ChoreText listed={listed}/>
          <span class="price">{dollars(listed.chore.job.credit)}</span>
        </label>
      }
    </div>
    // On a phone the bill is out of sight, below the chores.
    <p class="running-total narrow-only">
      "That leaves " <b>{dollars(deal.cash())}</b> " in cash."
    </p>
  </div>
  <aside class="card stack">
    <h2>"Your offer"</h2>
    <Field label="Your group" value={edit @draft.group} autocomplete="organization" required/>
    <Field label="What it's for" value={edit @draft.purpose}/>
    <Field label="Extra dollars, to strengthen it" inputmode="decimal" value={edit @draft.extra}/>
    <Bill deal={deal}><BillLine label="Cash still due" amount={deal.cash()}/></Bill>
    children()
    <small class="muted">
      "Only you and the committee can see your offer. If you miss a chore, you pay only the cash that it saved you."
    </small>
  </aside>
}
