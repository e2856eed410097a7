// The chores in an offer, which the committee marks as done or missed once it's accepted.
import calls
import icons { Icon }
import widgets/dialog
import ../../share/deal { Outcome, Pledge }
import ../../share/money { dollars }
import ../../src/bookings
import ../../src/summary { Summary }

pub view PledgeList(offer: Summary, may_decide: Bool) {
  live decision = calls.deciding_on(offer)

  if offer.deal.pledges.is_empty() { <p class="muted">"This offer is all in cash."</p> }
  <ul class="list pledges">
    for pledge in offer.deal.pledges {
      <li>
        <PledgeText offer={offer} pledge={pledge}/>
        if may_decide and offer.standing is :accepted {
          <MarkButtons
            pledge={pledge}
            on.mark={await Server.bookings.mark(@decision.seen, pledge.chore_id, value)}
          />
        } else if may_decide and offer.standing is :canceled and pledge.outcome is :done {
          <ReleaseButton offer={offer} pledge={pledge}/>
        }
      </li>
    }
  </ul>
}

view PledgeText(offer: Summary, pledge: Pledge) {
  <div>
    <strong>"{pledge.job.title} · {dollars(pledge.job.credit)}"</strong>
    <small>{pledge.job.details}</small>
    if offer.standing is :accepted and pledge.outcome is :to_do {
      <small class="stake">
        "Missing it now would add {dollars(offer.deal.saved_by(pledge))}."
      </small>
    }
  </div>
  if pledge.outcome is :done { <span class="badge success">"Done"</span> }
  if pledge.outcome is :missed { <span class="badge danger">"Missed"</span> }
}

view MarkButtons(pledge: Pledge, on.mark: Outcome) {
  live title = pledge.job.title

  if pledge.outcome is :to_do {
    <button aria-label="Mark {@title} done" on.click={await on.mark(:done)}>
      <Icon name={icons.check}/>"Done"
    </button>
    <button aria-label="Mark {@title} missed" on.click={await on.mark(:missed)}>
      <Icon name={icons.x}/>"Missed"
    </button>
  } else {
    <button class="ghost" aria-label="Undo {@title}" on.click={await on.mark(:to_do)}>
      "Undo"
    </button>
  }
}

// This asks first, since nothing is marked done on a canceled booking.
view ReleaseButton(offer: Summary, pledge: Pledge) {
  live decision = calls.deciding_on(offer)

  <button
    class="ghost"
    aria-label="Undo {pledge.job.title}"
    on.click={
      if await dialog.confirm(
        "Undo the “done” on {pledge.job.title}?",
        detail: "The chore is open again, and the bill doesn't change. It can't be marked done again on this booking.",
        accept: "Undo it",
        is_destructive: true,
      ) {
        await Server.bookings.mark(@decision.seen, pledge.chore_id, :to_do)
      }
    }
  >
    "Undo"
  </button>
}
