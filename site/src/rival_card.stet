// One of the offers that are being compared.
import calls { Seen }
import locale
import router
import widgets/dialog
import ../../share/contenders { Contest }
import ../../share/deal { Deal }
import ../../share/money { Usd, dollars }
import ../../src/comparison { Rival }
import ../../src/decisions
import ./evening_parts { EveningList }
import ./form_parts { Field, FormButtons, FormDialog }
import ./lost_evening { fate }
import ./offer_parts { Snags, StandingBadge, percent }

// The most of each that any offer brings.
pub data Best { money: Usd, work: Usd }

pub fn can_be_accepted(rival: Rival) -> Bool {
  rival.summary.standing is :waiting and rival.bar is none
}

pub view RivalCard(rival: Rival, contest: Contest, best: Best?, scale: Usd) {
  live offer = rival.summary
  live to_beat: Best? = if can_be_accepted(rival) { best } else { none }

  <li class="card rival">
    <hgroup>
      <h3><a href="/offers/{@offer.id}">{@offer.group}</a></h3>
      <p>
        {rival.renter}
        if not @offer.purpose.is_blank() { " · {@offer.purpose}" }
      </p>
      if @offer.deal.evenings.size > 1 {
        <p>"Ranked by this evening's share"</p>
      }
    </hgroup>
    <Gauge
      kind="cash"
      label="Money raised"
      amount={rival.share.money}
      most={@to_beat?.money}
      scale={scale}
    />
    <Gauge
      kind="work"
      label="Work gained"
      amount={rival.share.work}
      most={@to_beat?.work}
      scale={scale}
    />
    <RivalChores rival={rival}/>
    if rival.refusal is some(reason) {
      <p class="muted">{reason}</p>
    } else {
      <DecisionButtons rival={rival} contest={contest}/>
    }
  </li>
}

view Gauge(kind: Literal, label: Str, amount: Usd, most: Usd?, scale: Usd) {
  <div class="gauge {kind}">
    <p class="row">
      <span>{label}</span>
      if amount > 0 and most == amount { <span class="badge success">"Most"</span> }
      <span class="price end">{dollars(amount)}</span>
    </p>
    <div class="bar" aria-hidden="true"><span style.width="{percent(amount, scale)}%"></span></div>
  </div>
}

view RivalChores(rival: Rival) {
  live offer = rival.summary

  <div class="rival-chores">
    <p class="row together">"Together" <span class="end">{dollars(rival.share.together)}</span></p>
    if @offer.deal.evenings.size > 1 { <Whole deal={@offer.deal}/> }
    if @offer.deal.pledges.is_empty() { <p class="muted">"All in cash"</p> }
    for pledge in @offer.deal.pledges {
      <p class="row">
        {pledge.job.title} <span class="muted end">{dollars(pledge.job.credit)}</span>
      </p>
    }
    <div class="row badges">
      if @offer.standing is :lapsed { <StandingBadge standing={@offer.standing}/> }
      if rival.record.done + rival.record.missed > 0 {
        <span class="badge">
          "Past chores: {rival.record.done} done, {rival.record.missed} missed"
        </span>
      }
      if rival.urgent_count > 0 {
        <span class="badge primary">
          "Clears {rival.urgent_count.with_noun("urgent chore", "urgent chores")}"
        </span>
      }
    </div>
    if rival.bar is some(bar) { <p class="alert warning">{bar}</p> }
    <Snags snags={@offer.snags}/>
    for i, clash in rival.clashes if can_be_accepted(rival) key i {
      <small class="clash warning">
        "{clash.group} also offers “{clash.chore}”, for {locale.date(clash.date, :month_and_day)}, and would have to revise."
        if clash.offer_count > 1 {
          " So would {(clash.offer_count - 1).with_noun("other offer", "other offers")}."
        }
      </small>
    }
  </div>
}

view Whole(deal: Deal) {
  <div class="whole">
    <p>
      "In all, it raises {dollars(deal.cash())} and gains {dollars(deal.work())} in work, which is {dollars(deal.worth())} together."
    </p>
    <EveningList evenings={deal.evenings}/>
  </div>
}

// What the committee is told before they accept.
fn consequences(deal: Deal, other_count: Int) -> Text {
  gain = "The hall gets {dollars(deal.cash())} in cash and {dollars(deal.work())} in work"
  count = deal.evenings.size
  (span, same) = if count > 1 {
    (", for {count} evenings", "one or more of them")
  } else {
    ("", "this evening")
  }

  others = match other_count {
    0 => "No other offer wants {same}."
    1 => "1 other offer wants {same}. {fate("It's")}"
    else => "{other_count} other offers want {same}. {fate("Each is")}"
  }

  "{gain}{span}. {others}"
}

view DecisionButtons(rival: Rival, contest: Contest) {
  live offer = rival.summary
  live decision = calls.deciding_on(@offer)
  var is_declining = false

  <div class="row">
    <button
      class="primary"
      aria-label="Accept {@offer.group}"
      disabled={not can_be_accepted(rival)}
      on.click={
        // allow(unchecked-edit): The question is worded now, so its answer goes with these offers.
        reading = Seen.of(contest.reading(@offer.deal.dates()))
        if await dialog.confirm(
          "Book the hall for {@offer.group}?",
          detail: consequences(@offer.deal, reading.value.other_count()),
          accept: "Book it",
        ) {
          await Server.decisions.accept(@decision.seen, reading)
          router.push("/offers/{@offer.id}")
        }
      }
    >
      "Accept"
    </button>
    <button aria-label="Decline {@offer.group}" on.click={@is_declining = true}>"Decline"</button>
    if @is_declining {
      <FormDialog title="Decline this offer?" on.close={@is_declining = false}>
        <form on.submit={await Server.decisions.decline(@decision.seen, form)}>
          if @offer.deal.evenings.size > 1 {
            <p>"That ends it for all of its evenings."</p>
          }
          <Field label="A reason for the group, if you like" name="reason"/>
          <FormButtons submit="Decline it" on.cancel={@is_declining = false}/>
        </form>
      </FormDialog>
    }
  </div>
}
