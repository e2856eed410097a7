// How an offer is shown, wherever it comes up.
import ../../share/deal { Deal }
import ../../share/money { Usd, dollars }
import ../../src/summary { Standing }
import ./evening_parts { EveningList }

table standing_look(standing: Standing) -> (Literal, Literal) {
  :waiting        => ("Waiting for the committee", "primary")
  :needs_revising => ("Needs revising", "warning")
  :lapsed         => ("Lapsed", "")
  :withdrawn      => ("Withdrawn", "")
  :accepted       => ("Booked", "success")
  :declined       => ("Declined", "")
  :canceled       => ("Canceled", "danger")
}

pub view StandingBadge(standing: Standing) {
  (label, tone) = standing_look(standing)

  <span class="badge standing {tone}">{label}</span>
}

// An offer can lose 25 evenings at once, so a long list is folded after its first few.
pub view Snags(snags: [Text]) {
  live in_sight = if snags.size > 4 { 3 } else { snags.size }

  if not snags.is_empty() {
    <div class="alert warning snags">
      <div>
        <strong>"This has to be revised before it can be accepted."</strong>
        for i, snag in snags[..@in_sight] key i { <p>{snag}</p> }
        if snags.size > @in_sight {
          <details>
            <summary>"{snags.size - @in_sight} more reasons"</summary>
            for i, snag in snags[@in_sight..] key i { <p>{snag}</p> }
          </details>
        }
      </div>
    </div>
  }
}

pub fn percent(part: Usd, whole: Usd) -> Int {
  if whole == 0 { 0 } else { part.units * 100 / whole.units }
}

// Shows how much of the rent is met by work, and how much by cash.
view RentBar(deal: Deal) {
  live in_work = percent(min(deal.work(), deal.rent()), deal.rent())

  <div class="rent-bar">
    <div class="bar" aria-hidden="true">
      <span class="work" style.width="{@in_work}%"></span>
      <span class="cash" style.width="{100 - @in_work}%"></span>
    </div>
    <p class="legend">
      <span class="work">"{@in_work}% in work"</span>
      <span class="cash">"{100 - @in_work}% in cash"</span>
    </p>
  </div>
}

// Works from the rent down to the cash. `children` are the lines at its foot.
pub view Bill(deal: Deal, children: view()) {
  live spare_credit = deal.work() - deal.rent()

  <EveningList evenings={deal.evenings}/>
  <RentBar deal={deal}/>
  <dl class="bill">
    <BillLine label="Rent" amount={deal.rent()}/>
    <BillLine label="Chore credit" amount={-deal.used_credit()}/>
    if deal.pledges.any(pledge => pledge.outcome is :missed) {
      <BillLine label="Missed chores" amount={deal.added_back()}/>
    }
    if deal.extra > 0 { <BillLine label="Extra cash" amount={deal.extra}/> }
    children()
  </dl>
  if @spare_credit > 0 {
    <small class="muted">
      "The chores are worth {dollars(@spare_credit)} more than the rent. That isn't paid out."
    </small>
  }
}

pub view BillLine(label: Str, amount: Usd) { <div><dt>{label}</dt><dd>{dollars(amount)}</dd></div> }
