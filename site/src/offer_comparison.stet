// An evening's offers side by side, by the money that each raises and the work that it gains.
// An offer for several evenings counts for this one's share.
import locale
import ../../share/contenders { Contest }
import ../../share/evening_share { Share }
import ../../share/money { Usd, dollars }
import ../../src/comparison { Comparison, Rival }
import ./evening_parts { DateTile, count_words }
import ./rival_card { Best, RivalCard, can_be_accepted }

table Measure | label: Str {
  total       | "Together"
  money       | "Money raised"
  work        | "Work gained"
}

fn Measure.of(self, share: Share) -> Usd {
  match self {
    :total => share.together
    :money => share.money
    :work => share.work
  }
}

fn Measure.highest(self, rivals: [Rival]) -> Usd {
  rivals.map(rival => @of(rival.share)).max() else 0
}

// Only an offer that could be accepted is in the running, and it takes two to make a contest.
fn best_of(rivals: [Rival]) -> Best? {
  ready = rivals.filter(can_be_accepted)
  if ready.size < 2 { return none }
  Best { money: Measure.money.highest(ready), work: Measure.work.highest(ready) }
}

pub view OfferComparison(compared: Comparison) {
  if compared.booking is some(booking) {
    <div class="empty">
      <p>"This evening is booked for {booking.group}."</p>
      <a class="button primary" href="/offers/{booking.id}">"Open the booking"</a>
    </div>
  } else if compared.rivals.is_empty() {
    <p class="empty">"No offers are waiting on this evening."</p>
  } else {
    <Ranking rivals={compared.rivals} contest={compared.contest}/>
    <OtherEvenings compared={compared}/>
  }
}

view Ranking(rivals: [Rival], contest: Contest) {
  var measure = Measure.total
  live ranked = rivals.sorted_by(it => (not can_be_accepted(it), -@measure.of(it.share)))

  // Every bar is drawn to one scale, so a dollar of work is as long as a dollar of cash.
  live scale = max(Measure.money.highest(rivals), Measure.work.highest(rivals))

  <div class="row">
    <h2>{rivals.size.with_noun("offer", "offers")}</h2>
    <span class="muted end wide-only">"Rank by"</span>
    <div class="segmented" role="group" aria-label="Rank by">
      for choice in Measure.all {
        <button aria-pressed={choice == @measure} on.click={@measure = choice}>
          {choice.label}
        </button>
      }
    </div>
  </div>
  <ol class="cards">
    for rival in @ranked key rival.summary.id {
      <RivalCard rival={rival} contest={contest} best={best_of(rivals)} scale={@scale}/>
    }
  </ol>
}

// These have no card here, but an acceptance can take an evening from them.
view OtherEvenings(compared: Comparison) {
  live rival_ids = Set.of(compared.rivals.map(it => it.summary.id))
  live others = compared.contest.contenders.filter(it => not @rival_ids.has(it.id))

  if not @others.is_empty() {
    <section>
      <h2>"Who else wants their other evenings"</h2>
      <ul class="list other-evenings">
        for other in @others {
          <li>
            <DateTile date={other.dates[0]}/>
            <div>
              <a href="/offers/{other.id}">{other.group}</a>
              <small>"{locale.date(other.dates[0], :full)}{count_words(other.dates.size)}"</small>
              <small>"{dollars(other.cash)} in cash and {dollars(other.work)} in work"</small>
            </div>
          </li>
        }
      </ul>
    </section>
  }
}
