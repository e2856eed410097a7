// An evening's offers side by side, by the money that each raises and the work that it gains.
// An offer for several evenings counts for this one's share.
import ../../share/contenders { Contender }
import ../../share/evening_share { Share }
import ../../share/money { Usd }
import ../../src/comparison { Comparison, Rival }
import ./rival_card { Best, RivalCard, can_be_accepted }

table Measure | label: Str {
  total       | "Together"
  money       | "Money raised"
  work        | "Work gained"
}

fn Measure.of(self, share: Share) -> Usd {
  match self {
    :total => share.together
    :money => share.money
    :work => share.work
  }
}

fn Measure.highest(self, rivals: [Rival]) -> Usd {
  rivals.map(rival => @of(rival.share)).max() else 0
}

// Only an offer that could be accepted is in the running, and it takes two to make a contest.
fn best_of(rivals: [Rival]) -> Best? {
  ready = rivals.filter(can_be_accepted)
  if ready.size < 2 { return none }
  Best { money: Measure.money.highest(ready), work: Measure.work.highest(ready) }
}

pub view OfferComparison(compared: Comparison) {
  if compared.booking is some(booking) {
    <div class="empty">
      <p>"This evening is booked for {booking.group}."</p>
      <a class="button primary" href="/offers/{booking.id}">"Open the booking"</a>
    </div>
  } else if compared.rivals.is_empty() {
    <p class="empty">"No offers are waiting on this evening."</p>
  } else {
    <Ranking rivals={compared.rivals} contenders={compared.contenders}/>
  }
}

view Ranking(rivals: [Rival], contenders: [Contender]) {
  var measure = Measure.total
  live ranked = rivals.sorted_by(it => (not can_be_accepted(it), -@measure.of(it.share)))

  // Every bar is drawn to one scale, so a dollar of work is as long as a dollar of cash.
  live scale = max(Measure.money.highest(rivals), Measure.work.highest(rivals))

  <div class="row">
    <h2>{rivals.size.with_noun("offer", "offers")}</h2>
    <span class="muted end wide-only">"Rank by"</span>
    <div class="segmented" role="group" aria-label="Rank by">
      for choice in Measure.all {
        <button aria-pressed={choice == @measure} on.click={@measure = choice}>
          {choice.label}
        </button>
      }
    </div>
  </div>
  <ol class="cards">
    for rival in @ranked key rival.summary.id {
      <RivalCard rival={rival} contenders={contenders} best={best_of(rivals)} scale={@scale}/>
    }
  </ol>
}
