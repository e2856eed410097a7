// A renter's own offers and bookings.
import locale
import ../../share/money { dollars }
import ../../src/offers
import ../../src/summary { Summary }
import ./evening_parts { DateTile, count_words }
import ./layout { Shell }
import ./offer_parts { StandingBadge }

view MyOffersScreen() at "/my-offers" in Shell {
  live mine = await Server.offers.mine()

  <title>"Your offers"</title>
  <h1>"Your offers"</h1>
  if @mine.is_empty() {
    <div class="empty">
      <p>"You haven't made an offer yet."</p>
      <a class="button primary" href="/">"Pick an evening"</a>
    </div>
  }
  <ul class="cards">
    for offer in @mine { <OfferCard offer={offer}/> }
  </ul>
}

view OfferCard(offer: Summary) {
  <li class="card evening-card">
    <DateTile date={offer.deal.first_date()}/>
    <div>
      <a class="covering" href="/offers/{offer.id}">{offer.group}</a>
      <small class="muted">
        "{locale.date(offer.deal.first_date(), :full)}{count_words(offer.deal.evenings.size)}"
      </small>
      <small class="muted mix">
        "{offer.deal.pledges.size.with_noun("chore", "chores")} and {dollars(offer.deal.cash())} in cash"
      </small>
      <div class="row badges">
        <StandingBadge standing={offer.standing}/>
        if offer.balance > 0 {
          <span class="badge warning">"{dollars(offer.balance)} still due"</span>
        }
        if offer.balance < 0 {
          <span class="badge">"{dollars(-offer.balance)} due back"</span>
        }
      </div>
    </div>
  </li>
}
