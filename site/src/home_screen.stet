// The first screen, which shows the evenings that are coming up.
import icons { Icon }
import locale
import ../../share/hall_details { HallDetails }
import ../../share/money { dollars }
import ../../src/account
import ../../src/evenings { ListedEvening }
import ../../src/hall
import ./evening_forms { PostEveningsDialog }
import ./evening_parts { DateTile, hours }
import ./layout { Shell }

view HomeScreen() at "/" in Shell {
  live viewer = await Server.account.viewer()
  live details = await Server.hall.details()
  live upcoming = await Server.evenings.upcoming()
  var is_posting = false

  <title>"Hire {@details.name}"</title>
  if @viewer.is_on_committee {
    <header>
      <hgroup><h1>"Evenings"</h1><p>"Open one to compare its offers."</p></hgroup>
      <button class="primary" on.click={@is_posting = true}>
        <Icon name={icons.plus}/>"Post evenings"
      </button>
    </header>
  } else {
    <Welcome details={@details}/>
  }
  <Months upcoming={@upcoming}/>
  if @is_posting { <PostEveningsDialog on.close={@is_posting = false}/> }
}

view Welcome(details: HallDetails) {
  <div class="welcome">
    <div>
      <h1>"Hire the hall. " <em>"Pay in handiwork."</em></h1>
      <p>{details.about}</p>
    </div>
    <ol>
      <li><b>"Pick an evening"</b><span>"Each has its price."</span></li>
      <li>
        <b>"Offer chores, cash or both"</b><span>"Every chore you take on lowers the rent."</span>
      </li>
      <li>
        <b>"The committee picks one offer"</b><span>"Do the work, and pay only what's left."</span>
      </li>
    </ol>
  </div>
}

view Months(upcoming: List<ListedEvening>) {
  live months = Set.of(upcoming.map(it => it.date.with_day(1)))

  if upcoming.is_empty() { <p class="empty">"No evenings are posted just now."</p> }
  for month in @months key month {
    <div class="month stack">
      <h2>{locale.date(month, :month_and_year)}</h2>
      <ul class="cards">
        for listed in upcoming if listed.date.with_day(1) == month {
          <EveningCard listed={listed}/>
        }
      </ul>
    </div>
  }
}

view EveningCard(listed: ListedEvening) {
  <li class="card evening-card" class.booked={listed.availability is :booked}>
    <DateTile date={listed.date}/>
    <div>
      <a
        class="covering"
        href="/evenings/{listed.date}"
        aria-label={locale.date(listed.date, :full)}
      >
        {locale.date(listed.date, :weekday)}
      </a>
      <small class="muted">{hours(listed.evening.terms)}</small>
      <small class="muted">{listed.evening.note}</small>
      <EveningBadges listed={listed}/>
    </div>
    <span class="price">{dollars(listed.evening.terms.price)}</span>
  </li>
}

view EveningBadges(listed: ListedEvening) {
  live is_own = listed.own_offer_id is not none

  <div class="row badges">
    if listed.availability is :open {
      <span class="badge success">"Open"</span>
      if listed.waiting_count > 0 {
        <span class="badge">{listed.waiting_count.with_noun("offer", "offers")}</span>
      }
      if @is_own { <span class="badge primary">"Yours is in"</span> }
    } else if @is_own {
      <span class="badge primary">"Booked for you"</span>
    } else {
      <span class="badge">"Booked"</span>
    }
  </div>
}
