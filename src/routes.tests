// Plays generated seasons at the hall, and checks the brief's rules after every step. The checks
// use only what the server shows, and do their own arithmetic.
import server/scenarios { TestClient }
import ../share/deal { Outcome }
import ../share/money { Usd }
import ./account { joined }
import ./bookings { cancel_as, mark_as, pay_as }
import ./decisions { accept_as, summary_of }
import ./main { play }
import ./offers { friday, newest, offer, open_hall, revise_to, saturday }
import ./summary { Summary }

type Renter = Int where 0 <= it < 3
type Picks = Int where 0 <= it < 8  // a bit for each of the three chores
type ChoreNumber = Int where 0 <= it < 3

type Step = offer(Bool, Picks) | revise(Picks) | accept | mark(ChoreNumber, Outcome) | pay | cancel

const titles: [Str] = ["Porch", "Gutters", "Ramp"]

fn picked(picks: Picks) -> List<Str> {
  var chosen = List<Str>()
  for i in 0..3 {
    if (picks >> i) & 1 == 1 { chosen.push(titles[i]) }
  }

  chosen
}

fn take_step(admin: TestClient, renter: TestClient, step: Step) {
  latest = newest(renter)
  match step {
    :offer(is_friday, picks) =>
      _ = offer(renter, if is_friday { friday } else { saturday }, "Club", picked(picks))
    :revise(picks) => revise_to(renter, latest, picked(picks))
    :accept => accept_as(admin, latest.id)
    :mark(number, outcome) => mark_as(admin, latest.id, titles[number], outcome)
    :pay => pay_as(admin, latest.id, 25)
    :cancel => cancel_as(admin, latest.id)
  }
}

fn check_rules(offers: [Summary]) {
  booked = offers.filter(it => it.standing is :accepted)
  for date in [friday, saturday] { expect booked.count(it => it.date == date) <= 1 }

  held = booked.flat_map(it => it.deal.pledges.filter(pledge => pledge.outcome is not :missed))
  for title in titles { expect held.count(pledge => pledge.job.title == title) <= 1 }

  for booking in booked {
    var rent: Usd = if booking.date == friday { 200 } else { 300 }
    for pledge in booking.deal.pledges {
      if pledge.outcome is not :missed { rent -= min(rent, pledge.job.credit) }
    }

    expect booking.balance == rent - booking.paid
  }
}

test "whatever people do, nothing is given out twice and every bill is right" (
  steps: List<(Renter, Step)>,
) with scenarios {
  set_time_limit(5m)
  play(() => {
    (admin, renters) = (open_hall(), ["ann", "bo", "cy"].map(name => joined(name)))
    first = offer(renters[0], friday, "Scouts", ["Porch", "Gutters"])
    _ = offer(renters[1], saturday, "Choir", ["Gutters", "Ramp"])
    _ = offer(renters[2], saturday, "Quilters", ["Porch"])
    accept_as(admin, first)
    for (renter, step) in steps {
      // A step may be refused, but only with a reason, and never by a broken rule or a panic.
      take_step(admin, renters[renter], step) catch e { expect e.kind is :invalid }
      check_rules(renters.flat_map(it => it.send(Server.offers.mine())))
    }
  })
}
