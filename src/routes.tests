// Plays generated seasons on the server and on paper, side by side. Each step has to be allowed by
// both or refused by both, and then both have to show the same evenings, chores, bills and totals,
// and have asked the same people to revise.
import calls { Edit, Seen }
import time { Date }
import server/scenarios { Checkpoint, TestClient, anonymous, checkpoint, wait }
import ../share/deal { Deal, Job, Pledge }
import ../share/evening_share { Share }
import ../share/money { Extra, Usd }
import ../share/samples { slot }
import ./chores { Chore }
import ./comparison { Comparison, Record }
import ./decisions
import ./desk { Totals }
import ./evenings { Evening }
import ./helpers { chore, disable, evening, give_role, joined, reading_for, signed_in, summary_of }
import ./main { play }
import ./offers { Proposal }
import ./paper_hall { Act, Days, Hall, Person, Picks, Refusal, Slip, Step }
import ./season_steps { long_season, opening }
import ./summary { Standing, Summary }

// The ids are the server's, in the order of the paper's numbers.
data Season {
  clients: List<TestClient>,
  paper: Hall = Hall {},
  chore_ids: List<Text> = [],
  offer_ids: List<Text> = [],
}

fn play_season(steps: [(Person, Step)]) {
  play(() => {
    clients = [joined("ann"), joined("bo"), joined("pat"), signed_in("admin")]
    var season = Season { clients }
    for (who, step) in opening + steps {
      (since, asked_before) = (checkpoint(), season.paper.asked_to_revise.size)
      season.take_step(who, step)
      compare_requests(since, season.paper.asked_to_revise[asked_before..])
      season.compare_offers()
      season.compare_postings()
      season.compare_rivals()
      season.compare_desk()
    }
  })
}

test "whatever people do, the server answers as the paper does" (steps: List<(Person, Step)>)
    with scenarios {
  set_time_limit(5m)
  play_season(steps)
}

const season_count = 24

test "the server answers as the paper does, all through a long season" with scenarios {
  set_time_limit(5m)
  play_season(long_season(u8(each(0..season_count))))
}

test "between them, the long seasons get each kind of step through, and meet each refusal" {
  var allowed = Set<Text>()
  var refusals = Set<Refusal>()
  var puts_a_chore_back = false
  var undoes_after_canceling = false
  var outlives_a_loss = false, outlives_a_day = false
  var left_by_moves = Set<Standing>()
  var moves_a_past_day = false
  var overpaid = Set<Standing>()
  for seed in 0..season_count {
    var paper = Hall {}
    for (who, step) in opening + long_season(u8(seed)) {
      earlier = copy paper.slips
      paper.take_step(who, step) catch refusal {
        _ = refusals.add(refusal)
        continue
      }

      _ = allowed.add(if step is :on_offer(_, act) { act.name } else { step.name })
      for slip in paper.slips {
        if paper.standing(slip) is not :needs_revising { continue }
        if slip.reasons.any(it => it.refusal is :evening_lost) { outlives_a_loss = true }
        if slip.hires[0].day < paper.today { outlives_a_day = true }
      }

      if step is :on_offer(_, :move(from, to)) {
        if from < paper.today { moves_a_past_day = true }
        for i, slip in earlier {
          if slip.status is :waiting and slip.wants(to) {
            _ = left_by_moves.add(paper.standing(paper.slips[i]))
          }
        }
      }

      if step is :on_offer(number, :pay(..)) and paper.slips[number].due() < 0 {
        _ = overpaid.add(paper.slips[number].status)
      }

      if paper.due_days.size > 0 { puts_a_chore_back = true }
      if step is :on_offer(number, :mark(..)) and paper.slips[number].status is :canceled {
        undoes_after_canceling = true
      }
    }
  }

  expect Refusal.all.filter(it => not refusals.has(it)) == []
  expect puts_a_chore_back and undoes_after_canceling and outlives_a_loss and outlives_a_day
  expect moves_a_past_day and left_by_moves.has(:declined) and left_by_moves.has(:needs_revising)
  expect overpaid.has(:accepted) and overpaid.has(:canceled)
  expect allowed.size == 21  // eleven acts on an offer, and ten other steps
}

// ## Taking a step

table kind_of(refusal: Refusal) -> calls.CallErrorKind {
  :not_committee or :not_theirs or :own_offer or :competing => :forbidden
  :not_admin or :own_account or :on_committee => :forbidden
  :signed_out                                 => :signed_out
  :hidden or :no_such_evening or :no_such_chore => :not_found
  else                                        => :invalid
}

fn Season.take_step(edit self, who: Person, step: Step) {
  var next = copy @paper
  next.take_step(who, step) catch refusal {
    expect @send(who, step) fails e and e.kind == kind_of(refusal)
    return
  }

  @send(who, step)
  @paper = next
}

fn Season.send(edit self, who: Person, step: Step) {
  client = copy @clients[Int(who)]
  match step {
    :post(day, price) => _ = client.send(Server.evenings.post(date_of(day), evening(price)))
    :reprice(day, price) => _ =
      client.send(Server.evenings.update(date_of(day), Edit.of(@evening_on(day), evening(price))))
    :take_down(day) =>
      client.send(Server.evenings.take_down(date_of(day), Seen.of(@evening_on(day))))
    :add_chore(job) => @chore_ids.push(client.send(Server.chores.add(chore_for(job))))
    :edit_chore(number, job) => _ =
      client.send(Server.chores.update(@chore_id(number), Edit.of(@listed(number), chore_for(job))))
    :remove_chore(number) =>
      client.send(Server.chores.remove(@chore_id(number), Seen.of(@listed(number))))
    :make(days, picks, extra) => {
      deal = @deal_on_screen(days, picks, extra)
      @offer_ids.push(client.send(Server.offers.make(Seen.of(deal), proposal_for(deal))))
    }
    :on_offer(number, act) => @send_act(client, number % @offer_ids.size, act)
    :next_day => {
      wait(24h)
      for person in Person.all {
        if not @paper.disabled.has(person) { @sign_in(person) }
      }
    }
    :seat(person, is_on_committee) =>
      give_role(client, person.name, if is_on_committee { :committee } else { :renter })
    :disable(person, is_disabled) => {
      disable(client, person.name, is_disabled)
      if not is_disabled and @paper.disabled.has(person) { @sign_in(person) }
    }
  }
}

fn Season.sign_in(edit self, person: Person) { @clients[Int(person)] = signed_in(person.name) }

fn Season.send_act(self, client: TestClient, position: Int, act: Act) {
  id = @offer_ids[position]
  seen = Seen.of(summary_of(@clients[Int(Person.admin)], id))
  match act {
    :revise(days, picks, extra) => {
      deal = @deal_on_screen(days, picks, extra)
      change = Edit.of(proposal_for(seen.value.deal), proposal_for(deal))
      _ = client.send(Server.offers.revise(id, Seen.of(deal), change))
    }
    :withdraw => client.send(Server.offers.withdraw(id))
    :accept => client.send(
      Server.decisions.accept(seen, reading_for(@clients[Int(Person.admin)], seen.value))
    )
    :decline => client.send(Server.decisions.decline(seen, ""))
    :mark(number, outcome) => client.send(Server.bookings.mark(seen, @chore_id(number), outcome))
    :pay(amount, is_confirmed) => {
      due_back: Usd = if is_confirmed { max(0, amount - @paper.slips[position].due()) } else { 0 }
      client.send(Server.bookings.record_payment(seen, amount, "", due_back))
    }
    :refund(amount) => client.send(Server.bookings.record_refund(seen, amount, ""))
    :take_back(amount) => client.send(Server.bookings.take_back_refund(seen, amount, ""))
    :call_off(day) => client.send(Server.bookings.call_off(seen, date_of(day), ""))
    :move(from, to) => {
      waiting_count = Seen.of(Int(@paper.waiting_on(to).size))
      client.send(Server.bookings.move_evening(seen, date_of(from), date_of(to), waiting_count, ""))
    }
    :cancel => client.send(Server.bookings.cancel(seen, ""))
  }
}

// ## What a page would send
// An evening or a chore that isn't posted gets a stand-in, so that the server is still asked.

fn date_of(day: Int) -> Date {
  helpers.day("2027-03-01").plus_days(day) else panic("that's this year")
}

fn chore_for(job: Job) -> Chore { Chore { ..chore("Chore", 1), job } }

fn Season.chore_id(self, number: Int) -> Text { @chore_ids[number % @chore_ids.size] }
fn Season.evening_on(self, day: Int) -> Evening { evening(@paper.prices.get(day) else 1) }

fn Season.listed(self, number: Int) -> Chore {
  position = number % @chore_ids.size
  usual = chore_for(@paper.chores[position] else Job { title: "Removed", credit: 1 })
  if @paper.due_days.get(position) is some(day) {
    Chore { ..usual, due: date_of(day) }
  } else {
    usual
  }
}

fn Season.deal_on_screen(self, days: Days, picks: Picks, extra: Extra) -> Deal {
  pledges = picks.map(it => Pledge { chore_id: @chore_id(it), job: @listed(it).job })
  evenings = days.sorted().map(day => slot(date_of(day), @evening_on(day).terms.price))
  Deal { evenings, pledges, extra }
}

fn proposal_for(deal: Deal) -> Proposal {
  extra: Extra? = if deal.extra > 0 { deal.extra } else { none }
  Proposal {
    group: "Club",
    dates: deal.dates(),
    chore_ids: deal.pledges.map(it => it.chore_id),
    extra,
  }
}

// ## Comparing

fn compare_requests(since: Checkpoint, asked: [Person]) {
  wait(5s)
  for person in Person.all {
    sent = since.outgoing_calls("MAIL {person.name}@example.com")
    expect sent.count(it => it.body.contains("Please revise")) == asked.count(it => it == person)
  }
}

fn Season.compare_offers(self) {
  var everyones = List<Summary>()
  for person in Person.all {
    shown = @offers_of(person)
    slips = @paper.slips.filter(it => it.renter == person)
    expect shown.map(it => (it.standing, it.deal, it.paid, it.balance))
      == slips.map(it => (@paper.standing(it), @deal_in(it), it.paid, it.due()))
    expect shown.map(it => it.refunded) == slips.map(it => it.refunded)
    everyones += shown
  }

  // Whatever the paper says, nothing is given out twice.
  booked = everyones.filter(it => it.standing is :accepted)
  dates = booked.flat_map(it => it.deal.dates())
  expect Set.of(dates).size == dates.size
  held = booked.flat_map(it => it.deal.pledges.filter(pledge => pledge.outcome is not :missed))
  expect Set.of(held.map(it => it.chore_id)).size == held.size
}

// Someone who is disabled can't ask, so the admin reads theirs.
fn Season.offers_of(self, person: Person) -> List<Summary> {
  if not @paper.disabled.has(person) {
    return @clients[Int(person)].send(Server.offers.mine()).reversed()
  }

  var shown = List<Summary>()
  for i, slip in @paper.slips {
    if slip.renter == person {
      shown.push(summary_of(@clients[Int(Person.admin)], @offer_ids[i]))
    }
  }

  shown
}

fn Season.deal_in(self, slip: Slip) -> Deal {
  pledges = slip.promises.map(it => Pledge {
    chore_id: @chore_id(it.chore),
    job: it.job,
    outcome: it.outcome,
  })

  Deal {
    evenings: slip.hires.map(it => slot(date_of(it.day), it.price)),
    pledges,
    extra: slip.extra,
  }
}

fn Season.compare_postings(self) {
  days = @paper.prices.keys().filter(day => day >= @paper.today).sorted()
  upcoming = anonymous().send(Server.evenings.upcoming())
  expect upcoming.map(it => (it.date, it.evening)) == days.map(it => (date_of(it), @evening_on(it)))
  for i, shown in upcoming {
    expect (shown.availability is :booked) == (@paper.count_on(days[i], :accepted) > 0)
    expect shown.waiting_count == @paper.waiting_on(days[i]).size
  }

  list = Map.of(anonymous().send(Server.chores.list()), it => (it.id, (it.chore, it.progress)))
  for number, job in @paper.chores {
    expect list.get(@chore_id(number)) == job.map(_ => (@listed(number), @paper.progress(number)))
  }
}

fn Season.compare_rivals(self) {
  waiting = @paper.slips.filter(it => it.status is :waiting)
  for day in Set.of(waiting.flat_map(it => it.days())) {
    Comparison { rivals, contest, .. } =
      @clients[Int(Person.admin)].send(Server.comparison.for_evening(date_of(day)))
    slips = @paper.waiting_on(day)
    expect rivals.map(it => (it.renter.lower_ascii(), it.summary.deal, it.record))
      == slips.map(it => (Text(it.renter.name), @deal_in(it), @record_of(it.renter)))
    for i, rival in rivals {
      expect rival.share == share_of(slips[i], day)
      if @paper.standing(slips[i]) is :waiting {
        expect contest.reading(rival.summary.deal.dates()).other_count()
          == waiting.count(it => it.shares_a_day(slips[i])) - 1
      }

      expect (rival.bar is none) == (@paper.bar_on(slips[i].renter) is none)
      expect rival.clashes.map(it => (it.chore, it.date, it.offer_count)) == @clashes_with(slips[i])
    }
  }
}

fn share_of(slip: Slip, day: Int) -> Share {
  (cash, work) = (slip.cash(), slip.promises.sum(it => it.job.credit))
  Share {
    money: part_of(cash, slip, day),
    work: part_of(work, slip, day),
    together: part_of(cash + work, slip, day),
  }
}

// By long division, with one more cent if the remainder is at least half.
fn part_of(whole: Usd, slip: Slip, day: Int) -> Usd {
  product = whole.units * slip.hires.sum(it => if it.day == day { it.price.units } else { 0 })
  rent = slip.hires.sum(it => it.price.units)
  Usd.units(product / rent + if product % rent * 2 >= rent { 1 } else { 0 })
}

fn Season.record_of(self, renter: Person) -> Record {
  promises = @paper.slips.filter(it => it.renter == renter).flat_map(it => it.promises)
  Record {
    done: promises.count(it => it.outcome is :done),
    missed: promises.count(it => it.outcome is :missed),
  }
}

// For each chore that's also in offers with another open evening: its title, the soonest, and how
// many.
fn Season.clashes_with(self, slip: Slip) -> List<(Text, Date, Int)> {
  slip.promises.filter_map(promise => {
    job = try @paper.chores[promise.chore]
    days = @paper.slips
      .filter(
        it => it.status is :waiting and it.promises.any(other => other.chore == promise.chore)
      )
      .filter_map(it => it.days().filter(day => @paper.is_open(day) and not slip.wants(day)).min())
    some((Text(job.title), date_of(try days.min()), Int(days.size)))
  })
}

fn Season.compare_desk(self) {
  var totals = Totals { received: 0, still_due: 0, due_back: 0, work_done: 0, work_promised: 0 }
  for slip in @paper.slips {
    totals.received += slip.paid
    if slip.due() > 0 { totals.still_due += slip.due() } else { totals.due_back -= slip.due() }
    for promise in slip.promises {
      if promise.outcome is :done { totals.work_done += promise.job.credit }
      if promise.outcome is :to_do and slip.status is :accepted {
        totals.work_promised += promise.job.credit
      }
    }
  }

  overview = @clients[Int(Person.admin)].send(Server.desk.overview())
  expect overview.totals == totals
  expect overview.bookings.size == @paper.slips.count(it => it.status is :accepted | :canceled)
  expect overview.waiting.size
    == @paper.slips.count(it => @paper.standing(it) is :waiting | :needs_revising)
  expect overview.waiting.all(it => not it.compared_on.is_empty()) and not overview.has_more
}
