// The hall as a clerk would run it on paper, for routes.tests to compare the server with. It's
// written from SPEC.md and NOTES.md, and shares only plain types with the server.
import ../share/deal { Job, Outcome }
import ../share/money { Amount, Extra, Usd }
import ./chores { Progress }
import ./summary { Standing }

pub type Person = ann | bo | pat | admin

// Days count from the first Monday. Chores and offers are numbered in the order that they came, and
// a number that's too big wraps round.
pub type Day = Int where 0 <= it < 8
pub type Days = List<Day> where it.size <= 4
pub type Number = Int where 0 <= it < 100
pub type Picks = List<Number> where it.size <= 3

pub type Step =
  | post(day: Day, price: Amount)
  | reprice(day: Day, price: Amount)
  | take_down(day: Day)
  | add_chore(job: Job)
  | edit_chore(chore: Number, job: Job)
  | remove_chore(chore: Number)
  | make(days: Days, picks: Picks, extra: Extra)
  | on_offer(offer: Number, act: Act)
  | next_day
  | seat(person: Person, is_on_committee: Bool)
  | disable(person: Person, is_disabled: Bool)

pub type Act =
  | revise(days: Days, picks: Picks, extra: Extra)
  | withdraw
  | accept
  | decline
  | mark(chore: Number, outcome: Outcome)
  | pay(amount: Amount, is_confirmed: Bool)
  | refund(amount: Amount)
  | take_back(amount: Amount)
  | call_off(day: Day)
  | move(from: Day, to: Day)
  | cancel

pub type Refusal =
  | signed_out
  | not_committee
  | not_admin
  | own_account
  | on_committee
  | renter_on_committee
  | renter_disabled
  | not_theirs
  | hidden
  | own_offer
  | competing
  | passed
  | already_posted
  | no_such_evening
  | not_for_hire
  | booked
  | no_evenings
  | evening_twice
  | evening_lost
  | not_in_booking
  | only_evening
  | other_price
  | price_changed
  | no_such_chore
  | chore_in_booking
  | chore_twice
  | chore_removed
  | chore_taken
  | chore_changed
  | not_sent_again
  | too_many_offers
  | not_waiting
  | not_booked
  | not_pledged
  | canceled
  | missed_and_taken
  | missed_and_changed
  | overpaid_unconfirmed
  | over_refunded
  | too_much_taken_back

pub data Promise { chore: Int, job: Job, outcome: Outcome = :to_do }

// A reason to revise an offer, and the chore or the day that it's about.
pub data Reason { refusal: Refusal, chore: Int? = none, day: Day? = none }

pub data Hire { day: Day, price: Amount }

// `status` is never `needs_revising` or `lapsed`, which `Hall.standing` works out. `reasons` are
// all that it has had since its renter last sent it.
pub data Slip {
  renter: Person,
  hires: List<Hire>,  // soonest first
  promises: List<Promise>,
  extra: Extra,
  status: Standing = :waiting,
  paid: Usd = 0,
  refunded: Usd = 0,
  reasons: List<Reason> = [],
}

pub fn Slip.days(self) -> List<Day> { @hires.map(it => it.day) }
pub fn Slip.wants(self, day: Int) -> Bool { @hires.any(it => it.day == day) }
pub fn Slip.shares_a_day(self, other: Slip) -> Bool { @hires.any(it => other.wants(it.day)) }

pub fn Slip.due(self) -> Usd {
  if @status is :accepted { @cash() - @paid } else { -@paid }
}

pub fn Slip.cash(self) -> Usd {
  var rent: Usd = 0
  for hire in @hires { rent += hire.price }
  for promise in @promises {
    if promise.outcome is not :missed { rent -= min(rent, promise.job.credit) }
  }

  rent + @extra
}

// A chore that has been removed leaves a none in its place, and `due_days` has those that were put
// back. `asked_to_revise` has a name for each request that has been mailed.
pub data Hall {
  today: Int = 0,
  committee: List<Person> = [:admin],
  disabled: List<Person> = [],
  prices: Map<Int, Amount> = Map(),
  chores: List<Job?> = [],
  due_days: Map<Int, Day> = Map(),
  slips: List<Slip> = [],
  asked_to_revise: List<Person> = [],
}

pub fn Hall.count_on(self, day: Int, status: Standing) -> Int {
  @slips.count(it => it.wants(day) and it.status == status)
}

pub fn Hall.is_open(self, day: Int) -> Bool {
  day >= @today and @prices.has(day) and @count_on(day, :accepted) == 0
}

// The slips that an evening shows as waiting.
pub fn Hall.waiting_on(self, day: Int) -> List<Slip> {
  @slips.filter(it => it.wants(day) and it.status is :waiting and @count_on(day, :accepted) == 0)
}

fn Hall.has_lapsed(self, slip: Slip) -> Bool { slip.hires.all(it => it.day < @today) }

pub fn Hall.progress(self, chore: Int) -> Progress {
  for slip in @slips {
    for promise in slip.promises {
      if promise.chore != chore { continue }
      if promise.outcome is :done { return :done }
      if promise.outcome is :to_do and slip.status is :accepted { return :promised }
    }
  }

  :open
}

pub fn Hall.standing(self, slip: Slip) -> Standing {
  if slip.status is not :waiting { return slip.status }
  if @has_lapsed(slip) { return :lapsed }
  if slip.hires.any(it => it.day < @today) { return :needs_revising }
  if slip.reasons.is_empty() { :waiting } else { :needs_revising }
}

// Why an offer of this person's can't be accepted, whatever is in it.
pub fn Hall.bar_on(self, renter: Person) -> Refusal? {
  if @committee.has(renter) { return :renter_on_committee }
  if @disabled.has(renter) { :renter_disabled } else { none }
}

// Takes the step, or fails with the reason that it's refused.
pub fn Hall.take_step(edit self, who: Person, step: Step) {
  insist(step is :next_day or not @disabled.has(who), :signed_out)
  if step is not :make(..) | :on_offer(_, :revise(..) | :withdraw) | :next_day {
    insist(@committee.has(who), :not_committee)
  }

  match step {
    :post(day, price) => {
      insist(day >= @today, :passed)
      insist(not @prices.has(day), :already_posted)
      @prices[day] = price
    }
    :reprice(day, price) => {
      @check_open(day, :no_such_evening)
      @prices[day] = price
    }
    :take_down(day) => {
      @check_open(day, :no_such_evening)
      insist(not @is_offering(who, day), :competing)
      _ = @prices.swap_remove(day)
      @lose([day])
    }
    :add_chore(job) => @chores.push(job)
    :edit_chore(chore, job) => @change_chore(chore % @chores.size, job)
    :remove_chore(chore) => @change_chore(chore % @chores.size, none)
    :make(days, picks, extra) => {
      insist(not @committee.has(who), :on_committee)
      for day in days { @check_room(who, day) }
      @slips.push(@write_slip(who, days, picks, extra))
    }
    :on_offer(offer, act) => {
      position = offer % @slips.size
      var slip = copy @slips[position]
      @check_person(who, slip, act)
      @act_on(who, edit slip, act)
      @slips[position] = slip
      if act is :accept { @lose(slip.days()) }
      if act is :move(_, to) { @lose([to]) }
    }
    :next_day => @today += 1
    :seat(person, is_on_committee) => {
      insist(who is :admin, :not_admin)
      insist(person != who, :own_account)
      @committee.retain(it => it != person)
      if is_on_committee { @committee.push(person) }
    }
    :disable(person, is_disabled) => {
      insist(person != who, :own_account)
      insist(who is :admin or not @committee.has(person), :not_admin)
      @disabled.retain(it => it != person)
      if is_disabled { @disabled.push(person) }
    }
  }

  @look_over_slips()
}

// After each step, the clerk reads every waiting slip against the board.
fn Hall.look_over_slips(edit self) {
  for i in 0..@slips.size {
    slip = copy @slips[i]
    unheard = @reasons_against(slip).filter(it => not slip.reasons.has(it))
    if slip.status is not :waiting or unheard.is_empty() { continue }
    @slips[i].reasons += unheard
    if not @has_lapsed(slip) { @asked_to_revise.push(slip.renter) }
  }
}

fn Hall.check_person(self, who: Person, slip: Slip, act: Act) {
  if act is :revise(..) | :withdraw {
    insist(who == slip.renter, if @committee.has(who) { :not_theirs } else { :hidden })
    return insist(act is :withdraw or not @committee.has(who), :on_committee)
  }

  insist(who != slip.renter, :own_offer)
  insist(
    slip.status is not :waiting or not slip.days().any(it => @is_offering(who, it)),
    :competing,
  )
}

fn Hall.act_on(edit self, who: Person, edit slip: Slip, act: Act) {
  match act {
    :revise(..) | :withdraw | :accept | :decline => insist(slip.status is :waiting, :not_waiting)
    :cancel | :call_off(_) | :move(..) => insist(slip.status is :accepted, :not_booked)
    :mark(..) | :pay(..) | :refund(_) | :take_back(_) =>
      insist(slip.status is :accepted | :canceled, :not_booked)
  }

  match act {
    :revise(days, picks, extra) => {
      insist(not @has_lapsed(slip), :passed)
      for day in days {
        if not slip.wants(day) { @check_room(slip.renter, day) }
      }

      slip = @write_slip(slip.renter, days, picks, extra)
    }
    :withdraw => {
      insist(not @has_lapsed(slip), :passed)
      slip.status = :withdrawn
    }
    :accept => {
      insist(slip.hires.all(it => it.day >= @today), :passed)
      if @bar_on(slip.renter) is some(bar) { fail bar }
      if @reasons_against(slip).first() is some(reason) { fail reason.refusal }
      insist(slip.reasons.is_empty(), :not_sent_again)
      slip.status = :accepted
    }
    :decline => slip.status = :declined
    :mark(chore, outcome) => @mark(edit slip, chore % @chores.size, outcome)
    :pay(amount, is_confirmed) => {
      insist(amount <= slip.due() or is_confirmed, :overpaid_unconfirmed)
      slip.paid += amount
    }
    :refund(amount) => {
      insist(amount <= slip.paid, :over_refunded)
      slip.paid -= amount
      slip.refunded += amount
    }
    :take_back(amount) => {
      insist(amount <= slip.refunded, :too_much_taken_back)
      slip.paid += amount
      slip.refunded -= amount
    }
    :call_off(day) => {
      insist(slip.wants(day), :not_in_booking)
      insist(slip.hires.size > 1, :only_evening)
      slip.hires.retain(it => it.day != day)
    }
    :move(from, to) => {
      price = slip.hires.first_where(it => it.day == from)?.price else fail Refusal.not_in_booking
      @check_open(to, :not_for_hire)
      insist(not @is_offering(who, to), :competing)
      insist(@prices[to] == price, :other_price)
      others = slip.hires.filter(it => it.day != from)
      slip.hires = others.filter(it => it.day < to)
        + [Hire { day: to, price }]
        + others.filter(it => it.day > to)
    }
    :cancel => slip.status = :canceled
  }
}

fn Hall.mark(edit self, edit slip: Slip, chore: Int, outcome: Outcome) {
  position = slip.promises.find_where(it => it.chore == chore) else fail Refusal.not_pledged
  edit promise = slip.promises[position]
  if slip.status is :canceled {
    insist(promise.outcome is :done and outcome is :to_do, :canceled)
  }

  if promise.outcome is :missed and outcome is not :missed {
    insist(@progress(chore) is :open, :missed_and_taken)
    if @chores[chore] is none {
      @chores[chore] = promise.job
      @due_days[chore] = slip.hires[0].day
    }

    insist(@chores[chore] == promise.job, :missed_and_changed)
  }

  promise.outcome = outcome
}

fn Hall.write_slip(self, renter: Person, days: Days, picks: Picks, extra: Extra) -> Slip {
  insist(not days.is_empty(), :no_evenings)
  var hires = List<Hire>()
  for day in days.sorted() {
    insist(hires.all(it => it.day != day), :evening_twice)
    @check_open(day, :not_for_hire)
    hires.push(Hire { day, price: @prices[day] })
  }

  var promises = List<Promise>()
  for pick in picks {
    chore = pick % @chores.size
    insist(promises.all(it => it.chore != chore), :chore_twice)
    insist(@progress(chore) is :open, :chore_taken)
    promises.push(Promise { chore, job: @chores[chore] else fail Refusal.chore_removed })
  }

  Slip { renter, hires, promises, extra }
}

fn Hall.reasons_against(self, slip: Slip) -> List<Reason> {
  var reasons = List<Reason>()
  for hire in slip.hires {
    day = hire.day
    if not @prices.has(day) or @count_on(day, :accepted) > 0 {
      reasons.push(Reason { refusal: :evening_lost, day })
    } else if @prices[day] != hire.price {
      reasons.push(Reason { refusal: :price_changed, day })
    }
  }

  for promise in slip.promises {
    chore = promise.chore
    if @chores[chore] is none {
      reasons.push(Reason { refusal: :chore_removed, chore })
    } else if @progress(chore) is not :open {
      reasons.push(Reason { refusal: :chore_taken, chore })
    } else if @chores[chore] != promise.job {
      reasons.push(Reason { refusal: :chore_changed, chore })
    }
  }

  reasons
}

fn Hall.check_open(self, day: Day, if_missing: Refusal) {
  insist(day >= @today, :passed)
  insist(@prices.has(day), if_missing)
  insist(@count_on(day, :accepted) == 0, :booked)
}

fn Hall.change_chore(edit self, chore: Int, job: Job?) {
  insist(@chores[chore] is not none, :no_such_chore)
  insist(@progress(chore) is :open, :chore_in_booking)
  @chores[chore] = job
  _ = @due_days.swap_remove(chore)
}

fn Hall.is_offering(self, who: Person, day: Day) -> Bool {
  @slips.any(it => it.renter == who and it.wants(day) and it.status is :waiting)
}

fn Hall.check_room(self, who: Person, day: Day) {
  insist(not @is_offering(who, day), :too_many_offers)
  insist(@slips.count(it => it.renter == who and it.wants(day)) < 10, :too_many_offers)
}

// These days have just been booked or taken down.
fn Hall.lose(edit self, days: [Day]) {
  for i in 0..@slips.size {
    slip = copy @slips[i]
    if slip.status is not :waiting or not days.any(it => slip.wants(it)) { continue }
    if not slip.days().any(it => @is_open(it)) { @slips[i].status = :declined }
  }
}

fn insist(is_so: Bool, otherwise: Refusal) {
  if not is_so { fail otherwise }
}
