// Makes up long seasons. Steps that are drawn blindly are mostly refused, so these look at the
// paper, and lean toward the right person, a live offer and an amount that's right at its limit.
import random { Rng }
import ../share/deal { Job, Outcome }
import ../share/money { Amount, Extra, Usd }
import ./paper_hall { Act, Day, Days, Hall, Person, Picks, Slip, Step }

// A booking for Friday, and two rivals for Saturday that each share a chore with it. Pat joins
// the committee with one of those waiting. Two more evenings are open.
pub const opening: List<(Person, Step)> = [
  (:admin, :post(4, 200)),
  (:admin, :post(5, 300)),
  (:admin, :post(6, 100)),
  (:admin, :post(7, 100)),
  (:admin, :add_chore(Job { title: "Porch", credit: 150 })),
  (:admin, :add_chore(Job { title: "Gutters", credit: 100 })),
  (:admin, :add_chore(Job { title: "Ramp", credit: 60 })),
  (:ann, :make([4], [0, 1], 0)),
  (:bo, :make([5], [1, 2], 0)),
  (:pat, :make([5], [0], 0)),
  (:admin, :seat(:pat, true)),
  (:admin, :on_offer(0, :accept)),
]

const amounts: List<Amount> = [12.50, 60, 100, 150, 200, 300]
const extras: List<Extra> = [0, 0.01, 25]

// The steps that follow the opening.
pub fn long_season(seed: u8) -> List<(Person, Step)> {
  var rng = random.new(seed), paper = Hall {}, steps = List<(Person, Step)>()
  for (who, step) in opening {
    paper.take_step(who, step) catch _ { panic("the opening is fair") }
  }

  for _ in 0..160 {
    step = any_step(edit rng, paper)
    who = any_person(edit rng, paper, step)
    paper.take_step(who, step) catch _ {}
    steps.push((who, step))
  }

  steps
}

fn any_person(edit rng: Rng, paper: Hall, step: Step) -> Person {
  renters = Person.all.filter(it => not paper.committee.has(it))
  if renters.is_empty() or rng.below(8) == 0 { return one_of(edit rng, Person.all) }
  if step is :make(..) { return one_of(edit rng, renters) }
  if step is :on_offer(number, :revise(..) | :withdraw) { return paper.slips[number].renter }
  if step is :seat(..) { :admin } else { one_of(edit rng, paper.committee) }
}

fn any_step(edit rng: Rng, paper: Hall) -> Step {
  pledged = paper.slips
    .filter(it => it.status is :waiting | :accepted)
    .flat_map(slip => slip.promises.map(it => it.chore))
  chore = mostly(edit rng, pledged, paper.chores.size)
  day = mostly(edit rng, open_days(paper), 8)
  amount = one_of(edit rng, amounts)
  job = Job { title: if rng.below(2) == 0 { "Porch" } else { "Gutters" }, credit: amount }
  match rng.below(76) {
    0..=2 => :post(rng.below(8), amount)
    3..=4 => :reprice(day, amount)
    5 => :take_down(day)
    6..=7 => :add_chore(job)
    8..=10 => :edit_chore(chore, job)
    11..=12 => :remove_chore(chore)
    13..=14 => :next_day
    15..=24 =>
      :make(any_days(edit rng, paper), any_picks(edit rng, paper), one_of(edit rng, extras))
    25..=27 => :seat(one_of(edit rng, Person.all), rng.below(3) == 0)
    28 => :disable(one_of(edit rng, Person.all), true)
    29..=30 => :disable(paper.disabled.first() else :bo, false)
    31..=33 => putting_back(edit rng, paper)
    34..=39 => moving(edit rng, paper)
    else => {
      live_offers = numbers_below(paper.slips.size).filter(
        it => paper.slips[it].status is :waiting | :accepted
          or paper.slips[it].paid + paper.slips[it].refunded > 0
      )
      number = mostly(edit rng, live_offers, paper.slips.size)
      :on_offer(number, any_act(edit rng, paper, paper.slips[number]))
    }
  }
}

// Posts an evening or a chore as an offer has it.
fn putting_back(edit rng: Rng, paper: Hall) -> Step {
  snagged =
    numbers_below(paper.slips.size).filter(it => paper.standing(paper.slips[it]) is :needs_revising)
  slip = paper.slips[mostly(edit rng, snagged, paper.slips.size)]
  hire = slip.hires.first_where(it => paper.prices.get(it.day) != it.price) else slip.hires[0]
  if not paper.prices.has(hire.day) { return :post(hire.day, one_of(edit rng, [hire.price, 60])) }
  promise = slip.promises.first_where(it => paper.chores[it.chore] != it.job)
    else return :reprice(hire.day, hire.price)
  :edit_chore(promise.chore, promise.job)
}

// Moves a booked evening, or first prices the new one to match.
fn moving(edit rng: Rng, paper: Hall) -> Step {
  booked = numbers_below(paper.slips.size).filter(it => paper.slips[it].status is :accepted)
  number = mostly(edit rng, booked, paper.slips.size)
  hire = one_of(edit rng, paper.slips[number].hires)
  matching = open_days(paper).filter(it => paper.prices[it] == hire.price)
  to = mostly(edit rng, if matching.is_empty() { open_days(paper) } else { matching }, 8)
  if matching.is_empty() and rng.below(3) > 0 { return :reprice(to, hire.price) }
  :on_offer(number, :move(mostly(edit rng, [hire.day], 8), to))
}

fn any_act(edit rng: Rng, paper: Hall, slip: Slip) -> Act {
  done = slip.promises.first_where(it => it.outcome is :done)
  if slip.status is :canceled and done is some(promise) and rng.below(2) == 0 {
    return :mark(promise.chore, one_of(edit rng, Outcome.all))
  }

  gone =
    slip.promises.first_where(it => it.outcome is :missed and paper.progress(it.chore) is not :open)
  if gone is some(promise) and rng.below(2) == 0 { return :mark(promise.chore, :to_do) }

  is_out_of_turn = rng.below(10) == 0
  if (slip.status is :waiting) != is_out_of_turn {
    return match rng.below(10) {
      0..=2 =>
        :revise(any_days(edit rng, paper), any_picks(edit rng, paper), one_of(edit rng, extras))
      3 => :withdraw
      4 => :decline
      else => :accept
    }
  }

  chore = mostly(edit rng, slip.promises.map(it => it.chore), paper.chores.size)
  match rng.below(19) {
    0..=2 => :pay(near(edit rng, slip.due()), rng.below(2) == 0)
    3..=4 => :refund(near(edit rng, slip.paid))
    5 => :cancel
    6..=7 => :take_back(near(edit rng, slip.refunded))
    8..=10 => :call_off(mostly(edit rng, slip.days().map(it => Int(it)), 8))
    else => :mark(chore, one_of(edit rng, [Outcome.to_do, :done, :missed, :missed]))
  }
}

fn open_days(paper: Hall) -> List<Int> { numbers_below(8).filter(it => paper.is_open(it)) }

// Usually a few different open days, in any order.
fn any_days(edit rng: Rng, paper: Hall) -> Days {
  var left = open_days(paper), days = List<Day>()
  for _ in 0..one_of(edit rng, [0, 1, 1, 1, 1, 2, 2, 2, 2, 3, 3, 4]) {
    day = mostly(edit rng, left, 8)
    days.push(day)
    left.retain(it => it != day)
    if left.is_empty() { break }
  }

  days
}

fn any_picks(edit rng: Rng, paper: Hall) -> Picks {
  free = numbers_below(paper.chores.size)
    .filter(it => paper.chores[it] is not none and paper.progress(it) is :open)
  count = rng.below(3)
  List.filled_by(count, _ => mostly(edit rng, free, paper.chores.size))
}

// The limit itself, a cent over it, or half of it.
fn near(edit rng: Rng, limit: Usd) -> Amount {
  Amount.of(one_of(edit rng, [limit, limit + 0.01, Usd.units(limit.units / 2)])) else 0.01
}

// Usually one of the likely numbers, and otherwise any that's below `count`.
fn mostly(edit rng: Rng, likely: [Int], count: Int) -> Int {
  if likely.is_empty() or rng.below(8) == 0 { rng.below(count) } else { one_of(edit rng, likely) }
}

fn one_of<T: Copy>(edit rng: Rng, choices: [T]) -> T { choices[rng.below(choices.size)] }
fn numbers_below(count: Size) -> List<Int> { List.filled_by(count, i => i) }
