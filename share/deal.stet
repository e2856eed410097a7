// What the hall and a group agree on, and the cash that it comes to. The page and the server both
// work that out here, so an offer comes to the same while it's being written as on its bill.
import time { Date }
import ./evening_terms { Terms }
import ./money { Amount, Extra, Usd }
import ./naming { Title }

pub type Note = Text where it.char_count() <= 500, "Keep this to 500 characters."

// What a chore asks for, and how much it takes off the rent.
pub data Job { title: Title, details: Note = "", credit: Amount }

pub const max_evenings = 26

// An evening in an offer. It has its own copy of the terms, as the group saw them.
pub data Slot { key date: Date, terms: Terms }

pub type Outcome = to_do | done | missed

// A chore in an offer. It has its own copy of the job, as the group saw it.
pub data Pledge { key chore_id: Text, job: Job, outcome: Outcome = :to_do }

// A chore counts from the start, and until it's marked as missed.
pub fn Pledge.standing_credit(self) -> Usd {
  if @outcome is :missed { 0 } else { @job.credit }
}

// The group pays in cash whatever rent its chores leave, and `extra` on top of that.
pub data Deal { evenings: List<Slot>, pledges: List<Pledge>, extra: Extra = 0 }

pub fn Deal.dates(self) -> List<Date> { @evenings.map(slot => slot.date) }
pub fn Deal.has_evening(self, date: Date) -> Bool { @evenings.any(slot => slot.date == date) }

// Whether it has at least one evening, and has each once, soonest first. An offer's deal always
// does, but one that's still being written may not.
pub fn Deal.has_evenings_in_order(self) -> Bool {
  not @evenings.is_empty() and every i in 0..@evenings.size {
    every j in 0..i { @evenings[j].date < @evenings[i].date }
  }
}

pub fn Deal.first_date(self) -> Date { @evenings[0].date }
pub fn Deal.last_date(self) -> Date { @evenings[@evenings.size - 1].date }

pub fn Deal.rent(self) -> Usd { @evenings.sum(slot => slot.terms.price) }

pub fn Deal.pledged_credit(self) -> Usd { @pledges.sum(pledge => pledge.job.credit) }

// The worth of the work that the hall gains, even if that's more than the rent.
pub fn Deal.work(self) -> Usd {
  // The claims below rest on this, so it has one of its own.
  claim result == @pledges.sum(it => if it.outcome is :to_do | :done { it.job.credit } else { 0 })

  @pledges.sum(pledge => pledge.standing_credit())
}

// All the money that the hall raises.
pub fn Deal.cash(self) -> Usd {
  // Credits never take the rent below zero, and no miss takes it above the prices.
  claim @extra <= result <= @rent() + @extra

  // Each dollar of credit takes a dollar off, until there's no rent left.
  claim if @work() <= @rent() { result + @work() == @rent() + @extra } else { result == @extra }

  max(0, @rent() - @work()) + @extra
}

pub fn Deal.worth(self) -> Usd { @cash() + @work() }

// What the chores take off the rent if none is missed.
pub fn Deal.used_credit(self) -> Usd { min(@rent(), @pledged_credit()) }

// How much of that has been lost by missing chores.
pub fn Deal.added_back(self) -> Usd {
  claim 0 <= result <= @used_credit()

  // The lines of a bill add up to its total.
  claim @rent() - @used_credit() + result + @extra == @cash()

  @used_credit() - min(@rent(), @work())
}

// The cash that one chore is saving. That's its credit, or the rent that the other chores leave if
// that's less.
pub fn Deal.saved_by(self, pledge: Pledge) -> Usd {
  other_credit = @work() - pledge.standing_credit()
  min(pledge.standing_credit(), max(0, @rent() - other_credit))
}

pub fn Deal.mark(edit self, position: Size, outcome: Outcome) {
  require position < @pledges.size
  spec pledge = old @pledges[position]

  claim @evenings == old @evenings and @extra == old @extra and @pledges.size == old @pledges.size
  claim every i in 0..@pledges.size {
    @pledges[i] == if i == position { Pledge { ..pledge, outcome } } else { (old @pledges)[i] }
  }

  // A missed chore adds back just what it saved, which is never more than its credit.
  claim if outcome is :missed { @cash() == (old self).cash() + (old self).saved_by(pledge) }
  claim @cash() <= (old self).cash() + pledge.job.credit

  // Doing a chore never costs anything.
  claim if outcome is not :missed { @cash() <= (old self).cash() }

  @pledges[position].outcome = outcome
}

// The deal once an evening has been called off.
pub fn Deal.without(self, position: Size) -> Deal {
  require position < @evenings.size
  spec price = @evenings[position].terms.price

  claim identical(result, Deal { ..self, evenings: result.evenings })
  claim result.evenings == @evenings.without(position) and result.rent() == @rent() - price

  // That takes off the evening's price, or the rent that was still in cash if that's less. So it
  // never costs the group anything, and credit never turns into cash.
  claim result.cash() == @cash() - min(price, @cash() - @extra)

  var rest = copy self
  _ = rest.evenings.remove(position)
  rest
}

// The deal once an evening has been moved to another date, at the same price and hours.
pub fn Deal.moved(self, position: Size, date: Date) -> Deal {
  require position < @evenings.size
  spec moved = Slot { ..@evenings[position], date }

  claim identical(result, Deal { ..self, evenings: result.evenings })
  claim result.evenings.size == @evenings.size
  claim result.evenings.sum(it => it.terms.price.units) == @evenings.sum(it => it.terms.price.units)
  claim result.evenings.has(moved)
  claim every i in 0..@evenings.size { i == position or result.evenings.has(@evenings[i]) }
  claim every slot in result.evenings {
    slot == moved or any i in 0..@evenings.size { i != position and @evenings[i] == slot }
  }

  var deal = copy self
  deal.evenings[position].date = date
  deal.evenings.sort_by(slot => slot.date)
  deal
}
