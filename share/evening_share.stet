// How much of an offer counts toward one of its evenings, so that it can be compared there.
import time { Date }
import ./deal { Deal }
import ./money { Usd }

// Each is rounded by itself, so `together` may be a cent off the sum of the others.
pub data Share { money: Usd, work: Usd, together: Usd }

pub fn of(deal: Deal, date: Date) -> Share {
  slot =
    deal.evenings.first_where(it => it.date == date) else panic("that isn't one of its evenings")
  (price, rent) = (slot.terms.price, deal.rent())
  Share {
    money: part(deal.cash(), price, rent),
    work: part(deal.work(), price, rent),
    together: part(deal.worth(), price, rent),
  }
}

fn part(whole: Usd, price: Usd, rent: Usd) -> Usd {
  require whole >= 0 and 0 < price <= rent

  // It's whole × price ÷ rent, to the nearest cent, and a half goes up.
  spec excess = result.units * rent.units - whole.units * price.units
  claim -rent.units < 2 * excess <= rent.units

  // No evening makes an offer look better than it is, and an only evening has all of it.
  claim 0 <= result <= whole
  claim if price == rent { result == whole }

  Usd.units((2 * whole.units * price.units + rent.units) / (2 * rent.units))
}
