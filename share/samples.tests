// Plain values for tests. The helpers that need the server are in src/helpers.tests.
import time { Date, TimeOfDay }
import ./deal { Slot }
import ./evening_terms { Terms }
import ./money { Amount }

pub fn terms(price: Amount) -> Terms { Terms { starts: oclock(18), ends: oclock(22), price } }

pub fn slot(date: Date, price: Amount) -> Slot { Slot { date, terms: terms(price) } }

pub fn march(day: Int) -> Date {
  Date.parse("2027-03-{day.zero_pad(2)}") else panic("that's no day")
}

pub fn oclock(hour: Int) -> TimeOfDay {
  TimeOfDay.of(hour, 0, 0) else panic("there's no such hour")
}
