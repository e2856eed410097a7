// An evening's hours and its rent, and what makes its hours valid.
//
// The type says what can be loaded, which includes hours such as 2 AM to 1 AM that an earlier
// release saved. Hours that are being entered also have to pass `are_hours_allowed`. Each route
// checks that here, and src/posting_rules.stet checks it again on every save.
import calls
import time { TimeOfDay }
import ./money { Amount }

// The message is stricter than the condition on purpose. It's shown to someone who is entering
// hours, and whatever they enter next has to pass `are_hours_allowed` too.
pub data Terms { starts: TimeOfDay, ends: TimeOfDay, price: Amount }
  where starts < ends or ends.hour < 4,
    "An evening has to end later on the same day, or else start at 4 AM or later and end before 4 AM."

// A `where` only takes a message that's written out, so this repeats it, and
// src/names_and_hours.tests checks that they agree.
const hours_refusal =
  "An evening has to end later on the same day, or else start at 4 AM or later and end before 4 AM."

// An evening may run on into the small hours. `was` is what's saved now, whose hours may be left as
// they are.
pub fn are_hours_allowed(terms: Terms, was: Terms? = none) -> Bool {
  Terms { starts, ends, .. } = terms
  starts < ends
    or (starts.hour >= 4 and ends.hour < 4)
    or (was?.starts == starts and was?.ends == ends)
}

pub fn check_hours(terms: Terms, was: Terms? = none) {
  if not are_hours_allowed(terms, was) { fail calls.invalid(hours_refusal) }
}
