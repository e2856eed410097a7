// What hours and names have to be when they're entered. Their types allow more than this, so that
// what an earlier release saved still loads. Each refusal has the same words as its type's.
import calls
import unicode
import ../share/deal { Terms }

// `was` is what's saved now, which may be left as it is.
pub fn check_hours(terms: Terms, was: Terms? = none) {
  if not keeps_hours(was, terms) and not are_real_hours(terms) {
    fail calls.invalid(
      "An evening has to end later on the same day, or else start at 4 AM or later and end before 4 AM."
    )
  }
}

pub fn check_title(title: Str, field: Str, was: Str? = none) {
  if was != title and not is_visible(title) {
    fail calls.invalid("Enter from 1 to 80 characters.", field: field)
  }
}

pub fn check_user_name(name: Str) {
  if not is_visible(name) {
    fail calls.invalid("Enter a name of up to 100 characters.", field: "name")
  }
}

pub fn are_real_hours(terms: Terms) -> Bool {
  terms.starts < terms.ends or (terms.starts.hour >= 4 and terms.ends.hour < 4)
}

// Whether an evening has the hours that it had. It's none if it's new.
pub fn keeps_hours(was: Terms?, terms: Terms) -> Bool {
  was?.starts == terms.starts and was?.ends == terms.ends
}

// U+2800 is a braille cell with no dots.
pub fn is_visible(name: Str) -> Bool {
  name.chars.any(c => not (c.is_space() or c == '\u{2800}' or unicode.is_default_ignorable(c)))
}
