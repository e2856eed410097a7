// What hours and names have to be when they're entered. Their types allow more than this, so that
// what an earlier release saved still loads.
import unicode
import ../share/deal { Terms }

pub fn are_real_hours(terms: Terms) -> Bool {
  terms.starts < terms.ends or (terms.starts.hour >= 4 and terms.ends.hour < 4)
}

// Whether an evening has the hours that it had. It's none if it's new.
pub fn keeps_hours(was: Terms?, terms: Terms) -> Bool {
  was?.starts == terms.starts and was?.ends == terms.ends
}

// U+2800 is a braille cell with no dots.
pub fn is_visible(name: Str) -> Bool {
  name.chars.any(c => not (c.is_space() or c == '\u{2800}' or unicode.is_default_ignorable(c)))
}
