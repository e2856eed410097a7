// What makes a name or a title valid.
//
// A type says what can be loaded, which includes the invisible names that an earlier release saved.
// A name that's being entered also has to pass `is_allowed`. Each route checks that here, and
// src/name_rules.stet checks it again on every save.
import calls
import unicode

// For a group, a chore or the hall.
pub type Title = Text
  where not it.is_blank() and it.char_count() <= 80, "Enter from 1 to 80 characters."

pub type UserName = Text
  where not it.is_blank() and it.char_count() <= 100, "Enter a name of up to 100 characters."

// An invisible name is refused in the same words as a blank one. A `where` only takes a message
// that's written out, so these repeat them, and src/names_and_hours.tests checks that they agree.
const title_refusal = "Enter from 1 to 80 characters."
const user_name_refusal = "Enter a name of up to 100 characters."

// `was` is what's saved now, which may be left as it is.
pub fn is_allowed(name: Str, was: Str? = none) -> Bool { was == name or is_visible(name) }

pub fn check_title(title: Str, field: Str, was: Str? = none) {
  if not is_allowed(title, was) { fail calls.invalid(title_refusal, field: field) }
}

pub fn check_user_name(name: Str) {
  if not is_allowed(name) { fail calls.invalid(user_name_refusal, field: "name") }
}

// U+2800 is a braille cell with no dots.
fn is_visible(name: Str) -> Bool {
  name.chars.any(c => not (c.is_space() or c == '\u{2800}' or unicode.is_default_ignorable(c)))
}
