// The ends of each of Unicode's ranges of default ignorable characters, and U+2800.
const blanks = "\u{AD}\u{34F}\u{61C}\u{115F}\u{1160}\u{17B4}\u{17B5}\u{180B}\u{180F}\u{200B}\u{200F}\u{202A}\u{202E}\u{2060}\u{206F}\u{2800}\u{3164}\u{FE00}\u{FE0F}\u{FEFF}\u{FFA0}\u{FFF0}\u{FFF8}\u{1BCA0}\u{1BCA3}\u{1D173}\u{1D17A}\u{E0000}\u{E0FFF}"

test "a name can be seen if any one of its characters can" {
  expect not is_visible("{blanks} \t\u{A0}\u{3000}")
  expect is_visible("{blanks}{each("a", ".", "합", "🎺", "\u{2801}")}{blanks}")
}
