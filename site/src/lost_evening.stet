// What the committee is told will happen to the offers that lose an evening.

// `subject` stands for one offer, and ends in its verb, as in "It's".
pub fn fate(subject: Str) -> Text {
  "{subject} declined, or has to be revised if it has another open evening."
}
