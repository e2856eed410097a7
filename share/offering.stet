// The page says this in place of the form, and the server says it if an offer comes anyway.
pub const committee_cannot_offer =
  "Nobody on the committee can make or revise an offer, so someone else in your group has to offer."
