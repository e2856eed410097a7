# Notes
There's no open question about the spec. SPEC.md has the brief, and README.md has the app's limits.

## Rules that always hold
**Who may see and do what**
- Anyone, signed in or not, sees the evenings and the chores, which of them are taken, and how many offers are waiting on each evening. Only its renter and the committee see what's in an offer, or its bill.
- Only its renter makes, revises or withdraws an offer.
- Only the committee posts evenings and chores, changes the hall's details, decides on an offer, or changes a booking's marks, money or dates. Admins are on the committee, and only they give out roles.
- Nobody on the committee makes or revises an offer, decides on their own, or changes their own booking. A renter who joins the committee keeps their bookings, and may withdraw an offer that's waiting. While it waits, they can't accept or decline one that shares an evening with it, take down one of its evenings, or move a booking to one.
- No offer is accepted while its renter is on the committee or disabled. It can be declined meanwhile, or accepted as it stands afterward.

**Money**
- An offer has one bill, whose rent is the sum of the prices of the evenings that it still has. Its chores, misses, extra cash and payments each count once, against that whole.
- Chore credits never take the rent below zero, and never turn into cash. Spare credit isn't paid out or carried over, and nothing is owed for work on a booking that's then canceled.
- A missed chore adds back only the cash that it saved, which is found by working the rent out again without it. On a $200 evening with chores of $150 and $100, missing the $100 chore adds $50, missing the $150 one adds $100, and missing both adds $200, in either order.
- A group pays whatever rent its chores leave, and can't offer less. Extra cash stays on top, and doesn't cushion a missed chore.
- Chores are only marked, and money only recorded, on a booking. No more is refunded than was paid, and no more is taken back than was refunded.
- A payment changes what's due by just its amount, and two people can't both record the same check.
- Nothing is erased from an offer's history, which includes its payments. A correction is a new line.

**Offers**
- An offer has from 1 to 26 evenings, and has each evening and each chore once. It's accepted, declined or withdrawn for all of its evenings or for none.
- No offer is made, revised or accepted for a day that has passed at the hall.
- Nobody is held to a price, hours or a chore that wasn't in their offer as they last sent it. If the committee changes one, the offers that rest on it need revising.
- An offer that has needed revising, for any reason, is never accepted until its renter has sent it again. They may send it unchanged if it fits what's posted, and it then says so.
- An acceptance never declines an offer that the committee hasn't read as it stands. Its question says how many other offers want any of the same evenings, including those that need revising. If one has been made, revised or ended since they were read, nothing is booked or mailed, and the committee is told so and can accept again. An offer that was for other evenings alone, both then and now, doesn't stop it.

**Bookings**
- No evening is in two bookings, and a chore belongs to one at most. Any other offer that includes that chore has to be revised before it can be accepted.
- A booked evening keeps its price and hours, and a promised or finished chore keeps its wording and credit. Neither can be removed.
- A booking's prices, hours, chores, credits and extra cash are fixed. So are its evenings, unless one is called off or moved.
- A move swaps one evening of a booking that isn't canceled, even a past one or its only one, for an open evening with the same price and hours. It happens whole or not at all, and frees the old evening. The booking keeps its chores, marks, extra cash, payments and bill, and no other booking changes. The committee is first told how many offers are waiting on the new evening, including those that need revising. The move is in the history with both dates and any reason, and is mailed.
- A missed chore leaves its booking, and is open again. The miss can only be undone while the chore is free, and isn't listed with other wording or credit. If the chore has been removed, that puts it back on the list as the booking has it, due on the booking's first evening, and not urgent.

## Other rules that a user would notice
**Posting**
- There's one evening to a date. It can be posted for up to 26 weeks in a row, which skips dates that are already posted.
- An evening that doesn't end later on the same day has to start at 4 AM or later, and end before 4 AM.
- The name of a group, a person or the hall, and a chore's title, can't be blank. Spaces, U+2800 and Unicode's default ignorable characters all count as blank.
- An edit or a revision may keep saved hours, or a saved name, that those two rules would refuse.
- A day ends at midnight in the hall's time zone, which starts as US Eastern.

**Offering**
- An evening's form for a new offer has what was last entered in it, whether it's reached by a link, Back or a reload. A visitor's form stays in their tab, and goes to the next renter who signs in there and opens that evening. A renter's stays in their browser until they send the offer or sign out.
- An offer counts toward its account's limits on each evening that it has now, so a revision that adds an evening has to fit them. Moving a booking doesn't have to.
- A waiting offer needs revising once one of its days has passed, with no mail. When the last has passed it has lapsed, and can't be revised or withdrawn.
- An evening is open if it's posted, isn't booked and hasn't passed. When one is booked, moved to or taken down, each offer that wanted it is declined if it has no open evening left, even an offer from the booking's own renter. The evening that a move frees counts as open, unless it has passed. Any other offer that wanted it needs revising, and its renter is told which date has gone.
- An offer keeps a date that it has lost until it's revised. A booked evening shows no offers waiting, but the offer counts there again if the evening opens up. That brings back no offer that was declined.

**Comparing**
- An offer is in each of its evenings' comparisons, ranked by that evening's share: the whole figure, times the evening's price in the offer, divided by the rent. Money raised, work gained and the two together are each rounded to the nearest cent, with halves up. Its card also has the whole figures and all its dates.
- "Work gained" is the chores' full credit, even beyond the rent. Offers that can't be accepted are ranked last, and a tie keeps the offer that was made first ahead.
- Below an evening's comparison are the other offers for its rivals' other open evenings, each with its whole cash and work.
- If other offers have one of an offer's chores, and would still have an open evening once it's accepted, its card names the one with the soonest such evening and counts the rest.

**After an acceptance**
- Chores can be marked before or after the evening, and count as credit until they're marked missed. A mark can be undone.
- A payment can be recorded on any booking, canceled or not. If it's more than what's due, the committee is first told all that will then be due back, and has to confirm. A mistaken payment is corrected by recording a refund.
- A mistaken refund can be taken back on any booking, in whole or in part. It counts as paid again, even if the hall then owes some back.
- The committee can call off one evening of a booking that isn't canceled, even a past one, but not its only evening. They're shown the change in cash first. That frees the evening, and the bill is worked out again without its price. The chores, marks, extra cash and payments stay, so some cash may be due back. It's in the history with any reason, is mailed, and can't be undone.
- Canceling ends the whole booking, and frees its evenings and its unfinished chores. The only mark after that is to undo a "done". The chore is then open again and no longer counts as work done, and the bill doesn't change.

**Lists**
- The desk's bookings and totals, and a renter's list, have an offer once, with its first date and how many evenings it has. The desk says that a booking's evenings are over once the last has passed.
- The desk's offers to decide are listed by open evening, soonest first. Evenings that have just the same offers share a row. If they don't all fit, the desk says so, and the last evening that it lists may have others too. Offers with no open evening are the first to be left out.

**Mail**
- A request to revise is only mailed for a reason that the offer hasn't had since it was last sent. Each evening's change of price or hours is one reason, however often it happens, and includes its being posted again at other terms. Each evening's loss is another, whether it's booked or taken down. So is each chore's being taken, changed or removed.
- A decision or a cancellation is one mail, with all the offer's dates.
- An offer's news is mailed in order. If more comes before a mail has gone, one mail has both, and may repeat what was already on its way.
