# Notes

## Open questions about the spec
- Should a move or a take-down be stopped by any change to the evening's offers, as an acceptance is? Neither compares offers, so for now a move is only asked again if their number changes, and a take-down isn't.

## Rules that always hold
**Who may see and do what**
- Anyone, signed in or not, sees the evenings and the chores, which of them are taken, and how many offers are waiting on each evening.
- A renter makes offers for a group. Only they can revise or withdraw those.
- Nobody on the committee makes or revises an offer, and no offer is accepted while its renter is on the committee or disabled.
- Only its renter and the committee see what's in an offer, or its bill. But the public list says which chores are promised or done, so someone who watches it can tell which went with an evening. It doesn't name the group or show its cash.
- Only the committee posts evenings and chores, and changes the hall's details.
- Only the committee accepts or declines an offer, marks its chores, records or corrects its money, moves or calls off one of its evenings, or cancels it. Nobody does any of that to their own offer.
- Someone on the committee with an offer waiting can't accept or decline one that shares any evening with it, take down any of their own offer's evenings, or move a booking to one of them.
- Admins are on the committee, and also give out roles.

**Money**
- An offer's rent is the sum of its evenings' prices. Its chores, misses, extra cash and payments apply to that whole, on one bill.
- A booking's credit counts once, against the rent of the evenings that it still has.
- Chore credits never take the rent below zero. Spare credit isn't paid out or carried over.
- A missed chore adds back only the cash that it saved, which is found by working the rent out again without it. On a $200 evening with chores of $150 and $100, missing the $100 chore adds $50, missing the $150 one adds $100, and missing both adds $200, in either order.
- A group pays whatever rent its chores leave, and can't offer less than the rent. Extra cash stays on top, and doesn't cushion a missed chore.
- Credit never turns into cash. The app counts nothing as owed for work on a booking that's then canceled, and the committee settles that with the group.
- Nobody is held to a price, hours or a chore that they didn't see. If the committee changes one, the offers that rest on it have to be revised before they can be accepted.
- Nobody is booked for a price or hours that weren't in the offer as they last sent it. Only a revision adds an evening, and only a move gives a booking a date that wasn't in its offer.
- Once an offer is accepted, its prices, hours, chores, credits and extra cash are fixed. Its evenings are too, except that one can be called off, which lowers the rent by its price, or moved to an open evening with the same price and hours.
- Chores are only marked, and money only recorded, on a booking. No more is refunded than was paid, and no more is taken back than was refunded.
- A payment changes what's due by just its amount, and two people can't both record the same check.
- Nothing is erased from an offer's history, which includes its payments. A correction is a new line.

**Evenings and chores**
- An offer has from 1 to 26 evenings, each once. It's accepted for all of them or for none, and declining or withdrawing ends it for all.
- No evening is in two bookings.
- No acceptance declines an offer that was made or revised after the offers were read for its question.
- A move happens whole or not at all, and the booking has as many evenings as before. It loses none of the booking's chores, marks, extra cash or payments, and changes no other booking.
- A chore belongs to at most one accepted offer. Any other offer that includes it has to be revised before it can be accepted.
- An offer that has needed revising, for any reason, is never accepted until its renter has sent it again.
- A missed chore leaves its booking, and is open again.
- No offer counts a chore twice.
- No offer is made, revised or accepted for a day that has passed at the hall, and no evening is moved to one.
- A booked evening keeps its price and hours, and a promised or finished chore keeps its wording and credit. Neither can be removed.
- A booking only gains a chore, by being accepted or by a miss being undone, while it's free. It's then listed as the group saw it.

## Other rules that a user would notice
- There's one evening to a date. It can be posted for up to 26 weeks in a row, which skips dates that are already posted. One that doesn't end later on the same day has to start at 4 AM or later, and end before 4 AM.
- The name of a group, a person or the hall, and a chore's title, can't be blank. Spaces, U+2800 and Unicode's default ignorable characters all count as blank.
- Hours and names that were saved before those two rules carry on, and an edit or a revision may leave them as they are. A booking with such hours can only move to an evening that already has them.
- A day ends at midnight in the hall's time zone, which starts as US Eastern. A waiting offer needs revising once one of its days has passed, with no mail. When the last has passed it has lapsed, and can't be revised or withdrawn.
- An offer belongs to one account, which may make 10 for each evening, and have one of those waiting. An offer counts toward both limits on each evening that it has now, so a revision that adds one has to fit them. A move doesn't have to. An offer may have up to 50 chores, and be revised 100 times. Those limits keep one account from filling the server. Someone with many addresses still could, unless joining is by invitation (share/joining.stet).
- An evening's form for a new offer has what was last entered in it, whether it's reached by a link, Back or a reload. A visitor's entries stay in their tab, and go to the next renter who signs in there and opens that evening. A renter's stay in their browser until they send the offer or sign out.
- An evening is open if it's posted, isn't booked and hasn't passed. When one is booked or taken down, an offer that wanted it is declined if it has no open evening left, whoever booked it or took it down. Otherwise the offer needs revising, and its renter is told which date has gone.
- An offer keeps a date that it has lost until it's revised. A booked evening shows no offers waiting, but the offer counts there again if the evening opens up.
- A renter who joins the committee keeps their bookings, and can withdraw a waiting offer. While it waits, they can still see its rivals. It can be declined, and once they've left the committee it can be accepted as it stands.
- Someone on the committee with an offer waiting may take down an evening that only a rival wants. They may also cancel a booking, or call off or move its evening, while their offer still has that date.
- A disabled renter's bookings carry on. Their waiting offers can be declined, and once they're enabled can be accepted as they stand.
- "Work gained" is the chores' full credit, even beyond the rent. Offers that can't be accepted are ranked last, and a tie keeps the earlier offer first.
- An offer is in each of its evenings' comparisons, ranked by that evening's share: the whole figure, times the evening's price in the offer, divided by the rent. Money raised, work gained and the two together are each rounded to the nearest cent, with halves up. Its card also has the whole figures and all its dates.
- Before any acceptance, the committee is told how many other offers want any of the same evenings, including those that need revising.
- An acceptance is stopped if another offer for any of its evenings has been made, revised or ended since the offers were read for its question. Nothing is booked or mailed, and the committee is told so and can accept again. An offer that was for other evenings alone, both then and now, doesn't stop it.
- Below an evening's comparison are the other offers for its rivals' other open evenings, each with its whole cash and work.
- If other offers have one of an offer's chores, and would still have an open evening once it's accepted, its card names the one with the soonest such evening and counts the rest.
- Chores can be marked before or after the evening, and count as credit until they're marked missed. A mark can be undone, unless a missed chore has since gone to another booking or is listed with other wording or credit.
- On a canceled booking, the only mark is to undo a "done". The chore is then open again and no longer counts as work done, and the bill doesn't change.
- Undoing a miss puts a removed chore back on the list as that booking's, with the booking's wording and credit, due on the first evening that it still has, and not urgent. A chore that was posted anew in the meantime is a separate one, even if it has the same title.
- A payment can be recorded on any booking, canceled or not. If it's more than what's due, the committee is first told all that will then be due back, and has to confirm. A mistaken payment is corrected by recording a refund.
- A mistaken refund is taken back, on any booking, canceled or not. That can be from a cent up to what has been refunded and not yet taken back, and it counts as paid again, even if the hall then owes some back. Its note may be blank, as a payment's may.
- The committee can call off one evening of a booking that isn't canceled, even a past one, but not its only evening. They're shown the change in cash first, and the reason may be blank. That frees the evening, and the bill is worked out again without its price. The chores, marks, extra cash and payments stay, so some cash may be due back. It's in the history, is mailed, and can't be undone.
- The committee can move one evening of a booking that isn't canceled, even a past one or its only one, to an open evening, and later move it again or back. A move to another price or other hours is refused. The reason may be blank. That frees the old evening and books the new one, and the bill comes to the same. It's in the history with both dates and the reason, and is mailed.
- Before a move, the committee is told how many offers are waiting on the new evening, including those that need revising. If that number changes before they confirm, they're asked again.
- Offers that wanted a move's new evening lose it as after an acceptance, even one from the booking's own renter. The evening that the move frees counts as open for them, unless it has passed. Moving back restores no offer.
- Canceling ends the whole booking, past evenings included. That frees its evenings and its unfinished chores, and whatever was paid is due back.
- The desk's bookings and totals, and a renter's list, have an offer once, with its first date and how many evenings it has. The desk says that a booking's evenings are over once the last has passed.
- The desk's offers to decide are listed by open evening. Evenings that have just the same offers share a row.
- The desk lists up to 200 waiting offers, for the soonest open evenings, and says if there are more. The last evening that it lists may then have others too. Offers with no open evening are the first to be left out. Its bookings and totals are always whole.
- An offer that needs revising may be sent again unchanged, if it fits what's posted. It says so once its reasons have gone.
- A request to revise is only mailed for a reason that the offer hasn't had since it was last sent. Each evening's change of price or hours is one reason, however often it happens, and includes its being posted again at other terms. Each evening's loss is another, whether it's booked or taken down. So is each chore's being taken, changed or removed.
- A decision or a cancellation is one mail, with all the offer's dates.
- An offer's news is mailed in order. If more comes before a mail has gone, one mail has both, and may repeat what was already on its way.
- Amounts are in US dollars, up to $100,000 each.
