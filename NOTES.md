# Notes

## Open questions about the spec
None.

## Rules that always hold
**Who may see and do what**
- Anyone, signed in or not, sees the evenings and the chores, which of them are taken, and how many offers are waiting on each evening.
- A renter makes offers for a group. Only they can revise or withdraw those.
- Nobody on the committee makes or revises an offer, and no offer is accepted while its renter is on the committee or disabled.
- Only its renter and the committee see what's in an offer, or its bill. But the public list says which chores are promised or done, so someone who watches it can tell which went with an evening. It doesn't name the group or show its cash.
- Only the committee posts evenings and chores, and changes the hall's details.
- Only the committee accepts or declines an offer, marks its chores, records or corrects its money, or cancels it. Nobody does any of that to their own offer.
- Admins are on the committee, and also give out roles.

**Money**
- Chore credits never take the rent below zero. Spare credit isn't paid out or carried over.
- A missed chore adds back only the cash that it saved, which is found by working the rent out again without it. On a $200 evening with chores of $150 and $100, missing the $100 chore adds $50, missing the $150 one adds $100, and missing both adds $200, in either order.
- A group pays whatever rent its chores leave, and can't offer less than the price. Extra cash stays on top, and doesn't cushion a missed chore.
- Credit never turns into cash. The app counts nothing as owed for work on a booking that's then canceled, and the committee settles that with the group.
- Nobody is held to a price, hours or a chore that they didn't see. If the committee changes one, the offers that rest on it have to be revised before they can be accepted.
- An offer stays with the evening that it was made for.
- Once an offer is accepted, its price, hours, chores, credits and extra cash are fixed.
- Chores are only marked, and money only recorded, on a booking. No more is refunded than was paid, and no more is taken back than was refunded.
- Nothing is erased from an offer's history, which includes its payments. A correction is a new line.

**Evenings and chores**
- An evening has at most one accepted offer.
- A chore belongs to at most one accepted offer. Any other offer that includes it has to be revised before it can be accepted.
- An offer that has needed revising, for any reason, is never accepted until its renter has sent it again.
- A missed chore leaves its booking, and is open again.
- No offer counts a chore twice.
- No offer is made, revised or accepted for a day that has passed at the hall.
- A booked evening keeps its price and hours, and a promised or finished chore keeps its wording and credit. Neither can be removed.
- A booking only gains a chore, by being accepted or by a miss being undone, while it's free. It's then listed as the group saw it.

## Other rules that a user would notice
- There's one evening to a date. It can be posted for up to 26 weeks in a row, which skips dates that are already posted. It may end after midnight, but before 4 AM.
- A day ends at midnight in the hall's time zone, which starts as US Eastern. An offer that's still waiting then has lapsed.
- An offer belongs to one account, which may make 10 for each evening, and have one of those waiting. An offer may have up to 50 chores, and be revised 100 times. Those limits keep one account from filling the server. Someone with many addresses still could, unless joining is by invitation (share/joining.stet).
- What a visitor enters in an offer stays in their tab, and is filled in for the next renter who signs in there and opens that evening.
- Accepting an offer declines the evening's others, and taking an evening down declines them all.
- A renter who joins the committee keeps their bookings, and can withdraw a waiting offer. While it waits, they can see that evening's other offers, but can't decide on them or take the evening down. It can be declined, and once they've left the committee it can be accepted as it stands.
- A disabled renter's bookings carry on. Their waiting offers can be declined, and once they're enabled can be accepted as they stand.
- "Work gained" is the chores' full credit, even beyond the rent. Offers that can't be accepted are ranked last, and a tie keeps the earlier offer first.
- If offers for other evenings have one of an offer's chores, its card names the soonest and counts the rest.
- Chores can be marked before or after the evening, and count as credit until they're marked missed. A mark can be undone, unless a missed chore has since gone to another booking or is listed with other wording or credit.
- On a canceled booking, the only mark is to undo a "done". The chore is then open again and no longer counts as work done, and the bill doesn't change.
- Undoing a miss puts a removed chore back on the list as that booking's, with the booking's wording and credit, due on its evening and not urgent. A chore that was posted anew in the meantime is a separate one, even if it has the same title.
- A payment can't be more than what's due. A mistaken one is corrected by recording a refund.
- A mistaken refund is taken back, on any booking, canceled or not. That can be from a cent up to what has been refunded and not yet taken back, and it counts as paid again, even if the hall then owes some back. Its note may be blank, as a payment's may.
- Only the committee cancels a booking, even after its evening. That frees the evening and its unfinished chores, and whatever was paid is due back.
- An offer that needs revising may be sent again unchanged, if it fits what's posted. It says so once its reasons have gone.
- A request to revise is only mailed for a reason that the offer hasn't had since it was last sent. A change of price or hours is one reason, however often it happens, and each chore's being taken, changed or removed is another.
- An offer's news is mailed in order. If more comes before a mail has gone, one mail has both, and may repeat what was already on its way.
- Amounts are in US dollars, up to $100,000 each.
