# Reviews

## 2027-01-08, at 0ecefe3
One bug. I found no wrong bill, lost data, leak or panic.

### Bug: an acceptance declines an offer that the committee was told didn't exist
**Input.** Friday is posted at $200, and the Porch is worth $150.
1. Ann offers for Friday as "Choir", with the Porch.
2. A committee member opens that evening and presses Accept. The question says "The hall gets $50 in cash and $150 in work. No other offer wants this evening."
3. While that's open, Bo offers for Friday in cash, with $500 extra.
4. The member presses "Book it".

**Right answer.** Nothing is booked until they've been told that one other offer wants the evening. NOTES.md says "Before any acceptance, the committee is told how many other offers want any of the same evenings", and SPEC.md has them compare competing offers. A move in the same position is stopped, and so is this press if Ann revises her own offer.

**What it did.** It booked Ann on the first press, declined Bo's $700 offer and mailed him. The member landed on Ann's booking, with no word of Bo's offer, and a decline can't be undone. That happened whether the press came at once, 10 seconds or 2 minutes after his offer. After 2 minutes his card was drawn behind the question, which still said "No other offer". It also happened when his offer came before step 2, while the tab was offline. If he has a second open evening, his offer needs revising instead.

To see it, put this in a scene in src/decisions.tests:

    (admin, ann, bo) = (open_hall(), joined("ann"), joined("bo"))
    _ = offer(ann, friday, "Choir", ["Porch"])
    tab = admin.open_tab("/evenings/{friday}")
    tab.click("Accept Choir")
    _ = offer(bo, friday, "Band", [], extra: 500)
    tab.click("Book it")
    expect newest(bo).standing is :waiting  // It's declined.

### For the owner to decide
README.md or NOTES.md allows each of these, so they aren't bugs. I tried each, and each could hurt someone.
1. **A second account gets round the committee's limits.** Pat, on the committee, cut a $200 evening to $1, offered from another address and accepted that offer. Nobody else took part.
2. **Joining the committee with an offer waiting still gives an edge.** Cy read a rival's extra cash, removed its chore and disabled its renter. Once an admin took Cy off the committee, Cy revised the offer and it was accepted.
3. **A mistaken miss can stay on the bill for good.** Ann's Porch was marked missed, and then went to Bo's booking. Undoing the miss was refused, so she owes $200 in place of $50, and nothing writes that off.
4. **Moving the wrong past evening can't be undone.** Ann had Fridays 1 to 3, and Friday 1, which had passed, was moved to Friday 5. Moving it back was refused. She either keeps a fourth evening for nothing, or has it called off, which left $400 due for the three that she uses.
5. **Moving to an evening at another price takes a public price change** (the open question in NOTES.md). To move a $200 Friday to a $300 Saturday, I cut Saturday to $200. The group waiting there was mailed "Please revise your offer", and then "Offer declined". After a move back, Saturday was open at $200.
6. **Money that really came can't always be recorded.** A $601 check on a $600 bill was refused, and so was $50 that came after a cancellation. So the app never shows either as due back.
7. **The public list gives away a booking's chores.** A visitor sees the Porch become promised as Friday becomes booked.

### What I tried
- **The page, in scenes.** Offering, revising, accepting, paying, marking, calling off and moving, with stale screens, lost replies, double presses, reloads and Back. A visitor's offer through a sign-in, oddly written amounts, the year 9999, browsers in Honolulu and Kiritimati, and an 80-letter name on a phone.
- **The built server, with a mail relay.** A visitor and a stranger on another's booking, a move repeated across a kill, and 100 races of two bookings for one evening. Control characters and emoji in mail, and invitations to taken addresses. A data file that was cut in half stopped the start with a clear message.
- **Size.** 40 groups with about 1,100 offers, 79 of them with 50 chores of the longest text, and 40 of those with 26 evenings at $100,000. No request that I timed took over 0.5 s. After a kill with the relay down, the desk was the same, and 1,119 waiting mails went out.
- **The proofs, with planted slips.** They refused too large a refund, too large a taking back, and a change to a booked evening. They passed a wrong "Chore credit" line, a mark that also marked another chore, a comparison of the wrong date, and dropping the check that only admins give roles.
- **Not tried.** Data from an earlier release, and filling the server from many addresses.
