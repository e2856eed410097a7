# Reviews

The three bugs below have since been fixed. So have the first review's point 6 and the second's point 3.

## 2027-01-08, at 0ecefe3
One bug. I found no wrong bill, lost data, leak or panic.

### Bug: an acceptance declines an offer that the committee was told didn't exist
**Input.** Friday is posted at $200, and the Porch is worth $150.
1. Ann offers for Friday as "Choir", with the Porch.
2. A committee member opens that evening and presses Accept. The question says "The hall gets $50 in cash and $150 in work. No other offer wants this evening."
3. While that's open, Bo offers for Friday in cash, with $500 extra.
4. The member presses "Book it".

**Right answer.** Nothing is booked until they've been told that one other offer wants the evening. NOTES.md says "Before any acceptance, the committee is told how many other offers want any of the same evenings", and SPEC.md has them compare competing offers. A move in the same position is stopped, and so is this press if Ann revises her own offer.

**What it did.** It booked Ann on the first press, declined Bo's $700 offer and mailed him. The member landed on Ann's booking, with no word of Bo's offer, and a decline can't be undone. That happened whether the press came at once, 10 seconds or 2 minutes after his offer. After 2 minutes his card was drawn behind the question, which still said "No other offer". It also happened when his offer came before step 2, while the tab was offline. If he has a second open evening, his offer needs revising instead.

To see it, put this in a scene in src/decisions.tests:

    (admin, ann, bo) = (open_hall(), joined("ann"), joined("bo"))
    _ = offer(ann, friday, "Choir", ["Porch"])
    tab = admin.open_tab("/evenings/{friday}")
    tab.click("Accept Choir")
    _ = offer(bo, friday, "Band", [], extra: 500)
    tab.click("Book it")
    expect newest(bo).standing is :waiting  // It's declined.

### For the owner to decide
README.md or NOTES.md allows each of these, so they aren't bugs. I tried each, and each could hurt someone.
1. **A second account gets round the committee's limits.** Pat, on the committee, cut a $200 evening to $1, offered from another address and accepted that offer. Nobody else took part.
2. **Joining the committee with an offer waiting still gives an edge.** Cy read a rival's extra cash, removed its chore and disabled its renter. Once an admin took Cy off the committee, Cy revised the offer and it was accepted.
3. **A mistaken miss can stay on the bill for good.** Ann's Porch was marked missed, and then went to Bo's booking. Undoing the miss was refused, so she owes $200 in place of $50, and nothing writes that off.
4. **Moving the wrong past evening can't be undone.** Ann had Fridays 1 to 3, and Friday 1, which had passed, was moved to Friday 5. Moving it back was refused. She either keeps a fourth evening for nothing, or has it called off, which left $400 due for the three that she uses.
5. **Moving to an evening at another price takes a public price change** (the open question in NOTES.md). To move a $200 Friday to a $300 Saturday, I cut Saturday to $200. The group waiting there was mailed "Please revise your offer", and then "Offer declined". After a move back, Saturday was open at $200.
6. **Money that really came can't always be recorded.** A $601 check on a $600 bill was refused, and so was $50 that came after a cancellation. So the app never shows either as due back.
7. **The public list gives away a booking's chores.** A visitor sees the Porch become promised as Friday becomes booked.

### What I tried
- **The page, in scenes.** Offering, revising, accepting, paying, marking, calling off and moving, with stale screens, lost replies, double presses, reloads and Back. A visitor's offer through a sign-in, oddly written amounts, the year 9999, browsers in Honolulu and Kiritimati, and an 80-letter name on a phone.
- **The built server, with a mail relay.** A visitor and a stranger on another's booking, a move repeated across a kill, and 100 races of two bookings for one evening. Control characters and emoji in mail, and invitations to taken addresses. A data file that was cut in half stopped the start with a clear message.
- **Size.** 40 groups with about 1,100 offers, 79 of them with 50 chores of the longest text, and 40 of those with 26 evenings at $100,000. No request that I timed took over 0.5 s. After a kill with the relay down, the desk was the same, and 1,119 waiting mails went out.
- **The proofs, with planted slips.** They refused too large a refund, too large a taking back, and a change to a booked evening. They passed a wrong "Chore credit" line, a mark that also marked another chore, a comparison of the wrong date, and dropping the check that only admins give roles.
- **Not tried.** Data from an earlier release, and filling the server from many addresses.

## 2027-01-08, at f4714b6
Two small bugs, both in carrying a visitor's offer through a sign-in. I found no wrong bill, leak or panic, and nothing saved on the server was lost. The code hasn't changed since the review above, so its bug is still open.

### Bug 1: extra cash that a renter took out comes back, with no warning
**Input.** Friday is posted at $200. The Porch is worth $150, and the Gutters $100.
1. As a visitor, Ann opens Friday, ticks the Porch, and enters "Choir" and $500 extra.
2. She presses "Sign in to make an offer", and signs in.
3. She clears the extra cash, and swaps the Porch for the Gutters. The form says that $100 is due.
4. She follows the link "Evenings", opens Friday again, and presses "Send this offer".

**Right answer.** The form has what she last entered, the Gutters and $100 in cash, or else says that it hasn't. It does have that after Back or a reload, and after these same links if she was signed in from the start.

**What it did.** The form went back to what she had entered as a visitor, with no notice, and the first press sent the Porch and $550 in cash. Those figures were on the form, but nothing said that they'd changed, and extra cash is fixed once the offer is accepted. If she lowers the $500 to $50 in step 3, it's $500 again too, with a notice that quotes “50”.

To see it, put this in a scene in src/offers.tests:

    (_, ann, tab) = (open_hall(), joined("ann"), open_tab("/evenings/{friday}"))
    tab.type("Your group", "Choir")
    tab.type("Extra dollars, to strengthen it", "500")
    tab.click("Sign in to make an offer")
    sign_in_by_form(tab, "ann", "a-password")
    tab.type("Extra dollars, to strengthen it", "")
    tab.click("Evenings")
    tab.click("Friday, March 5, 2027")
    tab.click("Send this offer")
    expect newest(ann).deal.extra == 0  // It's 500.

### Bug 2: a visitor's ticks are lost if they open the evening again before signing in
**Input.** A visitor opens Friday, ticks the Porch and Saturday, and types nothing. They look at "Chores", follow the links back to Friday, and then sign in to make the offer.

**Right answer.** Both are still ticked, with $350 due. NOTES.md says "What a visitor enters in an offer stays in their tab, and is filled in for the next renter who signs in there and opens that evening."

**What it did.** The ticks were gone on coming back, with no notice, and after the sign-in the form was blank, with $200 due. "Back to the hall" on the sign-in screen leads to the same. Ticks are kept if some text was typed too, or if the visitor signs in without opening the evening again.

    (_, _, tab) = (open_hall(), joined("ann"), open_tab("/evenings/{friday}"))
    tab.click("Porch, $150")
    tab.click("Evenings")
    tab.click("Friday, March 5, 2027")
    tab.click("Sign in to make an offer")
    sign_in_by_form(tab, "ann", "a-password")
    expect tab.is_checked("Porch, $150")  // It isn't.

### For the owner to decide
An owner could fairly have wanted each of these, or NOTES.md allows it. I tried each, and each could hurt someone.
1. **A group can win with work that it needn't do.** For a $200 evening, the Porch, the Gutters and a $900 Roof ranked first at $1,150, above $700 in cash. That offer was accepted and the cash one declined. Missing the Roof then cost nothing.
2. **An evening's note can change under an offer.** Ann offered for "Kitchen included", and the committee changed that to "No kitchen" and accepted. She wasn't asked to revise or mailed about the change, and her booking's page shows neither note.
3. **One mailbox can put the desk out of use.** With 364 evenings and 50 chores of 500 characters posted, 11 accounts (u@, u+1@ and so on) each offered all the chores for each evening. The desk's request then failed at its memory limit, even after those accounts were disabled and the server restarted. The desk is the only list of bookings and totals, and offers are declined one at a time. An evening's comparison still worked.
4. **Mail that's refused for good is dropped, and only the log says so.** An acceptance that got "552 mailbox full" was never sent, though the mailbox had room 3 seconds later. The renter's next mail said only "$5 paid", and nothing tells the committee to phone.
5. **Canceling gives back the rent of evenings that were used.** After both of Ann's Fridays had passed, a cancellation made all of her $250 due back. The question warns of that, but it can't be undone.

### What I tried
- **Data from earlier releases.** I built five (77ecb14, 620a00b, 7523053, c1081c0 and 9c64436), gave each three random seasons, killed it with mail waiting, and started this one on its data. Offers, histories, totals, evenings, chores and people were the same, waiting mail went out, and more steps and a restart worked. Each older release then refused the data, and left it whole.
- **Accounts.** Joining at an invited address, withdrawing an invitation that was used, 200 races of two admins demoting each other, and restarts with ADMIN_EMAIL set to a disabled admin, a renter and a new address. Addresses with capitals, accents and punctuation. A second person signing in at a tab that had the first one's unsent offer.
- **The built server.** Four bad recipients among eight good ones held up none of those, and mail that was put off came 5 minutes later. A second server on the same data didn't start, and the data could be reached through a link. One account at its limit, with 3,640 offers of 50 chores, slowed no request that I timed past about a second.
- **The page.** Two tabs revising one offer, two people editing one chore or recording one check, an offer replaced while its question was open, sorting and searching chores, browsers in six languages, and changing the time zone both ways at midnight. In Chromium, the scenes of eight test files and 72 runs of random presses passed.
- **Not tried.** Backups and `stet deploy docker`, whose tools this copy of Stet lacks. As the issue asked, I didn't check README.md's claims again.
