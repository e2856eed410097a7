# Hall Hire for Handiwork

A veterans' hall lets its evenings for a mix of cash and overdue repairs.

- **Anyone** can see the evenings and the chores, and try out what a mix would cost.
- **A renter** joins with a mailed code, and makes offers for their group. One offer can cover up to 26 evenings, on one bill. They're mailed when one is decided or needs revising, and when its bill or its dates change.
- **The committee** posts evenings and chores, compares offers by money raised and work gained, accepts one, marks its chores as done or missed, and records the cash, even if that's more than is due. It can undo a mark, take back a refund, call off one evening of a booking, or move one to an open evening with the same price and hours. The app takes no payments itself. Nobody on the committee can make an offer, so someone else in their group has to.
- **Admins** are on the committee, and choose the rest of it. They can demote or disable each other.

NOTES.md has the rules.

## Starting it
This needs Node 22.15 or later.

    ADMIN_EMAIL=you@example.com ADMIN_PASSWORD=a-long-password stet run --watch

Open http://127.0.0.1:8081 and sign in. Set the hall's name and time zone under Hall details, in the account menu, and then post evenings and chores. Mail is printed instead of being sent. To check a change, run `stet prove --thorough` and `stet test --thorough --scripts`, and `stet accept` if a saved type has changed.

Start reading at share/deal.stet for the money, src/state.stet for the data and its rules, and src/access.stet for who may do what. The page is in site/src.

## Limits
**It trusts the committee.**
- The app can't know that two accounts are one person. So someone on the committee could cut a price, offer through a second account, and accept that offer.
- A renter who joins the committee with an offer waiting can read its rivals, remove their chores and disable their renters. Once they've left the committee, they can revise their offer and have it accepted.
- An evening's note isn't part of an offer. The committee can change "Kitchen included" to "No kitchen" and then accept, and the group isn't told.
- A move only asks again if the number of offers waiting on the new evening has changed, and taking an evening down doesn't look at its offers at all. So unlike an acceptance, either can decline an offer that came while its question was open.

**Some things can't be put right.**
- A mistaken miss stays on the bill while its chore belongs to another booking, and there's no way to write it off.
- An evening that has passed can be moved to a later date, but not back again.
- Canceling makes all that was paid due back, even for evenings that were used, and can't be undone.
- A booking only moves to an evening with the same price and hours. Editing one to match is a public change, so the groups that are waiting on it are asked to revise.

**An offer can look better than it is, and isn't wholly secret.**
- Offers are ranked by the full credit of their chores, even beyond the rent. So a group can win with a large chore, and then miss it at no cost if its other chores cover the rent.
- The public list says which chores are promised or done, so someone who watches it can tell which went with an evening. It doesn't name the group or show its cash.
- A name made of odd characters may look blank, or look like someone else's. Only those that NOTES.md calls blank are refused.

**Mail and size.**
- Mail that's refused for good, as by a full mailbox, is dropped. Only the server's log says so.
- Amounts are in US dollars, up to $100,000 each. An offer can have 26 evenings and 50 chores, and be revised 100 times. An account can make 10 offers for each evening, and have one of those waiting.
- Those limits keep one account from filling the server. Someone with many addresses still could, unless joining is by invitation (share/joining.stet).
- The desk opens however many offers are waiting, and lists up to 200 of them, with all of its bookings and totals. An evening's own page loads all of its offers whole, so several hundred of the longest on one evening could be too much for it.

## What's proved and what's tested
The proofs cover what the server saves and the figures that it works out. They trust Stet's store and its sign-in, and they say what can't go wrong, not that a valid request succeeds. A person here means an account. The screens and the mail are only tested.

**Proved of the money.** src/bill_spec.stet says what a bill has to come to.
- The rent is the sum of the prices of the evenings that an offer still has. Each dollar of credit that isn't missed takes a dollar off it, once. What's left never goes below zero or above the rent, so credit never turns into cash.
- The cash total is what's left of the rent, plus any extra cash. The figures for "Chore credit" and "Missed chores" agree with that total when taken together, but each by itself is only tested.
- A booking's cash still due is that total, less payments, plus the refunds that haven't been taken back. Once it's canceled, just what was paid and not refunded is due back. A group that misses nothing never owes more than it offered.
- Marking a chore missed adds to the bill exactly the cash that it was saving, which is never more than its credit. No other mark adds any, and a mark on a canceled booking leaves its bill as it was.
- Calling off an evening takes just that evening off the booking, and leaves its chores, marks, extra cash and payments. It never adds to the bill, and takes off no more than the rent that the chores had left.
- Moving an evening leaves what's due as it was.
- A payment, a refund or the taking back of a refund changes what's due by just its amount.
- A payment leaves due back just what the page says was confirmed. It's only recorded if nothing has been added to the booking's history since it was read, so two people who read the same bill can't both record a check on it.
- The server gives those same figures for an offer's page, a renter's list, an evening's comparison and the desk's bookings.
- An evening's share of an offer is worked out to the nearest cent, with halves up, and is never more than the whole. That a card shows the share of the right figure and evening is only tested.

**Proved of every change that the server can make.**
- A chore belongs to one offer at most, and a rival that includes it can't be accepted.
- An offer is accepted for all of its evenings or for none, and no evening is in two bookings.
- A promised or done chore is on the list, with the wording and credit that its booking has. A booked evening is posted at its booking's price and hours.
- An offer is only made, revised or accepted at the posted prices, hours and credits, with each chore once, and if none of its days has passed. No evening is moved to a day that has passed.
- If a waiting offer loses an evening or a chore, or one of those changes in price, hours, wording or credit, it's never accepted until its renter has sent it again.
- Nobody on the committee makes or revises an offer. No offer is accepted while its renter is on the committee or disabled.
- Only a revision changes what's offered, except that a booking can lose or move one evening at a time. So nobody is booked for a price or hours that weren't in the offer as they last sent it.
- Only a move gives a booking another date. It's in the history with both dates, and keeps the booking's chores, marks, payments and number of evenings.
- An offer is never erased or given to someone else, and its history only grows.
- Chores are only marked, and money only recorded, on a booking. Once it's canceled, the only mark is to undo a "done". No more is refunded than was paid, and no more is taken back than was refunded.
- Only the committee changes evenings, chores or the hall's details.
- Only its renter makes, revises or withdraws an offer. Any other change to it is made by someone else, on the committee.

These hold in a new hall, and each change keeps them true (src/state.stet and src/booking_spec.stet). They aren't proved of data that an earlier release saved. When the server starts, it checks such data for a chore or an evening that's in two bookings. It also holds back each waiting offer that doesn't fit what's posted, until it's sent again. That it finds them all is proved, but that it looks at each start was only tried by hand.

**Proved of single requests.**
- Making, revising or accepting an offer saves just the evenings, prices, hours, chores and extra cash that the page says it showed.
- The request for an offer's page is answered for its renter and the committee, and for nobody else. A renter's list has all of their own offers, and none that they may not see.
- An evening's comparison has every offer that's waiting on it, and no others. A booked evening's has none.
- A move that succeeds gives the booking an open evening in place of the old one, and adds one line to its history, with both dates and the reason. Nothing else in it changes, and no other booking does. That a refused or interrupted move saves nothing rests on Stet's store, and is tested with crashes.
- Accepting an offer, moving a booking to an evening, or taking an evening down declines just the offers that wanted one of those evenings and have no open evening left.
- An acceptance only succeeds if the offers waiting on its evenings are just those that the page says it read, and none has changed since. So it declines none that was made or revised after that. That the page sends those that it read for its question is only tested, and so is stopping for an offer that came and went.
- The desk opens no more than 200 offers besides its bookings, and lists no more than that.
- A withdrawal, a decline, a cancellation or a mark that succeeds is saved. None of those changes another offer, and nor does calling off an evening or recording money. But undoing a miss can leave another offer needing revision.
- Nobody accepts or declines an offer while their own is waiting on any of its evenings. Nor do they take down an evening that their own is waiting on, or move a booking to it. A rival can still be declined by losing its last open evening to something else that they did.

**Checked on every save, and not proved.** Only the committee sets someone else's name. An offer has from 1 to 26 evenings, each once, soonest first. The offers that an account makes for an evening, and their revisions, stay within their limits. An evening's new hours make sense, and a new name or title isn't blank.

**Only tested.**
- Who may give out roles or disable an account, and what today's date is at the hall. Every rule above about the committee or a passed day rests on those.
- Which steps are allowed and which refused. src/routes.tests plays generated seasons on the server and on a plain model, and compares every offer, chore, evening, comparison, desk total and mailed request to revise after each step.
- That marking one chore leaves the booking's other marks alone.
- That the comparison is for the evening that was asked for, that the desk has every booking and the soonest evenings' offers, and that its totals and an offer's history have the right figures. test/crowded_desk.py opens it on the built server, with 3,993 offers of 50 chores waiting.
- That no other reply or refusal tells an outsider what's in a waiting offer, or a booking's group, extra cash, payments or refunds. Those tests don't compare timing or mail.
- That an offer which needed revising for a passed day still does if a new time zone brings the day back.
- That an offer which an earlier release saved is read as one for its one evening, and that hours and names which would now be refused carry on.
- That a new offer's form has what was last entered. Only `stet test --browser src/unsent_offers.tests` covers Back to a page that the browser kept whole.
- The due date and urgency of a chore that's put back on the list.
- The ranking of rivals, why a card says that it can't be accepted, and what the committee is told before it accepts, moves, calls off or records more than is due.
- The order of the mail, and what happens with stale screens, races, lost replies and restarts.

## Page parts
The tables are extra/data_table, and the dialogs, menus and toasts are Stet's widgets. Four parts might have fitted, and were left:
- data_table, for rival offers. Cards put each offer's bars, chores and warnings side by side. People is still the starter's list, and the offers for other evenings are a list like the desk's.
- MultiSelect, for picking chores and evenings. A renter needs to read every chore's details and credit, and every evening's hours and price, before choosing, so they're checkboxes.
- drafts.Autosave, for a new offer. A visitor's draft doesn't pass to the account that they sign in to, so site/src/unsent_offer.stet keeps the entries.
- tabs, for ranking. Those buttons reorder one list, and don't switch panels.

## Putting it online
Stet's pages are experimental, and `stet doc KNOWN.pages` lists their known bugs.

For a hosting service, run `stet release --verify --target x86_64-linux-gnu` and then `stet deploy docker`, which adds a Dockerfile and out/backup. Ship everything in out/, and give it these settings. `stet doc DEPLOY BACKUPS` has the rest.
- HOST=0.0.0.0 serves other machines, and PORT is 8080 by default. HOSTS lists the names that people call it by, separated by commas, such as notes.example.com or a router's nas.lan or nas.fritz.box. The server refuses any other, apart from an address or a local name such as localhost.
- STET_BEHIND_PROXY=https says that a proxy in front of it handles TLS. With no proxy, as on a local network, set it to `none`. Passwords and cookies then travel unencrypted.
- DATA is the folder that it saves in, which has to be on a disk that lasts. After the first start, set DATA_THERE=1, so that it won't start empty if that disk is missing. Back it up with `out/backup --from FOLDER --to NEW_FOLDER`, and never with cp.
- ADMIN_EMAIL and ADMIN_PASSWORD add an admin. Use an address that's yours, since its mail can reset the password. If no admin can sign in, a new address adds another.
- SMTP is the mail relay's HOST:PORT, and SMTP_LOGIN is user:password@HOST if it needs a login. MAIL_FROM is the sender's address, and SITE_URL is where a mail's links lead.

Take a backup before you upgrade. An older release won't start on data that has something new to it, such as a moved evening, and offers are now saved in a form that releases from before several evenings can't read. Going back to one of those takes that backup.
