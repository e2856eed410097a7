# Hall Hire for Handiwork

This web app lets a veterans' hall rent out its evenings for a mix of cash and overdue repairs. The hall's committee posts evenings, each with a price, and chores, each worth a credit. Local groups offer for the evenings, and every chore that they take on lowers their rent.

- **Anyone** can see the evenings and the chores, and try out what a mix would cost.
- **A renter** joins with a mailed code, and makes offers for their group. One offer can cover several evenings, on one bill. They're mailed when it's decided or needs revising, and when its bill or its dates change.
- **The committee** compares offers by money raised and work gained, accepts one, marks its chores as done or missed, and records the cash. It can also call off or move an evening, or cancel a booking. Nobody on the committee can make an offer.
- **Admins** are on the committee, and choose the rest of it.

SPEC.md has the owner's brief, and NOTES.md has the rest of the rules.

## An example
You need Stet, and Node 22.15 or later. This starts an empty hall in a temporary folder, with you as its admin. The first build takes a few minutes.

    DATA=$(mktemp -d) ADMIN_EMAIL=you@example.com ADMIN_PASSWORD=a-long-password stet run --watch

Mail is printed in that terminal instead of being sent. You'll play two people, so use a private window for the renter.

1. **Post an evening.** Open http://127.0.0.1:8081, press "Sign in", and sign in with that address and password. Press "Post evenings", choose a date next week, enter a price of 200, and press "Post".
2. **Post a chore.** Go to "Chores" and press "Add a chore". Call it Porch, give it a credit of 150 and any due date, and press "Add to the list".
3. **Join as a renter.** In the private window, open the same address, and press "Sign in" and then "Create an account". Enter ann@example.com, the name Ann and the password another-password, and press "Join". Copy the code from the mail in the terminal into "Code", and press "Join" again.
4. **Make an offer.** As Ann, open the evening. The cash still due is **$200**. Tick the Porch, and it falls to **$50**. Enter Choir as your group, and press "Send this offer". The bill shows **$50** as the cash offered.
5. **Accept it.** As the admin, go to "Evenings", open the evening, and press "Accept". You're told that the hall gets $50 in cash and $150 in work. Press "Book it", and the booking opens with **$50** still due.
6. **Mark the chore missed.** Press "Missed" beside the Porch. That adds back the $150 that it saved, so **$200** is due, on Ann's page too.

To keep a hall between runs, leave out `DATA`, and it's saved in data/. Set its name and time zone under "Hall details", in the account menu.

## Limits
**It trusts the committee.**
- The app takes no payments. The committee records the cash that it's given.
- Any admin can demote or disable another.
- The app can't know that two accounts are one person. So someone on the committee could cut a price, offer through a second account, and accept that offer.
- A renter who joins the committee with an offer waiting can read its rivals, remove their chores and disable their renters. Once they've left the committee, they can revise their offer and have it accepted.
- An evening's note isn't part of an offer. The committee can change "Kitchen included" to "No kitchen" and then accept, and the group isn't told.
- A move only asks again if the number of offers waiting on the new evening has changed, and taking an evening down doesn't look at its offers at all. So unlike an acceptance, either can decline an offer that came while its question was open.

**Some things can't be put right.**
- A mistaken miss stays on the bill while its chore belongs to another booking, and there's no way to write it off.
- An evening that has passed can be moved to a later date, but not back again.
- Canceling makes all that was paid due back, even for evenings that were used, and can't be undone.
- A booking only moves to an evening with the same price and hours. Editing one to match is a public change, so the groups that are waiting on it are asked to revise.

**An offer can look better than it is, and isn't wholly secret.**
- Offers are ranked by the full credit of their chores, even beyond the rent. So a group can win with a large chore, and then miss it at no cost if its other chores cover the rent.
- The public list says which chores are promised or done, so someone who watches it can tell which went with an evening. It doesn't name the group or show its cash.
- A name made of odd characters may look blank, or look like someone else's. Only those that NOTES.md calls blank are refused.

**Mail can be lost, and size is limited.**
- Mail that's refused for good, as by a full mailbox, is dropped. Only the server's log says so.
- Amounts are in US dollars, up to $100,000 each. An offer can have 26 evenings and 50 chores, and be revised 100 times. An account can make 10 offers for each evening, and have one of those waiting.
- Those limits keep one account from filling the server. Someone with many addresses still could, unless joining is by invitation (share/joining.stet).
- The desk opens however many offers are waiting, and lists up to 200 of them, with all of its bookings and totals. An evening's own page loads all of its offers whole, so several hundred of the longest on one evening could be too much for it.

## What's proved and what's tested
**The brief's three rules are proved.**
1. Chore credits never take the rent below zero. Each dollar of credit that isn't missed takes a dollar off, until there's no rent left.
2. Marking a chore missed adds to the bill exactly the cash that it was saving. No other mark adds any.
3. A chore belongs to one offer at most. A rival that includes it can't be accepted, and still has to be sent again if the chore comes free.

The proofs cover what the server saves and the figures that it works out. They trust Stet's store and its sign-in, and they say what can't go wrong, not that a valid request succeeds. A person here means an account. The rules about saved data hold in a new hall and through every change, but aren't proved of what an earlier release saved.

**These are proved too.**
- **Bills add up.** A booking owes the rent that its chores leave, plus its extra cash, less what it has paid and not had refunded. Once it's canceled, just what it has paid and not had refunded is due back. The server gives the same figures for an offer's page, a renter's list, a comparison and the desk's bookings.
- **Money is recorded exactly.** A payment, a refund or the taking back of one changes what's due by just its amount. No more is refunded than was paid, or taken back than was refunded. Two people who read the same bill can't both record a payment on it.
- **A group is held only to what it offered.** An offer is made, revised and accepted at the posted prices, hours and credits, for days that haven't passed. If one of its evenings or chores then goes, or changes in price, hours, wording or credit, it isn't accepted until it has been sent again. A booking keeps the prices, hours, chores and extra cash that were offered. Calling off an evening never adds to its bill, and moving one leaves the bill as it was.
- **No evening is booked twice.** An offer is accepted for all of its evenings or for none. An acceptance, a move or a take-down declines just the offers that wanted one of its evenings and have no open evening left.
- **The committee decides on what it read.** The comparison for an evening that isn't booked has just the offers that are waiting on it. An acceptance only succeeds if the offers waiting on its evenings are those that the page says it read, and none has changed since.
- **Each step is taken by the right person.** Only its renter makes, revises or withdraws an offer, and any other change to it is made by someone else, on the committee. Only the committee changes what's posted, and none of them makes an offer. No offer is accepted while its renter is on the committee or disabled. Nobody accepts or declines an offer while their own is waiting on any of its evenings.
- **Offers are private, and are kept.** The request for an offer's page is answered only for its renter and the committee. No offer is erased, and its history only grows.

**Three rules are checked on every save, and aren't proved.** An offer has its evenings once each and in order, an account stays within its limits, and a new name or title can be seen.

**The rest is only tested.**
- The screens and the mail are only tested. That includes the ranking, a bill's separate lines for credit and missed chores, the desk's totals, and the page's sending the offers that its question counted.
- So are who may give out roles or disable an account, and what today's date is at the hall. Every proved rule about the committee or a passed day rests on those.
- src/routes.tests plays generated seasons on the server and on a plain model, and compares what each allows and shows. That's what checks that a valid request succeeds, that a comparison is for the evening that was asked for, and that marking one chore leaves the others alone.
- src/access.tests checks that no other reply tells an outsider what's in a waiting offer, or a booking's group, extra cash, payments or refunds. It doesn't compare timing or mail.
- Other tests cover stale screens, races, lost replies, crashes, which hours make sense, and data that an earlier release saved.

## Changing it
The server is in src/, the page is in site/, and what both use is in share/. AGENTS.md says where to start reading. To check a change, run these two, which take about ten minutes on eight cores.

    stet prove --thorough
    stet test --thorough --scripts

They need Stet, Node and python3. The Python is for test/crowded_desk.py, which writes about 200 MB to a temporary folder. test/play.sh opens the built page in Chromium, and is skipped if that doesn't start.

If you change a saved type, run `stet accept` and commit saved/. If you change the form for a new offer, also run `stet test --browser src/unsent_offers.tests`, which needs Chromium. Only that covers going Back to a page that the browser kept whole.

## Page parts
The tables are extra/data_table, and the dialogs, menus and toasts are Stet's widgets. Four parts might have fitted, and were left.
- Rival offers aren't a data_table, since cards put each offer's bars, chores and warnings side by side. People is still the starter's list, and the offers for other evenings are a list like the desk's.
- Chores and evenings are picked with checkboxes and not MultiSelect, since a renter needs to read every chore's details and credit, and every evening's hours and price, before choosing.
- A new offer is kept by site/src/unsent_offer.stet and not drafts.Autosave, since a visitor's draft wouldn't pass to the account that they sign in to.
- The buttons for ranking aren't tabs, since they reorder one list and don't switch panels.

## Putting it online
Stet's pages and `stet deploy` are experimental, and neither `stet deploy` nor the backups have been tried with this app.

For a hosting service, run `stet release --verify --target x86_64-linux-gnu` and then `stet deploy docker`, which adds a Dockerfile and out/backup. Ship everything in out/, and give it these settings.
- HOST=0.0.0.0 serves other machines, and PORT is 8080 by default. HOSTS lists the names that people call it by, separated by commas, such as notes.example.com or a router's nas.lan or nas.fritz.box. The server refuses any other, apart from an address or a local name such as localhost.
- STET_BEHIND_PROXY=https says that a proxy in front of it handles TLS. With no proxy, as on a local network, set it to `none`. Passwords and cookies then travel unencrypted.
- DATA is the folder that it saves in, which has to be on a disk that lasts. After the first start, set DATA_THERE=1, so that it won't start empty if that disk is missing. Back it up with `out/backup --from FOLDER --to NEW_FOLDER`, and never with cp.
- ADMIN_EMAIL and ADMIN_PASSWORD add an admin. Use an address that's yours, since its mail can reset the password. If no admin can sign in, a new address adds another.
- SMTP is the mail relay's HOST:PORT, and SMTP_LOGIN is user:password@HOST if it needs a login. MAIL_FROM is the sender's address, and SITE_URL is where a mail's links lead.

Take a backup before you upgrade. An older release won't start on data that has something new to it, such as a moved evening, and offers are now saved in a form that releases from before several evenings can't read. Going back to one of those takes that backup.
