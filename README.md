# Hall Hire for Handiwork

A veterans' hall lets its evenings for a mix of cash and overdue repairs.

- **Anyone** can see the evenings and the chores, and try out what a mix would cost.
- **A renter** joins with a mailed code, and makes offers for their group. They're mailed when one is decided or needs revising, and when its bill changes.
- **The committee** posts evenings and chores, compares offers by money raised and work gained, accepts one, marks its chores as done or missed, and records the cash. The app takes no payments itself.
- **Admins** are on the committee, and choose the rest of it. They can demote or disable each other.

NOTES.md has the rules, and the open questions about them.

## Starting it
This needs Node 22.15 or later.

    ADMIN_EMAIL=you@example.com ADMIN_PASSWORD=a-long-password stet run --watch

Open http://127.0.0.1:8081 and sign in. Set the hall's name and time zone under Hall details, in the account menu, and then post evenings and chores. Mail is printed instead of being sent. To check a change, run `stet prove --thorough` and `stet test --thorough --scripts`, and `stet accept` if a saved type has changed.

Start reading at share/deal.stet for the money, src/state.stet for the data and its rules, and src/access.stet for who may do what. The page is in site/src.

## What's proved and what's tested
**Proved of the arithmetic.** That the screens show its answers is only tested.
- Each dollar of credit that isn't missed takes a dollar off the rent, and the rent never goes below zero or above the price.
- Missing a chore adds back exactly the cash that it was saving, which is never more than its credit. Doing one never adds any.
- The rent, less the credit, plus missed chores and extra cash, comes to the cash total.

**Proved of every change that the server can make.** These say what can't happen. That the right people succeed is tested.
- Only the committee changes evenings, chores or the hall's details.
- Only its renter makes, revises or withdraws an offer. Any other change to it is made by someone else, on the committee.
- An offer is never erased or given to someone else.
- While a chore is promised or done, it stays on the list with the same wording and credit.

**Checked on every save, and tested, but not proved.**
- An evening or a chore belongs to one accepted offer at most.
- An offer is only made, revised or accepted at the posted terms, with each chore once, for a day that hasn't passed.
- An accepted offer and its evening keep their terms, its history only grows, and no more is refunded than was paid.

**Only tested.** That one renter can't learn what's in another's offer, the comparison, the desk's totals, the mail, the screens, and what happens with stale screens, races, lost replies and restarts.

## Page parts
The tables are extra/data_table, and the dialogs, menus and toasts are Stet's widgets. Three parts might have fitted, and were left:
- data_table, for rival offers. Cards put each offer's bars, chores and warnings side by side. People is still the starter's list.
- MultiSelect, for picking chores. A renter needs to read every chore's details and credit before choosing, so they're checkboxes.
- tabs, for ranking. Those buttons reorder one list, and don't switch panels.

## Putting it online
Stet's pages are experimental, and `stet doc KNOWN.pages` lists their known bugs.

For a hosting service, run `stet release --verify --target x86_64-linux-gnu` and then `stet deploy docker`, which adds a Dockerfile and out/backup. Ship everything in out/, and give it these settings. `stet doc DEPLOY BACKUPS` has the rest.
- HOST=0.0.0.0 serves other machines, and PORT is 8080 by default. HOSTS lists the names that people call it by, separated by commas, such as notes.example.com or a router's nas.lan or nas.fritz.box. The server refuses any other, apart from an address or a local name such as localhost.
- STET_BEHIND_PROXY=https says that a proxy in front of it handles TLS. With no proxy, as on a local network, set it to `none`. Passwords and cookies then travel unencrypted.
- DATA is the folder that it saves in, which has to be on a disk that lasts. After the first start, set DATA_THERE=1, so that it won't start empty if that disk is missing. Back it up with `out/backup --from FOLDER --to NEW_FOLDER`, and never with cp.
- ADMIN_EMAIL and ADMIN_PASSWORD add an admin. Use an address that's yours, since its mail can reset the password. If no admin can sign in, a new address adds another.
- SMTP is the mail relay's HOST:PORT, and SMTP_LOGIN is user:password@HOST if it needs a login. MAIL_FROM is the sender's address, and SITE_URL is where a mail's links lead.
