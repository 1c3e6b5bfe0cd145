# Spare Our Happy Customers

A book of customers who will vouch for the company, which matches them to wavering buyers without wearing out the favorites.

Account managers list customers, each with a limit on calls per quarter. A salesperson adds a deal, sees the matching customers who have rested longest, and requests a call. Once the account manager approves it, the salesperson gets the contact details. When the deal is won, the customer shows up under Thanks. NOTES.md has the rules and the open questions.

## Starting it

    ADMIN_EMAIL=you@example.com ADMIN_PASSWORD=choose-a-password stet run --watch

Open http://127.0.0.1:8081 and sign in. Set the company's time zone under Settings, and invite your colleagues under People. Until you set up mail (below), each email is printed instead, with its link. The server also starts with no settings, but nobody can sign in until it has an admin. Admins can demote or disable each other.

To check it, run `stet prove --thorough` and `stet test --thorough --scripts`. The tests and `--watch` need Node 22.15 or later, and some tests need Chromium.

## What's proved
These hold for every change that the server can make, and are also checked as each is saved (src/rules.stet):
- Only a customer's account manager approves a call, or changes an approved call's day.
- No call is approved or moved so that a customer's approved and completed calls exceed their limit for that calendar quarter.
- No limit is lowered below what's booked in this quarter or a later one. Working out today's date is only tested.
- A call begins as a request from its deal's salesperson, and is completed only after approval. It never changes once it's completed, declined or canceled, and is never erased.
- Only its account manager changes a customer, and only its salesperson a deal, except that an admin can change a customer's manager or a deal's outcome.
- Thanks are recorded only by the account manager, for a completed call on a won deal, and only once for it.

These are proved of the functions that decide them:
- Only one function can open a customer's saved contact details. It gives them only for their manager, or a salesperson with an approved or completed call. That each query asks it about the right person is only tested.
- Canceling an approved call gives exactly one place back.
- The suggestions are just the matching customers who aren't paused and have a place left, with the best fit first and then the longest rest. Working out each one's fit, rest and places left is only tested.

The proofs take Stet's store on trust, and say nothing of rows that another release saved.

## What's only tested
Everything else, including all of the page, who sees which deals and calls, the totals under Thanks, the emails and the accounts. So is the fact that an allowed step is accepted, for which the server is compared with a plain model of the limit. The tests also try races, stale screens, lost replies, crashes and strangers.

Each list is sent whole, and not a page at a time. The server is tried with 1,000 customers and 3,000 calls.

## Reading the code
- src/ is the server. Begin with records.stet and state.stet for the data, rules.stet for what every change has to keep, and access.stet for who may see and do what. references.stet is the life of a call, and matching.stet makes the suggestions.
- site/ is the page, with a file for each screen. share/ is what both sides use.
- The page uses Stet's look, data table, dialogs, menus, comboboxes, toasts, tooltips, avatars and icons. It leaves out tabs, since the choice of quarter only filters one list, and relative_time, since calls have days and not times. Calls, suggestions and thanks are cards and not tables, since each has some prose to read. There are too few commands to need shortcuts.

## Putting it online
Stet's pages are experimental.

For a hosting service, run `stet release --verify --target x86_64-linux-gnu` and then `stet deploy docker`, which adds a Dockerfile and out/backup. Ship everything in out/, and give it these settings. `stet doc DEPLOY BACKUPS` has the rest.
- HOST=0.0.0.0 serves other machines, and PORT is 8080 by default. HOSTS lists the names that people call it by, separated by commas, such as notes.example.com or a router's nas.lan or nas.fritz.box. The server refuses any other, apart from an address or a local name such as localhost.
- STET_BEHIND_PROXY=https says that a proxy in front of it handles TLS. With no proxy, as on a local network, set it to `none`. Passwords and cookies then travel unencrypted.
- DATA is the folder that it saves in, which has to be on a disk that lasts. After the first start, set DATA_THERE=1, so that it won't start empty if that disk is missing. Back it up with `out/backup --from FOLDER --to NEW_FOLDER`, and never with cp.
- ADMIN_EMAIL and ADMIN_PASSWORD add an admin. Use an address that's yours, since its mail can reset the password. If no admin can sign in, a new address adds another.
- SMTP is the mail relay's HOST:PORT, and SMTP_LOGIN is user:password@HOST if it needs a login. MAIL_FROM is the sender's address, and SITE_URL is where a mail's links lead.
