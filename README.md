# Spare Our Happy Customers

A book of customers who will vouch for the company, which matches them to wavering buyers without wearing out the favorites.

Account managers list customers, each with a limit on calls per quarter and any time off. A salesperson adds a deal, sees the matching customers who are free when the buyer is and have rested longest, and requests a call. Once the account manager approves it, the salesperson gets the contact details, until 30 days after the call. When the deal is won, the customer shows up under Thanks. The search on Customers also finds a customer by their contact's name, address or number, for those who may see them. NOTES.md has the rules.

The app doesn't guess at these:
- **Buyers' names.** A customer is kept from being its own reference only if it has the buyer's name, apart from case, extra spaces and invisible characters. " ACME " is Acme, but "Acme Inc" isn't, so Acme can be suggested and asked for that deal.
- **Country codes.** A phone number is found however it's punctuated, but no country code or leading zero is added or dropped. "+14155550142" doesn't find (415) 555-0142, so search for the last digits.
- **Accented domains.** An address is searched only as the customer's page shows it. If dana@müller.example is shown as dana@xn--mller-kva.example, "müller" doesn't find it.

## Starting it

    ADMIN_EMAIL=you@example.com ADMIN_PASSWORD=choose-a-password stet run --watch

Open http://127.0.0.1:8081 and sign in. Set the company's time zone under Settings, and invite your colleagues under People. Until you set up mail (below), each email is printed instead, with its link. The server also starts with no settings, but nobody can sign in until it has an admin. Admins can demote or disable each other.

To check it, run `stet prove --thorough` and `stet test --thorough --scripts`. The tests and `--watch` need Node 22.15 or later, and some tests need Chromium.

## What's proved
The proofs are about the server. Keep three things in mind for all of them:
- They go by what's saved. That an edit saves what was typed, such as a lower limit, time off or new contact details, is only tested.
- They go by today's date in the company's time zone, and working that out is only tested. An admin's change of zone can bring back yesterday, even if a quarter ended with it. The rules then treat that day as today again.
- They trust Stet's store, and its sign-in to say who is calling. They say nothing of a request that panics, or of rows that another release saved.

### The limit
Nobody has more approved and completed calls than their limit, in this calendar quarter or any later one (src/overbooking.stet). That's true of a new server, and stays true through every change, including one of time zone, and as the days pass. A quarter that has ended gains no calls, unless a change of zone brings it back, and then today's limit applies to it.

- An approval succeeds exactly when it's from the customer's manager, the request is waiting and hasn't changed since they saw it, the customer isn't paused, and the day is free (below).
- The screens and approvals count the places left in the same way. It's only tested that the book and the call cards show the count for the right customer and quarter, and split it correctly into approved and completed.
- Canceling an approved call gives exactly one place back.

If the server's own clock is set back into a quarter that had ended, a customer whose limit was lowered since can be over it. The book then says so, and no more can be approved in that quarter. It's proved that being over the limit blocks no edit that keeps their name and doesn't lower the limit.

### Time off and free days
A customer's *gap* is the fewest days from one of their calls to the next. No change puts a call that's approved for today or later in their time away, or nearer than the gap to another of their approved or completed calls, whether it's the call or the time off that changes (src/disturbance.stet). The exception is yesterday's call that a change of zone brings back, which may clash with time off that was added since.

A request, an approval or a move succeeds only for a free day: one from today to the end of next quarter, in a quarter that has a place left, when the customer isn't away, and at least their gap from each of their other approved or completed calls (src/free_days.stet).

Looking for the next free day always finds the first one, if there is one. The days that messages give are only tested: the next free day in a refusal or on a waiting request, and the clashing call's day when time off is refused.

### What's saved
These hold for every change that the server can make, and are also checked as each is saved (src/rules.stet):
- Only a customer's account manager approves a call, changes an approved call's day, or cancels it once that day has come.
- No call is approved or moved so that its quarter is over the limit, or for a day that has passed. No limit is lowered below what's booked in this quarter or a later one, and no change of zone brings back a quarter in which someone is over theirs.
- No call is approved for or moved to a day when its customer is away, or nearer than their gap to another of their approved or completed calls.
- Only its account manager changes a customer's gap or away periods. No gap is raised, and no period is added, so as to clash with a call that's approved for today or later.
- A call begins as a request from its deal's salesperson, and is completed only after approval. It never changes once it's completed, declined or canceled, and is never erased. But it shows its deal's buyer and value as they are now.
- No call is requested or approved with a paused customer, or requested with one whose manager is disabled or who has the name of that deal's buyer. Which spellings count as one name is only tested. A deal's buyer doesn't change while it has an approved or completed call.
- Only its account manager changes a customer, and only its salesperson a deal, except that an admin can change a customer's manager or a deal's outcome. Only an admin sets the time zone.
- A customer's contact details are added and deleted with them. A customer or a deal that has calls isn't deleted.
- Thanks are recorded only by the account manager, in their own name, for a completed call on a won deal, and only once for that call.

### Contact details
- Only nine of the server's queries and mutations can read saved contact details (src/main.stet). The server's other files, such as those that send mail, can't call those nine (package.stet).
- None of their replies or refusals depends on a customer's details, unless the caller is that customer's manager, or has an approved or completed call with them whose day is at most 30 days past (src/privacy.stet). An admin can make themselves the manager, by a handover.
- Those people do get that customer's details from the customer's page, and a salesperson gets them with such a call. That the lists of calls have them too is only tested.
- For the search on Customers, those people are sent the details that are saved now (src/book.stet). The page does the searching, so it's only tested that the right customers are found, that each is listed once, and that nobody is found by details that have been replaced (src/search.tests).

It's only tested that the details don't get out in another way: by being copied elsewhere as they're saved, by another query or mutation in the same file calling one of the nine, or by a reply that says whether they match a guess. Nothing checks how long a reply takes, or stops a manager from typing a phone number into a note.

### Suggestions
A salesperson gets suggestions for their deal unless the buyer's days are out of order, past or beyond next quarter, and then the answer has a refusal and no customers (src/matching.stet).
- A customer is suggested exactly when they share the deal's industry or product, don't have the buyer's name, aren't paused, have a free day among the buyer's, have no waiting, approved or completed call for that deal, and have a manager whom the roster (below) doesn't list as disabled.
- A customer with the buyer's name isn't listed as spared either.
- The best fit comes first, and then the longest rest, except that those who are marked as *spoken for* come last. That mark is for a customer whose waiting requests could fill their places.
- Each one's fit, rest, first free day and places left in that day's quarter agree with what's saved.

It's only tested that nobody comes twice, which spellings count as the same, how ties are broken, who is marked as spoken for or as having declined, who else is listed as spared and until when, and that an open page keeps up with the answer.

### Deals and calls
The check on opening or listing deals allows only a deal's salesperson or an admin. The check on opening a call allows just those and the customer's manager (src/access.stet). That the screens keep to those checks is only tested, and there are two exceptions on purpose: a call shows its buyer, product and value to the customer's manager, and Thanks shows everyone the buyer and value of each win that a customer helped with.

Marking a call as completed fails before its day. Closing a deal leaves it with no waiting request, and no approved call after today. That a closed deal then gets no new ones is only tested.

## What's only checked as it's saved
Only an admin sets or removes someone else's name, except that a change with nobody signed in, as when the server starts, may remove one whose account has gone. No customer is given another's name.

No admin's change leaves an invitation open whose known sender is disabled or is no longer an admin. That a withdrawn link fails is only tested, as is withdrawing those whose sender is unknown.

The roster is a copy of everyone's address and of who is disabled, for the queries to read (src/roster.stet). Each row that's written agrees with its account, and after an admin's change, every account has such a row. That the server fills it in as it starts is only tested.

## What's only tested
Everything else, including all of the page, the totals under Thanks, the emails and the accounts. So is the fact that an allowed change is accepted, other than an approval.

For that, src/story.tests plays made-up stories on both the server and a plain model of the company, with four people, three customers and five deals. The stories take calls through every step, pass time across quarters, change the zone, the limits and time off, close and reopen deals and change their buyers, pause, thank and hand over customers, and disable and enable people. Both have to accept the same steps, and agree on places, rest, time off, next free days, contacts, calls, suggestions and thanks. Other tests try races, stale screens, lost replies, crashes and strangers.

That a salesperson's address reads forward and stays in view is tested in Chromium alone, by where each letter is drawn (test/addresses.mjs). It tries made-up text in each field that a call shows, at four widths.

Each list is sent whole, and not a page at a time. The server is tried with 1,000 customers and 11,000 calls, of which 8,000 are with one customer who has 2,000 away periods, and src/growth.tests checks that the rows that a list reads grow no faster than the calls do.

## Reading the code
- src/ is the server. Begin with records.stet and state.stet for the data, rules.stet for what every change has to keep, and access.stet for who may see and do what. references.stet is the life of a call, free_days.stet says when one can be, and matching.stet makes the suggestions. overbooking.stet, disturbance.stet and privacy.stet are only proofs.
- site/ is the page, with a file for each screen. share/ is what both sides use.
- The page uses Stet's look, data table, dialogs, menus, comboboxes, toasts, tooltips, avatars and icons. It leaves out relative_time, since calls have days and not times, and range_slider, since the buyer's days are exact dates. Calls, suggestions and thanks are cards and not tables, since each has some prose to read, and away periods are a list, since each is one line with nothing to sort by. There are too few commands to need shortcuts.

## Putting it online
Stet's pages are experimental.

For a hosting service, run `stet release --verify --target x86_64-linux-gnu` and then `stet deploy docker`, which adds a Dockerfile and out/backup. Ship everything in out/, and give it these settings. `stet doc DEPLOY BACKUPS` has the rest.
- HOST=0.0.0.0 serves other machines, and PORT is 8080 by default. HOSTS lists the names that people call it by, separated by commas, such as notes.example.com or a router's nas.lan or nas.fritz.box. The server refuses any other, apart from an address or a local name such as localhost.
- STET_BEHIND_PROXY=https says that a proxy in front of it handles TLS. With no proxy, as on a local network, set it to `none`. Passwords and cookies then travel unencrypted.
- DATA is the folder that it saves in, which has to be on a disk that lasts. After the first start, set DATA_THERE=1, so that it won't start empty if that disk is missing. Back it up with `out/backup --from FOLDER --to NEW_FOLDER`, and never with cp.
- ADMIN_EMAIL and ADMIN_PASSWORD add an admin. Use an address that's yours, since its mail can reset the password. If no admin can sign in, a new address adds another.
- SMTP is the mail relay's HOST:PORT, and SMTP_LOGIN is user:password@HOST if it needs a login. MAIL_FROM is the sender's address, and SITE_URL is where a mail's links lead. Without these, nobody can be invited, and emails about calls and handovers wait.

Take a backup before upgrading from a release that had no time off, since that release refuses the data once this one has started.
