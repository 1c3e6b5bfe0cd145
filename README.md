# Spare Our Happy Customers

This web app keeps a book of the customers who will vouch for your company. It matches them to wavering buyers without wearing out the favorites.

- **An account manager** lists customers, each with a limit on calls per quarter and any time off, and approves or declines each call with them.
- **A salesperson** adds a deal, sees which matching customers are free and have rested longest, and requests a call. Once it's approved, they get the customer's contact details, until 30 days after the call. If they win the deal, the customer appears under Thanks.
- **An admin** invites people, gives them roles, sets the time zone, and hands customers from one manager to another. An admin sees every deal, and can demote or disable any other admin.

Each role can also do what a salesperson does, and an admin can have customers too. Everyone can read and search the book, but a contact's details are only for those who may see them. NOTES.md has the rest of the rules.

## Trying it
Start the server from this folder. It saves its data in data/, and prints each email instead of sending it.

    ADMIN_EMAIL=you@example.com ADMIN_PASSWORD=choose-a-password stet run

In this example you're both the admin and the account manager, and Sam is a salesperson.

1. Open http://127.0.0.1:8080, and sign in with that address and password.
2. Under **Customers**, press **Add a customer**. Enter the company Acme, the industry Retail and the product Payroll. Under "Who takes the calls", enter Dana Reyes, dana@acme.example and the phone number 555-0142. Press **Add to the book**.
3. Under **People**, press **Invite someone**. Enter Sam and sam@example.com, and press **Invite**. The server prints his email, which has a link that begins with `http://127.0.0.1:8080/reset#`.
4. Open that link in a private window, so that you stay signed in. Enter a password for Sam, press **Set password** and **Sign in with it**, and sign in as sam@example.com.
5. As Sam, press **Add a deal** under **Deals**. Enter Globex, Retail, Payroll and 50000, and press **Find a reference**. Acme is suggested, but with no contact details. Press **Request a call**, and then **Send the request**.
6. In your own window, open http://127.0.0.1:8080 again. Sam's request is under "Needs your answer". Press **Approve**, and then **Yes, approve it**.
7. Sam's page now shows the call as approved, with Dana Reyes, dana@acme.example and 555-0142.

Days and quarters go by UTC until you set the company's time zone under **Settings**.

## What the app doesn't guess at
- **Buyers' names.** A customer is kept from being its own reference only if it has the buyer's name, apart from case, extra spaces and invisible characters. " ACME " is Acme, but "Acme Inc" isn't, so Acme can be suggested and asked for that deal.
- **Country codes.** A phone number is found however it's punctuated, but no country code or leading zero is added or dropped. "+14155550142" doesn't find (415) 555-0142, so search for the last digits.
- **Accented domains.** An address is searched only as the customer's page shows it. If dana@müller.example is shown as dana@xn--mller-kva.example, "müller" doesn't find it.

## What's proved and what's tested
Stet proves these of the server, for every input:
- Nobody has more approved and completed calls than their limit, in this quarter or a later one, and canceling a call gives its place back.
- Only a customer's account manager approves a call, and only for a day when the customer is free.
- The queries that read contact details give them only to the customer's manager, and to a salesperson with a recent approved or completed call.
- A deal's suggestions are just the matching customers who can take a call, in order of fit and rest, with those who are spoken for last.

The whole page, its search, the emails, the accounts and the totals under Thanks are only tested. A few rules about names and invitations are checked as each change is saved. Every proof has limits, which are given under "The proofs and tests in detail", at the end.

To check it all, run `stet prove --thorough` and then `stet test --thorough --scripts`. The tests need Node 22.15 or later, and some need Chromium.

## Putting it online
Stet's pages are experimental.

For a hosting service, run `stet release --verify --target x86_64-linux-gnu` and then `stet deploy docker`, which adds a Dockerfile and out/backup. Ship everything in out/, and give it these settings. `stet doc DEPLOY BACKUPS` has the rest.
- HOST=0.0.0.0 serves other machines, and PORT is 8080 by default. HOSTS lists the names that people call it by, separated by commas, such as references.example.com. The server refuses any other, apart from an address or a local name such as localhost.
- STET_BEHIND_PROXY=https says that a proxy in front of it handles TLS. With no proxy, as on a local network, set it to `none`. Passwords and cookies then travel unencrypted.
- DATA is the folder that it saves in, which has to be on a disk that lasts. After the first start, set DATA_THERE=1, so that it won't start empty if that disk is missing. Back it up with `out/backup --from FOLDER --to NEW_FOLDER`, and never with cp.
- ADMIN_EMAIL and ADMIN_PASSWORD add an admin, and nobody can sign in until there is one. Use an address that's yours, since its mail can reset the password. If no admin can sign in, a new address adds another.
- SMTP is the mail relay's HOST:PORT, and SMTP_LOGIN is user:password@HOST if it needs a login. MAIL_FROM is the sender's address, and SITE_URL is where a mail's links lead. Without these, nobody can be invited, and emails about calls and handovers wait.

Take a backup before upgrading from a release that had no time off, since that release refuses the data once this one has started.

## Reading the code
- src/ is the server. Begin with records.stet and state.stet for the data, rules.stet for what every change has to keep, and access.stet for who may see and do what. references.stet is the life of a call, free_days.stet says when one can be, and matching.stet makes the suggestions. overbooking.stet, disturbance.stet and privacy.stet are only proofs.
- site/ is the page, with a file for each screen, and book_search.stet for the search on Customers. With `stet run --watch`, the page is at http://127.0.0.1:8081 and follows your edits.
- share/ has what both sides use.
- The tests are the .tests files beside the code, and the scripts in test/.

## The proofs and tests in detail
Three limits apply to all of the proofs:
- They go by what's saved. That an edit saves what was typed, such as a lower limit, time off or new contact details, is only tested.
- They go by today's date in the company's time zone, and working that out is only tested. An admin's change of zone can bring back yesterday, even if a quarter ended with it. The rules then treat that day as today again.
- They trust Stet's store, and its sign-in to say who is calling. They say nothing of a request that panics, or of rows that another release saved.

### The limit
Nobody has more approved and completed calls than their limit, in this calendar quarter or any later one (src/overbooking.stet). That's true of a new server, and stays true through every change, including one of time zone, and as the days pass. A quarter that has ended gains no calls, unless a change of zone brings it back, and then today's limit applies to it.

- An approval succeeds exactly when it's from the customer's manager, the request is waiting and hasn't changed since they saw it, the customer isn't paused, and the day is free (below).
- The screens and approvals count the places left in the same way. It's only tested that the book and the call cards show the count for the right customer and quarter, and split it correctly into approved and completed.
- Canceling an approved call gives exactly one place back.

If the server's own clock is set back into a quarter that had ended, a customer whose limit was lowered since can be over it. The book then says so, and no more can be approved in that quarter. It's proved that being over the limit blocks no edit that keeps their name and doesn't lower the limit.

### Time off and free days
A customer's *gap* is the fewest days from one of their calls to the next. No change puts a call that's approved for today or later in their time away, or nearer than the gap to another of their approved or completed calls, whether it's the call or the time off that changes (src/disturbance.stet). The exception is yesterday's call that a change of zone brings back, which may clash with time off that was added since.

A request, an approval or a move succeeds only for a free day: one from today to the end of next quarter, in a quarter that has a place left, when the customer isn't away, and at least their gap from each of their other approved or completed calls (src/free_days.stet).

Looking for the next free day always finds the first one, if there is one. The days that messages give are only tested: the next free day in a refusal or on a waiting request, and the clashing call's day when time off is refused.

### What every change keeps
These hold for every change that the server can make, and are also checked as each is saved (src/rules.stet):
- Only a customer's account manager approves a call, changes an approved call's day, or cancels it once that day has come.
- No call is approved or moved so that its quarter is over the limit, or for a day that has passed. No limit is lowered below what's booked in this quarter or a later one, and no change of zone brings back a quarter in which someone is over theirs.
- No call is approved for or moved to a day when its customer is away, or nearer than their gap to another of their approved or completed calls.
- Only its account manager changes a customer's gap or away periods. No gap is raised, and no period is added, so as to clash with a call that's approved for today or later.
- A call begins as a request from its deal's salesperson, and is completed only after approval. It never changes once it's completed, declined or canceled, and is never erased. But it shows its deal's buyer and value as they are now.
- No call is requested or approved with a paused customer, or requested with one whose manager is disabled or who has the name of that deal's buyer. Which spellings count as one name is only tested. A deal's buyer doesn't change while it has an approved or completed call.
- Only its account manager changes a customer, and only its salesperson a deal, except that an admin can change a customer's manager or a deal's outcome. Only an admin sets the time zone.
- A customer's contact details are added and deleted with them. A customer or a deal that has calls isn't deleted.
- Thanks are recorded only by the account manager, in their own name, for a completed call on a won deal, and only once for that call.

### Contact details
- Only nine of the server's queries and mutations can read saved contact details (src/main.stet). The server's other files, such as those that send mail, can't call those nine (package.stet).
- None of their replies or refusals depends on a customer's details, unless the caller is that customer's manager, or has an approved or completed call with them whose day is at most 30 days past (src/privacy.stet). An admin can make themselves the manager, by a handover.
- Those people do get that customer's details from the customer's page, and a salesperson gets them with such a call. That the lists of calls have them too is only tested.
- For the search on Customers, those people are sent the details that are saved now (src/book.stet). The page does the searching, so it's only tested that the right customers are found, that each is listed once, and that nobody is found by details that have been replaced (src/search.tests).

It's only tested that the details don't get out in another way: by being copied elsewhere as they're saved, by another query or mutation in the same file calling one of the nine, or by a reply that says whether they match a guess. Nothing checks how long a reply takes, or stops a manager from typing a phone number into a note.

### Suggestions
A salesperson gets suggestions for their deal unless the buyer's days are out of order, past or beyond next quarter, and then the answer is a refusal (src/matching.stet).
- A customer is suggested exactly when they share the deal's industry or product, don't have the buyer's name, aren't paused, have a free day among the buyer's, have no waiting, approved or completed call for that deal, and have a manager whom the roster (below) doesn't list as disabled.
- A customer who is kept out only by their manager, a pause or their free days is listed as spared, and nobody else is. So the buyer is in neither list. Each has the right reason, and any day that it gives is their next free one.
- The best fit comes first, and then the longest rest, except that those who are marked as *spoken for* come last. That mark is for a customer whose waiting requests could fill their places.
- Each one's fit, rest, first free day and places left in that day's quarter agree with what's saved.

It's only tested that nobody comes twice, which spellings count as the same, how ties are broken, who is marked as spoken for or as having declined, the order of those who are spared, and that an open page keeps up with the answer.

### Deals and calls
The check on opening or listing deals allows only a deal's salesperson or an admin. The check on opening a call allows just those and the customer's manager (src/access.stet). That the screens keep to those checks is only tested, and there are two exceptions on purpose: a call shows its buyer, product and value to the customer's manager, and Thanks shows everyone the buyer and value of each win that a customer helped with.

Marking a call as completed fails before its day. Closing a deal cancels calls so that it has no waiting request, and no approved call after today. That a closed deal then gets no new ones is only tested.

### What's only checked as it's saved
Only an admin sets or removes someone else's name, except that a change with nobody signed in, as when the server starts, may remove one whose account has gone. No customer is given another's name.

No admin's change leaves an invitation open whose known sender is disabled or is no longer an admin. That a withdrawn link fails is only tested, as is withdrawing those whose sender is unknown.

The roster is a copy of everyone's address and of who is disabled, for the queries to read (src/roster.stet). Each row that's written agrees with its account, and after an admin's change, every account has such a row. That the server fills it in as it starts is only tested.

### What's only tested
Everything else is only tested, including all of the page, the totals under Thanks, the emails and the accounts. So is the fact that an allowed change is accepted, other than an approval.

For that, src/story.tests plays made-up stories on both the server and a plain model of the company, with four people, three customers and five deals. The stories take calls through every step, pass time across quarters, change the zone, the limits and time off, close and reopen deals and change their buyers, pause, thank and hand over customers, and disable and enable people. Both have to accept the same steps, and agree on places, rest, time off, next free days, contacts, calls, suggestions and thanks. Other tests try races, stale screens, lost replies, crashes and strangers.

That a salesperson's address reads forward and stays in view is tested in Chromium alone, by where each letter is drawn (test/addresses.mjs). It tries made-up text in each field that a call shows, at four widths.

Each list is sent whole, and not a page at a time. The server is tried with 1,000 customers and 11,000 calls, of which 8,000 are with one customer who has 2,000 away periods, and src/growth.tests checks that the rows that a list reads grow no faster than the calls do.
