# Reviews

## January 8, 2027, at 0fbcd89

### What I tried
- **The built server:** a stranger, repeated invitations, 30 approvals at once for three places, one request sent ten times at once, two admins disabling each other at once, restarts after a kill, every time zone, the years 0 and 9999, and control characters in the names that are mailed.
- **A large book:** 5,000 customers with the longest names, 2,000 calls for one deal, and a handover of all 5,000. Each list, and the handover, took about 0.2 seconds at most.
- **The page, in Chromium:** about 40 searches with accents, other scripts and pasted phone numbers, the filters, a hidden column, changes under an open dialog, a lost reply, Back after a call was canceled, and a hidden tab across a restart.
- **Time:** mail outages, a clock that's set back, and zones that bring back a day or a quarter.

I found no way to see a contact without leave, to go over a limit or to lose a saved row. I found two bugs, both small and both on Customers.

### Bugs
1. **The Industry and Product filters leave out customers whose industry or product was typed differently.**
   - Input: Mia adds Acme in "Retail", Birch in "retail", and Cedar in "Retail " with a space at the end. On Customers, she filters by the industry Retail.
   - Right answer: one choice, Retail, which lists all three. NOTES.md says that industries and products "are compared without regard to case, extra spaces or invisible characters". The forms do offer it once, and a Retail deal's suggestions do have all three.
   - What it did: the filter offered "retail", "Retail" and "Retail", and each listed one customer. The last two look the same. Product did likewise with "Payroll", "payroll" and "Payroll ". So an admin who filters and ticks all for a handover would leave customers behind.

2. **A contact isn't found by their address if its domain has an accent.**
   - Input: in Chromium, Mia adds Acme with the contact Dana Reyes, and types dana@müller.example as the address. On Customers, she searches for "dana@müller.example", "müller" or "muller".
   - Right answer: each finds Acme, with Dana Reyes under its name. NOTES.md says that a word is found in the contact's email address, "whatever its case or accents".
   - What it did: the form took the address with no warning, and each search found nobody. Acme's page gives the address as dana@xn--mller-kva.example, and "mller" finds it.

### For the owner to decide
I saw each of these, and each could be what you want.
- **Should an email about a call outlast a long outage?** Sam's request was mailed to Mia after the relay had been down for 70 hours. After 80 it never was, though it was still waiting. NOTES.md only says that news that's no longer true is dropped, and a handover's email waits however long it takes. The request does stay on her Calls screen.
- **Should a change of time zone undo the start of a day?** A call is approved for March 2. At 09:00 UTC that day an admin sets the zone to Pacific/Pago_Pago, where it's March 1. Sam can then cancel it and free its place, though it may have been held (rule 3). The same change can bring back yesterday's approved call inside an away period that was added since, and its card gives no warning.
- **Should a call keep the buyer and value that it had?** Mia declines a call with Initech, and Sam changes that deal's buyer to Rival. Her declined call now names Rival, whom she was never asked about. He can also change a won deal's value, which changes what Thanks credits the customer with.
- **Should a number be found as a phone shows it?** For the saved number +1 (415) 555-0142, "14155550142" finds the customer, but "+14155550142" finds nobody. That follows NOTES.md, as does its own example of "415-555-0142", but someone who pastes a caller's number will think that they aren't in the book.

## January 8, 2027, again, at aa18f12

### What I tried
I looked where the review above didn't, and didn't try its findings again.
- **Accounts and mail:** invitations that were resent, expired or disabled, odd addresses, ADMIN_EMAIL set to a member or an invitee, a changed password, a relay that refuses one reader, and a start with no mail settings.
- **Saved data:** an upgrade from the build at b8065e5, killed with mail waiting, and then going back to it. Also a second server on the same folder, and an emptied data file. Nothing was lost without a warning.
- **The page, in Chromium:** Deals, Past calls, Settings and the forms, with double clicks, two edits at once, a reload while typing, Back after signing out, other locales and zones, odd amounts, and long names on a phone. In a scene, I left dialogs open as a quarter ended.
- **A large book, in Chromium:** 3,000 customers, 1,500 calls and 30 open tabs. The slowest screen took 1.2 seconds, and a handover of all 3,000 was mailed in full.
- **Not tried:** the Dockerfile and out/backup, since `stet deploy docker` needs a tool that this machine lacks.

I found two small bugs, both on the page. Neither loses data or gets past the server's rules.

### Bugs
1. **A salesperson can still make his call read as a colleague's.**
   - Input: Sam renames himself "(moc.elpmaxe@eus) euS yb detseuqeR". He adds a $50,000 deal whose product is "Payroll" followed by the invisible character U+202E, and requests a call with Acme, which is still suggested. Mia opens Calls.
   - Right answer: the card shows sam@example.com so that she can read it. NOTES.md says that wherever a call names its salesperson, "it also shows the address that they sign in with". The same character in a name is already made harmless.
   - What it did: in Chromium, the card read "Payroll· (moc.elpmaxe@mas) Requested by Sue (sue@example.com) yb detseuqeR · 000,05$ ·". It looks odd, but the only name and address that read forward are Sue's, and approving it would give Sam the contact details.
   - Another way: he takes the name "Sue (sue@example.com)" followed by 75 em spaces (U+2003). In a window 1,280 pixels wide, Mia's Past calls gave the salesperson as "Sue (sue@example.com)", with his own address out of sight unless she scrolled sideways. A card does show his, two lines below Sue's.

2. **On an open deal, the suggestions freeze once the buyer's first day has passed.**
   - Input: on January 8, Sam chooses January 8 as the buyer's first and last day, and is offered Acme and Birch. He leaves the page open until it's January 9. Mia then pauses Acme, and he requests a call with Birch. I ended the day by a change of zone in Chromium, and saw the list freeze at a plain midnight in a scene.
   - Right answer: the refusal takes the place of the list, as it does after a reload. NOTES.md says that days that are past are refused, and that a paused customer isn't suggested.
   - What it did: a notice with a Dismiss button said "The first day has passed", but the list stayed. It went on offering both as "Free on January 8", even with Acme paused and his request to Birch shown just above.

### For the owner to decide
I saw each of these, and each could be what you want.
- **Should a request outlive its salesperson?** An admin disables Sam while his request waits. Neither Mia's card nor her approval form says that he has left, and her approval takes one of the customer's places for a call that he can't arrange. Only Mia's canceling it, or an admin's closing the deal, would give that back.
- **Should a waiting request say that its customer is paused?** Mia pauses Acme while Sam's request waits. Their cards don't mention it, and once its day has passed, both say "The next free day is March 5". Approving it for that day is refused. A request does say why it waits if the manager is disabled.
- **Should a held-up email name the buyer as it is now?** While the mail is down, Sam requests a call for Initech, and changes the buyer to Rival. Mia is then mailed "Sam requested a call: Acme with Initech", though the request that she can approve is for Rival.
