# Reviews

## January 8, 2027, at 0fbcd89

### What I tried
- **The built server:** a stranger, repeated invitations, 30 approvals at once for three places, one request sent ten times at once, two admins disabling each other at once, restarts after a kill, every time zone, the years 0 and 9999, and control characters in the names that are mailed.
- **A large book:** 5,000 customers with the longest names, 2,000 calls for one deal, and a handover of all 5,000. Each list, and the handover, took about 0.2 seconds at most.
- **The page, in Chromium:** about 40 searches with accents, other scripts and pasted phone numbers, the filters, a hidden column, changes under an open dialog, a lost reply, Back after a call was canceled, and a hidden tab across a restart.
- **Time:** mail outages, a clock that's set back, and zones that bring back a day or a quarter.

I found no way to see a contact without leave, to go over a limit or to lose a saved row. I found two bugs, both small and both on Customers.

### Bugs
1. **The Industry and Product filters leave out customers whose industry or product was typed differently.**
   - Input: Mia adds Acme in "Retail", Birch in "retail", and Cedar in "Retail " with a space at the end. On Customers, she filters by the industry Retail.
   - Right answer: one choice, Retail, which lists all three. NOTES.md says that industries and products "are compared without regard to case, extra spaces or invisible characters". The forms do offer it once, and a Retail deal's suggestions do have all three.
   - What it did: the filter offered "retail", "Retail" and "Retail", and each listed one customer. The last two look the same. Product did likewise with "Payroll", "payroll" and "Payroll ". So an admin who filters and ticks all for a handover would leave customers behind.

2. **A contact isn't found by their address if its domain has an accent.**
   - Input: in Chromium, Mia adds Acme with the contact Dana Reyes, and types dana@müller.example as the address. On Customers, she searches for "dana@müller.example", "müller" or "muller".
   - Right answer: each finds Acme, with Dana Reyes under its name. NOTES.md says that a word is found in the contact's email address, "whatever its case or accents".
   - What it did: the form took the address with no warning, and each search found nobody. Acme's page gives the address as dana@xn--mller-kva.example, and "mller" finds it.

### For the owner to decide
I saw each of these, and each could be what you want.
- **Should an email about a call outlast a long outage?** Sam's request was mailed to Mia after the relay had been down for 70 hours. After 80 it never was, though it was still waiting. NOTES.md only says that news that's no longer true is dropped, and a handover's email waits however long it takes. The request does stay on her Calls screen.
- **Should a change of time zone undo the start of a day?** A call is approved for March 2. At 09:00 UTC that day an admin sets the zone to Pacific/Pago_Pago, where it's March 1. Sam can then cancel it and free its place, though it may have been held (rule 3). The same change can bring back yesterday's approved call inside an away period that was added since, and its card gives no warning.
- **Should a call keep the buyer and value that it had?** Mia declines a call with Initech, and Sam changes that deal's buyer to Rival. Her declined call now names Rival, whom she was never asked about. He can also change a won deal's value, which changes what Thanks credits the customer with.
- **Should a number be found as a phone shows it?** For the saved number +1 (415) 555-0142, "14155550142" finds the customer, but "+14155550142" finds nobody. That follows NOTES.md, as does its own example of "415-555-0142", but someone who pastes a caller's number will think that they aren't in the book.
