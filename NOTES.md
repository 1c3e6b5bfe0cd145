# Notes

## Rules that always hold
1. Only a customer's account manager approves a call, or moves it to another day. Not even an admin can do it for them.
2. In this quarter and every later one, a customer's approved and completed calls never exceed their limit. A call counts in the calendar quarter of the day that it's booked for, whenever it was approved.
   - A limit below what's booked is refused until enough calls are canceled. If they've been held, the manager can pause the customer instead.
   - A quarter that has ended gains no calls. It stays within the limit that it ended with, and doesn't stand in the way of a lower one.
   - A change of time zone can bring back yesterday, and so a quarter, to which today's limits then apply. If that would put a customer over theirs, the change is refused.
   - The server's clock is trusted not to go back a quarter.
3. A request takes no place until it's approved, and a canceled call gives its place back. From an approved call's day on, only the account manager can cancel it, even if it fell through, since it may have been held.
4. A call is completed only after it was approved. One that's completed, declined or canceled never changes again, and no call is ever erased.
5. A customer's contact details are shown only to their account manager, and to a salesperson who has an approved or completed call with them whose day is at most 30 days past, in the company's time zone. Those people always get them, and nobody else's search depends on them, not even an admin's. They're deleted with the customer.
6. Only its account manager changes a customer or their time off, though an admin can hand one over to another manager.
7. Only its salesperson changes a deal or requests a call for it, though an admin can record how it ended.
8. No call is requested with a customer whose manager is disabled, or who has the name of that deal's buyer.
9. No call is approved for or moved to a day when its customer is away, or nearer than their gap to another of their approved or completed calls. No change of time off clashes with a call that's approved for today or later.
10. A customer is thanked only for a completed call on a deal that was won, only once for it, and only by their account manager.
11. Nobody joins without an admin's invitation, or by one from someone who has since been disabled or demoted.
12. No change by a signed-in person who isn't an admin removes someone else's name.
13. A search lists each customer once, and always finds one whose own name, industry, product and manager have all of its words. It finds nobody by contact details that have since been replaced.

## Other rules
README.md says what a gap and a free day are, who is suggested and in what order, and what closing a deal does.

### Who sees and does what
- A visitor sees nothing. Everyone who is signed in sees each customer's places, rest and time off.
- An account manager may sell too, and approves a call with their own customer even if the deal is theirs.
- Anyone can change their own name, even to a colleague's. So wherever a call names its salesperson on a screen, it also shows the address that they sign in with. Whatever anyone has typed, that reads forward and stays in view next to the name, which is cut off after two lines. A name in Arabic or Hebrew reads from the right. A deal's salesperson and a customer's manager are shown by name alone, as is everyone in an email.

### Invitations
- An invitation is that of the admin who last sent it. Disabling or demoting an admin withdraws those of theirs that haven't been accepted, and any whose sender is unknown. Enabling or promoting them brings none back. Someone who is only invited as an admin doesn't count as one for this.
- If any admin is disabled when the server starts, it withdraws the invitations whose sender is unknown.

### Customers
- Names, industries and products are compared without regard to case, extra spaces or invisible characters.
- The Industry and Product filters have one choice for all the spellings that count as the same, which counts and lists all of those customers. Like the forms, it has the spelling of whichever was added first. Each row shows its own.
- A paused customer's approved calls stand, and their manager may move one, even from a day that has passed or into next quarter.
- While a customer's manager is disabled, the customer is listed as spared. That, and the refusal of a request, say that they're waiting for a new account manager, even if they're also paused or full. Waiting requests and approved calls stay, and a waiting one says why nobody is answering. A handover, or enabling the manager, ends that.
- Having customers never prevents disabling. People shows how many a disabled person has to hand over.
- A customer is handed only to an account manager or an admin who can sign in, and their waiting requests and time off go with them. Someone who still has customers can't be made a salesperson.

### Searching the customers
- Each word that's typed has to be part of the customer's name, industry, product or manager, or of their contact's name, email address or phone number, whatever its case or accents. The job title isn't searched. Paused customers are found too.
- A phone number is found as it was written, and as its digits run together. A word that has a digit, and otherwise only digits and the marks + - . / ( ), is also looked for in those by its digits alone. So "4155550142" and "415-555-0142" both find (415) 555-0142. A word that reads as a number with thousands separators, such as "1,000", is also looked for without them, in every column.
- If any of the words is in the contact, that person's name is shown under the customer's, even if the word is in the customer's own columns too.

### Time off
- A gap is from 0 to 90 days. It starts at 0, which allows two calls on one day. One that's no larger than before is always accepted.
- An away period includes its first and last day. Periods may overlap, and can be removed. One that ends before it begins, or before today, is refused. One that has ended isn't shown, but is kept, since a change of time zone can bring its last day back.
- If a larger gap or a new period clashes with calls (rule 9), the refusal gives the earliest one's day. The manager moves or cancels it first.
- Time off never blocks another edit or a change of time zone, and it's deleted with the customer.

### Free days
- A call that's being moved doesn't count against its new day, for the gap or for the places. Every other approved or completed call counts for the gap, earlier or later, in any quarter.
- If a day isn't free, the refusal gives the first reason of these: the quarter is full, they're away, or it's too near another call. Every other refusal comes first.
- It also gives the next free day after the one asked for, or says that there's none, even if an earlier day is free. That may hint at the day of another call, but it tells nothing else of anyone's deal.
- A waiting request whose day isn't free, or has passed, keeps waiting. Wherever it's shown it says so, and gives the next free day or says that there's none. The approval form starts on the one that it gave as the form was opened.

### Calls
- Requests aren't capped, but one is refused if the deal already has a waiting, approved or completed call with that customer.
- A request for a customer with the buyer's name (rule 8) says that they're the buyer, whatever else is wrong with it, unless the deal has closed. A call goes on as usual if the names come to match later, and neither edit is refused for that.
- A waiting request is declined by the account manager, or canceled by its salesperson. Either of them can cancel an approved call before its day, or mark it as completed from then on.
- While a salesperson may see a customer's contact details, they get the latest ones on each of their approved or completed calls with that customer. Afterward, the customer's page says that it takes a new approved call.
- A call shows only its latest note, so moving or canceling it replaces the one from its approval.

### Emails
- The account manager is emailed about a request, and the salesperson about its answer or a new day. A cancellation is emailed to whichever of them didn't make it. No email has contact details or anyone's note.
- An email about a call that's held up is dropped if its news is no longer true, or after about three days. It names the buyer as it was, and one for the account manager goes to whoever has the customer when it's sent.
- A handover sends one email to each former manager and to the new one, but not to whoever made it, or to someone who is disabled when it's sent. It names the admin, the new manager and the customers that its reader lost or gained, as they were called at the time. A customer who keeps their manager is left out. It's sent however long it was held up, even if the customers have gone back.

### Suggestions
- The buyer's first and last day start as 7 and 30 days from today. If they're refused, that takes the place of the suggested and spared customers, even on a page that was opened while they were acceptable.
- The best fit is a customer with the deal's industry and product, then one with just its product, and then one with just its industry.
- A suggestion shows the first free day among the buyer's, with its quarter's places, and the request form starts on it.
- A customer with no such day is listed as spared, with their next free day after those dates, if any. One who needs a new manager or is paused is given that reason instead, and no day.
- A customer is spoken for if their waiting requests in that first free day's quarter, for today or later, are at least as many as its places left. They can still be asked.
- Rest is counted from a customer's latest approved or completed call. Someone who has never had one comes first, and someone with a call still to come goes last.
- Between two who have rested equally long, the one with fewer waiting requests comes first, and then they go by name.
- Someone who was declined for a deal keeps their position for it, but is marked, and the next one is highlighted.

### Deals
- Values are in whole US dollars. Every customer who completed a call for a deal that was won is credited with its whole value.
- When a deal closes, a call that's approved for today or earlier stays, since it may have been held. Reopening a deal brings no call back.
