# Notes

## Open questions
There are none.

## Rules that always hold
1. Only a customer's account manager approves a call, or moves it to another day. Not even an admin can do it for them.
2. In this quarter and every later one, a customer's approved and completed calls never exceed their limit, whatever is done to the time zone. A quarter that has ended gains no calls, so it stays within the limit that it ended with.
3. A canceled call gives its place back. From an approved call's day on, only the account manager can cancel it, since it may have been held. A request takes no place until it's approved.
4. A call is completed only after it was approved. One that's completed, declined or canceled never changes again, and no call is ever erased.
5. A customer's contact details are shown only to their account manager, and to a salesperson who has an approved or completed call with them whose day is at most 30 days past, in the company's time zone. Those people always get them, and they're deleted with the customer.
6. Only its account manager changes a customer, though an admin can hand one over to another manager.
7. Only its salesperson changes a deal or requests a call for it, though an admin can record how it ended.
8. A customer is thanked only for a completed call on a deal that was won, only once for it, and only by their account manager.
9. Nobody joins by an invitation from someone who has since been disabled or demoted.
10. No call is requested with a customer whose manager is disabled.
11. No call is approved for or moved to a day when its customer is away, or nearer than their gap to another of their approved or completed calls.
12. Only a customer's account manager changes their time off, and never so as to clash with a call that's approved for today or later.
13. No change by a signed-in person who isn't an admin removes someone else's name.
14. A search lists each customer once, and always finds one whose own name, industry, product and manager have all of its words.
15. No customer is found by contact details that have since been replaced.
16. No call is requested with a customer who has the name of that deal's buyer.
17. A search never depends on contact details that the searcher may not see (rule 5).

## Other rules
### Who sees and does what
- Anyone can change their own name, even to a colleague's. Wherever a call names its salesperson on a screen, it also shows the address that they sign in with. Whatever anyone has typed, that reads forward and stays in view next to the name, which is cut off after two lines. A name in Arabic or Hebrew reads from the right.
- Nobody joins without an admin's invitation, and a visitor sees nothing.
- An invitation is that of the admin who last sent it. Disabling or demoting an admin withdraws those of theirs that haven't been accepted, and any whose sender is unknown. Enabling or promoting them brings none back. Someone who is only invited as an admin doesn't count as one for this.
- **Everyone** sees the book without its contact details: each customer's places, rest, time off and wins, with the buyer and value of those wins.
- **A salesperson** adds deals, requests calls for them and records how they ended. They don't see other people's open or lost deals.
- **An account manager** also lists customers, and sees every call with them, including its buyer and the deal's value.
- **An admin** also invites people, gives roles, sets the time zone, and sees every deal and its calls. They can hand a customer to themselves, and are then that customer's manager.

### Customers
- A customer can't be added or renamed to have another's name. Names, industries and products are compared without regard to case, extra spaces or invisible characters.
- The Industry and Product filters have one choice for all the spellings that count as the same, which counts and lists all of those customers. Like the forms, it has the spelling of whichever was added first. Each row shows its own.
- A paused customer isn't suggested, and no call with them can be requested or approved. Calls that were approved already stand.
- While a customer's manager is disabled, the customer is listed as spared and a new request is refused. The reason given is that they're waiting for a new account manager, even if they're also paused or full. Waiting requests and approved calls stay, and a waiting one says why nobody is answering. A handover, or enabling the manager, ends that.
- Having customers never prevents disabling. People shows how many a disabled person has to hand over.
- A customer or a deal can be deleted only if no call was ever requested for it.
- A customer is handed only to an account manager or an admin who can sign in, and their waiting requests go with them. Someone who still has customers can't be made a salesperson.
- A handover sends one email to each former manager and to the new one, but not to whoever made it, or to someone who is disabled when it's sent. It names the admin, the new manager and the customers that its reader lost or gained, as they were called at the time, and has no contact details. A customer who keeps their manager is left out. It's sent however long it was held up, even if the customers have gone back.

### Searching the customers
- Each word that's typed has to be part of the customer's name, industry, product or manager, or of their contact's name, email address or phone number, whatever its case or accents. The job title isn't searched. Paused customers are found too.
- A phone number is found as it was written, and as its digits run together. A word that has a digit, and otherwise only digits and the marks + - . / ( ), is also looked for in those by its digits alone. So "4155550142" and "415-555-0142" both find (415) 555-0142. A word that reads as a number with thousands separators, such as "1,000", is also looked for without them, in every column.
- If any of the words is in the contact, that person's name is shown under the customer's, even if the word is in the customer's own columns too.

### Time off
- A customer's *gap* is the fewest days from one call to the next, from 0 to 90. It starts at 0, which allows two calls on one day.
- An *away period* includes its first and last day. Periods may overlap, and can be removed. One that ends before it begins, or before today, is refused. One that has ended isn't shown, but is kept, since a change of time zone can bring its last day back.
- A larger gap or a new period is refused if it would clash with a call that's approved for today or later, and the refusal gives the earliest such call's day. The manager moves or cancels it first. A gap that's no larger is always accepted.
- Time off never blocks another edit or a change of time zone. A handover keeps it, and it's deleted with the customer.

### Free days
- A day is *free* for a customer if it's from today to the end of next quarter, its quarter has a place left, they aren't away, and it's at least the gap from each of their approved or completed calls, earlier or later, in any quarter. The call that's being moved doesn't count, for the gap or for the places.
- Requesting, approving and moving each need a free day. The refusal gives the first reason of these: the quarter is full, they're away, or it's too near another call. It gives the next free day after the one asked for, or says that there's none, and tells nothing of anyone else's deal. Every other refusal comes first.
- A waiting request whose day isn't free, or has passed, keeps waiting. Wherever it's shown it says so, and gives the next free day or says that there's none. The approval form starts on the one that it gave as the form was opened.

### Calls
- "Today" is in the company's time zone, which is UTC until an admin sets it.
- A request is refused if the deal already has a waiting, approved or completed call with that customer.
- A request for a customer with the buyer's name (rule 16) says that they're the buyer, whatever else is wrong with it, unless the deal has closed. The two are compared as customers' names are. A call goes on as usual if the names come to match later, and neither edit is refused for that.
- The salesperson or the account manager marks a call as completed, on its day or later.
- A waiting request is declined by the account manager, or canceled by its salesperson.
- Either of them can cancel an approved call before its day.
- While a salesperson may see a customer's contact details, they get the latest ones, on the customer's page and on each of their approved or completed calls with that customer. Afterward, the customer's page says that it takes a new approved call.
- A call shows only its latest note, so moving or canceling it replaces the one from its approval.
- The account manager is emailed about a request, and the salesperson about its answer or a new day. A cancellation is emailed to whichever of them didn't make it. No email has contact details or anyone's note.
- An email that's held up is dropped if its news is no longer true. One for the account manager goes to whoever has the customer when it's sent.

### Suggestions
- The salesperson chooses the first and last day that suit the buyer, which start as 7 and 30 days from today. Days that are out of order, past or beyond next quarter are refused. The refusal takes the place of the suggested and spared customers, even on a page that was opened while the days were acceptable.
- A customer with the buyer's name is neither suggested nor listed as spared for that deal.
- A customer is suggested only with a free day among those. The first one is shown with its quarter's places, and the request form starts on it.
- A customer with none is listed as spared, with their next free day after those dates, if any. One who is paused or needs a new manager is given that reason instead, and no day.
- A suggested customer is *spoken for* if their waiting requests in that first free day's quarter, for today or later, are at least as many as its places left. They're marked, and come after everyone who isn't, whatever their fit. They can still be asked.
- Rest is counted from a customer's latest approved or completed call. Someone who has never had one comes first, and someone with a call still to come goes last.
- Between two who have rested equally long, the one with fewer waiting requests comes first, and then they go by name.
- Someone who was declined for a deal keeps their position for it, but is marked, and the next one is highlighted.

### Deals
- Values are in whole US dollars.
- Closing a deal cancels its waiting requests, and its approved calls after today. An approved call for today or earlier stays, since it may have been held. Reopening a deal brings no call back.
- A deal's buyer can't be changed while it has an approved or completed call, since that's who the customer agreed to talk to.

### Decided by the owner
- A call counts in the calendar quarter of the day that it's booked for, whenever it was approved. There are no fiscal quarters.
- A limit below what's already booked is refused until enough calls are canceled. If they've been held, the manager can pause the customer until the next quarter.
- A quarter that has ended is held to the limit that the customer had as it ended, and doesn't stand in the way of a lower one.
- A change of time zone may bring back a quarter that has ended, and today's limits then apply to it. If that would put a customer over their limit, the change is refused until enough calls are canceled or the quarter has ended in that zone too.
- The server's clock is trusted not to go back a quarter.
- Only the account manager cancels an approved call from its day on, even one that fell through (rule 3).
- A match has the same industry and the same product. Customers who share only one are offered after those, product first.
- Every customer who completed a call for a deal that was won is credited with its whole value.
- An account manager may sell too, and approves a call with their own customer even if the deal is theirs.
- A paused customer's manager may move their call, even from a day that has passed or into next quarter.
- Requests aren't capped.
- If any admin is disabled when the server starts, it withdraws the invitations whose sender is unknown. A demotion from before senders were recorded, or a disabling that was undone, left no trace, and withdraws none.
- Emails give only names, as do the screens for a deal's salesperson and a customer's manager.
- The next free day only looks forward, so there may be no later one while an earlier day is free.
- It's fine that the next free day can hint at the day of another call.
- A colleague who may not see a contact can't find the customer by it, even an admin (rule 17).
- An email about a call is given up after about three days, and names the buyer as it was. The call itself shows its deal's latest buyer and value.
- A change of time zone can bring back yesterday.
- A waiting request doesn't say that its customer is paused, or that its salesperson is disabled.
