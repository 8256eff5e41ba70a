# Notes

## Rules that always hold
Who may see and do what:
- A **visitor** can only join, sign in or reset a password.
- A **resident** sees the estate's blocks, floors and flat names. Once confirmed, they see their own flat's fittings and order them. They see and cancel only their own orders, see those orders' returns, and never learn who lives elsewhere or what the clerks have noted.
- A **clerk** sees everything. Clerks fill orders, take orders at the counter, take parts back, put parts back or write them off, count stock, record exceptions, and confirm residents or move them out. They can also invite a resident, or disable one's account.
- A **manager** does what a clerk does, takes parts back at any time, keeps the parts, fittings, layouts and blocks, and gives out roles.
- Nobody joins the office by the invitation of a manager who has since been disabled or demoted.

Finding the part:
- A flat's own exception always overrides its layout. It says what's really fitted, so it's never mirrored.
- In a mirrored flat, left becomes right and right becomes left. A part that comes in one version stays as it is, and no part changes its size.
- No flat has two layouts. A run fits its block, and names a layout that exists.
- A flat stays in its block while it has an exception, or a resident who is confirmed or waiting.
- A layout or an exception only names a part that exists, that suits the fitting, and that comes in that hand.
- No two parts share a number, and a part's numbers never change. A part can't be deleted while it's in stock, on an open order or waiting to be put back.

Orders:
- A resident orders only for their own flat, and only the office can confirm which flat that is. The office orders for a resident only to replace a return, and only while they live in the flat.
- An order is for the part that the records give at that moment, which is the part and the price that the person was shown.
- An open order whose part differs in number or size from the flat's is always flagged, and never changes unasked. The part changes only when the resident agrees, or a clerk for an order taken at the counter, and the order's history then says so.
- Someone who has moved out can't switch or keep an order's part, and doesn't learn what is done to the flat afterward, in the app or by mail.
- A mail never changes an order, and never has a clerk's note.
- No outage loses a mail about an order while it's still true.
- A mail about a correction is true when it's sent, and a change that's refused sends none.
- An order starts as placed, and only the office marks it ready and then collected. Its history says truly what each step was, who took it and when.
- An order that has been collected or cancelled never changes again, and no order is deleted.
- Every part that's set aside is still held for its order, collected, waiting to be put back, or else put back or written off exactly once.
- Every line in "To put back" leaves at most once, and goes into stock only if it's the size, kind and hand that its number has then.
- The counter never sets aside more than is on the shelf. The stock changes only when the office sets parts aside, puts them back or counts them, apart from an estate's opening stock.

Returns:
- Only the office takes parts back, and only from a collected order. A clerk has 30 days of 24 hours from its collection.
- No order ever has more parts taken back than were collected, or more refunded than was paid. A refund is the quantity times the price on the order.
- A return is never edited or deleted, and its note is for the office alone.
- Every part that's taken back is waiting to be put back, or else put back or written off exactly once.
- A return, its exception and its replacement are saved together or not at all.

Searching:
- A flat's whole address finds all of that flat's rows, and no other flat's. A short address that could be two flats lists both, as "111 Tower 2" does in a block with flats 1 and 11.

## Other rules
- An invitation to the office is withdrawn with the manager who sent it, even as a resident's, and with any who raised its role. Lowering its role doesn't count. A removed manager's invitation to be a resident stays, and another manager may then raise it. Inviting someone again replaces their invitation, which is then only the new sender's. Disabling or demoting someone who hasn't accepted withdraws nothing, and nor does an upgrade.
- A resident names their flat, and can't see its fittings or order until a clerk has confirmed that against the office's own register.
- A clerk may take an order for any flat, under the name of whoever came to the counter, who needs no account.
- An account has one flat, and several accounts may share one. A confirmed resident who moves has a clerk move them out first.
- Beside each newcomer, a clerk sees everyone who is already confirmed in that flat, and since when, and can move each out. Confirming never moves anyone out.
- Someone who has moved out keeps their orders and may cancel them. Clerks see that they've gone.
- An order is for 1 to 20 of one part, and is paid for when it's collected. Orders are numbered in turn from 1001, so a resident can tell how many the estate has had.
- An account can place 100 orders in any 24 hours, counting those that it cancels. Orders taken at the counter have no limit, and the limit neither counts nor refuses a replacement.
- A part that's out of stock can still be ordered. Nothing is reserved until a clerk sets it aside. A resident sees whether a part is in stock but not how many there are, so they can tell when the last one has gone.
- A resident may cancel until they've collected. A clerk who cancels has to give a reason, which the resident sees.
- A correction leaves an order as it is. The resident and the clerks are shown both parts, and the resident switches or keeps theirs. Their latest "Keep" stands if the same correction is undone and made again.
- Switching to a corrected part takes that part's current price, and the order has to be filled again. Any change to a part's size is a correction, even a respelling, but a new name or price isn't.
- "Keep" answers only the number and the size that were shown. One from before sizes were recorded answers the size that the part had at the upgrade.
- When a ready order is cancelled or switched, its parts get a line in the counter's tray "To put back", oldest first, which only the office sees. Until a clerk presses "Put back", they can't fill an order, aren't "In stock" and are left out of a count. Putting back doesn't change the order, and a second clerk who presses is told that it's been done. Orders that were cancelled or switched before the tray existed have no line.
- A line whose size, kind or hand isn't what its number has today offers "Write off" in place of "Put back". A new name or price makes no difference. Writing off removes the line, and changes no stock, order or return, so the return isn't marked as written off. Each press is judged as it reaches the server, and is refused if the line then needs the other button.
- A count is refused if the number on the shelf isn't what it was when the form was opened, whether or not anything had been typed. The form says what it is now, and takes the next count against that number. That count has to be typed afresh, so a second press doesn't save the old one. Changes that cancel out leave the number the same, so they don't refuse a count.
- An order can have several returns, each for "Didn't fit", "Faulty" or "Not needed". It stays collected, with the same total and history. Its resident, even a former one, sees each return's time, clerk, quantity, reason and refund.
- A return is written off if it's faulty, or if its number is no longer sold at that moment. Any other leaves one line in "To put back". Only the office is told which.
- With "Didn't fit", the clerk may record an exception for the order's flat and fitting. Like any exception it needs a note, which is apart from the return's own.
- With "Didn't fit" or "Faulty", the clerk may order a replacement. It's a new order for the quantity returned, of the part that the records give after that exception, at today's price. It's the resident's own, or a counter order under the same name, and its history names the clerk. The two orders link to each other.
- A replacement is refused if the resident no longer lives in the flat, or the records give no part. After "Didn't fit" it's also refused if it has the returned part's number and size.
- A return is refused if the order's returns, the exception that it would replace, or its replacement's part or price have changed since they were shown. It doesn't depend on the flat's records unless it has an exception or a replacement, so parts can come back after their fitting or their flat has been deleted.
- The counter's "Returns" lists every return, newest first, whichever day is picked. It's searched by order, customer, flat and part, as the other tabs are.
- A day's money is what was taken for the orders collected on that day, less the refunds made on it. Days, and the times in "Returns", go by Hong Kong time. An order's own page gives times by the reader's clock.
- A clerk may fill an order whose correction hasn't been decided, after a warning.
- A resident is mailed when their order is ready, and if the office cancels it. A mail that's held up is dropped if the order has moved on meanwhile.
- A resident is mailed when any change to the records gives their open order a correction, or makes it a correction to another number or size, or to no part. That includes one that was undone and is made again. Each order gets its own mail, in both languages, with the number and size of both parts and a link.
- Someone who has moved out isn't mailed about a correction. Clerks still see their order under "To check".
- No mail is sent for a correction that the latest "Keep" answers, that's on a counter order, or that was there before such mail began. Nor is one sent for a correction made while the resident was moved out, even if they're confirmed there again. A disabled account is still mailed, as it is about its orders, until a clerk moves it out.
- A mail about a correction that's held up is dropped if the order has been collected or cancelled, the correction has been decided, undone or replaced, or the resident has moved out. So an outage leaves at most one for each order.
- In every counter tab and under Residents, a whole address is one such as "Flat B, 12/F, Tower 2" or "12B Tower 2", or in Chinese "海景樓 12樓 B室", with the block first or last. Case, accents and commas make no difference, so nor do they tell two blocks apart. "Flat B, 12/F" lists that flat in each block, and other words beside it narrow that list.
- An address goes by the blocks' names as they are today, so it finds orders from before its block was renamed. An old name that no block has now finds the orders that show it.
- A search matches a floor's number only whole, so "2B", "2/F" and "2樓" don't find 12/F. Both screens find an address in either language, whatever the browser's, and the counter finds a hand in either. Any piece of a name, a part or an order's number matches, so a bare number such as "201" may find those too.
- An exception can name another part, add a fitting that the layout lacks, or say that the counter has no part.
- Every floor of a block has the same flat names, and floor 0 is G/F. A flat that's in no run has only its exceptions.
- No two blocks, layouts, or fittings in one room have names that read the same, in English or in Chinese. A name with no Chinese is shown in English.
- Nothing is deleted if someone has changed it since it was shown. The person is told, and can press again.
- The rooms and the kinds of part are fixed lists.
- The office's own screens, the mail about accounts and some rare error messages are only in English. In a browser that's set to Chinese, those screens still write addresses, hands and the other words that residents see in Chinese.
