# Notes

These rules add to the four in SPEC.md. README.md has the limits.

## Rules that always hold
Who may see and do what:
- A **visitor** can only join, sign in or reset a password.
- A **resident** sees the estate's blocks, floors and flat names. Once the office has confirmed their flat, they see its fittings and order them. They see and cancel only their own orders, see those orders' returns, and never learn who lives elsewhere or what the clerks have noted.
- Someone who has **moved out** still sees their orders and returns, and may cancel. They can't switch or keep a part, or have a replacement, and don't learn what is done to the flat afterward, in the app or by mail.
- A **clerk** sees everything. Clerks fill orders, take orders at the counter, take parts back, put parts back or write them off, count stock, record exceptions, and confirm residents or move them out. They can also invite a resident, or disable one's account.
- A **manager** does what a clerk does, keeps the parts, fittings, layouts and blocks, gives out roles, and can demote or disable another manager.
- Nobody joins the office by the invitation of a manager who has since been disabled or demoted, even one who has been restored.

The records:
- An exception says what's really fitted, so it's never mirrored. Mirroring never changes a size.
- No flat has two layouts. A run fits its block, and names a layout that exists.
- A flat stays in its block while it has an exception, or a resident who is confirmed or waiting.
- A layout or an exception only names a part that exists, that suits the fitting, and that comes in that hand.
- No two parts share a number, and a part's numbers never change. A part can't be deleted while it's in stock, on an open order or waiting to be put back.

Orders:
- An order is for the part that the records give at that moment, which is the part and the price that the person was shown.
- The office orders in a resident's name only to replace a return.
- An open order whose part differs in number or size from the flat's has a *correction*, and is always flagged. Its part changes only when the resident switches it, or a clerk for an order taken at the counter.
- An order starts as placed, and only the office marks it ready and then collected. Its history says truly what each step was, who took it and when.
- An order that has been collected or cancelled never changes again, and no order is deleted.

Returns:
- Only the office takes parts back, and only from a collected order. A clerk has 30 days of 24 hours from its collection, and a manager has no limit.
- No order ever has more parts taken back than were collected, or more refunded than was paid. A refund is the quantity times the price on the order.
- A return is never edited or deleted, and its note is for the office alone.
- A return, its exception and its replacement are saved together or not at all.

The stock and the tray "To put back":
- Every part that's set aside or taken back is held for its order, with its customer, waiting in the tray, or else put back or written off exactly once.
- A line in the tray goes into stock only if it's the size, kind and hand that its number has then, and is written off only if it isn't.
- The counter never sets aside more than is on the shelf. The stock changes only when the office sets parts aside, puts them back or counts them, apart from an estate's opening stock.

Mail:
- A mail never changes an order or has a clerk's note, and a change that's refused sends none.
- No outage loses a mail about an order while it's still true. A mail about a correction is true when it's sent.

Searching:
- A flat's whole address finds all of that flat's rows, and no other flat's. A short address that could be two flats lists both, as "111 Tower 2" does in a block with flats 1 and 11.

## Other rules
People:
- An invitation to the office is withdrawn with the manager who sent it, even as a resident's, and with any who raised its role. Lowering its role doesn't count. A removed manager's invitation to be a resident stays, and another manager may then raise it. Inviting someone again replaces their invitation, which is then only the new sender's. Disabling or demoting someone who hasn't accepted withdraws nothing.
- A resident names their flat, and a clerk checks that against the office's own register. An account has one flat, and several accounts may share one.
- Only a clerk's "Move out" ends a confirmed stay, so a resident who moves needs that first. Beside each newcomer, a clerk sees who is already confirmed in that flat, and since when, and can move each out. A former resident's open orders are marked for the clerks, and still come under "To check".

The records:
- An exception can name another part, add a fitting that the layout lacks, or say that the counter has no part. It needs a note.
- Floor 0 is G/F. A flat that's in no run has only its exceptions.
- No two blocks, layouts, or fittings in one room have names that read the same, in English or in Chinese. A name with no Chinese is shown in English.
- Nothing is deleted if someone has changed it since it was shown. The person is told, and can press again.

Orders:
- An order is for 1 to 20 of one part, and is paid for when it's collected. Orders are numbered in turn from 1001.
- A clerk may take an order for any flat, under the name of whoever came to the counter, who needs no account.
- An account's 100 orders in 24 hours include those that it cancels. Orders taken at the counter have no limit, and the limit neither counts nor refuses a replacement.
- A part that's out of stock can still be ordered. Nothing is reserved until a clerk sets it aside. A resident sees whether a part is in stock, but not how many there are.
- A resident may cancel until they've collected. A clerk who cancels has to give a reason, which the resident sees.

Corrections:
- Any change to a part's size is a correction, even a respelling, but a new name or price isn't.
- The resident and the clerks are shown both parts, and the resident switches or keeps theirs. Until then, a clerk may fill the order after a warning.
- Switching takes the new part's current price, and the order has to be filled again.
- "Keep" answers only the number and the size that were shown. If it's the latest decision, it stands when the same correction is undone and made again.

Returns:
- An order can have several returns, each for "Didn't fit", "Faulty" or "Not needed". It stays collected, with the same total and history. Its resident sees each return's time, clerk, quantity, reason and refund.
- A return is written off if it's faulty, or if its number is no longer sold at that moment. Only the office is told that.
- With "Didn't fit", the clerk may record an exception for the order's flat and fitting. Its note is apart from the return's own.
- With "Didn't fit" or "Faulty", the clerk may order a replacement. It's a new order for the quantity returned, of the part that the records give after that exception, at today's price. It's the resident's own, or a counter order under the same name, and its history names the clerk. The two orders link to each other.
- A replacement is refused if the records give no part. After "Didn't fit" it's also refused if it has the returned part's number and size.
- A return is refused if the order's returns, the exception that it would replace, or its replacement's part or price have changed since they were shown. It doesn't depend on the flat's records unless it has an exception or a replacement, so parts can come back after their fitting or their flat has been deleted.
- The counter's "Returns" lists every return, newest first, whichever day is picked.
- A day's money is what was taken for the orders collected on that day, less the refunds made on it. Days, and the times in "Returns", go by Hong Kong time. An order's own page gives times by the reader's clock.

The stock and the tray:
- A ready order that's cancelled or switched leaves one line in the tray, and so does a return that isn't written off. Only the office sees the lines, oldest first. Their parts can't fill an order, aren't "In stock" and are left out of a count.
- Each line offers either "Put back" or "Write off", and a new name or price makes no difference to which. Neither changes an order or a return, so a return isn't marked when its line is written off. A press is refused if the line has already gone, or needs the other button by the time that it reaches the server.
- A count is refused if the number on the shelf isn't what it was when the form was opened, whether or not anything had been typed. Changes that cancel out don't refuse it. The form then gives the new number, and takes the next count against that. It has to be typed afresh.

Mail:
- A resident is mailed, in both languages and with a link, when their order is ready, when the office cancels it, and when it gets a correction. A disabled account is still mailed, and a counter order has no mail.
- A correction is mailed for each order, with the number and size of both parts. It's mailed again if it becomes another number, another size or no part, or is undone and made again, unless "Keep" answers it.
- A mail that's held up is dropped once it's no longer true. For "ready", that's when the order moves on. For a correction, it's when the order is collected or cancelled, the correction is decided, undone or replaced, or the resident moves out, so an outage leaves at most one for each order.

Searching, in every counter tab and under Residents:
- A whole address is one such as "Flat B, 12/F, Tower 2", "12B Tower 2" or "海景樓 12樓 B室", with the block first or last, whatever the browser's language. Case, accents and commas make no difference, so nor do they tell two blocks apart. "Flat B, 12/F" lists that flat in each block, and other words beside it narrow that list.
- An address goes by the blocks' names as they are today, so it finds orders from before its block was renamed. An old name that no block has now finds the orders that show it.
- A floor's number matches only whole, so "2B", "2/F" and "2樓" don't find 12/F. Any piece of a name, a part or an order's number matches, so a bare number such as "201" may find those too. The counter finds a hand in either language.
