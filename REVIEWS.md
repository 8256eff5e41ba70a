# Reviews

## 2027-01-08, of commit 74b1ba2
I read the server and the page, ran scenes, and ran the built server against a mail relay of my own. I tried a stranger's calls, a call repeated across a kill, eight returns of one order at once, double clicks, lost replies, and a correction during a hand-over. I also tried slow, refusing and absent relays, odd text in a size, a browser set to Chinese, and a block of 121 floors and 600 runs with 20,000 open orders. I found no flat given the wrong part, no money that didn't add up, and nobody seeing another's records.

### Bugs
Each starts from the sample estate. Ann is confirmed in Flat B, 12/F, Hoi King House.

**1. Mail that's still true is lost if the relay is down for over three days.**
- Input: Ann orders the kitchen window handle (1001) and the sink tap (1002). The relay goes down. A clerk records WH-150-L for her window, and sets 1002 aside. The relay comes back after 74 hours, as it might after a long holiday.
- Right answer: "Order 1001 needs checking" and "Order 1002 is ready to collect". NOTES.md says that she's mailed for both, and drops held-up mail only when it's no longer true. After 70 hours, both do arrive.
- What it did: neither came in the next two days, even after a restart, though 1001 was still undecided and 1002 still ready. When the clerk then filled 1001, the first mail that she got about it was "Order 1001 is ready to collect", for the wrong part. That's what the ticket set out to prevent.

**2. A clerk whose browser is set to Chinese can't search by the addresses on the screen.**
- Input: residents are confirmed in Flat B on 2/F, 12/F and 22/F, and in Flat A, 12/F, and each has an order. The clerk's browser is set to zh-HK. The office's screens then write each address in Chinese, as in "海景樓 12樓 B室".
- Right answer: an address that's shown finds its rows, and a floor matches only whole. NOTES.md says so of floors, and that the office's screens are only in English.
- What it did: under Residents, "2樓" listed all four residents, while "2/F", "12/F" and "Hoi King" listed nobody. At the counter, "海景樓 12樓 B室", "12樓" and the hand "右款" found no order, though each was on the screen. In an English browser, "2/F", "12/F" and "Hoi King" find the right residents.

**3. With a slow relay, a cancelled order is mailed as ready.**
- Input: a clerk sets Ann's order 1001 aside. The relay takes four seconds to answer DATA, and Ann cancels two seconds into that, before any of the mail's text has been sent.
- Right answer: no mail. NOTES.md drops a held-up mail if its order has moved on, and README.md says that mail is true when it's sent. A correction's mail is dropped at this point.
- What it did: it sent "Order 1001 is ready to collect" two seconds after the order was cancelled.

**4. The address form can offer one block's flats under another's name.** This one is small, and I saw it only with the sample's blocks.
- Input: a newcomer has "Where do you live?" open, and hasn't touched Block, which shows Hoi King House. The manager adds a block with the flats C, D and B.
- Right answer: the form still offers Hoi King House's flats, A to H.
- What it did: Block still showed Hoi King House, but Flat offered only C, D and B.

### For the owner to decide
I saw each of these. They follow NOTES.md or fall outside it, but could hurt someone.
- **A part that didn't fit can fill its own replacement.** Ann collects WS-300 at 300 mm, and its size is changed to 350 mm. She returns it as "Didn't fit", with a replacement, while the shelf is empty. Once it's put back, that same 300 mm stay is set aside for her 350 mm order, since stock is counted by number. Likewise, if a deleted tap's number is reused for a lock, a returned tap is put back as one lock.
- **Splitting a run sends false alarms.** Runs can't overlap, so the manager has to shorten one before adding the other. Two seconds between those steps were enough to mail Ann that the records give "no part for this fitting". Nothing told her that it was undone.
- **A count can undo a set-aside.** A clerk opens "Count stock" for WS-300, which shows 20, and counts 19. Another sets 5 aside before the first has typed anything, and the field changes to 15. The first types 19, which is saved with no warning, though the shelf has 14.
- **A resident who is moved out by mistake misses a correction's mail.** If the correction is made before they're confirmed again, they're never mailed, though the order is theirs to decide again.
- **A full mailbox loses a mail at once.** After the relay answered "552 mailbox full", the "ready" mail was given up on its first try. Only the server's log says so.
- **An outage can leave two "ready" mails.** An order that's set aside, switched and set aside again while the relay is down gets both.

## 2027-01-08, of commit a3e6559
I looked where the review above didn't, and drove the built server through Chromium.
- **Forms:** setting up an estate from nothing, odd prices, quantities and dates, two clerks in one exception, two returns in a row, Back and reload, and four browser languages.
- **Accounts:** inviting an address that's taken, two managers demoting each other at once, restarts with another ADMIN_EMAIL, a session that ends over an open form, and odd names.
- **Saved data:** a file that's cut short, changed, missing, linked or replaced in use, and two servers on one folder. Each was read correctly or refused, except that a killed server's file that I cut short was opened without its last orders, with a warning in the log.
- **Size:** 3,000 residents and 32,000 collected orders. No screen, search or restart that I timed took over two seconds, and the day's money was the same after a kill.

I couldn't try `stet deploy docker` or out/backup, since this toolchain lacks their tools. I found one small bug, and no wrong part, wrong money or leak. I didn't try the four bugs above again, as the code hasn't changed.

### Bugs
**1. Searching for a Flat F by its address lists its neighbours too.**
- Input: in the sample estate, residents are confirmed in Flats A, B and F on 12/F of Hoi King House, and each has an order. A clerk searches for "Flat F, 12/F, Hoi King House", just as the screen writes it.
- Right answer: only Flat F's row, as "Flat B, 12/F, Hoi King House" finds only Flat B's. An earlier ticket had the search mended so that a clerk wouldn't hand over a neighbour's part, and Flat A's handle is the other hand.
- What it did: it listed all three flats, both at the counter and under Residents. At the counter, Flat A came first. "Flat A 12/F", with no comma, also listed all three on both screens.

### For the owner to decide
I saw each of these. They follow NOTES.md or fall outside it, but could hurt someone.
- **A search can't tell numbered blocks apart.** With an order from Flat B, 12/F in each of Tower 1, Tower 2 and Tower 12, "Flat B, 12/F, Tower 2" lists all three, at the counter and under Residents. So does "12B Tower 2" at the counter. NOTES.md lets a bare number match a piece of anything, but many estates number their blocks.
- **A fitting that's deleted and added again strands its orders.** The manager takes the kitchen's "Sink tap" out of the layouts, deletes it, and sets it up again with TP-220. Ann's flat offers TP-220, but her open order for it stays flagged as having no part, and a faulty one that she collected is refused a replacement. Nothing stops the deletion while an order is open.
- **A newcomer's name can pass for an address.** Someone joins as "Eve Lam · Flat C, 5/F, Hoi King House" followed by wide spaces, and names Flat H, 30/F. The first line under Waiting then reads just like a claim to Flat C, and the flat that "Confirm" would give is on the next line. If the name ends in U+202E instead, the real address is written backward.
- **A disabled account looks like any other under Waiting,** and a clerk can confirm it.
- **The quantity runs into the phone number at a hand-over.** A counter order asks for "Their name and phone", so the clerk reads "Give Mrs Chan 9123 4561 2 × CH-35".
- **Some searches miss what's on the screen.** "WH-120-R" finds nothing in Flat B, 12/F's record, nor "WH-120" in its layout, nor "Left-hand" under Parts. "12B" finds that flat at the counter, but nobody under Residents.
- **Disabling someone who is invited, and enabling them again, ends their link.** People still lists them as invited.
