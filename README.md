# Fittings for Your Flat

This is a web app for the spare parts counter of a Hong Kong estate office. A resident picks a room and a fitting, in English or Chinese, and the app works out the part's size and hand from their block, floor and flat. They're mailed when their order is ready, is cancelled by the office, or needs checking because the records have changed.

Clerks fill the orders, take parts back, keep the stock and the cash box, confirm who lives where, and record exceptions for renovated flats. A manager keeps the parts, fittings, layouts and blocks. SPEC.md is the owner's brief, and NOTES.md has the detailed rules.

## Trying it
You need Stet, and Node 22.15 or later. Start the server from this folder. It prints each mail in place of sending it.

    ADMIN_EMAIL=manager@example.com ADMIN_PASSWORD=try-the-counter stet run --watch

1. Open http://127.0.0.1:8081, sign in with that address and password, and press "Load a sample estate". You're the manager, who can do all that a clerk does.
2. Open the same address in a private window, which will be the resident's. Press "Create an account", enter the name Ann, the address ann@example.com and the password a-new-handle, and press "Join". Enter the code that the server prints, and press "Join" again.
3. As Ann, choose Hoi King House, 12/F and B, and press "This is my flat".
4. As the manager, open "Residents" and press "Confirm".
5. As Ann, choose "Kitchen" and then "Window handle". Her flat is a mirror image of its layout, so she's offered the right-hand WH-120-R, at HK$48.00. Press "Place order", which makes order 1001.
6. As the manager, open "Counter" and press "Set aside". The server prints Ann's mail, "Order 1001 is ready to collect".
7. Open the tab "Ready" and press "Hand over". It says "Give Ann 1 × WH-120-R, and take HK$48.00." Press "Paid and collected", and Ann's order shows "Collected".

To invite a clerk, open "People" in the account menu. For a real estate, start with a new DATA folder, since the sample can only be deleted a row at a time.

## What's proved
These two commands run the proofs and the tests.

    stet prove --thorough
    stet test --thorough --scripts

The proofs are about the server. They take the word of Stet's store and sign-in, and say nothing about a call that panics or about what an older release saved.

### The four rules in SPEC.md
1. **A flat's own exception always overrides its layout.** The function that finds a flat's part gives the exception's, and never mirrors it. With no exception it gives the layout's part, mirrored if the flat is (src/matching.stet). Every order gets the part and the price that this function gives at that moment, which for a replacement is after any exception that's saved with it (src/rules.stet).
2. **Mirroring swaps only parts that come in left and right versions.** It leaves any other part alone, and never changes a size or a price (src/matching.stet).
3. **Residents order only for their own flat.** That's the one where they're confirmed as living, and only the office can confirm that or move them out. The office orders in a resident's name only to replace a return, and only while they live in that flat (src/rules.stet).
4. **A later correction never silently changes the part on a placed order.** The part can be switched or kept only by its resident while they live in the flat, or by a clerk if the order was taken at the counter. The order's history then has the true number and size of both parts (src/rules.stet).

It's only tested that the screens show these answers.

### Every change that the server saves
These are proved in src/rules.stet. "The tray" is the counter's tab "To put back", where parts wait to be returned to the shelf.
- An order starts as placed, and only the office marks it ready and then collected. A switch sends it back to be filled. A clerk who cancels someone's order gives a reason.
- Each change to an order adds one entry to its history, which has the step that was really taken, who took it and when.
- A resident changes no one else's order. No order is deleted or has its history rewritten, and a collected or cancelled one never changes.
- A ready order that's cancelled or switched leaves one line in "To put back", with just the part and the quantity that were set aside. Only that or a return adds a line, none is edited, and only the office takes one away.
- Only the office takes parts back, only from a collected order, and a clerk only within 30 days of 24 hours. The return says who and when, refunds its quantity at the order's price, and is never edited or deleted.
- A return is written off exactly when it's faulty or its number is no longer sold. Any other leaves one line in the tray, with just its part and quantity.
- A replacement is saved in the same change as its return, and each names the other. It has the same owner, flat and fitting as the original order, and the quantity that came back. It never follows "Not needed", and after "Didn't fit" it never has the same number and size.
- A line goes into stock only if it's the size, kind and hand that its number has then. A line is written off only if it isn't, and that changes no stock, order or return.
- The stock goes down by just what's set aside, and up by just what's put back from that tray. There are two other ways for it to change: the office counts one part number and changes nothing else, or a manager stocks an estate that has no parts yet, as the sample does.
- Only a manager changes parts, fittings, layouts or blocks, and only the office changes exceptions. A part's kind and numbers never change.

### The functions that decide
These are proved of the functions that decide them. The code that calls those functions is only tested. It may refuse first, as when the person isn't allowed or their screen is out of date.
- Saving an exception or a layout's part records the very part and hand that the office is told was saved (src/flats.stet and src/layouts.stet). It's only tested that this is the one that they picked, and that other exceptions and layouts are left alone. So is saving a run of floors, or a part's size and price.
- Confirming someone, or moving them out, is for the flat that the clerk was shown, and changes nobody else's home (src/residents.stet).
- An open order has a correction exactly when the flat's part differs from it in number or size (src/corrections.stet). Showing it, and remembering that the resident chose "Keep", are only tested.
- A mail about a correction is prepared only for an open order's own resident, while they live in its flat. It's given the true number and size of the part ordered, and of the different part that the records then give, if any (src/correction_mail.stet). The rest is only tested: that each new correction is mailed unless "Keep" has answered it, the mail's address and wording, and that it's still true when it's sent.
- Within the daily limit below, an order is taken exactly when its flat and its fitting exist, and the records still give the part and the price that the page sent. That's what is saved, in the quantity that was asked for (src/order_book.stet).
- An order can be set aside exactly when it's waiting and the shelf has enough, handed over exactly when it's ready, and cancelled exactly when it's open.
- While a line is in the tray, a clerk can put it back exactly when it's the size, kind and hand that its number has, and write it off exactly when it isn't. Either removes it, and both are then refused (src/leftovers.stet). Listing the lines, oldest first, each with the right button, is only tested.
- A return that's accepted has the quantity and the reason that were sent. It has a replacement exactly when one was asked for, and the flat's part is then the one that the page sent. If the clerk records what's really fitted, the flat gets that very part, and if they don't, no exception changes (src/returns.stet). It's only tested that the notes are saved, and that a refusal or a crash leaves no return, exception or replacement.
- A return's quantity is allowed exactly when the order is collected, it's in time, its returns are as they were shown, and that many are left. Its replacement is allowed exactly when the reason permits one, the resident hasn't moved out, and the records give the part that was shown, which after "Didn't fit" has to differ. Adding up the earlier returns, and finding whether the resident has moved out, are only tested.

### Who can read what
- An order, a return or where someone lives can be read only for that resident or for the office. A return's note and the tray's lines can be read only for the office (src/access.stet). The compiler checks that no request gets at them another way. That doesn't cover the indexes that are used to find them, such as which orders are at each stage.
- A resident learns nothing of an exception's note, clerk or date, and nothing at all of an exception for a flat where they aren't confirmed as living, even one that they've left (src/privacy.stet). That covers the replies and refusals of the five queries that show their flat, a fitting, an order, its returns and their orders. It doesn't cover mail, timing, other queries, or the reply when they save something. A return shows its own clerk and time, from which a resident could guess those of an exception that was saved with it.

## What's checked on every change
A change that breaks one of these rules isn't saved. It's only tested that no mutation ever tries to.
- A layout or an exception names a part that exists, suits the fitting and comes in that hand. So nothing that's in use is deleted, or changes its kind.
- A run fits its block, and its layout exists.
- A flat that has an exception, or a resident who is confirmed or waiting, is in its block.
- A part that's in stock, on an open order or waiting to be put back isn't deleted.
- No order has more parts taken back than were collected, or more refunded than was paid.
- An account places at most 100 orders in any 24 hours, not counting replacements. This one does refuse a resident who tries, and tells them why.
- No flat is in two runs, no two parts share a number, and only the office sets someone else's name or changes who invited them.

The first four are also checked on the rows that another release saved, when the server starts. It's proved that those four checks miss nothing, whichever table a change edits (src/references.stet and src/valid_state.stet).

## What's only tested
- The screens show what they should. The page sends the part and the price that it showed, and shows the refund that's saved.
- The server accepts what it should. src/model.tests compares it with a plain model, on generated orders, corrections, returns, exchanges, put-backs, write-offs, counts and moves, and on the mail about corrections, with outages.
- People can join and sign in, each role is kept to its own jobs, and only the office can read its own lists. A removed manager's invitations are withdrawn, and no others are (src/invitations.tests).
- No route tells an outsider what someone has ordered, where they live, their email address, a return's note, or the secrets about exceptions above (src/privacy.tests). Those tests leave out the two things that a resident can tell, which are under Limits.
- No outage loses a mail that's still true, or sends one that stopped being true while it waited. A mail never has a clerk's note, and a refused change sends none. Beyond the tests, the compiler checks that sending a correction's mail makes no change to the store.
- A search finds the right rows. src/search.tests tries each way of writing an address, in both languages, on generated estates, in every counter tab and under Residents.
- An order's total, a day's money, the list of returns and the people shown beside a newcomer are right.
- No two blocks, layouts or fittings in a room read the same, and nothing is deleted unless it's as it was shown.
- A count is refused if the number on the shelf has changed since its form was opened (src/counting.tests).
- The app copes with out-of-date screens, people acting at once, lost replies and crashes.
- The server opens what older releases saved, including mail that's waiting (src/old_data.tests).

## Limits
### Mail
- A mail that the relay refuses outright, as for an unknown address or a full mailbox, is given up. Only the server's log says so.
- A mail can arrive twice if the server stops just as the relay takes it. An order that's set aside, switched and set aside again during an outage gets two "ready" mails.
- A "ready" mail is checked only as the server begins to send it, so it still goes if the order moves on while the relay is answering.
- Splitting a run of floors takes two steps. In between, residents with open orders may be mailed that there's no part, and no mail takes that back.
- A resident who is moved out by mistake isn't mailed about a correction made meanwhile, even once they're confirmed again.

### Records and stock
- Stock is counted by number, and a part's count stays as it is when its size is edited. **The app can't tell a respelling from a new size, so count the shelf after either.** Lines in "To put back" that have the old wording can only be written off, so after a respelling, shelve those parts before counting.
- A fitting can be deleted while it has orders, and adding it again doesn't reconnect them. Open ones stay flagged as having no part, and collected ones can't have a replacement.
- Every floor of a block has the same flat names. The rooms and the kinds of part are fixed lists.

### People
- A newcomer chooses their own name, and can make it look like an address under Waiting, so read their whole entry before confirming.
- A disabled account looks like any other under Waiting, and a clerk can confirm it.
- Disabling someone who is invited ends their link, even if they're enabled again, though People still lists them as invited.
- A resident can tell from an order's number how many orders the estate has had, and from "In stock" when the last of a part has gone.

### Screens
- The searches in a flat's record and in a layout don't find a part's number, and the one under Parts doesn't find a hand.
- At a hand-over the quantity follows the customer's name, so it can look like the end of their phone number.
- If a block is added while the address form is open, the form can offer that block's flats under another's name. Reload the page to mend that.
- The office's own screens, the mail about accounts and some rare error messages are only in English. In a browser that's set to Chinese, those screens still write addresses, hands and the other words that residents see in Chinese.
- The Chinese hasn't been read by a native speaker, or seen in a Chinese font.
- Stet's web pages are still experimental.

## Putting it online
For a hosting service, run `stet release --verify --target x86_64-linux-gnu` and then `stet deploy docker`, which adds a Dockerfile and out/backup. That Dockerfile and out/backup haven't been tried with this app. Ship everything in out/, and give it these settings. `stet doc DEPLOY BACKUPS` has the rest.
- HOST=0.0.0.0 serves other machines, and PORT is 8080 by default. HOSTS lists the names that people call it by, separated by commas, such as notes.example.com or a router's nas.lan or nas.fritz.box. The server refuses any other, apart from an address or a local name such as localhost.
- STET_BEHIND_PROXY=https says that a proxy in front of it handles TLS. With no proxy, as on a local network, set it to `none`. Passwords and cookies then travel unencrypted.
- DATA is the folder that it saves in, which has to be on a disk that lasts. After the first start, set DATA_THERE=1, so that it won't start empty if that disk is missing. Back it up with `out/backup --from FOLDER --to NEW_FOLDER`, and never with cp.
- ADMIN_EMAIL and ADMIN_PASSWORD add a manager. Use an address that's yours, since its mail can reset the password. If no manager can sign in, a new address adds another.
- SMTP is the mail relay's HOST:PORT, and SMTP_LOGIN is user:password@HOST if it needs a login. MAIL_FROM is the sender's address, and SITE_URL is where a mail's links lead.

## Upgrading
Take a backup first, since an older release may not open what a newer one has saved. Mail that's waiting is still sent, but mail that an older release gave up isn't sent again. A page that was left open may ask to be reloaded.

Data from early releases needs some care.
- **An invitation to the office from before senders were recorded is withdrawn when any manager is disabled or demoted.** The upgrade itself withdraws none, so if a manager was removed before it, look under People for invitations of theirs.
- An order that was cancelled or switched before the tray existed has no line in it.
- A "Keep" from before sizes were recorded answers the size that the part had at the upgrade.
- A correction from before such mail began isn't mailed until it changes, so look under "To check".

## The code
The server is in src/, the screens are in site/src/, and share/ has what they both use.
- Start at src/matching.stet, which finds a flat's part. src/state.stet says what's saved, src/rules.stet how it may change, and src/access.stet who may do what.
- Orders are saved in src/order_book.stet. The counter's queues are in src/counter.stet, its tray is in src/leftovers.stet, and returns are in src/returns.stet.
- share/search.stet reads a search, and src/counter_search.stet applies it to the counter's lists.
- src/resident_mail.stet sends both kinds of mail about an order, and says how they differ.

The page uses Stet's look, data tables, dialogs, menus, tabs, toasts, icons and MultiSelect. Parts and addresses are picked from plain selects and not from a combobox, since those lists are short, and a phone has its own picker for them. A resident's orders are tiles and not a table, because there are few and the drawing matters most. The picture of a block is drawn by hand, as it has nothing to sort or filter.
