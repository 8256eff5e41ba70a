# Fittings for Your Flat

A Hong Kong estate office's spare parts counter. A resident picks a room and a fitting, in English or Chinese, and the app works out the part's size and hand from their block, floor and flat. Clerks fill the orders, take parts back, refund and exchange them, put parts back on the shelf or write them off, check the cash box, confirm who lives where, and record exceptions for renovated flats. A manager keeps the parts, fittings, layouts and blocks. A resident is mailed when their order is ready, is cancelled by the office, or needs checking because the records have changed. NOTES.md has the rules.

## Starting it
    ADMIN_EMAIL=you@example.com ADMIN_PASSWORD=… stet run --watch

That needs Node 22.15 or later. Sign in as the manager at http://127.0.0.1:8081, and press "Load a sample estate" to try it. Then join as a resident in another browser, with the code that the server prints, and confirm their flat under Residents. To invite a clerk, open People in the account menu. For a real estate, start with a new DATA folder, since the sample can only be deleted a row at a time.

Any manager can demote or disable another. That withdraws every unaccepted invitation to be a clerk or a manager that they sent or raised, and restoring them doesn't bring it back. **An older such invitation, from before senders were recorded, is withdrawn when any manager is disabled or demoted.** The upgrade itself withdraws none, so if a manager was removed before it, look under People for invitations of theirs.

Stock is counted by number, and a part's count stays as it is when its size is edited. **The app can't tell a respelling from a new size, so a clerk counts the shelf after either.** Lines in "To put back" that have the old wording can only be written off, so after a respelling, shelve those parts before counting.

    stet prove --thorough
    stet test --thorough --scripts

## What's proved
The proofs take the word of Stet's store and sign-in, and say nothing about a call that panics.

These are proved of every change that the server saves (src/rules.stet). They don't cover what an older release saved.
- A resident can order only for the flat where they're confirmed as living. Only the office can confirm that, or move them out. The office orders for a resident only to replace a return, and only while they live in that flat.
- An order gets the part and the price that the records give at that moment. For a replacement, that's after any exception that's saved with it.
- Once an order is placed, its part can be switched or kept only by its resident while they live in the flat, or by a clerk if it was taken at the counter. The history then has the true number and size of both parts.
- An order starts as placed, and only the office marks it ready and then collected. A switch sends it back to be filled. A clerk who cancels someone's order gives a reason.
- Each change to an order adds one entry to its history, which has the step that was really taken, who took it and when.
- A resident changes no one else's order. No order is deleted or has its history rewritten, and a collected or cancelled one never changes.
- A ready order that's cancelled or switched leaves one line in "To put back", with just the part and the quantity that were set aside. Only that or a return adds a line, none is edited, and only the office takes one away.
- Only the office takes parts back, only from a collected order, and a clerk only within 30 days of 24 hours. The return says who and when, refunds its quantity at the order's price, and is never edited or deleted.
- A return is written off exactly when it's faulty or its number is no longer sold. Any other leaves one line in the tray, with just its part and quantity.
- A replacement is saved in the same change as its return, and each names the other. It has the same owner, flat and fitting as the original order, and the quantity that came back. It never follows "Not needed", and after "Didn't fit" it never has the same number and size.
- A line goes into stock only if it's the size, kind and hand that its number has then. A line is written off only if it isn't, and that changes no stock, order or return.
- The stock goes down by just what's set aside, and up by just what's put back from that tray. There are two other ways for it to change: the office counts one part number and changes nothing else, or a manager stocks an estate that has no parts yet, as the sample does.
- Only a manager changes parts, fittings, layouts or blocks, and only the office changes exceptions. A part's kind and numbers never change.

These are proved of the functions that decide them. The code that calls those functions is only tested. It may refuse first, as when the person isn't allowed or their screen is out of date.
- A flat's own exception always overrides its layout, and isn't mirrored. Any other fitting gets its layout's part, mirrored if the flat is (src/matching.stet).
- Mirroring swaps the two versions of a handed part, leaves any other part alone, and never changes a size or a price.
- Saving an exception or a layout's part records the very part and hand that the office is told was saved (src/flats.stet and src/layouts.stet). It's only tested that this is the one that they picked, and that other exceptions and layouts are left alone. So is saving a run of floors, or a part's size and price.
- Confirming someone, or moving them out, is for the flat that the clerk was shown, and changes nobody else's home (src/residents.stet).
- An open order has a correction exactly when the flat's part differs from it in number or size (src/corrections.stet). Showing it, and remembering that the resident chose "Keep", are only tested.
- A mail about a correction is prepared only for an open order's own resident, while they live in its flat. It's given the true number and size of the part ordered, and of the different part that the records then give, if any (src/correction_mail.stet). The rest is only tested: that each new correction is mailed unless "Keep" has answered it, the mail's address and wording, and that it's still true when it's sent.
- Within the daily limit below, an order is taken exactly when its flat and its fitting exist, and the records still give the part and the price that the page sent. That's what is saved, in the quantity that was asked for (src/order_book.stet).
- An order can be set aside exactly when it's waiting and the shelf has enough, handed over exactly when it's ready, and cancelled exactly when it's open.
- While a line is in the tray, a clerk can put it back exactly when it's the size, kind and hand that its number has, and write it off exactly when it isn't. Either removes it, and both are then refused (src/counter.stet). Listing the lines, oldest first, each with the right button, is only tested.
- A return that's accepted has the quantity and the reason that were sent. It has a replacement exactly when one was asked for, and the flat's part is then the one that the page sent. If the clerk records what's really fitted, the flat gets that very part, and if they don't, no exception changes (src/returns.stet). It's only tested that the notes are saved, and that a refusal or a crash leaves no return, exception or replacement.
- A return's quantity is allowed exactly when the order is collected, it's in time, its returns are as they were shown, and that many are left. Its replacement is allowed exactly when the reason permits one, the resident hasn't moved out, and the records give the part that was shown, which after "Didn't fit" has to differ. Adding up the earlier returns, and finding whether the resident has moved out, are only tested.
- An order, a return or where someone lives can be read only for that resident or for the office. A return's note and the tray's lines can be read only for the office (src/access.stet). The compiler checks that no request gets at them another way. That doesn't cover the indexes that are used to find them, such as which orders are at each stage.
- A resident learns nothing of an exception's note, clerk or date, and nothing at all of an exception for a flat where they aren't confirmed as living, even one that they've left (src/privacy.stet). That covers the replies and refusals of the five queries that show their flat, a fitting, an order, its returns and their orders. It doesn't cover mail, timing, other queries, or the reply when they save something. A return shows its own clerk and time, from which a resident could guess those of an exception that was saved with it.

## What's checked on every change
A change that breaks one of these isn't saved. That no mutation ever tries to is only tested.
- A layout or an exception names a part that exists, suits the fitting and comes in that hand. So nothing that's in use is deleted, or changes its kind.
- A run fits its block, and its layout exists.
- A flat that has an exception, or a resident who is confirmed or waiting, is in its block.
- A part that's in stock, on an open order or waiting to be put back isn't deleted.
- No order has more parts taken back than were collected, or more refunded than was paid.
- An account places at most 100 orders in any 24 hours, not counting replacements. This one does refuse a resident who tries, and tells them why.
- No flat is in two runs, no two parts share a number, and only the office sets someone else's name or changes who invited them.

The first four are also checked on the rows that another release saved, when the server starts. It's proved that those four checks miss nothing, whichever table a change edits (src/references.stet and src/valid_state.stet).

## What's only tested
- Everything on the screens, including that the page sends the part and the price that it showed, and shows the refund that's saved.
- Accounts and roles, and that only the office can read its own lists.
- That a removed manager's invitations are withdrawn, and no others (src/invitations.tests).
- That the server opens what an older release saved (src/old_data.tests).
- The mail, including that no outage loses one that's still true or sends one that isn't, that it never has a clerk's note, and that a refused change sends none. A mail can arrive twice if the server stops just as the relay takes it. One that says that an order is ready is checked only as the server begins to send it, so it still goes if the order moves on while the relay is answering. The compiler checks that the code that sends a correction's mail makes no change to the store.
- That no two blocks, layouts or fittings in a room read the same, and that nothing is deleted unless it's as it was shown.
- An order's total, a day's money, the list of returns, and who is shown beside a newcomer.
- The searches. src/search.tests tries each way of writing an address, in both languages, on generated estates, in every counter tab and under Residents.
- That the server accepts what it should. src/model.tests compares it with a plain model, on generated orders, corrections, returns, exchanges, put-backs, write-offs, counts and moves, and on the mail about corrections, with outages.
- That no route tells an outsider what someone has ordered, where they live, their email address, a return's note, or the secrets about exceptions above (src/privacy.tests). These leave out two things that do show: how many orders there have been, and that a part has run out.
- That a count is refused if the shelf has changed since its form was opened (src/counting.tests).
- Out-of-date screens, people acting at once, lost replies and crashes.

The Chinese hasn't been read by a native speaker, or seen in a Chinese font.

## The code
Start at src/matching.stet, then src/state.stet and src/rules.stet. Orders are saved in src/order_book.stet, and returns in src/returns.stet. src/access.stet says who may do what, and share/search.stet reads a search. Every change passes through src/correction_mail.stet, which queues the mail for any correction that it makes. share/ has what the server and the page both use, and site/src/ has the screens.

The page uses Stet's look, data tables, dialogs, menus, tabs, toasts, icons and MultiSelect. Parts and addresses are picked from plain selects and not from a combobox, since those lists are short, and a phone has its own picker for them. A resident's orders are tiles and not a table, because there are few and the drawing matters most. The picture of a block is drawn by hand, as it has nothing to sort or filter.

## Putting it online
Stet's pages are experimental. After changing a saved type, run `stet accept`. Take a backup before an upgrade, since an older release may not open what a newer one has saved.

For a hosting service, run `stet release --verify --target x86_64-linux-gnu` and then `stet deploy docker`, which adds a Dockerfile and out/backup. Ship everything in out/, and give it these settings. `stet doc DEPLOY BACKUPS` has the rest.
- HOST=0.0.0.0 serves other machines, and PORT is 8080 by default. HOSTS lists the names that people call it by, separated by commas, such as notes.example.com or a router's nas.lan or nas.fritz.box. The server refuses any other, apart from an address or a local name such as localhost.
- STET_BEHIND_PROXY=https says that a proxy in front of it handles TLS. With no proxy, as on a local network, set it to `none`. Passwords and cookies then travel unencrypted.
- DATA is the folder that it saves in, which has to be on a disk that lasts. After the first start, set DATA_THERE=1, so that it won't start empty if that disk is missing. Back it up with `out/backup --from FOLDER --to NEW_FOLDER`, and never with cp.
- ADMIN_EMAIL and ADMIN_PASSWORD add a manager. Use an address that's yours, since its mail can reset the password. If no manager can sign in, a new address adds another.
- SMTP is the mail relay's HOST:PORT, and SMTP_LOGIN is user:password@HOST if it needs a login. MAIL_FROM is the sender's address, and SITE_URL is where a mail's links lead.

A mail about an order waits as long as the relay is down, and is sent soon after it's back, if it's still true. **One that the relay refuses outright is given up,** as for an unknown address or a full mailbox, and only the server's log says so. Mail that an older release gave up isn't sent again.
