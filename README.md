# Fittings for Your Flat

A Hong Kong estate office's spare parts counter. A resident picks a room and a fitting, in English or Chinese, and the app works out the part's size and hand from their block, floor and flat. Clerks fill the orders, confirm who lives where, and record exceptions for renovated flats. A manager keeps the parts, fittings, layouts and blocks. NOTES.md has the rules.

## Starting it
    ADMIN_EMAIL=you@example.com ADMIN_PASSWORD=… stet run --watch

That needs Node 22.15 or later. Sign in as the manager at http://127.0.0.1:8081, and press "Load a sample estate" to try it. Then join as a resident in another browser, with the code that the server prints, and confirm their flat under Residents. To invite a clerk, open People in the account menu. Any manager can demote or disable another. For a real estate, start with a new DATA folder, since the sample can only be deleted a row at a time.

    stet prove --thorough
    stet test --thorough --scripts

## What's proved
These are proved for every mutation (src/rules.stet):
- A resident can order only for the flat where they're confirmed as living, and only the office can confirm that.
- An order gets the part and the price that the records give at that moment.
- After that, only its resident can change its part, or a clerk if it was taken at the counter, and its history then says so.
- A resident changes no one else's order. No order is deleted or has its history rewritten, and a collected or cancelled one never changes.
- Only a manager changes parts, fittings, layouts or blocks, and only the office changes exceptions. A part's numbers never change.

These are proved of the functions that decide them:
- A flat's own exception always overrides its layout, and isn't mirrored. Any other fitting gets its layout's part, mirrored if the flat is (src/matching.stet).
- Mirroring swaps the two versions of a handed part, leaves any other part alone, and never changes a size or a price.
- An open order has a correction exactly when the flat's part isn't the one that was ordered (src/corrections.stet). Showing it, and remembering that it was declined, are only tested.
- An order that's waiting can be set aside exactly when the shelf has enough (src/order_book.stet).
- Orders and homes are private rows, which `access.open` opens only for their owner or the office. The compiler checks that no export opens one another way. That it's told truly who is asking is only tested, and the indexes on those rows aren't private.

## What's only checked or tested
These are checked on every change: no flat is in two runs, the stock moves only with an order or by a count, a layout's or an exception's part suits its fitting, and no part, fitting or layout is deleted while it's in use.

The rest is only tested. That includes everything on the screens, the mail, that a valid order is accepted, that it's for what the person was shown, and that a neighbour can't tell what someone has ordered or where they live. The tests also cover out-of-date screens, people acting at once, lost replies and crashes. The Chinese hasn't been read by a native speaker, or seen in a Chinese font.

## The code
Start at src/matching.stet, then src/state.stet and src/rules.stet. src/access.stet says who may do what. share/ has the types that the server and the page both use, and site/src/ has the screens.

The page uses Stet's look, data tables, dialogs, menus, tabs, toasts, icons and MultiSelect. Parts and addresses are picked from plain selects and not from a combobox, since those lists are short, and a phone has its own picker for them. A resident's orders are tiles and not a table, because there are few and the drawing matters most. The picture of a block is drawn by hand, as it has nothing to sort or filter.

## Putting it online
Stet's pages are experimental. After changing a saved type, run `stet accept`.

For a hosting service, run `stet release --verify --target x86_64-linux-gnu` and then `stet deploy docker`, which adds a Dockerfile and out/backup. Ship everything in out/, and give it these settings. `stet doc DEPLOY BACKUPS` has the rest.
- HOST=0.0.0.0 serves other machines, and PORT is 8080 by default. HOSTS lists the names that people call it by, separated by commas, such as notes.example.com or a router's nas.lan or nas.fritz.box. The server refuses any other, apart from an address or a local name such as localhost.
- STET_BEHIND_PROXY=https says that a proxy in front of it handles TLS. With no proxy, as on a local network, set it to `none`. Passwords and cookies then travel unencrypted.
- DATA is the folder that it saves in, which has to be on a disk that lasts. After the first start, set DATA_THERE=1, so that it won't start empty if that disk is missing. Back it up with `out/backup --from FOLDER --to NEW_FOLDER`, and never with cp.
- ADMIN_EMAIL and ADMIN_PASSWORD add a manager. Use an address that's yours, since its mail can reset the password. If no manager can sign in, a new address adds another.
- SMTP is the mail relay's HOST:PORT, and SMTP_LOGIN is user:password@HOST if it needs a login. MAIL_FROM is the sender's address, and SITE_URL is where a mail's links lead.
