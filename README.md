# Pizza by the Slice Count

This is a web app for ordering pizza on a club night. An organizer lists the toppings on offer, and members say how many slices they and their guests want and tick every topping that they'd eat. The app turns those answers into whole and half-and-half pizzas. Closing the order gives the organizer a ticket to read to the pizzeria, and tells each member which boxes hold their slices.

A member who missed the order can take its spare slices. Once the organizer enters the bill, the app works out each member's share and keeps track of who has paid.

## Try it

You can follow this alone, by answering for three guests. You need Stet, and Node 22.15 or later. Start the server from this folder:

    ADMIN_EMAIL=you@example.com ADMIN_PASSWORD=choose-a-password stet run --watch

1. Open http://127.0.0.1:8081, and sign in with that address and password. You're called Admin, and can do all that an organizer can.
2. Press **Start an order**, and type "Game night" as the occasion. Keep today's date and the 8 slices in a pizza. Press **+ Ham**, **+ Olive** and **+ Mushroom**, and then **Open it to the club**.
3. Ask for 5 slices, tick Ham, and press **Count me in**.
4. For each of these guests, press **Add a guest**, fill in the form, and press **Save guest**.
   - Bo wants 3 slices, and ticks Ham and Olive.
   - Cy wants 2 slices, and ticks Olive.
   - Dee wants 1 slice, and ticks Mushroom.
5. Press **Close the order**, and then **Close it**.

You now see the ticket for the pizzeria, and **Copy as text** gives you this:

    2 pizzas, 8 slices to a pizza:
    1 × Whole Ham (Box 1)
    1 × Half Olive, half Mushroom (Box 2)
    Please number the boxes.

The **Boxes** tab shows who eats what:

| Box | Topping | Who eats it | Spare slices |
|-|-|-|-|
| 1 | Ham | Admin has 5 slices, and Bo has 1. | 2 |
| 2 | Olive | Cy has 2 slices, and Bo has 2. | 0 |
| 2 | Mushroom | Dee has 1 slice. | 3 |

The app chose one half at a time. Ham came first, since it covered 8 of the 11 slices that were wanted. Olive then covered the most of what was left, then Ham again, and last Mushroom.

## Using it with a club

One server is for one club. Anyone can make an account, with a code that's mailed to them, and then waits for an organizer to let them in. On the People screen, organizers can also invite people, and admins make people organizers. `stet run` prints each mail and doesn't send it. The server also starts with no settings, but then has no admin to let anyone in.

A latecomer takes spare slices on a closed order's screen. An organizer enters the bill there too, and records cash on its Payments tab.

Buttons move as people pay and slices go. For **one second** after a button that records cash or moves a slice has taken another button's place, a press on it does nothing, and says so. Scrolling or resizing the window yourself doesn't count as a move.

These limits may surprise you:
- Choosing a half at a time doesn't always give the fewest pizzas.
- Closed orders are listed by when they were started. So one that was open for weeks may go straight to "Older orders" as it closes.
- A removed payment or refund leaves no trace in the app.
- Nothing stops two organizers from recording the same cash in turn.
- Members can work out each other's ticks from an open order's pizzas, and each other's shares from the bill and the slices.

NOTES.md says who may do what, and has the rest of the rules.

## What's proved and what's tested

What's proved holds for every input, and what's only tested holds for the cases that were tried. The proofs are about what the server saves and sends. The page is only tested, apart from the lists that are named below. That includes what it draws, and that each button sends what the person saw and meant.

    stet prove --thorough
    stet test --thorough --scripts    # This needs Python 3 and Chromium.

### Pizzas and boxes
These are proved:
- Everyone has exactly the slices in their saved answer, with toppings that they ticked, or else the spare slices that they took. That's so whether the order is open or closed.
- In an open order, and in the pizzas that closing saves, each half gets the topping that covers the most slices still wanted. No half has a spare slice while someone who'd eat it still needs one, and someone eats from every pizza.
- Every slice is one person's or is shown as spare. The order's totals agree with its boxes, and so do the page's lists of your slices and of the spare ones, and the ticket's counts and box numbers.
- Closing saves the kinds of pizza that the organizer's call listed, box by box. After that, the order's pizzas, menu and answers never change.
- Showing an order never fails one of this program's own checks. That leaves out the store's checks, and a total that's too large to hold.

How ties are broken, who is served first and which halves share a box are only tested, against a plain planner. The ticket's copied text and the first screen's cards are only tested too.

### Answers and orders
These are proved:
- A member's answer to an open order, for themselves or a guest, is accepted if it ticks something on the menu, there's room, and their form isn't out of date. It's saved with its slices and just its ticks that are on the menu, and no other answer changes. They can withdraw it while the order is open, if their screen isn't out of date.
- Nobody else can save an answer for you or your guest, and only you or an organizer can remove one.
- No change leaves an answer without a topping that's on the menu.
- Nobody but an organizer can start, edit, call off or close an order. Starting or editing one changes no answer and no other order. Calling one off removes it, and leaves the other orders and their answers.

It's only tested that an organizer can do those things, and can remove someone else's answer. So is how typed toppings are tidied, which spellings are one topping, that a ticked one can't be respelled, and that the form offers all of a last answer.

### Spare slices
These are proved:
- A latecomer, who is a member with no answer of their own in a closed order, can take a slice just when that box has that topping to spare and the order has no bill. The only other limits are 24 slices each and 200 people. Until the bill, they can put back any slice that they hold. Each tap moves that one slice, and changes nothing else.
- Nobody can take or put back a slice for someone else, and no slice moves once there's a bill.
- No half gets more eaters than it has slices, and nobody who answered in time gains a slice, loses one or has one moved.

Taps that come at the same moment are only tested, on the built server too.

### Money
These are proved:
- Entering a bill or changing its amounts saves a share for each member who answered, brought a guest or holds a spare slice. Those shares add up to the bill, and each is less than a cent from its exact value.
- A share is never removed, and its amount only changes when the bill's amounts do. Entering or correcting a bill keeps every payment and refund, and leaves other orders' bills and shares alone.
- What you and the organizers are told that you owe is your share, less your payments, plus your refunds. Your first screen is sent every order on which that isn't zero.
- Only an organizer changes a bill, a payment or a refund, and an open order never has a bill.
- Recording adds just one payment or refund, with its organizer and time. Collecting or handing back in one tap leaves the member settled, and a refund never leaves them owing.
- Recording is refused if the member's share, payments or refunds have changed since the version that the call names, even if they've changed back. Otherwise a payment that an organizer chooses is accepted, and so is a refund that's due.
- A typed amount is only saved as a refund if the call asks for one. A call that names neither kind is a payment, and is refused while money is due.

Who pays a leftover cent is only tested, against a plain splitter. So are the limits on typed amounts, the organizers' two totals, their list on the first screen, and the order of each list. That removing a payment or refund leaves the member's others is only tested, since the proof doesn't rule out two with one number. It isn't proved that a bill saves no further share, but the sum of all its shares is checked whenever it changes.

An open screen catches up with other people's changes by itself, and then it's the page that has to stop the next press. That's only tested, and so is that Enter names neither kind, and that each button names its own.

### Privacy
These are proved:
- Someone who hasn't been let in is refused every call about orders, spare slices, bills or payments, in the same words whatever is saved. That covers the calls that src/outsiders.stet lists, which are all of today's.
- When a member opens an order, the only ticks that they're sent are their own and their guests'. Someone else's ticks never change whether or how a member's change is refused.
- A member's view of a bill, and the debts on their first screen, have nothing of anyone else's share. The other calls about money refuse a member, in the same words whatever is saved.

It's only tested that nothing else gives away a tick or a payment, and that a visitor who isn't signed in is refused.

### What else is only tested
- Accounts and roles are only tested, and so is that slices and shares have the right names beside them.
- The one-second limit on moved buttons is tested in Chromium, by mouse, finger and keyboard. It's also only tested that no list hides people behind a search that can't be seen.
- Speed is tested on the built server. With ten years of weekly bills for 30 members, the first screen's debts took 2 ms, or 18 ms if nobody had ever paid.

### What the proofs rest on
The proofs trust Stet's store, forms and decimals. They also trust that the store makes one change at a time, that sign-in finds the right person, and that a guest's new id is never a member's.

The proofs about an order's boxes need the saved data to be valid. That means that each answer fits its menu, each closed order's pizzas serve its answers, and its latecomers hold only slices that were spare. Every call is proved to keep it so. The server also checks that when it starts on data that may have been saved without the check, and won't start if the data is bad.

As it runs, the server checks each change against the rules in src/state.stet, and saves nothing if one is broken. Those cover who may change what, closed orders, menus, spare slices and shares. That only an organizer sets someone else's name is checked in that way, and isn't proved.

## Finding your way

- src/halves.stet and src/pizzas.stet are the planner, src/spares.stet hands out spare slices, and src/split.stet splits a bill.
- src/records.stet and src/state.stet have what's saved. src/state/ has the rules for changing it, the check that it's valid, and the words in which claims speak of it. src/access.stet says who may see and do what.
- The page calls src/overview, orders, answers, organizing, closing, latecomers, bills, payments and debts.stet. The other exports are for accounts.
- Claims are beside the code that they're about. src/orders/promises.stet spells out those about an order's page, and src/outsiders.stet has those about refusals. src/proofs/ has the steps that only a proof needs, and proofs/found/ has the proofs that `stet prove` saved.
- site/src/ is the page, which starts in app.stet, and share/ has what both sides use.
- site/src/steady_button.stet has the button for cash and slices. It measures where buttons are, so any test that opens an order's screen runs in Chromium.
- The .tests files are the tests. Most begin from the order in src/club.tests, and src/readme.tests follows the example above.
- test/ has the scripts that run the built server, whose helpers are in test/built_server.py. scripts/chromium starts the browser for test/play.sh.

The page uses Stet's look, icons, data table, dialogs, tabs, menus, toasts and MultiSelect. Members tick plain checkboxes and not a MultiSelect, so that they see the whole menu at once. Entries and the first screen's debts are plain lists and not data tables, since they have nothing to sort and must all be in sight.

## Putting it online
Stet's pages are experimental, and `stet doc KNOWN.pages` lists their known bugs.

For a hosting service, run `stet release --verify --target x86_64-linux-gnu` and then `stet deploy docker`, which adds a Dockerfile and out/backup. Ship everything in out/, and give it these settings. `stet doc DEPLOY BACKUPS` has the rest.
- HOST=0.0.0.0 serves other machines, and PORT is 8080 by default. HOSTS lists the names that people call it by, separated by commas, such as notes.example.com or a router's nas.lan or nas.fritz.box. The server refuses any other, apart from an address or a local name such as localhost.
- STET_BEHIND_PROXY=https says that a proxy in front of it handles TLS. With no proxy, as on a local network, set it to `none`. Passwords and cookies then travel unencrypted.
- DATA is the folder that it saves in, which has to be on a disk that lasts. After the first start, set DATA_THERE=1, so that it won't start empty if that disk is missing. Back it up with `out/backup --from FOLDER --to NEW_FOLDER`, and never with cp.
- This release opens the data of one from before there were bills or latecomers, but that one then refuses the data. Take a backup before you upgrade.
- ADMIN_EMAIL and ADMIN_PASSWORD add an admin. Use an address that's yours, since its mail can reset the password. If no admin can sign in, a new address adds another.
- SMTP is the mail relay's HOST:PORT, and SMTP_LOGIN is user:password@HOST if it needs a login. MAIL_FROM is the sender's address, and SITE_URL is where a mail's links lead.
