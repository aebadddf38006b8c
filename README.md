# Pizza by the Slice Count

A web app for one club's pizza nights. An organizer lists the toppings and the slices in a pizza. Members say how many slices they and their guests want, and tick what they'd eat. The app turns that into whole and half-and-half pizzas, which everyone can watch fill up. Closing the order gives the organizer a ticket to read to the pizzeria, and tells each member which boxes hold their slices. A member who missed it can take spare slices. The organizer can then enter the bill, and the app works out each member's share and keeps track of who has paid.

    ADMIN_EMAIL=you@example.com ADMIN_PASSWORD=choose-a-password stet run --watch

Open http://127.0.0.1:8081, sign in with those, and start an order. That needs Node 22.15 or later. The server also starts with no settings, but then has no admin to let anyone in.

- Anyone can make an account, with a code that's mailed to them, and then waits for an organizer to let them in. Organizers can also invite people. `stet run` prints the mail.
- Admins make people organizers on the People screen, and can demote or disable each other.
- A latecomer takes spare slices on a closed order's screen, and can put them back, until the bill is entered.
- An organizer enters the bill on a closed order's screen, and records cash on its Payments tab. The first screen lists the orders that aren't settled.
- NOTES.md has the rules, who may do what, and one open question.

## What's proved and what's tested

The numbers are those of the rules in NOTES.md. "An order's reply" is what the server sends for one order's screen.

| Rule | What's proved | Where that stops |
|-|-|-|
| 1, 2. You get exactly the slices that you asked for, with toppings that you ticked | The boxes in an order's reply, open or closed, hold just what the saved answers ask for, and the spare slices that latecomers took. So do the portions that the page works out from them. The ticket's lines count just those pizzas, and give their box numbers | That each person is shown under their own name is only tested |
| 3. Each half gets the topping that covers the most slices still wanted | That's true of an open order's reply, and of the pizzas that closing saves. No half has a spare slice while someone who'd eat it is waiting, and someone eats from every pizza | Ties, who is served first and which halves share a box are only tested, against a plain planner. The rule doesn't always need the fewest pizzas |
| 4. Every slice is one person's or is shown as spare | Each half's taken and spare slices add up to half a pizza. The reply's totals and the list of spare portions agree with the boxes | The first screen's cards, which copy those totals, are only tested |
| 5. A closed order never changes | No mutation changes its pizzas, menu or answers, and its reply has the saved pizzas, with just the latecomers' slices added. Those are the kinds of pizza, box by box, that the call to close it listed | That the page sends the list that the organizer saw is only tested |
| 6. Nobody else chooses your slices | No mutation lets anyone but a member save an answer, or save one that isn't their own or their guest's. Only they or an organizer can remove it. No mutation lets anyone take or put back a spare slice for someone else | It trusts that a guest's new id is never a member's |
| 7. Only an organizer starts, edits, calls off or closes an order | No mutation lets anyone else. Starting or editing an order changes no answer and no other order. Calling one off removes it, and leaves the other orders and their answers | That an organizer can is only tested. So are tidying their form into the details that are saved, and refusing to respell a ticked topping |
| 8. Nobody's answer is left without a topping on the menu | No mutation leaves one so. Making an order's reply reaches none of this program's `panic` calls | That leaves out the store's own checks, and the overflow of a total |
| 9. Your list of ticks is only sent to you and the organizers | Each list of ticks in the order's reply that a member gets is from an answer of theirs. Someone else's ticks never change whether or how their change to an order is refused | Ticks aren't secret, since a member can work them out from an open order's pizzas. That no other reply or refusal has them is only tested |
| 10. Someone who hasn't been let in sees no orders or bills, and can't answer or take a slice | Each call about orders, spare slices, bills or payments refuses them, in the same words whatever is saved | That covers the calls that src/outsiders.stet lists, which are all of today's. A new call, and a visitor who isn't signed in, are only tested |
| 11. The shares add up to the bill, each less than a cent from its exact value | Entering a bill or changing its amounts saves such a share for each member who answered or holds a spare slice, with their and their guests' slices and people | Who pays a leftover cent is only tested, against a plain splitter, and so is the order of accounts. That an order has no further share is left to a check at run time, which adds up all of them |
| 12. A share changes only when the bill does | No mutation removes a share, or changes its amount unless the bill's amounts change. Entering or correcting a bill keeps every entry, and leaves other orders' bills and shares alone. No mutation takes or puts back a spare slice once there's a bill | |
| 13. You owe your share, less payments, plus refunds | That's the amount in your own statement, in the organizers' rows and on your first screen, which lists every order where it isn't zero. Statements have the saved entries. Recording adds just the one entry, with its organizer and time, and one tap leaves the member settled. A refund never leaves them owing. Removing takes out just the entry with that number | The organizers' two totals, their list on the first screen, and the order of each list are only tested |
| 14. Only an organizer changes a bill or an entry | No mutation lets anyone else, or gives an open order a bill. Rule 5 covers these mutations too | The limits on typed amounts are only tested |
| 15. Only you and the organizers see what you've paid or owe | A member's bill and their first screen's debts have nothing of anyone else's share. The other calls about money refuse a member, in the same words whatever is saved | That no other reply gives a payment away is only tested. Anyone in the club can work out a share from the bill and the slices |
| 16. A spare slice goes to one person at most | No mutation gives a half more eaters than it has slices, or gives a spare slice to someone with an answer of their own | It trusts the store to make one change at a time. Taps that come at once are tested, in scenes and on the built server |
| 17. Nobody who answered in time loses a slice or has one moved | In a closed order's reply, each half has the box, the topping and the eaters that were saved at closing, and then its latecomers | |
| A latecomer's tap does what it says | Taking a slice is accepted just when a member has no answer of their own in a closed order with no bill, that box has that topping to spare, and it keeps within 24 slices and 200 people. It adds that one slice. Putting one back is accepted just when such a member holds one, and removes that one. Neither changes any other table or order, so no answer changes | That each button sends its own box and topping is only tested |
| The same cash isn't counted twice | Every change to a share's amount or entries raises its revision, and nothing is recorded unless the call has the saved one. An organizer's call that has it is accepted, if there's something to settle, or the amount is a payment or a refund that's due | That the page sends what the organizer saw is only tested |
| A valid answer is accepted | A member's answer to an open order, for themselves or a guest, is accepted if it ticks something on the menu, there's room, and their form isn't behind. It's saved with its slices and just its ticks that are on the menu, and no other answer changes. They can withdraw it while the order is open, if their screen isn't behind | That an organizer's removal of someone else's is accepted is only tested |

The proofs of an order's reply rest on the saved rows being valid: each answer fits its menu, each closed order's pizzas serve its answers, and its latecomers hold only slices that were spare. Every mutation is proved to keep them so. Rows that another release saved are checked as the server starts, and it won't start on bad ones. Rules 5 to 8, 14 and 16, that a share changes only with its bill, and the slices in an order that's closing, are also checked at run time on each change. That only an organizer sets someone else's name is checked in that way, and isn't proved.

The proofs trust Stet's store, forms and decimals, and that sign-in finds the right person. Accounts are only tested. So is all that the page draws: tests read back its totals, lists, pictures, ticket and payments. Speed is only tested too. With ten years of weekly bills for 30 members, the first screen's debts took 2 ms, or 18 ms if nobody had ever paid.

    stet prove --thorough
    stet test --thorough --scripts    # This needs Python 3 and Chromium.

## Finding your way

- src/halves.stet and src/pizzas.stet are the planner, src/spares.stet hands out spare slices, and src/split.stet splits a bill.
- src/records.stet and src/state.stet have what's saved and its rules, and src/access.stet says who may see and do what.
- The page calls src/overview, orders, answers, organizing, closing, latecomers, bills, payments and debts.stet. The other exports are for accounts.
- Claims are beside the code that they're about. src/outsiders.stet has those about refusals, src/proofs/ has lemmas, and proofs/found/ has the proofs that `stet prove` saved.
- site/src/ is the page, which starts in app.stet, and share/ has what both sides use.
- The .tests files are the tests. Most begin from the order in src/club.tests.
- test/ has the scripts that run the built server, and scripts/chromium starts the browser for test/play.sh.

The page uses Stet's look, icons, data table, dialogs, tabs, menus, toasts and MultiSelect. Members tick plain checkboxes and not a MultiSelect, so that they see the whole menu at once. Entries and the first screen's debts are plain lists and not data tables, since they have nothing to sort and must all be in sight.

## Putting it online
Stet's pages are experimental, and `stet doc KNOWN.pages` lists their known bugs.

For a hosting service, run `stet release --verify --target x86_64-linux-gnu` and then `stet deploy docker`, which adds a Dockerfile and out/backup. Ship everything in out/, and give it these settings. `stet doc DEPLOY BACKUPS` has the rest.
- HOST=0.0.0.0 serves other machines, and PORT is 8080 by default. HOSTS lists the names that people call it by, separated by commas, such as notes.example.com or a router's nas.lan or nas.fritz.box. The server refuses any other, apart from an address or a local name such as localhost.
- STET_BEHIND_PROXY=https says that a proxy in front of it handles TLS. With no proxy, as on a local network, set it to `none`. Passwords and cookies then travel unencrypted.
- DATA is the folder that it saves in, which has to be on a disk that lasts. After the first start, set DATA_THERE=1, so that it won't start empty if that disk is missing. Back it up with `out/backup --from FOLDER --to NEW_FOLDER`, and never with cp.
- This release opens the data of one from before there were bills or latecomers, but that one then refuses the data. Take a backup before you upgrade.
- ADMIN_EMAIL and ADMIN_PASSWORD add an admin. Use an address that's yours, since its mail can reset the password. If no admin can sign in, a new address adds another.
- SMTP is the mail relay's HOST:PORT, and SMTP_LOGIN is user:password@HOST if it needs a login. MAIL_FROM is the sender's address, and SITE_URL is where a mail's links lead.
