# Pizza by the Slice Count

A web app for one club's pizza nights. An organizer lists the toppings and the slices in a pizza. Members say how many slices they and their guests want, and tick what they'd eat. The app turns that into whole and half-and-half pizzas, which everyone can watch fill up. Closing the order gives the organizer a ticket to read to the pizzeria, and tells each member which boxes hold their slices. A member who missed it can take spare slices. The organizer can then enter the bill, and the app works out each member's share and keeps track of who has paid.

    ADMIN_EMAIL=you@example.com ADMIN_PASSWORD=choose-a-password stet run --watch

Open http://127.0.0.1:8081, sign in with those, and start an order. That needs Node 22.15 or later. The server also starts with no settings, but then has no admin to let anyone in.

- Anyone can make an account, with a code that's mailed to them, and then waits for an organizer to let them in. Organizers can also invite people. `stet run` prints the mail.
- Admins make people organizers on the People screen, and can demote or disable each other.
- A latecomer takes spare slices on a closed order's screen, and can put them back, until the bill is entered.
- An organizer enters the bill on a closed order's screen, and records cash on its Payments tab. The first screen lists the orders that aren't settled.
- Buttons move as people pay and slices go. For **one second** after a button that records cash or moves a slice has taken another button's place, a press on it does nothing, and says so. Scrolling or resizing the window yourself doesn't count as a move.
- NOTES.md has the rules, and who may do what. REVIEWS.md has what reviews have found.

## What's proved and what's tested

The numbers are those of the rules in NOTES.md. The proofs are about what the server saves and sends. Unless a row says otherwise, the page is only tested: what it draws, and that each button sends what the person saw and meant.

| Rule | What's proved | Where that stops |
|-|-|-|
| 1, 2. You get exactly the slices that you asked for, with toppings that you ticked | An order's boxes, open or closed, hold just what the saved answers ask for, and the spare slices that latecomers took. The page's list of where your slices are agrees with the boxes, and so do the ticket's counts and box numbers | The text that's copied from the ticket is only tested |
| 3. Each half gets the topping that covers the most slices still wanted | That's true of an open order, and of the pizzas that closing saves. No half has a spare slice while someone who'd eat it still needs one, and someone eats from every pizza | Ties, who is served first and which halves share a box are only tested, against a plain planner. The rule doesn't always give the fewest pizzas |
| 4. Every slice is one person's or is shown as spare | Each half's taken and spare slices add up to half a pizza. The order's totals and the page's list of spare slices agree with the boxes | The first screen's cards, which copy those totals, are only tested |
| 5. A closed order's pizzas, menu and answers never change | No call changes them. Closing saves the kinds of pizza, box by box, that the organizer's call listed | |
| 6. Nobody else chooses your slices | Only a member can save an answer, and only their own or their guest's. Only they or an organizer can remove it. Nobody can take or put back a spare slice for someone else | It trusts that a guest's new id is never a member's |
| 7. Only an organizer starts, edits, calls off or closes an order | Nobody else can. Starting or editing an order changes no answer and no other order. Calling one off removes it, and leaves the other orders and their answers | That an organizer can is only tested. So are tidying the toppings that they typed, and refusing to respell a ticked one |
| 8. Nobody's answer is left without a topping on the menu | No call leaves one so. Showing an order never fails one of this program's own checks | That leaves out the store's checks, and a total that's too large to hold |
| 9. Your list of ticks is only sent to you and the organizers | When a member opens an order, the only ticks that they're sent are their own and their guests'. Someone else's ticks never change whether or how a member's change is refused | Ticks aren't secret, since a member can work them out from an open order's pizzas. That nothing else sends them is only tested |
| 10. Someone who hasn't been let in sees no orders or bills, and can't answer or take a slice | Each call about orders, spare slices, bills or payments refuses them, in the same words whatever is saved | That covers the calls that src/outsiders.stet lists, which are all of today's. A visitor who isn't signed in is only tested |
| 11. The shares add up to the bill, each less than a cent from its exact value | Entering a bill or changing its amounts saves such a share for each member who answered or holds a spare slice, counting their guests too | Who pays a leftover cent is only tested, against a plain splitter. That no further share is saved isn't proved, but the sum of all of them is checked whenever a bill changes |
| 12. A share changes only when the bill does | No call removes a share, or changes its amount unless the bill's amounts change. Entering or correcting a bill keeps every payment and refund, and leaves other orders' bills and shares alone. Once there's a bill, no spare slice is taken or put back | |
| 13. You owe your share, less payments, plus refunds | That's the amount that you and the organizers are sent, beside the saved payments and refunds. Your first screen gets every order where it isn't zero. Recording adds just one entry, with its organizer and time. Collecting or handing back in one tap leaves the member settled, and a refund never leaves them owing | That removing an entry leaves the member's others is only tested, since the proof doesn't rule out two entries with one number. So are the organizers' two totals, their list on the first screen, and the order of each list |
| 14. Only an organizer changes a bill or an entry | Nobody else can, and an open order never has a bill. By rule 5, no change to the money alters the pizzas | The limits on typed amounts are only tested |
| 15. Only you and the organizers see what you've paid or owe | A member's view of a bill, and the debts on their first screen, have nothing of anyone else's share. The other calls about money refuse a member, in the same words whatever is saved | That nothing else gives a payment away is only tested. Anyone in the club can work out a share from the bill and the slices |
| 16. A spare slice goes to one person at most | No call gives a half more eaters than it has slices, or gives a spare slice to someone with an answer of their own | It trusts the store to make one change at a time. Taps that come at once are tested, on the built server too |
| 17. Nobody who answered in time loses a slice or has one moved | In a closed order, each half has the box, the topping and the eaters that were saved at closing, and then its latecomers | |
| 18. A button that has just taken another's place does nothing | Nothing | It's only tested, in Chromium, by mouse, finger and keyboard |
| 19. Only a button that says so gives money back | A typed amount is only saved as a refund if the call asks for one. A call that names neither kind is a payment, and is refused while money is due | That Enter names neither, and that each button names its own, is only tested |
| 20. No list hides people behind an unseen search | Nothing | It's only tested |
| A latecomer's tap does what it says | A latecomer is a member with no answer of their own in a closed order. Until it has a bill, they can take a slice just when that box has that topping to spare, within 24 slices each and 200 people. They can put one back just when they hold it. Each tap moves that one slice, and changes nothing else | |
| Cash isn't recorded from a screen that's behind | A payment or refund is refused if the member's share or entries have changed since the version that the call names, even if they've changed back. Otherwise a payment that an organizer chooses is accepted, and so is a refund that's due | An open screen catches up by itself, and then it's the page that has to stop the next press. That's only tested. Nothing stops two organizers from recording the same cash in turn |
| A valid answer is accepted | A member's answer to an open order, for themselves or a guest, is accepted if it ticks something on the menu, there's room, and their form isn't behind. It's saved with its slices and just its ticks that are on the menu, as the menu spells them, and no other answer changes. They can withdraw it while the order is open, if their screen isn't behind | That an organizer can remove someone else's is only tested. So is which spellings are one topping, and that the form offers all of a last answer |

The proofs about an order's boxes need the saved data to be valid: each answer fits its menu, each closed order's pizzas serve its answers, and its latecomers hold only slices that were spare. Every call is proved to keep it so. The server also checks that as it starts, and won't start on bad data.

Rules 5 to 8, 14 and 16, that a share changes only with its bill, and the slices in an order that's closing, are also checked on each change as the server runs. That only an organizer sets someone else's name is checked in that way, and isn't proved.

The proofs trust Stet's store, forms and decimals, and that sign-in finds the right person. Accounts and roles are only tested, and so is that slices and shares have the right names beside them. Speed is only tested too. With ten years of weekly bills for 30 members, the first screen's debts took 2 ms, or 18 ms if nobody had ever paid.

    stet prove --thorough
    stet test --thorough --scripts    # This needs Python 3 and Chromium.

## Finding your way

- src/halves.stet and src/pizzas.stet are the planner, src/spares.stet hands out spare slices, and src/split.stet splits a bill.
- src/records.stet and src/state.stet have what's saved and its rules, and src/access.stet says who may see and do what.
- The page calls src/overview, orders, answers, organizing, closing, latecomers, bills, payments and debts.stet. The other exports are for accounts.
- Claims are beside the code that they're about. src/outsiders.stet has those about refusals, src/proofs/ has lemmas, and proofs/found/ has the proofs that `stet prove` saved.
- site/src/ is the page, which starts in app.stet, and share/ has what both sides use.
- site/src/steady_button.stet has the button for cash and slices. It measures where buttons are, so any test that opens an order's screen runs in Chromium.
- The .tests files are the tests. Most begin from the order in src/club.tests.
- test/ has the scripts that run the built server, and scripts/chromium starts the browser for test/play.sh.

The page uses Stet's look, icons, data table, dialogs, tabs, menus, toasts and MultiSelect. Members tick plain checkboxes and not a MultiSelect, so that they see the whole menu at once. Entries and the first screen's debts are plain lists and not data tables, since they have nothing to sort and must all be in sight.

## Putting it online
Stet's pages are experimental, and `stet doc KNOWN.pages` lists their known bugs.

For a hosting service, run `stet release --verify --target x86_64-linux-gnu` and then `stet deploy docker`, which adds a Dockerfile and out/backup. Ship everything in out/, and give it these settings. `stet doc DEPLOY BACKUPS` has the rest.
- HOST=0.0.0.0 serves other machines, and PORT is 8080 by default. HOSTS lists the names that people call it by, separated by commas, such as notes.example.com or a router's nas.lan or nas.fritz.box. The server refuses any other, apart from an address or a local name such as localhost.
- STET_BEHIND_PROXY=https says that a proxy in front of it handles TLS. With no proxy, as on a local network, set it to `none`. Passwords and cookies then travel unencrypted.
- DATA is the folder that it saves in, which has to be on a disk that lasts. After the first start, set DATA_THERE=1, so that it won't start empty if that disk is missing. Back it up with `out/backup --from FOLDER --to NEW_FOLDER`, and never with cp.
- This release opens the data of one from before there were bills or latecomers, but that one then refuses the data. Take a backup before you upgrade.
- ADMIN_EMAIL and ADMIN_PASSWORD add an admin. Use an address that's yours, since its mail can reset the password. If no admin can sign in, a new address adds another.
- SMTP is the mail relay's HOST:PORT, and SMTP_LOGIN is user:password@HOST if it needs a login. MAIL_FROM is the sender's address, and SITE_URL is where a mail's links lead.
