# Pizza by the Slice Count

A web app for one club's pizza nights. An organizer lists the toppings and the slices in a pizza. Members say how many slices they and their guests want, and tick what they'd eat. The app turns that into whole and half-and-half pizzas, which everyone can watch fill up. Closing the order gives the organizer a ticket to read to the pizzeria, and tells each member which boxes hold their slices.

    ADMIN_EMAIL=you@example.com ADMIN_PASSWORD=choose-a-password stet run --watch

Open http://127.0.0.1:8081, sign in with those, and start an order. That needs Node 22.15 or later. The server also starts with no settings, but then has no admin to let anyone in.

- Anyone can make an account, with a code that's mailed to them, and then waits for an organizer to let them in. Organizers can also invite people. `stet run` prints the mail.
- Admins make people organizers on the People screen, and can demote or disable each other.
- NOTES.md has the rules, who may do what, and the questions that the brief left open.

## What's proved and what's tested

| Rule | How it's held |
|-|-|
| You get exactly the slices that you asked for, all with toppings that you ticked | Proved of the planner, for any answers. That it's given the saved answers is checked every time that an order closes, and only tested for an open one |
| Each half gets the topping that covers the most slices still wanted | Proved of the function that picks a topping. That each half uses it, who is served first, and which halves share a box are only tested |
| A closed order's pizzas, menu and answers never change | Proved for every mutation |
| Only organizers start, edit, call off or close an order | Proved for every mutation |
| Only a member saves an answer, and only their own. Only they or an organizer remove it | Proved for every mutation |
| Nobody's answer is left without a topping on the menu | Checked on every change, and tested |
| Only you and the organizers can read your list of ticks | Proved of the function that shows an answer, and tested for the replies as a whole. The pizzas do give hints |
| Someone who hasn't been let in sees no orders | Only tested |

Nothing about the page is proved, and nor are the counts of spare slices. Tests read back its totals, lists, pictures and ticket. The order follows the brief's rule, which doesn't always need the fewest pizzas.

    stet prove --thorough
    stet test --thorough --scripts    # The scripts need Python 3 and Chromium.

## Finding your way

- src/halves.stet and src/pizzas.stet are the planner.
- src/records.stet and src/state.stet have what's saved and its rules, and src/access.stet says who may see and do what.
- The page calls src/overview, orders, answers, organizing and closing.stet. The other exports are for accounts.
- site/src/ is the page, which starts in app.stet, and share/ has what both sides use.
- The .tests files are the tests. Most begin from the order in src/club.tests.
- test/ has the scripts that run the built server, and scripts/chromium starts the browser for test/play.sh.

The page uses Stet's look, icons, data table, dialogs, tabs, menus, toasts and MultiSelect. Members tick plain checkboxes and not a MultiSelect, so that they see the whole menu at once.

## Putting it online
Stet's pages are experimental, and `stet doc KNOWN.pages` lists their known bugs.

For a hosting service, run `stet release --verify --target x86_64-linux-gnu` and then `stet deploy docker`, which adds a Dockerfile and out/backup. Ship everything in out/, and give it these settings. `stet doc DEPLOY BACKUPS` has the rest.
- HOST=0.0.0.0 serves other machines, and PORT is 8080 by default. HOSTS lists the names that people call it by, separated by commas, such as notes.example.com or a router's nas.lan or nas.fritz.box. The server refuses any other, apart from an address or a local name such as localhost.
- STET_BEHIND_PROXY=https says that a proxy in front of it handles TLS. With no proxy, as on a local network, set it to `none`. Passwords and cookies then travel unencrypted.
- DATA is the folder that it saves in, which has to be on a disk that lasts. After the first start, set DATA_THERE=1, so that it won't start empty if that disk is missing. Back it up with `out/backup --from FOLDER --to NEW_FOLDER`, and never with cp.
- ADMIN_EMAIL and ADMIN_PASSWORD add an admin. Use an address that's yours, since its mail can reset the password. If no admin can sign in, a new address adds another.
- SMTP is the mail relay's HOST:PORT, and SMTP_LOGIN is user:password@HOST if it needs a login. MAIL_FROM is the sender's address, and SITE_URL is where a mail's links lead.
