# Reviews

Each review says what was true at its commit. Since then, bugs 1 and 3 to 6 have been fixed. The owner has settled bug 2, and the bill's freezing of the spare slices, as they were built.

## 2027-01-08, at 8c2004b

### What was tried
- On the built server, 120 random orders against a separate planner and splitter, with guests, latecomers, odd topping names, corrected bills and 12 calls at once to settle one share. All agreed, and was the same after a kill and a restart.
- A stranger's and a member's calls, joining with an address that's taken or invited, ADMIN_EMAIL set to a member's, and a data file cut short.
- In scenes: lost, late and repeated requests, reloads and restarts in the middle of a save, two people changing one bill, answer or share, odd amounts and dates, and random presses.
- In Chromium at a phone's size: taps from 0.1 to 0.9 s apart, and an order of 2,400 boxes, whose tabs each opened in under half a second. Showing all its boxes took 3.5 s.

### Bugs
**1. A typed payment can be saved as a refund, with no warning.** Seen in scenes, and in Chromium on the built server.
- Input: Ann's share is 17.00 and she has paid 15.00. Olga opens Ann's entries, where the only way to record is "Record a payment", and types the 2.00 that Ann hands her. Meanwhile Pat corrects the bill, so Ann's share is 12.00. A second or more later, Olga presses Enter in the Amount field.
- Right answer: it's refused, since Ann's share changed while Olga was typing (NOTES.md, Bills). That's what happens if she clicks "Record a payment", or presses Enter before her screen has caught up. Once the payment is in, Ann gets back 5.00.
- What it did: it saved a **refund** of 2.00 and closed the dialog. Ann is told that she gets back 1.00, so she's 4.00 short.
- The same happens if Pat records a payment that leaves Ann with money due, whenever what Olga typed is no more than that.

**2. A new order's form isn't always filled in from the member's last answer.** This is minor, since nothing is ordered until they send it.
- Input: Olga starts order A and then order B. Ann answers B with 2 slices of Ham, and after that answers A with 5 of Olive. Olga starts order C, and Ann opens it.
- Right answer: 5 of Olive, since NOTES.md says that the form offers "a member's last answer".
- What it did: it offered 2 of Ham, under "This is filled in from last time."

### For the owner to decide
These look deliberate, and README.md or NOTES.md names each. All were tried, and could hurt someone.
- **The bill freezes the spare slices for good.** This is the open question in NOTES.md. If Olga enters the bill straight after calling the pizzeria, no latecomer can take a slice, though the ticket allows it on any closed order. And if Dee took one by mistake before the bill, she pays for it, and not even an organizer can undo that.
- **Until there's a bill, an order's spare slices can be taken however old it is.** Dee took one 20 days after closing.
- **A member can find out another's ticks.** Ann ticks Ham and Olive, and Bo sees a whole Ham. If he asks for a slice of Olive it turns into a whole Olive, and if he asks for Cheese it turns half-and-half. So he learns that she'd eat Olive, and not Cheese.
- **The rule can order twice the pizzas that are needed.** The menu is Cheese, Ham and Olive, with 8 slices to a pizza. One person wants 2 of Cheese or Ham, one 2 of Cheese or Olive, one 1 of Ham and one 1 of Olive. That orders 2 pizzas with 10 slices spare, where one half Ham, half Olive would do. SPEC.md asks for this rule.

## 2027-01-08, a second review, at 3328e82

The code is as it was for the first review, so that one's two bugs are still open.

### What was tried
All of it was on the built server, with Chromium for the page.
- Buttons that move as someone reaches for them, by mouse, touch and keyboard, and on a slow network.
- Searching a list that changes, a guest who is saved as the order closes, a bill's draft that meets another organizer's bill, ten tabs at once, two people on one device, and a demotion or an ended session with a screen open.
- Amounts in five locales, the two ends of the time zones, blank names, bad addresses, plain HTTP by a local name, and printing in dark mode.
- What someone waiting can reach, two admins demoting each other at once, inviting over a higher rank, and mail whose relay is down through a restart.
- Upgrading from the builds before bills and before latecomers, and going back. A data folder that's missing, linked, replaced while in use or shared by two servers. `out/backup` wasn't tried.

### Bugs
These start from the order in TICKET.md. With a bill of 30.00 and 6.00, Ann owes 17.00, Bo 11.00 and Cy 8.00.

**3. When someone else's change moves the rows, a click can record the wrong member's payment, with no warning.**
- Input: Olga and Pat are both collecting. Bo hands Olga 11.00, and she moves her mouse toward his "Collect 11.00". While it's on its way, Pat collects from Ann, whose row drops to the bottom. Olga's click lands 0.13 to 0.28 s later, where Bo's button was.
- Right answer: Bo's payment is recorded, or else nothing is and she's told, since she had no time to see the change. With a finger, or a mouse that's already resting on the button, she gets "That changed just as you pressed it, so nothing was done."
- What it did: it saved a payment of 8.00 from **Cy**, who is told "You're settled". Bo still owes 11.00. That happened at each of the four timings tried.
- The ticket's case 3 goes wrong in the same way. Eve takes the last Ham 0.2 s before Dee's click for it lands. The ticket says that Dee is refused with a message, and still has 3 slices. She got no message, and a fourth slice, of Olive.

**4. On a slow network, tapping Collect again marks the next member as paid.**
- Input: on a phone whose requests each take 0.4 s, Olga taps Ann's "Collect 17.00". The row hasn't changed, so she taps the same spot again 0.9 s later. It has only just moved by then.
- Right answer: just Ann's payment. A second tap that comes 0.2 s sooner does nothing. NOTES.md only promises to ignore half a second, and only for spare slices, but this records cash that nobody paid.
- What it did: it also saved a payment of 11.00 from **Bo**, with no message. It did the same with requests of 0.3, 0.6 and 1 s, when the second tap came 0.05 s after the row moved.
- With requests of 0.6 or 1 s, Dee's second tap for the last Ham likewise took an Olive as well.

**5. "Who eats what" can hide people, with nothing to show that it's filtered.**
- Input: an open order has 11 people. Cy types "Ann" in "Find someone", and then Dee counts herself out.
- Right answer: either the search box stays, or all 10 people are listed.
- What it did: the box went, but its search stayed. The table listed only Ann, beside a total of 10 people, even once the order had closed. Going to another tab and back clears it.
- An organizer gets this alone by searching for "an" and removing Dan, which left just Ann and Jan listed.

**6. A last answer loses a tick if the next menu has the topping in another case.** This is minor, since nothing is ordered until they send it.
- Input: Cy ticks Ham and Olive. The next order's menu is "ham" and Olive.
- Right answer: both are offered, since NOTES.md says that names that differ only in case are one topping.
- What it did: the server offered only Olive for his form.

### For the owner to decide
All were tried, and could hurt someone. README.md or NOTES.md names the first three.
- **Two organizers can record the same cash in turn.** Olga and then Pat each typed Bo's 5.00, and he's credited with 10.00.
- **One member can fill an order.** Bo added 200 guests, which made 600 pizzas, and Ann's answer was refused. An organizer has to remove them one at a time, or call the order off.
- **A disabled member's answer is still ordered and billed.** "Who eats what" doesn't mark them, so Olga closed the order with Cy in it. He owes 8.00, and can't sign in to see that.
- **A removed entry leaves no trace in the app.** Pat removed the 17.00 that Olga had recorded for Ann. Ann owes it again, and nothing shows that it was ever recorded, or who removed it.
- **Tonight's order can leave the first screen as it closes.** Closed orders are listed by when they were started. A party that was opened before six weekly orders went straight to "Older orders", just when members need their boxes.
