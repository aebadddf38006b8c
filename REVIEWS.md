# Reviews

## 2027-01-08, at 8c2004b

### What was tried
- On the built server, 120 random orders against a separate planner and splitter, with guests, latecomers, odd topping names, corrected bills and 12 calls at once to settle one share. All agreed, and was the same after a kill and a restart.
- A stranger's and a member's calls, joining with an address that's taken or invited, ADMIN_EMAIL set to a member's, and a data file cut short.
- In scenes: lost, late and repeated requests, reloads and restarts in the middle of a save, two people changing one bill, answer or share, odd amounts and dates, and random presses.
- In Chromium at a phone's size: taps from 0.1 to 0.9 s apart, and an order of 2,400 boxes, whose tabs each opened in under half a second. Showing all its boxes took 3.5 s.

### Bugs
**1. A typed payment can be saved as a refund, with no warning.** Seen in scenes, and in Chromium on the built server.
- Input: Ann's share is 17.00 and she has paid 15.00. Olga opens Ann's entries, where the only way to record is "Record a payment", and types the 2.00 that Ann hands her. Meanwhile Pat corrects the bill, so Ann's share is 12.00. A second or more later, Olga presses Enter in the Amount field.
- Right answer: it's refused, since Ann's share changed while Olga was typing (NOTES.md, Bills). That's what happens if she clicks "Record a payment", or presses Enter before her screen has caught up. Once the payment is in, Ann gets back 5.00.
- What it did: it saved a **refund** of 2.00 and closed the dialog. Ann is told that she gets back 1.00, so she's 4.00 short.
- The same happens if Pat records a payment that leaves Ann with money due, whenever what Olga typed is no more than that.

**2. A new order's form isn't always filled in from the member's last answer.** This is minor, since nothing is ordered until they send it.
- Input: Olga starts order A and then order B. Ann answers B with 2 slices of Ham, and after that answers A with 5 of Olive. Olga starts order C, and Ann opens it.
- Right answer: 5 of Olive, since NOTES.md says that the form offers "a member's last answer".
- What it did: it offered 2 of Ham, under "This is filled in from last time."

### For the owner to decide
These look deliberate, and README.md or NOTES.md names each. All were tried, and could hurt someone.
- **The bill freezes the spare slices for good.** This is the open question in NOTES.md. If Olga enters the bill straight after calling the pizzeria, no latecomer can take a slice, though the ticket allows it on any closed order. And if Dee took one by mistake before the bill, she pays for it, and not even an organizer can undo that.
- **Until there's a bill, an order's spare slices can be taken however old it is.** Dee took one 20 days after closing.
- **A member can find out another's ticks.** Ann ticks Ham and Olive, and Bo sees a whole Ham. If he asks for a slice of Olive it turns into a whole Olive, and if he asks for Cheese it turns half-and-half. So he learns that she'd eat Olive, and not Cheese.
- **The rule can order twice the pizzas that are needed.** The menu is Cheese, Ham and Olive, with 8 slices to a pizza. One person wants 2 of Cheese or Ham, one 2 of Cheese or Olive, one 1 of Ham and one 1 of Olive. That orders 2 pizzas with 10 slices spare, where one half Ham, half Olive would do. SPEC.md asks for this rule.
