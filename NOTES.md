# Notes

## Open questions
There are none.

## Rules that always hold
1. You get exactly as many slices as you asked for. Taking a spare slice counts as asking for it.
2. Every slice that you get has a topping that you ticked, or accepted by taking it as a spare.
3. Each half gets the topping that covers the most slices still wanted.
4. Every slice that's ordered is either one person's or shown as spare.
5. Once an order is closed, its pizzas, its menu and its answers never change.
6. Nobody else can choose your slices, tick a topping, or take or put back a spare slice for you.
7. Only an organizer starts, edits, calls off or closes an order.
8. Nobody's answer is left without a topping that's on the menu.
9. Your list of ticks is only sent to you and the organizers, but ticks aren't secret, and nothing may
   promise that they are. Members see the pizzas before closing, and can work ticks out from them.
10. Someone who hasn't been let in sees no orders or bills, and can't answer or take a slice.
11. A bill's shares add up to it exactly, and each is less than a cent from its exact value.
12. A share changes only when the bill does, and correcting the bill keeps every entry.
13. What you owe is always your share, less your payments, plus your refunds.
14. Only an organizer changes a bill or an entry, and that never changes the pizzas or who eats what.
15. Only you and the organizers can see what you've paid or still owe.
16. A spare slice goes to one person at most, even if two tap at once.
17. Nobody who answered in time loses a slice, or has one moved to another box or topping.
18. No entry is recorded, and no slice is moved, by a button that had only just taken another's place.
19. A refund is only recorded by a button that says it gives money back.
20. A list never hides people behind a search that can't be seen.

| Who | May see | May do |
|-|-|-|
| A visitor | The sign-in form | Make an account, sign in, reset a password |
| Someone waiting | Their own name | Change their name or password |
| A member | Every order, its pizzas, who eats what and its bill, and their own share and entries | Answer an open order for themselves and their guests, and change or withdraw those answers. Take and put back spare slices of a closed order that they missed |
| An organizer | Also everyone's ticks, email addresses, shares and entries, and who hasn't answered | Also start, edit, call off and close any order, remove any answer from an open one, enter and correct a bill, record and remove entries, and invite, let in or disable members |
| An admin | The same | Also give out roles, and demote or disable organizers and other admins |

## Other rules
- One server is one club. Anyone can make an account, and then waits for an organizer to let them in.
- Closing is final, even for an organizer.
- A pizza has an even number of slices.
- Names may repeat.
- Of toppings that cover equally many slices, the one that's first on the menu is chosen.
- A half has no spare slice while anyone who'd eat its topping is still waiting.
- A half's slices go first to the people who ticked the fewest of the menu's toppings.
- Halves with the same topping are boxed as whole pizzas, and the rest as half-and-half. If one half
  is left alone, it's ordered as a whole pizza, and the other half is spare.
- A member can answer for guests, who need no account. The guest's slices are theirs to change.
  There's no limit on one member's guests, apart from the order's own.
- An order has up to 20 toppings and 200 people, a pizza up to 24 slices, and a person asks for 1 to 24.
- An order's screen draws its first 60 boxes, and has a button for the rest.
- "Who eats what" and Payments have a search box if they have over 10 people, or while it has text in it.
- An answer is saved with just its ticks that are on the menu at the time, and is refused if none are.
- A member's last answer is their answer to the most recently started order that they've answered,
  whenever they sent it. The form offers it, if it's to one of the 20 newest orders. Nothing is ordered
  until they send it. Taking spare slices isn't an answer.
- An organizer's unsent order or bill, and the lines that they've ticked on a ticket, are kept in their browser.
  Slices and ticks that a member hasn't sent may be lost at a reload.
- If the pizzas or the totals change while the organizer confirms, the order stays open and they're told.
- An order with no answers can't be closed, and the pizzeria's ticket only appears once it is closed.
- "Copy as text" ends each pizza's line with its boxes in parentheses, as the ticket words them. Its
  last line is "Please number the boxes."
- A topping can leave an open order's menu unless it's all that someone would eat. The organizer is told who.
- Names that differ only in case or spacing are one topping. Once someone in an order has ticked it,
  an edit that respells it is refused. A tick in a last answer, or in a form that hasn't been sent,
  takes the menu's spelling.
- An order can't be given a date that's over in every time zone. A date never closes an order by itself.
- Calling off an open order deletes it and its answers. A closed order is kept for good.
- People can change their own name, and every order then shows the new one, even a closed one.
- Disabling someone leaves their answers in place. An organizer can take those out of an open order.

### Spare slices
- A member with no answer of their own in a closed order is a latecomer, even if they brought guests.
  Each tap takes one spare slice of that topping from that box, or puts one of theirs back. A second
  tap within half a second is taken for a slip, and ignored.
- A tap is refused with a message if that portion has run out. Apart from rule 18, no other change
  since the screen was drawn matters.
- A latecomer has up to 24 slices, and is one of the order's 200 people until they've put all of them back.
- Their slices show like anyone else's, but they have no ticks to show. The pizzeria's ticket stays the same.
- Once the order has a bill, even one of 0.00, no slice can be taken or put back. So a share still
  changes only when the bill does.
- A disabled latecomer keeps their slices, and pays for them.

### Bills
- Any closed order can have a bill, and no open one. It has an amount for the pizzas, one for extras, and
  an optional line of up to 200 characters on how to pay. It can be corrected, but not removed.
- An amount is from 0.00 to 99,999.99, and is shown with two decimals and no currency sign. A third
  decimal is refused.
- The pizzas are split by slices asked for, and the extras equally per person eating, guests included.
  A member's share covers them and their guests, even if only their guests eat. A latecomer's slices
  count as asked for, and they count as a person eating.
- Each whole share is rounded down to a cent. The cents left over go one each to the members who had
  the largest fraction dropped, and in a tie to the older account. An invited member's account is as
  old as their invitation.
- An entry is a payment or a refund, for a member who has a share. It shows its amount, who recorded it
  and when. A payment is above zero, and may be from someone who is settled. A refund is at most
  what's due. An organizer can record their own.
- A typed payment or refund stops at 99,999.99. One tap still records all that's owed or due, even if
  that's more.
- Enter in the Amount field records a payment. If money is due, so that a refund is on offer too, it
  records nothing and asks the organizer to choose. A refusal keeps what they typed.
- An organizer can remove any entry, after confirming. The member's other entries stay.
- Recording for a member is refused if their share or entries have changed since the organizer's screen
  showed them, even if they've been changed back.
- A member sees the bill, their share with its slices and people, their entries, and whether they owe,
  get money back or are settled. Without a share, they see just the bill.
- An organizer also sees each member with a share, unsettled first and then by name, with their email
  address, and the totals still to collect and to hand back. A disabled member can still be settled.
- The first screen lists every order on which you're unsettled, newest first, however old. An organizer
  also gets every order on which anyone is, with its two totals. Orders aren't offset against each other.
