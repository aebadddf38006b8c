# Notes

## Open questions
- **Should members see the pizzas before the order closes?** Here they do, so ticks aren't really
  secret. By adding and removing guests, a member can work out the exact ticks of anyone who hasn't
  ticked everything. The alternative is to show members the boxes only once the order has closed.
- **How many guests may a member bring?** Here there's no limit, so one member can take all 200 places
  and shut the rest out, and an organizer has to remove those guests one by one. The alternative is a
  limit for each member.
- **May two people have the same name?** Here they may, and a box lists them alike, apart from marking
  your own. Someone can even call themselves "Spare". The alternative is to refuse a name that's in use.
- **Can a closed order be reopened?** The brief says that no late change alters the pizzas, so here
  closing is final, even for an organizer. If the pizzeria has run out of something, start a new order.
- **What is half of a pizza with an odd number of slices?** The app asks for an even number.
- **Who is in the club?** The brief doesn't say. One server is one club. Anyone can make an account,
  and then waits for an organizer to let them in, so a stranger can't order at the club's expense.

## Rules that always hold
1. You get exactly as many slices as you asked for.
2. Every slice that you get has a topping that you ticked.
3. Each half gets the topping that covers the most slices still wanted.
4. Every slice that's ordered is either one person's or shown as spare.
5. Once an order is closed, its pizzas, its menu and its answers never change.
6. Nobody else can choose your slices or tick a topping for you.
7. Only an organizer starts, edits, calls off or closes an order.
8. Nobody's answer is left without a topping that's on the menu.
9. Only you and the organizers can read your list of ticks. Other members see what you're getting,
   and can work out more from how the pizzas change (the first question above).
10. Someone who hasn't been let in sees no orders and can't answer one.

| Who | May see | May do |
|-|-|-|
| A visitor | The sign-in form | Make an account, sign in, reset a password |
| Someone waiting | Their own name | Change their name or password |
| A member | Every order, its pizzas and who eats what | Answer an open order for themselves and their guests, and change or withdraw those answers |
| An organizer | Also everyone's ticks and email addresses, and who hasn't answered | Also start, edit, call off and close any order, remove any answer from an open one, and invite, let in or disable members |
| An admin | The same | Also give out roles, and demote or disable organizers and other admins |

## Other rules
- Of toppings that cover equally many slices, the one that's first on the menu is chosen.
- A half has no spare slice while anyone who'd eat its topping is still waiting.
- A half's slices go first to the people who ticked the fewest of the menu's toppings.
- Halves with the same topping are boxed as whole pizzas, and the rest as half-and-half. If one half
  is left alone, it's ordered as a whole pizza, and the other half is spare.
- A member can answer for guests, who need no account. The guest's slices are theirs to change.
- An order has up to 20 toppings and 200 people, a pizza up to 24 slices, and a person asks for 1 to 24.
- An order's screen draws its first 60 boxes, and has a button for the rest.
- An answer is saved with just its ticks that are on the menu at the time, and is refused if none are.
- The form offers a member's last answer, if it's to one of the 20 newest orders. Nothing is ordered
  until they send it.
- An organizer's unsent form, and the lines that they've ticked on a ticket, are kept in their browser.
  Slices and ticks that a member hasn't sent may be lost at a reload.
- If the pizzas or the totals change while the organizer confirms, the order stays open and they're told.
- An order with no answers can't be closed, and the pizzeria's ticket only appears once it is closed.
- A topping can leave an open order's menu unless it's all that someone would eat. The organizer is told who.
- Names that differ only in case or spacing are one topping. Once someone in an order has ticked it,
  an edit that respells it is refused.
- An order can't be given a date that's over in every time zone. A date never closes an order by itself.
- Calling off an open order deletes it and its answers. A closed order is kept for good.
- People can change their own name, and every order then shows the new one, even a closed one.
- Disabling someone leaves their answers in place. An organizer can take those out of an open order.
