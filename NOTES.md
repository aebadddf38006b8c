# Notes

## Rules that always hold
1. You get exactly as many slices as you asked for, all with toppings that you ticked. Taking a spare
   slice counts as asking for it, and as accepting its topping.
2. Each half gets the topping that covers the most slices still wanted.
3. Every slice that's ordered is either one person's or shown as spare, even if two tap for it at once.
4. Closing is final, even for an organizer. The order's pizzas, menu and answers never change after it,
   and nobody who answered in time loses a slice or has one moved.
5. Nobody's answer is left without a topping that's on the menu. An edit that would do that is refused,
   and the organizer is told whose it is.
6. People see and do only what the table below gives them. So nobody else can choose your slices, or
   take or put back a spare one for you.
7. Nothing may promise that ticks are secret, since members can work them out from an open order's pizzas.
8. A bill's shares add up to it exactly, and each is less than a cent from its exact value.
9. A share changes only when the bill does. So once an order has a bill, even one of 0.00, no spare slice
   can be taken or put back.
10. What you owe is always your share, less your payments, plus your refunds. Correcting the bill keeps
    every entry, and no change to the money alters who eats what.
11. No entry is recorded, and no slice is moved, by a button that had only just taken another's place.
12. A refund is only recorded by a button that says it gives money back.
13. A list never hides people behind a search that can't be seen.

| Who | May see | May do |
|-|-|-|
| A visitor | The sign-in form | Make an account, sign in, reset a password |
| Someone waiting | Their own name | Change their name or password |
| A member | Also every order, its pizzas, who eats what and its bill, their own and their guests' ticks, and their own share, entries and balance | Also answer an open order for themselves and their guests, and change or withdraw those answers. Take and put back spare slices of a closed order in which they have no answer of their own, even if they brought guests |
| An organizer | Also everyone's ticks, email addresses, shares, entries and balances, and who hasn't answered | Also start, edit, call off and close any order, remove any answer from an open one, enter and correct a bill, record and remove entries, their own too, and invite, let in or disable members |
| An admin | The same | Also give out roles, and demote or disable organizers and other admins |

## Other rules

### People
- Names may repeat. When someone changes theirs, every order and entry shows the new one, even a closed order.
- A guest needs no account. There's no limit on one member's guests, apart from the order's own.
- Someone who is disabled keeps their answers, their spare slices and their share, which can still be settled.

### Orders
- An order has up to 20 toppings and 200 people. A pizza has an even number of slices, up to 24, and a
  person has from 1 to 24. A latecomer is one of the 200 until they've put back all of their slices.
- An order can't be given a date that's over in every time zone. A date never closes an order by itself.
- Names that differ only in case or spacing are one topping, and a tick takes the menu's spelling. Once
  a saved answer has ticked a topping, an edit that respells it is refused.
- A member's last answer is their answer to the most recently started order that they've answered,
  whenever they sent it. The form offers it, if it's to one of the 20 newest orders. Nothing is ordered
  until they send it. Taking spare slices isn't an answer.
- Of toppings that cover equally many slices, the one that's first on the menu is chosen.
- A half's slices go first to the people who ticked the fewest of the menu's toppings.
- Halves with the same topping are boxed as whole pizzas, and the rest as half-and-half. If one half
  is left alone, it's ordered as a whole pizza, and the other half is spare.
- An order with no answers can't be closed. If the pizzas or the totals change while the organizer
  confirms, the order stays open and they're told.
- Calling off an open order deletes it and its answers. A closed order is kept for good.

### Screens
- An order's screen draws its first 60 boxes, and has a button for the rest. The pizzeria's ticket only
  appears once the order is closed.
- "Who eats what" and Payments have a search box if they have over 10 people, or while it has text in it.
- An organizer's unsent order or bill, and the lines that they've ticked on a ticket, are kept in their browser.
  Slices and ticks that a member hasn't sent may be lost at a reload.

### Spare slices
- A tap for a portion that has run out is refused with a message, but a screen that's behind on anything
  else doesn't stop one. A second tap within half a second is taken for a slip, and ignored.
- A latecomer's slices show like anyone else's, but they have no ticks to show.

### Bills
- Any closed order can have a bill. It has an amount for the pizzas, one for extras, and an optional line
  of up to 200 characters on how to pay. It can be corrected, but not removed.
- An amount is from 0.00 to 99,999.99, and is shown with two decimals and no currency sign. A third
  decimal is refused. One tap still records all that's owed or due, even if that's more.
- The pizzas are split by slices asked for, and the extras equally per person eating, guests and
  latecomers included. A member's share covers them and their guests, even if only their guests eat.
- Each whole share is rounded down to a cent. The cents left over go one each to the members who had
  the largest fraction dropped, and in a tie to the older account. An invited member's account is as
  old as their invitation.
- An entry is a payment or a refund, for a member who has a share. It shows its amount, who recorded it
  and when. A payment is above zero, and may be from someone who is settled. A refund is at most
  what's due.
- Enter in the Amount field records a payment. If money is due, so that a refund is on offer too, it
  records nothing and asks the organizer to choose. A refusal keeps what they typed.
- An organizer can remove any entry after confirming, even a payment that has since been refunded.
- A member sees their share with its slices and people, and whether they owe, get money back or are
  settled. Without a share, they see just the bill.
- Payments lists each member who has a share, unsettled first and then by name, with their email
  address, and the totals still to collect and to hand back.
- The first screen lists every order on which you're unsettled, newest first, however old. An organizer
  also gets every order on which anyone is, with its two totals. Orders aren't offset against each other.
