// Closing an order, which fixes its pizzas for good.
import calls { Seen }
import server/backend { Tx, User }
import ./access
import ./orders { Summary }
import ./records { Closing }
import ./state { State }

export mutation close(user: User, edit db: State, edit tx: Tx, seen: Seen<Summary>) {
  // What's fixed is what the brief's rule makes of the answers at that moment.
  spec order_id = seen.value.order_id
  claim if succeeds {
    db.closings.row(order_id) is some(saved)
      and access.are_planned_for(saved.pizzas, old db, order_id)
  }

  (organizer, id) = (access.organizer(user), seen.value.order_id)
  menu = access.open_order(db, organizer, id).details.menu
  (pizzas, eaters) = (access.pizzas_of(db, organizer, id), access.eaters(db, organizer, id))
  seen.check_unchanged(
    orders.summarize(id, orders.boxed(pizzas, menu, eaters), eaters),
    message: "The order has just changed, so it's still open. Look it over, and close it again.",
  )

  if pizzas.is_empty() {
    fail calls.invalid("Nobody has answered yet, so there's nothing to order.")
  }

  db.closings.insert(id, Closing { organizer_id: organizer.id, at: tx.now, pizzas })
}
