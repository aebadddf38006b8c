// Closing an order, which fixes its pizzas for good.
import calls { Seen }
import server/backend { Tx, User }
import ../share/boxes
import ./access
import ./orders { Summary }
import ./pizzas { Pizza }
import ./records { Closing }
import ./state { State }

export mutation close(user: User, edit db: State, edit tx: Tx, seen: Seen<Summary>) {
  // What's fixed is what the brief's rule makes of the answers at that moment.
  spec order_id = seen.value.order_id
  claim if succeeds {
    db.closings.row(order_id) is some(saved)
      and access.are_planned_for(saved.pizzas, old db, order_id)
  }

  // They're the pizzas that the organizer agreed to, and no other order is closed.
  claim if succeeds and db.closings.row(order_id) is some(saved) {
    are_called(saved.pizzas, seen.value.pizzas)
      and db.closings.differs_only_at((old db).closings, order_id)
  }

  (organizer, id) = (access.organizer(user), seen.value.order_id)
  menu = access.open_order(db, organizer, id).details.menu
  (planned, eaters) = (access.pizzas_of(db, organizer, id), access.eaters(db, organizer, id))
  seen.check_unchanged(
    orders.summarize(id, orders.boxed(planned, menu, eaters), eaters),
    message: "The order has just changed, so it's still open. Look it over, and close it again.",
  )

  if planned.is_empty() {
    fail calls.invalid("Nobody has answered yet, so there's nothing to order.")
  }

  db.closings.insert(id, Closing { organizer_id: organizer.id, at: tx.now, pizzas: planned })
}

spec fn are_called(planned: [Pizza], names: [Text]) -> Bool {
  planned.size == names.size and every i, pizza in planned {
    boxes.is_name_for(names[i], pizza.left.topping, pizza.right.topping)
  }
}
