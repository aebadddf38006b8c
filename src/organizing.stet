// What an organizer does to an order.
import calls { Edit, Seen }
import server/backend { Tx, User }
import ../share/menu { Menu }
import ./access { Eater }
import ./orders { Summary }
import ./records { Order }
import ./setup { Setup }
import ./state { State }

// A club mostly orders from the same place, so a new order begins from the last one.
export query last_setup(user: User, db: State) -> Setup? {
  (_, order) = try access.orders(db, access.organizer(user), limit: 1).first()
  Setup(order.details)
}

export query setup_of(user: User, db: State, id: Text) -> Setup {
  Setup(access.open_order(db, access.organizer(user), id).details)
}

// Returns the new order's id.
export mutation start(user: User, edit db: State, edit tx: Tx, typed: Setup) -> Text {
  organizer = access.organizer(user)
  typed.check_date(tx.now)
  id = tx.new_id()
  db.orders.insert(id, Order { organizer_id: organizer.id, details: typed.details() })
  id
}

export mutation update(
  user: User,
  edit db: State,
  edit tx: Tx,
  id: Text,
  change: Edit<Setup>,
) -> Setup {
  organizer = access.organizer(user)
  order = access.open_order(db, organizer, id)
  typed = change.over(Setup(order.details))
  if typed.date != order.details.date { typed.check_date(tx.now) }

  details = typed.details()
  check_everyone_can_eat(details.menu, access.eaters(db, organizer, id))
  db.orders.put(id, Order { ..order, details })
  Setup(details)
}

fn check_everyone_can_eat(menu: Menu, eaters: [Eater]) {
  claim succeeds == every eater in eaters { eater.choice is some(choice) and choice.fits(menu) }

  left_out = eaters.filter(eater => eater.choice?.fits(menu) != true).map(eater => eater.name)
  if left_out.is_empty() { return }
  fail calls.invalid(
    "That leaves nothing for {left_out.join(", ")}. Ask them to tick another topping first, or take them out.",
    field: "toppings",
  )
}

// Removes an open order, with its answers.
export mutation cancel(user: User, edit db: State, seen: Seen<Summary>) {
  (organizer, id) = (access.organizer(user), seen.value.order_id)
  _ = access.open_order(db, organizer, id)
  seen.check_unchanged(orders.page(db, organizer, id).summary)
  _ = db.answers.remove_range(:under(id))
  db.orders.remove(id)
}
