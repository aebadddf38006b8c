// What an organizer does to an order.
import server/backend { Tx, User }
import ./access
import ./records { Order }
import ./setup { Setup }
import ./state { State }

// A club mostly orders from the same place, so a new order begins from the last one.
export query last_setup(user: User, db: State) -> Setup? {
  (_, order) = try access.orders(db, access.organizer(user), limit: 1).first()
  Setup(order.details)
}

// Returns the new order's id.
export mutation start(user: User, edit db: State, edit tx: Tx, typed: Setup) -> Text {
  organizer = access.organizer(user)
  typed.check_date(tx.now)
  id = tx.new_id()
  db.orders.insert(id, Order { organizer_id: organizer.id, details: typed.details() })
  id
}
