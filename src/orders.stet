// What members read about the club's orders.
import server/backend { User }
import ./access
import ./records { Details }
import ./state { State }

pub data ListedOrder { key id: Text, details: Details }

export query list(user: User, db: State) -> List<ListedOrder> {
  viewer = access.viewer(user)
  access.orders(db, viewer).map(((id, order)) => ListedOrder { id, details: order.details })
}
