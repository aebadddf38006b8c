// What members read about the club's orders.
import server/backend { User }
import ./access
import ./account
import ./records { Details }
import ./state { State }

pub data ListedOrder { key id: Text, details: Details }

export query list(user: User, db: State) -> List<ListedOrder> {
  viewer = access.viewer(user)
  access.orders(db, viewer, limit: 50)
    .map(((id, order)) => ListedOrder { id, details: order.details })
}

pub data OrderPage { id: Text, details: Details, organizer: Text }

export query one(user: User, db: State, id: Text) -> OrderPage {
  order = access.order(db, access.viewer(user), id)
  OrderPage { id, details: order.details, organizer: account.name_of(db, order.organizer_id) }
}
