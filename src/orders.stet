// What members read about the club's orders.
import server/backend { User }
import ./access { Eater }
import ./account
import ./records { Details }
import ./state { State }

pub data ListedOrder { key id: Text, details: Details }

export query list(user: User, db: State) -> List<ListedOrder> {
  viewer = access.viewer(user)
  access.orders(db, viewer, limit: 50)
    .map(((id, order)) => ListedOrder { id, details: order.details })
}

pub data OrderPage { id: Text, details: Details, organizer: Text, eaters: List<Eater> }

export query one(user: User, db: State, id: Text) -> OrderPage {
  viewer = access.viewer(user)
  order = access.order(db, viewer, id)
  OrderPage {
    id,
    details: order.details,
    organizer: account.name_of(db, order.organizer_id),
    eaters: access.eaters(db, viewer, id),
  }
}
